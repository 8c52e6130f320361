# Cooling Plant With Spares

This page helps a cooling team design a data center's chilled water plant. It draws the pipework,
shows what else must be shut off to repair any one part, and says which server halls would go warm.

Water goes through a pump, a chiller and a hall's cooler, along three pipes called **mains**.

- A **tee** is where one end of a machine meets a main.
- A **ring** is a main whose ends are joined, so that water can go either way round a shut part.
- An **isolation** is the nearest valves round a part, with everything that's lost inside them.
- A repair is **blocked** if its isolation leaves a hall short of cooling.
- A **job** is a repair that has been started, and whose valves stay shut until you hand it back.

## Mend your first repair

Run this, and open http://127.0.0.1:8080. The page has no server of its own, and has only been tried
in Chromium.

    stet run --watch

1. On a first visit, the page says "16 of 126 repairs can't be done while running." Those are marked
   in red on the drawing.
2. Press **Show me one**, which opens the plan for valve V-P3-6. Its isolation cuts off two of the
   three pumps, so hall B gets 550 of its 600 kW, and halls C and D get nothing.
3. The advice reads "To allow it, fit V-P2-5 (Pumped valve south of P2)." Press **Do that**.
4. The plan now reads "Can be done while running", and 15 of 127 repairs are blocked.
5. Press **Fix them all**, and the plant is called "Maintainable".

Pick any machine, pipe, tee or valve on the drawing to open its **plan**. That shows the valves to
close, what's lost inside them, where the water goes instead, and what each hall gets.

## The rules

### Designing

- A plant has ring or branching mains, a pattern of valves, and up to six each of chillers, pumps and
  halls. **Fit valves** adds or removes single valves.
- Chillers are all one size, and so are pumps, which move 25 kW for each L/s (a 6 °C rise). Each hall
  has two coolers, and either can carry its whole load.
- A size or a load is a whole number, and counts once you press Enter or leave its field. You can type
  1,500, unless your browser's language has a decimal comma. Anything else changes nothing, and you're
  told what the field takes.
- Choosing a pattern forgets the valves that were set by hand, and the minus button forgets the last
  hall's load. Neither asks first.
- What a minus button or Branching took away comes back with its old valves when you press plus or Ring.
- The button in a hall's row removes it unasked, unless it's the only one, and a double click removes
  just one. Its load, its coolers and their inlet and outlet valves go too. Later halls move up a
  letter, and keep their loads, their order, and their coolers' inlet and outlet valves, fitted or not.
- That removal takes the last hall's tees and pipes off the mains, whose other valves stay where
  they're drawn. Halls that you add next have just the pattern's valves.

### Judging a repair

- A plant is maintainable only if every single isolation leaves each hall its full load.
- Valves are parts too, and repairing one drains both its sides. That's why a ring with one valve
  between tees isn't maintainable, and with two it can be.
- Water has to come back to the pump that it left. It goes either way along a main, but only forward
  through a machine.
- Halls are served from A onward. Each gets the most that any sharing of the machines could give it
  without shorting those before it, even when jobs cut the rings into pieces.
- This isn't a hydraulic model. Pipes carry any flow, valves never leak, and nothing else fails during
  a repair. Pressure, condenser water and power are left out, and the moving dots only show direction.

### Mending

- Each blocked repair has advice that allows it, and blocks no repair that was possible. What the
  advice adds may not be repairable itself.
- The advice asks for no machine, valve, rings, kW or L/s that could be spared.
- It prefers valves to rings, and rings to a machine. It enlarges machines only when six are too few.
- **Fix them all** makes the whole plant maintainable.
- What the advice or the fix adds has the pattern's valves, which count as part of it, and no others
  but those that it names or counts. So what you removed earlier makes no difference to either.
- **Take out unneeded valves** leaves the plant maintainable, and each machine's inlet and outlet
  valves as they were. Every valve that's left on the mains is needed.

### Jobs

- **Start this job** holds shut the valves that the repair would close alone, and all that's inside
  them is lost. It asks first whenever a hall would be short, even if other jobs already leave it so.
  Jobs are drawn in pink, and listed under the verdict.
- **Hand back** ends a job, and never opens a valve that another job holds shut.
- A repair clashes with a job if either is a valve that the other closes. It then can't be started.
- A repair is Yes now only if it clashes with no job, and every hall is cooled with it and all the jobs
  out together. Otherwise it's No if it's blocked with no jobs, and else Wait. One that waits has
  orange dashes, and its plan names the jobs in its way.
- A change of design is refused whole if it would remove a job's part, or alter its valves or what's
  inside them. The message names the earliest such job. A new size or load goes through, and also
  resizes a machine that's out.
- A job doesn't follow its cooler to another letter, so its printed tags stay true. A hall therefore
  can't be removed while a job has one of its coolers or a later hall's inside its valves, or holds
  such a cooler's inlet or outlet valve shut.
- The verdict, the blocked repairs, the advice, the badges that count spares and the schedule ignore
  jobs. While there are any, the badges begin with "Design:", and the schedule has a last column, Now,
  which does count them.

### Plans

- A plan goes when its part is removed, and comes back with the part unless it has been put away.
- Escape puts a plan away, though a tooltip takes the first press. So does handing back its job,
  opening a link or an example, or removing a hall from its row.
- Another tab, Undo or Redo puts a plan away just when it changes the number of halls. So the plan stays
  open, for whatever now has its tag, if they bring another plant with as many halls, or if its tab
  misses both a removal and an addition.

### Saving, Undo and other tabs

- The plant is kept in your browser, and **Copy link** shares it. Its jobs are saved, shared, undone and
  replaced with it. A link or a saved plant is damaged if its jobs repeat, clash or aren't in it.
- A link or an example asks before it replaces a plant of your own, which includes an example with jobs.
- If the saved plant can't be read, the page shows the starting plant, and says so until you dismiss
  that or change the plant. Only a change replaces what was saved, so until then a reload says it again.
- Undo or Ctrl+Z brings back exactly the plant before your last change, until you reload. In a field,
  Ctrl+Z undoes just your typing there, and stops at the last thing that you typed in another field.
- All your tabs work on one plant, and a change in one ends the others' Undo.
- A tab that has missed a change refuses any edit, remedy, job, Undo or Redo. It shows the newer plant,
  asks you to try again, and ignores the rest of that click or double click. A link or an example
  there shows the newer plant too, and always asks before replacing it.
- A tab that couldn't save says so, and won't save over what another has saved since. To keep its
  plant, copy its link before you reload.

### Results and printing

- Below the drawing are the blocked repairs and the equipment schedule, and both download as CSV. Every
  drawn valve appears exactly once in the schedule.
- A printout has the whole drawing, each job with its valves, and every line of the open table.
- The screen keeps its zoom after printing. The zoom doesn't follow the keyboard, so pan if Tab reaches
  something that's out of view.

## What's proved

The proofs hold for every design. They cover what's worked out, and not the page around it.

- **The network** has just the machines, sizes, pipes and valves that the design calls for, as
  blueprint.stet describes them. The verdict, the isolations and the schedule all describe that network.
- **An isolation** loses the part under repair, and nothing that can't be reached from it without
  passing a valve. It closes exactly the valves between lost and surviving parts, and never the one
  under repair. It lists exactly what's lost.
- **Cooling** comes by whole circuits that touch nothing lost and pass no closed valve. No machine
  exceeds its rating, and no hall its load. A hall goes short only if each of its circuits has a
  machine that's used up by that hall and earlier ones.
- **The verdict** tries every part and fitted valve, and blocks exactly the repairs whose cooling falls
  short. No plant passes without a spare chiller and a spare pump.
- **The schedule** lists each fitted valve once, and no other valve. No two things share a tag. Each line
  has its repair's valves, answer, short halls and shortfall, and the lines agree with the verdict.
- **Fitting or removing one valve** changes nothing else. **Removing a hall** from its row keeps the loads
  and valves that the rules above say, and changes nothing else.
- **The advice and the fix** keep the loads, the jobs and every drawn valve, and never remove or shrink
  a machine or open a ring. New parts have the pattern's valves, all other new valves are listed as
  extra, and missing parts keep theirs. Taking out unneeded valves only takes valves off the mains.
- **The advice has nothing to spare** in the very plant that you get. Take back one added machine, extra
  valve, kW or L/s, or the rings, and your repair or one that was possible is blocked. It may not be
  the cheapest advice, and the fix makes no such promise.
- **With jobs out,** exactly what's inside the repair's valves or any job's is lost, and Yes, Wait and No
  follow their rule. A Yes never needs a held valve to be opened or taken out.
- **Handing back** opens exactly the valves that no other job holds, and names who holds the rest.
- **The check on a change of design** refuses it just when it would disturb a job, and names the earliest.

The following are checked on every call instead, so a failure would be a panic and not a wrong answer.

- The advice allows its repair and all that were possible, and a fixed or trimmed plant is maintainable.
- No two joints share a site, on which the proof that a valve is listed once rests.
- A job that's started is in the plant, is new, and clashes with no other. A change of design leaves
  the list of jobs alone.
- The best sharing of the machines needs no fractions of a kilowatt, for the reason in pools.stet.

## What's only tested

- No other sharing of the machines would cool more. This is compared with two separate models, and a
  miss could hold up a repair but couldn't pass an unsafe one.
- A remedy is always found, keeps every pipe, follows its order of preference, and doesn't depend on
  what was removed earlier. A trimmed plant needs all its mains' valves, though fewer might do.
- Each control makes the change that it names. None replaces your plant unasked, saves in a tab that's
  behind, or skips the check on jobs. controls.tests finds the controls by walking the page, apart from
  the tables, the zoom and most of the drawing.
- The page counts all the jobs, and its drawing, words, tables and CSV show what was worked out.
  sessions.tests takes every kind of step in shuffled orders, and reads the page back after each.
- Tests alone cover which jobs a plan waits for, each machine's duty, the count of spares, a line's
  kind, description and size, when the whole plant has to be drained, and that no pipes cross.
- They also cover plans being put away, saving, links, Undo, other tabs, fields, the keyboard,
  printing, the layout, and that the code never panics.

## The code

    stet test       # takes about ten minutes, and needs Chromium
    stet prove
    stet release    # writes the site to site/dist

The page is written in Stet, whose pages are experimental. Its modules are in site/src.

| Modules | What they do |
|-|-|
| names, design, examples, link | They say what a design is, and write it as a link. |
| plant, pipework, sites | They turn a design into a network of parts. |
| groups, isolation | They find the valves to close. |
| cooling, pools, simplex, shortage | They share out the cooling, and say which halls go short. |
| review, schedule, survey | They try every repair, and list the results. |
| jobs, outlook | They judge repairs and changes while work is under way. |
| remedy, advice, fix, trim | They mend a plant. |
| blueprint, promises | They're only for the proofs. |
| sheet, currents, duty, wording | They work out what to draw and say. |
| saving | It keeps the plant, and every change goes through its `submit`. |
| selection, workspace | They hold the open plan, and derive what the views show. |
| offer, sharing, presses | They open links and examples, and drop stray clicks. |

The other modules are views, which app.stet puts together. The tests share samples.tests, steps.tests
and readback.tests.

The page uses Stet's look, data_table, zoomable, undo, tabs, menus, dialog, toasts, tooltips, shortcuts
and icons. It leaves out extra/panes, since its columns scroll with the page and stack on a phone. The
notice of an unreadable plant isn't a toast, since it has to go when the plant changes. The list of
jobs isn't a data_table, since it's short and stays in the order started.
