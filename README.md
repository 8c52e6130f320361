# Cooling Plant With Spares

A page for designing a data center's chilled water plant. It draws the pipework, shows what else has
to be shut off to repair any one part, and says which server halls would go warm. It has no server.
It's written in Stet, whose pages are experimental, and it has only been tried in Chromium.

    stet run --watch    # serves it at http://127.0.0.1:8080
    stet test           # some of the page tests need Chromium
    stet prove
    stet release        # writes the site to site/dist

## Using it

- **Design** the plant: ring or branching mains, a pattern of valves, and up to six each of chillers,
  pumps and halls. **Fit valves** adds or removes single valves on the drawing. Choosing a pattern
  forgets the valves that were set by hand, and the minus button forgets the last hall's load. Neither
  asks, and Undo brings them back until a reload.
- **Remove any hall** with the button in its row, unless it's the only one. That doesn't ask either,
  is one step of Undo, and puts away any open plan. A double click removes just one hall.
- **Try a repair** by picking any machine, pipe, tee or valve. You see the valves to close, what's
  lost inside them, where the water goes instead, and what each hall gets. Whatever is marked in red
  can't be repaired while running. If you remove the part that's picked, its plan goes. It comes back
  with the part, unless it has been put away (rule 17).
- **Mend it.** Each blocked repair comes with a change that would allow it, and **Fix them all** makes
  the whole plant maintainable. You can then take out the valves that its mains don't need.
- **Start this job,** in a repair's plan, keeps it isolated until you press **Hand back** there. Jobs
  are drawn in pink and listed under the verdict, and every other repair is judged with them out too.
  One that has to wait is marked with orange dashes, and its plan names the jobs in its way. While
  there are jobs, the schedule has a last column, Now, a printout has each job with its valves, and
  the badges beside Chillers and Pumps begin with "Design:", since they count machines that are out.
- **The results** are below the drawing: the repairs that can't be done while running, and the
  equipment schedule. Both download as CSV, and a printout has every line of the one that's open.

The plant is kept in your browser, and **Copy link** shares it. A link or an example asks before it
replaces a plant of your own. Ctrl+Z undoes a change, or in a field, just your typing in that field.
There it stops at the last thing that you typed in another, since the browser keeps one history for
them all. Escape reopens the valves of the repair that you're trying, though a tooltip that's showing
takes the first press.
A zoomed drawing doesn't follow the keyboard, so pan or zoom out if Tab reaches something that's out
of view. A printout has the whole drawing, however it's zoomed or dragged, and the screen keeps its zoom.

If your saved plant can't be read, the page shows the starting plant, and says so until you dismiss
that or change the plant. Only a change replaces what was saved, so until then a reload says it again.

All your tabs work on one plant, and a change in one ends the others' Undo. A tab that has missed a
change meets any edit, remedy, job, Undo or Redo in one way: it saves nothing, shows the newer plant,
and asks you to have a look and try again. The rest of that click or double click does nothing. A link
or an example there shows the newer plant too, and always asks before replacing it. A tab that
couldn't save says so, and won't save over what another has saved since. Copy its link before you
reload it, if you want its plant.

A size or a load is a whole number, and counts once you press Enter or leave its field. It can be
typed as 1,500, unless your browser's language has a decimal comma. Anything else leaves the plant as
it was, and you're told what the field takes.

## The rules

1. A plant is called maintainable only if every single isolation leaves each hall its full load.
2. An isolation closes the nearest valves, and everything inside them counts as lost.
3. Every drawn valve appears exactly once in the schedule.
4. Taking the advice for one repair allows it, and never blocks a repair that was possible. The parts
   and valves that it adds may not be repairable themselves.
5. The advice asks for nothing that could be spared: not a machine, a valve, the rings, or 1 kW or
   1 L/s of size. It prefers valves to rings, and rings to a machine, and makes machines larger only
   when six are too few. Whatever the advice or **Fix them all** adds has the pattern's valves, which
   count as part of it, and no others but those that it names or counts. So they add the same things
   to the same drawn plant, whatever you removed from it earlier. When you press a plus button or Ring
   yourself, the parts come back with the valves that they had.
6. Taking out unneeded valves leaves the plant maintainable, and every machine with the inlet and
   outlet valves that it had. Each valve that's left on the mains is needed.

While there's work under way:

7. Each job holds shut the valves that it would close alone, and everything inside any job's valves is
   lost. Handing back a job never opens a valve that another job holds shut.
8. A valve can't be both held shut and repaired. A repair clashes with a job if either is a valve that
   the other closes, and then it can't be started.
9. A repair is Yes now only if it clashes with no job, and every hall is cooled with it and all the
   jobs out together. Otherwise it's No if it would be blocked with no jobs, and else Wait. A job that
   would leave halls short can still be started, once you've confirmed it.
10. Halls are served from A onward. Each gets the most that any sharing of the machines could give it
    without shorting those before it, even when jobs cut the rings into pieces.
11. No change of design removes a job's part, or alters its valves or what's inside them. One that
    would is refused whole, and names the earliest such job. So a hall can't be removed while a job has
    one of its coolers or a later hall's inside its valves, or holds such a cooler's inlet or outlet
    valve shut. A job doesn't follow its cooler to another letter, so its valves keep the tags on its
    printed plan: with C2 out, removing hall B is refused with "Hand back C2 first." A new size or load
    goes through, and a machine that's out is resized with the rest.
12. The verdict, the blocked repairs, the advice and the badges and all of the schedule but its Now
    column describe the plant with no jobs.
13. Jobs belong to the plant, so they're saved, shared, undone and replaced with it. A link is damaged
    if its jobs repeat, clash or aren't in its plant.

When a hall is removed from its row:

14. It goes with its load, its coolers and their inlet and outlet valves. The later halls each move up
    a letter. The halls that are left keep their loads and their order, and their coolers keep their
    own inlet and outlet valves, fitted or not.
15. The mains lose the last hall's tees and pipes, and their other valves stay where they're drawn.
    Halls that are added next have just the pattern's valves, whereas a hall that the minus button took
    comes back with the valves that it had.
16. One Undo brings back exactly the plant that you had.
17. Any open plan is put away, as it is whenever another tab, Undo or Redo changes the number of halls.
    That goes by the number alone. So a plan stays open, for whatever now has its tag, if its tab misses
    both a removal and an addition, or if another tab, Undo or Redo swaps in a different plant with as
    many halls.

The brief leaves the following open, so these are the page's own choices:

- **Valves are parts too.** Repairing one drains the pipe on both of its sides. That's why a ring
  with one valve between tees isn't maintainable, and with two it can be.
- **Water has to go all the way round,** through a pump, a chiller and a hall's cooler, and back to
  the same pump. It goes either way along a main, and only forward through a machine.
- **Each hall has two coolers,** either of which can carry its whole load.
- **Starting a job asks whenever a hall would be short,** even if the other jobs already leave it so.
- **Handing back a job puts its plan away,** so that the drawing shows its valves open.
- **An example with jobs on it is a plant of your own,** so it isn't replaced unasked.
- **A saved plant counts as unreadable** if its jobs repeat, clash or aren't in it.
- **Chillers are all one size, and so are pumps.** A pump moves 25 kW for each L/s, as at a 6 °C rise.
- **It checks capacity and connection, and isn't a hydraulic model.** Pipes carry any flow, valves
  never leak, and nothing else fails during a repair. Pressure, condenser water and power are left
  out. The moving dots only illustrate the direction of flow.

## What's proved

These hold for every design, and the network, the verdict, the isolations and the schedule always
describe the same one (survey.stet).

The proofs cover what's worked out, and not the page around it. So it's only tested that each control
makes the change that it names, that Undo takes it back, that all of the plant's jobs are counted, and
that the drawing and the words show the answers. That the code never panics is also only tested.

- **The network is the design's** (pipework.stet). It has just the chillers, pumps and coolers that
  were chosen, at their sizes, and each machine's part and tees are its own. Each main has a pipe from
  every tee to the next, and in a ring, from the last to the first. It has those parts and joints and
  no others, and a valve just where the design says. To check that it's the plant you mean, read
  blueprint.stet, which describes it separately from the code that lays the pipes.
- **Isolation** (isolation.stet, groups.stet). The part under repair is lost, or for a valve, the
  parts on both its sides. Every joint between a lost part and a surviving one has a valve, and those
  are exactly the valves to close. They're the nearest: nothing is lost that can't be reached from the
  repair without passing a valve. No valve is closed to repair itself. What's listed as lost is
  exactly the lost parts, and the valves that have one on both sides.
- **Cooling** (cooling.stet, review.stet). All the cooling that a hall is credited with has a whole
  circuit, which touches nothing that's lost and passes no closed valve. No machine carries more than
  its rating, and no hall gets more than its load. Every whole circuit is found, and a hall goes short
  only if each of its circuits has a machine that's used up by that hall and those before it.
- **The verdict** (review.stet, promises.stet). A repair is tried for every part and fitted valve of
  the design, and for nothing else. The plant is called maintainable exactly when the cooling found for
  each of them covers every hall, and the blocked repairs are exactly those that fall short. No plant
  is passed unless its chillers could carry the whole load with one missing, and so could its pumps.
- **The schedule** (schedule.stet, promises.stet). Each fitted valve's tag is on exactly one line, and
  no other valve's is on any. No two things share a tag (names.stet). Each line has its repair's tag,
  valves to close, answer, halls left short and shortfall. It passes a repair just when it names no
  hall and has no shortfall, and the plant is maintainable just when every line passes.
- **Changes** (design.stet, remedy.stet). Fitting or removing one valve changes nothing else. The
  advice and **Fix them all** keep the halls' loads and the list of jobs, never remove or shrink a
  machine, never open a ring, and take out no valve that's drawn. What they add has all of the
  pattern's valves, and parts that are still missing keep the ones that they had. Taking out unneeded
  valves takes only valves on the mains, changes nothing else, and fits none.
- **Removing a hall** (design.stet). The halls that are left keep their loads and their order, and
  their coolers keep their own inlet and outlet valves. Every other valve that's left stays as it was.
  Valves that were set by hand for halls that are no longer there are forgotten. Nothing else changes.
- **The advice for one repair has nothing to spare** (remedy.stet). Take back any one machine or extra
  valve that it adds, or its rings, or 1 kW or 1 L/s of added size, and the picked repair or one that
  was possible is blocked. That doesn't make it the cheapest advice, and it doesn't cover **Fix them
  all**, or the pattern's valves on a new machine or ring.
- **Answers with jobs out** (outlook.stet, promises.stet). What's lost is exactly what's inside the
  repair's valves or any job's, and the cooling found for that keeps all the rules above. Yes, Wait
  and No follow rule 9 for that cooling. So a Yes gives every hall its load, counts on no machine
  that's inside any of those valves, and never needs a held valve to be opened or taken out.
- **Handing back** (jobs.stet). The valves that a job's plan says to open are exactly those that it
  holds and no other job does. For each one that stays shut, it names exactly the others that hold it.
- **The check on a change of design** (jobs.stet). It refuses a change just when that would disturb a
  job, and names the earliest such job. A job is disturbed if its part goes, or if its valves or what's
  inside them change. Removing a hall also disturbs a job that has one of that hall's coolers or a
  later hall's inside its valves, or holds such a cooler's inlet or outlet valve shut. That every
  change of design is put to this check is only tested. Undo, Redo, links and examples skip the check,
  since they replace the jobs along with the plant (rule 13).

## What's checked as it runs

A failure of any of these is a panic, and not a wrong answer.

- That the advice allows its repair and every one that was possible, and that a fixed or trimmed
  plant is maintainable, is checked on every call, by the same review.
- That no two joints have the same site is checked whenever a network is built. The proof that a
  valve is listed once rests on it.
- That a job that's started is in the plant, isn't under way already, and clashes with no other.
- That the best sharing of the machines needs no fractions of a kilowatt. pools.stet says why.

## What's only tested

- That no other way of sharing out the machines would cool more (rule 10). For one repair, it's
  compared with a separate flow model on generated plants, whose sizes are round, uneven, tiny, huge
  or barely enough. With the mains in pieces, it's compared with trying every sharing, on 18,000
  plants with small sizes. A miss would hold up a repair needlessly, and couldn't pass an unsafe one.
- Which jobs a waiting plan names, the count of waiting repairs, the warning's and the question's
  words, and that a link or a saved plant with impossible jobs is refused.
- That the page shows what was worked out. readback.tests reads the controls, the verdict, the
  drawing, the plan and the open table. On twelve plants, which have each number of chillers, pumps
  and halls in both layouts, every drawn tag is also matched with every page of the schedule.
- That edits, jobs, Undo, examples, links, remedies, reloads and other tabs lead to the right design.
  Six sessions take every kind of step in shuffled orders, and read the page back after each.
- That no control replaces your plant unasked, saves anything in a tab that has missed a change, or
  alters a job's valves. controls.tests finds them by walking the page. It leaves out the tables and the
  zoom, and one chiller stands for the drawing.
- A line's kind, description and size, and the CSV, which is read back for generated plants. So is
  that "Drain the whole plant" means that all of it is lost.
- That no pipes cross, for every number of machines and halls. The moving dots, each machine's duty,
  the list of those cut off and the count of spares are only tested too.
- That a remedy is always found, and still has every pipe and valve that was there to repair.
- That the advice and the fix add the same things whatever was removed earlier, and that their words
  name or count every valve beyond the pattern's.
- That the advice turns to rings, more machines and larger ones only when nothing cheaper would do.
- That a trimmed plant needs all the valves on its mains. It may not have the fewest possible.
- When a plan is put away (rule 17).
- That undoing or redoing your typing touches no other field, which is tried from each of them.
- The badges' words, what each field takes and says, and the notice of a saved plant that can't be read.
- Saving, printing, the text of links, the keyboard and the layout.

## The code

It's all in site/src. The rules have no vars or views, and read best in this order: names, design,
plant, pipework, sites, groups, isolation, cooling, pools, simplex, shortage, review, jobs, outlook, schedule, survey,
remedy, advice, trim and fix. blueprint and promises are only for the proofs. sheet, currents and duty work
out what to draw. saving.stet keeps the plant and checks each change to it, selection.stet has the
open plan, and workspace.stet derives what the views show. offer.stet opens links' and examples' plants,
and app.stet puts the views together.

The page uses Stet's look, data_table, zoomable, undo, tabs, menus, dialog, toasts, tooltips,
shortcuts and icons. It leaves out extra/panes, since those fill a parent of fixed size, whereas these
columns scroll with the page and stack on a phone. The notice of an unreadable plant is the look's
alert and not a toast, since it has to go when the plant is changed. The work under way is a plain
list and not a data_table, since it's short and has to stay in the order started.
