# Cooling Plant With Spares

A page for designing a data center's chilled water plant. It draws the pipework, shows what else has
to be shut off to repair any one part, and says which server halls would go warm. It has no server.
It's written in Stet, whose pages are experimental, and it has only been tried in Chromium.

    stet run --watch    # serves it at http://127.0.0.1:8080
    stet test           # some of the page tests need Chromium
    stet prove
    stet release        # writes the site to site/dist

## Using it

- **Design** the plant: ring or branching mains, a pattern of valves, and up to six each of chillers,
  pumps and halls. **Fit valves** adds or removes single valves on the drawing.
- **Try a repair** by picking any machine, pipe, tee or valve. You see the valves to close, what's
  lost inside them, where the water goes instead, and what each hall gets. Whatever is marked in red
  can't be repaired while running.
- **Mend it.** Each blocked repair comes with a change that would allow it, and **Fix them all** makes
  the whole plant maintainable. You can then take out the valves that it doesn't need.
- **The results** are below the drawing: the repairs that can't be done while running, and the
  equipment schedule. Both download as CSV.

The plant is kept in your browser, and **Copy link** shares it. Ctrl+Z undoes a change, and Escape
reopens the valves.

## The rules

1. A plant is called maintainable only if every single isolation leaves each hall its full load.
2. An isolation closes the nearest valves, and everything inside them counts as lost.
3. Every drawn valve appears exactly once in the schedule.

The brief leaves the following open, so these are the page's own choices:

- **Valves are parts too.** Repairing one drains the pipe on both of its sides. That's why a ring
  with one valve between tees isn't maintainable, and with two it can be.
- **Water has to go all the way round,** through a pump, a chiller and a hall's cooler, and back to
  the same pump. It goes either way along a main, and only forward through a machine.
- **Each hall has two coolers,** either of which can carry its whole load.
- **When cooling is short, halls are served from A onward.**
- **Chillers are all one size, and so are pumps.** A pump moves 25 kW for each L/s, as at a 6 °C rise.
- **It checks capacity and connection, and isn't a hydraulic model.** Pipes carry any flow, valves
  never leak, and nothing else fails during a repair. Pressure, condenser water and power are left
  out. The moving dots only illustrate the direction of flow.

## What's proved

These hold for any network of parts and valves.

- **Isolation** (isolation.stet, groups.stet). The part under repair is lost, or for a valve, the
  parts on both its sides. Every joint between a lost part and a surviving one has a valve, and those
  are exactly the valves to close. They're the nearest: nothing is lost that can't be reached from the
  repair without passing a valve.
- **Cooling** (cooling.stet, review.stet). All the cooling that a hall is credited with has a whole
  circuit, which touches nothing that's lost and passes no closed valve. No machine carries more than
  its rating.
- **The verdict** (review.stet). A repair is tried for every part and every fitted valve. The plant is
  called maintainable exactly when the cooling found for each of them covers every hall, and the
  blocked repairs are exactly the others.
- **The schedule** (schedule.stet) lists each of the network's valves once, and no other valve. That
  rests on no two joints having the same site, which is checked whenever a network is built.
- **A design's network** (pipework.stet) has the design's hall loads, and each of its joints has a
  valve just if the design says so. Fitting or removing one valve changes no other (design.stet).

That a suggested remedy works is checked on every call, by the same review.

## What's only tested

- That all the available cooling is found. It's compared with a separate flow model on generated
  plants. A miss would block a repair needlessly, and couldn't pass an unsafe one.
- That the network's pipes join the right machines, and that those have the sizes that were chosen.
- That the drawing, the plan, the tables and the CSV show what was worked out. One test compares
  every tag on the drawing with every page of the schedule. For every number of machines and halls,
  tags are unique and no pipes cross.
- That a remedy is always found and takes nothing away, and that a trimmed plant needs all its valves.
  It may not have the fewest possible.
- Undo, saving, links, the keyboard and the layout.

## The code

It's all in site/src. The rules have no vars or views, and read best in this order: names, design,
plant, pipework, groups, isolation, cooling, review, schedule and remedy. sheet, currents and duty
work out what to draw. workspace.stet has the state, and app.stet puts the views together.

The page uses Stet's look, data_table, zoomable, undo, tabs, menus, dialog, toasts, tooltips,
shortcuts and icons. It leaves out extra/panes, since those fill a parent of fixed size, whereas these
columns scroll with the page and stack on a phone.
