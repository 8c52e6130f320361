# Reviews

## 2027-01-08, at f089f1a

One small bug, in the advice. I found no wrong verdict, isolation or answer with jobs out, and no panic.

### What I tried

All of it was on the built page, in Chromium. A plant is given as the end of its link.

- The schedule's CSV and the halls' meters, against a separate model that shares the machines in exact
  fractions. That was 315 random plants, most with jobs, and 84 more with their rings cut in pieces.
- Removing a random hall from 267 of the 315. 95 went through, kept their loads, valves and jobs, and
  came back with one Undo. The others were refused for a job.
- "Do that", "Fix them all" and taking out unneeded valves on 145 plants, judged by the same model.
- The largest plant, with 120 jobs, and the smallest machines with the largest loads. Nothing took
  much over a second.
- Double clicks and taps, a held key, half-typed and oddly typed loads, Ctrl+Z from many places, two
  tabs, a frozen tab, Back, full storage, a saved plant cut short, damaged links, a table whose rows or
  sorted column go away, and printing.

### Bugs

1. **A chiller that the advice adds doesn't always come with the pattern's valves.**
   - Input: on `ring_3_1200_3_50_700.600.500.400_double__end`, take out V-CH3-1 and V-CH3-2, and press
     "Remove a chiller". The valves now read "Two between tees", even after a reload. Pick CH1, whose
     advice is "To allow it, add 1 chiller.", and press "Do that".
   - Right: CH3 has the pattern's six valves, and there are 154 repairs. Rule 5 says that a new machine
     comes with the pattern's valves.
   - Seen: CH3 has no inlet or outlet valve, so repairing it cuts two rings, at V-CH3-3 to V-CH3-6.
     There are 152 repairs, and the valves read "Chosen one by one". The advice said nothing of that.
   - It goes the other way too. On `ring_3_1200_3_50_700.600.500.400_machines__end`, fit V-CH3-3 to
     V-CH3-6, remove a chiller, and take the same advice for CH1. It fits those four unannounced,
     though they aren't the pattern's and each could be spared, which rule 5 also rules out.
   - "Add a chiller" gives the same plants. README.md says that a hall comes back with the valves that
     it had (rule 15), but not that a machine does. If the owner wants that, it's rule 5 that's wrong.

### For the owner to decide

These look deliberate, or README.md names them, but each could hurt someone.

1. **A tab that has missed a change can overwrite another hall's load.** With halls of 700, 600, 500
   and 400 kW, hall A is removed elsewhere. Typing 650 over hall B's 600 then saves 600, 650 and 400,
   with no warning, so it's the 500 kW hall that changes. I had to write to the storage directly to
   see this. A frozen tab, and one reached by Back, both caught up by themselves.
2. **An open plan can pass to another cooler.** With B1's plan open, remove hall B in another tab. The
   plan stays open, and is now for what was C1. Undoing a removal does the like in one tab. The ticket
   says that any open plan is put away, and that happens only in the tab where the button is pressed.
3. **Trying out a size changes the answers for now.** With CH1 out on the bug's first plant, CH2 "Has
   to wait for CH1". Enter 2,200 kW chillers, and it "Can be done while running", with nothing to say
   that this counts on machines that may not be installed. The ticket asks for a new size to go through.
4. **A zoomed drawing prints cropped.** After two presses of "Zoom in", the printout has the lists in
   full, but only a patch of the pipework, which may leave out the valves to close.
5. **A job on a later hall's cooler stops a removal.** With C2 out, removing hall B says "Hand back C2
   first." README.md's open question about this is still unanswered.

## 2027-01-08, second review, at bd2bfb9

One more small bug, in Ctrl+Z. I found no wrong verdict or plan, and no panic. The code hasn't changed
since the review above, so its bug and its questions still stand.

### What I tried

I looked where that review didn't. All but the first of these were on the built page, in Chromium.

- The advice for 2,604 blocked repairs, in a test that I didn't commit. Two thirds of the plants had
  been fixed and trimmed, and then had machines, rings or halls changed at random. It never panicked,
  lost a part, or asked for rings or a machine that the repair could do without.
- The advice for every blocked repair of four six-hall plants whose valves were all set by hand. The
  slowest took 140 ms.
- Ten ways of typing a load, in nine browser languages. None was taken for another number.
- The browser's own undo and redo in fields, the Valves list by keyboard, and keys in dialogs and menus.
- Whether every drawn piece of four plants can be hit with the mouse, and dragging from a valve.
- Where the second half of a double click or tap lands when the page shifts or a dialog opens or
  closes, at many window sizes. It never changed the plant or answered a question.
- Searching and sorting the tables, and printing in dark mode with a search typed.
- Storage that's blocked or cleared, plants saved before there were jobs, links under another path or
  with a query, and a link that arrives while a question is open.

### Bugs

1. **Ctrl+Z in the table's Search box changes a hall's load.**
   - Input: on `ring_3_1200_3_50_700.600.500.400_double__end`, type 1500 over hall A's load and press
     Enter. Press "Add a pump". The page says that 27 of 165 repairs are blocked. Click in the empty
     Search box, press Ctrl+Z, and then click on the page's background.
   - Right: hall A keeps 1,500 kW. README.md says that in a field Ctrl+Z undoes just your typing, and
     nothing was typed in this one. Elsewhere it would undo the last change, which was the pump.
   - Seen: the focus jumps to hall A's field, which goes back to 700. The click saves that as a new
     change, with no message, and the plant is called "Maintainable". The fourth pump stays. The Undo
     button brings the 1,500 back.
   - One Ctrl+Z too many does the same after a real search, even with a job started in between. In
     hall B's field, it takes back hall A's load too.

The earlier review's bug also happens with rings. On
`ring_3_1200_3_50_700.600.500.400_double_V-C2-4.V-C2-6.V-D2-3.V-D2-5_end`, choose Branching, and the
valves read "Two between tees". ST-A1's advice is then to "close the mains into rings". They come
without those four valves, so there are 150 repairs, where rule 5 would give 154.

### For the owner to decide

1. **"Fix them all" can leave every machine without valves of its own.** On
   `ring_3_1200_3_50_700.600.500.400_bare__end` it fits 32 valves, and none is an inlet or outlet
   valve. The plant is maintainable, but repairing CH1 cuts all three rings and loses P1 and A1 too.
   Taking out unneeded valves keeps a machine's own valves (rule 6), so the fix may be meant to fit them.
2. **Removing a machine during a job doesn't ask, though it leaves halls short.** On
   `ring_3_1200_3_50_700.600.500.400_double__CH1_end`, "Remove a chiller" goes through at once, and
   halls B, C and D are 1,000 kW short. The warning shows afterward. Starting CH2 does the same harm,
   and asks first.
3. **A link hides the loss of an unreadable plant.** If the saved plant is cut short and the next visit
   is by a link, the link's plant replaces it unasked, and the notice that it couldn't be read isn't
   shown. The old text stays in storage as `design.unread`, but the page doesn't say so.
4. **Advice for more than one valve doesn't name them.** On
   `ring_3_1200_3_50_700.600.500.400_machines__end`, SP-A1's advice is "fit 2 extra valves", on paper
   too. You have to take the advice to learn which.
