# Reviews

## 2027-01-08, at f089f1a

One small bug, in the advice. I found no wrong verdict, isolation or answer with jobs out, and no panic.

### What I tried

All of it was on the built page, in Chromium. A plant is given as the end of its link.

- The schedule's CSV and the halls' meters, against a separate model that shares the machines in exact
  fractions. That was 315 random plants, most with jobs, and 84 more with their rings cut in pieces.
- Removing a random hall from 267 of the 315. 95 went through, kept their loads, valves and jobs, and
  came back with one Undo. The others were refused for a job.
- "Do that", "Fix them all" and taking out unneeded valves on 145 plants, judged by the same model.
- The largest plant, with 120 jobs, and the smallest machines with the largest loads. Nothing took
  much over a second.
- Double clicks and taps, a held key, half-typed and oddly typed loads, Ctrl+Z from many places, two
  tabs, a frozen tab, Back, full storage, a saved plant cut short, damaged links, a table whose rows or
  sorted column go away, and printing.

### Bugs

1. **A chiller that the advice adds doesn't always come with the pattern's valves.**
   - Input: on `ring_3_1200_3_50_700.600.500.400_double__end`, take out V-CH3-1 and V-CH3-2, and press
     "Remove a chiller". The valves now read "Two between tees", even after a reload. Pick CH1, whose
     advice is "To allow it, add 1 chiller.", and press "Do that".
   - Right: CH3 has the pattern's six valves, and there are 154 repairs. Rule 5 says that a new machine
     comes with the pattern's valves.
   - Seen: CH3 has no inlet or outlet valve, so repairing it cuts two rings, at V-CH3-3 to V-CH3-6.
     There are 152 repairs, and the valves read "Chosen one by one". The advice said nothing of that.
   - It goes the other way too. On `ring_3_1200_3_50_700.600.500.400_machines__end`, fit V-CH3-3 to
     V-CH3-6, remove a chiller, and take the same advice for CH1. It fits those four unannounced,
     though they aren't the pattern's and each could be spared, which rule 5 also rules out.
   - "Add a chiller" gives the same plants. README.md says that a hall comes back with the valves that
     it had (rule 15), but not that a machine does. If the owner wants that, it's rule 5 that's wrong.

### For the owner to decide

These look deliberate, or README.md names them, but each could hurt someone.

1. **A tab that has missed a change can overwrite another hall's load.** With halls of 700, 600, 500
   and 400 kW, hall A is removed elsewhere. Typing 650 over hall B's 600 then saves 600, 650 and 400,
   with no warning, so it's the 500 kW hall that changes. I had to write to the storage directly to
   see this. A frozen tab, and one reached by Back, both caught up by themselves.
2. **An open plan can pass to another cooler.** With B1's plan open, remove hall B in another tab. The
   plan stays open, and is now for what was C1. Undoing a removal does the like in one tab. The ticket
   says that any open plan is put away, and that happens only in the tab where the button is pressed.
3. **Trying out a size changes the answers for now.** With CH1 out on the bug's first plant, CH2 "Has
   to wait for CH1". Enter 2,200 kW chillers, and it "Can be done while running", with nothing to say
   that this counts on machines that may not be installed. The ticket asks for a new size to go through.
4. **A zoomed drawing prints cropped.** After two presses of "Zoom in", the printout has the lists in
   full, but only a patch of the pipework, which may leave out the valves to close.
5. **A job on a later hall's cooler stops a removal.** With C2 out, removing hall B says "Hand back C2
   first." README.md's open question about this is still unanswered.
