# Reviews

## 2027-01-07, at 64b6b75
One small bug, and two questions for the owner. Each was seen in the built program, starting with no file. Tiles are x,y.

### Bug: a Turkish name in capitals is a second student
- **Input.** Open Breakwater, and hand in at once as "Yılmaz". Lay walls from 31,20 to 34,17 and from 31,20 to 34,23, wait for "Passed!", and hand in as "YILMAZ".
- **Right answer.** A warning that this would replace Yılmaz's entry, and after a second Enter, one entry and "1 of 1 passed". README.md says that "names that differ only in case are one student", NOTES.md allows any script, and the capital of ı is I.
- **What it did.** It handed in with no warning. The menu said "1 of 2 passed", and `--results` printed both `Breakwater,YILMAZ,Passed,7` and `Breakwater,Yılmaz,Not yet,0`. "İpek" and "ipek" are two students as well. Nothing is lost.

### For the owner to decide
Both keep to the rules as NOTES.md words them.

1. **Should a pass count if it comes from flicking the motor, and can't be seen again?** In Empty pond at 1.4 Hz, lay a bar from 1,0 to 1,39, wall the outline of the box from 40,18 to 52,22, erase 40,20, and put the lily at 46,20. Save it with a limit of 2.1 mm and 8 cycles, and open it. Left alone for 30 seconds it doesn't pass, and the lily moves by 2.63 mm. Now stop the motor for half a cycle: `p`, `m`, seven of `.`, `m`, `p`. The new ripples cancel those left in the pen, and 12 seconds later it says "Passed!", with no piece laid. Handed in, that prints as `Passed,0`. Opened from the class list, it was still "Too rough" after a minute. README.md says "To check a pass, open it and watch", so the teacher would take this pass for a forged one.
2. **Should a save warn again if another copy has saved under that name since the warning?** In one copy, edit Breakwater, and press `v` and Enter: "Breakwater is a built-in pond's name". In a second copy, edit Breakwater, add a wall, and save it. Press Enter in the first: it says "Saved.", and the second copy's pond has gone from the file, though the warning only spoke of a built-in one. A hand-in does warn again in this case.

These gaps are still there, and the owner has already settled them as built:
- A pen can get rougher after a pass. With a limit of 2.4 mm, the pond above passes with nothing done, and then shows "Passed!" beside ±2.63 mm.
- Anyone can save Breakwater with a limit of 9 mm, and hand in a pass with no pieces.
- Laying and erasing shallows 100 times in a pen of 4 by 4 took a cork to ±558 mm, with the motor off.

### Also noticed
- While the terminal is too small, keys still change the unseen pond. If the menu is open, the screen says "press q", but `q` does nothing.
- A hand-in through a hard link reaches only that name of the file. Symbolic links work.

### Tried, with no fault found
- **Files:** empty, cut short, doubled, with a repeated or unknown key, with a byte-order mark and CR LF, in a missing folder, through symbolic links, and damaged, removed or replaced while in use. `--results` from a pipe, into the program itself and onto a full disk.
- **Handing in:** twenty copies at once with two of one name, replacing an entry, watching a pass again, German, Greek, Chinese and accented names, and pasted control characters. With 2,000 entries, `--results` and a hand-in each took under half a second.
- **The screen:** undo over strokes that cover everything and across a save and a hand-in, the largest numbers in the form, a long name and hint, and shrinking to 1 by 1.
- **The water:** a cork behind a slanted wall stayed still. In a separate floating-point copy of the equations, a search of small ponds found none that grows with the motor off. In that copy, some 13,000 random tries at The harbor found none that passes from still water and then goes over its limit.
