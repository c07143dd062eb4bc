# Reviews

## 2027-01-07, at 64b6b75
One small bug, and two questions for the owner. Each was seen in the built program, starting with no file. Tiles are x,y.

### Bug: a Turkish name in capitals is a second student
- **Input.** Open Breakwater, and hand in at once as "Yılmaz". Lay walls from 31,20 to 34,17 and from 31,20 to 34,23, wait for "Passed!", and hand in as "YILMAZ".
- **Right answer.** A warning that this would replace Yılmaz's entry, and after a second Enter, one entry and "1 of 1 passed". README.md says that "names that differ only in case are one student", NOTES.md allows any script, and the capital of ı is I.
- **What it did.** It handed in with no warning. The menu said "1 of 2 passed", and `--results` printed both `Breakwater,YILMAZ,Passed,7` and `Breakwater,Yılmaz,Not yet,0`. "İpek" and "ipek" are two students as well. Nothing is lost.

### For the owner to decide
Both keep to the rules as NOTES.md words them.

1. **Should a pass count if it comes from flicking the motor, and can't be seen again?** In Empty pond at 1.4 Hz, lay a bar from 1,0 to 1,39, wall the outline of the box from 40,18 to 52,22, erase 40,20, and put the lily at 46,20. Save it with a limit of 2.1 mm and 8 cycles, and open it. Left alone for 30 seconds it doesn't pass, and the lily moves by 2.63 mm. Now stop the motor for half a cycle: `p`, `m`, seven of `.`, `m`, `p`. The new ripples cancel those left in the pen, and 12 seconds later it says "Passed!", with no piece laid. Handed in, that prints as `Passed,0`. Opened from the class list, it was still "Too rough" after a minute. README.md says "To check a pass, open it and watch", so the teacher would take this pass for a forged one.
2. **Should a save warn again if another copy has saved under that name since the warning?** In one copy, edit Breakwater, and press `v` and Enter: "Breakwater is a built-in pond's name". In a second copy, edit Breakwater, add a wall, and save it. Press Enter in the first: it says "Saved.", and the second copy's pond has gone from the file, though the warning only spoke of a built-in one. A hand-in does warn again in this case.

These gaps are still there, and the owner has already settled them as built:
- A pen can get rougher after a pass. With a limit of 2.4 mm, the pond above passes with nothing done, and then shows "Passed!" beside ±2.63 mm.
- Anyone can save Breakwater with a limit of 9 mm, and hand in a pass with no pieces.
- Laying and erasing shallows 100 times in a pen of 4 by 4 took a cork to ±558 mm, with the motor off.

### Also noticed
- While the terminal is too small, keys still change the unseen pond. If the menu is open, the screen says "press q", but `q` does nothing.
- A hand-in through a hard link reaches only that name of the file. Symbolic links work.

### Tried, with no fault found
- **Files:** empty, cut short, doubled, with a repeated or unknown key, with a byte-order mark and CR LF, in a missing folder, through symbolic links, and damaged, removed or replaced while in use. `--results` from a pipe, into the program itself and onto a full disk.
- **Handing in:** twenty copies at once with two of one name, replacing an entry, watching a pass again, German, Greek, Chinese and accented names, and pasted control characters. With 2,000 entries, `--results` and a hand-in each took under half a second.
- **The screen:** undo over strokes that cover everything and across a save and a hand-in, the largest numbers in the form, a long name and hint, and shrinking to 1 by 1.
- **The water:** a cork behind a slanted wall stayed still. In a separate floating-point copy of the equations, a search of small ponds found none that grows with the motor off. In that copy, some 13,000 random tries at The harbor found none that passes from still water and then goes over its limit.

## 2027-01-07, second review, at 32f71ef
This looked where the review above didn't. One bug, and one question for the owner, both seen in the built program.

### Bug: an Enter that's pressed before the warning appears confirms it, and a pass is lost
- **Input.** The file has 150 entries for Breakwater, and Ann's is a pass. Twenty-four copies hand in at once. Just after them, a twenty-fifth opens Breakwater, lays nothing, types `v` and "Ann", and presses Enter. Its form is frozen while it waits its turn, with no message, so the student presses Enter again 0.7 seconds later.
- **Right answer.** The form shows "This would replace a pass by Ann.", and the pass stays until an Enter that's pressed after that. README.md says that replacing an entry "takes a second Enter, after a warning that says whether it was a pass". Rule 9 in NOTES.md loses only an entry "that I was warned about", and rule 7 replaces a pond only if "I was warned about that name first".
- **What it did.** The warning came at 0.96 seconds, after both Enters, and a quarter of a second later the form had closed with "Handed in as Ann." `--results` went from `Breakwater,Ann,Passed,15` to `Breakwater,Ann,Not yet,0`, and the 15 pieces can't be got back. That was one run in six. In the others, the warning came within 0.7 seconds, so no second Enter was sent.
- **To see it every time, with one copy,** use a file of 2,000 entries, and press Enter twice, 0.06 seconds apart. A save does the same: saving Empty pond as "Mine" that way replaced the saved Mine, though no warning was on the screen at the second Enter. Each happened three times in three.

### For the owner to decide
**Should a student be told when a hand-in won't count?** Start a student's copy. In another, edit Breakwater, and save it with a limit of 0.20 mm. Now open Breakwater in the first, which still offers 0.16 mm, and pass it with walls from 32,20 to 39,13 and from 32,20 to 39,27. Hand in as "Bo". The screen says "Passed!" and "Handed in as Bo.", but `--results` prints `Breakwater,Bo,Other terms,15`. That keeps to NOTES.md, but a teacher who changes a challenge once the class has started gets this from every copy that hasn't read the file since, and the students leave thinking that they've passed.

### Also noticed
- "Ann Lee" with one space and with two are two students, with no warning.
- A name may be, or end with, a character that can't be seen, such as U+3164 or U+200B.

### Tried, with no fault found
- **The terminal:** Ctrl-Z and `fg`, a paste onto the pond, NO_COLOR, and TERM=xterm and dumb. A pass took the same 10.5 seconds or so at four sizes from 80 by 24 to 480 by 135, and with 100, 300 or 1,000 saved ponds.
- **Typing:** names with bytes that aren't UTF-8, a tab, a line separator or a backslash, after each of which the file still read. Limits written as `.5`, `1.`, `+1`, `0.150`, `1e1`, `0,5` and `0.5 mm` were each read rightly or refused.
- **The command and the file:** `--results` after the file's name, a folder, `-` or two files as FILE, `c` on a file that's damaged and then mended, and that a hand-in keeps the file's permissions.
- **The demonstrations:** the corks' readings in all six, and that closing one of Two gaps wakes the calm cork.
- **The water:** in a separate floating-point copy of the equations, a search of some 28,000 full-size ponds, with repeating walls and shelves along the edges or all over, found none that grows with the motor off. The slowest still died away at 85% of the rate that friction gives.
