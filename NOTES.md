# Notes

## Open questions about the spec
None.

## Rules that must always hold
1. No ripple crosses an unbroken wall.
2. Ripples travel at the speed that the depth beneath them gives, so shallower water is slower.
3. I pass a challenge only after the lily has stayed below its limit for the required number of whole cycles in a row, with the dippers running. If it has, and every dipper has a clear way, I do pass.
4. I never pass while some dipper has no clear way to the lily. Nor can I pass by changing the teacher's pieces or rhythm within an attempt, or by using more pieces than I was given.
5. The pond can't spill: whatever I build, the water stays bounded, and it settles when the dippers stop.
6. A challenge that I saved comes back as I left it, and saving one never loses another.
7. No pond in the menu, built in or saved, is replaced by my save unless I was warned about that name first.
8. An entry is listed, counted or printed as "Passed" only if those very pieces passed that challenge, on the terms that it has now.
9. No save or hand-in loses or changes any pond or entry but the one that I was warned about.
10. An attempt that's opened from an entry keeps every rule of a fresh one.
11. A change followed by `u` leaves every tile, every cork's place and the lily's place as they were before that change.
12. `u` never changes the saved file.
13. No pond or entry is replaced unless a warning about that very one has been on my screen for a second.
14. I see "Handed in as …" only if the entry was saved on the terms that its challenge had at that moment.

## Other rules
- The pond is 60 by 40 tiles on every terminal. Ripples leave at its edges without an echo, and nothing gets around a wall that touches an edge.
- The grid slows quick ripples a little. That's worst in the shallows at 2.5 Hz, where a crest is about 5% slower than the depth gives, and a train of ripples about 14%.
- Wall tiles that meet only at a corner are still unbroken.
- A way is a path of water along rows and columns. It's clear if none of its tiles, other than the lily's and that dipper's own, touches a wall that the student laid, at a side or a corner. It may touch the teacher's walls. Each tile of a bar is a dipper, and the student's dippers need a way too. A free pond has no such rule.
- While some dipper has no clear way, no cycles count, and the panel says "Gap too narrow" in red. If some dipper has no way at all, it says "Fenced in" instead. The stroke that did it is still laid, and ripples still go through a pinhole.
- One motor drives all of the dippers, so that "a cycle" has one meaning. A dipper can lag it by quarters of a cycle.
- A changing floor may add to the ripples, up to the cap. Laying and erasing shallows in a small pen five or six times a second pumps them to meters high, even with the motor off, and they die away once that stops.
- The lily's motion is its distance from the level of still water. Reaching the limit exactly breaks the run of calm cycles.
- The wait before cycles count is the time that ripples would take from the farthest dipper, by the shortest way whether it's clear or not, over the pond's slowest floor, and two seconds more. README.md has the steps for each tile. Stopping the motor for a step or more, or stilling the water, starts it again. Pausing stops time, and loses nothing.
- Cycles count after the wait, steady or not. A pen or a channel with side pockets can take ten seconds more to fill, so a lily there can pass and then go over its limit.
- Anyone may change a challenge. So a student can edit one from the menu, save easier terms under its name, and get its "passed" mark.
- In a challenge, a stroke skips the teacher's tiles and the lily's, and leaves any cork that's on them. One that needs more pieces than are left is refused whole. Erasing gives pieces back, and corks are free.
- A pass is marked in the menu until the program ends, or until that challenge is replaced in the menu, even with a version that another copy of the program put in the file. An attempt that's still open on the old terms earns no mark. Marks aren't saved, since students share machines, and an entry gives none until it's opened and passes again.
- In a challenge, a `u` that alters a tile starts the wait and the count again, as a stroke does, so it never brings back a pass or cycles that were counted. One that only moves corks leaves them alone.
- `u` leaves the graphs of the corks and the lily that it doesn't move. One that comes back starts with a flat graph.
- Opening a pond, even the same one, to edit it or from an entry, leaves nothing to undo. An entry's pieces aren't changes. `u` does nothing while the menu, the class list or the help is open.
- Time stands still while the terminal is too small. A warning that hadn't had its second starts it again when it's back in sight, and one that had can be confirmed at once.
- Nothing is saved until `v`. Opening a pond or quitting drops the one on the screen without asking.
- An Enter that comes before a warning has had its second does nothing but start that second again, and doesn't read the file. If the one that confirms it fails, as on a busy file, the reason takes the warning's place, and the next Enter warns afresh.
- Saving under a name that's in the menu or the file brings one warning, and no more if it's in both. That writes nothing, and says whether the name is a built-in one's. Any edit of the name, or closing the form, withdraws the warning, and editing another field doesn't. A saved pond with a built-in one's name takes its place in the menu.
- "Another copy has just saved…" comes if the file's pond of that name is new since the warning, or differs in any way, even in its hint. Other ponds and entries bring no new warning, and nor does a pond that has left the file.
- A save or a hand-in also brings into the menu whatever other copies of the program have put in the file, with no warning. Rules 7, 9 and 13 are about the name that I save or hand in under. Neither takes a pond out of the menu, but `c` does if it has left the file, and brings back any built-in one that it had replaced.
- The terms that a challenge "has now" are those in the file, or else the built-in ones. The menu's counts and the class list are as of the last time that this copy read the file: at the start, a save, a hand-in or `c`. If `c` can't read the file, the status line says why, and there's no list.
- The warning before a hand-in is about one entry, and says if it was a pass, a pass on other terms, or no pass. If another copy replaces that entry before my second Enter, I'm warned again. Any edit of the name, or closing the form, withdraws the warning.
- The message that a hand-in won't count lasts until any key but Enter. Other messages in the status line go at Enter too.
- A student's name is counted in characters as a person sees them, and may begin with a letter or digit of any script. An accent makes another name, however it's typed, and accented letters sort after z. A dot above an i or an I isn't an accent. Two entries by one student that tie in the list keep their order in the file.
- The number of pieces laid is what counts against those given, so a dipper on a student's shelf is two.
- An entry opens with the corks that it was handed in with, in place of the challenge's.
- A challenge has gone if no pond has its name, or that pond has no lily. In `--results`, those that have gone are in order of name, ignoring case.
- In `--results`, a challenge's name that begins with `=`, `+`, `-` or `@` gets a `'` in front, and no other does. So challenges named "=1" and "'=1" print alike.
- A challenge with no dipper, or whose lily is already fenced in, isn't saved. Nothing checks that a teacher's challenge can be passed.
- The program won't start on a file that it can't read in full, and never saves over one. That includes a file with two entries for one challenge whose names differ only in case, leaving aside ı and İ, or with a student's name that the form would refuse.
- Corks and the lily bob in place, and don't disturb the water. Each takes up a whole character, so on a small terminal it hides the tile above or below it too. If the corks' graphs don't all fit, those nearest the cursor are shown.
