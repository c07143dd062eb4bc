# Notes

## Open questions about the spec
None.

## Rules that must always hold
1. No ripple crosses an unbroken wall.
2. Ripples travel at the speed that the depth beneath them gives, so shallower water is slower.
3. The pond can't spill: whatever I build, the water stays bounded, and it settles when the dippers stop.
4. I pass a challenge exactly when the lily has stayed below its limit for the required number of whole cycles in a row, with the dippers running and a clear way from every one of them.
5. I can't pass by changing the teacher's pieces or rhythm within an attempt, or by using more pieces than I was given.
6. An attempt that's opened from an entry keeps every rule of a fresh one.
7. A challenge that I saved comes back as I left it.
8. My save or hand-in never loses, changes or replaces a pond, built in or saved, or an entry, unless a warning about that very one has been on my screen for a second.
9. An entry is listed, counted or printed as "Passed" only if those very pieces passed that challenge, on the terms that it has now.
10. I see "Handed in as …" only if the entry was saved on the terms that its challenge had at that moment.
11. A change followed by `u` leaves every tile, every cork's place and the lily's place as they were before that change. `u` never changes the saved file.

## Other rules
### The pond
- The pond is 60 by 40 tiles on every terminal. Ripples leave at its edges without an echo, and nothing gets around a wall that touches an edge.
- Wall tiles that meet only at a corner are still unbroken.
- The grid slows quick ripples a little. That's worst in the shallows at 2.5 Hz, where a crest is about 5% slower than the depth gives, and a train of ripples about 14%.
- One motor drives all of the dippers, so that "a cycle" has one meaning.
- Corks and the lily bob in place, and don't disturb the water. Each takes up a whole character, so on a small terminal it hides the tile above or below it too. If the corks' graphs don't all fit, those nearest the cursor are shown.
- Time stands still, and nothing is lost, while the pond is paused or the terminal is too small.

### Challenges
- Each tile of a bar is a dipper, and the student's dippers need a clear way too. A stroke that leaves some dipper with none is laid all the same.
- The lily's motion is its distance from the level of still water. Reaching the limit exactly breaks the run of calm cycles.
- Before a pass, stopping the motor for a step or more starts the wait again.
- A stroke skips the teacher's tiles and the lily's. One that needs more pieces than are left is refused whole. Erasing gives pieces back, and corks are free. A dipper on a student's shelf is two pieces, here and in an entry's count.
- The menu's "passed ✓" lasts until the program ends, or until that challenge is replaced in the menu. It isn't saved, since students share machines, and an entry gives none until it's opened and passes again.

### Undo
- In a challenge, `u` never brings back a pass or cycles that were counted. One that only moves corks leaves them alone.
- `u` leaves the graphs of the corks and the lily that it doesn't move. One that comes back starts with a flat graph.
- Opening a pond to edit it, or from an entry, leaves nothing to undo either. `u` does nothing while the menu, the class list or the help is open.

### Saving and handing in
- Nothing is saved until `v`. Opening a pond or quitting drops the one on the screen without asking.
- A challenge with no dipper, or whose lily is already fenced in, isn't saved. Nothing checks that a teacher's challenge can be passed.
- A name that's in the menu, the file or both brings one warning, which says whether it's a built-in pond's. A saved pond with a built-in one's name takes its place in the menu.
- In either form, any edit of the name, or closing the form, withdraws the warning. Editing another field doesn't.
- An Enter that comes before a warning has had its second only starts that second again, and doesn't read the file. If the one that confirms it fails, as on a busy file, the reason takes the warning's place, and the next Enter warns afresh.
- A warning that a small terminal hid starts its second again when it's back in sight, unless it had already had it.
- "Another copy has just saved…" comes if the file's pond of that name is new since the warning, or differs in any way, even in its hint. Other ponds and entries bring no new warning, and nor does a pond that has left the file.
- The warning about an entry tells a pass on other terms from one that counts.
- The message that a hand-in won't count lasts until any key but Enter. Other messages in the status line go at Enter too.

### Entries and the file
- A student's name is counted in characters as a person sees them, and may begin with a letter or digit of any script. An accent is the same however it's typed, and accented letters sort after z. A dot above an i or an I isn't an accent. Two entries by one student that tie in the list keep their order in the file.
- The terms that a challenge "has now" are those in the file, or else the built-in ones. The menu's counts and the class list are as of the last time that this copy read the file: at the start, a save, a hand-in or `c`. If `c` can't read the file, the status line says why, and there's no list.
- A hand-in brings other copies' ponds into the menu, as a save does, and rule 8 isn't about those. Neither takes a pond out of the menu, but `c` does if it has left the file, and brings back any built-in one that it had replaced.
- An entry opens with the corks that it was handed in with, in place of the challenge's.
- A challenge has gone if no pond has its name, or that pond has no lily. In `--results`, those that have gone are in order of name, ignoring case.
- The program won't start on a file that it can't read in full, and never saves over one. That includes a file with two entries for one challenge whose names differ only in case, leaving aside ı and İ, or with a student's name that the form would refuse.
