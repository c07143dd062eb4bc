# Notes

## Open questions about the spec
None.

## Rules that must always hold
1. No ripple crosses an unbroken wall.
2. Ripples travel at the speed that the depth beneath them gives, so shallower water is slower.
3. The pond can't spill: whatever I build, the water stays bounded, and it settles when the dippers stop.
4. I pass a challenge exactly when the lily has stayed below its limit for the required number of whole cycles in a row, with the dippers running and a clear way from every one of them.
5. I can't pass by changing the teacher's pieces or rhythm within an attempt, or by using more pieces than I was given.
6. An attempt that's opened from an entry keeps every rule of a fresh one.
7. A challenge that I saved comes back as I left it.
8. My save or hand-in never loses, changes or replaces a pond, built in or saved, or an entry, unless a warning about that very one has been on my screen for a second.
9. An entry is listed, counted or printed as "Passed" only if those very pieces passed that challenge, on the terms that it has now.
10. I see "Handed in as …" only if the entry was saved on the terms that its challenge had at that moment.
11. A change followed by `u` leaves every tile, every cork's place and the lily's place as they were before that change. `u` never changes the saved file.

## Other rules
### The pond
- The pond is 60 by 40 tiles on every terminal, and its picture grows with a larger one. Ripples leave at its edges without an echo, and nothing gets around a wall that touches an edge.
- Wall tiles that meet only at a corner are still unbroken.
- The grid slows quick ripples a little. That's worst in the shallows at 2.5 Hz, where a crest is about 5% slower than the depth gives, and a train of ripples about 14%.
- Changing a floor over and over at a steady pace can pump a ripple right up to the cap, even with the motor off. It dies away once that stops.
- One motor drives all of the dippers, so that "a cycle" has one meaning.
- Corks and the lily bob in place, and don't disturb the water. Each takes up a whole character, so on a small terminal it hides the tile above or below it too. If the corks' graphs don't all fit, those nearest the cursor are shown.
- Time stands still, and nothing is lost, while the pond is paused or the terminal is too small.
- A terminal that's too small only says so, and ignores every key but `q`, Ctrl-C and Ctrl-Z.
- With fewer than 256 colors, or with NO_COLOR set, the pond is drawn in symbols.

### Challenges
- A way runs along rows and columns, and touching a student's wall at a corner counts, except on the way's two end tiles. The student's own dippers need one, and so does each tile of a bar. A stroke that narrows or closes it is laid all the same.
- The lily's motion is its distance from the level of still water. Reaching the limit exactly breaks the run of calm cycles.
- Before a pass, stopping the motor for a step or more starts the wait again.
- A stroke skips the teacher's tiles and the lily's. One that needs more pieces than are left is refused whole. Erasing gives pieces back, and corks are free. A dipper on a student's shelf is two pieces, here and in an entry's count.
- The menu's ticks aren't saved, since students share machines, and an entry gives none until it's opened and passes again.

### Undo
- A change is one press of `w`, `s`, `a`, `x`, `d`, `b`, `c` or `y`, however many tiles it covered. There's no redo.
- In a challenge, `u` never brings back a pass or cycles that were counted. One that only moves corks leaves them alone.
- `u` leaves the graphs of the corks and the lily that it doesn't move. One that comes back starts with a flat graph.
- An entry's pieces aren't changes. `u` does nothing while the menu, the class list or the help is open.

### Saving and handing in
- A challenge with no dipper, or whose lily is already fenced in, isn't saved.
- If a save or a hand-in fails, the form stays open and says why.
- A name that's in the menu, the file or both brings one warning, which says whether it's a built-in pond's. A saved pond with a built-in one's name takes its place in the menu.
- In either form, any edit of the name, or closing the form, withdraws the warning. Editing another field doesn't.
- An Enter that comes before a warning has had its second only starts that second again, and doesn't read the file. If the one that confirms it fails, as on a busy file, the reason takes the warning's place, and the next Enter warns afresh.
- A warning that a small terminal hid starts its second again when it's back in sight, unless it had already had it.
- If another copy saves that pond or replaces that entry after the warning, even changing only a hint, nothing is written, and I'm warned afresh. For a pond, that says "Another copy has just saved…". Other ponds and entries bring no new warning, and nor does a pond that has left the file.
- The warning about an entry says whether it was a pass, a pass on other terms, or no pass.
- The message that a hand-in won't count lasts until any key but Enter. Other messages in the status line go at Enter too.

### Entries and the file
- A student's name has 1 to 20 characters as a person sees them, and begins with a letter or digit of any script. The letters i, I, ı and İ count as one, and an accent is the same however it's typed. Names are shown and printed as typed.
- An older file may have entries for both "Yılmaz" and "YILMAZ". Both are kept, listed and counted, and a hand-in replaces just one: the one that has the same spacing, with ı and İ in the same places, or else the first in the file.
- The class list has "Passed", then "Not yet", then "Other terms", each by fewest pieces and then by name. Names sort as they're matched, with accented letters after z, and entries that tie keep their order in the file.
- The terms that a challenge "has now" are those in the file, or else the built-in ones. The hint and the corks aren't terms. The menu's counts and the class list are as of the last time that this copy read the file: at the start, a save, a hand-in or `c`. If `c` can't read the file, the status line says why, and there's no list.
- A save or a hand-in brings other copies' ponds into the menu with no warning, and rule 8 isn't about those. Neither takes a pond out of the menu, but `c` does if it has left the file, and brings back any built-in one that it had replaced.
- An entry opens with the corks that it was handed in with, in place of the challenge's, but for any that would be on a wall. Opening it doesn't change it.
- A challenge has gone if no pond has its name, or that pond has no lily. Its entries are kept, as "Other terms".
- `--results` has challenges in the menu's order, then those that have gone, by name and ignoring case, and entries in the class list's order. It needs no terminal. With no file it prints the first line alone, and with a damaged one it prints only an error, and exits with 1.
- In `--results`, a challenge's name that begins with `=`, `+`, `-` or `@` gets a `'` in front, so that a spreadsheet won't run it, and no other does. So "=1" and "'=1" print alike.
- The program won't start on a file that it can't read in full, and never saves over one. That includes a file with two entries for one challenge whose names differ only in case, leaving aside ı and İ, or with a student's name that the form would refuse.
