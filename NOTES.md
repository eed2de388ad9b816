# Notes

## Open questions about the spec
- **When can an open outlet no longer drain?** We take it to be when the tank below has backed up
  to the outlet's height. From then on the two tanks share one level, and rise together.
- **Does "a slow trickle" ever divide?** We use one trickle, into one tank. It could only divide
  between two outlets at one height, and those layouts are discarded. So every event falls on a
  whole centimeter, and every amount is an exact fraction of a liter.
- **How close is too close on paper?** We say under 4 mm when printed at full size. We hold rims
  to that as well as outlets, anywhere on the sheet, since both decide the answer.
- **Should an inlet count as an outlet there?** We say no, since water can't climb out through one.
  So in about one puzzle in five, a tank has an inlet and an outlet at the same height. Discarding
  those would change what puzzle numbers mean.
- **Should every plug matter?** We only ask that pulling them all out changes the answer. In about
  four puzzles in five, the water never reaches one of them. Asking for more would also change what
  puzzle numbers mean.
- **May both sheets go to one pipe or device?** We refuse, since two pages in one stream aren't an
  SVG. That also refuses `--out /dev/null --key /dev/null`, where nothing would be lost. The
  alternative is to refuse only for a regular file.

## Rules that must always hold
1. The water poured in equals the water held, exactly.
2. A tank never rises above an open outlet that can still drain.
3. Water never gets past a plug, or into a tank that nothing has spilled into.
4. A puzzle has one answer: one tank overflows first, and no other is close.
5. No two outlets or rims are too close in height to tell apart on paper.
6. The picture shows the system that the key solves, with nothing crossed or hidden.
7. The same puzzle number and tank count always give the same puzzle and key.

## Other rules
- A puzzle has two plugs, or three if it has ten tanks or more.
- Pulling out all of the plugs would change the answer.
- At least half of the tanks get wet, and at least one backs up.
- There's always a false trail: an open pipe out of a wet tank that never carries water.
- Every tank's floor is lower than that of the tank that feeds it, but its rim may be higher.
- Tanks are lettered from left to right, with no I.
- A random puzzle's number is under a million, but any number from 0 to 2^63 - 1 may be asked for.
- The puzzle is written before the key. If both go to one file, the puzzle stays, and the run fails.
  That's so by any name, link or redirection, and for one pipe or device too.
  If a name can't be looked up to compare it, the key isn't written either, and the run fails.
