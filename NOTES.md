# Notes

## Rules that must always hold
1. The water poured in equals the water held, exactly.
2. A tank never rises above an open outlet that can still drain.
3. Water never gets past a plug, or into a tank that nothing has spilled into.
4. A puzzle has one answer: one tank overflows first, and no other is close.
5. No two outlets or rims, anywhere on the sheet, are under 4 mm apart in height at full size.
   Inlets may be.
6. The picture shows the system that the key solves, with nothing crossed or hidden.
7. The same puzzle number and tank count always give the same puzzle and key, byte for byte, whether
   they're made alone or in a plan.
8. Every lesson has the level that was asked for, or if it's a favorite, exactly the puzzle that was
   asked for, in the place where it was put. Its line is true of the sheets saved for it.
9. A plan never repeats a puzzle, and never gives the same answer letter twice running.
10. A plan never replaces, changes or removes a file that it didn't make, even one that appears
    while it runs or cleans up. A sheet that someone has edited or replaced is theirs. The one
    exception is the kind of shared disk that README.md names, where a plan still saves.
11. A plan that's interrupted once leaves all of its sheets or none.
12. If the puzzle was written, or may have been, and its key wasn't, the teacher is told so, and the
    run fails. She gets the warning about an older key whatever the cause, even a key printed to a
    closed pipe, unless both sheets were to go to one file.
13. No option that's given is silently dropped. A plan of only favorites still accepts `--number`,
    which says where a search would start.

## Other rules
- The trickle never divides. So every event falls on a whole centimeter.
- A puzzle has two plugs, or three if it has ten tanks or more. Unless it's hard, they may stay dry.
- Every tank's floor is lower than that of the tank that feeds it, but its rim may be higher.
- Tanks are lettered from left to right, with no I.
- If both sheets go to one file, the puzzle stays. One pipe or device counts as one file, even
  /dev/null, and /dev/tty counts only as the terminal that it stands for. If a name can't be looked
  up to compare it, the key isn't written either, and the run fails.
- There's no warning about the key if the puzzle is known not to have been written.
- A favorite's leading zeros don't matter, and it may be below the starting number.
- Favorites that clash are refused before any search, and the first two such lessons are named.
- If several names follow the `..` after a missing folder, as in `missing/../spring/week`, the
  runtime's notes on its limits come before the message.
- A plan that cleans up takes however long that needs, and leaves the folders that it made.
- A plan says nothing about a signal that stops it. If its last sheet is already taking its name,
  they all stay, but there's still no list.
- A signal that the run was started to ignore, as by `nohup`, stays ignored.
