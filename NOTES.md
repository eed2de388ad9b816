# Notes

## Rules that must always hold
1. The water poured in equals the water held, exactly.
2. A tank never rises above an open outlet that can still drain.
3. Water never gets past a plug, or into a tank that nothing has spilled into.
4. A puzzle has one answer: one tank overflows first, and no other is close.
5. No two outlets or rims are too close in height to tell apart on paper.
6. The picture shows the system that the key solves, with nothing crossed or hidden.
7. The same puzzle number and tank count always give the same puzzle and key.
8. Every lesson has the level that was asked for, or if it's a favorite, exactly the puzzle that was
   asked for, in the place where it was put. Its line is true of the sheets saved for it, which are
   byte for byte what its number and tank count give by themselves.
9. A plan never repeats a puzzle, and never gives the same answer letter twice running.
10. A plan never replaces, changes or removes a file that it didn't make, even one that appears
    while it runs. The one exception is a disk that has neither hard links nor a rename that refuses
    a taken name. A plan still saves there, and a file that appears just as a sheet takes its name
    can be lost.
11. A plan that's interrupted once leaves all of its sheets or none, and its cleaning up harms nobody
    else's file.
12. If the puzzle was written and its key wasn't, the teacher is told so, and the run fails.
13. No option that's given is silently dropped. A plan of only favorites still accepts `--number`,
    which says where a search would start.

## Other rules
- An open outlet can no longer drain once the tank below has backed up to its height. From then on
  the two tanks share one level, and rise together.
- The trickle never divides. So every event falls on a whole centimeter.
- Too close on paper is under 4 mm at full size. That goes for rims as well as outlets, anywhere on
  the sheet, but not for inlets.
- A plug may stay dry, except in a hard puzzle.
- A puzzle has two plugs, or three if it has ten tanks or more.
- Pulling out all of the plugs would change the answer.
- At least half of the tanks get wet, and at least one backs up.
- There's always a false trail: an open pipe out of a wet tank that never carries water.
- Every tank's floor is lower than that of the tank that feeds it, but its rim may be higher.
- Tanks are lettered from left to right, with no I.
- A random puzzle's number is under a million, but any number from 0 to 2^63 - 1 may be asked for.
- The puzzle is written before the key. If both go to one file, the puzzle stays, and the run fails.
  That's so by any name, link or redirection, and for one pipe or device too, even /dev/null.
  On Linux, /dev/tty counts as the terminal that it stands for, and not as any other terminal.
  If a name can't be looked up to compare it, the key isn't written either, and the run fails.
- The warning that a key wasn't saved follows every failure but two: both sheets going to one file,
  and a puzzle that's known not to have been written. So it also follows a signal, a key printed to a
  closed pipe, and a disk error that may or may not have let the puzzle through.
- A puzzle is easy if the lowest rim and the lowest pipe both guess its answer. It's hard if neither
  does, and the water ends above every plugged outlet. Any other is medium. No sheet shows its level.
- A plan has 1 to 30 lessons, counting its favorites. A favorite is a word of the digits 0 to 9
  alone, from 0 to 2^63 - 1, whose leading zeros don't matter. It may be below the starting number.
- Each other lesson gets the lowest number that fits, from the starting number for the first, and
  after that above the last one that the search found. A number fits if it has the lesson's level,
  isn't a favorite anywhere in the plan, and has another answer letter than the lesson before, and
  than the lesson after if that's a favorite.
- A plan can't be made if it has one favorite twice, or two in a row with the same answer letter.
  It names the first two such lessons, before any search, saves nothing and exits with 1.
- A plan saves nothing if the numbers run out, or if a name that it needs is taken.
- If a folder before `..` is missing and several names follow, as in `missing/../spring/week`, the
  runtime's notes on its limits come before the message.
- If a save fails, the plan removes the sheets that it saved. A sheet that someone has edited or
  replaced since then is theirs, and stays. So do the folders that the plan made.
- A plan that gets SIGINT, SIGTERM or SIGHUP while it saves cleans up in the same way, however long
  that takes, and says nothing. If its last sheet is already taking its name, they all stay, but
  there's still no list. A signal that the run was started to ignore, as by `nohup`, stays ignored.
- A plan's list is printed only once every sheet is saved. If it can't be printed, the sheets stay.
