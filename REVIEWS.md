# Reviews

## 2027-01-07, at 0ec32fc: no bug found

### What was tried
- **Puzzles.** 21,000 of them, at every size and with numbers up to 2^63 - 1, were read back from
  their SVG and solved in exact fractions by a separate program. Every key's answer, steps, levels
  and liters matched, and no two heights were too close. Of 7,000 checked for crossings, none had
  one. Six sheets were looked at in Chromium, and a key printed to one Letter page.
- **Plans.** 1,000 random ones, with up to 30 lessons, favorites in the search's way, and starts
  near the last number. Every list and refusal matched a separate model, and every sheet was what
  its number gives by itself. 30 hard lessons take 4 to 19 seconds.
- **Words.** Empty ones, leading zeros, signs, spaces, other scripts' digits, numbers just too
  large, and bytes that aren't text.
- **Files.** Odd folder names, `..`, links, taken names, a full standard output, and both sheets
  sent to one file. Two plans raced for one folder 100 times, and one always got all of it.
- **Failing saves,** forced with strace: each kind of disk call failing once or from then on, a kill
  partway, and a sheet edited or a name taken during the save.

### For the owner to decide
README.md or NOTES.md names each of these gaps. All were seen, and the worst is first.
1. **A piped puzzle can turn into its key, with no warning.** `-n 1 --key a.svg | tee a.svg` left
   the key in a.svg and exited with 0, in 50 runs of 50. A teacher could show the class the answer.
   It takes giving one name twice, and the program can't see the second. Is the README's warning
   enough?
2. **On some shared disks, a plan can replace someone's file.** With strace refusing both the safe
   rename and hard links, and holding up the plain rename, a puzzle-01.svg written in that moment
   was replaced, and the run exited with 0. Rule 10 in NOTES.md has no such exception, though the
   README does. The moment is normally very short. Should a plan refuse such a disk?
3. **Ctrl-C during a save leaves part of a plan.** `--plan any,any -n 1 --folder f`, interrupted
   after two sheets, left them there. The same command then exits with 1, naming them, until they're
   removed by hand. Should an interrupted plan clean up?
4. **A favorite with the wrong `--tanks` is another puzzle.** `--plan 100` is hard, with answer J.
   `--plan 100 --tanks 12` is medium, with answer M. The ticket asks for this, and the line shows
   the count, but favorites of two sizes can't share a plan. Should a favorite carry its own count?
5. **Favorites can be refused, or change the lesson before them.** `--plan 5,9` exits with 1, since
   both answers are B. From `-n 1`, `any,any` starts with puzzle 1, but `any,4` with puzzle 2. This
   is the open question in NOTES.md.

### Too small to count
- If a disk error comes just as a draft is created, the plan fails as it should, but leaves that
  empty hidden draft without saying so.
- `--folder missing/../week` fails with "access is denied", and saves nothing.
