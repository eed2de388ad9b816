# Reviews

## 2027-01-07, at 0ec32fc: no bug found

### What was tried
- **Puzzles.** 21,000 of them, at every size and with numbers up to 2^63 - 1, were read back from
  their SVG and solved in exact fractions by a separate program. Every key's answer, steps, levels
  and liters matched, and no two heights were too close. Of 7,000 checked for crossings, none had
  one. Six sheets were looked at in Chromium, and a key printed to one Letter page.
- **Plans.** 1,000 random ones, with up to 30 lessons, favorites in the search's way, and starts
  near the last number. Every list and refusal matched a separate model, and every sheet was what
  its number gives by itself. 30 hard lessons take 4 to 19 seconds.
- **Words.** Empty ones, leading zeros, signs, spaces, other scripts' digits, numbers just too
  large, and bytes that aren't text.
- **Files.** Odd folder names, `..`, links, taken names, a full standard output, and both sheets
  sent to one file. Two plans raced for one folder 100 times, and one always got all of it.
- **Failing saves,** forced with strace: each kind of disk call failing once or from then on, a kill
  partway, and a sheet edited or a name taken during the save.

### For the owner to decide
README.md or NOTES.md names each of these gaps. All were seen, and the worst is first.
1. **A piped puzzle can turn into its key, with no warning.** `-n 1 --key a.svg | tee a.svg` left
   the key in a.svg and exited with 0, in 50 runs of 50. A teacher could show the class the answer.
   It takes giving one name twice, and the program can't see the second. Is the README's warning
   enough?
2. **On some shared disks, a plan can replace someone's file.** With strace refusing both the safe
   rename and hard links, and holding up the plain rename, a puzzle-01.svg written in that moment
   was replaced, and the run exited with 0. Rule 10 in NOTES.md has no such exception, though the
   README does. The moment is normally very short. Should a plan refuse such a disk?
3. **Ctrl-C during a save leaves part of a plan.** `--plan any,any -n 1 --folder f`, interrupted
   after two sheets, left them there. The same command then exits with 1, naming them, until they're
   removed by hand. Should an interrupted plan clean up?
4. **A favorite with the wrong `--tanks` is another puzzle.** `--plan 100` is hard, with answer J.
   `--plan 100 --tanks 12` is medium, with answer M. The ticket asks for this, and the line shows
   the count, but favorites of two sizes can't share a plan. Should a favorite carry its own count?
5. **Favorites can be refused, or change the lesson before them.** `--plan 5,9` exits with 1, since
   both answers are B. From `-n 1`, `any,any` starts with puzzle 1, but `any,4` with puzzle 2. This
   is the open question in NOTES.md.

### Too small to count
- If a disk error comes just as a draft is created, the plan fails as it should, but leaves that
  empty hidden draft without saying so.
- `--folder missing/../week` fails with "access is denied", and saves nothing.

## 2027-01-07, at 62d6960: one slight bug

This review looked where the one above didn't. That one's five gaps still await the owner, and
weren't tried again.

### Bug
1. **Both sheets can go to one terminal.** At a terminal, run `tmp/main -n 1 --key /dev/tty`.
   - **Right answer:** print the puzzle alone, say that the key wasn't saved, and exit with 1.
     NOTES.md refuses both sheets to one file "by any name, link or redirection, and for one pipe or
     device too". `--key "$(tty)"`, `--key /dev/stdout` and `--key /dev/stderr` are all refused there.
   - **What it did:** printed the puzzle and then the key, with no warning, and exited with 0.
   - Nothing is lost, and few people would type it. The owner may prefer an exception in NOTES.md.

### What was tried
- **Rare layouts.** 70,000 puzzles, numbers 500000 to 509999 at every size, were read back from their
  SVG. No two were alike, none took over 0.2 seconds, and no question held its key's water or its
  level. Every pipe ran downhill into its own tank, and every plug touched just one pipe. Water stood
  behind the right plugs, and streams ran in just the pipes that carry them. A separate solver
  matched every answer, level and total, and pulling out the plugs always changed the answer.
- **Real text.** Chromium measured the text of 1,082 sheets, among them those with the most steps, the
  longest lines and the longest number. None overlapped or left the page. Four were looked at, two
  of them in gray and two in a wider font. A question printed to one Letter page at full size.
- **Options.** Joined, repeated and missing values, `-` as a name, and odd ways to write `--number`.
- **One puzzle's files.** Named pipes, `>(…)`, numbered descriptors, closed streams, a terminal, hard
  links, private modes, the longest name, and saving over an earlier pair.
- **Plans.** One inside another's folder, and a folder that's moved, replaced or removed during the
  search or the save. Failed saves with few descriptors, on a disk with no safe rename (imitated with
  strace), and while a sheet was read, linked or made private. Nobody else's file was harmed.
  30 hard lessons took at most 21 seconds at any size, and 400 random starts were all different.

### Too small to count
- `--out` and `--key` aren't saved as a pair. If the key's save fails, the new puzzle stands beside
  the old key, and the run names the key and exits with 1. Two runs at once to the same two names
  left one's puzzle with the other's key in 32 tries of 200. Each sheet shows its own number.
- An option that's given twice takes its last value without a word, so `--plan easy --plan hard` is
  one hard lesson.
- A sheet that's only touched during a failing save counts as edited, and stays.
- Without Helvetica, Arial or a font of their widths, text is a little wider. In DejaVu Sans the
  wall's heights reach the page's edge, but can still be read.
