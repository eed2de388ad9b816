// These tests run the real main on a simulated machine.
import file_details
import fnv
import sim
import system { FakeDisk }
import unix
import server/scenarios { CommandResult, read_file, run_command, start_command, write_file }
import ./reader
import ./sheet

fn with_tool(scene: fn()) { scenarios.run(main, autostart: false, scene) }

test "prints the puzzle, or saves it" with scenarios {
  expected = sheet.question(puzzle.make(7, 9))
  with_tool(() => {
    expect run_command("--number 7") == CommandResult { stdout: expected }
    expect run_command("-n 7 -t 9 -o puzzle.svg") == CommandResult {}
    expect read_file("puzzle.svg") == expected
  })
}

test "a sheet keeps every byte" with scenarios {
  with_tool(() => {
    result = run_command("--number 1 --tanks 6 --key key.svg")
    expect result.exit_code == 0 and fnv.hash_32(result.stdout) == 1_108_341_649
  })
}

test "a random puzzle can be made again from the number on its sheet" with scenarios {
  with_tool(() => {
    svg = run_command("--tanks 6").stdout
    number = (svg.cut_text(">Puzzle ").1 else panic("no number")).cut(',').0
    expect run_command("--tanks 6 --number {number}").stdout == svg
  })
}

test "refuses a number or a count that's out of range" with scenarios {
  arguments = each("--tanks 5", "--tanks 13", "--tanks many", "--number -1")
  with_tool(() => {
    result = run_command(arguments)
    expect result.exit_code == 2 and result.stdout == ""
    expect result.stderr.contains(arguments.cut(' ').0)
  })
}

test "refuses an option that's given twice, and saves nothing" with scenarios {
  (arguments, option): (Text, Text) = each(
    ("--plan easy,easy --plan hard --number 1 --folder week", "--plan"),
    ("--number 1 --out p.svg --key a.svg -k b.svg", "--key"),
    ("--plan any --number 1 -n 1", "--number"),
    ("--number=1 -n1", "--number"),
    ("-t 9 --tanks 9", "--tanks"),
    ("-o a.svg -o a.svg", "--out"),
    ("--plan any --folder a --folder b", "--folder"),
  )

  with_tool(() => {
    names = io.list_names(".")
    expect run_command(arguments)
      == CommandResult { exit_code: 2, stderr: "barrels: {option} was given twice (see --help)\n" }
    expect io.list_names(".") == names
  })
}

test "a plan that was refused for two --plan options can be made with one" with scenarios {
  with_tool(() => {
    expect run_command("--plan easy,easy --plan hard --number 1 --folder week").exit_code == 2
    expect run_command("--plan easy,easy,hard --number 1 --folder week") == CommandResult {
      stdout: "01. Puzzle 4, 9 tanks, easy: answer H, lowest rim H, lowest pipe H\n"
        + "02. Puzzle 5, 9 tanks, easy: answer B, lowest rim B, lowest pipe B\n"
        + "03. Puzzle 100, 9 tanks, hard: answer J, lowest rim D, lowest pipe G\n",
    }
  })
}

test "says so when it can't save" with scenarios {
  with_tool(() => {
    expect run_command("-o missing/puzzle.svg") == CommandResult {
      exit_code: 1,
      stderr: "barrels: \"missing/puzzle.svg\": no such file or folder\n",
    }
  })
}

test "saves the key to the same puzzle" with scenarios {
  made = puzzle.make(7, 9)
  with_tool(() => {
    expect run_command("-n 7 --key key.svg") == CommandResult { stdout: sheet.question(made) }
    expect read_file("key.svg") == sheet.key(made)
  })
}

test "the key never replaces the puzzle" with scenarios {
  number = each(1, 7)
  with_tool(() => {
    expect run_command("--number {number} --out a.svg --key ./a.svg") == CommandResult {
      exit_code: 1,
      stderr: "barrels: --key names the puzzle's own file, so the key wasn't saved\n",
    }

    expect read_file("a.svg") == sheet.question(puzzle.make(number, 9))
  })
}

fn key_warning(number: Int, tanks: Int) -> Text {
  "barrels: the key to puzzle {number}, {tanks} tanks, wasn't saved, "
    + "so any key already there may be an older puzzle's\n"
}

test "the puzzle stays if its key can't be saved" with scenarios {
  with_tool(() => {
    expect run_command("-n 7 --key missing/key.svg") == CommandResult {
      exit_code: 1,
      stdout: sheet.question(puzzle.make(7, 9)),
      stderr: "barrels: \"missing/key.svg\": no such file or folder\n" + key_warning(7, 9),
    }

    expect run_command("--number 2 --out p.svg --key nowhere/k.svg") == CommandResult {
      exit_code: 1,
      stderr: "barrels: \"nowhere/k.svg\": no such file or folder\n" + key_warning(2, 9),
    }
  })
}

test "says so when a new puzzle is left beside an old key" with scenarios {
  question = sheet.question(puzzle.make(2, 9))
  with_tool(() => {
    expect run_command("--number 1 --out p.svg --key k.svg") == CommandResult {}
    scenarios.main_host().edit_disk(disk => { disk.max_file_size = question.size })
    expect run_command("--number 2 --out p.svg --key k.svg") == CommandResult {
      exit_code: 1,
      stderr: "barrels: \"k.svg\": it's too large\n" + key_warning(2, 9),
    }

    expect read_file("p.svg") == question and read_file("k.svg") == sheet.key(puzzle.make(1, 9))
  })
}

// A fake disk has no redirection. But a hard link is also a second name that a save parts from the
// first, so that only the look before the save can tell.
test "a look at the names that fails doesn't pass for two files"
    with Fs, Disk, FileInfo, FileControl = FakeDisk.new() {
  made = puzzle.make(7, 6)
  io.save("a.svg", "old")
  file_details.make_hard_link("a.svg", "b.svg")
  FileInfo.stat.answer_next(:failed(:busy))
  expect pair.write_sheets(made, "a.svg", "b.svg") fails Failure.partly_written(io.Error {
    reason: :busy,
    ..,
  })

  expect io.read_text("a.svg") == sheet.question(made) and io.read_text("b.svg") == "old"
}

const week = """
  01. Puzzle 4, 9 tanks, easy: answer H, lowest rim H, lowest pipe H
  02. Puzzle 5, 9 tanks, easy: answer B, lowest rim B, lowest pipe B
  03. Puzzle 6, 9 tanks, medium: answer G, lowest rim G, lowest pipe B
  04. Puzzle 9, 9 tanks, medium: answer B, lowest rim H, lowest pipe A
  05. Puzzle 100, 9 tanks, hard: answer J, lowest rim D, lowest pipe G

  """

test "a plan lists a puzzle of each level that's asked for" with scenarios {
  with_tool(() => {
    expect run_command("--plan easy,easy,medium,medium,hard --number 1")
      == CommandResult { stdout: week }
    expect run_command("--plan hard,hard,easy --number 0 --tanks 6").stdout == """
      01. Puzzle 51, 6 tanks, hard: answer C, lowest rim F, lowest pipe A
      02. Puzzle 1026, 6 tanks, hard: answer B, lowest rim F, lowest pipe F
      03. Puzzle 1027, 6 tanks, easy: answer F, lowest rim F, lowest pipe F

      """

    expect run_command("--plan easy,medium,hard --number 0 --tanks 12") == CommandResult {
      stdout: """
        01. Puzzle 8, 12 tanks, easy: answer F, lowest rim F, lowest pipe F
        02. Puzzle 10, 12 tanks, medium: answer L, lowest rim G, lowest pipe F
        03. Puzzle 12, 12 tanks, hard: answer E, lowest rim L, lowest pipe D

        """,
    }
  })
}

test "a plan skips a puzzle that has the last lesson's answer" with scenarios {
  with_tool(() => {
    expect run_command("--plan any,any --number 14").stdout == """
      01. Puzzle 14, 9 tanks, medium: answer D, lowest rim D, lowest pipe A
      02. Puzzle 16, 9 tanks, easy: answer B, lowest rim B, lowest pipe B

      """
  })
}

test "a plan with no number starts from a random one under a million" with scenarios {
  with_tool(() => {
    lists = List.filled_by(5, _ => run_command("--plan any --tanks 6").stdout)
    expect Set.of(lists).size > 1
    for list in lists {
      expect reader.between(list, "Puzzle ", ",").to_int() is some(number)
        and number < 1_000_000
        and run_command("--plan any --tanks 6 --number {number}").stdout == list
    }
  })
}

test "a plan fails if the numbers run out" with scenarios {
  folder = each("", " --folder week")
  with_tool(() => {
    expect run_command("--plan any,any --number 9223372036854775807{folder}") == CommandResult {
      exit_code: 1,
      stderr: "barrels: the puzzle numbers ran out before every lesson had one\n",
    }

    expect not io.exists("week")
  })
}

test "refuses a wrong plan, and saves nothing" with scenarios {
  (arguments, complaint): (Text, Text) = each(
    ("--plan easy,tough --number 1", "tough"),
    ("--plan Easy", "Easy"),
    ("--plan ''", "empty word"),
    ("--plan {"any,".repeat(30)}any", "at most 30"),
    ("--plan easy --number 1 --key key.svg", "--key"),
    ("--plan easy --out puzzle.svg", "--out"),
    ("--plan easy,tough --folder week", "tough"),
    ("--plan easy,9223372036854775808 --number 1", "9223372036854775808"),
    ("--plan 100,+5", "+5"),
    ("--folder week", "--folder needs --plan"),
  )

  with_tool(() => {
    names = io.list_names(".")
    result = run_command(arguments)
    expect result.exit_code == 2 and result.stdout == "" and result.stderr.contains(complaint)
    expect io.list_names(".") == names
  })
}

test "the help explains the levels, and shows a week's plan and a favorite" with scenarios {
  with_tool(() => {
    help = run_command("--help").stdout
    for words in [
      "lowest rim",
      "lowest pipe",
      "every plug",
      "--plan easy,easy,medium,medium,hard",
      "--plan easy,100,medium",
    ] {
      expect help.contains(words)
    }
  })
}

test "a plan's folder gets the sheets that its numbers give by themselves" with scenarios {
  with_tool(() => {
    expect run_command("--plan easy,easy,medium,medium,hard --number 1 --folder spring/week1")
      == CommandResult { stdout: week }
    expect io.list_names("spring/week1").size == 10
    for index, number in [4, 5, 6, 9, 100] {
      question = run_command("--number {number} --key key.svg").stdout
      expect read_file("spring/week1/puzzle-0{index + 1}.svg") == question
      expect read_file("spring/week1/key-0{index + 1}.svg") == read_file("key.svg")
    }
  })
}

test "a plan saves nothing if a name that it needs is taken" with scenarios {
  with_tool(() => {
    write_file("week/key-02.svg", "my own notes\n")
    expect run_command("--plan any,any --number 9 --folder week") == CommandResult {
      exit_code: 1,
      stderr: "barrels: nothing was saved, since these are already there: week/key-02.svg\n",
    }

    expect io.list_names("week") == ["key-02.svg"]

    // A shorter plan doesn't need that name.
    expect run_command("--plan any --number 9 --folder week") == CommandResult {
      stdout: "01. Puzzle 9, 9 tanks, medium: answer B, lowest rim H, lowest pipe A\n",
    }

    expect io.list_names("week") == ["key-01.svg", "key-02.svg", "puzzle-01.svg"]
    expect read_file("week/key-02.svg") == "my own notes\n"
  })
}

// Leaves room on the disk for the first sheet of puzzle 9 with 6 tanks, but not for its key.
fn leave_room_for_one_sheet() {
  room = sheet.question(puzzle.make(9, 6)).size + 100
  scenarios.main_host().edit_disk(disk => { disk.free_bytes = room })
}

test "a plan that can't save prints no list, and leaves no sheet" with scenarios {
  with_tool(() => {
    leave_room_for_one_sheet()
    expect run_command("--plan any -n 9 -t 6 --folder week")
      == CommandResult { exit_code: 1, stderr: "barrels: \"week/key-01.svg\": the disk is full\n" }

    expect io.list_names("week").is_empty()
  })
}

test "a file that appears at any moment of a plan is left alone" with scenarios {
  (name, is_disk_full) =
    each(("puzzle-01.svg", false), ("key-01.svg", false), ("puzzle-01.svg", true))
  operation = each(1..=50)
  with_tool(() => {
    io.make_folders("week")
    if is_disk_full { leave_room_for_one_sheet() }
    (result, intrusion) = sim.pause_at_file_operation(
      operation,
      1m,
      () => run_command("--plan any -n 9 -t 6 --folder week"),
      _ => write_file("week/{name}", "mine"),
    )

    // The last case is past the last operation, so none was left out.
    if operation == 50 { expect intrusion is none }
    if intrusion is none { return }

    expect read_file("week/{name}") == "mine"
    if result.exit_code == 0 {
      expect not is_disk_full and io.list_names("week") == ["key-01.svg", "puzzle-01.svg"]
    } else {
      expect result.exit_code == 1 and result.stdout == "" and io.list_names("week") == [name]
    }
  })
}

test "of two plans that go to one folder at once, one gets all of it" with scenarios {
  with_tool(() => {
    scenarios.check_concurrent(
      "--plan any -n 9 -t 6 --folder week",
      "--plan any,any -n 20 -t 6 --folder week",
    )
  })
}

test "a plan may have nothing but favorites" with scenarios {
  with_tool(() => {
    expect run_command("--plan 100,9,4").stdout == """
      01. Puzzle 100, 9 tanks, hard: answer J, lowest rim D, lowest pipe G
      02. Puzzle 9, 9 tanks, medium: answer B, lowest rim H, lowest pipe A
      03. Puzzle 4, 9 tanks, easy: answer H, lowest rim H, lowest pipe H

      """
  })
}

test "a plan of only favorites still accepts --number" with scenarios {
  with_tool(() => {
    expect run_command("--plan 100,4 --number 7") == CommandResult {
      stdout: """
        01. Puzzle 100, 9 tanks, hard: answer J, lowest rim D, lowest pipe G
        02. Puzzle 4, 9 tanks, easy: answer H, lowest rim H, lowest pipe H

        """,
    }
  })
}

test "the search skips a puzzle that has the next favorite's answer" with scenarios {
  with_tool(() => {
    expect run_command("--plan any,4,any --number 1") == CommandResult {
      stdout: """
        01. Puzzle 2, 9 tanks, medium: answer B, lowest rim B, lowest pipe D
        02. Puzzle 4, 9 tanks, easy: answer H, lowest rim H, lowest pipe H
        03. Puzzle 3, 9 tanks, medium: answer D, lowest rim D, lowest pipe A

        """,
    }
  })
}

test "a favorite may stand anywhere, and be above or below the search" with scenarios {
  with_tool(() => {
    expect run_command("--plan any,3,any --number 20").stdout == """
      01. Puzzle 20, 9 tanks, medium: answer A, lowest rim A, lowest pipe E
      02. Puzzle 3, 9 tanks, medium: answer D, lowest rim D, lowest pipe A
      03. Puzzle 21, 9 tanks, medium: answer E, lowest rim E, lowest pipe C

      """

    expect run_command("--plan 1026,easy,51 --number 0 --tanks 6").stdout == """
      01. Puzzle 1026, 6 tanks, hard: answer B, lowest rim F, lowest pipe F
      02. Puzzle 0, 6 tanks, easy: answer E, lowest rim E, lowest pipe E
      03. Puzzle 51, 6 tanks, hard: answer C, lowest rim F, lowest pipe A

      """

    expect run_command("--plan 9223372036854775807,007,easy,0 --number 4").stdout == """
      01. Puzzle 9223372036854775807, 9 tanks, easy: answer G, lowest rim G, lowest pipe G
      02. Puzzle 7, 9 tanks, easy: answer F, lowest rim F, lowest pipe F
      03. Puzzle 4, 9 tanks, easy: answer H, lowest rim H, lowest pipe H
      04. Puzzle 0, 9 tanks, medium: answer A, lowest rim A, lowest pipe F

      """
  })
}

test "a favorite's sheets are saved under its lesson's names" with scenarios {
  with_tool(() => {
    result = run_command("--plan easy,100,medium --number 1 --folder week")
    expect result.exit_code == 0 and result.stdout == """
      01. Puzzle 4, 9 tanks, easy: answer H, lowest rim H, lowest pipe H
      02. Puzzle 100, 9 tanks, hard: answer J, lowest rim D, lowest pipe G
      03. Puzzle 6, 9 tanks, medium: answer G, lowest rim G, lowest pipe B

      """

    expect run_command("--plan 500 --folder week") == CommandResult {
      exit_code: 1,
      stderr: "barrels: nothing was saved, since these are already there: "
        + "week/puzzle-01.svg week/key-01.svg\n",
    }

    expect io.list_names("week").size == 6
    for index, number in [4, 100, 6] {
      question = run_command("--number {number} --key key.svg").stdout
      expect read_file("week/puzzle-0{index + 1}.svg") == question
      expect read_file("week/key-0{index + 1}.svg") == read_file("key.svg")
    }
  })
}

test "a plan whose favorites clash says why, and saves nothing" with scenarios {
  (words, why): (Text, Text) = each(
    ("7,easy,007", "lessons 01 and 03 are both puzzle 7, but a plan never repeats a puzzle"),
    ("5,9", "lessons 01 and 02 both have answer B, which can't come twice running"),
    ("easy,5,9", "lessons 02 and 03 both have answer B, which can't come twice running"),
  )

  with_tool(() => {
    expect run_command("--plan {words} --folder week")
      == CommandResult { exit_code: 1, stderr: "barrels: {why}\n" }
    expect not io.exists("week")
  })
}

// Waits for the command to end.
fn result_of(process: scenarios.HostProcess) -> CommandResult {
  exit_code = process.wait_for_exit(1h) else panic("the command never ended")
  CommandResult { exit_code, stdout: process.stdout(), stderr: process.stderr() }
}

test "Ctrl-C while a plan saves leaves no sheet, so the plan can be run again" with scenarios {
  arguments = "--plan {"any,".repeat(29)}any --number 1 --folder f"
  with_tool(() => {
    scenarios.set_disk_fault(:slow(100ms))
    process = start_command(arguments)
    expect scenarios.becomes_true(1m, () => read_file("f/key-01.svg") is not none)
    process.signal(:int)
    expect result_of(process) == CommandResult { exit_code: 130 }
    expect io.list_names("f") == []
    expect run_command(arguments).exit_code == 0
  })
}

// Runs the command, and calls `interrupt` just before that one of its file operations. Returns none
// in place of what `interrupt` does if the command ends first.
fn run_interrupted<R: Owned>(
  arguments: Str,
  operation: Int,
  interrupt: concurrent fn(scenarios.HostProcess) -> R,
) -> (CommandResult, R?) {
  process = start_command(arguments)
  sim.pause_at_file_operation(operation, 1m, () => result_of(process), _ => interrupt(process))
}

test "a plan that's stopped at any moment leaves all of its sheets or none" with scenarios {
  signal: unix.SignalKind = each(:int, :term, :hup)
  disk: Text = each("quick", "slow", "full")
  operation = each(1..=50)
  with_tool(() => {
    write_file("week/notes", "mine")
    if disk == "slow" { scenarios.set_disk_fault(:slow(1m), optional: true) }
    if disk == "full" { leave_room_for_one_sheet() }
    (result, seen) = run_interrupted("--plan any -n 9 -t 6 --folder week", operation, process => {
      process.signal(signal)
      io.list_names("week")
    })

    // The last case is past the last operation, so none was left out.
    if operation == 50 { expect seen is none }
    names_then = seen else return

    expect result.exit_code == signal.exit_code() and result.stdout == ""
    expect read_file("week/notes") == "mine"
    all: List<Text> = ["key-01.svg", "notes", "puzzle-01.svg"]
    names = io.list_names("week")
    if names_then == all {
      expect names == all
    } else if names_then.any(name => name.starts_with(".key-01.svg")) {
      // The last sheet may have been taking its name.
      expect names == all or names == ["notes"]
    } else {
      expect names == ["notes"]
    }
  })
}

test "a stopped plan leaves alone a file that appears at any moment" with scenarios {
  name = each("puzzle-01.svg", "key-01.svg")
  operation = each(1..=50)
  with_tool(() => {
    io.make_folders("week")
    (result, intrusion) = run_interrupted(
      "--plan any,any -n 9 -t 6 --folder week",
      operation,
      process => {
        write_file("week/{name}", "mine")
        process.signal(:int)
      },
    )

    if intrusion is none { return }
    expect result.exit_code == 130 and read_file("week/{name}") == "mine"
    expect io.list_names("week") == [name]
  })
}

// Checks a run that was to write puzzle 2, with 6 tanks, over an older p.svg and k.svg.
fn expect_pair_or_warning(result: CommandResult) {
  made = puzzle.make(2, 6)
  has_puzzle = result.stdout == sheet.question(made) or read_file("p.svg") == sheet.question(made)
  has_key = read_file("k.svg") == sheet.key(made)
  if result.exit_code == 0 { expect has_puzzle and has_key and result.stderr == "" }
  if has_key { expect has_puzzle }
  if has_puzzle and not has_key { expect result.stderr.ends_with(key_warning(2, 6)) }
}

fn write_older_pair() {
  write_file("p.svg", "an older puzzle")
  write_file("k.svg", "an older key")
}

test "whichever call to the disk fails, a puzzle gets its key or a warning" with scenarios {
  out = each("--out p.svg", "")
  calls_before = each(0..=50)
  with_tool(() => {
    write_older_pair()
    scenarios.main_host().edit_disk(disk => { disk.failing_calls = [calls_before] })
    result = run_command("-n 2 -t 6 {out} --key k.svg")
    unused = scenarios.main_host().edit_disk(disk => replace(edit disk.failing_calls, []))

    // The last case is past the last call, so none was left out.
    if calls_before == 50 { expect not unused.is_empty() }
    expect result.exit_code is 0 | 1
    expect_pair_or_warning(result)
  })
}

test "whenever a run is stopped, a puzzle gets its key or a warning" with scenarios {
  signal: unix.SignalKind = each(:int, :term, :hup)
  out = each("--out p.svg", "")
  operation = each(1..=40)
  with_tool(() => {
    write_older_pair()
    (result, sent) =
      run_interrupted("-n 2 -t 6 {out} --key k.svg", operation, process => process.signal(signal))

    // The last case is past the last operation, so none was left out.
    if operation == 40 { expect sent is none }
    expect result.exit_code == if sent is none { 0 } else { signal.exit_code() }
    expect_pair_or_warning(result)
  })
}

test "there's no warning about the key if the puzzle was refused" with scenarios {
  with_tool(() => {
    expect run_command("--out missing/p.svg --key k.svg") == CommandResult {
      exit_code: 1,
      stderr: "barrels: \"missing/p.svg\": no such file or folder\n",
    }
  })
}

test "nor is there one if no key was asked for, whichever call to the disk fails" with scenarios {
  calls_before = each(0..=20)
  with_tool(() => {
    scenarios.main_host().edit_disk(disk => { disk.failing_calls = [calls_before] })
    result = run_command("-n 2 -t 6 --out p.svg")
    expect result == CommandResult {}
      or result == CommandResult {
        exit_code: 1,
        stderr: "barrels: \"p.svg\": the system reported an error\n",
      }
  })
}
