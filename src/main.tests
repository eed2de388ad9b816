// These tests run the real main on a simulated machine.
import file_details
import system { FakeDisk }
import server/scenarios { CommandResult, read_file, run_command }
import ./reader

fn with_tool(scene: fn()) { scenarios.run(main, autostart: false, scene) }

test "prints the puzzle, or saves it" with scenarios {
  expected = sheet.question(puzzle.make(7, 9))
  with_tool(() => {
    expect run_command("--number 7") == CommandResult { stdout: expected }
    expect run_command("-n 7 -t 9 -o puzzle.svg") == CommandResult {}
    expect read_file("puzzle.svg") == expected
  })
}

test "a random puzzle can be made again from the number on its sheet" with scenarios {
  with_tool(() => {
    svg = run_command("--tanks 6").stdout
    number = (svg.cut_text(">Puzzle ").1 else panic("no number")).cut(',').0
    expect run_command("--tanks 6 --number {number}").stdout == svg
  })
}

test "refuses a number or a count that's out of range" with scenarios {
  arguments = each("--tanks 5", "--tanks 13", "--tanks many", "--number -1")
  with_tool(() => {
    result = run_command(arguments)
    expect result.exit_code == 2 and result.stdout == ""
    expect result.stderr.contains(arguments.cut(' ').0)
  })
}

test "says so when it can't save" with scenarios {
  with_tool(() => {
    expect run_command("-o missing/puzzle.svg") == CommandResult {
      exit_code: 1,
      stderr: "barrels: \"missing/puzzle.svg\": no such file or folder\n",
    }
  })
}

test "saves the key to the same puzzle" with scenarios {
  made = puzzle.make(7, 9)
  with_tool(() => {
    expect run_command("-n 7 --key key.svg") == CommandResult { stdout: sheet.question(made) }
    expect read_file("key.svg") == sheet.key(made)
  })
}

test "the key never replaces the puzzle" with scenarios {
  with_tool(() => {
    expect run_command("-n 7 --out a.svg --key ./a.svg") == CommandResult {
      exit_code: 1,
      stderr: "barrels: --key names the puzzle's own file, so the key wasn't saved\n",
    }

    expect read_file("a.svg") == sheet.question(puzzle.make(7, 9))
  })
}

test "the puzzle stays if its key can't be saved" with scenarios {
  with_tool(() => {
    expect run_command("-n 7 --key missing/key.svg") == CommandResult {
      exit_code: 1,
      stdout: sheet.question(puzzle.make(7, 9)),
      stderr: "barrels: \"missing/key.svg\": no such file or folder\n",
    }
  })
}

// A fake disk has no redirection. But a hard link is also a second name that a save parts from the
// first, so that only the look before the save can tell.
test "a look at the names that fails doesn't pass for two files"
    with Fs, Disk, FileInfo, FileControl = FakeDisk.new() {
  made = puzzle.make(7, 6)
  io.save("a.svg", "old")
  file_details.make_hard_link("a.svg", "b.svg")
  FileInfo.stat.answer_next(:failed(:busy))
  expect write_sheets(made, "a.svg", "b.svg") fails io.Error { reason: :busy, .. }
  expect io.read_text("a.svg") == sheet.question(made) and io.read_text("b.svg") == "old"
}

const week = """
  01. Puzzle 4, 9 tanks, easy: answer H, lowest rim H, lowest pipe H
  02. Puzzle 5, 9 tanks, easy: answer B, lowest rim B, lowest pipe B
  03. Puzzle 6, 9 tanks, medium: answer G, lowest rim G, lowest pipe B
  04. Puzzle 9, 9 tanks, medium: answer B, lowest rim H, lowest pipe A
  05. Puzzle 100, 9 tanks, hard: answer J, lowest rim D, lowest pipe G

  """

test "a plan lists a puzzle of each level that's asked for" with scenarios {
  with_tool(() => {
    expect run_command("--plan easy,easy,medium,medium,hard --number 1")
      == CommandResult { stdout: week }
    expect run_command("--plan hard,hard,easy --number 0 --tanks 6").stdout == """
      01. Puzzle 51, 6 tanks, hard: answer C, lowest rim F, lowest pipe A
      02. Puzzle 1026, 6 tanks, hard: answer B, lowest rim F, lowest pipe F
      03. Puzzle 1027, 6 tanks, easy: answer F, lowest rim F, lowest pipe F

      """
  })
}

test "a plan skips a puzzle that has the last lesson's answer" with scenarios {
  with_tool(() => {
    expect run_command("--plan any,any --number 14").stdout == """
      01. Puzzle 14, 9 tanks, medium: answer D, lowest rim D, lowest pipe A
      02. Puzzle 16, 9 tanks, easy: answer B, lowest rim B, lowest pipe B

      """
  })
}

test "a plan with no number starts from a random one under a million" with scenarios {
  with_tool(() => {
    lists = List.filled_by(5, _ => run_command("--plan any --tanks 6").stdout)
    expect Set.of(lists).size > 1
    for list in lists {
      expect reader.between(list, "Puzzle ", ",").to_int() is some(number)
        and number < 1_000_000
        and run_command("--plan any --tanks 6 --number {number}").stdout == list
    }
  })
}

test "a plan fails if the numbers run out" with scenarios {
  with_tool(() => {
    expect run_command("--plan any,any --number 9223372036854775807") == CommandResult {
      exit_code: 1,
      stderr: "barrels: the puzzle numbers ran out before every lesson had one\n",
    }
  })
}

test "refuses a wrong plan, and saves nothing" with scenarios {
  (arguments, complaint): (Text, Text) = each(
    ("--plan easy,tough --number 1", "tough"),
    ("--plan Easy", "Easy"),
    ("--plan ''", "empty word"),
    ("--plan {"any,".repeat(30)}any", "at most 30"),
    ("--plan easy --number 1 --key key.svg", "--key"),
    ("--plan easy --out puzzle.svg", "--out"),
  )

  with_tool(() => {
    names = io.list_names(".")
    result = run_command(arguments)
    expect result.exit_code == 2 and result.stdout == "" and result.stderr.contains(complaint)
    expect io.list_names(".") == names
  })
}

test "the help explains the levels, and shows a week's plan" with scenarios {
  with_tool(() => {
    help = run_command("--help").stdout
    for words in [
      "lowest rim",
      "lowest pipe",
      "every plug",
      "--plan easy,easy,medium,medium,hard",
    ] {
      expect help.contains(words)
    }
  })
}
