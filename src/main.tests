// These tests run the real main on a simulated machine.
import file_details
import system { FakeDisk }
import server/scenarios { CommandResult, read_file, run_command }

fn with_tool(scene: fn()) { scenarios.run(main, autostart: false, scene) }

test "prints the puzzle, or saves it" with scenarios {
  expected = sheet.question(puzzle.make(7, 9))
  with_tool(() => {
    expect run_command("--number 7") == CommandResult { stdout: expected }
    expect run_command("-n 7 -t 9 -o puzzle.svg") == CommandResult {}
    expect read_file("puzzle.svg") == expected
  })
}

test "a random puzzle can be made again from the number on its sheet" with scenarios {
  with_tool(() => {
    svg = run_command("--tanks 6").stdout
    number = (svg.cut_text(">Puzzle ").1 else panic("no number")).cut(',').0
    expect run_command("--tanks 6 --number {number}").stdout == svg
  })
}

test "refuses a number or a count that's out of range" with scenarios {
  arguments = each("--tanks 5", "--tanks 13", "--tanks many", "--number -1")
  with_tool(() => {
    result = run_command(arguments)
    expect result.exit_code == 2 and result.stdout == ""
    expect result.stderr.contains(arguments.cut(' ').0)
  })
}

test "says so when it can't save" with scenarios {
  with_tool(() => {
    expect run_command("-o missing/puzzle.svg") == CommandResult {
      exit_code: 1,
      stderr: "barrels: \"missing/puzzle.svg\": no such file or folder\n",
    }
  })
}

test "saves the key to the same puzzle" with scenarios {
  made = puzzle.make(7, 9)
  with_tool(() => {
    expect run_command("-n 7 --key key.svg") == CommandResult { stdout: sheet.question(made) }
    expect read_file("key.svg") == sheet.key(made)
  })
}

test "the key never replaces the puzzle" with scenarios {
  with_tool(() => {
    expect run_command("-n 7 --out a.svg --key ./a.svg") == CommandResult {
      exit_code: 1,
      stderr: "barrels: --key names the puzzle's own file, so the key wasn't saved\n",
    }

    expect read_file("a.svg") == sheet.question(puzzle.make(7, 9))
  })
}

test "the puzzle stays if its key can't be saved" with scenarios {
  with_tool(() => {
    expect run_command("-n 7 --key missing/key.svg") == CommandResult {
      exit_code: 1,
      stdout: sheet.question(puzzle.make(7, 9)),
      stderr: "barrels: \"missing/key.svg\": no such file or folder\n",
    }
  })
}

// A fake disk has no redirection. But a hard link is also a second name that a save parts from the
// first, so that only the look before the save can tell.
test "a look at the names that fails doesn't pass for two files"
    with Fs, Disk, FileInfo, FileControl = FakeDisk.new() {
  made = puzzle.make(7, 6)
  io.save("a.svg", "old")
  file_details.make_hard_link("a.svg", "b.svg")
  FileInfo.stat.answer_next(:failed(:busy))
  expect write_sheets(made, "a.svg", "b.svg") fails io.Error { reason: :busy, .. }
  expect io.read_text("a.svg") == sheet.question(made) and io.read_text("b.svg") == "old"
}
