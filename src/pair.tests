// These tests make one puzzle, by running the real main on a simulated machine.
import file_details
import fnv
import system { FakeDisk }
import unix
import server/scenarios { CommandResult, read_file, run_command, write_file }
import ./main { run_interrupted, with_tool }
import ./puzzle

fn key_warning(number: Int, tanks: Int) -> Text {
  "barrels: the key to puzzle {number}, {tanks} tanks, wasn't saved, "
    + "so any key already there may be an older puzzle's\n"
}

fn write_older_pair() {
  write_file("p.svg", "an older puzzle")
  write_file("k.svg", "an older key")
}

// Checks a run that was to write puzzle 2, with 6 tanks, over an older p.svg and k.svg.
fn expect_pair_or_warning(result: CommandResult) {
  made = puzzle.make(2, 6)
  has_puzzle = result.stdout == sheet.question(made) or read_file("p.svg") == sheet.question(made)
  has_key = read_file("k.svg") == sheet.key(made)
  if result.exit_code == 0 { expect has_puzzle and has_key and result.stderr == "" }
  if has_key { expect has_puzzle }
  if has_puzzle and not has_key { expect result.stderr.ends_with(key_warning(2, 6)) }
}

test "prints the puzzle, or saves it" with scenarios {
  expected = sheet.question(puzzle.make(7, 9))
  with_tool(() => {
    expect run_command("--number 7") == CommandResult { stdout: expected }
    expect run_command("-n 7 -t 9 -o puzzle.svg") == CommandResult {}
    expect read_file("puzzle.svg") == expected
  })
}

test "a sheet keeps every byte" with scenarios {
  with_tool(() => {
    result = run_command("--number 1 --tanks 6 --key key.svg")
    expect result.exit_code == 0 and fnv.hash_32(result.stdout) == 1_108_341_649
  })
}

test "a random puzzle can be made again from the number on its sheet" with scenarios {
  with_tool(() => {
    svg = run_command("--tanks 6").stdout
    number = (svg.cut_text(">Puzzle ").1 else panic("no number")).cut(',').0
    expect run_command("--tanks 6 --number {number}").stdout == svg
  })
}

test "saves the key to the same puzzle" with scenarios {
  made = puzzle.make(7, 9)
  with_tool(() => {
    expect run_command("-n 7 --key key.svg") == CommandResult { stdout: sheet.question(made) }
    expect read_file("key.svg") == sheet.key(made)
  })
}

test "the key never replaces the puzzle" with scenarios {
  number = each(1, 7)
  with_tool(() => {
    expect run_command("--number {number} --out a.svg --key ./a.svg") == CommandResult {
      exit_code: 1,
      stderr: "barrels: --key names the puzzle's own file, so the key wasn't saved\n",
    }

    expect read_file("a.svg") == sheet.question(puzzle.make(number, 9))
  })
}

// A fake disk has no redirection. But a hard link is also a second name that a save parts from the
// first, so that only the look before the save can tell.
test "a look at the names that fails doesn't pass for two files"
    with Fs, Disk, FileInfo, FileControl = FakeDisk.new() {
  made = puzzle.make(7, 6)
  io.save("a.svg", "old")
  file_details.make_hard_link("a.svg", "b.svg")
  FileInfo.stat.answer_next(:failed(:busy))
  expect write_sheets(made, "a.svg", "b.svg") fails Failure.partly_written(io.Error {
    reason: :busy,
    ..,
  })

  expect io.read_text("a.svg") == sheet.question(made) and io.read_text("b.svg") == "old"
}

test "says so when it can't save" with scenarios {
  with_tool(() => {
    expect run_command("-o missing/puzzle.svg") == CommandResult {
      exit_code: 1,
      stderr: "barrels: \"missing/puzzle.svg\": no such file or folder\n",
    }
  })
}

test "there's no warning about the key if the puzzle was refused" with scenarios {
  with_tool(() => {
    expect run_command("--out missing/p.svg --key k.svg") == CommandResult {
      exit_code: 1,
      stderr: "barrels: \"missing/p.svg\": no such file or folder\n",
    }
  })
}

test "nor is there one if no key was asked for, whichever call to the disk fails" with scenarios {
  calls_before = each(0..=20)
  with_tool(() => {
    scenarios.main_host().edit_disk(disk => { disk.failing_calls = [calls_before] })
    result = run_command("-n 2 -t 6 --out p.svg")
    expect result == CommandResult {}
      or result == CommandResult {
        exit_code: 1,
        stderr: "barrels: \"p.svg\": the system reported an error\n",
      }
  })
}

test "the puzzle stays if its key can't be saved" with scenarios {
  with_tool(() => {
    expect run_command("-n 7 --key missing/key.svg") == CommandResult {
      exit_code: 1,
      stdout: sheet.question(puzzle.make(7, 9)),
      stderr: "barrels: \"missing/key.svg\": no such file or folder\n" + key_warning(7, 9),
    }

    expect run_command("--number 2 --out p.svg --key nowhere/k.svg") == CommandResult {
      exit_code: 1,
      stderr: "barrels: \"nowhere/k.svg\": no such file or folder\n" + key_warning(2, 9),
    }
  })
}

test "says so when a new puzzle is left beside an old key" with scenarios {
  question = sheet.question(puzzle.make(2, 9))
  with_tool(() => {
    expect run_command("--number 1 --out p.svg --key k.svg") == CommandResult {}
    scenarios.main_host().edit_disk(disk => { disk.max_file_size = question.size })
    expect run_command("--number 2 --out p.svg --key k.svg") == CommandResult {
      exit_code: 1,
      stderr: "barrels: \"k.svg\": it's too large\n" + key_warning(2, 9),
    }

    expect read_file("p.svg") == question and read_file("k.svg") == sheet.key(puzzle.make(1, 9))
  })
}

test "whichever call to the disk fails, a puzzle gets its key or a warning" with scenarios {
  out = each("--out p.svg", "")
  calls_before = each(0..=50)
  with_tool(() => {
    write_older_pair()
    scenarios.main_host().edit_disk(disk => { disk.failing_calls = [calls_before] })
    result = run_command("-n 2 -t 6 {out} --key k.svg")
    unused = scenarios.main_host().edit_disk(disk => replace(edit disk.failing_calls, []))

    // The last case is past the last call, so none was left out.
    if calls_before == 50 { expect not unused.is_empty() }
    expect result.exit_code is 0 | 1
    expect_pair_or_warning(result)
  })
}

test "whenever a run is stopped, a puzzle gets its key or a warning" with scenarios {
  signal: unix.SignalKind = each(:int, :term, :hup)
  out = each("--out p.svg", "")
  operation = each(1..=40)
  with_tool(() => {
    write_older_pair()
    (result, sent) =
      run_interrupted("-n 2 -t 6 {out} --key k.svg", operation, process => process.signal(signal))

    // The last case is past the last operation, so none was left out.
    if operation == 40 { expect sent is none }
    expect result.exit_code == if sent is none { 0 } else { signal.exit_code() }
    expect_pair_or_warning(result)
  })
}
