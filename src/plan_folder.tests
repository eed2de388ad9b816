// These tests check what a plan saves, by running the real main on a simulated machine.
import io
import unix
import server/scenarios { CommandResult, read_file, run_command, start_command, write_file }
import ./main { result_of, run_interrupted, with_tool }
import ./plan_list { week }
import ./puzzle
import ./sheet

// Leaves room on the disk for the first sheet of puzzle 9 with 6 tanks, but not for its key.
fn leave_room_for_one_sheet() {
  room = sheet.question(puzzle.make(9, 6)).size + 100
  scenarios.main_host().edit_disk(disk => { disk.free_bytes = room })
}

// Checks that the folder holds just the sheets that these numbers give by themselves, in order.
fn expect_sheets_of(numbers: [Int], folder: Path) {
  expect io.list_names(folder).size == 2 * numbers.size
  for index, number in numbers {
    question = run_command("--number {number} --key key.svg").stdout
    expect read_file("{folder}/puzzle-0{index + 1}.svg") == question
    expect read_file("{folder}/key-0{index + 1}.svg") == read_file("key.svg")
  }
}

test "a plan's folder gets the sheets that its numbers give by themselves" with scenarios {
  with_tool(() => {
    expect run_command("--plan easy,easy,medium,medium,hard --number 1 --folder spring/week1")
      == CommandResult { stdout: week }
    expect_sheets_of([4, 5, 6, 9, 100], "spring/week1")
  })
}

test "a favorite's sheets are saved under its lesson's names" with scenarios {
  with_tool(() => {
    result = run_command("--plan easy,100,medium --number 1 --folder week")
    expect result.exit_code == 0 and result.stdout == """
      01. Puzzle 4, 9 tanks, easy: answer H, lowest rim H, lowest pipe H
      02. Puzzle 100, 9 tanks, hard: answer J, lowest rim D, lowest pipe G
      03. Puzzle 6, 9 tanks, medium: answer G, lowest rim G, lowest pipe B

      """

    expect run_command("--plan 500 --folder week") == CommandResult {
      exit_code: 1,
      stderr: "barrels: nothing was saved, since these are already there: "
        + "week/puzzle-01.svg week/key-01.svg\n",
    }

    expect_sheets_of([4, 100, 6], "week")
  })
}

test "a plan saves nothing if a name that it needs is taken" with scenarios {
  with_tool(() => {
    write_file("week/key-02.svg", "my own notes\n")
    expect run_command("--plan any,any --number 9 --folder week") == CommandResult {
      exit_code: 1,
      stderr: "barrels: nothing was saved, since these are already there: week/key-02.svg\n",
    }

    expect io.list_names("week") == ["key-02.svg"]

    // A shorter plan doesn't need that name.
    expect run_command("--plan any --number 9 --folder week") == CommandResult {
      stdout: "01. Puzzle 9, 9 tanks, medium: answer B, lowest rim H, lowest pipe A\n",
    }

    expect io.list_names("week") == ["key-01.svg", "key-02.svg", "puzzle-01.svg"]
    expect read_file("week/key-02.svg") == "my own notes\n"
  })
}

test "a plan that can't save prints no list, and leaves no sheet" with scenarios {
  with_tool(() => {
    leave_room_for_one_sheet()
    expect run_command("--plan any -n 9 -t 6 --folder week")
      == CommandResult { exit_code: 1, stderr: "barrels: \"week/key-01.svg\": the disk is full\n" }

    expect io.list_names("week").is_empty()
  })
}

test "a file that appears at any moment of a plan is left alone" with scenarios {
  (name, is_disk_full) =
    each(("puzzle-01.svg", false), ("key-01.svg", false), ("puzzle-01.svg", true))
  operation = each(1..=50)
  with_tool(() => {
    io.make_folders("week")
    if is_disk_full { leave_room_for_one_sheet() }
    (result, intrusion) = run_interrupted(
      "--plan any -n 9 -t 6 --folder week",
      operation,
      _ => write_file("week/{name}", "mine"),
    )

    // The last case is past the last operation, so none was left out.
    if operation == 50 { expect intrusion is none }
    if intrusion is none { return }

    expect read_file("week/{name}") == "mine"
    if result.exit_code == 0 {
      expect not is_disk_full and io.list_names("week") == ["key-01.svg", "puzzle-01.svg"]
    } else {
      expect result.exit_code == 1 and result.stdout == "" and io.list_names("week") == [name]
    }
  })
}

test "of two plans that go to one folder at once, one gets all of it" with scenarios {
  with_tool(() => {
    scenarios.check_concurrent(
      "--plan any -n 9 -t 6 --folder week",
      "--plan any,any -n 20 -t 6 --folder week",
    )
  })
}

test "Ctrl-C while a plan saves leaves no sheet, so the plan can be run again" with scenarios {
  arguments = "--plan {"any,".repeat(29)}any --number 1 --folder f"
  with_tool(() => {
    scenarios.set_disk_fault(:slow(100ms))
    process = start_command(arguments)
    expect scenarios.becomes_true(1m, () => read_file("f/key-01.svg") is not none)
    process.signal(:int)
    expect result_of(process) == CommandResult { exit_code: 130 }
    expect io.list_names("f") == []
    expect run_command(arguments).exit_code == 0
  })
}

test "a plan that's stopped at any moment leaves all of its sheets or none" with scenarios {
  signal: unix.SignalKind = each(:int, :term, :hup)
  disk: Text = each("quick", "slow", "full")
  operation = each(1..=50)
  with_tool(() => {
    write_file("week/notes", "mine")
    if disk == "slow" { scenarios.set_disk_fault(:slow(1m), optional: true) }
    if disk == "full" { leave_room_for_one_sheet() }
    (result, seen) = run_interrupted("--plan any -n 9 -t 6 --folder week", operation, process => {
      process.signal(signal)
      io.list_names("week")
    })

    // The last case is past the last operation, so none was left out.
    if operation == 50 { expect seen is none }
    names_then = seen else return

    expect result.exit_code == signal.exit_code() and result.stdout == ""
    expect read_file("week/notes") == "mine"
    all: List<Text> = ["key-01.svg", "notes", "puzzle-01.svg"]
    names = io.list_names("week")
    if names_then == all {
      expect names == all
    } else if names_then.any(name => name.starts_with(".key-01.svg")) {
      // The last sheet may have been taking its name.
      expect names == all or names == ["notes"]
    } else {
      expect names == ["notes"]
    }
  })
}

test "a stopped plan leaves alone a file that appears at any moment" with scenarios {
  name = each("puzzle-01.svg", "key-01.svg")
  operation = each(1..=50)
  with_tool(() => {
    io.make_folders("week")
    (result, intrusion) = run_interrupted(
      "--plan any,any -n 9 -t 6 --folder week",
      operation,
      process => {
        write_file("week/{name}", "mine")
        process.signal(:int)
      },
    )

    if intrusion is none { return }
    expect result.exit_code == 130 and read_file("week/{name}") == "mine"
    expect io.list_names("week") == [name]
  })
}
