// Runs the real main on a simulated machine. The tests here are of its options. Those of one puzzle
// are in pair.tests, and those of plans are in plan_list.tests and plan_folder.tests.
import sim
import server/scenarios { CommandResult, run_command, start_command }

pub fn with_tool(scene: fn()) { scenarios.run(main, autostart: false, scene) }

// Waits for the command to end.
pub fn result_of(process: scenarios.HostProcess) -> CommandResult {
  exit_code = process.wait_for_exit(1h) else panic("the command never ended")
  CommandResult { exit_code, stdout: process.stdout(), stderr: process.stderr() }
}

// Runs the command, and calls `interrupt` just before that one of its file operations. Returns none
// in place of what `interrupt` does if the command ends first.
pub fn run_interrupted<R: Owned>(
  arguments: Str,
  operation: Int,
  interrupt: concurrent fn(scenarios.HostProcess) -> R,
) -> (CommandResult, R?) {
  process = start_command(arguments)
  sim.pause_at_file_operation(operation, 1m, () => result_of(process), _ => interrupt(process))
}

test "the help explains the levels, and shows a week's plan and a favorite" with scenarios {
  with_tool(() => {
    help = run_command("--help").stdout
    for words in [
      "lowest rim",
      "lowest pipe",
      "every plug",
      "--plan easy,easy,medium,medium,hard",
      "--plan easy,100,medium",
    ] {
      expect help.contains(words)
    }
  })
}

test "refuses a number or a count that's out of range" with scenarios {
  arguments = each("--tanks 5", "--tanks 13", "--tanks many", "--number -1")
  with_tool(() => {
    result = run_command(arguments)
    expect result.exit_code == 2 and result.stdout == ""
    expect result.stderr.contains(arguments.cut(' ').0)
  })
}

test "refuses an option that's given twice, and saves nothing" with scenarios {
  (arguments, option): (Text, Text) = each(
    ("--plan easy,easy --plan hard --number 1 --folder week", "--plan"),
    ("--number 1 --out p.svg --key a.svg -k b.svg", "--key"),
    ("--plan any --number 1 -n 1", "--number"),
    ("--number=1 -n1", "--number"),
    ("-t 9 --tanks 9", "--tanks"),
    ("-o a.svg -o a.svg", "--out"),
    ("--plan any --folder a --folder b", "--folder"),
  )

  with_tool(() => {
    names = io.list_names(".")
    expect run_command(arguments)
      == CommandResult { exit_code: 2, stderr: "barrels: {option} was given twice (see --help)\n" }
    expect io.list_names(".") == names
  })
}

test "refuses a wrong plan, and saves nothing" with scenarios {
  (arguments, complaint): (Text, Text) = each(
    ("--plan easy,tough --number 1", "tough"),
    ("--plan Easy", "Easy"),
    ("--plan ''", "empty word"),
    ("--plan {"any,".repeat(30)}any", "at most 30"),
    ("--plan easy --number 1 --key key.svg", "--key"),
    ("--plan easy --out puzzle.svg", "--out"),
    ("--plan easy,tough --folder week", "tough"),
    ("--plan easy,9223372036854775808 --number 1", "9223372036854775808"),
    ("--plan 100,+5", "+5"),
    ("--folder week", "--folder needs --plan"),
  )

  with_tool(() => {
    names = io.list_names(".")
    result = run_command(arguments)
    expect result.exit_code == 2 and result.stdout == "" and result.stderr.contains(complaint)
    expect io.list_names(".") == names
  })
}
