import cli
import cores
import io
import sockets
import tasks
import unix
import ./batch
import ./growth { TankCount }
import ./plan
import ./puzzle
import ./sheet
import ./tty

// Makes a puzzle about rain running through a maze of tanks, as an SVG page.
//
// With --plan, it lists a puzzle for each lesson, searching from --number up. A puzzle's level
// depends on two guesses that pupils make:
// - lowest rim: of the top tank and all that unplugged pipes lead to, the one with the lowest rim
// - lowest pipe: from the top tank, keep taking the lowest unplugged outlet until a tank has none
// The levels are:
// - easy: both guesses are right
// - hard: both are wrong, and every plug holds water back
// - medium: all the rest
// - any: whichever comes
// For a week: barrels --plan easy,easy,medium,medium,hard --folder week1
// A number in place of a level puts that very puzzle in the plan, as a favorite:
// barrels --plan easy,100,medium --number 1
//
data Options {
  number: puzzle.Number?,  // which puzzle to make (a random one if it's left out)
  tanks: TankCount = 9,  // how many tanks
  out: cli.File?,  // save the puzzle here, and don't print it
  key: cli.File?,  // save the answer key here
  plan: Text?,  // plan 1 to 30 lessons, with a level or a number for each, joined by commas
  folder: cli.File?,  // save the plan's sheets here, as puzzle-01.svg, key-01.svg and so on
}
  where plan is none or (out is none and key is none), "--plan can't be used with --out or --key",
    folder is none or plan is not none, "--folder needs --plan"

Options is cli.Cli {
  number as "-n --number N",
  tanks as "-t --tanks N",
  out as "-o --out FILE",
  key as "-k --key FILE",
  plan as "--plan LEVELS",
  folder as "--folder DIR"
}

// A random puzzle's number is short enough to copy from the sheet.
const random_numbers = 1_000_000

const stop_signals: List<unix.SignalKind> = [:int, :term, :hup]

// Runs `work`, and cancels it if the run is told to stop. The run then ends by that signal: as soon
// as `work` returns or `grace` has passed, or if `work` fails, when main has reported that.
fn until_stopped<R, E>(grace: Duration, work: fn() -> R fails E) -> R fails E {
  (outcome, received) = sockets.until_signal(stop_signals, grace, work)

  // A closed pipe also fails the write that met it, so it's left to `work`.
  if received is some(signal) and signal != :pipe { end_by(signal) }
  outcome
}

fn end_by(signal: unix.SignalKind) -> never {
  Signals.exit_with_signal(signal)
  tasks.quit(signal.exit_code())
}

type SameFile {}

SameFile is Shown {
  fn text(self) -> LogLine { "--key names the puzzle's own file, so the key wasn't saved" }
}

// The puzzle wasn't written, so no key is missing.
type NoPuzzle { cause: io.Error }

NoPuzzle is Shown {
  fn text(self) -> LogLine { "{@cause}" }
}

// Writes the sheets, reports what went wrong, and returns the exit code.
fn run_puzzle(made: puzzle.Puzzle, out: Path?, key: Path?) -> u8 {
  claim result == if write_sheets returned _ { 0 } else { 1 }

  // If the puzzle was written and its key wasn't, the run fails, and says so in one of two ways.
  claim key is none
    or write_puzzle never returned _
    or write_key returned _
    or (result == 1 and (warn_of_older_key called or write_sheets failed SameFile {}))

  write_sheets(made, out, key) catch e {
    match e {
      // While signals are caught, a closed pipe doesn't end the run by itself.
      NoPuzzle { cause: io.Error { path: "standard output", reason: :closed, .. } } => end_by(:pipe)
      cores.Interrupted(_) => {}
      else => Log.line("barrels: {e}")
    }

    if key is not none and e is not NoPuzzle(_) | SameFile(_) { warn_of_older_key(made) }
    return 1
  }

  0
}

fn warn_of_older_key(made: puzzle.Puzzle) {
  key: LogLine = "the key to puzzle {made.number}, {made.layout.size} tanks"
  Log.line("barrels: {key}, wasn't saved, so any key already there may be an older puzzle's")
}

fn write_sheets(made: puzzle.Puzzle, out: Path?, key: Path?) {
  // The key is only written if its name and the puzzle's were found to be two files, both before
  // the puzzle was written and after. A look that fails has found nothing.
  claim before write_puzzle(_, _) { key is none or io.is_same_file called }
  claim before write_key(_, _) {
    write_puzzle returned _
      and after write_puzzle returned _ { io.is_same_file returned false }
      and io.is_same_file never returned true
      and io.is_same_file never failed
      and last tty.is_same_terminal returned false
  }

  // It only succeeds if it has written each sheet that was asked for.
  claim if succeeds { write_puzzle returned _ and io.save_or_print never failed }
  claim if succeeds and key is not none { write_key returned _ }
  claim never uses files except [files.read, write_puzzle, write_key]

  // A save replaces its file, which parts it from a stream that was redirected there. So the names
  // are compared before it. If they can't be, only the key is held back.
  was_same = is_one_file(out, key) catch e {
    write_puzzle(made, out)
    fail e
  }

  write_puzzle(made, out)
  key_path = key else return

  // They're compared again, since two names of a new file can't be compared until it exists.
  if was_same or is_one_file(out, key) { fail SameFile {} }
  write_key(made, key_path)
}

fn write_puzzle(made: puzzle.Puzzle, out: Path?) {
  write(out, sheet.question(made)) catch io.Error(cause) {
    // A failing disk may have replaced the file even so.
    if out is not none and cause.reason is :other { fail cause }
    fail NoPuzzle { cause }
  }
}

fn write_key(made: puzzle.Puzzle, key: Path) { write(key, sheet.key(made)) }

// A plain save wouldn't notice a signal while a named pipe waits for its reader.
fn write(to: Path?, svg: Str) {
  cores.without_blocking(() => io.save_or_print(to, add => add(svg)))
}

// Whether the key would go where the puzzle does, which is standard output if there's no `out`.
fn is_one_file(out: Path?, key: Path?) -> Bool {
  key_path = key else return false
  puzzle_path = out else "/dev/stdout"
  io.is_same_file(puzzle_path, key_path) or tty.is_same_terminal(puzzle_path, key_path)
}

fn run_plan(wishes: [plan.Wish], start: puzzle.Number, count: TankCount, folder: Path?) {
  // The list is only printed once the sheets are saved, and nothing touches them after that.
  claim before io.with_stdout(_) { folder is none or batch.save_all returned _ }
  claim before batch.save_all(_, _) { io.with_stdout never called }
  claim never uses files except [batch.save_all]

  // The sheets and the list are made from the same puzzles.
  claim plan.choose.calls.size <= 1
  claim before plan.sheets(saved) { last plan.choose returned chosen and saved == chosen }
  claim before plan.listing(listed) { last plan.choose returned chosen and listed == chosen }

  lessons = plan.choose(wishes, start, count)
  if folder is some(path) {
    // Signals are only caught for the save, since the search would never notice one.
    sheets = plan.sheets(lessons)
    until_stopped(forever, () => batch.save_all(path, sheets))
  }

  io.with_stdout(add => add(plan.listing(lessons)))
}

fn main() -> u8 {
  claim if result == 0 { write_sheets never failed and run_plan never failed }
  claim never uses files except [write_sheets, run_plan]

  options = cli.read<Options>("barrels", reject_repeats: true) catch e { return cli.report(e) }
  number = options.number else Random.below(random_numbers)
  if options.plan is some(words) {
    wishes = plan.parse(words) catch e { return cli.report(cli.invalid("barrels", "{e}")) }
    run_plan(wishes, number, options.tanks, options.folder?.path()) catch e {
      // The signal that canceled the save takes the place of this code, and says enough.
      if e is io.Error { reason: :canceled, .. } { return 1 }
      return io.report(1, "barrels: {e}")
    }

    return 0
  }

  made = puzzle.make(number, options.tanks)
  out = options.out?.path()
  key = options.key?.path() else return run_puzzle(made, out, none)

  // Signals are caught so that one can't part the puzzle from its key without a word.
  until_stopped(5s, () => run_puzzle(made, out, key))
}
