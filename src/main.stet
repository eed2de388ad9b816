import cli
import io
import ./batch
import ./ending { Failure, report, until_stopped }
import ./growth { TankCount }
import ./handouts
import ./pair
import ./plan
import ./puzzle
import ./request

// Makes a puzzle about rain running through a maze of tanks, as an SVG page.
//
// With --plan, it lists a puzzle for each lesson, searching from --number up. A puzzle's level
// depends on two guesses that pupils make:
// - lowest rim: of the top tank and all that unplugged pipes lead to, the one with the lowest rim
// - lowest pipe: from the top tank, keep taking the lowest unplugged outlet until a tank has none
// The levels are:
// - easy: both guesses are right
// - hard: both are wrong, and every plug holds water back
// - medium: all the rest
// - any: whichever comes
// For a week: barrels --plan easy,easy,medium,medium,hard --folder week1
// A number in place of a level puts that very puzzle in the plan, as a favorite:
// barrels --plan easy,100,medium --number 1
//
data Options {
  number: puzzle.Number?,  // which puzzle to make (a random one if it's left out)
  tanks: TankCount = 9,  // how many tanks
  out: cli.File?,  // save the puzzle here, and don't print it
  key: cli.File?,  // save the answer key here
  plan: Text?,  // plan 1 to 30 lessons, with a level or a number for each, joined by commas
  folder: cli.File?,  // save the plan's sheets here, as puzzle-01.svg, key-01.svg and so on
}
  where plan is none or (out is none and key is none), "--plan can't be used with --out or --key",
    folder is none or plan is not none, "--folder needs --plan"

Options is cli.Cli {
  number as "-n --number N",
  tanks as "-t --tanks N",
  out as "-o --out FILE",
  key as "-k --key FILE",
  plan as "--plan LEVELS",
  folder as "--folder DIR"
}

// A random puzzle's number is short enough to copy from the sheet.
const random_numbers = 1_000_000

// How long a run with a key may go on after a signal, to say that the key is missing. That takes a
// moment, but a run that's stuck printing never notices the signal, and has to end some time.
const time_to_warn = 5s

// Writes the sheets, reports what went wrong, and returns the exit code.
fn run_puzzle(made: puzzle.Puzzle, out: Path?, key: Path?) -> u8 {
  claim result == if pair.write_sheets returned _ { 0 } else { 1 }

  // If the puzzle was written and its key wasn't, the run fails, and says so in one of two ways.
  claim key is none
    or pair.write_puzzle never returned _
    or pair.write_key returned _
    or (result == 1
      and (ending.warn_of_older_key called or pair.write_sheets failed Failure.same_file))

  pair.write_sheets(made, out, key) catch failure {
    return report(failure, owed_key: if key is none { none } else { made })
  }

  0
}

fn run_plan(wishes: [request.Wish], start: puzzle.Number, count: TankCount, folder: Path?) {
  // The list is only printed once the sheets are saved, and nothing touches them after that.
  claim before io.with_stdout(_) { folder is none or batch.save_all returned _ }
  claim before batch.save_all(_, _) { io.with_stdout never called }
  claim never uses files except [batch.save_all]

  // The sheets and the list are made from the same puzzles.
  claim plan.choose.calls.size <= 1
  claim before handouts.sheets(saved) { last plan.choose returned chosen and saved == chosen }
  claim before handouts.listing(listed) { last plan.choose returned chosen and listed == chosen }

  lessons = plan.choose(wishes, start, count)
  if folder is some(path) {
    // Signals are only caught for the save, since the search would never notice one.
    sheets = handouts.sheets(lessons)
    until_stopped(forever, () => batch.save_all(path, sheets))
  }

  io.with_stdout(add => add(handouts.listing(lessons)))
}

fn main() -> u8 {
  claim if result == 0 { pair.write_sheets never failed and run_plan never failed }
  claim never uses files except [pair.write_sheets, run_plan]

  options = cli.read<Options>("barrels", reject_repeats: true) catch e { return report(:usage(e)) }
  number = options.number else Random.below(random_numbers)
  if options.plan is some(words) {
    wishes = request.parse(words) catch e { return report(:usage(cli.invalid("barrels", "{e}"))) }
    run_plan(wishes, number, options.tanks, options.folder?.path()) catch e {
      is_canceled = e is io.Error { reason: :canceled, .. }
      return report(if is_canceled { :stopped } else { :no_plan("{e}") })
    }

    return 0
  }

  made = puzzle.make(number, options.tanks)
  (out, key) = (options.out?.path(), options.key?.path())

  // A signal mustn't part the puzzle from its key without a word. With no key, there's none to say.
  grace = if key is none { 0s } else { time_to_warn }
  until_stopped(grace, () => run_puzzle(made, out, key))
}
