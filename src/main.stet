import cli
import io
import ./growth { TankCount }
import ./puzzle
import ./sheet

// Makes a puzzle about rain running through a maze of tanks, as an SVG page.
data Options {
  number: puzzle.Number?,  // which puzzle to make (a random one if it's left out)
  tanks: TankCount = 9,    // how many tanks, from 6 to 12
  out: cli.File?,          // save the puzzle here, and don't print it
}

Options is cli.Cli {
  number as "-n --number N", tanks as "-t --tanks N", out as "-o --out FILE"
}

// A random puzzle's number is short enough to copy from the sheet.
const random_numbers = 1_000_000

fn main() -> u8 {
  options = cli.read<Options>("barrels") catch e { return cli.report(e) }
  made = puzzle.make(options.number else Random.below(random_numbers), options.tanks)
  io.save_or_print(options.out?.path(), add => add(sheet.question(made))) catch e {
    return io.report(1, "barrels: {e}")
  }

  0
}
