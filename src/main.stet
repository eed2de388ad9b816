import cli
import io
import ./growth { TankCount }
import ./puzzle
import ./sheet

// Makes a puzzle about rain running through a maze of tanks, as an SVG page.
data Options {
  number: puzzle.Number?,  // which puzzle to make (a random one if it's left out)
  tanks: TankCount = 9,    // how many tanks
  out: cli.File?,          // save the puzzle here, and don't print it
  key: cli.File?,          // save the answer key here
}

Options is cli.Cli {
  number as "-n --number N", tanks as "-t --tanks N", out as "-o --out FILE", key as "-k --key FILE"
}

// A random puzzle's number is short enough to copy from the sheet.
const random_numbers = 1_000_000

type SameFile {}

SameFile is Shown {
  fn text(self) -> LogLine { "--key and --out are the same file, so the key wasn't saved" }
}

fn write_sheets(made: puzzle.Puzzle, out: Path?, key: Path?) {
  io.save_or_print(out, add => add(sheet.question(made)))
  key_path = key else return

  // This comes after the save, since two names can't be compared until the file exists.
  if out is some(out_path) and io.is_same_file(out_path, key_path) { fail SameFile {} }
  io.save_or_print(key_path, add => add(sheet.key(made)))
}

fn main() -> u8 {
  options = cli.read<Options>("barrels") catch e { return cli.report(e) }
  made = puzzle.make(options.number else Random.below(random_numbers), options.tanks)
  write_sheets(made, options.out?.path(), options.key?.path()) catch e {
    return io.report(1, "barrels: {e}")
  }

  0
}
