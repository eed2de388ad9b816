// Writes one puzzle and then its key, and keeps the key from going where the puzzle did.
import cores
import io
import ./ending { Failure }
import ./puzzle { Puzzle }
import ./sheet
import ./tty

// Prints the puzzle if there's no `out`, and writes no key if there's no `key`.
pub fn write_sheets(made: Puzzle, out: Path?, key: Path?) {
  // The key is only written if its name and the puzzle's were found to be two files, both before
  // the puzzle was written and after. A look that fails has found nothing.
  claim before write_puzzle(_, _) { key is none or io.is_same_file called }
  claim before write_key(_, _) {
    write_puzzle returned _
      and after write_puzzle returned _ { io.is_same_file returned false }
      and io.is_same_file never returned true
      and io.is_same_file never failed
      and last tty.is_same_terminal returned false
  }

  // It only succeeds if it has written each sheet that was asked for.
  claim if succeeds { write_puzzle returned _ and io.save_or_print never failed }
  claim if succeeds and key is not none { write_key returned _ }
  claim never uses files except [files.read, write_puzzle, write_key]

  // A save replaces its file, which parts it from a stream that was redirected there. So the names
  // are compared before it. If they can't be, only the key is held back.
  was_same = is_one_file(out, key) catch e {
    write_puzzle(made, out)
    fail e
  }

  write_puzzle(made, out)
  key_path = key else return

  // They're compared again, since two names of a new file can't be compared until it exists.
  if was_same or is_one_file(out, key) { fail Failure.same_file }
  write_key(made, key_path)
}

fn write_puzzle(made: Puzzle, out: Path?) {
  write(out, sheet.question(made)) catch io.Error(cause) {
    fail puzzle_failure(cause, is_saved: out is not none)
  }
}

fn puzzle_failure(cause: io.Error, is_saved: Bool) -> Failure {
  match cause {
    // `io` gives this name to whatever it prints, even for `--out /dev/stdout`. Nothing else tells
    // that from a named pipe, whose closing is reported like any other error.
    io.Error { path: "standard output", reason: :closed, .. } => :unread

    // A failing disk may have replaced the file even so.
    io.Error { reason: :other, .. } if is_saved => :partly_written(cause)
    else => :no_puzzle(cause)
  }
}

fn write_key(made: Puzzle, key: Path) {
  write(key, sheet.key(made)) catch io.Error(cause) { fail Failure.partly_written(cause) }
}

// A plain save wouldn't notice a signal while a named pipe waits for its reader.
fn write(to: Path?, svg: Str) {
  cores.without_blocking(() => io.save_or_print(to, add => add(svg))) catch cores.Interrupted(_) {
    fail Failure.stopped
  }
}

// Whether the key would go where the puzzle does, which is standard output if there's no `out`.
fn is_one_file(out: Path?, key: Path?) -> Bool {
  key_path = key else return false
  puzzle_path = out else "/dev/stdout"
  (io.is_same_file(puzzle_path, key_path) or tty.is_same_terminal(puzzle_path, key_path)) catch e {
    fail Failure.partly_written(e)
  }
}
