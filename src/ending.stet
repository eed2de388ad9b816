// The ways that a run can end early, and what each prints and returns. Any other run returns 0.
import cli
import io
import sockets
import tasks
import unix
import ./puzzle { Puzzle }

pub type Failure =
  | usage(cli.Error)          // An option is wrong, or asks for the help.
  | no_plan(LogLine)          // A plan couldn't be made, saved or listed.
  | no_puzzle(io.Error)       // The puzzle is known not to have been written.
  | partly_written(io.Error)  // The puzzle was written, or may have been, but no key was.
  | same_file                 // The key would have gone where the puzzle did.
  | unread                    // The puzzle was printed to a pipe that nobody is reading.
  | stopped                   // A signal canceled the work.

// Says what went wrong, and returns the exit code. `owed_key` is the puzzle, if the run has --key.
pub fn report(failure: Failure, owed_key: Puzzle? = none) -> u8 {
  match failure {
    // This is 2, or 0 for the help.
    :usage(problem) => cli.report(problem)
    :no_plan(cause) => complain(cause)
    :no_puzzle(cause) => complain("{cause}")
    :partly_written(cause) => {
      code = complain("{cause}")
      if owed_key is some(made) { warn_of_older_key(made) }
      code
    }
    :same_file => complain("--key names the puzzle's own file, so the key wasn't saved")

    // The run ends quietly with 141, as it does by itself when signals aren't being caught, or when
    // it's a plan's list that nobody reads.
    :unread => end_by(:pipe)

    // `until_stopped` puts the signal in place of this code, and that says enough of the cause.
    :stopped => {
      if owed_key is some(made) { warn_of_older_key(made) }
      1
    }
  }
}

fn complain(line: LogLine) -> u8 { io.report(1, "barrels: {line}") }

fn warn_of_older_key(made: Puzzle) {
  key: LogLine = "the key to puzzle {made.number}, {made.layout.size} tanks"
  Log.line("barrels: {key}, wasn't saved, so any key already there may be an older puzzle's")
}

const stop_signals: List<unix.SignalKind> = [:int, :term, :hup]

// Runs `work`, and cancels it if the run is told to stop. The run then ends by that signal: as soon
// as `work` returns or `grace` has passed, or if `work` fails, when main has reported that.
pub fn until_stopped<R, E>(grace: Duration, work: fn() -> R fails E) -> R fails E {
  // A signal that isn't caught ends the run at once, and catching them takes time.
  if grace == 0s { return work() }

  (outcome, received) = sockets.until_signal(stop_signals, grace, work)

  // A closed pipe also fails the write that met it, so it's left to `work`.
  if received is some(signal) and signal != :pipe { end_by(signal) }
  outcome
}

fn end_by(signal: unix.SignalKind) -> never {
  Signals.exit_with_signal(signal)
  tasks.quit(signal.exit_code())
}
