// Sees through /dev/tty, which is a file of its own but stands for the run's controlling terminal.
import file_details
import io

data Device { major: Int, minor: Int }

// These are Linux's numbers.
const dev_tty = Device { major: 5, minor: 0 }

// Whether one name leads to /dev/tty, and the other to the terminal that it stands for.
pub fn is_same_terminal(first: Path, second: Path) -> Bool {
  one = device_at(first) else return false
  other = device_at(second) else return false
  if one != dev_tty and other != dev_tty { return false }
  resolve(one) == resolve(other)
}

fn device_at(path: Path) -> Device? {
  found = try file_details.metadata(path, follow: true)
  if found.kind is :char_device { Device { major: found.major, minor: found.minor } } else { none }
}

fn resolve(device: Device) -> Device {
  if device != dev_tty { return device }
  terminal_in(io.read("/proc/self/stat")) else fail io.error("/proc/self/stat", :invalid)
}

// Reads `tty_nr`, as proc(5) describes it. It's the fifth field after the program's name, which is
// in parentheses and may hold any bytes.
fn terminal_in(status: [u8]) -> Device? {
  fields = try status.cut_last(')').1
  number = try fields.words().get(4)?.to_int()
  Device { major: (number >> 8) & 0xfff, minor: (number & 0xff) | ((number >> 12) & 0xfff00) }
}

expect terminal_in("7 (main) R 1 7 7 34819 7 0") == Device { major: 136, minor: 3 }
expect terminal_in("7 (a) 1 2) R 1 7 7 1083436 7 0") == Device { major: 136, minor: 300 }
expect terminal_in("7 (main) R 1") is none
