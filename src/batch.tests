import file_details
import system { FakeDisk }

with Fs, Disk, FileInfo, FileControl = FakeDisk.new()

fn three_files() -> List<NewFile> {
  ["a", "b", "c"].map(name => NewFile { name, contents: "this is {name}" })
}

// Lists every file in the folder, hidden or not, with what it holds.
fn contents_of(folder: Path) -> List<Text> {
  io.list_names(folder).map(name => "{name}: {io.read_text("{folder}/{name}")}")
}

const all_saved: List<Text> = ["a: this is a", "b: this is b", "c: this is c"]

test "makes the folders and saves the files, which outlast a power cut" {
  save_all("spring/week", three_files())
  Disk.restart(each(0..10))
  expect contents_of("spring/week") == all_saved
}

test "a folder that really is forbidden isn't called missing" {
  io.make_folders("real")
  file_details.make_folder("locked", each(0o555, 0o111, 0))
  path: Path = each("locked/week", "real/../locked/week", "locked/../locked/spring/week")
  expect save_all(path, three_files()) fails io.Error { reason: :denied, .. }
}

test "other files don't matter" {
  Fs.files["week/notes"] = copy "mine".bytes
  save_all("week", three_files())
  expect contents_of("week") == all_saved + ["notes: mine"]
}

test "saves nothing if a name is taken by a file, a folder or a broken link" {
  Fs.files["week/c"] = copy "mine".bytes
  match each(0..3) {
    0 => io.save("week/b", "mine")
    1 => io.make_folders("week/b")
    else => file_details.make_symlink("nowhere", "week/b")
  }

  before = io.list("week")
  expect save_all("week", three_files()) fails NamesTaken { paths }
    and paths == ["week/b", "week/c"]
  expect io.list("week") == before
}

test "a disk that fills up is left with none of the files" {
  Fs.files["week/notes"] = copy "mine".bytes
  Fs.free_bytes = each(0..27)
  expect save_all("week", three_files()) fails io.Error { reason: :full, .. }
  expect contents_of("week") == ["notes: mine"]
}

test "whichever call fails, all of the files are saved or none, and a second try works" {
  Fs.files["week/notes"] = copy "mine".bytes
  Fs.supports_new_renames = each(true, false)
  calls_before = each(0..=80)
  Fs.failing_calls = [calls_before]
  save_all("week", three_files()) catch _ {
    expect contents_of("week") == ["notes: mine"]
    save_all("week", three_files())
  }

  // The last case is past the last call, so none was left out.
  if calls_before == 80 { expect not Fs.failing_calls.is_empty() }
  Fs.failing_calls = []
  expect contents_of("week") == all_saved + ["notes: mine"]
}

test "a disk that stops syncing is left with none of the files" {
  io.make_folders("week")
  Fs.syncs_before_failure = each(0..7)
  expect save_all("week", three_files()) fails io.Error { .. }
  expect contents_of("week").is_empty()
}

test "a file isn't taken back if it's been edited, or replaced even by a copy" {
  folder = io.Folder.open_or_create("week")
  var written = List<Written>()
  save_one(folder, three_files()[0], edit written)
  if each(true, false) {
    io.open_to_write("week/a").write_at(0, "THIS")
  } else {
    io.save("week/a", "this is a")
  }

  before = contents_of("week")
  take_back(folder, written[0])
  expect contents_of("week") == before
}
