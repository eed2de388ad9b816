// Saves a batch of new files in a folder, all or none, and leaves everyone else's files alone.
import codec
import file_details
import io
import tasks

pub data NewFile { name: Text, contents: Text }

pub data NamesTaken { paths: List<Text> }

NamesTaken is Shown {
  fn text(self) -> LogLine {
    var line: LogLine = "nothing was saved, since these are already there:"
    for path in @paths { line.add(" {path}") }
    line
  }
}

// A file that this run wrote, as it was just before it got its name.
type Written { file: NewFile, stat: io.Stat }

// A cancel fails the save, unless the last file is already taking its name.
pub fn save_all(path: Path, files: [NewFile]) {
  // Nothing is written in place, or renamed over another file.
  claim never uses files except [
    files.read,
    file_details.make_folder,
    io.Folder.open_or_create,
    io.Folder.stage,
    io.Folder.rename_new,
    io.Folder.remove,
  ]

  // Only two things are removed: this run's draft, and a file that was just found to be its own.
  claim before io.Folder.remove(_, removed, _) {
    last io.Folder.stage(at: removed) returned _ or last is_at(name: removed) returned true
  }

  // Nothing is written once a name has been found taken, and no failed save passes for success.
  claim before io.Folder.stage(_, _, _, _, _, _, _) { io.Folder.exists never returned true }
  claim if succeeds {
    save_one.calls.size == files.size
      and io.Folder.stage never failed
      and io.Folder.rename_new never failed
  }

  folder = open_folder(path)
  var taken = List<Text>()
  for file in files {
    if folder.exists(file.name) { taken.push(folder.name_of(file.name)) }
  }

  if not taken.is_empty() { fail NamesTaken { paths: taken } }

  var written = List<Written>()
  for file in files {
    save_one(folder, file, edit written) catch e {
      for own in written {
        despite_cancel(() => take_back(folder, own)) catch left {
          report_left(folder, own.file, left)
        }
      }

      // The failure may name a draft, which would mean nothing to the user.
      fail folder.error(file.name, e.reason)
    }
  }
}

// Runs a step to its end, even if the save has been canceled. So a cancel only takes effect between
// steps, where it leaves nothing half done, and it doesn't stop the cleaning up that follows.
// `as_cleanup` wouldn't do, since it gives up after 5 s, which a slow disk may need for one file.
fn despite_cancel<E>(step: fn() fails E) fails E { tasks.uncanceled(forever, step) }

// Makes the folder and those above it if need be. One that comes before a `..` isn't made, and if
// it's missing, the failure says so.
//
// `open_or_create` alone gets that wrong. To make missing/../week, it looks at missing/.., which
// the program's limits deny. So it fails with :denied, after the runtime has printed a note about
// the limits. With one name after the `..`, making the folder first avoids both. With more names,
// only `open_or_create` may make the folders between, so all that can be mended is the failure.
fn open_folder(path: Path) -> io.Folder {
  spelling = path.display()
  names = spelling.split('/').filter(name => name != "" and name != ".")

  // A path that ends in `..` or `.` has no name. It can't be made in one step: for real/../week/.,
  // week would have to be there already.
  if names.last_items(2) is ["..", _] and path.name() is not none {
    file_details.make_folder(path, 0o777) catch io.Error { reason: :exists, .. } {}
  }

  // The system's own denial has a cause, and one by the limits has none. Earlier causes are
  // forgotten, so that they can't pass for this call's.
  FileInfo.forget_causes()
  io.Folder.open_or_create(path) catch e {
    is_past_limits = e.reason is :denied and FileInfo.take_cause(:denied) is none

    // The limits also deny some ways to a folder that's there, and that one isn't called missing.
    if is_past_limits and names.has("..") and not io.exists(path) { fail io.error(path, :missing) }
    fail e
  }
}

// `save_new` wouldn't do here. It can fail after the file has got its name, and then nothing would
// say whose file that is.
fn save_one(folder: io.Folder, file: NewFile, edit written: List<Written>) {
  draft = hidden_name(file)
  despite_cancel(() => folder.stage(file.name, file.contents, at: draft))
  {
    if not tasks.yield_now() { fail folder.error(draft, :canceled) }
    stat = folder.stat(draft) else fail folder.error(draft, :missing)
    written.push(Written { file, stat })
    despite_cancel(() => folder.rename_new(draft, file.name))
  } catch e {
    despite_cancel(() => folder.remove(draft, durable: false)) catch left {
      report_left(folder, file, left)
    }

    fail e
  }
}

// Removes the file, unless someone has edited or replaced it. They could do so between a look and a
// removal, so it's moved to a name that nobody knows, and looked at again there. Nothing is synced,
// since the disk may be failing.
fn take_back(folder: io.Folder, own: Written) {
  if not is_at(folder, own.file.name, own) { return }

  aside = hidden_name(own.file)
  folder.rename_new(own.file.name, aside, durable: false)
  is_ours = is_at(folder, aside, own) catch e {
    folder.rename_new(aside, own.file.name, durable: false)
    fail e
  }

  if is_ours {
    folder.remove(aside, durable: false)
  } else {
    folder.rename_new(aside, own.file.name, durable: false)
  }
}

// The bytes are compared too, since an edit within one tick of the disk's clock may keep the stat.
fn is_at(folder: io.Folder, name: Str, own: Written) -> Bool {
  folder.stat(name) == own.stat and folder.read(name) == own.file.contents.bytes
}

fn hidden_name(file: NewFile) -> Text { ".{file.name}.{codec.hex(Random.bytes(8))}" }

fn report_left(folder: io.Folder, file: NewFile, cause: io.Error) {
  Log.line("barrels: couldn't clean up {folder.name_of(file.name)}: {cause}")
}
