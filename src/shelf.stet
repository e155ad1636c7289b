// Keeps worms in the current folder, each in its NAME.worm.
//
// A save puts a whole new file in the old one's place, so nobody ever sees half of one. A game
// holds a lock on its file, and locks each new file before that gets the name. So the file that has
// the name is always locked while its game runs, and a killed game's lock goes with it.
import backoff
import io
import system { Overwrite }
import ./commands { Name }
import ./saved { Worm }

// A game's hold on its worm's file.
pub type Hold {
  pub readonly name: Name,
  file: io.File,
  // What the file held when it was last read or written, to tell whether someone has changed it.
  on_disk: List<u8>,
  // That worm as this version encodes it, to tell whether the worm has changed. It differs from
  // `on_disk` only while the file is as an earlier version wrote it.
  encoded_worm: List<u8>,
}

pub table Problem | message: LogLine {
  damaged         | "isn't a saved game, or is damaged"
  not_plain       | "isn't a plain file"
  in_use          | "is open in another game"
}

pub data Refused { name: Name, problem: Problem }

fn path_of(name: Name) -> Path { "./{name}.worm" }

pub fn names() -> List<Name> {
  io.list_names(".").filter_map(file => Name.of(try file.strip_suffix(".worm"))).sorted()
}

// Looks at a worm without taking its lock. Returns none if it can't be read, for whatever reason.
pub fn peek(name: Name) -> Worm? {
  saved.decode(read_contents(open_file(name))) catch _ { none }
}

// A moth never changes, so it needs no hold.
pub fn open(name: Name) -> (Worm, Hold?) {
  file = open_file(name)
  contents = read_contents(file)
  worm = saved.decode(contents) else fail Refused { name, problem: :damaged }
  if worm.state.is_moth() { return (worm, none) }

  // If the file has lost its name, its game has saved since we opened it, and let go of its lock.
  in_use = Refused { name, problem: :in_use }
  file.lock(0s) catch io.Error { reason: :busy, .. } { fail in_use }
  if not has_name(file, path_of(name)) { fail in_use }
  hold = Hold { name, file, on_disk: contents, encoded_worm: saved.encode(worm) }
  (worm, hold)
}

// A pipe might never end, and a link would make two names for one worm.
fn open_file(name: Name) -> io.File {
  path = path_of(name)
  if io.stat_no_follow(path) is some(stat) and stat.kind is not :file {
    fail Refused { name, problem: :not_plain }
  }

  // io.open's file couldn't be locked, and io.open_to_write would refuse one that's read-only.
  match Disk.open(:path(path), :manage, :default) {
    :ok(handle) => io.File.of(handle, path.display())
    :failed(reason) => fail io.error(path, reason)
  }
}

// Some other kind of file may be huge, so only its start is read.
fn read_contents(file: io.File) -> List<u8> {
  start = file.read_exact(0, saved.signature.size) else return []
  if start == saved.signature.bytes { file.read_all() } else { start }
}

// Fails with :exists if anything has the file's name.
pub fn create(name: Name, worm: Worm) -> Hold {
  // The first save never asks to replace anything.
  claim before Disk.draft(_, _, overwrite, _) { overwrite is :nothing }
  claim before Disk.publish(_, _, _) { io.File.lock returned _ and io.File.sync returned _ }

  path = path_of(name)
  if io.exists(path) { fail io.error(path, :exists) }
  contents = saved.encode(worm)
  Hold { name, file: write_new(path, contents), on_disk: contents, encoded_worm: contents }
}

// Writes nothing if the worm hasn't changed. Fails with :changed if someone has changed its file.
pub fn Hold.save(edit self, worm: Worm) {
  // A file gets the worm's name only once it's locked and on the disk.
  claim before Disk.publish(_, _, _) { io.File.lock returned _ and io.File.sync returned _ }

  contents = saved.encode(worm)
  if contents == @encoded_worm { return }
  path = path_of(@name)
  @file = if io.exists(path) { @write_over(path, contents) } else { write_new(path, contents) }
  @on_disk = contents
  @encoded_worm = contents
}

fn write_new(path: Path, contents: [u8]) -> io.File {
  with_draft(path, contents, :nothing, draft => {
    draft.publish() catch e {
      // A failing disk may have given it the name anyway.
      if has_name(draft.file, path) { io.remove(path) }
      fail e
    }
  })
}

fn Hold.write_over(self, path: Path, contents: [u8]) -> io.File {
  with_draft(path, contents, :writable, draft => {
    if @file.read_all() != @on_disk or not has_name(@file, path) { fail io.error(path, :changed) }
    draft.publish()
  })
}

fn has_name(file: io.File, path: Path) -> Bool {
  io.stat_no_follow(path) is some(named) and named.is_same_file(file.stat())
}

// A file that's locked and written, but doesn't have its name yet.
type Draft { file: io.File, folder: io.File }

// These are the steps of io.save, which can't be used because it has no way to keep the file
// locked.
fn with_draft(
  path: Path,
  contents: [u8],
  overwrite: Overwrite,
  finish: fn(Draft) fails io.Error,
) -> io.File {
  draft = Draft(path, overwrite)
  {
    draft.file.lock(0s)
    draft.file.add(contents)
    draft.file.sync()
    finish(draft)
  } catch e {
    _ = Disk.unlink(draft.file.handle)  // If this fails too, the next save removes it.
    fail e
  }

  take draft.file
}

fn Draft.new(path: Path, overwrite: Overwrite) -> Draft {
  name = path.display()
  folder = match Disk.open_to_change(:path(path)) {
    :ok(handle) => io.File.of(handle, name)
    :failed(reason) => fail io.error(path, reason)
  }

  // The name is busy while another game is trying to take it.
  var retries = backoff.Backoff(max_attempts: 200, first_delay: 5ms, max_delay: 100ms)
  loop {
    match Disk.draft(folder.handle, name.trim_prefix("./"), overwrite, none) {
      :ok(handle) => return Draft { file: io.File.of(handle, name), folder }
      :failed(:busy) => if not retries.wait() { fail io.error(path, :busy) }
      :failed(reason) => fail io.error(path, reason)
    }
  }
}

fn Draft.publish(self) {
  match Disk.publish(@file.handle, even_if_canceled: false, stays_open: true) {
    :done => @folder.sync()
    :failed(reason) => fail @file.error(reason)
    :timed_out | :canceled | :malformed => fail @file.error(:other)
  }
}
