// Makes a new store while its log is still being read, so that the pages are never all in memory.

import io
import system { Disk, OpenFile }
import ./intake { Settings, Streamed }
import ./layout { Header, header_size }
import ./record { Interval }

// Returns none, with nothing changed, unless the store's name is free and the log is a file that
// `intake.stream` accepts.
pub fn create(path: Path, csv: Path, settings: Settings, interval: Interval) -> Streamed? {
  is_possible = (io.stat_no_follow(path) is none and io.stat(csv)?.kind is some(:file)) catch _ {
    false
  }

  if not is_possible { return none }

  // These are the steps of io.save_new, which can't take its bytes in pieces.
  name = try path.name()
  :ok(folder) = Disk.open_to_change(:path(path)) else return none
  :ok(handle) = Disk.draft(folder, name.bytes, :nothing, none) else return none
  draft = io.File.of(handle, path.display())
  streamed = fill(draft, csv, settings, interval) catch failure {
    _ = Disk.unlink(draft.handle)
    fail failure
  }

  if streamed is none {
    _ = Disk.unlink(draft.handle)
    return none
  }

  match Disk.publish(draft.handle, false, false) {
    :done => io.sync_parent(path)
    :failed(:exists) => return none
    :failed(reason) => fail draft.error(reason)
    else => fail draft.error(:busy)
  }

  streamed
}

fn fill(draft: io.File, csv: Path, settings: Settings, interval: Interval) -> Streamed? {
  streamed = try intake.stream(
    io.open(csv),
    settings,
    (at, bytes) => draft.write_at(header_size + at, bytes),
  )
  var header = Header { interval }
  directory = header.add_batch(streamed.labels)
  draft.write_at(header.end - directory.size, directory)
  draft.write_at(0, header.bytes())
  draft.sync()
  streamed
}
