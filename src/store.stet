// Keeps a herd's records in a folder.
//
// A commit adds a record to the log, syncs it, and then replaces the head by a rename. Until that
// rename, readers ignore the record, and the next commit cuts it off. The head is also how damage
// to the last record is told from a write that never finished: a log alone would silently drop
// both.
import bytes
import io
import ./herd { Change, Commit, Herd, is_sound }
import ./layout { Head }

// After `unconfirmed`, the commit may or may not have been made.
pub type StoreError =
  | no_store
  | missing_head
  | bad_head
  | bad_log(offset: Size)
  | unconfirmed(io.Error)

// `now` is read under the lock, so no commit from before it is still on its way.
pub data Snapshot { herd: Herd, now: Moment }

fn head_path(folder: Path) -> Path { "{folder}/herd.head" }
fn log_path(folder: Path) -> Path { "{folder}/herd.log" }

// Makes an empty store, or returns false if the folder already has one.
pub fn create(folder: Path) -> Bool {
  io.make_folders(folder)
  _lock = lock(folder, shared: false)
  _ = load(folder) catch StoreError.no_store {
    io.save(head_path(folder), Head {}.encode())
    return true
  }

  false
}

pub fn snapshot(folder: Path) -> Snapshot {
  _lock = lock(folder, shared: true)
  (herd, _) = load(folder)
  Snapshot { herd, now: Clock.now() }
}

// Commits the change that `plan` returns, if any, and returns the records as they then stand.
pub fn change<E>(folder: Path, note: Str, plan: fn(Herd) -> Change? fails E) -> Snapshot {
  _lock = lock(folder, shared: false)
  var (herd, head) = load(folder)
  now = Clock.now()
  if plan(herd) is some(planned) {
    commit = Commit { recorded: herd.next_recorded(now), note, change: planned }
    herd.apply(commit) catch _ {
      panic("a planned change fits the herd that it was planned for")
    }

    append(folder, head, bytes.encode(commit))
  }

  Snapshot { herd, now }
}

fn lock(folder: Path, shared: Bool) -> io.Lock {
  io.lock("{folder}/", shared: shared) catch io.Error { reason: :missing, .. } {
    fail StoreError.no_store
  }
}

fn load(folder: Path) -> (Herd, Head) {
  saved = io.read(head_path(folder)) catch io.Error { reason: :missing, .. } {
    fail if io.exists(log_path(folder)) { StoreError.missing_head } else { StoreError.no_store }
  }

  head = Head.decode(saved) else fail StoreError.bad_head

  // A writer may have been killed just after its rename. Nothing should be answered from that
  // commit while a power cut could still take it back.
  io.sync_parent(head_path(folder))

  // A new store has no log yet. If one has been lost, the head's records won't be found.
  log = io.read(log_path(folder)) catch io.Error { reason: :missing, .. } { List<u8>() }
  (replay(head, log), head)
}

// Whether the committed part of the log is just these records, and they spell these commits.
spec fn is_stored(head: Head, log: [u8], records: [[u8]], commits: [Commit]) -> Bool {
  head.commits(log, records)
    and records.size == commits.size
    and (every i, record in records { bytes.spells(record, commits[i]) })
    and is_sound(commits)
}

// Whether each committed record of the log is one of the herd's commits, and it has no others.
spec fn is_read_from(herd: Herd, head: Head, log: [u8]) -> Bool {
  any records: List<[u8]> {
    head.commits(log, records)
      and records.size == herd.commits.size
      and every i, record in records { bytes.try_decode<Commit>(record) == herd.commits[i] }
  }
}

fn replay(head: Head, log: [u8]) -> Herd {
  // The log reads back as what was committed, whatever follows it.
  claim every records: List<[u8]>, commits: List<Commit> {
    if is_stored(head, log, records, commits) { succeeds and result.commits == commits }
  }

  // It never answers from a part of the log, or from one whose checksums are wrong.
  claim if succeeds { is_read_from(result, head, log) }

  found = head.records(log) catch e { fail StoreError.bad_log(e.offset) }
  var herd = Herd.new()
  for index, record in found {
    invariant herd.commits.size == index
      and every i in 0..index { bytes.try_decode<Commit>(found[i]) == herd.commits[i] }
    invariant every records: List<[u8]>, commits: List<Commit> {
      if is_stored(head, log, records, commits) {
        found == records and herd.commits == commits[..index]
      }
    }

    commit = bytes.try_decode<Commit>(record) else fail bad_record(found, index)
    herd.apply(commit) catch _ { fail bad_record(found, index) }
  }

  herd
}

fn bad_record(records: [[u8]], index: Size) -> StoreError {
  :bad_log(layout.offset_after(records[..index]))
}

fn append(folder: Path, head: Head, record: [u8]) {
  // The head only moves once the record is on the disk, and success means that it has moved.
  claim before io.save(_, _, _) { io.Appender.add returned _ and io.Appender.sync returned _ }
  claim before io.Appender.add(_, _) { io.Appender.sync never called }
  claim if succeeds { io.save returned _ }

  // Only bytes that were never committed are cut off.
  claim before io.Appender.cut_to(_, size) { size == head.size }

  (frame, next_head) = head.frame(record)
  var log = io.open_appender(log_path(folder))
  log.cut_to(head.size)
  log.add(frame)
  log.sync()
  io.save(head_path(folder), next_head.encode()) catch e { fail StoreError.unconfirmed(e) }
}
