// Keeps a herd's records in a folder.
//
// A commit adds a record to the log, syncs it, and then replaces the head by a rename. Until that
// rename, readers ignore the record, and the next commit cuts it off. The head is also how damage
// to the last record is told from a write that never finished: a log alone would silently drop
// both.
import bytes
import io
import ./herd { Change, Commit, Herd, is_sound }
import ./layout { Head, head_bytes }

// After `unconfirmed`, the commit may or may not have been made.
pub type StoreError =
  | no_store
  | missing_head
  | bad_head
  | old_head(size: Size)
  | bad_log(offset: Size)
  | unconfirmed(io.Error)

// `now` is read under the lock, so no commit from before it is still on its way.
pub data Snapshot { herd: Herd, now: Moment }

fn head_path(folder: Path) -> Path { "{folder}/herd.head" }
fn log_path(folder: Path) -> Path { "{folder}/herd.log" }

// Makes an empty store, or returns false if the folder already has one.
pub fn create(folder: Path) -> Bool {
  // It only writes where it found no store, and so never over one that's damaged.
  claim before io.save(path, saved, _) {
    path == head_path(folder) and saved == head_bytes(Head {}) and load failed StoreError.no_store
  }

  claim never uses files except [files.read, io.make_folders, lock, load, io.save]

  io.make_folders(folder)
  _lock = lock(folder, shared: false)
  _ = load(folder) catch StoreError.no_store {
    io.save(head_path(folder), Head {}.encode())
    return true
  }

  false
}

pub fn snapshot(folder: Path) -> Snapshot {
  claim if succeeds {
    any load(place) returned (herd, _) { place == folder and identical(result.herd, herd) }
  }

  _lock = lock(folder, shared: true)
  (herd, _) = load(folder)
  Snapshot { herd, now: Clock.now() }
}

// Commits the change that `plan` returns, if any, and returns the records as they then stand.
pub fn change<E>(folder: Path, note: Str, plan: fn(Herd) -> Change? fails E) -> Snapshot {
  // It only adds to a log that it has read and found sound, and what it adds will read back.
  claim load.calls.size <= 1 and append.calls.size <= 1 except [plan]
  claim before append(place, head, record) {
    place == folder and any load(source) returned (herd, loaded) {
      source == folder and head == loaded and any commit: Commit {
        bytes.spells(record, commit)
          and commit.note == note
          and is_sound(herd.commits + [commit])
          and any Clock.now() returned now { commit.recorded == herd.next_recorded(now) }
      }
    }
  }

  // The records that it returns are those that it read, and the one commit that it saved, if any.
  claim if succeeds {
    any load(_) returned (herd, _) {
      (append never called and identical(result.herd, herd))
        or any append(_, _, record) returned _ {
          result.herd.commits.last() is some(commit)
            and bytes.spells(record, commit)
            and result.herd.commits == herd.commits + [commit]
        }
    }
  }

  _lock = lock(folder, shared: false)
  var (herd, head) = load(folder)
  now = Clock.now()
  if plan(herd) is some(planned) {
    commit = Commit { recorded: herd.next_recorded(now), note, change: planned }
    herd.apply(commit) catch _ {
      panic("a planned change fits the herd that it was planned for")
    }

    append(folder, head, bytes.encode(commit))
  }

  Snapshot { herd, now }
}

fn lock(folder: Path, shared: Bool) -> io.Lock {
  io.lock("{folder}/", shared: shared) catch io.Error { reason: :missing, .. } {
    fail StoreError.no_store
  }
}

fn load(folder: Path) -> (Herd, Head) {
  claim never uses files except [files.read, io.sync_parent]

  // A store that still has either file isn't taken for a folder that `create` may fill.
  claim if fails StoreError.no_store {
    io.read failed io.Error { reason: :missing, .. }
      and not io.read returned _
      and any io.exists(path) returned false { path == log_path(folder) }
  }

  // There's no answer without a sound head, and all of the log that it commits.
  claim if succeeds {
    any io.read(path, _) returned saved {
      path == head_path(folder) and saved == head_bytes(result.1)
    }
  }

  claim if succeeds {
    is_read_from(result.0, result.1, []) or any io.read(path, _) returned log {
      path == log_path(folder) and is_read_from(result.0, result.1, log)
    }
  }

  saved = io.read(head_path(folder)) catch io.Error { reason: :missing, .. } {
    fail if io.exists(log_path(folder)) { StoreError.missing_head } else { StoreError.no_store }
  }

  head = Head.decode(saved) else fail StoreError.bad_head

  // A writer may have been killed just after its rename. Nothing should be answered from that
  // commit while a power cut could still take it back.
  io.sync_parent(head_path(folder))

  // A new store has no log yet. If one has been lost, the head's records won't be found.
  log = io.read(log_path(folder)) catch io.Error { reason: :missing, .. } { List<u8>() }
  (replay(head, log), head)
}

// Whether the committed part of the log is just these records, and they spell these commits.
spec fn is_stored(head: Head, log: [u8], records: [[u8]], commits: [Commit]) -> Bool {
  head.commits(log, records)
    and records.size == commits.size
    and (every i, record in records { bytes.spells(record, commits[i]) })
    and is_sound(commits)
}

// Whether each committed record of the log is one of the herd's commits, and it has no others.
spec fn is_read_from(herd: Herd, head: Head, log: [u8]) -> Bool {
  any records: List<[u8]> {
    head.commits(log, records)
      and records.size == herd.commits.size
      and every i, record in records { bytes.try_decode<Commit>(record) == herd.commits[i] }
  }
}

fn replay(head: Head, log: [u8]) -> Herd {
  // The log reads back as what was committed, whatever an unfinished commit left after it.
  claim every records: List<[u8]>, commits: List<Commit> {
    if is_stored(head, log, records, commits) and not layout.has_more_than(log, records.size + 1) {
      succeeds and result.commits == commits
    }
  }

  // It never answers from a part of the log, or from one whose checksums are wrong.
  claim if succeeds { is_read_from(result, head, log) }

  // Whichever head was really the last one saved, the answer lacks at most one of its records. A
  // kill can leave that one behind too, so the two can't be told apart.
  claim every latest: Head, records: List<[u8]> {
    if succeeds and latest.commits(log, records) { records.size <= result.commits.size + 1 }
  }

  found = head.records(log) catch e { fail StoreError.bad_log(e.offset) }
  if head.is_outdated(log) { fail StoreError.old_head(head.size) }

  var herd = Herd.new()
  for index, record in found {
    invariant herd.commits.size == index
      and every i in 0..index { bytes.try_decode<Commit>(found[i]) == herd.commits[i] }
    invariant every records: List<[u8]>, commits: List<Commit> {
      if is_stored(head, log, records, commits) {
        found == records and herd.commits == commits[..index]
      }
    }

    commit = bytes.try_decode<Commit>(record) else fail bad_record(found, index)
    herd.apply(commit) catch _ { fail bad_record(found, index) }
  }

  herd
}

fn bad_record(records: [[u8]], index: Size) -> StoreError {
  :bad_log(layout.offset_after(records[..index]))
}

fn append(folder: Path, head: Head, record: [u8]) {
  // The head only moves once the record is on the disk, and success means that it has moved.
  claim before io.save(_, _, _) { io.Appender.add returned _ and io.Appender.sync returned _ }
  claim before io.Appender.add(_, _) { io.Appender.sync never called }
  claim if succeeds { io.save returned _ }

  // Only bytes that the head doesn't count are cut off.
  claim before io.Appender.cut_to(_, size) { size == head.size }
  claim before io.Appender.add(log, _) {
    log.size == head.size and log.file.name == log_path(folder).display()
  }

  // Whatever was stored before, the new head commits that and then this record.
  claim before io.save(path, saved, durable) {
    path == head_path(folder) and durable and any io.Appender.add(_, frame) returned _ {
      any next: Head {
        saved == head_bytes(next) and every log: List<u8>, records: List<[u8]> {
          if head.commits(log, records) {
            next.commits(log[..head.size] + frame, records + [record])
          }
        }
      }
    }
  }

  claim io.Appender.add.calls.size <= 1
  claim before io.Appender.cut_to(_, _) { io.Appender.add never called }
  claim never uses files except [
    io.open_appender,
    io.Appender.cut_to,
    io.Appender.add,
    io.Appender.sync,
    io.save,
  ]

  (frame, next_head) = head.frame(record)
  var log = io.open_appender(log_path(folder))
  log.cut_to(head.size)
  log.add(frame)
  log.sync()
  io.save(head_path(folder), next_head.encode()) catch e { fail StoreError.unconfirmed(e) }
}
