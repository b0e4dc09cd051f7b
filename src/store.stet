// Keeps a herd's records in a folder.
//
// A commit adds a record to the log, syncs it, and then replaces the head by a rename. Until that
// rename, readers ignore the record, and the next commit cuts it off. The head is also how damage
// to the last record is told from a write that never finished: a log alone would silently drop
// both.
//
// A commit whose head was replaced by the one before would look just like one that never finished.
// So before anything is confirmed, a seal is committed after it in the same way. Any head from
// before the commit is then followed by two records, which no kill can leave. They're recognized
// even if one of their bytes is damaged.
import bytes
import io
import ./damage
import ./herd { Change, Commit, Herd, is_sound }
import ./layout { Head, head_bytes }

// After `unconfirmed`, the commit may or may not have been made.
pub type StoreError =
  | no_store
  | missing_head
  | bad_head
  | old_head(size: Size)
  | bad_log(offset: Size)
  | unconfirmed(io.Error)

// A change was refused. Either the clock is wrong, or it was when the last record was made.
pub data ClockBehind { now: Moment, last_recorded: Moment }

const max_clock_lag = 60s

// `now` is read under the lock, so no commit from before it is still on its way.
pub data Snapshot { herd: Herd, now: Moment }

// `is_sealed` is false if the last commit has no seal, because its command was stopped just before
// that, or was an older program's.
pub data Stored { herd: Herd, head: Head, is_sealed: Bool }

// A seal is a record with nothing in it. Every other record is a commit.
const seal: [u8] = []

pub proof fn no_commit_is_a_seal(commit: Commit) { claim not bytes.spells(seal, commit) }

spec fn without_seals(records: [[u8]]) -> [[u8]] { records.filter(record => not record.is_empty()) }

spec fn ends_sealed(records: [[u8]]) -> Bool {
  records.size == 0 or records[records.size - 1].is_empty()
}

fn head_path(folder: Path) -> Path { "{folder}/herd.head" }
fn log_path(folder: Path) -> Path { "{folder}/herd.log" }

// Makes an empty store, or returns false if the folder already has one.
pub fn create(folder: Path) -> Bool {
  // It only writes where it found no store, and so never over one that's damaged.
  claim before io.save(path, saved, _) {
    path == head_path(folder) and saved == head_bytes(Head {}) and load failed StoreError.no_store
  }

  claim never uses files except [files.read, io.make_folders, lock, load, io.save]

  io.make_folders(folder)
  _lock = lock(folder, shared: false)
  _ = load(folder) catch StoreError.no_store {
    io.save(head_path(folder), Head {}.encode())
    return true
  }

  false
}

pub fn snapshot(folder: Path) -> Snapshot {
  claim if succeeds {
    any load(place) returned stored { place == folder and identical(result.herd, stored.herd) }
  }

  _lock = lock(folder, shared: true)
  Stored { herd, .. } = load(folder)
  Snapshot { herd, now: Clock.now() }
}

// Commits the change that `plan` returns, if any, and returns the records as they then stand.
pub fn change<E>(
  folder: Path,
  note: Str,
  despite_clock: Bool,
  plan: fn(Herd) -> Change? fails E,
) -> Snapshot {
  // It only adds to a log that it has read and found sound, and what it adds will read back.
  claim load.calls.size <= 1 except [plan]
  claim before append(place, head, record) {
    place == folder and any load(source) returned stored {
      source == folder
        and (if append called { last append returned head } else { head == stored.head })
        and (record == seal
          or (append never called and any commit: Commit {
            bytes.spells(record, commit)
              and commit.note == note
              and is_sound(stored.herd.commits + [commit])
              and any Clock.now() returned now { commit.recorded == stored.herd.next_recorded(now) }
          }))
    }
  }

  // Unless it's forced, no commit is stamped further ahead of the clock than just after a minute.
  claim before append(_, _, record) {
    despite_clock or record == seal or any commit: Commit {
      bytes.spells(record, commit)
        and any Clock.now() returned now { now <= commit.recorded <= now + 60s + 1us }
    }
  }

  // The clock only stops a change that isn't forced, when it's over a minute behind.
  claim if fails ClockBehind { .. } {
    not despite_clock and append never called and any load(_) returned stored {
      any Clock.now() returned now { stored.herd.last_recorded - now > 60s }
    }
  }

  // The records that it returns are those that it read, and the one commit that it saved, if any.
  claim if succeeds {
    any load(_) returned stored {
      (identical(result.herd, stored.herd)
          and every append(_, _, record) returned _ { record == seal })
        or any append(_, _, record) returned _ {
          result.herd.commits.last() is some(commit)
            and bytes.spells(record, commit)
            and result.herd.commits == stored.herd.commits + [commit]
        }
    }
  }

  // It only succeeds once the log ends with a seal.
  claim if succeeds {
    (last append(_, _, record) returned _ and record == seal)
      or (append never called and last load returned Stored { is_sealed: true, .. })
  }

  _lock = lock(folder, shared: false)
  var Stored { herd, head, is_sealed } = load(folder)
  now = Clock.now()
  if plan(herd) is some(planned) {
    if herd.last_recorded - now > max_clock_lag and not despite_clock {
      fail ClockBehind { now, last_recorded: herd.last_recorded }
    }

    commit = Commit { recorded: herd.next_recorded(now), note, change: planned }
    herd.apply(commit) catch _ {
      panic("a planned change fits the herd that it was planned for")
    }

    head = append(folder, head, bytes.encode(commit))
    is_sealed = false
  }

  // This is needed even with no new commit, since saying that the store has a change confirms it.
  if not is_sealed {
    _ = append(folder, head, seal) catch io.Error(e) { fail StoreError.unconfirmed(e) }
  }

  Snapshot { herd, now }
}

fn lock(folder: Path, shared: Bool) -> io.Lock {
  io.lock("{folder}/", shared: shared) catch io.Error { reason: :missing, .. } {
    fail StoreError.no_store
  }
}

fn load(folder: Path) -> Stored {
  claim never uses files except [files.read, io.sync_parent]

  // A store that still has either file isn't taken for a folder that `create` may fill.
  claim if fails StoreError.no_store {
    io.read failed io.Error { reason: :missing, .. }
      and not io.read returned _
      and any io.exists(path) returned false { path == log_path(folder) }
  }

  // There's no answer without a sound head, and all of the log that it commits.
  claim if succeeds {
    any io.read(path, _) returned saved {
      path == head_path(folder) and saved == head_bytes(result.head)
    }
  }

  claim if succeeds {
    is_read_from(result, []) or any io.read(path, _) returned log {
      path == log_path(folder) and is_read_from(result, log)
    }
  }

  saved = io.read(head_path(folder)) catch io.Error { reason: :missing, .. } {
    fail if io.exists(log_path(folder)) { StoreError.missing_head } else { StoreError.no_store }
  }

  head = Head.decode(saved) else fail StoreError.bad_head

  // A writer may have been killed just after its rename. Nothing should be answered from that
  // commit while a power cut could still take it back.
  io.sync_parent(head_path(folder))

  // A new store has no log yet. If one has been lost, the head's records won't be found.
  log = io.read(log_path(folder)) catch io.Error { reason: :missing, .. } { List<u8>() }
  replay(head, log)
}

// Whether the committed part of the log is just these records, which are seals and these commits.
spec fn is_stored(head: Head, log: [u8], records: [[u8]], commits: [Commit]) -> Bool {
  head.commits(log, records)
    and without_seals(records).size == commits.size
    and (every i, record in without_seals(records) { bytes.spells(record, commits[i]) })
    and is_sound(commits)
}

// Whether the herd's commits are just those in these records.
spec fn has_just(herd: Herd, records: [[u8]]) -> Bool {
  without_seals(records).size == herd.commits.size and every i, record in without_seals(records) {
    bytes.try_decode<Commit>(record) == herd.commits[i]
  }
}

spec fn is_read_from(stored: Stored, log: [u8]) -> Bool {
  any records: List<[u8]> {
    stored.head.commits(log, records)
      and has_just(stored.herd, records)
      and stored.is_sealed == ends_sealed(records)
  }
}

fn replay(head: Head, log: [u8]) -> Stored {
  // The log reads back as what was committed, whatever an unfinished commit left after it.
  claim every records: List<[u8]>, commits: List<Commit> {
    if is_stored(head, log, records, commits) and not damage.has_second_after(head, log) {
      succeeds and result.herd.commits == commits
    }
  }

  // It never answers from a part of the log, or from one whose checksums are wrong.
  claim if succeeds { result.head == head and is_read_from(result, log) }

  // Whichever head was really the last one saved, the answer lacks none of its commits that was
  // sealed. It may lack an unsealed one at the end, since a kill can leave that behind too.
  claim every latest: Head, records: List<[u8]> {
    if succeeds and latest.commits(log, records) {
      without_seals(records).size
        <= result.herd.commits.size + if ends_sealed(records) { 0 } else { 1 }
    }
  }

  // A confirmed commit is two records, with its seal. A head that lacks it is refused, even if any
  // one byte of the log has been damaged too.
  claim every written: List<u8>, records: List<[u8]> {
    if head.commits(written, records)
        and layout.has_more_than(written, records.size + 1)
        and damage.is_within_one_fault(log, written) {
      fails
    }
  }

  found = head.records(log) catch e { fail StoreError.bad_log(e.offset) }
  if damage.is_outdated(head, log) { fail StoreError.old_head(head.size) }

  // The latest head's records are among those that were found, apart from at most the last.
  prove every latest: Head, records: List<[u8]> {
    if latest.commits(log, records) {
      without_seals(records).size
        <= without_seals(found).size + if ends_sealed(records) { 0 } else { 1 }
    }
  } by {
    if records.size <= found.size {
      layout.heads_agree(latest, head, log, records, found)
      first_commits(found, records.size)
    } else {
      layout.heads_agree(head, latest, log, found, records)
      prove records.size == found.size + 1
      first_commits(records, found.size)
    }
  }

  var herd = Herd.new()
  for index, record in found {
    invariant has_just(herd, found[..index])
    invariant every records: List<[u8]>, commits: List<Commit> {
      if is_stored(head, log, records, commits) {
        found == records and herd.commits.is_prefix_of(commits)
      }
    }

    proof first_commits(found, index)
    proof first_commits(found, index + 1)
    if record == seal { continue }
    commit = bytes.try_decode<Commit>(record) else fail bad_record(found, index)
    herd.apply(commit) catch _ { fail bad_record(found, index) }
  }

  Stored { herd, head, is_sealed: found.is_empty() or found.last() == seal }
}

// The commits in the first few records are the first commits, and the next record adds at most one.
proof fn first_commits(records: [[u8]], count: Int) {
  require 0 <= count <= records.size
  claim without_seals(records[..count]).is_prefix_of(without_seals(records))
  claim if records.get(count) is some(next) {
    without_seals(records[..count + 1])
      == without_seals(records[..count]) + if next.is_empty() { [] } else { [next] }
  }
}

fn bad_record(records: [[u8]], index: Size) -> StoreError {
  :bad_log(layout.offset_after(records[..index]))
}

// Commits one record, and returns the new head.
fn append(folder: Path, head: Head, record: [u8]) -> Head {
  // The head only moves once the record is on the disk, and success means that it has moved.
  claim before io.save(_, _, _) { io.Appender.add returned _ and io.Appender.sync returned _ }
  claim before io.Appender.add(_, _) { io.Appender.sync never called }
  claim if succeeds {
    any io.save(_, saved, _) returned _ { saved == head_bytes(result) }
  }

  // Only bytes that the head doesn't count are cut off.
  claim before io.Appender.cut_to(_, size) { size == head.size }
  claim before io.Appender.add(log, _) {
    log.size == head.size and log.file.name == log_path(folder).display()
  }

  // Whatever was stored before, the new head commits that and then this record.
  claim before io.save(path, saved, durable) {
    path == head_path(folder) and durable and any io.Appender.add(_, frame) returned _ {
      any next: Head {
        saved == head_bytes(next) and every log: List<u8>, records: List<[u8]> {
          if head.commits(log, records) {
            next.commits(log[..head.size] + frame, records + [record])
          }
        }
      }
    }
  }

  claim io.Appender.add.calls.size <= 1
  claim before io.Appender.cut_to(_, _) { io.Appender.add never called }
  claim never uses files except [
    io.open_appender,
    io.Appender.cut_to,
    io.Appender.add,
    io.Appender.sync,
    io.save,
  ]

  (frame, next_head) = head.frame(record)
  var log = io.open_appender(log_path(folder))
  log.cut_to(head.size)
  log.add(frame)
  log.sync()
  io.save(head_path(folder), next_head.encode()) catch e { fail StoreError.unconfirmed(e) }
  next_head
}
