import sim
import system { FakeDisk }
import ./treatment { Dose, Treatment }

with Fs, Disk, FileInfo, FileControl = FakeDisk.new()

fn dosing(cow: treatment.Cow) -> Change {
  :add([Treatment.new(Dose { cow, medicine: "penicillin", given: Moment.epoch(), hours: 96 })])
}

fn treat(cow: treatment.Cow) { _ = change("farm", "", false, _ => dosing(cow)) }

// Does what an older program's command did, or one that was killed before its seal.
fn commit_unsealed(cow: treatment.Cow) {
  Stored { herd, head, .. } = load("farm")
  commit = Commit { recorded: herd.next_recorded(Clock.now()), change: dosing(cow) }
  _ = append("farm", head, bytes.encode(commit))
}

fn cows() -> List<Text> {
  snapshot("farm").herd.histories.map(history => copy history[0].treatment.dose.cow)
}

fn create_with_two_cows() {
  expect create("farm")
  treat("1")
  treat("2")
}

test "records are kept, and creating the store again doesn't erase them" {
  create_with_two_cows()
  expect not create("farm")
  expect cows() == ["1", "2"]
}

test "a folder without a store isn't an empty store" {
  expect cows() fails StoreError.no_store
  io.make_folders("farm")
  expect cows() fails StoreError.no_store
  expect treat("1") fails StoreError.no_store
}

test "a commit whose head was never saved leaves no trace" {
  create_with_two_cows()
  head = io.read("farm/herd.head")
  commit_unsealed("a cow that was never confirmed")
  io.save("farm/herd.head", head)
  expect cows() == ["1", "2"]

  treat("3")
  expect cows() == ["1", "2", "3"]
  expect not io.read("farm/herd.log").contains("confirmed")
}

test "an unsealed commit counts, and the next change seals it even if it records nothing" {
  create_with_two_cows()
  head = io.read("farm/herd.head")
  commit_unsealed("3")
  expect cows() == ["1", "2", "3"]

  _ = change("farm", "", false, _ => none)
  expect cows() == ["1", "2", "3"]
  io.save("farm/herd.head", head)
  expect cows() fails StoreError.old_head(_)
}

test "damage to the last commit or its seal is reported, and isn't written over" {
  create_with_two_cows()
  var log = io.read("farm/herd.log")
  log[log.size - each(21, 9)] ^= 1
  io.save("farm/herd.log", log)
  expect cows() fails StoreError.bad_log(_)
  expect treat("3") fails StoreError.bad_log(_)
  expect create("farm") fails StoreError.bad_log(_)
  expect io.read("farm/herd.log") == log
}

// Every head that the log has had, from before it had any record.
fn heads_of(log: [u8]) -> List<Head> {
  var heads: List<Head> = [Head {}], end = 0
  while log.le64(end) is some(size) {
    end += 8 + Int(size) + 4
    heads.push(Head { size: end, checksum: log.le32(end - 4) else panic("the log is whole") })
  }

  heads
}

const first_log: [u8] = embed "first_release/herd.log"
const sealed_log: [u8] = embed "sealed_release/herd.log"

test "no damaged byte in a real log gets an answer from a head that lacks a confirmed change" {
  set_time_limit(120s)
  create_with_two_cows()
  log: List<u8> = each(io.read("farm/herd.log"), copy first_log, copy sealed_log)
  heads = heads_of(log)

  // The last but one lacks only a seal, or an older program's last commit.
  for head in heads[..heads.size - 2] {
    expect replay(head, log[..log.size - 1]) fails StoreError.old_head(_)
    for at in 0..log.size {
      for byte in [log[at] ^ 1, log[at] ^ 0x80, log[at] +% 12, 0, 0xff] {
        var damaged = copy log
        damaged[at] = byte
        if at < head.size and byte != log[at] {
          expect replay(head, damaged) fails StoreError.bad_log(_)
        } else {
          expect replay(head, damaged) fails StoreError.old_head(_)
        }
      }
    }
  }
}

test "a lost log is reported" {
  create_with_two_cows()
  io.remove("farm/herd.log")
  expect cows() fails StoreError.bad_log(0)
}

test "a lost or emptied head is reported, and isn't replaced" {
  create_with_two_cows()
  io.save("farm/herd.head", "")
  expect cows() fails StoreError.bad_head
  io.remove("farm/herd.head")
  expect cows() fails StoreError.missing_head
  expect create("farm") fails StoreError.missing_head
}

test "the clock may be exactly a minute behind the last record, and no more" {
  sim.set_max_delay(0ms)  // The disk takes no time, so the clock stands still.
  create_with_two_cows()
  ahead = each(60s, 60s + 1us)
  commit = Commit { recorded: Clock.now() + ahead, change: dosing("3") }
  _ = append("farm", load("farm").head, bytes.encode(commit))
  if ahead == 60s { treat("4") } else { expect treat("4") fails ClockBehind { .. } }
}

test "a full disk refuses a commit, and the store works once there's room" {
  create_with_two_cows()
  Fs.free_bytes = 0
  expect treat("3") fails io.Error { reason: :full, .. }
  expect cows() == ["1", "2"]
  Fs.free_bytes = 1 << 20
  treat("4")
  expect cows() == ["1", "2", "4"]
}

test "a record with a good checksum is still refused if it makes no sense" {
  create_with_two_cows()
  Stored { herd, head, .. } = load("farm")
  (last, treatment) = (herd.last_recorded, herd.histories[0][0].treatment)
  record: List<u8> = each(
    copy "not a commit".bytes,
    bytes.encode(Commit { recorded: last, change: :revise(1, :amended, treatment) }),
    bytes.encode(Commit { recorded: last + 1h, change: :revise(3, :amended, treatment) }),
  )
  _ = append("farm", head, record)
  expect cows() fails StoreError.bad_log(head.size)
}
