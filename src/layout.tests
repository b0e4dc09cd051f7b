fn written(records: [List<u8>]) -> (List<u8>, Head) {
  var log = List<u8>(), head = Head {}
  for record in records {
    (frame, next) = head.frame(record)
    log.extend(frame)
    head = next
  }

  (log, head)
}

fn read_back(log: [u8], head: Head) -> List<List<u8>> {
  head.records(log).map(record => copy record)
}

fn sample() -> (List<u8>, Head) { written([copy "one".bytes, copy "two".bytes]) }

test "records read back, whatever follows them" (records: List<List<u8>>, unfinished: List<u8>) {
  (log, head) = written(records)
  expect Head.decode(head.encode()) == head
  expect read_back(log + unfinished, head) == records
}

test "a whole record that the head doesn't count is ignored" {
  (log, head) = sample()
  expect read_back(log + head.frame("three").0, head).size == 2
}

test "a head is outdated once two whole records follow it" (first: List<u8>, second: List<u8>) {
  (log, head) = sample()
  (frame, next) = head.frame(first)
  longer = log + frame + next.frame(second).0
  expect head.is_outdated(longer) and Head {}.is_outdated(longer)
  for end in log.size..longer.size - 1 { expect not head.is_outdated(longer[..end]) }
  expect head.is_outdated(longer[..longer.size - 1])

  // A power cut can leave one unfinished commit's bytes after another's.
  expect not head.is_outdated(log + frame + head.frame(second).0)
}

type Few = List<List<u8>> where it.size <= 2

// Earlier releases wrote no seals, so either of the two may be empty or not.
test "a head that two records follow is outdated, whichever byte is damaged" (
  before: Few,
  first: List<u8>,
  second: List<u8>,
  after: Few,
  unfinished: List<u8>,
  flip: u8,
) {
  head = written(before).1
  log = written(before + [first, second] + after).0 + unfinished
  expect head.is_outdated(log[..log.size - 1])
  for at in 0..log.size {
    var damaged = copy log
    damaged[at] ^= flip
    expect head.is_outdated(damaged)
  }
}

// One try at adding a record. Its write may be cut short, and a power cut may then lose any of its
// blocks, and undo the cut that came before it. The blocks are small, so that many are torn.
data Attempt { record: List<u8>, missing: u8, blocks: List<Block>, is_cut_undone: Bool }
type Block = saved | zeroed | as_before

test "nothing that unfinished commits leave makes a head outdated" (attempts: List<Attempt>) {
  (log, head) = sample()
  var tail = List<u8>()
  for Attempt { record, missing, blocks, is_cut_undone } in attempts {
    frame = head.frame(record).0
    var left = copy frame[..max(frame.size - Int(missing), 0)]
    if is_cut_undone and tail.size > left.size { left.extend(tail[left.size..]) }
    for at in 0..min(left.size, 5 * blocks.size) {
      match blocks[at / 5] {
        :saved => {}
        :zeroed => left[at] = 0
        :as_before => left[at] = tail.get(at) else 0
      }
    }

    tail = left
    expect not head.is_outdated(log + tail)
  }
}

test "a whole record isn't taken for two when what follows only looks like a size" {
  (log, head) = sample()
  tail: List<u8> = head.frame("three").0 + [u8(each(0, 1, 40))] + List.filled(each(0..60), u8(0))
  expect not head.is_outdated(log + tail)
}

test "any flipped bit or lost end in the log is found" {
  (log, head) = sample()
  at = each(0..30)
  expect log.size == 30
  var flipped = copy log
  flipped[at] ^= u8(1) << each(0..8)
  expect read_back(flipped, head) fails BadRecord { .. }
  expect read_back(log[..at], head) fails BadRecord { .. }
}

test "any flipped bit or lost end in the head is found" {
  saved = sample().1.encode()
  at = each(0..29)
  expect saved.size == 29
  var flipped = copy saved
  flipped[at] ^= u8(1) << each(0..8)
  expect Head.decode(flipped) is none and Head.decode(saved[..at]) is none
}

test "swapped records, and another store's log, are found" {
  (log, head) = sample()
  expect read_back(log[15..] + log[..15], head) fails BadRecord { offset: 0 }
  other = written([copy "uno".bytes, copy "two".bytes]).0
  expect read_back(other, head) fails BadRecord { .. }
}

test "a record that the reader rejects can be reported by its offset" {
  (log, head) = sample()
  expect offset_after(head.records(log)[..1]) == 15
}

// The first release wrote these, and farms have stores like them. Never write them afresh.
const first_log: [u8] = embed "first_release/herd.log"
const first_head: [u8] = embed "first_release/herd.head"

test "records are framed byte for byte as the first release framed them" {
  head = Head { size: 717, checksum: 0xf0d3_24a6 }
  expect Head.decode(first_head) == head and head.encode() == first_head

  records = read_back(first_log, head)
  expect records.map(record => record.size) == [214, 54, 105, 124, 91, 57]
  expect written(records) == (copy first_log, head)
}
