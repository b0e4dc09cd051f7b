pub fn write_log(records: [List<u8>]) -> (List<u8>, Head) {
  var log = List<u8>(), head = Head {}
  for record in records {
    (frame, next) = head.frame(record)
    log.extend(frame)
    head = next
  }

  (log, head)
}

fn read_back(log: [u8], head: Head) -> List<List<u8>> {
  head.records(log).map(record => copy record)
}

pub fn sample_log() -> (List<u8>, Head) { write_log([copy "one".bytes, copy "two".bytes]) }

test "records read back, whatever follows them" (records: List<List<u8>>, unfinished: List<u8>) {
  (log, head) = write_log(records)
  expect Head.decode(head.encode()) == head
  expect read_back(log + unfinished, head) == records
}

test "a whole record that the head doesn't count is ignored" {
  (log, head) = sample_log()
  expect read_back(log + head.frame("three").0, head).size == 2
}

test "any flipped bit or lost end in the log is found" {
  (log, head) = sample_log()
  at = each(0..30)
  expect log.size == 30
  var flipped = copy log
  flipped[at] ^= u8(1) << each(0..8)
  expect read_back(flipped, head) fails BadRecord { .. }
  expect read_back(log[..at], head) fails BadRecord { .. }
}

test "any flipped bit or lost end in the head is found" {
  saved = sample_log().1.encode()
  at = each(0..29)
  expect saved.size == 29
  var flipped = copy saved
  flipped[at] ^= u8(1) << each(0..8)
  expect Head.decode(flipped) is none and Head.decode(saved[..at]) is none
}

test "swapped records, and another store's log, are found" {
  (log, head) = sample_log()
  expect read_back(log[15..] + log[..15], head) fails BadRecord { offset: 0 }
  other = write_log([copy "uno".bytes, copy "two".bytes]).0
  expect read_back(other, head) fails BadRecord { .. }
}

test "a record that the reader rejects can be reported by its offset" {
  (log, head) = sample_log()
  expect offset_after(head.records(log)[..1]) == 15
}

// The first program wrote these, and farms have stores like them. Never write them afresh.
const first_log: [u8] = embed "first_release/herd.log"
const first_head: [u8] = embed "first_release/herd.head"

test "records are framed byte for byte as the first program framed them" {
  head = Head { size: 717, checksum: 0xf0d3_24a6 }
  expect Head.decode(first_head) == head and head.encode() == first_head

  records = read_back(first_log, head)
  expect records.map(record => record.size) == [214, 54, 105, 124, 91, 57]
  expect write_log(records) == (copy first_log, head)
}
