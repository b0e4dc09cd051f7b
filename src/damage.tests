import ./layout { sample_log, write_log }

test "a head is outdated once two whole records follow it" (first: List<u8>, second: List<u8>) {
  (log, head) = sample_log()
  (frame, next) = head.frame(first)
  longer = log + frame + next.frame(second).0
  expect is_outdated(head, longer) and is_outdated(Head {}, longer)
  for end in log.size..longer.size - 1 { expect not is_outdated(head, longer[..end]) }
  expect is_outdated(head, longer[..longer.size - 1])

  // A power cut can leave one unfinished commit's bytes after another's.
  expect not is_outdated(head, log + frame + head.frame(second).0)
}

type Few = List<List<u8>> where it.size <= 2

// Older programs wrote no seals, so either of the two may be empty or not.
test "a head that two records follow is outdated, whichever byte is damaged" (
  before: Few,
  first: List<u8>,
  second: List<u8>,
  after: Few,
  unfinished: List<u8>,
  flip: u8,
) {
  head = write_log(before).1
  log = write_log(before + [first, second] + after).0 + unfinished
  expect is_outdated(head, log[..log.size - 1])
  for at in 0..log.size {
    var damaged = copy log
    damaged[at] ^= flip
    expect is_outdated(head, damaged)
  }
}

// One try at adding a record. Its write may be cut short, and a power cut may then lose any of its
// blocks, and undo the cut that came before it. The blocks are small, so that many are torn.
data Attempt { record: List<u8>, missing: u8, blocks: List<Block>, is_cut_undone: Bool }
type Block = saved | zeroed | as_before

test "nothing that unfinished commits leave makes a head outdated" (attempts: List<Attempt>) {
  (log, head) = sample_log()
  var tail = List<u8>()
  for Attempt { record, missing, blocks, is_cut_undone } in attempts {
    frame = head.frame(record).0
    var left = copy frame[..max(frame.size - Int(missing), 0)]
    if is_cut_undone and tail.size > left.size { left.extend(tail[left.size..]) }
    for at in 0..min(left.size, 5 * blocks.size) {
      match blocks[at / 5] {
        :saved => {}
        :zeroed => left[at] = 0
        :as_before => left[at] = tail.get(at) else 0
      }
    }

    tail = left
    expect not is_outdated(head, log + tail)
  }
}

test "a whole record isn't taken for two when what follows only looks like a size" {
  (log, head) = sample_log()
  tail: List<u8> = head.frame("three").0 + [u8(each(0, 1, 40))] + List.filled(each(0..60), u8(0))
  expect not is_outdated(head, log + tail)
}
