// Searches the log for the records that show a head to be out of date, even if the log has a fault.
// A fault is one byte that was changed, or lost from the end.
part damage/checksums, damage/lemmas

import crc { Crc }
import ./layout {
  Head, bytes_32, bytes_64, checksum_width, frame_overhead, framed, size_width, sized,
}

spec fn differ_only_at(a: [u8], b: [u8], at: Int) -> Bool {
  a.size == b.size and every i in 0..a.size { i == at or a[i] == b[i] }
}

// Whether `found` is `written`, but for at most one byte that was changed, or lost from the end.
pub spec fn is_within_one_fault(found: [u8], written: [u8]) -> Bool {
  (any at: Int { differ_only_at(found, written, at) })
    or (found.size == written.size - 1 and found.is_prefix_of(written))
}

// Whether this record comes just after the head, with at most one fault.
spec fn is_next_whole_or_damaged(head: Head, log: [u8], record: [u8]) -> Bool {
  head.size <= log.size
    and is_within_one_fault(
      log[head.size..min(head.size + frame_overhead + record.size, log.size)],
      framed(head.checksum, record),
    )
}

// Whether the log has a second record after the head, whole but for at most one byte, whose
// checksum continues from the bytes before it.
pub spec fn has_second_after(head: Head, log: [u8]) -> Bool {
  any next: Head, record: List<u8> {
    may_lead_to(head, log, next) and is_next_whole_or_damaged(next, log, record)
  }
}

spec fn may_lead_to(head: Head, log: [u8], next: Head) -> Bool {
  end = next.size - checksum_width
  head.size + size_width <= end
    and next.size <= log.size
    and (log[end..next.size] == bytes_32(next.checksum)
      or next.checksum == crc.crc32c_of(head.checksum, log[head.size..end]))
}

// Whether a second record follows the first that the head doesn't commit, even if one byte of
// either has been damaged. No kill leaves two, since a commit first cuts off whatever is
// unfinished. So a later head was saved, and has been lost.
//
// A power cut can undo that cut, and leave other bytes after one whole record. So those bytes only
// count as a second record if its checksum bears that out.
pub fn is_outdated(head: Head, log: [u8]) -> Bool {
  claim every written: List<u8>, records: List<[u8]> {
    if head.commits(written, records)
        and layout.has_more_than(written, records.size + 1)
        and is_within_one_fault(log, written) {
      result
    }
  }

  claim if result { has_second_after(head, log) }

  // If a later head commits two more records, the damage has spared one of them.
  prove every written: List<u8>, records: List<[u8]>, latest: Head, later: List<[u8]> {
    if head.commits(written, records)
        and latest.commits(written, later)
        and later.size > records.size + 1
        and is_within_one_fault(log, written) {
      are_next_with_one_whole(head, log, later[records.size], later[records.size + 1])
    }
  } by {
    layout.two_are_there(head, latest, written, records, later)
    one_is_spared(head, log, written, later[records.size], later[records.size + 1])
  }

  possible_next(head, log).any(next => next.next_record(log) is not none)
    or (head.next_record(log) is some((_, next)) and finds_whole_or_damaged_record(next, log))
}

// The heads that may have committed the next record, if one of its bytes has been changed.
fn possible_next(head: Head, log: [u8]) -> List<Head> {
  claim every next in result { may_lead_to(head, log, next) }
  claim every record: [u8] {
    if is_next_whole_or_damaged(head, log, record)
        and head.size + frame_overhead + record.size <= log.size {
      result.has(head.after(record))
    }
  }

  var heads = List<Head>()
  sizes = possible_sizes(head, log)
  for index, size in sizes {
    invariant every record: [u8] {
      if is_next_whole_or_damaged(head, log, record)
          and head.size + frame_overhead + record.size <= log.size
          and sizes[..index].has(record.size) {
        heads.has(head.after(record))
      }
    }

    end = head.size + size_width + size
    checksum = log.le32(end) else continue
    heads.push(Head { size: end + checksum_width, checksum })
    if log.le64(head.size) == u64(size) {
      heads.push(Head {
        size: end + checksum_width,
        checksum: crc.crc32c(head.checksum, log[head.size..end]),
      })
    }
  }

  heads
}

// Whether any record comes just after the head, with at most one fault.
fn finds_whole_or_damaged_record(head: Head, log: [u8]) -> Bool {
  claim result == any record: [u8] { is_next_whole_or_damaged(head, log, record) }

  sizes = possible_sizes(head, log)
  for index, size in sizes {
    invariant every record: [u8] {
      if is_next_whole_or_damaged(head, log, record) { not sizes[..index].has(record.size) }
    }

    end = head.size + size_width + size
    (frame, next) = head.frame(log[head.size + size_width..end])
    prove frame == framed(head.checksum, log[head.size + size_width..end])
      and next == head.after(log[head.size + size_width..end])
    if compare_allowing_one_fault(log[head.size..min(end + checksum_width, log.size)], frame) {
      prove is_next_whole_or_damaged(head, log, log[head.size + size_width..end])
      return true
    }

    // If the size and the checksum are both right, the byte is in the record itself.
    if log.le64(head.size) == u64(size)
        and log.le32(end) is some(checksum)
        and one_byte_explains(checksum ^ next.checksum, size) {
      prove every n: Int, flip: u8 {
        if 1 <= n <= size and effect_of(flip, n) == checksum ^ next.checksum {
          any record: [u8] { is_next_whole_or_damaged(head, log, record) }
        }
      } by {
        can_be_mended(head, log, size, checksum, n, flip)
      }

      return true
    }

    prove every record: [u8] {
      if is_next_whole_or_damaged(head, log, record) { record.size != size }
    } by {
      if record.size == size and log[head.size + size_width..end] != record {
        shows_in_checksum(head, log, record)
      }
    }
  }

  false
}

fn compare_allowing_one_fault(found: [u8], written: [u8]) -> Bool {
  claim result == is_within_one_fault(found, written)

  if found.size != written.size {
    return found.size == written.size - 1 and written.starts_with(found)
  }

  for at, byte in found {
    if byte != written[at] { return found[at + 1..] == written[at + 1..] }
  }

  true
}

// The sizes that the next record may have had, if a byte of the log has been changed or lost.
fn possible_sizes(head: Head, log: [u8]) -> List<Size> {
  claim every size in result { head.size + frame_overhead + size <= log.size + 1 }
  claim every record: [u8] {
    if is_next_whole_or_damaged(head, log, record) { result.has(record.size) }
  }

  prove every record: [u8] {
    if is_next_whole_or_damaged(head, log, record) {
      log.le64(head.size) is some(found) and share_seven_bytes(found, u64(record.size))
    }
  } by {
    size_keeps_seven_bytes(head, log, record)
  }

  stated = log.le64(head.size) else return []
  numbers_sharing_seven_bytes(stated)
    .filter_map(number => Size.of(number))
    .filter(size => head.size + frame_overhead + size <= log.size + 1)
}

spec fn flipped(number: u64, place: Int, flip: u8) -> u64 {
  require 0 <= place < 8

  number ^ (u64(flip) <<% (8 * place))
}

spec fn share_seven_bytes(found: u64, written: u64) -> Bool {
  any place in 0..8 {
    any flip: u8 { flipped(found, place, flip) == written }
  }
}

// The number itself, and each that differs from it in one byte.
fn numbers_sharing_seven_bytes(found: u64) -> List<u64> {
  claim every place in 0..8 {
    every flip: u8 { result.has(flipped(found, place, flip)) }
  }

  var numbers: List<u64> = [found]
  for place in 0..8 {
    for bits in 1..256 { numbers.push(found ^ (u64(bits) << (8 * place))) }
  }

  numbers
}
