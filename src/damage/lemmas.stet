// Why the search finds every record that has at most one fault, and nothing else.
part of damage

spec fn are_next_with_one_whole(head: Head, log: [u8], first: [u8], second: [u8]) -> Bool {
  head.size + frame_overhead + first.size <= log.size
    and ((is_next_whole_or_damaged(head, log, first) and head.after(first).is_before(log, second))
      or (head.is_before(log, first) and is_next_whole_or_damaged(head.after(first), log, second)))
}

// One damaged byte can't be in both of two records.
proof fn one_is_spared(head: Head, log: [u8], written: [u8], first: [u8], second: [u8]) {
  require written.size <= 1 << 56
  require head.are_next_both_whole(written, first, second), is_within_one_fault(log, written)
  claim are_next_with_one_whole(head, log, first, second)
}

// A damaged record's size is wrong in at most one byte.
proof fn size_keeps_seven_bytes(head: Head, log: [u8], record: [u8]) {
  require log.size <= 1 << 56, is_next_whole_or_damaged(head, log, record)
  claim log.le64(head.size) is some(found) and share_seven_bytes(found, u64(record.size))

  found = log[head.size..min(head.size + frame_overhead + record.size, log.size)]
  written = framed(head.checksum, record)
  stated = log.le64(head.size) else return
  prove found[..size_width] == bytes_64(stated)
    and written[..size_width] == bytes_64(u64(record.size))
  if found.size == written.size {
    prove every at: Int {
      if differ_only_at(found, written, at) { share_seven_bytes(stated, u64(record.size)) }
    } by {
      one_byte_apart(stated, u64(record.size), at.clamp(0, 7))
    }
  } else {
    one_byte_apart(stated, u64(record.size), 0)
  }
}

proof fn one_byte_apart(a: u64, b: u64, place: Int) {
  require 0 <= place < 8, differ_only_at(bytes_64(a), bytes_64(b), place)
  claim share_seven_bytes(a, b)

  prove flipped(a, place, bytes_64(a)[place] ^ bytes_64(b)[place]) == b by { cases place }
}

// If the damage is in the record itself, one byte explains the difference in its checksum.
proof fn shows_in_checksum(head: Head, log: [u8], record: [u8]) {
  require log.size <= 1 << 56, is_next_whole_or_damaged(head, log, record)

  spec contents = log[head.size + size_width..head.size + size_width + record.size]

  require contents != record

  claim any n: Int, flip: u8 {
    1 <= n <= record.size
      and effect_of(flip, n)
        == crc.crc32c_of(head.checksum, sized(record))
          ^ crc.crc32c_of(head.checksum, sized(contents))
  }

  found = log[head.size..min(head.size + frame_overhead + record.size, log.size)]
  written = framed(head.checksum, record)
  prove every at: Int {
    if differ_only_at(found, written, at) {
      size_width <= at < size_width + record.size
        and effect_of(sized(record)[at] ^ sized(contents)[at], size_width + record.size - at)
          == crc.crc32c_of(head.checksum, sized(record))
            ^ crc.crc32c_of(head.checksum, sized(contents))
    }
  } by {
    changes_checksum(head.checksum, sized(record), sized(contents), at)
  }
}

// And if one byte explains it, changing that byte gives a record with the checksum that was stored.
proof fn can_be_mended(head: Head, log: [u8], size: Size, checksum: u32, n: Int, flip: u8) {
  require log.le64(head.size) == u64(size), log.le32(head.size + size_width + size) == checksum

  spec contents = log[head.size + size_width..head.size + size_width + size]

  require 1 <= n <= size
  require effect_of(flip, n) == checksum ^ crc.crc32c_of(head.checksum, sized(contents))

  claim is_next_whole_or_damaged(
    head,
    log,
    contents.with_item_at(size - n, contents[size - n] ^ flip),
  )

  record = contents.with_item_at(size - n, contents[size - n] ^ flip)
  at = size_width + size - n
  changes_checksum(head.checksum, sized(record), sized(contents), at)
  prove sized(record)[at] ^ sized(contents)[at] == flip
  prove crc.crc32c_of(head.checksum, sized(record)) == checksum
  prove log[head.size..head.size + frame_overhead + size] == sized(contents) + bytes_32(checksum)
  prove differ_only_at(sized(contents) + bytes_32(checksum), framed(head.checksum, record), at)
}
