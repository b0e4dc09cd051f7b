// The bytes of a store's two files. Numbers are little-endian, and checksums are CRC-32C.
//
//   herd.log   for each record: its size (8 bytes), the record, a checksum (4)
//   herd.head  the signature, the log's committed size (8), its last checksum (4), a checksum (4)
//
// A checksum in the log continues from the one before it, so records can't be dropped, swapped or
// taken from another store without it showing. A record is a commit, or is empty (see store.stet).
import crc
import ./damage

const signature: Str = "herd store 1\n"

// In the log, a record's frame is its size, the record and a checksum.
const size_width = 8
const checksum_width = 4
const frame_overhead = size_width + checksum_width

// Where the committed part of the log ends.
pub data Head { size: Size = 0, checksum: u32 = 0 }

spec fn bytes_32(n: u32) -> [u8] {
  [u8.wrap(n), u8.wrap(n >> 8), u8.wrap(n >> 16), u8.wrap(n >> 24)]
}

spec fn bytes_64(n: u64) -> [u8] {
  [
    u8.wrap(n),
    u8.wrap(n >> 8),
    u8.wrap(n >> 16),
    u8.wrap(n >> 24),
    u8.wrap(n >> 32),
    u8.wrap(n >> 40),
    u8.wrap(n >> 48),
    u8.wrap(n >> 56),
  ]
}

pub spec fn head_bytes(head: Head) -> [u8] {
  fields = signature.bytes + bytes_64(u64(head.size)) + bytes_32(head.checksum)
  fields + bytes_32(crc.crc32c_of(0, fields))
}

spec fn sized(record: [u8]) -> [u8] { bytes_64(u64.wrap(record.size)) + record }

spec fn framed(checksum: u32, record: [u8]) -> [u8] {
  sized(record) + bytes_32(crc.crc32c_of(checksum, sized(record)))
}

spec fn checksum_of(records: [[u8]]) -> u32 {
  last = records.last() else return 0
  crc.crc32c_of(checksum_of(records[..records.size - 1]), sized(last))
}

spec fn log_of(records: [[u8]]) -> [u8] {
  claim result.size >= records.size  // So a real log's records fit in a List.

  last = records.last() else return []
  earlier = records[..records.size - 1]
  log_of(earlier) + framed(checksum_of(earlier), last)
}

// Whether the log starts with just these records, and the head marks their end.
pub spec fn Head.commits(self, log: [u8], records: [[u8]]) -> Bool {
  @size <= log.size and log[..@size] == log_of(records) and @checksum == checksum_of(records)
}

pub fn Head.encode(self) -> List<u8> {
  claim result == head_bytes(self)

  var out = copy signature.bytes
  out.put_le64(u64(@size))
  out.put_le32(@checksum)
  out.put_le32(crc.crc32c(0, out))
  out
}

pub fn Head.decode(saved: [u8]) -> Head? {
  // It reads back every head, and accepts nothing else.
  claim every head: Head { (result == head) == (saved == head_bytes(head)) }

  fields = try saved.strip_prefix(signature)
  head = Head { size: try Size.of(try fields.le64(0)), checksum: try fields.le32(size_width) }
  if head.encode() == saved { head } else { none }
}

// Returns the bytes to add to the log for one more record, and the head that commits them.
pub fn Head.frame(self, record: [u8]) -> (List<u8>, Head) {
  claim every log: List<u8>, records: List<[u8]> {
    if @commits(log, records) {
      result.1.commits(log[..@size] + result.0, records + [record])
    }
  }

  var frame = List<u8>()
  frame.put_le64(u64(record.size))
  frame.extend(record)
  checksum = crc.crc32c(@checksum, frame)
  frame.put_le32(checksum)
  head = Head { size: @size + frame.size, checksum }
  (frame, head)
}

// The log is sound before this offset.
pub data BadRecord { offset: Size }

// Returns the committed records in order, and ignores whatever follows them.
pub fn Head.records(self, log: [u8]) -> List<[u8]> {
  // What was committed reads back, and any other log is refused.
  claim every records: List<[u8]> {
    if @commits(log, records) { succeeds and result == records }
  }

  claim if succeeds { @commits(log, result) }

  committed = log.first_items(@size)
  var reached = Head {}, found = List<[u8]>()
  while reached != self {
    invariant reached.commits(committed, found)
    invariant every records: List<[u8]> {
      if @commits(log, records) {
        found.size <= records.size and found == records[..found.size]
      }
    }

    prove every records: List<[u8]> {
      if @commits(log, records) {
        found.size < records.size and reached.is_before(committed, records[found.size])
      }
    } by {
      next_is_there(self, reached, committed, records, found.size)
    }

    (record, next) = reached.next_record(committed) else fail BadRecord { offset: reached.size }
    found.push(record)
    reached = next
  }

  prove every records: List<[u8]> {
    if @commits(log, records) { found.size == records.size }
  } by {
    if found.size < records.size { starts_log(records, found.size + 1) }
  }

  found
}

// Whether the log starts with more than this many whole records, committed or not.
pub spec fn has_more_than(log: [u8], count: Int) -> Bool {
  any head: Head, records: List<[u8]> { head.commits(log, records) and records.size > count }
}

// Whether the log has a second record after the head, whole but for at most one byte, whose
// checksum continues from the bytes before it.
pub spec fn Head.has_second_after(self, log: [u8]) -> Bool {
  any next: Head, record: List<u8> {
    @may_lead_to(log, next) and next.is_next_whole_or_damaged(log, record)
  }
}

spec fn Head.may_lead_to(self, log: [u8], next: Head) -> Bool {
  end = next.size - checksum_width
  @size + size_width <= end
    and next.size <= log.size
    and (log[end..next.size] == bytes_32(next.checksum)
      or next.checksum == crc.crc32c_of(@checksum, log[@size..end]))
}

spec fn Head.is_next_whole_or_damaged(self, log: [u8], record: [u8]) -> Bool {
  @size <= log.size
    and damage.is_within_one_fault(
      log[@size..min(@size + frame_overhead + record.size, log.size)],
      framed(@checksum, record),
    )
}

// Whether a second record follows the first that the head doesn't commit, even if one byte of
// either has been damaged. No kill leaves two, since a commit first cuts off whatever is
// unfinished. So a later head was saved, and has been lost.
//
// A power cut can undo that cut, and leave other bytes after one whole record. So those bytes only
// count as a second record if its checksum bears that out.
pub fn Head.is_outdated(self, log: [u8]) -> Bool {
  claim every written: List<u8>, records: List<[u8]> {
    if @commits(written, records)
        and has_more_than(written, records.size + 1)
        and damage.is_within_one_fault(log, written) {
      result
    }
  }

  claim if result { @has_second_after(log) }

  // If a later head commits two more records, the damage has spared one of them.
  prove every written: List<u8>, records: List<[u8]>, latest: Head, later: List<[u8]> {
    if @commits(written, records)
        and latest.commits(written, later)
        and later.size > records.size + 1
        and damage.is_within_one_fault(log, written) {
      @are_next_with_one_whole(log, later[records.size], later[records.size + 1])
    }
  } by {
    two_are_there(self, latest, written, records, later)
    one_is_spared(self, log, written, later[records.size], later[records.size + 1])
  }

  @possible_next(log).any(next => next.next_record(log) is not none)
    or (@next_record(log) is some((_, next)) and next.finds_whole_or_damaged_record(log))
}

// The sizes that the next record may have had, if a byte of the log has been changed or lost.
fn Head.possible_sizes(self, log: [u8]) -> List<Size> {
  claim every size in result { @size + frame_overhead + size <= log.size + 1 }
  claim every record: [u8] {
    if @is_next_whole_or_damaged(log, record) { result.has(record.size) }
  }

  prove every record: [u8] {
    if @is_next_whole_or_damaged(log, record) {
      log.le64(@size) is some(found) and share_seven_bytes(found, u64(record.size))
    }
  } by {
    size_keeps_seven_bytes(self, log, record)
  }

  stated = log.le64(@size) else return []
  damage.numbers_sharing_seven_bytes(stated)
    .filter_map(number => Size.of(number))
    .filter(size => @size + frame_overhead + size <= log.size + 1)
}

// The heads that may have committed the next record, if one of its bytes has been changed.
fn Head.possible_next(self, log: [u8]) -> List<Head> {
  claim every next in result { @may_lead_to(log, next) }
  claim every record: [u8] {
    if @is_next_whole_or_damaged(log, record) and @size + frame_overhead + record.size <= log.size {
      result.has(@after(record))
    }
  }

  var heads = List<Head>()
  sizes = @possible_sizes(log)
  for index, size in sizes {
    invariant every record: [u8] {
      if @is_next_whole_or_damaged(log, record)
          and @size + frame_overhead + record.size <= log.size
          and sizes[..index].has(record.size) {
        heads.has(@after(record))
      }
    }

    end = @size + size_width + size
    checksum = log.le32(end) else continue
    heads.push(Head { size: end + checksum_width, checksum })
    if log.le64(@size) == u64(size) {
      heads.push(Head {
        size: end + checksum_width,
        checksum: crc.crc32c(@checksum, log[@size..end]),
      })
    }
  }

  heads
}

// Whether a record comes next, but for at most one byte.
fn Head.finds_whole_or_damaged_record(self, log: [u8]) -> Bool {
  claim result == any record: [u8] { @is_next_whole_or_damaged(log, record) }

  sizes = @possible_sizes(log)
  for index, size in sizes {
    invariant every record: [u8] {
      if @is_next_whole_or_damaged(log, record) { not sizes[..index].has(record.size) }
    }

    end = @size + size_width + size
    (frame, next) = @frame(log[@size + size_width..end])
    prove frame == framed(@checksum, log[@size + size_width..end])
      and next == @after(log[@size + size_width..end])
    if damage.compare_allowing_one_fault(log[@size..min(end + checksum_width, log.size)], frame) {
      prove @is_next_whole_or_damaged(log, log[@size + size_width..end])
      return true
    }

    // If the size and the checksum are both right, the byte is in the record itself.
    if log.le64(@size) == u64(size)
        and log.le32(end) is some(checksum)
        and damage.one_byte_explains(checksum ^ next.checksum, size) {
      prove every n: Int, flip: u8 {
        if 1 <= n <= size and damage.effect_of(flip, n) == checksum ^ next.checksum {
          any record: [u8] { @is_next_whole_or_damaged(log, record) }
        }
      } by {
        can_be_mended(self, log, size, checksum, n, flip)
      }

      return true
    }

    prove every record: [u8] {
      if @is_next_whole_or_damaged(log, record) { record.size != size }
    } by {
      if record.size == size and log[@size + size_width..end] != record {
        shows_in_checksum(self, log, record)
      }
    }
  }

  false
}

spec fn Head.after(self, record: [u8]) -> Head {
  Head {
    size: @size + frame_overhead + record.size,
    checksum: crc.crc32c_of(@checksum, sized(record)),
  }
}

spec fn Head.are_next_both_whole(self, log: [u8], first: [u8], second: [u8]) -> Bool {
  @is_before(log, first) and @after(first).is_before(log, second)
}

spec fn Head.are_next_with_one_whole(self, log: [u8], first: [u8], second: [u8]) -> Bool {
  @size + frame_overhead + first.size <= log.size
    and ((@is_next_whole_or_damaged(log, first) and @after(first).is_before(log, second))
      or (@is_before(log, first) and @after(first).is_next_whole_or_damaged(log, second)))
}

// Where the record after these begins.
pub fn offset_after(records: [[u8]]) -> Size { records.sum(record => frame_overhead + record.size) }

spec fn Head.is_before(self, log: [u8], record: [u8]) -> Bool {
  end = @size + frame_overhead + record.size
  end <= log.size and log[@size..end] == framed(@checksum, record)
}

fn Head.next_record(self, log: [u8]) -> ([u8], Head)? {
  claim every record: [u8] {
    if @is_before(log, record) { result is some((found, _)) and found == record }
  }

  claim if result is some((record, next)) {
    @is_before(log, record)
      and next.size == @size + frame_overhead + record.size
      and next.checksum == crc.crc32c_of(@checksum, sized(record))
  }

  record_size = try Size.of(try log.le64(@size))
  end = @size + size_width + record_size
  checksum = try log.le32(end)
  if checksum != crc.crc32c(@checksum, log[@size..end]) { return none }
  (log[@size + size_width..end], Head { size: end + checksum_width, checksum })
}

// The log of the first few records is the start of the whole log.
proof fn starts_log(records: [[u8]], count: Int) {
  require 0 <= count <= records.size
  claim log_of(records[..count]).is_prefix_of(log_of(records))

  if count < records.size { starts_log(records[..records.size - 1], count) }
}

// A reader that has reached some of the committed records finds the next one just after them.
proof fn next_is_there(head: Head, reached: Head, log: [u8], records: [[u8]], count: Int) {
  require 0 <= count <= records.size,
    head.commits(log, records),
    reached.commits(log, records[..count]),
    reached != head
  claim count < records.size and reached.is_before(log, records[count])

  if count < records.size { starts_log(records, count + 1) }
}

// A log can only be split into records in one way.
proof fn same_start(log: [u8], records: [[u8]], later: [[u8]]) {
  require log.size <= 1 << 56, records.size <= later.size
  require log_of(records).is_prefix_of(log), log_of(later).is_prefix_of(log)
  claim records == later[..records.size]

  if records.size > 0 {
    n = records.size - 1
    same_start(log, records[..n], later)
    starts_log(later, records.size)
    at = log_of(records[..n]).size
    prove log[at..at + size_width] == bytes_64(u64.wrap(records[n].size))
    prove log[at..at + size_width] == bytes_64(u64.wrap(later[n].size))
    prove records[n].size == later[n].size
    prove records[n] == later[n]
  }
}

// Of two heads of one log, the earlier commits the first of the later one's records.
pub proof fn heads_agree(earlier: Head, later: Head, log: [u8], first: [[u8]], records: [[u8]]) {
  require earlier.commits(log, first), later.commits(log, records), first.size <= records.size
  require log.size <= 1 << 56
  claim first == records[..first.size]

  same_start(log, first, records)
}

proof fn two_are_there(head: Head, latest: Head, log: [u8], records: [[u8]], later: [[u8]]) {
  require head.commits(log, records), latest.commits(log, later), later.size > records.size + 1
  require log.size <= 1 << 56
  claim head.are_next_both_whole(log, later[records.size], later[records.size + 1])

  same_start(log, records, later)
  starts_log(later, records.size + 2)
}

// One damaged byte can't be in both of two records.
proof fn one_is_spared(head: Head, log: [u8], written: [u8], first: [u8], second: [u8]) {
  require written.size <= 1 << 56
  require head.are_next_both_whole(written, first, second), damage.is_within_one_fault(log, written)
  claim head.are_next_with_one_whole(log, first, second)
}

spec fn share_seven_bytes(found: u64, written: u64) -> Bool {
  any place in 0..8 {
    any flip: u8 { damage.flipped(found, place, flip) == written }
  }
}

// A damaged record's size is wrong in at most one byte.
proof fn size_keeps_seven_bytes(head: Head, log: [u8], record: [u8]) {
  require log.size <= 1 << 56, head.is_next_whole_or_damaged(log, record)
  claim log.le64(head.size) is some(found) and share_seven_bytes(found, u64(record.size))

  found = log[head.size..min(head.size + frame_overhead + record.size, log.size)]
  written = framed(head.checksum, record)
  stated = log.le64(head.size) else return
  prove found[..size_width] == bytes_64(stated)
    and written[..size_width] == bytes_64(u64(record.size))
  if found.size == written.size {
    prove every at: Int {
      if damage.differ_only_at(found, written, at) { share_seven_bytes(stated, u64(record.size)) }
    } by {
      one_byte_apart(stated, u64(record.size), at.clamp(0, 7))
    }
  } else {
    one_byte_apart(stated, u64(record.size), 0)
  }
}

proof fn one_byte_apart(a: u64, b: u64, place: Int) {
  require 0 <= place < 8, damage.differ_only_at(bytes_64(a), bytes_64(b), place)
  claim share_seven_bytes(a, b)

  prove damage.flipped(a, place, bytes_64(a)[place] ^ bytes_64(b)[place]) == b by { cases place }
}

// If the damage is in the record itself, one byte explains the difference in its checksum.
proof fn shows_in_checksum(head: Head, log: [u8], record: [u8]) {
  require log.size <= 1 << 56, head.is_next_whole_or_damaged(log, record)

  spec contents = log[head.size + size_width..head.size + size_width + record.size]

  require contents != record

  claim any n: Int, flip: u8 {
    1 <= n <= record.size
      and damage.effect_of(flip, n)
        == crc.crc32c_of(head.checksum, sized(record))
          ^ crc.crc32c_of(head.checksum, sized(contents))
  }

  found = log[head.size..min(head.size + frame_overhead + record.size, log.size)]
  written = framed(head.checksum, record)
  prove every at: Int {
    if damage.differ_only_at(found, written, at) {
      size_width <= at < size_width + record.size
        and damage.effect_of(sized(record)[at] ^ sized(contents)[at], size_width + record.size - at)
          == crc.crc32c_of(head.checksum, sized(record))
            ^ crc.crc32c_of(head.checksum, sized(contents))
    }
  } by {
    damage.changes_checksum(head.checksum, sized(record), sized(contents), at)
  }
}

// And if one byte explains it, changing that byte gives a record with the checksum that was stored.
proof fn can_be_mended(head: Head, log: [u8], size: Size, checksum: u32, n: Int, flip: u8) {
  require log.le64(head.size) == u64(size), log.le32(head.size + size_width + size) == checksum

  spec contents = log[head.size + size_width..head.size + size_width + size]

  require 1 <= n <= size
  require damage.effect_of(flip, n) == checksum ^ crc.crc32c_of(head.checksum, sized(contents))

  claim head.is_next_whole_or_damaged(
    log,
    contents.with_item_at(size - n, contents[size - n] ^ flip),
  )

  record = contents.with_item_at(size - n, contents[size - n] ^ flip)
  at = size_width + size - n
  damage.changes_checksum(head.checksum, sized(record), sized(contents), at)
  prove sized(record)[at] ^ sized(contents)[at] == flip
  prove crc.crc32c_of(head.checksum, sized(record)) == checksum
  prove log[head.size..head.size + frame_overhead + size] == sized(contents) + bytes_32(checksum)
  prove damage.differ_only_at(
    sized(contents) + bytes_32(checksum),
    framed(head.checksum, record),
    at,
  )
}
