// The bytes of a store's two files. Numbers are little-endian, and checksums are CRC-32C.
//
//   herd.log   for each record: its size (8 bytes), the record, a checksum (4)
//   herd.head  the signature, the log's committed size (8), its last checksum (4), a checksum (4)
//
// A checksum in the log continues from the one before it, so records can't be dropped, swapped or
// taken from another store without it showing. A record is a commit, or is empty (see store.stet).
part layout/lemmas

import crc

const signature: Str = "herd store 1\n"

// In the log, a record's frame is its size, the record and a checksum.
pub const size_width = 8
pub const checksum_width = 4
pub const frame_overhead = size_width + checksum_width

// Where the committed part of the log ends.
pub data Head { size: Size = 0, checksum: u32 = 0 }

pub spec fn bytes_32(n: u32) -> [u8] {
  [u8.wrap(n), u8.wrap(n >> 8), u8.wrap(n >> 16), u8.wrap(n >> 24)]
}

pub spec fn bytes_64(n: u64) -> [u8] {
  [
    u8.wrap(n),
    u8.wrap(n >> 8),
    u8.wrap(n >> 16),
    u8.wrap(n >> 24),
    u8.wrap(n >> 32),
    u8.wrap(n >> 40),
    u8.wrap(n >> 48),
    u8.wrap(n >> 56),
  ]
}

pub spec fn head_bytes(head: Head) -> [u8] {
  fields = signature.bytes + bytes_64(u64(head.size)) + bytes_32(head.checksum)
  fields + bytes_32(crc.crc32c_of(0, fields))
}

pub spec fn sized(record: [u8]) -> [u8] { bytes_64(u64.wrap(record.size)) + record }

pub spec fn framed(checksum: u32, record: [u8]) -> [u8] {
  sized(record) + bytes_32(crc.crc32c_of(checksum, sized(record)))
}

spec fn checksum_of(records: [[u8]]) -> u32 {
  last = records.last() else return 0
  crc.crc32c_of(checksum_of(records[..records.size - 1]), sized(last))
}

spec fn log_of(records: [[u8]]) -> [u8] {
  claim result.size >= records.size  // So a real log's records fit in a List.

  last = records.last() else return []
  earlier = records[..records.size - 1]
  log_of(earlier) + framed(checksum_of(earlier), last)
}

// Whether the log starts with just these records, and the head marks their end.
pub spec fn Head.commits(self, log: [u8], records: [[u8]]) -> Bool {
  @size <= log.size and log[..@size] == log_of(records) and @checksum == checksum_of(records)
}

// Whether the log starts with more than this many whole records, committed or not.
pub spec fn has_more_than(log: [u8], count: Int) -> Bool {
  any head: Head, records: List<[u8]> { head.commits(log, records) and records.size > count }
}

// Whether this record comes just after the head, whole.
pub spec fn Head.is_before(self, log: [u8], record: [u8]) -> Bool {
  end = @size + frame_overhead + record.size
  end <= log.size and log[@size..end] == framed(@checksum, record)
}

pub spec fn Head.after(self, record: [u8]) -> Head {
  Head {
    size: @size + frame_overhead + record.size,
    checksum: crc.crc32c_of(@checksum, sized(record)),
  }
}

pub fn Head.encode(self) -> List<u8> {
  claim result == head_bytes(self)

  var out = copy signature.bytes
  out.put_le64(u64(@size))
  out.put_le32(@checksum)
  out.put_le32(crc.crc32c(0, out))
  out
}

pub fn Head.decode(saved: [u8]) -> Head? {
  // It reads back every head, and accepts nothing else.
  claim every head: Head { (result == head) == (saved == head_bytes(head)) }

  fields = try saved.strip_prefix(signature)
  head = Head { size: try Size.of(try fields.le64(0)), checksum: try fields.le32(size_width) }
  if head.encode() == saved { head } else { none }
}

// Returns the bytes to add to the log for one more record, and the head that commits them.
pub fn Head.frame(self, record: [u8]) -> (List<u8>, Head) {
  claim every log: List<u8>, records: List<[u8]> {
    if @commits(log, records) {
      result.1.commits(log[..@size] + result.0, records + [record])
    }
  }

  var frame = List<u8>()
  frame.put_le64(u64(record.size))
  frame.extend(record)
  checksum = crc.crc32c(@checksum, frame)
  frame.put_le32(checksum)
  head = Head { size: @size + frame.size, checksum }
  (frame, head)
}

// The log is sound before this offset.
pub data BadRecord { offset: Size }

// Returns the committed records in order, and ignores whatever follows them.
pub fn Head.records(self, log: [u8]) -> List<[u8]> {
  // What was committed reads back, and any other log is refused.
  claim every records: List<[u8]> {
    if @commits(log, records) { succeeds and result == records }
  }

  claim if succeeds { @commits(log, result) }

  committed = log.first_items(@size)
  var reached = Head {}, found = List<[u8]>()
  while reached != self {
    invariant reached.commits(committed, found)
    invariant every records: List<[u8]> {
      if @commits(log, records) {
        found.size <= records.size and found == records[..found.size]
      }
    }

    prove every records: List<[u8]> {
      if @commits(log, records) {
        found.size < records.size and reached.is_before(committed, records[found.size])
      }
    } by {
      next_is_there(self, reached, committed, records, found.size)
    }

    (record, next) = reached.next_record(committed) else fail BadRecord { offset: reached.size }
    found.push(record)
    reached = next
  }

  prove every records: List<[u8]> {
    if @commits(log, records) { found.size == records.size }
  } by {
    if found.size < records.size { starts_log(records, found.size + 1) }
  }

  found
}

// Where the record after these begins.
pub fn offset_after(records: [[u8]]) -> Size { records.sum(record => frame_overhead + record.size) }

pub fn Head.next_record(self, log: [u8]) -> ([u8], Head)? {
  claim every record: [u8] {
    if @is_before(log, record) { result is some((found, _)) and found == record }
  }

  claim if result is some((record, next)) {
    @is_before(log, record)
      and next.size == @size + frame_overhead + record.size
      and next.checksum == crc.crc32c_of(@checksum, sized(record))
  }

  record_size = try Size.of(try log.le64(@size))
  end = @size + size_width + record_size
  checksum = try log.le32(end)
  if checksum != crc.crc32c(@checksum, log[@size..end]) { return none }
  (log[@size + size_width..end], Head { size: end + checksum_width, checksum })
}
