// The bytes of a store's two files. Numbers are little-endian, and checksums are CRC-32C.
//
//   herd.log   for each record: its size (8 bytes), the record, a checksum (4)
//   herd.head  the signature, the log's committed size (8), its last checksum (4), a checksum (4)
//
// A checksum in the log continues from the one before it, so records can't be dropped, swapped or
// taken from another store without it showing.
import crc

const signature: Str = "herd store 1\n"

// Where the committed part of the log ends.
pub data Head { size: Size = 0, checksum: u32 = 0 }

pub fn Head.encode(self) -> List<u8> {
  var out = copy signature.bytes
  out.put_le64(u64(@size))
  out.put_le32(@checksum)
  out.put_le32(crc.crc32c(0, out))
  out
}

pub fn Head.decode(saved: [u8]) -> Head? {
  fields = try saved.strip_prefix(signature)
  head = Head { size: try Size.of(try fields.le64(0)), checksum: try fields.le32(8) }
  if head.encode() == saved { head } else { none }
}

// Returns the bytes to add to the log for one more record, and the head that commits them.
pub fn Head.frame(self, record: [u8]) -> (List<u8>, Head) {
  var frame = List<u8>()
  frame.put_le64(u64(record.size))
  frame.extend(record)
  checksum = crc.crc32c(@checksum, frame)
  frame.put_le32(checksum)
  head = Head { size: @size + frame.size, checksum }
  (frame, head)
}

// The log is sound before this offset.
pub data BadRecord { offset: Size }

// Visits the committed records in order, and ignores whatever follows them. `visit` returns false
// for a record that it can't accept. After a failure, none of what was visited can be trusted.
pub fn Head.each_record(self, log: [u8], visit: fn([u8]) -> Bool) {
  committed = log.first_items(@size)
  var reached = Head {}
  while reached != self {
    (record, next) = reached.next_record(committed) else fail BadRecord { offset: reached.size }
    if not visit(record) { fail BadRecord { offset: reached.size } }
    reached = next
  }
}

fn Head.next_record(self, log: [u8]) -> ([u8], Head)? {
  record_size = try Size.of(try log.le64(@size))
  end = @size + 8 + record_size
  checksum = try log.le32(end)
  if checksum != crc.crc32c(@checksum, log[@size..end]) { return none }
  (log[@size + 8..end], Head { size: end + 4, checksum })
}
