// Why a log reads back as just the records that were written.
part of layout

// The log of the first few records is the start of the whole log.
proof fn starts_log(records: [[u8]], count: Int) {
  require 0 <= count <= records.size
  claim log_of(records[..count]).is_prefix_of(log_of(records))

  if count < records.size { starts_log(records[..records.size - 1], count) }
}

// A reader that has reached some of the committed records finds the next one just after them.
proof fn next_is_there(head: Head, reached: Head, log: [u8], records: [[u8]], count: Int) {
  require 0 <= count <= records.size,
    head.commits(log, records),
    reached.commits(log, records[..count]),
    reached != head
  claim count < records.size and reached.is_before(log, records[count])

  if count < records.size { starts_log(records, count + 1) }
}

// A log can only be split into records in one way.
proof fn same_start(log: [u8], records: [[u8]], later: [[u8]]) {
  require log.size <= 1 << 56, records.size <= later.size
  require log_of(records).is_prefix_of(log), log_of(later).is_prefix_of(log)
  claim records == later[..records.size]

  if records.size > 0 {
    n = records.size - 1
    same_start(log, records[..n], later)
    starts_log(later, records.size)
    at = log_of(records[..n]).size
    prove log[at..at + size_width] == bytes_64(u64.wrap(records[n].size))
    prove log[at..at + size_width] == bytes_64(u64.wrap(later[n].size))
    prove records[n].size == later[n].size
    prove records[n] == later[n]
  }
}

// Of two heads of one log, the earlier commits the first of the later one's records.
pub proof fn heads_agree(earlier: Head, later: Head, log: [u8], first: [[u8]], records: [[u8]]) {
  require earlier.commits(log, first), later.commits(log, records), first.size <= records.size
  require log.size <= 1 << 56
  claim first == records[..first.size]

  same_start(log, first, records)
}

pub spec fn Head.are_next_both_whole(self, log: [u8], first: [u8], second: [u8]) -> Bool {
  @is_before(log, first) and @after(first).is_before(log, second)
}

// If a later head commits at least two more records, they come just after this one.
pub proof fn two_are_there(head: Head, latest: Head, log: [u8], records: [[u8]], later: [[u8]]) {
  require head.commits(log, records), latest.commits(log, later), later.size > records.size + 1
  require log.size <= 1 << 56
  claim head.are_next_both_whole(log, later[records.size], later[records.size + 1])

  same_start(log, records, later)
  starts_log(later, records.size + 2)
}
