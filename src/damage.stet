// Recognizes bytes that are one fault away from what was written.

spec fn differ_in_one_at_most(a: [u8], b: [u8]) -> Bool {
  a.size == b.size and every i in 0..a.size {
    every j in 0..i { a[i] == b[i] or a[j] == b[j] }
  }
}

// Whether `found` is `written`, but for at most one byte that was changed, or lost from the end.
pub spec fn is_nearly(found: [u8], written: [u8]) -> Bool {
  differ_in_one_at_most(found, written)
    or (found.size == written.size - 1 and found.is_prefix_of(written))
}

pub fn could_be(found: [u8], written: [u8]) -> Bool {
  claim result == is_nearly(found, written)

  if found.size != written.size {
    return found.size == written.size - 1 and written.starts_with(found)
  }

  for at, byte in found {
    if byte != written[at] { return found[at + 1..] == written[at + 1..] }
  }

  true
}

// The number itself, and each that differs from it in one byte.
pub fn numbers_near(found: u64) -> List<u64> {
  var numbers: List<u64> = [found]
  for place in 0..8 {
    for flip in 1..256 { numbers.push(found ^ (u64(flip) << (8 * place))) }
  }

  numbers
}

const polynomial: u32 = 0x82f6_3b78  // CRC-32C's, with its bits reversed

// Whether changing one of the last `count` bytes of some data would change its CRC-32C by these
// bits. A change to a byte is shifted through the CRC's register by that byte and each one after
// it, so this shifts it back until it's a single byte again.
pub fn one_byte_explains(difference: u32, count: Size) -> Bool {
  var register = difference
  for _ in 0..count {
    for _ in 0..8 { register = shift_back(register) }
    if register < 256 { return true }
  }

  false
}

fn shift_back(register: u32) -> u32 {
  if register >> 31 == 0 { register << 1 } else { ((register ^ polynomial) << 1) | 1 }
}
