// What one changed byte does to a checksum, and how to tell that from the checksum alone.
part of damage

const polynomial: u32 = 0x82f6_3b78  // CRC-32C's, with its bits reversed

// How a CRC-32C changes if these bits are flipped in the first of its last `count` bytes.
spec fn effect_of(flip: u8, count: Int) -> u32 { Crc.shift_bits(u32(flip), polynomial, 8 * count) }

// Whether changing one of the last `count` bytes of some data could change its CRC-32C by these
// bits. A change to a byte is shifted through the CRC's register by that byte and each one after
// it, so this shifts it back until it's a single byte again.
fn one_byte_explains(difference: u32, count: Size) -> Bool {
  claim result == any n: Int, flip: u8 { 1 <= n <= count and effect_of(flip, n) == difference }

  var register = difference
  for done in 0..count {
    invariant Crc.shift_bits(register, polynomial, 8 * done) == difference

    register = shift_back(register)
    proof crc.shift_bits_add(register, polynomial, 8, 8 * done)
    if register < 256 { return true }

    prove every flip: u8 { effect_of(flip, done + 1) != difference } by {
      shifts_apart(u32(flip), register, 8 * (done + 1))
    }
  }

  false
}

// Undoes one byte's shifts.
fn shift_back(register: u32) -> u32 {
  claim Crc.shift_bits(result, polynomial, 8) == register

  var earlier = register
  for done in 0..8 {
    spec later = earlier
    earlier = if earlier >> 31 == 0 { earlier << 1 } else { ((earlier ^ polynomial) << 1) | 1 }
    prove Crc.shift_one_bit(earlier, polynomial) == later
    proof crc.shift_bits_add(earlier, polynomial, 1, done)
  }

  earlier
}

// Shifting loses nothing, so it can only be undone in one way.
proof fn shifts_apart(a: u32, b: u32, n: Int) {
  require a != b
  claim Crc.shift_bits(a, polynomial, n) != Crc.shift_bits(b, polynomial, n)

  if n > 0 {
    shifts_apart(a, b, n - 1)
    one_shift_apart(Crc.shift_bits(a, polynomial, n - 1), Crc.shift_bits(b, polynomial, n - 1))
  }
}

proof fn one_shift_apart(a: u32, b: u32) {
  claim if a != b {
    Crc.shift_one_bit(a, polynomial) != Crc.shift_one_bit(b, polynomial)
  } by bits
}

// What a changed byte does to a checksum depends only on the change, and on how far it is from the
// end.
proof fn changes_checksum(seed: u32, a: [u8], b: [u8], at: Int) {
  require 0 <= at < a.size, differ_only_at(a, b, at)
  claim crc.crc32c_of(seed, a) ^ crc.crc32c_of(seed, b) == effect_of(a[at] ^ b[at], a.size - at)

  changes_register(~seed, a, b, at, a.size)
}

proof fn changes_register(start: u32, a: [u8], b: [u8], at: Int, n: Int) {
  require 0 <= at < a.size, differ_only_at(a, b, at), 0 <= n <= a.size
  claim Crc.register_after(start, polynomial, a, n) ^ Crc.register_after(start, polynomial, b, n)
    == if n <= at { 0 } else { effect_of(a[at] ^ b[at], n - at) }

  if n > 0 {
    changes_register(start, a, b, at, n - 1)
    x = Crc.register_after(start, polynomial, a, n - 1)
    y = Crc.register_after(start, polynomial, b, n - 1)
    feeds_difference(x, y, a[n - 1], b[n - 1])
    if n > at {
      crc.shift_bits_add(u32(a[at] ^ b[at]), polynomial, 8 * (n - 1 - at), 8)
    }
  }
}

proof fn feeds_difference(x: u32, y: u32, a: u8, b: u8) {
  spec difference =
    Crc.shift_bits(x ^ u32(a), polynomial, 8) ^ Crc.shift_bits(y ^ u32(b), polynomial, 8)
  claim if a == b { difference == Crc.shift_bits(x ^ y, polynomial, 8) }
  claim if x ^ y == 0 { difference == Crc.shift_bits(u32(a ^ b), polynomial, 8) }

  crc.shift_bits_xor(x ^ u32(a), y ^ u32(b), polynomial, 8)
  prove if x ^ y == 0 { (x ^ u32(a)) ^ (y ^ u32(b)) == u32(a ^ b) } by bits
}
