// A chromosome's sites as text, with a 0 or a 1 for each, and packed 64 to a word. Site s is bit
// s % 64 of word s / 64.
must only panic explicitly

import masks
import cpu/simd512

// Eight '0' characters, and the one bit of each in which a '1' differs.
const zeros: u64 = 0x3030_3030_3030_3030
const low_bits: u64 = 0x0101_0101_0101_0101

pub data NotABit { site: Int }

pub spec fn has_bit(word: u64, bit: Int) -> Bool { 0 <= bit < 64 and (word >> bit) & 1 == 1 }

// The first `count` are each a 0 or a 1.
pub spec fn are_bits(digits: [u8], count: Int) -> Bool {
  every site, digit in digits { site >= count or digit is '0' | '1' }
}

// Appends the sites in `digits` to `words`, or else leaves it as it was.
pub simd fn pack(digits: [u8], edit words: List<u64>) {
  claim succeeds == are_bits(digits, digits.size)
  claim if fails { words == old words }
  claim if succeeds {
    words.size == (old words).size + digits.size.ceil_div(64) and (old words).is_prefix_of(words)
  }

  claim if succeeds {
    every site, digit in digits {
      has_bit(words[(old words).size + site / 64], site % 64) == (digit == '1')
    }
  }

  simd512.enable()
  old_size = words.size
  var seen = [u8(0); 64]
  words.reserve(digits.size.ceil_div(64))
  whole = digits.size / 64
  for index in 0..whole {
    invariant is_clean(seen) == are_bits(digits, 64 * index)

    words.push(pack_word(digits[64 * index..64 * index + 64], edit seen))
  }

  rest = digits[64 * whole..]
  if not rest.is_empty() {
    var padded = [u8('0'); 64]
    padded[..rest.size].copy_from(rest)
    words.push(pack_word(padded, edit seen))
  }

  if masks.bitmask_x64(k => seen[k] > 1) != 0 {
    words.truncate(old_size)
    fail first_mistake(digits)
  }
}

// Appends the first `site_count` sites to `digits`.
pub fn unpack(words: [u64], site_count: Size, edit digits: List<u8>) {
  require site_count <= 64 * words.size

  end = digits.size + site_count
  for word in words {
    var text = [u8(0); 64]
    for i in 0..8 {
      text.store_le64(8 * i, unpack_eight(u8.wrap(word >> (8 * i))))
    }

    digits.extend(text)
  }

  digits.truncate(end)
}

// Copies the sites from `start` up to `end`, and leaves the others alone.
pub fn copy_sites(from: [u64], edit to: [u64], start: Size, end: Size) {
  require start < end <= 64 * to.size, from.size == to.size

  (first, last) = (start / 64, (end - 1) / 64)
  for index in first..=last {
    var mask = u64.max_value()
    if index == first { mask <<%= start % 64 }
    if index == last { mask &= u64.max_value() >> (63 - (end - 1) % 64) }
    to[index] = (to[index] & ~mask) | (from[index] & mask)
  }
}

// Gives `to` the opposite of what `from` has at one site.
pub fn make_differ(from: [u64], edit to: [u64], site: Size) {
  require site < 64 * to.size, from.size == to.size

  mask = u64(1) << (site % 64)
  to[site / 64] = (to[site / 64] & ~mask) | (~from[site / 64] & mask)
}

spec fn is_clean(seen: [u8; 64]) -> Bool {
  every k in 0..64 { seen[k] <= 1 }
}

inline fn note(seen: u8, digit: u8) -> u8 {
  claim (result <= 1) == (seen <= 1 and digit is '0' | '1') by bits

  seen | (digit ^ '0')
}

// Adds to `seen` the bits in which each byte differs from '0'.
inline fn pack_word(digits: [u8], edit seen: [u8; 64]) -> u64 {
  require digits.size == 64
  claim every bit in 0..64 { has_bit(result, bit) == (digits[bit] == '1') }
  claim is_clean(seen) == (is_clean(old seen) and are_bits(digits, 64))

  for k in 0..64 { seen[k] = note(seen[k], digits[k]) }

  masks.bitmask_x64(k => digits[k] == '1')
}

// Gives each byte a copy of the sites, keeps bit i of byte i, and carries that to the byte's top.
inline fn unpack_eight(sites: u8) -> u64 {
  chosen = (u64(sites) *% low_bits) & 0x8040_2010_0804_0201
  (((chosen +% 0x7f7f_7f7f_7f7f_7f7f) >> 7) & low_bits) | zeros
}

fn first_mistake(digits: [u8]) -> NotABit {
  site = digits.find_where(digit => digit is not '0' | '1') else panic("every byte is a bit")
  NotABit { site }
}
