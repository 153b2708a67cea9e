import random

fn packed(digits: [u8]) -> List<u64> {
  var words: List<u64> = [99]
  pack(digits, edit words) catch mistake {
    expect words == [99]
    fail mistake
  }

  expect words.remove(0) == 99
  words
}

test "the first site is the lowest bit" {
  expect packed("") == []
  expect packed("1101") == [0b1011]
  expect packed("0".repeat(63) + "101") == [1 << 63, 0b10]
}

test "packing puts each site in its place, and unpacking undoes it" (size: u8, seed: Int) {
  var rng = random.new(seed)
  digits = List.filled_by(size, _ => if rng.chance(0.5) { u8('1') } else { u8('0') })
  words = packed(digits)
  expect words.size == Int(size).ceil_div(64)
  for site in 0..64 * words.size {
    expect ((words[site / 64] >> (site % 64)) & 1 == 1) == (digits.get(site) == '1')
  }

  var text = copy "name ".bytes
  unpack(words, size, edit text)
  expect text == concat(["name ", digits])
}

test "every other byte is refused, wherever it is" {
  for site in 0..70 {
    for byte in 0..256 {
      if byte == '0' or byte == '1' { continue }
      var digits = List.filled(70, u8('1'))
      digits[site] = u8(byte)
      var refused_at = -1
      _ = packed(digits) catch mistake { refused_at = mistake.site }
      expect refused_at == site
    }
  }
}

test "copying changes just the sites in its range" (a: u8, b: u8) {
  (start, end) = (Int(min(a, b)), Int(max(a, b)) + 1)
  var to = packed("0".repeat(256))
  copy_sites(packed("1".repeat(256)), edit to, start, end)
  expect to == packed("0".repeat(start) + "1".repeat(end - start) + "0".repeat(256 - end))
}
