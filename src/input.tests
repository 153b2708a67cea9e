import random
import system { FakeDisk }
import ./bits
import ./helpers { name_list }
import ./samples { BadLine, Problem }

with Fs, Disk, FileInfo, FileControl = FakeDisk.new()

// Each chromosome's name and digits, or else the first bad line, or that there are none.
type Outcome = read(List<(Text, List<u8>)>) | bad(BadLine) | empty

fn read_in_pieces(text: [u8], sizes: Sizes) -> Outcome {
  Fs.files["in"] = copy text
  samples = read_samples("in", sizes) catch e {
    return match e {
      BadLine(bad) => :bad(bad)
      NoChromosomes(_) => :empty
      io.Error(reason) => fail reason
    }
  }

  :read(List.filled_by(samples.names.count(), sample => {
    var digits = List<u8>()
    bits.unpack(samples.panel.row(sample), samples.panel.site_count, edit digits)
    (name_list(samples.names)[sample], digits)
  }))
}

// The plain version, which takes a line and then a byte at a time.
fn plain_read(text: [u8]) -> Outcome {
  var found = List<(Text, List<u8>)>()
  for index, line in (text.strip_prefix(byte_order_mark) else text).split('\n').list() {
    content = line.trim()
    if content.is_empty() or content[0] == '#' { continue }
    found.push(plain_line(content, found) catch problem {
      return :bad(BadLine { number: index + 1, problem })
    })
  }

  if found.is_empty() { :empty } else { :read(found) }
}

fn plain_line(content: [u8], earlier: [(Text, List<u8>)]) -> (Text, List<u8>) {
  var name = "{earlier.size + 1}", digits = content
  if content.find_where(byte => byte is ' ' | '\t') is some(at) {
    name = content[..at].utf8() else fail Problem.bad_name
    if name.chars.any(c => c.is_unsafe_to_print()) { fail Problem.bad_name }
    digits = content[at..].trim_start()
    if name.size == digits.size and concat([name, digits]).all(byte => byte is '0' | '1') {
      fail Problem.two_chromosomes
    }
  }

  if earlier.any(it => it.0 == name) { fail Problem.repeated_name }
  if digits.find_where(byte => byte is not '0' | '1') is some(site) { fail Problem.not_a_bit(site) }
  if earlier.first() is some((_, first)) and first.size != digits.size {
    fail Problem.wrong_length(digits.size, first.size)
  }

  (name, copy digits)
}

fn any_text(edit rng: random.Rng) -> List<u8> {
  var text: List<u8> = if rng.chance(0.2) { copy byte_order_mark } else { [] }
  sites = rng.between(1, if rng.chance(0.5) { 4 } else { 200 })
  for number in 0..rng.below(12) {
    text.extend(["", "", "", "", "# 01\n", "\n", " ", "\r\n"][rng.below(8)])
    if rng.chance(0.7) {
      // Some names are bits, and about as long as a chromosome.
      name = if rng.chance(0.1) {
        number.to_radix(2, sites + rng.between(-1, 1))
      } else {
        "s{number}"
      }

      text.extend("{name}{[" ", " ", "\t", "  "][rng.below(4)]}")
    }

    for _ in 0..sites {
      text.push(if rng.chance(0.5) { '1' } else { '0' })
    }

    text.extend(["\n", "\n", "\n", "\r\n", " \n"][rng.below(5)])
  }

  if rng.chance(0.3) { text.pop() }
  for _ in 0..rng.below(3) {
    if text.is_empty() or rng.chance(0.5) { continue }
    text[rng.below(text.size)] = [u8('\n'), '\r', ' ', '#', '1', '2', 0xff][rng.below(7)]
  }

  text
}

test "pieces of any size give what the plain version does" (seed: Int) {
  var rng = random.new(seed)
  for _ in 0..10 {
    text = any_text(edit rng)
    sizes = Sizes { piece: rng.between(1, text.size + 1), buffer: rng.between(1, text.size + 1) }
    expect read_in_pieces(text, sizes) == plain_read(text)
  }
}

test "an LF where the last line's length puts one doesn't hide an earlier LF" {
  sizes = Sizes { piece: 99, buffer: 16 }
  for line in ["b 0\n1", "b \n01", "b\n011", "\n01", "0\n1", "b 01\n", "#b 0\n1"] {
    text = "a 010\n{line}\nc 111\nd 000\n"
    expect read_in_pieces(text, sizes) == plain_read(text)
  }
}

test "a file that has become shorter is an error, and not a shorter input" {
  Fs.files["in"] = copy "01\n10\n".bytes
  expect read_pieces(io.open("in"), 9, Sizes {}) fails io.Error { reason: :busy, .. }
}

test "a blank line after a blank at a line's end is still counted" {
  expect read_in_pieces("01\n11\n00\n10 \n \n1x\n", Sizes { piece: 99, buffer: each(1..18) })
    == :bad(BadLine { number: 6, problem: :not_a_bit(1) })
}
