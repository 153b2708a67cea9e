// Reads chromosomes from text. Each line is `NAME BITS`, or just `BITS`.
import ./bits
import ./lines { blanks, content_of }
import ./names { Names }
import ./panel { Panel, max_samples, max_sites }

const separators = ascii_set(" \t\n")

// A line with a longer name is only slower to read.
const longest_likely_name = 256

pub type Problem =
  | bad_name
  | repeated_name
  | two_chromosomes
  | not_a_bit(site: Int)
  | wrong_length(sites: Size, expected: Size)
  | too_many_sites
  | too_many_samples

pub data BadLine { number: Int, problem: Problem }

BadLine is Shown {
  fn text(self) -> LogLine {
    reason: LogLine = match @problem {
      :bad_name => "a name must be UTF-8, with no control characters"
      :repeated_name => "an earlier chromosome has the same name"
      :two_chromosomes =>
        "it looks like two chromosomes, since the name is 0s and 1s, and as long as the sites"
      :not_a_bit(site) => "site {site} is neither 0 nor 1"
      :wrong_length(sites, expected) => "the length is {sites}, but the first one's is {expected}"
      :too_many_sites => "a chromosome can have at most {max_sites} sites"
      :too_many_samples => "there can be at most {max_samples} chromosomes"
    }

    "line {@number}: {reason}"
  }
}

// What one line says, before it's checked against the others. `line` counts within its piece.
type Chromosome { line: Int, name: Name, sites: Sites }

type Name = missing | written(Text) | unprintable | like_the_sites
type Sites = counted(Size) | too_many | not_a_bit(site: Int)

// The chromosomes in some lines that follow one another, which can be parsed apart from the rest.
pub type Piece {
  chromosomes: List<Chromosome> = [],
  words: List<u64> = [],  // their sites, a row after another
  line_count: Int = 0,
}

pub type Samples { pub readonly panel: Panel, pub readonly names: Names, line_count: Int }

pub fn Samples.new() -> Samples {
  Samples { panel: Panel.new(0), names: Names.new(), line_count: 0 }
}

pub fn Samples.add_line(edit self, line: [u8]) {
  var piece = Piece.new()
  piece.add_line(line)
  @add_piece(piece)
}

pub fn Samples.add_piece(edit self, take piece: Piece) {
  Piece { chromosomes, words, line_count } = take piece
  count = chromosomes.size
  for chromosome in take chromosomes {
    number = @line_count + chromosome.line
    @admit(chromosome) catch problem { fail BadLine { number, problem } }
  }

  @panel.add(words, count)
  @line_count += line_count
}

// Checks a chromosome against the earlier ones, and notes its name. Only the first of a line's
// faults is reported, and this has them all in that order: its name's, and then its sites'.
fn Samples.admit(edit self, take chromosome: Chromosome) {
  sample = @names.count()
  name = match take chromosome.name {
    :unprintable => fail Problem.bad_name
    :like_the_sites => fail Problem.two_chromosomes
    :written(text) => text
    :missing => "{sample + 1}"
  }

  if not @names.add(name) { fail Problem.repeated_name }
  if sample == max_samples { fail Problem.too_many_samples }

  site_count = match chromosome.sites {
    :too_many => fail Problem.too_many_sites
    :not_a_bit(site) => fail Problem.not_a_bit(site)
    :counted(count) => count
  }

  if sample == 0 { @panel = Panel.new(site_count) }
  if site_count != @panel.site_count { fail Problem.wrong_length(site_count, @panel.site_count) }
}

pub fn Piece.new() -> Piece { Piece {} }

pub fn Piece.add_line(edit self, line: [u8]) {
  @line_count += 1
  content = content_of(line) else return
  (name, sites) = parse_fields(content, edit @words)
  @chromosomes.push(Chromosome { line: @line_count, name, sites })
}

// Adds the line that `text` begins with, and returns its size with its LF. Returns none if the line
// goes on past `text`.
pub fn Piece.add_first_line(edit self, text: [u8], is_end_of_input: Bool) -> Size? {
  if @add_like_last(text) is some(size) { return size }
  end = text.find_or_end('\n')
  if end == text.size and not is_end_of_input { return none }
  @add_line(text[..end])
  min(end + 1, text.size)
}

// Tries the line as one with as many sites as the last. If they're all bits, there's no LF among
// them, which saves a search.
fn Piece.add_like_last(edit self, text: [u8]) -> Size? {
  site_count = try @chromosomes.last()?.site_count()
  end = try likely_end(text, site_count)
  (count, word_count) = (@chromosomes.size, @words.size)
  @add_line(text[..end])
  if @chromosomes.get(count)?.site_count() == site_count { return end + 1 }

  @line_count -= 1
  @chromosomes.truncate(count)
  @words.truncate(word_count)
  none
}

// Makes room for this many more chromosomes like the last.
pub fn Piece.reserve(edit self, count: Size) {
  @words.reserve_exact(count * (@chromosomes.last()?.site_count() else 0).ceil_div(64))
}

pub fn Piece.is_empty(self) -> Bool { @chromosomes.is_empty() }

// Nothing after a bad line matters.
pub fn Piece.has_bad_line(self) -> Bool {
  @chromosomes.last() is some(last)
    and (last.site_count() is none or last.site_count() != @chromosomes[0].site_count())
}

// Returns where there's an LF, if `text` could begin with a line of this many sites. There's no
// other before the sites, or after them.
fn likely_end(text: [u8], site_count: Size) -> Size? {
  gap = text.first_items(longest_likely_name).find_in(separators)
  var end = site_count + if gap is some(at) and text[at] != '\n' { at + 1 } else { 0 }
  if (try text.get(end - 1)) is not '0' | '1' { return none }
  if text.get(end) == '\r' { end += 1 }
  if text.get(end) == '\n' { end } else { none }
}

// Adds the line's sites to `words`.
fn parse_fields(content: [u8], edit words: List<u64>) -> (Name, Sites) {
  (name, some(rest)) =
    content.cut_in(blanks) else return (:missing, parse_sites(content, edit words))
  sites = parse_sites(rest.trim_start(), edit words)
  (parse_name(name, sites), sites)
}

fn parse_sites(digits: [u8], edit words: List<u64>) -> Sites {
  if digits.size > max_sites { return :too_many }
  bits.pack(digits, edit words) catch mistake { return :not_a_bit(mistake.site) }
  :counted(digits.size)
}

fn parse_name(bytes: [u8], sites: Sites) -> Name {
  if sites == :counted(bytes.size) and bytes.all(byte => byte is '0' | '1') {
    return :like_the_sites
  }

  // Names are printed as they are, so one mustn't be able to break a row of the output.
  name = bytes.utf8() else return :unprintable
  if name.chars.any(c => c.is_unsafe_to_print()) { :unprintable } else { :written(name) }
}

// Returns none if the line is bad whatever the others say.
fn Chromosome.site_count(self) -> Size? {
  if @name is :missing | :written(_) and @sites is :counted(count) { count } else { none }
}
