// Reads chromosomes from text. Each line is `NAME BITS`, or just `BITS`.
import ./bits
import ./panel { Panel, max_samples, max_sites }

const blanks = ascii_set(" \t")
const separators = ascii_set(" \t\n")

// A line with a longer name is only slower to read.
const longest_likely_name = 256

pub type Problem =
  | bad_name
  | repeated_name
  | not_a_bit(site: Int)
  | wrong_length(sites: Size, expected: Size)
  | too_many_sites
  | too_many_samples

pub data BadLine { number: Int, problem: Problem }

BadLine is Shown {
  fn text(self) -> LogLine {
    reason: LogLine = match @problem {
      :bad_name => "a name must be UTF-8, with no control characters"
      :repeated_name => "an earlier chromosome has the same name"
      :not_a_bit(site) => "site {site} is neither 0 nor 1"
      :wrong_length(sites, expected) => "the length is {sites}, but the first one's is {expected}"
      :too_many_sites => "a chromosome can have at most {max_sites} sites"
      :too_many_samples => "there can be at most {max_samples} chromosomes"
    }

    "line {@number}: {reason}"
  }
}

// What one line says, before it's checked against the others.
pub type Chromosome { name: Text?, site_count: Size, words: List<u64>, problem: Problem? }

// The chromosomes in some lines that follow one another, which can be parsed apart from the rest.
pub type Piece {
  chromosomes: List<(Int, Chromosome)> = [],  // each with the number of its line in the piece
  line_count: Int = 0,
}

pub type Samples {
  pub readonly panel: Panel,
  pub readonly names: List<Text>,  // by sample number
  taken_names: Set<Text>,
  line_count: Int,
}

pub fn Samples.new() -> Samples {
  Samples { panel: Panel.new(0), names: [], taken_names: Set(), line_count: 0 }
}

pub fn Samples.add_line(edit self, line: [u8]) {
  @line_count += 1
  if parse_line(line) is some(chromosome) { @add(@line_count, chromosome) }
}

pub fn Samples.add_piece(edit self, take piece: Piece) {
  Piece { chromosomes, line_count } = take piece
  for (number, chromosome) in take chromosomes { @add(@line_count + number, chromosome) }
  @line_count += line_count
}

fn Samples.add(edit self, number: Int, take chromosome: Chromosome) {
  @add_chromosome(chromosome) catch problem { fail BadLine { number, problem } }
}

fn Samples.add_chromosome(edit self, take chromosome: Chromosome) {
  if chromosome.problem == :bad_name { fail Problem.bad_name }
  name = (take chromosome.name) else "{@names.size + 1}"
  if @taken_names.has(name) { fail Problem.repeated_name }
  if @names.size == max_samples { fail Problem.too_many_samples }
  if chromosome.problem is some(problem) { fail problem }
  site_count = chromosome.site_count
  if @names.is_empty() { @panel = Panel.new(site_count) }
  if site_count != @panel.site_count { fail Problem.wrong_length(site_count, @panel.site_count) }

  @panel.add(take chromosome.words)
  @taken_names.add(name)
  @names.push(name)
}

pub fn Piece.new() -> Piece { Piece {} }

// Adds the line that `text` begins with, and returns its size with its LF. Returns none if the line
// goes on past `text`.
pub fn Piece.add_first_line(edit self, text: [u8], is_end_of_input: Bool) -> Size? {
  // If a line that's as long as the last turns out to be all bits, it needn't be searched for an
  // LF.
  if @chromosomes.last() is some((_, previous))
      and likely_end(text, previous.site_count) is some(end)
      and parse_line(text[..end]) is some(chromosome)
      and chromosome.problem is none
      and chromosome.site_count == previous.site_count {
    @line_count += 1
    @chromosomes.push((@line_count, chromosome))
    return end + 1
  }

  end = text.find_or_end('\n')
  if end == text.size and not is_end_of_input { return none }
  @line_count += 1
  if parse_line(text[..end]) is some(chromosome) { @chromosomes.push((@line_count, chromosome)) }
  min(end + 1, text.size)
}

// Nothing after a bad line matters.
pub fn Piece.has_bad_line(self) -> Bool { @chromosomes.last()?.1.problem is not none }

// Returns where there's an LF, if `text` could begin with a line of this many sites. There's no
// other before the sites.
fn likely_end(text: [u8], site_count: Size) -> Size? {
  gap = text.first_items(longest_likely_name).find_in(separators)
  var end = site_count + if gap is some(at) and text[at] != '\n' { at + 1 } else { 0 }
  if text.get(end) == '\r' { end += 1 }
  if text.get(end) == '\n' { end } else { none }
}

// Returns none for a blank line or a comment.
fn parse_line(line: [u8]) -> Chromosome? {
  content = line.trim()
  if content.is_empty() or content[0] == '#' { return none }
  var name: Text? = none, digits = content
  words = {
    if content.cut_in(blanks) is (given, some(rest)) {
      name = parse_name(given)
      digits = rest.trim_start()
    }

    if digits.size > max_sites { fail Problem.too_many_sites }
    bits.pack(digits) catch mistake { fail Problem.not_a_bit(mistake.site) }
  } catch problem {
    return Chromosome { name, site_count: 0, words: [], problem }
  }

  Chromosome { name, site_count: digits.size, words, problem: none }
}

// Names are printed as they are, so one mustn't be able to break a row of the output.
fn parse_name(bytes: [u8]) -> Text {
  name = bytes.utf8() else fail Problem.bad_name
  if name.chars.any(c => c.is_unsafe_to_print()) { fail Problem.bad_name }
  name
}
