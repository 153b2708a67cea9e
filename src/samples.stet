// Reads chromosomes from text. Each line is `NAME BITS`, or just `BITS`.
import ./bits
import ./panel { Panel, Site, max_samples, max_sites }

const blanks = ascii_set(" \t")

pub type Problem =
  | bad_name
  | repeated_name
  | not_a_bit(site: Int)
  | wrong_length(sites: Size, expected: Size)
  | too_many_sites
  | too_many_samples

pub data BadLine { number: Int, problem: Problem }

BadLine is Shown {
  fn text(self) -> LogLine {
    reason: LogLine = match @problem {
      :bad_name => "a name must be UTF-8, with no control characters"
      :repeated_name => "an earlier chromosome has the same name"
      :not_a_bit(site) => "site {site} is neither 0 nor 1"
      :wrong_length(sites, expected) => "the length is {sites}, but the first one's is {expected}"
      :too_many_sites => "a chromosome can have at most {max_sites} sites"
      :too_many_samples => "there can be at most {max_samples} chromosomes"
    }

    "line {@number}: {reason}"
  }
}

pub type Samples {
  pub readonly panel: Panel,
  pub readonly names: List<Text>,  // by sample number
  taken_names: Set<Text>,
  line_count: Int,
  words: List<u64>,  // scratch space for one chromosome
}

pub fn Samples.new() -> Samples {
  Samples { panel: Panel.new(0), names: [], taken_names: Set(), line_count: 0, words: [] }
}

pub fn Samples.add_line(edit self, line: [u8]) {
  @line_count += 1
  content = line.trim()
  if content.is_empty() or content[0] == '#' { return }
  @add_chromosome(content) catch problem { fail BadLine { number: @line_count, problem } }
}

fn Samples.add_chromosome(edit self, content: [u8]) {
  (name, digits) = match content.cut_in(blanks) {
    (given, some(rest)) => (parse_name(given), rest.trim_start())
    (all, none) => ("{@names.size + 1}", all)
  }

  if @taken_names.has(name) { fail Problem.repeated_name }
  if @names.size == max_samples { fail Problem.too_many_samples }
  site_count = Site.of(digits.size) else fail Problem.too_many_sites
  bits.pack(digits, edit @words) catch mistake { fail Problem.not_a_bit(mistake.site) }
  if @names.is_empty() { @panel = Panel.new(site_count) }
  if site_count != @panel.site_count { fail Problem.wrong_length(site_count, @panel.site_count) }

  @panel.add(@words)
  @taken_names.add(name)
  @names.push(name)
}

// Names are printed as they are, so one mustn't be able to break a row of the output.
fn parse_name(bytes: [u8]) -> Text {
  name = bytes.utf8() else fail Problem.bad_name
  if name.chars.any(c => c.is_unsafe_to_print()) { fail Problem.bad_name }
  name
}
