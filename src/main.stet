// The command line.
import cli
import io
import system
import ./centimorgans { Centimorgans }
import ./genetic_map { BadMap }
import ./hidden { find_hidden, is_hidden }
import ./input { NoChromosomes }
import ./listing { Listing }
import ./panel { SampleCount, Width, max_sites }
import ./population { Population, Recipe }
import ./ranking
import ./rules { Rules }
import ./samples { BadLine, Samples }
import ./search
import ./selection { Selection, UnknownNames }
import ./tracts { Gap, Joiner, Joining }

// Finds long stretches that made-up chromosomes share.
type Command =
  // list the shared segments in FILE or standard input
  | find(file: cli.FileOrDash?, Matching, Find)

  // rank the pairs in FILE or standard input by how much they share
  | relatives(file: cli.FileOrDash?, Matching, Relatives)

  // print made-up chromosomes
  | generate(Generate)

data Matching {
  window: Width = 64,          // sites in each window
  min_length: Length = 2000,   // sites in the shortest segment to report
  mismatches: Size = 1,        // mismatching windows that a segment may have in all
  max_group: GroupSize = 100,  // a window that more samples share can't start a match
}

data Find {
  stats: Bool,  // print counts on standard error
}

data Relatives {
  max_gap: Gap = 0,  // join a pair's segments across at most this many sites
  map: cli.File?,  // lines of SITE CM; without it, site k is at k/1000 cM
  min_tract: Centimorgans = Centimorgans {},  // drop shorter tracts
  min_total: Centimorgans = Centimorgans {},  // drop pairs whose remaining tracts total less
  names: List<cli.AnyText>,  // print just the rows that have this sample
}

data Generate {
  samples: SampleCount = 100,   // how many chromosomes
  sites: Span = 10_000,         // sites in each
  founders: Size = 0,           // make each a mosaic of N founders, or with 0, of independent sites
  stretch: Span = 300,          // mean sites from one founder in a row
  planted: Size = 0,            // pairs to plant a shared segment in
  planted_length: Span = 3000,  // sites in each planted segment
  errors: Size = 0,             // sites that differ inside each planted segment
  seed: Int = 1,                // the same seed and options give the same chromosomes
  truth: cli.File?,             // where to list the planted segments
}

type Span = Int where 1 <= it <= max_sites
type Length = Int where it >= 1
type GroupSize = Int where it >= 2

Command is cli.Cli

Find is cli.Cli

Matching is cli.Cli {
  window as "-w --window SITES",
  min_length as "-l --min-length SITES",
  mismatches as "-m --mismatches N",
  max_group as "-g --max-group N"
}

Relatives is cli.Cli {
  max_gap as "--max-gap SITES",
  map as "--map PATH",
  min_tract as "--min-tract CM",
  min_total as "--min-total CM",
  names as "--for NAME"
}

Generate is cli.Cli {
  samples as "-n --samples N",
  stretch as "--stretch SITES",
  planted_length as "--planted-length SITES"
}

// Lost input can't pass for a panel with no matches.
claim before search.find_segments(searched, _, _, _, _) { searched.sample_count() > 0 }

// No search goes without the warning, if it needs one.
claim before search.find_segments(searched, given, _, _, _) {
  any warn_of_hidden(samples, rules, _) returned _ {
    identical(samples.panel, searched) and rules == given
  }
}

fn main() -> u8 {
  command = cli.read<Command>("segments") catch e { return cli.report(e) }
  run(command)
}

// Returns the exit code. A command that can't use its input fails, and this says why.
fn run(command: Command) -> u8 {
  claim search.find_segments.calls.size <= 1
  claim if result == 0 and command is not :generate(_) { search.find_segments called }
  claim before search.find_segments(_, given, _, _, _) { command.asks_for(given) }

  match command {
    :find(file, matching, options) => find(file?.path(), matching, options)
    :relatives(file, matching, options) =>
      relatives(file?.path(), options.map?.path(), matching, options)
    :generate(options) => generate(options.truth?.path(), options)
  } catch e {
    match e {
      BadLine(bad) => io.report(1, "segments: {bad}")
      BadMap(bad) => io.report(1, "segments: {bad}")
      NoChromosomes(lost) => io.report(1, "segments: {lost}")
      io.Error(reason) => io.report(2, "segments: {reason}")
      UnknownNames(unknown) => report_unknown_names(unknown)
    }
  }
}

fn Matching.rules(self) -> Rules {
  Rules {
    width: @window,
    min_length: @min_length,
    max_mismatches: @mismatches,
    max_group: @max_group,
  }
}

spec fn Command.asks_for(self, rules: Rules) -> Bool {
  match self {
    :find(_, matching, _) | :relatives(_, matching, _) => rules.width == matching.window
      and rules.min_length == matching.min_length
      and rules.max_mismatches == matching.mismatches
      and rules.max_group == matching.max_group
    :generate(_) => false
  }
}

fn find(path: Path?, matching: Matching, options: Find) -> u8 {
  samples = input.read_samples(path)
  rules = matching.rules()
  warn_of_hidden(samples, rules, Selection.everyone())
  var printed = Listing.new(), peak_runs: Size? = none
  io.with_stdout(add => {
    add(listing.header)

    // If the listing stops the search, with_stdout goes on to say why the output was lost.
    peak_runs = search.find_segments(samples.panel, rules, options.stats, (take report) => {
      printed.print(samples.names, report)
    }) catch _ {
      none
    }
  }) catch e {
    return report_lost_output(e)
  }

  if peak_runs is some(peak) {
    sizes = "samples={samples.panel.sample_count()} sites={samples.panel.site_count}"
    io.print_error("{sizes} segments={printed.row_count} peak_runs={peak}")
  }

  0
}

fn relatives(path: Path?, map_path: Path?, matching: Matching, options: Relatives) -> u8 {
  claim before io.with_stdout(_) { Selection.by_name returned _ }

  map = input.read_map(map_path) catch io.Error(reason) {
    return io.report(2, "segments: map: {reason}")
  }

  samples = input.read_samples(path)
  selection = Selection.by_name(samples.names, options.names.map(name => name.text()))

  // Every sample is searched, since those that aren't named can still crowd a window.
  rules = matching.rules()
  warn_of_hidden(samples, rules, selection)
  joining = Joining { max_gap: options.max_gap, min_tract: options.min_tract, selection }
  var joiner = Joiner.new(samples.panel, rules, map, joining)
  _ = search.find_segments(samples.panel, rules, false, (take report) => joiner.add_report(report))
  kept = joiner.finish().kept

  rows = ranking.rank(kept, options.min_total, selection)
  io.with_stdout(add => ranking.write_table(rows, samples.names, add)) catch e {
    return report_lost_output(e)
  }

  0
}

// Without this, a chromosome in a crowd would look as if it had no relatives.
fn warn_of_hidden(samples: Samples, rules: Rules, selection: Selection) {
  claim io.print_error.calls.size <= 1
  claim (io.print_error called) == any sample in 0..samples.panel.sample_count() {
    selection.has_sample(sample) and is_hidden(samples.panel, rules, sample)
  }

  hidden = find_hidden(samples.panel, rules, selection)
  first = hidden.first_from(0) else return
  var name = List<u8>()
  samples.names.write(first, edit name)
  which = "in {hidden.count()} of the chromosomes, first {name.utf8_lossy()}"
  io.print_error("segments: warning: every window is crowded {which}")
}

fn generate(truth: Path?, options: Generate) -> u8 {
  recipe = Recipe {
    samples: options.samples,
    sites: options.sites,
    founders: options.founders,
    stretch: options.stretch,
    planted: options.planted,
    planted_length: options.planted_length,
    errors: options.errors,
    seed: options.seed,
  }

  made = Population.new(recipe) catch problem {
    return cli.report(cli.invalid("segments", problem.message))
  }

  if truth is some(path) {
    io.save_or_print(path, add => add(made.truth_table())) catch e { return report_lost_output(e) }
  }

  io.with_stdout(add => made.write_chromosomes(add)) catch e { return report_lost_output(e) }

  0
}

fn report_unknown_names(unknown: UnknownNames) -> u8 {
  for name in unknown.names {
    Log.line("segments: --for: no chromosome has this name: {system.unquoted_line(name)}")
  }

  2
}

fn report_lost_output(error: io.Error) -> u8 {
  io.report(3, "segments: the output is incomplete: {error}")
}
