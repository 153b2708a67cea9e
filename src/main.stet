// The command line, and all input and output.
import cli
import io
import ./panel { Width }
import ./runs { Rules, Segment }
import ./samples { BadLine, Samples }
import ./search

// Finds long stretches that made-up chromosomes share.
type Command =
  | find(file: cli.FileOrDash?, Find)  // list the shared segments in FILE or standard input

data Find {
  window: Width = 64,          // sites in each window, from 1 to 64
  min_length: Length = 2000,   // sites in the shortest segment to report
  mismatches: Size = 1,        // mismatching windows that a segment may have in all
  max_group: GroupSize = 100,  // a window that more samples share can't start a match
  stats: Bool,                 // print counts on standard error
}

type Length = Size where it >= 1, "must be at least 1"
type GroupSize = Size where it >= 2, "must be at least 2"

Command is cli.Cli

Find is cli.Cli {
  window as "-w --window SITES",
  min_length as "-l --min-length SITES",
  mismatches as "-m --mismatches N",
  max_group as "-g --max-group N"
}

const segment_header = "first\tsecond\tstart\tend\tlength\tmismatches\n"

fn main() -> u8 {
  command = cli.read<Command>("segments") catch e { return cli.report(e) }
  match command {
    :find(file, options) => find(file?.path(), options)
  }
}

fn find(input: Path?, options: Find) -> u8 {
  var samples = Samples.new()
  io.reader_or_stdin(input).each_line(line => samples.add_line(line)) catch e {
    return match e {
      BadLine(bad) => io.report(1, "segments: {bad}")
      io.Error(reason) => io.report(2, "segments: {reason}")
    }
  }

  rules = Rules {
    width: options.window,
    min_length: options.min_length,
    max_mismatches: options.mismatches,
    max_group: options.max_group,
  }

  var row = "", segment_count = 0, peak_runs = 0
  io.with_stdout(add => {
    add(segment_header)
    peak_runs = search.find_segments(samples.panel, rules, segment => {
      (first, second) = (samples.names[segment.pair.first], samples.names[segment.pair.second])
      write_row(edit row, first, second, segment)
      add(row)
      segment_count += 1
    })
  }) catch e {
    return io.report(3, "segments: the output is incomplete: {e}")
  }

  if options.stats {
    sizes = "samples={samples.panel.sample_count} sites={samples.panel.site_count}"
    io.print_error("{sizes} segments={segment_count} peak_runs={peak_runs}")
  }

  0
}

fn write_row(edit row: Text, first: Str, second: Str, segment: Segment) {
  length = segment.end - segment.start
  row.clear()
  row.add("{first}\t{second}\t{segment.start}\t{segment.end}\t{length}\t{segment.mismatches}\n")
}
