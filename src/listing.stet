// Prints the segments, a row for each.
import ./ledger { Report }
import ./names { Names }
import ./rules { Segment }

pub const header = "first\tsecond\tstart\tend\tlength\tmismatches\n"

// These rows stay in a core's cache until they're written.
const rows_per_write = 4096

pub type OutputLost {}

pub type Listing { pub readonly row_count: Int, text: List<u8> }

pub fn Listing.new() -> Listing { Listing { row_count: 0, text: [] } }

// It doesn't wait as a task would, so it can run beside the search.
pub fn Listing.print(edit self, names: Names, take report: Report) {
  found = report.into_rows()
  for batch in found.chunks(rows_per_write) {
    @text.clear()
    for it in batch { write_row(edit @text, names, it.segment()) }
    Stdout.write(@text)
    @row_count += batch.size
    if @row_count % rows_per_write < batch.size
        and Stdout.flush() is :failed(reason)
        and reason is not :busy {
      fail OutputLost {}
    }
  }
}

inline fn write_row(edit text: List<u8>, names: Names, segment: Segment) {
  names.write(segment.pair.first, edit text)
  text.push('\t')
  names.write(segment.pair.second, edit text)
  for number in [segment.start, segment.end, segment.end - segment.start, segment.mismatches] {
    text.push('\t')
    text.extend_number(number, 10)
  }

  text.push('\n')
}
