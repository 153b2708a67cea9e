// Adds up each pair's tracts, and ranks the pairs by how much they share.
import ./centimorgans { Centimorgans, write_thousandths }
import ./names { Names }
import ./panel { Pair }
import ./tracts { Tract }

// A row of the match list. The lengths are in thousandths of a centimorgan.
pub data Row { pair: Pair, total: Int, longest: Int, tracts: [Tract] }

// The tracts have to be in order of pair, and then of start.
pub fn rank(tracts: [Tract], min_total: Centimorgans) -> List<Row> {
  var rows = List<Row>(), from = 0
  while from < tracts.size {
    row = first_row(tracts[from..])
    from += row.tracts.size
    if min_total.is_reached_by(row.total) { rows.push(row) }
  }

  // The sort is stable, so ties stay in order of pair.
  rows.sort_by_int(row => -row.total)
  rows
}

// Adds up the tracts of the pair that comes first.
fn first_row(tracts: [Tract]) -> Row {
  pair = tracts[0].pair
  var count = 0, total = 0, longest = 0
  while count < tracts.size and tracts[count].pair == pair {
    total += tracts[count].length
    longest = max(longest, tracts[count].length)
    count += 1
  }

  Row { pair, total, longest, tracts: tracts[..count] }
}

pub fn Row.write(self, names: Names, edit text: List<u8>) {
  for sample in [@pair.first, @pair.second] {
    names.write(sample, edit text)
    text.push('\t')
  }

  for length in [@total, @longest] {
    write_thousandths(length, edit text)
    text.push('\t')
  }

  text.extend_number(@tracts.size, 10)
  for at, tract in @tracts {
    text.push(if at == 0 { '\t' } else { ',' })
    text.extend_number(tract.start, 10)
    text.push('-')
    text.extend_number(tract.end, 10)
  }

  text.push('\n')
}
