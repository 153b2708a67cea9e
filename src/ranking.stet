// Adds up each pair's tracts, and ranks the pairs by how much they share.
import ./centimorgans { Centimorgans, write_thousandths }
import ./names { Names }
import ./panel { Pair }
import ./selection { Selection }
import ./tracts { Tract, are_by_pair }

// A row of the match list. The lengths are in thousandths of a centimorgan.
pub data Row { pair: Pair, total: Int, longest: Int, tracts: [Tract] }

spec fn Row.adds_up(self) -> Bool {
  @total == total_of(@tracts)
    and (every tract in @tracts { tract.length <= @longest })
    and any tract in @tracts { tract.length == @longest }
}

spec fn Row.is_above(self, other: Row) -> Bool {
  @total > other.total or (@total == other.total and @pair.rank() < other.pair.rank())
}

spec fn Row.comes_before(self, other: Row, selection: Selection) -> Bool {
  (own, others) = (selection.group(@pair), selection.group(other.pair))
  own < others or (own == others and @is_above(other))
}

spec fn total_of(tracts: [Tract]) -> Int { tracts.sum(tract => tract.length) }

spec fn of_pair(tracts: [Tract], pair: Pair) -> [Tract] { tracts.filter(it => it.pair == pair) }

pub fn rank(tracts: [Tract], min_total: Centimorgans, selection: Selection) -> List<Row> {
  proved require are_by_pair(tracts)
  claim every row in result {
    row.tracts == of_pair(tracts, row.pair)
      and row.adds_up()
      and 1000 * row.total >= min_total.millionths
  }

  claim every tract in tracts {
    if 1000 * total_of(of_pair(tracts, tract.pair)) >= min_total.millionths {
      any row in result { row.pair == tract.pair }
    }
  }

  claim every later in 0..result.size {
    every at in 0..later {
      result[at].pair != result[later].pair and result[at].comes_before(result[later], selection)
    }
  }

  var rows = List<Row>(), from = 0
  while from < tracts.size {
    invariant from == 0 or from == tracts.size or tracts[from - 1].pair != tracts[from].pair

    invariant every row in rows { from > 0 and row.pair.rank() <= tracts[from - 1].pair.rank() }

    // No pair that has been passed is without the row that it should have.
    invariant every tract in tracts[..from] {
      if 1000 * total_of(of_pair(tracts, tract.pair)) >= min_total.millionths {
        any row in rows { row.pair == tract.pair }
      }
    }

    invariant every later in 0..rows.size {
      every at in 0..later { rows[at].pair.rank() < rows[later].pair.rank() }
    }

    row = first_row(tracts[from..])
    proof run_is_all(tracts, from, from + row.tracts.size, row.pair)
    from += row.tracts.size
    if min_total.is_reached_by(row.total) { rows.push(row) }
  }

  // The sorts are stable, so ties stay in order of pair, and each group in order of total.
  rows.sort_by_int(row => -row.total)
  if not selection.named.is_empty() { rows.sort_by_int(row => selection.group(row.pair)) }
  rows
}

// Adds up the tracts of the pair that comes first.
fn first_row(tracts: [Tract]) -> Row {
  claim 0 < result.tracts.size <= tracts.size and result.tracts == tracts[..result.tracts.size]
  claim every at in 0..result.tracts.size { tracts[at].pair == result.pair }
  claim result.tracts.size == tracts.size or tracts[result.tracts.size].pair != result.pair
  claim result.adds_up()

  pair = tracts[0].pair
  var count = 0, total = 0, longest = 0
  while count < tracts.size and tracts[count].pair == pair {
    // The total and the longest are those of the tracts that have been counted.
    invariant total == total_of(tracts[..count])
    invariant every at in 0..count { tracts[at].length <= longest }
    invariant if count == 0 {
      longest == 0
    } else {
      any at in 0..count { tracts[at].length == longest }
    }

    total += tracts[count].length
    longest = max(longest, tracts[count].length)
    count += 1
  }

  Row { pair, total, longest, tracts: tracts[..count] }
}

proof fn run_is_all(tracts: [Tract], from: Int, to: Int, pair: Pair) {
  require 0 <= from <= to <= tracts.size
  require every at, tract in tracts { (tract.pair == pair) == (from <= at < to) }
  claim of_pair(tracts, pair) == tracts[from..to]
}

pub fn write_table<E>(rows: [Row], names: Names, add: fn([u8]) fails E) {
  add("first\tsecond\ttotal\tlongest\tcount\ttracts\n")
  var line = List<u8>()
  for row in rows {
    line.clear()
    row.write(names, edit line)
    add(line)
  }
}

fn Row.write(self, names: Names, edit text: List<u8>) {
  for sample in [@pair.first, @pair.second] {
    names.write(sample, edit text)
    text.push('\t')
  }

  for length in [@total, @longest] {
    write_thousandths(length, edit text)
    text.push('\t')
  }

  text.extend_number(@tracts.size, 10)
  for at, tract in @tracts {
    text.push(if at == 0 { '\t' } else { ',' })
    text.extend_number(tract.start, 10)
    text.push('-')
    text.extend_number(tract.end, 10)
  }

  text.push('\n')
}
