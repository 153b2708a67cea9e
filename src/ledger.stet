// The one way from the search to the output.
//
// Only this module can make a Report, and it takes a proof of the rules. A Report can't be
// copied, and it's all that can be printed.
import ./buckets
import ./found { Found, are_apart, are_sound, is_hit }
import ./panel { Panel }
import ./rules { Rules, Segment }

// All that one search has reported. It exists only in the proof.
pub unique type Ledger { pub readonly entries: ProofOnly<List<Found>> }

// Some segments, in a list for each shard.
pub unique type Report { lists: List<List<Found>> }

pub spec fn all_of(lists: [List<Found>]) -> [Found] { lists.flat_map(list => list) }

pub fn Ledger.new() -> Ledger {
  claim result.entries.size == 0

  Ledger { entries: proof_only([]) }
}

// Each segment has to keep the rules, and share no site with another, here or in an earlier report.
pub fn Ledger.enter(
  edit self,
  take lists: List<List<Found>>,
  panel: Panel,
  rules: Rules,
) -> Report {
  proved require are_sound(all_of(lists), panel, rules), are_apart(@entries + all_of(lists))
  claim identical(@entries, old @entries + all_of(old lists)) and identical(result.lists, old lists)

  @entries = proof_only(@entries + all_of(lists))
  Report { lists }
}

// Ends the search. Every stretch that qualifies has to have its first site in an entry.
pub fn Ledger.close(take self, panel: Panel, rules: Rules) {
  proved require every wanted: Segment {
    if wanted.qualifies(panel, rules) { is_hit(@entries, wanted) }
  }
}

pub spec fn Report.has(self, segment: Segment) -> Bool {
  any it in all_of(@lists) { it.segment() == segment }
}

pub fn Report.size(self) -> Int { @lists.sum(list => list.size) }

// Returns the segments in the order that their runs lapsed, and then by pair.
pub fn Report.into_rows(take self) -> List<Found> {
  claim is_permutation(result, all_of(old @lists))
  claim every at in 1..result.size { result[at - 1].lapse <= result[at].lapse }

  Report { lists } = take self
  if lists.is_empty() { return [] }
  var first = Int.max_value(), last = 0
  for list in lists {
    for it in list { (first, last) = (min(first, it.lapse), max(last, it.lapse)) }
  }

  var sorted =
    buckets.sort_into(lists.map(list => list[..]), last - first + 1, it => it.lapse - first)
  take sorted.items
}
