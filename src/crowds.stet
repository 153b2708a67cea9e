// Keeps the leads that may start a run, which takes a window that isn't crowded.
//
// Any one of a lead's windows will do. So a few windows that between them fall in every lead are
// grouped first, and others only for the leads that were crowded there.
import parallel
import ./groups { crowded_words }
import ./panel { Panel, Site, window_of }
import ./runs { Lead, Rules }

// What's known of the windows from `from` up to `until`.
type Crowds {
  rules: Rules,
  from: Site,
  until: Site,
  words: Map<Int, Set<u64>> = Map(),  // each grouped window's crowded words
}

// Deletes the leads that have only crowded windows from `from` up to `until`. Returns whether any
// of those goes on past there, or none if it would be quicker to seed from every window.
pub fn drop_crowded(
  edit lists: [List<Lead>],
  panel: Panel,
  rules: Rules,
  from: Site,
  until: Site,
) -> Bool? {
  if rules.max_group >= panel.sample_count() { return false }
  var crowds = Crowds { rules, from, until }
  chosen = crowds.choose_windows(lists)
  crowds.group(panel, chosen)
  if crowds.words.all((_, words) => words.is_empty()) { return false }

  doubtful = parallel
    .map(lists, leads => leads.filter(lead => {
      (first, _) = crowds.windows_of(lead)
      at = chosen.partition_point(window => window < first)
      crowds.is_crowded(panel, lead, chosen[at])
    }))
    .flatten()

  var is_needed = List.filled(until - from, false), work = 0
  for lead in doubtful {
    (first, end) = crowds.windows_of(lead)
    work += end - first
    if work > 2 * panel.sample_count() * (until - from) { return none }
    is_needed[first - from..end - from].fill(true)
  }

  crowds.group(panel, List
    .filled_by(until - from, i => from + i)
    .filter(window => { is_needed[window - from] and not crowds.words.has(window) }))

  goes_on = parallel.map_parts(
    edit lists,
    List.filled_by(lists.size + 1, i => i),
    (_, edit part) => {
      var any = false
      part[0].retain(lead => {
        may_start = crowds.may_start(panel, lead)
        any = any or (not may_start and lead.first_mismatch == until)
        may_start
      })

      any
    },
  )

  goes_on.has(true)
}

inline fn Crowds.windows_of(self, lead: Lead) -> (Int, Int) {
  (max(Int(lead.start).ceil_div(@rules.width), @from), Int(lead.first_mismatch))
}

// Returns the fewest windows that include one of each lead's.
fn Crowds.choose_windows(self, lists: [List<Lead>]) -> List<Int> {
  // For each window, the latest start of a lead that ends with it.
  var latest = List.filled(@until - @from, -1)
  for leads in lists {
    for lead in leads {
      edit start = latest[lead.first_mismatch - 1 - @from]
      start = max(start, lead.start)
    }
  }

  var chosen = List<Int>()
  for i, start in latest {
    if start >= 0 and (chosen.is_empty() or chosen[chosen.size - 1] * @rules.width < start) {
      chosen.push(@from + i)
    }
  }

  chosen
}

fn Crowds.group(edit self, panel: Panel, windows: [Int]) {
  rules = @rules
  found = parallel.map(windows, window => {
    var words = List.filled(panel.sample_count(), u64(0))
    panel.read_window(window * rules.width, rules.width, edit words)
    crowded_words(words, rules.max_group)
  })

  for i, words in found { @words[windows[i]] = words }
}

// A window that hasn't been grouped counts as crowded.
fn Crowds.is_crowded(self, panel: Panel, lead: Lead, window: Int) -> Bool {
  words = @words.get(window) else return true
  not words.is_empty()
    and words.has(window_of(panel.row(lead.pair.first), window * @rules.width, @rules.width))
}

fn Crowds.may_start(self, panel: Panel, lead: Lead) -> Bool {
  (first, end) = @windows_of(lead)
  for window in first..end {
    if not @is_crowded(panel, lead, window) { return true }
  }

  false
}
