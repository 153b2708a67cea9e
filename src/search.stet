// Finds the shared segments of a panel, one window at a time.
import ./groups { Groups }
import ./panel { Panel }
import ./runs { Rules, RunTable, Segment }

// Passes each segment to `report` as soon as it has ended, so that they needn't be kept. Returns
// the most runs that were alive at once.
pub fn find_segments<E>(panel: Panel, rules: Rules, report: fn(Segment) fails E) -> Size {
  var groups = Groups.new(panel.sample_count), table = RunTable.new()
  var found = List<Segment>(), peak_runs: Size = 0

  // Sites after the last whole window are too few to be evidence, and only affect endpoints.
  window_count = panel.site_count / rules.width
  for window in 0..window_count {
    start = window * rules.width
    groups.fill(panel, start, rules.width, rules.max_group)
    table.extend(panel, rules, start, groups.words, edit found)
    table.seed(panel, rules, start, groups)
    peak_runs = max(peak_runs, table.size())
    if window == window_count - 1 { table.finish(panel, rules, start + rules.width, edit found) }
    for segment in found { report(segment) }
    found.clear()
  }

  peak_runs
}
