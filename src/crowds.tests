import ./helpers { panel_of }
import ./panel { Pair }

// The first two are the same throughout, and the third joins them in windows 1, 2 and 4.
const family: List<Text> = ["00000", "00000", "10010"]
const strict = Rules { width: 1, min_length: 1, max_mismatches: 0, max_group: 2 }

// Returns a lead of the first two, as it would be if they matched only in these windows.
fn lead(start: Site, end: Site) -> Lead {
  other = ("1".repeat(start) + "0".repeat(end - start)).pad_end(5, '1')
  var meter = Meter()
  Lead(panel_of(["00000", other]), strict, Pair { first: 0, second: 1 }, start, end, 5, edit meter)
    else panic("every match is long enough")
}

// Returns the leads that are kept, and whether a dropped one goes on.
fn sifted(leads: [Lead], from: Site) -> (List<(Int, Int)>, Dropped) {
  var lists: List<List<Lead>> = [copy leads], meter = Meter()
  dropped = drop_crowded(edit lists, panel_of(family), strict, from, 5, edit meter)
  (lists.flatten().map(it => (Int(it.start), Int(it.first_mismatch))).sorted(), dropped)
}

test "a lead is kept if any of its windows isn't crowded" {
  expect sifted([lead(0, 3), lead(1, 3), lead(1, 5), lead(3, 4)], 0)
    == ([(0, 3), (1, 5), (3, 4)], :all_end)
}

test "only the windows of the batch count, and a crowded lead at its end may start later" {
  expect sifted([lead(0, 3)], 1) == ([], :all_end)
  expect sifted([lead(0, 5)], 4) == ([], :some_go_on)
}

test "it gives up if the crowded leads have more windows than the samples do" {
  expect sifted(List.filled(16, lead(1, 3)), 0) fails :crowds
}

test "a group too large for a tally's counts is still judged exactly" {
  panel = panel_of(List.filled(300, "00000") + ["11111"])
  for (max_group, kept) in [(299, 0), (300, 1)] {
    var lists: List<List<Lead>> = [[lead(0, 3)]], meter = Meter()
    expect drop_crowded(edit lists, panel, Rules { ..strict, max_group }, 0, 5, edit meter)
      == :all_end
    expect lists.flatten().size == kept
  }
}
