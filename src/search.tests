import ./examples { panel_of }

fn segments_of(chromosomes: [Text], rules: Rules) -> List<Segment> {
  var found = List<Segment>()
  _ = find_segments(panel_of(chromosomes), rules, segment => found.push(segment))
  found
}

// Searches chromosomes that are drawn with a space after each window of four sites.
fn search(drawings: [Str], min_length: Size, max_mismatches: Size, max_group: Size = 2) -> Text {
  rules = Rules { width: 4, min_length, max_mismatches, max_group }
  segments_of(drawings.map(drawing => drawing.replace(" ", "")), rules)
    .map(it => "{it.pair.first}&{it.pair.second} {it.start}..{it.end} ~{it.mismatches}")
    .join(", ")
}

// Compares one drawing with a chromosome of zeros, so that each 1 is a difference.
fn against_zeros(drawing: Str, min_length: Size, max_mismatches: Size) -> Text {
  search([drawing, drawing.replace("1", "0")], min_length, max_mismatches)
}

test against_zeros {
  // Endpoints reach into the windows on both sides, and the minimum length counts those sites.
  "0100 0000 0001 1111", 9, 0                 => "0&1 2..11 ~0"
  "0100 0000 0001 1111", 10, 0                => ""

  // They stop at the ends of the chromosome, even after the last whole window.
  "0000 0000", 8, 0                           => "0&1 0..8 ~0"
  "0000 0000 00", 1, 0                        => "0&1 0..10 ~0"
  "0000 0000 01", 1, 0                        => "0&1 0..9 ~0"
  "0000 1111 00", 1, 1                        => "0&1 0..4 ~0"

  // It takes a whole window to start a match.
  "1000 0001", 1, 9                           => ""
  "000", 1, 9                                 => ""

  // The allowance is for the whole segment, and isn't spent at its ends.
  "0000 0110 0000 0010 0000", 1, 0            => "0&1 0..5 ~0, 0&1 7..14 ~0, 0&1 15..20 ~0"
  "0000 0110 0000 0010 0000", 1, 1            => "0&1 0..14 ~1, 0&1 15..20 ~0"
  "0000 0110 0000 0010 0000", 1, 2            => "0&1 0..20 ~2"
  "1111 0000 1111 1111 0000 0111 1111", 1, 9  => "0&1 4..21 ~2"

  // A short match just before a segment doesn't use up its allowance.
  "0000 1111 0000 0000 0100 0000 0000", 20, 1 => "0&1 8..28 ~1"

  // Of two that overlap, only the first is reported.
  "0000 1111 0000 0000 0100 0000 0000", 17, 1 => "0&1 0..17 ~1"
}

test "crowded windows never start a match" {
  same = ["0000 0000", "0000 0000", "0000 0000"]
  expect search(same, 1, 0, max_group: 2) == ""
  expect search(same, 1, 0, max_group: 3) == "0&1 0..8 ~0, 0&2 0..8 ~0, 1&2 0..8 ~0"
}

test "crowded windows extend a match both ways, and aren't mismatches" {
  drawings = ["0000 0000 0000 0000", "0000 0000 0000 0000", "0000 1111 0000 0000"]
  expect search(drawings, 1, 0) == "0&1 0..16 ~0"
}

test "a crowded window doesn't start the next segment after a lapse" {
  drawings = ["0000 0001 0000 0000", "0000 0010 0000 0000", "1111 1111 0000 0000"]
  expect search(drawings, 1, 0) == "0&1 0..6 ~0"
}

test "there's nothing to find without a pair" {
  expect search([], 1, 0) == ""
  expect search(["0000"], 1, 0) == ""
}
