// Compares whole commands with the plain version, on drawn chromosomes and options.
import random
import server/scenarios { CommandResult, run_command, write_file }
import ../helpers { map_text, random_points, related_chromosomes, sparse_chromosomes }
import ../main { listing, match_list, warned, with_tool }
import ../model { decimal_text }
import ../rules { Rules }

// `hidden` has the names of those that count, in the order of the input.
fn plainly_warned(take result: CommandResult, hidden: [Text]) -> CommandResult {
  if hidden.first() is some(first) { warned(result, hidden.size, first) } else { result }
}

// The proofs begin at the packed chromosomes and end at a Report, so this covers what's outside
// them.
test "from text to rows, it gives the plain version's answer" (seed: Int) with scenarios {
  var rng = random.new(seed)
  rules = Rules {
    width: rng.between(4, 64),
    min_length: rng.between(20, 700),
    max_mismatches: rng.below(4),
    max_group: rng.between(2, 5),
  }

  chromosomes =
    related_chromosomes(edit rng, rng.between(2, 6), rules.min_length + rng.below(900), rules)
  names = List.filled_by(chromosomes.size, i => "n".repeat(rng.below(20)) + "{i}")
  input = List.filled_by(names.size, i => "{names[i]} {chromosomes[i]}\n").join("")
  rows = model.plain_answer(chromosomes, rules).segments.map(it => {
    "{names[it.pair.first]} {names[it.pair.second]} {it.start} {it.end} {it.end - it.start} {it.mismatches}"
  })

  hidden = model.plain_hidden(chromosomes, rules).map(sample => names[sample])
  options = "-w {rules.width} -l {rules.min_length} -m {rules.max_mismatches} -g {rules.max_group}"
  with_tool(() => {
    expect run_command("find {options}", input: input) == plainly_warned(listing(rows), hidden)
  })
}

test "from text to rows, relatives gives the plain version's answer" (seed: Int) with scenarios {
  var rng = random.new(seed)
  rules = Rules {
    width: rng.between(4, 32),
    min_length: rng.between(10, 200),
    max_mismatches: rng.below(3),
    max_group: rng.between(2, 5),
  }

  chromosomes = related_chromosomes(edit rng, rng.between(2, 6), rng.between(200, 800), rules)
  names = List.filled_by(chromosomes.size, i => "n{9 - i}")
  input = List.filled_by(names.size, i => "{names[i]} {chromosomes[i]}\n").join("")
  points = if rng.chance(0.5) { [] } else { random_points(edit rng, 900) }
  max_gap = rng.below(100)
  all = model.plain_tracts(model.plain_segments(chromosomes, rules), max_gap, points)
  minimums = List.filled_by(2, _ => 1000 * rng.below(2) * (rng.choice(all)?.length else 0))
  rows =
    model.plain_relatives(all.filter(it => 1000 * it.length >= minimums[0]), names, minimums[1])

  options = "-w {rules.width} -l {rules.min_length} -m {rules.max_mismatches} -g {rules.max_group}"
  filters = "--min-tract {decimal_text(minimums[0], 6)} --min-total {decimal_text(minimums[1], 6)}"
  map = if points.is_empty() { "" } else { " --map map" }
  command = "relatives {options} --max-gap {max_gap} {filters}{map}"
  chosen = List.filled_by(rng.between(1, 4), _ => names[rng.below(names.size)])
  hidden = model.plain_hidden(chromosomes, rules).map(sample => names[sample])
  lists = match_list(model.plain_match_lists(rows, chosen))
  with_tool(() => {
    write_file("map", map_text(points))
    expect run_command(command, input: input) == plainly_warned(match_list(rows), hidden)
    expect run_command("{command} --for {chosen.join(" --for ")}", input: input)
      == plainly_warned(lists, hidden.filter(name => chosen.has(name)))
  })
}

// The chromosomes differ in about two sites each, so many are one window short of being hidden.
test "it warns just if a chromosome that counts is hidden, and of how many" (seed: Int)
    with scenarios {
  var rng = random.new(seed)
  rules = Rules {
    width: [rng.between(1, 8), rng.between(1, 64)][rng.below(2)],
    min_length: rng.between(1, 400),
    max_mismatches: rng.below(3),
    max_group: rng.between(2, 5),
  }

  sites = rng.between(1, [3, 30][rng.below(2)] * rules.width)
  chromosomes = sparse_chromosomes(edit rng, rng.between(1, 9), sites, rng.between(1, 2 * sites))
  names = List.filled_by(chromosomes.size, i => "n{9 - i}")
  input = List.filled_by(names.size, i => "{names[i]} {chromosomes[i]}\n").join("")
  chosen = List.filled_by(rng.between(1, 5), _ => names[rng.below(names.size)])
  hidden = model.plain_hidden(chromosomes, rules).map(sample => names[sample])
  options = "-w {rules.width} -l {rules.min_length} -m {rules.max_mismatches} -g {rules.max_group}"
  with_tool(() => {
    for (command, counted) in [
      ("find {options}", hidden),
      ("relatives {options}", hidden),
      ("relatives {options} --for {chosen.join(" --for ")}", hidden.filter(it => chosen.has(it))),
    ] {
      result = run_command(command, input: input)
      expect result == plainly_warned(CommandResult { stdout: result.stdout }, counted)
    }
  })
}
