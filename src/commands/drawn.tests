// Compares whole commands with the plain version, on drawn chromosomes and options.
import random
import server/scenarios { CommandResult, run_command, write_file }
import ../helpers { map_text, random_points, related_chromosomes, sparse_chromosomes }
import ../main { listing, match_list, warned, with_tool }
import ../model { decimal_text }
import ../rules { Rules }

type Case { chromosomes: List<Text>, names: List<Text>, rules: Rules }

// Takes up to nine chromosomes. Their names are of many lengths, and in no order. The last isn't
// called 1, which could look like a chromosome.
fn Case.new(edit rng: random.Rng, chromosomes: [Text], rules: Rules) -> Case {
  names = List.filled_by(chromosomes.size, i => "n".repeat(rng.below(20)) + "98765432x"[i..i + 1])
  Case { chromosomes, names, rules }
}

// Runs the command by these rules, with the chromosomes as its input.
fn Case.run(self, command: Str) -> CommandResult {
  Rules { width, min_length, max_mismatches, max_group } = @rules
  input = List.filled_by(@names.size, i => "{@names[i]} {@chromosomes[i]}\n").join("")
  run_command(
    "{command} -w {width} -l {min_length} -m {max_mismatches} -g {max_group}",
    input: input,
  )
}

// Draws from one to `most` names, which may repeat.
fn Case.some_names(self, edit rng: random.Rng, most: Int) -> List<Text> {
  List.filled_by(rng.between(1, most), _ => @names[rng.below(@names.size)])
}

fn for_options(names: [Text]) -> Text { names.map(name => " --for {name}").join("") }

// Adds the warning, if the plain version finds that any of these samples is hidden.
fn Case.with_warning(self, take result: CommandResult, counted: [Text]) -> CommandResult {
  hidden = model.plain_hidden(@chromosomes, @rules)
    .map(sample => @names[sample])
    .filter(name => counted.has(name))
  if hidden.first() is some(first) { warned(result, hidden.size, first) } else { result }
}

// The proofs begin at the packed chromosomes and end at a Report, so this covers what's outside
// them.
test "from text to rows, it gives the plain version's answer" (seed: Int) with scenarios {
  var rng = random.new(seed)
  rules = Rules {
    width: rng.between(4, 64),
    min_length: rng.between(20, 700),
    max_mismatches: rng.below(4),
    max_group: rng.between(2, 5),
  }

  chromosomes =
    related_chromosomes(edit rng, rng.between(2, 6), rules.min_length + rng.below(900), rules)
  case = Case(edit rng, chromosomes, rules)
  rows = model.plain_answer(chromosomes, rules).segments.map(it => {
    pair = "{case.names[it.pair.first]} {case.names[it.pair.second]}"
    "{pair} {it.start} {it.end} {it.end - it.start} {it.mismatches}"
  })

  with_tool(() => {
    expect case.run("find") == case.with_warning(listing(rows), case.names)
  })
}

test "from text to rows, relatives gives the plain version's answer" (seed: Int) with scenarios {
  var rng = random.new(seed)
  rules = Rules {
    width: rng.between(4, 32),
    min_length: rng.between(10, 200),
    max_mismatches: rng.below(3),
    max_group: rng.between(2, 5),
  }

  chromosomes = related_chromosomes(edit rng, rng.between(2, 6), rng.between(200, 800), rules)
  case = Case(edit rng, chromosomes, rules)
  points = if rng.chance(0.5) { [] } else { random_points(edit rng, 900) }
  max_gap = rng.below(100)
  all = model.plain_tracts(model.plain_segments(chromosomes, rules), max_gap, points)
  minimums = List.filled_by(2, _ => 1000 * rng.below(2) * (rng.choice(all)?.length else 0))
  rows = model.plain_relatives(
    all.filter(it => 1000 * it.length >= minimums[0]),
    case.names,
    minimums[1],
  )

  filters = "--min-tract {decimal_text(minimums[0], 6)} --min-total {decimal_text(minimums[1], 6)}"
  map = if points.is_empty() { "" } else { " --map map" }
  command = "relatives --max-gap {max_gap} {filters}{map}"
  chosen = case.some_names(edit rng, 4)
  with_tool(() => {
    write_file("map", map_text(points))
    expect case.run(command) == case.with_warning(match_list(rows), case.names)
    expect case.run(command + for_options(chosen))
      == case.with_warning(match_list(model.plain_match_lists(rows, chosen)), chosen)
  })
}

// The chromosomes differ in about two sites each, so many are one window short of being hidden.
test "it warns just if a chromosome that counts is hidden, and of how many" (seed: Int)
    with scenarios {
  var rng = random.new(seed)
  rules = Rules {
    width: [rng.between(1, 8), rng.between(1, 64)][rng.below(2)],
    min_length: rng.between(1, 400),
    max_mismatches: rng.below(3),
    max_group: rng.between(2, 5),
  }

  sites = rng.between(1, [3, 30][rng.below(2)] * rules.width)
  chromosomes = sparse_chromosomes(edit rng, rng.between(1, 9), sites, rng.between(1, 2 * sites))
  case = Case(edit rng, chromosomes, rules)
  chosen = case.some_names(edit rng, 5)
  with_tool(() => {
    for (command, counted) in [
      ("find", case.names),
      ("relatives", case.names),
      ("relatives{for_options(chosen)}", chosen),
    ] {
      result = case.run(command)
      expect result == case.with_warning(CommandResult { stdout: result.stdout }, counted)
    }
  })
}
