// These tests run the real main on a simulated machine.
import random
import server/scenarios { CommandResult, read_file, run_command, start_command, write_file }
import ./helpers { map_text, random_points, related_chromosomes, sparse_chromosomes }
import ./model { decimal_text }

const family = """
  ann 101100111000101011110000
  bob 011100111000111011110011
  cat 010011000111010100001111
  """

fn with_tool(scene: fn()) {
  scenarios.run(main, autostart: false, files: [("in", family)], scene)
}

fn listing(rows: [Str]) -> CommandResult {
  lines = rows.map(row => "{row.replace(" ", "\t")}\n")
  CommandResult { stdout: "first\tsecond\tstart\tend\tlength\tmismatches\n{lines.join("")}" }
}

test "it finds segments in a file or in standard input" with scenarios {
  with_tool(() => {
    expected = listing(["ann bob 2 22 20 1"])
    expect run_command("find in -w 4 -l 10") == expected
    expect run_command("find -w 4 -l 10", input: family) == expected
    expect run_command("find - -w 4 -l 10", input: family.replace("\n", "\r\n")) == expected
  })
}

test "each option changes its rule" with scenarios {
  with_tool(() => {
    expect run_command("find in --window 4 --min-length 21") == listing([])
    expect run_command("find in --window 16 --min-length 1") == listing([])
    expect run_command("find in -w 4 -l 8 --mismatches 0")
      == listing(["ann bob 2 13 11 0", "ann bob 14 22 8 0"])
    expect run_command("find -w 2 -l 1 --max-group 2", input: "01\n01\n01")
      == warned(listing([]), 3, "1")
    expect run_command("find -w 2 -l 1 --max-group 3", input: "01\n01\n01")
      == listing(["1 2 0 2 2 0", "1 3 0 2 2 0", "2 3 0 2 2 0"])
    expect run_command("find in -w 4 -l 10 --stats").stderr
      == "samples=3 sites=24 segments=1 peak_runs=1\n"
  })
}

test "lines may have comments, tabs, CR LF and no name, and rows come as their runs lapse"
    with scenarios {
  lines = [
    "# three",
    "ann\t00000000000000000000000000",
    "",
    "bob  11000000010000000000000001 ",
    "00000000001111111111111111",
  ]

  with_tool(() => {
    expect run_command("find -w 4 -l 8", input: lines.join("\r\n"))
      == listing(["ann 3 0 10 10 0", "ann bob 2 25 23 1"])
  })
}

test "--stats counts a run for each of a pair's live matches" with scenarios {
  with_tool(() => {
    write_file("people.txt", "a 0000000000000000000000000000\nb 0000111100000000010000000000\n")
    expect run_command("find people.txt -w 4 -l 20 --stats") == CommandResult {
      ..listing(["a b 8 28 20 1"]),
      stderr: "samples=2 sites=28 segments=1 peak_runs=2\n",
    }
  })
}

test "at the default length, a segment that begins in a crowd is found whole" with scenarios {
  ann = "0".repeat(2688)
  bob = "1".repeat(101) + "0".repeat(1199) + "1" + "0".repeat(1199) + "1".repeat(188)
  cy = "01".repeat(32) + bob[64..1000] + "10".repeat(844)
  with_tool(() => {
    expect run_command("find -g 2", input: "ann {ann}\nbob {bob}\ncy {cy}\n")
      == listing(["ann bob 101 2500 2399 1"])
  })
}

// The proofs begin at the packed chromosomes and end at a Report, so this covers what's outside
// them.
test "from text to rows, it gives the plain version's answer" (seed: Int) with scenarios {
  var rng = random.new(seed)
  rules = Rules {
    width: rng.between(4, 64),
    min_length: rng.between(20, 700),
    max_mismatches: rng.below(4),
    max_group: rng.between(2, 5),
  }

  chromosomes =
    related_chromosomes(edit rng, rng.between(2, 6), rules.min_length + rng.below(900), rules)
  names = List.filled_by(chromosomes.size, i => "n".repeat(rng.below(20)) + "{i}")
  input = List.filled_by(names.size, i => "{names[i]} {chromosomes[i]}\n").join("")
  rows = model.plain_answer(chromosomes, rules).segments.map(it => {
    "{names[it.pair.first]} {names[it.pair.second]} {it.start} {it.end} {it.end - it.start} {it.mismatches}"
  })

  hidden = model.plain_hidden(chromosomes, rules).map(sample => names[sample])
  options = "-w {rules.width} -l {rules.min_length} -m {rules.max_mismatches} -g {rules.max_group}"
  with_tool(() => {
    expect run_command("find {options}", input: input)
      == plainly_warned(listing(rows.map(row => row[..])), hidden)
  })
}

test "each row is printed once, when there are enough to print them beside the search"
    with scenarios {
  // All 100 share two stretches, each followed by a window of each one's own.
  lines = List.filled_by(
    100,
    i => ("0".repeat(24) + (128 + i).to_radix(2, 8).bytes.reversed().utf8_lossy()).repeat(2),
  )
  var rows = List<Text>()
  for start in [0, 32] {
    for first in 0..100 {
      for second in first + 1..100 {
        differences = u8(first ^ second)
        from = if start == 0 { 0 } else { 24 + differences.bit_width() }
        end = start + 24 + differences.trailing_zeros()
        rows.push("{first + 1} {second + 1} {from} {end} {end - from} 0")
      }
    }
  }

  with_tool(() => {
    expect run_command("find -w 8 -l 24 -m 0", input: lines.join("\n"))
      == listing(rows.map(row => row[..]))
  })
}

test "bad input prints no segments" with scenarios {
  with_tool(() => {
    expect run_command("find -w 1 -l 1", input: "01\n01\n0x\n")
      == CommandResult { exit_code: 1, stderr: "segments: line 3: site 1 is neither 0 nor 1\n" }
    expect run_command("find", input: "01\n011\n").stderr
      == "segments: line 2: the length is 3, but the first one's is 2\n"
    expect run_command("find", input: "a 0\na 1\n").stderr
      == "segments: line 2: an earlier chromosome has the same name\n"
    expect run_command("find x")
      == CommandResult { exit_code: 2, stderr: "segments: \"x\": no such file or folder\n" }
  })
}

test "a name that's taken is reported ahead of a bad site" with scenarios {
  with_tool(() => {
    expect run_command("relatives", input: "2 0000\n# the next is number 2\n00x0\n")
      == CommandResult {
        exit_code: 1,
        stderr: "segments: line 3: an earlier chromosome has the same name\n",
      }
  })
}

test "an option that's out of range is refused" with scenarios {
  with_tool(() => {
    for option in ["-w 0", "-w 65", "-l 0", "-m -1", "-g 1"] {
      result = run_command("find in {option}")
      expect result.exit_code == 2 and result.stdout == ""
    }
  })
}

test "a reader that goes away ends the tool with 141" with scenarios {
  with_tool(() => {
    process = start_command("find in")
    process.close_output()
    expect process.wait_for_exit(1m) == 141
  })
}

test "find recovers exactly what generate planted" (seed: Int) with scenarios {
  with_tool(() => {
    made = run_command(
      "generate -n 9 --sites 700 --planted 4 --planted-length 200 --seed {seed} --truth t"
    )
    truth = read_file("t") else panic("there's no truth file")
    found = run_command("find -l 200", input: made.stdout).stdout
    expect made.stdout.lines().size == 9 and truth.lines().size == 5
    expect found.lines()[1..].sorted() == truth.lines()[1..].sorted()
  })
}

test "generate refuses what it can't make, and a truth file that it can't write" with scenarios {
  with_tool(() => {
    for options in ["--sites 0", "--stretch 0", "-n 3 --planted 2", "--sites 9 --planted 1"] {
      result = run_command("generate {options}")
      expect result.exit_code == 2 and result.stdout == ""
    }

    expect run_command("generate -n 3 --planted 2").stderr
      == "segments: each planted segment needs two samples of its own (see --help)\n"
    result = run_command("generate --truth nowhere/t")
    expect result.exit_code == 3 and result.stdout == ""
  })
}

fn match_list(rows: [Str]) -> CommandResult {
  lines = rows.map(row => "{row.replace(" ", "\t")}\n")
  CommandResult { stdout: "first\tsecond\ttotal\tlongest\tcount\ttracts\n{lines.join("")}" }
}

test "relatives are ranked by total, and then by their places in the input" with scenarios {
  people = """
    zoe 0000000000000000000000000000000000000000
    max 0000000011110000000011111111111111111111
    amy 1111111111111111111111110000000000000000
    bob 1111111111111111111111111111111111111111
    """

  with_tool(() => {
    expect run_command("relatives -w 4 -l 8 -m 0", input: people) == match_list([
      "amy bob 0.024 0.024 1 0-24",
      "max bob 0.020 0.020 1 20-40",
      "zoe max 0.016 0.008 2 0-8,12-20",
      "zoe amy 0.016 0.016 1 24-40",
    ])
  })
}

test "segments are joined across gaps" with scenarios {
  people = """
    ann 000000000000000000000000000000000000000000000000
    bob 000000000100000000001110000000001111000000000000
    """

  with_tool(() => {
    expect run_command("relatives -w 4 -l 8 -m 0 --max-gap 3", input: people)
      == match_list(["ann bob 0.044 0.032 2 0-32,36-48"])
  })
}

test "short tracts are dropped after joining, and then small totals" with scenarios {
  people = """
    ann 000000000000000000000000000000000000000000000000
    bob 000000001000000001111111111100000000000011111111
    cy 111111111111000000000000000011110000000000000000
    di 111111111111111111111111111100000000000000001111
    """

  with_tool(() => {
    expect run_command(
      "relatives -w 4 -l 8 -m 0 --max-gap 1 --min-tract 0.016 --min-total 0.017",
      input: people,
    )
      == match_list([
        "ann cy 0.032 0.016 2 12-28,32-48",
        "bob di 0.023 0.023 1 17-40",
        "ann bob 0.017 0.017 1 0-17",
      ])
  })
}

test "a larger allowance can lower a total, if what's left is too short" with scenarios {
  people = """
    ann 00000000000000000000000000000000000000000000
    bob 00000000000001000000000001000000010000000000
    """

  with_tool(() => {
    expect run_command("relatives -w 4 -l 16 -m 1", input: people)
      == match_list(["ann bob 0.043 0.025 2 0-25,26-44"])
    expect run_command("relatives -w 4 -l 16 -m 2", input: people)
      == match_list(["ann bob 0.033 0.033 1 0-33"])
  })
}

test "a map measures the tracts" with scenarios {
  people = """
    ann 0000000000000000000000000000000000000000
    bob 0000000011111111111111111111100000000000
    cy 1111111111000000000011111111111111111111
    """

  with_tool(() => {
    write_file("people.txt", people)
    write_file("map.txt", "# site cM\n4 1\n\n10\t2\r\n20 2\n36 9.0005\n")
    expect run_command("relatives people.txt -w 4 -l 8 -m 0 --map map.txt") == match_list([
      "bob cy 3.937 3.937 1 20-29",
      "ann bob 3.729 3.063 2 0-8,29-40",
      "ann cy 0.000 0.000 1 10-20",
    ])
  })
}

test "relatives come from just the segments that find reports" with scenarios {
  people = """
    a 00000000000000000000000000000000
    b 00000000111111110000010000000000
    c 00000000111111111111111111111111
    """

  with_tool(() => {
    expect run_command("relatives -w 4 -l 8 -m 1 -g 2 --max-gap 8", input: people)
      == match_list(["a b 0.016 0.016 1 16-32", "b c 0.016 0.016 1 0-16"])
  })
}

test "a map's positions are exact at its limits" with scenarios {
  people = """
    ann 0000000000000000
    bob 1110000000000000
    """

  with_tool(() => {
    write_file("map.txt", "0 0\n7 99999.999999\n4294967295 100000\n")
    expect run_command("relatives -w 4 -l 8 --map map.txt", input: people)
      == match_list(["ann bob 57142.857 57142.857 1 3-16"])
  })
}

test "with no relatives, there's just the header" with scenarios {
  with_tool(() => { expect run_command("relatives in") == match_list([]) })
}

test "a map may have a byte-order mark, and no end to its last line" with scenarios {
  with_tool(() => {
    write_file("map", "\u{feff}0 0\r\n24 12")
    expect run_command("relatives in -w 4 -l 10 --map map")
      == match_list(["ann bob 10.000 10.000 1 2-22"])
  })
}

test "a map that's bad or unreadable prints no rows" with scenarios {
  with_tool(() => {
    write_file("falls", "0 0\n10 2.5\n20 2.499999\n")
    expect run_command("relatives -w 4 -l 8 --map falls", input: "ann 00000000\nbob 00000000\n")
      == CommandResult {
        exit_code: 1,
        stderr: "segments: map: line 3: CM can't be less than the one before\n",
      }

    write_file("empty", "")
    expect run_command("relatives x --map empty")
      == CommandResult { exit_code: 1, stderr: "segments: map: it needs at least two points\n" }
    expect run_command("relatives in --map x")
      == CommandResult { exit_code: 2, stderr: "segments: map: \"x\": no such file or folder\n" }
  })
}

test "relatives names an option that it refuses" with scenarios {
  with_tool(() => {
    for option in [
      "--min-total 1e3",
      "--min-total -1",
      "--min-tract 100000.000001",
      "--min-tract 0.1234567",
      "--min-tract .5",
      "--max-gap -1",
      "--max-gap 1.5",
      "--window 65",
      "--min-length 0",
      "--mismatches -1",
      "--max-group 1",
    ] {
      result = run_command("relatives -w 4 -l 8 {option}", input: "ann 00000000\nbob 00000000\n")
      expect result.exit_code == 2 and result.stdout == ""
      expect result.stderr.contains(option.cut(' ').0)
    }
  })
}

test "relatives fails as find does" with scenarios {
  with_tool(() => {
    expect run_command("relatives", input: "01\n0x\n") == run_command("find", input: "01\n0x\n")
    expect run_command("relatives x") == run_command("find x")
    process = start_command("relatives in")
    process.close_output()
    expect process.wait_for_exit(1m) == 141
  })
}

test "from text to rows, relatives gives the plain version's answer" (seed: Int) with scenarios {
  var rng = random.new(seed)
  rules = Rules {
    width: rng.between(4, 32),
    min_length: rng.between(10, 200),
    max_mismatches: rng.below(3),
    max_group: rng.between(2, 5),
  }

  chromosomes = related_chromosomes(edit rng, rng.between(2, 6), rng.between(200, 800), rules)
  names = List.filled_by(chromosomes.size, i => "n{9 - i}")
  input = List.filled_by(names.size, i => "{names[i]} {chromosomes[i]}\n").join("")
  points = if rng.chance(0.5) { [] } else { random_points(edit rng, 900) }
  max_gap = rng.below(100)
  all = model.plain_tracts(model.plain_segments(chromosomes, rules), max_gap, points)
  minimums = List.filled_by(2, _ => 1000 * rng.below(2) * (rng.choice(all)?.length else 0))
  rows =
    model.plain_relatives(all.filter(it => 1000 * it.length >= minimums[0]), names, minimums[1])

  options = "-w {rules.width} -l {rules.min_length} -m {rules.max_mismatches} -g {rules.max_group}"
  filters = "--min-tract {decimal_text(minimums[0], 6)} --min-total {decimal_text(minimums[1], 6)}"
  map = if points.is_empty() { "" } else { " --map map" }
  command = "relatives {options} --max-gap {max_gap} {filters}{map}"
  chosen = List.filled_by(rng.between(1, 4), _ => names[rng.below(names.size)])
  hidden = model.plain_hidden(chromosomes, rules).map(sample => names[sample])
  lists = match_list(model.plain_match_lists(rows, chosen).map(row => row[..]))
  with_tool(() => {
    write_file("map", map_text(points))
    expect run_command(command, input: input)
      == plainly_warned(match_list(rows.map(row => row[..])), hidden)
    expect run_command("{command} --for {chosen.join(" --for ")}", input: input)
      == plainly_warned(lists, hidden.filter(name => chosen.has(name)))
  })
}

const customers = """
  zoe 110111111001001010011011101110001011010000010011
  max 110111111001100001100000011001111101011000100101
  amy 100000000001010000001000101000111000011000100101
  bob 100000001111001010100111101000110000111011001010
  eve 110011110100001101100000011001111101101001000011
  kit 101111001100011110100100111010100100111110011110
  """

fn run_relatives(options: Str, input: Str = customers) -> CommandResult {
  run_command("relatives -w 4 -l 8 -m 0 {options}", input: input)
}

test "--for prints each name's rows in turn, whichever column it's in" with scenarios {
  with_tool(() => {
    expect run_relatives("--for max") == match_list([
      "max eve 0.020 0.020 1 16-36",
      "zoe max 0.012 0.012 1 0-12",
      "max amy 0.012 0.012 1 36-48",
    ])

    expect run_relatives("--for zoe --for kit --for bob --for eve") == match_list([
      "zoe max 0.012 0.012 1 0-12",
      "amy bob 0.016 0.008 2 0-8,24-32",
      "max eve 0.020 0.020 1 16-36",
    ])

    expect run_relatives("--for kit") == match_list([])
  })
}

test "--for goes with a map, a gap and a minimum" with scenarios {
  with_tool(() => {
    write_file("map.txt", "0 0\n12 6\n48 9.6\n")
    expect run_relatives("--map map.txt --max-gap 16 --min-total 1.5 --for eve --for amy --for zoe")
      == match_list([
        "max eve 2.000 2.000 1 16-36",
        "amy bob 8.000 8.000 1 0-32",
        "zoe max 6.000 6.000 1 0-12",
      ])
  })
}

test "a pair has one row, though both are named or a name is repeated" with scenarios {
  with_tool(() => {
    expect run_relatives("--for amy --for max --for amy") == match_list([
      "amy bob 0.016 0.008 2 0-8,24-32",
      "max amy 0.012 0.012 1 36-48",
      "max eve 0.020 0.020 1 16-36",
      "zoe max 0.012 0.012 1 0-12",
    ])
  })
}

test "samples that aren't named still crowd a window" with scenarios {
  people = "a 00000000\nb 00000000\nc 00000000\n"
  with_tool(() => {
    expect run_relatives("-g 2 --for a", people) == warned(match_list([]), 1, "a")
    expect run_relatives("-g 3 --for a", people)
      == match_list(["a b 0.008 0.008 1 0-8", "a c 0.008 0.008 1 0-8"])
  })
}

test "a chromosome with no name goes by its number" with scenarios {
  unnamed = customers.lines().map(line => line[4..]).join("\n")
  with_tool(() => {
    expect run_relatives("--for 3", unnamed)
      == match_list(["3 4 0.016 0.008 2 0-8,24-32", "2 3 0.012 0.012 1 36-48"])
  })
}

test "--for takes any name that a chromosome can have" with scenarios {
  with_tool(() => {
    for name in ["-x", "--help", "zoë", "a,b", "o\"b\\"] {
      expect run_relatives("--for '{name}'", "a 00000000\n{name} 00000000\n")
        == match_list(["a {name} 0.008 0.008 1 0-8"])
      expect run_relatives("--for '{name}'") == unknown_names([name])
    }
  })
}

fn unknown_names(names: [Str]) -> CommandResult {
  lines = names.map(name => "segments: --for: no chromosome has this name: {name}\n")
  CommandResult { exit_code: 2, stderr: lines.join("") }
}

test "a name that isn't in the input prints no rows" with scenarios {
  with_tool(() => {
    expect run_relatives("--for max --for Bob") == unknown_names(["Bob"])
    expect run_relatives("--for 3 --for max --for '' --for 3") == unknown_names(["3", ""])
  })
}

test "a bad map or a bad line is reported ahead of an unknown name" with scenarios {
  with_tool(() => {
    expect run_relatives("--for nobody", "ann 00000000\nbob 0000x000\n")
      == CommandResult { exit_code: 1, stderr: "segments: line 2: site 4 is neither 0 nor 1\n" }
    write_file("empty", "")
    expect run_relatives("--for nobody --map empty")
      == CommandResult { exit_code: 1, stderr: "segments: map: it needs at least two points\n" }
  })
}

test "find and generate don't take --for" with scenarios {
  with_tool(() => {
    for command in ["find in --for ann", "generate --for s1"] {
      result = run_command(command)
      expect result.exit_code == 2 and result.stdout == "" and result.stderr.contains("--for")
    }
  })
}

fn warned(result: CommandResult, count: Int, first: Str) -> CommandResult {
  stderr =
    "segments: warning: every window is crowded in {count} of the chromosomes, first {first}\n"
  CommandResult { ..result, stderr }
}

const triplets = """
  ann 111111111111
  cy 000000000000
  bob 111111111111
  di 000000000000
  eve 000000000110
  kit 000000000000
  """

test "it warns of the chromosomes whose windows are all crowded, before any counts" with scenarios {
  with_tool(() => {
    expected = warned(listing(["ann bob 0 12 12 0"]), 3, "cy")
    expect run_command("find -w 4 -l 8 -g 2", input: triplets) == expected
    expect run_command("find -w 4 -l 8 -g 2 --stats", input: triplets).stderr
      == "{expected.stderr}samples=6 sites=12 segments=1 peak_runs=1\n"

    twins = run_command("generate -n 101 --founders 1").stdout
    expect run_command("relatives", input: twins) == warned(match_list([]), 101, "s1")
    expect run_command("relatives --for s1", input: twins) == warned(match_list([]), 1, "s1")
    expect run_command("relatives --for x", input: twins) == unknown_names(["x"])
  })
}

test "with --for, the warning counts each named sample once" with scenarios {
  with_tool(() => {
    (command, rows) = ("relatives -w 4 -l 8 -g 2", match_list(["ann bob 0.012 0.012 1 0-12"]))
    expect run_command("{command} --for kit --for bob --for di --for kit", input: triplets)
      == warned(rows, 2, "di")
    expect run_command("{command} --for bob --for eve", input: triplets) == rows
  })
}

test "only whole windows can hide a chromosome" with scenarios {
  with_tool(() => {
    expect run_command("find -w 4 -g 2", input: "000\n000\n000") == listing([])
    expect run_command("find -w 4 -g 2", input: "00001\n00000\n00000")
      == warned(listing([]), 3, "1")
  })
}

test "the warning gives a name as it's written" with scenarios {
  name = each("zoë", "o\"b\\", "n".repeat(20_000))
  with_tool(() => {
    expect run_command("find -w 1 -g 2", input: "{name} 0\n0\n0") == warned(listing([]), 3, name)
  })
}

// `hidden` has the names of those that count, in the order of the input.
fn plainly_warned(take result: CommandResult, hidden: [Text]) -> CommandResult {
  if hidden.first() is some(first) { warned(result, hidden.size, first) } else { result }
}

// The chromosomes differ in about two sites each, so many are one window short of being hidden.
test "it warns just if a chromosome that counts is hidden, and of how many" (seed: Int)
    with scenarios {
  var rng = random.new(seed)
  rules = Rules {
    width: [rng.between(1, 8), rng.between(1, 64)][rng.below(2)],
    min_length: rng.between(1, 400),
    max_mismatches: rng.below(3),
    max_group: rng.between(2, 5),
  }

  sites = rng.between(1, [3, 30][rng.below(2)] * rules.width)
  chromosomes = sparse_chromosomes(edit rng, rng.between(1, 9), sites, rng.between(1, 2 * sites))
  names = List.filled_by(chromosomes.size, i => "n{9 - i}")
  input = List.filled_by(names.size, i => "{names[i]} {chromosomes[i]}\n").join("")
  chosen = List.filled_by(rng.between(1, 5), _ => names[rng.below(names.size)])
  hidden = model.plain_hidden(chromosomes, rules).map(sample => names[sample])
  options = "-w {rules.width} -l {rules.min_length} -m {rules.max_mismatches} -g {rules.max_group}"
  with_tool(() => {
    for (command, counted) in [
      ("find {options}", hidden),
      ("relatives {options}", hidden),
      ("relatives {options} --for {chosen.join(" --for ")}", hidden.filter(it => chosen.has(it))),
    ] {
      result = run_command(command, input: input)
      expect result == plainly_warned(CommandResult { stdout: result.stdout }, counted)
    }
  })
}

const no_chromosomes = CommandResult {
  exit_code: 1,
  stderr: "segments: the input has no chromosomes\n",
}

test "input with no chromosomes is refused, after the map and before the names" with scenarios {
  with_tool(() => {
    for input in ["", "\n", "# nothing came\n\n", "\u{feff} \r\n", "# 01\r01\r01\r"] {
      write_file("lost", input)
      for command in ["find", "find --stats", "find lost", "relatives -", "relatives --for ann"] {
        expect run_command(command, input: input) == no_chromosomes
      }
    }

    expect run_command("relatives --map lost", input: "").stderr
      == "segments: map: it needs at least two points\n"
  })
}

test "one chromosome is enough" with scenarios {
  with_tool(() => {
    expect run_command("find", input: "0") == listing([])
    expect run_command("relatives --for ann", input: "ann 0") == match_list([])
  })
}

fn two_chromosomes(line: Int) -> CommandResult {
  reason = "it looks like two chromosomes, since the name is 0s and 1s, and as long as the sites"
  CommandResult { exit_code: 1, stderr: "segments: line {line}: {reason}\n" }
}

test "a chromosome isn't taken for a name" with scenarios {
  with_tool(() => {
    for command in ["find -w 4 -l 4", "relatives -w 4 -l 4 --for x"] {
      expect run_command(command, input: "# two to a line\n00000000 11111111\n00000001 11111111\n")
        == two_chromosomes(2)
    }

    // That's what is said, even if the length is wrong or the name is taken.
    expect run_command("find", input: "a 000\n01 \t 11 \r\n") == two_chromosomes(2)
    expect run_command("find", input: "0\n1 0\n") == two_chromosomes(2)
    expect run_command("find", input: "10 0000\n10 11\n") == two_chromosomes(2)
  })
}

test "a name may be 0s and 1s at any other length, and a number needn't be written" with scenarios {
  with_tool(() => {
    expect run_command(
      "find -w 4 -l 8",
      input: "10 11110000\n0000000 11110000\n000000000 00001111\n",
    ) == listing(["10 0000000 0 8 8 0"])
    expect run_command("find -w 1 -l 1", input: "1\n2 1\n") == listing(["1 2 0 1 1 0"])
  })
}
