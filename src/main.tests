// These tests run the real main on a simulated machine.
import random
import server/scenarios { CommandResult, read_file, run_command, start_command }
import ./examples { related_chromosomes }
import ./model

const family = """
  ann 101100111000101011110000
  bob 011100111000111011110011
  cat 010011000111010100001111
  """

fn with_tool(scene: fn()) {
  scenarios.run(main, autostart: false, files: [("in", family)], scene)
}

fn listing(rows: [Str]) -> CommandResult {
  lines = rows.map(row => "{row.replace(" ", "\t")}\n")
  CommandResult { stdout: "first\tsecond\tstart\tend\tlength\tmismatches\n{lines.join("")}" }
}

test "it finds segments in a file or in standard input" with scenarios {
  with_tool(() => {
    expected = listing(["ann bob 2 22 20 1"])
    expect run_command("find in -w 4 -l 10") == expected
    expect run_command("find -w 4 -l 10", input: family) == expected
    expect run_command("find - -w 4 -l 10", input: family.replace("\n", "\r\n")) == expected
    expect run_command("find", input: "") == listing([])
  })
}

test "each option changes its rule" with scenarios {
  with_tool(() => {
    expect run_command("find in --window 4 --min-length 21") == listing([])
    expect run_command("find in --window 16 --min-length 1") == listing([])
    expect run_command("find in -w 4 -l 8 --mismatches 0")
      == listing(["ann bob 2 13 11 0", "ann bob 14 22 8 0"])
    expect run_command("find -w 2 -l 1 --max-group 2", input: "01\n01\n01") == listing([])
    expect run_command("find -w 2 -l 1 --max-group 3", input: "01\n01\n01")
      == listing(["1 2 0 2 2 0", "1 3 0 2 2 0", "2 3 0 2 2 0"])
    expect run_command("find in -w 4 -l 10 --stats").stderr
      == "samples=3 sites=24 segments=1 peak_runs=1\n"
  })
}

// The proofs begin at the packed chromosomes and end at a Report, so this covers what's outside
// them.
test "from text to rows, it gives the plain version's answer" (seed: Int) with scenarios {
  var rng = random.new(seed)
  rules = Rules {
    width: rng.between(4, 64),
    min_length: rng.between(20, 700),
    max_mismatches: rng.below(4),
    max_group: rng.between(2, 5),
  }

  chromosomes =
    related_chromosomes(edit rng, rng.between(2, 6), rules.min_length + rng.below(900), rules)
  names = List.filled_by(chromosomes.size, i => "n".repeat(rng.below(20)) + "{i}")
  input = List.filled_by(names.size, i => "{names[i]} {chromosomes[i]}\n").join("")
  rows = model.plain_answer(chromosomes, rules).segments.map(it => {
    "{names[it.pair.first]} {names[it.pair.second]} {it.start} {it.end} {it.end - it.start} {it.mismatches}"
  })

  options = "-w {rules.width} -l {rules.min_length} -m {rules.max_mismatches} -g {rules.max_group}"
  with_tool(() => {
    expect run_command("find {options}", input: input) == listing(rows.map(row => row[..]))
  })
}

test "each row is printed once, when there are enough to print them beside the search"
    with scenarios {
  // All 100 share two stretches, each followed by a window of each one's own.
  lines = List.filled_by(
    100,
    i => ("0".repeat(24) + (128 + i).to_radix(2, 8).bytes.reversed().utf8_lossy()).repeat(2),
  )
  var rows = List<Text>()
  for start in [0, 32] {
    for first in 0..100 {
      for second in first + 1..100 {
        differences = u8(first ^ second)
        from = if start == 0 { 0 } else { 24 + differences.bit_width() }
        end = start + 24 + differences.trailing_zeros()
        rows.push("{first + 1} {second + 1} {from} {end} {end - from} 0")
      }
    }
  }

  with_tool(() => {
    expect run_command("find -w 8 -l 24 -m 0", input: lines.join("\n"))
      == listing(rows.map(row => row[..]))
  })
}

test "bad input prints no segments" with scenarios {
  with_tool(() => {
    expect run_command("find -w 1 -l 1", input: "01\n01\n0x\n")
      == CommandResult { exit_code: 1, stderr: "segments: line 3: site 1 is neither 0 nor 1\n" }
    expect run_command("find", input: "01\n011\n").stderr
      == "segments: line 2: the length is 3, but the first one's is 2\n"
    expect run_command("find", input: "a 0\na 1\n").stderr
      == "segments: line 2: an earlier chromosome has the same name\n"
    expect run_command("find x")
      == CommandResult { exit_code: 2, stderr: "segments: \"x\": no such file or folder\n" }
  })
}

test "an option that's out of range is refused" with scenarios {
  with_tool(() => {
    for option in ["-w 0", "-w 65", "-l 0", "-m -1", "-g 1"] {
      result = run_command("find in {option}")
      expect result.exit_code == 2 and result.stdout == ""
    }
  })
}

test "a reader that goes away ends the tool with 141" with scenarios {
  with_tool(() => {
    process = start_command("find in")
    process.close_output()
    expect process.wait_for_exit(1m) == 141
  })
}

test "find recovers exactly what generate planted" (seed: Int) with scenarios {
  with_tool(() => {
    made = run_command(
      "generate -n 9 --sites 700 --planted 4 --planted-length 200 --seed {seed} --truth t"
    )
    truth = read_file("t") else panic("there's no truth file")
    found = run_command("find -l 200", input: made.stdout).stdout
    expect made.stdout.lines().size == 9 and truth.lines().size == 5
    expect found.lines()[1..].sorted() == truth.lines()[1..].sorted()
  })
}

test "generate refuses what it can't make, and a truth file that it can't write" with scenarios {
  with_tool(() => {
    for options in ["--sites 0", "--stretch 0", "-n 3 --planted 2", "--sites 9 --planted 1"] {
      result = run_command("generate {options}")
      expect result.exit_code == 2 and result.stdout == ""
    }

    result = run_command("generate --truth nowhere/t")
    expect result.exit_code == 3 and result.stdout == ""
  })
}
