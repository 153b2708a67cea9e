// These tests run the real main on a simulated machine.
import server/scenarios { CommandResult, read_file, run_command, start_command }

const family = """
  ann 101100111000101011110000
  bob 011100111000111011110011
  cat 010011000111010100001111
  """

fn with_tool(scene: fn()) {
  scenarios.run(main, autostart: false, files: [("in", family)], scene)
}

fn listing(rows: [Str]) -> CommandResult {
  lines = rows.map(row => "{row.replace(" ", "\t")}\n")
  CommandResult { stdout: "first\tsecond\tstart\tend\tlength\tmismatches\n{lines.join("")}" }
}

test "it finds segments in a file or in standard input" with scenarios {
  with_tool(() => {
    expected = listing(["ann bob 2 22 20 1"])
    expect run_command("find in -w 4 -l 10") == expected
    expect run_command("find -w 4 -l 10", input: family) == expected
    expect run_command("find - -w 4 -l 10", input: family.replace("\n", "\r\n")) == expected
    expect run_command("find", input: "") == listing([])
  })
}

test "each option changes its rule" with scenarios {
  with_tool(() => {
    expect run_command("find in --window 4 --min-length 21") == listing([])
    expect run_command("find in --window 16 --min-length 1") == listing([])
    expect run_command("find in -w 4 -l 8 --mismatches 0")
      == listing(["ann bob 2 13 11 0", "ann bob 14 22 8 0"])
    expect run_command("find -w 2 -l 1 --max-group 2", input: "01\n01\n01") == listing([])
    expect run_command("find -w 2 -l 1 --max-group 3", input: "01\n01\n01")
      == listing(["1 2 0 2 2 0", "1 3 0 2 2 0", "2 3 0 2 2 0"])
    expect run_command("find in -w 4 -l 10 --stats").stderr
      == "samples=3 sites=24 segments=1 peak_runs=1\n"
  })
}

test "bad input prints no segments" with scenarios {
  with_tool(() => {
    expect run_command("find -w 1 -l 1", input: "01\n01\n0x\n")
      == CommandResult { exit_code: 1, stderr: "segments: line 3: site 1 is neither 0 nor 1\n" }
    expect run_command("find", input: "01\n011\n").stderr
      == "segments: line 2: the length is 3, but the first one's is 2\n"
    expect run_command("find", input: "a 0\na 1\n").stderr
      == "segments: line 2: an earlier chromosome has the same name\n"
    expect run_command("find x")
      == CommandResult { exit_code: 2, stderr: "segments: \"x\": no such file or folder\n" }
  })
}

test "an option that's out of range is refused" with scenarios {
  with_tool(() => {
    for option in ["-w 0", "-w 65", "-l 0", "-m -1", "-g 1"] {
      result = run_command("find in {option}")
      expect result.exit_code == 2 and result.stdout == ""
    }
  })
}

test "a reader that goes away ends the tool with 141" with scenarios {
  with_tool(() => {
    process = start_command("find in")
    process.close_output()
    expect process.wait_for_exit(1m) == 141
  })
}

test "find recovers exactly what generate planted" (seed: Int) with scenarios {
  with_tool(() => {
    made = run_command(
      "generate -n 9 --sites 700 --planted 4 --planted-length 200 --seed {seed} --truth t"
    )
    truth = read_file("t") else panic("there's no truth file")
    found = run_command("find -l 200", input: made.stdout).stdout
    expect made.stdout.lines().size == 9 and truth.lines().size == 5
    expect found.lines()[1..].sorted() == truth.lines()[1..].sorted()
  })
}

test "generate refuses what it can't make, and a truth file that it can't write" with scenarios {
  with_tool(() => {
    for options in ["--sites 0", "--stretch 0", "-n 3 --planted 2", "--sites 9 --planted 1"] {
      result = run_command("generate {options}")
      expect result.exit_code == 2 and result.stdout == ""
    }

    result = run_command("generate --truth nowhere/t")
    expect result.exit_code == 3 and result.stdout == ""
  })
}
