// The rows that `find` prints.
import server/scenarios { CommandResult, run_command, start_command, write_file }
import ../main { family, listing, warned, with_tool }

test "it finds segments in a file or in standard input" with scenarios {
  with_tool(() => {
    expected = listing(["ann bob 2 22 20 1"])
    expect run_command("find in -w 4 -l 10") == expected
    expect run_command("find -w 4 -l 10", input: family) == expected
    expect run_command("find - -w 4 -l 10", input: family.replace("\n", "\r\n")) == expected
  })
}

test "each option changes its rule" with scenarios {
  with_tool(() => {
    expect run_command("find in --window 4 --min-length 21") == listing([])
    expect run_command("find in --window 16 --min-length 1") == listing([])
    expect run_command("find in -w 4 -l 8 --mismatches 0")
      == listing(["ann bob 2 13 11 0", "ann bob 14 22 8 0"])
    expect run_command("find -w 2 -l 1 --max-group 2", input: "01\n01\n01")
      == warned(listing([]), 3, "1")
    expect run_command("find -w 2 -l 1 --max-group 3", input: "01\n01\n01")
      == listing(["1 2 0 2 2 0", "1 3 0 2 2 0", "2 3 0 2 2 0"])
    expect run_command("find in -w 4 -l 10 --stats").stderr
      == "samples=3 sites=24 segments=1 peak_runs=1\n"
  })
}

test "lines may have comments, tabs, CR LF and no name, and rows come as their runs lapse"
    with scenarios {
  lines = [
    "# three",
    "ann\t00000000000000000000000000",
    "",
    "bob  11000000010000000000000001 ",
    "00000000001111111111111111",
  ]

  with_tool(() => {
    expect run_command("find -w 4 -l 8", input: lines.join("\r\n"))
      == listing(["ann 3 0 10 10 0", "ann bob 2 25 23 1"])
  })
}

test "at the default length, a segment that begins in a crowd is found whole" with scenarios {
  ann = "0".repeat(2688)
  bob = "1".repeat(101) + "0".repeat(1199) + "1" + "0".repeat(1199) + "1".repeat(188)
  cy = "01".repeat(32) + bob[64..1000] + "10".repeat(844)
  with_tool(() => {
    expect run_command("find -g 2", input: "ann {ann}\nbob {bob}\ncy {cy}\n")
      == listing(["ann bob 101 2500 2399 1"])
  })
}

test "each row is printed once, when there are enough to print them beside the search"
    with scenarios {
  // All 100 share two stretches, each followed by a window of each one's own.
  lines = List.filled_by(
    100,
    i => ("0".repeat(24) + (128 + i).to_radix(2, 8).bytes.reversed().utf8_lossy()).repeat(2),
  )
  var rows = List<Text>()
  for start in [0, 32] {
    for first in 0..100 {
      for second in first + 1..100 {
        differences = u8(first ^ second)
        from = if start == 0 { 0 } else { 24 + differences.bit_width() }
        end = start + 24 + differences.trailing_zeros()
        rows.push("{first + 1} {second + 1} {from} {end} {end - from} 0")
      }
    }
  }

  with_tool(() => {
    expect run_command("find -w 8 -l 24 -m 0", input: lines.join("\n")) == listing(rows)
  })
}

test "--stats counts a run for each of a pair's live matches" with scenarios {
  with_tool(() => {
    write_file("people.txt", "a 0000000000000000000000000000\nb 0000111100000000010000000000\n")
    expect run_command("find people.txt -w 4 -l 20 --stats") == CommandResult {
      ..listing(["a b 8 28 20 1"]),
      stderr: "samples=2 sites=28 segments=1 peak_runs=2\n",
    }
  })
}

test "an option that's out of range is refused" with scenarios {
  with_tool(() => {
    for option in ["-w 0", "-w 65", "-l 0", "-m -1", "-g 1"] {
      result = run_command("find in {option}")
      expect result.exit_code == 2 and result.stdout == ""
    }
  })
}

test "a reader that goes away ends the tool with 141" with scenarios {
  with_tool(() => {
    process = start_command("find in")
    process.close_output()
    expect process.wait_for_exit(1m) == 141
  })
}
