// The rows that `relatives` prints, with and without a map.
import server/scenarios { CommandResult, run_command, write_file }
import ../main { match_list, with_tool }

test "relatives are ranked by total, and then by their places in the input" with scenarios {
  people = """
    zoe 0000000000000000000000000000000000000000
    max 0000000011110000000011111111111111111111
    amy 1111111111111111111111110000000000000000
    bob 1111111111111111111111111111111111111111
    """

  with_tool(() => {
    expect run_command("relatives -w 4 -l 8 -m 0", input: people) == match_list([
      "amy bob 0.024 0.024 1 0-24",
      "max bob 0.020 0.020 1 20-40",
      "zoe max 0.016 0.008 2 0-8,12-20",
      "zoe amy 0.016 0.016 1 24-40",
    ])
  })
}

test "with no relatives, there's just the header" with scenarios {
  with_tool(() => { expect run_command("relatives in") == match_list([]) })
}

test "relatives come from just the segments that find reports" with scenarios {
  people = """
    a 00000000000000000000000000000000
    b 00000000111111110000010000000000
    c 00000000111111111111111111111111
    """

  with_tool(() => {
    expect run_command("relatives -w 4 -l 8 -m 1 -g 2 --max-gap 8", input: people)
      == match_list(["a b 0.016 0.016 1 16-32", "b c 0.016 0.016 1 0-16"])
  })
}

test "segments are joined across gaps" with scenarios {
  people = """
    ann 000000000000000000000000000000000000000000000000
    bob 000000000100000000001110000000001111000000000000
    """

  with_tool(() => {
    expect run_command("relatives -w 4 -l 8 -m 0 --max-gap 3", input: people)
      == match_list(["ann bob 0.044 0.032 2 0-32,36-48"])
  })
}

test "short tracts are dropped after joining, and then small totals" with scenarios {
  people = """
    ann 000000000000000000000000000000000000000000000000
    bob 000000001000000001111111111100000000000011111111
    cy 111111111111000000000000000011110000000000000000
    di 111111111111111111111111111100000000000000001111
    """

  with_tool(() => {
    expect run_command(
      "relatives -w 4 -l 8 -m 0 --max-gap 1 --min-tract 0.016 --min-total 0.017",
      input: people,
    )
      == match_list([
        "ann cy 0.032 0.016 2 12-28,32-48",
        "bob di 0.023 0.023 1 17-40",
        "ann bob 0.017 0.017 1 0-17",
      ])
  })
}

test "a larger allowance can lower a total, if what's left is too short" with scenarios {
  people = """
    ann 00000000000000000000000000000000000000000000
    bob 00000000000001000000000001000000010000000000
    """

  with_tool(() => {
    expect run_command("relatives -w 4 -l 16 -m 1", input: people)
      == match_list(["ann bob 0.043 0.025 2 0-25,26-44"])
    expect run_command("relatives -w 4 -l 16 -m 2", input: people)
      == match_list(["ann bob 0.033 0.033 1 0-33"])
  })
}

test "relatives names an option that it refuses" with scenarios {
  with_tool(() => {
    for option in [
      "--min-total 1e3",
      "--min-total -1",
      "--min-tract 100000.000001",
      "--min-tract 0.1234567",
      "--min-tract .5",
      "--max-gap -1",
      "--max-gap 1.5",
      "--window 65",
      "--min-length 0",
      "--mismatches -1",
      "--max-group 1",
    ] {
      result = run_command("relatives -w 4 -l 8 {option}", input: "ann 00000000\nbob 00000000\n")
      expect result.exit_code == 2 and result.stdout == ""
      expect result.stderr.contains(option.cut(' ').0)
    }
  })
}

test "a map measures the tracts" with scenarios {
  people = """
    ann 0000000000000000000000000000000000000000
    bob 0000000011111111111111111111100000000000
    cy 1111111111000000000011111111111111111111
    """

  with_tool(() => {
    write_file("people.txt", people)
    write_file("map.txt", "# site cM\n4 1\n\n10\t2\r\n20 2\n36 9.0005\n")
    expect run_command("relatives people.txt -w 4 -l 8 -m 0 --map map.txt") == match_list([
      "bob cy 3.937 3.937 1 20-29",
      "ann bob 3.729 3.063 2 0-8,29-40",
      "ann cy 0.000 0.000 1 10-20",
    ])
  })
}

test "a map's positions are exact at its limits" with scenarios {
  people = """
    ann 0000000000000000
    bob 1110000000000000
    """

  with_tool(() => {
    write_file("map.txt", "0 0\n7 99999.999999\n4294967295 100000\n")
    expect run_command("relatives -w 4 -l 8 --map map.txt", input: people)
      == match_list(["ann bob 57142.857 57142.857 1 3-16"])
  })
}

test "a map may have a byte-order mark, and no end to its last line" with scenarios {
  with_tool(() => {
    write_file("map", "\u{feff}0 0\r\n24 12")
    expect run_command("relatives in -w 4 -l 10 --map map")
      == match_list(["ann bob 10.000 10.000 1 2-22"])
  })
}

test "a map that's bad or unreadable prints no rows" with scenarios {
  with_tool(() => {
    write_file("falls", "0 0\n10 2.5\n20 2.499999\n")
    expect run_command("relatives -w 4 -l 8 --map falls", input: "ann 00000000\nbob 00000000\n")
      == CommandResult {
        exit_code: 1,
        stderr: "segments: map: line 3: CM can't be less than the one before\n",
      }

    write_file("empty", "")
    expect run_command("relatives x --map empty")
      == CommandResult { exit_code: 1, stderr: "segments: map: it needs at least two points\n" }
    expect run_command("relatives in --map x")
      == CommandResult { exit_code: 2, stderr: "segments: map: \"x\": no such file or folder\n" }
  })
}
