// The chromosomes that `find` and `relatives` accept, and what they say of the rest.
import server/scenarios { CommandResult, run_command, start_command, write_file }
import ../main { listing, match_list, with_tool }

test "bad input prints no segments" with scenarios {
  with_tool(() => {
    expect run_command("find -w 1 -l 1", input: "01\n01\n0x\n")
      == CommandResult { exit_code: 1, stderr: "segments: line 3: site 1 is neither 0 nor 1\n" }
    expect run_command("find", input: "01\n011\n").stderr
      == "segments: line 2: the length is 3, but the first one's is 2\n"
    expect run_command("find", input: "a 0\na 1\n").stderr
      == "segments: line 2: an earlier chromosome has the same name\n"
    expect run_command("find x")
      == CommandResult { exit_code: 2, stderr: "segments: \"x\": no such file or folder\n" }
  })
}

test "a name that's taken is reported ahead of a bad site" with scenarios {
  with_tool(() => {
    expect run_command("relatives", input: "2 0000\n# the next is number 2\n00x0\n")
      == CommandResult {
        exit_code: 1,
        stderr: "segments: line 3: an earlier chromosome has the same name\n",
      }
  })
}

test "relatives fails as find does" with scenarios {
  with_tool(() => {
    expect run_command("relatives", input: "01\n0x\n") == run_command("find", input: "01\n0x\n")
    expect run_command("relatives x") == run_command("find x")
    process = start_command("relatives in")
    process.close_output()
    expect process.wait_for_exit(1m) == 141
  })
}

const no_chromosomes = CommandResult {
  exit_code: 1,
  stderr: "segments: the input has no chromosomes\n",
}

test "input with no chromosomes is refused, after the map and before the names" with scenarios {
  with_tool(() => {
    for input in ["", "\n", "# nothing came\n\n", "\u{feff} \r\n", "# 01\r01\r01\r"] {
      write_file("lost", input)
      for command in ["find", "find --stats", "find lost", "relatives -", "relatives --for ann"] {
        expect run_command(command, input: input) == no_chromosomes
      }
    }

    expect run_command("relatives --map lost", input: "").stderr
      == "segments: map: it needs at least two points\n"
  })
}

test "one chromosome is enough" with scenarios {
  with_tool(() => {
    expect run_command("find", input: "0") == listing([])
    expect run_command("relatives --for ann", input: "ann 0") == match_list([])
  })
}

fn two_chromosomes(line: Int) -> CommandResult {
  reason = "it looks like two chromosomes, since the name is 0s and 1s, and as long as the sites"
  CommandResult { exit_code: 1, stderr: "segments: line {line}: {reason}\n" }
}

test "a chromosome isn't taken for a name" with scenarios {
  with_tool(() => {
    for command in ["find -w 4 -l 4", "relatives -w 4 -l 4 --for x"] {
      expect run_command(command, input: "# two to a line\n00000000 11111111\n00000001 11111111\n")
        == two_chromosomes(2)
    }

    // That's what is said, even if the length is wrong or the name is taken.
    expect run_command("find", input: "a 000\n01 \t 11 \r\n") == two_chromosomes(2)
    expect run_command("find", input: "0\n1 0\n") == two_chromosomes(2)
    expect run_command("find", input: "10 0000\n10 11\n") == two_chromosomes(2)
  })
}

test "a name may be 0s and 1s at any other length, and a number needn't be written" with scenarios {
  with_tool(() => {
    expect run_command(
      "find -w 4 -l 8",
      input: "10 11110000\n0000000 11110000\n000000000 00001111\n",
    ) == listing(["10 0000000 0 8 8 0"])
    expect run_command("find -w 1 -l 1", input: "1\n2 1\n") == listing(["1 2 0 1 1 0"])
  })
}
