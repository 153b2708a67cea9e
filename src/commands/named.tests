// `relatives --for`.
import server/scenarios { CommandResult, run_command, write_file }
import ../main { match_list, unknown_names, warned, with_tool }

const customers = """
  zoe 110111111001001010011011101110001011010000010011
  max 110111111001100001100000011001111101011000100101
  amy 100000000001010000001000101000111000011000100101
  bob 100000001111001010100111101000110000111011001010
  eve 110011110100001101100000011001111101101001000011
  kit 101111001100011110100100111010100100111110011110
  """

fn run_relatives(options: Str, input: Str = customers) -> CommandResult {
  run_command("relatives -w 4 -l 8 -m 0 {options}", input: input)
}

test "--for prints each name's rows in turn, whichever column it's in" with scenarios {
  with_tool(() => {
    expect run_relatives("--for max") == match_list([
      "max eve 0.020 0.020 1 16-36",
      "zoe max 0.012 0.012 1 0-12",
      "max amy 0.012 0.012 1 36-48",
    ])

    expect run_relatives("--for zoe --for kit --for bob --for eve") == match_list([
      "zoe max 0.012 0.012 1 0-12",
      "amy bob 0.016 0.008 2 0-8,24-32",
      "max eve 0.020 0.020 1 16-36",
    ])

    expect run_relatives("--for kit") == match_list([])
  })
}

test "--for goes with a map, a gap and a minimum" with scenarios {
  with_tool(() => {
    write_file("map.txt", "0 0\n12 6\n48 9.6\n")
    expect run_relatives("--map map.txt --max-gap 16 --min-total 1.5 --for eve --for amy --for zoe")
      == match_list([
        "max eve 2.000 2.000 1 16-36",
        "amy bob 8.000 8.000 1 0-32",
        "zoe max 6.000 6.000 1 0-12",
      ])
  })
}

test "a pair has one row, though both are named or a name is repeated" with scenarios {
  with_tool(() => {
    expect run_relatives("--for amy --for max --for amy") == match_list([
      "amy bob 0.016 0.008 2 0-8,24-32",
      "max amy 0.012 0.012 1 36-48",
      "max eve 0.020 0.020 1 16-36",
      "zoe max 0.012 0.012 1 0-12",
    ])
  })
}

test "samples that aren't named still crowd a window" with scenarios {
  people = "a 00000000\nb 00000000\nc 00000000\n"
  with_tool(() => {
    expect run_relatives("-g 2 --for a", people) == warned(match_list([]), 1, "a")
    expect run_relatives("-g 3 --for a", people)
      == match_list(["a b 0.008 0.008 1 0-8", "a c 0.008 0.008 1 0-8"])
  })
}

test "a chromosome with no name goes by its number" with scenarios {
  unnamed = customers.lines().map(line => line[4..]).join("\n")
  with_tool(() => {
    expect run_relatives("--for 3", unnamed)
      == match_list(["3 4 0.016 0.008 2 0-8,24-32", "2 3 0.012 0.012 1 36-48"])
  })
}

test "--for takes any name that a chromosome can have" with scenarios {
  with_tool(() => {
    for name in ["-x", "--help", "zoë", "a,b", "o\"b\\"] {
      expect run_relatives("--for '{name}'", "a 00000000\n{name} 00000000\n")
        == match_list(["a {name} 0.008 0.008 1 0-8"])
      expect run_relatives("--for '{name}'") == unknown_names([name])
    }
  })
}

test "a name that isn't in the input prints no rows" with scenarios {
  with_tool(() => {
    expect run_relatives("--for max --for Bob") == unknown_names(["Bob"])
    expect run_relatives("--for 3 --for max --for '' --for 3") == unknown_names(["3", ""])
  })
}

test "a bad map or a bad line is reported ahead of an unknown name" with scenarios {
  with_tool(() => {
    expect run_relatives("--for nobody", "ann 00000000\nbob 0000x000\n")
      == CommandResult { exit_code: 1, stderr: "segments: line 2: site 4 is neither 0 nor 1\n" }
    write_file("empty", "")
    expect run_relatives("--for nobody --map empty")
      == CommandResult { exit_code: 1, stderr: "segments: map: it needs at least two points\n" }
  })
}

test "find and generate don't take --for" with scenarios {
  with_tool(() => {
    for command in ["find in --for ann", "generate --for s1"] {
      result = run_command(command)
      expect result.exit_code == 2 and result.stdout == "" and result.stderr.contains("--for")
    }
  })
}
