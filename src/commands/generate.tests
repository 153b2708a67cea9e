// What `generate` makes, and what it refuses.
import server/scenarios { read_file, run_command }
import ../main { with_tool }

test "find recovers exactly what generate planted" (seed: Int) with scenarios {
  with_tool(() => {
    made = run_command(
      "generate -n 9 --sites 700 --planted 4 --planted-length 200 --seed {seed} --truth t"
    )
    truth = read_file("t") else panic("there's no truth file")
    found = run_command("find -l 200", input: made.stdout).stdout
    expect made.stdout.lines().size == 9 and truth.lines().size == 5
    expect found.lines()[1..].sorted() == truth.lines()[1..].sorted()
  })
}

test "generate refuses what it can't make, and a truth file that it can't write" with scenarios {
  with_tool(() => {
    for options in ["--sites 0", "--stretch 0", "-n 3 --planted 2", "--sites 9 --planted 1"] {
      result = run_command("generate {options}")
      expect result.exit_code == 2 and result.stdout == ""
    }

    expect run_command("generate -n 3 --planted 2").stderr
      == "segments: each planted segment needs two samples of its own (see --help)\n"
    result = run_command("generate --truth nowhere/t")
    expect result.exit_code == 3 and result.stdout == ""
  })
}
