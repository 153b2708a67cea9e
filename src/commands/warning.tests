// The warning about hidden chromosomes.
import server/scenarios { run_command }
import ../main { listing, match_list, unknown_names, warned, with_tool }

const triplets = """
  ann 111111111111
  cy 000000000000
  bob 111111111111
  di 000000000000
  eve 000000000110
  kit 000000000000
  """

test "it warns of the chromosomes whose windows are all crowded, before any counts" with scenarios {
  with_tool(() => {
    expected = warned(listing(["ann bob 0 12 12 0"]), 3, "cy")
    expect run_command("find -w 4 -l 8 -g 2", input: triplets) == expected
    expect run_command("find -w 4 -l 8 -g 2 --stats", input: triplets).stderr
      == "{expected.stderr}samples=6 sites=12 segments=1 peak_runs=1\n"

    twins = run_command("generate -n 101 --founders 1").stdout
    expect run_command("relatives", input: twins) == warned(match_list([]), 101, "s1")
    expect run_command("relatives --for s1", input: twins) == warned(match_list([]), 1, "s1")
    expect run_command("relatives --for x", input: twins) == unknown_names(["x"])
  })
}

test "with --for, the warning counts each named sample once" with scenarios {
  with_tool(() => {
    (command, rows) = ("relatives -w 4 -l 8 -g 2", match_list(["ann bob 0.012 0.012 1 0-12"]))
    expect run_command("{command} --for kit --for bob --for di --for kit", input: triplets)
      == warned(rows, 2, "di")
    expect run_command("{command} --for bob --for eve", input: triplets) == rows
  })
}

test "only whole windows can hide a chromosome" with scenarios {
  with_tool(() => {
    expect run_command("find -w 4 -g 2", input: "000\n000\n000") == listing([])
    expect run_command("find -w 4 -g 2", input: "00001\n00000\n00000")
      == warned(listing([]), 3, "1")
  })
}

test "the warning gives a name as it's written" with scenarios {
  name = each("zoë", "o\"b\\", "n".repeat(20_000))
  with_tool(() => {
    expect run_command("find -w 1 -g 2", input: "{name} 0\n0\n0") == warned(listing([]), 3, name)
  })
}
