// The tests in commands/ run the real main on a simulated machine. This has what they share.
import server/scenarios { CommandResult }

// The file `in` has these.
pub const family = """
  ann 101100111000101011110000
  bob 011100111000111011110011
  cat 010011000111010100001111
  """

pub fn with_tool(scene: fn()) {
  scenarios.run(main, autostart: false, files: [("in", family)], scene)
}

// What `find` prints for these rows, which have spaces between their columns.
pub fn listing(rows: [Text]) -> CommandResult {
  printed("first second start end length mismatches", rows)
}

// The same for `relatives`.
pub fn match_list(rows: [Text]) -> CommandResult {
  printed("first second total longest count tracts", rows)
}

fn printed(header: Str, rows: [Text]) -> CommandResult {
  lines = rows.map(row => "{row}\n")
  CommandResult { stdout: "{header}\n{lines.join("")}".replace(" ", "\t") }
}

pub fn warned(result: CommandResult, count: Int, first: Str) -> CommandResult {
  stderr =
    "segments: warning: every window is crowded in {count} of the chromosomes, first {first}\n"
  CommandResult { ..result, stderr }
}

pub fn unknown_names(names: [Str]) -> CommandResult {
  lines = names.map(name => "segments: --for: no chromosome has this name: {name}\n")
  CommandResult { exit_code: 2, stderr: lines.join("") }
}
