// What the lines of the chromosomes and of a map have in common.

// These separate a line's fields.
pub const blanks = ascii_set(" \t")

// Returns the line without the blanks around it, or none if it's blank or a comment.
pub fn content_of(line: [u8]) -> [u8]? {
  content = line.trim()
  if content.is_empty() or content[0] == '#' { none } else { content }
}
