// Matches threads' names against the patterns that the user gives.
import system

// It's in the form of a command-line argument, in which bytes that aren't UTF-8 are escaped.
pub type Pattern = Text

// Only * is special. The glob library would give ? and \ a meaning too.
pub fn matches(pattern: Str, name: [u8]) -> Bool {
  matches_bytes(system.raw_name_bytes(pattern), name)
}

fn matches_bytes(pattern: [u8], name: [u8]) -> Bool {
  (start, some(after_star)) = pattern.cut('*') else return name == pattern
  var wanted = after_star
  var left = name.strip_prefix(start) else return false

  // A piece's first place leaves the most room for the others, so no second place has to be tried.
  while wanted.cut('*') is (piece, some(rest)) {
    at = left.find_bytes(piece) else return false
    left = left[at + piece.size..]
    wanted = rest
  }

  left.ends_with(wanted)
}
