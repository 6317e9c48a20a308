// Matches threads' names against the patterns that the user gives.
part proofs/pieces

import system

// It's in the form of a command-line argument, in which bytes that aren't UTF-8 are escaped.
pub type Pattern = Text

// A * stands for any run of bytes, even none, and every other byte stands for itself.
spec fn stands_for(pattern: [u8], name: [u8]) -> Bool {
  first = pattern.first() else return name.size == 0
  if first == '*' {
    stands_for(pattern[1..], name) or (name.size > 0 and stands_for(pattern, name[1..]))
  } else {
    name.size > 0 and name[0] == first and stands_for(pattern[1..], name[1..])
  }
}

// Only * is special. The glob library would give ? and \ a meaning too.
pub fn matches(pattern: Str, name: [u8]) -> Bool {
  claim result == stands_for(system.raw_name_bytes(pattern), name)

  matches_bytes(system.raw_name_bytes(pattern), name)
}

fn matches_bytes(pattern: [u8], name: [u8]) -> Bool {
  claim result == stands_for(pattern, name)

  proof first_piece(pattern, name)
  (start, some(after_star)) = pattern.cut('*') else return name == pattern
  var wanted = after_star
  var left = name.strip_prefix(start) else return false

  // A piece's first place leaves the most room for the others, so no second place has to be tried.
  while wanted.cut('*') is (piece, some(rest)) {
    invariant stands_for(pattern, name) == ends_in(wanted, left)

    proof next_piece(wanted, piece.size, left)
    at = left.find_bytes(piece) else return false
    left = left[at + piece.size..]
    wanted = rest
  }

  proof last_piece(wanted, left)
  left.ends_with(wanted)
}
