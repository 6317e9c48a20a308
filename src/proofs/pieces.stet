// Shows that a pattern can be matched a piece at a time. A piece is what's between its stars.
part of patterns

// Says that the name matches a star followed by `wanted`.
spec fn ends_in(wanted: [u8], name: [u8]) -> Bool {
  any skipped in 0..=name.size { stands_for(wanted, name[skipped..]) }
}

// The prover can do without this, but it's why a pattern can be matched a piece at a time.
proof fn star_skips(pattern: [u8], name: [u8]) {
  require pattern.size > 0 and pattern[0] == '*'
  claim stands_for(pattern, name) == ends_in(pattern[1..], name)

  if name.size > 0 { star_skips(pattern, name[1..]) }
}

proof fn first_piece(pattern: [u8], name: [u8]) {
  claim match pattern.cut('*') {
    (piece, some(rest)) =>
      stands_for(pattern, name) == (name.starts_with(piece) and ends_in(rest, name[piece.size..]))
    (_, none) => stands_for(pattern, name) == (name == pattern)
  }

  size = pattern.cut('*').0.size
  if size < pattern.size and size <= name.size { star_skips(pattern[size..], name[size..]) }
}

proof fn next_piece(wanted: [u8], size: Int, name: [u8]) {
  require wanted.cut('*') is (piece, some(_)) and piece.size == size
  claim ends_in(wanted, name)
    == (name.find_bytes(wanted[..size]) is some(at)
      and ends_in(wanted[size + 1..], name[at + size..]))

  prove every skipped in 0..=name.size {
    stands_for(wanted, name[skipped..])
      == (appears_at(name, wanted[..size], skipped)
        and ends_in(wanted[size + 1..], name[skipped + size..]))
  } by {
    first_piece(wanted, name[skipped..])
  }

  // Whatever fits after a later place fits after the first too, since a star comes next.
  if name.find_bytes(wanted[..size]) is some(at) {
    prove every later in at + size..=name.size {
      if ends_in(wanted[size + 1..], name[later..]) {
        ends_in(wanted[size + 1..], name[at + size..])
      }
    }
  }
}

proof fn last_piece(piece: [u8], name: [u8]) {
  require not piece.has('*')
  claim ends_in(piece, name) == name.ends_with(piece)

  prove every skipped in 0..=name.size {
    stands_for(piece, name[skipped..]) == (name[skipped..] == piece)
  } by {
    first_piece(piece, name[skipped..])
  }
}
