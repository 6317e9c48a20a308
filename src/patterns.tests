test "a star stands for any run of bytes, even none" {
  expect matches("w*-io", each("w-io", "w1-io", "w-io-io", "w*-io", "w\n/.-io"))
  expect matches(each("*", "***"), each("", "io"))
  expect matches("*ab*ab*", "aabab") and not matches("*ab*ba*", "aba")
}

test "the whole name has to match, and no byte of it counts twice" {
  expect not matches("w*-io", each("w1-io2", "aw1-io", "w1-i", ""))
  expect not matches("io", each("io-1", "bio"))
  expect not matches("io*io", "io")
}

test "every character but a star stands for itself, and case matters" {
  (pattern, other) = each(
    ("io", "IO"),
    ("io-?", "io-1"),
    ("io.x", "io-x"),
    ("io[12]", "io1"),
    (`io\-`, "io-"),
    (`io\*`, "io*"),
  )
  expect matches(pattern, pattern) and not matches(pattern, other)
}

test "a name that's cut in the middle of a character is matched by its bytes" {
  name = "обработчик".bytes[..15]
  expect matches("обработ*", name) and matches(system.decode_file_name(name), name)
  expect not matches("обработ", name) and not matches("обработч*", name)
}

test "a great many stars take no time" {
  expect not matches("*".repeat(10_000) + "b", "a".repeat(15))
}

fn matches_slowly(pattern: [u8], name: [u8]) -> Bool {
  first = pattern.first() else return name.is_empty()
  if first != '*' {
    return name.first() == first and matches_slowly(pattern[1..], name[1..])
  }

  matches_slowly(pattern[1..], name) or (not name.is_empty() and matches_slowly(pattern, name[1..]))
}

table Letter | byte: u8 {
  a          | 'a'
  b          | 'b'
  star       | '*'
}

fn spelled(letters: [Letter?]) -> List<u8> { letters.filter_map(letter => letter?.byte) }

test "matching agrees with trying every run for every star" (
  pattern: [Letter?; 8],
  name: [Letter?; 10],
) {
  expect matches(spelled(pattern).utf8_lossy(), spelled(name))
    == matches_slowly(spelled(pattern), spelled(name))
}
