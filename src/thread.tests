const real_fields = "R 1986 1986 1522 0 -1 4194304 103 0 0 0 7 5 90 90 20 0 1 0 4406 3133440 409 "
  + "18446744073709551615 94448840400896 94448840420777 140730094156496 0 0 0 0 0 0 0 0 0 17 1\n"

test "a stat file gives the thread's identity, name, state and time" {
  expect parse_stat("1992 (cat) {real_fields}") == Stat {
    id: ThreadId { number: 1992, started: 44060ms },
    name: copy "cat".bytes,
    state: :runnable,
    used: 120ms,
  }
}

test "a name can't pass for other fields" {
  name = each("", "a b", ") S 1 (", "((", "a\nb")
  stat = parse_stat("7 ({name}) {real_fields}") else panic("not parsed")
  expect stat.name == name.bytes and stat.state == :runnable
}

test "any bytes can be a name" (name: List<u8>) {
  expect parse_stat(concat(["7 (", name, ") ", real_fields]))?.name == name
}

test "damaged stat and schedstat files don't panic" (text: List<u8>) {
  _ = parse_stat(text)
  _ = parse_stat(concat(["7 (a) ", text]))
  _ = parse_schedstat(text)
}

expect parse_stat("7 (a) R 1 2 3") is none
expect parse_stat("") is none
expect parse_stat("7 (a) {real_fields.replace(" 7 5 ", " 99999999999999 5 ")}") is none

expect "RDSITtZX".bytes.map(parse_state)
  == [:runnable, :blocked, :asleep, :asleep, :stopped, :stopped, :dead, :dead]

expect [State.runnable, :blocked, :on_network(:unknown)].all(state => state.is_busy())
expect not [State.asleep, :unseen, :stopped, :killed, :dead].any(state => state.is_busy())

expect parse_schedstat("5000999 2000 3\n") == Times { running: 5000, queued: 2 }
expect parse_schedstat("18446744073709551615 0 1\n")?.running == 18446744073709551
expect parse_schedstat("5000\n") is none
expect parse_schedstat("-1 0 0\n") is none
