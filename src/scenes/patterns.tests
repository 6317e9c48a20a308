// The pools that the real main makes from --pool, and what it says of a pattern that has none.
import server/scenarios { run_command, write_file }
import ../fixtures/kernel { stat_line }
import ../fixtures/machine { with_machine, write_server, write_sleeper, write_tables, write_thread }
import ../fixtures/phases { Use, Worker, checkup_of }
import ../fixtures/printed { advice_for, row, section, stays, unseen_line }

// Process 7 is srv, and these threads of it sleep, as its main thread does.
fn write_srv(names: [Text]) {
  write_server()
  write_file("/proc/7/stat", stat_line(7, "srv", "S"))
  write_thread(7, "srv", "S")
  for at, name in names { write_thread(at + 20, name.first_bytes(15), "S") }
}

// Returns each row's name and what it has under THREADS, in the table's order.
fn sizes(output: Str) -> Text {
  rows = (output.cut_text("DIAGNOSIS\n").1 else panic("{output}")).cut_text("BUSY, RUNNING").0
  rows.lines()
    .map(line => line.split_text("  ").filter(cell => not cell.is_blank()))
    .map(cells => "{cells[0]}={cells[1].trim()}")
    .join(", ")
}

fn replication_readers() -> List<Text> { List.filled_by(12, at => "replication-{at + 1}-reader") }

fn no_match(pattern: Str) -> Text {
  "No thread's name matched \"{pattern}\". Linux keeps only 15 bytes of a name."
}

test "a pattern's pool is judged as one, so its work is spread and not grown" with scenarios {
  with_machine(() => {
    workers = [Worker { name: "srv", state: "S" }, Worker { name: "w1-io" }]
      + List.filled_by(3, at => Worker { name: "w{at + 2}-io", state: "S" })
    processors: List<Use> = [:busy, :idle, :idle, :idle]
    output = checkup_of(processors, workers, "--pool 'w*-io'")
    expect sizes(output) == "w*-io=4, srv (main)=1"
    expect row(output, "w*-io").starts_with("4 1.00 1 ")
    expect row(output, "w*-io").ends_with(" 4 unevenly loaded")

    without = checkup_of(processors, workers)
    expect sizes(without) == "w1-io=1, srv (main)=1, w2-io=1, w3-io=1, w4-io=1"
    expect row(without, "w1-io").ends_with(" 2 saturated")
  })
}

test "a pattern's pool grows only onto its own processors" with scenarios {
  with_machine(() => {
    workers = [
      Worker { name: "srv", state: "S" },
      Worker { name: "w1-io", allowed: "0" },
      Worker { name: "w2-io", allowed: "1" },
    ]
    output = checkup_of([:busy, :busy, :idle, :idle], workers, "--pool 'w*-io'")
    expect advice_for(output, "w*-io") == stays(2)
  })
}

test "a pattern joins names that were cut in different places" with scenarios {
  with_machine(() => {
    write_srv(replication_readers())
    output = run_command("7 -n 20 --pool 'replication-*'").stdout
    expect sizes(output) == "replication-*=12, srv (main)=1"
    expect section(output, "replication-*").starts_with("replication-*: oversized\n")
    expect section(output, "replication-*").ends_with("Suggested size: 1, down from 12.")
  })
}

test "a pattern that matches nothing has a line in the heading, and no other effect"
    with scenarios {
  with_machine(() => {
    write_srv(replication_readers())
    result = run_command("7 -n 20 --pool 'replication-*-reader' --pool 'gc*'")
    expect result.exit_code == 0 and result.stderr == ""
    expect sizes(result.stdout)
      == "replication-*-r=9, replication-10-=1, replication-11-=1, replication-12-=1, srv (main)=1"
    expect result.stdout.lines()[2..4] == [no_match("replication-*-reader"), no_match("gc*")]
    expect result.stdout.lines()[4..] == run_command("7 -n 20").stdout.lines()[2..]
  })
}

test "an unmatched pattern has just one line, before any warning, with no control characters"
    with scenarios {
  with_machine(() => {
    write_srv(["io-1"])
    write_file("/proc/7/task/7/syscall", "?\n")
    output = run_command("7 -n 2 --pool 'io-?' --pool '\u{1b}[2J\n' --pool 'io-?'").stdout
    expect output.lines()[2..6]
      == [no_match("io-?"), no_match("\u{fffd}[2J\u{fffd}"), unseen_line, ""]
  })
}

test "a pattern whose threads are all in other pools has no row, and no line" with scenarios {
  with_machine(() => {
    write_srv(["io-1", "io-2"])
    output = run_command("7 -n 20 --pool 'io*' --pool '*-1' --pool srv").stdout
    expect sizes(output) == "io*=2, srv (main)=1" and output.lines()[2] == ""
  })
}

test "patterns' pools are sorted among the others" with scenarios {
  with_machine(() => {
    write_srv(["worker-a", "worker-b", "worker-c", "worker-d", "timer-1", "timer-2"])
    for at in 1..=8 { write_sleeper(at + 10, "db{at}conn", :read) }
    own = List.filled_by(8, at => "127.0.0.1:{40000 + at}")
    write_tables(List.filled_by(8, at => (at + 11, own[at][..], "127.0.0.1:5432")))
    output = run_command("7 -n 20 --pool 'worker-*' --pool 'db*conn'").stdout
    expect sizes(output) == "db*conn=8, worker-*=4, srv (main)=1, timer-*=2"
    expect row(output, "db*conn") == "8 8.00 8 0.00 0.00 8.00 8 waiting on the network"
    expect section(output, "db*conn").ends_with(", try 12.")
    expect row(output, "worker-*") == "4 0.00 0 0.00 0.00 0.00 1 oversized"
    expect row(output, "srv (main)").ends_with(" healthy")
    expect row(output, "timer-*").ends_with(" healthy")
  })
}

test "only a star is special in a pattern, which may even begin with a dash" with scenarios {
  with_machine(() => {
    write_srv(["io", "io-1", "io-2", "io.x", "IO-3", "bio-1"])
    (pattern, expected) = each(
      ("io*", "io*=4, IO-*=1, bio-*=1, srv (main)=1"),
      ("io.*", "IO-*=1, bio-*=1, io=1, io-*=2, io.*=1, srv (main)=1"),
      ("*io-*", "*io-*=3, IO-*=1, io=1, io.x=1, srv (main)=1"),
      ("io-?", "IO-*=1, bio-*=1, io=1, io-*=2, io.x=1, srv (main)=1"),
      ("-*", "IO-*=1, bio-*=1, io=1, io-*=2, io.x=1, srv (main)=1"),
    )
    expect sizes(run_command("7 -n 20 --pool '{pattern}'").stdout) == expected
  })
}

test "a main thread that matches a pattern isn't told to grow with its pool" with scenarios {
  with_machine(() => {
    write_srv([])
    for at in 7..12 { write_thread(at, "srv", "D") }
    output = run_command("7 -n 20 --pool 'srv*'").stdout
    expect row(output, "srv*") == "4 4.00 4 0.00 0.00 0.00 6 saturated"
    expect row(output, "srv (main)") == "1 1.00 1 0.00 0.00 0.00 1 saturated"
  })
}

test "an empty or missing pattern is a wrong command line" with scenarios {
  with_machine(() => {
    write_srv(["io"])
    result = run_command(each("7 --pool ''", "7 --pool=", "7 --pool io --pool ''", "7 --pool"))
    expect result.exit_code == 2 and result.stdout == "" and result.stderr.contains("--pool")
  })
}

test "the help describes patterns" with scenarios {
  with_machine(() => {
    help = run_command("--help").stdout
    expect help.contains("--pool PATTERN") and help.contains("A * stands for")
  })
}
