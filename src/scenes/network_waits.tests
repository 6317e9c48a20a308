// Which sleeps the real main takes for network waits, and what it reports of them.
import server/scenarios { main_host, run_command, write_file }
import ../fixtures/kernel { call_line }
import ../fixtures/machine { with_machine, write_server, write_sleeper, write_tables, write_thread }
import ../fixtures/printed { row, section, unseen_line }

test "a main thread that polls one descriptor is waiting on the network, and stays at 1"
    with scenarios {
  with_machine(() => {
    write_server()
    write_thread(7, "srv", "S")
    write_file("/proc/7/task/7/syscall", call_line(:poll, 0x55d0c0, 1))
    expect section(run_command("7 -n 20").stdout, "srv (main)") == """
      srv (main): waiting on the network
        All or nearly all of its threads were busy in 100% of the samples.
        They spent 100% of their busy time in network waits, on:
          100%  unknown
        Suggested size: 1, as it is.
      """
  })
}

test "a pool that waits on a database isn't cut, and is listed first" with scenarios {
  with_machine(() => {
    write_server()
    write_thread(8, "a-starved-one", "R")
    for at in 1..=8 { write_sleeper(at + 10, "db-{at}", :read) }
    own = List.filled_by(8, at => "127.0.0.1:{40000 + at}")
    write_tables(List.filled_by(8, at => (at + 11, own[at][..], "127.0.0.1:5432")))
    output = run_command("7 -n 20").stdout
    expect output.lines()[2] == "" and output.lines()[4].starts_with("db-* ")
    expect row(output, "db-*") == "8 8.00 8 0.00 0.00 8.00 8 waiting on the network"
    expect section(output, "db-*") == """
      db-*: waiting on the network
        All or nearly all of its threads were busy in 100% of the samples.
        They spent 100% of their busy time in network waits, on:
          100%  127.0.0.1:5432
        The processors that it may use had 4.00 to spare.
        Suggested size: 8, as it is.
        If they await replies and the other end can take more, try 12.
      """
    expect output.contains("\n          8 busy  ########################################    20\n")
  })
}

test "each kind of network wait goes to its own other end" with scenarios {
  with_machine(() => {
    write_server()
    for at in [10, 11, 12, 13, 16, 17] { write_sleeper(at, "w-{at}", :read) }
    for at in [14, 15] { write_sleeper(at, "w-{at}", :sendto) }
    write_sleeper(18, "w-18", :connect)
    write_thread(19, "w-19", "S")
    write_file("/proc/7/task/19/syscall", call_line(:poll, 0x55d0c0, 1))
    write_tables(
      [
        (1, "0.0.0.0:8080", "0.0.0.0:0"),
        (10, "10.0.0.2:40010", "10.0.0.5:5432"),
        (11, "10.0.0.2:40011", "10.0.0.5:5432"),
        (16, "10.0.0.2:8080", "10.0.0.7:50000"),
        (17, "10.0.0.2:8080", "10.0.0.8:50001"),
        (18, "10.0.0.2:40018", "10.0.0.9:443"),
      ],
      [
        (12, "[::ffff:10.0.0.2]:40012", "[::ffff:10.0.0.5]:5432"),
        (13, "[::ffff:10.0.0.2]:40013", "[::ffff:10.0.0.5]:5432"),
        (14, "[::1]:40014", "[::1]:6379"),
        (15, "[::1]:40015", "[::1]:6379"),
      ],
    )

    output = run_command("7 -n 20").stdout
    expect row(output, "w-*") == "10 10.00 10 0.00 0.00 10.00 10 waiting on the network"
    expect section(output, "w-*").lines()[3..7] == [
      "     40%  10.0.0.5:5432",
      "     20%  [::1]:6379",
      "     20%  clients of port 8080",
      "  The processors that it may use had 4.00 to spare.",
    ]
  })
}

// Every inode but the UDP socket's is also a TCP connection's, so it can't be what rules them out.
test "a sleep that isn't on a TCP connection or in a poll of one descriptor is idle"
    with scenarios {
  with_machine(() => {
    write_server()
    for at in 0..4 {
      write_sleeper(10 + at, "accept-{at}", :accept)
      write_sleeper(14 + at, "epoll-{at}", :epoll_wait)
      write_sleeper(18 + at, "poll-{at}", :poll)
      write_sleeper(22 + at, "unix-{at}", :read, more: "scm_fds: 0\n")
      write_sleeper(26 + at, "pipe-{at}", :read, flags: "00")
      write_sleeper(30 + at, "lock-{at}", :futex)
      write_sleeper(34 + at, "select-{at}", :select)
      write_sleeper(38 + at, "udp-{at}", :recvfrom)
    }

    write_tables(List.filled_by(28, at => (at + 10, "10.0.0.2:40000", "10.0.0.5:5432")))
    output = run_command("7 -n 20").stdout
    for stem in ["accept", "epoll", "poll", "unix", "pipe", "lock", "select", "udp"] {
      expect row(output, "{stem}-*") == "4 0.00 0 0.00 0.00 0.00 1 oversized"
    }

    expect not output.contains("network")
  })
}

test "a pool whose calls can't be seen looks idle, and the report says so" with scenarios {
  with_machine(() => {
    write_server()
    for at in 1..=8 {
      write_thread(at + 10, "db-{at}", "S")
      main_host().edit_disk(disk => disk.denied.push("/proc/7/task/{at + 10}/syscall"))
    }

    result = run_command("7 -n 20")
    expect result.exit_code == 0 and result.stderr == ""
    expect result.stdout.lines()[2..4] == [unseen_line, ""]
    expect row(result.stdout, "db-*") == "8 0.00 0 0.00 0.00 - 1 oversized"
    expect row(result.stdout, "shop (main)") == "1 0.00 0 0.00 0.00 0.00 1 healthy"
    expect section(result.stdout, "db-*")
      .contains("Threads that wait on a lock or the network look idle, so rule that out first.")
  })
}
