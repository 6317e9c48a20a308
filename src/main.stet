import cli
import io
import printf
import system
import ./pools
import ./procfs { Pid }

// Lists a process's thread pools.
data Options {
  pid: Pid,  // the server's process ID
}

Options is cli.Cli { pid as "PID" }

type NoSuchProcess { pid: Pid }

NoSuchProcess is Shown {
  fn text(self) -> Text { "no process with the ID {@pid} is running" }
}

fn run(options: Options) {
  procfs.check_kernel()
  sample = procfs.take_sample(options.pid) else fail NoSuchProcess { pid: options.pid }
  for name, members in pools.discover(sample.threads, sample.process) {
    Console.print("{printf.replace_control_chars(name)}: {members.size}")
  }
}

fn main() -> u8 {
  options = cli.read<Options>("poolcheck") catch e { return cli.report(e) }
  run(options) catch e {
    return io.report(1, "poolcheck: {system.unquoted_line("{e}")}")
  }

  0
}
