import cli
import io
import printf
import system
import ./procfs { Pid }

// Lists a process's threads.
data Options {
  pid: Pid,  // the server's process ID
}

Options is cli.Cli { pid as "PID" }

type NoSuchProcess { pid: Pid }

NoSuchProcess is Shown {
  fn text(self) -> Text { "no process with the ID {@pid} is running" }
}

fn run(options: Options) {
  procfs.check_kernel()
  sample = procfs.take_sample(options.pid) else fail NoSuchProcess { pid: options.pid }
  for thread in sample.threads {
    name = printf.replace_control_chars(thread.name.utf8_lossy())
    Console.print("{thread.id.number} {thread.state} {name}")
  }
}

fn main() -> u8 {
  options = cli.read<Options>("poolcheck") catch e { return cli.report(e) }
  run(options) catch e {
    return io.report(1, "poolcheck: {system.unquoted_line("{e}")}")
  }

  0
}
