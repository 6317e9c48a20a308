import cli
import io
import sockets { SignalQueue }
import system
import ./processors
import ./procfs { Pid, Sample }
import ./report
import ./spare/idle_times
import ./spare/own_processors { OwnProcessors }
import ./takeover
import ./watch { Watch }

claim never uses files except [files.read]
claim never uses programs
claim never uses network

type Samples = Int where it >= 1

// The kernel updates a running thread's time at each tick, which can be 10ms apart. With a shorter
// pause, that thread would seem to be stuck in the queue.
type Interval = Duration where it >= 20ms, "must be at least 20ms"

// Groups a server's threads into pools, and says which are saturated, oversized, unevenly loaded,
// waiting for a processor or waiting on the network. Ctrl-C ends the sampling early and prints the
// report.
data Options {
  pid: Pid,                    // the server's process ID
  samples: Samples = 100,      // how many samples to take
  interval: Interval = 100ms,  // the average pause between samples

  // make one pool of the threads whose whole names match, such as 'w*-io'.
  // A * stands for any run of bytes, and Linux keeps only 15 of a name.
  // The first pattern that matches takes a thread, unless it's the main one
  patterns: List<cli.AnyText>,
} where patterns.all(pattern => not pattern.text().is_empty()), "--pool can't be empty"

Options is cli.Cli {
  pid as "PID", samples as "-n --samples", interval as "-i --interval", patterns as "--pool PATTERN"
}

type Refusal = no_process(Pid) | only_a_thread(number: Pid, process: Int)

Refusal is Shown {
  fn text(self) -> Text {
    match self {
      :no_process(pid) => "no process with the ID {pid} is running"
      :only_a_thread(number, process) => "{number} is a thread of process {process}"
    }
  }
}

// The pause varies, so that the samples can't keep in step with a server's own timer.
fn next_pause(interval: Interval) -> Duration {
  interval - interval / 4 + 1us * Random.below((interval / 2).micros())
}

type Ending = finished | interrupted | process_ended

fn keep_sampling(
  edit watch: Watch,
  edit own_processors: OwnProcessors,
  options: Options,
  first: Sample,
  began: MonotonicTime,
  signals: SignalQueue,
) -> Ending {
  var previous = began, latest = first
  while watch.progress.samples < options.samples {
    if signals.next(wait: next_pause(options.interval)) is not none { return :interrupted }

    now = Clock.monotonic()
    reading = idle_times.read()
    sample = procfs.take_sample(options.pid) else return :process_ended
    if sample.process.id != watch.first.id { return :process_ended }  // Another has its ID now.
    interval: Size = (now - previous).micros()
    latest = takeover.marked(sample, latest, interval, watch.ledger)
    pools = watch.record(latest, interval, reading)
    own_processors.record(pools)
    previous = now
  }

  :finished
}

fn run(options: Options) {
  pid = options.pid
  procfs.check_kernel()
  process = procfs.process_of(pid) else fail Refusal.no_process(pid)
  if process != pid { fail Refusal.only_a_thread(pid, process) }

  began = Clock.monotonic()
  reading = idle_times.read()
  first = procfs.take_sample(pid) else fail Refusal.no_process(pid)
  available = processors.available(pid, first.threads) else fail Refusal.no_process(pid)

  var watch = Watch(first, options.patterns.map(pattern => pattern.text()), reading)
  var own_processors = OwnProcessors(pid, reading)
  ending = sockets.receive_signals(
    [:int, :term],
    signals => keep_sampling(edit watch, edit own_processors, options, first, began, signals),
  )
  if ending is :process_ended {
    Log.line("poolcheck: the process ended during the checkup")
  } else {
    own_processors.catch_up()
  }

  io.with_stdout(
    add => add(report.render(watch, available, own_processors.idle_by_pool(watch.spans)))
  )
}

fn main() -> u8 {
  options = cli.read<Options>("poolcheck") catch e { return cli.report(e) }
  run(options) catch e {
    return io.report(1, "poolcheck: {system.unquoted_line("{e}")}")
  }

  0
}
