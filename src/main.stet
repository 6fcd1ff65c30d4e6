// watchbudget FOLDER [OPTIONS]
//
// Reads the options, runs the monitor until a signal stops it, and chooses the exit code.
import cli
import io
import sockets
import ./monitor { Monitor, Settings, TopIsGone }
import ./pacer { Pacer, PerSecond }
import ./pins { PinPath }
import ./scores { HalfLife }
import ./state_folder { Refusal }
import ./watches { Watches }

// Reports each change below FOLDER as a line of JSON.
data Options {
  folder: cli.File,
  watches: Size = 1000,  // the most kernel watches to hold
  polls: PerSecond = 1000,  // the most folders to scan in a second
  half_life: HalfLife = 1m,  // how long an idle folder takes to lose half its score
  settle: Period = 20ms,  // how long to let a change settle; at least a tick of the disk's clock
  report_every: Period = 10s,  // how often to report the delays
  area_depth: Size = 1,  // how many levels down an area begins
  skip: List<Name>,  // leave out everything with this name, at any depth
  pin: List<PinPath>,  // keep a watch on the folder at PATH below the top, and on all below it
  state: cli.File?,  // remember in DIR what has been told, and go on from there
}

Options is cli.Cli {
  folder as "FOLDER"
  half_life as "--half-life DURATION"
  settle as "--settle DURATION"
  report_every as "--report-every DURATION"
  skip as "--skip NAME"
  pin as "--pin PATH"
  state as "--state DIR"
}

type Name = Text where not it.is_empty() and not it.contains("/"), "has to be one name, not a path"
type Period = Duration where it > 0s, "has to be more than 0s"

fn run(edit running: Monitor, top: Path) -> u8 {
  running.run() catch e {
    return match e {
      TopIsGone(_) => io.report(1, "watchbudget: {top.display()} was removed, moved or replaced")
      io.Error { reason: :closed, .. } => 141
      io.Error(cause) => io.report(3, "watchbudget: {cause}")
    }
  }

  0
}

fn main() -> u8 {
  // The allowances are those on the command line, and nothing starts them afresh.
  claim before Monitor.start(_, settings) {
    any cli.read<Options>(_, _, _, _, _) returned options {
      settings.watches == options.watches and settings.polls == options.polls
    }
  }

  claim Monitor.start.calls.size <= 1
  claim never uses Watches.open except [Monitor.start]
  claim never uses Pacer.new except [Monitor.start]

  options = cli.read<Options>("watchbudget") catch e { return cli.report(e) }
  top = options.folder.path()
  settings = Settings {
    watches: options.watches,
    polls: options.polls,
    half_life: options.half_life,
    settle: options.settle,
    report_every: options.report_every,
    area_depth: options.area_depth,
    skip: Set.of(options.skip),
    pins: Set.of(options.pin.map(pin => pins.folder_path(pin))),
    state: options.state?.path(),
  }

  var running = Monitor.start(top, settings) catch e {
    return match e {
      Refusal(refusal) => {
        state = settings.state else panic("only a state folder is refused")
        io.report(2, "watchbudget: {state.display()}: {refusal.message}")
      }
      io.Error(cause) => io.report(2, "watchbudget: {cause}")
    }
  }

  // After a signal, the reader has as long as it needs. A further Ctrl-C still ends the program.
  (exit_code, received) =
    sockets.until_signal([:int, :term, :hup], forever, () => run(edit running, top))

  // An end by the signal would say that the next run has nothing to repeat.
  if settings.state is not none and exit_code == 3 { return exit_code }
  if received is some(signal) { Signals.exit_with_signal(signal) }
  exit_code
}
