// shedder CONFIG [--pressure FILE] [--log FILE]
import cli
import io
import logging
import runtime
import sockets
import unix { Machine, Process, ProcessControl }
import ./config { Config }
import ./crew { Crew }
import ./journal { Finished, Journal, Records }
import ./outlet { Outlet }
import ./shedder { Ending }
import ./workers { Workers }

// Runs workers, and sheds the least important ones while memory is short.
data Options {
  config: cli.File,     // the workers, thresholds and hold times, in JSON
  pressure: cli.File?,  // where to read the figures, if not from /proc/pressure/memory
  log: cli.File?,       // the file to add the records to, in place of standard error
}

Options is cli.Cli {
  config as "CONFIG", pressure as "--pressure FILE", log as "--log FILE"
}

const cannot_begin: u8 = 2

fn main() -> u8 {
  options = cli.read<Options>("shedder") catch e { return cli.report(e) }
  text = io.read(options.config.path()) catch e { return io.report(cannot_begin, "shedder: {e}") }
  settings = config.parse(text) catch e {
    return io.report(cannot_begin, "shedder: {options.config}: {e}")
  }

  pressure_file = options.pressure?.path() else "/proc/pressure/memory"
  log: Outlet = if options.log is some(file) {
    outlet.open(file.path()) catch e { return io.report(cannot_begin, "shedder: {e}") }
  } else {
    :standard_error
  }

  // A panic's report is JSON too.
  runtime.use_json_log()
  with Records = Journal.new() {
    sockets.receive_signals([:term, :int, :hup], signals => {
      journal.write_during(log, signals, () => {
        supervise(settings, pressure_file, signals) catch e {
          if log is not :standard_error { Log.line("shedder: {e}") }
          Finished { exit_code: cannot_begin, was_signaled: false }
        }
      })
    }) catch e {
      io.report(cannot_begin, "shedder: {e}")
    }
  }
}

// Runs the workers to their end, or fails if it can't begin. Its list of ports has no way to write
// to the real log or to a file, so no reader can hold it up.
fn supervise(settings: Config, pressure_file: Path, signals: sockets.SignalQueue) -> Finished
    uses Records, files.read, programs, tasks, Clock, Signals.received, Machine.process, Process,
      ProcessControl, Log.implement {
  with Log = journal.ToJournal {}, Workers = Crew.new(settings.shutdown_grace()) {
    Ending { outcome, was_signaled } = {
      crew.check_file_limit(settings.workers.size)
      shedder.run(settings, pressure_file, signals)
    } catch e {
      logging.error("can't begin", [("reason", "{e}")])
      fail e
    }

    exit_code: u8 = match outcome {
      :no_worker_failed => 0
      :worker_failed => 1
    }

    Finished { exit_code, was_signaled }
  }
}
