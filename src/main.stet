// shedder CONFIG [--pressure FILE] [--log FILE] [--control SOCKET]
// shedder --status SOCKET
// shedder --reload SOCKET
import cli
import io
import json
import logging
import runtime
import sockets
import system
import unix { Machine, Process, ProcessControl }
import server/mailbox
import ./config { Config }
import ./control { Clients, Request, Requests }
import ./crew { Crew }
import ./journal { Finished, Journal, Records }
import ./outlet { Outlet }
import ./shedder { Ending, Paths }
import ./workers { Workers }

// Runs workers, and sheds the least important ones while memory is short.
data Options {
  config: cli.File?,    // the workers, thresholds and hold times, in JSON
  pressure: cli.File?,  // where to read the figures, if not from /proc/pressure/memory
  log: cli.File?,       // the file to add the records to, in place of standard error
  control: cli.File?,   // the Unix socket to listen on, for the commands below
  status: cli.File?,    // print the state of each worker of the shedder at this socket
  reload: cli.File?,    // have the shedder at this socket read its config again
}
  where [config is none, status is none, reload is none].count(is_absent => not is_absent) == 1,
    "it needs just one of CONFIG, --status and --reload",
    config is not none or (pressure is none and log is none and control is none),
    "--pressure, --log and --control need a CONFIG"

Options is cli.Cli {
  config as "CONFIG", pressure as "--pressure FILE", log as "--log FILE"
  control as "--control SOCKET", status as "--status SOCKET", reload as "--reload SOCKET"
}

const reload_refused: u8 = 1
const cannot_begin: u8 = 2
const no_answer: u8 = 2

fn main() -> u8 {
  options = cli.read<Options>("shedder") catch e { return cli.report(e) }
  if options.status is some(socket) { return send(:status, socket.path()) }
  if options.reload is some(socket) { return send(:reload, socket.path()) }

  config_file = options.config else panic("the options have a config or a command")
  text = io.read(config_file.path()) catch e { return io.report(cannot_begin, "shedder: {e}") }
  settings = config.parse(text, needs_worker: options.control is none) catch e {
    return io.report(cannot_begin, "shedder: {config_file}: {e}")
  }

  paths = Paths {
    config: config_file.path(),
    pressure: options.pressure?.path() else "/proc/pressure/memory",
    socket: options.control?.path(),
  }

  log: Outlet = if options.log is some(file) {
    outlet.open(file.path()) catch e { return io.report(cannot_begin, "shedder: {e}") }
  } else {
    :standard_error
  }

  // A panic's report is JSON too.
  runtime.use_json_log()
  with Records = Journal.new(), Requests = mailbox.new() {
    sockets.receive_signals([:term, :int, :hup], signals => {
      journal.write_during(log, signals, () => {
        supervise(settings, paths, signals) catch e {
          if log is not :standard_error { Log.line("shedder: {e}") }
          Finished { exit_code: cannot_begin, was_signaled: false }
        }
      })
    }) catch e {
      io.report(cannot_begin, "shedder: {e}")
    }
  }
}

// Has a running shedder carry out a request, and returns the exit code.
fn send(request: Request, socket: Path) -> u8 {
  answer = control.ask(socket, request) catch e {
    return io.report(no_answer, "shedder: no shedder answers: {e}")
  }

  match answer {
    :status(workers) => for worker in workers { Console.print(json.encode(worker)) }
    :reloaded => {}
    :refused(reason) =>
      return io.report(reload_refused, "shedder: reload refused: {system.unquoted_line(reason)}")
  }

  0
}

// Runs the workers to their end, or fails if it can't begin. Its list of ports has no way to write
// to the real log or to a file, so no reader can hold it up.
fn supervise(settings: Config, paths: Paths, signals: sockets.SignalQueue) -> Finished
    uses Records, files.read, programs, tasks, Clock, Signals.received, Machine.process, Process,
      Process.is_alive, ProcessControl, Log.implement, ProcessControl.umask, network, Fs.remove,
      Requests, Clients {
  with Log = journal.ToJournal {}, Workers = Crew.new(settings.shutdown_grace()) {
    Ending { outcome, was_signaled } = {
      crew.check_file_limit(settings.workers.size)
      shedder.run(settings, paths, signals)
    } catch e {
      logging.error("can't begin", [("reason", "{e}")])
      fail e
    }

    exit_code: u8 = match outcome {
      :no_worker_failed => 0
      :worker_failed => 1
    }

    Finished { exit_code, was_signaled }
  }
}
