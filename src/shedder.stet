// The event loop. It starts the workers, reads the pressure each second, and hands each reading,
// exit, request and signal to one of its parts.
part shedder_comparison, shedder_decisions, shedder_exits, shedder_log
part shedder_pauses, shedder_requests, shedder_retries, shedder_shutdown

import exec
import io
import logging
import sockets
import tasks
import unix { SignalKind }
import server/mailbox
import ./config { Config }
import ./control { Answer, Request, Requests, WorkerStatus }
import ./crew
import ./policy { Decision, Policy, Worker }
import ./pressure { Reading }
import ./regular_file
import ./roster { Member, Plan, Roster }
import ./thresholds { Average }
import ./workers { CannotStart, Exit, Workers }

const reading_interval = 1s

pub data Paths { config: Path, pressure: Path, socket: Path? = none }

pub type Outcome = no_worker_failed | worker_failed
pub data Ending { outcome: Outcome, was_signaled: Bool }

type Shedder {
  config: Config,
  roster: Roster,
  policy: Policy,
  outcome: Outcome = :no_worker_failed,
}
  claim @policy.thresholds == @config.thresholds and @policy.times == @config.hold_times()

fn Shedder.new(config: Config, now: MonotonicTime) -> Shedder {
  claim every id, listed in config.workers {
    any worker in result.policy.running_workers() {
      worker.id == id and worker.priority == listed.priority
    }
  }

  priorities = config.workers.map(worker => worker.priority)
  Shedder {
    config,
    roster: Roster.new(config.workers),
    policy: Policy.new(priorities, config.thresholds, config.hold_times(), now),
  }
}

// Runs until a signal arrives or, if there's no socket, every worker has ended. It only fails at
// the start, if the pressure can't be read, the socket can't be made or a worker can't be started.
pub fn run(config: Config, paths: Paths, signals: sockets.SignalQueue) -> Ending {
  // Anything but a regular file could keep the loop waiting.
  claim never uses files.read except [regular_file.read, io.stat, Workers]

  // Without the figures, the workers would run with nothing to protect the machine.
  _ = read_pressure(paths.pressure)

  var shedder = Shedder.new(config, Clock.monotonic())
  was_signaled = control.serve_during(paths.socket, () => {
    shedder.start_workers()
    shedder.watch(paths, signals)
  }) catch e {
    shedder.shut_down()
    fail e
  }

  shedder.shut_down()
  Ending { outcome: shedder.outcome, was_signaled }
}

fn Shedder.start_workers(self) {
  for id in @policy.most_important_first() {
    @start_worker(id)
    logging.info("started", @worker_fields(id))
  }
}

fn Shedder.start_worker(self, id: Size) {
  match Workers.start(id, @roster.config_of(id)) {
    :started => {}
    :failed(problem) => fail problem
    :timed_out | :canceled | :malformed => panic("nothing cancels a start, or limits its time")
  }
}

// Returns true if a signal ended the watch.
fn Shedder.watch(edit self, paths: Paths, signals: sockets.SignalQueue) -> Bool {
  // So the claims on `react`, `retry`, `handle_exit` and `reload` cover all that happens
  // between start and shutdown.
  claim never uses Workers except [
    Shedder.react,
    Shedder.retry,
    Shedder.reload,
    Workers.wait,
    Workers.next_exit,
  ]
  claim never uses Shedder.retry except [Shedder.retry_workers]
  claim never uses Roster.use_retry except [Shedder.handle_exit]
  claim never uses Policy.observe except [Shedder.react, Policy.change_settings]
  claim never uses Policy.admit except [Shedder.reload]
  claim never uses Policy.change_settings except [Shedder.reload]
  claim never uses Policy.record except [Shedder.react]
  claim never uses Policy.mark except [Shedder.react, Shedder.handle_exit]
  claim never uses Policy.forget except [
    Shedder.react,
    Shedder.retry,
    Shedder.handle_exit,
    Shedder.reload,
  ]

  var next_reading = Clock.monotonic(), shutdown = Shutdown { queue: signals }
  while @policy.has_workers() or paths.socket is not none {
    if Clock.monotonic() >= next_reading {
      next_reading = Clock.monotonic() + reading_interval
      reading = @take_reading(paths.pressure, edit shutdown)
      @retry_workers(reading, edit shutdown)
    }

    time_left = if shutdown.is_due() { 0s } else { max(next_reading - Clock.monotonic(), 0s) }
    (_, received, call) = tasks.race(
      () => Workers.wait(),
      () => signals.next(wait: time_left),
      () => mailbox.receive(Requests),
    )
    while Workers.next_exit() is some(exit) { @handle_exit(exit) }
    if (shutdown.signal else received) is some(signal) {
      logging.info("shutting down", [("signal", "{signal.name}")])
      return true
    }

    if call is some((ticket, request)) { Requests.reply(ticket, @answer(request, paths.config)) }
  }

  false
}

fn read_pressure(file: Path) -> Reading { pressure.parse(regular_file.read_text(file)) }

fn Shedder.take_reading(edit self, pressure_file: Path, edit shutdown: Shutdown) -> Reading? {
  // The figures that are acted on are the ones that were read, and none are made up or dropped.
  claim Shedder.react called
  claim before Shedder.react(_, _, acted_on, _) {
    if acted_on is some(figures) {
      pressure.parse returned figures
    } else {
      not pressure.parse returned _
    }
  }

  reading: Reading? = read_pressure(pressure_file) catch e {
    logging.warn("reading rejected", [("reason", "{e}")])
    none
  }

  _ = @react(Clock.monotonic(), reading, edit shutdown)
  reading
}
