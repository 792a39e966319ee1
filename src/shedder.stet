// The event loop. It starts the workers, and waits for them to end or for a signal.
import exec
import logging
import sockets
import tasks
import ./config { Config }
import ./crew { Crew, Exit }
import ./policy { Policy, Worker }

pub type Outcome = no_worker_failed | worker_failed

type Shedder { config: Config, policy: Policy, crew: Crew, outcome: Outcome = :no_worker_failed }

// Runs until every worker has ended, or a signal arrives. It fails if a worker can't be started.
pub fn run(config: Config, signals: sockets.SignalQueue) -> Outcome {
  workers =
    List.filled_by(config.workers.size, id => Worker { id, priority: config.workers[id].priority })
  var shedder = Shedder {
    config,
    policy: Policy.new(workers, config.thresholds, config.hold_times(), Clock.monotonic()),
    crew: Crew.new(config.workers, config.shutdown_grace()),
  }

  shedder.start_workers() catch e {
    shedder.shut_down()
    fail e
  }

  shedder.watch(signals)
  shedder.shut_down()
  shedder.outcome
}

fn Shedder.start_workers(edit self) {
  for id in @policy.most_important_first() {
    @crew.start(id)
    logging.info("started", @worker_fields(id))
  }
}

fn Shedder.watch(edit self, signals: sockets.SignalQueue) {
  while @policy.has_workers() {
    (_, received) = tasks.race(() => @crew.wait(), () => signals.next())
    while @crew.next_exit() is some(exit) { @handle_exit(exit) }
    if received is some(signal) {
      logging.info("shutting down", [("signal", "{signal.name}")])
      return
    }
  }
}

fn Shedder.handle_exit(edit self, exit: Exit) {
  @policy.forget(exit.id)
  if exit.status is :exited(0) {
    logging.info("finished", @worker_fields(exit.id))
  } else {
    @outcome = :worker_failed
    logging.error("failed", @worker_fields(exit.id) + [status_field(exit.status)])
  }
}

fn Shedder.shut_down(edit self) {
  for id in @policy.most_important_first() { @crew.ask_to_exit(id) }
  @crew.finish()
}

type Field = (LogLine, LogLine)

fn Shedder.worker_fields(self, id: Size) -> List<Field> {
  worker = @config.workers[id]
  [("worker", "{worker.name}"), ("priority", "{worker.priority}")]
}

fn status_field(status: exec.ExitStatus) -> Field {
  match status {
    :exited(code) => ("exit_code", "{code}")
    :killed(signal) => ("signal", "{signal}")
    else => ("status", "{status}")
  }
}
