// What the event loop's records say.
part of shedder

fn Shedder.log_decision(self, worker: Worker, effect: Effect, reading: Reading?) {
  claim effect is :ended or logging.info called

  logging.info(effect.message else return, @decision_fields(worker, reading))
}

fn Shedder.log_postponed(
  self,
  worker: Worker,
  reading: Reading?,
  action: LogLine,
  reason: LogLine,
) {
  fields = @decision_fields(worker, reading)
  logging.error("postponed", fields + [("action", action), ("reason", reason)])
}

type Field = (LogLine, LogLine)

fn Shedder.worker_fields(self, id: Size) -> List<Field> {
  worker = @roster.config_of(id)
  [("worker", "{worker.name}"), ("priority", "{worker.priority}")]
}

fn Shedder.exit_fields(self, exit: Exit) -> List<Field> {
  @worker_fields(exit.id) + [status_field(exit.status)]
}

fn status_field(status: exec.ExitStatus) -> Field {
  match status {
    :exited(code) => ("exit_code", "{code}")
    :killed(signal) => ("signal", "{signal}")
    else => ("status", "{status}")
  }
}

// The worker, any threshold that calls for shedding it, and every figure of the reading.
fn Shedder.decision_fields(self, worker: Worker, figures: Reading?) -> List<Field> {
  var fields = @worker_fields(worker.id)
  reading = figures else return fields
  if thresholds.reached(@config.thresholds, reading, worker.priority) is some(threshold) {
    fields.push(("threshold", "{threshold.average} >= {threshold.high}"))
  }

  for average in Average.all { fields.push(("{average}", "{average.of(reading)}")) }
  fields.push(("some_total", "{reading.some_tasks.total}"))
  fields.push(("full_total", "{reading.all_tasks.total}"))
  fields
}
