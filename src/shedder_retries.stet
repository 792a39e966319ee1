// How the event loop runs the workers that have failed again.
part of shedder

fn Shedder.retry_workers(edit self, reading: Reading?) {
  began = Clock.monotonic()
  for worker in @roster.waiting_workers() {
    // Thousands may be due at once, and the rest mustn't hold up the next reading.
    if Clock.monotonic() - began >= reading_interval { return }
    @retry_if_due(worker, began, reading)
  }
}

fn Shedder.retry_if_due(edit self, worker: Worker, now: MonotonicTime, reading: Reading?) {
  failed_at = @roster.waiting_since(worker.id) else return
  if now - failed_at < @config.retry_after() or not @policy.may_run(worker.id) { return }

  fields = @decision_fields(worker, reading)
  @start_worker(worker.id) catch e {
    if e.is_permanent { return @give_up_on(worker.id, fields + [("reason", "{e}")]) }
    return logging.error("postponed", fields + [("action", "retry"), ("reason", "{e}")])
  }

  @roster.set_standing(worker.id, :active)
  logging.info("retried", fields)
}
