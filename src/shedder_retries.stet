// How the event loop runs the workers that have failed again.
part of shedder

// Starts the retries that are due, until a signal comes.
fn Shedder.retry_workers(edit self, reading: Reading?, edit shutdown: Shutdown) {
  claim never uses Workers except [Shedder.retry]
  claim before Shedder.retry(shedder, worker, _) {
    shedder.roster.waiting_since(worker.id) is some(failed_at)
      and any Clock.monotonic() returned now {
        now - failed_at >= Duration.from_seconds(shedder.config.retry_after_seconds)
      }
  }

  // A retry never adds to the pressure that others have been shed to relieve.
  claim before Shedder.retry(shedder, worker, _) { shedder.policy.has_room_for(worker.id) }

  began = Clock.monotonic()
  for worker in @roster.waiting_workers() {
    if not @is_retry_due(worker.id, began) { continue }

    // Thousands may be due at once, and the rest mustn't hold up the next reading.
    if Clock.monotonic() - began >= reading_interval { break }
    if shutdown.is_due() { break }
    @retry(worker, reading)
  }
}

fn Shedder.is_retry_due(self, id: Size, now: MonotonicTime) -> Bool {
  failed_at = @roster.waiting_since(id) else return false
  now - failed_at >= @config.retry_after() and @policy.may_run(id)
}

fn Shedder.retry(edit self, worker: Worker, reading: Reading?) {
  // It starts that worker alone, with its current command, and just once for each wait.
  claim never uses Workers except [Workers.start]
  claim before Workers.start(id, config) {
    id == worker.id and config == (old @roster).config_of(id)
  }

  claim Workers.start.calls.size == 1
  claim if Workers.start returned :started { not @roster.is_waiting(worker.id) }

  claim @policy == old @policy or @policy.has_forgotten(old @policy, worker.id)

  fields = @decision_fields(worker, reading)
  @start_worker(worker.id) catch e {
    if e.is_permanent { return @give_up_on(worker.id, fields + [("reason", "{e}")]) }
    return @log_postponed(worker, reading, "retry", "{e}")
  }

  @roster.set_standing(worker.id, :active)
  logging.info("retried", fields)
}
