// What the event loop makes of a worker's exit.
part of shedder

fn Shedder.handle_exit(edit self, exit: Exit) {
  // Only a running worker is paused, unless it's waiting, and only a paused one is stopped. So a
  // dead one is neither.
  claim every worker in @policy.live_workers() {
    worker.id != exit.id or (@roster.is_waiting(exit.id) and not @policy.is_shed(exit.id))
  }

  spec died_shed =
    exit.status is :killed(9) and exit.state is not :running and (old @policy).is_shed(exit.id)

  // No failure of a running worker is lost, even if its turn to be shed has come since.
  claim if exit.status is not :exited(0)
      and (exit.state is :running or exit.status is not :killed(9))
      and not (old @roster).is_leaving(exit.id) {
    Roster.use_retry returned some(_)
      or (@outcome is :worker_failed and not @policy.has_worker(exit.id))
  }

  // A worker that was killed while it was shed keeps its place, so it's restored, and so does one
  // that's given a retry. No other does, so a job that has ended is never run again. Nor does one
  // that has been removed.
  claim if not (old @policy).has_worker(exit.id) {
    @policy == old @policy
  } else if died_shed and not (old @roster).is_leaving(exit.id) {
    @policy.has_marked(old @policy, exit.id, :stopped)
  } else if Roster.use_retry returned some(_) {
    if (old @policy).is_shed(exit.id) {
      @policy.has_marked(old @policy, exit.id, :stopped)
    } else {
      @policy == old @policy
    }
  } else {
    @policy.has_forgotten(old @policy, exit.id)
  }

  // Only a worker's own failure uses a retry, and its wait is counted from when that's seen.
  claim Roster.use_retry.calls.size <= 1
  claim before Roster.use_retry(_, id, now) {
    id == exit.id
      and Clock.monotonic returned now
      and exit.status is not :exited(0)
      and not died_shed
      and not (old @roster).is_leaving(id)
  }

  fields = @exit_fields(exit)
  if @roster.is_leaving(exit.id) {
    if @policy.has_worker(exit.id) { @policy.forget(exit.id) }
    @roster.release(exit.id)
    logging.info("exited", fields)
    return
  }

  is_shed = @policy.state_of(exit.id) is not :running
  if is_shed and exit.was_shed() {
    // It keeps its place, and is restarted in its turn.
    @policy.mark(exit.id, :stopped)
    if exit.state is :paused {
      logging.warn("killed while paused", fields)
    } else {
      logging.info("exited", fields)
    }
  } else if exit.status is :exited(0) {
    @policy.forget(exit.id)
    @roster.set_standing(exit.id, :finished)
    logging.info("finished", fields)
  } else {
    retry = @roster.use_retry(exit.id, Clock.monotonic()) else return @give_up_on(exit.id, fields)

    // Its turn to be shed may have come since it died.
    if is_shed { @policy.mark(exit.id, :stopped) }
    logging.warn("will retry", fields + [("retry", "{retry}")])
  }
}

fn Shedder.give_up_on(edit self, id: Size, fields: [Field]) {
  @policy.forget(id)
  @roster.set_standing(id, :failed)
  @outcome = :worker_failed
  logging.error("failed", fields)
}
