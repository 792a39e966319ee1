// How the event loop pauses workers, and keeps them paused.
part of shedder

spec fn is_known_paused(id: Size) -> Bool {
  Workers.check(id) returned :paused or Workers.pause(id) returned :paused
}

spec fn are_known_paused_below(workers: [Worker], unpaused: Worker?) -> Bool {
  every worker in workers {
    is_known_paused(worker.id) or (unpaused is some(first) and first.priority <= worker.priority)
  }
}

fn pause_worker(id: Size) -> Done {
  match Workers.pause(id) {
    :pausing => :pausing
    :paused => :paused
    :partly_paused => :partly_paused
    :ended => :ended
    :failed(problem) => fail problem
    :timed_out | :canceled | :malformed => panic("nothing cancels a pause, or limits its time")
  }
}

// Waits for the pauses among these steps all at once, so they take only as long as the slowest. A
// signal ends the wait.
fn finish_pauses(edit steps: List<Step>, edit shutdown: Shutdown) {
  claim never uses Workers except [Workers.pause]
  claim before Workers.pause(id) {
    any step in old steps { step.worker.id == id and step.done is :pausing }
  }

  began = Clock.monotonic()
  while steps.any(step => step.done is :pausing) {
    _ = tasks.sleep(poll_interval(Clock.monotonic() - began))
    for edit step in steps {
      if step.done is not :pausing { continue }
      if shutdown.is_due() { return }

      // It's too late to postpone this one, since those after it have been begun.
      step.done = pause_worker(step.worker.id) catch _ { :partly_paused }
    }
  }
}

// An idle process stops within microseconds, but a busy one has to wait for a CPU.
fn poll_interval(time_so_far: Duration) -> Duration { (time_so_far / 8).clamp(100us, 50ms) }

// Anyone can send a paused worker SIGCONT, so this checks each, and pauses it again if need be.
// Returns the least important one that may still be running.
fn Shedder.keep_paused(edit self, reading: Reading?, edit shutdown: Shutdown) -> Worker? {
  claim are_known_paused_below(@policy.paused_workers(), result)
  claim never uses Workers except [Workers.check, Workers.pause]
  claim before Workers.pause(id) {
    any worker in (old @policy).paused_workers() { worker.id == id }
  }

  // So it isn't stopped, which would use a step, however slow it is to die.
  claim after Workers.check(id) returned :killed { Policy.mark_stopped(_, id) called }

  var unpaused: Worker? = none, steps = List<Step>()
  for worker in @policy.paused_workers() {
    if shutdown.is_due() {
      unpaused = less_important(unpaused, worker)
      continue
    }

    found = Workers.check(worker.id)
    if found is :killed { @policy.mark_stopped(worker.id) }
    if found is :paused | :killed { continue }
    done = pause_worker(worker.id) catch e {
      fields = @decision_fields(worker, reading)
      logging.error("postponed", fields + [("action", "pause"), ("reason", "{e}")])
      unpaused = less_important(unpaused, worker)
      continue
    }

    steps.push(Step { worker, done })
  }

  finish_pauses(edit steps, edit shutdown)
  for step in steps {
    logging.warn("paused again", @decision_fields(step.worker, reading))
    if step.done is not :paused { unpaused = less_important(unpaused, step.worker) }
  }

  unpaused
}

fn less_important(first: Worker?, second: Worker) -> Worker {
  if first is some(worker) and worker.priority <= second.priority { worker } else { second }
}
