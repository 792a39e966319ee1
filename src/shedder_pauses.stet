// How the event loop pauses workers, and keeps them paused.
part of shedder

spec fn is_known_paused(id: Size) -> Bool {
  Workers.check(id) returned :paused or Workers.pause(id) returned :paused
}

spec fn are_known_paused_below(workers: [Worker], unpaused: Worker?) -> Bool {
  every worker in workers {
    is_known_paused(worker.id) or (unpaused is some(first) and first.priority <= worker.priority)
  }
}

fn pause_worker(id: Size) -> Done {
  began = Clock.monotonic()
  loop {
    match Workers.pause(id) {
      :pausing => _ = tasks.sleep(poll_interval(Clock.monotonic() - began))
      :paused => return :paused
      :partly_paused => return :partly_paused
      :ended => return :ended
      :failed(problem) => fail problem
      :timed_out | :canceled | :malformed => panic("nothing cancels a pause, or limits its time")
    }
  }
}

// An idle process stops within microseconds, but a busy one has to wait for a CPU.
fn poll_interval(time_so_far: Duration) -> Duration { (time_so_far / 8).clamp(100us, 50ms) }

// Anyone can send a paused worker SIGCONT, so this checks each, and pauses it again if need be.
// Returns the least important one that may still be running.
fn Shedder.keep_paused(edit self, reading: Reading?) -> Worker? {
  claim are_known_paused_below(@policy.paused_workers(), result)
  claim never uses Workers except [Workers.check, Workers.pause]
  claim before Workers.pause(id) {
    any worker in (old @policy).paused_workers() { worker.id == id }
  }

  // So it isn't stopped, which would use a step, however slow it is to die.
  claim after Workers.check(id) returned :killed { Policy.mark_stopped(_, id) called }

  var unpaused: Worker? = none
  for worker in @policy.paused_workers() {
    match Workers.check(worker.id) {
      :paused => {}
      :killed => @policy.mark_stopped(worker.id)
      else => if not @pause_again(worker, reading) { unpaused = less_important(unpaused, worker) }
    }
  }

  unpaused
}

fn less_important(first: Worker?, second: Worker) -> Worker {
  if first is some(worker) and worker.priority <= second.priority { worker } else { second }
}

// Returns true if the whole worker is paused.
fn Shedder.pause_again(self, worker: Worker, reading: Reading?) -> Bool {
  claim if result { Workers.pause(worker.id) returned :paused }

  fields = @decision_fields(worker, reading)
  done = pause_worker(worker.id) catch e {
    logging.error("postponed", fields + [("action", "pause"), ("reason", "{e}")])
    return false
  }

  logging.warn("paused again", fields)
  done is :paused
}
