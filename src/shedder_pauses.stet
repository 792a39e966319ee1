// How the event loop pauses workers, and keeps them paused.
part of shedder

spec fn is_known_paused(id: Size) -> Bool {
  Workers.check(id) returned :paused or Workers.pause(id) returned :paused
}

spec fn are_known_paused(workers: [Worker], except: [Worker]) -> Bool {
  every worker in workers { is_known_paused(worker.id) or except.has(worker) }
}

// True unless the attempt says more of a pause than the port did.
spec fn Attempt.is_borne_out(self) -> Bool {
  (@effect is not :paused or Workers.pause(@decision.worker.id) returned :paused)
    and (@effect is not :ended or Workers.pause(@decision.worker.id) returned :ended)
}

fn pause_worker(id: Size) -> Effect {
  match Workers.pause(id) {
    :pausing => :pausing
    :paused => :paused
    :partly_paused => :partly_paused
    :ended => :ended
    :failed(problem) => fail problem
    :timed_out | :canceled | :malformed => panic("nothing cancels a pause, or limits its time")
  }
}

// Waits for the pauses among these attempts all at once, so they take only as long as the slowest.
// A signal ends the wait.
fn finish_pauses(edit attempts: List<Attempt>, edit shutdown: Shutdown) {
  claim never uses Workers except [Workers.pause]
  claim before Workers.pause(id) {
    any attempt in old attempts {
      attempt.decision.worker.id == id and attempt.effect is :pausing
    }
  }

  claim attempts.size == (old attempts).size
  claim every at, attempt in attempts {
    before = (old attempts)[at]
    attempt == before
      or (attempt.decision == before.decision
        and before.effect is :pausing
        and attempt.effect is :paused | :partly_paused | :ended
        and attempt.is_borne_out())
  }

  began = Clock.monotonic()
  while attempts.any(attempt => attempt.effect is :pausing) {
    _ = tasks.sleep(poll_interval(Clock.monotonic() - began))
    for edit attempt in attempts {
      if attempt.effect is not :pausing { continue }
      if shutdown.is_due() { return }

      // It's too late to postpone this one, since those after it have been begun.
      attempt.effect = pause_worker(attempt.decision.worker.id) catch _ { :partly_paused }
    }
  }
}

// An idle process stops within microseconds, but a busy one has to wait for a CPU.
fn poll_interval(time_so_far: Duration) -> Duration { (time_so_far / 8).clamp(100us, 50ms) }

// Anyone can send a paused worker SIGCONT, so this checks each, and pauses it again if need be.
// Returns those that may still be running.
fn Shedder.keep_paused(edit self, reading: Reading?, edit shutdown: Shutdown) -> List<Worker> {
  claim are_known_paused(@policy.paused_workers(), except: result)
  claim @policy.is_still_reacting(old @policy)
  claim never uses Workers except [Workers.check, Workers.pause]
  claim before Workers.pause(id) {
    any worker in (old @policy).paused_workers() { worker.id == id }
  }

  // So one that has been killed isn't stopped, which would use a step, however slow it is to die.
  claim after Workers.check(id) returned :killed { Policy.mark(_, id, :stopped) called }

  Findings { woken, killed } = check_workers(@policy.paused_workers(), edit shutdown)
  for at, worker in killed {
    invariant every other in killed[..at] { Policy.mark(_, other.id, :stopped) called }
    invariant every other in @policy.paused_workers() {
      (old @policy).paused_workers().has(other) and not killed[..at].has(other)
    }

    invariant @policy.is_still_reacting(old @policy)
    invariant every other in killed { @policy.is_shed(other.id) }

    @policy.mark(worker.id, :stopped)
  }

  @pause_again(woken, reading, edit shutdown)
}

data Findings { woken: List<Worker> = [], killed: List<Worker> = [] }

// Any that a signal leaves unchecked may have been woken.
fn check_workers(paused: [Worker], edit shutdown: Shutdown) -> Findings {
  claim every worker in result.woken + result.killed { paused.has(worker) }
  claim every worker in result.killed { Workers.check(worker.id) returned :killed }
  claim every Workers.check(id) returned found {
    found is not :killed or any worker in result.killed { worker.id == id }
  }

  claim every worker in paused {
    result.woken.has(worker)
      or result.killed.has(worker)
      or Workers.check(worker.id) returned :paused
  }

  var findings = Findings {}
  for worker in paused {
    found: Workers.check = if shutdown.is_due() { :running } else { Workers.check(worker.id) }
    match found {
      :paused => {}
      :killed => findings.killed.push(worker)
      else => findings.woken.push(worker)
    }
  }

  findings
}

// Returns those that may still be running.
fn Shedder.pause_again(
  self,
  woken: [Worker],
  reading: Reading?,
  edit shutdown: Shutdown,
) -> List<Worker> {
  claim are_known_paused(woken, except: result)
  claim before Workers.pause(id) {
    any worker in woken { worker.id == id }
  }

  var attempts = List<Attempt>()
  for worker in woken {
    invariant every attempt in attempts {
      woken.has(attempt.decision.worker) and attempt.is_borne_out()
    }

    if shutdown.is_due() { break }
    effect = pause_worker(worker.id) catch e {
      @log_postponed(worker, reading, "pause", "{e}")
      continue
    }

    attempts.push(Attempt { decision: Decision { action: :pause, worker }, effect })
  }

  finish_pauses(edit attempts, edit shutdown)
  for attempt in attempts {
    logging.warn("paused again", @decision_fields(attempt.decision.worker, reading))
  }

  not_wholly_paused(woken, attempts)
}

// Returns the workers that none of these attempts has wholly paused.
fn not_wholly_paused(workers: [Worker], attempts: [Attempt]) -> List<Worker> {
  claim every worker in workers {
    result.has(worker) or any attempt in attempts {
      attempt.decision.worker.id == worker.id and attempt.effect is :paused
    }
  }

  whole_pauses = attempts.filter(attempt => attempt.effect is :paused)
  paused_ids = Set.of(whole_pauses.map(attempt => attempt.decision.worker.id))
  workers.filter(worker => not paused_ids.has(worker.id))
}
