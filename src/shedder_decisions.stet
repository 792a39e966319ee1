// How the event loop carries out what the policy decides at a reading.
part of shedder

// What has come of a decision so far, and how that's logged. A worker is only left pausing if a
// signal comes. One that has ended died before its pause, and that's logged with its exit.
table Effect    | action: policy.Action | message: LogLine? {
  pausing       | :pause                | "paused"
  partly_paused | :pause                | "paused"
  paused        | :pause                | "paused"
  ended         | :pause                | none
  held          | :pause                | "held"
  stopped       | :stop                 | "stopped"
  resumed       | :restore              | "resumed"
  restarted     | :restore              | "restarted"
  started       | :restore              | "started"
  released      | :restore              | "released"
}

// Such a worker has to be resumed, even if a part of it still runs.
fn Effect.counts_as_paused(self) -> Bool { self is :pausing | :partly_paused | :paused }

data Attempt { decision: Decision, effect: Effect }

// A worker is due to be shed, but a less important one isn't known to be paused.
data MayStillRun { name: Text }

MayStillRun is Shown {
  fn text(self) -> LogLine { "{@name} is less important, and may still be running" }
}

// A worker is due to be restarted, but two copies of it mustn't overlap.
data StillExiting {}

StillExiting is Shown {
  fn text(self) -> LogLine { "its last process hasn't exited yet" }
}

spec fn Attempt.fits(self) -> Bool { @effect.action == @decision.action }

// True if the attempt has been logged, and its worker doesn't count as paused without a live
// process.
spec fn Attempt.is_accounted_for(self, reading: Reading?) -> Bool {
  Shedder.log_decision(_, @decision.worker, @effect, reading) called
    and (@effect is not :held or Policy.mark(_, @decision.worker.id, :held) called)
    and (@effect is not :ended or Policy.mark(_, @decision.worker.id, :stopped) called)
}

// Carries out what a reading calls for. Returns false if a decision couldn't be carried out, or a
// signal has come. Only `compare_runs` needs that, to leave such runs out of its proof. The event
// loop just tries again at the next reading.
fn Shedder.react(
  edit self,
  now: MonotonicTime,
  reading: Reading?,
  edit shutdown: Shutdown,
) -> Bool {
  claim result
    == not (Shedder.check_order failed _
      or Shedder.carry_out_next failed _
      or last Shutdown.is_due returned true)
  claim never uses Workers except [Shedder.keep_paused, Shedder.carry_out_next]

  // No worker is shed unless each less important one is stopped or held, or its processes have been
  // found or made paused at this reading.
  claim before Shedder.carry_out(shedder, decision) {
    if decision.action is not :restore {
      every worker in shedder.policy.live_workers() {
        if worker.priority < decision.worker.priority { is_known_paused(worker.id) }
      }
    }
  }

  // Nothing is done to a worker without a look for a signal, so that never waits for many.
  claim before Workers.pause(_) { last Shutdown.is_due returned false }
  claim before Shedder.carry_out(_, _) { last Shutdown.is_due returned false }

  // Only what has been carried out is recorded, and it's all logged with this reading.
  claim before Policy.record(_, decision, _) { Shedder.carry_out(_, decision) returned _ }

  // A worker is only held if it's waiting, and only counts as stopped without a SIGKILL if it has
  // died.
  claim before Policy.mark(_, id, state) {
    if state is :held {
      (old @roster).is_waiting(id)
    } else {
      Workers.pause(id) returned :ended or Workers.check(id) returned :killed
    }
  }

  claim after Shedder.carry_out_next(_, _) returned attempts {
    every attempt in attempts { attempt.is_accounted_for(reading) }
  }

  // Unless the system refuses something, no worker that a threshold calls for is left running.
  claim if result and reading is some(figures) {
    every worker in @policy.running_workers() {
      not thresholds.sheds(@config.thresholds, figures, worker.priority)
    }
  }

  claim if result {
    @policy.is_reacting(old @policy, now, reading) and @policy.is_settled()
  }

  @policy.observe(now, reading)

  // The workers that are on record as paused, but may be running.
  var maybe_running = @keep_paused(reading, edit shutdown)
  while not shutdown.is_due() {
    // The decisions so far are ones that this reading calls for.
    invariant @policy.is_reacting(old @policy, now, reading)
    invariant are_known_paused(@policy.paused_workers(), except: maybe_running)
    invariant after Shedder.carry_out_next(_, _) returned earlier {
      every attempt in earlier { attempt.is_accounted_for(reading) }
    }

    decision = @policy.next_decision() else return true
    attempts = {
      @check_order(decision, maybe_running)
      @carry_out_next(edit shutdown)
    } catch e {
      if e is CannotStart { is_permanent: true, .. } {
        fields = @decision_fields(decision.worker, reading)
        @give_up_on(decision.worker.id, fields + [("reason", "{e}")])
      } else {
        // To skip it would break the order, so the later decisions wait until it has worked.
        @log_postponed(decision.worker, reading, "{decision.action}", "{e}")
      }

      return false
    }

    prove every attempt in attempts {
      attempt.effect is not :paused or is_known_paused(attempt.decision.worker.id)
    }

    prove are_known_paused(@policy.paused_workers(), except: maybe_running)
    paused = @record(attempts, reading)
    maybe_running += not_wholly_paused(paused, attempts)
  }

  false
}

// Tells the policy and the log, and returns the workers that have come to count as paused.
fn Shedder.record(edit self, attempts: [Attempt], reading: Reading?) -> List<Worker> {
  proved require every attempt in attempts { attempt.fits() }

  claim @policy.is_still_reacting(old @policy)
  claim every attempt in attempts { attempt.is_accounted_for(reading) }
  claim @has_only_paused(old self, result)
  claim every worker in result {
    any attempt in attempts {
      attempt.decision.worker == worker and attempt.effect.counts_as_paused()
    }
  }

  var paused = List<Worker>()
  for Attempt { decision, effect } in attempts {
    invariant @has_only_paused(old self, paused)

    // allow(slow-guard): Making the decision takes as long.
    @policy.record(decision, Clock.monotonic())
    worker = decision.worker
    if effect is :held { @policy.mark(worker.id, :held) }
    if effect is :ended { @policy.mark(worker.id, :stopped) }
    if effect.counts_as_paused() { paused.push(worker) }
    @log_decision(worker, effect, reading)
  }

  paused
}

// True if no other workers than these have been paused since `before`.
spec fn Shedder.has_only_paused(self, before: Shedder, workers: [Worker]) -> Bool {
  every worker in @policy.paused_workers() {
    before.policy.paused_workers().has(worker) or workers.has(worker)
  }
}

fn Shedder.check_order(self, decision: Decision, maybe_running: [Worker]) {
  other = maybe_running.min_by(worker => worker.priority) else return
  if decision.action is not :restore and other.priority < decision.worker.priority {
    fail MayStillRun { name: @roster.config_of(other.id).name }
  }
}

spec fn Shedder.has_carried_out(self, attempt: Attempt) -> Bool {
  Shedder.carry_out(_, attempt.decision) returned _
    and (attempt.effect is not :held or @roster.is_waiting(attempt.decision.worker.id))
    and attempt.is_borne_out()
}

// Carries out the next decisions, until one can't be or a signal comes. It only fails if it has
// done nothing, since what's done has to be recorded, and then that one is next.
fn Shedder.carry_out_next(self, edit shutdown: Shutdown) -> List<Attempt> {
  claim never uses Workers except [Shedder.carry_out, finish_pauses]

  // It returns an attempt for each decision that was carried out, and for no other.
  claim every Shedder.carry_out(_, decision) returned _ {
    succeeds and any attempt in result { attempt.decision == decision }
  }

  claim if succeeds {
    every attempt in result { @has_carried_out(attempt) }
  }

  claim if succeeds {
    every attempt in result { attempt.fits() }
  }

  var attempts = List<Attempt>()
  for decision in @policy.next_decisions() {
    invariant every attempt in attempts { attempt.fits() }  // This makes the proof much quicker.
    invariant every attempt in attempts { @has_carried_out(attempt) }
    invariant every Shedder.carry_out(_, earlier) returned _ {
      any attempt in attempts { attempt.decision == earlier }
    }

    if shutdown.is_due() { break }
    effect = @carry_out(decision) catch e {
      if attempts.is_empty() { fail e }
      break
    }

    attempt = Attempt { decision, effect }
    prove @has_carried_out(attempt)
    attempts.push(attempt)
  }

  spec begun = attempts
  finish_pauses(edit attempts, edit shutdown)
  prove every at, attempt in begun { attempts[at].decision == attempt.decision }
  attempts
}

// A pause may only have been begun when this returns.
fn Shedder.carry_out(self, decision: Decision) -> Effect {
  proved require @policy.next_decisions().has(decision)

  // It does what was decided, to that worker, and nothing else.
  claim before Workers.pause(id) { decision.action is :pause and id == decision.worker.id }
  claim before Workers.kill(id) { decision.action is :stop and id == decision.worker.id }
  claim before Workers.resume(id) { decision.action is :restore and id == decision.worker.id }
  claim before Workers.start(id, _) { decision.action is :restore and id == decision.worker.id }
  claim before Workers.start(id, _) { not @roster.is_leaving(id) }

  // A restore is no way around the wait for a retry.
  claim before Workers.start(id, _) { not @roster.is_waiting(id) }
  claim before Workers.pause(id) { not @roster.is_waiting(id) }
  claim never uses Workers except [
    Workers.pause,
    Workers.kill,
    Workers.resume,
    Workers.start,
    Workers.has_process,
  ]
  claim if succeeds {
    match decision.action {
      :pause => Workers.pause(decision.worker.id) returned :paused
        or (result is :partly_paused and Workers.pause returned :partly_paused)
        or (result is :pausing and Workers.pause returned :pausing)
        or (result is :ended and Workers.pause(decision.worker.id) returned :ended)
        or (result is :held and @roster.is_waiting(decision.worker.id))
      :stop => Workers.kill returned _
      :restore => Workers.resume returned :resumed
        or Workers.start returned :started
        or (result is :released and @roster.is_waiting(decision.worker.id))
    }
  }

  id = decision.worker.id
  match decision.action {
    // A waiting worker has no process, so to shed it is to hold back its retry.
    :pause if @roster.is_waiting(id) => :held
    :restore if @roster.is_waiting(id) => :released
    :pause => pause_worker(id)
    :stop => {
      Workers.kill(id)
      :stopped
    }
    :restore => {
      state = @policy.state_of(id)
      if state is :paused(_) and resume_worker(id) { return :resumed }

      // A removed worker gives up its place when its exit is handled.
      if Workers.has_process(id) or @roster.is_leaving(id) { fail StillExiting {} }
      @start_worker(id)
      if state is :held { :started } else { :restarted }
    }
  }
}

// Returns false if the worker died while it was paused.
fn resume_worker(id: Size) -> Bool {
  match Workers.resume(id) {
    :resumed => true
    :gone => false
    :failed(problem) => fail problem
    :timed_out | :canceled | :malformed => panic("nothing cancels a resume, or limits its time")
  }
}
