// How the event loop carries out what the policy decides at a reading.
part of shedder

// How a decision was carried out.
table Done      | message: LogLine? {
  paused        | "paused"
  partly_paused | "paused"
  pausing       | "paused"  // It's only left so if a signal comes.
  ended         | none      // It died before its pause, and that's logged with its exit.
  stopped       | "stopped"
  resumed       | "resumed"
  restarted     | "restarted"
  started       | "started"
  held          | "held"
  released      | "released"
}

// A decision that has been carried out.
data Step { action: policy.Action, worker: Worker, done: Done }

// A worker is due to be shed, but a less important one isn't known to be paused.
data MayStillRun { name: Text }

MayStillRun is Shown {
  fn text(self) -> LogLine { "{@name} is less important, and may still be running" }
}

// A worker is due to be restarted, but two copies of it mustn't overlap.
data StillExiting {}

StillExiting is Shown {
  fn text(self) -> LogLine { "its last process hasn't exited yet" }
}

// True if what was done is a pause's outcome just when a pause was decided.
spec fn Step.fits(self) -> Bool {
  (@action is :pause) == (@done is :pausing | :paused | :partly_paused | :ended | :held)
}

// True if the step has been logged, and its worker doesn't count as paused without a live process.
spec fn Step.is_accounted_for(self, reading: Reading?) -> Bool {
  Shedder.log_decision(_, @worker, @done, reading) called
    and (@done is not :held or Policy.mark(_, @worker.id, :held) called)
    and (@done is not :ended or Policy.mark(_, @worker.id, :stopped) called)
}

// Carries out what a reading calls for. Returns false if a decision couldn't be carried out, or a
// signal has come.
fn Shedder.react(
  edit self,
  now: MonotonicTime,
  reading: Reading?,
  edit shutdown: Shutdown,
) -> Bool {
  claim result
    == not (Shedder.check_order failed _
      or Shedder.carry_out_next failed _
      or last Shutdown.is_due returned true)
  claim never uses Workers except [Shedder.keep_paused, Shedder.carry_out_next]

  // No worker is shed unless each less important one is stopped, or its processes have been found
  // or made paused at this reading.
  claim before Shedder.carry_out(shedder, decision) {
    if decision.action is not :restore {
      every worker in shedder.policy.live_workers() {
        if worker.priority < decision.worker.priority { is_known_paused(worker.id) }
      }
    }
  }

  // Nothing is done to a worker without a look for a signal, so that never waits for many.
  claim before Workers.pause(_) { last Shutdown.is_due returned false }
  claim before Shedder.carry_out(_, _) { last Shutdown.is_due returned false }

  // Only what has been carried out is recorded, and it's all logged with this reading.
  claim before Policy.record(_, decision, _) { Shedder.carry_out(_, decision) returned _ }

  // A worker is only held if it's waiting, and only counts as stopped without a SIGKILL if it has
  // died.
  claim before Policy.mark(_, id, state) {
    if state is :held {
      (old @roster).is_waiting(id)
    } else {
      Workers.pause(id) returned :ended or Workers.check(id) returned :killed
    }
  }

  claim after Shedder.carry_out_next(_, _) returned steps {
    every step in steps { step.is_accounted_for(reading) }
  }

  // Unless the system refuses something, no worker that a threshold calls for is left running.
  claim if result and reading is some(figures) {
    every worker in @policy.running_workers() {
      not thresholds.sheds(@config.thresholds, figures, worker.priority)
    }
  }

  claim if result {
    @policy.is_reacting(old @policy, now, reading) and @policy.is_settled()
  }

  @policy.observe(now, reading)

  // The least important worker that's on record as paused, but may be running.
  var unpaused = @keep_paused(reading, edit shutdown)
  while not shutdown.is_due() {
    // The decisions so far are ones that this reading calls for.
    invariant @policy.is_reacting(old @policy, now, reading)
    invariant are_known_paused_below(@policy.paused_workers(), unpaused)
    invariant after Shedder.carry_out_next(_, _) returned earlier {
      every step in earlier { step.is_accounted_for(reading) }
    }

    decision = @policy.next_decision() else return true
    steps = {
      @check_order(decision, unpaused)
      @carry_out_next(edit shutdown)
    } catch e {
      if e is CannotStart { is_permanent: true, .. } {
        fields = @decision_fields(decision.worker, reading)
        @give_up_on(decision.worker.id, fields + [("reason", "{e}")])
      } else {
        // To skip it would break the order, so the later decisions wait until it has worked.
        @log_postponed(decision.worker, reading, "{decision.action}", "{e}")
      }

      return false
    }

    prove every step in steps { step.done is not :paused or is_known_paused(step.worker.id) }
    prove are_known_paused_below(@policy.paused_workers(), unpaused)
    @record(steps, reading)
    prove every worker in @policy.paused_workers() {
      is_known_paused(worker.id)
        or (unpaused is some(first) and first.priority <= worker.priority)
        or any step in steps {
          step.worker == worker and step.done is :partly_paused | :pausing
        }
    }

    unpaused = least_important_unpaused(unpaused, steps)
  }

  false
}

fn Shedder.record(edit self, steps: [Step], reading: Reading?) {
  proved require every step in steps { step.fits() }

  claim @policy.is_still_reacting(old @policy)
  claim every step in steps { step.is_accounted_for(reading) }
  claim @has_only_paused(old self, steps)

  for Step { action, worker, done } in steps {
    invariant @has_only_paused(old self, steps)

    // allow(slow-guard): Making the decision takes as long.
    @policy.record(Decision { action, worker }, Clock.monotonic())
    if done is :held { @policy.mark(worker.id, :held) }
    if done is :ended { @policy.mark(worker.id, :stopped) }
    @log_decision(worker, done, reading)
  }
}

// True if each worker that has been paused since `before` was paused by one of these steps.
spec fn Shedder.has_only_paused(self, before: Shedder, steps: [Step]) -> Bool {
  every worker in @policy.paused_workers() {
    before.policy.paused_workers().has(worker) or any step in steps {
      step.worker == worker and step.done is :paused | :partly_paused | :pausing
    }
  }
}

fn Shedder.check_order(self, decision: Decision, unpaused: Worker?) {
  other = unpaused else return
  if decision.action is not :restore and other.priority < decision.worker.priority {
    fail MayStillRun { name: @roster.config_of(other.id).name }
  }
}

spec fn Shedder.has_carried_out(self, step: Step) -> Bool {
  Shedder.carry_out(_, Decision { action: step.action, worker: step.worker }) returned _
    and (step.done is not :held or @roster.is_waiting(step.worker.id))
    and step.is_borne_out()
}

// Carries out the next decisions, until one can't be or a signal comes. It only fails if it has
// done nothing, since what's done has to be recorded, and then that one is next.
fn Shedder.carry_out_next(self, edit shutdown: Shutdown) -> List<Step> {
  claim never uses Workers except [Shedder.carry_out, finish_pauses]

  // It returns a step for each decision that was carried out, and for no other.
  claim every Shedder.carry_out(_, decision) returned _ {
    succeeds and any step in result { step.worker == decision.worker }
  }

  claim if succeeds {
    every step in result { @has_carried_out(step) }
  }

  claim if succeeds {
    every step in result { step.fits() }
  }

  var steps = List<Step>()
  for decision in @policy.next_decisions() {
    invariant every step in steps { step.fits() }  // This makes the proof much quicker.
    invariant every step in steps { @has_carried_out(step) }
    invariant every Shedder.carry_out(_, earlier) returned _ {
      any step in steps { step.worker == earlier.worker }
    }

    if shutdown.is_due() { break }
    done = @carry_out(decision) catch e {
      if steps.is_empty() { fail e }
      break
    }

    step = Step { action: decision.action, worker: decision.worker, done }
    prove @has_carried_out(step)
    steps.push(step)
  }

  spec begun = steps
  finish_pauses(edit steps, edit shutdown)
  prove every at, step in begun { steps[at].worker == step.worker }
  steps
}

// A pause may only have been begun when this returns.
fn Shedder.carry_out(self, decision: Decision) -> Done {
  proved require @policy.next_decisions().has(decision)

  // It does what was decided, to that worker, and nothing else.
  claim before Workers.pause(id) { decision.action is :pause and id == decision.worker.id }
  claim before Workers.kill(id) { decision.action is :stop and id == decision.worker.id }
  claim before Workers.resume(id) { decision.action is :restore and id == decision.worker.id }
  claim before Workers.start(id, _) { decision.action is :restore and id == decision.worker.id }
  claim before Workers.start(id, _) { not @roster.is_leaving(id) }

  // A restore is no way around the wait for a retry.
  claim before Workers.start(id, _) { not @roster.is_waiting(id) }
  claim before Workers.pause(id) { not @roster.is_waiting(id) }
  claim never uses Workers except [
    Workers.pause,
    Workers.kill,
    Workers.resume,
    Workers.start,
    Workers.has_process,
  ]
  claim if succeeds {
    match decision.action {
      :pause => Workers.pause(decision.worker.id) returned :paused
        or (result is :partly_paused and Workers.pause returned :partly_paused)
        or (result is :pausing and Workers.pause returned :pausing)
        or (result is :ended and Workers.pause(decision.worker.id) returned :ended)
        or (result is :held and @roster.is_waiting(decision.worker.id))
      :stop => Workers.kill returned _
      :restore => Workers.resume returned :resumed
        or Workers.start returned :started
        or (result is :released and @roster.is_waiting(decision.worker.id))
    }
  }

  id = decision.worker.id
  match decision.action {
    // A waiting worker has no process, so to shed it is to hold back its retry.
    :pause if @roster.is_waiting(id) => :held
    :restore if @roster.is_waiting(id) => :released
    :pause => pause_worker(id)
    :stop => {
      Workers.kill(id)
      :stopped
    }
    :restore => {
      state = @policy.state_of(id)
      if state is :paused(_) and resume_worker(id) { return :resumed }

      // A removed worker gives up its place when its exit is handled.
      if Workers.has_process(id) or @roster.is_leaving(id) { fail StillExiting {} }
      @start_worker(id)
      if state is :held { :started } else { :restarted }
    }
  }
}

// Returns false if the worker died while it was paused.
fn resume_worker(id: Size) -> Bool {
  match Workers.resume(id) {
    :resumed => true
    :gone => false
    :failed(problem) => fail problem
    :timed_out | :canceled | :malformed => panic("nothing cancels a resume, or limits its time")
  }
}
