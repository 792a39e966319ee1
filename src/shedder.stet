// The event loop. It starts the workers, reads the pressure each second, carries out what the
// policy decides, and logs it.
part shedder_comparison, shedder_pauses, shedder_requests, shedder_retries

import exec
import io
import logging
import sockets
import tasks
import unix { SignalKind }
import server/mailbox
import ./config { Config }
import ./control { Answer, Request, Requests, WorkerStatus }
import ./crew
import ./policy { Decision, Policy, Worker }
import ./pressure { Reading }
import ./regular_file
import ./roster { Member, Plan, Roster }
import ./thresholds { Average }
import ./workers { CannotStart, Exit, Workers }

const reading_interval = 1s

pub data Paths { config: Path, pressure: Path, socket: Path? = none }

pub type Outcome = no_worker_failed | worker_failed
pub data Ending { outcome: Outcome, was_signaled: Bool }

type Shedder {
  config: Config,
  roster: Roster,
  policy: Policy,
  outcome: Outcome = :no_worker_failed,
}
  claim @policy.thresholds == @config.thresholds and @policy.times == @config.hold_times()

fn Shedder.new(config: Config, now: MonotonicTime) -> Shedder {
  claim every id, listed in config.workers {
    any worker in result.policy.running_workers() {
      worker.id == id and worker.priority == listed.priority
    }
  }

  priorities = config.workers.map(worker => worker.priority)
  Shedder {
    config,
    roster: Roster.new(config.workers),
    policy: Policy.new(priorities, config.thresholds, config.hold_times(), now),
  }
}

// Lets work that may take long give way to a signal, which is kept for the event loop to act on.
pub type Shutdown { queue: read sockets.SignalQueue, signal: SignalKind? = none }

fn Shutdown.is_due(edit self) -> Bool {
  @signal = @signal else @queue.next(wait: 0s)
  @signal is not none
}

// How a decision was carried out.
table Done      | message: LogLine? {
  paused        | "paused"
  partly_paused | "paused"
  pausing       | "paused"  // It's only left so if a signal comes.
  ended         | none      // It died before its pause, and that's logged with its exit.
  stopped       | "stopped"
  resumed       | "resumed"
  restarted     | "restarted"
  started       | "started"
  held          | "held"
  released      | "released"
}

// A decision that has been carried out.
data Step { action: policy.Action, worker: Worker, done: Done }

// A worker is due to be shed, but a less important one isn't known to be paused.
data MayStillRun { name: Text }

MayStillRun is Shown {
  fn text(self) -> LogLine { "{@name} is less important, and may still be running" }
}

// A worker is due to be restarted, but two copies of it mustn't overlap.
data StillExiting {}

StillExiting is Shown {
  fn text(self) -> LogLine { "its last process hasn't exited yet" }
}

// Runs until a signal arrives or, if there's no socket, every worker has ended. It only fails at
// the start, if the pressure can't be read, the socket can't be made or a worker can't be started.
pub fn run(config: Config, paths: Paths, signals: sockets.SignalQueue) -> Ending {
  // Anything but a regular file could keep the loop waiting.
  claim never uses files.read except [regular_file.read, io.stat, Workers]

  // Without the figures, the workers would run with nothing to protect the machine.
  _ = read_pressure(paths.pressure)

  var shedder = Shedder.new(config, Clock.monotonic())
  was_signaled = control.serve_during(paths.socket, () => {
    shedder.start_workers()
    shedder.watch(paths, signals)
  }) catch e {
    shedder.shut_down()
    fail e
  }

  shedder.shut_down()
  Ending { outcome: shedder.outcome, was_signaled }
}

fn Shedder.start_workers(self) {
  for id in @policy.most_important_first() {
    @start_worker(id)
    logging.info("started", @worker_fields(id))
  }
}

fn Shedder.start_worker(self, id: Size) {
  match Workers.start(id, @roster.config_of(id)) {
    :started => {}
    :failed(problem) => fail problem
    :timed_out | :canceled | :malformed => panic("nothing cancels a start, or limits its time")
  }
}

// Returns false if the worker died while it was paused.
fn resume_worker(id: Size) -> Bool {
  match Workers.resume(id) {
    :resumed => true
    :gone => false
    :failed(problem) => fail problem
    :timed_out | :canceled | :malformed => panic("nothing cancels a resume, or limits its time")
  }
}

// Returns true if a signal ended the watch.
fn Shedder.watch(edit self, paths: Paths, signals: sockets.SignalQueue) -> Bool {
  // So the claims on `react`, `retry`, `handle_exit` and `reload` cover all that happens
  // between start and shutdown.
  claim never uses Workers except [
    Shedder.react,
    Shedder.retry,
    Shedder.reload,
    Workers.wait,
    Workers.next_exit,
  ]
  claim never uses Shedder.retry except [Shedder.retry_workers]
  claim never uses Roster.use_retry except [Shedder.handle_exit]
  claim never uses Policy.observe except [Shedder.react, Policy.change_settings]
  claim never uses Policy.admit except [Shedder.reload]
  claim never uses Policy.change_settings except [Shedder.reload]
  claim never uses Policy.record except [Shedder.react]
  claim never uses Policy.mark except [Shedder.react, Shedder.handle_exit]
  claim never uses Policy.forget except [
    Shedder.react,
    Shedder.retry,
    Shedder.handle_exit,
    Shedder.reload,
  ]

  var next_reading = Clock.monotonic(), shutdown = Shutdown { queue: signals }
  while @policy.has_workers() or paths.socket is not none {
    if Clock.monotonic() >= next_reading {
      next_reading = Clock.monotonic() + reading_interval
      reading = @take_reading(paths.pressure, edit shutdown)
      @retry_workers(reading, edit shutdown)
    }

    time_left = if shutdown.is_due() { 0s } else { max(next_reading - Clock.monotonic(), 0s) }
    (_, received, call) = tasks.race(
      () => Workers.wait(),
      () => signals.next(wait: time_left),
      () => mailbox.receive(Requests),
    )
    while Workers.next_exit() is some(exit) { @handle_exit(exit) }
    if (shutdown.signal else received) is some(signal) {
      logging.info("shutting down", [("signal", "{signal.name}")])
      return true
    }

    if call is some((ticket, request)) { Requests.reply(ticket, @answer(request, paths.config)) }
  }

  false
}

fn read_pressure(file: Path) -> Reading { pressure.parse(regular_file.read_text(file)) }

fn Shedder.take_reading(edit self, pressure_file: Path, edit shutdown: Shutdown) -> Reading? {
  // The figures that are acted on are the ones that were read, and none are made up or dropped.
  claim Shedder.react called
  claim before Shedder.react(_, _, acted_on, _) {
    if acted_on is some(figures) {
      pressure.parse returned figures
    } else {
      not pressure.parse returned _
    }
  }

  reading: Reading? = read_pressure(pressure_file) catch e {
    logging.warn("reading rejected", [("reason", "{e}")])
    none
  }

  _ = @react(Clock.monotonic(), reading, edit shutdown)
  reading
}

// True if what was done is a pause's outcome just when a pause was decided.
spec fn Step.fits(self) -> Bool {
  (@action is :pause) == (@done is :pausing | :paused | :partly_paused | :ended | :held)
}

// True if the step has been logged, and its worker doesn't count as paused without a live process.
spec fn Step.is_accounted_for(self, reading: Reading?) -> Bool {
  Shedder.log_decision(_, @worker, @done, reading) called
    and (@done is not :held or Policy.mark(_, @worker.id, :held) called)
    and (@done is not :ended or Policy.mark(_, @worker.id, :stopped) called)
}

// Carries out what a reading calls for. Returns false if a decision couldn't be carried out, or a
// signal has come.
fn Shedder.react(
  edit self,
  now: MonotonicTime,
  reading: Reading?,
  edit shutdown: Shutdown,
) -> Bool {
  claim result
    == not (Shedder.check_order failed _
      or Shedder.carry_out_next failed _
      or last Shutdown.is_due returned true)
  claim never uses Workers except [Shedder.keep_paused, Shedder.carry_out_next]

  // No worker is shed unless each less important one is stopped, or its processes have been found
  // or made paused at this reading.
  claim before Shedder.carry_out(shedder, decision) {
    if decision.action is not :restore {
      every worker in shedder.policy.live_workers() {
        if worker.priority < decision.worker.priority { is_known_paused(worker.id) }
      }
    }
  }

  // Nothing is done to a worker without a look for a signal, so that never waits for many.
  claim before Workers.pause(_) { last Shutdown.is_due returned false }
  claim before Shedder.carry_out(_, _) { last Shutdown.is_due returned false }

  // Only what has been carried out is recorded, and it's all logged with this reading.
  claim before Policy.record(_, decision, _) { Shedder.carry_out(_, decision) returned _ }

  // A worker is only held if it's waiting, and only counts as stopped without a SIGKILL if it has
  // died.
  claim before Policy.mark(_, id, state) {
    if state is :held {
      (old @roster).is_waiting(id)
    } else {
      Workers.pause(id) returned :ended or Workers.check(id) returned :killed
    }
  }

  claim after Shedder.carry_out_next(_, _) returned steps {
    every step in steps { step.is_accounted_for(reading) }
  }

  // Unless the system refuses something, no worker that a threshold calls for is left running.
  claim if result and reading is some(figures) {
    every worker in @policy.running_workers() {
      not thresholds.sheds(@config.thresholds, figures, worker.priority)
    }
  }

  claim if result {
    @policy.is_reacting(old @policy, now, reading) and @policy.is_settled()
  }

  @policy.observe(now, reading)

  // The least important worker that's on record as paused, but may be running.
  var unpaused = @keep_paused(reading, edit shutdown)
  while not shutdown.is_due() {
    // The decisions so far are ones that this reading calls for.
    invariant @policy.is_reacting(old @policy, now, reading)
    invariant are_known_paused_below(@policy.paused_workers(), unpaused)
    invariant after Shedder.carry_out_next(_, _) returned earlier {
      every step in earlier { step.is_accounted_for(reading) }
    }

    decision = @policy.next_decision() else return true
    steps = {
      @check_order(decision, unpaused)
      @carry_out_next(edit shutdown)
    } catch e {
      fields = @decision_fields(decision.worker, reading)
      if e is CannotStart { is_permanent: true, .. } {
        @give_up_on(decision.worker.id, fields + [("reason", "{e}")])
      } else {
        // To skip it would break the order, so the later decisions wait until it has worked.
        logging.error("postponed", fields + [("action", "{decision.action}"), ("reason", "{e}")])
      }

      return false
    }

    prove every step in steps { step.done is not :paused or is_known_paused(step.worker.id) }
    prove are_known_paused_below(@policy.paused_workers(), unpaused)
    @record(steps, reading)
    prove every worker in @policy.paused_workers() {
      is_known_paused(worker.id)
        or (unpaused is some(first) and first.priority <= worker.priority)
        or any step in steps {
          step.worker == worker and step.done is :partly_paused | :pausing
        }
    }

    unpaused = least_important_unpaused(unpaused, steps)
  }

  false
}

fn Shedder.record(edit self, steps: [Step], reading: Reading?) {
  proved require every step in steps { step.fits() }

  claim @policy.is_still_reacting(old @policy)
  claim every step in steps { step.is_accounted_for(reading) }
  claim @has_only_paused(old self, steps)

  for Step { action, worker, done } in steps {
    invariant @has_only_paused(old self, steps)

    // allow(slow-guard): Making the decision takes as long.
    @policy.record(Decision { action, worker }, Clock.monotonic())
    if done is :held { @policy.mark(worker.id, :held) }
    if done is :ended { @policy.mark(worker.id, :stopped) }
    @log_decision(worker, done, reading)
  }
}

// True if each worker that has been paused since `before` was paused by one of these steps.
spec fn Shedder.has_only_paused(self, before: Shedder, steps: [Step]) -> Bool {
  every worker in @policy.paused_workers() {
    before.policy.paused_workers().has(worker) or any step in steps {
      step.worker == worker and step.done is :paused | :partly_paused | :pausing
    }
  }
}

fn Shedder.check_order(self, decision: Decision, unpaused: Worker?) {
  other = unpaused else return
  if decision.action is not :restore and other.priority < decision.worker.priority {
    fail MayStillRun { name: @roster.config_of(other.id).name }
  }
}

spec fn Shedder.has_carried_out(self, step: Step) -> Bool {
  Shedder.carry_out(_, Decision { action: step.action, worker: step.worker }) returned _
    and (step.done is not :held or @roster.is_waiting(step.worker.id))
    and step.is_borne_out()
}

// Carries out the next decisions, until one can't be or a signal comes. It only fails if it has
// done nothing, since what's done has to be recorded, and then that one is next.
fn Shedder.carry_out_next(self, edit shutdown: Shutdown) -> List<Step> {
  claim never uses Workers except [Shedder.carry_out, finish_pauses]

  // It returns a step for each decision that was carried out, and for no other.
  claim every Shedder.carry_out(_, decision) returned _ {
    succeeds and any step in result { step.worker == decision.worker }
  }

  claim if succeeds {
    every step in result { @has_carried_out(step) }
  }

  claim if succeeds {
    every step in result { step.fits() }
  }

  var steps = List<Step>()
  for decision in @policy.next_decisions() {
    invariant every step in steps { step.fits() }  // This makes the proof much quicker.
    invariant every step in steps { @has_carried_out(step) }
    invariant every Shedder.carry_out(_, earlier) returned _ {
      any step in steps { step.worker == earlier.worker }
    }

    if shutdown.is_due() { break }
    done = @carry_out(decision) catch e {
      if steps.is_empty() { fail e }
      break
    }

    step = Step { action: decision.action, worker: decision.worker, done }
    prove @has_carried_out(step)
    steps.push(step)
  }

  spec begun = steps
  finish_pauses(edit steps, edit shutdown)
  prove every at, step in begun { steps[at].worker == step.worker }
  steps
}

// A pause may only have been begun when this returns.
fn Shedder.carry_out(self, decision: Decision) -> Done {
  proved require @policy.next_decisions().has(decision)

  // It does what was decided, to that worker, and nothing else.
  claim before Workers.pause(id) { decision.action is :pause and id == decision.worker.id }
  claim before Workers.kill(id) { decision.action is :stop and id == decision.worker.id }
  claim before Workers.resume(id) { decision.action is :restore and id == decision.worker.id }
  claim before Workers.start(id, _) { decision.action is :restore and id == decision.worker.id }
  claim before Workers.start(id, _) { not @roster.is_leaving(id) }

  // A restore is no way around the wait for a retry.
  claim before Workers.start(id, _) { not @roster.is_waiting(id) }
  claim before Workers.pause(id) { not @roster.is_waiting(id) }
  claim never uses Workers except [
    Workers.pause,
    Workers.kill,
    Workers.resume,
    Workers.start,
    Workers.has_process,
  ]
  claim if succeeds {
    match decision.action {
      :pause => Workers.pause(decision.worker.id) returned :paused
        or (result is :partly_paused and Workers.pause returned :partly_paused)
        or (result is :pausing and Workers.pause returned :pausing)
        or (result is :ended and Workers.pause(decision.worker.id) returned :ended)
        or (result is :held and @roster.is_waiting(decision.worker.id))
      :stop => Workers.kill returned _
      :restore => Workers.resume returned :resumed
        or Workers.start returned :started
        or (result is :released and @roster.is_waiting(decision.worker.id))
    }
  }

  id = decision.worker.id
  match decision.action {
    // A waiting worker has no process, so to shed it is to hold back its retry.
    :pause if @roster.is_waiting(id) => :held
    :restore if @roster.is_waiting(id) => :released
    :pause => pause_worker(id)
    :stop => {
      Workers.kill(id)
      :stopped
    }
    :restore => {
      state = @policy.state_of(id)
      if state is :paused(_) and resume_worker(id) { return :resumed }

      // A removed worker gives up its place when its exit is handled.
      if Workers.has_process(id) or @roster.is_leaving(id) { fail StillExiting {} }
      @start_worker(id)
      if state is :held { :started } else { :restarted }
    }
  }
}

fn Shedder.handle_exit(edit self, exit: Exit) {
  // Only a running worker is paused, unless it's waiting, and only a paused one is stopped. So a
  // dead one is neither.
  claim every worker in @policy.live_workers() {
    worker.id != exit.id or (@roster.is_waiting(exit.id) and not @policy.is_shed(exit.id))
  }

  spec died_shed =
    exit.status is :killed(9) and exit.state is not :running and (old @policy).is_shed(exit.id)

  // No failure of a running worker is lost, even if its turn to be shed has come since.
  claim if exit.status is not :exited(0)
      and (exit.state is :running or exit.status is not :killed(9))
      and not (old @roster).is_leaving(exit.id) {
    Roster.use_retry returned some(_)
      or (@outcome is :worker_failed and not @policy.has_worker(exit.id))
  }

  // A worker that was killed while it was shed keeps its place, so it's restored, and so does one
  // that's given a retry. No other does, so a job that has ended is never run again. Nor does one
  // that has been removed.
  claim if not (old @policy).has_worker(exit.id) {
    @policy == old @policy
  } else if died_shed and not (old @roster).is_leaving(exit.id) {
    @policy.has_marked(old @policy, exit.id, :stopped)
  } else if Roster.use_retry returned some(_) {
    if (old @policy).is_shed(exit.id) {
      @policy.has_marked(old @policy, exit.id, :stopped)
    } else {
      @policy == old @policy
    }
  } else {
    @policy.has_forgotten(old @policy, exit.id)
  }

  // Only a worker's own failure uses a retry, and its wait is counted from when that's seen.
  claim Roster.use_retry.calls.size <= 1
  claim before Roster.use_retry(_, id, now) {
    id == exit.id
      and Clock.monotonic returned now
      and exit.status is not :exited(0)
      and not died_shed
      and not (old @roster).is_leaving(id)
  }

  fields = @exit_fields(exit)
  if @roster.is_leaving(exit.id) {
    if @policy.has_worker(exit.id) { @policy.forget(exit.id) }
    @roster.release(exit.id)
    logging.info("exited", fields)
    return
  }

  is_shed = @policy.state_of(exit.id) is not :running
  if is_shed and exit.was_shed() {
    // It keeps its place, and is restarted in its turn.
    @policy.mark(exit.id, :stopped)
    if exit.state is :paused {
      logging.warn("killed while paused", fields)
    } else {
      logging.info("exited", fields)
    }
  } else if exit.status is :exited(0) {
    @policy.forget(exit.id)
    @roster.set_standing(exit.id, :finished)
    logging.info("finished", fields)
  } else {
    retry = @roster.use_retry(exit.id, Clock.monotonic()) else return @give_up_on(exit.id, fields)

    // Its turn to be shed may have come since it died.
    if is_shed { @policy.mark(exit.id, :stopped) }
    logging.warn("will retry", fields + [("retry", "{retry}")])
  }
}

fn Shedder.give_up_on(edit self, id: Size, fields: [Field]) {
  @policy.forget(id)
  @roster.set_standing(id, :failed)
  @outcome = :worker_failed
  logging.error("failed", fields)
}

fn Shedder.shut_down(edit self) {
  // Their exits may be slow to come, but they're no doing of the shutdown's.
  var already_dead = Set<Size>()
  for id in @policy.most_important_first() {
    state = @policy.state_of(id)
    if Workers.ask_to_exit(id) is :gone or state is :stopped {
      already_dead.add(id)
    } else if state is :paused(_) {
      logging.info("woken", @worker_fields(id))
    }
  }

  while not Workers.have_all_exited() {
    _ = Workers.wait()
    while Workers.next_exit() is some(exit) {
      if already_dead.has(exit.id) {
        @handle_exit(exit)
      } else {
        logging.info("exited", @exit_fields(exit))
      }
    }
  }
}

fn Shedder.log_decision(self, worker: Worker, done: Done, reading: Reading?) {
  claim done is :ended or logging.info called

  logging.info(done.message else return, @decision_fields(worker, reading))
}

type Field = (LogLine, LogLine)

fn Shedder.worker_fields(self, id: Size) -> List<Field> {
  worker = @roster.config_of(id)
  [("worker", "{worker.name}"), ("priority", "{worker.priority}")]
}

fn Shedder.exit_fields(self, exit: Exit) -> List<Field> {
  @worker_fields(exit.id) + [status_field(exit.status)]
}

fn status_field(status: exec.ExitStatus) -> Field {
  match status {
    :exited(code) => ("exit_code", "{code}")
    :killed(signal) => ("signal", "{signal}")
    else => ("status", "{status}")
  }
}

// The worker, any threshold that calls for shedding it, and every figure of the reading.
fn Shedder.decision_fields(self, worker: Worker, figures: Reading?) -> List<Field> {
  var fields = @worker_fields(worker.id)
  reading = figures else return fields
  if thresholds.reached(@config.thresholds, reading, worker.priority) is some(threshold) {
    fields.push(("threshold", "{threshold.average} >= {threshold.high}"))
  }

  for average in Average.all { fields.push(("{average}", "{average.of(reading)}")) }
  fields.push(("some_total", "{reading.some_tasks.total}"))
  fields.push(("full_total", "{reading.all_tasks.total}"))
  fields
}
