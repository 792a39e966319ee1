// Provides the port Workers without any processes, and remembers what was done to each worker.
import exec
import sim
import ./config { Config, WorkerConfig }
import ./scenes { has_logged }
import ./workers { CannotStart, Exit, Workers }

// A worker's latest run.
pub data FakeJob {
  config: WorkerConfig,
  // What the shedder has made of it, even if it has been woken or has died since.
  state: workers.RunState = :running,
  paused_at: MonotonicTime? = none,
  is_alive: Bool = true,
  is_paused: Bool = false,
  // It has lost a process while paused, and its exit has yet to come.
  is_dying: Bool = false,
}

// A call that changed a worker, such as "pause".
pub data Deed { verb: Text, id: Size, name: Text, time: MonotonicTime }

// The workers only end when a test says so, when they're killed, or at the shutdown's SIGTERM.
pub shared type FakeWorkers {
  // If no reload will change the config, each pause and stop is checked against it.
  pub fixed_config: Config? = none,
  pub start_delay_ms: Size = 0,
  pub pause_delay_ms: Size = 0,
  pub ignores_kills: Bool = false,
  // A pause leaves a part of each of these running.
  pub unlisted: Set<Size> = Set(),
  pub jobs: Map<Size, FakeJob> = Map(),
  pub grace: Duration? = none,
  pub story: List<Deed> = [],
  pub untaken_exits: Deque<Exit> = Deque(),
  // For comparing with the log: every exit, and the paused workers that were asked to exit.
  pub all_exits: List<Exit> = [],
  pub woken_to_exit: List<Size> = [],
}

pub fn FakeWorkers.end(edit self, id: Size, status: exec.ExitStatus) {
  edit job = @jobs[id]
  if not job.is_alive { return }
  job = FakeJob { ..job, is_alive: false, is_paused: false, is_dying: false }
  exit = Exit { id, status, state: job.state }
  @untaken_exits.push_back(exit)
  @all_exits.push(exit)
}

pub fn FakeWorkers.end_named(edit self, name: Str, status: exec.ExitStatus) {
  if @id_of(name) is some(id) { @end(id, status) }
}

// As a SIGCONT from outside does.
pub fn FakeWorkers.wake(edit self, id: Size) { @jobs[id].is_paused = false }

// It's none unless a worker with this name is alive.
pub fn FakeWorkers.id_of(self, name: Str) -> Size? {
  @jobs.keys().first_where(id => @jobs[id].is_alive and @jobs[id].config.name == name)
}

pub fn FakeWorkers.live_jobs(self) -> List<FakeJob> { @jobs.values().filter(job => job.is_alive) }

// One that's slow to die of a SIGKILL runs none of its code meanwhile, even if it's woken.
pub fn FakeWorkers.is_running(self, id: Size) -> Bool {
  job = @jobs[id]
  job.is_alive and not job.is_paused and job.state is not :stopped
}

fn FakeWorkers.tell(edit self, verb: Str, id: Size) {
  @story.push(Deed { verb, id, name: @jobs[id].config.name, time: Clock.monotonic() })
}

// No less important worker runs, going by what they're doing and not by the calls that were made.
fn FakeWorkers.check_order(self, id: Size) {
  if @fixed_config is none { return }
  expect every other, job in @jobs {
    job.config.priority >= @jobs[id].config.priority or not @is_running(other)
  }
}

// The waits before a stop, going by the clock and not by the times of the readings.
fn FakeWorkers.check_waits(self, id: Size) {
  config = @fixed_config else return
  now = Clock.monotonic()
  expect @jobs[id].paused_at is some(time) and now - time >= 1s * config.stop_after_seconds
  if @story.last_where(deed => deed.verb == "kill") is some(latest) {
    expect now - latest.time >= 1s * config.step_seconds
  }
}

fn FakeWorkers.send_sigkill(edit self, id: Size) {
  @jobs[id].state = :stopped
  @tell("kill", id)
  if not @ignores_kills { @end(id, :killed(9)) }
}

pub FakeWorkers is Workers {
  fn start(edit self, id: Size, worker: WorkerConfig) -> Workers.start {
    expect not @has_process(id) and @id_of(worker.name) is none
    if worker.command == ["missing"] {
      return :failed(CannotStart { name: worker.name, reason: "no", is_permanent: true })
    }

    if @start_delay_ms > 0 { Sim.delay(@start_delay_ms) }
    @jobs[id] = FakeJob { config: worker }
    @tell("start", id)
    :started
  }

  fn has_process(self, id: Size) -> Bool {
    @jobs.get(id)?.is_alive == true or @untaken_exits.any(exit => exit.id == id)
  }

  fn pause(edit self, id: Size) -> Workers.pause {
    if @pause_delay_ms > 0 { Sim.delay(@pause_delay_ms) }
    if @jobs[id].state is :running {
      if not @jobs[id].is_alive { return :ended }
      @check_order(id)
      @jobs[id].state = :paused
      @jobs[id].paused_at = Clock.monotonic()
    }

    @tell("pause", id)
    if @unlisted.has(id) { return :partly_paused }
    @jobs[id].is_paused = @jobs[id].is_alive
    :paused
  }

  fn check(self, id: Size) -> Workers.check {
    if @jobs[id].is_dying { :killed } else if @is_running(id) { :running } else { :paused }
  }

  fn resume(edit self, id: Size) -> Workers.resume {
    if not @jobs[id].is_alive { return :gone }
    @jobs[id].state = :running
    @wake(id)
    @tell("resume", id)
    :resumed
  }

  fn kill(edit self, id: Size) {
    // A stop frees nothing if the worker's exit has been reported already.
    expect @has_process(id)
    @check_order(id)
    @check_waits(id)
    @send_sigkill(id)
  }

  fn discard(edit self, id: Size) { @send_sigkill(id) }

  fn ask_to_exit(edit self, id: Size) -> Workers.ask_to_exit {
    if @jobs.get(id)?.is_dying == true { @end(id, :killed(9)) }
    if @jobs.get(id)?.is_alive != true { return :gone }
    if @jobs[id].state is :paused {
      @woken_to_exit.push(id)
      @jobs[id].state = :running
    }

    @wake(id)
    @tell("term", id)

    // They end in different ways, so that their records can't be mixed up unnoticed.
    if has_logged("shutting down") {
      @end(id, if id == 0 or @jobs[id].state is :stopped { :killed(9) } else { :exited(id) })
    }

    :asked
  }

  fn wait(self) -> Workers.wait {
    if @untaken_exits.is_empty() { :timed_out } else { :woke }
  }

  fn next_exit(edit self) -> Exit? { @untaken_exits.pop_front() }
  fn set_grace(edit self, grace: Duration) { @grace = grace }
  fn have_all_exited(self) -> Bool { @live_jobs().is_empty() and @untaken_exits.is_empty() }
}
