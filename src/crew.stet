// Provides the port Workers with real child processes. This file starts the workers, keeps their
// states and grace periods, and takes their exits.
part crew_children, crew_tree, crew_tree_pause

import children { Children }
import exec
import logging
import tasks
import unix { Machine, Process, ProcessControl }
import ./census { Census, Descendant }
import ./config { WorkerConfig }
import ./process_state { Fate }
import ./workers { CannotSignal, CannotStart, Exit, RunState, Workers }

pub type Crew {
  grace: Duration,
  children: ChildSets,
  // Each worker that has been started, until its exit is taken.
  jobs: Map<Size, Job> = Map(),
  // This is emptied at each wait, so each reading has a new one.
  census: Census = Census.new(),
}

// One run of a worker.
data Job {
  processes: ProcessTree,
  state: RunState = :running,
  // Its latest pause has been begun and not finished.
  is_pausing: Bool = false,
  // That pause found it dead. The rest of it is paused even so, since it may be slow to die.
  died_running: Bool = false,
  // It has one during its grace period.
  notice: Notice? = none,
}

// When a worker got its SIGTERM, and its keeper's pid. Its other processes may outlive its first
// from then on, and still have to be found.
data Notice { time: MonotonicTime, keeper: Int? }

// A worker takes one file when it starts, and two more once it's waited for.
const files_per_worker = 3

// For the runtime, the readings, looking in /proc and restarting a worker.
const spare_files = 32

pub data TooFewFiles { needed: Int, limit: Int }

TooFewFiles is Shown {
  fn text(self) -> LogLine {
    "these workers need {@needed} open files, but the limit is {@limit}. Raise ulimit -n"
  }
}

// Too many workers would all start, and then leave no file to read the pressure with.
pub fn check_file_limit(worker_count: Size) {
  needed = worker_count * files_per_worker + spare_files
  match Process.resource_limit(:files) {
    :ok(limit, _) => if limit < needed { fail TooFewFiles { needed, limit } }
    :failed(cause) => fail cause
  }
}

// `grace` is how long a worker gets to exit once it's asked to.
pub fn Crew.new(grace: Duration) -> Crew { Crew { grace, children: ChildSets.new() } }

pub Crew is Workers {
  fn start(edit self, id: Size, worker: WorkerConfig) -> Workers.start {
    child = start_process(worker) catch e { return :failed(e) }

    // A child's own grace period can't be changed later, so its time limit serves as that.
    if not @children.add(id, child, stop: exec.StopOptions { grace: 0s }) {
      panic("a worker is only started when it has no process")
    }

    @jobs[id] = Job { processes: ProcessTree.new(worker.name) }
    :started
  }

  fn has_process(self, id: Size) -> Bool { @jobs.has(id) }

  fn pause(edit self, id: Size) -> Workers.pause {
    // A signal that has been sent may not have worked, so this goes by what's found afterward.
    claim if result is :paused { last Crew.check_or_kill(_, id) returned :paused | :killed }

    if not @has_process(id) { return :ended }
    if not @jobs[id].is_pausing { @begin_pause(id) }
    root = @root_of(id)
    edit job = @jobs[id]
    job.is_pausing = root is some(found) and not job.processes.advance_pause(found, edit @census)
    if job.is_pausing {
      if not job.died_running { job.state = :paused }
      return :pausing
    }

    // This reaches any in its group that weren't listed.
    _ = @children.signal_group(id, :stop) catch e {
      // If some of it is paused, that has to be recorded, or it would never be resumed.
      if not job.processes.needs_resuming() { return :failed(e) }
      false
    }

    if job.died_running { return :ended }
    job.state = :paused
    is_whole = not job.processes.has_pause_missed_any() and @check_or_kill(id) is :paused | :killed
    if is_whole { :paused } else { :partly_paused }
  }

  fn check(edit self, id: Size) -> Workers.check { @check_or_kill(id) }

  fn resume(edit self, id: Size) -> Workers.resume {
    // A worker that can't be looked at isn't left paused for that.
    if @has_died(id) or (@kill_if_broken(id) catch _ { false }) { return :gone }
    edit job = @jobs[id]
    woken = job.processes.resume() catch e { return :failed(e) }
    is_alive = @children.signal_group(id, :cont) catch e { return :failed(e) }
    if not is_alive { return :gone }
    job.mark_woken()
    job.processes.keep_awake(woken)
    :resumed
  }

  fn kill(edit self, id: Size) {
    edit job = @jobs.get(id) else return
    _ = @children.signal_group(id, :kill)
    job.state = :stopped
  }

  fn wait(edit self) -> Workers.wait {
    @census = Census.new()
    @children.wait()
    :woke
  }

  fn next_exit(edit self) -> Exit? {
    :exited(id, result) = try @children.next() else panic("no worker has a pipe")
    var job = @jobs.swap_remove(id) else panic("each child has a job")

    // The keeper kills what its worker leaves behind, unless it has been killed itself. Then
    // nothing would ever wake those that are paused.
    job.processes.kill_paused()

    // For one that was discarded, or whose grace period ran out, the status only says so.
    status: exec.ExitStatus = match result.stop_result {
      some(:exited(code)) => :exited(code)
      some(:killed(signal)) => :killed(signal)
      some(:timed_out) => :timed_out
      some(:gone) | none => result.status
    }

    Exit { id, status, state: job.state }
  }

  fn ask_to_exit(edit self, id: Size) -> Workers.ask_to_exit {
    if not @has_process(id) { return :gone }
    if (@kill_if_broken(id) catch _ { false }) {
      @children.stop(id)  // This limits the wait for one that's stuck.
      return :gone
    }

    edit job = @jobs[id]
    if job.state is :paused { job.mark_woken() }

    // Whatever a signal fails to reach is killed after the grace period.
    _ = job.processes.resume() catch _ { [] }
    if job.notice is none {
      job.notice = Notice { time: Clock.monotonic(), keeper: @children.find_keeper(id) }
      _ = @children.signal_group(id, :term) catch _ { false }
      @children.set_time_limit(id, time_limit(@grace))
    }

    _ = @children.signal_group(id, :cont) catch _ { false }
    :asked
  }

  fn set_grace(edit self, grace: Duration) {
    @grace = grace
    for id, job in @jobs {
      notice = job.notice else continue
      @children.set_time_limit(id, time_limit(grace - (Clock.monotonic() - notice.time)))
    }
  }

  fn discard(edit self, id: Size) { @children.stop(id) }

  fn have_all_exited(self) -> Bool { @children.is_empty() }
}

// The longest grace periods outlast the clock, which began at the machine's boot, and a deadline
// past its end is a panic. So those end a year before it does, some 18,000 years from now.
fn time_limit(grace_left: Duration) -> Duration {
  grace_left.clamp(0s, MonotonicTime.distant_future() - Clock.monotonic() - 24h * 365)
}

fn start_process(worker: WorkerConfig) -> exec.Child {
  WorkerConfig { name, command, .. } = worker

  // In a tree, nothing that the worker starts can outlive it, or this program.
  options = exec.Start { output: :inherit, error: :inherit, group: :tree(0s) }
  match exec.start(exec.any_program(command[0], command[1..]), options) {
    :started(started) => started
    :not_runnable => fail CannotStart {
      name,
      reason: "its command isn't a program",
      is_permanent: true,
    }
    :failed(cause) => {
      is_permanent = cause is :missing | :denied | :not_folder | :invalid | :too_large
      fail CannotStart { name, reason: "{cause}", is_permanent }
    }
  }
}

// True if the worker is known to be dead or dying, though its exit hasn't been taken. One that's in
// its grace period may outlive its first process.
fn Crew.has_died(self, id: Size) -> Bool {
  pid = @children.pid(id) else return true
  if @jobs[id].notice is not none { return false }
  fate = process_state.fate_of(pid) catch _ { :awake }
  fate is :killed | :ended or pid <= 0 or not Process.is_alive(pid)
}

// It's none once a wait has found that the worker has exited.
fn Crew.root_of(self, id: Size) -> Root? {
  Root { first_pid: try @children.pid(id), keeper: @jobs[id].notice?.keeper }
}

fn Crew.begin_pause(edit self, id: Size) {
  died_running = @jobs[id].state is :running and @has_died(id)
  edit job = @jobs[id]
  job.died_running = died_running
  job.processes.begin_pause()
}

fn Crew.check_or_kill(edit self, id: Size) -> Workers.check {
  {
    if @kill_if_broken(id) { return :killed }
    root = @root_of(id) else return :paused
    if @jobs[id].processes.has_running_process(root, edit @census) { :running } else { :paused }
  } catch _ {
    :running
  }
}

// Kills the rest of a paused worker, and returns true, if one of its processes has been killed. It
// would otherwise fail once it was resumed, or finish with its work undone.
fn Crew.kill_if_broken(edit self, id: Size) -> Bool {
  edit job = @jobs.get(id) else return false
  job.processes.look()
  if not job.processes.is_broken { return false }
  _ = @children.signal_group(id, :kill)
  job.processes.kill_paused()
  true
}

fn Job.mark_woken(edit self) {
  @state = :running
  @processes.stop_watching()
}
