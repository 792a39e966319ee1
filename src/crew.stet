// Provides the port Workers with real child processes.
part crew_children

import children { Children }
import exec
import logging
import tasks
import unix { Machine, Process, ProcessControl }
import ./census { Census, Descendant }
import ./config { WorkerConfig }
import ./process_state
import ./watchlist { Sighting, Watchlist }
import ./workers { CannotSignal, CannotStart, Exit, Workers }

pub type Crew {
  grace: Duration,
  processes: ChildSets,
  // Each worker that has a process.
  names: Map<Size, Text> = Map(),
  // Each worker that was alive when it was paused or stopped, and hasn't been woken since.
  shed: Map<Size, workers.RunState> = Map(),
  // Each worker that's in its grace period.
  asked: Map<Size, Notice> = Map(),
  // Each worker whose pause has been begun and not finished.
  pausing: Map<Size, Progress> = Map(),
  // The processes of each worker that were paused one by one, parents first.
  paused_with: Map<Size, Set<Descendant>> = Map(),
  // The descendants that each worker's latest pause wasn't allowed to signal.
  out_of_reach: Map<Size, Set<Descendant>> = Map(),
  // All the processes that were found when each worker was paused.
  watchlists: Map<Size, Watchlist> = Map(),
  // This is emptied at each wait, so each reading has a new one.
  census: Census = Census.new(),
}

// When a worker got its SIGTERM, and its keeper's pid. Its other processes may outlive its first
// from then on, and still have to be found.
data Notice { time: MonotonicTime, keeper: Int? }

// How far a worker's pause has got.
data Progress {
  // Even then the rest of it is paused, since its first process may be slow to die.
  died_running: Bool,
  tried: Set<Int> = Set(),
  // False if a signal failed that may work next time.
  is_each_signaled: Bool = true,
  // The latest generation's processes that have yet to take their SIGSTOP, when that was sent, and
  // how long after that to send it again.
  awaited: List<Descendant> = [],
  signaled_at: MonotonicTime = MonotonicTime.distant_past(),
  resend_after: Duration = 0s,
  // Whether it may have processes that the census lacks, and how new a census it needs.
  should_look_again: Bool = false,
  refreshes_needed: Int = 0,
}

const max_wait_for_stop = 400ms

// A worker takes one file when it starts, and two more once it's waited for.
const files_per_worker = 3

// For the runtime, the readings, looking in /proc and restarting a worker.
const spare_files = 32

pub data TooFewFiles { needed: Int, limit: Int }

TooFewFiles is Shown {
  fn text(self) -> LogLine {
    "these workers need {@needed} open files, but the limit is {@limit}. Raise ulimit -n"
  }
}

// Too many workers would all start, and then leave no file to read the pressure with.
pub fn check_file_limit(worker_count: Size) {
  needed = worker_count * files_per_worker + spare_files
  match Process.resource_limit(:files) {
    :ok(limit, _) => if limit < needed { fail TooFewFiles { needed, limit } }
    :failed(cause) => fail cause
  }
}

// `grace` is how long a worker gets to exit once it's asked to.
pub fn Crew.new(grace: Duration) -> Crew { Crew { grace, processes: ChildSets.new() } }

pub Crew is Workers {
  fn start(edit self, id: Size, worker: WorkerConfig) -> Workers.start {
    child = start_process(worker) catch e { return :failed(e) }

    // A child's own grace period can't be changed later, so its time limit serves as that.
    if not @processes.add(id, child, stop: exec.StopOptions { grace: 0s }) {
      panic("a worker is only started when it has no process")
    }

    @names[id] = worker.name
    :started
  }

  fn has_process(self, id: Size) -> Bool { @names.has(id) }

  fn pause(edit self, id: Size) -> Workers.pause {
    // A signal that has been sent may not have worked, so this goes by what's found afterward.
    claim if result is :paused { last Crew.look(_, id) returned :paused | :killed }

    var progress = @pausing.swap_remove(id) else {
      @out_of_reach.swap_remove(id)
      Progress { died_running: not @shed.has(id) and @has_died(id) }
    }

    is_done = @pause_processes(id, edit progress) catch e {
      logging.warn("can't list its processes", [("worker", "{@names[id]}"), ("reason", "{e}")])
      progress.is_each_signaled = false
      true
    }

    if not is_done {
      if not progress.died_running { @shed[id] = :paused }
      @pausing[id] = progress
      return :pausing
    }

    // This reaches any in its group that weren't listed.
    _ = @signal(id, :stop) catch e {
      // If some of it is paused, that has to be recorded, or it would never be resumed.
      if not @paused_with.has(id) { return :failed(e) }
      false
    }

    if progress.died_running { return :ended }
    @shed[id] = :paused
    is_whole = progress.is_each_signaled and @look(id) is :paused | :killed
    if is_whole { :paused } else { :partly_paused }
  }

  fn check(edit self, id: Size) -> Workers.check { @look(id) }

  fn resume(edit self, id: Size) -> Workers.resume {
    if @has_died(id) or @kill_if_broken(id) { return :gone }
    woken = @resume_processes(id) catch e { return :failed(e) }
    is_alive = @signal(id, :cont) catch e { return :failed(e) }
    if not is_alive { return :gone }
    @mark_woken(id)
    if not woken.is_empty() { @keep_awake(id, woken) }
    :resumed
  }

  fn kill(edit self, id: Size) {
    _ = @signal(id, :kill)
    @shed[id] = :stopped
  }

  fn wait(edit self) -> Workers.wait {
    @census = Census.new()
    @processes.wait()
    :woke
  }

  fn next_exit(edit self) -> Exit? {
    :exited(id, result) = try @processes.next() else panic("no worker has a pipe")

    // The keeper kills what its worker leaves behind, unless it has been killed itself. Then
    // nothing would ever wake those that are paused.
    @kill_paused_processes(id)
    @names.swap_remove(id)
    @asked.swap_remove(id)
    @pausing.swap_remove(id)
    @out_of_reach.swap_remove(id)
    @watchlists.swap_remove(id)

    // For one that was discarded, or whose grace period ran out, the status only says so.
    status: exec.ExitStatus = match result.stop_result {
      some(:exited(code)) => :exited(code)
      some(:killed(signal)) => :killed(signal)
      some(:timed_out) => :timed_out
      some(:gone) | none => result.status
    }

    Exit { id, status, state: @shed.swap_remove(id) else :running }
  }

  fn ask_to_exit(edit self, id: Size) -> Workers.ask_to_exit {
    if not @has_process(id) { return :gone }
    if @kill_if_broken(id) {
      @processes.stop(id)  // This limits the wait for one that's stuck.
      return :gone
    }

    if @shed.get(id) == :paused { @mark_woken(id) }

    // Whatever a signal fails to reach is killed after the grace period.
    _ = @resume_processes(id) catch _ { [] }
    if not @asked.has(id) {
      @asked[id] = Notice { time: Clock.monotonic(), keeper: @find_keeper(id) }
      _ = @signal(id, :term) catch _ { false }
      @processes.set_time_limit(id, time_limit(@grace))
    }

    _ = @signal(id, :cont) catch _ { false }
    :asked
  }

  fn set_grace(edit self, grace: Duration) {
    @grace = grace
    for id, notice in @asked {
      @processes.set_time_limit(id, time_limit(grace - (Clock.monotonic() - notice.time)))
    }
  }

  fn discard(edit self, id: Size) { @processes.stop(id) }

  fn have_all_exited(self) -> Bool { @processes.is_empty() }
}

// The longest grace periods outlast the clock, which began at the machine's boot, and a deadline
// past its end is a panic. So those end a year before it does, some 18,000 years from now.
fn time_limit(grace_left: Duration) -> Duration {
  grace_left.clamp(0s, MonotonicTime.distant_future() - Clock.monotonic() - 24h * 365)
}

fn start_process(worker: WorkerConfig) -> exec.Child {
  WorkerConfig { name, command, .. } = worker

  // In a tree, nothing that the worker starts can outlive it, or this program.
  options = exec.Start { output: :inherit, error: :inherit, group: :tree(0s) }
  match exec.start(exec.any_program(command[0], command[1..]), options) {
    :started(started) => started
    :not_runnable => fail CannotStart {
      name,
      reason: "its command isn't a program",
      is_permanent: true,
    }
    :failed(cause) => {
      is_permanent = cause is :missing | :denied | :not_folder | :invalid | :too_large
      fail CannotStart { name, reason: "{cause}", is_permanent }
    }
  }
}

// It's none if the worker's first process has ended, and then the keeper is killing the rest.
fn Crew.find_keeper(self, id: Size) -> Int? {
  worker = Exec.pid(try @processes.child(id))
  if worker > 0 and Machine.process(worker) is :ok(found) { found.parent } else { none }
}

// True if the worker is known to be dead or dying, though its exit hasn't been taken. One that's in
// its grace period may outlive its first process.
fn Crew.has_died(self, id: Size) -> Bool {
  worker = Exec.pid(@processes.child(id) else return true)
  if @asked.has(id) { return false }
  fate = process_state.fate_of(worker) catch _ { :awake }
  fate is :killed | :ended or worker <= 0 or not Process.is_alive(worker)
}

// Returns false if the worker's process has already gone.
fn Crew.signal(self, id: Size, signal: unix.SignalKind) -> Bool {
  child = @processes.child(id) else return false
  match Exec.signal(child, signal, group: true) {
    :done => true
    :failed(:missing) => false
    :failed(cause) => fail CannotSignal { signal, cause }
  }
}

// Each generation is paused before the next is signaled, so that a shell never sees its job stop,
// and carries on without it. A process may start another before it's paused, so this looks again
// until it finds no more, and only then returns true.
fn Crew.pause_processes(edit self, id: Size, edit progress: Progress) -> Bool {
  worker = Exec.pid(@processes.child(id) else return true)
  if @is_still_awaited(id, edit progress) { return false }
  progress.awaited.clear()

  if not @census.is_complete or @census.refreshes < progress.refreshes_needed { @census.refresh() }
  for generation in @census.generations_of(worker, @asked.get(id)?.keeper) {
    for process in generation {
      if not progress.tried.has(process.pid) { @pause_process(id, process, edit progress) }
    }

    if not progress.awaited.is_empty() {
      progress.signaled_at = Clock.monotonic()
      progress.resend_after = 0s
      return false
    }
  }

  if not progress.should_look_again { return true }

  // That's left to the next call, so that the workers that are paused together share one refresh.
  progress.should_look_again = false
  progress.refreshes_needed = @census.refreshes + 1
  false
}

fn Crew.pause_process(edit self, id: Size, process: Descendant, edit progress: Progress) {
  progress.tried.add(process.pid)

  // One that can't be looked at is still paused.
  @watchlists.get_or_insert(id, Watchlist.new()).add(process) catch _ {}
  match @signal_process(id, process, :stop) {
    :sent => {
      @paused_with.get_or_insert(id, Set()).add(process)
      progress.awaited.push(process)
      progress.should_look_again = true
    }
    :denied => @out_of_reach.get_or_insert(id, Set()).add(process)
    :failed(_) => progress.is_each_signaled = false
    :gone => progress.should_look_again = true  // It may have left a child.
  }
}

// Returns false once the latest generation has stopped, or has had its time to.
fn Crew.is_still_awaited(self, id: Size, edit progress: Progress) -> Bool {
  // Each new SIGSTOP takes back the last, so it gets twice as long, however often this is called.
  waited = Clock.monotonic() - progress.signaled_at
  should_resend = waited >= progress.resend_after
  if should_resend { progress.resend_after = waited * 2 }

  progress.awaited = progress.awaited.filter(process => {
    activity = process_state.activity_of(process.pid)
    if activity is :running and should_resend { @send_stop_again(id, process) }
    activity is not :still
  })

  not progress.awaited.is_empty() and (should_resend or waited < max_wait_for_stop)
}

// A SIGSTOP may be stuck with a thread that's waiting, and Linux drops a second one meanwhile. Once
// a SIGCONT has cleared it, the next goes to another thread.
fn Crew.send_stop_again(self, id: Size, process: Descendant) {
  if @signal_process(id, process, :cont) is :sent { _ = @signal_process(id, process, :stop) }
}

fn Crew.look(edit self, id: Size) -> Workers.check {
  {
    :intact(paused_pids) = @spread_any_kill(id) else return :killed
    if @has_running_process(id, paused_pids) { :running } else { :paused }
  } catch _ {
    :running
  }
}

// Returns true if one of its processes has been killed, and so now have the rest. A worker that
// can't be looked at isn't left paused for that.
fn Crew.kill_if_broken(edit self, id: Size) -> Bool {
  (@spread_any_kill(id) is :killed) catch _ { false }
}

// A job that has lost a process would fail once it was resumed, or finish with its work undone.
fn Crew.spread_any_kill(edit self, id: Size) -> Sighting {
  edit watchlist = @watchlists.get(id) else return :intact(Set())
  sighting = watchlist.look()
  if sighting is :killed {
    _ = @signal(id, :kill)
    @kill_paused_processes(id)
  }

  sighting
}

fn Crew.mark_woken(edit self, id: Size) {
  @shed.swap_remove(id)
  @watchlists.swap_remove(id)
}

// This looks at the processes that the worker has now, since one that was woken may have started
// more. It leaves out those that have been logged as out of reach, unless that's the first.
fn Crew.has_running_process(edit self, id: Size, paused_pids: Set<Int>) -> Bool {
  worker = Exec.pid(@processes.child(id) else return false)
  if not @census.is_complete { @census.refresh() }
  if not paused_pids.has(worker) and process_state.is_running(worker) { return true }
  @census.processes_of(worker, @asked.get(id)?.keeper).any(process => {
    process.pid != worker
      and not paused_pids.has(process.pid)
      and not @is_out_of_reach(id, process)
      and process_state.is_running(process.pid)
  })
}

fn Crew.is_out_of_reach(self, id: Size, process: Descendant) -> Bool {
  @out_of_reach.get(id) is some(processes) and processes.has(process)
}

// Returns the processes that were paused. Children go first, so that no parent wakes to find one
// stopped. If a signal fails that may work next time, they all stay on record as paused.
fn Crew.resume_processes(edit self, id: Size) -> List<Descendant> {
  children_first = (@paused_with.get(id) else return []).keys().reversed()
  for process in children_first {
    if @signal_process(id, process, :cont) is :failed(problem) { fail problem }
  }

  @paused_with.swap_remove(id)
  children_first
}

// A parent wakes to a SIGCHLD about its child's pause. Some, such as script(1), then stop
// themselves to match, and wait for a second SIGCONT.
fn Crew.keep_awake(self, id: Size, processes: [Descendant]) {
  for _ in 0..4 {
    _ = tasks.sleep(100ms)
    for process in processes {
      is_running = process_state.is_running(process.pid) catch _ { false }
      if not is_running { _ = @signal_process(id, process, :cont) }
    }
  }
}

// Children go first, since Linux wakes a paused process group that loses its parent.
fn Crew.kill_paused_processes(edit self, id: Size) {
  paused = @paused_with.swap_remove(id) else return
  for process in reverse paused.keys() { _ = @signal_process(id, process, :kill) }
}

type Delivery = sent | gone | denied | failed(CannotSignal)

// A process that's out of reach, as one under sudo is, doesn't keep the rest of its worker from
// being paused.
fn Crew.signal_process(self, id: Size, process: Descendant, signal: unix.SignalKind) -> Delivery {
  match ProcessControl.signal_exact(process.pid, process.start_time, signal) {
    :done => :sent
    :failed(:missing) => :gone
    :failed(cause) => {
      problem = CannotSignal { signal, cause }
      logging.warn("can't reach one of its processes", [
        ("worker", "{@names[id]}"),
        ("pid", "{process.pid}"),
        ("reason", "{problem}"),
      ])
      if cause is :denied { :denied } else { :failed(problem) }
    }
  }
}
