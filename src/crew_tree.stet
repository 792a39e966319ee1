// The processes of one worker, which are paused, watched and resumed one by one, since a signal to
// the worker's process group misses some.
part of crew

type ProcessTree {
  worker_name: Text,
  // The processes that were found when the worker was paused, parents first.
  members: Map<Descendant, Member> = Map(),
  latest_pause: Pause = Pause {},
  // True once a look has found that one of them was killed. Only its parent is told of that, and
  // the parent is paused too.
  is_broken: Bool = false,
}

data Member {
  // What became of its SIGSTOP in the latest pause, unless that has yet to reach it.
  sigstop: Delivery? = none,
  // A SIGSTOP has been sent to it, in any pause since it was last resumed.
  needs_resuming: Bool = false,
  // How the latest look found it. It's none if it isn't watched, as when it has died.
  last_seen: Fate? = none,
}

type Delivery = sent | gone | denied | failed(CannotSignal)

// Where a census finds a worker's processes. The keeper is for those that outlive the first.
data Root { first_pid: Int, keeper: Int? }

fn ProcessTree.new(worker_name: Str) -> ProcessTree { ProcessTree { worker_name } }

// Begins to watch a process that's about to be paused, unless it has died already.
fn ProcessTree.watch(edit self, process: Descendant) {
  edit member = @members.get_or_insert(process, Member {})
  if member.last_seen is not none { return }
  fate = fate_of(process)
  if fate.is_alive() { member.last_seen = fate }
}

fn fate_of(process: Descendant) -> Fate { process_state.fate_of(process.pid, process.start_time) }

// Brings `is_broken` up to date. It sends no signal.
fn ProcessTree.look(edit self) {
  // Children go first, so that a parent that has been woken and has collected one is seen awake.
  watched = @children_first(member => member.last_seen is not none)
  found = watched.map(process => (process, fate_of(process)))
  var has_one_gone = false, was_one_woken = false
  for (process, fate) in found {
    edit member = @members[process]
    if fate is :killed { @is_broken = true }
    if member.last_seen is some(:paused(_)) and member.last_seen != fate {
      if fate is :gone { has_one_gone = true } else { was_one_woken = true }
    }

    member.last_seen = if fate.is_alive() { fate } else { none }
  }

  // The keeper collects an orphan at once, which leaves no trace of how it died. But a paused
  // process can't exit unless it's woken.
  if has_one_gone and not was_one_woken { @is_broken = true }
}

fn ProcessTree.children_first(self, is_wanted: fn(Member) -> Bool) -> List<Descendant> {
  @members
    .filter_map((process, member) => if is_wanted(member) { some(process) } else { none })
    .reversed()
}

fn ProcessTree.pids_seen_paused(self) -> Set<Int> {
  var pids = Set<Int>()
  for process, member in @members {
    if member.last_seen is some(:paused(_)) { pids.add(process.pid) }
  }

  pids
}

// This goes by the processes that the worker has now, since one that was woken may have started
// more. It leaves out those that the latest look found paused, and those that have been logged as
// out of reach, unless that's the first.
fn ProcessTree.has_running_process(self, root: Root, edit census: Census) -> Bool {
  if not census.is_complete { census.refresh() }
  paused_pids = @pids_seen_paused()
  first = root.first_pid
  if not paused_pids.has(first) and process_state.is_running(first) { return true }
  census.processes_of(first, root.keeper).any(process => {
    process.pid != first
      and not paused_pids.has(process.pid)
      and not @is_out_of_reach(process)
      and process_state.is_running(process.pid)
  })
}

fn ProcessTree.is_out_of_reach(self, process: Descendant) -> Bool {
  @members.get(process)?.sigstop == :denied
}

fn ProcessTree.needs_resuming(self) -> Bool { @members.any((_, member) => member.needs_resuming) }

// Returns the processes that were paused. Children go first, so that no parent wakes to find one
// paused. If a signal fails that may work next time, they all stay on record as paused.
fn ProcessTree.resume(edit self) -> List<Descendant> {
  paused = @children_first(member => member.needs_resuming)
  for process in paused {
    if @signal(process, :cont) is :failed(problem) { fail problem }
  }

  for _, edit member in @members { member.needs_resuming = false }
  paused
}

// Once the worker is awake, what becomes of its processes is its own affair.
fn ProcessTree.stop_watching(edit self) {
  @members.retain((_, member) => member.needs_resuming)
  for _, edit member in @members { member.last_seen = none }
  @is_broken = false
}

// Nothing tells when a woken process is past pausing itself, so these are a compromise. In all it
// gets as long to find a CPU as it does to take a SIGSTOP, and the event loop, which waits, is
// still in time for its next reading. The rounds are short so that it isn't left paused for all
// that time.
const wake_rounds = 4
const wake_interval = 100ms

// A parent wakes to a SIGCHLD about its child's pause. Some, such as script(1), then pause
// themselves to match, and wait for a second SIGCONT.
fn ProcessTree.keep_awake(self, woken: [Descendant]) {
  if woken.is_empty() { return }
  for _ in 0..wake_rounds {
    _ = tasks.sleep(wake_interval)
    for process in woken {
      is_running = process_state.is_running(process.pid) catch _ { false }
      if not is_running { _ = @signal(process, :cont) }
    }
  }
}

// Children go first, since Linux wakes a paused process group that loses its parent.
fn ProcessTree.kill_paused(edit self) {
  for process in @children_first(member => member.needs_resuming) {
    _ = @signal(process, :kill)
    @members[process].needs_resuming = false
  }
}

// A process that's out of reach, as one under sudo is, doesn't keep the rest of its worker from
// being paused.
fn ProcessTree.signal(self, process: Descendant, signal: unix.SignalKind) -> Delivery {
  match ProcessControl.signal_exact(process.pid, process.start_time, signal) {
    :done => :sent
    :failed(:missing) => :gone
    :failed(cause) => {
      problem = CannotSignal { signal, cause }
      logging.warn("can't reach one of its processes", [
        ("worker", "{@worker_name}"),
        ("pid", "{process.pid}"),
        ("reason", "{problem}"),
      ])
      if cause is :denied { :denied } else { :failed(problem) }
    }
  }
}
