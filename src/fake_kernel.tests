// A model of how Linux hands out signals, in which a SIGSTOP takes a while and may not work at all.
import exec { FakeExec, Scripts }
import system { Disks, FakeDisk }
import unix { FakeMachine, FakeProcess, Machine, Process, ProcessControl }
import ./fake_proc { add_process, no_signals, show_state, sigstop_mask, status_of }

with Fs, Disk, Disks, FileInfo, FileControl = FakeDisk.new(),
  Exec, Scripts = FakeExec.new(),
  Process, ProcessControl = FakeProcess {},
  Machine = FakeMachine.new()

pub type Quirk =
  | plain
  | blocked  // Its first thread can't take a signal, and a second one runs.
  | forking  // It's in the middle of starting a process in a new group.
  | deaf     // Something wakes it as soon as it's paused.
  | mirror   // When it's first woken, it stops itself, having heard that its child was paused.

pub data ModelProcess {
  // How long it takes to act on a SIGSTOP.
  lag: Duration,
  quirk: Quirk = :plain,
  is_in_group: Bool = false,
  // When the SIGSTOP that's pending will be taken.
  stop_due: MonotonicTime? = none,
  // When it will stop itself.
  mirror_due: MonotonicTime? = none,
  // Once a thread has a signal that it hasn't taken, the next signal goes to another.
  is_first_thread_busy: Bool = false,
  is_paused: Bool = false,
  has_been_woken: Bool = false,
}

fn ModelProcess.receive(edit self, signal: unix.SignalKind) {
  if signal is :cont {
    if @stop_due is not none or @is_paused {
      is_mirroring = @quirk is :mirror and not @has_been_woken
      @mirror_due = if is_mirroring { Clock.monotonic() + @lag } else { none }
      @has_been_woken = true
    }

    @stop_due = none
    @is_paused = false
  } else if @stop_due is none and not @is_paused and @quirk is not :deaf {
    is_held_up = @quirk is :blocked and not @is_first_thread_busy
    @stop_due = Clock.monotonic() + if is_held_up { 1h } else { @lag }
    @is_first_thread_busy = true
  }
}

fn ModelProcess.show(self, pid: Int) {
  state = if @is_paused { "T" } else { "R" }
  threads: List<Str> = if @quirk is :blocked { ["D", state] } else { [state] }
  pending = if @stop_due is none { no_signals } else { sigstop_mask }
  show_state(pid, threads[0], pending, threads.size)
  for at, letter in threads {
    Fs.files["/proc/{pid}/task/{at}/status"] = status_of(letter, pending, threads.size)
  }
}

pub data Kernel {
  processes: Map<Int, ModelProcess> = Map(),
  own_signals_seen: Size = 0,
  group_signals_seen: Size = 0,
  // The processes that stopped while their parent could still see that.
  seen_to_stop: List<Int> = [],
}

// Takes charge of a process that's in /proc, which then runs.
pub fn Kernel.add(edit self, pid: Int, process: ModelProcess) {
  @processes[pid] = process
  process.show(pid)
}

pub fn Kernel.deliver(edit self, pid: Int, signal: unix.SignalKind) {
  @processes[pid].receive(signal)
  @processes[pid].show(pid)
}

// Delivers the oldest signal that's on its way to a single process, and returns that one's pid.
pub fn Kernel.deliver_next(edit self) -> Int? {
  sent = copy try Process.sent_signals.get(@own_signals_seen)
  @own_signals_seen += 1
  @deliver(sent.pid, sent.what)
  sent.pid
}

// Delivers all the signals so far, and has the processes act on those that are due.
pub fn Kernel.tick(edit self) {
  while @deliver_next() is not none {}
  for signal in copy Exec.signals[@group_signals_seen..] {
    for pid in @processes.keys() {
      if @processes[pid].is_in_group { @deliver(pid, signal) }
    }
  }

  @group_signals_seen = Exec.signals.size
  for pid in @processes.keys() {
    if @processes[pid].stop_due is some(time) and time <= Clock.monotonic() { @stop(pid) }
    if @processes[pid].mirror_due is some(time) and time <= Clock.monotonic() {
      @processes[pid].mirror_due = none
      @processes[pid].is_paused = true
      @processes[pid].show(pid)
    }
  }
}

fn Kernel.stop(edit self, pid: Int) {
  if @processes.get(Machine.processes[pid].parent) is some(parent) {
    if not parent.is_paused and parent.quirk is not :deaf { @seen_to_stop.push(pid) }
  }

  @processes[pid].stop_due = none
  @processes[pid].is_paused = true
  @processes[pid].show(pid)
  if @processes[pid].quirk is :forking {
    add_process(pid + 100, pid)
    @add(pid + 100, ModelProcess { lag: 1ms })
  }
}
