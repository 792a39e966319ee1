// One worker on a made-up machine, which lets a test have the system refuse a call.
import exec { FakeExec, FakeStreams, Script, Scripts }
import sim
import system { Disks, FakeDisk, FakeLog }
import tasks
import unix { FakeMachine, FakeProcess, Machine, Process }
import ./fake_kernel { Kernel, ModelProcess, Quirk }
import ./fake_proc { ProcStat, add_process, remove_process, show_state, sigkill_mask }
import ./scenes { has_logged }

with Fs, Disk, Disks, FileInfo, FileControl = FakeDisk.new(),
  Exec, Scripts = FakeExec.new(),
  Net = FakeStreams.new(),
  Process, ProcessControl = FakeProcess { own_pid: 10 },
  Machine = FakeMachine.new(),
  Log = FakeLog.new()

const keeper = 20

fn Crew.first_pid(self) -> Int { @children.pid(0) else panic("it has been started") }

// The worker's first process has the children 21 and 22, and 23 is a child of 21.
fn started_crew(ignores_signals: Bool = false) -> Crew {
  Exec.register("work", Script { steps: [:sleep(1h)], ignores_signals })
  var crew = Crew.new(1s)
  expect crew.start(0, WorkerConfig { name: "job", priority: 1, command: ["work"] }) is :started
  first = crew.first_pid()
  for (pid, parent) in [(keeper, 10), (first, keeper), (21, first), (22, first), (23, 21)] {
    add_process(pid, parent)
  }

  crew
}

fn signals_to_descendants() -> Text {
  Process.sent_signals
    .filter(sent => 21 <= sent.pid <= 24)
    .map(sent => "{sent.what.name} {sent.pid}")
    .join(", ")
}

// The next pause signals the first process, and then fails to signal 21.
fn fail_to_pause_21(cause: system.FsError) {
  ProcessControl.signal_exact.answer_next(:done)
  ProcessControl.signal_exact.answer_next(:failed(cause))
}

fn Crew.pause_and_wait(edit self) -> Workers.pause {
  loop {
    answer = @pause(0)
    if answer is not :pausing { return answer }
    _ = tasks.sleep(5ms)
  }
}

fn Crew.resume_and_run(edit self) -> Bool {
  for pid in Process.live_pids.filter(pid => pid != keeper) { show_state(pid, "S") }
  @resume(0) is :resumed
}

// Checks the worker as the next reading would.
fn Crew.is_found_paused(edit self) -> Bool {
  _ = tasks.limit_waits(1s, () => @wait())
  @check(0) is :paused
}

test "descendants are paused parents first, and resumed in reverse" {
  var crew = started_crew()
  expect crew.pause_and_wait() is :paused and crew.resume_and_run()
  expect Exec.signals == [:stop, :cont] and Log.lines.is_empty()
  expect signals_to_descendants() == "stop 21, stop 22, stop 23, cont 23, cont 22, cont 21"
}

test "a descendant that can't be paused is logged, and the others are still paused" {
  var crew = started_crew()
  fail_to_pause_21(:denied)
  expect crew.pause_and_wait() is :paused and crew.resume_and_run()
  expect signals_to_descendants() == "stop 22, stop 23, cont 23, cont 22"
  expect Log.lines.size == 1 and has_logged(`can't reach one of its processes worker="job" pid=21`)
}

test "a worker whose first process can't be signaled isn't reported as paused" {
  var crew = started_crew()
  show_state(crew.first_pid(), "S")
  ProcessControl.signal_exact.answer_next(:failed(:denied))
  expect crew.pause_and_wait() is :partly_paused
}

test "a worker whose processes are paused is on record, even if its group can't be signaled" {
  var crew = started_crew()
  Exec.signal.answer_next(:failed(:other))
  expect crew.pause_and_wait() is :paused and crew.resume_and_run()
  expect not Process.live_pids.any(is_left_paused)
}

test "at shutdown, the descendants are woken before the group is" {
  var crew = started_crew()
  expect crew.pause_and_wait() is :paused
  expect crew.ask_to_exit(0) is :asked
  expect before Exec.signal(kind: sent) {
    sent is :stop or ProcessControl.signal_exact(pid: 21, what: :cont) called
  }
}

// Returns how many whole seconds pass before the worker has been killed.
fn Crew.seconds_until_killed(edit self, state: workers.RunState = :running) -> Int {
  began = Clock.monotonic()
  _ = @wait()
  expect @next_exit() == Exit { id: 0, status: :killed(9), state } and not @has_process(0)
  (Clock.monotonic() - began).seconds()
}

test "a new grace period applies to a running worker, and to one that has been asked to exit" {
  (grace, seconds_left) = each((60s, 59), (200ms, 0))
  var crew = started_crew(ignores_signals: true)
  is_asked_first = each(true, false)
  if not is_asked_first { crew.set_grace(grace) }
  expect crew.ask_to_exit(0) is :asked
  _ = tasks.sleep(500ms)
  if is_asked_first { crew.set_grace(grace) }
  expect crew.seconds_until_killed() == seconds_left
}

test "the longest grace period is honored, however long the machine has been up" {
  _ = tasks.sleep(each(1s, 10_000h))
  var crew = started_crew(ignores_signals: true)
  is_asked_first = each(true, false)
  if is_asked_first { expect crew.ask_to_exit(0) is :asked }
  crew.set_grace(576_460_752_303s)
  expect crew.ask_to_exit(0) is :asked
  _ = crew.wait()
  expect crew.next_exit()?.status == :exited(0)
}

const scattered_ids: List<Size> = [5000, 0, 1_000_000, 200, 1]

// Their workers end a second apart.
fn scattered_crew() -> Crew {
  var crew = Crew.new(1s)
  for at, id in scattered_ids {
    Exec.register("job{id}", Script { steps: [:sleep(1s * (at + 1))] })
    worker = WorkerConfig { name: "job", priority: 1, command: ["job{id}"] }
    expect crew.start(id, worker) is :started
  }

  crew
}

test "each exit is reported as it comes, however far apart the workers' ids are" {
  var crew = scattered_crew()
  for id in scattered_ids {
    expect not crew.have_all_exited() and crew.wait() is :woke
    expect crew.next_exit()?.id == id and crew.next_exit() is none
  }

  expect crew.have_all_exited()
}

test "one wait finds every exit so far, even if it's canceled from the start" {
  // With the fakes' usual delay, the last poll of even a single set finds nothing.
  sim.set_max_delay(0ms)
  var crew = scattered_crew()
  _ = tasks.sleep(1m)
  if each(true, false) {
    _ = tasks.race(() => crew.wait(), () => {})
  } else {
    _ = crew.wait()
  }

  for _ in scattered_ids { expect crew.next_exit() is not none }
}

test "a worker that's asked to exit again is woken, but gets no second SIGTERM and no more time" {
  var crew = started_crew(ignores_signals: true)
  expect crew.ask_to_exit(0) is :asked
  expect crew.pause_and_wait() is :paused
  _ = tasks.sleep(500ms)
  expect crew.ask_to_exit(0) is :asked
  expect crew.seconds_until_killed() == 0
  expect Exec.signals[..5] == [:term, :cont, :stop, :cont, :kill]
}

test "the processes that outlive a worker's first one in its grace period are still paused" {
  var crew = started_crew(ignores_signals: true)
  expect crew.ask_to_exit(0) is :asked
  remove_process(crew.first_pid())
  for pid in [21, 22] { add_process(pid, keeper) }
  expect crew.pause_and_wait() is :paused
    and signals_to_descendants() == "stop 21, stop 22, stop 23"
  show_state(23, "R")
  expect crew.check(0) is :running
}

test "a paused worker that's discarded is killed at once, and isn't woken" {
  var crew = started_crew()
  expect crew.pause_and_wait() is :paused
  crew.discard(0)
  expect Exec.signals == [:stop, :kill] and crew.seconds_until_killed(:paused) == 0
  expect not Exec.signals.has(:cont) and not signals_to_descendants().contains("cont")
}

test "a descendant that can't be resumed is logged, and the others are still resumed" {
  var crew = started_crew()
  expect crew.pause_and_wait() is :paused
  ProcessControl.signal_exact.answer_next(:failed(:denied))
  expect crew.resume_and_run() and Exec.signals == [:stop, :cont]
  expect signals_to_descendants() == "stop 21, stop 22, stop 23, cont 22, cont 21"
  expect Log.lines.size == 1 and has_logged(`can't reach one of its processes worker="job" pid=23`)
}

test "a resume that leaves a descendant paused fails, so that it's tried again" {
  var crew = started_crew()
  expect crew.pause_and_wait() is :paused
  ProcessControl.signal_exact.answer_next(:failed(:other))
  expect crew.resume(0) == :failed(CannotSignal { signal: :cont, cause: :other })
  expect crew.resume_and_run()
  expect signals_to_descendants().ends_with("cont 23, cont 22, cont 21")
}

// As a large process is shown for a while after its SIGKILL.
fn show_dying(pid: Int) { show_state(pid, "R", pending: sigkill_mask) }

test "a paused worker that's killed just before its turn isn't resumed" {
  var crew = started_crew()
  expect crew.pause_and_wait() is :paused
  show_dying(crew.first_pid())
  expect crew.resume(0) is :gone and not signals_to_descendants().contains("cont")
}

// Kills the worker from outside, and returns the state that its exit gives.
fn Crew.state_at_death(edit self) -> workers.RunState? {
  _ = @children.signal_group(0, :kill)
  _ = @wait()
  @next_exit()?.state
}

test "a worker that's dying or dead at its pause died running, and the rest of it is paused" {
  var crew = started_crew()
  if each(true, false) { show_dying(crew.first_pid()) } else { Process.is_alive.answer_next(false) }
  expect crew.pause_and_wait() is :ended and is_left_paused(23)
  expect crew.state_at_death() == :running
}

test "an exit has the state that the worker was last put in" {
  var crew = started_crew()
  state = each(workers.RunState.all)
  expect crew.pause_and_wait() is :paused
  if state is :running { expect crew.resume_and_run() }
  if state is :stopped { crew.kill(0) }
  expect crew.state_at_death() == state
}

// The fakes leave the descendants alive, as a keeper that has been killed does.
fn Crew.end_worker(edit self) {
  @kill(0)
  _ = @wait()
  expect @next_exit() is not none
}

test "paused descendants that outlive their worker are killed" {
  var crew = started_crew()
  expect crew.pause_and_wait() is :paused
  crew.end_worker()
  expect signals_to_descendants().ends_with("kill 23, kill 22, kill 21")
}

test "a descendant that exits just before its signal isn't logged" {
  var crew = started_crew()
  fail_to_pause_21(:missing)
  expect crew.pause_and_wait() is :paused
  expect signals_to_descendants() == "stop 22, stop 23" and Log.lines.is_empty()
}

test "a process that exits just before its signal may have left a child, which is paused too" {
  var crew = started_crew()
  with ProcessControl = Daemonizes {} { expect crew.pause_and_wait() is :paused }
  expect is_left_paused(25)
}

// 23 starts 24 just before its signal. Just before 24's, that starts 25 and exits.
type Daemonizes {}

Daemonizes is ProcessControl {
  forward signal, signal_group, wait_for_exit, set_resource_limit, nice, set_affinity, lock_memory
  forward umask

  fn signal_exact(
    self,
    pid: Int,
    start_time: Int,
    what: unix.SignalKind,
  ) -> ProcessControl.signal_exact {
    if pid == 23 { add_process(24, 23) }
    if pid != 24 { return ProcessControl.signal_exact(pid, start_time, what) }
    add_process(25, keeper)
    :failed(:missing)
  }
}

test "a worker whose processes can't be listed still has its group paused and resumed" {
  var crew = started_crew()
  if each(true, false) {
    Fs.denied.push("/proc")
  } else {
    Machine.process.answer_next(:failed(:too_many))
  }

  expect crew.pause_and_wait() is :partly_paused and crew.resume_and_run()
  expect Exec.signals == [:stop, :cont] and signals_to_descendants() == ""
  expect has_logged(`can't list its processes worker="job"`)
}

test "a worker isn't paused any more if any one of its processes runs" {
  var crew = started_crew()
  expect crew.pause_and_wait() is :paused
  show_state(keeper, "S")
  expect crew.is_found_paused()
  show_state(each(crew.first_pid(), 21, 23), "S")
  expect not crew.is_found_paused()
}

test "a process that was started while its worker was awake is paused too, and each is resumed once" {
  var crew = started_crew()
  expect crew.pause_and_wait() is :paused
  add_process(24, keeper)
  show_state(24, "R")
  expect not crew.is_found_paused()
  Process.sent_signals.clear()
  show_state(24, "T")
  expect crew.pause_and_wait() is :paused and crew.resume_and_run()
  expect signals_to_descendants()
    == "stop 24, stop 21, stop 22, stop 23, cont 24, cont 23, cont 22, cont 21"
}

test "a descendant that couldn't be paused is tried again, unless that was denied" {
  var crew = started_crew()
  cause = each<system.FsError>(:denied, :other)
  fail_to_pause_21(cause)
  expect crew.pause_and_wait() == if cause is :denied { :paused } else { :partly_paused }
  show_state(21, "R")
  expect crew.is_found_paused() == (cause is :denied)
}

test "a descendant that was out of reach is checked again once a pause has reached it" {
  var crew = started_crew()
  fail_to_pause_21(:denied)
  for _ in 0..2 { expect crew.pause_and_wait() is :paused }
  show_state(21, "R")
  expect not crew.is_found_paused()
}

test "a worker isn't taken to be paused while its processes can't all be listed" {
  var crew = started_crew()
  expect crew.pause_and_wait() is :paused
  show_state(23, "R")
  Machine.process.answer_next(:ok(Machine.processes[keeper]))
  Machine.process.answer_next(:failed(:too_many))
  expect not crew.is_found_paused()

  // The census that was cut short isn't trusted by the next check either.
  expect crew.check(0) is :running
}

type Pid = Int where 21 <= it <= 24

// How far a death has got by the time that anyone looks.
type Stage = dying | zombie | collected

data Death { pid: Pid, is_killed: Bool, stage: Stage }

// Returns false if the process had died already. Only the keeper is awake to collect one.
fn Death.happen(self, edit dead: Set<Int>) -> Bool {
  if dead.has(@pid) { return false }
  dead.add(@pid)
  if @stage is :dying and @is_killed {
    show_dying(@pid)
    return true
  }

  // One that has exited by itself and been collected can't be told from one that was killed.
  is_collected = @stage is :collected and @is_killed and Machine.processes[@pid].parent == keeper
  remove_process(@pid)
  for _, edit info in Machine.processes {
    if info.parent == @pid { info.parent = keeper }
  }

  if not is_collected {
    show_state(@pid, "Z")
    exit_status = if @is_killed { 9 } else { 0 }
    Fs.files["/proc/{@pid}/stat"] = ProcStat { letter: "Z", is_exiting: true, exit_status }.bytes()
  }

  true
}

type Deaths = List<Death> where it.size <= 3
type Occasion = reading | resume | shutdown

test "a worker dies unwoken just if one of its processes is killed while it's paused" (
  before_pause: Deaths,
  while_paused: Deaths,
  occasion: Occasion,
) {
  var crew = started_crew(), dead = Set<Int>(), is_killed = false
  add_process(24, keeper)
  for death in before_pause { _ = death.happen(edit dead) }
  _ = crew.pause_and_wait()
  for death in while_paused {
    _ = crew.is_found_paused()
    is_killed = death.happen(edit dead) and death.is_killed
    if is_killed { break }
  }

  match occasion {
    :reading => _ = crew.is_found_paused()
    :resume => expect crew.resume(0) == if is_killed { :gone } else { :resumed }
    :shutdown => expect crew.ask_to_exit(0) == if is_killed { :gone } else { :asked }
  }

  expect Exec.signals.has(:kill) == is_killed
  if not is_killed { return }
  expect Exec.signals[1..].all(signal => signal is :kill)
    and not Process.live_pids.any(is_left_paused)
  expect not Process.sent_signals.any(sent => sent.what is :cont and not dead.has(sent.pid))
  _ = crew.wait()
  expect crew.next_exit() == Exit { id: 0, status: :killed(9), state: :paused }
}

type Step = pause | resume | ends

// Each step has a call of `signal_exact` that fails, counting from 0, if it makes that many.
type Steps = List<(Step, CallNumber)> where it.size <= 8
type CallNumber = Int where 0 <= it <= 5

fn is_left_paused(pid: Int) -> Bool {
  Process.sent_signals.last_where(sent => sent.pid == pid)?.what == :stop
}

test "whichever signals fail, a worker that's resumed or has ended leaves nothing paused" (
  steps: Steps,
) {
  var crew = started_crew()
  for (step, failing_call) in steps {
    if step is :ends {
      crew.end_worker()
    } else {
      with ProcessControl = FailsOnce { calls_before: failing_call } {
        if step is :pause {
          _ = crew.pause_and_wait()
        } else if crew.resume(0) is :failed(_) {
          continue
        }
      }
    }

    if step is not :pause { expect not Process.live_pids.any(is_left_paused) }
    if step is :ends { return }
  }
}

type FailsOnce { calls_before: Int }

FailsOnce is ProcessControl {
  forward signal, signal_group, wait_for_exit, set_resource_limit, nice, set_affinity, lock_memory
  forward umask

  fn signal_exact(
    edit self,
    pid: Int,
    start_time: Int,
    what: unix.SignalKind,
  ) -> ProcessControl.signal_exact {
    @calls_before -= 1
    if @calls_before == -1 { return :failed(:other) }
    ProcessControl.signal_exact(pid, start_time, what)
  }
}

type LagMs = Int where 0 <= it <= 30
data Habits { quirk: Quirk, lag_ms: LagMs, is_in_group: Bool }

// Starts a worker whose first process and three descendants have these habits.
fn start_model(habits: [Habits; 4]) -> (Crew, Kernel) {
  sim.set_max_delay(0ms)
  crew = started_crew()
  var kernel = Kernel {}
  for at, pid in [crew.first_pid(), 21, 22, 23] {
    Habits { quirk, lag_ms, is_in_group } = habits[at]
    kernel.add(pid, ModelProcess { lag: 1ms * lag_ms, quirk, is_in_group })
  }

  (crew, kernel)
}

// Returns the kernel as it is when this task is canceled.
fn Kernel.run(self) -> Kernel {
  var kernel = copy self
  while tasks.sleep(1ms) is :woke { kernel.tick() }
  kernel
}

fn pause_in_model(habits: [Habits; 4]) -> (Workers.pause, Kernel) {
  var (crew, kernel) = start_model(habits)
  tasks.race(() => crew.pause_and_wait(), () => kernel.run())
}

test "a worker is reported as paused just when all its processes are" (habits: [Habits; 4]) {
  (answer, kernel) = pause_in_model(habits)
  can_be_paused = habits.all(each_one => each_one.quirk is not :deaf)
  expect answer == if can_be_paused { :paused } else { :partly_paused }
  expect kernel.processes.all((_, process) => process.is_paused or process.quirk is :deaf)
}

test "a SIGSTOP that's sent again gets time to be taken, even if that's longer than a step" {
  slow = Habits { quirk: :blocked, lag_ms: each(5, 30), is_in_group: false }
  (answer, kernel) = pause_in_model([slow; 4])
  expect answer is :paused and kernel.seen_to_stop == []
  expect kernel.processes.all((_, process) => process.is_paused)
}

test "no process that can be paused sees its child stop" (habits: [Habits; 4]) {
  (_, kernel) = pause_in_model(habits)
  expect kernel.seen_to_stop == []
}

test "once a worker has been resumed, all its processes run" (habits: [Habits; 4]) {
  var (crew, start) = start_model(habits)
  (_, kernel) = tasks.race(
    () => {
      _ = crew.pause_and_wait()
      expect crew.resume(0) is :resumed
      _ = tasks.sleep(100ms)
    },
    () => start.run(),
  )
  expect not kernel.processes.any((_, process) => process.is_paused)
}
