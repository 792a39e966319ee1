// The event loop with the real crew, on a made-up machine whose processes are slow to stop.
import exec { FakeExec, FakeStreams, Script, Scripts }
import sim
import sockets { FakeSignals }
import system { Disks, FakeDisk, FakeLog }
import tasks
import unix { FakeMachine, FakeProcess, Machine, Process, ProcessControl, ProcessInfo }
import server/mailbox
import ./config { Config, WorkerConfig }
import ./control { Requests }
import ./crew { Crew }
import ./helpers { ProcStat }
import ./scenes { has_logged, play, stall_for }
import ./thresholds { Threshold }
import ./workers { Workers }

with Fs, Disk, Disks, FileInfo, FileControl = FakeDisk.new(),
  Exec, Scripts = FakeExec.new(),
  Net = FakeStreams.new(),
  Process, ProcessControl = FakeProcess { own_pid: 10 },
  Machine = FakeMachine.new(),
  Signals = FakeSignals.new(),
  Requests = mailbox.new(),
  Log = FakeLog.new()

// A chain of processes, each the child of the one before, and each of which takes this long to
// stop.
data Job { priority: Priority, depth: Depth, lag_ms: LagMs }

type Priority = Int where 1 <= it <= 3
type Depth = Int where 1 <= it <= 4
type LagMs = Int where 100 <= it <= 350
type Jobs = List<Job> where 1 <= it.size <= 12

data SlowProcess { job: Size, stop_due: MonotonicTime? = none, is_stopped: Bool = false }

fn SlowProcess.show(self, pid: Int) {
  letter = if @is_stopped { "T" } else { "R" }
  pending = if @stop_due is none { "0" } else { "40000" }
  Fs.files["/proc/{pid}/status"] = concat(["Name:\twork\nState:\t{letter}\nShdPnd:\t{pending}\n"])
  Fs.files["/proc/{pid}/stat"] = ProcStat { letter }.bytes()
}

type Kernel { jobs: List<Job>, processes: Map<Int, SlowProcess> = Map(), signals_seen: Size = 0 }

fn add_process(pid: Int, parent: Int) {
  Machine.processes[pid] = ProcessInfo { name: "work", parent, memory: none, start_time: 1 }
  Process.live_pids.push(pid)
  SlowProcess { job: 0 }.show(pid)
}

// FakeExec numbers its children from this.
const first_fake_pid = 4_000_000

// Gives each worker that has been started its keeper and its descendants.
fn Kernel.new(jobs: [Job]) -> Kernel {
  var kernel = Kernel { jobs }
  for at, command in Exec.calls {
    job = Size(command[1].to_int() else panic("its argument is its number"))
    keeper = 100 + job * 10
    add_process(keeper, Process.pid())
    var parent = keeper
    for generation in 1..=jobs[job].depth {
      pid = if generation == 1 { first_fake_pid + at } else { keeper + generation }
      add_process(pid, parent)
      kernel.processes[pid] = SlowProcess { job }
      parent = pid
    }
  }

  kernel
}

fn Kernel.is_stopped_below(self, priority: Int) -> Bool {
  @processes.all((_, process) => process.is_stopped or @jobs[process.job].priority >= priority)
}

fn Kernel.deliver(edit self, pid: Int, signal: unix.SignalKind) {
  job = @processes[pid].job
  if signal is :cont {
    @processes[pid] = SlowProcess { job }
  } else if @processes[pid] == (SlowProcess { job }) {
    @processes[pid].stop_due = Clock.monotonic() + 1ms * @jobs[job].lag_ms
  }

  @processes[pid].show(pid)
}

fn Kernel.run_for(edit self, time: Duration, checks_order: Bool = true) {
  for _ in 0..time / 10ms {
    _ = tasks.sleep(10ms)
    for sent in copy Process.sent_signals[@signals_seen..] {
      if checks_order {
        expect @is_stopped_below(@jobs[@processes[sent.pid].job].priority)
      }

      @deliver(sent.pid, sent.what)
    }

    @signals_seen = Process.sent_signals.size
    for pid, edit process in @processes {
      if process.stop_due is some(due) and due <= Clock.monotonic() {
        process = SlowProcess { job: process.job, is_stopped: true }
        process.show(pid)
      }
    }
  }
}

// Plays `scene` from the first high reading on.
fn stall_farm(jobs: [Job], scene: concurrent fn(edit Kernel)) {
  sim.set_max_delay(0ms)
  Exec.register("work", Script { steps: [:sleep(1h)] })
  config = Config {
    workers: List.filled_by(jobs.size, at => {
      WorkerConfig { name: "{at}", priority: jobs[at].priority, command: ["work", "{at}"] }
    }),
    thresholds: [Threshold { average: :some_avg10, high: 10, low: 5, up_to_priority: 3 }],
    stop_after_seconds: 600,
    restore_after_seconds: 2,
  }

  with Workers = Crew.new(1s) {
    _ = play(config, () => {
      var kernel = Kernel.new(jobs)
      stall_for(500ms, 50)
      scene(edit kernel)
    })
  }
}

// Checks that a signal is soon acted on.
fn Kernel.shut_down(edit self) {
  begun = @jobs_sent_a_stop()
  Signals.after(0s, :term)

  // The fake doesn't wake a loop that's idle, which then sees the signal at its next reading.
  @run_for(1100ms, checks_order: false)
  expect has_logged("shutting down") and @jobs_sent_a_stop() == begun
}

// The numbers of the workers that have been logged with this message.
fn logged(message: Str) -> List<Int> {
  Log.lines.filter_map(line => (try line.cut_text(": {message} worker=\"").1).cut('"').0.to_int())
}

fn in_order(jobs: [Job]) -> List<Int> {
  List.filled_by(jobs.size, at => Int(at)).sorted_by(at => jobs[at].priority)
}

// Time enough for the slowest of these, however many there are.
fn time_for(jobs: [Job]) -> Duration {
  1ms * (jobs.map(job => job.depth * (2 * job.lag_ms + 50)).max() else 0)
}

test "each priority takes only as long to pause as its slowest worker" (jobs: Jobs) {
  stall_farm(jobs, kernel => {
    for priority in 1..=3 {
      kernel.run_for(time_for(jobs.filter(job => job.priority == priority)))
    }

    expect kernel.is_stopped_below(4) and logged("paused") == in_order(jobs)
    kernel.shut_down()
  })
}

test "workers that have all been woken take only as long to pause again as the slowest" (
  jobs: Jobs,
) {
  stall_farm(jobs, kernel => {
    while logged("paused").size < jobs.size { kernel.run_for(100ms) }
    for pid in kernel.processes.keys() { kernel.deliver(pid, :cont) }
    kernel.run_for(1s + time_for(jobs), checks_order: false)
    expect kernel.is_stopped_below(4) and logged("paused again") == in_order(jobs)
    kernel.shut_down()
  })
}

type SignalMs = Int where 10 <= it <= 4000

test "whenever a signal comes, no more are paused, and those that were are logged and woken" (
  jobs: Jobs,
  signal_ms: SignalMs,
) {
  stall_farm(jobs, kernel => {
    kernel.run_for(1ms * signal_ms)
    kernel.shut_down()
    begun = kernel.jobs_sent_a_stop()
    expect begun == in_order(jobs)[..begun.size]
    expect logged("paused") == begun and logged("woken") == begun.reversed()
    expect kernel.processes.all((_, process) => process == SlowProcess { job: process.job })
  })
}

fn Kernel.jobs_sent_a_stop(self) -> List<Int> {
  stops = Process.sent_signals.filter(sent => sent.what is :stop)
  Set.of(stops.map(sent => Int(@processes[sent.pid].job))).keys()
}
