// The event loop with the real crew, on a made-up machine whose processes are slow to stop.
import exec { FakeExec, FakeStreams, Script, Scripts }
import sim
import sockets { FakeSignals }
import system { Disks, FakeDisk, FakeLog }
import tasks
import unix { FakeMachine, FakeProcess, Machine, Process, ProcessControl }
import server/mailbox
import ./config { Config, WorkerConfig }
import ./control { Requests }
import ./crew { Crew }
import ./fake_kernel { Kernel, ModelProcess }
import ./fake_proc { add_process, show_state }
import ./scenes { has_logged, play, stall_for }
import ./thresholds { Threshold }
import ./workers { Workers }

with Fs, Disk, Disks, FileInfo, FileControl = FakeDisk.new(),
  Exec, Scripts = FakeExec.new(),
  Net = FakeStreams.new(),
  Process, ProcessControl = FakeProcess { own_pid: 10 },
  Machine = FakeMachine.new(),
  Signals = FakeSignals.new(),
  Requests = mailbox.new(),
  Log = FakeLog.new()

// A chain of processes, each the child of the one before, and each of which takes this long to
// stop.
data Job { priority: Priority, depth: Depth, lag_ms: LagMs }

type Priority = Int where 1 <= it <= 3
type Depth = Int where 1 <= it <= 4
type LagMs = Int where 100 <= it <= 350
type Jobs = List<Job> where 1 <= it.size <= 12

type Farm { jobs: List<Job>, kernel: Kernel = Kernel {}, job_of: Map<Int, Size> = Map() }

// FakeExec numbers its children from this.
const first_fake_pid = 4_000_000

// Gives each worker that has been started its keeper and its descendants.
fn Farm.new(jobs: [Job]) -> Farm {
  var farm = Farm { jobs }
  for at, command in Exec.calls {
    job = Size(command[1].to_int() else panic("its argument is its number"))
    keeper = 100 + job * 10
    add_process(keeper, Process.pid())
    show_state(keeper, "R")
    var parent = keeper
    for generation in 1..=jobs[job].depth {
      pid = if generation == 1 { first_fake_pid + at } else { keeper + generation }
      add_process(pid, parent)
      farm.kernel.add(pid, ModelProcess { lag: 1ms * jobs[job].lag_ms })
      farm.job_of[pid] = job
      parent = pid
    }
  }

  farm
}

fn Farm.priority_of(self, pid: Int) -> Int { @jobs[@job_of[pid]].priority }

fn Farm.is_paused_below(self, priority: Int) -> Bool {
  @kernel.processes.all((pid, process) => process.is_paused or @priority_of(pid) >= priority)
}

fn Farm.run_for(edit self, time: Duration, checks_order: Bool = true) {
  for _ in 0..time / 10ms {
    _ = tasks.sleep(10ms)
    while @kernel.deliver_next() is some(pid) {
      if checks_order { expect @is_paused_below(@priority_of(pid)) }
    }

    @kernel.tick()
  }
}

// Plays `scene` from the first high reading on.
fn stall_farm(jobs: [Job], scene: concurrent fn(edit Farm)) {
  sim.set_max_delay(0ms)
  Exec.register("work", Script { steps: [:sleep(1h)] })
  config = Config {
    workers: List.filled_by(jobs.size, at => {
      WorkerConfig { name: "{at}", priority: jobs[at].priority, command: ["work", "{at}"] }
    }),
    thresholds: [Threshold { average: :some_avg10, high: 10, low: 5, up_to_priority: 3 }],
    stop_after_seconds: 600,
    restore_after_seconds: 2,
  }

  with Workers = Crew.new(1s) {
    _ = play(config, () => {
      var farm = Farm.new(jobs)
      stall_for(500ms, 50)
      scene(edit farm)
    })
  }
}

// Checks that a signal is soon acted on.
fn Farm.shut_down(edit self) {
  begun = @jobs_sent_a_stop()
  Signals.after(0s, :term)

  // The fake doesn't wake a loop that's idle, which then sees the signal at its next reading.
  @run_for(1100ms, checks_order: false)
  expect has_logged("shutting down") and @jobs_sent_a_stop() == begun
}

// The numbers of the workers that have been logged with this message.
fn logged(message: Str) -> List<Int> {
  Log.lines.filter_map(line => (try line.cut_text(": {message} worker=\"").1).cut('"').0.to_int())
}

fn in_order(jobs: [Job]) -> List<Int> {
  List.filled_by(jobs.size, at => Int(at)).sorted_by(at => jobs[at].priority)
}

// Time enough for the slowest of these, however many there are.
fn time_for(jobs: [Job]) -> Duration {
  1ms * (jobs.map(job => job.depth * (2 * job.lag_ms + 50)).max() else 0)
}

test "each priority takes only as long to pause as its slowest worker" (jobs: Jobs) {
  stall_farm(jobs, farm => {
    for priority in 1..=3 {
      farm.run_for(time_for(jobs.filter(job => job.priority == priority)))
    }

    expect farm.is_paused_below(4) and logged("paused") == in_order(jobs)
    farm.shut_down()
  })
}

test "workers that have all been woken take only as long to pause again as the slowest" (
  jobs: Jobs,
) {
  stall_farm(jobs, farm => {
    while logged("paused").size < jobs.size { farm.run_for(100ms) }
    for pid in farm.kernel.processes.keys() { farm.kernel.deliver(pid, :cont) }
    farm.run_for(1s + time_for(jobs), checks_order: false)
    expect farm.is_paused_below(4) and logged("paused again") == in_order(jobs)
    farm.shut_down()
  })
}

type SignalMs = Int where 10 <= it <= 4000

test "whenever a signal comes, no more are paused, and those that were are logged and woken" (
  jobs: Jobs,
  signal_ms: SignalMs,
) {
  stall_farm(jobs, farm => {
    farm.run_for(1ms * signal_ms)
    farm.shut_down()
    begun = farm.jobs_sent_a_stop()
    expect begun == in_order(jobs)[..begun.size]
    expect logged("paused") == begun and logged("woken") == begun.reversed()
    expect farm.kernel.processes.all(
      (_, process) => not process.is_paused and process.stop_due is none
    )
  })
}

fn Farm.jobs_sent_a_stop(self) -> List<Int> {
  stops = Process.sent_signals.filter(sent => sent.what is :stop)
  Set.of(stops.map(sent => Int(@job_of[sent.pid]))).keys()
}
