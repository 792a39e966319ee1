// Checks generated reloads, failures and pressure against a plain statement of the rules.
import fake_net { FakeNet, Network }
import sockets { FakeSignals }
import system { Disks, FakeDisk, FakeLog }
import unix { FakeProcess, Process, ProcessControl }
import server/mailbox
import ./config { Config, WorkerConfig }
import ./control { Requests }
import ./fake_workers { Deed, FakeWorkers }
import ./scenes { stall_for }
import ./served_farm { a, b, c, farm, job, reload, retrying, serve, status, usual }
import ./workers { Workers }

with Fs, Disk, Disks, FileInfo, FileControl = FakeDisk.new(),
  Network = fake_net.new_fake_network(fake_net.no_faults),
  Net = FakeNet {},
  Process, ProcessControl = FakeProcess {},
  Signals = FakeSignals.new(),
  Requests = mailbox.new(),
  Log = FakeLog.new(),
  Workers = FakeWorkers {}

type Name = a | b | c | d | e
type Priority = Int where 1 <= it <= 3
type Seconds = Int where 1 <= it <= 6
type Retries = Int where 0 <= it <= 3
type Ending = finishes | fails_itself | killed

// A reload keeps the lines that it doesn't name, and drops one that it gives no priority.
type Step =
  | edits(List<(Name, Priority?)>, changes_thresholds: Bool)
  | stalls(is_high: Bool, Seconds)
  | ends(Name, Ending)
  | sets_retries(Retries, after: Seconds)

type Steps = List<Step> where it.size <= 16

// What a test knows from the outside.
type Observer {
  config: Config,
  // Each name's priority in the latest config that had it.
  priorities: Map<Text, Int>,
  // When the pressure was last high, or the thresholds last changed.
  unsettled_at: MonotonicTime,
  // Every worker has this many.
  retries: Retries,
  retries_used: Map<Text, Int> = Map(),
  waits: Map<Text, Wait> = Map(),
}

data Wait { since: MonotonicTime, is_shed: Bool }

fn Observer.is_shed(self, line: control.WorkerStatus) -> Bool {
  line.state is :paused | :stopped | :held or @waits.get(line.worker)?.is_shed == true
}

// The priorities of those that a reload to these workers leaves shed, even if they were removed
// earlier.
fn Observer.left_shed(self, workers: [WorkerConfig]) -> List<Int> {
  listed = status().filter(line => @is_shed(line) and lists(workers, line.worker))
  removed =
    Workers.live_jobs().filter(job => job.is_paused and not lists(@config.workers, job.config.name))
  listed.map(line => line.priority) + removed.map(job => @priorities[job.config.name])
}

fn lists(workers: [WorkerConfig], name: Str) -> Bool { workers.any(worker => worker.name == name) }

// Tries a reload, and checks whether it's refused, what's done to the workers, and their states.
fn Observer.reload(edit self, next: Config) {
  before = status()
  shed = @left_shed(next.workers)
  should_refuse = next.workers.any(worker => {
    line = before.first_where(line => line.worker == worker.name)
      else return Workers.id_of(worker.name) is not none
    line.priority != worker.priority
      and (@is_shed(line)
        or (line.state is :running | :waiting and shed.any(other => other >= worker.priority)))
  })

  told = Workers.story.size
  expect reload(next) == not should_refuse
  done = Workers.story[told..].map(deed => "{deed.verb} {deed.name}")
  if should_refuse {
    expect done == [] and status() == before
    return
  }

  var expected = List<Text>()
  for line in before.filter(line => not lists(next.workers, line.worker)) {
    if line.state is :running { expected.push("term {line.worker}") }
    if line.state is :paused { expected.push("kill {line.worker}") }
    @retries_used.swap_remove(line.worker)
    @waits.swap_remove(line.worker)
  }

  is_held = Set.of(
    next.workers
      .filter(worker => shed.any(other => other >= worker.priority))
      .map(worker => worker.name)
  )
  for worker in reverse next.workers.sorted_by(worker => worker.priority) {
    if not lists(@config.workers, worker.name) and not is_held.has(worker.name) {
      expected.push("start {worker.name}")
    }
  }

  expect done == expected
  expect status() == next.workers.map(worker => {
    state = before.first_where(line => line.worker == worker.name)?.state
      else if is_held.has(worker.name) { :held } else { :running }
    control.WorkerStatus { worker: worker.name, priority: worker.priority, state }
  })

  if next.thresholds != @config.thresholds { @unsettled_at = Clock.monotonic() }
  for worker in next.workers { @priorities[worker.name] = worker.priority }
  @config = next
}

// Ends a worker's process, if it has one, and checks what becomes of it.
fn Observer.end(edit self, name: Str, ending: Ending) {
  id = Workers.id_of(name) else return
  is_paused = Workers.jobs[id].is_paused
  Workers.end(id, match ending {
    :finishes => :exited(0)
    :fails_itself => :exited(1)
    :killed => :killed(9)
  })

  state = status().first_where(line => line.worker == name)?.state else return
  if ending is :finishes {
    expect state is :finished
  } else if ending is :killed and is_paused {
    expect state is :stopped
  } else if (@retries_used.get(name) else 0) < @retries {
    expect state is :waiting
    @retries_used.increment(name)
    @waits[name] = Wait { since: Clock.monotonic(), is_shed: is_paused }
  } else {
    expect state is :failed
  }
}

// Returns the waiting workers that the reading half a second ago should have retried.
fn Observer.end_waits(edit self, is_high: Bool, log: [Text]) -> List<Text> {
  read_at = Clock.monotonic() - 500ms
  var due = List<Text>()
  for name in @waits.keys() {
    edit wait = @waits[name]
    if is_high and @priorities[name] <= 2 { wait.is_shed = true }
    if log.any(line => line.contains("released worker=\"{name}\"")) {
      expect wait.is_shed and read_at - @unsettled_at >= 3s
      wait.is_shed = false
    }

    if not wait.is_shed and read_at - wait.since >= 1s * @config.retry_after_seconds {
      due.push(name)
    }
  }

  for name in due { @waits.swap_remove(name) }
  due
}

// Lets one reading pass, and checks the order, the hold time, the retries, and that no worker
// starts that's removed or has ended.
fn Observer.watch_a_reading(edit self, is_high: Bool) {
  before = status()
  told = Workers.story.size
  logged = Log.lines.size
  stall_for(1s, if is_high { 50 } else { 0 })
  if is_high { @unsettled_at = Clock.monotonic() }
  due = @end_waits(is_high, Log.lines[logged..])
  for Deed { verb, name, time, .. } in Workers.story[told..] {
    if verb == "start" and due.has(name) { continue }
    if verb is "resume" | "start" { expect time - @unsettled_at >= 3s }
    if verb == "start" {
      expect before.any(line => line.worker == name and line.state is :stopped | :held)
    }
  }

  expect due.all(name => Workers.id_of(name) is not none)
  expect status().all(line => (line.state is :waiting) == @waits.has(line.worker))

  running =
    Workers.live_jobs().filter(job => not job.is_paused).map(job => @priorities[job.config.name])
  shed = @left_shed(@config.workers)
  expect running.all(priority => shed.all(other => other <= priority))
  if is_high { expect running.all(priority => priority == 3) }
}

fn edited(config: Config, edits: [(Name, Priority?)], changes_thresholds: Bool) -> Config {
  var workers = config.workers
  for (name, priority) in edits {
    workers.retain(worker => worker.name != name.name)
    if priority is some(number) { workers.push(job(name.name, number)) }
  }

  var thresholds = config.thresholds
  if changes_thresholds {
    thresholds = if thresholds.size == 1 { [usual, usual] } else { [usual] }
  }

  Config { ..config, workers, thresholds }
}

fn with_retries(config: Config, retries: Retries) -> Config {
  Config { ..config, workers: config.workers.map(worker => retrying(worker, retries)) }
}

fn check_steps(retries: Retries, steps: [Step]) {
  first = with_retries(Config { ..farm([a, b, c]), stop_after_seconds: 3 }, retries)
  _ = serve(first, () => {
    var observer = Observer {
      config: first,
      priorities: Map.of(first.workers, worker => (worker.name, worker.priority)),
      unsettled_at: Clock.monotonic(),
      retries,
    }

    for step in steps {
      match step {
        :edits(edits, changes_thresholds) => observer.reload(
          with_retries(edited(observer.config, edits, changes_thresholds), observer.retries)
        )
        :stalls(is_high, seconds) => for _ in 0..seconds { observer.watch_a_reading(is_high) }
        :ends(name, ending) => observer.end(name.name, ending)
        :sets_retries(count, after) => {
          observer.retries = count
          observer.reload(Config {
            ..with_retries(observer.config, count),
            retry_after_seconds: after,
          })
        }
      }
    }

    for _ in 0..10 { observer.watch_a_reading(false) }
    expect observer.left_shed(observer.config.workers) == [] and observer.waits.is_empty()
  })
}

test "whatever is reloaded, and whenever, the rules hold" (steps: Steps) { check_steps(0, steps) }

test "the rules also hold when workers are waiting from the start" (steps: Steps) {
  check_steps(2, [Step.ends(:a, :killed), Step.ends(:b, :fails_itself)] + steps)
}
