// Reloads and retries, through the event loop and its socket, with fake workers and simulated time.
import fake_net { FakeNet, Network }
import json
import net
import sim
import sockets { FakeSignals }
import system { Disks, FakeDisk, FakeLog }
import tasks
import unix { FakeProcess, Process, ProcessControl }
import server/mailbox
import ./config { Config, WorkerConfig }
import ./control { Requests }
import ./fake_workers { Deed, FakeWorkers }
import ./scenes { has_logged, play, stall_for }
import ./shedder { Outcome }
import ./thresholds { Threshold }
import ./workers { CannotSignal, CannotStart, Exit, Workers }

fn job(name: Str, priority: Int) -> WorkerConfig {
  WorkerConfig { name, priority, command: ["work"] }
}

const a = job("a", 1)
const b = job("b", 2)
const c = job("c", 3)
const usual = Threshold { average: :some_avg10, high: 10, low: 5, up_to_priority: 2 }

fn farm(workers: [WorkerConfig]) -> Config {
  Config {
    workers,
    thresholds: [usual],
    stop_after_seconds: 60,
    restore_after_seconds: 3,
    step_seconds: 1,
    shutdown_grace_seconds: 5,
    retry_after_seconds: 3,
  }
}

with Fs, Disk, Disks, FileInfo, FileControl = FakeDisk.new(),
  Network = fake_net.new_fake_network(fake_net.no_faults),
  Net = FakeNet {},
  Process, ProcessControl = FakeProcess {},
  Signals = FakeSignals.new(),
  Requests = mailbox.new(),
  Log = FakeLog.new(),
  Workers = FakeWorkers {}

// Plays `scene` beside a loop that has a socket, and is never late.
fn serve(config: Config, scene: concurrent fn()) -> Outcome {
  sim.set_max_delay(0ms)
  play(config, scene, socket: "socket")
}

fn ask(request: control.Request) -> control.Answer {
  control.ask("socket", request) catch e { panic("there was no answer: {e}") }
}

// Returns true if it's accepted.
fn reload(config: Config) -> Bool {
  Fs.files["farm.json"] = json.encode(config).into_bytes()
  ask(:reload) is :reloaded
}

fn status() -> List<control.WorkerStatus> {
  :status(workers) = ask(:status) else panic("that's no status")
  workers
}

fn states() -> Text {
  status().map(line => "{line.worker} {line.state}").join(", ")
}

// What has been done to the workers since then, each with the whole seconds until it was.
fn story_since(time: MonotonicTime) -> Text {
  Workers.story
    .filter(deed => deed.time >= time)
    .map(deed => "{(deed.time - time).seconds()} {deed.verb} {deed.name}")
    .join(", ")
}

test "held workers are started in their turns, after the hold time and a step apart" {
  _ = serve(farm([a, b, c]), () => {
    stall_for(1s, 50)
    began = Clock.monotonic()
    expect reload(farm([a, b, c, job("d", 1), job("e", 2), job("f", 3)]))
    expect states() == "a paused, b paused, c running, d held, e held, f running"
    stall_for(10s, 0)
    expect story_since(began) == "0 start f, 3 resume b, 4 start e, 5 resume a, 6 start d"
    expect Log.lines.any(line => line.contains(`started worker="d" priority=1 some_avg10=0.00`))
  })
}

test "the wait for a restore goes on through a reload, unless the thresholds change" {
  slow = Config { ..farm([a, b, c]), restore_after_seconds: 6 }
  (next, story) = each(
    (Config { ..slow, workers: [a, b, c, job("d", 3)] }, "4 start d, 6 resume b, 7 resume a"),
    (Config { ..slow, thresholds: [Threshold { ..usual, high: 11 }] }, "10 resume b, 11 resume a"),
  )
  _ = serve(slow, () => {
    stall_for(1s, 50)
    began = Clock.monotonic()
    stall_for(4s, 0)
    expect reload(next)
    stall_for(10s, 0)
    expect story_since(began) == story
  })
}

test "new times apply at once, and a new command from the next start" {
  _ = serve(farm([a, b, c]), () => {
    stall_for(5s, 50)
    began = Clock.monotonic()
    new_a = WorkerConfig { ..a, command: ["new"] }
    expect reload(Config { ..farm([new_a, c]), stop_after_seconds: 3, shutdown_grace_seconds: 9 })
    stall_for(2s, 50)
    expect states() == "a stopped, c running" and Workers.grace == 9s
    stall_for(5s, 0)
    expect story_since(began) == "0 kill b, 0 kill a, 5 start a"
    expect Workers.live_jobs().any(job => job.config == new_a)
  })
}

test "a removed worker is paused, stopped and resumed like any other, but never restarted" {
  (high_for, story) = each((1s, "0 pause a, 4 resume a"), (62s, "0 pause a, 60 kill a"))
  outcome = serve(farm([a]), () => {
    expect reload(farm([]))
    _ = tasks.sleep(1s)
    began = Clock.monotonic()
    stall_for(high_for, 50)
    stall_for(10s, 0)
    expect story_since(began) == story and states() == ""
  })

  expect outcome is :no_worker_failed
  expect Log.lines.count(line => line.contains(`exited worker="a"`)) == 1
}

test "a new worker is judged by the shed workers that the reload leaves" {
  _ = serve(farm([a, b, c]), () => {
    stall_for(1s, 50)
    began = Clock.monotonic()
    expect reload(farm([a, job("c", 2), job("d", 2), job("e", 1)]))
    expect story_since(began) == "0 kill b, 0 start d"
    expect states() == "a paused, c running, d running, e held"
  })
}

test "a new worker whose program can't be run has failed, and the others go on" {
  is_held = each(false, true)
  outcome = serve(farm([b]), () => {
    stall_for(1s, if is_held { 50 } else { 0 })
    expect reload(farm([a, b, WorkerConfig { ..job("d", 2), command: ["missing"] }]))
    stall_for(10s, 0)
    expect states() == "a running, b running, d failed"
  })

  expect outcome is :worker_failed
}

test "a reload needs open files for its workers, and for the removed ones that haven't gone" {
  Process.limits[:files] = (41, 41)
  _ = serve(farm([a, b]), () => {
    expect not reload(farm([a, b, c, job("d", 1)])) and not reload(farm([c, job("d", 1)]))
    expect reload(farm([c])) and not reload(farm([c, job("d", 1)]))
    Workers.end_named("a", :killed(15))
    expect reload(farm([c, job("d", 1)]))
  })
}

test "reloads that come at the same time start a new worker once" {
  _ = serve(farm([a]), () => {
    began = Clock.monotonic()
    Fs.files["farm.json"] = json.encode(farm([a, b])).into_bytes()
    tasks.each_index(20, _ => { expect ask(:reload) is :reloaded and status().size == 2 })
    expect story_since(began) == "0 start b"
  })
}

test "a client that sends nothing doesn't delay the shedding" {
  _ = serve(farm([a, b, c]), () => {
    _client = net.connect_at("socket") catch e { panic("can't connect: {e}") }
    began = Clock.monotonic()
    stall_for(1s, 50)
    expect story_since(began) == "0 pause a, 0 pause b"
    expect states() == "a paused, b paused, c running"
  })
}

fn retrying(worker: WorkerConfig, retries: Size = 1) -> WorkerConfig {
  WorkerConfig { ..worker, retries }
}

fn retrying_after(seconds: Size, workers: [WorkerConfig]) -> Config {
  Config { ..farm(workers), retry_after_seconds: seconds }
}

// The messages of this worker's records.
fn records_of(name: Str) -> Text {
  Log.lines
    .filter_map(line => {
      (start, rest) = line.cut_text(" worker=\"{name}\"")
      _ = try rest
      copy try start.cut_text(": ").1
    })
    .join(", ")
}

test "a killed worker is retried until its retries are used up, and no reload revives it" {
  outcome = serve(farm([a, b, retrying(c)]), () => {
    began = Clock.monotonic()
    Workers.end_named("c", :killed(9))
    stall_for(3s, 0)
    expect states() == "a running, b running, c waiting"
    expect has_logged(`will retry worker="c" priority=3 signal=9 retry=1`)
    stall_for(1s, 0)
    expect states() == "a running, b running, c running"
    Workers.end_named("c", :killed(9))
    expect reload(farm([a, b, retrying(c, 5)]))
    stall_for(10s, 0)
    expect states() == "a running, b running, c failed" and story_since(began) == "3 start c"
  })

  expect outcome is :worker_failed and records_of("c") == "started, will retry, retried, failed"
}

test "a reload's wait applies at once, and the retry has the new command, unless it's removed" {
  new_a = WorkerConfig { ..retrying(a), command: ["new"] }
  (workers, story, records) = each<(List<WorkerConfig>, Str, Str)>(
    ([new_a, b, c], "2 start a", "started, will retry, retried, exited"),
    ([b, c], "", "started, will retry, removed"),
  )
  outcome = serve(retrying_after(60, [retrying(a), b, c]), () => {
    began = Clock.monotonic()
    Workers.end_named("a", :exited(1))
    stall_for(2s, 0)
    expect reload(retrying_after(1, workers))
    stall_for(2m, 0)
    expect story_since(began) == story
    expect Workers.live_jobs().any(job => job.config == new_a) == workers.has(new_a)
  })

  expect outcome is :no_worker_failed and records_of("a") == records
}

test "a worker that's waiting at shutdown is never started, and hasn't failed" {
  outcome = serve(retrying_after(60, [retrying(a), b, c]), () => {
    Workers.end_named("a", :exited(1))
    stall_for(2s, 0)
  })

  expect outcome is :no_worker_failed and records_of("a") == "started, will retry"
}

test "a stop and a death while paused use up no retry" {
  is_killed = each(false, true)
  _ = serve(Config { ..farm([retrying(a), b, c]), stop_after_seconds: 2 }, () => {
    stall_for(1s, 50)
    if is_killed { Workers.end_named("a", :killed(9)) }
    stall_for(4s, 50)
    expect states() == "a stopped, b stopped, c running"
    stall_for(5s, 0)
    Workers.end_named("a", :killed(9))
    expect states() == "a waiting, b running, c running"
    expect has_logged(`will retry worker="a" priority=1 signal=9 retry=1`)
  })
}

test "a worker whose program can't be run has failed, whatever it has left" {
  missing = WorkerConfig { ..retrying(a, 3), command: ["missing"] }
  outcome = serve(farm([retrying(a, 3), b, c]), () => {
    Workers.end_named("a", :exited(1))
    expect reload(farm([missing, b, c, WorkerConfig { ..missing, name: "d" }]))
    stall_for(20s, 0)
    expect states() == "a failed, b running, c running, d failed"
  })

  expect records_of("a") == "started, will retry, failed" and records_of("d") == "failed"
  expect outcome is :worker_failed
}

test "a waiting worker is held while a more important one is shed, and is retried in its turn" {
  _ = serve(Config { ..farm([retrying(a), b, c]), stop_after_seconds: 2, step_seconds: 2 }, () => {
    began = Clock.monotonic()
    Workers.end_named("a", :exited(1))
    stall_for(10s, 50)
    expect states() == "a waiting, b stopped, c running"
    stall_for(10s, 0)
    expect story_since(began) == "0 pause b, 2 kill b, 13 start b, 15 start a"
    expect records_of("a") == "started, will retry, held, released, retried"
    expect has_logged(`held worker="a" priority=1 threshold=`)
  })
}

test "a turn among the restores doesn't shorten the wait, and the wait holds up no other restore" {
  // It may also fail just as it's paused.
  (before, story) = each(
    (0s, "0 pause a, 5 resume a, 20 start b"),
    (1s, "0 pause a, 0 pause b, 5 resume a, 21 start b"),
  )
  _ = serve(retrying_after(20, [a, retrying(b), c]), () => {
    began = Clock.monotonic()
    stall_for(before, 50)
    Workers.end_named("b", :exited(1))
    stall_for(1s - before, 50)
    stall_for(30s, 0)
    expect story_since(began) == story
  })
}

test "a worker that isn't shed is retried on time, whatever the reading" {
  _ = serve(farm([a, retrying(b), retrying(c)]), () => {
    expect reload(Config {
      ..farm([a, retrying(b), retrying(c)]),
      thresholds: [Threshold { ..usual, up_to_priority: 1 }],
    })

    began = Clock.monotonic()
    for name in ["b", "c"] { Workers.end_named(name, :exited(1)) }
    stall_for(1s, 50)
    stall_for(5s, each(7, 50, 101))  // The last is out of range, so it's rejected.
    expect story_since(began) == "0 pause a, 3 start c, 3 start b"
  })
}

test "a worker isn't retried while its shedding is postponed" {
  _ = serve(retrying_after(1, [a, retrying(b), c]), () => {
    began = Clock.monotonic()
    Workers.end_named("b", :exited(1))
    for _ in 0..5 {
      Workers.pause.answer_next(:failed(CannotSignal { signal: :stop, cause: :denied }))
    }

    stall_for(10s, 50)
    expect story_since(began) == "5 pause a" and records_of("b") == "started, will retry, held"
  })
}

test "a retry that the machine is too short for is postponed, and holds up no other" {
  _ = serve(farm([retrying(a), retrying(b), c]), () => {
    began = Clock.monotonic()
    for name in ["a", "b"] { Workers.end_named(name, :exited(1)) }
    Workers.start.answer_next(:failed(CannotStart { name: "b", reason: "no", is_permanent: false }))
    stall_for(5s, 0)
    expect story_since(began) == "3 start a, 4 start b"
    expect records_of("b") == "started, will retry, postponed, retried"
  })
}

test "many retries that are due at once don't hold up the readings" {
  workers = List.filled_by(20, at => retrying(job("w{at}", 3)))
  _ = serve(farm([a] + workers), () => {
    Workers.start_delay_ms = 300
    for worker in workers { Workers.end_named(worker.name, :killed(9)) }
    stall_for(4s, 0)
    stall_for(1s, 50)
    expect status()[0].state is :paused and status().any(line => line.state is :waiting)
    stall_for(10s, 50)
    expect status()[1..].all(line => line.state is :running)
  })
}

test "no retry is started after a signal, even one that comes while the loop is busy" {
  outcome = serve(farm([retrying(a), retrying(b), c]), () => {
    Workers.start_delay_ms = 800
    for name in ["a", "b"] { Workers.end_named(name, :exited(1)) }
    stall_for(4s, 0)
  })

  expect records_of("b") == "started, will retry, retried, exited"
  expect records_of("a") == "started, will retry" and outcome is :no_worker_failed
}

type Name = a | b | c | d | e
type Priority = Int where 1 <= it <= 3
type Seconds = Int where 1 <= it <= 6
type Retries = Int where 0 <= it <= 3
type Ending = finishes | fails_itself | killed

// A reload keeps the lines that it doesn't name, and drops one that it gives no priority.
type Step =
  | edits(List<(Name, Priority?)>, changes_thresholds: Bool)
  | stalls(is_high: Bool, Seconds)
  | ends(Name, Ending)
  | sets_retries(Retries, after: Seconds)

type Steps = List<Step> where it.size <= 16

// What a test knows from the outside.
type Observer {
  config: Config,
  // Each name's priority in the latest config that had it.
  priorities: Map<Text, Int>,
  // When the pressure was last high, or the thresholds last changed.
  unsettled_at: MonotonicTime,
  // Every worker has this many.
  retries: Retries,
  retries_used: Map<Text, Int> = Map(),
  waits: Map<Text, Wait> = Map(),
}

data Wait { since: MonotonicTime, is_shed: Bool }

fn Observer.is_shed(self, line: control.WorkerStatus) -> Bool {
  line.state is :paused | :stopped | :held or @waits.get(line.worker)?.is_shed == true
}

// The priorities of those that a reload to these workers leaves shed, even if they were removed
// earlier.
fn Observer.left_shed(self, workers: [WorkerConfig]) -> List<Int> {
  listed = status().filter(line => @is_shed(line) and lists(workers, line.worker))
  removed =
    Workers.live_jobs().filter(job => job.is_paused and not lists(@config.workers, job.config.name))
  listed.map(line => line.priority) + removed.map(job => @priorities[job.config.name])
}

fn lists(workers: [WorkerConfig], name: Str) -> Bool { workers.any(worker => worker.name == name) }

// Tries a reload, and checks it against the ticket's words.
fn Observer.reload(edit self, next: Config) {
  before = status()
  shed = @left_shed(next.workers)
  should_refuse = next.workers.any(worker => {
    line = before.first_where(line => line.worker == worker.name)
      else return Workers.id_of(worker.name) is not none
    line.priority != worker.priority
      and (@is_shed(line)
        or (line.state is :running | :waiting and shed.any(other => other >= worker.priority)))
  })

  told = Workers.story.size
  expect reload(next) == not should_refuse
  done = Workers.story[told..].map(deed => "{deed.verb} {deed.name}")
  if should_refuse {
    expect done == [] and status() == before
    return
  }

  var expected = List<Text>()
  for line in before.filter(line => not lists(next.workers, line.worker)) {
    if line.state is :running { expected.push("term {line.worker}") }
    if line.state is :paused { expected.push("kill {line.worker}") }
    @retries_used.swap_remove(line.worker)
    @waits.swap_remove(line.worker)
  }

  is_held = Set.of(
    next.workers
      .filter(worker => shed.any(other => other >= worker.priority))
      .map(worker => worker.name)
  )
  for worker in reverse next.workers.sorted_by(worker => worker.priority) {
    if not lists(@config.workers, worker.name) and not is_held.has(worker.name) {
      expected.push("start {worker.name}")
    }
  }

  expect done == expected
  expect status() == next.workers.map(worker => {
    state = before.first_where(line => line.worker == worker.name)?.state
      else if is_held.has(worker.name) { :held } else { :running }
    control.WorkerStatus { worker: worker.name, priority: worker.priority, state }
  })

  if next.thresholds != @config.thresholds { @unsettled_at = Clock.monotonic() }
  for worker in next.workers { @priorities[worker.name] = worker.priority }
  @config = next
}

// Ends a worker's process, if it has one, and checks what becomes of it.
fn Observer.end(edit self, name: Str, ending: Ending) {
  id = Workers.id_of(name) else return
  is_paused = Workers.jobs[id].is_paused
  Workers.end(id, match ending {
    :finishes => :exited(0)
    :fails_itself => :exited(1)
    :killed => :killed(9)
  })

  state = status().first_where(line => line.worker == name)?.state else return
  if ending is :finishes {
    expect state is :finished
  } else if ending is :killed and is_paused {
    expect state is :stopped
  } else if (@retries_used.get(name) else 0) < @retries {
    expect state is :waiting
    @retries_used.increment(name)
    @waits[name] = Wait { since: Clock.monotonic(), is_shed: is_paused }
  } else {
    expect state is :failed
  }
}

// Returns the waiting workers that the reading half a second ago should have retried.
fn Observer.end_waits(edit self, is_high: Bool, log: [Text]) -> List<Text> {
  read_at = Clock.monotonic() - 500ms
  var due = List<Text>()
  for name in @waits.keys() {
    edit wait = @waits[name]
    if is_high and @priorities[name] <= 2 { wait.is_shed = true }
    if log.any(line => line.contains("released worker=\"{name}\"")) {
      expect wait.is_shed and read_at - @unsettled_at >= 3s
      wait.is_shed = false
    }

    if not wait.is_shed and read_at - wait.since >= 1s * @config.retry_after_seconds {
      due.push(name)
    }
  }

  for name in due { @waits.swap_remove(name) }
  due
}

// Lets one reading pass, and checks the order, the hold time, the retries, and that no worker
// starts that's removed or has ended.
fn Observer.watch_a_reading(edit self, is_high: Bool) {
  before = status()
  told = Workers.story.size
  logged = Log.lines.size
  stall_for(1s, if is_high { 50 } else { 0 })
  if is_high { @unsettled_at = Clock.monotonic() }
  due = @end_waits(is_high, Log.lines[logged..])
  for Deed { verb, name, time, .. } in Workers.story[told..] {
    if verb == "start" and due.has(name) { continue }
    if verb is "resume" | "start" { expect time - @unsettled_at >= 3s }
    if verb == "start" {
      expect before.any(line => line.worker == name and line.state is :stopped | :held)
    }
  }

  expect due.all(name => Workers.id_of(name) is not none)
  expect status().all(line => (line.state is :waiting) == @waits.has(line.worker))

  running =
    Workers.live_jobs().filter(job => not job.is_paused).map(job => @priorities[job.config.name])
  shed = @left_shed(@config.workers)
  expect running.all(priority => shed.all(other => other <= priority))
  if is_high { expect running.all(priority => priority == 3) }
}

fn edited(config: Config, edits: [(Name, Priority?)], changes_thresholds: Bool) -> Config {
  var workers = config.workers
  for (name, priority) in edits {
    workers.retain(worker => worker.name != name.name)
    if priority is some(number) { workers.push(job(name.name, number)) }
  }

  var thresholds = config.thresholds
  if changes_thresholds {
    thresholds = if thresholds.size == 1 { [usual, usual] } else { [usual] }
  }

  Config { ..config, workers, thresholds }
}

fn with_retries(config: Config, retries: Retries) -> Config {
  Config { ..config, workers: config.workers.map(worker => retrying(worker, retries)) }
}

fn check_steps(retries: Retries, steps: [Step]) {
  first = with_retries(Config { ..farm([a, b, c]), stop_after_seconds: 3 }, retries)
  _ = serve(first, () => {
    var observer = Observer {
      config: first,
      priorities: Map.of(first.workers, worker => (worker.name, worker.priority)),
      unsettled_at: Clock.monotonic(),
      retries,
    }

    for step in steps {
      match step {
        :edits(edits, changes_thresholds) => observer.reload(
          with_retries(edited(observer.config, edits, changes_thresholds), observer.retries)
        )
        :stalls(is_high, seconds) => for _ in 0..seconds { observer.watch_a_reading(is_high) }
        :ends(name, ending) => observer.end(name.name, ending)
        :sets_retries(count, after) => {
          observer.retries = count
          observer.reload(Config {
            ..with_retries(observer.config, count),
            retry_after_seconds: after,
          })
        }
      }
    }

    for _ in 0..10 { observer.watch_a_reading(false) }
    expect observer.left_shed(observer.config.workers) == [] and observer.waits.is_empty()
  })
}

test "whatever is reloaded, and whenever, the rules hold" (steps: Steps) { check_steps(0, steps) }

test "the rules also hold when workers are waiting from the start" (steps: Steps) {
  check_steps(2, [Step.ends(:a, :killed), Step.ends(:b, :fails_itself)] + steps)
}
