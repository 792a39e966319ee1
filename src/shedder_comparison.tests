// The claim on `compare_runs` would say nothing if it refused every pair of runs.
import sockets { FakeSignals }
import system { FakeLog }
import ./config { WorkerConfig }
import ./fake_workers { FakeJob, FakeWorkers }
import ./helpers { reading_of }
import ./pressure { Percent }

with Signals = FakeSignals.new(),
  Log = FakeLog.new(),
  Workers = FakeWorkers { fixed_config: farm() }

test "runs in which workers end, in one or in both, can be compared" {
  start = start_farm()
  events: List<Event> = [
    both_read(start + 1s, 10, 30),
    :exit_in_lower(Exit { id: 0, status: :exited(0) }),
    :exit_in_lower(Exit { id: 3, status: :exited(0) }),
    :exit_in_higher(Exit { id: 3, status: :exited(0) }),
    :exit_in_higher(Exit { id: 1, status: :killed(9), state: :paused }),
    :reading(start + 2s, none),
    both_read(start + 3s, 30, 60),
  ]

  (lower, higher) = compare(farm(), start, events) else panic("they weren't compared")
  expect lower.paused_workers().map(worker => worker.id) == [1]
  expect higher.paused_workers().map(worker => worker.id) == [0, 2]
  expect higher.state_of(1) is :stopped
}

test "runs that accept the same reloads can be compared" {
  start = start_farm()
  var next = farm()
  next.workers[1] = WorkerConfig { name: "new", priority: 2, command: ["work"] }
  next.workers[2].priority = 4
  plan = Roster.new(farm().workers).plan(next.workers)
  events: List<Event> = [
    both_read(start + 1s, 10, 30),
    :new_config(next),
    :removal(plan.removed[0].worker.id),
    :move(plan.moved[0]),
    :addition(plan.added[0]),
    both_read(start + 2s, 0, 0),
  ]

  (lower, higher) = compare(farm(), start, events) else panic("they weren't compared")
  expect lower.state_of(plan.added[0].id) is :running and higher.state_of(plan.added[0].id) is :held
  expect not lower.has_worker(1) and not higher.has_worker(1)
}

test "runs in which a worker waits for its retry can be compared" {
  start = start_farm()
  var config = farm()
  config.workers[0].retries = 1
  Workers.jobs[0].is_alive = false
  events: List<Event> = [
    :exit_in_lower(Exit { id: 0, status: :exited(1) }),
    :exit_in_higher(Exit { id: 0, status: :exited(1) }),
    both_read(start + 1s, 10, 30),
    :retry_in_lower(Worker { id: 0, priority: 2 }),
  ]

  (lower, higher) = compare(config, start, events) else panic("they weren't compared")
  expect lower.state_of(0) is :running and higher.state_of(0) is :held
}

// Returns the time at which the workers began to run.
fn start_farm() -> MonotonicTime {
  for id, config in farm().workers { Workers.jobs[id] = FakeJob { config } }
  Clock.monotonic()
}

fn compare(config: Config, start: MonotonicTime, events: [Event]) -> (Policy, Policy)? {
  sockets.receive_signals([:term], signals => {
    var shutdown = Shutdown { queue: signals }
    compare_runs(config, start, events, edit shutdown)
  })
}

fn both_read(time: MonotonicTime, lower: Percent, higher: Percent) -> Event {
  :reading(time, ReadingPair { lower: reading_of(lower), higher: reading_of(higher) })
}
