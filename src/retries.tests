// Retries, through the event loop and its socket, with fake workers and simulated time.
import fake_net { FakeNet, Network }
import sockets { FakeSignals }
import system { Disks, FakeDisk, FakeLog }
import unix { FakeProcess, Process, ProcessControl }
import server/mailbox
import ./config { Config, WorkerConfig }
import ./control { Requests }
import ./fake_workers { FakeWorkers }
import ./scenes { has_logged, stall_for }
import ./served_farm {
  a, b, c, farm, job, reload, retrying, serve, states, status, story_since, usual,
}
import ./thresholds { Threshold }
import ./workers { CannotSignal, CannotStart, Workers }

with Fs, Disk, Disks, FileInfo, FileControl = FakeDisk.new(),
  Network = fake_net.new_fake_network(fake_net.no_faults),
  Net = FakeNet {},
  Process, ProcessControl = FakeProcess {},
  Signals = FakeSignals.new(),
  Requests = mailbox.new(),
  Log = FakeLog.new(),
  Workers = FakeWorkers {}

fn retrying_after(seconds: Size, workers: [WorkerConfig]) -> Config {
  Config { ..farm(workers), retry_after_seconds: seconds }
}

// The messages of this worker's records.
fn records_of(name: Str) -> Text {
  Log.lines
    .filter_map(line => {
      (start, rest) = line.cut_text(" worker=\"{name}\"")
      _ = try rest
      copy try start.cut_text(": ").1
    })
    .join(", ")
}

test "a killed worker is retried until its retries are used up, and no reload revives it" {
  outcome = serve(farm([a, b, retrying(c)]), () => {
    began = Clock.monotonic()
    Workers.end_named("c", :killed(9))
    stall_for(3s, 0)
    expect states() == "a running, b running, c waiting"
    expect has_logged(`will retry worker="c" priority=3 signal=9 retry=1`)
    stall_for(1s, 0)
    expect states() == "a running, b running, c running"
    Workers.end_named("c", :killed(9))
    expect reload(farm([a, b, retrying(c, 5)]))
    stall_for(10s, 0)
    expect states() == "a running, b running, c failed" and story_since(began) == "3 start c"
  })

  expect outcome is :worker_failed and records_of("c") == "started, will retry, retried, failed"
}

test "a reload's wait applies at once, and the retry has the new command, unless it's removed" {
  new_a = WorkerConfig { ..retrying(a), command: ["new"] }
  (workers, story, records) = each<(List<WorkerConfig>, Str, Str)>(
    ([new_a, b, c], "2 start a", "started, will retry, retried, exited"),
    ([b, c], "", "started, will retry, removed"),
  )
  outcome = serve(retrying_after(60, [retrying(a), b, c]), () => {
    began = Clock.monotonic()
    Workers.end_named("a", :exited(1))
    stall_for(2s, 0)
    expect reload(retrying_after(1, workers))
    stall_for(2m, 0)
    expect story_since(began) == story
    expect Workers.live_jobs().any(job => job.config == new_a) == workers.has(new_a)
  })

  expect outcome is :no_worker_failed and records_of("a") == records
}

test "a worker that's waiting at shutdown is never started, and hasn't failed" {
  outcome = serve(retrying_after(60, [retrying(a), b, c]), () => {
    Workers.end_named("a", :exited(1))
    stall_for(2s, 0)
  })

  expect outcome is :no_worker_failed and records_of("a") == "started, will retry"
}

test "a stop and a death while paused use up no retry" {
  is_killed = each(false, true)
  _ = serve(Config { ..farm([retrying(a), b, c]), stop_after_seconds: 2 }, () => {
    stall_for(1s, 50)
    if is_killed { Workers.end_named("a", :killed(9)) }
    stall_for(4s, 50)
    expect states() == "a stopped, b stopped, c running"
    stall_for(5s, 0)
    Workers.end_named("a", :killed(9))
    expect states() == "a waiting, b running, c running"
    expect has_logged(`will retry worker="a" priority=1 signal=9 retry=1`)
  })
}

test "a worker whose program can't be run has failed, whatever it has left" {
  missing = WorkerConfig { ..retrying(a, 3), command: ["missing"] }
  outcome = serve(farm([retrying(a, 3), b, c]), () => {
    Workers.end_named("a", :exited(1))
    expect reload(farm([missing, b, c, WorkerConfig { ..missing, name: "d" }]))
    stall_for(20s, 0)
    expect states() == "a failed, b running, c running, d failed"
  })

  expect records_of("a") == "started, will retry, failed" and records_of("d") == "failed"
  expect outcome is :worker_failed
}

test "a waiting worker is held while a more important one is shed, and is retried in its turn" {
  _ = serve(Config { ..farm([retrying(a), b, c]), stop_after_seconds: 2, step_seconds: 2 }, () => {
    began = Clock.monotonic()
    Workers.end_named("a", :exited(1))
    stall_for(10s, 50)
    expect states() == "a waiting, b stopped, c running"
    stall_for(10s, 0)
    expect story_since(began) == "0 pause b, 2 kill b, 13 start b, 15 start a"
    expect records_of("a") == "started, will retry, held, released, retried"
    expect has_logged(`held worker="a" priority=1 threshold=`)
  })
}

test "a turn among the restores doesn't shorten the wait, and the wait holds up no other restore" {
  // It may also fail just as it's paused.
  (before, story) = each(
    (0s, "0 pause a, 5 resume a, 20 start b"),
    (1s, "0 pause a, 0 pause b, 5 resume a, 21 start b"),
  )
  _ = serve(retrying_after(20, [a, retrying(b), c]), () => {
    began = Clock.monotonic()
    stall_for(before, 50)
    Workers.end_named("b", :exited(1))
    stall_for(1s - before, 50)
    stall_for(30s, 0)
    expect story_since(began) == story
  })
}

test "a worker that isn't shed is retried on time, whatever the reading" {
  _ = serve(farm([a, retrying(b), retrying(c)]), () => {
    expect reload(Config {
      ..farm([a, retrying(b), retrying(c)]),
      thresholds: [Threshold { ..usual, up_to_priority: 1 }],
    })

    began = Clock.monotonic()
    for name in ["b", "c"] { Workers.end_named(name, :exited(1)) }
    stall_for(1s, 50)
    stall_for(5s, each(7, 50, 101))  // The last is out of range, so it's rejected.
    expect story_since(began) == "0 pause a, 3 start c, 3 start b"
  })
}

test "a worker isn't retried while its shedding is postponed" {
  _ = serve(retrying_after(1, [a, retrying(b), c]), () => {
    began = Clock.monotonic()
    Workers.end_named("b", :exited(1))
    for _ in 0..5 {
      Workers.pause.answer_next(:failed(CannotSignal { signal: :stop, cause: :denied }))
    }

    stall_for(10s, 50)
    expect story_since(began) == "5 pause a" and records_of("b") == "started, will retry, held"
  })
}

test "a retry that the machine is too short for is postponed, and holds up no other" {
  _ = serve(farm([retrying(a), retrying(b), c]), () => {
    began = Clock.monotonic()
    for name in ["a", "b"] { Workers.end_named(name, :exited(1)) }
    Workers.start.answer_next(:failed(CannotStart { name: "b", reason: "no", is_permanent: false }))
    stall_for(5s, 0)
    expect story_since(began) == "3 start a, 4 start b"
    expect records_of("b") == "started, will retry, postponed, retried"
  })
}

test "many retries that are due at once don't hold up the readings" {
  workers = List.filled_by(20, at => retrying(job("w{at}", 3)))
  _ = serve(farm([a] + workers), () => {
    Workers.start_delay_ms = 300
    for worker in workers { Workers.end_named(worker.name, :killed(9)) }
    stall_for(4s, 0)
    stall_for(1s, 50)
    expect status()[0].state is :paused and status().any(line => line.state is :waiting)
    stall_for(10s, 50)
    expect status()[1..].all(line => line.state is :running)
  })
}

test "no retry is started after a signal, even one that comes while the loop is busy" {
  outcome = serve(farm([retrying(a), retrying(b), c]), () => {
    Workers.start_delay_ms = 800
    for name in ["a", "b"] { Workers.end_named(name, :exited(1)) }
    stall_for(4s, 0)
  })

  expect records_of("b") == "started, will retry, retried, exited"
  expect records_of("a") == "started, will retry" and outcome is :no_worker_failed
}
