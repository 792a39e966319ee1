// Reloads, through the event loop and its socket, with fake workers and simulated time.
import fake_net { FakeNet, Network }
import json
import net
import sockets { FakeSignals }
import system { Disks, FakeDisk, FakeLog }
import tasks
import unix { FakeProcess, Process, ProcessControl }
import server/mailbox
import ./config { Config, WorkerConfig }
import ./control { Requests }
import ./fake_workers { FakeWorkers }
import ./scenes { stall_for }
import ./served_farm { a, ask, b, c, farm, job, reload, serve, states, status, story_since, usual }
import ./thresholds { Threshold }
import ./workers { Workers }

with Fs, Disk, Disks, FileInfo, FileControl = FakeDisk.new(),
  Network = fake_net.new_fake_network(fake_net.no_faults),
  Net = FakeNet {},
  Process, ProcessControl = FakeProcess {},
  Signals = FakeSignals.new(),
  Requests = mailbox.new(),
  Log = FakeLog.new(),
  Workers = FakeWorkers {}

test "held workers are started in their turns, after the hold time and a step apart" {
  _ = serve(farm([a, b, c]), () => {
    stall_for(1s, 50)
    began = Clock.monotonic()
    expect reload(farm([a, b, c, job("d", 1), job("e", 2), job("f", 3)]))
    expect states() == "a paused, b paused, c running, d held, e held, f running"
    stall_for(10s, 0)
    expect story_since(began) == "0 start f, 3 resume b, 4 start e, 5 resume a, 6 start d"
    expect Log.lines.any(line => line.contains(`started worker="d" priority=1 some_avg10=0.00`))
  })
}

test "the wait for a restore goes on through a reload, unless the thresholds change" {
  slow = Config { ..farm([a, b, c]), restore_after_seconds: 6 }
  (next, story) = each(
    (Config { ..slow, workers: [a, b, c, job("d", 3)] }, "4 start d, 6 resume b, 7 resume a"),
    (Config { ..slow, thresholds: [Threshold { ..usual, high: 11 }] }, "10 resume b, 11 resume a"),
  )
  _ = serve(slow, () => {
    stall_for(1s, 50)
    began = Clock.monotonic()
    stall_for(4s, 0)
    expect reload(next)
    stall_for(10s, 0)
    expect story_since(began) == story
  })
}

test "new times apply at once, and a new command from the next start" {
  _ = serve(farm([a, b, c]), () => {
    stall_for(5s, 50)
    began = Clock.monotonic()
    new_a = WorkerConfig { ..a, command: ["new"] }
    expect reload(Config { ..farm([new_a, c]), stop_after_seconds: 3, shutdown_grace_seconds: 9 })
    stall_for(2s, 50)
    expect states() == "a stopped, c running" and Workers.grace == 9s
    stall_for(5s, 0)
    expect story_since(began) == "0 kill b, 0 kill a, 5 start a"
    expect Workers.live_jobs().any(job => job.config == new_a)
  })
}

test "a removed worker is paused, stopped and resumed like any other, but never restarted" {
  (high_for, story) = each((1s, "0 pause a, 4 resume a"), (62s, "0 pause a, 60 kill a"))
  outcome = serve(farm([a]), () => {
    expect reload(farm([]))
    _ = tasks.sleep(1s)
    began = Clock.monotonic()
    stall_for(high_for, 50)
    stall_for(10s, 0)
    expect story_since(began) == story and states() == ""
  })

  expect outcome is :no_worker_failed
  expect Log.lines.count(line => line.contains(`exited worker="a"`)) == 1
}

test "a new worker is judged by the shed workers that the reload leaves" {
  _ = serve(farm([a, b, c]), () => {
    stall_for(1s, 50)
    began = Clock.monotonic()
    expect reload(farm([a, job("c", 2), job("d", 2), job("e", 1)]))
    expect story_since(began) == "0 kill b, 0 start d"
    expect states() == "a paused, c running, d running, e held"
  })
}

test "a new worker whose program can't be run has failed, and the others go on" {
  is_held = each(false, true)
  outcome = serve(farm([b]), () => {
    stall_for(1s, if is_held { 50 } else { 0 })
    expect reload(farm([a, b, WorkerConfig { ..job("d", 2), command: ["missing"] }]))
    stall_for(10s, 0)
    expect states() == "a running, b running, d failed"
  })

  expect outcome is :worker_failed
}

test "a reload needs open files for its workers, and for the removed ones that haven't gone" {
  Process.limits[:files] = (41, 41)
  _ = serve(farm([a, b]), () => {
    expect not reload(farm([a, b, c, job("d", 1)])) and not reload(farm([c, job("d", 1)]))
    expect reload(farm([c])) and not reload(farm([c, job("d", 1)]))
    Workers.end_named("a", :killed(15))
    expect reload(farm([c, job("d", 1)]))
  })
}

test "reloads that come at the same time start a new worker once" {
  _ = serve(farm([a]), () => {
    began = Clock.monotonic()
    Fs.files["farm.json"] = json.encode(farm([a, b])).into_bytes()
    tasks.each_index(20, _ => { expect ask(:reload) is :reloaded and status().size == 2 })
    expect story_since(began) == "0 start b"
  })
}

test "a client that sends nothing doesn't delay the shedding" {
  _ = serve(farm([a, b, c]), () => {
    _client = net.connect_at("socket") catch e { panic("can't connect: {e}") }
    began = Clock.monotonic()
    stall_for(1s, 50)
    expect story_since(began) == "0 pause a, 0 pause b"
    expect states() == "a paused, b paused, c running"
  })
}
