// For the tests that talk to the event loop through its socket.
import fake_net { FakeNet, Network }
import json
import sim
import sockets { FakeSignals }
import system { Disks, FakeDisk, FakeLog }
import unix { FakeProcess, Process, ProcessControl }
import server/mailbox
import ./config { Config, WorkerConfig }
import ./control { Requests }
import ./fake_workers { FakeWorkers }
import ./scenes { play }
import ./shedder { Outcome }
import ./thresholds { Threshold }
import ./workers { Workers }

pub fn job(name: Str, priority: Int) -> WorkerConfig {
  WorkerConfig { name, priority, command: ["work"] }
}

pub fn retrying(worker: WorkerConfig, retries: Size = 1) -> WorkerConfig {
  WorkerConfig { ..worker, retries }
}

pub const a = job("a", 1)
pub const b = job("b", 2)
pub const c = job("c", 3)
pub const usual = Threshold { average: :some_avg10, high: 10, low: 5, up_to_priority: 2 }

pub fn farm(workers: [WorkerConfig]) -> Config {
  Config {
    workers,
    thresholds: [usual],
    stop_after_seconds: 60,
    restore_after_seconds: 3,
    step_seconds: 1,
    shutdown_grace_seconds: 5,
    retry_after_seconds: 3,
  }
}

with Fs, Disk, Disks, FileInfo, FileControl = FakeDisk.new(),
  Network = fake_net.new_fake_network(fake_net.no_faults),
  Net = FakeNet {},
  Process, ProcessControl = FakeProcess {},
  Signals = FakeSignals.new(),
  Requests = mailbox.new(),
  Log = FakeLog.new(),
  Workers = FakeWorkers {}

// Plays `scene` beside a loop that has a socket, and is never late.
pub fn serve(config: Config, scene: concurrent fn()) -> Outcome {
  sim.set_max_delay(0ms)
  play(config, scene, socket: "socket")
}

pub fn ask(request: control.Request) -> control.Answer {
  control.ask("socket", request) catch e { panic("there was no answer: {e}") }
}

// Returns true if it's accepted.
pub fn reload(config: Config) -> Bool {
  Fs.files["farm.json"] = json.encode(config).into_bytes()
  ask(:reload) is :reloaded
}

pub fn status() -> List<control.WorkerStatus> {
  :status(workers) = ask(:status) else panic("that's no status")
  workers
}

pub fn states() -> Text {
  status().map(line => "{line.worker} {line.state}").join(", ")
}

// What has been done to the workers since then, each with the whole seconds until it was.
pub fn story_since(time: MonotonicTime) -> Text {
  Workers.story
    .filter(deed => deed.time >= time)
    .map(deed => "{(deed.time - time).seconds()} {deed.verb} {deed.name}")
    .join(", ")
}
