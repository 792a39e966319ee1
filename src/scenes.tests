// For the tests that run the event loop while a scene changes the figures.
import sockets { FakeSignals }
import system { Disks, FakeDisk, FakeLog }
import tasks
import ./config { Config }
import ./shedder { Outcome, Paths }

with Fs, Disk, Disks, FileInfo, FileControl = FakeDisk.new(),
  Signals = FakeSignals.new(),
  Log = FakeLog.new()

pub const pressure_file = "/proc/pressure/memory"

pub fn figures(some_avg10: Int) -> List<u8> {
  concat([
    "some avg10={some_avg10}.00 avg60=0.60 avg300=0.30 total=900\n",
    "full avg10=0.10 avg60=0.06 avg300=0.03 total=400\n",
  ])
}

pub fn show_for(time: Duration, take text: List<u8>) {
  Fs.files[pressure_file] = text
  _ = tasks.sleep(time)
}

// With none, the file is empty.
pub fn stall_for(time: Duration, some_avg10: Int?) {
  show_for(time, some_avg10.map(figures) else [])
}

// Runs `program` while `scene` plays, and then sends it SIGTERM. The scene starts half a second in,
// so that what it does at whole seconds falls between two readings.
pub fn play_beside<R>(program: concurrent fn() -> R, scene: concurrent fn()) -> R {
  (answer, _) = tasks.all(program, () => {
    _ = tasks.sleep(500ms)
    scene()
    Signals.after(0s, :term)
  })

  answer
}

// Plays `scene` beside the event loop, which starts without any pressure.
pub fn play(config: Config, scene: concurrent fn(), socket: Path? = none) -> Outcome {
  stall_for(0s, 0)
  paths = Paths { config: "farm.json", pressure: pressure_file, socket }
  play_beside(() => run_loop(config, paths), scene)
}

fn run_loop(config: Config, paths: Paths) -> Outcome {
  sockets.receive_signals([:term], signals => shedder.run(config, paths, signals).outcome) catch e {
    panic("the run couldn't begin: {e}")
  }
}

pub fn has_logged(text: Str) -> Bool { Log.lines.any(line => line.contains(text)) }
