// These tests run the real main with fake files, fake processes and simulated time. The scripts in
// test/ use real ones.
import exec { FakeChildren, FakeExec, FakeStreams, Script, Scripts }
import json
import sim
import sockets { FakeSignals }
import system { Disks, FakeDisk, FakeEnv, FakeLog }
import tasks
import time
import unix { Children, FakeMachine, FakeProcess, Stderr }
import ./scenes { figures, play_beside, pressure_file, show_for, stall_for }

// Each worker's program has the worker's name.
const farm = """
  \{
    "workers": [
      \{"name": "tests", "priority": 2, "command": ["tests"]},
      \{"name": "release", "priority": 3, "command": ["release"]},
      \{"name": "nightly", "priority": 1, "command": ["nightly", "--all", "a b"]}
    ],
    "thresholds": [
      \{"average": "some_avg10", "high": 10, "low": 5, "up_to_priority": 1},
      \{"average": "some_avg10", "high": 30, "low": 5, "up_to_priority": 2},
      \{"average": "some_avg10", "high": 60, "low": 5, "up_to_priority": 3}
    ],
    "stop_after_seconds": 10,
    "restore_after_seconds": 20,
    "step_seconds": 2
  }
  """

fn farm_disk() -> FakeDisk {
  var disk = FakeDisk.new()
  disk.files["farm.json"] = farm.bytes
  disk.files[pressure_file] = figures(0)
  disk
}

fn farm_programs() -> FakeExec {
  var fake = FakeExec.new()
  for name in ["nightly", "tests", "release"] {
    fake.register(name, Script { steps: [:sleep(1h)] })
  }

  fake
}

// A fake can't block as a full pipe does, so this one fails. test/stuck_log.sh has real ones.
locked type FakeStream { bytes: List<u8> = [], failure: system.FsError? = none }

FakeStream is Stderr {
  fn write(edit self, bytes: [u8]) -> Stderr.write {
    if @failure is some(cause) { return :failed(cause) }
    @bytes.extend(bytes)
    :done
  }
}

with Env = FakeEnv { vars: Map(), arguments: ["farm.json"] },
  Fs, Disk, Disks, FileInfo, FileControl = farm_disk(),
  Exec, Scripts = farm_programs(),
  Net = FakeStreams.new(),
  Children = FakeChildren.new(),
  Process, ProcessControl = FakeProcess {},
  Machine = FakeMachine.new(),
  Signals = FakeSignals.new(),
  Stderr = FakeStream {},
  Log = FakeLog.new()

fn log_lines() -> List<Text> { Stderr.bytes.utf8_lossy().lines().map(line => copy line) }

fn field_of(line: Str, name: Str) -> Text? {
  record = json.parse(line) catch _ { panic("this line isn't JSON: {line}") }
  record.at(name).as_text()
}

// A record's message and its worker.
fn event_of(line: Str) -> Text {
  message = field_of(line, "msg") else panic("this record has no message: {line}")
  if field_of(line, "worker") is some(worker) { "{message} {worker}" } else { message }
}

fn events() -> List<Text> { log_lines().map(event_of) }

fn story_after_start() -> Text { events()[3..].join(", ") }

const all_exited = "exited release, exited tests, exited nightly"

fn has_logged(text: Str) -> Bool { log_lines().any(line => line.contains(text)) }

fn last_for(name: Str, time: Duration, code: Int = 0) {
  Exec.register(name, Script { steps: [:sleep(time)], code })
}

test "the workers are started, most important first, and the run ends with the last" {
  for at, name in ["tests", "nightly", "release"] { last_for(name, 5s * (at + 1)) }
  expect main() == 0
  expect Exec.calls == [["release"], ["tests"], ["nightly", "--all", "a b"]]
  expect events().join(", ")
    == "started release, started tests, started nightly, "
      + "finished tests, finished nightly, finished release"
}

test "a worker that fails is logged, and isn't started again" {
  last_for("tests", 5s, code: 3)
  Signals.after(1m, :term)
  expect main() == 1
  expect story_after_start() == "failed tests, shutting down, exited release, exited nightly"
  expect has_logged(`"exit_code":"3"`)
  expect Exec.calls.size == 3
}

fn list_only_tests(retries: Int) {
  Fs.files["farm.json"] = concat([
    "\{\"workers\": [\{\"retries\": {retries}, ",
    `"name": "tests", "priority": 2, "command": ["tests"]}], "retry_after_seconds": 3, `,
    farm[farm.find_bytes(`"thresholds"`) else panic("it has some")..],
  ])
}

test "a worker that always fails is retried after each wait, until its retries are used up" {
  sim.set_max_delay(0ms)
  list_only_tests(retries: 2)
  last_for("tests", 500ms, code: 3)
  began = Moment.from_ms(Clock.now().ms())
  expect main() == 1
  expect timed_events(began) == [
    "0 started tests -",
    "500 will retry tests -",
    "4000 retried tests 0.00",
    "4500 will retry tests -",
    "8000 retried tests 0.00",
    "8500 failed tests -",
  ]
  expect has_logged(`"exit_code":"3","retry":"1"`) and has_logged(`"exit_code":"3","retry":"2"`)
}

test "a worker that finishes at its retry hasn't failed" {
  list_only_tests(retries: 2)
  last_for("tests", 0s, code: 3)
  expect play_beside(main, () => {
    last_for("tests", 0s)
    _ = tasks.sleep(1m)
  }) == 0

  expect events() == ["started tests", "will retry tests", "retried tests", "finished tests"]
}

test "at a signal, the workers get SIGTERM, and SIGKILL after the grace period" {
  Exec.register("tests", Script { steps: [:sleep(1h)], ignores_signals: true })
  Signals.after(5s, each(:term, :int, :hup))
  began = Clock.monotonic()
  expect main() == 0
  expect Exec.signals.count(signal => signal == :term) == 3 and Exec.signals.has(:kill)
  expect (Clock.monotonic() - began).seconds() == 15
  expect has_logged(`"exited","worker":"nightly","priority":"1","signal":"15"`)
  expect log_lines().last() is some(line) and line.ends_with(`"tests","priority":"2","signal":"9"}`)
}

test "a worker that can't be started ends the run" {
  Exec.register("tests", Script { runnable: false })
  expect main() == 2
  expect has_logged("can't start tests: its command isn't a program")
  expect events() == ["started release", "exited release", "can't begin"]
  expect Exec.calls == [["release"], ["tests"]] and Exec.signals.has(:term)
}

test "with a missing or wrong config, nothing is started" {
  if each(true, false) { Fs.files.clear() } else { Fs.files["farm.json"] = copy "[]".bytes }
  expect main() == 2
  expect Log.lines.any(line => line.contains("farm.json")) and Exec.calls.is_empty()
}

test "without valid figures, nothing is started" {
  Fs.files[pressure_file] = copy "some avg10=0.00\n".bytes
  if each(true, false) { Fs.files.swap_remove(pressure_file) }
  expect main() == 2 and Exec.calls.is_empty()
}

test "with too few files for the workers and the readings, nothing is started" {
  Process.limits[:files] = (40, 40)
  expect main() == 2 and Exec.calls.is_empty()
  expect has_logged("these workers need 41 open files, but the limit is 40")
}

test "workers are paused, stopped and restored as pressure rises and falls" {
  expect play_beside(main, () => {
    stall_for(2s, 10)
    stall_for(2s, 70)
    stall_for(10s, 20)
    stall_for(30s, 0)
  }) == 0

  expect story_after_start()
    == "paused nightly, paused tests, paused release, stopped nightly, exited nightly, "
      + "resumed release, resumed tests, restarted nightly, shutting down, {all_exited}"
  expect Exec.signals[..4] == [:stop, :stop, :stop, :kill]
  expect Exec.calls[3..] == [["nightly", "--all", "a b"]]
}

test "each decision is logged with the figures behind it" {
  _ = play_beside(main, () => {
    stall_for(12s, 12)
    stall_for(30s, 3)
  })

  rest = `"some_avg60":"0.60","some_avg300":"0.30","full_avg10":"0.10","full_avg60":"0.06",`
    + `"full_avg300":"0.03","some_total":"900","full_total":"400"}`
  worker = `"worker":"nightly","priority":"1"`
  for message in ["paused", "stopped"] {
    cause = `"threshold":"some_avg10 >= 10.00","some_avg10":"12.00"`
    expect has_logged("\"{message}\",{worker},{cause},{rest}")
  }

  expect has_logged("\"restarted\",{worker},\"some_avg10\":\"3.00\",{rest}")
}

test "a line without its total is never taken for low pressure" {
  _ = play_beside(main, () => {
    stall_for(1s, 10)
    stall_for(19s, 0)
    show_for(1m, figures(0).replace(" total=400", ""))
    stall_for(20s, 0)
    expect not has_logged("resumed")
    stall_for(1s, 0)
    expect has_logged("resumed")
  })

  expect events().count(event => event == "reading rejected") == 60
}

test "a worker that's found dying at its turn has failed, even if its exit comes in the shutdown" {
  Exec.register("nightly", Script { steps: [:sleep(5s)], code: 3, ignores_signals: true })
  Process.is_alive.answer_next(false)
  expect play_beside(main, () => stall_for(2s, 10)) == 1
  expect story_after_start() == "shutting down, exited release, exited tests, failed nightly"
}

test "a SIGSTOP that's refused is logged, and sent again at the next reading" {
  Exec.signal.answer_next(:failed(:denied))
  _ = play_beside(main, () => stall_for(2s, 30))
  expect story_after_start()
    == "postponed nightly, paused nightly, paused tests, "
      + "shutting down, woken tests, woken nightly, {all_exited}"
}

test "a restart is given up if the program has gone, but not if the machine is short of processes" {
  (cause, ending, exit_code) = each<(system.FsError, Text, u8)>(
    (:missing, "failed nightly, shutting down, exited release, exited tests", 1),
    (:busy, "postponed nightly, restarted nightly, shutting down, {all_exited}", 0),
  )
  expect play_beside(main, () => {
    stall_for(15s, 10)
    Exec.spawn.answer_next(:failed(cause))
    stall_for(30s, 0)
  }) == exit_code

  expect story_after_start() == "paused nightly, stopped nightly, exited nightly, {ending}"
}

// The story, with the milliseconds from `began` to each record's time.
fn timed_events(began: Moment) -> List<Text> {
  log_lines().map(line => {
    made = time.parse(field_of(line, "time") else "") else panic("this has no time: {line}")
    "{(made - began).ms()} {event_of(line)} {field_of(line, "some_avg10") else "-"}"
  })
}

type SpellMs = Int where 0 <= it <= 20_000
type Outages = List<(system.FsError?, SpellMs)> where it.size <= 6

// Sheds and restores every worker, while the log fails in these ways for these times.
fn run_with_outages(outages: Outages) -> (List<Text>, List<unix.SignalKind>) {
  Stderr.bytes.clear()
  Exec.signals.clear()
  began = Moment.from_ms(Clock.now().ms())
  exit_code = play_beside(main, () => {
    tasks.cancel_when(
      () => {
        stall_for(13s, 70)
        stall_for(27s, 0)
      },
      () => {
        for (failure, ms) in outages {
          Stderr.failure = failure
          _ = tasks.sleep(1ms * ms)
        }

        _ = tasks.sleep(forever)
      },
    )
    Stderr.failure = none
  })

  expect exit_code == 0
  (timed_events(began), copy Exec.signals)
}

test "whenever the log fails, the same is done at the same times, and is all logged" (
  outages: Outages,
) {
  sim.set_max_delay(0ms)
  expected = run_with_outages([])
  expect expected.0.has("1000 paused nightly 70.00")
    and expected.0.has("36000 restarted tests 0.00")
  expect run_with_outages(outages) == expected
}

fn end_workers_at_10s() {
  for name in ["nightly", "release"] { last_for(name, 10s) }
  last_for("tests", 10s, code: 3)
}

test "with no signal, the exit waits for the last records, however long they take" {
  end_workers_at_10s()
  Stderr.failure = :full
  (exit_code, _) = tasks.all(
    () => main(),
    () => {
      _ = tasks.sleep(10m)
      Stderr.failure = none
    },
  )
  expect exit_code == 1 and events().size == 6
}

test "the exit doesn't wait for a reader that has gone" {
  end_workers_at_10s()
  Stderr.failure = each(:closed, :other)
  began = Clock.monotonic()
  expect main() == 1 and (Clock.monotonic() - began).seconds() == 10
}

test "after a signal, the exit waits until 5 seconds after the last worker has gone" {
  // The signal comes before the workers end by themselves, soon after, or long after.
  (signal_at, exit_at, exit_code) = each<(Duration, Int, u8)>((2s, 7, 0), (12s, 15, 1), (1m, 60, 1))
  end_workers_at_10s()
  Stderr.failure = :full
  Signals.after(signal_at, :term)
  began = Clock.monotonic()
  tasks.each_index(1, _ => { _ = main() })
  expect (Clock.monotonic() - began).seconds() == exit_at
  expect tasks.Exit.quit(code: exit_code) called
}

test "records that can be written within those 5 seconds are" {
  Stderr.failure = :full
  Signals.after(2s, :term)

  // main may quit, which a test only outlives if that's in a task.
  tasks.each_index(2, task => if task == 0 {
    expect main() == 0
  } else {
    _ = tasks.sleep(6500ms)
    Stderr.failure = none
  })

  expect story_after_start() == "shutting down, {all_exited}"
}

test "of 10,005 records that can't be written, the last 5 are counted in their place" {
  set_time_limit(120s)
  sim.set_max_delay(0ms)
  for name in ["nightly", "tests", "release"] { last_for(name, 24h) }
  Stderr.failure = :full
  _ = play_beside(main, () => {
    // The workers' starts are the first three, and each rejected reading is another.
    show_for(10_002s, [])
    stall_for(1s, 0)
    Stderr.failure = none
    stall_for(1m, 0)
  })

  story = events()
  expect story[..3] == ["started release", "started tests", "started nightly"]
  expect story[3..10_000].all(event => event == "reading rejected")
  expect story[10_000..].join(", ") == "records dropped, shutting down, {all_exited}"
  expect field_of(log_lines()[10_000], "count") == "5"
}

fn log_to(path: Str) { Env.arguments = ["farm.json", "--log", copy path] }

fn lines_in(path: Str) -> List<Text> { Fs.files[path].utf8_lossy().lines().map(line => copy line) }

test "with --log, the records are added to that file, on lines of their own, and go nowhere else" {
  log_to("log")
  earlier = each<Str?>(none, "", "a line\n", "a line")
  if earlier is some(text) { Fs.files["log"] = copy text.bytes }
  expect play_beside(main, () => stall_for(2s, 10)) == 0

  kept = (earlier else "").lines()
  expect lines_in("log")[..kept.size] == kept.map(line => copy line)
  expect lines_in("log")[kept.size..].map(event_of).join(", ")
    == "started release, started tests, started nightly, paused nightly, "
      + "shutting down, woken nightly, {all_exited}"
  expect Stderr.bytes.is_empty() and Log.lines.is_empty()
}

test "a device can be the log" {
  log_to("/dev/console")
  Fs.files["/dev/console"] = []
  end_workers_at_10s()
  expect main() == 1 and lines_in("/dev/console").size == 6
}

test "if the log can't be opened, nothing is started" {
  log_to("missing/log")
  expect main() == 2 and Exec.calls.is_empty()
  expect Log.lines == [`shedder: "missing/log": no such file or folder`]
}

test "with --log, the reason that it can't begin is in the file and on standard error" {
  log_to("log")
  Exec.register("tests", Script { runnable: false })
  reason = "can't start tests: its command isn't a program"
  expect main() == 2
  expect Log.lines == ["shedder: {reason}"]
  expect lines_in("log").any(line => field_of(line, "reason") == reason)
}

type FreeBytes = Int where 0 <= it <= 1500

test "wherever the disk fills, the file has only whole records, and the rest follow" (
  free_bytes: FreeBytes,
) {
  log_to("log")
  Fs.free_bytes = free_bytes
  _ = play_beside(main, () => {
    stall_for(3s, 70)
    expect Exec.signals == [:stop, :stop, :stop]
    expect Fs.files["log"].last() is none | some('\n')
    Fs.free_bytes = 1_000_000
  })

  expect lines_in("log").map(event_of).join(", ")
    == "started release, started tests, started nightly, "
      + "paused nightly, paused tests, paused release, "
      + "shutting down, woken release, woken tests, woken nightly, {all_exited}"
}

test "if a part of a record can't be taken back, the whole one gets a line of its own" {
  log_to("log")
  Fs.free_bytes = 10
  Disk.resize.answer_next(:failed(:denied))
  _ = play_beside(main, () => { Fs.free_bytes = 1_000_000 })
  expect lines_in("log")[0].size == 10 and event_of(lines_in("log")[1]) == "started release"
}

test "a write that fails just once at the exit loses no record" {
  end_workers_at_10s()
  (exit_code, _) = tasks.all(
    () => main(),
    () => {
      _ = tasks.sleep(9s)
      Stderr.write.answer_next(:failed(:other))
    },
  )
  expect exit_code == 1 and events().size == 6
}

// A number of any size that a config can hold.
data Magnitude { shift: Shift }
type Shift = Int where 0 <= it <= 62

fn Magnitude.value(self) -> Int { Int.max_value() >> @shift }

const time_settings: List<Text> = [
  "stop_after", "restore_after", "step", "shutdown_grace", "retry_after",
]

test "whatever its times are, a config is refused by name, or is run to the end" (
  times: [Magnitude?; 5],
) {
  settings = List.filled_by(times.size, at => {
    "\"{time_settings[at]}_seconds\": {times[at]?.value() else 1}"
  })

  start = farm.cut_text(`"stop_after_seconds"`).0.replace(`"command"`, `"retries": 1, "command"`)
  Fs.files["farm.json"] = concat([start, settings.join(", "), "}"])
  Exec.register_once("release", Script { code: 3 })

  // This has a retry, stops, restores and a shutdown, unless their times are too long.
  exit_code = play_beside(main, () => {
    stall_for(5s, 30)
    stall_for(5s, 0)
  })

  if Exec.calls.is_empty() {
    expect exit_code == 2 and Log.lines.any(line => line.contains("shutdown_grace_seconds"))
    expect times[3] is some(grace) and grace.value() > 576_460_752_303
  } else {
    expect exit_code == 0 and has_logged("will retry") and has_logged("shutting down")
  }
}
