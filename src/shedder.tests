// The event loop with fake workers, which let a test see which worker each call was for.
import sim
import sockets { FakeSignals }
import system { Disks, FakeDisk, FakeLog }
import ./config { WorkerConfig }
import ./fake_workers { FakeWorkers }
import ./scenes { has_logged, play, stall_for }
import ./thresholds { Threshold }
import ./workers { CannotSignal }

// Workers 1 and 3 tie, so they're shed in the order 1, 3, 0, 2.
const priorities: List<Int> = [2, 1, 3, 1]

pub fn farm() -> Config {
  Config {
    workers: List.filled_by(priorities.size, id => {
      WorkerConfig { name: "w{id}", priority: priorities[id], command: ["work"] }
    }),
    thresholds: [
      Threshold { average: :some_avg10, high: 10, low: 5, up_to_priority: 1 },
      Threshold { average: :some_avg10, high: 30, low: 5, up_to_priority: 2 },
      Threshold { average: :some_avg10, high: 60, low: 5, up_to_priority: 3 },
    ],
    stop_after_seconds: 5,
    restore_after_seconds: 8,
    step_seconds: 2,
  }
}

with Fs, Disk, Disks, FileInfo, FileControl = FakeDisk.new(),
  Signals = FakeSignals.new(),
  Requests = mailbox.new(),
  Log = FakeLog.new(),
  Workers = FakeWorkers { fixed_config: farm() }

// What was done to the workers between the start and the shutdown, such as "pause 1".
fn story_after_start() -> Text {
  Workers.story[priorities.size..]
    .filter(deed => deed.verb != "term")
    .map(deed => "{deed.verb} {deed.id}")
    .join(", ")
}

fn count_logged(message: Str) -> Int {
  Log.lines.count(line => line.contains(": {message} worker="))
}

test "a paused worker that something else kills is restarted in its turn" {
  outcome = play(farm(), () => {
    stall_for(1s, 10)
    Workers.end(3, :killed(9))
    stall_for(15s, 0)
  })

  expect story_after_start() == "pause 1, pause 3, start 3, resume 1"
  expect outcome == :no_worker_failed and count_logged("killed while paused") == 1
}

test "a paused worker that something else kills isn't stopped, and holds up no other stop" {
  (killed, other) = each((1, 3), (3, 1))
  _ = play(farm(), () => {
    stall_for(1s, 10)
    Workers.end(killed, :killed(9))
    stall_for(6s, 10)
    expect story_after_start() == "pause 1, pause 3, kill {other}"
    stall_for(10s, 10)
    stall_for(10s, 0)
    expect story_after_start() == "pause 1, pause 3, kill {other}, start 3"
    stall_for(2s, 0)
  })

  expect story_after_start() == "pause 1, pause 3, kill {other}, start 3, start 1"
  expect count_logged("killed while paused") == 1 and count_logged("stopped") == 1
}

test "a paused worker that has lost a process uses no step, however slow it is to die" {
  sim.set_max_delay(0ms)
  is_shut_down_first = each(false, true)
  outcome = play(farm(), () => {
    // It's found at the reading that would have stopped it.
    stall_for(5s, 10)
    Workers.jobs[1].is_dying = true
    stall_for(1s, 10)
    expect story_after_start() == "pause 1, pause 3, kill 3"
    stall_for(10s, 10)
    if is_shut_down_first { return }
    Workers.end(1, :killed(9))
    stall_for(12s, 0)
    expect story_after_start() == "pause 1, pause 3, kill 3, start 3, start 1"
  })

  expect outcome is :no_worker_failed and count_logged("woken") == 0
  expect logged_fields(["killed while paused"]) == ["{fields_for(1)} signal=9"]
  expect not logged_fields(["exited"]).has("{fields_for(1)} signal=9")
}

test "a running worker that has ended is never shed or restarted" {
  status = each<exec.ExitStatus>(:exited(0), :exited(1), :killed(9))
  outcome = play(farm(), () => {
    Workers.end(1, status)
    stall_for(2s, 10)
    stall_for(15s, 0)
  })

  expect story_after_start() == "pause 3, resume 3"
  expect (outcome == :no_worker_failed) == (status is :exited(0))
}

test "a worker that finished just as it was paused isn't run twice" {
  _ = play(farm(), () => {
    stall_for(1s, 10)
    Workers.end(1, :exited(0))
    stall_for(15s, 0)
  })

  expect story_after_start() == "pause 1, pause 3, resume 3"
}

test "a worker that dies while others are being paused has failed, and isn't logged as paused" {
  Workers.pause_delay_ms = 400
  outcome = play(farm(), () => {
    stall_for(1s, 30)
    Workers.end(0, :killed(each(9, 11)))
    stall_for(20s, 0)
  })

  expect story_after_start() == "pause 1, pause 3, resume 3, resume 1"
  expect outcome is :worker_failed and count_logged("paused") == 2 and count_logged("failed") == 1
}

test "a worker that crashed just as it was paused has failed" {
  outcome = play(farm(), () => {
    stall_for(1s, 10)
    Workers.end(1, :killed(11))
    stall_for(15s, 0)
  })

  expect story_after_start() == "pause 1, pause 3, resume 3" and outcome is :worker_failed
}

test "a pause that fails is tried again before any more important worker is paused" {
  Workers.pause.answer_next(:failed(CannotSignal { signal: :stop, cause: :denied }))
  _ = play(farm(), () => stall_for(2s, 30))
  expect story_after_start() == "pause 1, pause 3, pause 0" and count_logged("postponed") == 1
}

test "a pause that fails holds back the rest of its priority, and those before it are logged" {
  refusal = CannotSignal { signal: :stop, cause: :denied }
  Workers.pause.answer_next(:pausing)
  Workers.pause.answer_next(:failed(refusal))
  Workers.pause.answer_next(:paused)
  Workers.pause.answer_next(:failed(refusal))
  _ = play(farm(), () => {
    stall_for(1s, 30)
    expect count_logged("paused") == 1 and count_logged("postponed") == 1
    expect Workers.pause.calls.map(call => call.args.id) == [1, 3, 1, 3]
    stall_for(1s, 30)
    expect count_logged("paused") == 3
  })
}

test "a resume that fails is tried again before any other" {
  Workers.resume.answer_next(:failed(CannotSignal { signal: :cont, cause: :other }))
  _ = play(farm(), () => {
    stall_for(1s, 10)
    stall_for(15s, 0)
  })

  expect story_after_start() == "pause 1, pause 3, resume 3, resume 1"
  expect count_logged("postponed") == 1 and count_logged("resumed") == 2
}

test "a worker that's woken from outside is paused again before a more important one is" {
  _ = play(farm(), () => {
    stall_for(1s, 10)
    Workers.wake(1)
    stall_for(2s, 30)
  })

  expect story_after_start() == "pause 1, pause 3, pause 1, pause 0"
  expect count_logged("paused again") == 1
  expect Log.lines.any(line => line.contains("paused again") and line.contains("some_avg10=30.00"))
}

test "a woken worker is paused again whatever the reading, and keeps its turn" {
  stall = each<Int?>(0, 7, none)
  _ = play(farm(), () => {
    stall_for(1s, 10)
    Workers.wake(1)
    stall_for(1s, stall)
    expect not Workers.is_running(1)
    stall_for(15s, 0)
  })

  expect story_after_start() == "pause 1, pause 3, pause 1, resume 3, resume 1"
}

test "a worker that keeps being woken is still stopped on time" {
  sim.set_max_delay(0ms)
  _ = play(
    farm(),
    () => for _ in 0..6 {
      stall_for(1s, 10)
      Workers.wake(1)
    },
  )

  expect story_after_start() == "pause 1, pause 3, {"pause 1, ".repeat(5)}kill 1"
}

test "a woken worker that can't be paused again holds back the more important ones" {
  _ = play(farm(), () => {
    stall_for(1s, 10)
    Workers.wake(3)
    Workers.pause.answer_next(:failed(CannotSignal { signal: :stop, cause: :denied }))
    stall_for(1s, 30)
    expect story_after_start() == "pause 1, pause 3" and count_logged("postponed") == 2
    stall_for(1s, 30)
  })

  expect story_after_start() == "pause 1, pause 3, pause 3, pause 0"
}

test "a worker that's partly paused holds back the more important ones, but not its equals" {
  Workers.unlisted.add(1)
  _ = play(farm(), () => {
    stall_for(2s, 30)
    expect story_after_start() == "pause 1, pause 3, pause 1" and count_logged("postponed") == 2
    Workers.unlisted.clear()
    stall_for(1s, 30)
  })

  expect story_after_start() == "pause 1, pause 3, pause 1, pause 1, pause 0"
  expect has_logged("is less important, and may still be running")
}

test "a worker that stays partly paused is stopped in time, and the shedding goes on" {
  sim.set_max_delay(0ms)
  Workers.unlisted.add(1)
  _ = play(farm(), () => stall_for(7s, 30))
  expect story_after_start() == "pause 1, pause 3, {"pause 1, ".repeat(5)}kill 1, pause 0"
}

test "a worker that's partly paused holds back no restore" {
  Workers.unlisted.add(1)
  _ = play(farm(), () => {
    stall_for(1s, 10)
    stall_for(15s, 0)
  })

  expect story_after_start().replace("pause 1, ", "") == "pause 3, resume 3, resume 1"
}

test "a pause that comes late, as on a machine that's thrashing, still gets its whole time to help" {
  Workers.pause_delay_ms = 3000
  _ = play(farm(), () => {
    // The two pauses are over 6 seconds after the first high reading, so the 5 seconds end at 11.
    stall_for(11s, 10)
    expect story_after_start() == "pause 1, pause 3"
    stall_for(1s, 10)
    expect story_after_start() == "pause 1, pause 3, kill 1"
  })
}

test "a stop that comes late still gets its whole step to help" {
  sim.set_max_delay(0ms)
  _ = play(farm(), () => {
    stall_for(5s, 10)

    // Worker 1 is due to be stopped at the next reading, but pausing it again takes 3 seconds.
    Workers.wake(1)
    Workers.pause_delay_ms = 3000
    stall_for(5s, 10)
    expect story_after_start() == "pause 1, pause 3, pause 1, kill 1"
    stall_for(1s, 10)
    expect story_after_start() == "pause 1, pause 3, pause 1, kill 1, kill 3"
  })
}

test "a restart that fails is tried again in order, unless the program is at fault" {
  is_permanent = each(false, true)
  outcome = play(farm(), () => {
    stall_for(10s, 10)
    Workers.start.answer_next(:failed(CannotStart { name: "w3", reason: "no", is_permanent }))
    stall_for(15s, 0)
  })

  restarts = if is_permanent { "start 1" } else { "start 3, start 1" }
  expect story_after_start() == "pause 1, pause 3, kill 1, kill 3, {restarts}"
  expect (outcome == :worker_failed) == is_permanent
}

test "a restart that's given up uses its turn, so the next worker comes back no sooner" {
  _ = play(farm(), () => {
    stall_for(10s, 10)
    Workers.start.answer_next(:failed(CannotStart { name: "w3", reason: "no", is_permanent: true }))
    stall_for(10s, 0)
    expect count_logged("failed") == 1 and count_logged("restarted") == 0
    stall_for(1s, 0)
    expect count_logged("restarted") == 1
  })
}

test "a stopped worker isn't restarted while its last process is still there" {
  sim.set_max_delay(0ms)
  Workers.ignores_kills = true
  _ = play(farm(), () => {
    stall_for(6s, 10)
    stall_for(15s, 0)
    expect story_after_start() == "pause 1, pause 3, kill 1, resume 3"
    Workers.end(1, :killed(9))
    stall_for(1s, 0)
  })

  expect story_after_start() == "pause 1, pause 3, kill 1, resume 3, start 1"
}

table Spell  | stall: Int? {
  calm       | 0
  between    | 7
  mild       | 10
  heavy      | 30
  severe     | 60
  unreadable | none
}

type SpellSeconds = Int where 1 <= it <= 12
type Weather = List<(Spell, SpellSeconds)> where it.size <= 12

// The workers that are shed, going only by the calls so far, in the order in which they were
// paused.
fn shed_so_far() -> List<Size> {
  var changes = Workers.pause.calls.map(call => (call.start_index, call.args.id, true))
  for call in Workers.resume.calls { changes.push((call.start_index, call.args.id, false)) }
  for call in Workers.start.calls { changes.push((call.start_index, call.args.id, false)) }

  var shed = List<Size>()
  for (_, id, is_pause) in changes.sorted() {
    if is_pause { shed.push(id) } else { shed.retain(other => other != id) }
  }

  shed
}

fn runs_nothing_below(id: Size) -> Bool {
  every other, priority in priorities { priority >= priorities[id] or shed_so_far().has(other) }
}

test "whatever the pressure does, the order holds and each decision is logged" (weather: Weather) {
  _ = play(farm(), () => {
    // The last two spells shed every worker, and then bring them all back.
    for (spell, seconds) in weather + [(:severe, 8), (:calm, 12), (:calm, 12)] {
      stall_for(1s * seconds, spell.stall)
    }
  })

  expect before Workers.pause(id) { runs_nothing_below(id) and not shed_so_far().has(id) }
  expect before Workers.kill(id) { runs_nothing_below(id) and shed_so_far().has(id) }
  expect before Workers.resume(id) { shed_so_far().last() == id }
  expect before Workers.start(id, _) {
    Workers.start.calls.size < priorities.size or shed_so_far().last() == id
  }

  expect Workers.kill called and shed_so_far().is_empty()
  expect count_logged("paused") == Workers.pause.calls.size
  expect count_logged("stopped") == Workers.kill.calls.size
  expect count_logged("resumed") == Workers.resume.calls.size
  expect count_logged("restarted") == Workers.start.calls.size - priorities.size
}

// Worker 2 is left alone, so that the run lasts as long as the scene.
table Victim | id: Size {
  first      | 1
  second     | 3
  third      | 0
}

type Mishap = woken(Victim) | unlisted(Victim) | finishes(Victim) | killed(Victim) | pause_refused
type Mishaps = List<(Mishap, Spell, SpellSeconds)> where it.size <= 12

fn suffer(mishaps: Mishaps) {
  stall_for(1s, 10)
  for (mishap, spell, seconds) in mishaps {
    match mishap {
      :woken(victim) => Workers.wake(victim.id)
      :unlisted(victim) => Workers.unlisted.add(victim.id)
      :finishes(victim) => Workers.end(victim.id, :exited(0))
      :killed(victim) => Workers.end(victim.id, :killed(9))
      :pause_refused =>
        Workers.pause.answer_next(:failed(CannotSignal { signal: :stop, cause: :denied }))
    }

    stall_for(1s * seconds, spell.stall)
  }
}

// The fake checks the order at each pause and stop, and that there's something to stop.
test "whatever befalls the workers, none is shed while a less important one runs" (
  mishaps: Mishaps,
) {
  _ = play(farm(), () => {
    suffer(mishaps)

    // Once the trouble is over, every worker is shed, and then each one that's left comes back.
    Workers.unlisted.clear()
    stall_for(1s * (mishaps.size + 1), 60)
    expect every id in 0..priorities.size { not Workers.is_running(id) }
    stall_for(20s, 0)
    expect Workers.is_running(2) and not Workers.live_jobs().any(job => job.is_paused)
  })
}

// The fields of each line that has one of these messages.
fn logged_fields(messages: [Str]) -> List<Text> {
  Log.lines.filter_map(line => {
    (_, rest) = line.cut_text(": ")
    (message, fields) = (try rest).cut_text(" worker=")
    if messages.has(message) { copy try fields } else { none }
  })
}

fn fields_for(id: Size) -> Text { "\"w{id}\" priority={priorities[id]}" }

fn fields_of_exit(exit: Exit) -> Text {
  match exit.status {
    :exited(code) => "{fields_for(exit.id)} exit_code={code}"
    :killed(signal) => "{fields_for(exit.id)} signal={signal}"
    else => panic("no test ends a worker that way")
  }
}

test "whatever state the workers are in at shutdown, the log has each waking and each exit" (
  mishaps: Mishaps,
  ignores_kills: Bool,
) {
  Workers.ignores_kills = ignores_kills
  outcome = play(farm(), () => suffer(mishaps))
  expect Workers.live_jobs().is_empty()
  expect logged_fields(["woken"]) == Workers.woken_to_exit.map(fields_for)
  expect logged_fields(["exited", "finished", "failed", "killed while paused"])
    == Workers.all_exits.map(fields_of_exit)

  // No exit at shutdown is a failure.
  expect (outcome is :worker_failed) == (count_logged("failed") > 0)
  at = Log.lines.find_where(line => line.contains("shutting down")) else panic("it's logged")
  expect not Log.lines[at..].any(line => line.contains("failed"))
}

type DelayMs = Int where 0 <= it <= 4000
type Delays = List<(DelayMs, Victim)> where it.size <= 12

// The fake checks the waits at each stop.
test "however the shedder is held up, each pause and stop gets its time to help" (delays: Delays) {
  _ = play(farm(), () => {
    stall_for(4s, 30)
    for (delay_ms, victim) in delays {
      Workers.pause_delay_ms = delay_ms
      Workers.wake(victim.id)
      stall_for(1s, 30)
    }

    stall_for(30s, 30)
  })

  expect Workers.kill.calls.size == 3
}

table Cause | status: exec.ExitStatus {
  finishes  | :exited(0)
  errs      | :exited(1)
  crashes   | :killed(11)
  is_killed | :killed(9)
}

type Deaths = List<(Spell, DelayMs, Victim, Cause)> where it.size <= 8

test "however late a death is seen, it counts by what the worker was doing" (
  deaths: Deaths,
  pause_delay_ms: DelayMs,
) {
  Workers.pause_delay_ms = pause_delay_ms
  _ = play(farm(), () => {
    var expected = List<(Str, Exit)>()
    stall_for(600ms, 30)
    for (spell, delay_ms, victim, cause) in deaths {
      stall_for(1ms * delay_ms, spell.stall)
      id = victim.id
      if Workers.is_running(id) {
        message = if cause is :finishes { "finished" } else { "failed" }
        expected.push((message, Exit { id, status: cause.status }))
        Workers.end(id, cause.status)
      } else if Workers.jobs[id].is_paused {
        expected.push(("killed while paused", Exit { id, status: :killed(9) }))
        Workers.end(id, :killed(9))
      }
    }

    stall_for(40s, 0)
    for message in ["finished", "failed", "killed while paused"] {
      exits = expected.filter(death => death.0 == message).map(death => death.1)
      expect logged_fields([message]).sorted() == exits.map(fields_of_exit).sorted()
    }

    for id in 0..priorities.size {
      has_ended = expected.any(death => death.1.id == id and death.0 != "killed while paused")
      expect Workers.is_running(id) == not has_ended
    }
  })
}
