import ./helpers { reading_of }
import ./pressure { Percent }

const ladder: List<Threshold> = [
  Threshold { average: :some_avg10, high: 10, low: 5, up_to_priority: 1 },
  Threshold { average: :some_avg10, high: 30, low: 5, up_to_priority: 2 },
  Threshold { average: :some_avg10, high: 60, low: 5, up_to_priority: 3 },
]

const short_times = HoldTimes { stop_after: 3s, restore_after: 4s, step: 2s }

fn policy_for(priorities: [Int], times: HoldTimes = short_times) -> Policy {
  Policy.new(priorities, ladder, times, Clock.monotonic())
}

// Takes one reading, carries out all that it calls for, and describes that.
fn Policy.react(edit self, stall: Percent?, after: Duration = 1s) -> Text {
  @observe(@now + after, stall.map(percent => reading_of(percent)))
  var done = List<Text>()
  while @next_decision() is some(decision) {
    @record(decision, @now)
    done.push("{decision.action.name} {decision.worker.id}")
  }

  done.join(", ")
}

// Takes the same reading each second, and returns what happened at each, with "|" between them.
fn Policy.react_for(edit self, seconds: Size, stall: Percent) -> Text {
  var done = List<Text>()
  for _ in 0..seconds { done.push(@react(stall)) }
  done.join("|")
}

test "as pressure rises, the least important workers are paused first" {
  var policy = policy_for([3, 1, 9, 2])
  expect policy.react(9.99) == ""
  expect policy.react(10) == "pause 1"
  expect policy.react(100) == "pause 3, pause 0"
}

test "workers of one priority are paused in the order in which they're listed" {
  var policy = policy_for([1, 0, 1, 1])
  expect policy.react(10) == "pause 1, pause 0, pause 2, pause 3"
}

test "the pauses of one priority are decided together, and anything else alone" {
  var policy = policy_for([1, 2, 1, 1])
  expect policy.next_decisions() == []
  policy.observe(policy.now + 1s, reading_of(30))
  expect policy.next_decisions().map(decision => decision.worker.id) == [0, 2, 3]
  expect policy.react(10) == "pause 0, pause 2, pause 3"
  policy.observe(policy.now + 3s, reading_of(30))
  expect policy.next_decisions().map(decision => decision.action) == [:stop]
}

test "after the hold time, workers come back in reverse, a step apart" {
  var policy = policy_for([3, 1, 2])
  _ = policy.react(60)
  expect policy.react_for(11, 0) == "||||restore 0||restore 2||restore 1||"
}

test "nothing changes between the low mark and the high one" {
  var policy = policy_for([1, 2])
  _ = policy.react(10)
  expect policy.react_for(6, 5) == "|||||"
}

test "a reading that isn't low, or is rejected, starts the hold time again" {
  var policy = policy_for([1])
  _ = policy.react(10)
  expect policy.react_for(4, 0) == "|||"
  expect policy.react(each<Percent?>(5, none)) == ""
  expect policy.react_for(5, 0) == "||||restore 0"
}

test "time without readings doesn't count as low" {
  var policy = policy_for([1])
  _ = policy.react(10)
  _ = policy.react(0)
  expect policy.react(0, after: 1h) == ""
  expect policy.react_for(4, 0) == "|||restore 0"
}

test "pressure that returns halfway through restoring pauses the restored workers again" {
  var policy = policy_for([1, 2])
  _ = policy.react(30)
  expect policy.react_for(5, 0) == "||||restore 1"
  expect policy.react(30) == "pause 1"
  expect policy.react_for(7, 0) == "||||restore 1||restore 0"
}

test "a decision that isn't carried out holds back the later ones" {
  var policy = policy_for([1, 2])
  for _ in 0..2 {
    policy.observe(policy.now + 1s, reading_of(30))
    expect policy.next_decision()?.worker == Worker { id: 0, priority: 1 }
  }
}

test "paused workers are stopped, a step apart, if their threshold stays reached" {
  var policy = policy_for([2, 1, 3])
  expect policy.react_for(9, 30) == "pause 1, pause 0|||stop 1||stop 0|||"
}

test "a worker isn't stopped if pausing brought pressure under its threshold" {
  var policy = policy_for([1, 2])
  _ = policy.react(30)
  expect policy.react_for(8, 29.99) == "||stop 0|||||"
}

test "a dip, or a rejected reading, starts the wait for a stop again" {
  var policy = policy_for([1])
  expect policy.react_for(3, 10) == "pause 0||"
  expect policy.react(each<Percent?>(9.99, none)) == ""
  expect policy.react_for(4, 10) == "|||stop 0"
}

test "a pause that was held up still gets its whole time to help" {
  var policy = policy_for([1])
  for _ in 0..10 { policy.observe(policy.now + 1s, reading_of(10)) }
  expect policy.react_for(4, 10) == "pause 0|||stop 0"
}

test "stopped workers come back last, and are paused before they're stopped again" {
  var policy = policy_for([1, 2])
  expect policy.react_for(4, 30) == "pause 0, pause 1|||stop 0"
  expect policy.react_for(7, 0) == "||||restore 1||restore 0"
  expect policy.react_for(4, 10) == "pause 0|||stop 0"
}

test "a worker that's killed while paused uses no step, and comes back in its turn" {
  var policy = policy_for([1, 2], HoldTimes { stop_after: 3s, restore_after: 2s, step: 5s })
  expect policy.react_for(2, 50) == "pause 0, pause 1|"
  policy.mark(0, :stopped)
  expect policy.react_for(9, 50) == "|stop 1|||||||"
  expect policy.react_for(8, 0) == "||restore 1|||||restore 0"
  expect policy.react_for(4, 10) == "pause 0|||stop 0"
}

test "a worker that has ended is skipped, whatever state it was in" {
  var policy = policy_for([1, 1, 2, 3, 3])
  expect policy.react_for(4, 30) == "pause 0, pause 1, pause 2|||stop 0"
  for id in [0, 2, 3] { policy.forget(id) }
  expect policy.react_for(2, 60) == "pause 4|stop 1"
  expect policy.react_for(9, 0) == "||||restore 4||restore 1||"
  for id in [1, 4] { policy.forget(id) }
  expect not policy.has_workers() and policy.react(100) == ""
}

test "a shed worker that ends doesn't let a run with higher figures restore the next one sooner" {
  var lower = policy_for([1, 2]), higher = policy_for([1, 2])
  expect lower.react(30) == "pause 0, pause 1" and higher.react(30) == "pause 0, pause 1"
  expect lower.react(0) == "" and higher.react(5) == ""
  expect lower.react_for(4, 0) == "|||restore 1" and higher.react_for(4, 0) == "|||"
  lower.forget(1)
  higher.forget(1)
  expect lower.react_for(2, 0) == "|restore 0"
  expect higher.react_for(2, 0) == "|restore 0"
}

test "a new worker is shed before the older ones of its priority, and so is one that's moved" {
  var policy = policy_for([1, 2, 3])
  policy.admit(Worker { id: 3, priority: 1, rank: -1 })
  policy.move(Worker { id: 2, priority: 1, rank: -2 })
  expect policy.react(30) == "pause 2, pause 3, pause 0, pause 1"
}

test "a new worker is held if one of its priority or higher is shed, and comes in its turn" {
  var policy = policy_for([1, 2, 3])
  _ = policy.react(30)
  for priority in 1..=3 {
    policy.admit(Worker { id: 2 + priority, priority, rank: -1 })
  }

  expect [3, 4, 5].map(id => policy.state_of(id)) == [:held, :held, :running]
  expect policy.react_for(8, 30) == "||stop 0||stop 1|||"
  expect policy.react_for(11, 0) == "||||restore 1||restore 4||restore 0||restore 3"
  expect policy.react_for(4, 10) == "pause 3, pause 0|||stop 3" and policy.state_of(3) is :stopped
}

test "the waits go on under new times, and begin again under new thresholds" {
  (stall, action) = each<(Percent, Str)>((0, "restore"), (10, "stop"))
  var policy = policy_for([1], HoldTimes { stop_after: 1h, restore_after: 1h, step: 2s })
  _ = policy.react(10)
  _ = policy.react_for(10, stall)
  (thresholds, delay) = each((ladder, ""), (ladder.reversed(), "|||"))
  policy.change_settings(thresholds, HoldTimes { stop_after: 3s, restore_after: 3s, step: 2s })
  expect policy.react_for(delay.size + 1, stall) == "{delay}{action} 0"
}

// A slow, plain version of the rules, which looks back through every reading. Times are in seconds.
type Model {
  priorities: List<Int>,
  // Most recent last. A stall is none if the reading was rejected.
  readings: List<(Int, Percent?)> = [],
  // Of two with one priority, the one that's nearer the front is shed first.
  running: List<Size>,
  // In the order in which they were paused, each with the time of that.
  shed: List<(Size, Int)> = [],
  stopped: Set<Size> = Set(),
  next_stop: Int = 0,
  next_restore: Int = 0,
}

fn Model.now(self) -> Int { @readings.last()?.0 else 0 }

fn Model.calls_for(self, stall: Percent?, id: Size) -> Bool {
  stall is some(percent) and match @priorities[id] {
    1 => percent >= 10
    2 => percent >= 30
    else => false
  }
}

fn Model.has_been_high(self, id: Size) -> Bool {
  first = @readings.find_last_where(((time, _)) => time <= @now() - 3) else return false
  @readings[first..].all(((_, stall)) => @calls_for(stall, id))
}

fn Model.has_been_low(self) -> Bool {
  first = @readings.find_last_where(((time, _)) => time <= @now() - 4) else return false
  @readings[first..].all(((_, stall)) => stall is some(percent) and percent < 5)
    and every at in first + 1..@readings.size { @readings[at].0 - @readings[at - 1].0 <= 3 }
}

fn Model.react(edit self, stall: Percent?, after: Int) -> Text {
  now = @now() + after
  @readings.push((now, stall))
  var done = List<Text>()
  if @shed.first_where(((id, _)) => not @stopped.has(id)) is some((id, paused_at)) {
    if @has_been_high(id) and now - paused_at >= 3 and now >= @next_stop {
      @stopped.add(id)
      @next_stop = now + 2
      done.push("stop {id}")
    }
  }

  for id in @running.filter(id => @calls_for(stall, id)).sorted_by(id => @priorities[id]) {
    @running.retain(other => other != id)
    @shed.push((id, now))
    @next_restore = 0
    done.push("pause {id}")
  }

  if @has_been_low() and now >= @next_restore and @shed.pop() is some((id, _)) {
    @stopped.swap_remove(id)
    @running.insert(0, id)
    @next_restore = now + 2
    done.push("restore {id}")
  }

  done.join(", ")
}

// Returns false if the worker had ended already.
fn Model.end(edit self, id: Size) -> Bool {
  was_there = @running.has(id) or @shed.any(((other, _)) => other == id)
  if @shed.last()?.0 == id { @next_restore = @now() + 2 }
  @running.retain(other => other != id)
  @shed.retain(((other, _)) => other != id)
  was_there
}

// Something else kills the worker if it's shed, and then this returns true.
fn Model.kill(edit self, id: Size) -> Bool {
  is_shed = @shed.any(((other, _)) => other == id)
  if is_shed { @stopped.add(id) }
  is_shed
}

fn Model.has_shed_from(self, priority: Int) -> Bool {
  @shed.any(((id, _)) => @priorities[id] >= priority)
}

// Returns the new worker's id.
fn Model.add(edit self, priority: Int) -> Size {
  id = @priorities.size
  @priorities.push(priority)
  if @shed.find_where(((other, _)) => @priorities[other] >= priority) is some(at) {
    @shed.insert(at, (id, @now()))
    @stopped.add(id)
  } else {
    @running.insert(0, id)
  }

  id
}

// Returns false if the worker isn't running, or the change is one to refuse.
fn Model.move(edit self, id: Size, priority: Int) -> Bool {
  if not @running.has(id) or @has_shed_from(priority) { return false }
  @priorities[id] = priority
  @running = [id] + @running.filter(other => other != id)
  true
}

type WorkerId = Int where 0 <= it < 8
type Priority = Int where 1 <= it <= 2
type Repeats = Int where 1 <= it <= 8
type Gap = Int where 1 <= it <= 4

type Step =
  | read(Spell, Repeats)
  | read_late(Spell, Gap)
  | end(WorkerId)
  | kill(WorkerId)
  | add(Priority)
  | move(WorkerId, Priority)
  | change_thresholds

table Spell  | stall: Percent? {
  calm       | 4
  between    | 5
  mild       | 10
  heavy      | 30
  unreadable | none
}

test "the policy makes each decision just when a plain model does" (steps: List<Step>) {
  priorities: List<Int> = [2, 1, 9, 1, 2]
  var policy = policy_for(priorities), model = Model { priorities, running: [0, 1, 2, 3, 4] }

  // Most runs would be too short to reach a stop or a restore without the first and last steps.
  for at, step in [Step.read(:heavy, 4)] + steps + [Step.read(:calm, 8)] {
    (spell, repeats, gap) = match step {
      :read(spell, repeats) => (spell, Int(repeats), 1)
      :read_late(spell, gap) => (spell, 1, Int(gap))
      :end(id) => {
        if model.end(id) { policy.forget(id) }
        continue
      }
      :kill(id) => {
        if model.kill(id) { policy.mark(id, :stopped) }
        continue
      }
      :add(priority) => {
        policy.admit(Worker { id: model.add(priority), priority, rank: -at })
        continue
      }
      :move(id, priority) => {
        if model.move(id, priority) { policy.move(Worker { id, priority, rank: -at }) }
        continue
      }
      :change_thresholds => {
        model.readings = [(model.now(), none)]
        policy.change_settings(policy.thresholds.reversed(), short_times)
        continue
      }
    }

    for _ in 0..repeats {
      expect policy.react(spell.stall, 1s * gap) == model.react(spell.stall, gap)
    }
  }
}
