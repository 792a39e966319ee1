// Decides which worker to shed or restore next. It uses no ports: the caller reports each reading,
// asks for a decision, carries it out and records it.
part policy_comparison

import ./pressure { Reading }
import ./thresholds as levels { Threshold }

// Readings are due every second. After a longer silence than this, nobody knows that pressure
// stayed low meanwhile.
pub const max_reading_gap = 3s

// The rank breaks a tie in priority. A reload gives each worker that it places a lower one than any
// before.
pub data Worker { id: Size, priority: Int, rank: Int = 0 }

// The first workers all have one rank, and of those, the one that's listed first is shed first.
spec fn Worker.is_shed_before(self, other: Worker) -> Bool {
  @priority < other.priority
    or (@priority == other.priority and @rank < other.rank)
    or (@priority == other.priority and @rank == other.rank and @id < other.id)
}

pub fn Worker.shedding_order(self) -> (Int, Int, Size) { (@priority, @rank, @id) }

pub data HoldTimes {
  stop_after: Duration,     // how long pausing a worker gets to help, before it's stopped
  restore_after: Duration,  // how long pressure has to stay low before a worker comes back
  step: Duration,           // the time between two stops, or two restores
} where stop_after > 0s and restore_after > 0s and step > 0s

// A worker is shed in every state but the first.
pub type ShedState =
  | running                       // Or it's waiting for a retry, and isn't shed.
  | paused(since: MonotonicTime)  // On a stalling machine, that may be long after the reading.
  | stopped                       // A stop has killed it, or it died while shed or just before.
  | held                          // It had no process to pause, being new or waiting for a retry.

pub type Action = pause | stop | restore
pub data Decision { action: Action, worker: Worker }

type Entry {
  worker: Worker,
  // Since when every reading has called for shedding this worker.
  high_since: MonotonicTime? = none,
  state: ShedState = :running,
}

data Sample { time: MonotonicTime, reading: Reading? }

pub type Policy {
  pub readonly thresholds: List<Threshold>,
  pub readonly times: HoldTimes,
  // Least important first. Those before `shed` are shed, and the rest run.
  entries: List<Entry>,
  shed: Size = 0,
  // The time of the latest reading.
  pub readonly now: MonotonicTime,
  // Its figures, unless it was rejected or the thresholds have changed since.
  figures: Reading? = none,
  low_since: MonotonicTime? = none,
  // When the latest stop was carried out.
  last_stop: MonotonicTime? = none,
  // The time of the latest restore's reading, so that a slow restart can't leave a run with lower
  // figures behind one with higher.
  last_restore: MonotonicTime? = none,
  // Every reading so far, for the claims about the hold time. A change of the thresholds counts as
  // a rejected one.
  history: ProofOnly<List<Sample>> = proof_only([]),
}
  claim if @history.last() is some(latest) { latest.time == @now }
  claim @figures == if @history.last() is some(latest) { latest.reading } else { none }
  claim if @low_since is some(since) {
    any first in 0..@history.size { @history[first].time == since and @was_low_from(first) }
  }
  claim every entry in @entries {
    if entry.high_since is some(since) {
      any first in 0..@history.size {
        @history[first].time == since and @was_high_from(first, entry.worker.priority)
      }
    }
  }
  claim every entry in @entries {
    (entry.high_since is not none) == @calls_for_shedding(entry.worker)
  }
  claim @shed <= @entries.size
  claim every at, entry in @entries { (entry.state is :running) == (at >= @shed) }
  claim every i in 0..@entries.size {
    every j in i + 1..@entries.size {
      @entries[i].worker.is_shed_before(@entries[j].worker)
        and @entries[i].worker.id != @entries[j].worker.id
    }
  }

// The workers that are shed, in the order in which they were.
pub spec fn Policy.shed_workers(self) -> [Worker] { @entries[..@shed].map(entry => entry.worker) }

// The workers that are paused or running.
pub spec fn Policy.live_workers(self) -> [Worker] {
  @entries.filter(entry => entry.state is :running | :paused(_)).map(entry => entry.worker)
}

pub spec fn Policy.running_workers(self) -> [Worker] {
  @entries[@shed..].map(entry => entry.worker)
}

spec fn Policy.runs_nothing_below(self, priority: Int) -> Bool {
  every at in @shed..@entries.size { @entries[at].worker.priority >= priority }
}

// True if the latest reading was accepted, and reached a threshold that covers this worker.
spec fn Policy.calls_for_shedding(self, worker: Worker) -> Bool {
  @history.last() is some(latest)
    and latest.reading is some(reading)
    and levels.sheds(@thresholds, reading, worker.priority)
}

// True if every reading from this one on was accepted, was low and came on time.
spec fn Policy.was_low_from(self, first: Int) -> Bool {
  every at in 0..@history.size {
    if at >= first {
      @history[at].reading is some(reading)
        and levels.is_low(@thresholds, reading)
        and (at == first or at == 0 or @history[at].time - @history[at - 1].time <= 3s)
    }
  }
}

// True if every reading from this one on was accepted, and called for shedding this priority.
spec fn Policy.was_high_from(self, first: Int, priority: Int) -> Bool {
  every at in 0..@history.size {
    if at >= first {
      @history[at].reading is some(reading) and levels.sheds(@thresholds, reading, priority)
    }
  }
}

// All the workers are running at first. Each one's id is its position in `priorities`.
pub fn Policy.new(
  priorities: [Int],
  take thresholds: List<Threshold>,
  times: HoldTimes,
  now: MonotonicTime,
) -> Policy {
  claim result.shed == 0 and result.entries.size == priorities.size
  claim every id, priority in priorities {
    any entry in result.entries { entry.worker.id == id and entry.worker.priority == priority }
  }

  listed =
    List.filled_by(priorities.size, id => Entry { worker: Worker { id, priority: priorities[id] } })
  entries = listed.sorted_by(entry => entry.worker.shedding_order())
  Policy { thresholds, times, entries, now }
}

spec fn Policy.low_since_after(self, now: MonotonicTime, reading: Reading?) -> MonotonicTime? {
  if reading is some(figures) and levels.is_low(@thresholds, figures) {
    if @low_since is some(since) and now - @now <= max_reading_gap { since } else { now }
  } else {
    none
  }
}

// Takes in the reading at `now`, which is none if it was rejected. That's neither high nor low, so
// it starts every hold time again.
pub fn Policy.observe(edit self, now: MonotonicTime, reading: Reading?) {
  claim @shed_workers() == (old self).shed_workers()
  claim @history == old @history + [Sample { time: now, reading }]
  claim @now == now
  claim @low_since == (old self).low_since_after(now, reading)
  claim @entries.size == (old @entries).size
  claim every at, entry in @entries {
    entry.worker == (old @entries)[at].worker
      and entry.state == (old @entries)[at].state
      and (entry.high_since is not none)
        == (reading is some(figures) and levels.sheds(@thresholds, figures, entry.worker.priority))
  }

  is_low = reading is some(figures) and levels.is_low(@thresholds, figures)
  if not is_low {
    @low_since = none
  } else if @low_since is none or now - @now > max_reading_gap {
    @low_since = now
  }

  for edit entry in @entries {
    is_high = reading is some(figures)
      and levels.reached(@thresholds, figures, entry.worker.priority) is not none
    entry.high_since = if is_high { entry.high_since else now } else { none }
  }

  @now = now
  @figures = reading
  @history = proof_only(@history + [Sample { time: now, reading }])
}

fn Policy.is_pause_due(self) -> Bool {
  @shed < @entries.size and @entries[@shed].high_since is not none
}

fn Policy.has_waited_a_step(self, latest: MonotonicTime?) -> Bool {
  if latest is some(time) { @now - time >= @times.step } else { true }
}

// Returns the position of the least important paused worker, if it's due to be stopped.
fn Policy.due_stop(self) -> Size? {
  at = try @entries[..@shed].find_where(entry => entry.state is :paused(_))
  since = try @entries[at].high_since
  :paused(paused_at) = @entries[at].state else panic("it was found to be paused")
  has_waited = @now - max(since, paused_at) >= @times.stop_after
  if has_waited and @has_waited_a_step(@last_stop) { at } else { none }
}

fn Policy.is_restore_due(self) -> Bool {
  since = @low_since else return false
  @shed > 0 and @now - since >= @times.restore_after and @has_waited_a_step(@last_restore)
}

// Returns the same decision until it's recorded, so one that can't be carried out holds back those
// that must come after it.
pub fn Policy.next_decision(self) -> Decision? {
  // No worker is shed while a less important one runs.
  claim if result is some(decision) and decision.action is not :restore {
    @runs_nothing_below(decision.worker.priority)
  }

  // Whenever a threshold calls for shedding a running worker, a pause is decided. Only a stop may
  // go first.
  claim if any at in @shed..@entries.size { @calls_for_shedding(@entries[at].worker) } {
    result is some(decision) and decision.action is :pause | :stop
  }

  // Only a running worker is paused, and only if a threshold calls for it.
  claim if result is some(decision) and decision.action is :pause {
    @calls_for_shedding(decision.worker)
      and any at in @shed..@entries.size { @entries[at].worker == decision.worker }
  }

  // Only a worker that has been paused for the whole wait is stopped.
  claim if result is some(decision) and decision.action is :stop {
    any at in 0..@shed {
      @entries[at].worker == decision.worker
        and @entries[at].state is :paused(time)
        and @now - time >= @times.stop_after
    }
  }

  // And only if every reading for that long has still called for shedding it.
  claim if result is some(decision) and decision.action is :stop {
    any first in 0..@history.size {
      @was_high_from(first, decision.worker.priority)
        and @now - @history[first].time >= @times.stop_after
    }
  }

  // No worker comes back until pressure has been low for the whole hold time.
  claim if result is some(decision) and decision.action is :restore {
    any first in 0..@history.size {
      @was_low_from(first) and @now - @history[first].time >= @times.restore_after
    }
  }

  if @due_stop() is some(at) {
    return Decision { action: :stop, worker: @entries[at].worker }
  }

  if @is_pause_due() {
    return Decision { action: :pause, worker: @entries[@shed].worker }
  }

  if @is_restore_due() {
    return Decision { action: :restore, worker: @entries[@shed - 1].worker }
  }

  none
}

// Returns the next decision and, if that's a pause, the pauses of the same priority that will
// follow it. Those needn't wait for each other.
pub fn Policy.next_decisions(self) -> List<Decision> {
  claim result.first() == @next_decision()

  // What's claimed of the first holds for the others too.
  claim if result.size > 1 {
    every at, decision in result {
      decision.action is :pause
        and @running_workers().get(at) == decision.worker
        and decision.worker.priority == result[0].worker.priority
        and @runs_nothing_below(decision.worker.priority)
        and @calls_for_shedding(decision.worker)
    }
  }

  first = @next_decision() else return []
  if first.action is not :pause { return [first] }
  running = @entries[@shed..]
  count =
    running.find_where(entry => entry.worker.priority != first.worker.priority) else running.size
  running[..count].map(entry => Decision { action: :pause, worker: entry.worker })
}

// Records that the next decision has been carried out, which was finished at `done_at`.
pub fn Policy.record(edit self, decision: Decision, done_at: MonotonicTime) {
  require @next_decision() == decision

  // The shed workers are a stack, so they come back in reverse.
  claim match decision.action {
    :pause => @shed_workers() == (old self).shed_workers() + [decision.worker]
    :stop => @shed_workers() == (old self).shed_workers()
    :restore => @shed_workers() + [decision.worker] == (old self).shed_workers()
  }

  claim @entries.map(entry => entry.worker) == (old @entries).map(entry => entry.worker)
  claim every at, entry in @entries {
    entry.state
      == if entry.worker == decision.worker {
        match decision.action {
          :pause => ShedState.paused(done_at)
          :stop => ShedState.stopped
          :restore => ShedState.running
        }
      } else {
        (old @entries)[at].state
      }
  }

  claim every worker in @paused_workers() {
    (old self).paused_workers().has(worker)
      or (decision.action is :pause and worker == decision.worker)
  }

  // So a stop can only put off a pause once in each reading.
  claim if decision.action is :stop { @next_decision()?.action != :stop }

  claim if decision.action is :pause { @is_shed(decision.worker.id) }
  claim @is_still_reacting(old self)
  claim @history == old @history and @now == old @now

  match decision.action {
    :pause => {
      @entries[@shed].state = :paused(done_at)
      @shed += 1
      @last_restore = none
    }
    :stop => {
      @entries[@position_of(decision.worker.id)].state = :stopped
      @last_stop = max(@now, done_at)
    }
    :restore => {
      @shed -= 1
      @entries[@shed].state = :running
      @last_restore = @now
    }
  }
}

fn Policy.position_of(self, id: Size) -> Size {
  @entries.find_where(entry => entry.worker.id == id) else panic("the worker hasn't been forgotten")
}

pub spec fn Policy.is_shed(self, id: Size) -> Bool {
  any at in 0..@shed { @entries[at].worker.id == id }
}

pub fn Policy.state_of(self, id: Size) -> ShedState {
  claim (result is not :running) == @is_shed(id)

  @entries[@position_of(id)].state
}

// True if this worker isn't shed, no more important one is, and the latest reading doesn't call for
// shedding it.
pub spec fn Policy.has_room_for(self, id: Size) -> Bool {
  any worker in @running_workers() {
    worker.id == id
      and not @calls_for_shedding(worker)
      and every other in @shed_workers() { other.id != id and other.priority <= worker.priority }
  }
}

// True if a process may be started for this worker: it isn't shed, and isn't due to be.
pub fn Policy.may_run(self, id: Size) -> Bool {
  claim result == @has_room_for(id)

  @entries[@shed..].any(entry => entry.worker.id == id and entry.high_since is none)
}

// True if this worker is now in this state, and nothing else has changed since `before`.
pub spec fn Policy.has_marked(self, before: Policy, id: Size, state: ShedState) -> Bool {
  @has_same_settings(before)
    and @now == before.now
    and @shed == before.shed
    and @low_since == before.low_since
    and @last_stop == before.last_stop
    and @last_restore == before.last_restore
    and @history == before.history
    and @entries.size == before.entries.size
    and every at, entry in @entries {
      entry.worker == before.entries[at].worker
        and entry.high_since == before.entries[at].high_since
        and entry.state == if entry.worker.id == id { state } else { before.entries[at].state }
    }
}

// Records that a shed worker has no live process, and so is stopped or held. It keeps its place,
// and no step is used up or begun.
pub fn Policy.mark(edit self, id: Size, state: ShedState) {
  proved require @is_shed(id) and state is :stopped | :held

  claim @has_marked(old self, id, state) and @is_still_reacting(old self)
  claim every worker in @paused_workers() {
    worker.id != id and (old self).paused_workers().has(worker)
  }

  @entries[@position_of(id)].state = state
}

// True if this worker has gone since `before`, and the others are as they were.
pub spec fn Policy.has_forgotten(self, before: Policy, id: Size) -> Bool {
  @has_same_settings(before)
    and @now == before.now
    and @low_since == before.low_since
    and any at in 0..before.entries.size {
      before.entries[at].worker.id == id
        and @entries == before.entries[..at] + before.entries[at + 1..]
        and @shed == before.shed - if at < before.shed { 1 } else { 0 }
        and @last_restore == if at + 1 == before.shed { @now } else { before.last_restore }
    }
}

// Takes out a worker that has ended for good. The others keep their states and their order.
pub fn Policy.forget(edit self, id: Size) {
  claim @has_forgotten(old self, id)

  at = @position_of(id)
  @entries.remove(at)

  // If it was next to come back, this counts as its turn. Otherwise the one behind it could come
  // back sooner than in a run whose lower figures had already let this one be restored.
  if at + 1 == @shed { @last_restore = @now }

  if at < @shed { @shed -= 1 }
}

// True if this worker has come since `before`, and the others are as they were.
pub spec fn Policy.has_admitted(self, before: Policy, worker: Worker) -> Bool {
  @has_same_settings(before)
    and @now == before.now
    and @low_since == before.low_since
    and @last_restore == before.last_restore
    and any at, entry in @entries {
      entry.worker == worker
        and at <= before.entries.size
        and @entries == before.entries[..at] + [entry] + before.entries[at..]
        and @shed == before.shed + if at < before.shed { 1 } else { 0 }
    }
}

// Gives a new worker its place. It's held if that's before a worker that's shed, and otherwise the
// caller has to start it.
pub fn Policy.admit(edit self, worker: Worker) {
  require not @has_worker(worker.id)

  claim @has_admitted(old self, worker)
  claim @state_of(worker.id)
    == if any other in (old self).shed_workers() { worker.is_shed_before(other) } {
      ShedState.held
    } else {
      ShedState.running
    }

  at = @entries.find_where(entry => worker.shedding_order() < entry.worker.shedding_order())
    else @entries.size
  is_held = at < @shed
  is_high =
    @figures is some(figures) and levels.reached(@thresholds, figures, worker.priority) is not none
  high_since: MonotonicTime? = if is_high { @now } else { none }
  @entries.insert(at, Entry { worker, high_since, state: if is_held { :held } else { :running } })
  if is_held { @shed += 1 }
}

// Gives a running worker the place for its new priority, which has to be above all that are shed.
pub fn Policy.move(edit self, worker: Worker) {
  require @entries[..@shed].all(entry => {
    entry.worker.id != worker.id and entry.worker.priority < worker.priority
  })

  claim @shed_workers() == (old self).shed_workers()
  claim @has_same_settings(old self) and @now == old @now and @low_since == old @low_since
  claim @shed == old @shed and @last_restore == old @last_restore
  claim @next_to_restore() == (old self).next_to_restore()

  // The other workers are as they were.
  claim @has(worker)
  claim every entry in old @entries { entry.worker.id == worker.id or @has(entry.worker) }
  claim every entry in @entries {
    entry.worker == worker or (entry.worker.id != worker.id and (old self).has(entry.worker))
  }

  @forget(worker.id)
  @admit(worker)  // allow(slow-guard): Finding a worker's place takes as long.
}

// True if the workers and the steps are as they were, and only new thresholds have ended the wait
// for a restore.
pub spec fn Policy.has_taken_settings(
  self,
  before: Policy,
  thresholds: [Threshold],
  times: HoldTimes,
) -> Bool {
  @thresholds == thresholds
    and @times == times
    and @now == before.now
    and @shed == before.shed
    and @last_restore == before.last_restore
    and @low_since == (if thresholds == before.thresholds { before.low_since } else { none })
    and @entries.size == before.entries.size
    and every at, entry in @entries { entry.worker == before.entries[at].worker }
}

// The waits go on under the new times, unless the thresholds differ.
pub fn Policy.change_settings(edit self, take thresholds: List<Threshold>, times: HoldTimes) {
  claim @has_taken_settings(old self, old thresholds, times)
  claim @shed_workers() == (old self).shed_workers()

  // So no reading counts toward a wait unless it was judged by the thresholds in force.
  claim @history
    == if old thresholds == old @thresholds {
      old @history
    } else {
      old @history + [Sample { time: @now, reading: none }]
    }

  if thresholds != @thresholds {
    @observe(@now, none)
    @thresholds = thresholds
  }

  @times = times
}

// The most important worker that's shed, apart from those with these ids.
pub fn Policy.last_shed(self, except: Set<Size>) -> Worker? {
  @entries[..@shed].last_where(entry => not except.has(entry.worker.id))?.worker
}

// Least important first.
pub fn Policy.paused_workers(self) -> List<Worker> {
  claim result + @running_workers() == @live_workers()
  claim every worker in result {
    any at in 0..@shed {
      @entries[at].worker == worker and @entries[at].state is :paused(_)
    }
  }

  claim every at in 0..@shed {
    @entries[at].state is :stopped | :held or result.has(@entries[at].worker)
  }

  @entries[..@shed].filter(entry => entry.state is :paused(_)).map(entry => entry.worker)
}

pub fn Policy.has_worker(self, id: Size) -> Bool { @entries.any(entry => entry.worker.id == id) }

pub fn Policy.has_workers(self) -> Bool { not @entries.is_empty() }

// The ids of the workers that haven't ended.
pub fn Policy.most_important_first(self) -> List<Size> {
  @entries.map(entry => entry.worker.id).reversed()
}
