// The proof that higher figures never leave fewer workers shed. What's shed depends on earlier
// readings too, so it compares two whole runs. The program calls none of this.
part of policy

// What the two runs read at one time. It's none if both readings were rejected.
pub data Comparison { time: MonotonicTime, readings: ReadingPair? }
pub data ReadingPair { lower: Reading, higher: Reading }

pub fn higher_figures_never_shed_fewer(
  priorities: [Int],
  thresholds: [Threshold],
  times: HoldTimes,
  start: MonotonicTime,
  comparisons: [Comparison],
) -> Bool {
  proved require every comparison in comparisons {
    if comparison.readings is some(pair) { levels.is_no_higher(pair.lower, pair.higher) }
  }

  claim result

  var lower = Policy.new(priorities, thresholds, times, start)
  var higher = copy lower
  for comparison in comparisons {
    // To compare the counts isn't enough, since the two runs' hold times may end at different
    // times.
    invariant is_no_worse_off(lower, higher)

    if comparison.time < lower.now { continue }  // The clock never goes back.
    observe_both(edit lower, edit higher, comparison)
    settle_both(edit lower, edit higher)
  }

  lower.shed <= higher.shed
}

spec fn have_same_setup(a: Policy, b: Policy) -> Bool {
  a.thresholds == b.thresholds
    and a.times == b.times
    and a.now == b.now
    and a.entries.size == b.entries.size
    and every at in 0..a.entries.size { a.entries[at].worker == b.entries[at].worker }
}

spec fn Policy.has_no_future_times(self) -> Bool {
  (if @low_since is some(time) { time <= @now })
    and (if @last_restore is some(time) { time <= @now })
}

// The lower run has no more workers shed, and its next restore is due no later.
spec fn is_no_worse_off(lower: Policy, higher: Policy) -> Bool {
  have_same_setup(lower, higher)
    and lower.has_no_future_times()
    and lower.shed <= higher.shed
    and (if higher.low_since is some(later) { lower.low_since is some(time) and time <= later })
    and (if lower.shed == higher.shed and lower.last_restore is some(time) {
      higher.last_restore is some(later) and time <= later
    })
}

spec fn Policy.is_high_at(self, at: Int) -> Bool {
  0 <= at < @entries.size and @entries[at].high_since is not none
}

spec fn Policy.is_never_high_and_low(self) -> Bool {
  @low_since is none or every at in 0..@entries.size { not @is_high_at(at) }
}

spec fn is_no_more_pressed(lower: Policy, higher: Policy) -> Bool {
  lower.is_never_high_and_low()
    and higher.is_never_high_and_low()
    and every at in 0..lower.entries.size {
      if lower.is_high_at(at) { higher.is_high_at(at) }
    }
}

fn observe_both(edit lower: Policy, edit higher: Policy, comparison: Comparison) {
  proved require is_no_worse_off(lower, higher) and lower.now <= comparison.time
  proved require if comparison.readings is some(pair) {
    levels.is_no_higher(pair.lower, pair.higher)
  }

  claim is_no_worse_off(lower, higher) and is_no_more_pressed(lower, higher)

  if comparison.readings is some(pair) {
    lower.observe(comparison.time, pair.lower)
    higher.observe(comparison.time, pair.higher)
  } else {
    lower.observe(comparison.time, none)
    higher.observe(comparison.time, none)
  }
}

fn settle_both(edit lower: Policy, edit higher: Policy) {
  proved require is_no_worse_off(lower, higher) and is_no_more_pressed(lower, higher)

  claim is_no_worse_off(lower, higher)

  lower.settle()
  higher.settle()
}

// What some decisions can have done since `before`: one restore, or pauses that were called for.
spec fn Policy.follows(self, before: Policy) -> Bool {
  have_same_setup(self, before)
    and @low_since == before.low_since
    and (every at in 0..@entries.size { @is_high_at(at) == before.is_high_at(at) })
    and if @shed < before.shed {
      before.is_restore_due() and @shed == before.shed - 1 and @last_restore == @now
    } else if @shed > before.shed {
      @last_restore is none and every at in before.shed..@shed { before.is_high_at(at) }
    } else {
      @last_restore == before.last_restore
    }
}

// Carries out every decision that's due, as the program does when no signal or start fails.
fn Policy.settle(edit self) {
  proved require @is_never_high_and_low()

  claim @follows(old self) and not @is_pause_due() and not @is_restore_due()

  loop {
    invariant @follows(old self)

    decision = @next_decision() else return
    @record(decision, @now)
  }
}
