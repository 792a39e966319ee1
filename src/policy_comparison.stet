// The reasoning behind shedder_comparison.stet: what a reading does to one policy, and why that
// never leaves a run with lower figures with more shed. None of this is built.
part of policy

spec fn Policy.has(self, worker: Worker) -> Bool {
  any entry in @entries { entry.worker == worker }
}

spec fn Policy.has_same_settings(self, other: Policy) -> Bool {
  @thresholds == other.thresholds and @times == other.times
}

// The policy has taken in this reading since `before`, and has made some of the decisions that it
// calls for: one restore, or any number of pauses.
pub spec fn Policy.is_reacting(
  self,
  before: Policy,
  now: MonotonicTime,
  reading: Reading?,
) -> Bool {
  @has_same_settings(before)
    and @entries.size == before.entries.size
    and (every at, entry in @entries { entry.worker == before.entries[at].worker })
    and @now == now
    and (@history.last() is some(latest) and latest.reading == reading)
    and @low_since == before.low_since_after(now, reading)
    and if @shed < before.shed {
      @may_restore_after(before.last_restore) and @shed == before.shed - 1 and @last_restore == now
    } else if @shed > before.shed {
      @last_restore is none and @calls_for_shedding(@entries[@shed - 1].worker)
    } else {
      @last_restore == before.last_restore
    }
}

// True if whatever reaction was under way at `earlier` still is.
pub spec fn Policy.is_still_reacting(self, earlier: Policy) -> Bool {
  opaque
  every before: Policy {
    every now: MonotonicTime {
      every reading: Reading? {
        if earlier.is_reacting(before, now, reading) { @is_reacting(before, now, reading) }
      }
    }
  }
}

// No pause or restore is left to make.
pub spec fn Policy.is_settled(self) -> Bool {
  (every at in @shed..@entries.size { not @calls_for_shedding(@entries[at].worker) })
    and (@shed == 0 or not @may_restore_after(@last_restore))
}

spec fn Policy.may_restore_after(self, last_restore: MonotonicTime?) -> Bool {
  @low_since is some(since)
    and @now - since >= @times.restore_after
    and if last_restore is some(time) { @now - time >= @times.step }
}

// The lower run has no worker that the higher one lacks, has shed no further up the order, and is
// due to restore no later.
pub spec fn is_no_worse_off(lower: Policy, higher: Policy) -> Bool {
  lower.has_same_settings(higher)
    and lower.now == higher.now
    and (every entry in lower.entries { higher.has(entry.worker) })
    and (if lower.low_since is some(time) { time <= lower.now })
    and (if lower.last_restore is some(time) { time <= lower.now })
    and (if higher.low_since is some(later) { lower.low_since is some(time) and time <= later })
    and if lower.shed > 0 { higher.shed > 0 and restores_no_later(lower, higher) }
}

spec fn Policy.next_to_restore(self) -> Worker? {
  if @shed > 0 { @entries[@shed - 1].worker } else { none }
}

spec fn restores_no_later(lower: Policy, higher: Policy) -> Bool {
  lower.next_to_restore() is some(ours)
    and higher.next_to_restore() is some(theirs)
    and if ours == theirs {
      if lower.last_restore is some(time) { higher.last_restore is some(later) and time <= later }
    } else {
      ours.is_shed_before(theirs)
    }
}

pub proof fn a_reading_keeps_the_lead(
  lower: Policy,
  higher: Policy,
  now: MonotonicTime,
  low: Reading?,
  high: Reading?,
  next_lower: Policy,
  next_higher: Policy,
) {
  require is_no_worse_off(lower, higher), lower.now <= now
  require (low is none) == (high is none)
  require if low is some(a) and high is some(b) { levels.is_no_higher(a, b) }
  require next_lower.is_reacting(lower, now, low), next_lower.is_settled()
  require next_higher.is_reacting(higher, now, high), next_higher.is_settled()

  claim is_no_worse_off(next_lower, next_higher)

  if low is some(a) and high is some(b) { levels.higher_figures_shed_more(lower.thresholds, a, b) }
}

pub proof fn the_lead_means_no_more_shed(lower: Policy, higher: Policy) {
  require is_no_worse_off(lower, higher)

  claim every worker in lower.shed_workers() { higher.shed_workers().has(worker) }
  claim lower.shed_workers().size <= higher.shed_workers().size

  if lower.shed > 0 { is_no_further_up(lower, higher, lower.shed - 1) }
}

// A worker has no more workers ahead of it in the lower run than in the higher.
proof fn is_no_further_up(lower: Policy, higher: Policy, at: Int) {
  require 0 <= at < lower.entries.size, every entry in lower.entries { higher.has(entry.worker) }

  claim every place, entry in higher.entries {
    if entry.worker == lower.entries[at].worker { at <= place }
  }

  if at > 0 { is_no_further_up(lower, higher, at - 1) }
}
