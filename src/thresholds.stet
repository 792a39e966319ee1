// What one reading means: which priorities it sheds, and whether pressure counts as low.
import json { Json }
import ./pressure { Percent, Reading }

pub type Average = some_avg10 | some_avg60 | some_avg300 | full_avg10 | full_avg60 | full_avg300

pub fn Average.of(self, reading: Reading) -> Percent {
  match self {
    :some_avg10 => reading.some_tasks.avg10
    :some_avg60 => reading.some_tasks.avg60
    :some_avg300 => reading.some_tasks.avg300
    :full_avg10 => reading.all_tasks.avg10
    :full_avg60 => reading.all_tasks.avg60
    :full_avg300 => reading.all_tasks.avg300
  }
}

// Once the average reaches `high`, the workers up to that priority are shed. It has to fall below
// `low` before any come back, and between the two nothing changes.
pub data Threshold { average: Average, high: Percent, low: Percent, up_to_priority: Int }
  where low > 0, "low has to be above 0, or workers would never be restored",
    low <= high, "low can't be above high"

pub Threshold is Json

// Returns the first threshold that calls for shedding workers of this priority.
pub fn reached(thresholds: [Threshold], reading: Reading, priority: Int) -> Threshold? {
  claim (result is not none) == sheds(thresholds, reading, priority)

  thresholds.first_where(threshold => {
    priority <= threshold.up_to_priority and threshold.average.of(reading) >= threshold.high
  })
}

pub spec fn sheds(thresholds: [Threshold], reading: Reading, priority: Int) -> Bool {
  any threshold in thresholds {
    threshold.high <= threshold.average.of(reading) and threshold.up_to_priority >= priority
  }
}

pub fn is_low(thresholds: [Threshold], reading: Reading) -> Bool {
  claim result == every threshold in thresholds { threshold.average.of(reading) < threshold.low }

  // No reading calls for shedding and for restoring at once.
  claim if result {
    every priority: Int { not sheds(thresholds, reading, priority) }
  }

  thresholds.all(threshold => threshold.average.of(reading) < threshold.low)
}

spec fn stalls_no_higher(a: pressure.Stalls, b: pressure.Stalls) -> Bool {
  a.avg10 <= b.avg10 and a.avg60 <= b.avg60 and a.avg300 <= b.avg300
}

pub spec fn is_no_higher(a: Reading, b: Reading) -> Bool {
  stalls_no_higher(a.some_tasks, b.some_tasks) and stalls_no_higher(a.all_tasks, b.all_tasks)
}

pub proof fn higher_figures_shed_more(thresholds: [Threshold], lower: Reading, higher: Reading) {
  require is_no_higher(lower, higher)

  claim every priority: Int {
    if sheds(thresholds, lower, priority) { sheds(thresholds, higher, priority) }
  }

  claim if is_low(thresholds, higher) { is_low(thresholds, lower) }
}
