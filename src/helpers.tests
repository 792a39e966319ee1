import ./pressure { Percent, Reading, Stalls }

// A reading in which only the two ten-second averages are above zero.
pub fn reading_of(some_avg10: Percent, full_avg10: Percent = 0) -> Reading {
  Reading {
    some_tasks: Stalls { avg10: some_avg10, avg60: 0, avg300: 0, total: 0 },
    all_tasks: Stalls { avg10: full_avg10, avg60: 0, avg300: 0, total: 0 },
  }
}
