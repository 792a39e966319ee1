import ./pressure { Percent, Reading, Stalls }

// A reading in which only the two ten-second averages are above zero.
pub fn reading_of(some_avg10: Percent, full_avg10: Percent = 0) -> Reading {
  Reading {
    some_tasks: Stalls { avg10: some_avg10, avg60: 0, avg300: 0, total: 0 },
    all_tasks: Stalls { avg10: full_avg10, avg60: 0, avg300: 0, total: 0 },
  }
}

// What /proc/PID/stat shows.
pub data ProcStat {
  letter: Text,
  is_exiting: Bool = false,
  child_faults: Int = 0,
  threads: Int = 1,
  start_time: Int = 1,
  exit_status: Int = 0,
}

// The process has a name that imitates the fields after it.
pub fn ProcStat.bytes(self) -> List<u8> {
  flags = if @is_exiting { 4195340 } else { 4194304 }
  concat([
    "7 (a) T 1) {@letter} 6 6 6 0 -1 {flags} 98 {@child_faults} 0 0 0 0 0 0 20 0 {@threads} 0 ",
    "{@start_time} 3133440 413 18446744073709551615 ",
    "1 1 1 0 0 0 0 0 0 0 0 0 17 1 0 0 0 0 0 1 1 1 1 1 1 1 {@exit_status}\n",
  ])
}
