// A made-up /proc.
import system { Disks, FakeDisk }
import unix { FakeMachine, FakeProcess, Machine, Process, ProcessControl, ProcessInfo }

with Fs, Disk, Disks, FileInfo, FileControl = FakeDisk.new(),
  Process, ProcessControl = FakeProcess {},
  Machine = FakeMachine.new()

// What /proc/PID/stat shows.
pub data ProcStat {
  letter: Text,
  is_exiting: Bool = false,
  child_faults: Int = 0,
  threads: Int = 1,
  start_time: Int = 1,
  exit_status: Int = 0,
}

// The process has a name that imitates the fields after it.
pub fn ProcStat.bytes(self) -> List<u8> {
  flags = if @is_exiting { 4195340 } else { 4194304 }
  concat([
    "7 (a) T 1) {@letter} 6 6 6 0 -1 {flags} 98 {@child_faults} 0 0 0 0 0 0 20 0 {@threads} 0 ",
    "{@start_time} 3133440 413 18446744073709551615 ",
    "1 1 1 0 0 0 0 0 0 0 0 0 17 1 0 0 0 0 0 1 1 1 1 1 1 1 {@exit_status}\n",
  ])
}

pub const no_signals = "0000000000000000"
pub const sigkill_mask = "0000000000000100"
pub const sigstop_mask = "0000000000040000"

// What /proc/PID/status shows. The process has a name that isn't UTF-8, and that imitates a line.
pub fn status_of(letter: Str, pending: Str = no_signals, threads: Int = 1) -> List<u8> {
  concat([
    "Name:\t",
    [0xff],
    "\\nState:\tT\nUmask:\t0022\nState:\t{letter} (…)\nThreads:\t{threads}\n",
    "SigPnd:\t{no_signals}\nShdPnd:\t{pending}\nSigBlk:\tfffffffffffbfeff\n",
  ])
}

pub fn show_state(pid: Int, letter: Str, pending: Str = no_signals, threads: Int = 1) {
  Fs.files["/proc/{pid}/status"] = status_of(letter, pending, threads)
  Fs.files["/proc/{pid}/stat"] = ProcStat { letter, threads }.bytes()
}

// Signals don't change what's shown, so it looks paused until a test or a Kernel says otherwise.
pub fn add_process(pid: Int, parent: Int) {
  show_state(pid, "T")
  Machine.processes[pid] = ProcessInfo { name: "work", parent, memory: none, start_time: 1 }
  Process.live_pids.push(pid)
}

// As when its parent has collected it.
pub fn remove_process(pid: Int) {
  for name in ["stat", "status"] { Fs.files.swap_remove("/proc/{pid}/{name}") }
  Machine.processes.swap_remove(pid)
  Process.live_pids.retain(other => other != pid)
}
