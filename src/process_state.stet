// Asks the kernel whether a process still runs, since a SIGSTOP may not work, and anyone may wake a
// process that was paused.
import io

const sigstop_bit = 1 << 18

pub type State =
  | running
  | pausing  // It will run no more of its own code, but may be finishing a system call.
  | paused   // Or it has ended, or is another user's and hidden.

pub fn of(pid: Int) -> State {
  status = read_status("/proc/{pid}") else return :paused
  state_of_threads(thread_statuses(pid, status))
}

// This reads less than `of` for a process that's paused.
pub fn is_running(pid: Int) -> Bool {
  status = read_status("/proc/{pid}") else return false
  not is_stopped(status) and state_of_threads(thread_statuses(pid, status)) is :running
}

// A process's own status only shows its first thread, which may be waiting or may have ended.
fn thread_statuses(pid: Int, take status: List<u8>) -> List<List<u8>> {
  has_others = value_of(status, "\nThreads:\t") is some(count) and count != "1"
  if not has_others { return [status] }
  threads = io.list_names("/proc/{pid}/task") catch io.Error { reason: :missing, .. } { return [] }
  threads.filter_map(thread => read_status("/proc/{pid}/task/{thread}"))
}

fn read_status(folder: Path) -> List<u8>? {
  io.read("{folder}/status") catch io.Error { reason: :missing | :denied, .. } { none }
}

fn state_of_threads(statuses: [List<u8>]) -> State {
  threads = statuses.filter(status => letter(status) is not some('Z' | 'X'))

  // A SIGSTOP goes to one thread, and the others only hear of it once that one has taken it.
  if threads.any(is_stopped) or (threads.size == 1 and has_sigstop_pending(threads[0])) {
    return if threads.any(status => letter(status) is some('R')) { :pausing } else { :paused }
  }

  if threads.all(is_held) { :paused } else { :running }
}

fn is_stopped(status: [u8]) -> Bool { letter(status) is some('T') }

// True of a thread that a debugger holds, or that has to wait for the disk before it can take a
// SIGSTOP, as many do when memory is short.
fn is_held(status: [u8]) -> Bool {
  letter(status) is some('t') or (letter(status) is some('D') and has_sigstop_pending(status))
}

// A SIGCONT clears the bit.
fn has_sigstop_pending(status: [u8]) -> Bool {
  mask = value_of(status, "\nShdPnd:\t") else return false
  mask.last_items(8).parse_digits(16) is some(pending) and (pending & sigstop_bit) != 0
}

fn letter(status: [u8]) -> u8? { (try value_of(status, "\nState:\t")).first() }

// The file begins with the process's name, which needn't be UTF-8, but has its newlines escaped.
fn value_of(status: [u8], label: Str) -> [u8]? { (try status.cut_bytes(label).1).cut('\n').0 }
