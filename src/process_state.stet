// Asks the kernel whether a process still runs, since anyone may wake one that was paused.
import io

const sigstop_bit = 1 << 18

// Returns false if the process is paused, has ended, or is another user's and hidden.
pub fn is_running(pid: Int) -> Bool {
  has_running_thread(pid) catch io.Error { reason: :missing | :denied, .. } { false }
}

fn has_running_thread(pid: Int) -> Bool {
  status = io.read("/proc/{pid}/status")
  if not has_ended(status) { return can_run(status) }

  // A process shows as a zombie once its first thread has ended, even if others go on.
  io.list_names("/proc/{pid}/task")
    .any(thread => can_run(io.read("/proc/{pid}/task/{thread}/status")))
}

fn can_run(status: [u8]) -> Bool {
  not (has_ended(status) or state(status) is some('T' | 't') or is_about_to_pause(status))
}

fn has_ended(status: [u8]) -> Bool { state(status) is some('Z' | 'X') }

// A process that's waiting for the disk, as many are when memory is short, only takes its SIGSTOP
// afterward. It runs none of its own code before then, and a SIGCONT would have cleared the bit.
fn is_about_to_pause(status: [u8]) -> Bool {
  mask = value_of(status, "\nShdPnd:\t") else return false
  mask.last_items(8).parse_digits(16) is some(pending) and (pending & sigstop_bit) != 0
}

fn state(status: [u8]) -> u8? { (try value_of(status, "\nState:\t")).first() }

// The file begins with the process's name, which needn't be UTF-8, but has its newlines escaped.
fn value_of(status: [u8], label: Str) -> [u8]? { (try status.cut_bytes(label).1).cut('\n').0 }
