// Asks the kernel two things about a process. Its activity says whether a SIGSTOP has worked and
// still holds, and goes by all its threads. Its fate says whether it has died, and how.
//
// What Linux calls stopped is called paused here, since to stop a worker is to kill it.
import io

const sigkill = 9
const sigstop = 19

// PF_EXITING, among a process's flags.
const exiting_flag = 4

pub type Activity =
  | running
  | pausing  // It will run no more of its own code, but may be finishing a system call.
  // It's paused or can't run until it is, or it has ended, or is another user's and hidden.
  | still

pub fn activity_of(pid: Int) -> Activity {
  status = read_status("/proc/{pid}") else return :still
  activity_of_threads(thread_statuses(pid, status))
}

// This reads less than `activity_of` for a process that's paused.
pub fn is_running(pid: Int) -> Bool {
  status = read_status("/proc/{pid}") else return false
  not is_paused(status) and activity_of_threads(thread_statuses(pid, status)) is :running
}

// A process that's dying counts as dead, since it may take seconds to free its memory or dump core.
pub type Fate =
  // The count of its children's page faults goes up whenever it collects one.
  | paused(child_faults: Int)
  | awake
  | killed  // by SIGKILL
  | ended   // in any other way
  | gone    // Its parent has collected it, or it's another user's and hidden.

pub fn Fate.is_alive(self) -> Bool { self is :paused(_) | :awake }

// With its start time, a process isn't mistaken for a later one that has its pid.
pub fn fate_of(pid: Int, start_time: Int? = none) -> Fate {
  stat = read_stat(pid) else return :gone
  if start_time is some(time) and time != stat.start_time { return :gone }
  if stat.is_paused { return :paused(stat.child_faults) }
  status = read_status("/proc/{pid}") else return :gone
  if is_pending(status, sigkill) or (stat.is_exiting and stat.exit_status == sigkill) {
    return :killed
  }

  // The flag is its first thread's, which the others may outlive.
  has_ended = (stat.is_exiting and stat.threads == 1) or status.contains("\nCoreDumping:\t1")
  if has_ended { :ended } else { :awake }
}

// The exit status is 0 if this user may not see it.
data Stat {
  is_paused: Bool,
  is_exiting: Bool,
  child_faults: Int,
  threads: Int,
  start_time: Int,
  exit_status: Int,
}

fn read_stat(pid: Int) -> Stat? {
  path: Path = "/proc/{pid}/stat"
  text = try read_if_visible(path)
  parse_stat(text) else fail io.error(path, :invalid)
}

fn parse_stat(text: [u8]) -> Stat? {
  // The second field is the process's name in parentheses, which may hold anything.
  fields = (try text.cut_last(')').1).words().list()
  Stat {
    is_paused: (try fields.first()) == "T",
    is_exiting: ((try stat_field(fields, 9)) & exiting_flag) != 0,
    child_faults: try stat_field(fields, 11),
    threads: try stat_field(fields, 20),
    start_time: try stat_field(fields, 22),
    exit_status: try stat_field(fields, 52),
  }
}

// The fields are numbered as in proc(5), and `after_name` begins with the third.
fn stat_field(after_name: [[u8]], number: Int) -> Int? { (try after_name.get(number - 3)).to_int() }

// A process's own status only shows its first thread, which may be waiting or may have ended.
fn thread_statuses(pid: Int, take status: List<u8>) -> List<List<u8>> {
  has_others = value_of(status, "\nThreads:\t") is some(count) and count != "1"
  if not has_others { return [status] }
  threads = io.list_names("/proc/{pid}/task") catch io.Error { reason: :missing, .. } { return [] }
  threads.filter_map(thread => read_status("/proc/{pid}/task/{thread}"))
}

fn read_status(folder: Path) -> List<u8>? { read_if_visible("{folder}/status") }

fn read_if_visible(file: Path) -> List<u8>? {
  io.read(file) catch io.Error { reason: :missing | :denied, .. } { none }
}

fn activity_of_threads(statuses: [List<u8>]) -> Activity {
  threads = statuses.filter(status => letter(status) is not some('Z' | 'X'))

  // A SIGSTOP goes to one thread, and the others only hear of it once that one has taken it.
  if threads.any(is_paused) or (threads.size == 1 and is_pending(threads[0], sigstop)) {
    return if threads.any(status => letter(status) is some('R')) { :pausing } else { :still }
  }

  if threads.all(is_blocked) { :still } else { :running }
}

fn is_paused(status: [u8]) -> Bool { letter(status) is some('T') }

// True of a thread that a debugger holds, or that has to wait for the disk before it can take a
// SIGSTOP, as many do when memory is short.
fn is_blocked(status: [u8]) -> Bool {
  letter(status) is some('t') or (letter(status) is some('D') and is_pending(status, sigstop))
}

// A SIGCONT clears a SIGSTOP. A SIGKILL stays pending for as long as the process is there.
fn is_pending(status: [u8], signal: Int) -> Bool {
  mask = value_of(status, "\nShdPnd:\t") else return false
  mask.last_items(8).parse_digits(16) is some(pending) and (pending & (1 << (signal - 1))) != 0
}

fn letter(status: [u8]) -> u8? { (try value_of(status, "\nState:\t")).first() }

// The file begins with the process's name, which needn't be UTF-8, but has its newlines escaped.
fn value_of(status: [u8], label: Str) -> [u8]? { (try status.cut_bytes(label).1).cut('\n').0 }
