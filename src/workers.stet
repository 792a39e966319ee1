// What the shedder can do with a worker's processes.
import exec
import system { FsError }
import unix
import ./config { WorkerConfig }

pub port Workers {
  start(id: Size, worker: WorkerConfig) within forever -> started | failed(CannotStart)

  // True from a worker's start until its exit has been taken.
  has_process(id: Size) readonly -> Bool

  // Sends the signals that are due, and waits for none to be taken. While the worker is pausing,
  // this has to be called again, unless it's asked to exit. It may also be called for one that has
  // been woken since.
  //
  // One that's partly paused has to be resumed like any other, but may have processes that still
  // run. It has ended if it died before it could be paused, and then its exit will follow.
  pause(id: Size) within forever -> pausing | paused | partly_paused | ended | failed(CannotSignal)

  // Looks at a paused worker's processes. It's running if one of them is, or that can't be ruled
  // out. If one has been killed, so are the rest, and its exit will follow.
  check(id: Size) within forever -> paused | running | killed

  // It's gone if it died while it was paused, or one of its processes was killed.
  resume(id: Size) within forever -> resumed | gone | failed(CannotSignal)

  // The worker isn't woken to handle a SIGTERM first, since more important ones may be paused.
  kill(id: Size) fails CannotSignal

  // Waits until a worker has exited, or the task is canceled.
  wait() within forever -> woke
  next_exit() -> Exit?

  // Sends SIGTERM, and SIGKILL after the grace period. A paused worker is woken to handle it. One
  // that has been asked before is only woken. It may be gone, as for `resume`.
  ask_to_exit(id: Size) within forever -> asked | gone

  // It also applies to the workers that have been asked to exit, counted from their SIGTERM.
  set_grace(grace: Duration)

  // Sends SIGKILL to a worker that won't be started again, without waking it.
  discard(id: Size)

  // True once every process is gone, and every exit has been taken.
  have_all_exited() readonly -> Bool
}

// The state is the one that it died in, which may be long before its exit is taken.
pub data Exit { id: Size, status: exec.ExitStatus, state: RunState = :running }

// What the shedder has last made of a worker's processes, even if something else has woken them.
pub type RunState = running | paused | stopped

// Only SIGKILL can end a paused process, so one that ended any other way was running.
pub fn Exit.was_shed(self) -> Bool { @status is :killed(9) and @state is not :running }

// It's permanent if the worker's program is at fault, and not a shortage on the machine.
pub data CannotStart { name: Text, reason: LogLine, is_permanent: Bool }

CannotStart is Shown {
  fn text(self) -> LogLine { "can't start {@name}: {@reason}" }
}

pub data CannotSignal { signal: unix.SignalKind, cause: FsError }

CannotSignal is Shown {
  fn text(self) -> LogLine { "can't send the signal {@signal.name}: {@cause}" }
}
