// The workers' processes. A worker's id is its position in the config.
import children { Children }
import exec
import system { FsError }
import unix
import ./config { WorkerConfig }

pub type Crew { workers: List<WorkerConfig>, grace: Duration, processes: Children<Size> }

pub data Exit { id: Size, status: exec.ExitStatus }

// It's permanent if the worker's program is at fault, and not a shortage on the machine.
pub data CannotStart { name: Text, reason: LogLine, is_permanent: Bool }

CannotStart is Shown {
  fn text(self) -> LogLine { "can't start {@name}: {@reason}" }
}

pub data CannotSignal { signal: unix.SignalKind, cause: FsError }

CannotSignal is Shown {
  fn text(self) -> LogLine { "can't send the signal {@signal.name}: {@cause}" }
}

// `grace` is how long the workers get to exit at shutdown.
pub fn Crew.new(take workers: List<WorkerConfig>, grace: Duration) -> Crew {
  Crew { workers, grace, processes: Children<Size>.new(max_queued_bytes: 0) }
}

pub fn Crew.has_process(self, id: Size) -> Bool { @processes.has(id) }

pub fn Crew.start(edit self, id: Size) {
  WorkerConfig { name, command, .. } = @workers[id]

  // In a tree, nothing that the worker starts can outlive it, or this program.
  options = exec.Start { output: :inherit, error: :inherit, group: :tree(0s) }
  child = match exec.start(exec.any_program(command[0], command[1..]), options) {
    :started(started) => started
    :not_runnable => fail CannotStart {
      name,
      reason: "its command isn't a program",
      is_permanent: true,
    }
    :failed(cause) => {
      is_permanent = cause is :missing | :denied | :not_folder | :invalid | :too_large
      fail CannotStart { name, reason: "{cause}", is_permanent }
    }
  }

  if not @processes.add(id, :started(child), stop: exec.StopOptions { grace: @grace }) {
    panic("a worker is only started when it has no process")
  }
}

// Returns false if the worker's process has already gone.
fn Crew.signal(self, id: Size, signal: unix.SignalKind) -> Bool {
  child = @processes.child(id) else return false
  match Exec.signal(child, signal, group: true) {
    :done => true
    :failed(:missing) => false
    :failed(cause) => fail CannotSignal { signal, cause }
  }
}

pub fn Crew.pause(self, id: Size) { _ = @signal(id, :stop) }

// Returns false if the process died while it was paused.
pub fn Crew.resume(self, id: Size) -> Bool { @signal(id, :cont) }

// The worker isn't woken to handle a SIGTERM first, since more important ones may be paused.
pub fn Crew.kill(self, id: Size) { _ = @signal(id, :kill) }

// Waits until a worker has exited, or the task is canceled.
pub fn Crew.wait(edit self) { @processes.wait() }

pub fn Crew.next_exit(edit self) -> Exit? {
  :exited(id, result) = try @processes.next() else panic("no worker has a pipe")
  Exit { id, status: result.status }
}

// Sends SIGTERM, and SIGKILL after the grace period. A paused worker is woken to handle it.
pub fn Crew.ask_to_exit(edit self, id: Size) { @processes.stop(id) }

// Returns once every process is gone.
pub fn Crew.finish(edit self) { @processes.stop_all() }
