// Provides the port Workers with real child processes.
import children { Children }
import exec
import unix
import ./config { WorkerConfig }
import ./workers { CannotSignal, CannotStart, Exit, Workers }

pub type Crew { workers: List<WorkerConfig>, grace: Duration, processes: Children<Size> }

// `grace` is how long the workers get to exit at shutdown.
pub fn Crew.new(take workers: List<WorkerConfig>, grace: Duration) -> Crew {
  Crew { workers, grace, processes: Children<Size>.new(max_queued_bytes: 0) }
}

pub Crew is Workers {
  fn start(edit self, id: Size) -> Workers.start {
    child = start_process(@workers[id]) catch e { return :failed(e) }
    if not @processes.add(id, :started(child), stop: exec.StopOptions { grace: @grace }) {
      panic("a worker is only started when it has no process")
    }

    :started
  }

  fn has_process(self, id: Size) -> Bool { @processes.has(id) }
  fn pause(self, id: Size) { _ = @signal(id, :stop) }
  fn resume(self, id: Size) -> Bool { @signal(id, :cont) }
  fn kill(self, id: Size) { _ = @signal(id, :kill) }

  fn wait(edit self) -> Workers.wait {
    @processes.wait()
    :woke
  }

  fn next_exit(edit self) -> Exit? {
    :exited(id, result) = try @processes.next() else panic("no worker has a pipe")
    Exit { id, status: result.status }
  }

  fn ask_to_exit(edit self, id: Size) { @processes.stop(id) }

  fn finish(edit self) -> Workers.finish {
    @processes.stop_all()
    :finished
  }
}

fn start_process(worker: WorkerConfig) -> exec.Child {
  WorkerConfig { name, command, .. } = worker

  // In a tree, nothing that the worker starts can outlive it, or this program.
  options = exec.Start { output: :inherit, error: :inherit, group: :tree(0s) }
  match exec.start(exec.any_program(command[0], command[1..]), options) {
    :started(started) => started
    :not_runnable => fail CannotStart {
      name,
      reason: "its command isn't a program",
      is_permanent: true,
    }
    :failed(cause) => {
      is_permanent = cause is :missing | :denied | :not_folder | :invalid | :too_large
      fail CannotStart { name, reason: "{cause}", is_permanent }
    }
  }
}

// Returns false if the worker's process has already gone.
fn Crew.signal(self, id: Size, signal: unix.SignalKind) -> Bool {
  child = @processes.child(id) else return false
  match Exec.signal(child, signal, group: true) {
    :done => true
    :failed(:missing) => false
    :failed(cause) => fail CannotSignal { signal, cause }
  }
}
