import system { Disks, FakeDisk }
import unix { FakeMachine, FakeProcess, ProcessInfo }

with Fs, Disk, Disks, FileInfo, FileControl = FakeDisk.new(),
  Process, ProcessControl = FakeProcess { own_pid: 10 },
  Machine = FakeMachine.new()

// Each pair is a pid and its parent's.
fn add_processes(pairs: [(Int, Int)]) {
  for (pid, parent) in pairs {
    Fs.files["/proc/{pid}/stat"] = []
    Machine.processes[pid] = ProcessInfo { name: "work", parent, memory: none, start_time: 1 }
  }
}

fn Census.pids_of(edit self, worker: Int) -> List<Int> {
  @refresh()
  @processes_of(worker).map(process => Int(process.pid))
}

// The workers are 21 and 31, and their keepers are 20 and 30.
const two_workers: List<(Int, Int)> = [(1, 0), (10, 1), (20, 10), (21, 20), (30, 10), (31, 30)]

test "a worker's descendants and orphans are found, parents first, and nobody else's" {
  add_processes(two_workers + [(25, 21), (22, 25), (23, 20), (32, 31), (40, 1)])
  Fs.files["/proc/meminfo"] = []
  var census = Census.new()
  expect census.pids_of(21) == [21, 23, 25, 22]
  expect census.pids_of(31) == [31, 32]
}

test "a refresh finds the processes that have started since" {
  add_processes(two_workers)
  var census = Census.new()
  expect census.pids_of(21) == [21]
  add_processes([(22, 21)])
  expect census.pids_of(21) == [21, 22]
}

test "nothing is found for a worker that has gone, or whose pid is now someone else's" {
  add_processes(two_workers + [(40, 1), (41, 40), (42, 41)])
  var census = Census.new()
  expect census.pids_of(each(99, 41)).is_empty()
}

test "a process that exits during the count is left out" {
  add_processes(two_workers)
  Fs.files["/proc/22/stat"] = []
  var census = Census.new()
  expect census.pids_of(21) == [21]
}

test "a process that's hidden is left out, but any other failure to look one up is passed on" {
  add_processes(two_workers)
  var census = Census.new()
  Machine.process.answer_next(:failed(:denied))
  expect census.refresh() succeeds
  Machine.process.answer_next(:failed(:too_many))
  expect census.refresh() fails :too_many
}
