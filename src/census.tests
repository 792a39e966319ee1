import system { Disks, FakeDisk }
import unix { FakeMachine, FakeProcess }
import ./fake_proc { add_process, remove_process }

with Fs, Disk, Disks, FileInfo, FileControl = FakeDisk.new(),
  Process, ProcessControl = FakeProcess { own_pid: 10 },
  Machine = FakeMachine.new()

// Each pair is a pid and its parent's.
fn add_processes(pairs: [(Int, Int)]) {
  for (pid, parent) in pairs { add_process(pid, parent) }
}

fn Census.pids_of(edit self, worker: Int) -> List<Int> {
  @refresh()
  @processes_of(worker).map(process => Int(process.pid))
}

// The workers are 21 and 31, and their keepers are 20 and 30.
const two_workers: List<(Int, Int)> = [(1, 0), (10, 1), (20, 10), (21, 20), (30, 10), (31, 30)]

test "a worker's descendants and orphans are found, parents first, and nobody else's" {
  add_processes(two_workers + [(25, 21), (22, 25), (23, 20), (32, 31), (40, 1)])
  Fs.files["/proc/meminfo"] = []
  var census = Census.new()
  expect census.pids_of(21) == [21, 23, 25, 22]
  expect census.pids_of(31) == [31, 32]
}

test "a refresh finds the processes that have started since" {
  add_processes(two_workers)
  var census = Census.new()
  expect census.pids_of(21) == [21]
  add_processes([(22, 21)])
  expect census.pids_of(21) == [21, 22]
}

test "nothing is found for a worker that has gone, or whose pid is now someone else's" {
  add_processes(two_workers + [(40, 1), (41, 40), (42, 41)])
  var census = Census.new()
  expect census.pids_of(each(99, 41)).is_empty()
}

test "a process that exits during the count is left out" {
  add_processes(two_workers)
  Fs.files["/proc/22/stat"] = []
  var census = Census.new()
  expect census.pids_of(21) == [21]
}

test "a process that's hidden is left out, but any other failure to look one up is passed on" {
  add_processes(two_workers)
  var census = Census.new()
  Machine.process.answer_next(:failed(:denied))
  expect census.refresh() succeeds
  Machine.process.answer_next(:failed(:too_many))
  expect census.refresh() fails :too_many
}

// Just before this lookup, counting from 0, a process exits. It may first start a child, as a
// daemon does.
data Departure { lookup: Lookup, pid: BusyPid, forks: Bool }
type Lookup = Int where 0 <= it <= 12
type BusyPid = Int where 98 <= it <= 103

type Churn {
  departures: List<Departure>,
  lookups: Int = 0,
  next_pid: Int = 102,
  paused: Set<Int> = Set(),
}

Churn is Machine {
  forward memory, system, stay_awake

  fn process(edit self, pid: Int) -> Machine.process {
    for departure in @departures {
      if departure.lookup != @lookups or not Machine.processes.has(departure.pid) { continue }
      if @paused.has(departure.pid) { continue }
      if departure.forks {
        add_processes([(@next_pid, departure.pid)])
        @next_pid += 1
      }

      end_process(departure.pid)
    }

    @lookups += 1
    Machine.process(pid)
  }
}

// The keeper adopts its children.
fn end_process(pid: Int) {
  remove_process(pid)
  for _, edit info in Machine.processes {
    if info.parent == pid { info.parent = 20 }
  }
}

// Returns the worker's processes that are still there and that a census doesn't find. The names in
// /proc are sorted as text, so 100 and 101 are looked up before their parents.
fn missed_during(departures: [Departure]) -> List<Int> {
  add_processes(two_workers + [(98, 21), (99, 98), (100, 99), (101, 98)])
  var census = Census.new(), churn = Churn { departures }

  // Like a pause, this holds each process that it finds, and looks again if one has gone by then.
  loop {
    with Machine = edit churn { census.refresh() }
    found = census.processes_of(21).map(process => Int(process.pid))
    fresh = found.filter(pid => not churn.paused.has(pid))
    churn.paused.extend(fresh)
    if fresh.all(pid => Machine.processes.has(pid)) { break }
  }

  Machine.processes.keys().filter(pid => pid >= 98 and not churn.paused.has(pid))
}

test "a process isn't missed because its parent exits during the count" {
  expect missed_during([Departure { lookup: 3, pid: 99, forks: each(false, true) }]) == []
}

type Departures = List<Departure> where it.size <= 6

test "whoever forks and exits during the count, every process that's left is found" (
  departures: Departures,
) {
  expect missed_during(departures) == []
}
