// Finds the processes that a worker has started. A signal to the worker's process group misses
// those with a group of their own, such as the commands that ninja and timeout run.
import io
import unix { Machine, Process }

// With its start time, a pid can't be mistaken for a later process's.
pub data Descendant { pid: Pid, start_time: Int }
type Pid = Int where it > 1

// The machine's processes. Each is looked up just once, so that one census can serve many pauses in
// a row. Don't keep it for longer, since pids are reused.
pub type Census {
  parents: Map<Int, Int> = Map(),
  children: Map<Int, List<Descendant>> = Map(),
  // Those that were listed, and had exited when they were looked up.
  exited: Set<Int> = Set(),
  // True if the latest refresh got to the end.
  pub readonly is_complete: Bool = false,
  // How many refreshes have been begun.
  pub readonly refreshes: Int = 0,
}

pub fn Census.new() -> Census { Census {} }

// So that someone else's short processes can't hold up the shedding for good.
const max_listings = 20

// Adds the processes that are new since the last call.
pub fn Census.refresh(edit self) {
  @is_complete = false
  @refreshes += 1

  // One that exits before it's looked up may leave a child that wasn't listed.
  for _ in 0..max_listings {
    exits_before = @exited.size
    @add_listed_processes()
    if @exited.size == exits_before { break }
  }

  @is_complete = true
}

fn Census.add_listed_processes(edit self) {
  for name in io.list_names("/proc") {
    pid = Pid.of(name.to_int() else continue) else continue
    if @parents.has(pid) { continue }
    info = match Machine.process(pid) {
      :ok(found) => found
      :failed(:missing) => {
        @record_exit(pid)
        continue
      }
      :failed(:denied) => continue  // It's another user's, and hidden.
      :failed(cause) => fail cause
    }

    start_time = info.start_time else panic("Linux gives every process a start time")
    @parents[pid] = info.parent
    @children.get_or_insert(info.parent, []).push(Descendant { pid, start_time })
  }
}

// Its children have a new parent by now, so they have to be looked up again.
fn Census.record_exit(edit self, pid: Int) {
  @exited.add(pid)
  for child in @children.swap_remove(pid) else [] { @parents.swap_remove(child.pid) }
}

// Returns the processes of a worker, given its first: that one and the orphans, then their
// children, and so on. If the first has ended, the rest are only found by way of `known_keeper`.
pub fn Census.generations_of(
  self,
  worker: Int,
  known_keeper: Int? = none,
) -> List<List<Descendant>> {
  // Between this program and each worker is a keeper process, which adopts the worker's orphans.
  keeper = @parents.get(worker) else known_keeper else return []
  if @parents.get(keeper) != Process.pid() { return [] }

  var generations = List<List<Descendant>>(), next = @children_of(keeper)
  while not next.is_empty() {
    generations.push(next)
    next = next.flat_map(process => @children_of(process.pid))
  }

  generations
}

pub fn Census.processes_of(self, worker: Int, known_keeper: Int? = none) -> List<Descendant> {
  @generations_of(worker, known_keeper).flat_map(generation => generation)
}

fn Census.children_of(self, parent: Int) -> List<Descendant> { @children.get(parent) else [] }
