// The workers' child processes, spread over sets that are waited for side by side. A wait for one
// set spends a millisecond on each child that has just been paused, and can't be cut short, so
// thousands in one would hold up the readings and the shutdown for seconds.
part of crew

const set_count = 64
const ids_in_a_row = 128

type ChildSets { sets: List<Children<Size>> }

fn ChildSets.new() -> ChildSets {
  ChildSets { sets: List.filled_by(set_count, _ => Children<Size>.new(max_queued_bytes: 0)) }
}

fn set_of(id: Size) -> Size { id / ids_in_a_row % set_count }

// These are as on `Children`.
fn ChildSets.add(edit self, id: Size, take child: exec.Child, stop: exec.StopOptions) -> Bool {
  @sets[set_of(id)].add(id, :started(child), stop: stop)
}

fn ChildSets.child(self, id: Size) -> exec.ChildId? { @sets[set_of(id)].child(id) }

fn ChildSets.set_time_limit(edit self, id: Size, time: Duration) {
  @sets[set_of(id)].set_time_limit(id, time)
}

fn ChildSets.stop(edit self, id: Size) { @sets[set_of(id)].stop(id) }

fn ChildSets.is_empty(self) -> Bool { @sets.all(set => set.is_empty()) }

fn ChildSets.next(edit self) -> children.Event<Size>? {
  for edit set in @sets {
    if set.next() is some(event) { return event }
  }

  none
}

fn ChildSets.wait(edit self) {
  // An empty set waits until it's canceled.
  first = @sets.find_where(set => not set.is_empty()) else 0
  if @sets[first + 1..].all(set => set.is_empty()) { return @sets[first].wait() }

  // A wait that's canceled still polls its children once, so no exit is left behind.
  tasks.each(edit @sets, (_, set) => {
    if set.is_empty() { return }
    set.wait()
    tasks.cancel_siblings()
  })
}

// The pid of the worker's first process.
fn ChildSets.pid(self, id: Size) -> Int? { Exec.pid(try @child(id)) }

// It's none if the worker's first process has ended, and then the keeper is killing the rest.
fn ChildSets.find_keeper(self, id: Size) -> Int? {
  pid = try @pid(id)
  if pid > 0 and Machine.process(pid) is :ok(found) { found.parent } else { none }
}

// Returns false if the worker's process has already gone.
fn ChildSets.signal_group(self, id: Size, signal: unix.SignalKind) -> Bool {
  child = @child(id) else return false
  match Exec.signal(child, signal, group: true) {
    :done => true
    :failed(:missing) => false
    :failed(cause) => fail CannotSignal { signal, cause }
  }
}
