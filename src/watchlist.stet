// Tells whether any process of a paused worker has been killed. Only its parent is told of that,
// and the parent is paused too.
import ./census { Descendant }
import ./process_state { Fate }

pub type Watchlist {
  // The processes that were alive at the latest look, parents first.
  fates: Map<Descendant, Fate> = Map(),
  has_seen_kill: Bool = false,
}

pub fn Watchlist.new() -> Watchlist { Watchlist {} }

// Adds a process that's about to be paused, unless it has died already.
pub fn Watchlist.add(edit self, process: Descendant) {
  if @fates.has(process) { return }
  fate = fate_of(process)
  if fate.is_alive() { @fates[process] = fate }
}

fn fate_of(process: Descendant) -> Fate { process_state.fate_of(process.pid, process.start_time) }

pub type Sighting = killed | intact(paused_pids: Set<Int>)

pub fn Watchlist.look(edit self) -> Sighting {
  // Children go first, so that a parent that has been woken and has collected one is seen awake.
  found = @fates.keys().reversed().map(process => (process, fate_of(process)))
  var paused_pids = Set<Int>(), has_one_gone = false, was_one_woken = false
  for (process, fate) in found {
    before = replace(edit @fates[process], fate)
    if fate is :killed { @has_seen_kill = true }
    if fate is :paused(_) { paused_pids.add(process.pid) }
    if before is :paused(_) and fate != before {
      if fate is :gone { has_one_gone = true } else { was_one_woken = true }
    }
  }

  // The keeper collects an orphan at once, which leaves no trace of how it died. But a paused
  // process can't exit unless it's woken.
  if has_one_gone and not was_one_woken { @has_seen_kill = true }

  @fates.retain((_, fate) => fate.is_alive())
  if @has_seen_kill { :killed } else { :intact(paused_pids) }
}
