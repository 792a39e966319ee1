// Which worker each id stands for, and what became of those that have ended. It uses no ports.
import ./config { WorkerConfig }
import ./policy { Worker }

pub type End = finished | failed
pub data Member { worker: Worker, config: WorkerConfig, end: End? = none }

pub type Roster {
  // The workers of the config in force, in the order listed.
  pub readonly listed: List<Member>,
}

// Each worker's id is its position.
pub fn Roster.new(workers: [WorkerConfig]) -> Roster {
  listed = List.filled_by(workers.size, id => {
    Member { worker: Worker { id, priority: workers[id].priority }, config: workers[id] }
  })

  Roster { listed }
}

pub fn Roster.config_of(self, id: Size) -> read WorkerConfig {
  (@listed.first_where(member => member.worker.id == id) else panic("it's on the roster")).config
}

pub fn Roster.record_end(edit self, id: Size, end: End) {
  edit member = @listed.first_where(member => member.worker.id == id) else panic("it's listed")
  member.end = end
}
