// Which worker each id stands for, and what became of those that have ended. It uses no ports.
import ./config { WorkerConfig }
import ./policy { Worker }

pub type End = finished | failed
pub data Member { worker: Worker, config: WorkerConfig, end: End? = none }

pub type Roster {
  // The workers of the config in force, in the order listed.
  pub readonly listed: List<Member>,
  // Those that have been removed, and still have a process.
  pub readonly leaving: List<Member> = [],
  // How many workers all the configs so far have listed. New ids and ranks are counted from this.
  lines_seen: Size,
}
  claim every member in @listed { member.worker.id < @lines_seen }
  claim every member in @leaving { member.worker.id < @lines_seen }

// What a reload would change. `moved` has those with a new priority, unless they've ended.
pub data Plan {
  listed: List<Member> = [],
  removed: List<Member>,
  moved: List<Worker> = [],
  added: List<Worker> = [],
}

// Each worker's id is its position.
pub fn Roster.new(workers: [WorkerConfig]) -> Roster {
  listed = List.filled_by(workers.size, id => {
    Member { worker: Worker { id, priority: workers[id].priority }, config: workers[id] }
  })

  Roster { listed, lines_seen: workers.size }
}

pub fn Roster.config_of(self, id: Size) -> read WorkerConfig {
  if @leaving.first_where(member => member.worker.id == id) is some(member) { return member.config }
  (@listed.first_where(member => member.worker.id == id) else panic("it's on the roster")).config
}

pub fn Roster.is_leaving(self, id: Size) -> Bool { @leaving.any(member => member.worker.id == id) }

pub fn Roster.record_end(edit self, id: Size, end: End) {
  edit member = @listed.first_where(member => member.worker.id == id) else panic("it's listed")
  member.end = end
}

pub spec fn Roster.has(self, id: Size) -> Bool {
  (any member in @listed { member.worker.id == id })
    or (any member in @leaving { member.worker.id == id })
}

// True if this worker is listed now, and none of these has its name.
pub spec fn Roster.drops(self, workers: [WorkerConfig], id: Size) -> Bool {
  any member in @listed {
    member.worker.id == id and every worker in workers { worker.name != member.config.name }
  }
}

pub spec fn Roster.can_adopt(self, plan: Plan) -> Bool {
  (every member in plan.listed { member.worker.id < @lines_seen + plan.listed.size })
    and (every member in plan.removed { member.worker.id < @lines_seen })
}

// Matches the workers by name.
pub fn Roster.plan(self, workers: [WorkerConfig]) -> Plan {
  claim result.listed.map(member => member.config) == workers
  claim every member in result.removed { @drops(workers, member.worker.id) }
  claim every worker in result.added { not @has(worker.id) }
  claim @can_adopt(result)

  names = Set.of(workers.map(worker => worker.name))
  known = Map.of(@listed, member => (member.config.name, member))
  var plan = Plan { removed: @listed.filter(member => not names.has(member.config.name)) }
  for line, config in workers {
    priority = config.priority
    rank = line - workers.size - @lines_seen
    var member = known.get(config.name) else {
      worker = Worker { id: @lines_seen + line, priority, rank }
      plan.added.push(worker)
      plan.listed.push(Member { worker, config })
      continue
    }

    if priority != member.worker.priority {
      member.worker = Worker { id: member.worker.id, priority, rank }
      if member.end is none { plan.moved.push(member.worker) }
    }

    member.config = config
    plan.listed.push(member)
  }

  plan
}

// The removed workers are leaving, until each is released.
pub fn Roster.adopt(edit self, plan: Plan) {
  proved require @can_adopt(plan)

  @listed = plan.listed
  @leaving.extend(plan.removed)
  @lines_seen += plan.listed.size
}

// Frees the name of a removed worker, once it has no process.
pub fn Roster.release(edit self, id: Size) { @leaving.retain(member => member.worker.id != id) }
