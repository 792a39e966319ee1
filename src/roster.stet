// Which worker each id stands for, its retries, and how it ended if it has. It uses no ports.
import ./config { WorkerConfig }
import ./policy { Worker }

// An active worker is running or shed. A waiting one has no process, and is owed a retry.
pub type Standing = active | waiting(since: MonotonicTime) | finished | failed

pub data Member {
  worker: Worker,
  config: WorkerConfig,
  standing: Standing = :active,
  // This counts a retry that's still being waited for.
  retries_used: Int = 0,
}

pub type Roster {
  // The workers of the config in force, in the order listed.
  pub readonly listed: List<Member>,
  // Those that have been removed, and still have a process.
  pub readonly leaving: List<Member> = [],
  // How many workers all the configs so far have listed. New ids and ranks are counted from this.
  lines_seen: Size,
}
  claim every member in @listed { member.worker.id < @lines_seen }
  claim every member in @leaving { member.worker.id < @lines_seen }

// What a reload would change. `moved` has those with a new priority, unless they've ended.
pub data Plan {
  listed: List<Member> = [],
  removed: List<Member>,
  moved: List<Worker> = [],
  added: List<Worker> = [],
}

// Each worker's id is its position.
pub fn Roster.new(workers: [WorkerConfig]) -> Roster {
  listed = List.filled_by(workers.size, id => {
    Member { worker: Worker { id, priority: workers[id].priority }, config: workers[id] }
  })

  Roster { listed, lines_seen: workers.size }
}

pub fn Roster.config_of(self, id: Size) -> read WorkerConfig {
  if @leaving.first_where(member => member.worker.id == id) is some(member) { return member.config }
  (@listed.first_where(member => member.worker.id == id) else panic("it's on the roster")).config
}

pub fn Roster.is_leaving(self, id: Size) -> Bool { @leaving.any(member => member.worker.id == id) }

// True if only the listed worker with this id has changed since `before`, and just in these two.
spec fn Roster.has_set(
  self,
  before: Roster,
  id: Size,
  standing: Standing,
  retries_used: Int,
) -> Bool {
  before.listed.find_where(member => member.worker.id == id) is some(place)
    and @listed.size == before.listed.size
    and every at, member in before.listed {
      @listed[at] == if at == place { Member { ..member, standing, retries_used } } else { member }
    }
}

pub fn Roster.set_standing(edit self, id: Size, standing: Standing) {
  // So each wait uses up a retry, and none is ever given back.
  proved require standing is not :waiting(_)

  claim (old @listed).first_where(member => member.worker.id == id) is some(before)
    and @has_set(old self, id, standing, before.retries_used)
  claim not @is_waiting(id)

  edit member = @listed.first_where(member => member.worker.id == id) else panic("it's listed")
  member.standing = standing
}

// Has a worker that failed at `now` wait, and returns the number of its retry, if it has one left.
pub fn Roster.use_retry(edit self, id: Size, now: MonotonicTime) -> Int? {
  claim (old @listed).first_where(member => member.worker.id == id) is some(before)
    and if result is some(retry) {
      retry == before.retries_used + 1
        and retry <= before.config.retries
        and @has_set(old self, id, :waiting(now), retry)
    } else {
      before.retries_used >= before.config.retries and identical(self, old self)
    }

  claim if result is not none { @waiting_since(id) == now }

  edit member = @listed.first_where(member => member.worker.id == id) else panic("it's listed")
  if member.retries_used >= member.config.retries { return none }
  member.retries_used += 1
  member.standing = :waiting(now)
  member.retries_used
}

// When this worker failed, if it's listed and is waiting for a retry.
pub fn Roster.waiting_since(self, id: Size) -> MonotonicTime? {
  member = try @listed.first_where(member => member.worker.id == id)
  if member.standing is :waiting(since) { since } else { none }
}

pub fn Roster.is_waiting(self, id: Size) -> Bool { @waiting_since(id) is not none }

// Most important first.
pub fn Roster.waiting_workers(self) -> List<Worker> {
  @listed
    .filter_map(member => if member.standing is :waiting(_) { some(member.worker) } else { none })
    .sorted_by(worker => worker.shedding_order())
    .reversed()
}

pub spec fn Roster.has(self, id: Size) -> Bool {
  (any member in @listed { member.worker.id == id })
    or (any member in @leaving { member.worker.id == id })
}

// True if this worker is listed now, and none of these has its name.
pub spec fn Roster.drops(self, workers: [WorkerConfig], id: Size) -> Bool {
  any member in @listed {
    member.worker.id == id and every worker in workers { worker.name != member.config.name }
  }
}

pub spec fn Roster.can_adopt(self, plan: Plan) -> Bool {
  (every member in plan.listed { member.worker.id < @lines_seen + plan.listed.size })
    and (every member in plan.removed { member.worker.id < @lines_seen })
}

// Matches the workers by name.
pub fn Roster.plan(self, workers: [WorkerConfig]) -> Plan {
  claim result.listed.map(member => member.config) == workers
  claim every member in result.removed { @drops(workers, member.worker.id) }
  claim every worker in result.added { not @has(worker.id) }
  claim @can_adopt(result)

  // No reload begins, shortens or ends a wait, gives a retry back, or revives a worker.
  claim every member in result.listed {
    if any before in @listed { before.config.name == member.config.name } {
      any before in @listed {
        before.config.name == member.config.name
          and before.worker.id == member.worker.id
          and before.standing == member.standing
          and before.retries_used == member.retries_used
      }
    } else {
      member.standing is :active and member.retries_used == 0
    }
  }

  names = Set.of(workers.map(worker => worker.name))
  known = Map.of(@listed, member => (member.config.name, member))
  var plan = Plan { removed: @listed.filter(member => not names.has(member.config.name)) }
  for line, config in workers {
    priority = config.priority

    // A lower rank is shed first, so `line` keeps this config's order. Taking away the lines of
    // every config so far, including this one, puts even its last worker below all the earlier
    // ranks.
    rank = line - workers.size - @lines_seen
    var member = known.get(config.name) else {
      worker = Worker { id: @lines_seen + line, priority, rank }
      plan.added.push(worker)
      plan.listed.push(Member { worker, config })
      continue
    }

    if priority != member.worker.priority {
      member.worker = Worker { id: member.worker.id, priority, rank }
      if member.standing is :active | :waiting(_) { plan.moved.push(member.worker) }
    }

    member.config = config
    plan.listed.push(member)
  }

  plan
}

// The removed workers are leaving, until each is released.
pub fn Roster.adopt(edit self, plan: Plan) {
  proved require @can_adopt(plan)

  claim @listed == plan.listed

  @listed = plan.listed
  @leaving.extend(plan.removed)
  @lines_seen += plan.listed.size
}

// Frees the name of a removed worker, once it has no process.
pub fn Roster.release(edit self, id: Size) { @leaving.retain(member => member.worker.id != id) }
