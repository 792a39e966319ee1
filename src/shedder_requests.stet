// What the event loop does for a client of the control socket.
part of shedder

fn Shedder.answer(edit self, request: Request, config_file: Path) -> Answer {
  match request {
    :status => :status(@roster.listed.map(member => @status_of(member)))
    :reload => {
      @reload(read_config(config_file)) catch e {
        logging.warn("reload refused", [("reason", "{e}")])
        return :refused("{e}")
      }

      :reloaded
    }
  }
}

fn Shedder.status_of(self, member: Member) -> WorkerStatus {
  state: control.ReportedState = match member.standing {
    :waiting(_) => :waiting
    :finished => :finished
    :failed => :failed
    :active => match @policy.state_of(member.worker.id) {
      :running => :running
      :paused(_) => :paused
      :stopped => :stopped
      :held => :held
    }
  }

  WorkerStatus { worker: member.config.name, priority: member.config.priority, state }
}

fn read_config(file: Path) -> Config { config.parse(regular_file.read(file), needs_worker: false) }

type Refusal =
  | moves_shed(name: Text)
  | moves_under_shed(name: Text, shed: Text)
  | still_leaving(name: Text)

Refusal is Shown {
  fn text(self) -> LogLine {
    match self {
      :moves_shed(name) => "can't change the priority of {name} while it's shed"
      :moves_under_shed(name, shed) =>
        "the priority of {name} has to stay above that of {shed}, which is shed"
      :still_leaving(name) => "can't add {name} until its removed process has gone"
    }
  }
}

// True if each worker that was shed before still is, unless this config removes it.
spec fn Shedder.keeps_shed(self, before: Shedder, config: Config) -> Bool {
  every worker in before.policy.shed_workers() {
    @policy.shed_workers().has(worker) or before.roster.drops(config.workers, worker.id)
  }
}

// Puts a config in force, or fails.
fn Shedder.reload(edit self, config: Config) {
  // It takes effect whole or not at all.
  claim if succeeds {
    @config == config and @roster.listed.map(member => member.config) == config.workers
  }

  claim if fails {
    identical(self, old self)
      and Workers.set_grace never called
      and Workers.ask_to_exit never called
      and Workers.discard never called
      and Workers.start never called
  }

  // It only signals the workers that it removes, and only starts new ones.
  claim never uses Workers except [
    Workers.has_process,
    Workers.set_grace,
    Workers.ask_to_exit,
    Workers.discard,
    Shedder.add,
  ]
  claim before Workers.ask_to_exit(id) { (old @roster).drops(config.workers, id) }
  claim before Workers.discard(id) { (old @roster).drops(config.workers, id) }
  claim before Shedder.add(_, worker) { not (old @roster).has(worker.id) }

  // So the parts that shedder_comparison.stet compares are all that it does to the policy.
  claim never uses Policy.change_settings except [Shedder.change_settings]
  claim never uses Policy.forget except [Shedder.remove, Policy.move, Shedder.add]
  claim never uses Policy.admit except [Policy.move, Shedder.add]

  // It brings no worker back.
  claim @keeps_shed(old self, config)

  plan = @roster.plan(config.workers)
  @check_reload(plan)

  logging.info("reloaded")
  @change_settings(config)
  @roster.adopt(plan)
  for member in plan.removed {
    invariant @keeps_shed(old self, config)

    @remove(member.worker.id)
  }

  // allow(slow-guard): Finding a worker's place takes as long.
  for worker in plan.moved { @policy.move(worker) }

  for worker in reverse plan.added.sorted_by(worker => worker.shedding_order()) { @add(worker) }
}

fn Shedder.check_reload(self, plan: Plan) {
  // Until they've gone, the removed workers need their files too.
  leaving =
    @roster.leaving.size + plan.removed.count(member => Workers.has_process(member.worker.id))
  crew.check_file_limit(plan.listed.size + leaving)

  last_shed = @policy.last_shed(except: Set.of(plan.removed.map(member => member.worker.id)))
  for worker in plan.moved {
    name = @roster.config_of(worker.id).name
    if @policy.state_of(worker.id) is not :running { fail Refusal.moves_shed(name) }
    if last_shed is some(shed) and worker.priority <= shed.priority {
      fail Refusal.moves_under_shed(name, @roster.config_of(shed.id).name)
    }
  }

  for member in @roster.leaving {
    name = member.config.name
    if plan.listed.any(listed => listed.config.name == name) { fail Refusal.still_leaving(name) }
  }
}

fn Shedder.change_settings(edit self, config: Config) {
  claim @policy.has_taken_settings(old @policy, config.thresholds, config.hold_times())
  claim @policy.shed_workers() == (old @policy).shed_workers()
  claim @config == config and identical(@roster, old @roster)

  @policy.change_settings(config.thresholds, config.hold_times())
  @config = config
  Workers.set_grace(config.shutdown_grace())
}

// A running worker keeps its place until it has exited, so that it can still be shed.
fn Shedder.remove(edit self, id: Size) {
  // A shed worker is never woken to handle a SIGTERM.
  claim before Workers.ask_to_exit(_) { not (old @policy).is_shed(id) }

  claim every worker in (old @policy).shed_workers() {
    @policy.shed_workers().has(worker) or worker.id == id
  }

  logging.info("removed", @worker_fields(id))
  is_running =
    @policy.has_worker(id) and @policy.state_of(id) is :running and Workers.has_process(id)
  if is_running {
    _ = Workers.ask_to_exit(id)
    return
  }

  if @policy.has_worker(id) { @policy.forget(id) }
  if Workers.has_process(id) { Workers.discard(id) } else { @roster.release(id) }
}

fn Shedder.add(edit self, worker: Worker) {
  claim never uses Workers except [Workers.start]

  // No worker is started while a more important one is shed.
  claim before Workers.start(id, _) {
    id == worker.id
      and every other in (old @policy).shed_workers() { other.priority <= worker.priority }
  }

  claim every other in (old @policy).shed_workers() { @policy.shed_workers().has(other) }

  fields = @worker_fields(worker.id)
  @policy.admit(worker)  // allow(slow-guard): Finding a worker's place takes as long.
  if @policy.state_of(worker.id) is :held { return logging.info("held", fields) }
  @start_worker(worker.id) catch e { return @give_up_on(worker.id, fields + [("reason", "{e}")]) }
  logging.info("started", fields)
}
