// What the event loop does for a client of the control socket.
part of shedder

fn Shedder.answer(edit self, request: Request, config_file: Path) -> Answer {
  match request {
    :status => :status(@roster.listed.map(member => @status_of(member)))
    :reload => {
      @reload(read_config(config_file)) catch e {
        logging.warn("reload refused", [("reason", "{e}")])
        return :refused("{e}")
      }

      :reloaded
    }
  }
}

fn Shedder.status_of(self, member: Member) -> WorkerStatus {
  state: control.State = match member.end {
    some(:finished) => :finished
    some(:failed) => :failed
    none => match @policy.state_of(member.worker.id) {
      :running => :running
      :paused => :paused
      :stopped => :stopped
      :held => :held
    }
  }

  WorkerStatus { worker: member.config.name, priority: member.config.priority, state }
}

fn read_config(file: Path) -> Config {
  // Nothing would be shed while this waited for a pipe's writer.
  if io.stat(file) is some(found) and found.kind is not :file { fail io.error(file, :not_file) }
  config.parse(io.read(file), needs_worker: false)
}

type Refusal =
  | moves_shed(name: Text)
  | moves_under_shed(name: Text, shed: Text)
  | still_leaving(name: Text)

Refusal is Shown {
  fn text(self) -> LogLine {
    match self {
      :moves_shed(name) => "can't change the priority of {name} while it's shed"
      :moves_under_shed(name, shed) =>
        "the priority of {name} has to stay above that of {shed}, which is shed"
      :still_leaving(name) => "can't add {name} until its removed process has gone"
    }
  }
}

// Puts a config in force, or fails.
fn Shedder.reload(edit self, config: Config) {
  plan = @roster.plan(config.workers)
  @check_reload(plan)

  logging.info("reloaded")
  @change_settings(config)
  @roster.adopt(plan)
  for member in plan.removed { @remove(member.worker.id) }
  for worker in plan.moved { @policy.move(worker) }
  for worker in reverse plan.added.sorted_by(worker => worker.shedding_order()) { @add(worker) }
}

fn Shedder.check_reload(self, plan: Plan) {
  // Until they've gone, the removed workers need their files too.
  leaving =
    @roster.leaving.size + plan.removed.count(member => Workers.has_process(member.worker.id))
  crew.check_file_limit(plan.listed.size + leaving)

  last_shed = @policy.last_shed(except: Set.of(plan.removed.map(member => member.worker.id)))
  for worker in plan.moved {
    name = @roster.config_of(worker.id).name
    if @policy.state_of(worker.id) is not :running { fail Refusal.moves_shed(name) }
    if last_shed is some(shed) and worker.priority <= shed.priority {
      fail Refusal.moves_under_shed(name, @roster.config_of(shed.id).name)
    }
  }

  for member in @roster.leaving {
    name = member.config.name
    if plan.listed.any(listed => listed.config.name == name) { fail Refusal.still_leaving(name) }
  }
}

fn Shedder.change_settings(edit self, config: Config) {
  @policy.change_settings(config.thresholds, config.hold_times())
  @config = config
  Workers.set_grace(config.shutdown_grace())
}

// A running worker keeps its place until it has exited, so that it can still be shed.
fn Shedder.remove(edit self, id: Size) {
  logging.info("removed", @worker_fields(id))
  is_running = @policy.has_worker(id) and @policy.state_of(id) is :running
  if is_running { return Workers.ask_to_exit(id) }
  if @policy.has_worker(id) { @policy.forget(id) }
  if Workers.has_process(id) { Workers.discard(id) } else { @roster.release(id) }
}

fn Shedder.add(edit self, worker: Worker) {
  fields = @worker_fields(worker.id)
  @policy.admit(worker)
  if @policy.state_of(worker.id) is :held { return logging.info("held", fields) }
  @start_worker(worker.id) catch e { return @give_up_on(worker.id, fields + [("reason", "{e}")]) }
  logging.info("started", fields)
}
