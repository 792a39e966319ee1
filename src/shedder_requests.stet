// What the event loop does for a client of the control socket.
part of shedder

fn Shedder.answer(self, request: Request) -> Answer {
  match request {
    :status => :status(@roster.listed.map(member => @status_of(member)))
  }
}

fn Shedder.status_of(self, member: Member) -> WorkerStatus {
  state: control.State = match member.end {
    some(:finished) => :finished
    some(:failed) => :failed
    none => match @policy.state_of(member.worker.id) {
      :running => :running
      :paused => :paused
      :stopped => :stopped
      :held => :held
    }
  }

  WorkerStatus { worker: member.config.name, priority: member.config.priority, state }
}
