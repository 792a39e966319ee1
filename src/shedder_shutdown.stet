// How the event loop notices a signal, and ends its workers.
part of shedder

// Lets work that may take long give way to a signal, which is kept for the event loop to act on.
pub type Shutdown { queue: read sockets.SignalQueue, signal: SignalKind? = none }

fn Shutdown.is_due(edit self) -> Bool {
  @signal = @signal else @queue.next(wait: 0s)
  @signal is not none
}

fn Shedder.shut_down(edit self) {
  // Their exits may be slow to come, but they're no doing of the shutdown's.
  var already_dead = Set<Size>()
  for id in @policy.most_important_first() {
    state = @policy.state_of(id)
    if Workers.ask_to_exit(id) is :gone or state is :stopped {
      already_dead.add(id)
    } else if state is :paused(_) {
      logging.info("woken", @worker_fields(id))
    }
  }

  while not Workers.have_all_exited() {
    _ = Workers.wait()
    while Workers.next_exit() is some(exit) {
      if already_dead.has(exit.id) {
        @handle_exit(exit)
      } else {
        logging.info("exited", @exit_fields(exit))
      }
    }
  }
}
