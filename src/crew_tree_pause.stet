// Pauses a worker's processes in steps that never wait. Each generation is paused before the next
// is signaled, so that a shell never sees its job stop, and carries on without it.
part of crew

const max_wait_for_sigstop = 400ms

// How far a pause has got.
data Pause {
  // The latest generation's processes that have yet to take their SIGSTOP, when that was sent, and
  // how long after that to send it again.
  awaited: List<Descendant> = [],
  signaled_at: MonotonicTime = MonotonicTime.distant_past(),
  resend_after: Duration = 0s,
  // Whether the worker may have processes that the census lacks, and how new a census it needs.
  should_list_again: Bool = false,
  refreshes_needed: Int = 0,
  // A listing or a signal has failed that may work next time.
  has_missed_any: Bool = false,
}

fn ProcessTree.begin_pause(edit self) {
  @latest_pause = Pause {}
  @members.retain((_, member) => member.needs_resuming or member.last_seen is not none)
  for _, edit member in @members { member.sigstop = none }
}

// Sends the signals that are due, and returns true once there are no more to send.
fn ProcessTree.advance_pause(edit self, root: Root, edit census: Census) -> Bool {
  {
    @chase_awaited()
    if @latest_pause.awaited.is_empty() { @signal_next_generation(root, edit census) }
  } catch e {
    logging.warn("can't list its processes", [("worker", "{@worker_name}"), ("reason", "{e}")])
    @latest_pause.has_missed_any = true
    return true
  }

  if not @latest_pause.awaited.is_empty() { return false }
  if not @latest_pause.should_list_again { return true }

  // A process may start another before it's paused. The search for those is left to the next call,
  // so that the workers that are paused together share one refresh.
  @latest_pause.should_list_again = false
  @latest_pause.refreshes_needed = census.refreshes + 1
  false
}

fn ProcessTree.has_pause_missed_any(self) -> Bool { @latest_pause.has_missed_any }

fn ProcessTree.signal_next_generation(edit self, root: Root, edit census: Census) {
  if not census.is_complete or census.refreshes < @latest_pause.refreshes_needed {
    census.refresh()
  }

  for generation in census.generations_of(root.first_pid, root.keeper) {
    for process in generation {
      if @members.get(process)?.sigstop is none { @send_sigstop(process) }
    }

    if not @latest_pause.awaited.is_empty() {
      @latest_pause.signaled_at = Clock.monotonic()
      @latest_pause.resend_after = 0s
      return
    }
  }
}

fn ProcessTree.send_sigstop(edit self, process: Descendant) {
  @watch(process) catch _ {}  // One that can't be looked at is still paused.
  delivery = @signal(process, :stop)
  edit member = @members[process]
  member.sigstop = delivery
  match delivery {
    :sent => {
      member.needs_resuming = true
      @latest_pause.awaited.push(process)
      @latest_pause.should_list_again = true
    }
    :gone => @latest_pause.should_list_again = true  // It may have left a child.
    :failed(_) => @latest_pause.has_missed_any = true
    :denied => {}
  }
}

// Signals the awaited processes again if they still run, and stops awaiting those that have paused,
// or have had their time.
fn ProcessTree.chase_awaited(edit self) {
  // Each new SIGSTOP takes back the last, so it gets twice as long, however often this is called.
  waited = Clock.monotonic() - @latest_pause.signaled_at
  should_resend = waited >= @latest_pause.resend_after
  if should_resend { @latest_pause.resend_after = waited * 2 }

  @latest_pause.awaited = @latest_pause.awaited.filter(process => {
    activity = process_state.activity_of(process.pid)
    if activity is :running and should_resend { @send_sigstop_again(process) }
    activity is not :still
  })

  if not should_resend and waited >= max_wait_for_sigstop { @latest_pause.awaited.clear() }
}

// A SIGSTOP may be stuck with a thread that's waiting, and Linux drops a second one meanwhile. Once
// a SIGCONT has cleared it, the next goes to another thread.
fn ProcessTree.send_sigstop_again(self, process: Descendant) {
  if @signal(process, :cont) is :sent { _ = @signal(process, :stop) }
}
