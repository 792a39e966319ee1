// The proof that higher figures never leave fewer workers shed. What's shed depends on all that
// came before, so it compares two whole runs, through the same `react`, `handle_exit`, `retry` and
// parts of `reload` that the event loop calls. The program doesn't call this.
part of shedder

// A worker that ends in both runs at once is an exit in the lower, and then one in the higher.
pub type Event =
  | reading(time: MonotonicTime, ReadingPair?)  // It's none if both readings were rejected.
  | exit_in_lower(Exit)
  | exit_in_higher(Exit)
  | retry_in_lower(Worker)
  | retry_in_higher(Worker)
  // These are the parts of a reload that both runs accept.
  | new_config(Config)
  | removal(id: Size)
  | move(Worker)
  | addition(Worker)

pub data ReadingPair { lower: Reading, higher: Reading }

// Returns the two runs' policies, or none if the runs can't be compared.
pub fn compare_runs(
  config: Config,
  start: MonotonicTime,
  events: [Event],
  edit shutdown: Shutdown,
) -> (Policy, Policy)? {
  proved require every event in events {
    if event is :reading(_, some(pair)) { thresholds.is_no_higher(pair.lower, pair.higher) }
  }

  claim if result is some((lower, higher)) {
    lower.shed_workers().size <= higher.shed_workers().size
      and every worker in lower.shed_workers() { higher.shed_workers().has(worker) }
  }

  var lower = Shedder.new(config, start), higher = copy lower
  for event in events {
    // To compare the counts isn't enough, since the two runs' hold times may end at different
    // times.
    invariant policy.is_no_worse_off(lower.policy, higher.policy)

    match event {
      :reading(time, pair) => {
        if time < lower.policy.now { return none }  // The clock never goes back.

        spec lower_before = lower.policy
        spec higher_before = higher.policy

        // The system may refuse a pause in one run alone, and no rule can make up for that.
        if not (lower.react(time, pair?.lower, edit shutdown)
            and higher.react(time, pair?.higher, edit shutdown)) {
          return none
        }

        proof policy.a_reading_keeps_the_lead(
          lower_before,
          higher_before,
          time,
          pair?.lower,
          pair?.higher,
          lower.policy,
          higher.policy,
        )
      }
      :exit_in_lower(exit) => lower.handle_exit(exit)
      :exit_in_higher(exit) => {
        higher.handle_exit(exit)

        // A worker that has ended in the higher run alone isn't there to be shed.
        if lower.policy.has_worker(exit.id) and not higher.policy.has_worker(exit.id) {
          return none
        }
      }
      :retry_in_lower(worker) => lower.retry(worker, none)
      :retry_in_higher(worker) => {
        higher.retry(worker, none)
        if lower.policy.has_worker(worker.id) and not higher.policy.has_worker(worker.id) {
          return none
        }
      }
      :new_config(next) => change_both(edit lower, edit higher, next)
      :removal(id) => if not remove_from_both(edit lower, edit higher, id) { return none }
      :move(worker) => move_in_both(edit lower, edit higher, worker)
      :addition(worker) => if not add_to_both(edit lower, edit higher, worker) { return none }
    }
  }

  proof policy.the_lead_means_no_more_shed(lower.policy, higher.policy)
  (lower.policy, higher.policy)
}

fn change_both(edit lower: Shedder, edit higher: Shedder, config: Config) {
  proved require policy.is_no_worse_off(lower.policy, higher.policy)

  claim policy.is_no_worse_off(lower.policy, higher.policy)

  lower.change_settings(config)
  lower.roster.adopt(lower.roster.plan(config.workers))
  higher.change_settings(config)
  higher.roster.adopt(higher.roster.plan(config.workers))
}

// Returns false if the worker has ended in the higher run alone, since it was only shed there.
fn remove_from_both(edit lower: Shedder, edit higher: Shedder, id: Size) -> Bool {
  proved require policy.is_no_worse_off(lower.policy, higher.policy)

  claim if result { policy.is_no_worse_off(lower.policy, higher.policy) }

  lower.remove(id)
  prove policy.is_no_worse_off(lower.policy, higher.policy)
  higher.remove(id)
  higher.policy.has_worker(id) or not lower.policy.has_worker(id)
}

fn move_in_both(edit lower: Shedder, edit higher: Shedder, worker: Worker) {
  proved require policy.is_no_worse_off(lower.policy, higher.policy)

  claim policy.is_no_worse_off(lower.policy, higher.policy)

  // allow(slow-guard): The program doesn't call this.
  if lower.policy.has_worker(worker.id) { lower.policy.move(worker) }

  // allow(slow-guard): The program doesn't call this.
  if higher.policy.has_worker(worker.id) { higher.policy.move(worker) }
}

// Returns false if the worker has failed to start in the higher run alone.
fn add_to_both(edit lower: Shedder, edit higher: Shedder, worker: Worker) -> Bool {
  proved require policy.is_no_worse_off(lower.policy, higher.policy)

  claim if result { policy.is_no_worse_off(lower.policy, higher.policy) }

  higher.add(worker)
  prove policy.is_no_worse_off(lower.policy, higher.policy)
  lower.add(worker)
  higher.policy.has_worker(worker.id) or not lower.policy.has_worker(worker.id)
}
