fn job(name: Str, priority: Int) -> WorkerConfig {
  WorkerConfig { name, priority, command: [name] }
}

test "a worker that has ended stays listed, with how it ended" {
  var roster = Roster.new([job("a", 2), job("b", 1)])
  roster.set_standing(1, :failed)
  expect roster.listed.map(member => member.standing) == [:active, :failed]
  expect roster.config_of(1) == job("b", 1)
}

fn Roster.reload(edit self, workers: [WorkerConfig]) -> Plan {
  plan = @plan(workers)
  @adopt(plan)
  plan
}

fn Roster.shedding_order(self) -> Text {
  @listed
    .sorted_by(member => member.worker.shedding_order())
    .map(member => member.config.name)
    .join(" ")
}

test "workers keep their places when their lines move, and take their new commands" {
  var roster = Roster.new([job("a", 1), job("b", 1)])
  changed = WorkerConfig { ..job("a", 1), command: ["new"] }
  plan = roster.reload([job("b", 1), changed])
  expect plan.added.is_empty() and plan.moved.is_empty() and plan.removed.is_empty()
  expect roster.shedding_order() == "a b" and roster.config_of(0) == changed
}

test "new and moved workers go before the older ones, in the order listed" {
  var roster = Roster.new([job("a", 1), job("b", 2)])
  _ = roster.reload([job("a", 1), job("c", 1), job("b", 1), job("d", 1)])
  expect roster.shedding_order() == "c b d a"
  _ = roster.reload([job("d", 1), job("c", 1), job("e", 1)])
  expect roster.shedding_order() == "e c d"
}

test "a worker that has ended is only new once its name has been out of the file" {
  var roster = Roster.new([job("a", 1)])
  roster.set_standing(0, :finished)
  plan = roster.reload([job("a", each(1, 2))])
  expect plan.added.is_empty() and plan.moved.is_empty() and roster.listed[0].standing is :finished
  expect roster.reload([]).removed.size == 1 and roster.config_of(0).name == "a"
  roster.release(0)
  expect roster.reload([job("a", 1)]).added.size == 1 and roster.listed[0].standing is :active
}

fn retrying(name: Str, priority: Int, retries: Size) -> WorkerConfig {
  WorkerConfig { ..job(name, priority), retries }
}

test "retries are numbered from 1, until they're used up" {
  now = Clock.monotonic()
  var roster = Roster.new([retrying("a", 1, 2), job("b", 1)])
  for retry in 1..=2 {
    expect roster.use_retry(0, now + 1s * retry) == retry
    expect roster.waiting_since(0) == now + 1s * retry
    roster.set_standing(0, :active)
  }

  expect roster.use_retry(0, now) is none and roster.use_retry(1, now) is none
  expect roster.waiting_workers().is_empty()
}

test "a reload keeps a worker's wait and its count, unless its name has been out of the file" {
  now = Clock.monotonic()
  var roster = Roster.new([retrying("a", 1, 1)])
  _ = roster.use_retry(0, now)
  expect roster.reload([job("a", 2)]).moved.size == 1 and roster.waiting_since(0) == now
  _ = roster.reload([retrying("a", 2, 2)])
  expect roster.use_retry(0, now) == 2
  _ = roster.reload([])
  expect not roster.is_waiting(0)
  roster.release(0)
  id = roster.reload([retrying("a", 2, 1)]).added[0].id
  expect not roster.is_waiting(id) and roster.use_retry(id, now) == 1
}

test "the waiting workers are given in the reverse of the order for shedding" {
  var roster = Roster.new([retrying("a", 1, 1), retrying("b", 2, 1), retrying("c", 1, 1)])
  for id in 0..3 { _ = roster.use_retry(id, Clock.monotonic()) }
  expect roster.waiting_workers().map(worker => worker.id) == [1, 2, 0]
}

type Name = a | b | c | d
type Files = List<List<(Name, u8)>> where it.size <= 8

test "no two workers ever have the same id" (files: Files) {
  var roster = Roster.new([job("a", 0)])
  for file in files {
    _ = roster.reload(Map.of_pairs(file).map((name, priority) => job(name.name, priority % 2)))
    ids = (roster.listed + roster.leaving).map(member => member.worker.id)
    expect Set.of(ids).size == ids.size
  }
}
