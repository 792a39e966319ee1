fn job(name: Str, priority: Int) -> WorkerConfig {
  WorkerConfig { name, priority, command: [name] }
}

test "a worker that has ended stays listed, with how it ended" {
  var roster = Roster.new([job("a", 2), job("b", 1)])
  roster.record_end(1, :failed)
  expect roster.listed.map(member => member.end) == [none, some(:failed)]
  expect roster.config_of(1) == job("b", 1)
}

fn Roster.reload(edit self, workers: [WorkerConfig]) -> Plan {
  plan = @plan(workers)
  @adopt(plan)
  plan
}

fn Roster.shedding_order(self) -> Text {
  @listed
    .sorted_by(member => member.worker.shedding_order())
    .map(member => member.config.name)
    .join(" ")
}

test "workers keep their places when their lines move, and take their new commands" {
  var roster = Roster.new([job("a", 1), job("b", 1)])
  changed = WorkerConfig { ..job("a", 1), command: ["new"] }
  plan = roster.reload([job("b", 1), changed])
  expect plan.added.is_empty() and plan.moved.is_empty() and plan.removed.is_empty()
  expect roster.shedding_order() == "a b" and roster.config_of(0) == changed
}

test "new and moved workers go before the older ones, in the order listed" {
  var roster = Roster.new([job("a", 1), job("b", 2)])
  _ = roster.reload([job("a", 1), job("c", 1), job("b", 1), job("d", 1)])
  expect roster.shedding_order() == "c b d a"
  _ = roster.reload([job("d", 1), job("c", 1), job("e", 1)])
  expect roster.shedding_order() == "e c d"
}

test "a worker that has ended is only new once its name has been out of the file" {
  var roster = Roster.new([job("a", 1)])
  roster.record_end(0, :finished)
  plan = roster.reload([job("a", each(1, 2))])
  expect plan.added.is_empty() and plan.moved.is_empty() and roster.listed[0].end == :finished
  expect roster.reload([]).removed.size == 1 and roster.config_of(0).name == "a"
  roster.release(0)
  expect roster.reload([job("a", 1)]).added.size == 1 and roster.listed[0].end is none
}

type Name = a | b | c | d
type Files = List<List<(Name, u8)>> where it.size <= 8

test "no two workers ever have the same id" (files: Files) {
  var roster = Roster.new([job("a", 0)])
  for file in files {
    _ = roster.reload(Map.of_pairs(file).map((name, priority) => job(name.name, priority % 2)))
    ids = (roster.listed + roster.leaving).map(member => member.worker.id)
    expect Set.of(ids).size == ids.size
  }
}
