fn job(name: Str, priority: Int) -> WorkerConfig {
  WorkerConfig { name, priority, command: [name] }
}

test "a worker that has ended stays listed, with how it ended" {
  var roster = Roster.new([job("a", 2), job("b", 1)])
  roster.record_end(1, :failed)
  expect roster.listed.map(member => member.end) == [none, some(:failed)]
  expect roster.config_of(1) == job("b", 1)
}
