const example: Str = embed "../example.json"

fn complaint(text: Str) -> Text {
  _ = parse(text) catch e { return "{e}" }
  "accepted"
}

// Returns what's wrong with the example once `from` is replaced.
fn complaint_after(from: Str, to: Str) -> Text { complaint(example.replace(from, to)) }

test "the example is read" {
  config = parse(example)
  expect config.workers[2]
    == WorkerConfig { name: "release", priority: 9, command: ["sleep", "3600"] }
  expect config.thresholds[2]
    == Threshold { average: :full_avg60, high: 7.5, low: 2, up_to_priority: 2 }
  expect config.hold_times() == HoldTimes { stop_after: 30s, restore_after: 60s, step: 5s }
  expect config.shutdown_grace() == 10s
}

test "a mistake is reported with its place" {
  expect complaint_after(`"tests"`, `"nightly"`) == "two workers have the same name"
  expect complaint_after(`"tests"`, `" "`) == `"workers[1].name": can't be blank`
  expect complaint_after(`["sleep", "3600"]`, `[]`) == `"workers[0].command": has to name a program`
  expect complaint_after(`"priority": 2, `, "") == `"workers[1].priority": is needed`
  expect complaint_after(`"high": 10`, `"high": 4`) == `"thresholds[0]": low can't be above high`
  expect complaint_after(`"high": 10`, `"high": 101`) == `"thresholds[0].high": must be 0 to 100`
  expect complaint_after(`"low": 2`, `"low": 0`).contains("low has to be above 0")
  expect complaint_after("full_avg60", "full_avg30").contains("must be some_avg10, ")
  expect complaint_after(": 60", ": 0") == `"restore_after_seconds": must be at least 1`
  expect complaint_after(": 60", `: 60, "step_second": 1`).contains("Did you mean step_seconds?")
}

test "a config needs a worker and a threshold" {
  config = parse(example)
  expect complaint(json.encode(config).replace(json.encode(config.workers), "[]"))
    == "there has to be a worker"
  expect complaint(json.encode(config).replace(json.encode(config.thresholds), "[]"))
    == "there has to be a threshold"
}

test "with a control socket, a config needs no worker" {
  config = Config { ..parse(example), workers: [] }
  expect parse(json.encode(config), needs_worker: false) == config
}

test "the longest hold time doesn't overflow" {
  config = parse(example.replace(`seconds": 60`, `seconds": 9223372036854775807`))
  expect config.hold_times().restore_after > 1_000_000h
}

fn with_retries(value: Str) -> Text {
  example.replace(`"priority": 2`, "\"priority\": 2, \"retries\": {value}")
}

fn with_retry_after(value: Str) -> Text {
  example.replace(": 60", ": 60, \"retry_after_seconds\": {value}")
}

test "a worker has no retries unless it's given some, and they come after 10 seconds" {
  expect parse(example).workers[1].retries == 0 and parse(example).retry_after() == 10s
  retries = each(0, 2, Int.max_value())
  expect parse(with_retries("{retries}")).workers[1].retries == retries
  expect parse(with_retry_after("1")).retry_after() == 1s
  expect parse(with_retry_after("{Int.max_value()}")).retry_after() > 1_000_000h
}

test "retries and their wait have to be whole numbers in range" {
  value = each("-1", "1.5", `"2"`, "true", "null")
  expect complaint(with_retries(value)).starts_with(`"workers[1].retries": `)
  expect complaint(with_retry_after(value)).starts_with(`"retry_after_seconds": `)
  expect complaint(with_retry_after("0")) == `"retry_after_seconds": must be at least 1`
}

test "a grace period can't be longer than the clock counts" {
  expect complaint_after(": 60", `: 60, "shutdown_grace_seconds": 576460752303`) == "accepted"
  expect complaint_after(": 60", `: 60, "shutdown_grace_seconds": 576460752304`)
    == `"shutdown_grace_seconds": must be 1 to 576460752303`
}
