// The administrator's config file.
import json { Json }
import ./policy { HoldTimes }
import ./thresholds { Threshold }

type Seconds = Int where it >= 1

// A grace period becomes a deadline, and the clock only counts 2^59 microseconds. The other times
// are just compared with the time that has passed.
type GraceSeconds = Int where 1 <= it <= 576_460_752_303

type Retries = Int where it >= 0
type Name = Text where not it.is_blank(), "can't be blank"
type Words = List<Text> where it.size > 0, "has to name a program"

// The command is a program and its arguments, which no shell reads.
pub data WorkerConfig { name: Name, priority: Int, command: Words, retries: Retries = 0 }

pub data Config {
  workers: List<WorkerConfig>,
  thresholds: List<Threshold>,
  stop_after_seconds: Seconds,
  restore_after_seconds: Seconds,
  step_seconds: Seconds = 5,
  shutdown_grace_seconds: GraceSeconds = 10,
  retry_after_seconds: Seconds = 10,
}
  where thresholds.size > 0, "there has to be a threshold",
    has_distinct_names(workers), "two workers have the same name"

WorkerConfig is Json
Config is Json

fn has_distinct_names(workers: [WorkerConfig]) -> Bool {
  Set.of(workers.map(worker => worker.name)).size == workers.size
}

pub data NoWorker {}

pub NoWorker is Shown {
  fn text(self) -> LogLine { "there has to be a worker" }
}

// An unknown name is an error, so that a misspelled setting can't go unnoticed.
pub fn parse(text: [u8], needs_worker: Bool = true) -> Config {
  config = json.decode_strict<Config>(text)
  if needs_worker and config.workers.is_empty() { fail NoWorker {} }
  config
}

pub fn Config.hold_times(self) -> HoldTimes {
  HoldTimes {
    stop_after: Duration.from_seconds(@stop_after_seconds),
    restore_after: Duration.from_seconds(@restore_after_seconds),
    step: Duration.from_seconds(@step_seconds),
  }
}

pub fn Config.shutdown_grace(self) -> Duration { Duration.from_seconds(@shutdown_grace_seconds) }

pub fn Config.retry_after(self) -> Duration { Duration.from_seconds(@retry_after_seconds) }
