// Writes the log on a thread of its own, so that nothing that's done to a worker waits for it.
// Writes that don't block wouldn't do, since Linux has none for another user's terminal.
import cores
import sockets
import system { LogField, LogLevel, LogRecord }
import tasks
import ./backlog { Backlog, Entry }
import ./outlet { LineWriter, Outlet }

const retry_interval = 200ms

// A terminal that has hung up fails just as a passing fault does, so only a run of these counts.
const max_hang_ups = 5

// How long the last records may hold up an exit that a signal has asked for.
const max_wait_at_exit = 5s

const changed = tasks.Notify.new()

pub locked port Records = Journal { add, first, remove_first, phase, enter }
locked port Threads = cores.Crew<()>

// It's `closing` once the last record has been made, and `closed` once the writer has finished.
pub type Phase = open | closing | closed

pub type Journal { backlog: Backlog = Backlog.new(), phase: Phase = :open }

pub fn Journal.new() -> Journal { Journal {} }

fn Journal.add(edit self, line: Str, now: Moment) {
  @backlog.add(line, now)
  changed.wake_all()
}

fn Journal.first(self) -> Entry? { @backlog.first() }
fn Journal.remove_first(edit self) { @backlog.remove_first() }
fn Journal.phase(self) -> Phase { @phase }

fn Journal.enter(edit self, phase: Phase) {
  @phase = phase
  changed.wake_all()
}

// Provides the port Log by adding each line to the journal.
pub data ToJournal {}

pub ToJournal is Log {
  fn line(self, line: LogLine) { Records.add(line, Clock.now()) }
  fn record(self, record: LogRecord) { @line(record.json(Clock.now())) }
  fn is_enabled(self, level: LogLevel) -> Bool { level is not :debug }
}

pub data Finished { exit_code: u8, was_signaled: Bool }
pub data NoThread {}

pub NoThread is Shown {
  fn text(self) -> LogLine { "can't start a thread to write the log" }
}

// Writes the records that `work` makes, and returns its exit code once they've all been written. If
// they can't be, and a signal has come, it ends the program with that code.
pub fn write_during(
  outlet: Outlet,
  signals: sockets.SignalQueue,
  work: concurrent fn() -> Finished,
) -> u8 {
  with Threads = cores.Crew<()>.new(max_threads: 1) {
    cores.with_threads(
      Threads,
      () => {
        if not Threads.start(()) { fail NoThread {} }
        Finished { exit_code, was_signaled } = work()

        // Nothing else can end a thread that's blocked in a write.
        if not close(signals, was_signaled) { tasks.quit(exit_code) }
        exit_code
      },
      _ => write_records(outlet),
    )
  }
}

// Waits for the writer to finish, and returns false if it hasn't in time.
fn close(signals: sockets.SignalQueue, was_signaled: Bool) -> Bool {
  deadline = Clock.monotonic() + max_wait_at_exit
  Records.enter(:closing)
  tasks.cancel_when(
    () => changed.wait_until(forever, () => Records.phase() is :closed),
    () => {
      if not was_signaled { _ = signals.next() }
      _ = tasks.sleep(max(deadline - Clock.monotonic(), 0s))
    },
  )
}

fn write_records(outlet: Outlet) {
  // An entry leaves the backlog just when it has been written, so none is lost or repeated.
  claim before Records.remove_first() { last LineWriter.write returned :written }
  claim Records.remove_first.calls.size
    == LineWriter.write.calls.count(call => call.result == :written)

  var writer = LineWriter.new(outlet), hang_ups = 0
  loop {
    _ = changed.wait_until(
      forever,
      () => Records.first() is not none or Records.phase() is :closing,
    )
    entry = Records.first() else break
    delivery = writer.write(line_of(entry))
    hang_ups = if delivery is :hung_up { hang_ups + 1 } else { 0 }
    if delivery is :written {
      Records.remove_first()
      continue
    }

    // A named pipe may get a new reader, but that's no reason never to exit.
    if hang_ups >= max_hang_ups and Records.phase() is :closing { break }
    if tasks.sleep(retry_interval) is not :woke { break }
  }

  Records.enter(:closed)
}

fn line_of(entry: Entry) -> Text {
  match entry {
    :record(line) => "{line}\n"
    :dropped(gap) => {
      fields = [LogField.line("count", "{gap.count}")]
      "{LogRecord.new("records dropped", :warn, fields).json(gap.since)}\n"
    }
  }
}
