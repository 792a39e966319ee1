import sockets { FakeSignals }
import unix { FakeStderr, Stderr }

with Stderr = FakeStderr.new(), Signals = FakeSignals.new()

fn make_four_records() -> Finished {
  for number in 0..4 {
    Records.add("{number}", Clock.now())
    if number == 1 { _ = tasks.sleep(1ms) }
  }

  // This ends the wait for a disk that stays full.
  Signals.after(1m, :term)
  Finished { exit_code: 1, was_signaled: false }
}

fn log_four_records() {
  with Records = Journal.new() {
    sockets.receive_signals([:term], signals => {
      expect write_during(:standard_error, signals, make_four_records) == 1
    })
  }
}

test "however the two threads take turns, each record is written once and in order" {
  // It may quit, which a test only outlives if that's in a task.
  simulate(() => tasks.each_index(1, _ => log_four_records()))

  // Records are only left if the log was still failing at the exit, and had five times in a row.
  written = Stderr.bytes.utf8_lossy()
  calls = Stderr.write.calls
  if calls.size >= 5 and calls.last_items(5).all(call => call.result is some(:failed(_))) {
    expect "0\n1\n2\n".starts_with(written)
  } else {
    expect written == "0\n1\n2\n3\n"
  }
}
