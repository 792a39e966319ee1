import system { Disks, FakeDisk }
import ./fake_proc { ProcStat, status_of }

with Fs, Disk, Disks, FileInfo, FileControl = FakeDisk.new()

fn runs_with(take status: List<u8>) -> Bool {
  Fs.files["/proc/7/status"] = status
  is_running(7)
}

test "a process that sleeps or waits still runs, and one that's stopped doesn't" {
  expect runs_with(status_of(each("R", "S", "D")))
  expect not runs_with(status_of(each("T", "t")))
}

test "a process that has yet to take its SIGSTOP is as good as paused" {
  expect not runs_with(status_of("D", each("0000000000040000", "8000000000054000")))
  expect runs_with(status_of("D", "fffffffffffbffff"))
}

// The threads have the states in `letters`, and the first is the one that the process shows.
fn activity_with(letters: Str, pending: Str = "0") -> Activity {
  for at, letter in letters.bytes {
    status = status_of("{Char(letter)}", pending, threads: letters.size)
    Fs.files["/proc/7/task/{7 + at}/status"] = status
    if at == 0 { Fs.files["/proc/7/status"] = status }
  }

  expect is_running(7) == (activity_of(7) is :running)
  activity_of(7)
}

test "a zombie only runs if it has another thread that does" {
  expect activity_with("Z") is :still and activity_with("ZT") is :still
  expect activity_with("ZS") is :running
}

test "a SIGSTOP that one thread has yet to take doesn't hold back the others" {
  expect activity_with(each("DR", "DS", "RS", "tS"), "40000") is :running
  expect activity_with("DD", "40000") is :still
}

test "a process is still pausing until each thread has stopped or is waiting" {
  expect activity_with("R", "40000") is :pausing and activity_with("TR") is :pausing
  expect activity_with("DT") is :still
}

test "a thread that ends while the process is looked at doesn't hide the others" {
  Fs.files["/proc/7/task/6/stat"] = []
  expect activity_with("ZS") is :running
}

test "a process that has gone or is hidden doesn't run" {
  expect not is_running(7)
  Fs.denied.push("/proc/7/status")
  expect not runs_with(status_of("R"))
}

test "a status that can't be understood or read is never taken for a pause" {
  expect runs_with([])
  Fs.files["/proc/8/status/folder"] = []
  expect is_running(8) fails io.Error { .. }
}

fn fate_with(stat: ProcStat, pending: Str = "0", more_status: Str = "") -> Fate {
  Fs.files["/proc/7/stat"] = stat.bytes()
  Fs.files["/proc/7/status"] = concat([status_of(stat.letter, pending, stat.threads), more_status])
  fate_of(7)
}

test "a process is killed from its SIGKILL on, and has ended once it's dying of anything else" {
  expect fate_of(7) is :gone
  busy = ProcStat { letter: "R" }
  expect fate_with(busy, "44000", "CoreDumping:\t0\n") is :awake
  expect fate_with(busy, "100") is :killed and fate_with(busy, "0", "CoreDumping:\t1\n") is :ended

  dying = ProcStat { letter: each("R", "Z"), is_exiting: true }
  expect fate_with(dying, "100") is :killed
  expect fate_with(ProcStat { ..dying, exit_status: 9 }) is :killed
  expect fate_with(ProcStat { ..dying, exit_status: each(0, 11, 9 << 8) }) is :ended
}

test "a process that has outlived its first thread is alive" {
  expect fate_with(ProcStat { letter: "Z", is_exiting: true, threads: 2 }) is :awake
}
