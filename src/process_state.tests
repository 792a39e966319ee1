import system { Disks, FakeDisk }

with Fs, Disk, Disks, FileInfo, FileControl = FakeDisk.new()

// The process has a name that isn't UTF-8, and that imitates a line.
fn status_of(letter: Str, pending: Str = "0000000000000000") -> List<u8> {
  concat([
    "Name:\t",
    [0xff],
    "\\nState:\tT\nUmask:\t0022\nState:\t{letter} (…)\nSigPnd:\t0000000000000000\n",
    "ShdPnd:\t{pending}\nSigBlk:\tfffffffffffbfeff\n",
  ])
}

fn runs_with(take status: List<u8>) -> Bool {
  Fs.files["/proc/7/status"] = status
  is_running(7)
}

test "a process that sleeps or waits still runs, and one that's stopped doesn't" {
  expect runs_with(status_of(each("R", "S", "D")))
  expect not runs_with(status_of(each("T", "t")))
}

test "a process that has yet to take its SIGSTOP is as good as paused" {
  expect not runs_with(status_of("D", each("0000000000040000", "8000000000054000")))
  expect runs_with(status_of("D", "fffffffffffbffff"))
}

test "a zombie only runs if it has another thread that does" {
  Fs.files["/proc/7/task/7/status"] = status_of("Z")
  expect not runs_with(status_of("Z"))
  letter = each("S", "T")
  Fs.files["/proc/7/task/8/status"] = status_of(letter)
  expect runs_with(status_of("Z")) == (letter == "S")
}

test "a process that has gone or is hidden doesn't run" {
  expect not is_running(7)
  Fs.denied.push("/proc/7/status")
  expect not runs_with(status_of("R"))
}

test "a status that can't be understood or read is never taken for a pause" {
  expect runs_with([])
  Fs.files["/proc/8/status/folder"] = []
  expect is_running(8) fails io.Error { .. }
}
