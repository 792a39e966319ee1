import io
import system { Disks, FakeDisk }
import ./fake_proc { ProcStat }

with Fs, Disk, Disks, FileInfo, FileControl = FakeDisk.new()

const parent = 7
const child = 8
const paused = ProcStat { letter: "T" }

fn show(pid: Int, stat: ProcStat) {
  Fs.files["/proc/{pid}/stat"] = stat.bytes()
  Fs.files["/proc/{pid}/status"] = []
}

fn watch(child_stat: ProcStat) -> Watchlist {
  show(parent, paused)
  show(child, child_stat)
  var watchlist = Watchlist.new()
  for pid in [parent, child] { watchlist.add(Descendant { pid, start_time: 1 }) }
  watchlist
}

fn collect_child() { Fs.files.swap_remove("/proc/{child}/stat") }

test "a stopped process that has gone was killed, even if another has its pid" {
  var watchlist = watch(paused)
  expect watchlist.look() == :intact(Set.of([parent, child]))
  if each(true, false) {
    collect_child()
  } else {
    show(child, ProcStat { ..paused, start_time: 2 })
  }

  for _ in 0..2 { expect watchlist.look() is :killed }
}

test "it's taken to have exited by itself if another process has been woken" {
  var watchlist = watch(paused)
  collect_child()

  // The last has been stopped again since it collected its child.
  show(
    parent,
    each(
      ProcStat { letter: "S" },
      ProcStat { letter: "Z", is_exiting: true },
      ProcStat { ..paused, child_faults: 90 },
    ),
  )
  for _ in 0..2 { expect watchlist.look() is :intact(_) }
}

test "so is one that was never seen stopped" {
  var watchlist = watch(ProcStat { letter: each("R", "D") })
  collect_child()
  expect watchlist.look() == :intact(Set.of([parent]))
}

test "a look that fails loses no kill" {
  var watchlist = watch(paused)
  collect_child()
  Fs.files["/proc/{parent}/stat"] = []
  expect watchlist.look() fails io.Error { .. }
  show(parent, paused)
  expect watchlist.look() is :killed
}
