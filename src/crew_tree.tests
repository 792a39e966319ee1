import io
import system { Disks, FakeDisk }
import ./fake_proc { ProcStat }

with Fs, Disk, Disks, FileInfo, FileControl = FakeDisk.new()

const parent = 7
const child = 8
const paused = ProcStat { letter: "T" }

fn show(pid: Int, stat: ProcStat) {
  Fs.files["/proc/{pid}/stat"] = stat.bytes()
  Fs.files["/proc/{pid}/status"] = []
}

fn watch(child_stat: ProcStat) -> ProcessTree {
  show(parent, paused)
  show(child, child_stat)
  var tree = ProcessTree.new("job")
  for pid in [parent, child] { tree.watch(Descendant { pid, start_time: 1 }) }
  tree
}

fn collect_child() { Fs.files.swap_remove("/proc/{child}/stat") }

fn ProcessTree.is_found_broken(edit self) -> Bool {
  @look()
  @is_broken
}

test "a paused process that has gone was killed, even if another has its pid" {
  var tree = watch(paused)
  expect not tree.is_found_broken() and tree.pids_seen_paused() == Set.of([parent, child])
  if each(true, false) {
    collect_child()
  } else {
    show(child, ProcStat { ..paused, start_time: 2 })
  }

  for _ in 0..2 { expect tree.is_found_broken() }
}

test "it's taken to have exited by itself if another process has been woken" {
  var tree = watch(paused)
  collect_child()

  // The last has been paused again since it collected its child.
  show(
    parent,
    each(
      ProcStat { letter: "S" },
      ProcStat { letter: "Z", is_exiting: true },
      ProcStat { ..paused, child_faults: 90 },
    ),
  )
  for _ in 0..2 { expect not tree.is_found_broken() }
}

test "so is one that was never seen paused" {
  var tree = watch(ProcStat { letter: each("R", "D") })
  collect_child()
  expect not tree.is_found_broken() and tree.pids_seen_paused() == Set.of([parent])
}

test "a look that fails loses no kill" {
  var tree = watch(paused)
  collect_child()
  Fs.files["/proc/{parent}/stat"] = []
  expect tree.look() fails io.Error { .. }
  show(parent, paused)
  expect tree.is_found_broken()
}
