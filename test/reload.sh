#!/bin/sh
# Reloads a shedder that has real workers. The tests in src/ check the exact times.
set -eu
. "$(dirname "$0")/helpers.sh"

# Its arguments are the exit code that's expected, and the workers.
reload() {
  outcome=$1
  shift
  list "$@"
  expect_exit "$outcome" --reload socket
}

has_story_since_reload() { [ "$(sed -n '/"msg":"reloaded"/,$p' log | story)" = "$1" ]; }

adds_and_removes() {
  start_shedder "$a" "$b" "$c"
  await test -s a.pid -a -s c.pid
  pids=$(cat a.pid c.pid)
  reload 0 "$c" "$a" "$(worker d 2)"
  await has_story_since_reload "reloaded,removed b,started d,exited b signal 15"
  expect_equal "$(cat a.pid c.pid)" "$pids"
  kill -0 $pids
  expect_equal "$(states)" "c running,a running,d running"
  shut_down 0
}

holds() {
  start_and_pause "$a" "$b" "$c"
  reload 0 "$a" "$b" "$c" "$(worker d 1)" "$(worker e 2)" "$(worker f 3)"
  expect_equal "$(states)" "a paused,b paused,c running,d held,e held,f running"
  await test -s f.pid
  [ ! -e d.pid ] && [ ! -e e.pid ] || fail "a held worker ran"
  stall 0
  await has_story_since_reload \
    "reloaded,started f,held e,held d,resumed b,started e,resumed a,started d"
  shut_down 0
}

refuses() {
  start_and_pause "$a" "$b" "$c"
  reload 1 "$a" "$b" "$(worker c 2)" "$(worker d 3)"
  expect_equal "$(cat err)" \
    "shedder: reload refused: the priority of c has to stay above that of b, which is shed"
  reload 1 "$(worker a 0)" "$b" "$c"
  echo "not JSON" > farm.json
  expect_exit 1 --reload socket
  rm farm.json
  expect_exit 1 --reload socket
  mkfifo farm.json
  expect_exit 1 --reload socket
  expect_equal "$(states)" "a paused,b paused,c running"

  stall 0
  await has_logged resumed a
  expect_equal "$(records_of "reload refused" | grep -c '"reason"')" 5
  reload 0 "$a" "$b" "$(worker c 1)"
  stall 50
  await has_story_since_reload "reloaded,paused c,paused a,paused b"
  [ ! -e d.pid ] || fail "d was started"
  shut_down 0
}

sheds_a_removed_worker() {
  grace=600
  start_shedder "$(worker a 1 "trap '' TERM")" "$b" "$c"
  await test -s a.pid
  reload 0 "$b" "$c"
  stall 50
  await has_logged paused b
  processes_are paused a || fail "a isn't paused"
  reload 1 "$a" "$b" "$c"
  grace=5
  reload 0 "$b" "$c"
  await has_logged exited a
  stall 0
  await has_story_since_reload \
    "reloaded,removed a,paused a,paused b,reload refused,reloaded,exited a signal 9,resumed b"
  shut_down 0
}

# Its first process ends at the SIGTERM, but one in another session ignores that.
sheds_what_a_removed_worker_leaves() {
  grace=600
  start_shedder "$(worker a 1 "trap '' TERM; setsid sleep 120 & echo \$! > child.pid; trap - TERM")"
  await test -s a.pid
  reload 0
  stall 50
  await has_logged paused a
  processes_are paused child || fail "its child isn't paused"
  grace=1
  reload 0
  await has_logged exited a
  [ ! -e "/proc/$(cat child.pid)" ] || fail "its child is still there"
  shut_down 0
}

kills_a_paused_worker() {
  start_and_pause "$a" "$(worker b 2 "trap 'touch b.cleaned' TERM")" "$c"
  stop_after=3
  reload 0 "$(worker a 1 'touch a.new')" "$c"
  await has_logged exited a
  records_of exited b | grep -q '"signal":"9"' && has_logged removed b || fail "b wasn't killed"
  [ ! -e b.cleaned ] && [ ! -e a.new ] || fail "a paused worker ran"
  stall 0
  await has_logged restarted a
  await test -e a.new
  shut_down 0
}

lowers_a_threshold_below_a_paused_worker() {
  stop_after=3 restore_after=2 up_to=200
  start_and_pause "$a" "$b"
  up_to=1
  reload 0 "$a" "$b"
  sleep 8
  expect_equal "$(states)" "a stopped,b paused"
  stall 0
  await has_story_since_reload "reloaded,stopped a,exited a signal 9,resumed b,restarted a"
  shut_down 0
}

outlives_its_workers() {
  a=$(worker a 1 'echo ran >> runs; exit 0') b=$(worker b 2 'exit 3')
  start_shedder "$a" "$b"
  await has_states "a finished,b failed"
  reload 0 "$a" "$b"
  reload 0
  expect_exit 0 --status socket
  [ ! -s out ] || fail "it printed $(cat out)"
  reload 0 "$a"
  await has_story_since_reload \
    "reloaded,reloaded,removed a,removed b,reloaded,started a,finished a exit_code 0"
  expect_equal "$(wc -l < runs)" 2
  shut_down 1
}

# As a tool that deploys configs may.
follows_a_link_to_a_new_file() {
  mkdir old new
  list "$a"
  mv farm.json old
  ln -s old/farm.json current.json
  config=current.json
  launch --control socket 2>> log
  await is_answering
  list "$a" "$b"
  mv farm.json new
  ln -sf new/farm.json current.json
  expect_exit 0 --reload socket
  expect_equal "$(states)" "a running,b running"
  shut_down 0
}

play adds_and_removes holds refuses sheds_a_removed_worker sheds_what_a_removed_worker_leaves \
  kills_a_paused_worker lowers_a_threshold_below_a_paused_worker outlives_its_workers \
  follows_a_link_to_a_new_file
