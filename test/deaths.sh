#!/bin/sh
# Checks that real deaths count by whether the worker was running or paused.
set -eu
. "$(dirname "$0")/helpers.sh"
restore_after=2 retry_after=1

# Has b die by this shell command, with this many retries, behind twenty workers to pause.
die_before_its_turn() {
  others=$(seq -f '{"name": "%g", "priority": 1, "command": ["sleep", "1"]}' -s , 20)
  list "$others" "$(retrying "$2" "$(worker b 2 "echo x >> runs; $1")")"
  stall 50
  (await has_logged paused 20; stall 0) &
  expect_exit 1 farm.json --pressure pressure --log log
  ! has_logged "killed while paused" || fail "b wasn't paused when it died"
}

die_once_of() {
  die_before_its_turn "[ -e ran ] && exit 0; touch ran; kill -$1 \$\$" 0
  records_of failed b | grep -q "\"signal\":\"$1\"" || fail "b hasn't failed by that signal"
  expect_equal "$(wc -l < runs)" 1
}

crashes() { die_once_of 11; }
is_killed() { die_once_of 9; }

always_crashes() {
  die_before_its_turn 'kill -SEGV $$' 1
  expect_equal "$(wc -l < runs)" 2
  expect_equal "$(story_of b | grep -oE 'will retry|failed' | paste -sd ,)" "will retry,failed"
}

holds_up_no_stop_if_killed_while_paused() {
  stop_after=3 step=5
  list "$a" "$b"
  launch --log log
  await processes_are running a b
  stall 50
  await has_logged paused b
  sleep 1
  kill -9 "$(cat a.pid)"
  await has_logged exited b
  stall 0
  await has_logged restarted a

  shed='paused a,paused b,killed while paused a signal 9,stopped b,exited b signal 9'
  expect_equal "$(story_after_starts)" "$shed,restarted b,restarted a"
  [ $(($(time_of stopped b) - $(time_of paused b))) -lt 5000 ] || fail "b was stopped late"
  shut_down 0
}

terminate_and_wake() { kill -TERM "$1" && kill -CONT "$1"; }

fails_if_woken_to_die() {
  start_and_pause "$a" "$b"
  terminate_and_wake "$(cat a.pid)"
  stall 0
  sleep 6
  expect_equal "$(records_about a | story)" "started a,paused a,failed a signal 15"
  expect_equal "$(states)" "a failed,b running"
  shut_down 1
}

# Starts a, which runs this shell command, and b. Sets $first to a's first process, and $child to
# its `sleep 50`.
start_job() {
  start_shedder "$(worker a 1 "echo \$\$ > a.pid; $1; exit")" "$b"
  await test -s a.pid
  first=$(cat a.pid)
  await find_child
}

find_child() { child=$(pgrep -g "$first" -xf 'sleep 50'); }

lose_a_child_of() {
  start_job "trap 'touch woken' CONT; $1"
  stall 50
  await has_logged paused b
  kill -9 "$child"
  within 3 await has_logged "killed while paused" a
  records_of "killed while paused" a | grep -q '"signal":"9"' || fail "its signal isn't logged"
  ! pgrep -g "$first" || fail "a still has a process"
  [ ! -e woken ] || fail "a was woken"
  expect_equal "$(states)" "a stopped,b paused"

  stall 0
  await has_logged restarted a
  expect_equal "$(story_of a)" "started,paused,killed while paused,restarted"
  expect_equal "$(story_of b)" "started,paused,resumed"
  shut_down 0
}

loses_a_child() { lose_a_child_of 'sleep 50 && echo ok'; }
loses_part_of_a_pipeline() { lose_a_child_of 'sleep 50 | cat'; }
loses_an_orphan() { lose_a_child_of '(sleep 50 &); sleep 60'; }

loses_a_child_just_before_shutdown() {
  start_job 'sleep 50 && echo ok'
  stall 50
  await has_logged paused b
  kill -9 "$child"
  shut_down 0
  expect_equal "$(story_of a)" "started,paused,killed while paused"
  expect_equal "$(story_of b)" "started,paused,woken,exited"
}

# Runs this command while a is paused, and checks that a goes on afterward.
expect_to_survive() {
  stall 50
  await has_logged paused b
  "$@"
  sleep 3
  stall 0
  await has_logged resumed a
  expect_equal "$(story_of a | sed 's/,paused again//') $(cat a.pid)" "started,paused,resumed $first"
  kill -0 "$first"
  shut_down 0
}

lost_a_child_before_its_pause() {
  start_job 'sleep 50 & exec sleep 60'
  kill -9 "$child"
  sleep 2
  expect_to_survive true
}

has_a_child_that_ends_once_woken() {
  start_job 'sleep 50 & exec sleep 60'
  expect_to_survive terminate_and_wake "$child"
}

finishes_by_going_to_the_background() {
  start_shedder "$(worker_running a 1 setsid sh -c 'sleep 1; echo ok > a')" \
    "$(worker_running b 2 setsid -w sh -c 'sleep 1; echo ok > b')"
  sleep 3
  expect_equal "$(states)" "a finished,b finished"
  [ -e b ] && [ ! -e a ] || fail "just b should have got to write its file"
  shut_down 0
}

play crashes is_killed always_crashes holds_up_no_stop_if_killed_while_paused fails_if_woken_to_die \
  loses_a_child loses_part_of_a_pipeline loses_an_orphan loses_a_child_just_before_shutdown \
  lost_a_child_before_its_pause has_a_child_that_ends_once_woken finishes_by_going_to_the_background
