#!/bin/sh
# Retries real workers. The tests in src/ check the exact times.
set -eu
. "$(dirname "$0")/helpers.sh"

# Checks that what follows each `will retry` of this worker comes 3 to 5 seconds later.
expect_waits() {
  since=
  records_about "$1" | while read -r record; do
    now=$(echo "$record" | time_ms)
    [ -z "$since" ] || [ $((now - since)) -ge 3000 -a $((now - since)) -le 5000 ] ||
      fail "$1 waited for $((now - since)) ms"
    case $record in *'"will retry"'*) since=$now ;; *) since= ;; esac
  done
}

kill_worker() {
  await test -s "$1.pid"
  pid=$(cat "$1.pid")
  rm "$1.pid"
  kill -9 "$pid"
}

uses_up_its_retries() {
  list "$(retrying 2 "$(worker a 1 'exit 3')")"
  expect_exit 1 farm.json --pressure pressure --log log
  expect_equal "$(story_of a)" "started,will retry,retried,will retry,retried,failed"
  expect_equal "$(records_of "will retry" | grep -o '"exit_code.*"' | paste -sd ' ')" \
    '"exit_code":"3","retry":"1" "exit_code":"3","retry":"2"'
  expect_waits a
}

finishes_at_its_retry() {
  list "$(retrying 2 "$(worker a 1 'echo >> runs; [ $(wc -l < runs) = 2 ] || exit 3; exit 0')")"
  expect_exit 0 farm.json --pressure pressure --log log
  expect_equal "$(story_of a) $(wc -l < runs)" "started,will retry,retried,finished 2"
}

is_killed_twice() {
  start_shedder "$a" "$b" "$(retrying 1 "$c")"
  await test -s a.pid -a -s b.pid
  pids=$(cat a.pid b.pid)
  kill_worker c
  await has_states "a running,b running,c waiting"
  records_of "will retry" c | grep -q '"signal":"9","retry":"1"' || fail "its signal isn't logged"
  await has_states "a running,b running,c running"
  expect_equal "$(cat a.pid b.pid)" "$pids"
  kill -0 $pids
  kill_worker c
  await has_logged failed c
  list "$a" "$b" "$(retrying 5 "$c")"
  expect_exit 0 --reload socket
  sleep 5
  expect_equal "$(story_of c)" "started,will retry,retried,failed"
  expect_waits c
  shut_down 1
}

start_waiting() {
  retry_after=60
  start_shedder "$(retrying 1 "$a")" "$b" "$c"
  kill_worker a
  await has_logged "will retry" a
}

takes_a_new_command_and_wait() {
  start_waiting
  retry_after=1
  list "$(retrying 1 "$(worker a 1 'touch a.new')")" "$b" "$c"
  expect_exit 0 --reload socket
  await test -e a.new
  await has_story a "started,will retry,retried"
  shut_down 0
}

is_removed_while_waiting() {
  start_waiting
  retry_after=1
  list "$b" "$c"
  expect_exit 0 --reload socket
  sleep 3
  shut_down 0
  expect_equal "$(story_of a)" "started,will retry,removed"
}

is_waiting_at_shutdown() {
  start_waiting
  shut_down 0
  expect_equal "$(story_of a)" "started,will retry"
}

waits_for_the_pressure() {
  start_shedder "$(retrying 1 "$a")" "$b" "$c"
  kill_worker a
  await has_logged "will retry" a
  stall 50
  sleep 5
  await has_states "a waiting,b paused,c running"
  stall 0
  await has_story a "started,will retry,held,released,retried"
  has_logged resumed b || fail "b is still paused"
  shut_down 0
}

loses_its_program() {
  printf '#!/bin/sh\nrm "$0"\nexit 1\n' > job
  chmod +x job
  start_shedder '{"name": "a", "priority": 1, "command": ["./job"], "retries": 3}' "$b" "$c"
  await has_story a "started,will retry,failed"
  records_of failed a | grep -q '"reason"' || fail "there's no reason"
  expect_waits a
  expect_equal "$(states)" "a failed,b running,c running"
  shut_down 1
}

refuses_wrong_values() {
  start_shedder "$b"
  for setting in -1:3 1.5:3 '"2":3' 1:0; do
    retry_after=${setting#*:}
    list "$(retrying "${setting%:*}" "$a")" "$b"
    expect_exit 2 farm.json --pressure pressure
    expect_exit 1 --reload socket
  done

  [ ! -e a.pid ] || fail "a was started"
  shut_down 0
}

play uses_up_its_retries finishes_at_its_retry is_killed_twice takes_a_new_command_and_wait \
  is_removed_while_waiting is_waiting_at_shutdown waits_for_the_pressure loses_its_program \
  refuses_wrong_values
