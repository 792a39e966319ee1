#!/bin/sh
# Pauses and shuts down farms of hundreds and thousands of idle workers.
set -eu
. "$(dirname "$0")/helpers.sh"
stop_after=600

# One of them keeps starting processes in new sessions.
pauses_hundreds_in_order() {
  count=${WORKERS:-200}
  average=full_avg10 up_to=$count grace=2 await_seconds=60
  set --
  for n in $(seq "$count" -1 2); do
    set -- "$@" "$(worker_running "$n" "$n" sh -c 'sleep 600; exit')"
  done
  list "$@" "$(worker 1 1 "while :; do setsid sh -c 'sleep 2; echo >> ticks' & sleep 0.02; done")"

  : > ticks
  launch 2>> log
  await has_logged_times started "$count"
  sleep 1
  stall 50
  await has_logged_times paused "$count"
  expect_equal "$(workers_that_were paused)" "$(seq "$count")"

  ticks=$(wc -l < ticks)
  sleep 2.5
  [ "$(wc -l < ticks)" = "$ticks" ] || fail "a process of a paused worker kept running"
  shut_down 0
}

shuts_down_just_after_pausing_thousands() {
  count=4000 limit=$(ulimit -Hn)
  [ "$limit" = unlimited ] || [ "$limit" -gt $((count * 4)) ] || count=$((limit / 4))
  start_shedder "$(seq -f '{"name": "%g", "priority": 1, "command": ["sleep", "300"]}' -s , $count)"
  await has_logged_times started $count
  stall 50
  await has_logged_times paused $count
  kill $shedder
  within 3 await has_logged "shutting down"
  await_exit 0
  expect_equal "$(workers_that_were paused)" "$(seq $count)"
  has_logged_times woken $count && has_logged_times exited $count ||
    fail "not every worker was woken and has exited"
}

play_alone pauses_hundreds_in_order shuts_down_just_after_pausing_thousands
