#!/bin/sh
# Pauses a hundred busy workers that are slow to get a CPU. The times are for four cores.
set -eu
. "$(dirname "$0")/helpers.sh"
restore_after=2 stop_after=600 up_to=200

# This ends by itself, should the shedder's own ways of ending it fail.
spin='ulimit -t 60; while :; do :; done'

have_all_started() { [ "$(cat ./*.pid 2> /dev/null | wc -l)" = 101 ]; }
are_all_paused() { has_logged paused 100 && processes_are paused $(seq 100); }

# Each worker's priority is this much above the one before.
start_busy_farm() {
  rise=$1
  set -- "$(worker top 999 "for n in 1 2 3 4; do ($spin) & done")"
  for n in $(seq 100); do
    set -- "$@" "$(worker "$n" $((1 + (n - 1) * rise)) \
      "exec nice -n 19 sh -c 'echo \$\$ > $n.pid; flock -s gate true; $spin'")"
  done

  # They only get busy once they've all started, which would otherwise take long.
  exec 3> gate
  flock 3
  start_shedder "$@"
  await have_all_started
  flock -u 3
  sleep 2
}

pauses_equals_together() {
  start_busy_farm 0
  stall 50
  within 6 await are_all_paused
  expect_equal "$(workers_that_were paused)" "$(seq 100)"
  expect_equal "$(records_of paused | grep -c '"some_avg10":"50.00"')" 100
  stall 0
  await has_logged resumed
  expect_equal "$(workers_that_were resumed | head -1)" 100
  shut_down 0
}

stops_pausing_at_a_signal() {
  start_busy_farm 1
  stall 50
  await has_logged paused
  kill $shedder
  within 3 await has_logged "shutting down"
  await_exit 0
  count=$(records_of paused | wc -l)
  expect_equal "$(workers_that_were paused)" "$(seq "$count")"
  expect_equal "$(workers_that_were woken)" "$(seq "$count" -1 1)"
  for pid in $(cat ./*.pid); do [ ! -e "/proc/$pid" ] || fail "a worker is left"; done
}

play_alone pauses_equals_together stops_pausing_at_a_signal
