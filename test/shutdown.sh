#!/bin/sh
# Shuts down a shedder that has real workers.
set -eu
. "$(dirname "$0")/helpers.sh"
restore_after=2

logs_each_waking_and_exit() {
  grace=2
  list "$(worker a 1 "trap 'exit 0' TERM")" "$(worker b 2 'trap : TERM')" \
    "$(worker c 3 "trap 'exit 3' TERM")"
  launch --log log
  await processes_are running a b c
  stall 50
  await has_logged paused b
  shut_down 0

  woken='paused a,paused b,shutting down signal term,woken b,woken a'
  a='exited a exit_code 0' b='exited b signal 9' c='exited c exit_code 3'
  case $(story_after_starts) in
    "$woken,$a,$c,$b" | "$woken,$c,$a,$b") ;;
    *) fail "the records are wrong" ;;
  esac
  [ $(($(time_of exited b) - $(time_of 'shutting down'))) -ge 2000 ] || fail "b was killed early"
}

gives_up_the_socket_to_a_second_shedder() {
  start_shedder "$(worker a 1 "trap '' TERM")"
  await test -s a.pid
  first=$shedder
  kill $first
  sleep 1
  expect_exit 2 --status socket

  start_shedder "$b"
  processes_are running a || fail "the first shedder was already done"
  wait $first || fail "the first shedder's exit code was $?"
  expect_equal "$(states)" "b running"
  shut_down 0
}

play logs_each_waking_and_exit gives_up_the_socket_to_a_second_shedder
