#!/bin/sh
# Tries very long grace periods on real workers.
set -eu
. "$(dirname "$0")/helpers.sh"

refuses_one_that_is_too_long() {
  start_shedder "$b" "$c"
  for grace in 576460752304 999999999999 9223372036854775807; do
    list "$a" "$b"
    expect_exit 1 --reload socket
    grep -q shutdown_grace_seconds err || fail "the refusal doesn't name the setting"
    expect_equal "$(states)" "b running,c running"
    expect_exit 2 farm.json --pressure pressure
    grep -q shutdown_grace_seconds err || fail "the message doesn't name the setting"
  done

  [ ! -e a.pid ] || fail "a was started"
  shut_down 0
}

remove_with_grace() {
  grace=$1
  start_shedder "$(worker a 1 "trap 'sleep 0.5; touch cleaned; exit' TERM")" "$b"
  await test -s a.pid -a -s b.pid
  list "$b"
  expect_exit 0 --reload socket
  await has_logged exited a
  [ -e cleaned ] || fail "a didn't get to clean up"
  expect_equal "$(states)" "b running"
  kill -0 "$(cat b.pid)"
  shut_down 0
}

honors_eleven_nines() { remove_with_grace 99999999999; }
honors_the_longest() { remove_with_grace 576460752303; }

play refuses_one_that_is_too_long honors_eleven_nines honors_the_longest
