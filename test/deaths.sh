#!/bin/sh
# Checks that real deaths count by whether the worker was running or paused.
set -eu
. "$(dirname "$0")/control_helpers.sh"
restore_after=2 retry_after=1

# Has b die by this shell command, with this many retries, behind twenty workers to pause.
die_before_its_turn() {
  others=$(seq -f '{"name": "%g", "priority": 1, "command": ["sleep", "1"]}' -s , 20)
  list "$others" "$(retrying "$2" "$(worker b 2 "echo x >> runs; $1")")"
  stall 50
  (await has_logged paused 20; stall 0) &
  expect_exit 1 farm.json --pressure pressure --log log
  ! has_logged "killed while paused" || fail "b wasn't paused when it died"
}

die_once_of() {
  die_before_its_turn "[ -e ran ] && exit 0; touch ran; kill -$1 \$\$" 0
  records_of failed b | grep -q "\"signal\":\"$1\"" || fail "b hasn't failed by that signal"
  expect_equal "$(wc -l < runs)" 1
}

crashes() { die_once_of 11; }
is_killed() { die_once_of 9; }

always_crashes() {
  die_before_its_turn 'kill -SEGV $$' 1
  expect_equal "$(wc -l < runs)" 2
  expect_equal "$(story_of b | grep -oE 'will retry|failed' | paste -sd ,)" "will retry,failed"
}

play crashes is_killed always_crashes
