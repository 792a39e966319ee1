#!/bin/sh
# Checks the built program's exit codes, with real workers.
set -eu
. "$(dirname "$0")/helpers.sh"

# Runs a shedder whose one worker has the other arguments as its command, and checks its exit code.
run_job() {
  outcome=$1
  shift
  list "$(worker_running job 1 "$@")"
  expect_exit "$outcome" farm.json --pressure pressure
}

expect_text() { grep -qF -- "$2" "$1" || fail "expected '$2' in $1, but got: $(cat "$1")"; }

a_worker_finishes() {
  run_job 0 echo '$HOME; hello'
  expect_text out '$HOME; hello'
  expect_text err '"msg":"finished","worker":"job"'
}

a_worker_fails() {
  run_job 1 sh -c 'exit 7'
  expect_text err '"exit_code":"7"'
}

a_program_is_missing() {
  run_job 2 ./missing
  expect_text err "can't start job"
}

a_command_is_empty() {
  list '{"name": "job", "priority": 1, "command": []}'
  expect_exit 2 farm.json --pressure pressure
  expect_text err 'has to name a program'
}

an_average_is_missing() {
  echo 'some avg10=0.00 avg300=0.00 total=0' > pressure
  run_job 2 true
  expect_text err '\"avg60=\" is missing'
}

play a_worker_finishes a_worker_fails a_program_is_missing a_command_is_empty an_average_is_missing
