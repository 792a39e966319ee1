#!/bin/sh
# Checks that --log keeps the records apart from the workers' output.
set -eu
. "$(dirname "$0")/helpers.sh"
up_to=3 restore_after=2

list_farm() {
  list "$(worker a 1 "echo \$\$ > a.pid; while :; do printf 'compiling 45%%' >&2; sleep 0.1; done")" \
    "$b" "$c"
}

start_logging_to() {
  list_farm
  launch --log "$1" 2> err
  await test -s a.pid
}

shut_down_quietly() {
  shut_down 0
  [ -z "$(sed 's/compiling 45%//g' err)" ] || fail "standard error has more than the worker's text"
}

expect_only_records() {
  ! grep -vE '^\{"time":"[^"]+"(,"[a-z0-9_]+":"[^"]*")+\}$' || fail "a line isn't one whole record"
}

progress_bar() {
  echo 'an earlier line' > log
  start_logging_to log
  stall 50
  await has_logged paused c
  stall 0
  await has_logged resumed a
  shut_down_quietly
  [ -s err ] || fail "the worker's text was lost"
  expect_equal "$(head -1 log)" 'an earlier line'
  tail -n +2 log | expect_only_records
}

missing_folder() {
  list_farm
  expect_exit 2 farm.json --pressure pressure --log missing/log
  grep -q 'missing/log.*no such file or folder' err || fail "it didn't say why"
  [ ! -e a.pid ] || fail "a worker was started"
}

# The worker writes random bytes and a forged record to its streams, and to the log if it can.
noisy_worker() {
  { head -c 100000 /dev/urandom; printf '\n{"time":"now","msg":"forged"}\n{"time":'; } > noise
  cat > noisy.sh <<'END'
cat noise
cat noise >&2
for fd in /proc/$$/fd/*; do
  case $(readlink $fd) in */log) cat noise >> $fd ;; esac
done
END
  list "$(worker_running a 1 sh noisy.sh)"
  rm log # The shedder has to make it.
  expect_exit 0 farm.json --pressure pressure --log log
  cmp noise out && cmp noise err || fail "a stream has more or less than the worker's bytes"
  expect_only_records < log
  expect_equal "$(story < log)" 'started a,finished a exit_code 0'
}

# A limit on the file's size stands in for a disk that fills in the middle of a record.
full_disk() {
  skip_without prlimit
  printf '%9000s' 'a line that was cut short' > log
  start_logging_to log
  await has_logged started a
  prlimit --pid $shedder --fsize=$(($(wc -c < log) + 100)):
  stall 50
  await processes_are paused a
  sleep 1
  ! has_logged paused a || fail "the disk wasn't full"
  prlimit --pid $shedder --fsize=unlimited:
  await has_logged paused c
  shut_down_quietly
  tail -n +2 log | expect_only_records
  expect_equal "$(sed -n 2,7p log | story)" 'started c,started b,started a,paused a,paused b,paused c'
}

# Nobody even opens it until the workers have been paused.
named_pipe() {
  mkfifo pipe
  start_logging_to pipe
  stall 50
  await processes_are paused a
  cat pipe > log &
  reader=$!
  await has_logged paused c
  shut_down_quietly
  wait $reader
  expect_only_records < log
  expect_equal "$(head -4 log | story)" 'started c,started b,started a,paused a'
}

play progress_bar missing_folder noisy_worker full_disk named_pipe
