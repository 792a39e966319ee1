#!/bin/sh
# Checks that --log keeps the records apart from the workers' output.
set -eu

fail() {
  echo "$scene: $1"
  [ ! -f log ] || cat log
  cat err
  exit 1
}

stall() {
  for line in some full; do echo "$line avg10=$1 avg60=0.00 avg300=0.00 total=1"; done > next
  mv next pressure
}

# Waits up to 20 seconds for a command to succeed.
await() {
  tries=0
  until "$@"; do
    tries=$((tries + 1))
    [ $tries -lt 200 ] || fail "this never became true: $*"
    sleep 0.1
  done
}

has_logged() { grep -qs "\"msg\":\"$1\",\"worker\":\"$2\"" log; }

has_only_records() { ! grep -vE '^\{"time":"[^"]+"(,"[a-z0-9_]+":"[^"]*")+\}$'; }

cat > farm.json <<'END'
{
  "workers": [
    {
      "name": "a",
      "priority": 1,
      "command": ["sh", "-c", "echo $$ > a.pid; while :; do printf 'compiling 45%%' >&2; sleep 0.1; done"]
    },
    {"name": "b", "priority": 2, "command": ["sleep", "120"]},
    {"name": "c", "priority": 3, "command": ["sleep", "120"]}
  ],
  "thresholds": [{"average": "some_avg10", "high": 10, "low": 5, "up_to_priority": 3}],
  "stop_after_seconds": 60,
  "restore_after_seconds": 2,
  "step_seconds": 1
}
END

begin() {
  scene=$1
  mkdir "$scene"
  cd "$scene"
  stall 0.00
}

start_shedder() {
  "$PROGRAM" ../farm.json --pressure pressure --log "$1" 2> err &
  shedder=$!
  trap 'kill -9 $shedder 2> /dev/null || true' EXIT
  await test -s a.pid
}

stop_shedder() {
  kill $shedder
  wait $shedder || fail "the exit code was $?"
  [ -z "$(sed 's/compiling 45%//g' err)" ] || fail "standard error has more than the worker's text"
}

progress_bar() (
  begin progress_bar
  echo 'an earlier line' > log
  start_shedder log
  stall 50.00
  await has_logged paused c
  stall 0.00
  await has_logged resumed a
  stop_shedder
  [ -s err ] || fail "the worker's text was lost"
  [ "$(head -1 log)" = 'an earlier line' ] || fail "the first line has changed"
  tail -n +2 log | has_only_records || fail "a line isn't one whole record"
)

missing_folder() (
  begin missing_folder
  code=0
  "$PROGRAM" ../farm.json --pressure pressure --log missing/log 2> err || code=$?
  [ $code = 2 ] || fail "the exit code was $code"
  grep -q 'missing/log.*no such file or folder' err || fail "it didn't say why"
  [ ! -e a.pid ] || fail "a worker was started"
)

# Prints each record's message and worker.
story() { awk -F '"' '{ print $12, $16 }' | paste -sd ,; }

# The worker writes random bytes and a forged record to its streams, and to the log if it can.
noisy_worker() (
  begin noisy_worker
  { head -c 100000 /dev/urandom; printf '\n{"time":"now","msg":"forged"}\n{"time":'; } > noise
  cat > noisy.sh <<'END'
cat noise
cat noise >&2
for fd in /proc/$$/fd/*; do
  case $(readlink $fd) in */log) cat noise >> $fd ;; esac
done
END
  cat > farm.json <<'END'
{
  "workers": [{"name": "a", "priority": 1, "command": ["sh", "noisy.sh"]}],
  "thresholds": [{"average": "some_avg10", "high": 10, "low": 5, "up_to_priority": 1}],
  "stop_after_seconds": 60,
  "restore_after_seconds": 2
}
END
  "$PROGRAM" farm.json --pressure pressure --log log > out 2> err || fail "the exit code was $?"
  cmp noise out && cmp noise err || fail "a stream has more or less than the worker's bytes"
  has_only_records < log || fail "a line isn't one whole record"
  [ "$(story < log)" = 'started a,finished a' ] || fail "the records are wrong"
)

is_paused() { grep -q '^State:.T' "/proc/$(cat a.pid)/status"; }

# A limit on the file's size stands in for a disk that fills in the middle of a record.
full_disk() (
  begin full_disk
  command -v prlimit > /dev/null || { echo "there's no prlimit" > "$SKIP_FILE"; return; }
  printf '%9000s' 'a line that was cut short' > log
  start_shedder log
  await has_logged started a
  prlimit --pid $shedder --fsize=$(($(wc -c < log) + 100)):
  stall 50.00
  await is_paused
  sleep 1
  ! has_logged paused a || fail "the disk wasn't full"
  prlimit --pid $shedder --fsize=unlimited:
  await has_logged paused c
  stop_shedder
  tail -n +2 log | has_only_records || fail "a line isn't one whole record"
  [ "$(sed -n 2,7p log | story)" = 'started c,started b,started a,paused a,paused b,paused c' ] ||
    fail "the records are wrong"
)

# Nobody even opens it until the workers have been paused.
named_pipe() (
  begin named_pipe
  mkfifo pipe
  start_shedder pipe
  stall 50.00
  await is_paused
  cat pipe > log &
  reader=$!
  await has_logged paused c
  stop_shedder
  wait $reader
  has_only_records < log || fail "a line isn't one whole record"
  [ "$(head -4 log | story)" = 'started c,started b,started a,paused a' ] || fail "the records are wrong"
)

runs=
for scene in progress_bar missing_folder noisy_worker full_disk named_pipe; do
  $scene &
  runs="$runs $!"
done

code=0
for run in $runs; do wait "$run" || code=1; done
exit $code
