#!/bin/sh
# Checks that --log keeps the records apart from the workers' output.
set -eu

fail() {
  echo "$scene: $1"
  [ ! -f log ] || cat log
  cat err
  exit 1
}

stall() {
  for line in some full; do echo "$line avg10=$1 avg60=0.00 avg300=0.00 total=1"; done > next
  mv next pressure
}

# Waits up to 20 seconds for a command to succeed.
await() {
  tries=0
  until "$@"; do
    tries=$((tries + 1))
    [ $tries -lt 200 ] || fail "this never became true: $*"
    sleep 0.1
  done
}

has_logged() { grep -qs "\"msg\":\"$1\",\"worker\":\"$2\"" log; }

has_only_records() { ! grep -vE '^\{"time":"[^"]+"(,"[a-z0-9_]+":"[^"]*")+\}$'; }

cat > farm.json <<'END'
{
  "workers": [
    {
      "name": "a",
      "priority": 1,
      "command": ["sh", "-c", "echo $$ > a.pid; while :; do printf 'compiling 45%%' >&2; sleep 0.1; done"]
    },
    {"name": "b", "priority": 2, "command": ["sleep", "120"]},
    {"name": "c", "priority": 3, "command": ["sleep", "120"]}
  ],
  "thresholds": [{"average": "some_avg10", "high": 10, "low": 5, "up_to_priority": 3}],
  "stop_after_seconds": 60,
  "restore_after_seconds": 2,
  "step_seconds": 1
}
END

begin() {
  scene=$1
  mkdir "$scene"
  cd "$scene"
  stall 0.00
}

start_shedder() {
  "$PROGRAM" ../farm.json --pressure pressure --log "$1" 2> err &
  shedder=$!
  trap 'kill -9 $shedder 2> /dev/null || true' EXIT
  await test -s a.pid
}

stop_shedder() {
  kill $shedder
  wait $shedder || fail "the exit code was $?"
  [ -z "$(sed 's/compiling 45%//g' err)" ] || fail "standard error has more than the worker's text"
}

progress_bar() (
  begin progress_bar
  echo 'an earlier line' > log
  start_shedder log
  stall 50.00
  await has_logged paused c
  stall 0.00
  await has_logged resumed a
  stop_shedder
  [ -s err ] || fail "the worker's text was lost"
  [ "$(head -1 log)" = 'an earlier line' ] || fail "the first line has changed"
  tail -n +2 log | has_only_records || fail "a line isn't one whole record"
)

missing_folder() (
  begin missing_folder
  code=0
  "$PROGRAM" ../farm.json --pressure pressure --log missing/log 2> err || code=$?
  [ $code = 2 ] || fail "the exit code was $code"
  grep -q 'missing/log.*no such file or folder' err || fail "it didn't say why"
  [ ! -e a.pid ] || fail "a worker was started"
)

runs=
for scene in progress_bar missing_folder; do
  $scene &
  runs="$runs $!"
done

code=0
for run in $runs; do wait "$run" || code=1; done
exit $code
