# For the scripts that try --control. Each scene has a folder and a shedder of its own.

fail() {
  echo "$scene: $1"
  tail -30 log
  exit 1
}

# Runs these functions side by side.
play() {
  scenes=
  for scene in "$@"; do
    mkdir "$scene"
    (cd "$scene"; stall 0; : > log; "$scene") &
    scenes="$scenes $!"
  done

  code=0
  for pid in $scenes; do wait "$pid" || code=1; done
  exit $code
}

stall() {
  for line in some full; do echo "$line avg10=$1.00 avg60=0.00 avg300=0.00 total=1"; done > next
  mv next pressure
}

# Waits up to 20 seconds for a command to succeed.
await() {
  tries=0
  until "$@"; do
    tries=$((tries + 1))
    [ $tries -lt 200 ] || fail "this never became true: $*"
    sleep 0.1
  done
}

# Runs a command, and checks that it took no more than this many seconds.
within() {
  seconds=$1
  shift
  began=$(date +%s%3N)
  "$@"
  took=$(($(date +%s%3N) - began))
  [ $took -le $((seconds * 1000)) ] || fail "this took $took ms: $*"
}

expect_equal() { [ "$1" = "$2" ] || fail "expected '$2', but got '$1'"; }

# Runs the program with the other arguments, and checks its exit code.
expect_exit() {
  expected=$1
  shift
  code=0
  timeout -s KILL 60 "$PROGRAM" "$@" > out 2> err || code=$?
  [ $code = "$expected" ] || fail "$*: expected exit code $expected, but got $code: $(cat err)"
}

records_of() { grep "\"msg\":\"$1\"${2:+,\"worker\":\"$2\"}" log; }
has_logged() { records_of "$@" > /dev/null; }
story_of() { grep "\"worker\":\"$1\"" log | cut -d '"' -f 12 | paste -sd ,; }
has_story() { [ "$(story_of "$1")" = "$2" ]; }

# Prints each worker's name and state.
states() { "$PROGRAM" --status socket | awk -F '"' '{ print $4, $10 }' | paste -sd ,; }
has_states() { [ "$(states 2> /dev/null)" = "$1" ]; }

# Prints a worker with this name and priority, which runs any shell command before it sleeps.
worker() {
  printf '{"name": "%s", "priority": %s, "command": ["sh", "-c", "%s; echo $$ > %s.pid; %s"]}' \
    "$1" "$2" "${3:-:}" "$1" 'while :; do sleep 120 & wait; done'
}

# Prints a worker with this many retries.
retrying() { echo "{\"retries\": $1, ${2#?}"; }

a=$(worker a 1) b=$(worker b 2) c=$(worker c 3)
high=10 up_to=2 stop_after=60 restore_after=3 grace=5 retry_after=3

# Replaces the config with one that has these workers.
list() {
  cat > next.json <<END
{
  "workers": [$(IFS=,; echo "$*")],
  "thresholds": [{"average": "some_avg10", "high": $high, "low": 5, "up_to_priority": $up_to}],
  "stop_after_seconds": $stop_after,
  "restore_after_seconds": $restore_after,
  "step_seconds": 1,
  "retry_after_seconds": $retry_after,
  "shutdown_grace_seconds": $grace
}
END
  mv next.json farm.json
}

is_answering() { "$PROGRAM" --status socket > /dev/null 2>&1; }

# Starts a shedder with these workers.
start_shedder() {
  list "$@"
  "$PROGRAM" farm.json --pressure pressure --control socket 2>> log &
  adopt_shedder
}

# Waits for the shedder that has just been started, and sees that it doesn't outlive the scene.
adopt_shedder() {
  shedder=$!
  trap 'kill -9 $shedder ${client:-} 2> /dev/null || true' EXIT
  await is_answering
}

# Sends the shedder SIGTERM, and checks its exit code.
shut_down() {
  kill $shedder
  code=0
  wait $shedder || code=$?
  expect_equal $code "$1"
  [ ! -e socket ] || fail "the socket is still there"
}
