# What all the scripts share. A script is a list of scenes, each with a folder and a shedder of its
# own. That folder has the config in farm.json, the figures in pressure and the records in log.

# Scenes

# The scripts run side by side too, so this file is also their lock on the machine.
exec 9< "$(dirname "$0")/helpers.sh"

# Runs these scenes side by side, and exits. Each is a function's name, followed by any arguments.
play() {
  flock --shared 9
  run_scenes "$@"
}

# Runs these scenes one at a time, while no other script runs any, since each loads the machine.
play_alone() {
  flock --exclusive 9
  code=0
  for scene in "$@"; do
    (run_scenes "$scene") &
    wait $! || code=1
  done
  exit $code
}

run_scenes() {
  scenes=
  for scene in "$@"; do
    mkdir "$scene"
    (cd "$scene"; stall 0; : > log; $scene) 9<&- &
    scenes="$scenes $!"
  done

  code=0
  for pid in $scenes; do wait "$pid" || code=1; done
  exit $code
}

fail() {
  echo "$scene: $1"
  [ ! -f log ] || tail -30 log | tail -c 10000
  [ ! -f err ] || tail -c 2000 err
  exit 1
}

# Ends the scene or the script, unless this program is installed.
skip_without() {
  command -v "$1" > /dev/null || { echo "there's no $1" > "$SKIP_FILE"; exit 0; }
}

await_seconds=20

# Waits for a command to succeed.
await() {
  tries=0
  until "$@"; do
    tries=$((tries + 1))
    [ $tries -lt $((await_seconds * 10)) ] || fail "this never became true: $*"
    sleep 0.1
  done
}

# Runs a command, and checks that it took no more than this many seconds.
within() {
  seconds=$1
  shift
  began=$(date +%s%3N)
  "$@"
  took=$(($(date +%s%3N) - began))
  [ $took -le $((seconds * 1000)) ] || fail "this took $took ms: $*"
}

expect_equal() { [ "$1" = "$2" ] || fail "expected '$2', but got '$1'"; }

# The figures and the config

stall() {
  for line in some full; do echo "$line avg10=$1.00 avg60=0.00 avg300=0.00 total=1"; done > next
  mv next pressure
}

# Prints a worker with this name and priority. It runs any shell command, writes its pid to
# NAME.pid, and sleeps.
worker() {
  worker_running "$1" "$2" sh -c "${3:-:}; echo \$\$ > $1.pid; while :; do sleep 120 & wait; done"
}

# Prints a worker with this name and priority, whose command is the other arguments.
worker_running() {
  printf '{"name": "%s", "priority": %s, "command": ["%s"' "$1" "$2" "$3"
  shift 3
  for word in "$@"; do printf ', "%s"' "$word"; done
  echo ']}'
}

# Prints a worker with this many retries.
retrying() { echo "{\"retries\": $1, ${2#?}"; }

a=$(worker a 1) b=$(worker b 2) c=$(worker c 3)

# A script or a scene may change these settings.
average=some_avg10 high=10 up_to=2 second_threshold=
stop_after=60 restore_after=3 step=1 grace=5 retry_after=3

# Prints a threshold with this high mark, up to this priority.
threshold() { echo "{\"average\": \"$average\", \"high\": $1, \"low\": 5, \"up_to_priority\": $2}"; }

# Replaces the config with one that has these workers.
list() {
  cat > next.json <<END
{
  "workers": [$(IFS=,; echo "$*")],
  "thresholds": [$(threshold "$high" "$up_to")${second_threshold:+, $second_threshold}],
  "stop_after_seconds": $stop_after,
  "restore_after_seconds": $restore_after,
  "step_seconds": $step,
  "retry_after_seconds": $retry_after,
  "shutdown_grace_seconds": $grace
}
END
  mv next.json farm.json
}

# The shedder

# A wrapper is a command that ends by exec'ing its last arguments, as `with_file_limit 64` does.
config=farm.json wrapper=

with_file_limit() { ulimit -n "$1" && shift && exec "$@"; }

# Starts a shedder with these options, sets $shedder to its pid, and sees that it doesn't outlive
# the scene.
launch() {
  $wrapper "$PROGRAM" "$config" --pressure pressure "$@" &
  shedder=$!
  trap 'kill -9 $shedder ${client:-} 2> /dev/null || true' EXIT
}

# Starts a shedder with these workers and a control socket, and waits until it answers.
start_shedder() {
  list "$@"
  launch --control socket 2>> log
  await is_answering
}

# Starts a shedder with these workers, of which a and b are then paused.
start_and_pause() {
  start_shedder "$@"
  await test -s a.pid -a -s b.pid
  stall 50
  await has_logged paused b
}

is_answering() { "$PROGRAM" --status socket > /dev/null 2>&1; }

# Prints each worker's name and state.
states() { "$PROGRAM" --status socket | fields worker state | paste -sd ,; }
has_states() { [ "$(states 2> /dev/null)" = "$1" ]; }

# Waits for the shedder to exit, and checks its exit code.
await_exit() {
  code=0
  wait $shedder || code=$?
  [ $code = "$1" ] || fail "expected exit code $1, but got $code"
}

# Sends the shedder SIGTERM, and checks its exit code.
shut_down() {
  kill $shedder
  await_exit "$1"
  [ ! -e socket ] || fail "the socket is still there"
}

# Runs the program to its end with the other arguments, and checks its exit code.
expect_exit() {
  expected=$1
  shift
  code=0
  timeout -s KILL 60 "$PROGRAM" "$@" > out 2> err || code=$?
  [ $code = "$expected" ] || fail "$*: expected exit code $expected, but got $code"
}

# Records

# Reads lines of JSON, and prints a line for each, with the values of these fields where it has them.
fields() {
  awk -v names="$*" 'BEGIN { count = split(names, name) } {
    values = ""
    for (at = 1; at <= count; at++) {
      label = "\"" name[at] "\":\""
      if (match($0, label "[^\"]*")) {
        values = values " " substr($0, RSTART + length(label), RLENGTH - length(label))
      }
    }
    print substr(values, 2)
  }'
}

# Prints the records with this message, and this worker if one is named.
records_of() { grep -s "\"msg\":\"$1\"${2:+,\"worker\":\"$2\"}" log; }
records_about() { grep "\"worker\":\"$1\"" log; }
has_logged() { records_of "$@" > /dev/null; }
has_logged_times() { [ "$(records_of "$1" | wc -l)" = "$2" ]; }
workers_that_were() { records_of "$1" | fields worker; }

# Reads a record, and prints its time in milliseconds.
time_ms() { date -d "$(fields time)" +%s%3N; }
time_of() { records_of "$@" | time_ms; }

# Reads records, and prints them on one line, as in "paused a,exited a signal 9".
story() { sed -E 's/"(exit_code|signal)":"/&\1 /' | fields msg worker exit_code signal | paste -sd ,; }
story_after_starts() { grep -v '"msg":"started"' log | story; }

# Prints the messages of this worker's records.
story_of() { records_about "$1" | fields msg | paste -sd ,; }
has_story() { [ "$(story_of "$1")" = "$2" ]; }

# Processes

# Succeeds if the process in each NAME.pid is in this state: running, paused or gone.
processes_are() {
  wanted=$1
  shift
  for name in "$@"; do
    { read -r process < "$name.pid" && read -r stat < "/proc/$process/stat"; } 2> /dev/null || stat=
    case ${stat##*) } in
      '' | Z*) [ "$wanted" = gone ] ;;
      T*) [ "$wanted" = paused ] ;;
      *) [ "$wanted" = running ] ;;
    esac || return 1
  done
}
