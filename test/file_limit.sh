#!/bin/sh
# Under a low limit on open files, the shedder either starts no worker or can do its whole job.
set -eu
limit=64

fail() {
  echo "with $count workers, $1"
  tail -5 log
  exit 1
}

stall() {
  for kind in some full; do echo "$kind avg10=$1 avg60=0.00 avg300=0.00 total=1"; done > next
  mv next pressure
}

# Waits up to 20 seconds for a line of the log to match.
await() {
  tries=0
  until grep -qE "$1" log; do
    tries=$((tries + 1))
    [ $tries -lt 200 ] || fail "the log has no $1"
    sleep 0.1
  done
}

# Sheds and restarts the least important of this many workers, unless the shedder refuses them.
try_farm() (
  count=$1
  mkdir "$count"
  cd "$count"
  {
    echo '{"workers": ['
    for n in $(seq "$count" -1 2); do
      echo "{\"name\": \"$n\", \"priority\": 2, \"command\": [\"sleep\", \"120\"]},"
    done
    echo '{"name": "least", "priority": 1, "command": ["sleep", "120"]}],'
    echo '"thresholds": [{"average": "some_avg10", "high": 10, "low": 5, "up_to_priority": 1}],'
    echo '"stop_after_seconds": 1, "restore_after_seconds": 1}'
  } > farm.json

  stall 0.00
  : > log
  (ulimit -n $limit && exec "$PROGRAM" farm.json --pressure pressure) 2>> log &
  shedder=$!
  trap 'kill -9 $shedder 2> /dev/null || true' EXIT
  await '"worker":"least"|"level":"error"'
  if ! grep -q '"msg":"started"' log; then
    code=0
    wait $shedder || code=$?
    [ $code = 2 ] || fail "the exit code was $code"
    return
  fi

  stall 50.00
  await '"msg":"stopped"'
  stall 0.00
  await '"msg":"restarted"'
  kill $shedder
  wait $shedder
  ! grep -v '"level":"info"' log || fail "something went wrong on the way"
)

# Every size is tried, from well under the limit to well over it.
farms=
for count in $(seq 24) $limit; do
  try_farm "$count" &
  farms="$farms $!"
done

code=0
for farm in $farms; do wait "$farm" || code=1; done
grep -q '"msg":"restarted"' 10/log || { echo "ten workers should fit"; code=1; }
exit $code
