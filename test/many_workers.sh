#!/bin/sh
# Pauses and shuts down a large farm, one of whose workers keeps starting processes in new sessions.
set -eu
count=${WORKERS:-200}

stall() {
  for kind in some full; do echo "$kind avg10=$1 avg60=0.00 avg300=0.00 total=1"; done > next
  mv next pressure
}

# Waits up to a minute for every worker to have this message in the log.
await_all() {
  tries=0
  until [ "$(grep -c "\"msg\":\"$1\"" log)" = "$count" ]; do
    tries=$((tries + 1))
    [ $tries -lt 600 ] || { echo "not every worker was $1:"; tail log; exit 1; }
    sleep 0.1
  done
}

workers_that_were() {
  sed -n "s/.*\"msg\":\"$1\",\"worker\":\"\([0-9]*\)\".*/\1/p" log
}

cat > spawner.sh <<'END'
while :; do
  setsid sh -c 'sleep 2; echo >> ticks' &
  sleep 0.02
done
END

{
  echo '{"workers": ['
  for n in $(seq "$count" -1 2); do
    echo "{\"name\": \"$n\", \"priority\": $n, \"command\": [\"sh\", \"-c\", \"sleep 600; exit\"]},"
  done
  echo '{"name": "1", "priority": 1, "command": ["sh", "spawner.sh"]}],'
  echo "\"thresholds\": [{\"average\": \"full_avg10\", \"high\": 10, \"low\": 5, \"up_to_priority\": $count}],"
  echo '"stop_after_seconds": 600, "restore_after_seconds": 1, "shutdown_grace_seconds": 2}'
} > farm.json

stall 0.00
: > log
: > ticks
"$PROGRAM" farm.json --pressure pressure 2>> log &
shedder=$!
trap 'kill -9 $shedder 2> /dev/null || true' EXIT
await_all started
sleep 1
stall 50.00
await_all paused
[ "$(workers_that_were paused)" = "$(seq "$count")" ] || { echo "paused out of order"; exit 1; }

ticks=$(wc -l < ticks)
sleep 2.5
[ "$(wc -l < ticks)" = "$ticks" ] || { echo "a process of a paused worker kept running"; exit 1; }

kill $shedder
wait $shedder
