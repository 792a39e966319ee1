#!/bin/sh
# Checks that the log says what became of real workers.
set -eu

fail() {
  echo "$scene: $1"
  cat log
  exit 1
}

stall() {
  for line in some full; do echo "$line avg10=$1 avg60=0.00 avg300=0.00 total=1"; done > next
  mv next pressure
}

# Waits up to 20 seconds for a command to succeed.
await() {
  tries=0
  until "$@"; do
    tries=$((tries + 1))
    [ $tries -lt 200 ] || fail "this never became true: $*"
    sleep 0.1
  done
}

records_of() { grep -s "\"msg\":\"$1\"${2:+,\"worker\":\"$2\"}" log; }
has_logged() { records_of "$@" > /dev/null; }

# Prints the time of the record with this message, and this worker if any, in milliseconds.
time_of() { date -d "$(records_of "$@" | cut -d '"' -f 4)" +%s%3N; }

# Prints each record after the starts: its message, its worker, and any exit code or signal.
story() {
  awk -F '"' '$12 != "started" {
    print $12, $16 ($22 == "exit_code" || $22 == "signal" ? " " $22 " " $24 : "")
  }' log | paste -sd ,
}

# The worker does $2 at SIGTERM.
cat > worker.sh <<'END'
trap "$2" TERM
echo $$ > $1.pid
while :; do
  sleep 120 &
  wait
done
END

worker() {
  echo "{\"name\": \"$1\", \"priority\": $2, \"command\": [\"sh\", \"../worker.sh\", \"$1\", \"$3\"]}"
}

# Its arguments are the scene's name, the workers and the config's other settings.
start_shedder() {
  scene=$1
  mkdir "$scene"
  cd "$scene"
  cat > farm.json <<END
{
  "workers": [$2],
  "thresholds": [{"average": "some_avg10", "high": 10, "low": 5, "up_to_priority": 2}],
  "restore_after_seconds": 2,
  $3
}
END

  stall 0.00
  "$PROGRAM" farm.json --pressure pressure --log log &
  shedder=$!
  trap 'kill -9 $shedder 2> /dev/null || true' EXIT
  await test -s a.pid -a -s b.pid
}

killed_while_paused() (
  start_shedder killed_while_paused "$(worker a 1 exit), $(worker b 2 exit)" \
    '"stop_after_seconds": 3, "step_seconds": 5'
  stall 50.00
  await has_logged paused b
  sleep 1
  kill -9 "$(cat a.pid)"
  await has_logged exited b
  stall 0.00
  await has_logged restarted a

  shed='paused a,paused b,killed while paused a signal 9,stopped b,exited b signal 9'
  [ "$(story)" = "$shed,restarted b,restarted a" ] || fail "the records are wrong"
  [ $(($(time_of stopped b) - $(time_of paused b))) -lt 5000 ] || fail "b was stopped late"
  kill $shedder
  wait $shedder || fail "the exit code was $?"
)

shutdown() (
  start_shedder shutdown "$(worker a 1 'exit 0'), $(worker b 2 :), $(worker c 3 'exit 3')" \
    '"stop_after_seconds": 60, "step_seconds": 1, "shutdown_grace_seconds": 2'
  await test -s c.pid
  stall 50.00
  await has_logged paused b
  kill $shedder
  wait $shedder || fail "the exit code was $?"

  woken='paused a,paused b,shutting down term,woken b,woken a'
  a='exited a exit_code 0' b='exited b signal 9' c='exited c exit_code 3'
  case $(story) in
    "$woken,$a,$c,$b" | "$woken,$c,$a,$b") ;;
    *) fail "the records are wrong" ;;
  esac
  [ $(($(time_of exited b) - $(time_of 'shutting down'))) -ge 2000 ] || fail "b was killed early"
)

runs=
for scene in killed_while_paused shutdown; do
  $scene &
  runs="$runs $!"
done

code=0
for run in $runs; do wait "$run" || code=1; done
exit $code
