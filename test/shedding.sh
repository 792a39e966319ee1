#!/bin/sh
# Sheds and restores real processes, and checks their states in /proc.
set -eu

fail() {
  echo "$1"
  cat log
  exit 1
}

stall() {
  for kind in some full; do echo "$kind avg10=$1 avg60=0.00 avg300=0.00 total=1"; done > next
  mv next pressure
}

# Prints running, paused or gone, for the process whose id is in the file NAME.pid.
state() {
  pid=$(cat "$1.pid" 2> /dev/null) || pid=none
  case $(sed 's/.*) //' "/proc/$pid/stat" 2> /dev/null) in
    '' | Z*) echo gone ;;
    T*) echo paused ;;
    *) echo running ;;
  esac
}

# Waits up to 20 seconds for each named process to be in the state.
await() {
  expected=$1
  shift
  for name in "$@"; do
    tries=0
    until [ "$(state "$name")" = "$expected" ]; do
      tries=$((tries + 1))
      [ $tries -lt 200 ] || fail "$name is $(state "$name"), and not $expected"
      sleep 0.1
    done
  done
}

story() {
  sed -nE 's/.*"msg":"(paused|paused again|stopped|resumed|restarted)","worker":"([a-z]+)".*/\1 \2,/p' log |
    paste -sd " "
}

# Waits up to 20 seconds for the log to have just these decisions. Each is logged after its signals.
await_story() {
  tries=0
  until [ "$(story)" = "$1" ]; do
    tries=$((tries + 1))
    [ $tries -lt 200 ] || fail "the decisions were: $(story)"
    sleep 0.1
  done
}

start_shedder() {
  rm -f ./*.pid
  stall 0.00
  "$PROGRAM" farm.json --pressure pressure 2> log &
  shedder=$!
  trap 'kill -9 $shedder 2> /dev/null || true' EXIT
  await running $low $mid $top
}

# Besides a plain child, each worker has one in a session of its own, and an orphan in another.
cat > worker.sh <<'END'
trap 'touch $1.cleaned; exit' TERM
echo $$ > $1.pid
sleep 120 &
echo $! > $1-child.pid
setsid sleep 120 &
echo $! > $1-session.pid
(setsid sleep 120 & echo $! > $1-orphan.pid)
wait
END
low='low low-child low-session low-orphan'
mid='mid mid-child mid-session mid-orphan'
top='top top-child top-session top-orphan'

cat > farm.json <<'END'
{
  "workers": [
    {"name": "top", "priority": 3, "command": ["sh", "worker.sh", "top"]},
    {"name": "low", "priority": 1, "command": ["sh", "worker.sh", "low"]},
    {"name": "mid", "priority": 2, "command": ["sh", "worker.sh", "mid"]}
  ],
  "thresholds": [
    {"average": "some_avg10", "high": 10, "low": 5, "up_to_priority": 1},
    {"average": "some_avg10", "high": 30, "low": 5, "up_to_priority": 2}
  ],
  "stop_after_seconds": 5,
  "restore_after_seconds": 2,
  "step_seconds": 1,
  "shutdown_grace_seconds": 2
}
END

start_shedder
stall 35.00
await paused $low $mid
stall 15.00
await gone $low
await paused $mid
await running $top
[ ! -e low.cleaned ] || fail "low ran again before it was stopped"
stall 1.00
await running $mid $low

# A worker that's paused at shutdown still gets to clean up.
stall 15.00
await paused $low
kill $shedder
wait $shedder || fail "the exit code was $?"
await gone $low $mid $top
ls low.cleaned mid.cleaned top.cleaned > /dev/null

await_story 'paused low, paused mid, stopped low, resumed mid, restarted low, paused low,'

# Whichever of a worker's processes is woken from outside, it's paused again, and that's logged.
start_shedder
stall 15.00
await paused $low
stall 7.00
told='paused low,'
for woken in low-orphan low-child; do
  await_story "$told"
  kill -CONT "$(cat $woken.pid)"
  await paused $woken
  told="$told paused again low,"
done

# That happens before a more important worker is paused.
await_story "$told"
kill -CONT "$(cat low.pid)"
stall 35.00
await paused $mid
[ "$(state low)" = paused ] || fail "mid was paused while low ran"
await_story "$told paused again low, paused mid,"

# If the shedder is killed, it leaves nothing frozen behind.
kill -9 $shedder
await gone $low $mid $top
