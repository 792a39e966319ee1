#!/bin/sh
# Sheds and restores real workers while nobody reads the log, which one of them has filled.
set -eu

fail() {
  echo "$scene: $1"
  [ ! -e log ] || tr -d '#' < log
  exit 1
}

stall() {
  for line in some full; do echo "$line avg10=$1 avg60=0.00 avg300=0.00 total=1"; done > next
  mv next pressure
}

now() { date -u +%Y-%m-%dT%H:%M:%S.%3NZ; }

# Waits up to 20 seconds for a command to succeed.
await() {
  tries=0
  until "$@"; do
    tries=$((tries + 1))
    [ $tries -lt 200 ] || fail "this never became true: $*"
    sleep 0.1
  done
}

all_are() {
  for name in a b c; do
    pid=$(cat $name.pid 2> /dev/null) || pid=none
    case $(sed 's/.*) //' "/proc/$pid/stat" 2> /dev/null) in
      '' | Z*) [ "$1" = gone ] ;;
      T*) [ "$1" = paused ] ;;
      *) [ "$1" = running ] ;;
    esac || return 1
  done
}

cat > worker.sh <<'END'
echo $$ > $1.pid
trap '' TERM
head -c $2 /dev/zero | tr '\0' '#' >&2
exec sleep 120
END

# Runs a command whose standard error is of the given kind, and passes on all that's written there.
cat > relay.py <<'END'
import os, pty, socket, sys, tty

kind = sys.argv[1]
if kind == "socket":
    ours, theirs = (end.detach() for end in socket.socketpair())
else:
    ours, theirs = pty.openpty()
    tty.setraw(theirs)

if os.fork() == 0:
    os.close(theirs)
    try:
        while data := os.read(ours, 4096):
            sys.stderr.buffer.write(data)
            sys.stderr.buffer.flush()
    finally:
        os._exit(0)

os.dup2(theirs, 2)
os.execv(sys.argv[2], sys.argv[2:])
END

# Standard error is of the kind $1, and worker a writes $2 bytes to it. They end up in a pipe that
# this shell holds open, unread.
start_shedder() {
  mkdir "$scene"
  cd "$scene"
  cat > farm.json <<END
{
  "workers": [
    {"name": "a", "priority": 1, "command": ["sh", "../worker.sh", "a", "$2"]},
    {"name": "b", "priority": 2, "command": ["sh", "../worker.sh", "b", "0"]},
    {"name": "c", "priority": 3, "command": ["sh", "../worker.sh", "c", "0"]}
  ],
  "thresholds": [{"average": "some_avg10", "high": 10, "low": 5, "up_to_priority": 3}],
  "stop_after_seconds": 60,
  "restore_after_seconds": 2,
  "step_seconds": 1,
  "shutdown_grace_seconds": 1
}
END

  stall 0.00
  mkfifo pipe
  exec 3<> pipe
  relay=
  [ "$1" = pipe ] || relay="python3 ../relay.py $1"
  $relay "$PROGRAM" farm.json --pressure pressure 2> pipe 3<&- &
  shedder=$!
  trap 'kill -9 $shedder 2> /dev/null || true' EXIT
  await all_are running
  sleep 1
}

has_read_all() { [ "$(tr -cd '#' < log | wc -c)" = "$1" ]; }

# Prints each decision's time, message, worker and some_avg10.
decisions() {
  tr -d '#' < log | awk -F '"' '$12 ~ /^(paused|resumed)$/ {
    for (at = 1; $at != "some_avg10"; at++) {}
    print $4, $12, $16, $(at + 2)
  }'
}

read_late() (
  scene=$1-read-late
  start_shedder "$1" "$2"
  rose=$(now)
  stall 50.00
  await all_are paused
  sleep 1
  fell=$(now)
  stall 0.00
  await all_are running
  sleep 1.5
  read_from=$(now)

  : > log
  cat pipe >> log 3<&- &
  reader=$!
  await has_read_all "$2"
  kill $shedder
  wait $shedder || fail "the exit code was $?"
  exec 3<&-
  wait $reader

  expected='paused a 50.00,paused b 50.00,paused c 50.00,resumed c 0.00,resumed b 0.00,resumed a 0.00'
  [ "$(decisions | cut -d ' ' -f 2- | paste -sd ,)" = "$expected" ] || fail "the decisions are wrong"
  { echo "$rose"; decisions | head -3; echo "$fell"; decisions | tail -3; echo "$read_from"; } |
    cut -d ' ' -f 1 | LC_ALL=C sort -c || fail "a record doesn't have the time of its decision"
)

never_read() (
  scene=$1-never-read
  start_shedder "$1" "$2"
  stall 50.00
  await all_are paused
  began=$(date +%s%3N)
  kill $shedder
  wait $shedder || fail "the exit code was $?"
  [ $(($(date +%s%3N) - began)) -le 8000 ] || fail "it took over 8 seconds to exit"
  all_are gone || fail "a worker is left"
)

runs=
try_kind() {
  for scene in read_late never_read; do
    $scene "$@" &
    runs="$runs $!"
  done
}

try_kind pipe 200000
if command -v python3 > /dev/null; then
  try_kind socket 1000000
  try_kind terminal 1000000
else
  echo "without python3, only a pipe is tried" > "$SKIP_FILE"
fi

code=0
for run in $runs; do wait "$run" || code=1; done
exit $code
