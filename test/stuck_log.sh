#!/bin/sh
# Sheds and restores real workers while nobody reads the log, which one of them has filled.
set -eu
. "$(dirname "$0")/helpers.sh"
up_to=3 restore_after=2 grace=1

now() { date -u +%Y-%m-%dT%H:%M:%S.%3NZ; }

cat > worker.sh <<'END'
echo $$ > $1.pid
trap '' TERM
head -c $2 /dev/zero | tr '\0' '#' >&2
exec sleep 120
END

# Runs a command whose standard error is of the given kind, and passes on all that's written there.
cat > relay.py <<'END'
import os, pty, socket, sys, tty

kind = sys.argv[1]
if kind == "socket":
    ours, theirs = (end.detach() for end in socket.socketpair())
else:
    ours, theirs = pty.openpty()
    tty.setraw(theirs)

if os.fork() == 0:
    os.close(theirs)
    try:
        while data := os.read(ours, 4096):
            sys.stderr.buffer.write(data)
            sys.stderr.buffer.flush()
    finally:
        os._exit(0)

os.dup2(theirs, 2)
os.execv(sys.argv[2], sys.argv[2:])
END

# Standard error is of the kind $1, and worker a writes $2 bytes to it. They end up in a pipe that
# this shell holds open, unread.
start_with_full_log() {
  if [ "$1" != pipe ]; then
    skip_without python3
    wrapper="python3 ../relay.py $1"
  fi

  list "$(worker_running a 1 sh ../worker.sh a "$2")" "$(worker_running b 2 sh ../worker.sh b 0)" \
    "$(worker_running c 3 sh ../worker.sh c 0)"
  mkfifo pipe
  exec 3<> pipe
  launch 2> pipe 3<&-
  await processes_are running a b c
  sleep 1
}

has_read_all() { [ "$(tr -cd '#' < output | wc -c)" = "$1" ]; }

# Prints these fields of each decision.
decisions() { grep -E '"msg":"(paused|resumed)"' log | fields "$@"; }

read_late() {
  start_with_full_log "$1" "$2"
  rose=$(now)
  stall 50
  await processes_are paused a b c
  sleep 1
  fell=$(now)
  stall 0
  await processes_are running a b c
  sleep 1.5
  read_from=$(now)

  : > output
  cat pipe >> output 3<&- &
  reader=$!
  await has_read_all "$2"
  shut_down 0
  exec 3<&-
  wait $reader
  tr -d '#' < output > log

  expect_equal "$(decisions msg worker some_avg10 | paste -sd ,)" \
    'paused a 50.00,paused b 50.00,paused c 50.00,resumed c 0.00,resumed b 0.00,resumed a 0.00'
  { echo "$rose"; decisions time | head -3; echo "$fell"; decisions time | tail -3; echo "$read_from"; } |
    LC_ALL=C sort -c || fail "a record doesn't have the time of its decision"
}

never_read() {
  start_with_full_log "$1" "$2"
  stall 50
  await processes_are paused a b c
  within 8 shut_down 0
  processes_are gone a b c || fail "a worker is left"
}

play "read_late pipe 200000" "never_read pipe 200000" \
  "read_late socket 1000000" "never_read socket 1000000" \
  "read_late terminal 1000000" "never_read terminal 1000000"
