#!/bin/sh
# Checks the real control socket, and --status.
set -eu
. "$(dirname "$0")/helpers.sh"

# Connects this many clients that send nothing, if there's Python to do that with.
connect_idle_clients() {
  command -v python3 > /dev/null || return 0
  python3 -c "
import socket, time
clients = [socket.socket(socket.AF_UNIX) for _ in range($1)]
for client in clients: client.connect('socket')
open('connected', 'w')
time.sleep(60)" &
  client=$!
  await test -e connected
}

one_shedder_to_a_socket() {
  start_shedder "$a" "$b" "$c"
  expect_exit 2 farm.json --pressure pressure --control socket
  ! grep -q '"msg":"started"' err || fail "the second shedder started a worker"

  connect_idle_clients 1
  stall 50
  await has_logged paused b
  expect_exit 0 --status socket
  expect_equal "$(cat out)" '{"worker":"a","priority":1,"state":"paused"}
{"worker":"b","priority":2,"state":"paused"}
{"worker":"c","priority":3,"state":"running"}'

  kill -9 $shedder
  wait $shedder 2> /dev/null || true
  expect_exit 2 --status socket
  expect_exit 2 --reload socket
  stall 0
  start_shedder "$a"
  expect_equal "$(states)" "a running"
  shut_down 0
}

other_things_at_the_path() {
  list "$a"
  echo precious > file
  mkdir folder
  mkfifo pipe
  ln -s nowhere link
  for path in file folder pipe link missing/socket; do
    expect_exit 2 farm.json --pressure pressure --control $path
    grep -q "\"msg\":\"can't begin\"" err || fail "$path: $(cat err)"
    expect_exit 2 --status $path
  done

  [ "$(cat file)" = precious ] && [ -d folder ] && [ -p pipe ] && [ -L link ] && [ ! -e a.pid ] ||
    fail "something was touched"
}

private_until_shutdown() {
  umask 0
  start_shedder "$(worker a 1 "umask > mask; trap '' TERM")"
  await test -e a.pid
  expect_equal "$(stat -c %a socket) $(cat mask)" "600 0000"
  kill -HUP $shedder
  await test ! -e socket
  ! has_logged exited || fail "the socket stayed until the worker had gone"
  await_exit 0
}

a_replaced_socket_is_left() {
  start_shedder
  expect_equal "$(states)" ""
  echo other > file
  mv file socket
  kill $shedder
  await_exit 0
  expect_equal "$(cat socket)" other
}

a_failed_start_removes_the_socket() {
  list '{"name": "a", "priority": 1, "command": ["./missing"]}'
  expect_exit 2 farm.json --pressure pressure --control socket
  [ ! -e socket ] || fail "the socket is still there"
}

wrong_command_lines() {
  start_shedder "$a"
  expect_exit 2
  expect_exit 2 farm.json --status socket
  expect_exit 2 --status socket --reload socket
  expect_exit 2 --status socket --log file
  list
  expect_exit 2 farm.json --pressure pressure
  shut_down 0
}

# With no file to spare, clients mustn't take those that a reading or a restart needs.
a_crowd_at_the_file_limit() {
  stop_after=1 restore_after=1 wrapper='with_file_limit 38'
  list "$a" "$c"
  launch --control socket --log log
  await is_answering
  connect_idle_clients 207
  stall 50
  await has_logged stopped a
  stall 0
  await has_logged restarted a

  # Those that do ask are all answered meanwhile.
  askers=
  for n in $(seq 40); do
    states > "states.$n" &
    askers="$askers $!"
  done
  wait $askers
  expect_equal "$(cat states.* | uniq -c | sed "s, *,,")" "40 a running,c running"
  shut_down 0
  ! grep -v '"level":"info"' log || fail "something went wrong on the way"
}

play one_shedder_to_a_socket other_things_at_the_path private_until_shutdown \
  a_replaced_socket_is_left a_failed_start_removes_the_socket wrong_command_lines \
  a_crowd_at_the_file_limit
