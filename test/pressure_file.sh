#!/bin/sh
# Checks what the figures may be read from, with real pipes and links.
set -eu
. "$(dirname "$0")/helpers.sh"

expect_refusal() {
  list "$a"
  within 2 expect_exit 2 farm.json --pressure "$1"
  ! grep -q '"started"' err || fail "a worker was started"
}

refuses_a_pipe() {
  mkfifo pipe
  ln -s pipe link
  for name in pipe link; do expect_refusal $name; done
}

refuses_a_pipe_with_a_writer() {
  mkfifo pipe
  exec 3<> pipe
  cat pressure >&3
  expect_refusal pipe
}

refuses_a_device_or_a_folder() {
  for name in /dev/null .; do expect_refusal $name; done
}

reads_through_a_link() {
  mv pressure figures
  ln -s figures pressure
  list "$(worker a 1 exit)"
  expect_exit 0 farm.json --pressure pressure
}

reads_the_kernels_figures() {
  grep -qs full /proc/pressure/memory || return 0
  list "$(worker c 3 exit)"
  expect_exit 0 farm.json
}

replace_by_a_pipe() {
  start_shedder "$a" "$b"
  mkfifo pipe
  mv pipe pressure
  within 2 await has_logged "reading rejected"
  expect_equal "$(states)" "a running,b running"
}

shuts_down_despite_a_pipe() {
  replace_by_a_pipe
  within 2 shut_down 0
}

goes_on_after_a_pipe() {
  replace_by_a_pipe
  stall 50
  within 2 await has_states "a paused,b paused"
  shut_down 0
}

play refuses_a_pipe refuses_a_pipe_with_a_writer refuses_a_device_or_a_folder reads_through_a_link \
  reads_the_kernels_figures shuts_down_despite_a_pipe goes_on_after_a_pipe
