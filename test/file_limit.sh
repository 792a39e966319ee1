#!/bin/sh
# Under a low limit on open files, the shedder either starts no worker or can do its whole job.
set -eu
. "$(dirname "$0")/helpers.sh"
limit=64
up_to=1 stop_after=1 restore_after=1 wrapper="with_file_limit $limit"

has_begun_or_refused() { has_logged started least || has_logged "can't begin"; }

# Sheds and restarts the least important of this many workers, unless the shedder refuses them.
runs_a_farm_of() {
  count=$1
  set --
  for n in $(seq "$count" -1 2); do set -- "$@" "$(worker_running "$n" 2 sleep 120)"; done
  list "$@" "$(worker_running least 1 sleep 120)"
  launch 2>> log
  await has_begun_or_refused
  if ! has_logged started; then
    [ "$count" -gt 10 ] || fail "ten workers should fit"
    await_exit 2
    return
  fi

  stall 50
  await has_logged stopped
  stall 0
  await has_logged restarted
  shut_down 0
  ! grep -v '"level":"info"' log || fail "something went wrong on the way"
}

# Every size is tried, from well under the limit to well over it.
set --
for count in $(seq 24) $limit; do set -- "$@" "runs_a_farm_of $count"; done
play "$@"
