#!/bin/sh
# Sheds and restores real processes, and checks their states in /proc.
set -eu
. "$(dirname "$0")/helpers.sh"
up_to=1 second_threshold=$(threshold 30 2) stop_after=5 restore_after=2 grace=2

# Besides a plain child, each worker has one in a session of its own, and an orphan in another.
cat > worker.sh <<'END'
trap 'touch $1.cleaned; exit' TERM
echo $$ > $1.pid
sleep 120 &
echo $! > $1-child.pid
setsid sleep 120 &
echo $! > $1-session.pid
(setsid sleep 120 & echo $! > $1-orphan.pid)
wait
END
low='low low-child low-session low-orphan'
mid='mid mid-child mid-session mid-orphan'
top='top top-child top-session top-orphan'

start_farm() {
  list "$(worker_running top 3 sh ../worker.sh top)" "$(worker_running low 1 sh ../worker.sh low)" \
    "$(worker_running mid 2 sh ../worker.sh mid)"
  launch 2>> log
  await processes_are running $low $mid $top
}

# Each decision is logged after its signals, so this has to be awaited.
has_decided() {
  [ "$(grep -E '"msg":"(paused|paused again|stopped|resumed|restarted)"' log | story)" = "$1" ]
}

sheds_and_restores() {
  start_farm
  stall 35
  await processes_are paused $low $mid
  stall 15
  await processes_are gone $low
  await processes_are paused $mid
  await processes_are running $top
  [ ! -e low.cleaned ] || fail "low ran again before it was stopped"
  stall 1
  await processes_are running $mid $low

  # A worker that's paused at shutdown still gets to clean up.
  stall 15
  await processes_are paused $low
  shut_down 0
  await processes_are gone $low $mid $top
  ls low.cleaned mid.cleaned top.cleaned > /dev/null
  await has_decided 'paused low,paused mid,stopped low,resumed mid,restarted low,paused low'
}

pauses_woken_processes_again() {
  start_farm
  stall 15
  await processes_are paused $low
  stall 7
  told='paused low'
  for woken in low-orphan low-child; do
    await has_decided "$told"
    kill -CONT "$(cat $woken.pid)"
    await processes_are paused $woken
    told="$told,paused again low"
  done

  # That happens before a more important worker is paused.
  await has_decided "$told"
  kill -CONT "$(cat low.pid)"
  stall 35
  await processes_are paused $mid
  processes_are paused low || fail "mid was paused while low ran"
  await has_decided "$told,paused again low,paused mid"

  # If the shedder is killed, it leaves nothing frozen behind.
  kill -9 $shedder
  await processes_are gone $low $mid $top
}

wakes_a_worker_that_was_paused_by_hand() {
  stop_after=600
  start_shedder "$a" "$b"
  await test -s a.pid
  kill -STOP "$(cat a.pid)"
  sleep 2
  expect_equal "$(states)" "a running,b running"
  stall 50
  sleep 2
  stall 0
  await has_story a "started,paused,resumed"
  processes_are running a || fail "a wasn't woken"
  shut_down 0
}

play sheds_and_restores pauses_woken_processes_again wakes_a_worker_that_was_paused_by_hand
