#!/bin/sh
# Pauses and resumes real workers that a plain SIGSTOP to their process group gets wrong.
set -eu

command -v cc > /dev/null || { echo "there's no C compiler" > "$SKIP_FILE"; exit 0; }

cc -pthread -o awkward -x c - <<'C'
#define _GNU_SOURCE
#include <fcntl.h>
#include <pthread.h>
#include <sched.h>
#include <signal.h>
#include <string.h>
#include <sys/wait.h>
#include <unistd.h>

static void tick(void) {
  int file = open("ticks", O_WRONLY | O_APPEND);
  if (write(file, "\n", 1) != 1) _exit(1);
  close(file);
  usleep(2000);
}

static void *keep_ticking(void *unused) {
  for (;;) tick();
}

// Its first thread can't take a signal, as when it waits for the disk. A second does the work.
static void blocked(void) {
  pthread_t second;
  pthread_create(&second, NULL, keep_ticking, NULL);
  if (vfork() == 0) {
    sleep(120);
    _exit(0);
  }
}

// Its first thread has ended, so it looks like a zombie. A second does the work.
static void headless(void) {
  pthread_t second;
  pthread_create(&second, NULL, keep_ticking, NULL);
  pthread_exit(NULL);
}

// It leaves the group that it was started in.
static void stray(void) {
  pid_t child = fork();
  if (child == 0) {
    sleep(120);
    _exit(0);
  }

  setpgid(child, child);
  setpgid(0, child);
  keep_ticking(NULL);
}

// Like a shell with job control, it gives up on a job that it sees stop. It's slow to wake, as on a
// busy machine, since its job keeps their one CPU busy.
static void watchful(void) {
  cpu_set_t cpus;
  CPU_ZERO(&cpus);
  CPU_SET(sched_getcpu(), &cpus);
  sched_setaffinity(0, sizeof cpus, &cpus);
  pid_t job = fork();
  if (job == 0) {
    alarm(120);
    for (;;) {
      tick();
      for (volatile int spin = 0; spin < 50000000; spin++) {}
    }
  }

  sched_setscheduler(0, SCHED_BATCH, &(struct sched_param){0});
  waitpid(job, NULL, WUNTRACED);
}

static volatile sig_atomic_t has_job_stopped;

static void note_stop(int signal, siginfo_t *info, void *unused) {
  if (info->si_code == CLD_STOPPED) has_job_stopped = 1;
}

// Like script(1), it stops itself on hearing that its job has stopped, even if that's old news.
static void mirror(void) {
  sigaction(SIGCHLD, &(struct sigaction){.sa_sigaction = note_stop, .sa_flags = SA_SIGINFO}, NULL);
  if (fork() == 0) {
    sleep(120);
    _exit(0);
  }

  for (;;) {
    if (has_job_stopped) {
      has_job_stopped = 0;
      usleep(20000);
      raise(SIGSTOP);
    }

    tick();
  }
}

int main(int count, char **words) {
  alarm(120);
  if (strcmp(words[1], "blocked") == 0) blocked();
  if (strcmp(words[1], "headless") == 0) headless();
  if (strcmp(words[1], "stray") == 0) stray();
  if (strcmp(words[1], "watchful") == 0) watchful();
  if (strcmp(words[1], "mirror") == 0) mirror();
  return 1;
}
C

fail() {
  echo "$kind: $1"
  cat log
  exit 1
}

stall() {
  for line in some full; do echo "$line avg10=$1 avg60=0.00 avg300=0.00 total=1"; done > next
  mv next pressure
}

# Waits up to 20 seconds for a line of a file to match.
await() {
  tries=0
  until grep -q "$2" "$1"; do
    tries=$((tries + 1))
    [ $tries -lt 200 ] || fail "$1 has no line with '$2'"
    sleep 0.1
  done
}

# The worker has to be still by the time that a more important one is paused, and go on afterward.
try_worker() (
  kind=$1
  mkdir "$kind"
  cd "$kind"
  cat > farm.json <<JSON
{
  "workers": [
    {"name": "awkward", "priority": 1, "command": ["../awkward", "$kind"]},
    {"name": "plain", "priority": 2, "command": ["sleep", "120"]}
  ],
  "thresholds": [{"average": "some_avg10", "high": 10, "low": 5, "up_to_priority": 2}],
  "stop_after_seconds": 120,
  "restore_after_seconds": 1,
  "step_seconds": 1
}
JSON

  stall 0.00
  : > log
  : > ticks
  "$PROGRAM" farm.json --pressure pressure 2>> log &
  shedder=$!
  trap 'kill -9 $shedder 2> /dev/null || true' EXIT
  await ticks ''
  stall 50.00
  await log '"msg":"paused","worker":"plain"'
  : > ticks
  sleep 1.5
  [ ! -s ticks ] || fail "it ran while a more important worker was paused"

  stall 0.00
  await log '"msg":"resumed","worker":"awkward"'
  sleep 0.5
  : > ticks
  await ticks ''
  ! grep -q '"msg":"failed"' log || fail "it didn't survive being paused"
  kill $shedder
  wait $shedder || fail "the exit code was $?"
)

runs=
for kind in blocked headless stray watchful mirror; do
  try_worker $kind &
  runs="$runs $!"
done

code=0
for run in $runs; do wait "$run" || code=1; done
exit $code
