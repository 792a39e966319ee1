#!/bin/sh
# Pauses and resumes real workers that a plain SIGSTOP to their process group gets wrong.
set -eu
. "$(dirname "$0")/helpers.sh"
stop_after=120 restore_after=1

skip_without cc
cc -pthread -o awkward -x c - <<'C'
#define _GNU_SOURCE
#include <fcntl.h>
#include <pthread.h>
#include <sched.h>
#include <signal.h>
#include <string.h>
#include <sys/wait.h>
#include <unistd.h>

static void tick(void) {
  int file = open("ticks", O_WRONLY | O_APPEND);
  if (write(file, "\n", 1) != 1) _exit(1);
  close(file);
  usleep(2000);
}

static void *keep_ticking(void *unused) {
  for (;;) tick();
}

// Its first thread can't take a signal, as when it waits for the disk. A second does the work.
static void blocked(void) {
  pthread_t second;
  pthread_create(&second, NULL, keep_ticking, NULL);
  if (vfork() == 0) {
    sleep(120);
    _exit(0);
  }
}

// Its first thread has ended, so it looks like a zombie. A second does the work.
static void headless(void) {
  pthread_t second;
  pthread_create(&second, NULL, keep_ticking, NULL);
  pthread_exit(NULL);
}

// It leaves the group that it was started in.
static void stray(void) {
  pid_t child = fork();
  if (child == 0) {
    sleep(120);
    _exit(0);
  }

  setpgid(child, child);
  setpgid(0, child);
  keep_ticking(NULL);
}

// Like a shell with job control, it gives up on a job that it sees stop. It's slow to wake, as on a
// busy machine, since its job keeps their one CPU busy.
static void watchful(void) {
  cpu_set_t cpus;
  CPU_ZERO(&cpus);
  CPU_SET(sched_getcpu(), &cpus);
  sched_setaffinity(0, sizeof cpus, &cpus);
  pid_t job = fork();
  if (job == 0) {
    alarm(120);
    for (;;) {
      tick();
      for (volatile int spin = 0; spin < 50000000; spin++) {}
    }
  }

  sched_setscheduler(0, SCHED_BATCH, &(struct sched_param){0});
  waitpid(job, NULL, WUNTRACED);
}

static volatile sig_atomic_t has_job_stopped;

static void note_stop(int signal, siginfo_t *info, void *unused) {
  if (info->si_code == CLD_STOPPED) has_job_stopped = 1;
}

// Like script(1), it stops itself on hearing that its job has stopped, even if that's old news.
static void mirror(void) {
  sigaction(SIGCHLD, &(struct sigaction){.sa_sigaction = note_stop, .sa_flags = SA_SIGINFO}, NULL);
  if (fork() == 0) {
    sleep(120);
    _exit(0);
  }

  for (;;) {
    if (has_job_stopped) {
      has_job_stopped = 0;
      usleep(20000);
      raise(SIGSTOP);
    }

    tick();
  }
}

int main(int count, char **words) {
  alarm(120);
  if (strcmp(words[1], "blocked") == 0) blocked();
  if (strcmp(words[1], "headless") == 0) headless();
  if (strcmp(words[1], "stray") == 0) stray();
  if (strcmp(words[1], "watchful") == 0) watchful();
  if (strcmp(words[1], "mirror") == 0) mirror();
  return 1;
}
C

# The worker has to be still by the time that a more important one is paused, and go on afterward.
pauses_and_resumes() {
  list "$(worker_running awkward 1 ../awkward "$1")" "$(worker_running plain 2 sleep 120)"
  : > ticks
  launch 2>> log
  await test -s ticks
  stall 50
  await has_logged paused plain
  : > ticks
  sleep 1.5
  [ ! -s ticks ] || fail "it ran while a more important worker was paused"

  stall 0
  await has_logged resumed awkward
  sleep 0.5
  : > ticks
  await test -s ticks
  ! has_logged failed || fail "it didn't survive being paused"
  shut_down 0
}

play "pauses_and_resumes blocked" "pauses_and_resumes headless" "pauses_and_resumes stray" \
  "pauses_and_resumes watchful" "pauses_and_resumes mirror"
