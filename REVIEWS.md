# Reviews

## 2027-01-07, at 4f2dea9
Tried with the built program, real processes and made-up figures: odd and extreme config values and names; a config or pressure file that's cut short, replaced, or reached through a link that moves; eight ways for a program to become unrunnable before its retry; deaths just before a pause or a resume; descendants in other groups at a stop, a removal and shutdown; a terminal, nohup, a shedder as a worker, and a restart after SIGKILL; 5,000 workers failing in a loop; and 16 runs of a minute with random pressure, signals and reloads (711 reloads, 140 retries), checked for order, early retries and stray processes. Only what's below went wrong.

Unless it says otherwise, each input has one threshold (`some_avg10`, `high` 10, `low` 5, `up_to_priority` 2), `stop_after_seconds` 60, `restore_after_seconds` 2, and `step_seconds` and `retry_after_seconds` 1.

### Bugs, worst first
**1. A worker that crashes shortly before its turn to be paused is run again without a retry, and its failure is lost.**
- Input: no `--control`. Twenty workers of priority 1 run `sleep 1`. One of priority 2, without `retries`, runs `sh -c 'echo x >> runs; [ -e ran ] && exit 0; touch ran; kill -SEGV $$'`. The pressure is 50 at the start, and goes to 0 once the twenty are paused.
- Right: `failed` with `signal` 11, one run, and exit code 1. It died by itself while it ran, and NOTES.md says "Without `retries`, no worker that ends by itself is started again" (rule 15).
- Seen: `paused`, `killed while paused` with `signal` 11, `restarted` and `finished`. It ran twice, and the shedder exited with 0. With `retries` 1, a worker that always crashes ran three times, against the ticket's "Must hold" and rule 13.
- It isn't only at the start. Behind 300 less important workers, one that had run for 2 seconds crashed 240 ms before its `paused`, and was restarted. Pausing 3,334 of 5,000 workers took 37 seconds, so the gap can be long. A lone worker holding 4 GB, sent SIGKILL as it ran about 70 ms before the first high reading, was restarted too. The OOM killer would do that at just such a time.

**2. A paused worker that's killed shortly before its turn to be resumed is never restarted.**
- Input: `restore_after_seconds` 1. A thousand workers of priority 1, and `top` of priority 2, run `sleep`. The pressure is 50 until all are paused, and then 0. `top` is sent SIGKILL about 30 ms after the reading that's due to restore it, while /proc still shows it as stopped.
- Right: `killed while paused`, and then `restarted`. NOTES.md says that a paused worker that something else kills is "restarted in its turn".
- Seen: `resumed`, and then `failed` with `signal` 9. It wasn't run again, and the shedder exited with 1.

**3. A very long `shutdown_grace_seconds` is accepted, and then panics at a removal or at shutdown.**
- Input: `shutdown_grace_seconds` 999999999999 (twelve nines), as someone might write for "never kill", and two running workers. Reload a config without one of them, or send SIGTERM. It's the same with 9223372036854775807. Eleven nines work.
- Right: refuse the config, or give the workers their time. README.md allows whole seconds "from 1 up", and a reload has to leave alone the workers that it doesn't remove (rule 10).
- Seen: a panic, "not a valid Duration", and exit code 101. At the reload, the worker that was to stay was killed, and `--reload` exited with 2. At SIGTERM, neither worker finished its half second of cleaning up, and neither has an `exited`.

**4. If `--pressure` is a named pipe whose writer has gone quiet, the shedder hangs, and SIGTERM doesn't end it.**
- Input: `mkfifo p`, `--pressure p`, and one valid reading written to it. Or replace the file with a pipe while it runs.
- Right: refuse the pipe, or log `reading rejected`, and in any case shut down at SIGTERM, as README.md says.
- Seen: the worker ran on unprotected, with nothing logged after `started`. `--status` was still waiting after 9 minutes. Twelve seconds after SIGTERM the shedder was still there, and it took SIGKILL.

### For the owner to decide
Each of these was seen, and could hurt a user. All but the last are stated in README.md or NOTES.md.
- **A grace period over 60 seconds doesn't reach a job behind a shell.** With `shutdown_grace_seconds` 120 and the command `sh -c 'sh job; :'`, a job that needed 70 seconds to clean up was killed at 60. The log only has `exited` with `signal` 15, so nothing shows that it was cut short.
- **If a worker's keeper is killed, a retry runs beside the old job.** With `retries` 1 and a job under `timeout`, SIGKILL to the keeper left two copies running. The old one was still running after the shedder had exited.
- **Retries can starve.** With 5,000 workers failing in a loop, none of the 1,667 of the lowest priority was retried in 15 seconds, and nothing was logged about that. All ran once the failures stopped.
- **One high reading can put a retry off for good.** A waiting worker was `held` at 50, and stayed so while the pressure was 7, between `low` and `high`. `--status` only says waiting. This is the first open question in NOTES.md.
- **Removing a shed worker and listing it again gets around the hold time.** It was started at a pressure of 50, and ran until the next reading.
- **A worker that uses the terminal is killed.** With the shedder run from a terminal, one that read /dev/tty or turned off its echo, as a password prompt does, was at once logged as `failed` or `will retry` with `signal` 9. That looks like the OOM killer. The only clue is one warning from the runtime on standard error.

## 2027-01-07, at 9512738
A second look at the same code, so the bugs above still stand. Tried with the built program, real processes and made-up figures, on four cores: up to 4,000 workers beside a job that keeps the CPUs busy or forks all the time; jobs under make, node, tmux, script, strace, gdb, valgrind, perf, flock and setsid; odd process names, and a process that keeps forking and exiting; a removed job that outlives its shell, and is then paused, resumed, stopped or shut down; SIGTERM to every process at once, as systemd sends it; failures just before a signal; what workers inherit; closed and non-blocking standard streams; 30 odd paths for the socket, and five for the log; 3,000 requests, 200 at a time; and memory and open files over 1,200 reloads. Not tried: real memory pressure, or another user's processes.

The settings are the first review's, unless the input says otherwise. Both bugs take a machine with far more busy processes than cores.

### Bugs, worst first
**5. With many paused workers and busy CPUs, nobody is restored, however long pressure stays low.**
- Input: `restore_after_seconds` 10, and `stop_after_seconds` 3600. A thousand workers of priority 1 run `sh -c 'sleep 900 | cat | cat | cat'`. The pressure is 50 until all are paused. Then a worker of priority 9 starts 64 busy loops, as `make -j64` might, and the pressure goes to 0 for good.
- Right: the first `resumed` about 10 seconds later. README.md says "Once pressure has stayed low, it brings them back".
- Seen: nobody was resumed, and nothing was logged, for the three minutes that the busy job ran. The first `resumed` came 10 seconds after it ended. In a second run, the shedder read the figures only every 4 to 5 seconds, and each reading was 0. NOTES.md lets a gap of over three seconds start the wait again, but here every gap is that long.
- It was the same with 2,000 such workers and 32 loops. With 1,000 and 48 loops, the gaps were just under three seconds, and restoring began after 14.

**6. Pausing 300 busy workers under `nice` takes a minute and a half, and SIGTERM has to wait for that.**
- Input: 300 workers of priority 1 run a busy loop under `nice -n 19`, and one of priority 9 runs four without it. The pressure goes to 50, and back to 0 at the first `paused`. Then send SIGTERM.
- Right: a few seconds. The workers have one priority, and sent SIGSTOP by hand, all 300 had stopped in half a second. README.md says that the figures are read every second, and gives 6 seconds for 100 busy workers.
- Seen, twice: the pauses took 87 seconds, and the last was logged with the figures of that first reading. The shedder went on pausing after the SIGTERM, then woke them all, and exited over 85 seconds after the signal. In a real shortage, most of the workers would run on through it. With 100 such workers, the pauses took 22 seconds.

### For the owner to decide
Each of these was seen, and could hurt a user. The second and third follow from NOTES.md, and the others aren't stated.
- **A paused job whose child is killed isn't restarted.** With `sh -c 'sleep 50 && echo ok'` paused, SIGKILL to the `sleep` led to `resumed`, and then `failed` with `exit_code` 137. Only the first process counts for `killed while paused`, but the OOM killer picks the largest, which is seldom the shell.
- **Two high readings with a long gap between them are enough for a stop.** With `stop_after_seconds` 10, the shedder was suspended for 11 seconds after a pause, and the pressure was 0 for that time. At the next reading, of 50, the worker got SIGKILL. Bug 6 makes such gaps too.
- **A job that puts itself in the background is killed, and logged as a success.** `setsid sh -c 'sleep 1; echo ok > out'` was `finished` with `exit_code` 0 at once, and never wrote its file. Nothing says that a process was killed. `setsid -w` works.
- **A second shedder can start while the first is still shutting down.** The socket is given up at SIGTERM, so `--status` said that no shedder answers while a job had 3 seconds of cleaning up left. A new shedder on that socket then ran a second copy beside it.
- **A pause ends a job that runs under `gdb -batch -ex run`.** It was `resumed`, and then `failed`, with its work half done. The other wrappers above all finished.
- **A job that someone has stopped by hand is woken** if the shedder pauses and then resumes it.
