# Memory pressure load shedder

When a build farm or a batch host runs short of memory, Linux stalls every process on it before it kills any. The shedder keeps the important work going instead. It starts your workers, and reads the stall figures in /proc/pressure/memory every second. As they rise, it pauses the least important workers, and stops them if that isn't enough. Once pressure has stayed low, it brings them back in reverse order.

## Try it
[example.json](example.json) has three workers, which just sleep. The least important is `nightly`, which is paused when tasks have been stalled for 10% of the last ten seconds.

So that you needn't run short of memory, these commands make up the figures. They show a stall of 15% for two seconds, and then none for a minute:

    stet build
    stall() { printf "%s avg10=$1 avg60=0.00 avg300=0.00 total=1\n" some full > tmp/next; mv tmp/next tmp/pressure; }
    stall 15.00
    tmp/main example.json --pressure tmp/pressure &
    sleep 2; stall 0.00; sleep 63; kill $!

The shedder prints these records, with your own times. It pauses `nightly`, resumes it once pressure has been low for 60 seconds, and ends the workers when it's told to exit. The last three may come in any order.

    {"time":"2027-01-07T22:08:32.721Z","level":"info","msg":"started","worker":"release","priority":"9"}
    {"time":"2027-01-07T22:08:32.722Z","level":"info","msg":"started","worker":"tests","priority":"2"}
    {"time":"2027-01-07T22:08:32.723Z","level":"info","msg":"started","worker":"nightly","priority":"1"}
    {"time":"2027-01-07T22:08:32.725Z","level":"info","msg":"paused","worker":"nightly","priority":"1","threshold":"some_avg10 >= 10.00","some_avg10":"15.00","some_avg60":"0.00","some_avg300":"0.00","full_avg10":"15.00","full_avg60":"0.00","full_avg300":"0.00","some_total":"1","full_total":"1"}
    {"time":"2027-01-07T22:09:35.182Z","level":"info","msg":"resumed","worker":"nightly","priority":"1","some_avg10":"0.00","some_avg60":"0.00","some_avg300":"0.00","full_avg10":"0.00","full_avg60":"0.00","full_avg300":"0.00","some_total":"1","full_total":"1"}
    {"time":"2027-01-07T22:09:37.723Z","level":"info","msg":"shutting down","signal":"term"}
    {"time":"2027-01-07T22:09:37.723Z","level":"info","msg":"exited","worker":"release","priority":"9","signal":"15"}
    {"time":"2027-01-07T22:09:37.724Z","level":"info","msg":"exited","worker":"tests","priority":"2","signal":"15"}
    {"time":"2027-01-07T22:09:37.724Z","level":"info","msg":"exited","worker":"nightly","priority":"1","signal":"15"}

To protect a real host, list your own workers in a config, and run `tmp/main CONFIG` without `--pressure`. It needs no privileges.

## The config
The config is a JSON file with these settings:

| Setting | Meaning |
|-|-|
| `workers` | Each has a unique `name`, a `priority` (higher is more important) and a `command`, which is a program and its arguments that no shell reads. It may have `retries`, the number of times that it's run again if it fails, which is 0 by default. |
| `thresholds` | When an `average` reaches `high` percent, every worker up to and including `up_to_priority` is paused with SIGSTOP. The averages are `some_avg10`, `some_avg60`, `some_avg300`, and the same three for `full`. Pressure is low when every threshold's average is below its `low`. A worker that's above every threshold's priority is never shed. |
| `stop_after_seconds` | A worker is stopped once it has been paused for this long, if every reading for this long still calls for shedding it. **It gets SIGKILL,** without being woken, and its command is run again when it's restored. So it has to be safe to kill and to start again. |
| `restore_after_seconds` | Pressure has to stay low for this long, the *hold time*, before workers come back. |
| `step_seconds` | This much time, a *step*, passes between two stops, or between the readings of two restores in a row, so that each can take effect. The default is 5. |
| `shutdown_grace_seconds` | Workers get this long between SIGTERM and SIGKILL when the shedder shuts down or they're removed. The default is 10. |
| `retry_after_seconds` | At least this much time passes between a worker's failure and its retry. The default is 10. |

Times are in whole seconds, from 1 up. The largest `shutdown_grace_seconds` is 576460752303, about 18,000 years, which is as far as the clock counts. The other times go up to 9223372036854775807.

A worker is *shed* if it's paused, stopped or held. A *held* worker had no process to pause, because it's new or is waiting for a retry, so its start is put off instead.

## Running it
The shedder runs until every worker has ended (unless it has `--control`), or until SIGTERM, SIGINT or SIGHUP. It exits with 0, with 1 if a worker failed, or with 2 if it couldn't begin. At shutdown it logs `woken` for each paused worker, and `exited`, with its `exit_code` or `signal`, for each worker that ends. Those exits don't count as failures. A death that had been found before then counts as usual.

`--pressure FILE` reads the figures from another file, such as a cgroup's memory.pressure. That has to be a regular file, as those in /proc and in cgroups are, or a link to one. Anything else, such as a named pipe, is an exit with 2 at the start, and a `reading rejected` later.

### The log
Each decision is a record in the log, which is a line of JSON. It says `paused`, `stopped`, `resumed` or `restarted`, and has the worker and all eight figures. The first two also name the threshold that was reached. If something else wakes a paused worker, the next reading pauses it again, and logs `paused again`.

The log is on standard error. The workers write there too, so their output can land in front of a record. To prevent that, pass `--log FILE`. The records are then added to that file, which is made if it's missing, and standard error is left to the workers and to the reason for an exit with 2.

### Deaths
A worker that dies while it runs has `failed`, or uses a retry. One that's killed while it's paused is logged as `killed while paused`, counts as stopped, and is restarted in its turn. That goes by when it died, however late the shedder hears of it.

If any process of a paused worker is killed, as when the OOM killer picks the compiler and not `make`, the whole worker has been killed while paused. The next reading, or its resume or the shutdown if that comes first, sends the rest SIGKILL without waking them. It's logged, with `signal` 9, once they've gone. A child that ended before the pause, or that exits by itself, doesn't count.

### Retries
If a worker fails, by its exit code or by being killed while it runs, and it has a retry left, it's logged as `will retry`, with its `exit_code` or `signal` and the number of this `retry`. It's then waiting, and keeps its place in the order. At the first reading after `retry_after_seconds`, its current command is run again, and it's logged as `retried`. Nothing else uses up a retry. It has `failed` once they're used up, or if its program can't be run. One that's removed while it waits, or is waiting at shutdown, is never started, and hasn't failed.

If a threshold calls for shedding a waiting worker, it's `held`. It's `released` in its turn among the restores, and is `retried` once its wait is over too.

### Changing it while it runs
    tmp/main example.json --control tmp/socket &
    tmp/main --status tmp/socket
    tmp/main --reload tmp/socket

With `--control`, the shedder listens on a Unix socket that only its user and root can use, and runs until it's signaled, even with no workers. It replaces a dead shedder's socket, and exits with 2 if anything else is at that path. The two commands exit with 2 if no shedder answers.

`--status` prints a line for each worker, in the order listed, such as `{"worker":"tests","priority":2,"state":"paused"}`. The state is running, paused, stopped, held, waiting, finished or failed.

`--reload` has the shedder read its config again. It exits with 0 once that's in force, or with 1 and the reason, and then nothing has changed. The log has `reloaded` or `reload refused`. Workers are matched by name:

| A worker that | |
|-|-|
| remains | keeps its process, state and place. A new command applies from its next start, and a new `retries` from its next failure, counting those already used. If it has finished or failed, it isn't run again |
| is new | is shed before older ones of its priority. It's `started` at once, unless one of its priority or higher is left shed. Then it's `held`, and is `started` in its turn among the restores |
| has a new priority | keeps its process, and takes the place that a new one would |
| is removed | is logged as `removed`, and is never restarted. If it's running, it gets SIGTERM, and SIGKILL after the grace period, and can be shed meanwhile. If it's paused, it gets SIGKILL at once. Its end is logged as `exited`, and isn't a failure |

New times apply at once. If the thresholds differ at all, the waits for a stop and for a restore begin again.

A reload is refused if the file can't be read, is invalid or needs too many open files. So is one that changes a shed worker's priority, moves a running worker to or below the priority of one that's left shed, or adds a name whose removed process hasn't gone yet.

## What's proved
`stet prove` proves these rules for every input. The first four are those of the brief, [SPEC.md](SPEC.md).

1. **A pressure line that lacks an average or its total is rejected, and never read as zero.** A reading is accepted exactly when it has one `some` and one `full` line, each with its three averages and its total once, and in range. The values that are written there are the ones acted on.
2. **Higher figures never leave fewer workers shed.** Of two runs, every worker that's shed in the lower is shed in the higher. The runs have to share their config, reloads, reading times and rejected readings, and every decision has to go through. No worker may end sooner in the higher run, as one does that's removed while it's shed or waiting there alone.
3. **No worker is paused or stopped while one of lower priority still runs.** Each of those has ended, is stopped or held, or has been found or made paused at that same reading. Pausing a woken worker again doesn't wait for the others. That a pause has worked is checked every time, by a look at the worker's processes that has to find none running, or one killed. The look itself is only tested, and leaves out descendants that may not be signaled.
4. **Workers are restored in reverse.** The one that's restored is always the last to have been shed, of those that still are. A held worker counts as shed at its place in the order.

Here a decision *goes through* unless it's logged as `postponed`, or as `failed` for a program that can't be run, or a signal cuts its reading short. A worker is *stopped* once its SIGKILL has been sent, or it's been found dead while it's shed, even before its exit comes.

These are proved too:
- **Pauses and waits.** A running worker is only paused if a threshold calls for that, and if a reading's decisions go through, none that it calls for is left running. A worker is only stopped once it has been paused for `stop_after_seconds`, and every reading for that long has called for shedding it. It's only restored after low readings that span the hold time, with none rejected, no gap of over three seconds, and no change of the thresholds.
- **The event loop.** Between the start and shutdown, nothing is done to a worker but what was decided, checking it (which kills the rest of one that has lost a process), pausing it again, retrying it, and what a reload does. No decision is carried out, and no pause is taken further, without a look for a signal that finds none. The figures and a reload's config are only read from a file that was found to be a regular one once it was open.
- **Exits.** A listed worker that fails while it runs, or by anything but SIGKILL, uses a retry or has failed, even if its turn to be shed has come since. One that gets SIGKILL while it's shed is stopped, which neither uses up nor begins a step. It keeps its place in the order, as does one that's given a retry. Any other that ends loses its place, and a removed one is never restarted.
- **Retries.** Each wait uses up one retry, and only begins if the worker has one left. An exit with 0, a SIGKILL while it's shed and a removed worker's exit use none. A worker is only retried if it's listed and waiting, and the `retry_after_seconds` in force have passed since its failure was seen. It isn't retried while it or a more important one is shed, or while the latest reading calls for shedding it, and no restore starts it. The retry has its current command, and ends the wait.
- **Reloads.** A refused reload changes nothing, and does nothing to any worker. After an accepted one, the settings and the listed workers are the file's, and every shed worker that wasn't removed is still shed. Matching the workers by name keeps each one's wait, its count of retries, and whether it has failed. A reload only signals workers whose names have left the file, and never asks a shed one to exit. It only starts those that it has just added, and none while a more important one is shed.
- **The log.** A decision only counts once it has been carried out, and then gets a record in the log's queue, unless it's the pause of a worker that had died. Each record leaves that queue once and in order, just when a write has reported success, or is still waiting there. Only when 10,000 are waiting is one dropped, and then it's counted in its place. The compiler checks that the code that looks after the workers never writes to the log itself, and opens no file for writing, though it can make and remove the control socket.

**Where the proofs stop.** They cover the code for each reading, retry, reload and record, and each exit before shutdown. They don't rule out a panic or a hang. They go by the shedder's own record of each worker, and by what each exit says the worker was doing when it died. Apart from the check of a pause, they take the word of the port in src/workers.stet that a worker was paused, resumed, killed or started. They also rely on the loop to pass in the clock's times, on `Average.of` to pick the figure that a threshold names, on `Config.hold_times` to convert the seconds, and on the standard library to read a number.

## What's only tested
`stet test --scripts` runs the tests. Those in src/ use fakes and simulated time, and many check generated events against a plain model. The scripts in test/ use real processes but made-up figures, and some need a C compiler or Python.

- **Real processes.** Tests cover sending the signals, finding a worker's descendants, telling whether they run or one has been killed, and telling what a worker was doing when it died. They also cover exits, restarts, the grace period, shutdown, and that the limit on open files leaves room for the readings. Only fakes are used for a process that can't be signaled, a failure to list processes, a keeper that's killed, and processes that exit while they're counted.
- **Timing.** Tests show that a reading is taken each second, that the workers of one priority are paused together, and how soon a signal is acted on. They show that stops, restores and retries come as soon as they're due, with stops and restores a step apart. The wait for a stop is tested to begin no sooner than the SIGSTOP, and the step after it no sooner than the SIGKILL.
- **Retries and reloads.** Tests show that a worker with a retry left gets it, that none is started after a signal, and that nothing else cuts a wait short or gives a retry back. They cover which reloads are refused, that each name keeps an id of its own, and the places of new and moved workers among their equals. They also cover that each removal and start is carried out, that a removed worker can be shed in its grace period, and that a reload makes the same changes in a run with higher figures.
- **The log.** Tests cover what the records say, those at shutdown, the writes themselves, `--log`, the wait at the exit, and that a stuck log holds up nothing. They use a real pipe, socket and terminal, and a limit on the file's size in place of a full disk.
- **The config and the socket.** Tests cover reading the config, which figure each average names, and that no accepted config causes a panic. They cover what `--status` prints, the socket's mode, replacing and removing it, and that idle clients hold up neither the shedding nor other clients. No test connects as another user.

## Limits
### Choosing the settings
- **The averages lag.** They stay high for a while after a stall is over, so a short `stop_after_seconds` can kill workers although pausing was enough. For example, `some_avg10` takes about 16 seconds to fall from 50 to 10, and `some_avg60` about 100.
- A gap in the readings doesn't start the wait for a stop again, so two high readings with a long gap between them are enough for a stop.
- While pressure stays between `low` and `high`, nobody comes back. So one high reading can put off a retry for as long as that lasts.
- A worker that's removed and later listed again is a new one, with no retries used. That gets around the hold time, even if it was shed.

### Jobs that don't suit it
- A job that puts itself in the background is killed, and logged as `finished`, because a worker ends with its first process. So use `setsid -w`, and not a plain `setsid`.
- A job that uses the terminal, as a password prompt does, is killed. It's logged as a failure with `signal` 9.
- A pause ends a job that runs under `gdb -batch`, with its work undone.
- A job that you stop by hand, with SIGSTOP, still counts as running. If the shedder then pauses it, the resume wakes it.
- A process that the shedder may not signal, such as one under sudo, is logged and runs on.
- At shutdown or a removal, processes that outlive their worker's first one get at most 60 seconds, even if the grace period is longer. That can cut short a job behind a shell, and the log doesn't show it.
- Each worker has a keeper process, named stet-exec, which kills what's left when the first process ends or the shedder is killed. If the keeper is itself killed, processes outside the worker's process group are only killed if they're paused, so a retry may run beside them.

### Running the shedder
- A second shedder can start while the first shuts down, since the socket is given up as the shutdown begins. Wait for the first one to exit, or two copies of a job may overlap.
- The shedder's memory isn't locked, so it can be stalled along with the workers, and then decides late.
- The shedding never waits for the log. While that can't take a record, as when a pipe's reader has stalled or the disk is full, up to 10,000 wait, each with the time and figures that it was made with. Newer ones are dropped, and one `records dropped` in their place gives their `count`. The shedder writes what's waiting before it exits, but after a signal it waits at most 5 seconds for that once its last worker has gone.

### Large farms
- **Nobody is restored while readings come over three seconds apart,** since each such gap starts the hold time again, and nothing is logged about that. It happens when a thousand or so workers are paused and the CPUs are badly overloaded, as by 64 busy loops on four cores.
- The shedder needs 3 open files for each worker, and 32 more. If the hard limit is lower, it starts no worker, and exits with 2.
- Checking that paused workers stay paused takes 1 to 2% of a core for every 100 of them.
- About 1,000 retries can be started between two readings, most important first. If workers keep failing faster than that, the least important ones keep waiting.
- No reading is taken during a reload, which needs about 1.5 seconds for every 1,000 workers that it starts.

Each process has to get a CPU before it can stop. The workers of one priority are paused together, and are then logged in order, but each priority waits for the one below it. On four cores, pausing takes about this long:

| Workers | Of one priority | Each of its own |
|-|-|-|
| 1,000 idle | 0.2 s | 2 s |
| 100 busy | 0.2 s | 4 s |
| 100 busy under `nice -n 19`, beside four busy loops | 0.5 s | 22 s |

No reading is taken meanwhile. A signal doesn't wait for the remaining pauses, and the workers whose pauses it cuts short are logged as `paused` and `woken`.

## Working on it
[NOTES.md](NOTES.md) has the rules that must always hold, and the finer ones.

In src/, policy.stet decides whom to shed or restore. shedder.stet and its parts are the event loop, which carries that out through the port in workers.stet. crew.stet and its parts provide that port with real processes. The tests there share scenes.tests, served_farm.tests and the fakes in fake_*.tests, and the scripts share test/helpers.sh.
