# Memory pressure load shedder

Runs your workers on a Linux host, and reads /proc/pressure/memory every second. As stalls rise, it pauses the least important workers, and stops them if that isn't enough. Once pressure has stayed low, it brings them back in reverse order.

    stet build
    tmp/main example.json

It runs until every worker has ended (unless it has `--control`), or until SIGTERM, SIGINT or SIGHUP. It exits with 0, with 1 if a worker failed, or with 2 if it couldn't begin. At shutdown it logs `woken` for each paused worker, and `exited`, with its `exit_code` or `signal`, for each worker that ends. Those exits don't count as failures. A death that had been found before then counts as usual.

`--pressure FILE` reads another file, such as a cgroup's memory.pressure. So you can watch it work without running short of memory. This pauses two workers, and Ctrl-C ends it:

    printf '%s avg10=35.00 avg60=0.00 avg300=0.00 total=1\n' some full > tmp/pressure
    tmp/main example.json --pressure tmp/pressure

The figures have to come from a regular file, as those in /proc and in cgroups are, or a link to one. Anything else, such as a named pipe, is an exit with 2 at the start, and a `reading rejected` later.

Each decision is a record in the log, which is a line of JSON: `paused`, `stopped`, `resumed` or `restarted`, with the worker and all eight figures. The first two also name the threshold that was reached.

The log is on standard error. The workers write there too, so their output can land in front of a record. To prevent that, pass `--log FILE`. The records are then added to that file, which is made if it's missing, and standard error is left to the workers and to the reason for an exit with 2.

The shedding never waits for the log. While that can't take a record, as when a pipe's reader has stalled or the disk is full, up to 10,000 wait, each with the time and figures that it was made with. Newer ones are dropped, and one `records dropped` in their place gives their `count`. The shedder writes what's waiting before it exits, but after a signal it waits at most 5 seconds for that once its last worker has gone.

If something else wakes a paused worker, the next reading pauses it again, and logs `paused again`. Checking for that takes 1 to 2% of a core for every 100 paused workers.

Each process has to get a CPU before it can stop. The workers of one priority are paused together, and are then logged in order, but each priority waits for the one below it. On four cores, pausing takes about this long:

| Workers | Of one priority | Each of its own |
|-|-|-|
| 1,000 idle | 0.2 s | 2 s |
| 100 busy | 0.2 s | 4 s |
| 100 busy under `nice -n 19`, beside four busy loops | 0.5 s | 22 s |

No reading is taken meanwhile. A signal doesn't wait for the remaining pauses, and the workers whose pauses it cuts short are logged as `paused` and `woken`.

## The config
[example.json](example.json) is a whole one.

| Setting | Meaning |
|-|-|
| `workers` | Each has a unique `name`, a `priority` (higher is more important) and a `command`: a program and its arguments, which no shell reads. It may have `retries`: how many times it's run again if it fails, 0 by default |
| `thresholds` | When an `average` reaches `high` percent, every worker up to and including `up_to_priority` is paused with SIGSTOP. The averages are `some_avg10`, `some_avg60`, `some_avg300`, and the same three for `full`. Pressure is low when every threshold's average is below its `low`. A worker that's above every threshold's priority is never shed |
| `stop_after_seconds` | A worker is stopped once it has been paused for this long, if every reading for this long still calls for shedding it. **It gets SIGKILL,** and its command is run again when it's restored |
| `restore_after_seconds` | How long pressure has to stay low before workers come back |
| `step_seconds` | The least time between two stops, or between the readings of two restores in a row, so that each can take effect. 5 by default |
| `shutdown_grace_seconds` | How long workers get between SIGTERM and SIGKILL when the shedder shuts down or they're removed. 10 by default |
| `retry_after_seconds` | The least time between a worker's failure and its retry. 10 by default |

Times are in whole seconds, from 1 up. The largest `shutdown_grace_seconds` is 576460752303, about 18,000 years, which is as far as the clock counts. The other times go up to 9223372036854775807.

## Deaths
A worker that dies while it runs has `failed`, or uses a retry. One that's killed while it's paused is logged as `killed while paused`, counts as stopped, and is restarted in its turn. That goes by when it died, however late the shedder hears of it.

**Where it's close,** the shedder goes by a look that it takes just before it pauses or resumes a worker: a SIGKILL that this look doesn't find counts as coming afterward. So only one that lands between the look and the signal is counted wrongly. That's usually under a millisecond, and longer if the shedder is itself stalled. Any other death is a running worker's, since only SIGKILL can end a paused process. A worker that something else has woken still counts as paused if it gets SIGKILL.

**If any process of a paused worker is killed,** as the OOM killer picks the compiler and not `make`, the whole worker has been killed while paused. The next reading, or its resume or the shutdown if that comes first, sends the rest SIGKILL without waking them. It's logged, with `signal` 9, once they've gone. A child that ended before the pause, or that exits by itself, doesn't count.

Once a dead process has been collected, nothing says how it died. An orphan is collected at once, and so is the child of a parent that ignores SIGCHLD or has been woken. Such a process counts as killed if it was last seen stopped, and no other process of its worker has been woken since. So these can't be told:
- A child is killed, and something wakes the worker and so has it collected before the next reading. That's missed.
- An orphan is killed before it's been seen stopped, as when it waits for the disk. That's missed too.
- Something wakes just an orphan, which exits before the next reading. That counts as a kill.

## Retries
If a worker fails, by its exit code or by being killed while it runs, and it has a retry left, it's logged as `will retry`, with its `exit_code` or `signal` and the number of this `retry`. It's then waiting, and keeps its place in the order. At the first reading after `retry_after_seconds`, its current command is run again, and it's logged as `retried`. Nothing else uses up a retry. It has `failed` once they're used up, or if its program can't be run. One that's removed while it waits, or is waiting at shutdown, is never started, and hasn't failed.

**Pressure can put a retry off.** If a threshold calls for shedding a waiting worker, it's `held`. It's `released` in its turn among the restores, and is `retried` once its wait is over too.

About 1,000 retries can be started between two readings, most important first. If workers keep failing faster than that, the least important ones keep waiting.

## Changing it while it runs
    tmp/main example.json --control tmp/socket &
    tmp/main --status tmp/socket
    tmp/main --reload tmp/socket

With `--control`, the shedder listens on a Unix socket that only its user and root can use, and runs until it's signaled, even with no workers. It replaces a dead shedder's socket, and exits with 2 if anything else is at that path. The two commands exit with 2 if no shedder answers.

`--status` prints a line for each worker, in the order listed, such as `{"worker":"tests","priority":2,"state":"paused"}`. The state is running, paused, stopped, held, waiting, finished or failed.

`--reload` has the shedder read its config again. It exits with 0 once that's in force, or with 1 and the reason, and then nothing has changed. The log has `reloaded` or `reload refused`. Workers are matched by name:

| A worker that | |
|-|-|
| remains | keeps its process, state and place. A new command applies from its next start, and a new `retries` from its next failure, counting those already used. If it has finished or failed, it isn't run again |
| is new | is shed before older ones of its priority. It's `started` at once, unless one of its priority or higher is left shed. Then it's `held`, and is `started` in its turn among the restores |
| has a new priority | keeps its process, and takes the place that a new one would |
| is removed | is logged as `removed`, and is never restarted. If it's running, it gets SIGTERM, and SIGKILL after the grace period, and can be shed meanwhile. If it's paused, it gets SIGKILL at once. Its end is logged as `exited`, and isn't a failure |

New times apply at once. If the thresholds differ at all, the waits for a stop and for a restore begin again.

A reload is refused if the file can't be read, is invalid or needs too many open files. So is one that changes a shed worker's priority, moves a running worker to or below the priority of one that's left shed, or adds a name whose removed process hasn't gone yet.

No reading is taken during a reload, which needs about 1.5 seconds for every 1,000 workers that it starts.

[NOTES.md](NOTES.md) has the finer rules.

## What's proved
These rules go by the shedder's own record of each worker, and by what each exit says the worker was doing when it died. Finding that out is only tested.

A worker is *shed* if it's paused, stopped or held. It counts as stopped once its SIGKILL has been sent, it's been found dead while it's shed, it's held, or it's both shed and waiting for a retry. A decision *goes through* unless it's logged as `postponed`, or as `failed` for a program that can't be run, or a signal cuts its reading short.

**Readings**
- A reading is accepted exactly when it has one `some` and one `full` line, each with its three averages and its total once, and in range. The values that are written there are the ones acted on. None is ever a default.
- The figures, and a reload's config, are only read from a file that was found to be a regular one once it was open.

**Shedding and restoring**
- Higher figures never leave fewer workers shed: of two runs, every worker that's shed in the lower is shed in the higher. The runs have to share their config, reloads, reading times and rejected readings, and every decision has to go through. No worker may end sooner in the higher run, as one does that's removed while it's shed or waiting there alone.
- If a reading's decisions go through, it leaves no worker running that a threshold calls for shedding. A running worker is only paused if a threshold calls for that.
- No worker is paused or stopped unless each one of lower priority has ended, counts as stopped, or has been found or made paused at that same reading. Pausing a woken worker again doesn't wait for the others.
- Every pause is checked: it only counts as whole if a look at the worker's processes afterward finds none running, or finds one killed. The look itself is only tested, and leaves out descendants that may not be signaled.
- The shedder looks for a signal before each decision and each step of a pause, and makes neither if it finds one. How long a step takes is only tested.
- A worker is only stopped once it has been paused for `stop_after_seconds`, and every reading for that long has called for shedding it.
- A worker is only restored after a run of low readings that spans the hold time, with none rejected, no gap of over three seconds, and no change of the thresholds.
- The worker that's restored is always the last to have been shed, of those that still are. A held worker counts as shed at its place in the order.
- Between the start and shutdown, nothing is done to a worker but what was decided, checking it (which kills the rest of one that has lost a process), pausing it again, retrying it, and what a reload does. A decision only counts once it has been carried out, and each one that's carried out gets a record in the log's queue, unless it's the pause of a worker that had died.

**Exits and retries**
- A listed worker that fails while it runs, or by anything but SIGKILL, uses a retry or has failed, even if its turn to be shed has come since.
- A worker that gets SIGKILL while it's shed keeps its place and counts as stopped. Its death neither uses up nor begins a step.
- A worker that a reading's check finds killed counts as stopped from then on, even before its exit comes.
- A worker that's given a retry keeps its place too. Any other that ends loses its place, and a removed one is never restarted.
- A worker is only retried if it's listed and waiting, and the `retry_after_seconds` in force have passed since its failure was seen. The retry has its current command, and ends the wait. No restore starts a waiting worker.
- Each wait uses up one retry, and only begins if the worker has one left. An exit with 0, a SIGKILL while it's shed and a removed worker's exit use none. That nothing else cuts a wait short or gives a retry back is only tested.
- No worker is retried while it or a more important one is shed, or while the latest reading calls for shedding it.

**Reloads**
- A reload that's refused changes nothing and does nothing to any worker. After one that's accepted, the settings and the listed workers are the file's.
- A reload only signals workers whose names have left the file, and never asks a shed one to exit. Every shed worker that it doesn't remove stays shed.
- A reload only starts workers that it has just added, and none while a more important one is shed.
- Matching the workers by name keeps each one's wait, its count of retries, and whether it has failed.

**The log**
- Each record that's put in the log's queue leaves it once and in order, or is still waiting there, or is counted as dropped in its place. One is only dropped when 10,000 are waiting, and one leaves just when a write has reported success.
- The code that looks after the workers never writes to the log itself, and opens no file for writing. It can make and remove the control socket. The compiler checks that, from the list of ports on `supervise`.

**Where the proofs stop.** They cover the code for each reading, retry, reload and record, and each exit before shutdown. They don't rule out a panic or a hang. Apart from the check of a pause, they take the word of the port in src/workers.stet that a worker was paused, resumed, killed or started. They also rely on the loop to pass in the clock's times, on `Average.of` to pick the figure that a threshold names, on `Config.hold_times` to convert the seconds, and on the standard library to read a number.

## What's only tested
- The rest of what's behind the port in src/workers.stet: the signals, finding a worker's descendants, telling whether they still run, exits, restarts and shutdown. The scripts in test/ use real processes, but made-up figures, and one needs a C compiler. A process that can't be signaled, a failure to list processes, a keeper that's killed, and processes that exit while they're counted are only tested with fakes.
- Whether a worker was running or paused when it died, and whether one of its processes has been killed. Generated deaths are tried on fakes, and the scripts kill real processes.
- That the workers of one priority are paused together, and how soon a signal is acted on. Generated farms are tried on a model of the kernel, and a script uses real busy workers.
- That no accepted config causes a panic. The shedder is run under times of every size.
- That stops and restores are made as soon as they're due, and a step apart. The tests compare that with a plain model.
- That a worker with a retry left gets it, as soon as it's due, and that none is started after a signal. Generated failures, reloads and pressure are checked against a plain model.
- That a reading is taken each second, that the wait for a stop begins no sooner than the SIGSTOP, and that the step after a stop begins no sooner than the SIGKILL.
- That a log that's stuck holds up nothing, the writes themselves, `--log`, and the wait for the log at the exit. The scripts use a real pipe, socket and terminal, the last two by way of Python, and a limit on the file's size in place of a full disk.
- Which reloads are refused, that each name keeps an id of its own, the places of new and moved workers among their equals, that each removal and start is carried out, and what `--status` prints. Generated reloads are checked against a plain statement of the rules.
- That a reload makes the same removals, moves and additions in a run with higher figures.
- The grace period, and that a removed worker can still be shed during it.
- The control socket: its mode, replacing and removing it, and that idle clients hold up neither the shedding nor other clients. No test connects as another user.
- That each waking and each exit at shutdown is logged.
- That the limit on open files leaves room for the readings.
- Reading the config, which figure each average names, and what the log's lines say.
