# Memory pressure load shedder

Runs your workers on a Linux host, and reads /proc/pressure/memory every second. As stalls rise, it pauses the least important workers, and stops them if that isn't enough. Once pressure has stayed low, it brings them back in reverse order.

    stet build
    tmp/main example.json

It runs until every worker has ended, or until SIGTERM, SIGINT or SIGHUP. It exits with 0, with 1 if a worker failed, or with 2 if it couldn't begin.

`--pressure FILE` reads another file, such as a cgroup's memory.pressure. So you can watch it work without running short of memory. This pauses two workers, and Ctrl-C ends it:

    printf '%s avg10=35.00 avg60=0.00 avg300=0.00 total=1\n' some full > tmp/pressure
    tmp/main example.json --pressure tmp/pressure

Each decision is a line of JSON on standard error: `paused`, `stopped`, `resumed` or `restarted`, with the worker and all eight figures. The first two also name the threshold that was reached.

## The config
[example.json](example.json) is a whole one.

| Setting | Meaning |
|-|-|
| `workers` | Each has a unique `name`, a `priority` (higher is more important) and a `command`: a program and its arguments, which no shell reads |
| `thresholds` | When an `average` reaches `high` percent, every worker up to and including `up_to_priority` is paused with SIGSTOP. The averages are `some_avg10`, `some_avg60`, `some_avg300`, and the same three for `full`. Pressure is low when every threshold's average is below its `low`. A worker that's above every threshold's priority is never shed |
| `stop_after_seconds` | A paused worker is stopped if every reading for this long still calls for shedding it. **It gets SIGKILL,** and its command is run again when it's restored |
| `restore_after_seconds` | How long pressure has to stay low before workers come back |
| `step_seconds` | The least time between two stops, or two restores in a row, so that each can take effect. 5 by default |
| `shutdown_grace_seconds` | How long workers get between SIGTERM and SIGKILL when the shedder shuts down. 10 by default |

[NOTES.md](NOTES.md) has the finer rules.

## What's proved
- A reading is only accepted if all eight figures are written in the file, and it has those values. None is ever a default.
- Take two runs with the same config and the same reading times, in which one's averages are never higher than the other's. That one never has more workers shed. This is for runs that carry out every decision, reject the same readings and have no worker end by itself.
- It never decides to pause or stop a worker while it has one of lower priority on record as running. It only decides to stop a worker that's paused.
- The worker that it decides to restore is always the most recently paused of those that are shed.
- It only decides to restore a worker after a run of low readings that spans the hold time, with none rejected and no gap of over three seconds.

## What's only tested
That a valid reading is accepted, that decisions are made as soon as they're due, the wait before a stop, reading the config, and the log. So is carrying the decisions out: the signals, finding a worker's descendants, exits, restarts and shutdown. The scripts in test/ do that with real processes, but with made-up figures.
