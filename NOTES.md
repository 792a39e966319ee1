# Notes

## Rules that must always hold
1. A pressure line that lacks an average or its total is rejected, and never read as zero.
2. Of two runs that differ only in their figures, and accept the same reloads, the one with higher stall figures never has fewer workers shed. This doesn't reach a worker that ends sooner in the higher run, as one does that's removed while it's shed or waiting there alone.
3. No worker is paused or stopped while one of lower priority still runs unpaused. There are two exceptions: a descendant that may not be signaled, as under sudo, is logged and holds nothing back, and pausing a woken worker again waits for no other.
4. Workers come back in the reverse of the order in which they were shed. A new worker that's held counts as shed just before the older ones of its priority.
5. No shed worker comes back, even by a reload or a retry, until pressure has been low for the whole hold time. The one exception is that paused workers are woken at shutdown, to handle their SIGTERM.
6. No reload or retry starts a worker while a more important one is shed.
7. No worker is stopped until pausing it has been tried, and wasn't enough.
8. Unless it's too close to tell, a death counts by whether the worker was running or paused when it died, and not by when the shedder noticed.
9. A worker that ends by itself is only started again as a retry: if it failed, no more often than the `retries` in force at that failure allows, no sooner than `retry_after_seconds` after it, and not once it's been removed or the shedder has been signaled.
10. A reload takes effect whole or not at all, and itself never signals or restarts a worker that it doesn't remove.
11. Every pause, stop and restore gets a record with the figures behind it. While the shedder runs, every record is written once and in order, or is still waiting, or is counted as dropped.
12. No reader of the log and no client of the control socket, however slow, changes or delays what's done to a worker.
13. No other user but root can use the control socket.
14. However many workers are due to be paused, a signal begins the shutdown within 3 seconds, without the remaining pauses.
15. No config that's accepted makes the shedder panic.

## Finer rules
### Starting
- The workers are started most important first. If one can't be started, or the pressure can't be read at first, the shedder exits with 2.
- Workers share the shedder's output, errors, folder and variables, and have no input.

### Readings
- A reading is also rejected if it lacks the `some` or the `full` line, repeats a line or a field, or has an average outside 0 to 100. Unknown lines and fields are ignored.
- A rejected reading is logged. It sheds and restores nobody, and starts the waits for a stop and for a restore again.

### Pauses and stops
- Of two workers with one priority, the one that came with a later reload is shed first. If they came together, it's the one that was listed first.
- Pausing or stopping a worker covers all its descendants, even those in other process groups. Each is found in /proc and signaled, without cgroups. Parents are paused before their children and resumed after them, so that a shell doesn't see its job stop.
- A worker is wholly paused once every thread of its processes is found paused, or unable to run before it takes its SIGSTOP. A process gets about 400 ms for that, and one that still runs is sent SIGCONT and SIGSTOP again meanwhile.
- The workers of one priority are logged as `paused` once all their pauses are over, and their waits for a stop begin then.
- Paused workers are checked once at each reading, even a rejected one, before any decision. Woken workers are all paused again together, whatever their priorities. That changes neither their turns nor their waits for a stop, and is logged without figures if the reading was rejected.
- A paused worker whose processes can't be listed or checked is paused again at each reading. While it can't be wholly paused, pausing a more important worker is postponed, but it can itself be stopped, and others can be restored.
- The step after a stop is counted from its SIGKILL.
- A decision that can't be carried out is logged as `postponed`, and is tried again at each reading that still calls for it. Later decisions wait behind it, to keep the order.

### Restores
- If the worker that's next to be restored ends, is removed or can't be restarted, that counts as its turn, and the one behind it waits a step.
- A stopped worker isn't restarted until its last process has gone. If its program is missing or can't be run by then, it counts as failed, and the others go on.
- A process that pauses itself within 400 ms of being resumed, as `script` does, is woken again. That isn't done at shutdown, so it may then be killed without cleaning up.

### Deaths
- A paused worker that something else kills counts as stopped once that's found, which may be before it's logged as `killed while paused`. A removed one is logged as `exited` instead. That neither uses up nor begins a step, unless it comes between a reading's check and that reading's stop, and so is logged as `stopped`.
- If something else wakes a paused worker, and it dies before it's paused again, a SIGKILL counts as a kill while paused, since the waking can't be seen afterward. Any other end, such as a crash or SIGTERM followed by SIGCONT, counts as a running worker's.
- A worker that's found dead or dying at its turn to be paused isn't logged as `paused`. It counts as stopped until its last process has gone, and then its end is logged as any running worker's is. If it's removed first, that's `exited`.
- Where it's close, a death goes by a look that the shedder takes just before it pauses or resumes the worker. A SIGKILL that this look doesn't find counts as coming afterward, so one that lands between the look and the signal is counted wrongly. That's usually under a millisecond, and longer if the shedder is itself stalled. Any other death is a running worker's, since only SIGKILL can end a paused process.
- Once a dead process has been collected, nothing says how it died. An orphan is collected at once, and so is the child of a parent that ignores SIGCHLD or has been woken. Such a process counts as killed if it was last seen paused, and no other process of its worker has been woken since. So these can't be told:
  - A child is killed, and something wakes the worker and so has it collected before the next reading. That's missed.
  - An orphan is killed before it's been seen paused, as when it waits for the disk. That's missed too.
  - Something wakes just an orphan, which exits before the next reading. That counts as a kill.

### Retries
- Retries are made just after a reading, even a rejected one. None is made for a worker that the reading calls for shedding, but a waiting worker that isn't shed is retried on time, even if pressure isn't low. Those that haven't been started within a second wait for the next reading.
- A retry that can't be started because the machine is short of something is `postponed` to the next reading. That uses up no further retry, and holds up no other worker.
- `--status` shows a waiting worker as waiting, even while it's held. One whose failure is only seen after its turn to be shed stays shed, without a `held` record.
- A waiting worker's turn among the restores takes a step. If its wait isn't over by then, the workers behind it don't wait for that.
- A worker's used retries are never given back, however long it has run since.

### Reloads
- A reload logs `reloaded`, then each removal, and then each new worker. A removed worker that has no process is only logged as `removed`.
- A reload is refused if the config isn't a regular file, since a pipe could hold up the shedding.
- A reload needs open files for each worker in the file, and for each removed one that still has a process.
- A new worker that can't be started at once has failed, whatever the cause. A held one is like a stopped one, so its start is postponed if the machine is only short of something.
- A removed worker that's paused in its grace period counts as shed for later reloads, and is resumed in its turn. Its grace period runs on meanwhile, and isn't begun again at shutdown.
- A new `shutdown_grace_seconds` also applies to workers that were removed earlier, counted from their SIGTERM.
- New thresholds bring no worker back by themselves, even one that they no longer cover. Putting the same thresholds in another order counts as a change.
- A reload that lowers `retries` doesn't cancel a retry that's already been promised.
- A reload may change a waiting worker's priority as it may a running one's, and its wait goes on. That's refused if it's held, as for any shed worker.

### The control socket
- `--status` and `--reload` give up, with 2, after 10 seconds without a sign of life from the shedder. A reload that it had already taken up is still carried out.
- The shedder serves 8 clients at a time. When that many are connected, it hangs up on those that haven't asked for anything.
- At shutdown, the socket's path is left alone if something else has taken its place.

### Shutdown
- Paused workers are woken most important first. Stopped ones stay stopped.
- An `exited` at shutdown comes once the worker's last process has gone, and has the exit code or signal of its first. If that's still there 10 seconds after its SIGKILL, the record has a `status` instead. These records are also made when a failed start ends the run.
- A worker that has failed makes the exit code 1, even if it's been removed since.

### The log
- A `records dropped` record has the time of the first record that it counts, and isn't one of the 10,000 that may wait.
- While the shedder runs, records wait even if the log's reader has gone, in case a named pipe gets another.
- The exit doesn't wait for a log whose reader has gone, once five writes in a row have failed, and the waiting records are lost. It does wait for a reader that has only stalled, for a full disk, and for a named pipe in `--log` that has never had a reader.
- A signal that comes after the last worker has gone still ends the wait for the log, no sooner than 5 seconds after that worker went. Records that are still waiting then are lost, as they are if the shedder is killed or panics.
- If the disk fills in the middle of a record, that part is cut off the `--log` file again. It stays if the log is standard error, in front of the whole record, or if the file can't be cut, on a line of its own.
- If the `--log` file doesn't end with a newline, one is added before the first record. The file is kept open, so to rotate it, copy it and empty it.
- `--log` may name a pipe or a terminal. A named pipe needn't have a reader yet.
- A wrong config or command line, or a log that can't be set up, is only reported on standard error. Any other reason for an exit with 2 is also a record, `can't begin`. With `--log`, a full standard error holds up that exit until it's read, or for about 6 seconds after a signal.
