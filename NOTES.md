# Notes

## Open questions about the spec
- **Does a stopped worker get to clean up?** Here it doesn't: it gets SIGKILL while it's still paused. To handle SIGTERM it would have to run, and fault its memory back in, while more important workers are paused, which rule 3 forbids. So a worker has to be safe to kill and to start again.
- **Is a worker that ends by itself started again?** Here it isn't, whatever its exit code, since a batch job that has finished mustn't run twice.

## Rules that must always hold
1. A pressure line that lacks an average or its total is rejected, and never read as zero.
2. With the same thresholds, higher stall figures never leave fewer workers shed.
3. No worker is paused or stopped while one of lower priority still runs unpaused.
4. Workers come back in the reverse of the order in which they were shed.
5. No worker comes back until pressure has been low for the whole hold time.
6. No worker is stopped until pausing it has been tried, and wasn't enough.
7. Every pause, stop and restore is logged with the figures behind it.
