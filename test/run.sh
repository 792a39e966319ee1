#!/bin/sh
# Checks the built program's exit codes, with real workers.
set -eu

# Runs the program with one worker, whose command is given in JSON, and checks its exit code.
expect_exit() {
  cat > farm.json <<END
{
  "workers": [{"name": "job", "priority": 1, "command": $2}],
  "thresholds": [{"average": "some_avg10", "high": 10, "low": 5, "up_to_priority": 0}],
  "stop_after_seconds": 30,
  "restore_after_seconds": 60
}
END
  code=0
  "$PROGRAM" farm.json --pressure pressure > out 2> err || code=$?
  [ "$code" = "$1" ] || { echo "$2: expected exit code $1, but got $code: $(cat err)"; exit 1; }
}

expect_text() {
  grep -qF -- "$2" "$1" || { echo "expected '$2' in $1, but got: $(cat "$1")"; exit 1; }
}

for kind in some full; do echo "$kind avg10=0.00 avg60=0.00 avg300=0.00 total=0"; done > pressure

expect_exit 0 '["echo", "$HOME; hello"]'
expect_text out '$HOME; hello'
expect_text err '"msg":"finished","worker":"job"'

expect_exit 1 '["sh", "-c", "exit 7"]'
expect_text err '"exit_code":"7"'

expect_exit 2 '["./missing"]'
expect_text err "can't start job"

expect_exit 2 '[]'
expect_text err 'has to name a program'

echo 'some avg10=0.00 avg300=0.00 total=0' > pressure
expect_exit 2 '["true"]'
expect_text err '\"avg60=\" is missing'
