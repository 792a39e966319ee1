{
  "workers": [
    {"name": "nightly", "priority": 1, "command": ["sleep", "3600"]},
    {"name": "tests", "priority": 2, "command": ["sleep", "3600"]},
    {"name": "release", "priority": 9, "command": ["sleep", "3600"]}
  ],
  "thresholds": [
    {"average": "some_avg10", "high": 10, "low": 5, "up_to_priority": 1},
    {"average": "some_avg10", "high": 30, "low": 5, "up_to_priority": 2},
    {"average": "full_avg60", "high": 7.5, "low": 2, "up_to_priority": 2}
  ],
  "stop_after_seconds": 30,
  "restore_after_seconds": 60
}
