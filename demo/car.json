{
  "timing": {"tick_us": 1000, "frame_us": 440, "byte_us": 80},
  "controllers": [
    {"name": "brakes", "command": ["python3", "brakes.py"], "mailboxes": 3},
    {"name": "engine", "command": ["python3", "engine.py"], "mailboxes": 3},
    {"name": "dash", "command": ["sh", "dash.sh"], "mailboxes": 2}
  ],
  "messages": [
    {"name": "skid", "priority": 10, "sender": "brakes", "subscribers": ["engine"],
     "max_bytes": 4, "deadline_us": 2000},
    {"name": "wheel_speed", "priority": 20, "sender": "brakes", "subscribers": ["engine", "dash"],
     "max_bytes": 8, "deadline_us": 5000, "every_us": 5000, "payload": "0320032003200320"},
    {"name": "torque", "priority": 30, "sender": "engine", "subscribers": ["brakes"],
     "max_bytes": 2, "deadline_us": 5000, "after": "wheel_speed", "lag_us": 200},
    {"name": "log_request", "priority": 80, "sender": "dash", "subscribers": ["engine"],
     "max_bytes": 1, "deadline_us": 20000, "every_us": 100000, "first_us": 60000, "payload": "0c"},
    {"name": "log_block", "priority": 90, "sender": "engine", "subscribers": ["dash"],
     "max_bytes": 8, "deadline_us": 50000, "queued": true}
  ]
}
