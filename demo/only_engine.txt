MISSED torque: offered at 65.000 ms, delivered after 16.680 ms, deadline 5.000 ms
    7.720 ms  no retry after a refusal, though a mailbox was free
    6.400 ms  blocked by log_block (9 frames)
    1.960 ms  outranked by wheel_speed (3 frames)
    0.600 ms  sending torque itself (1 frame)
    refused 3 times, first when engine's mailboxes held 3 log_block

message      priority  offered  delivered  overwritten  refused  waiting   deadline  worst delay  missed
skid               10        0          0            0        0        0   2.000 ms            -       0
wheel_speed        20       20         20            0        0        0   5.000 ms     2.040 ms       0
torque             30       20         17            0        3        0   5.000 ms    16.680 ms       1
log_request        80        1          1            0        0        0  20.000 ms     2.200 ms       0
log_block          90       36         12            0       24        0  50.000 ms     5.200 ms       0

torque was crowded out by log_block (6.400 ms), wheel_speed (1.960 ms)

Stand-ins: brakes, dash
1 deadline missed in 100.000 ms. The wire was busy 45.3% of the time.
