import ./helpers { play_new_meet }

test "a result follows the readings, the start and the stop as they arrive" {
  play_new_meet("""
    ARM 1 7 1 0,9 500 => OK
    HIT 1 0:P:1499 0:P:1509 9:B:63079 => OK 3
    RESULT 1 => OK 1 7 1 ARMED 3 0:-:NONE:-:CHECK 9:-:NONE:-:CHECK
    START 1 1000 => OK
    RESULT 1 => OK 1 7 1 RUNNING 4 0:0.50:PAD:1:OK 9:62.07:SINGLE:2:CHECK
    STOP 1 63078 => OK
    RESULT 1 => OK 1 7 1 STOPPED 5 0:0.50:PAD:1:OK 9:-:NONE:-:CHECK
    VOID 1 => OK
    RESULT 1 => OK 1 7 1 VOID 5 0:-:NONE:-:OK 9:-:NONE:-:OK
    """)
}

test "times are cut before they're placed" {
  play_new_meet("""
    ARM 1 7 1 1,2,3 1 => OK
    START 1 0 => OK
    HIT 1 1:P:9 2:P:10 3:P:1 => OK 3
    RESULT 1 => OK 1 7 1 RUNNING 4 1:0.00:PAD:1:OK 2:0.01:PAD:3:OK 3:0.00:PAD:1:OK
    """)
}

test "a race that nobody has stopped can give any time" {
  play_new_meet("""
    ARM 1 7 1 1 1 => OK
    START 1 0 => OK
    HIT 1 1:A:999999999999999 1:C:999999999999998 => OK 2
    RESULT 1 => OK 1 7 1 RUNNING 3 1:999999999999.99:MEAN:1:OK
    """)
}

test "a late reading counts for its own heat, and never for the next" {
  play_new_meet("""
    ARM 1 7 1 4 20000 => OK
    START 1 100000 => OK
    STOP 1 140000 => OK
    ARM 2 7 2 4 20000 => OK
    START 2 150000 => OK
    HIT 1 4:P:133456 => OK 1
    RESULT 1 => OK 1 7 1 STOPPED 3 4:33.45:PAD:1:OK
    RESULT 2 => OK 2 7 2 RUNNING 1 4:-:NONE:-:CHECK
    HIT 2 4:P:133456 => OK 1
    RESULT 2 => OK 2 7 2 RUNNING 2 4:-:NONE:-:CHECK
    """)
}

test "a ruling stands over the readings until AUTO removes it" {
  play_new_meet("""
    ARM 1 7 1 1,2,3,4 50 => OK
    START 1 0 => OK
    STOP 1 1000 => OK
    RULE 1 2 1 19 => OK
    RULE 1 3 2 DQ => OK
    RULE 1 4 3 DNS => OK
    RULE 1 5 4 DNF => OK
    HIT 1 1:P:900 2:A:800 => OK 2
    RESULT 1 => OK 1 7 1 STOPPED 8 1:0.01:MANUAL:1:OK 2:-:DQ:-:OK 3:-:DNS:-:OK 4:-:DNF:-:OK
    RULE 1 8 2 AUTO => OK
    RESULT 1 => OK 1 7 1 STOPPED 9 1:0.01:MANUAL:1:OK 2:0.80:SINGLE:2:CHECK 3:-:DNS:-:OK 4:-:DNF:-:OK
    """)
}
