import ./helpers { ask, play, play_new_meet }
import ./meet { Meet }

test "an event exists once a run has been armed for it, even a void one" {
  play_new_meet("""
    HEATS 7 1 => ERR NOEVENT
    ARM 2 7 1 1 50 => ERR SEQUENCE
    HEATS 7 1 => ERR NOEVENT
    ARM 1 7 1 1 50 => OK
    VOID 1 => OK
    HEATS 7 1 => OK 7 OPEN 2 1 1:1:VOID
    HEATS 1 1 => ERR NOEVENT
    """)
}

test "an event's version counts each change to its runs, and nothing else" {
  play_new_meet("""
    ARM 1 7 1 1 50 => OK
    ARM 1 7 1 1 50 => OK
    HEATS 7 1 => OK 7 OPEN 1 1 1:1:ARMED
    START 1 100 => OK
    HIT 1 1:P:190 1:P:190 1:A:190 => OK 2
    HEATS 7 1 => OK 7 OPEN 4 1 1:1:RUNNING
    STOP 1 200 => OK
    RULE 1 4 1 DQ => OK
    FINAL 1 4 => ERR STALE
    HEATS 7 1 => OK 7 OPEN 6 1 1:1:STOPPED
    FINAL 1 5 => OK
    FINAL 1 5 => OK
    ARM 2 8 1 1 50 => OK
    VOID 2 => OK
    HEATS 7 1 => OK 7 OPEN 7 1 1:1:FINAL
    ARM 3 7 2 1 50 => OK
    START 3 300 => OK
    VOID 3 => OK
    VOID 3 => OK
    HEATS 7 1 => OK 7 OPEN 10 2 1:1:FINAL 2:3:VOID
    """)
}

test "HEATS gives each heat's latest run, by ascending heat" {
  play_new_meet("""
    ARM 1 7 10 1 50 => OK
    VOID 1 => OK
    ARM 2 7 9 1 50 => OK
    VOID 2 => OK
    ARM 3 7 10 1 50 => OK
    VOID 3 => OK
    HEATS 7 1 => OK 7 OPEN 6 2 9:2:VOID 10:3:VOID
    ARM 4 7 9 1 50 => OK
    HEATS 7 1 => OK 7 OPEN 7 2 9:4:ARMED 10:3:VOID
    """)
}

test "a page holds the next 25 items, or as many as remain" {
  var state = Meet()
  for run in 1..=27 {
    expect ask(edit state, "ARM {run} 7 {run} 1 50") == "OK"
    expect ask(edit state, "VOID {run}") == "OK"
  }

  items = List.filled_by(27, i => "{i + 1}:{i + 1}:VOID")
  play(edit state, """
    HEATS 7 1 => OK 7 OPEN 54 27 {items[..25].join(" ")}
    HEATS 7 2 => OK 7 OPEN 54 27 {items[1..26].join(" ")}
    HEATS 7 26 => OK 7 OPEN 54 27 26:26:VOID 27:27:VOID
    HEATS 7 27 => OK 7 OPEN 54 27 27:27:VOID
    HEATS 7 28 => OK 7 OPEN 54 27
    HEATS 7 9999 => OK 7 OPEN 54 27
    """)
}

test "CLOSE's checks come in order, after its repeat" {
  play_new_meet("""
    CLOSE 7 0 1 => ERR NOEVENT
    ARM 1 7 1 1 50 => OK
    CLOSE 7 0 2 => ERR STATE
    START 1 100 => OK
    CLOSE 7 2 1 => ERR STATE
    HIT 1 1:P:190 => OK 1
    STOP 1 200 => OK
    CLOSE 7 4 1 => ERR STATE
    FINAL 1 3 => OK
    ARM 2 7 2 1 50 => OK
    CLOSE 7 6 1 => ERR STATE
    VOID 2 => OK
    ARM 3 8 1 1 50 => OK
    CLOSE 7 6 2 => ERR STALE
    CLOSE 7 8 1 => ERR STALE
    CLOSE 7 7 2 => ERR REVIEW
    CLOSE 7 7 1 => OK
    CLOSE 7 7 1 => OK
    CLOSE 7 6 1 => ERR STATE
    CLOSE 7 7 2 => ERR STATE
    HEATS 7 1 => OK 7 CLOSED 7 2 1:1:FINAL 2:2:VOID
    HEATS 8 1 => OK 8 OPEN 1 1 1:3:ARMED
    VOID 3 => OK
    CLOSE 8 2 1 => ERR REVIEW
    """)
}

test "a closed event takes no new run, but its old requests are still repeats" {
  play_new_meet("""
    ARM 1 7 1 1 50 => OK
    START 1 100 => OK
    STOP 1 200 => OK
    RULE 1 2 1 90 => OK
    FINAL 1 3 => OK
    ARM 2 7 2 1 50 => OK
    HIT 2 1:P:5 => OK 1
    VOID 2 => OK
    CLOSE 7 8 1 => OK
    ARM 1 7 3 1 50 => ERR CONFLICT
    ARM 4 7 3 1 50 => ERR SEQUENCE
    ARM 3 7 1 1 50 => ERR CLOSED
    ARM 3 7 2 1 50 => ERR CLOSED
    ARM 3 7 3 1 50 => ERR CLOSED
    ARM 3 8 1 1 50 => OK
    ARM 4 7 3 1 50 => ERR BUSY
    ARM 1 7 1 1 50 => OK
    START 1 100 => OK
    STOP 1 200 => OK
    RULE 1 2 1 90 => OK
    FINAL 1 3 => OK
    HIT 2 1:P:5 => OK 0
    VOID 2 => OK
    HIT 1 1:P:190 => ERR STATE
    STANDINGS 7 1 => OK 7 CLOSED 8 1 1:1:0.09:MANUAL:1:OK
    """)
}

test "an event whose runs are all void is closed with a count of 0" {
  play_new_meet("""
    CLOSE 7 0 0 => ERR NOEVENT
    ARM 1 7 1 1 20000 => OK
    CLOSE 7 1 0 => ERR STATE
    VOID 1 => OK
    CLOSE 7 1 0 => ERR STALE
    CLOSE 7 2 0 => OK
    CLOSE 7 2 0 => OK
    CLOSE 7 2 1 => ERR STATE
    STANDINGS 7 1 => OK 7 CLOSED 2 0
    ARM 2 7 1 1 20000 => ERR CLOSED
    ARM 2 8 1 1 20000 => OK
    START 2 100 => OK
    STOP 2 200 => OK
    RULE 2 2 1 DQ => OK
    FINAL 2 3 => OK
    CLOSE 8 5 0 => ERR REVIEW
    """)
}
