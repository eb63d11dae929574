import ./helpers { ask, play, play_new_meet }
import ./meet { Meet }

test "an event exists once a run has been armed for it, even a void one" {
  play_new_meet("""
    HEATS 7 1 => ERR NOEVENT
    ARM 2 7 1 1 50 => ERR SEQUENCE
    HEATS 7 1 => ERR NOEVENT
    ARM 1 7 1 1 50 => OK
    VOID 1 => OK
    HEATS 7 1 => OK 7 OPEN 2 1 1:1:VOID
    HEATS 1 1 => ERR NOEVENT
    """)
}

test "an event's version counts each change to its runs, and nothing else" {
  play_new_meet("""
    ARM 1 7 1 1 50 => OK
    ARM 1 7 1 1 50 => OK
    HEATS 7 1 => OK 7 OPEN 1 1 1:1:ARMED
    START 1 100 => OK
    HIT 1 1:P:190 1:P:190 1:A:190 => OK 2
    HEATS 7 1 => OK 7 OPEN 4 1 1:1:RUNNING
    STOP 1 200 => OK
    RULE 1 4 1 DQ => OK
    FINAL 1 4 => ERR STALE
    HEATS 7 1 => OK 7 OPEN 6 1 1:1:STOPPED
    FINAL 1 5 => OK
    FINAL 1 5 => OK
    ARM 2 8 1 1 50 => OK
    VOID 2 => OK
    HEATS 7 1 => OK 7 OPEN 7 1 1:1:FINAL
    ARM 3 7 2 1 50 => OK
    START 3 300 => OK
    VOID 3 => OK
    VOID 3 => OK
    HEATS 7 1 => OK 7 OPEN 10 2 1:1:FINAL 2:3:VOID
    """)
}

test "HEATS gives each heat's latest run, by ascending heat" {
  play_new_meet("""
    ARM 1 7 10 1 50 => OK
    VOID 1 => OK
    ARM 2 7 9 1 50 => OK
    VOID 2 => OK
    ARM 3 7 10 1 50 => OK
    VOID 3 => OK
    HEATS 7 1 => OK 7 OPEN 6 2 9:2:VOID 10:3:VOID
    ARM 4 7 9 1 50 => OK
    HEATS 7 1 => OK 7 OPEN 7 2 9:4:ARMED 10:3:VOID
    """)
}

test "a page holds the next 25 items, or as many as remain" {
  var state = Meet()
  for run in 1..=27 {
    expect ask(edit state, "ARM {run} 7 {run} 1 50") == "OK"
    expect ask(edit state, "VOID {run}") == "OK"
  }

  items = List.filled_by(27, i => "{i + 1}:{i + 1}:VOID")
  play(edit state, """
    HEATS 7 1 => OK 7 OPEN 54 27 {items[..25].join(" ")}
    HEATS 7 2 => OK 7 OPEN 54 27 {items[1..26].join(" ")}
    HEATS 7 26 => OK 7 OPEN 54 27 26:26:VOID 27:27:VOID
    HEATS 7 27 => OK 7 OPEN 54 27 27:27:VOID
    HEATS 7 28 => OK 7 OPEN 54 27
    HEATS 7 9999 => OK 7 OPEN 54 27
    """)
}
