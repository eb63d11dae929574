// Correcting the stop stamp of a stopped run (R23) or a signed one (R25).
import ./helpers { ask, play, play_new_meet }
import ./meet { Meet }

test "a correction moves both versions and decides which readings count, but rulings stay" {
  play_new_meet("""
    ARM 1 7 1 1,2,3 50 => OK
    START 1 100 => OK
    HIT 1 1:P:190 2:P:250 3:P:260 => OK 3
    STOP 1 200 => OK
    RULE 1 5 3 170 => OK
    STOP 1 249 => OK
    STOP 1 249 => OK
    RESULT 1 => OK 1 7 1 STOPPED 7 1:0.09:PAD:1:OK 2:-:NONE:-:CHECK 3:0.17:MANUAL:2:OK
    STOP 1 189 => OK
    STANDINGS 7 1 => OK 7 OPEN 9 3 1:3:0.17:MANUAL:1:OK 1:1:-:NONE:-:CHECK 1:2:-:NONE:-:CHECK
    STOP 1 300 => OK
    RULE 1 5 3 170 => OK
    FINAL 1 8 => ERR STALE
    FINAL 1 9 => OK
    RESULT 1 => OK 1 7 1 FINAL 9 1:0.09:PAD:1:OK 2:0.15:PAD:2:OK 3:0.17:MANUAL:3:OK
    """)
}

test "a corrected race lasts at most two hours, and the next one starts after its new stamp" {
  play_new_meet("""
    ARM 1 7 1 1 50 => OK
    START 1 100 => OK
    STOP 1 3400000 => OK
    STOP 1 99 => ERR CLOCK
    STOP 1 100 => ERR CLOCK
    STOP 1 7200101 => ERR CLOCK
    STOP 1 101 => OK
    STOP 1 7200100 => OK
    ARM 2 7 2 1 50 => OK
    START 2 3400001 => ERR CLOCK
    STOP 1 340000 => OK
    START 2 340000 => ERR CLOCK
    START 2 340001 => OK
    """)
}

test "P11: a correction can't reach the start of a later race, unless that's void" {
  play_new_meet("""
    ARM 1 7 1 1 50 => OK
    START 1 100 => OK
    STOP 1 200 => OK
    ARM 2 8 1 1 50 => OK
    START 2 300 => OK
    STOP 1 300 => ERR CLOCK
    STOP 1 299 => OK
    STOP 2 400 => OK
    STOP 1 300 => ERR CLOCK
    STOP 1 401 => ERR CLOCK
    ARM 3 9 1 1 50 => OK
    START 3 500 => OK
    STOP 3 600 => OK
    RULE 3 2 1 DQ => OK
    FINAL 3 3 => OK
    VOID 2 => OK
    STOP 1 500 => ERR CLOCK
    STOP 1 499 => OK
    """)
}

test "an armed or void run can't be corrected, nor a signed one except as R25 says" {
  play_new_meet("""
    ARM 1 7 1 1 50 => OK
    STOP 1 200 => ERR STATE
    START 1 100 => OK
    STOP 1 200 => OK
    STOP 1 210 => OK
    RULE 1 3 1 DQ => OK
    {each("FINAL 1 4", "VOID 1")} => OK
    STOP 1 220 => ERR STATE
    STOP 1 100 => ERR STATE
    STOP 1 200 => ERR STATE
    STOP 1 210 => OK
    """)
}

test "a late copy of an earlier STOP doesn't undo a correction" {
  play_new_meet("""
    ARM 1 7 1 1 50 => OK
    START 1 100 => OK
    HIT 1 1:P:250 => OK 1
    STOP 1 200 => OK
    STOP 1 240 => OK
    STOP 1 260 => OK
    STOP 1 200 => ERR STALE
    STOP 1 240 => ERR STALE
    STOP 1 260 => OK
    RESULT 1 => OK 1 7 1 STOPPED 5 1:0.15:PAD:1:OK
    """)
}

test "a run is corrected ten times at most, and the checks come in order" {
  var state = Meet()
  for request in ["ARM 1 7 1 1 50", "START 1 100", "STOP 1 900"] {
    expect ask(edit state, request) == "OK"
  }

  // Repeats and refusals don't count towards the ten.
  for stamp in 201..210 {
    play(edit state, """
      STOP 1 {stamp} => OK
      STOP 1 {stamp} => OK
      STOP 1 900 => ERR STALE
      """)
  }

  play(edit state, """
    ARM 2 7 2 1 50 => OK
    START 2 300 => OK
    STOP 1 900 => ERR CLOCK
    STOP 1 210 => OK
    STOP 1 100 => ERR CLOCK
    STOP 1 300 => ERR CLOCK
    STOP 1 211 => ERR FULL
    STOP 1 209 => ERR FULL
    STOP 1 210 => OK
    RESULT 1 => OK 1 7 1 STOPPED 12 1:-:NONE:-:CHECK
    STOP 2 400 => OK
    STOP 2 401 => OK
    """)
}

test "a signed run whose STOP was too late doesn't halt the meet" {
  play_new_meet("""
    ARM 1 7 1 1,2 20000 => OK
    START 1 100000 => OK
    HIT 1 1:P:130000 2:P:141000 => OK 2
    STOP 1 3400000 => OK
    FINAL 1 4 => OK
    {each("CLOSE 7 6 1", "FINAL 1 4")} => OK
    ARM 2 8 1 1 20000 => OK
    START 2 400000 => ERR CLOCK
    STOP 1 340000 => OK
    STOP 1 340000 => OK
    STOP 1 3400000 => ERR STATE
    FINAL 1 4 => OK
    RESULT 1 => OK 1 7 1 FINAL 4 1:30.00:PAD:1:OK 2:41.00:PAD:2:OK
    CLOSE 7 6 1 => OK
    START 2 340000 => ERR CLOCK
    START 2 400000 => OK
    """)
}
