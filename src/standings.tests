import ./helpers { ask, play, play_new_meet }
import ./meet { Meet }

test "the standings have just the event's stopped and final runs, as they are now" {
  play_new_meet("""
    STANDINGS 7 1 => ERR NOEVENT
    ARM 1 7 1 1 50 => OK
    STANDINGS 7 1 => OK 7 OPEN 1 0
    START 1 0 => OK
    HIT 1 1:A:900 => OK 1
    STANDINGS 7 1 => OK 7 OPEN 3 0
    STOP 1 1000 => OK
    STANDINGS 7 1 => OK 7 OPEN 4 1 1:1:0.90:SINGLE:1:CHECK
    ARM 2 8 1 1 50 => OK
    START 2 2000 => OK
    HIT 2 1:P:2100 => OK 1
    STOP 2 3000 => OK
    HIT 1 1:P:800 => OK 1
    FINAL 1 4 => OK
    STANDINGS 7 1 => OK 7 OPEN 6 1 1:1:0.80:PAD:1:OK
    VOID 2 => OK
    STANDINGS 8 1 => OK 8 OPEN 5 0
    """)
}

test "ties across heats share a place, and go by heat and lane, with no time last" {
  play_new_meet("""
    ARM 1 7 10 0,1,2,3 50 => OK
    START 1 0 => OK
    HIT 1 1:P:500 2:P:510 3:P:501 => OK 3
    STOP 1 1000 => OK
    ARM 2 7 9 4,5,6,7 50 => OK
    START 2 2000 => OK
    HIT 2 4:P:2100 5:P:2509 6:P:2499 => OK 3
    STOP 2 3000 => OK
    RULE 2 5 4 DQ => OK
    STANDINGS 7 1 => OK 7 OPEN 13 8 9:6:0.49:PAD:1:OK 9:5:0.50:PAD:2:OK 10:1:0.50:PAD:2:OK 10:3:0.50:PAD:2:OK 10:2:0.51:PAD:5:OK 9:4:-:DQ:-:OK 9:7:-:NONE:-:CHECK 10:0:-:NONE:-:CHECK
    RESULT 1 => OK 1 7 10 STOPPED 5 0:-:NONE:-:CHECK 1:0.50:PAD:1:OK 2:0.51:PAD:3:OK 3:0.50:PAD:1:OK
    """)
}

test "a time of 0.00 comes ahead of no time" {
  play_new_meet("""
    ARM 1 7 1 1,2 1 => OK
    START 1 0 => OK
    HIT 1 2:P:9 => OK 1
    STOP 1 10 => OK
    STANDINGS 7 1 => OK 7 OPEN 4 2 1:2:0.00:PAD:1:OK 1:1:-:NONE:-:CHECK
    """)
}

test "a tie keeps its place from one page to the next" {
  var state = Meet()
  for run in 1..=27 {
    play(edit state, """
      ARM {run} 7 {run} 1 50 => OK
      START {run} {run}000 => OK
      HIT {run} 1:P:{run}{if run == 2 { 600 } else { 500 }} => OK 1
      STOP {run} {run}999 => OK
      """)
  }

  expect ask(edit state, "STANDINGS 7 1").ends_with(" 25:1:0.50:PAD:1:OK 26:1:0.50:PAD:1:OK")
  play(edit state, """
    STANDINGS 7 26 => OK 7 OPEN 108 27 27:1:0.50:PAD:1:OK 2:1:0.60:PAD:27:OK
    STANDINGS 7 28 => OK 7 OPEN 108 27
    """)
}
