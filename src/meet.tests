import ./helpers { ask, play, play_new_meet }

test "ARM's checks come in order" {
  play_new_meet("""
    STATUS => OK 1 -
    ARM 2 7 1 1,2 50 => ERR SEQUENCE
    ARM 1 7 1 1,2 50 => OK
    STATUS => OK 2 1
    ARM 1 8 1 1,2 50 => ERR CONFLICT
    ARM 1 7 2 1,2 50 => ERR CONFLICT
    ARM 1 7 1 1 50 => ERR CONFLICT
    ARM 1 7 1 1,2 51 => ERR CONFLICT
    ARM 3 7 1 1,2 50 => ERR SEQUENCE
    ARM 2 7 1 1,2 50 => ERR BUSY
    START 1 0 => OK
    ARM 2 7 2 1,2 50 => ERR BUSY
    STOP 1 100 => OK
    STATUS => OK 2 -
    ARM 2 7 1 3 60 => ERR DUPLICATE
    ARM 2 1 7 3 60 => OK
    """)
}

test "a race starts after the last one stopped, and lasts at most two hours" {
  play_new_meet("""
    ARM 1 7 1 1 50 => OK
    STOP 1 100 => ERR STATE
    START 1 100 => OK
    START 1 101 => ERR STATE
    STOP 1 99 => ERR CLOCK
    STOP 1 100 => ERR CLOCK
    STOP 1 7200101 => ERR CLOCK
    STOP 1 7200100 => OK
    ARM 2 7 2 1 50 => OK
    START 2 7200100 => ERR CLOCK
    START 2 7200101 => OK
    STOP 2 7200102 => OK
    """)
}

test "a void run gives up its heat and its stop stamp, but not its number" {
  play_new_meet("""
    ARM 1 7 1 1 50 => OK
    START 1 100 => OK
    STOP 1 200 => OK
    ARM 2 7 2 1 50 => OK
    START 2 300 => OK
    STOP 2 400 => OK
    VOID 2 => OK
    ARM 3 7 2 1 50 => OK
    START 3 200 => ERR CLOCK
    START 3 201 => OK
    VOID 3 => OK
    STOP 3 500 => ERR STATE
    STATUS => OK 4 -
    """)
}

test "a repeat gets OK in any state, and doesn't bring a run back" {
  play_new_meet("""
    ARM 1 7 1 1 50 => OK
    START 1 100 => OK
    STOP 1 200 => OK
    VOID 1 => OK
    VOID 1 => OK
    ARM 1 7 1 1 50 => OK
    START 1 100 => OK
    STOP 1 200 => OK
    STATUS => OK 2 -
    """)
}

test "a run has to exist" {
  play_new_meet(
    "{each("START 1 5", "HIT 1 1:P:5", "STOP 1 5", "RULE 1 0 1 DQ", "FINAL 1 0", "VOID 1", "RESULT 1")} => ERR NORUN"
  )
}

test "a meet holds 5,000 runs, void ones included" {
  var state = Meet()
  for number in 1..5_000 {
    expect ask(edit state, "ARM {number} 1 1 1 1") == "OK"
    expect ask(edit state, "VOID {number}") == "OK"
  }

  play(edit state, """
    ARM 5000 1 1 1 1 => OK
    ARM 5001 1 1 1 1 => ERR BUSY
    START 5000 1 => OK
    STOP 5000 2 => OK
    ARM 5001 1 1 1 1 => ERR DUPLICATE
    ARM 5001 1 2 1 1 => ERR FULL
    ARM 5000 1 1 1 1 => OK
    STATUS => OK 5001 -
    """)
}

test "a HIT stores each reading once, and all of them or none" {
  play_new_meet("""
    ARM 1 7 1 1,2 50 => OK
    HIT 1 1:P:5 1:P:5 1:A:5 2:P:5 => OK 3
    HIT 1 1:P:6 3:P:6 => ERR LANE
    HIT 1 1:P:5 1:P:6 => OK 1
    VOID 1 => OK
    HIT 1 1:P:5 1:P:6 => OK 0
    HIT 1 1:P:5 3:P:7 => ERR STATE
    ARM 2 7 1 1,2 50 => OK
    HIT 2 1:P:5 => OK 1
    """)
}

test "a source holds 200 readings in each lane of each run" {
  var state = Meet()
  expect ask(edit state, "ARM 1 7 1 1,2 50") == "OK"
  for stamp in 1..200 { expect ask(edit state, "HIT 1 1:P:{stamp}") == "OK 1" }
  play(edit state, """
    HIT 1 2:P:1 1:P:200 1:P:201 => ERR FULL
    HIT 1 1:P:200 1:P:201 3:P:1 => ERR LANE
    HIT 1 1:P:199 1:P:200 1:P:200 1:A:1 2:P:1 => OK 3
    HIT 1 1:P:201 => ERR FULL
    HIT 1 1:P:200 => OK 0
    """)
}

test "RULE's checks come in order, after its repeat" {
  play_new_meet("""
    ARM 1 7 1 1,2 50 => OK
    START 1 100 => OK
    RULE 1 9 3 DQ => ERR STATE
    STOP 1 200 => OK
    RULE 1 9 3 DQ => ERR LANE
    RULE 1 1 1 DQ => ERR STALE
    RULE 1 2 1 DQ => OK
    RULE 1 2 1 DQ => OK
    RULE 1 2 1 DNS => ERR STALE
    RULE 1 2 2 DQ => ERR STALE
    RULE 1 3 1 AUTO => OK
    RULE 1 2 1 DQ => ERR STALE
    VOID 1 => OK
    RULE 1 3 1 AUTO => OK
    RESULT 1 => OK 1 7 1 VOID 4 1:-:NONE:-:OK 2:-:NONE:-:OK
    """)
}

test "the referee signs only the result that they read, and then it stands" {
  play_new_meet("""
    ARM 1 7 1 1 50 => OK
    START 1 100 => OK
    FINAL 1 9 => ERR STATE
    STOP 1 200 => OK
    FINAL 1 1 => ERR STALE
    FINAL 1 2 => ERR REVIEW
    HIT 1 1:P:190 => OK 1
    FINAL 1 2 => ERR STALE
    FINAL 1 3 => OK
    FINAL 1 3 => OK
    FINAL 1 2 => ERR STATE
    HIT 1 1:P:190 => OK 0
    HIT 1 1:P:180 => ERR STATE
    RULE 1 3 1 DQ => ERR STATE
    VOID 1 => ERR STATE
    ARM 2 7 1 1 50 => ERR DUPLICATE
    ARM 2 7 2 1 50 => OK
    START 2 200 => ERR CLOCK
    RESULT 1 => OK 1 7 1 FINAL 3 1:0.09:PAD:1:OK
    """)
}

test "a run whose version has passed 999999999 can only be voided" {
  var state = Meet()
  for request in ["ARM 1 7 1 1 50", "START 1 100", "STOP 1 200"] {
    expect ask(edit state, request) == "OK"
  }

  state.edit_run(1, run => run.count_new_readings(999_999_997))
  play(edit state, """
    RULE 1 999999999 1 DQ => OK
    RESULT 1 => OK 1 7 1 STOPPED 1000000000 1:-:DQ:-:OK
    FINAL 1 999999999 => ERR STALE
    FINAL 1 1000000000 => ERR MALFORMED
    VOID 1 => OK
    """)
}

test "an event whose version has passed 999999999 can be read, but not closed" {
  var state = Meet()
  for request in ["ARM 1 7 1 1 50", "START 1 100", "STOP 1 200"] {
    expect ask(edit state, request) == "OK"
  }

  state.edit_run(1, run => run.count_new_readings(999_999_995))
  play(edit state, """
    RULE 1 999999997 1 DQ => OK
    FINAL 1 999999998 => OK
    STANDINGS 7 1 => OK 7 OPEN 1000000000 1 1:1:-:DQ:-:OK
    CLOSE 7 999999999 1 => ERR STALE
    CLOSE 7 1000000000 1 => ERR MALFORMED
    """)
}

// Returns the first of the store's rules that this edit breaks, or "none". Run 1 is final, run 2 is
// void, run 3 is stopped with a lane to check, and run 4 is armed.
fn broken_rule(make_edit: fn(edit Meet) fails Refusal) -> Text {
  var before = Meet()
  play(edit before, """
    ARM 1 7 1 1 50 => OK
    START 1 100 => OK
    HIT 1 1:P:190 => OK 1
    STOP 1 200 => OK
    FINAL 1 3 => OK
    ARM 2 7 2 1 50 => OK
    VOID 2 => OK
    ARM 3 7 3 1,2 50 => OK
    START 3 300 => OK
    STOP 3 400 => OK
    RULE 3 2 1 DQ => OK
    ARM 4 7 4 1 50 => OK
    """)

  rule_broken_in(before, make_edit)
}

fn rule_broken_in(before: Meet, make_edit: fn(edit Meet) fails Refusal) -> Text {
  var after = copy before, tx = saved_state.fake_tx("", Moment.epoch())
  make_edit(edit after)
  saved_state.run_rules(before, after, edit tx)
  if tx.broken_rule is some(rule) { "{rule.text()}" } else { "none" }
}

test "the store refuses to change a final run, but for an earlier stop that shows the same" {
  rule = "a final run's result never changes"
  expect broken_rule(state => state.edit_run(1, run => run.shorten(190))) == "none"
  expect broken_rule(state => state.edit_run(1, run => run.shorten(189))) == rule
  expect broken_rule(state => state.edit_run(4, run => run.count_new_readings(1))) == "none"
  expect broken_rule(state => state.edit_run(1, run => run.count_new_readings(1))) == rule
  expect broken_rule(state => state.runs.remove(1)) == rule
}

test "the store refuses a reading that leaves the version alone" {
  reading = Reading { lane: 1, source: :pad, stamp: 180 }
  expect broken_rule(state => { _ = state.hit(4, [reading]) }) == "none"
  expect broken_rule(state => state.readings.add(each(1, 4, 5), [reading]))
    == "a run's readings change only with its version"
}

// Puts a run that was swum and ruled on in this way in the place of run 3.
fn Meet.swim_again(edit self, start: Stamp, stop: Stamp, ruling: Ruling?) fails Refusal {
  var run = Run(@run(3).setup)
  run.start(start, none)
  run.stop(stop)
  if ruling is some(value) { run.rule(2, 1, value) }
  @runs.put(3, run)
}

test "the store refuses to take a run back, or to let it skip a phase" {
  rule = "a run only goes forward"
  expect broken_rule(state => state.runs.remove(each(2, 3, 4))) == rule
  expect broken_rule(state => state.runs.put(2, Run(state.run(2).setup))) == rule
  expect broken_rule(state => state.runs.put(4, Run(state.run(2).setup))) == rule
  expect broken_rule(state => state.runs.put(5, state.run(2))) == rule
  expect broken_rule(state => state.swim_again(301, 400, :disqualified)) == rule
  expect broken_rule(state => state.swim_again(300, 401, :disqualified)) == rule
  expect broken_rule(state => {
    state.start(4, 500)
    state.stop(4, 600)
  }) == rule
}

test "the store lets a stop stamp change only by one correction, of a run that keeps its phase" {
  rule = "a run only goes forward"
  expect broken_rule(state => state.stop(3, 401)) == "none"
  expect broken_rule(state => {
    state.stop(3, 401)
    state.stop(3, 402)
  }) == rule

  expect broken_rule(state => {
    state.stop(3, 401)
    state.void(3)
  }) == rule
}

test "the store refuses a new ruling under an old version" {
  expect broken_rule(state => state.swim_again(300, 400, :disqualified)) == "none"
  expect broken_rule(state => state.swim_again(300, 400, each(some(Ruling.did_not_start), none)))
    == "a run's stamps and rulings change only with its version"
}

test "the store refuses to sign a result with a lane to check, or one that nobody has read" {
  rule = "a run becomes final only once it's ready to sign"
  expect broken_rule(state => state.edit_run(3, run => run.finalize(3, false))) == rule
  expect broken_rule(state => {
    state.rule(3, 3, 2, :disqualified)
    state.finalize(3, 4)
  }) == rule
}

test "the store refuses to reopen a closed event, or to change its results" {
  var closed = Meet()
  play(edit closed, """
    ARM 1 7 1 1 50 => OK
    START 1 100 => OK
    HIT 1 1:P:190 => OK 1
    STOP 1 200 => OK
    FINAL 1 3 => OK
    ARM 2 7 2 1 50 => OK
    VOID 2 => OK
    CLOSE 7 7 1 => OK
    """)

  setup = Setup { event: 7, heat: 3, lanes: [1], min_time: 50 }
  expect rule_broken_in(closed, state => state.arm(3, Setup { ..setup, event: 8 })) == "none"

  stays = "a closed event stays closed"
  expect rule_broken_in(closed, state => state.closings.remove(7)) == stays
  expect rule_broken_in(closed, state => state.closings.put(7, Closing { version: 7, count: 2 }))
    == stays

  stands = "a closed event's results never change"
  expect rule_broken_in(closed, state => state.stop(1, 190)) == "none"
  expect rule_broken_in(closed, state => state.runs.put(3, Run(setup))) == stands
  expect rule_broken_in(closed, state => state.edit_run(2, run => run.count_new_readings(1)))
    == stands
}
