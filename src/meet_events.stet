// What the spec says an event is, in terms of the meet's runs, and what follows for its standings.
// This is only for claims.
part of meet

// Returns the run with this number, if it's one of the event's.
pub spec fn Meet.run_in(self, event: Event, number: Int) -> Run? {
  run = try @find(try RunNumber.of(number))
  if run.setup.event == event { run } else { none }
}

// R17
pub spec fn Meet.has_event(self, event: Event) -> Bool {
  any number: RunNumber { @run_in(event, number) is not none }
}

pub spec fn Meet.closing(self, event: Event) -> Closing? { @closings.row(event) }

pub spec fn Meet.all_runs_have_ended(self, event: Event) -> Bool {
  every number: RunNumber {
    if @run_in(event, number) is some(run) { run.phase is :final | :void }
  }
}

// R18
pub spec fn Meet.event_version(self, event: Event) -> Int {
  range_list(1, 5_001).sum(number => events.changes_to(@run_in(event, number)))
}

pub spec fn Meet.final_runs(self, event: Event) -> Int {
  range_list(1, 5_001).count(number => @run_in(event, number)?.phase == :final)
}

// The event's runs, in the order of their numbers.
pub spec fn Meet.event_runs(self, event: Event) -> [(RunNumber, Run)] { @runs_below(event, 5_001) }

spec fn Meet.runs_below(self, event: Event, end: Int) -> [(RunNumber, Run)] {
  claim every (number, run) in result {
    number < end and identical(@run_in(event, number), some(run))
  }

  claim every number: RunNumber {
    if number < end and @run_in(event, number) is not none {
      any item in result { item.0 == number }
    }
  }

  claim every j in 0..result.size {
    every i in 0..j { result[i].0 < result[j].0 }
  }

  claim result.size <= max(end - 1, 0)
  claim result.sum(((_, run)) => events.changes_to(run))
    == range_list(1, end).sum(number => events.changes_to(@run_in(event, number)))
  claim result.count(((_, run)) => run.phase is :final)
    == range_list(1, end).count(number => @run_in(event, number)?.phase == :final)

  if end <= 1 { return [] }
  earlier = @runs_below(event, end - 1)
  last = RunNumber.of(end - 1) else return earlier
  if @run_in(event, last) is some(run) { earlier + [(last, run)] } else { earlier }
}

// ## What the referee relies on

// Whether each run shows what it did in `before`, unless it has moved its event's
// version, and each event that was closed still is, with the same runs. `rules` has every change
// keep to this.
spec fn Meet.keeps_events_of(self, before: Meet) -> Bool {
  (every number: RunNumber {
    (was, now) = (before.find(number), @find(number))
    (if was is some(run) { now?.setup.event == run.setup.event })
      and (events.changes_to(now) > events.changes_to(was) or @shows_run_as_in(before, number))
      and if now is some(run) and before.closing(run.setup.event) is not none {
        @shows_run_as_in(before, number)
      }
  })
    and every event: Event {
      before.closing(event) is none or @closing(event) == before.closing(event)
    }
}

spec fn Meet.shows_run_as_in(self, before: Meet, number: RunNumber) -> Bool {
  was = before.find(number) else return @find(number) is none
  @find(number) is some(now) and standings.show_alike(number, now, @readings, was, before.readings)
}

// What holds across one change holds across any number of them.
pub proof fn events_are_kept_across_changes(first: Meet, second: Meet, third: Meet) {
  require second.keeps_events_of(first), third.keeps_events_of(second)
  claim third.keeps_events_of(first)
}

// **P8 and P9.** Pages at one version are cut from one list, which is the one that a CLOSE with
// that version closes.
pub proof fn one_version_has_one_standings(before: Meet, after: Meet, event: Event) {
  require after.keeps_events_of(before), before.is_valid(), before.has_event(event)
  claim after.event_version(event) >= before.event_version(event)
  claim if after.event_version(event) == before.event_version(event) {
    events.are_listed_alike(
      events.latest_runs(after.runs_of(event)),
      events.latest_runs(before.runs_of(event)),
    )
      and standings.rank(after.runs_of(event), after.readings)
        == standings.rank(before.runs_of(event), before.readings)
  }

  versions_only_rise(before, after, event, 5_001)
  if after.event_version(event) == before.event_version(event) {
    events.same_runs_give_same_heats(after.runs_of(event), before.runs_of(event))
    standings.same_entries_give_same_standings(
      after.runs_of(event),
      after.readings,
      before.runs_of(event),
      before.readings,
    )
  }
}

// **P9.** A closed event keeps its version, and so its standings.
pub proof fn closed_event_keeps_its_version(before: Meet, after: Meet, event: Event) {
  require after.keeps_events_of(before), before.closing(event) is not none
  claim after.closing(event) == before.closing(event)
  claim after.event_version(event) == before.event_version(event)
}

proof fn versions_only_rise(before: Meet, after: Meet, event: Event, end: Int) {
  require after.keeps_events_of(before)

  spec was = range_list(1, end).sum(number => events.changes_to(before.run_in(event, number)))
  spec now = range_list(1, end).sum(number => events.changes_to(after.run_in(event, number)))
  claim now >= was
  claim if now == was {
    events.are_listed_alike(after.runs_below(event, end), before.runs_below(event, end))
      and every (number, _) in before.runs_below(event, end) {
        after.shows_run_as_in(before, number)
      }
  }

  if end > 1 { versions_only_rise(before, after, event, end - 1) }
}
