// What the spec says an event is, in terms of the meet's runs. This is only for claims.
part of meet

// Returns the run with this number, if it's one of the event's.
pub spec fn Meet.run_in(self, event: Event, number: Int) -> Run? {
  run = try @find(try RunNumber.of(number))
  if run.setup.event == event { run } else { none }
}

// R17
pub spec fn Meet.has_event(self, event: Event) -> Bool {
  any number: RunNumber { @run_in(event, number) is not none }
}

pub spec fn Meet.closing(self, event: Event) -> Closing? { @closings.row(event) }

spec fn Meet.all_runs_have_ended(self, event: Event) -> Bool {
  every number: RunNumber {
    if @run_in(event, number) is some(run) { run.phase is :final | :void }
  }
}

// R18
pub spec fn Meet.event_version(self, event: Event) -> Int {
  range_list(1, 5_001).sum(number => events.changes_to(@run_in(event, number)))
}

spec fn Meet.final_runs(self, event: Event) -> Int {
  range_list(1, 5_001).count(number => @run_in(event, number)?.phase == :final)
}

// The event's runs, in the order of their numbers.
pub spec fn Meet.event_runs(self, event: Event) -> [(RunNumber, Run)] { @runs_below(event, 5_001) }

spec fn Meet.runs_below(self, event: Event, end: Int) -> [(RunNumber, Run)] {
  claim every (number, run) in result {
    number < end and identical(@run_in(event, number), some(run))
  }

  claim every number: RunNumber {
    if number < end and @run_in(event, number) is not none {
      any item in result { item.0 == number }
    }
  }

  claim every j in 0..result.size {
    every i in 0..j { result[i].0 < result[j].0 }
  }

  claim result.size <= max(end - 1, 0)
  claim result.sum(((_, run)) => events.changes_to(run))
    == range_list(1, end).sum(number => events.changes_to(@run_in(event, number)))
  claim result.count(((_, run)) => run.phase is :final)
    == range_list(1, end).count(number => @run_in(event, number)?.phase == :final)

  if end <= 1 { return [] }
  earlier = @runs_below(event, end - 1)
  last = RunNumber.of(end - 1) else return earlier
  if @run_in(event, last) is some(run) { earlier + [(last, run)] } else { earlier }
}
