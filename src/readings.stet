// The readings of every run. Each device's stamps in a run are one row, so storing a reading
// rewrites at most 200 stamps, however many the run holds.
import server/store
import ./fields { Lane, Reading, RunNumber, Source, Stamp }

const max_per_device = 200
const max_per_meet = 1_000_000

pub type Readings {
  // The key ends with the source's letter.
  rows: store.Table<(RunNumber, Lane, u8), Set<Stamp>> = store.Table(),
  pub readonly total: Size = 0,
}

pub Readings is store.Tables

pub fn Readings.new() -> Readings { Readings {} }

// The total is the number of readings that are held, and both limits are kept.
pub spec fn Readings.is_valid(self) -> Bool {
  @total == @held()
    and @total <= 1_000_000
    and every run: RunNumber, lane: Lane, source: Source { @stamps(run, lane, source).size <= 200 }
}

spec fn Readings.held(self) -> Int { @rows.sum(stamps => stamps.size) }

pub fn Readings.stamps(self, run: RunNumber, lane: Lane, source: Source) -> Set<Stamp> {
  @rows.get((run, lane, source.letter)) else Set()
}

pub fn Readings.has(self, run: RunNumber, reading: Reading) -> Bool {
  @stamps(run, reading.lane, reading.source).has(reading.stamp)
}

// R6. A reading is new unless it's in the run already, or earlier in the request.
pub spec fn Readings.new_ones(self, run: RunNumber, given: [Reading]) -> [Reading] {
  claim result.size <= given.size
  claim @are_all_new(run, result)
  claim every reading: Reading {
    result.has(reading) == (given.has(reading) and not @has(run, reading))
  }

  last = given.last() else return []
  earlier = given[..given.size - 1]
  @new_ones(run, earlier) + if @has(run, last) or earlier.has(last) { [] } else { [last] }
}

spec fn Readings.are_all_new(self, run: RunNumber, fresh: [Reading]) -> Bool {
  every i, reading in fresh { not @has(run, reading) and not fresh[..i].has(reading) }
}

// Returns the readings that the run doesn't hold yet, each once.
pub fn Readings.new_among(self, run: RunNumber, given: [Reading]) -> List<Reading> {
  claim every reading: Reading {
    result.has(reading) == (given.has(reading) and not @has(run, reading))
  }

  claim result == @new_ones(run, given)

  var fresh = List<Reading>()
  for at, reading in given {
    invariant fresh == @new_ones(run, given[..at])

    if not @has(run, reading) { fresh.push_unique(reading) }
  }

  fresh
}

// The two limits on readings, in the spec's numbers.
pub spec fn Readings.would_overflow(self, run: RunNumber, fresh: [Reading]) -> Bool {
  @total + fresh.size > 1_000_000 or any reading in fresh {
    @stamps(run, reading.lane, reading.source).size
        + count_from(reading.lane, reading.source, fresh)
      > 200
  }
}

spec fn count_from(lane: Lane, source: Source, given: [Reading]) -> Int {
  given.count(reading => reading.lane == lane and reading.source == source)
}

pub fn Readings.has_room(self, run: RunNumber, fresh: [Reading]) -> Bool {
  claim result == not @would_overflow(run, fresh)

  fresh.size <= max_per_meet - @total and fresh.all(reading => {
    added = fresh.count(each => each.lane == reading.lane and each.source == reading.source)
    @stamps(run, reading.lane, reading.source).size + added <= max_per_device
  })
}

// `fresh` comes from `new_among`.
pub fn Readings.add(edit self, run: RunNumber, fresh: [Reading]) {
  claim @is_extension_of(old self, run, fresh)
  claim @differs_only_in(old self, run)
  claim if (old self).is_valid()
      and (old self).are_all_new(run, fresh)
      and not (old self).would_overflow(run, fresh) {
    @is_valid()
  }

  for at, reading in fresh {
    invariant @is_extension_of(old self, run, fresh[..at])
    invariant @differs_only_in(old self, run)
    invariant if (old self).are_all_new(run, fresh) { @held() == (old self).held() + at }
    invariant every lane: Lane, source: Source {
      @stamps(run, lane, source).size
        <= (old self).stamps(run, lane, source).size + count_from(lane, source, fresh[..at])
    }

    var stamps = @stamps(run, reading.lane, reading.source)
    stamps.add(reading.stamp)
    @rows.put((run, reading.lane, reading.source.letter), stamps)
  }

  @total += fresh.size
}

// Whether every run holds just what it did before, except that `run` also holds `added`.
pub spec fn Readings.is_extension_of(
  self,
  before: Readings,
  run: RunNumber,
  added: [Reading],
) -> Bool {
  every number: RunNumber, reading: Reading {
    @has(number, reading) == (before.has(number, reading) or (number == run and added.has(reading)))
  }
}

// Whether the rows of every other run are just as they were.
pub spec fn Readings.differs_only_in(self, before: Readings, run: RunNumber?) -> Bool {
  every key: (RunNumber, Lane, u8) {
    run == key.0 or identical(@rows.row(key), before.rows.row(key))
  }
}

// Whether `rule` holds of each run whose readings differ from those in `before`.
pub inline fn Readings.all_changed_runs(
  self,
  before: Readings,
  rule: fn(RunNumber) -> Bool,
) -> Bool {
  @rows.all_changes(before.rows, (key, _, _) => rule(key.0))
}
