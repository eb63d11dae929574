// A change that fails can stay in the store's log, where a restart finds it, though the meet in
// memory doesn't show it. The store takes it out before it saves another. This keeps track of the
// runs that may have such a STOP (R24).
import ./fields { RunNumber }

pub shared port Doubts = DoubtfulRuns { has, add, remove, clear }

pub type DoubtfulRuns { numbers: Set<RunNumber> = Set() }

pub fn DoubtfulRuns.new() -> DoubtfulRuns { DoubtfulRuns {} }

pub fn DoubtfulRuns.has(self, number: RunNumber) -> Bool { @numbers.has(number) }

// Returns false if the run was in doubt already.
pub fn DoubtfulRuns.add(edit self, number: RunNumber) -> Bool { @numbers.add(number) }

pub fn DoubtfulRuns.remove(edit self, number: RunNumber) { @numbers.swap_remove(number) }

pub fn DoubtfulRuns.clear(edit self) { @numbers.clear() }
