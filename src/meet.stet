// The meet's stored state, and the requests that change it.
import server/saved_state
import server/store
import ./fields { Event, Heat, RunNumber, Setup }
import ./refusal { Refusal }
import ./runs { Run }

const max_runs = 5_000

data RunIndexes { heat: store.Index<(Event, Heat)> }

RunIndexes is store.Indexes<RunNumber, Run> {
  fn add_keys(edit self, _number: RunNumber, run: Run) {
    if run.phase is not :void { @heat.add_unique((run.setup.event, run.setup.heat)) }
  }
}

pub type Meet {
  // Runs are numbered from 1 with no gaps, and are never removed.
  runs: store.Table<RunNumber, Run, store.InMemory, RunIndexes> = store.Table(),
}

pub Meet is store.Tables

pub Meet is saved_state.Stored {
  fn rules(_before: Meet, _after: Meet, edit _tx: saved_state.Tx) {}
}

pub const database = saved_state.Database<Meet>.new()

pub fn Meet.new() -> Meet { Meet {} }

pub fn Meet.next_number(self) -> Int { @runs.size() + 1 }

// Only the latest run can be active, since no run is armed while another is.
pub fn Meet.active_run(self) -> RunNumber? {
  latest = try RunNumber.of(@runs.size())
  if (try @runs.get(latest)).phase.is_active { latest } else { none }
}

// R3
pub fn Meet.arm(edit self, number: RunNumber, setup: Setup) fails Refusal {
  if @runs.get(number) is some(run) {
    if run.setup == setup { return }
    fail :conflict
  }

  if number != @next_number() { fail :sequence }
  if @active_run() is not none { fail :busy }
  if @runs.count_by(it => it.heat, (setup.event, setup.heat)) > 0 { fail :duplicate }
  if @runs.size() >= max_runs { fail :full }
  @runs.insert(number, Run(setup))
}
