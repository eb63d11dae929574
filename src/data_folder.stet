// Looks at the data folder before the store opens it. The store takes any folder whose logs are
// blank for a new one, and writes a new meet into it.
import error
import io
import system { Path }

// A log that holds no meet has at most its header. One that does takes about 2 KB, even with no
// run.
const log_header_size = 64

// Fails if the folder has lost its meet, or has none and must. Otherwise, readies it for the store.
pub fn prepare(folder: Path, must_hold_meet: Bool) {
  // The store writes state.repeats once a log is on disk, and state.end at a clean stop. They're
  // looked for first, since another server may be creating the folder.
  had_meet = io.exists("{folder}/state.repeats") or io.exists("{folder}/state.end")
  if holds_meet("{folder}/state.0") or holds_meet("{folder}/state.1") {
    // Without this log, even if it's the unused one, the store warns that it has no data.
    if not io.exists("{folder}/state.0") { _ = io.open_to_write("{folder}/state.0") }
  } else if had_meet {
    fail error.failed(
      "DATA held a meet, but state.0 and state.1 are now empty or missing. Restore a backup, or use a new folder for a new meet",
      :damaged,
      :app,
    )
  } else if must_hold_meet {
    fail error.failed(
      "DATA holds no meet, and DATA_THERE is set. Check DATA, or unset DATA_THERE to begin a new meet",
      :setting,
      :app,
    )
  }
}

fn holds_meet(log: Path) -> Bool { io.stat(log) is some(file) and file.size > log_header_size }
