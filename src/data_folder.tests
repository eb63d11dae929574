// Starting on a folder that's new, has lost its logs or holds no meet.
import random
import server/scenarios { checkpoint, kill, send_sigterm, start, wait }
import ./main
import ./scenes { break_disk_after, mend_disk, restart_somehow, send }

with scenarios

// ## A new folder

test "whatever fails while a server creates its folder, the next one starts" {
  scenarios.run(main.main, autostart: false, () => {
    simulate(() => {
      start([])
      wait(1s)  // `start` can return before a server that's held up is listening.
    })

    start([])
    expect send("a ARM 1 7 1 1 20000") == "a OK\n"
  })
}

test "a server that gets only part of the way through creating its folder starts the next time" {
  scenarios.run(main.main, autostart: false, () => {
    since = checkpoint()
    break_disk_after(each(0..50))
    start([])
    if scenarios.program_is_running() { kill() } else { expect since.exit_codes() == [1] }
    mend_disk()
    start([])
    expect send("a ARM 1 7 1 1 20000") == "a OK\n"
  })
}

// ## Lost logs (P13)

test "a meet whose logs were emptied after a clean stop doesn't begin again" {
  scenarios.run(main.main, () => {
    expect send("a ARM 1 7 1 1 20000") == "a OK\n"
    send_sigterm()
    for log in ["data/state.0", "data/state.1"] { scenarios.write_file(log, "") }

    since = checkpoint()
    start([])
    expect since.exit_codes() == [4]
  })
}

test "a meet that has lost only its unused log opens, and isn't said to have no data" {
  scenarios.run(main.main, () => {
    expect send("a ARM 1 7 1 1 20000") == "a OK\n"
    send_sigterm()
    scenarios.remove_file("data/state.0")

    since = checkpoint()
    start([])
    expect send("s STATUS") == "s OK 2 1\n"
    expect not since.was_logged("no data")
  })
}

// Removes a log, cuts it or fills it with zeros, or else leaves it alone. Returns whether it's
// whole.
fn damage_log(edit rng: random.Rng, path: Str) -> Bool {
  whole = scenarios.read_file_bytes(path) else panic("a meet has both logs")
  match rng.below(6) {
    0 => scenarios.remove_file(path)
    1 => scenarios.write_file(path, "")
    2 => scenarios.write_file(path, whole.first_items(1 + rng.below(2)))
    3 => scenarios.write_file(path, whole.first_items(rng.below(130)))
    4 => scenarios.write_file(path, List.filled([1, 64, 65, whole.size][rng.below(4)], u8(0)))
    else => {}
  }

  scenarios.read_file_bytes(path) == whole
}

test "whatever its logs have lost, a meet opens whole and with no warning, or exits with 4" (
  seed: u64,
) {
  set_time_limit(120s)
  scenarios.run(main.main, () => {
    var rng = random.new(seed)
    expect send("a ARM 1 7 1 1 20000") == "a OK\n"

    // A start after a kill moves the meet to the other log.
    for _ in 0..rng.below(3) { restart_somehow(edit rng) }
    if rng.below(3) == 0 { kill() } else { send_sigterm() }
    is_first_whole = damage_log(edit rng, "data/state.0")
    is_second_whole = damage_log(edit rng, "data/state.1")

    // A start that's refused mustn't leave a folder that the next one takes for new.
    for _ in 0..2 {
      since = checkpoint()
      start(["DATA_THERE={rng.below(2)}"])
      if scenarios.program_is_running() {
        expect send("s STATUS") == "s OK 2 1\n"
        expect not since.was_logged("no data")
        send_sigterm()
      } else {
        expect since.exit_codes() == [4] and not (is_first_whole and is_second_whole)
      }
    }
  })
}

// ## DATA_THERE

test "with DATA_THERE=1, a mistyped DATA begins no meet" {
  scenarios.run(main.main, () => {
    expect send("a ARM 1 7 1 1 20000") == "a OK\n"
    send_sigterm()

    since = checkpoint()
    start(["DATA_THERE=1", "DATA=dtaa"])
    expect since.exit_codes() == [2] and since.was_logged("holds no meet")

    start(["DATA=data"])
    expect send("s STATUS") == "s OK 2 1\n"
  })
}

// Each of these is what DATA can name when it has no meet: nothing, a folder with other files, or
// one that a server had only begun to create.
const folders_without_a_meet: List<List<Text>> = [
  [],
  ["data/notes.txt"],
  ["data/inner/state.0"],
  ["data/state.0"],
  ["data/state.0", "data/state.1"],
]

test "a folder with no meet begins one just if DATA_THERE is unset or off, and is otherwise untouched" {
  scenarios.run(main.main, autostart: false, () => {
    for path in folders_without_a_meet[each(0..5)] { scenarios.write_file(path, "") }
    files = scenarios.main_host().edit_disk(disk => disk.files.keys())
    value = each("unset", "0", "1", "yes", "typo")
    since = checkpoint()
    start(if value == "unset" { [] } else { ["DATA_THERE={value}"] })
    if value is "unset" | "0" {
      expect send("s STATUS") == "s OK 1 -\n"

      // From then on the log's advice can be followed, even before the first run.
      if each(true, false) { kill() }
      start(["DATA_THERE=1"])
      expect send("s STATUS") == "s OK 1 -\n"
    } else {
      expect since.exit_codes() == [2] and since.was_logged("DATA_THERE")
      expect scenarios.main_host().edit_disk(disk => disk.files.keys()) == files
    }
  })
}
