test "a stamp counts from start + min to the stop, both included" {
  expect pick([149, 201, 170, 160], 100, 50, 200) == 160
  expect pick([149, 150], 100, 50, 200) == 150
  expect pick([200, 201], 100, 50, 200) == 200
  expect pick([149, 201], 100, 50, 200) is none
  expect pick([201], 100, 50, none) == 201
  expect pick([201], none, 50, none) is none
}

fn settled(pad: Elapsed?, buttons: ButtonTimes) -> Text {
  outcome = settle(pad, buttons)
  time = if outcome.time is some(ms) { "{ms}" } else { "-" }
  "{time} {outcome.basis.word} {outcome.flag.word}"
}

test "each row of R9's table, on both sides of 300 ms" {
  expect settled(1000, []) == "1000 PAD OK"
  expect settled(1000, [each(700, 1300)]) == "1000 PAD OK"
  expect settled(1000, [each(699, 1301)]) == "1000 PAD CHECK"
  expect settled(1000, [1301, 1300]) == "1000 PAD OK"
  expect settled(1000, [1301, 1301]) == "1301 MEAN CHECK"
  expect settled(1000, [9000, 1, 1300]) == "1000 PAD OK"
  expect settled(1000, [699, 1000, 1]) == "699 MEDIAN CHECK"
  expect settled(none, [9000, 1, 500]) == "500 MEDIAN OK"
  expect settled(none, [1300, 1000]) == "1150 MEAN OK"
  expect settled(none, [1000, 1301]) == "1150 MEAN CHECK"
  expect settled(none, [1000]) == "1000 SINGLE CHECK"
  expect settled(none, []) == "- NONE CHECK"
}

test "ties share a place, and the next is skipped" {
  expect places([3110, 3012, none, 3012]) == [3, 1, none, 1]
  expect places([]) == []
}
