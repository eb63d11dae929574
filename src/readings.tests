test "a meet has room for a million readings" {
  readings = Readings { total: 999_999 }
  first = Reading { lane: 1, source: :pad, stamp: 5 }
  expect readings.has_room(1, [first])
  expect not readings.has_room(1, [first, Reading { ..first, lane: 2 }])
}
