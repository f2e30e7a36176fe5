// Takes snapshots that forget no frame, and returns how many it took for room to be given back.
fn snapshots_until_due(edit schedule: Schedule) -> Int {
  var count = 1
  while not schedule.note_snapshot(0) { count += 1 }
  count
}

test "room is given back every 256 snapshots, which a plain rollback doesn't put off" {
  var schedule = Schedule()
  expect snapshots_until_due(edit schedule) == 256
  expect not schedule.note_snapshot(0) and not schedule.note_rollback(0)
  expect snapshots_until_due(edit schedule) == 255
}

test "it's also given back once a wipe is forgotten or undone, and the count then starts again" {
  var schedule = Schedule()
  schedule.note_wipe(5)
  expect not schedule.note_snapshot(5) and not schedule.note_rollback(6)
  expect if each(false, true) { schedule.note_snapshot(6) } else { schedule.note_rollback(5) }
  expect not schedule.note_rollback(0) and snapshots_until_due(edit schedule) == 256
}
