import ../simulated { SimulatedDrive }

with Drive = SimulatedDrive(Geometry { zone_count: 3, zone_size: 4, max_open: 1 })

fn Zones.is_current(self) -> Bool {
  fresh = Zones.load()
  @geometry == fresh.geometry
    and @states == fresh.states
    and @open_count == fresh.open_count
    and not @has_failed
}

test "the copy follows the drive as zones open, fill, close and are erased" {
  var zones = Zones.load()
  expect zones.append(0, "ab") == 0 and zones.open_count == 1 and zones.room(0) == 2
  expect zones.is_current()
  expect zones.append(0, "cd") == 2 and zones.open_count == 0
  expect zones.append(1, "e") == 0
  zones.close(1)
  expect zones.room(1) == 0 and zones.is_current()
  zones.erase(0, Layout(3), [])
  expect zones.is_empty(0) and zones.is_current()
  expect Drive.violations.is_empty()
}

test "a write with no clear answer is a failure, and is remembered" {
  var zones = Zones.load()
  Drive.write.answer_next(each(:failed, :canceled, :timed_out, :malformed))
  expect zones.append(0, "ab") fails :drive_failed
  expect zones.has_failed
}

test "a drive that reports what it can't hold is refused" {
  Drive.report.answer_next(:done(ZoneState { written: 5 }))
  expect Zones.load() fails :drive_failed
}
