fn small_drive() -> SimulatedDrive {
  SimulatedDrive(Geometry { zone_count: 3, zone_size: 4, max_open: 1 })
}

test "a zone is written in order, closes when it's full, and is erased whole" {
  var drive = small_drive(), out = [u8(0); 3]
  expect drive.write(1, 0, "ab") is :done and drive.open_count == 1
  expect drive.write(1, 2, "cd") is :done and drive.open_count == 0
  expect drive.report(1) == :done(ZoneState { written: 4, is_closed: true })
  expect drive.read(1, 1, edit out) is :done and out[..] == "bcd".bytes
  expect drive.erase(1) is :done and drive.report(1) == :done(ZoneState {})
}

test "closing a zone early lets another open" {
  var drive = small_drive()
  expect drive.write(0, 0, "a") is :done and drive.close(0) is :done
  expect drive.write(2, 0, "b") is :done and drive.open_count == 1
}

test "a call that breaks a rule is refused and recorded" {
  var drive = small_drive(), out = [u8(0); 2]
  expect drive.write(0, 0, "a") is :done
  expect drive.write(0, 0, "b") is :failed and drive.write(0, 2, "b") is :failed
  expect drive.write(0, 1, "bcde") is :failed
  expect drive.write(1, 0, "b") is :failed
  expect drive.close(0) is :done and drive.close(0) is :failed
  expect drive.write(0, 1, "b") is :failed
  expect drive.read(0, 0, edit out) is :failed
  expect drive.bytes_written == 1
  expect drive.violations == [
    :wrong_position,
    :wrong_position,
    :past_zone_end,
    :too_many_open,
    :zone_not_open,
    :zone_closed,
  ]
}

test "a power cut can tear a write, and fails every call until it's over" {
  var drive = small_drive()
  drive.cut_power_after(1, :half)
  expect drive.write(0, 0, "a") is :done
  expect drive.write(0, 1, "bc") is :failed
  expect drive.erase(0) is :failed and drive.report(0) is :failed
  drive.restore_power()
  expect drive.report(0) == :done(ZoneState { written: 2 })
}
