// Helpers for the tests of histories.

import zonefiles { Lifetime, Volume }
import zonefiles/drive { Drive }

// Creates an empty file, and returns its class.
pub fn class_given(edit volume: Volume, path: Str, hint: Lifetime, now: Moment) -> Lifetime? {
  volume.create(path, "", hint, now)
  volume.info(path, now)?.lifetime
}

// Returns the counts of files that are all in one class.
pub fn counts(count: Size, class: Lifetime) -> [Size; 6] {
  var all: [Size; 6] = [0; 6]
  all[Int(class)] = count
  all
}

// Fills the half of the journal that's in use, until it's erased.
pub fn force_checkpoint(edit volume: Volume) {
  was_in_use = is_first_half_in_use()
  while is_first_half_in_use() == was_in_use {
    volume.create("other", "", :days, Moment.epoch())
    volume.delete("other", Moment.epoch())
  }
}

fn is_first_half_in_use() -> Bool { Drive.report(0) is :done(state) and state.written > 0 }
