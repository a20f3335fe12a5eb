// Helpers that several files of tests use. bench/common.stet has those that the benchmark uses too.

import zonefiles { Lifetime, Volume }
import zonefiles/drive { Drive, ZoneId }

pub const start = Moment.epoch()

// With 2 there's one open zone for all the classes, and with 7 there's one for each.
pub type OpenLimit = Int where 2 <= it <= 7

pub fn pattern(size: Size, seed: Int = 0) -> List<u8> {
  List.filled_by(size, at => u8((at + seed) % 251))
}

pub fn contents(volume: Volume) -> Map<Text, List<u8>> {
  Map.of(volume.list(), path => (copy path, volume.read(path)))
}

pub fn is_erased(zone: ZoneId) -> Bool { Drive.report(zone) is :done(state) and state.written == 0 }

// Returns how many writes, closes and erases the drive has been sent.
pub fn changes_sent() -> Int {
  Drive.write.calls.size + Drive.close.calls.size + Drive.erase.calls.size
}

// Creates an empty file, and returns its class.
pub fn class_given(edit volume: Volume, path: Str, hint: Lifetime, now: Moment) -> Lifetime? {
  volume.create(path, "", hint, now)
  volume.info(path, now)?.lifetime
}

// Returns the counts of files that are all in one class.
pub fn counts(count: Size, class: Lifetime) -> [Size; 6] {
  var all: [Size; 6] = [0; 6]
  all[Int(class)] = count
  all
}

// Fills the half of the journal that's in use, until it's erased.
pub fn force_checkpoint(edit volume: Volume) {
  was_erased = is_erased(0)
  while is_erased(0) == was_erased {
    volume.create("other", "", :days, start)
    volume.delete("other", start)
  }
}

// Deletes 70 files in incoming/ after a minute, and then 50 after 30 hours. Returns the next file's
// class, which depends on how soon the first deletions fade, and so on the history's peak.
pub fn class_after_habits_change(edit volume: Volume) -> Lifetime? {
  for age in List.filled(70, 1m) + List.filled(50, 30h) {
    volume.create("incoming/run", "", :years, start)
    volume.delete("incoming/run", start + age)
  }

  class_given(edit volume, "incoming/new", :years, start)
}
