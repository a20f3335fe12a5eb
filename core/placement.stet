// Decides which zone takes a file's next bytes.

import ../drive { ZoneBytes, ZoneId }
import ./lifetime { Lifetime }

// A zone closes when it fills, so an open one always has room.
pub type Room = ZoneBytes where it > 0

// A zone has the class of the file that opened it.
pub data OpenZone { zone: ZoneId, class: Lifetime, room: Room }

// What could be spent on a new zone.
pub data Supply { has_free_slot: Bool, has_empty_zone: Bool }

// Each number is a position in the list of open zones.
pub type Choice = join(Size) | open_new | share(Size)

// Returns none only if there's nowhere to write.
pub fn choose(class: Lifetime, open: [OpenZone], supply: Supply) -> Choice? {
  // A file joins an open zone of its own class whenever one has room.
  claim if open.any(it => it.class == class) {
    result is some(:join(at)) and open[at].class == class
  }

  claim if result is some(:open_new) { supply.has_free_slot and supply.has_empty_zone }
  claim (result is none)
    == (open.is_empty() and not (supply.has_free_slot and supply.has_empty_zone))

  if open.find_where(it => it.class == class) is some(at) { return :join(at) }
  if supply.has_free_slot and supply.has_empty_zone { return :open_new }
  :share(try open.find_min_by(it => mismatch(class, it.class)))
}

// How badly a file suits a zone. Between two that are as near, the longer-lived zone is better,
// since a file that outlives its zone has to be copied.
fn mismatch(file: Lifetime, zone: Lifetime) -> Int {
  2 * (Int(file) - Int(zone)).abs() + Int(Int(file) > Int(zone))
}
