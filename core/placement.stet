// Decides which zone takes a file's next bytes.

import ../drive { ZoneBytes, ZoneId }
import ./lifetime { Lifetime, class_count }

// A zone closes when it fills, so an open one always has room.
pub type Room = ZoneBytes where it > 0

// A zone has the class of the file that opened it.
pub data OpenZone { zone: ZoneId, class: Lifetime, room: Room }

// What could be spent on a new zone. `spare_room` is the most that closing one early may waste.
pub data Supply { free_slots: Size, has_empty_zone: Bool, spare_room: Int }

// Copying may use every empty zone, even the reserve. It mayn't close a zone to open another, since
// that would waste the room it's making, and could erase copies that haven't been saved yet.
pub fn Supply.for_copying(free_slots: Size, empty_count: Int) -> Supply {
  Supply { free_slots, has_empty_zone: empty_count > 0, spare_room: 0 }
}

// For each class, whether it has been written lately.
pub type Activity = [Bool; class_count]

// Each number is a position in the list of open zones. `close_and_open` closes that zone early,
// to open a new one.
pub type Choice = join(Size) | open_new | close_and_open(Size) | share(Size)

// When more classes are busy than there are slots for open zones, each of these in turn is grouped
// with the class before it, until there's a slot for each group. Little is ever deleted from the
// longest classes, and little space is lost by waiting for the shortest, so those mix best. The
// worst mix is of files that are gone in a day with those that stay.
const merge_order: [Lifetime; 5] = [:years, :hours, :months, :weeks, :days]

// For each class, the number of its group.
type Groups = [Size; class_count]

// Returns none only if there's nowhere to write.
pub fn choose(class: Lifetime, open: [OpenZone], supply: Supply, activity: Activity) -> Choice? {
  // A file joins an open zone of its own class whenever one has room.
  claim if open.any(it => it.class == class) {
    result is some(:join(at)) and open[at].class == class
  }

  claim if result is some(:join(at) | :share(at)) { at < open.size }
  claim if result is some(:open_new) { supply.free_slots > 0 and supply.has_empty_zone }
  claim if result is some(:close_and_open(at)) {
    supply.has_empty_zone and open[at].room <= supply.spare_room
  }

  claim (result is none)
    == (open.is_empty() and not (supply.free_slots > 0 and supply.has_empty_zone))

  if open.find_where(it => it.class == class) is some(at) { return :join(at) }

  var busy = activity
  busy[Int(class)] = true
  groups = grouping(busy, open.size + supply.free_slots)
  has_group_zone = open.any(it => groups[Int(it.class)] == groups[Int(class)])
  if supply.has_empty_zone {
    // A slot that another group will want isn't taken, since it would soon be closed early.
    if supply.free_slots > 0
        and (not has_group_zone or supply.free_slots > waiting_groups(open, groups, busy)) {
      return :open_new
    }

    if not has_group_zone and spare_zone(open, groups, busy, supply.spare_room) is some(at) {
      return :close_and_open(at)
    }
  }

  :share(try open.find_min_by(it => mismatch(class, it.class)))
}

// Returns how many of a file's bytes would go in zones that are open now, even if there were empty
// ones to spare. Those are its own class's zone, and any that it's meant to share.
pub fn room_before_opening(
  class: Lifetime,
  open: [OpenZone],
  slots: Int,
  activity: Activity,
) -> Int {
  var unfilled = copy open, room = 0
  loop {
    plenty = Supply {
      free_slots: slots - unfilled.size,
      has_empty_zone: true,
      spare_room: Int.max_value(),
    }

    some(:join(at) | :share(at)) = choose(class, unfilled, plenty, activity) else return room
    room += unfilled.remove(at).room
  }
}

fn grouping(busy: Activity, slots: Int) -> Groups {
  var groups: Groups = [0, 1, 2, 3, 4, 5]
  for merged in merge_order {
    if count_groups(group => is_busy(group, groups, busy)) <= slots { break }
    (from, to) = (groups[Int(merged)], groups[Int(merged) - 1])
    for edit group in groups {
      if group == from { group = to }
    }
  }

  groups
}

fn count_groups(matches: fn(Size) -> Bool) -> Int {
  var count = 0
  for group in 0..class_count { count += Int(matches(group)) }
  count
}

fn is_busy(group: Size, groups: Groups, busy: Activity) -> Bool {
  Lifetime.all.any(class => busy[Int(class)] and groups[Int(class)] == group)
}

fn zone_count(group: Size, open: [OpenZone], groups: Groups) -> Int {
  open.count(it => groups[Int(it.class)] == group)
}

// Returns how many busy groups have no open zone.
fn waiting_groups(open: [OpenZone], groups: Groups, busy: Activity) -> Int {
  count_groups(group => is_busy(group, groups, busy) and zone_count(group, open, groups) == 0)
}

// Returns the fullest zone that its group can do without, since the group is idle or has another.
fn spare_zone(open: [OpenZone], groups: Groups, busy: Activity, spare_room: Int) -> Size? {
  claim if result is some(at) { at < open.size and open[at].room <= spare_room }

  var best: Size? = none, most_room = spare_room
  for at, candidate in open {
    group = groups[Int(candidate.class)]
    is_needed = is_busy(group, groups, busy) and zone_count(group, open, groups) == 1
    if not is_needed and candidate.room <= most_room { (best, most_room) = (at, candidate.room) }
  }

  best
}

// How badly a file suits a zone: first by how late their classes would be grouped, and then by how
// far apart they are.
fn mismatch(file: Lifetime, zone: Lifetime) -> (Int, Int) {
  (low, high) = (min(Int(file), Int(zone)), max(Int(file), Int(zone)))
  (merge_order.find_last_where(it => low < Int(it) <= high) else -1, high - low)
}
