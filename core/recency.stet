// How long ago each class and each zone was last written. Time here is counted in the bytes that
// callers have written, and copying takes none.

import ../drive { Geometry, ZoneBytes, ZoneId }
import ../errors { Error }
import ./layout { Extent, Layout }
import ./lifetime { Lifetime, class_count }
import ./placement { Activity }

// A class is idle once this many zones' worth has been written since the end of its last write.
const idle_after_zones = 64

pub type Recency {
  zone_size: ZoneBytes,
  written: Int = 0,
  // What `written` was at the end of each one's last write.
  class_written_at: [Int?; class_count] = [none; class_count],
  zone_written_at: List<Int>,
}

pub fn Recency.new(geometry: Geometry) -> Recency {
  Recency { zone_size: geometry.zone_size, zone_written_at: List.filled(geometry.zone_count, 0) }
}

// Counts the bytes that a caller has written to a file of this class.
pub fn Recency.note_written(edit self, class: Lifetime, extents: [Extent]) {
  @written += extents.sum(it => Int(it.size))
  @note_placed(class, extents)
}

// Notes that bytes were placed by this class, whether they're new or copied.
pub fn Recency.note_placed(edit self, class: Lifetime, extents: [Extent]) {
  @class_written_at[Int(class)] = @written
  for extent in extents { @zone_written_at[extent.zone] = @written }
}

pub fn Recency.zone_age(self, zone: ZoneId) -> Int { @written - @zone_written_at[zone] }

// Returns none if the class is idle.
fn Recency.class_age(self, class: Size) -> Int? {
  age = @written - try @class_written_at[class]
  if age < idle_after_zones * @zone_size { age } else { none }
}

pub fn Recency.activity(self) -> Activity {
  var activity: Activity = [false; class_count]
  for class in 0..class_count { activity[class] = @class_age(class) is not none }
  activity
}

pub type Age = Int where 0 <= it <= 1 << 62

// What a checkpoint keeps. `zones` only has those that hold live bytes, in order, so it's never
// longer than the catalog's list of extents.
pub data Ages { classes: [Age?; class_count] = [none; class_count], zones: List<Age> = [] }

pub fn Recency.ages(self, layout: Layout) -> Ages {
  var ages = Ages { zones: layout.occupied_zones().map(zone => @zone_age(zone)) }
  for class in 0..class_count { ages.classes[class] = @class_age(class) }
  ages
}

pub fn Recency.restore(geometry: Geometry, ages: Ages, layout: Layout) -> Recency {
  zones = layout.occupied_zones()
  if zones.size != ages.zones.size { fail Error.corrupt }

  var recency = Recency(geometry)
  for at, zone in zones { recency.zone_written_at[zone] = -ages.zones[at] }
  for class, age in ages.classes { recency.class_written_at[class] = age.map(it => -it) }
  recency
}
