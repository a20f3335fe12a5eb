// The zones that hold files' bytes. Each is empty, open or closed.

import ../drive { ZoneId }
import ../errors { Error }
import ./layout { Extent, Layout }
import ./lifetime { Lifetime, class_count }
import ./placement { OpenZone, Supply }
import ./zones { Zones }

// Files can't have the last empty zone, so that there's always somewhere to copy live bytes to.
const reserved_zones = 1

// Live bytes are copied this many at a time.
const copy_size = 1 << 20

// How many bytes callers have written, and how many have been copied to reclaim space.
pub data Counters { written: Int = 0, copied: Int = 0 }

type Purpose = new_bytes | copied_bytes

pub type Pool {
  first_zone: ZoneId,
  // One of the drive's open zones is left for the journal.
  max_open: Int,
  pub readonly open: List<OpenZone> = [],
  // Zones are used in the order that they were erased, which spreads the wear.
  empty: Deque<ZoneId> = Deque(),
  buffer: List<u8> = [],
  pub readonly counters: Counters = Counters {},
}

// Takes over the zones from `first_zone` on, and erases those that hold nothing live.
pub fn Pool.load(first_zone: ZoneId, layout: Layout, edit zones: Zones) -> Pool {
  var pool = Pool { first_zone, max_open: zones.geometry.max_open - 1 }
  classes = zone_classes(first_zone, layout, zones)
  for zone in first_zone..ZoneId(zones.geometry.zone_count) {
    match classes[zone] {
      none => pool.recycle(zone, layout, edit zones)
      some(class) => if zones.states[zone].is_open() {
        pool.open.push(OpenZone { zone, class, room: zones.room(zone) })
      }
    }
  }

  if pool.open.size > pool.max_open or pool.empty.size < reserved_zones { fail Error.corrupt }
  pool
}

// Returns the class of each zone that holds live bytes, and checks that the drive has those bytes.
fn zone_classes(first_zone: ZoneId, layout: Layout, zones: Zones) -> List<Lifetime?> {
  var classes = List<Lifetime?>.filled(zones.geometry.zone_count, none)
  for _, extents in layout.extents {
    for extent in extents {
      is_stored = extent.offset + extent.size <= zones.states[extent.zone].written
      if extent.zone < first_zone or not is_stored { fail Error.corrupt }
      classes[extent.zone] = extent.zone_class
    }
  }

  classes
}

// Returns the most live bytes that the pool can hold.
pub fn Pool.capacity(self, zones: Zones) -> Int {
  (zones.geometry.zone_count - @first_zone - reserved_zones) * zones.geometry.zone_size
}

// Returns how many bytes can be written before any space has to be reclaimed.
pub fn Pool.room(self, zones: Zones) -> Int {
  @open.sum(it => Int(it.room)) + (@empty.size - reserved_zones) * zones.geometry.zone_size
}

// Returns the most extents that a write of this size can make, whichever zones are open by then.
pub fn Pool.most_extents(self, size: Int, zones: Zones) -> Int {
  min(size, min(@max_open, class_count) + size.ceil_div(zones.geometry.zone_size))
}

// Returns the zone to reclaim before a write, or none once the write should go ahead. The write has
// to fit in the pool's capacity, and then it fits in `room` when this returns none.
pub fn Pool.next_victim(self, class: Lifetime, size: Int, layout: Layout, zones: Zones) -> ZoneId? {
  zone_size = zones.geometry.zone_size
  own_room = @open.first_where(it => it.class == class)?.room else 0
  if size <= own_room + (@empty.size - reserved_zones) * zone_size { return none }

  var victim: ZoneId? = none, best_gain = 0
  for zone in @first_zone..ZoneId(zones.geometry.zone_count) {
    gain = zone_size - zones.room(zone) - layout.live[zone]
    if gain > best_gain { (victim, best_gain) = (zone, gain) }
  }

  // If the write fits in other classes' zones, that's better than copying nearly a whole zone.
  if size <= @room(zones) and best_gain < zone_size / 8 { none } else { victim }
}

// Writes the bytes that begin at `start` in a file of this class, and returns where they went.
pub fn Pool.write(
  edit self,
  class: Lifetime,
  start: Int,
  bytes: [u8],
  edit zones: Zones,
) -> List<Extent> {
  require bytes.size <= @room(zones)

  var extents = List<Extent>()
  @place(:new_bytes, class, start, bytes, edit extents, edit zones)
  @counters.written += bytes.size
  extents
}

// Copies extents out of a closed zone, and returns where they went. One zone's always fit.
pub fn Pool.copy_extents(
  edit self,
  class: Lifetime,
  extents: [Extent],
  edit zones: Zones,
) -> List<Extent> {
  var copies = List<Extent>(), buffer = @buffer.take()
  for extent in extents {
    for done in 0..extent.size by copy_size {
      size = min(copy_size, extent.size - done)
      buffer.grow_to(size, 0)

      // The reserve may be in use by now, and only a mount gets it back.
      zones.read(extent.zone, extent.offset + done, edit buffer[..size]) catch _ { zones.give_up() }
      @place(:copied_bytes, class, extent.start + done, buffer[..size], edit copies, edit zones)
      @counters.copied += size
    }
  }

  @buffer = buffer
  copies
}

fn Pool.place(
  edit self,
  purpose: Purpose,
  class: Lifetime,
  start: Int,
  bytes: [u8],
  edit extents: List<Extent>,
  edit zones: Zones,
) {
  reserve = if purpose is :copied_bytes { 0 } else { reserved_zones }
  var done = 0
  while done < bytes.size {
    supply = Supply { has_free_slot: @open.size < @max_open, has_empty_zone: @empty.size > reserve }
    at = match placement.choose(class, @open, supply) else panic("room is made before a write") {
      :join(at) | :share(at) => at
      :open_new => @open_zone(class, zones)
    }

    extent = @append(at, start + done, bytes[done..], edit zones)
    extents.push(extent)
    done += extent.size
  }
}

// Closes a zone if it's open.
pub fn Pool.close(edit self, zone: ZoneId, edit zones: Zones) {
  zones.close(zone)
  @open.retain(it => it.zone != zone)
}

fn Pool.open_zone(edit self, class: Lifetime, zones: Zones) -> Size {
  zone = @empty.pop_front() else panic("a zone is only opened if one is empty")
  @open.push(OpenZone { zone, class, room: zones.geometry.zone_size })
  @open.size - 1
}

// Writes as many of the bytes as fit in one of the open zones.
fn Pool.append(edit self, at: Size, start: Int, bytes: [u8], edit zones: Zones) -> Extent {
  OpenZone { zone, class, room } = @open[at]
  size = min(bytes.size, room)
  offset = zones.append(zone, bytes[..size])
  if size == room { @open.remove(at) } else { @open[at].room -= size }
  Extent { start, zone, offset, size, zone_class: class }
}

// Erases a zone that has just lost some bytes, if it's closed and they were its last. An open one
// is left to fill, so that a run of small files doesn't cost an erase each.
pub fn Pool.release(edit self, zone: ZoneId, layout: Layout, edit zones: Zones) {
  if zones.states[zone].is_closed and layout.is_vacant(zone) { @recycle(zone, layout, edit zones) }
}

fn Pool.recycle(edit self, zone: ZoneId, layout: Layout, edit zones: Zones) {
  zones.erase(zone, layout)
  @empty.push_back(zone)
}
