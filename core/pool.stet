// The zones that hold files' bytes. Each is empty, open or closed.

import ../drive { ZoneId }
import ../errors { Error }
import ./layout { Extent, Layout }
import ./lifetime { Lifetime }
import ./placement { OpenZone, Supply }
import ./zones { Zones }

// Files can't have the last empty zone, so that there's always somewhere to copy live bytes to.
const reserved_zones = 1

pub type Pool {
  first_zone: ZoneId,
  // One of the drive's open zones is left for the journal.
  max_open: Int,
  pub readonly open: List<OpenZone> = [],
  // Zones are used in the order that they were erased, which spreads the wear.
  empty: Deque<ZoneId> = Deque(),
}

// Takes over the zones from `first_zone` on, and erases those that hold nothing live.
pub fn Pool.load(first_zone: ZoneId, layout: Layout, edit zones: Zones) -> Pool {
  var pool = Pool { first_zone, max_open: zones.geometry.max_open - 1 }
  classes = zone_classes(first_zone, layout, zones)
  for zone in first_zone..ZoneId(zones.geometry.zone_count) {
    match classes[zone] {
      none => pool.recycle(zone, layout, edit zones)
      some(class) => if zones.states[zone].is_open() {
        pool.open.push(OpenZone { zone, class, room: zones.room(zone) })
      }
    }
  }

  if pool.open.size > pool.max_open or pool.empty.size < reserved_zones { fail Error.corrupt }
  pool
}

// Returns the class of each zone that holds live bytes, and checks that the drive has those bytes.
fn zone_classes(first_zone: ZoneId, layout: Layout, zones: Zones) -> List<Lifetime?> {
  var classes = List<Lifetime?>.filled(zones.geometry.zone_count, none)
  for _, extents in layout.extents {
    for extent in extents {
      is_stored = extent.offset + extent.size <= zones.states[extent.zone].written
      if extent.zone < first_zone or not is_stored { fail Error.corrupt }
      classes[extent.zone] = extent.zone_class
    }
  }

  classes
}

// Returns the most live bytes that the pool can hold.
pub fn Pool.capacity(self, zones: Zones) -> Int {
  (zones.geometry.zone_count - @first_zone - reserved_zones) * zones.geometry.zone_size
}

// Returns how many bytes can be written before any space has to be reclaimed.
pub fn Pool.room(self, zones: Zones) -> Int {
  @open.sum(it => Int(it.room)) + (@empty.size - reserved_zones) * zones.geometry.zone_size
}

// Returns the most extents that a write of this size can make.
pub fn Pool.most_extents(self, size: Int, zones: Zones) -> Int {
  min(size, @open.size + size.ceil_div(zones.geometry.zone_size))
}

// Writes the bytes that begin at `start` in a file of this class, and returns where they went. They
// have to fit in `room`.
pub fn Pool.write(
  edit self,
  class: Lifetime,
  start: Int,
  bytes: [u8],
  edit zones: Zones,
) -> List<Extent> {
  var extents = List<Extent>(), done = 0
  while done < bytes.size {
    supply = Supply {
      has_free_slot: @open.size < @max_open,
      has_empty_zone: @empty.size > reserved_zones,
    }

    at = match placement.choose(class, @open, supply) else panic("room is made before a write") {
      :join(at) | :share(at) => at
      :open_new => @open_zone(class, zones)
    }

    extent = @append(at, start + done, bytes[done..], edit zones)
    extents.push(extent)
    done += extent.size
  }

  extents
}

fn Pool.open_zone(edit self, class: Lifetime, zones: Zones) -> Size {
  zone = @empty.pop_front() else panic("a zone is only opened if one is empty")
  @open.push(OpenZone { zone, class, room: zones.geometry.zone_size })
  @open.size - 1
}

// Writes as many of the bytes as fit in one of the open zones.
fn Pool.append(edit self, at: Size, start: Int, bytes: [u8], edit zones: Zones) -> Extent {
  OpenZone { zone, class, room } = @open[at]
  size = min(bytes.size, room)
  offset = zones.append(zone, bytes[..size])
  if size == room { @open.remove(at) } else { @open[at].room -= size }
  Extent { start, zone, offset, size, zone_class: class }
}

// Erases a zone that has just lost some bytes, if it's closed and they were its last. An open one
// is left to fill, so that a run of small files doesn't cost an erase each.
pub fn Pool.release(edit self, zone: ZoneId, layout: Layout, edit zones: Zones) {
  if zones.states[zone].is_closed and layout.is_vacant(zone) { @recycle(zone, layout, edit zones) }
}

fn Pool.recycle(edit self, zone: ZoneId, layout: Layout, edit zones: Zones) {
  zones.erase(zone, layout)
  @empty.push_back(zone)
}
