// The zones that hold files' bytes. Each is empty, open or closed. This writes, closes and erases
// them when it's told to, and reclaiming.stet decides what to copy.
//
// `unsaved` is always the extents that the call under way has written for its file. They're live,
// though the layout doesn't know of them yet.

import ../drive { Drive, Geometry, ZoneId, ZoneState }
import ../errors { Error }
import ./layout { Extent, Layout, is_any_in }
import ./lifetime { Lifetime }
import ./placement { Activity, OpenZone, Supply }
import ./zones { Zones }

// Files can't have the last empty zone, so that there's always somewhere to copy live bytes to.
const reserved_zones = 1

// Live bytes are copied this many at a time.
const copy_size = 1 << 20

// How many bytes callers have written, how many have been copied to reclaim space, and how many
// zones have been closed early to let another class open one.
pub data Counters { written: Int = 0, copied: Int = 0, closed_early: Int = 0 }

type Purpose = new_bytes | copied_bytes

// Returns how many zones files may have open. One of the drive's is left for the journal.
pub fn slot_count(geometry: Geometry) -> Int { geometry.max_open - 1 }

pub type Pool {
  pub readonly first_zone: ZoneId,
  max_open: Int,
  pub readonly open: List<OpenZone> = [],
  // Zones are used in the order that they were erased, which spreads the wear.
  empty: Deque<ZoneId> = Deque(),
  buffer: List<u8> = [],
  pub readonly counters: Counters = Counters {},
}

// Whether the pool's zones are as it believes, and the journal has at most one open.
pub spec fn Pool.matches(self, zones: Zones) -> Bool {
  @lists(zones.states.size, zones) and @open.size <= @max_open and @others_open(zones) <= 1
}

// Whether `open` has exactly the pool's open zones before `limit`, and `empty` only empty ones.
spec fn Pool.lists(self, limit: Int, zones: Zones) -> Bool {
  empty = @empty.items()
  not zones.has_failed
    and limit <= zones.states.size
    and @max_open == zones.geometry.max_open - 1
    and every it in @open {
      @first_zone <= it.zone < limit
        and zones.states[it.zone].is_open()
        and it.room == zones.geometry.zone_size - zones.states[it.zone].written
    }
    and every zone in @first_zone..limit {
      not zones.states[zone].is_open() or any it in @open { it.zone == zone }
    }
    and every i, a in @open {
      every j, b in @open { i == j or a.zone != b.zone }
    }
    and every zone in empty {
      @first_zone <= zone < limit and zones.states[zone] == ZoneState {}
    }
    and every i, a in empty {
      every j, b in empty { i == j or a != b }
    }
}

pub spec fn Pool.others_open(self, zones: Zones) -> Int { zones.open_count - @open.size }

// Whether it still matches the zones, and has left the journal's alone.
pub spec fn Pool.follows(self, zones: Zones, before: Pool, zones_before: Zones) -> Bool {
  @matches(zones)
    and @first_zone == before.first_zone
    and zones.follows(zones_before, @first_zone, zones.states.size)
    and @others_open(zones) == before.others_open(zones_before)
}

// Whether the extent was written to one of the pool's zones, and is still there.
spec fn Pool.has(self, extent: Extent, zones: Zones) -> Bool {
  @first_zone <= extent.zone < zones.states.size and zones.holds(extent)
}

pub spec fn Pool.has_all(self, extents: [Extent], zones: Zones) -> Bool {
  every it in extents { @has(it, zones) }
}

// Takes over the zones from `first_zone` on, and erases those that hold nothing live.
pub fn Pool.load(first_zone: ZoneId, layout: Layout, edit zones: Zones) -> Pool {
  spec journal_open = (old zones).states[..first_zone].count(it => it.is_open())
  proved require not zones.has_failed, first_zone <= zones.states.size
  claim if succeeds {
    result.first_zone == first_zone
      and zones.follows(old zones, first_zone, zones.states.size)
      and result.others_open(zones) == journal_open
  }

  claim if succeeds and journal_open <= 1 { result.matches(zones) }

  var pool = Pool { first_zone, max_open: slot_count(zones.geometry) }
  classes = zone_classes(first_zone, layout, zones)
  for zone in first_zone..ZoneId(zones.geometry.zone_count) {
    // The zones before this one have been listed, and the rest haven't been touched.
    invariant pool.lists(zone, zones)
      and zones.follows(old zones, first_zone, zone)
      and pool.first_zone == first_zone
    invariant pool.others_open(zones)
      == journal_open + (old zones).states[zone..].count(it => it.is_open())

    if layout.is_vacant(zone) {
      pool.recycle(zone, layout, [], edit zones)
    } else if zones.states[zone].is_open() {
      class = classes[zone] else panic("a zone that isn't vacant has an extent")
      pool.open.push(OpenZone { zone, class, room: zones.room(zone) })
    }
  }

  if pool.open.size > pool.max_open or pool.empty.size < reserved_zones { fail Error.corrupt }
  pool
}

// Returns the class of each zone that holds live bytes, and checks that the drive has those bytes.
fn zone_classes(first_zone: ZoneId, layout: Layout, zones: Zones) -> List<Lifetime?> {
  var classes = List<Lifetime?>.filled(zones.geometry.zone_count, none)
  layout.each_extent(extent => {
    is_stored = extent.offset + extent.size <= zones.states[extent.zone].written
    if extent.zone < first_zone or not is_stored { fail Error.corrupt }
    classes[extent.zone] = extent.zone_class
  })

  classes
}

// Returns the most live bytes that the pool can hold.
pub fn Pool.capacity(self, zones: Zones) -> Int {
  (zones.geometry.zone_count - @first_zone - reserved_zones) * zones.geometry.zone_size
}

// Returns how many bytes can be written before any space has to be reclaimed.
pub fn Pool.room(self, zones: Zones) -> Int { @open.sum(it => Int(it.room)) + @empty_room(zones) }

// Returns how much of that room is in empty zones.
pub fn Pool.empty_room(self, zones: Zones) -> Int {
  (@empty.size - reserved_zones) * zones.geometry.zone_size
}

// This counts the reserve too.
pub fn Pool.empty_count(self) -> Size { @empty.size }

// Returns where this class's zone is in `open`, if it has one.
pub fn Pool.position_of(self, class: Lifetime) -> Size? {
  @open.find_where(it => it.class == class)
}

// Whether as many of the bytes as fit have been written to this class's open zone, if it has one.
pub spec fn Pool.has_joined(self, class: Lifetime, bytes: [u8], zones: Zones) -> Bool {
  if not bytes.is_empty() and @open.any(it => it.class == class) {
    any Drive.write(zone, offset, sent) returned :done {
      any own in @open {
        own.class == class
          and zone == own.zone
          and offset == zones.geometry.zone_size - own.room
          and sent == bytes[..min(bytes.size, own.room)]
      }
    }
  }
}

// Writes as many of the bytes as fit in this class's open zone, and returns where they went.
pub fn Pool.join(
  edit self,
  class: Lifetime,
  start: Int,
  bytes: [u8],
  edit zones: Zones,
) -> Extent? {
  proved require @matches(zones)
  claim if succeeds { @follows(zones, old self, old zones) } else { zones.has_failed }
  claim if succeeds and result is some(extent) { @has(extent, zones) }
  claim if succeeds { (old self).has_joined(class, bytes, old zones) }

  if bytes.is_empty() { return none }
  @fill(try @position_of(class), class, start, bytes, edit zones)
}

// Writes as many of the bytes as fit in the open zone at this position, and returns where they
// went.
pub fn Pool.fill(
  edit self,
  at: Size,
  class: Lifetime,
  start: Int,
  bytes: [u8],
  edit zones: Zones,
) -> Extent {
  proved require @matches(zones), at < @open.size, not bytes.is_empty()
  proved require @open[at].class == class or not @open.any(it => it.class == class)
  claim if succeeds { @follows(zones, old self, old zones) } else { zones.has_failed }
  claim if succeeds { @has(result, zones) and zones.keeps(old zones) }
  claim before Pool.append(class: used) { used == class }

  extent = @continue_zone(at, class, start, bytes, edit zones)
  @counters.written += extent.size
  extent
}

// Writes the bytes that begin at `start` in a file of this class, and adds where they went to
// `unsaved`.
pub fn Pool.write(
  edit self,
  class: Lifetime,
  start: Int,
  bytes: [u8],
  layout: Layout,
  activity: Activity,
  edit unsaved: List<Extent>,
  edit zones: Zones,
) {
  require bytes.size <= @room(zones)
  claim if succeeds and @has_all(old unsaved, old zones) { @has_all(unsaved, zones) }
  proved require @matches(zones)
  claim if succeeds { @follows(zones, old self, old zones) } else { zones.has_failed }
  claim before Pool.append(class: used) { used == class }
  claim before Drive.close(target) { target >= old @first_zone }

  @place(:new_bytes, class, start, bytes, layout, activity, edit unsaved, edit zones)
  @counters.written += bytes.size
}

// Writes the bytes that are in `source` again, and adds where they went to `copies`.
pub fn Pool.copy_from(
  edit self,
  source: Extent,
  class: Lifetime,
  layout: Layout,
  activity: Activity,
  edit copies: List<Extent>,
  edit zones: Zones,
) {
  proved require @matches(zones)
  claim if succeeds { @follows(zones, old self, old zones) } else { zones.has_failed }
  claim if succeeds and @has_all(old copies, old zones) { @has_all(copies, zones) }
  claim if succeeds { zones.keeps(old zones) }
  claim before Pool.append(class: used) { used == class }
  claim Drive.erase never called

  var buffer = @buffer.take(), done = 0
  while done < source.size {
    invariant @follows(zones, old self, old zones)

    (start, size) = (source.start + done, min(copy_size, source.size - done))
    buffer.grow_to(size, 0)

    // The reserve may be in use by now, and only a mount gets it back.
    zones.read(source.zone, source.offset + done, edit buffer[..size]) catch _ { zones.give_up() }
    @place(:copied_bytes, class, start, buffer[..size], layout, activity, edit copies, edit zones)
    @counters.copied += size
    done += size
  }

  @buffer = buffer
}

fn Pool.place(
  edit self,
  purpose: Purpose,
  class: Lifetime,
  start: Int,
  bytes: [u8],
  layout: Layout,
  activity: Activity,
  edit extents: List<Extent>,
  edit zones: Zones,
) {
  proved require @matches(zones)
  claim if succeeds { @follows(zones, old self, old zones) } else { zones.has_failed }
  claim if succeeds and @has_all(old extents, old zones) { @has_all(extents, zones) }
  claim if succeeds and purpose is :copied_bytes { zones.keeps(old zones) }

  var done = 0
  while done < bytes.size {
    invariant @follows(zones, old self, old zones)

    supply = @supply(purpose, bytes.size - done, zones)
    choice = placement.choose(class, @open, supply, activity)
    extent = match choice else panic("room is made before a write") {
      :join(at) | :share(at) => @continue_zone(at, class, start + done, bytes[done..], edit zones)
      :open_new => @open_zone(class, start + done, bytes[done..], edit zones)
      :close_and_open(at) => {
        zone = @open[at].zone
        @close(zone, edit zones)
        @release(zone, layout, extents, edit zones)
        @counters.closed_early += 1
        @open_zone(class, start + done, bytes[done..], edit zones)
      }
    }

    extents.push(extent)
    done += extent.size
  }
}

fn Pool.supply(self, purpose: Purpose, unwritten: Int, zones: Zones) -> Supply {
  free_slots = @max_open - @open.size
  match purpose {
    :copied_bytes => Supply.for_copying(free_slots, @empty.size)
    :new_bytes => Supply {
      free_slots,
      has_empty_zone: @empty.size > reserved_zones,
      spare_room: @room(zones) - unwritten,
    }
  }
}

// Closes a zone if it's open.
pub fn Pool.close(edit self, zone: ZoneId, edit zones: Zones) {
  proved require @matches(zones), @first_zone <= zone < zones.states.size
  claim if succeeds { @follows(zones, old self, old zones) } else { zones.has_failed }
  claim if succeeds and any it in old @open { it.zone == zone } { @open.size < old @open.size }
  claim if succeeds { zones.keeps(old zones) }
  claim every it in @open { (old @open).has(it) }

  zones.close(zone)
  if @open.find_where(it => it.zone == zone) is some(at) { @open.remove(at) }
}

fn Pool.open_zone(
  edit self,
  class: Lifetime,
  start: Int,
  bytes: [u8],
  edit zones: Zones,
) -> Extent {
  proved require @matches(zones), @open.size < @max_open, not bytes.is_empty()
  proved require not @open.any(it => it.class == class)
  claim if succeeds { @follows(zones, old self, old zones) } else { zones.has_failed }
  claim if succeeds { @has(result, zones) and zones.keeps(old zones) }

  zone = @empty.pop_front() else panic("a zone is only opened if one is empty")
  @open.push(OpenZone { zone, class, room: zones.geometry.zone_size })
  @append(@open.size - 1, class, start, bytes, edit zones)
}

fn Pool.continue_zone(
  edit self,
  at: Size,
  class: Lifetime,
  start: Int,
  bytes: [u8],
  edit zones: Zones,
) -> Extent {
  proved require @matches(zones), at < @open.size, not bytes.is_empty()
  proved require @open[at].class == class or not @open.any(it => it.class == class)
  claim if succeeds { @follows(zones, old self, old zones) } else { zones.has_failed }
  claim if succeeds { @has(result, zones) and zones.keeps(old zones) }

  @append(at, class, start, bytes, edit zones)
}

// Writes as many of the bytes as fit in one of the open zones. All of files' bytes go through here,
// whether they're new or copied.
fn Pool.append(
  edit self,
  at: Size,
  class: Lifetime,
  start: Int,
  bytes: [u8],
  edit zones: Zones,
) -> Extent {
  proved require not zones.has_failed, not bytes.is_empty(), at < @open.size
  proved require @open[at].zone < zones.states.size, @open[at].room == zones.room(@open[at].zone)
  proved require zones.states[@open[at].zone].is_open()
    or zones.open_count < zones.geometry.max_open

  // A file joins an open zone of its own class whenever there is one.
  proved require if @open.any(
    it => it.class == class and zones.states.get(it.zone)?.is_open() == true
  ) {
    @open[at].class == class and zones.states[@open[at].zone].is_open()
  }

  claim before Drive.write(target, _, _) { target == (old @open)[at].zone }

  OpenZone { zone, class: zone_class, room } = @open[at]
  size = min(bytes.size, room)
  offset = zones.append(zone, bytes[..size])
  if size == room { @open.remove(at) } else { @open[at].room -= size }
  Extent { start, zone, offset, size, zone_class }
}

// Erases a zone that has just lost some bytes, if it's closed and they were its last. An open one
// is left to fill, so that a run of small files doesn't cost an erase each.
pub fn Pool.release(edit self, zone: ZoneId, layout: Layout, unsaved: [Extent], edit zones: Zones) {
  proved require @matches(zones), @first_zone <= zone < zones.states.size
  claim if succeeds { @follows(zones, old self, old zones) } else { zones.has_failed }
  claim if succeeds and @has_all(unsaved, old zones) { @has_all(unsaved, zones) }
  claim @open == old @open

  if zones.states[zone].is_closed and layout.is_vacant(zone) and not is_any_in(unsaved, zone) {
    @recycle(zone, layout, unsaved, edit zones)
  }
}

fn Pool.recycle(edit self, zone: ZoneId, layout: Layout, unsaved: [Extent], edit zones: Zones) {
  proved require not zones.has_failed, zone < zones.states.size, zone < layout.residents.size
  proved require layout.is_vacant(zone), not is_any_in(unsaved, zone)

  // allow(slow-guard): it looks at one write's extents, for each zone that's erased.
  zones.erase(zone, layout, unsaved)
  @empty.push_back(zone)
}
