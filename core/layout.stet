// Where each file's bytes are, and which files each zone holds.

import ../drive { ZoneBytes, ZoneId }
import ./lifetime { Lifetime }

pub type FileId = Int

// No drive is larger than this.
pub type FileOffset = Int where 0 <= it <= 1 << 62

// Some of a file's bytes, which begin at `start` in the file and at `offset` in the zone. The
// zone's class is saved here, since the drive has nowhere to keep it.
pub data Extent {
  start: FileOffset,
  zone: ZoneId,
  offset: ZoneBytes,
  size: ZoneBytes,
  zone_class: Lifetime,
}

pub fn Extent.end(self) -> Int { @start + @size }

pub fn is_any_in(extents: [Extent], zone: ZoneId) -> Bool { extents.any(it => it.zone == zone) }

// An extent without its zone.
data Span { start: FileOffset, offset: ZoneBytes, size: ZoneBytes }

fn Span.end(self) -> Int { @start + @size }

// Consecutive extents of a file that are all in one zone. Files that are appended to in turn have
// millions of extents but few stretches, so reclaiming a zone needn't go through them all.
data Stretch { zone: ZoneId, zone_class: Lifetime, spans: List<Span> }

fn Stretch.of(extent: Extent) -> Stretch {
  Extent { start, zone, offset, size, zone_class } = extent
  Stretch { zone, zone_class, spans: [Span { start, offset, size }] }
}

fn Stretch.start(self) -> Int { @spans[0].start }
fn Stretch.end(self) -> Int { @spans[@spans.size - 1].end() }

fn Stretch.extent(self, span: Span) -> Extent {
  Span { start, offset, size } = span
  Extent { start, zone: @zone, offset, size, zone_class: @zone_class }
}

fn Stretch.extents(self) -> List<Extent> { @spans.map(span => @extent(span)) }

pub type Layout {
  // Each file's stretches are in order, with no gaps. An empty file has no entry.
  stretches: Map<FileId, List<Stretch>>,
  // For each zone, the files that have bytes in it, and how many bytes that is in all.
  pub readonly residents: List<Set<FileId>>,
  pub readonly live: List<Int>,
  pub readonly live_total: Int = 0,
  pub readonly extent_count: Int = 0,
}
  claim every id, stretches in @stretches {
    every stretch in stretches {
      stretch.zone < @residents.size and @residents[stretch.zone].has(id)
    }
  }

pub fn Layout.new(zone_count: Size) -> Layout {
  Layout {
    stretches: Map(),
    residents: List.filled(zone_count, Set<FileId>()),
    live: List.filled(zone_count, 0),
  }
}

pub spec fn Layout.has_bytes_in(self, zone: ZoneId) -> Bool {
  any _, stretches in @stretches {
    any stretch in stretches { stretch.zone == zone }
  }
}

pub fn Layout.is_vacant(self, zone: ZoneId) -> Bool {
  claim if result { not @has_bytes_in(zone) }

  @residents[zone].is_empty()
}

pub fn Layout.is_vacant_below(self, limit: ZoneId) -> Bool {
  limit <= @residents.size and every zone in 0..Int(limit) { @residents[zone].is_empty() }
}

// Whether a zone that was vacant still is.
pub spec fn Layout.keeps_vacant(self, before: Layout, zone: Int) -> Bool {
  not (0 <= zone < before.residents.size and before.residents[zone].is_empty())
    or (zone < @residents.size and @residents[zone].is_empty())
}

fn Layout.stretches_of(self, id: FileId) -> [Stretch] {
  stretches = @stretches.get(id) else return []
  stretches
}

pub fn Layout.size_of(self, id: FileId) -> Int { @stretches_of(id).last()?.end() else 0 }

// A zone may be listed more than once.
pub fn Layout.zones_of(self, id: FileId) -> List<ZoneId> {
  claim every zone in result { zone < @residents.size and @residents[zone].has(id) }

  @stretches_of(id).map(it => it.zone)
}

pub fn Layout.extents_of(self, id: FileId) -> List<Extent> {
  @stretches_of(id).flat_map(it => it.extents())
}

pub fn Layout.extents_in(self, id: FileId, zone: ZoneId) -> List<Extent> {
  @stretches_of(id).flat_map(it => if it.zone == zone { it.extents() } else { List<Extent>() })
}

// Returns the extent that has a file's byte, or none if the file ends before it.
pub fn Layout.extent_at(self, id: FileId, position: Int) -> Extent? {
  stretches = @stretches_of(id)
  stretch = try stretches.get(stretches.partition_point(it => it.end() <= position))
  stretch.extent(stretch.spans[stretch.spans.partition_point(it => it.end() <= position)])
}

pub fn Layout.each_extent<E>(self, visit: fn(Extent) fails E) fails E {
  for _, stretches in @stretches {
    for stretch in stretches {
      for span in stretch.spans { visit(stretch.extent(span)) }
    }
  }
}

// Adds an extent at the end of a file.
pub fn Layout.append(edit self, id: FileId, extent: Extent) {
  claim @residents.size == old @residents.size
  claim every zone in 0..@residents.size { zone == extent.zone or @keeps_vacant(old self, zone) }

  @residents[extent.zone].add(id)
  @live[extent.zone] += extent.size
  @live_total += extent.size
  @extent_count += 1
  push_joined(edit @stretches.get_or_insert(id, []), Stretch.of(extent), edit @extent_count)
}

pub fn Layout.remove(edit self, id: FileId) {
  claim @residents.size == old @residents.size
  claim every zone in 0..@residents.size { @keeps_vacant(old self, zone) }

  stretches = @stretches.swap_remove(id) else return
  for stretch in stretches {
    size = stretch.end() - stretch.start()
    @residents[stretch.zone].swap_remove(id)
    @live[stretch.zone] -= size
    @live_total -= size
    @extent_count -= stretch.spans.size
  }
}

// Puts `copies` in the place of all that the file has in one zone.
pub fn Layout.relocate(edit self, id: FileId, from: ZoneId, copies: [Extent]) {
  claim @residents.size == old @residents.size
  claim every zone in 0..@residents.size {
    copies.any(it => it.zone == zone) or @keeps_vacant(old self, zone)
  }

  var stretches = @stretches.swap_remove(id) else return
  var count = @extent_count + copies.size
  count -= stretches.sum(it => if it.zone == from { it.spans.size } else { 0 })
  stretches.retain(it => it.zone != from)
  stretches.append(copies.map(Stretch.of))
  stretches.sort_by(it => it.start())
  after = joined(stretches, edit count)

  for copied in copies {
    @live[copied.zone] += copied.size
    @live[from] -= copied.size
  }

  @residents[from].swap_remove(id)
  add_resident(edit @residents, id, after)
  @stretches[id] = after
  @extent_count = count
}

fn add_resident(edit residents: [Set<FileId>], id: FileId, stretches: [Stretch]) {
  claim every stretch in stretches {
    stretch.zone < residents.size and residents[stretch.zone].has(id)
  }

  claim every zone, ids in old residents {
    every other in ids { residents[zone].has(other) }
  }

  claim every zone, ids in old residents {
    stretches.any(it => it.zone == zone) or identical(residents[zone], ids)
  }

  for stretch in stretches { residents[stretch.zone].add(id) }
}

fn joined(take stretches: List<Stretch>, edit extent_count: Int) -> List<Stretch> {
  claim every stretch in result { (old stretches).any(it => it.zone == stretch.zone) }

  var out = List<Stretch>()
  for stretch in take stretches { push_joined(edit out, stretch, edit extent_count) }
  out
}

// Adds the stretch that comes next in a file. If two extents now touch, they become one.
fn push_joined(edit stretches: List<Stretch>, take next: Stretch, edit extent_count: Int) {
  claim every at, stretch in stretches {
    stretch.zone
      == if at < (old stretches).size { (old stretches)[at].zone } else { (old next).zone }
  }

  if edit stretches.last() is some(last) and last.zone == next.zone {
    for span in next.spans {
      if edit last.spans.last() is some(before) and before.offset + before.size == span.offset {
        before.size += span.size
        extent_count -= 1
      } else {
        last.spans.push(span)
      }
    }
  } else {
    stretches.push(next)
  }
}
