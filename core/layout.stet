// Where each file's bytes are, and which files each zone holds.

import sorted { SortedMap }
import ../drive { ZoneBytes, ZoneId }
import ./lifetime { Lifetime }

pub type FileId = Int

// No drive is larger than this.
pub type FileOffset = Int where 0 <= it <= 1 << 62

// Some of a file's bytes, which begin at `start` in the file and at `offset` in the zone. README.md
// calls this a piece. The zone's class is saved here, since the drive has nowhere to keep it.
pub data Extent {
  start: FileOffset,
  zone: ZoneId,
  offset: ZoneBytes,
  size: ZoneBytes,
  zone_class: Lifetime,
}

pub fn Extent.end(self) -> Int { @start + @size }

pub fn is_any_in(extents: [Extent], zone: ZoneId) -> Bool { extents.any(it => it.zone == zone) }

// An extent without its zone.
data Span { start: FileOffset, offset: ZoneBytes, size: ZoneBytes }

fn Span.end(self) -> Int { @start + @size }

// All that one file has in one zone. The spans are in the file's order.
pub type Holding { zone_class: Lifetime, spans: List<Span> = [] }

fn Holding.size(self) -> Int { @spans.sum(it => Int(it.size)) }

// Returns how many spans lie wholly before this position in the file.
fn Holding.count_before(self, position: Int) -> Size {
  @spans.partition_point(it => it.end() <= position)
}

fn Holding.extent(self, zone: ZoneId, span: Span) -> Extent {
  Span { start, offset, size } = span
  Extent { start, zone, offset, size, zone_class: @zone_class }
}

// A file may have bytes in every zone, so reclaiming one mustn't look at what it has in the others.
pub type Layout {
  // For each zone, the files that have bytes in it, and how many bytes that is in all.
  pub readonly residents: List<Map<FileId, Holding>>,
  pub readonly live: List<Int>,
  // A stretch is consecutive bytes of a file that are all in one zone. This has the zone of each,
  // by its file and its start. Files that are appended to in turn have many extents in a stretch.
  stretches: SortedMap<(FileId, Int), ZoneId> = SortedMap.new(),
  pub readonly live_total: Int = 0,
  pub readonly extent_count: Int = 0,
}
  claim @stretches.is_valid()
  claim every entry in @stretches.entries() {
    entry.value < @residents.size
      and @residents[entry.value].get(entry.key.0) is some(holding)
      and holding.spans.any(it => it.start == entry.key.1)
  }

pub fn Layout.new(zone_count: Size) -> Layout {
  Layout {
    residents: List.filled(zone_count, Map<FileId, Holding>()),
    live: List.filled(zone_count, 0),
  }
}

pub spec fn Layout.has_bytes_in(self, zone: ZoneId) -> Bool {
  any entry in @stretches.entries() { entry.value == zone }
}

pub fn Layout.is_vacant(self, zone: ZoneId) -> Bool {
  claim if result { not @has_bytes_in(zone) }

  @residents[zone].is_empty()
}

pub fn Layout.occupied_zones(self) -> List<ZoneId> {
  var zones = List<ZoneId>()
  for zone in 0..ZoneId(@residents.size) {
    if not @is_vacant(zone) { zones.push(zone) }
  }

  zones
}

pub fn Layout.is_vacant_below(self, limit: ZoneId) -> Bool {
  limit <= @residents.size and every zone in 0..Int(limit) { @residents[zone].is_empty() }
}

// Whether a zone that was vacant still is.
pub spec fn Layout.keeps_vacant(self, before: Layout, zone: Int) -> Bool {
  not (0 <= zone < before.residents.size and before.residents[zone].is_empty())
    or (zone < @residents.size and @residents[zone].is_empty())
}

// Returns the stretches of a file that start at or before a position.
fn Layout.stretches_of(
  self,
  id: FileId,
  up_to: Int = Int.max_value(),
) -> sorted.Iter<(FileId, Int), ZoneId> {
  @stretches.iter().at_least((id, 0)).at_most((id, up_to))
}

pub fn Layout.size_of(self, id: FileId) -> Int {
  last = @stretches_of(id).descending().first() else return 0
  spans = @residents[last.value][id].spans
  spans[spans.size - 1].end()
}

// A zone may be listed more than once.
pub fn Layout.zones_of(self, id: FileId) -> List<ZoneId> {
  claim every zone in result { zone < @residents.size and @residents[zone].has(id) }

  @stretches_of(id).map((_, zone) => zone)
}

pub fn Layout.extents_of(self, id: FileId) -> List<Extent> {
  var extents = List<Extent>()
  while @extent_at(id, extents.last()?.end() else 0) is some(next) { extents.push(next) }
  extents
}

pub fn Layout.extent_count_of(self, id: FileId) -> Int {
  Set.of(@zones_of(id)).keys().sum(zone => @residents[zone][id].spans.size)
}

pub fn Layout.extents_in(self, id: FileId, zone: ZoneId) -> List<Extent> {
  holding = @residents[zone].get(id) else return []
  holding.spans.map(span => holding.extent(zone, span))
}

// Returns the extent that has a file's byte, or none if the file ends before it.
pub fn Layout.extent_at(self, id: FileId, position: Int) -> Extent? {
  zone = (try @stretches_of(id, position).descending().first()).value
  holding = @residents[zone][id]
  holding.extent(zone, try holding.spans.get(holding.count_before(position)))
}

pub fn Layout.each_extent<E>(self, visit: fn(Extent) fails E) fails E {
  for zone, holdings in @residents {
    for _, holding in holdings {
      for span in holding.spans { visit(holding.extent(ZoneId(zone), span)) }
    }
  }
}

// Gives a file bytes that it lacks. If they touch the extent before them, the two become one.
pub fn Layout.add(edit self, id: FileId, extent: Extent) {
  claim @residents.size == old @residents.size
  claim every zone in 0..@residents.size { zone == extent.zone or @keeps_vacant(old self, zone) }

  Extent { start, zone, offset, size, zone_class } = extent
  @live[zone] += size
  @live_total += size

  edit holding = @residents[zone].get_or_insert_by(id, () => Holding { zone_class })
  at = holding.count_before(start)
  if at == 0 or holding.spans[at - 1].end() != start {
    _ = @stretches.put((id, start), zone)
  } else if holding.spans[at - 1].offset + holding.spans[at - 1].size == offset {
    holding.spans[at - 1].size += size
    return
  }

  holding.spans.insert(at, Span { start, offset, size })
  @extent_count += 1
}

pub fn Layout.remove(edit self, id: FileId) {
  claim @residents.size == old @residents.size
  claim every zone in 0..@residents.size { @keeps_vacant(old self, zone) }

  for zone in @zones_of(id) { @evict(id, zone) }
}

// Puts `copies` in the place of all that the file has in one zone.
pub fn Layout.relocate(edit self, id: FileId, from: ZoneId, copies: [Extent]) {
  claim @residents.size == old @residents.size
  claim every zone in 0..@residents.size {
    copies.any(it => it.zone == zone) or @keeps_vacant(old self, zone)
  }

  @evict(id, from)
  for extent in copies { @add(id, extent) }
}

// Takes away all that the file has in one zone.
fn Layout.evict(edit self, id: FileId, zone: ZoneId) {
  holding = @residents[zone].swap_remove(id) else return
  for done, span in holding.spans {
    invariant @stretches.is_valid()
    invariant every entry in @stretches.entries() {
      (old @stretches).entries().has(entry)
        and not holding.spans[..done].any(it => entry.key == (id, it.start))
    }

    _ = @stretches.remove((id, span.start))
  }

  @live[zone] -= holding.size()
  @live_total -= holding.size()
  @extent_count -= holding.spans.size
}
