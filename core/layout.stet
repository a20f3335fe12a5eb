// Where each file's bytes are, and which files each zone holds.

import ../drive { ZoneBytes, ZoneId }
import ./lifetime { Lifetime }

pub type FileId = Int

// No drive is larger than this.
pub type FileOffset = Int where 0 <= it <= 1 << 62

// A run of a file's bytes, which begins at `start` in the file and at `offset` in the zone. The
// zone's class is saved here, since the drive has nowhere to keep it.
pub data Extent {
  start: FileOffset,
  zone: ZoneId,
  offset: ZoneBytes,
  size: ZoneBytes,
  zone_class: Lifetime,
}

pub fn Extent.end(self) -> Int { @start + @size }

pub type Layout {
  // Each file's extents are in order, with no gaps. An empty file may have no entry.
  pub readonly extents: Map<FileId, List<Extent>>,
  // For each zone, the files that have bytes in it, and how many bytes that is in all.
  pub readonly residents: List<Set<FileId>>,
  pub readonly live: List<Int>,
  pub readonly live_total: Int = 0,
  pub readonly extent_count: Int = 0,
}
  claim every id, extents in @extents {
    every extent in extents {
      extent.zone < @residents.size and @residents[extent.zone].has(id)
    }
  }

pub fn Layout.new(zone_count: Size) -> Layout {
  Layout {
    extents: Map(),
    residents: List.filled(zone_count, Set<FileId>()),
    live: List.filled(zone_count, 0),
  }
}

pub spec fn Layout.has_bytes_in(self, zone: ZoneId) -> Bool {
  any _, extents in @extents {
    any extent in extents { extent.zone == zone }
  }
}

pub fn Layout.is_vacant(self, zone: ZoneId) -> Bool {
  claim if result { not @has_bytes_in(zone) }

  @residents[zone].is_empty()
}

pub fn Layout.extents_of(self, id: FileId) -> [Extent] {
  extents = @extents.get(id) else return []
  extents
}

pub fn Layout.size_of(self, id: FileId) -> Int { @extents_of(id).last()?.end() else 0 }

// Adds an extent at the end of a file.
pub fn Layout.append(edit self, id: FileId, extent: Extent) {
  @residents[extent.zone].add(id)
  @live[extent.zone] += extent.size
  @live_total += extent.size
  edit extents = @extents.get_or_insert(id, [])
  if edit extents.last() is some(last) and is_continued_by(last, extent) {
    last.size += extent.size
  } else {
    extents.push(extent)
    @extent_count += 1
  }
}

fn is_continued_by(first: Extent, second: Extent) -> Bool {
  first.zone == second.zone
    and first.offset + first.size == second.offset
    and first.end() == second.start
}

pub fn Layout.remove(edit self, id: FileId) {
  extents = @extents.swap_remove(id) else return
  for extent in extents {
    @residents[extent.zone].swap_remove(id)
    @live[extent.zone] -= extent.size
    @live_total -= extent.size
  }

  @extent_count -= extents.size
}

// Puts `copies` in the place of all that the file has in one zone.
pub fn Layout.relocate(edit self, id: FileId, from: ZoneId, copies: [Extent]) {
  before = @extents.swap_remove(id) else return
  after = joined((before.filter(extent => extent.zone != from) + copies).sorted_by(it => it.start))
  @residents[from].swap_remove(id)
  for copied in copies {
    @live[copied.zone] += copied.size
    @live[from] -= copied.size
  }

  add_resident(edit @residents, id, copies)
  @extent_count += after.size - before.size
  @extents[id] = after
}

fn add_resident(edit residents: [Set<FileId>], id: FileId, extents: [Extent]) {
  claim every extent in extents {
    extent.zone < residents.size and residents[extent.zone].has(id)
  }

  claim every zone, ids in old residents {
    every other in ids { residents[zone].has(other) }
  }

  for extent in extents { residents[extent.zone].add(id) }
}

fn joined(extents: [Extent]) -> List<Extent> {
  claim every part in result {
    any extent in extents { extent.zone == part.zone }
  }

  var out = List<Extent>()
  for extent in extents {
    if edit out.last() is some(last) and is_continued_by(last, extent) {
      last.size += extent.size
    } else {
      out.push(extent)
    }
  }

  out
}
