// All that's known about the files and their writes. Each change goes through `apply`, both as the
// call is made and as the journal is replayed, so the two can't disagree.
//
// Two other things change it. `take_snapshot` forgets the histories that a checkpoint has no room
// for. And during the mount of an old drive, versions.stet uses what's `internal` here to replay
// its renames and start its series.

import sorted { SortedMap }
import ../drive { Geometry, ZoneId }
import ../errors { Error }
import ./births { Birth }
import ./history { Explanation, Histories, Memory, Source }
import ./layout { Extent, FileId, Layout }
import ./lifetime { Lifetime }
import ./recency { Ages, Recency }
import ./records { Change, Entry, File, Move, folder_of }

pub data Snapshot { entries: List<Entry>, memories: List<Memory>, ages: Ages }

// The most bytes that these take in a saved Snapshot, apart from a file's names.
pub const saved_file_size = 64
pub const saved_extent_size = 32

pub type Catalog {
  geometry: Geometry,
  pub readonly files: Map<FileId, File> = Map(),
  pub readonly ids: SortedMap<Text, FileId> = SortedMap.new(),
  pub readonly layout: Layout,
  internal histories: Histories = Histories.new(),
  pub readonly recency: Recency,
  pub readonly next_id: FileId = 0,
  name_bytes: Int = 0,
}

pub fn Catalog.new(geometry: Geometry) -> Catalog {
  Catalog { geometry, layout: Layout(geometry.zone_count), recency: Recency(geometry) }
}

pub fn is_path(path: Str) -> Bool { path.split('/').all(name => name is not "" | "." | "..") }

// Returns the class for a file that's created now.
pub fn Catalog.lifetime_for(self, path: Str, hint: Lifetime, now: Moment) -> Lifetime {
  @explain(path, hint, now).lifetime
}

pub fn Catalog.new_file(self, path: Str, hint: Lifetime, now: Moment) -> File {
  File { path, hint, lifetime: @lifetime_for(path, hint, now), created: now }
}

pub fn Catalog.explain(self, path: Str, hint: Lifetime, now: Moment) -> Explanation {
  @histories.explain(Source { folder: folder_of(path), hint }, now)
}

pub spec fn Catalog.class_of(self, path: Str, now: Moment) -> Lifetime? {
  @files.get(try @ids.get(path))?.class_at(now)
}

// Returns the most bytes that the entries take in a saved Snapshot.
pub fn Catalog.saved_size(self) -> Int {
  @files.size * saved_file_size + @name_bytes + @layout.extent_count * saved_extent_size
}

// Returns how much of `saved_size` is this file's.
pub fn Catalog.saved_size_of(self, id: FileId) -> Int {
  saved_file_size + @files[id].name_size() + @layout.extent_count_of(id) * saved_extent_size
}

// Fails with `corrupt` if the change doesn't fit the catalog.
pub fn Catalog.apply(edit self, take change: Change) {
  claim @layout.residents.size == old @layout.residents.size
  claim every zone in 0..@layout.residents.size {
    (old change).adds_to(zone) or @layout.keeps_vacant(old @layout, zone)
  }

  // No history changes because of where a file or its bytes go.
  claim if (old change) is :path_changed(_, _) | :extended(_, _, _) | :moved(_, _) {
    identical(@histories, old @histories)
  }

  // Each file still counts in the same history after a rename.
  claim if succeeds and (old change) is :path_changed(_, _) {
    every id, file in old @files { @files.get(id)?.source() == file.source() }
  }

  match take change {
    :created(entry) => @create(entry)
    :extended(id, extents, class) => @append(id, extents, class)
    :path_changed(id, path) => @rename(id, path)
    :deleted(id, now) => @delete(id, now)
    :moved(from, moves) => for move in moves { @relocate(from, move) }
    :replaced(entry) => @replace(entry)
  }
}

fn Catalog.create(edit self, take entry: Entry) {
  Entry { id, file, extents } = take entry
  following_id = id.checked_add(1) else fail Error.corrupt
  if @files.has(id) or @ids.put(file.path, id) is not none { fail Error.corrupt }
  @next_id = max(@next_id, following_id)
  @name_bytes += file.name_size()
  @histories.note_created(file.source(), Birth { at: file.created, id })
  class = file.lifetime
  @files[id] = file
  @append(id, extents, class)
}

fn Catalog.append(edit self, id: FileId, extents: [Extent], class: Lifetime) {
  claim @layout.residents.size == old @layout.residents.size
  claim every zone in 0..@layout.residents.size {
    extents.any(it => it.zone == zone) or @layout.keeps_vacant(old @layout, zone)
  }

  if not @files.has(id) { fail Error.corrupt }
  for extent in extents {
    if not @can_hold(extent) or extent.start != @layout.size_of(id) { fail Error.corrupt }
    @layout.add(id, extent)
  }

  @recency.note_written(class, extents)
}

fn Catalog.can_hold(self, extent: Extent) -> Bool {
  extent.zone < @geometry.zone_count
    and extent.size > 0
    and @layout.live[extent.zone] + extent.size <= @geometry.zone_size
}

fn Catalog.rename(edit self, id: FileId, take path: Text) {
  file = @files.get(id) else fail Error.corrupt
  @rewrite(id, file.renamed(path))
}

// Gives a file a new record, whose path no file has.
internal fn Catalog.rewrite(edit self, id: FileId, take renamed: File) {
  edit file = @files[id]
  if @ids.put(renamed.path, id) is not none { fail Error.corrupt }
  _ = @ids.remove(file.path)
  @name_bytes += renamed.name_size() - file.name_size()
  file = renamed
}

fn Catalog.delete(edit self, id: FileId, now: Moment) {
  file = @files.swap_remove(id) else fail Error.corrupt
  _ = @ids.remove(file.path)
  @name_bytes -= file.name_size()
  @layout.remove(id)
  @histories.note_deleted(file.source(), Birth { at: file.created, id }, now)
}

// The old file goes first, so that the two never count towards a history's peak together.
fn Catalog.replace(edit self, take entry: Entry) {
  spec new = old entry
  spec gone = (old @ids).get(new.file.path)

  // Each of the two files is counted once, in its own history.
  claim if succeeds {
    Histories.note_deleted.calls.size == 1 and Histories.note_created.calls.size == 1
  }

  claim before Histories.note_deleted(_, source, birth, at) {
    gone is some(id)
      and (old @files).get(id) is some(file)
      and source == file.source()
      and birth == Birth { at: file.created, id }
      and at == new.file.created
  }

  claim before Histories.note_created(_, source, birth) {
    Histories.note_deleted returned _
      and source == new.file.source()
      and birth == Birth { at: new.file.created, id: new.id }
  }

  // No other file's record changes.
  claim if succeeds { @files.get(new.id) == new.file }
  claim if succeeds {
    every id, file in old @files { gone == id or @files.get(id) == file }
  }

  id = @ids.get(entry.file.path) else fail Error.corrupt
  @delete(id, entry.file.created)
  @create(entry)
}

fn Catalog.relocate(edit self, from: ZoneId, move: Move) {
  claim @layout.residents.size == old @layout.residents.size
  claim every zone in 0..@layout.residents.size {
    move.copies.any(it => it.zone == zone) or @layout.keeps_vacant(old @layout, zone)
  }

  is_resident = @layout.residents.get(from) is some(ids) and ids.has(move.id)
  if not is_resident or not move.copies.all(extent => extent.zone != from and @can_hold(extent)) {
    fail Error.corrupt
  }

  if covered(move.copies) != covered(@layout.extents_in(move.id, from)) { fail Error.corrupt }
  @layout.relocate(move.id, from, move.copies)
  @recency.note_placed(move.class, move.copies)
}

// Returns the ranges of a file that these extents hold, however they're split.
fn covered(extents: [Extent]) -> List<(Int, Int)> {
  var ranges = List<(Int, Int)>()
  for extent in extents {
    if edit ranges.last() is some(last) and last.1 == extent.start {
      last.1 = extent.end()
    } else {
      ranges.push((extent.start, extent.end()))
    }
  }

  ranges
}

// Histories that don't fit in `history_budget` bytes are left out, and forgotten here too.
pub fn Catalog.take_snapshot(edit self, history_budget: Int) -> Snapshot {
  Snapshot {
    entries: @files.map((id, file) => Entry { id, file, extents: @layout.extents_of(id) }),
    memories: @histories.trim_to(history_budget),
    ages: @recency.ages(@layout),
  }
}

pub fn Catalog.restore(geometry: Geometry, take snapshot: Snapshot) -> Catalog {
  claim if succeeds { result.layout.residents.size == geometry.zone_count }

  var catalog = Catalog(geometry)
  for entry in take snapshot.entries { catalog.create(entry) }
  for memory in snapshot.memories { catalog.histories.restore(memory) }
  catalog.recency = Recency.restore(geometry, snapshot.ages, catalog.layout)
  catalog
}
