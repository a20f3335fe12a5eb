import bytes { Bytes }
import ../bench/common { in_letters }
import ./history { Deletions }
import ./versions { SavedSnapshot }

pub const geometry = Geometry { zone_count: 4, zone_size: 100, max_open: 2 }

fn entry_of(id: FileId, path: Str, take extents: List<Extent> = []) -> Entry {
  file = File { path, hint: :years, lifetime: :years, created: Moment.epoch() }
  Entry { id, file, extents }
}

pub fn created(id: FileId, path: Str, take extents: List<Extent> = []) -> Change {
  :created(entry_of(id, path, extents))
}

pub fn extent(start: Int, zone: ZoneId, size: u8) -> Extent {
  Extent { start, zone, offset: 0, size, zone_class: :years }
}

test is_path {
  "a"        => true
  "raw/a.h5" => true
  "raw/..a"  => true
  ""         => false
  "/a"       => false
  "a/"       => false
  "a//b"     => false
  "a/./b"    => false
  "a/../b"   => false
}

test "a snapshot restores the files and the folders' histories" {
  var catalog = Catalog(geometry)
  for id in 0..6 { catalog.apply(created(id, "temp/{id}")) }
  for id in 0..5 { catalog.apply(:deleted(id, Moment.epoch() + 1m)) }
  catalog.apply(:extended(5, [extent(0, 2, 100), extent(100, 3, 7)], :years))

  restored = Catalog.restore(geometry, catalog.take_snapshot(1000))
  expect restored.files == catalog.files and restored.layout == catalog.layout
  expect restored.ids.keys() == ["temp/5"] and restored.saved_size() == catalog.saved_size()
  expect restored.lifetime_for("temp/new", :years, Moment.epoch()) == :minutes
  expect restored.lifetime_for("temp/inner/new", :years, Moment.epoch()) == :years
}

test "a replaced file gives back all that it took, even if it was renamed and returned to a zone" {
  var catalog = Catalog(geometry)
  catalog.apply(created(0, "in/a", [extent(0, 2, 10), extent(10, 3, 10), extent(20, 2, 10)]))
  catalog.apply(:path_changed(0, "a"))
  expect catalog.saved_size_of(0) == 64 + 1 + 2 + 3 * 32

  catalog.apply(:replaced(entry_of(1, "a", [extent(0, 1, 7)])))
  expect catalog.files.keys() == [1] and catalog.ids.get("a") == 1
  expect catalog.layout.live == [0, 7, 0, 0] and catalog.saved_size() == 64 + 1 + 32
}

test "a change that doesn't fit is corrupt" {
  var catalog = Catalog(geometry)
  catalog.apply(created(0, "a", [extent(0, 2, 60)]))
  change = each(
    created(0, "b"),
    created(1, "a"),
    created(1, "b", [extent(0, 4, 1)]),
    created(1, "b", [extent(0, 2, 41)]),
    Change.extended(0, [extent(61, 3, 1)], :years),
    Change.extended(1, [], :years),
    Change.path_changed(1, "b"),
    Change.path_changed(0, "a"),
    Change.deleted(1, Moment.epoch()),
    Change.replaced(entry_of(1, "b")),
    Change.replaced(entry_of(1, "a", [extent(0, 4, 1)])),
    Change.moved(1, [Move { id: 0, copies: [extent(0, 3, 60)], class: :years }]),
    Change.moved(2, [Move { id: 0, copies: [extent(0, 3, 59)], class: :years }]),
    Change.moved(2, [Move { id: 0, copies: [extent(1, 3, 60)], class: :years }]),
  )
  expect catalog.apply(change) fails :corrupt
}

test "a snapshot that lacks a zone's age, or has one too many, is corrupt" {
  var catalog = Catalog(geometry)
  catalog.apply(created(0, "a", [extent(0, 2, 60)]))
  ages = Ages { zones: List.filled(each(0, 2), 0) }
  expect Catalog.restore(geometry, Snapshot { ..catalog.take_snapshot(0), ages }) fails :corrupt
}

data Saved is Bytes { snapshot: SavedSnapshot }

// The journal's room is shared out by these sizes, so they mustn't be too small for any value.
test "the largest values fit in the sizes that are set aside for them" {
  far = Moment.from_seconds(576_460_752_303)
  largest = Extent {
    start: 1 << 62,
    zone: 0xffff_ffff,
    offset: 1 << 40,
    size: 1 << 40,
    zone_class: :years,
  }

  // A longer name takes more bytes to give its length.
  path = "p".repeat(each(1, 70_000))
  origin: Text? = each(none, some(""), some(copy path))
  names = path.size + (origin?.size else 0)
  file = File { path, hint: :years, lifetime: :years, created: far, origin }
  extent_count = each(0, 1, 300)
  entry = Entry { id: Int.max_value(), file, extents: List.filled(extent_count, largest) }
  var histories = Histories.new()
  for i in 0..1000 {
    deletions = Deletions { counts: [1 << 56; 6], peak: 1 << 56, latest: far }
    source = Source { folder: "{i}", hint: :years, is_series: i % 2 == 0 }
    histories.restore(Memory { source, deletions })
  }

  snapshot = SavedSnapshot { entries: List.filled(100, entry), memories: [] }
  expect bytes.encode(Saved { snapshot }).size
    <= 100 * (saved_file_size + names + extent_count * saved_extent_size)

  // Each extent could be the only one in its zone, whose age may take a quarter as much again.
  ages = Ages { zones: List.filled(100 * extent_count, 1 << 62) }
  expect bytes.encode(Saved { snapshot: SavedSnapshot { ..snapshot, ages } }).size
    <= 100 * (saved_file_size + names + extent_count * saved_extent_size * 5 / 4)

  memories = histories.trim_to(20_000)
  expect bytes.encode(Saved { snapshot: SavedSnapshot { entries: [], memories } }).size <= 20_000
}

type Few = Int where 0 <= it <= 8

// Its files were all created at the same moment. Some were renamed to the shortest of paths, and
// some were deleted at the age of a class.
data Folder {
  name_size: u8,
  series: Few?,
  hint: Lifetime,
  living: Few,
  renamed: Few,
  deleted: Few,
  deleted_at: Lifetime,
}

fn Folder.path(self, number: Int, name: Int) -> Text {
  if @series is some(size) {
    return "{"s".repeat(size)}{"0".repeat(@name_size)}{number}/{name}"
  }

  // Capitals keep the number apart from the padding.
  "{in_letters(number).upper_ascii()}{"f".repeat(@name_size)}/{name}"
}

test "what a checkpoint forgets may leave a folder to its series or its hint, and nothing else" (
  folders: List<Folder>,
) {
  var catalog = Catalog(geometry)
  for number, folder in folders {
    for name in 0..folder.living + folder.deleted {
      id = catalog.next_id
      path = folder.path(number, name)
      file = File { path, hint: folder.hint, lifetime: folder.hint, created: Moment.epoch() }
      catalog.apply(:created(Entry { id, file, extents: [] }))
      if name < folder.renamed { catalog.apply(:path_changed(id, "{id}")) }
      if name >= folder.living {
        catalog.apply(:deleted(id, Moment.epoch() + folder.deleted_at.starts_at))
      }
    }
  }

  // Histories get half as much of the journal as files do, so this is the least that they can have.
  before = copy catalog
  _ = catalog.take_snapshot(catalog.saved_size() / 2)
  for number, folder in folders {
    for age in Lifetime.all {
      (path, now) = (folder.path(number, 0), Moment.epoch() + age.starts_at)
      class = catalog.lifetime_for(path, folder.hint, now)
      if class == before.lifetime_for(path, folder.hint, now) { continue }

      expect folder.living < 4
      expect class == folder.hint
        or class == before.lifetime_for(folder.path(folders.size, 0), folder.hint, now)
    }
  }
}
