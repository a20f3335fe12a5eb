import ../drive { Drive, ZoneBytes }
import ../simulated { Progress, SimulatedDrive }
import ../tests/helpers { pattern }
import ../zonefiles { Volume }
import ./layout { Extent }
import ./recency { Ages }
import ./records { Entry, File }

// Each half is four zones, so frames often cross from one to the next.
fn small_drive() -> SimulatedDrive {
  SimulatedDrive(Geometry { zone_count: 10, zone_size: 256, max_open: 2 })
}

fn format() {
  var zones = Zones.load(), catalog = Catalog(zones.geometry)
  _ = Journal.create(4, edit catalog, edit zones)
}

// Change 2n creates file n, and change 2n + 1 deletes the one before it.
fn nth_change(n: Int) -> Change {
  if n % 2 == 1 and n > 1 { return :deleted(n / 2 - 1, Moment.epoch()) }
  if n == 1 { return :extended(0, [], :days) }
  file = File { path: "file-{n / 2}", hint: :days, lifetime: :days, created: Moment.epoch() }
  :created(Entry { id: n / 2, file, extents: [] })
}

// Mounts, makes the changes from `next` up to `to`, and counts in `next` those that were saved.
fn commit_up_to(edit next: Int, to: Int) {
  var zones = Zones.load()
  var (journal, catalog) = Journal.load(Survey.load())
  journal.erase_other_half(catalog.layout, edit zones)
  while next < to {
    journal.commit(nth_change(next), edit catalog, edit zones)
    if zones.open_count > 1 { panic("the journal keeps to one open zone") }
    next += 1
  }
}

fn saved_paths() -> List<Text> { Journal.load(Survey.load()).1.ids.keys() }

fn paths_after(count: Int) -> List<Text> {
  var catalog = Catalog(small_drive().shape)
  for n in 0..count { catalog.apply(nth_change(n)) }
  catalog.ids.keys()
}

test "changes are read back, through several checkpoints" with Drive = small_drive() {
  expect saved_paths() fails :not_formatted
  format()
  var next = 0
  for count in 1..150 {
    commit_up_to(edit next, count)
    expect saved_paths() == paths_after(count)
  }

  expect Journal.load(Survey.load()).0.generation > 4 and Drive.violations.is_empty()
}

test "a power cut at any point loses at most the change that it cuts off" {
  var drive = small_drive(), next = 0
  with Drive = edit drive { format() }
  drive.cut_power_after(each(0..70), each(Progress.all))
  with Drive = edit drive { expect commit_up_to(edit next, 80) fails :drive_failed }

  drive.restore_power()
  with Drive = edit drive {
    if saved_paths() != paths_after(next) { next += 1 }
    expect saved_paths() == paths_after(next)
    commit_up_to(edit next, 100)
    expect saved_paths() == paths_after(100)
  }

  expect drive.violations.is_empty()
}

// Flips one bit of what's read from the first zone.
type Damaged { at: Int }

Damaged is Drive {
  forward geometry, report, write, close, erase

  fn read(self, zone: ZoneId, offset: ZoneBytes, edit out: [u8]) -> Drive.read {
    answer = Drive.read(zone, offset, edit out)
    if zone == 0 and offset <= @at < offset + out.size { out[@at - offset] ^= 0x10 }
    answer
  }
}

test "damage to any byte is reported, and isn't taken for a power cut" with Drive = small_drive() {
  format()
  var next = 0
  commit_up_to(edit next, 3)
  for at in 0..Zones.load().states[0].written {
    with Drive = Damaged { at } { expect saved_paths() fails :corrupt }
  }
}

test "a label and a checkpoint's other fields fit in an eighth of the smallest half" {
  zone_size = each(1, min_half_size)
  geometry = Geometry { zone_count: 1 << 22, zone_size, max_open: 1 << 16 }
  ages = Ages { classes: [64 * zone_size - 1; 6] }
  snapshot = SavedSnapshot { entries: [], memories: [], has_series: true, ages }
  zones_per_half = min_half_size / zone_size

  var frames = List<u8>()
  add_frame(label_of(geometry), edit frames)
  add_frame(Checkpoint { generation: 1 << 40, geometry, zones_per_half, snapshot }, edit frames)
  expect frames.size <= Share.header.of(min_half_size)
}

test "a journal with stray bytes after its end is corrupt" with Drive = small_drive() {
  format()
  expect Drive.write(2, 0, pattern(each(1, 256))) is :done
  expect Volume.mount() fails :corrupt
}

test "a journal that puts a file in one of its own zones is corrupt" with Drive = small_drive() {
  format()
  var zones = Zones.load()
  var (journal, catalog) = Journal.load(Survey.load())
  extent = Extent { start: 0, zone: each(0, 1), offset: 0, size: 1, zone_class: :days }
  for change in [nth_change(0), :extended(0, [extent], :days)] {
    journal.commit(change, edit catalog, edit zones)
  }

  expect Volume.mount() fails :corrupt
}
