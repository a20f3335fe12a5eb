// A file system for drives with large append-only zones. It puts files that will probably be
// deleted together in the same zone, so that the zone can be erased without copying anything.
//
// Calls go to the nearest provider of `Drive`, which has to be the drive that was mounted. Each
// change is on the drive when its call returns.
//
// `create`, `replace` and `append` only reach the drive through `Volume.write`, in
// core/writing.stet, so its claims hold for each of them. It and the other calls name the helpers
// that they may erase a zone by. Those helpers' claims keep them to the journal's zones, or to
// zones where the catalog has no file's bytes.

pub module

part core/writing, core/reclaiming

import sorted
import ./core/budget { Listing }
import ./core/catalog { Catalog }
import ./core/history
import ./core/journal { Journal, OtherZones }
import ./core/layout { Extent, FileId, is_any_in }
import ./core/lifetime
import ./core/placement { Activity, Supply }
import ./core/pool { Pool, slot_count }
import ./core/records { Change, Entry, File, Move }
import ./core/zones { Survey, Zones }
import ./drive { Drive, Geometry, ZoneId }
import ./errors

pub type Error = errors.Error
pub type Lifetime = lifetime.Lifetime
pub type OpenZone = placement.OpenZone
pub type Room = placement.Room
pub type Counters = pool.Counters
pub type Explanation = history.Explanation
pub type Decider = history.Decider
pub type Evidence = history.Evidence

// A mounted file system. It can't be copied, since two would overwrite each other's work.
pub unique type Volume { zones: Zones, journal: Journal, catalog: Catalog, pool: Pool }
  // The journal and the pool share out the zones, and the drive's limit on open ones.
  claim if not @zones.has_failed {
    @journal.matches(@zones)
      and @journal.is_clear_of(@catalog.layout)
      and @pool.matches(@zones)
      and @pool.first_zone == @journal.first_data_zone()
      and @journal.others_open(@zones) <= @pool.open.size
  }

// `lifetime` is the class that the file's next bytes would be placed by.
pub data FileInfo { size: Int, created: Moment, hint: Lifetime, lifetime: Lifetime }

// A write has room exactly if its bytes and `live` are within `capacity` together. That goes for a
// replace too, since the old file is live until the new one is saved.
pub data Usage { files: Size, live: Int, capacity: Int }

// Erases the whole drive, and makes an empty file system on it. The journal takes two sets of
// `journal_zones` zones, which by default are each 1/128 of the drive.
pub fn Volume.format(journal_zones: Size? = none) -> Volume fails Error uses Drive {
  var zones = Zones.load(), catalog = Catalog(zones.geometry)
  zones_per_half = journal_zones else journal.default_zones_per_half(zones.geometry)
  if not journal.is_suitable(zones.geometry, zones_per_half) { fail Error.unsuitable_drive }

  for zone in 0..zones.geometry.zone_count { zones.erase(u32(zone), catalog.layout, []) }
  log = Journal.create(zones_per_half, edit catalog, edit zones)
  Volume.start(zones, log, catalog)
}

// Opens the drive's file system, and clears up after a call that was cut off. It fails with
// `unsuitable_drive` if the drive's open limit has changed since it was formatted.
pub fn Volume.mount() -> Volume fails Error uses Drive {
  claim never uses Drive.erase except [Volume.start]

  // A drive that's refused as unsuitable is left as it was.
  claim if fails Error.unsuitable_drive {
    Drive.write never called and Drive.close never called and Drive.erase never called
  }

  // So is one with other zones, since a journal is only ever loaded from its own.
  claim before Drive.erase(_) { Journal.load returned _ }
  claim Drive.write never called and Drive.close never called

  // The journal is read first, since only it can tell whether too many zones are open because the
  // drive has changed. If that isn't why, the drive's reports can't be trusted.
  survey = Survey.load()
  (log, catalog) = Journal.load(survey) catch failure {
    match failure {
      OtherZones(_) => fail Error.corrupt
      Error(e) if e is :unsuitable_drive or not survey.has_too_many_open() => fail e
      Error(_) => fail Error.drive_failed
    }
  }

  Volume.start(Zones(survey), log, catalog)
}

fn Volume.start(take zones: Zones, take log: Journal, take catalog: Catalog) -> Volume {
  proved require log.half_matches(zones), log.is_clear_of(catalog.layout)
  claim before Drive.erase(target) { not (old catalog).layout.has_bytes_in(target) }

  log.erase_other_half(catalog.layout, edit zones)
  proof journal.count_open(log, zones)
  data_zones = Pool.load(log.first_data_zone(), catalog.layout, edit zones)
  Volume { zones, journal: log, catalog, pool: data_zones }
}

// Makes a file that starts with these bytes. `hint` is how long the caller expects it to live.
pub fn Volume.create(edit self, path: Str, bytes: [u8], hint: Lifetime, now: Moment) fails Error
    uses Drive {
  // The file is placed and saved with the class that `explain` gives.
  spec class = (old @catalog).lifetime_for(path, hint, now)
  claim never uses Drive except [Volume.write]
  claim before Volume.write(class: used) { used == class }
  claim if succeeds { (old self).has_joined(class, bytes) }
  claim before Volume.commit(_, change) { change.is_move_or_new(path, hint, class, now) }

  @check_new_path(path)
  file = @catalog.new_file(path, hint, now)
  @write(file.lifetime, bytes, :new_file(file, none), now)
}

// Makes a file as `create` does, and in the same change deletes any file that had the path. That
// one is kept until the new bytes are saved, so the drive needs room for both.
pub fn Volume.replace(edit self, path: Str, bytes: [u8], hint: Lifetime, now: Moment) fails Error
    uses Drive {
  // These are `create`'s claims. By the last, no deletion is saved by itself, so a power cut can't
  // come between the old file's going and the new one's coming.
  spec class = (old @catalog).lifetime_for(path, hint, now)
  claim never uses Drive except [Volume.write]
  claim before Volume.write(class: used) { used == class }
  claim if succeeds { (old self).has_joined(class, bytes) }
  claim before Volume.commit(_, change) { change.is_move_or_new(path, hint, class, now) }

  replaced = @find(path) else return @create(path, bytes, hint, now)
  file = @catalog.new_file(path, hint, now)
  @write(file.lifetime, bytes, :new_file(file, replaced), now)
}

pub fn Volume.append(edit self, path: Str, bytes: [u8], now: Moment) fails Error uses Drive {
  // The bytes are placed by the class that the file has now.
  spec class = (old @catalog).class_of(path, now)
  claim never uses Drive except [Volume.write]
  claim before Volume.write(class: used) { used == class }
  claim if succeeds and not bytes.is_empty() { (old self).has_joined(class, bytes) }

  id = @find(path) else fail Error.missing
  if bytes.is_empty() { return }
  @write(@catalog.files[id].class_at(now), bytes, :end_of(id), now)
}

// Gives a file a path that no file has. It keeps its class, and still counts in the history of the
// folder that it was created in.
pub fn Volume.rename(edit self, from: Str, to: Str) fails Error uses Drive {
  claim never uses Drive.erase except [Journal.erase_other_half]

  id = @find(from) else fail Error.missing
  @check_new_path(to)
  file = @catalog.files[id]
  growth = file.renamed(to).name_size() - file.name_size()
  if growth > @journal.budget().room(@catalog) { fail Error.catalog_full }
  @commit(:path_changed(id, to))
}

// Deletes a file, and erases each closed zone that it was the last to use.
pub fn Volume.delete(edit self, path: Str, now: Moment) fails Error uses Drive {
  // It's never refused for want of room.
  claim if fails { @zones.has_failed or (old @catalog).ids.get(path) is none }
  claim never uses Drive.erase except [Volume.release, Journal.erase_other_half]

  id = @find(path) else fail Error.missing
  used_zones = @catalog.layout.zones_of(id)
  @commit(:deleted(id, now))
  @release(used_zones, [])
}

pub fn Volume.read(self, path: Str) -> List<u8> fails Error uses Drive {
  id = @find(path) else fail Error.missing
  var bytes = List.filled(@catalog.layout.size_of(id), u8(0))
  _ = @read_at(path, 0, edit bytes)
  bytes
}

// Fills `out` from `offset` in the file, or as much of it as the file has bytes for, and returns
// how many that was.
pub fn Volume.read_at(self, path: Str, offset: Size, edit out: [u8]) -> Size fails Error
    uses Drive {
  id = @find(path) else fail Error.missing
  var done = 0
  while done < out.size and @catalog.layout.extent_at(id, offset + done) is some(extent) {
    skipped = offset + done - extent.start
    size = min(out.size - done, extent.size - skipped)
    @zones.read(extent.zone, extent.offset + skipped, edit out[done..done + size])
    done += size
  }

  done
}

pub fn Volume.info(self, path: Str, now: Moment) -> FileInfo? fails Error {
  id = try @find(path)
  file = @catalog.files[id]
  size = @catalog.layout.size_of(id)
  FileInfo { size, created: file.created, hint: file.hint, lifetime: file.class_at(now) }
}

// Says which class a file would get if it were created now in this path's folder, and why. The
// path may be one that's taken.
pub fn Volume.explain(self, path: Str, hint: Lifetime, now: Moment) -> Explanation fails Error
    uses nothing {
  // `create` claims to give its file the same class.
  claim if succeeds { result.lifetime == @catalog.lifetime_for(path, hint, now) }
  claim if @zones.has_failed {
    fails Error.drive_failed
  } else if catalog.is_path(path) {
    succeeds
  } else {
    fails Error.bad_path
  }

  @check_mounted()
  if not catalog.is_path(path) { fail Error.bad_path }
  @catalog.explain(path, hint, now)
}

// Returns the paths that start with `prefix`, such as "raw/", in the order of their bytes.
pub fn Volume.list(self, prefix: Str = "") -> List<Text> fails Error {
  @check_mounted()
  sorted.with_prefix(@catalog.ids.iter(), prefix).map((path, _) => copy path)
}

pub fn Volume.usage(self) -> Usage fails Error {
  @check_mounted()
  Usage {
    files: @catalog.files.size,
    live: @catalog.layout.live_total,
    capacity: @pool.capacity(@zones),
  }
}

// Returns what has been done since the mount.
pub fn Volume.counters(self) -> Counters { @pool.counters }

// Returns the zones that are taking files' bytes.
pub fn Volume.open_zones(self) -> [OpenZone] fails Error {
  @check_mounted()
  @pool.open
}

spec fn Volume.has_joined(self, class: Lifetime?, bytes: [u8]) -> Bool {
  class is some(known) and @pool.has_joined(known, bytes, @zones)
}

// After a change has failed, only mounting again can tell whether it happened.
fn Volume.check_mounted(self) {
  if @zones.has_failed { fail Error.drive_failed }
}

fn Volume.find(self, path: Str) -> FileId? {
  @check_mounted()
  try @catalog.ids.get(path)
}

fn Volume.check_new_path(self, path: Str) {
  if @find(path) is not none { fail Error.exists }
  if not catalog.is_path(path) { fail Error.bad_path }
}

fn Volume.commit(edit self, take change: Change) {
  proved require every zone in 0..Int(@pool.first_zone) { not change.adds_to(zone) }
  proved require not @zones.has_failed, change.is_held_by(@zones)
  claim if succeeds { @zones.follows(old @zones, 0, @pool.first_zone) }

  @journal.commit(change, edit @catalog, edit @zones)
}

// Erases those of the zones that are closed and hold nothing live.
fn Volume.release(edit self, used_zones: [ZoneId], unsaved: [Extent]) {
  proved require not @zones.has_failed,
    every zone in used_zones { @pool.first_zone <= zone < @zones.states.size }
  proved require @pool.has_all(unsaved, @zones)
  claim if succeeds { not @zones.has_failed and @pool.has_all(unsaved, @zones) }
  claim before Drive.erase(target) { not (old @catalog).layout.has_bytes_in(target) }

  for zone in used_zones { @pool.release(zone, @catalog.layout, unsaved, edit @zones) }
}
