// What each earlier version saved, and how it's read. Only journal.stet uses this.
//
// Each row is something that a version began to save, oldest first. A drive can have a checkpoint
// from one version, followed by changes from later ones.
//
// | What's new         | Before it                                   | Read by
// |--------------------|---------------------------------------------|----------------------------
// | `File.origin`      | A rename took a file to another history     | `replay_rename`
// | Series             | A checkpoint had only folders' histories    | `start_series`
// | `Change.replaced`  | There was no such call                      |
// | The label          | A half began with its checkpoint            | `was_for_other_zones`
// | Ages               | A checkpoint didn't have them               | `ages_as_if_just_written`
// | A write's class    | Appends and moves had only their extents    | `replay_append`, `replay_move`
//
// A field that's missing is read as its default: none for `File.origin`, and false for
// `Source.is_series`.

import bytes { Bytes }
import ../drive { ZoneId }
import ../errors { Error }
import ./births { Birth }
import ./catalog { Catalog, Snapshot }
import ./halves { Half, most_zones, stream_size, zone_of }
import ./history { Histories, History, Memory }
import ./layout { Extent, FileId }
import ./lifetime { Lifetime }
import ./recency { Ages }
import ./records { Entry, File, Move }
import ./zones { Survey }

// A Snapshot as any version has saved it. `ages` is none if it's from before ages, or if there are
// none to save, as on a new drive.
pub data SavedSnapshot {
  entries: List<Entry>,
  memories: List<Memory>,
  has_series: Bool = false,
  ages: Ages? = none,
}

pub fn SavedSnapshot.of(take snapshot: Snapshot) -> SavedSnapshot {
  Snapshot { entries, memories, ages } = take snapshot
  SavedSnapshot {
    entries,
    memories,
    has_series: true,
    ages: if ages == Ages {} { none } else { ages },
  }
}

pub fn SavedSnapshot.upgraded(take self) -> Snapshot {
  SavedSnapshot { entries, memories, ages: saved_ages, .. } = take self
  ages = saved_ages else ages_as_if_just_written(entries)
  Snapshot { entries, memories, ages }
}

// Each zone with live bytes, and its class, gets an age of 0. On a new drive there aren't any.
fn ages_as_if_just_written(entries: [Entry]) -> Ages {
  var ages = Ages {}, zones = Set<ZoneId>()
  for entry in entries {
    for extent in entry.extents {
      zones.add(extent.zone)
      ages.classes[Int(extent.zone_class)] = 0
    }
  }

  ages.zones = List.filled(zones.size, 0)
  ages
}

// If so, `start_series` has to be called once the changes that follow it have been replayed.
pub fn SavedSnapshot.is_before_series(self) -> Bool { not @has_series }

// Gives each series just the deletions that its folders remember, for a drive from before series.
// Its peak wasn't saved, but was at least as high as each folder's.
pub fn start_series(edit histories: Histories) {
  for source, edit history in histories.by_source {
    if source.is_series { history.forget() }
  }

  for memory in histories.memories() {
    series = memory.source.series() else continue
    edit deletions = histories.by_source.get_or_insert_by(series, () => History {}).deletions
    for class, count in memory.deletions.counts { deletions.counts[class] += count }
    deletions.peak = max(deletions.peak, memory.deletions.peak)
    deletions.latest = memory.deletions.latest.map(at => max(at, deletions.latest else at))
  }

  for source, edit history in histories.by_source {
    if source.is_series { history.fade() }
  }
}

// Whether a drive with no checkpoint that can be read was written for smaller zones, or for more.
// This is all there is to go by without a label, or with one that was longer than a zone.
pub fn was_for_other_zones(survey: Survey) -> Bool {
  is_at_its_end(0, survey) or is_at_its_end(1, survey)
}

// Whether a half has bytes, and can't take another. A checkpoint that a power cut stopped could
// always have gone on.
fn is_at_its_end(half: Half, survey: Survey) -> Bool {
  stored = stream_size(half, most_zones(half, survey), survey)
  last = survey.states.get(zone_of(half, stored / survey.geometry.zone_size))
  stored > 0 and (last?.is_closed else true)
}

// A change that can't be read as a `Change`.
type OldChange =
  | old_rename(FileId, Text)
  | old_append(FileId, List<Extent>)
  | moved(ZoneId, List<OldMove>)
  // These are read as a `Change`, and so is a move with a class. They're only here so that one type
  // reads all that saved/ has recorded, which lets `stet check` guard old journals.
  | created(Entry)
  | replaced(Entry)
  | extended(FileId, List<Extent>, Lifetime)
  | path_changed(FileId, Text)
  | deleted(FileId, Moment)

OldChange is Bytes {
  old_rename as "renamed"
  old_append as "appended"
}

data OldMove { id: FileId, copies: List<Extent>, class: Lifetime? = none }

// Applies a change that an earlier version saved. Fails with `corrupt` if it isn't one, or doesn't
// fit the catalog.
pub fn replay_old_change(payload: [u8], edit catalog: Catalog) {
  claim catalog.layout.residents.size == old catalog.layout.residents.size

  match bytes.try_decode<OldChange>(payload) else fail Error.corrupt {
    :old_rename(id, path) => replay_rename(id, path, edit catalog)
    :old_append(id, extents) => replay_append(id, extents, edit catalog)
    :moved(from, moves) => for move in take moves { replay_move(from, move, edit catalog) }
    else => fail Error.corrupt
  }
}

// The file counts as created in its new folder, and leaves its old one's histories with no
// deletion.
fn replay_rename(id: FileId, take path: Text, edit catalog: Catalog) {
  claim identical(catalog.layout, old catalog.layout)

  file = catalog.files.get(id) else fail Error.corrupt
  (source, birth) = (file.source(), Birth { at: file.created, id })
  catalog.rewrite(id, File { ..file, path, origin: none })
  catalog.histories.update(source, history => {
    history.births.remove(birth)

    // A history isn't saved until it has a deletion, so this is the peak that a mount would find.
    if history.deletions.latest is none { history.deletions.peak = history.births.size }
  })

  catalog.histories.note_created(catalog.files[id].source(), birth)
}

fn replay_append(id: FileId, take extents: List<Extent>, edit catalog: Catalog) {
  claim only_adds(old extents, catalog, old catalog)

  (class, others) = zone_classes(extents)
  catalog.apply(:extended(id, extents, class))
  note_written(id, others, edit catalog)
}

fn replay_move(from: ZoneId, take move: OldMove, edit catalog: Catalog) {
  claim only_adds((old move).copies, catalog, old catalog)

  OldMove { id, copies, .. } = take move
  (class, others) = zone_classes(copies)
  catalog.apply(:moved(from, [Move { id, copies, class }]))
  note_written(id, others, edit catalog)
}

// Whether no history has changed, and only these extents' zones have stopped being vacant.
spec fn only_adds(extents: [Extent], catalog: Catalog, before: Catalog) -> Bool {
  identical(catalog.histories, before.histories)
    and catalog.layout.residents.size == before.layout.residents.size
    and every zone in 0..catalog.layout.residents.size {
      extents.any(it => it.zone == zone) or catalog.layout.keeps_vacant(before.layout, zone)
    }
}

// Appends and moves didn't save the file's class, so their zones' classes stand in for it. Returns
// the first zone's, and the others'. No version saved either change without an extent.
fn zone_classes(extents: [Extent]) -> (Lifetime, List<Lifetime>) {
  first = extents.first() else fail Error.corrupt
  (first.zone_class, extents[1..].map(it => it.zone_class))
}

// Counts each class as just written, by a change that adds no bytes.
fn note_written(id: FileId, classes: [Lifetime], edit catalog: Catalog) {
  claim only_adds([], catalog, old catalog)

  for class in classes { catalog.apply(:extended(id, [], class)) }
}
