// What each earlier version saved, and how it's read.

import bytes { Bytes }
import ../drive { ZoneId }
import ../errors { Error }
import ./births { Birth }
import ./catalog { Catalog }
import ./layout { Extent, FileId }
import ./lifetime { Lifetime }
import ./records { Entry, File, Move }

// A change that can't be read as a `Change`.
type OldChange =
  | old_rename(FileId, Text)
  | old_append(FileId, List<Extent>)
  | moved(ZoneId, List<OldMove>)
  // These are read as a `Change`, and so is a move with a class. They're only here so that one type
  // reads all that saved/ has recorded, which lets `stet check` guard old journals.
  | created(Entry)
  | replaced(Entry)
  | extended(FileId, List<Extent>, Lifetime)
  | path_changed(FileId, Text)
  | deleted(FileId, Moment)

OldChange is Bytes {
  old_rename as "renamed"
  old_append as "appended"
}

data OldMove { id: FileId, copies: List<Extent>, class: Lifetime? = none }

// Applies a change that an earlier version saved. Fails with `corrupt` if it isn't one, or doesn't
// fit the catalog.
pub fn replay_old_change(payload: [u8], edit catalog: Catalog) {
  claim catalog.layout.residents.size == old catalog.layout.residents.size

  match bytes.try_decode<OldChange>(payload) else fail Error.corrupt {
    :old_rename(id, path) => replay_rename(id, path, edit catalog)
    :old_append(id, extents) => replay_append(id, extents, edit catalog)
    :moved(from, moves) => for move in take moves { replay_move(from, move, edit catalog) }
    else => fail Error.corrupt
  }
}

// The file counts as created in its new folder, and leaves its old one's histories with no
// deletion.
fn replay_rename(id: FileId, take path: Text, edit catalog: Catalog) {
  claim identical(catalog.layout, old catalog.layout)

  file = catalog.files.get(id) else fail Error.corrupt
  (source, birth) = (file.source(), Birth { at: file.created, id })
  catalog.rewrite(id, File { ..file, path, origin: none })
  catalog.histories.update(source, history => {
    history.births.remove(birth)

    // A history isn't saved until it has a deletion, so this is the peak that a mount would find.
    if history.deletions.latest is none { history.deletions.peak = history.births.size }
  })

  catalog.histories.note_created(catalog.files[id].source(), birth)
}

fn replay_append(id: FileId, take extents: List<Extent>, edit catalog: Catalog) {
  claim only_adds(old extents, catalog, old catalog)

  (class, others) = zone_classes(extents)
  catalog.apply(:extended(id, extents, class))
  note_written(id, others, edit catalog)
}

fn replay_move(from: ZoneId, take move: OldMove, edit catalog: Catalog) {
  claim only_adds((old move).copies, catalog, old catalog)

  OldMove { id, copies, .. } = take move
  (class, others) = zone_classes(copies)
  catalog.apply(:moved(from, [Move { id, copies, class }]))
  note_written(id, others, edit catalog)
}

// Whether no history has changed, and only these extents' zones have stopped being vacant.
spec fn only_adds(extents: [Extent], catalog: Catalog, before: Catalog) -> Bool {
  identical(catalog.histories, before.histories)
    and catalog.layout.residents.size == before.layout.residents.size
    and every zone in 0..catalog.layout.residents.size {
      extents.any(it => it.zone == zone) or catalog.layout.keeps_vacant(before.layout, zone)
    }
}

// Appends and moves didn't save the file's class, so their zones' classes stand in for it. Returns
// the first zone's, and the others'. No version saved either change without an extent.
fn zone_classes(extents: [Extent]) -> (Lifetime, List<Lifetime>) {
  first = extents.first() else fail Error.corrupt
  (first.zone_class, extents[1..].map(it => it.zone_class))
}

// Counts each class as just written, by a change that adds no bytes.
fn note_written(id: FileId, classes: [Lifetime], edit catalog: Catalog) {
  claim only_adds([], catalog, old catalog)

  for class in classes { catalog.apply(:extended(id, [], class)) }
}
