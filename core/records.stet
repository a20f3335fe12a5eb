// A file's record, and the changes to files that the journal saves. These are today's forms, and
// versions.stet has the earlier ones.

import bytes { Bytes }
import ../drive { ZoneId }
import ./history { Source }
import ./layout { Extent, FileId }
import ./lifetime { Lifetime }
import ./zones { Zones }

pub data File {
  path: Text,
  hint: Lifetime,
  // The hint as it was corrected when the file was created.
  lifetime: Lifetime,
  created: Moment,
  // The folder that it was created in, while it's in another.
  origin: Text? = none,
}

pub fn folder_of(path: Str) -> Str { path[..path.find_last('/') else 0] }

fn File.created_in(self) -> Str {
  if @origin is some(folder) { folder } else { folder_of(@path) }
}

// The history that the file counts in.
pub fn File.source(self) -> Source { Source { folder: @created_in(), hint: @hint } }

pub fn File.renamed(self, take path: Text) -> File {
  claim result.source() == @source()

  created_in = @created_in()
  origin: Text? = if folder_of(path) == created_in { none } else { created_in }
  File { ..self, path, origin }
}

// Returns how much of the catalog the file's names take.
pub fn File.name_size(self) -> Int { @path.size + (@origin?.size else 0) }

// A file that has outlived its class belongs to the class of its age.
pub fn File.class_at(self, now: Moment) -> Lifetime {
  claim Int(result) == max(Int(@lifetime), Int(Lifetime.of(now - @created)))

  reached = Lifetime.of(now - @created)
  if Int(reached) > Int(@lifetime) { reached } else { @lifetime }
}

pub data Entry { id: FileId, file: File, extents: List<Extent> }

// Where the bytes that a file had in some zone have been copied to, and the class that they were
// placed by.
pub data Move { id: FileId, copies: List<Extent>, class: Lifetime }

pub type Change =
  | created(Entry)
  // Deletes the file at the entry's path, at the moment when the entry's file is created.
  | replaced(Entry)
  // An append, and the class that it was placed by.
  | extended(FileId, List<Extent>, Lifetime)
  | path_changed(FileId, Text)
  | deleted(FileId, Moment)
  | moved(ZoneId, List<Move>)

pub Change is Bytes

// Whether the change gives a file bytes in this zone.
pub spec fn Change.adds_to(self, zone: Int) -> Bool {
  match self {
    :created(entry) | :replaced(entry) => entry.extents.any(it => it.zone == zone)
    :extended(_, extents, _) => extents.any(it => it.zone == zone)
    :moved(_, moves) => moves.any(move => move.copies.any(it => it.zone == zone))
    :path_changed(_, _) | :deleted(_, _) => false
  }
}

// Whether all the bytes that it gives to files are on the drive.
pub spec fn Change.is_held_by(self, zones: Zones) -> Bool {
  match self {
    :created(entry) | :replaced(entry) => entry.extents.all(it => zones.holds(it))
    :extended(_, extents, _) => extents.all(it => zones.holds(it))
    :moved(_, moves) => moves.all(move => move.copies.all(it => zones.holds(it)))
    :path_changed(_, _) | :deleted(_, _) => true
  }
}

// Whether it only moves bytes, or else adds just this file, perhaps in another's place.
pub spec fn Change.is_move_or_new(
  self,
  path: Str,
  hint: Lifetime,
  class: Lifetime,
  now: Moment,
) -> Bool {
  match self {
    :created(entry) | :replaced(entry) => entry.file
      == File { path, hint, lifetime: class, created: now }
    :moved(_, _) => true
    :extended(_, _, _) | :path_changed(_, _) | :deleted(_, _) => false
  }
}
