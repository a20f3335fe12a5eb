// Shares out the room in a checkpoint, and decides whether a write fits in the catalog's share.
//
// Any change may bring on a checkpoint, which has to fit in one half of the journal. It does while
// everything keeps to its share, and so a file can always be deleted.

import ../drive { Geometry }
import ./catalog { Catalog, saved_extent_size, saved_file_size }
import ./layout { FileId }
import ./lifetime { class_count }
import ./pool { slot_count }

// Each share is one part in this many of a half of the journal.
pub table Share | one_in: Int {
  // The files and their extents. A call that could take them beyond this is refused.
  catalog       | 2
  // Those that don't fit in this are forgotten, unless they have to be kept.
  histories     | 4
  // Two things have no limit of their own. Histories that have to be kept take up to 3/4 as much as
  // the files' entries, so 3/8 of the half, which is 1/8 beyond their share. The zones' ages take
  // up to 1/4 as much as the extents, which is 1/8 too. One share does for both, since the more of
  // the catalog is entries, the less is extents.
  overflow      | 8
  // The label, and the checkpoint's other fields.
  header        | 8
}

pub fn Share.of(self, half_size: Int) -> Int { half_size / @one_in }

// The header doesn't shrink with the journal, and this makes its share large enough.
pub const min_half_size = 1024

expect Share.all.sum(share => share.of(min_half_size)) == min_half_size

// Copying only splits an extent into parts of at least 1/16 of a zone, and only while the catalog
// stays within 1/2 of its share. So files that nobody touches never crowd out the others.
const min_part_divisor = 16
const splitting_limit_divisor = 2

// What a write does to the catalog besides adding extents: it may add an entry of this size, and
// take away the file that it replaces.
pub data Listing { entry_size: Int = 0, replaced: FileId? = none }

pub fn Listing.of_new_file(path: Str, replaced: FileId?) -> Listing {
  Listing { entry_size: saved_file_size + path.size, replaced }
}

// The catalog's share on one drive.
pub type Budget { geometry: Geometry, limit: Int }

pub fn Budget.new(geometry: Geometry, half_size: Int) -> Budget {
  Budget { geometry, limit: Share.catalog.of(half_size) }
}

// Returns how many more bytes the catalog may take.
pub fn Budget.room(self, catalog: Catalog) -> Int { @limit - catalog.saved_size() }

// Whether there's room for a write that has made `extents_made` extents and has `unwritten` bytes
// to go, and for copying to split `splits` more. Those are saved first, and stay if the write is
// cut off, so they can't have a replaced file's room.
pub fn Budget.fits_write(
  self,
  catalog: Catalog,
  listing: Listing,
  extents_made: Size,
  unwritten: Size,
  splits: Size,
) -> Bool {
  room = @room(catalog) - splits * saved_extent_size
  needed = listing.entry_size + (extents_made + @most_extents(unwritten)) * saved_extent_size
  if needed <= room { return true }

  // This looks at each of the file's zones, so it's left until it matters.
  room >= 0 and listing.replaced is some(id) and needed <= room + catalog.saved_size_of(id)
}

// Returns the most extents that this many bytes can make, whichever zones are open by then.
fn Budget.most_extents(self, size: Size) -> Int {
  min(size, min(slot_count(@geometry), class_count) + size.ceil_div(@geometry.zone_size))
}

// Returns the smallest part that copying may split from an extent, if it could make `splits` more.
// When none may be split, that's a whole zone.
pub fn Budget.min_part(self, catalog: Catalog, splits: Size) -> Int {
  may_split = catalog.saved_size() + splits * saved_extent_size <= @limit / splitting_limit_divisor
  if may_split { @geometry.zone_size.ceil_div(min_part_divisor) } else { @geometry.zone_size }
}
