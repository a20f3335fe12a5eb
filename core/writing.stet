// The steps of one write, which `create`, `replace` and `append` share. It joins its class's open
// zone, has reclaiming.stet make room for the rest if need be, and spills that into other zones.
//
// `unsaved` is always the extents that the write has made so far. They're live, though the catalog
// doesn't know of them yet.

part of zonefiles

// Whose bytes they are. A new file may take the place of another.
type Target = new_file(File, FileId?) | end_of(FileId)

// Writes the bytes to zones that suit this class, and saves the change.
fn Volume.write(edit self, class: Lifetime, bytes: [u8], take target: Target, now: Moment) {
  proved require not @zones.has_failed

  // The file joins its class's open zone, before any zone is closed or erased.
  claim if succeeds { (old self).has_joined(class, bytes) }
  claim before Drive.close(_) { Pool.join returned _ }
  claim before Drive.erase(_) { Pool.join returned _ }

  // The rest of its bytes are placed by the same class.
  claim before Pool.write(class: used) { class == used }
  claim before Pool.fill(class: used) { class == used }

  claim never uses Drive.write except [Pool.append, Journal.write_some]
  claim never uses Drive.erase except [
    Volume.release,
    Volume.spill,
    Volume.copy_extents,
    Journal.erase_other_half,
  ]

  match take target {
    :new_file(file, replaced) => {
      extents = @store(class, 0, bytes, Listing.of_new_file(file.path, replaced), now)
      entry = Entry { id: @catalog.next_id, file, extents }
      old_id = replaced else return @commit(:created(entry))

      // These are only known now, since making room may have moved the old file.
      used_zones = @catalog.layout.zones_of(old_id)
      @commit(:replaced(entry))
      @release(used_zones, [])
    }
    :end_of(id) => {
      extents = @store(class, @catalog.layout.size_of(id), bytes, Listing {}, now)
      @commit(:extended(id, extents, class))
    }
  }
}

// Writes the bytes that begin at `start` in a file, if there's room for them, and room in the
// catalog for their extents and the listing.
fn Volume.store(
  edit self,
  class: Lifetime,
  start: Int,
  bytes: [u8],
  listing: Listing,
  now: Moment,
) -> List<Extent> {
  proved require not @zones.has_failed
  claim if succeeds { not @zones.has_failed and @pool.has_all(result, @zones) }
  claim if succeeds { (old self).has_joined(class, bytes) and Pool.join returned _ }
  claim before Volume.commit(_, change) { change is :moved(_, _) }

  if bytes.size > @pool.capacity(@zones) - @catalog.layout.live_total { fail Error.full }

  // Reclaiming may add an extent wherever an open zone fills.
  splits = if bytes.size > @pool.room(@zones) { @pool.open.size } else { 0 }
  if not @journal.budget().fits_write(@catalog, listing, 0, bytes.size, splits) {
    fail Error.catalog_full
  }

  // The file joins its own class's zone first, since reclaiming could close that or use it up.
  var unsaved = List<Extent>(), done = 0
  if @pool.join(class, start, bytes, edit @zones) is some(extent) {
    unsaved.push(extent)
    done = extent.size
    if done == bytes.size { return unsaved }
  }

  done += @make_room(class, start + done, bytes[done..], listing, edit unsaved, now)
  @spill(class, start + done, bytes[done..], edit unsaved)
  unsaved
}

// Writes the bytes that didn't fit in the file's own zone. One that's closed early may be erased.
fn Volume.spill(edit self, class: Lifetime, start: Int, bytes: [u8], edit unsaved: List<Extent>) {
  proved require not @zones.has_failed, @pool.has_all(unsaved, @zones)
  claim if succeeds { not @zones.has_failed and @pool.has_all(unsaved, @zones) }
  claim before Drive.erase(target) { not (old @catalog).layout.has_bytes_in(target) }
  claim before Drive.close(target) { target >= (old @pool).first_zone }
  claim before Pool.write(class: used) { class == used }

  // allow(slow-guard): it adds up the room in at most six open zones.
  @pool.write(
    class,
    start,
    bytes,
    @catalog.layout,
    @catalog.recency.activity(),
    edit unsaved,
    edit @zones,
  )
}
