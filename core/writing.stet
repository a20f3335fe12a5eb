// The steps of one write, which `create`, `replace` and `append` share. It joins its class's open
// zone, has reclaiming.stet make room for the rest if need be, and spills that into other zones.
//
// `unsaved` is always the extents that the write has made so far. They're live, though the catalog
// doesn't know of them yet.

part of zonefiles

// Writes the bytes that begin at `start` in a file, if there's room for them, and room in the
// catalog for their extents and the listing.
fn Volume.store(
  edit self,
  class: Lifetime,
  start: Int,
  bytes: [u8],
  listing: Listing,
  now: Moment,
) -> List<Extent> {
  proved require not @zones.has_failed
  claim if succeeds { not @zones.has_failed and @pool.has_all(result, @zones) }
  claim if succeeds { (old self).has_joined(class, bytes) and Pool.join returned _ }
  claim before Drive.close(_) { Pool.join returned _ }
  claim before Drive.erase(_) { Pool.join returned _ }
  claim before Pool.write(class: used) { class == used }
  claim before Pool.fill(class: used) { class == used }
  claim before Volume.commit(_, change) { change is :moved(_, _) }

  if bytes.size > @pool.capacity(@zones) - @catalog.layout.live_total { fail Error.full }

  // Reclaiming may add an extent wherever an open zone fills.
  splits = if bytes.size > @pool.room(@zones) { @pool.open.size } else { 0 }
  if not @journal.budget().fits_write(@catalog, listing, 0, bytes.size, splits) {
    fail Error.catalog_full
  }

  // The file joins its own class's zone first, since reclaiming could close that or use it up.
  var unsaved = List<Extent>(), done = 0
  if @pool.join(class, start, bytes, edit @zones) is some(extent) {
    unsaved.push(extent)
    done = extent.size
    if done == bytes.size { return unsaved }
  }

  done += @make_room(class, start + done, bytes[done..], listing, edit unsaved, now)
  @spill(class, start + done, bytes[done..], edit unsaved)
  unsaved
}

// Writes the bytes that didn't fit in the file's own zone. One that's closed early may be erased.
fn Volume.spill(edit self, class: Lifetime, start: Int, bytes: [u8], edit unsaved: List<Extent>) {
  proved require not @zones.has_failed, @pool.has_all(unsaved, @zones)
  claim if succeeds { not @zones.has_failed and @pool.has_all(unsaved, @zones) }
  claim before Drive.erase(target) { not (old @catalog).layout.has_bytes_in(target) }
  claim before Drive.close(target) { target >= (old @pool).first_zone }
  claim before Pool.write(class: used) { class == used }

  // allow(slow-guard): it adds up the room in at most six open zones.
  @pool.write(
    class,
    start,
    bytes,
    @catalog.layout,
    @catalog.recency.activity(),
    edit unsaved,
    edit @zones,
  )
}
