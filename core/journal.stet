// Keeps the catalog on the drive.
//
// The first zones belong to two halves, the even ones and the odd ones, and one half is in use at a
// time. It holds a checkpoint of the whole catalog, and then each change since. When it's full, a
// new checkpoint goes in the other half. Only the zone at the end is ever open.
//
// Each of those is a frame: its payload's size in 8 bytes, a CRC-32C of the size, a CRC-32C of the
// payload, and the payload. A power cut can only cut the last frame short, so a frame that's all
// there and has a wrong CRC is damage.

import bytes { Anywhere, Bytes }
import crc { crc32c }
import ../drive { Geometry, ZoneId, ZoneState }
import ../errors { Error }
import ./catalog { Catalog, Change, Snapshot }
import ./layout { Layout }
import ./zones { Zones }

const header_size = 16

// A checkpoint gets up to half of this for files and a quarter for histories, and the last quarter
// has to hold its other fields.
const min_half_size = 1024

data Checkpoint is Bytes {
  generation: Size,
  geometry: Geometry,
  zones_per_half: Size,
  snapshot: Snapshot,
}

type Half = Int where 0 <= it <= 1

pub type Journal {
  geometry: Geometry,
  zones_per_half: Size,
  half: Half,
  generation: Size,
  // Where the next frame goes in the half, or none if it can't take another.
  end: Int?,
  frame: List<u8> = [],
}

// The journal needs an open zone of its own, and the files need a zone to fill and one to copy to.
pub fn is_suitable(geometry: Geometry, zones_per_half: Size) -> Bool {
  geometry.max_open >= 2
    and 2 * zones_per_half + 2 <= geometry.zone_count
    and zones_per_half * geometry.zone_size >= min_half_size
}

pub fn default_zones_per_half(geometry: Geometry) -> Size {
  max(geometry.zone_count.ceil_div(128), min_half_size.ceil_div(geometry.zone_size))
}

pub fn Journal.first_data_zone(self) -> ZoneId { ZoneId(2 * @zones_per_half) }

fn Journal.half_size(self) -> Int { @zones_per_half * @geometry.zone_size }

// While the catalog's saved size is within this, a checkpoint fits, and so a file can be deleted.
pub fn Journal.catalog_limit(self) -> Int { @half_size() / 2 }

// Starts a journal on a drive that has been erased.
pub fn Journal.create(zones_per_half: Size, edit catalog: Catalog, edit zones: Zones) -> Journal {
  require is_suitable(zones.geometry, zones_per_half)

  var journal = Journal {
    geometry: zones.geometry,
    zones_per_half,
    half: 1,
    generation: 0,
    end: none,
  }

  journal.write_checkpoint(edit catalog, edit zones)
  journal
}

// Makes a change to the catalog, and saves it. If the drive fails, the catalog is ahead of it.
pub fn Journal.commit(edit self, take change: Change, edit catalog: Catalog, edit zones: Zones) {
  encode_frame(change, edit @frame)
  catalog.apply(change) catch _ {
    panic("a change is made from the catalog that it's applied to")
  }

  if @end is some(end) and @frame.size <= @half_size() - end {
    write_stream(@half, end, @frame, edit zones)
    @end = end + @frame.size
  } else {
    @write_checkpoint(edit catalog, edit zones)
  }
}

fn Journal.write_checkpoint(edit self, edit catalog: Catalog, edit zones: Zones) {
  snapshot = catalog.take_snapshot(@half_size() / 4)
  @generation += 1
  var frame = List<u8>()
  encode_frame(
    Checkpoint {
      generation: @generation,
      geometry: @geometry,
      zones_per_half: @zones_per_half,
      snapshot,
    },
    edit frame,
  )
  if frame.size >= @half_size() { panic("the catalog is kept within its limit") }

  for index in 0..@zones_per_half { zones.close(zone_of(@half, index)) }
  @half = 1 - @half
  write_stream(@half, 0, frame, edit zones)
  @end = frame.size
  @erase_other_half(catalog.layout, edit zones)
}

// An old half mustn't be left, since mounting it would bring back files whose zones are reused. The
// first zone goes first, so that a half which is partly erased looks empty.
pub fn Journal.erase_other_half(self, layout: Layout, edit zones: Zones) {
  for index in 0..@zones_per_half { zones.erase(zone_of(1 - @half, index), layout) }
}

// Reads the newest checkpoint and the changes after it. It changes nothing on the drive.
pub fn Journal.load(zones: Zones) -> (Journal, Catalog) {
  var newest: (Journal, Snapshot)? = none
  for half in 0..=1 {
    (journal, snapshot) = read_checkpoint(half, zones) else continue
    if newest is some((other, _)) and other.generation > journal.generation { continue }
    newest = (journal, snapshot)
  }

  (found, snapshot) = newest else fail Error.not_formatted
  var journal = found, catalog = Catalog.restore(zones.geometry, snapshot)
  journal.replay(edit catalog, zones)
  if not catalog.layout.is_vacant_below(journal.first_data_zone()) { fail Error.corrupt }
  (journal, catalog)
}

// Returns none if the half has no whole checkpoint.
fn read_checkpoint(half: Half, zones: Zones) -> (Journal, Snapshot)? {
  // The checkpoint says how many zones a half has, and never fills them.
  stored = stream_size(half, zones.geometry.zone_count / 2, zones)
  var payload = List<u8>()
  end = try read_frame(half, 0, stored, zones, edit payload)
  Checkpoint { generation, geometry, zones_per_half, snapshot } =
    bytes.try_decode<Checkpoint>(payload) else fail Error.corrupt
  if geometry != zones.geometry or not is_suitable(geometry, zones_per_half) { fail Error.corrupt }
  (Journal { geometry, zones_per_half, half, generation, end }, snapshot)
}

fn Journal.replay(edit self, edit catalog: Catalog, zones: Zones) {
  stored = stream_size(@half, @zones_per_half, zones)
  if not @stops_in(stored / @geometry.zone_size, zones) { fail Error.corrupt }

  while @end is some(at) and at < stored {
    // Nothing can follow a frame that was cut short, so `end` is then none.
    @end = read_frame(@half, at, stored, zones, edit @frame)
    if @end is none { return }
    catalog.apply(bytes.try_decode<Change>(@frame) else fail Error.corrupt)
  }

  // A checkpoint closes the old half before it starts, and may have got no further.
  if stored < @half_size() and zones.room(zone_of(@half, stored / @geometry.zone_size)) == 0 {
    @end = none
  }
}

// Whether the half's zones before this one of them are closed, and those after it are empty.
fn Journal.stops_in(self, index: Int, zones: Zones) -> Bool {
  every other in 0..@zones_per_half {
    state = zones.states[2 * other + @half]
    if other < index { state.is_closed } else { other == index or state == ZoneState {} }
  }
}

fn encode_frame<T: Bytes<Anywhere>>(value: T, edit frame: List<u8>) {
  frame.clear()
  frame.grow_by(header_size, 0)
  bytes.encode_to(value, edit frame)
  frame.store_le64(0, u64(frame.size - header_size))
  frame.store_le32(8, crc32c(0, frame[..8]))
  frame.store_le32(12, crc32c(0, frame[header_size..]))
}

// Reads the frame at `at`, and returns where it ends, or none if it goes past the bytes stored.
fn read_frame(half: Half, at: Int, stored: Int, zones: Zones, edit payload: List<u8>) -> Int? {
  if stored - at < header_size { return none }
  var header = [u8(0); header_size]
  read_stream(half, at, zones, edit header)
  if header.load_le32(8) != crc32c(0, header[..8]) { fail Error.corrupt }
  size = Size.of(header.load_le64(0)) else fail Error.corrupt
  if size > stored - at - header_size { return none }

  payload.clear()
  payload.grow_by(size, 0)
  read_stream(half, at + header_size, zones, edit payload)
  if header.load_le32(12) != crc32c(0, payload) { fail Error.corrupt }
  at + header_size + size
}

// The rest treats the zones of a half as one stream of bytes.

fn zone_of(half: Half, index: Int) -> ZoneId { ZoneId(2 * index + half) }

fn stream_size(half: Half, zone_count: Size, zones: Zones) -> Int {
  var size = 0
  for index in 0..zone_count {
    written = zones.states[zone_of(half, index)].written
    size += written
    if written < zones.geometry.zone_size { break }
  }

  size
}

fn write_stream(half: Half, at: Int, data: [u8], edit zones: Zones) {
  var done = 0
  while done < data.size {
    zone = zone_of(half, (at + done) / zones.geometry.zone_size)
    size = min(data.size - done, zones.room(zone))
    _ = zones.append(zone, data[done..done + size])
    done += size
  }
}

fn read_stream(half: Half, at: Int, zones: Zones, edit out: [u8]) {
  zone_size = zones.geometry.zone_size
  var done = 0
  while done < out.size {
    offset = (at + done) % zone_size
    size = min(out.size - done, zone_size - offset)
    zones.read(zone_of(half, (at + done) / zone_size), offset, edit out[done..done + size])
    done += size
  }
}
