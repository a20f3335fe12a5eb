// Keeps the catalog on the drive.
//
// The journal has two halves, and one is in use at a time. It holds a label, a checkpoint of the
// whole catalog, and then each change since. When it's full, a new label and checkpoint go in the
// other half. Only the zone at the end is ever open.
//
// Each of those is a frame: its payload's size in 8 bytes, a CRC-32C of the size, a CRC-32C of the
// payload, and the payload. A power cut can only cut the last frame short, so a frame that's all
// there and has a wrong CRC is damage.
//
// versions.stet says how earlier versions' journals differ.

import bytes { Anywhere, Bytes }
import crc { crc32c }
import ../drive { Geometry, ZoneId, ZoneState }
import ../errors { Error }
import ./budget { Budget, Share, min_half_size }
import ./catalog { Catalog }
import ./halves { Half, most_zones, read_stream, stream_size, zone_of }
import ./layout { Layout }
import ./records { Change }
import ./versions { SavedSnapshot }
import ./zones { Survey, Zones }

const header_size = 16

// The zones that a half was written for. A checkpoint has them too, but can't be read from other
// zones unless it's all in the first.
data Label is Bytes { zone_count: Size, zone_size: Size }

fn label_of(geometry: Geometry) -> Label {
  Label { zone_count: geometry.zone_count, zone_size: geometry.zone_size }
}

// The journal was written for zones of another size or number.
pub data OtherZones {}

data Checkpoint is Bytes {
  generation: Size,
  geometry: Geometry,
  zones_per_half: Size,
  snapshot: SavedSnapshot,
}

pub type Journal {
  geometry: Geometry,
  zones_per_half: Size,
  half: Half,
  generation: Size,
  // How many bytes the half holds. Once it's sealed, it can't take another frame.
  end: Int,
  is_sealed: Bool = false,
  frame: List<u8> = [],
}
  claim is_suitable(@geometry, @zones_per_half) and @end >= 0

// Whether the journal's zones are as it believes, and one of the drive's open zones is left for it.
pub spec fn Journal.matches(self, zones: Zones) -> Bool {
  @half_matches(zones) and @is_other_half_empty(zones) and @others_open(zones) < @geometry.max_open
}

pub spec fn Journal.half_matches(self, zones: Zones) -> Bool {
  not zones.has_failed and zones.geometry == @geometry and @end_matches(zones.states)
}

// Whether the half in use ends where the journal believes.
pub spec fn Journal.end_matches(self, states: List<ZoneState>) -> Bool {
  index = @end / @geometry.zone_size
  @stops_in(index, states)
    and (@is_sealed
      or index >= @zones_per_half
      or states[2 * index + @half] == ZoneState { written: @end % @geometry.zone_size })
}

pub spec fn Journal.is_other_half_empty(self, zones: Zones) -> Bool {
  every index in 0..@zones_per_half { zones.states.get(2 * index + 1 - @half) == ZoneState {} }
}

// How many zones are open, apart from the one that the journal ends in.
pub spec fn Journal.others_open(self, zones: Zones) -> Int {
  index = @end / @geometry.zone_size
  zones.open_count - Int(
    index < @zones_per_half
      and zones.states.get(2 * index + @half) is some(state)
      and state.is_open()
  )
}

// Whether the layout is of this drive, and has no file in the journal's zones.
pub spec fn Journal.is_clear_of(self, layout: Layout) -> Bool {
  layout.residents.size == @geometry.zone_count and layout.is_vacant_below(@first_data_zone())
}

// Whether it has left the files' zones alone, and has no more open than the one that it ends in.
pub spec fn Journal.follows(self, zones: Zones, before: Journal, zones_before: Zones) -> Bool {
  @zones_per_half == before.zones_per_half
    and zones.follows(zones_before, 0, 2 * @zones_per_half)
    and @others_open(zones) <= before.others_open(zones_before)
}

// The journal needs an open zone of its own, and the files need a zone to fill and one to copy to.
pub fn is_suitable(geometry: Geometry, zones_per_half: Size) -> Bool {
  geometry.max_open >= 2
    and 2 * zones_per_half + 2 <= geometry.zone_count
    and zones_per_half * geometry.zone_size >= min_half_size
}

pub fn default_zones_per_half(geometry: Geometry) -> Size {
  max(geometry.zone_count.ceil_div(128), min_half_size.ceil_div(geometry.zone_size))
}

pub fn Journal.first_data_zone(self) -> ZoneId { ZoneId(2 * @zones_per_half) }

fn Journal.half_size(self) -> Int { @zones_per_half * @geometry.zone_size }

pub fn Journal.budget(self) -> Budget { Budget(@geometry, @half_size()) }

// Starts a journal on a drive that has been erased.
pub fn Journal.create(zones_per_half: Size, edit catalog: Catalog, edit zones: Zones) -> Journal {
  proved require is_suitable(zones.geometry, zones_per_half), not zones.has_failed
  proved require every state in zones.states { state == ZoneState {} }
  proved require catalog.layout.residents.size == zones.states.size
  proved require every ids in catalog.layout.residents { ids.is_empty() }
  claim if succeeds {
    result.half_matches(zones) and result.is_clear_of(catalog.layout)
  }

  var journal = Journal { geometry: zones.geometry, zones_per_half, half: 1, generation: 0, end: 0 }

  journal.write_checkpoint(edit catalog, edit zones)
  journal
}

// Makes a change to the catalog, and saves it. If the drive fails, the catalog is ahead of it.
pub fn Journal.commit(edit self, take change: Change, edit catalog: Catalog, edit zones: Zones) {
  proved require @matches(zones), @is_clear_of(catalog.layout)
  proved require every zone in 0..Int(@first_data_zone()) { not change.adds_to(zone) }

  // The call that wrote the change's bytes hasn't erased them.
  proved require change.is_held_by(zones)

  claim if succeeds { @is_clear_of(catalog.layout) }
  claim if succeeds {
    @matches(zones) and @follows(zones, old self, old zones)
  } else {
    zones.has_failed
  }

  var frame = @frame.take()
  frame.clear()
  add_frame(change, edit frame)
  catalog.apply(change) catch _ {
    panic("a change is made from the catalog that it's applied to")
  }

  if not @is_sealed and frame.size <= @half_size() - @end {
    @write(frame, edit zones)
  } else {
    @write_checkpoint(edit catalog, edit zones)
  }

  @frame = frame
}

fn Journal.write_checkpoint(edit self, edit catalog: Catalog, edit zones: Zones) {
  proved require @matches(zones), @is_clear_of(catalog.layout)
  claim identical(catalog.layout, old catalog.layout)
  claim if succeeds {
    @matches(zones) and @follows(zones, old self, old zones)
  } else {
    zones.has_failed
  }

  snapshot = SavedSnapshot.of(catalog.take_snapshot(Share.histories.of(@half_size())))
  @generation += 1
  var frames = List<u8>()
  add_frame(label_of(@geometry), edit frames)
  add_frame(
    Checkpoint {
      generation: @generation,
      geometry: @geometry,
      zones_per_half: @zones_per_half,
      snapshot,
    },
    edit frames,
  )
  if frames.size >= @half_size() { panic("the catalog is kept within its limit") }

  @switch_halves(edit zones)
  @write(frames, edit zones)
  @erase_other_half(catalog.layout, edit zones)
}

fn Journal.switch_halves(edit self, edit zones: Zones) {
  proved require @matches(zones)
  claim if succeeds {
    @half_matches(zones) and @follows(zones, old self, old zones) and @end == 0 and not @is_sealed
  } else {
    zones.has_failed
  }

  index = @end / @geometry.zone_size
  if index < @zones_per_half { zones.close(zone_of(@half, index)) }
  (@half, @end, @is_sealed) = (1 - @half, 0, false)
}

// An old half mustn't be left, since mounting it would bring back files whose zones are reused. The
// first zone goes first, so that a half which is partly erased looks empty.
pub fn Journal.erase_other_half(self, layout: Layout, edit zones: Zones) {
  proved require @half_matches(zones), @is_clear_of(layout)
  claim if succeeds {
    @half_matches(zones) and @is_other_half_empty(zones) and @follows(zones, self, old zones)
  } else {
    zones.has_failed
  }

  for index in 0..@zones_per_half {
    invariant @half_matches(zones) and @follows(zones, self, old zones)
    invariant every done in 0..index { zones.states.get(2 * done + 1 - @half) == ZoneState {} }

    zones.erase(zone_of(1 - @half, index), layout, [])
  }
}

// Reads the newest checkpoint and the changes after it. It changes nothing on the drive.
pub fn Journal.load(survey: Survey) -> (Journal, Catalog) {
  claim if succeeds {
    result.0.geometry == survey.geometry
      and result.0.end_matches(survey.states)
      and result.0.is_clear_of(result.1.layout)
  }

  var newest: (Journal, SavedSnapshot)? = none
  for half in 0..2 {
    (journal, snapshot) = read_checkpoint(half, survey) else continue
    if newest is some((other, _)) and other.generation > journal.generation { continue }
    newest = (journal, snapshot)
  }

  (found, snapshot) = newest else {
    if versions.was_for_other_zones(survey) { fail OtherZones {} }
    fail Error.not_formatted
  }

  is_before_series = snapshot.is_before_series()
  var journal = found, catalog = Catalog.restore(survey.geometry, snapshot.upgraded())
  journal.replay(edit catalog, survey)
  if not catalog.layout.is_vacant_below(journal.first_data_zone()) { fail Error.corrupt }

  // Sealing makes the next change a checkpoint. Otherwise each mount would start the series again.
  if is_before_series {
    versions.start_series(edit catalog.histories)
    journal.is_sealed = true
  }

  // The journal is sound, so all that can be wrong is the drive's open limit.
  if journal.geometry.max_open != survey.geometry.max_open { fail Error.unsuitable_drive }
  (journal, catalog)
}

fn has_same_zones(a: Geometry, b: Geometry) -> Bool { label_of(a) == label_of(b) }

// Returns none if the half has no whole checkpoint.
fn read_checkpoint(half: Half, survey: Survey) -> (Journal, SavedSnapshot)? {
  claim if succeeds and result is some((journal, _)) {
    has_same_zones(journal.geometry, survey.geometry)
  }

  stored = stream_size(half, most_zones(half, survey), survey)
  var payload = List<u8>()
  var end = try read_frame(half, 0, stored, survey, edit payload)

  // An earlier version's half has no label.
  if bytes.try_decode<Label>(payload) is some(label) {
    if label != label_of(survey.geometry) { fail OtherZones {} }
    end = try read_frame(half, end, stored, survey, edit payload)
  }

  Checkpoint { generation, geometry, zones_per_half, snapshot } =
    bytes.try_decode<Checkpoint>(payload) else fail Error.corrupt
  if not has_same_zones(geometry, survey.geometry) { fail OtherZones {} }
  if not is_suitable(geometry, zones_per_half) { fail Error.corrupt }

  (Journal { geometry, zones_per_half, half, generation, end }, snapshot)
}

fn Journal.replay(edit self, edit catalog: Catalog, survey: Survey) {
  proved require has_same_zones(@geometry, survey.geometry)
  claim if succeeds { @end_matches(survey.states) }
  claim catalog.layout.residents.size == old catalog.layout.residents.size

  stored = stream_size(@half, @zones_per_half, survey)
  index = stored / @geometry.zone_size
  if not @stops_in(index, survey.states) { fail Error.corrupt }

  var at = @end
  while read_frame(@half, at, stored, survey, edit @frame) is some(next) {
    match bytes.try_decode<Change>(@frame) {
      some(change) => catalog.apply(change)
      none => versions.replay_old_change(@frame, edit catalog)
    }

    at = next
  }

  // Nothing can follow a frame that was cut short. And a checkpoint closes the old half before it
  // starts, and may have got no further.
  @is_sealed =
    at < stored or (index < @zones_per_half and survey.states[zone_of(@half, index)].is_closed)
  @end = stored
}

// Whether the half's zones before this one of them are closed, and those after it are empty.
fn Journal.stops_in(self, index: Int, states: [ZoneState]) -> Bool {
  every other in 0..@zones_per_half {
    states.get(2 * other + @half) is some(state)
      and if other < index { state.is_closed } else { other == index or state == ZoneState {} }
  }
}

fn add_frame<T: Bytes<Anywhere>>(value: T, edit frames: List<u8>) {
  at = frames.size
  frames.grow_by(header_size, 0)
  bytes.encode_to(value, edit frames)

  edit frame = frames[at..]
  frame.store_le64(0, u64(frame.size - header_size))
  frame.store_le32(8, crc32c(0, frame[..8]))
  frame.store_le32(12, crc32c(0, frame[header_size..]))
}

// Reads the frame at `at`, and returns where it ends, or none if it goes past the bytes stored.
fn read_frame(half: Half, at: Int, stored: Int, survey: Survey, edit payload: List<u8>) -> Int? {
  if stored - at < header_size { return none }
  var header = [u8(0); header_size]
  read_stream(half, at, survey, edit header)
  if header.load_le32(8) != crc32c(0, header[..8]) { fail Error.corrupt }
  size = Size.of(header.load_le64(0)) else fail Error.corrupt
  if size > stored - at - header_size { return none }

  payload.clear()
  payload.grow_by(size, 0)
  read_stream(half, at + header_size, survey, edit payload)
  if header.load_le32(12) != crc32c(0, payload) { fail Error.corrupt }
  at + header_size + size
}

fn Journal.write(edit self, data: [u8], edit zones: Zones) {
  proved require @half_matches(zones), @others_open(zones) < @geometry.max_open
  proved require not @is_sealed, @end + data.size <= @half_size()
  claim if succeeds {
    @half_matches(zones) and @follows(zones, old self, old zones)
  } else {
    zones.has_failed
  }

  claim if succeeds and (old self).is_other_half_empty(old zones) { @is_other_half_empty(zones) }

  var done = 0
  while done < data.size {
    invariant @end == old @end + done

    done += @write_some(data[done..], edit zones)
  }
}

// Writes as many of the bytes as fit in the zone that the half ends in, and returns how many.
fn Journal.write_some(edit self, data: [u8], edit zones: Zones) -> Int {
  proved require @half_matches(zones), @others_open(zones) < @geometry.max_open
  proved require not @is_sealed, @end < @half_size(), not data.is_empty()
  claim if succeeds {
    @half_matches(zones) and @follows(zones, old self, old zones)
  } else {
    zones.has_failed
  }

  claim if succeeds and (old self).is_other_half_empty(old zones) { @is_other_half_empty(zones) }
  claim if succeeds { 0 < result <= data.size and @end == old @end + result }

  zone = zone_of(@half, @end / @geometry.zone_size)
  size = min(data.size, zones.room(zone))
  _ = zones.append(zone, data[..size])
  @end += size
  size
}

// Of the journal's zones, only the one that it ends in can be open.
pub proof fn count_open(journal: Journal, zones: Zones) {
  require journal.half_matches(zones), journal.is_other_half_empty(zones)
  claim zones.states[..journal.first_data_zone()].count(it => it.is_open())
    == zones.open_count - journal.others_open(zones)
}
