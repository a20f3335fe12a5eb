// The only module that changes the drive. It keeps a copy of each zone's state, and holds every
// call to the drive's rules.

import ../drive { Drive, Geometry, ZoneBytes, ZoneId, ZoneState }
import ../errors { Error }
import ./layout { Layout }

pub type Zones {
  pub readonly geometry: Geometry,
  pub readonly states: List<ZoneState>,
  pub readonly open_count: Size,
  // A change that failed may have half happened, so `states` can't be trusted after one.
  pub readonly has_failed: Bool = false,
}
  claim @open_count == @states.count(state => state.is_open())
  claim @open_count <= @geometry.max_open

pub fn Zones.load() -> Zones {
  geometry = Drive.geometry()
  var states = List<ZoneState>()
  for zone in 0..geometry.zone_count {
    :done(state) = Drive.report(ZoneId(zone)) else fail Error.drive_failed
    if state.written > geometry.zone_size { fail Error.drive_failed }
    states.push(ZoneState {
      ..state,
      is_closed: state.is_closed or state.written == geometry.zone_size,
    })
  }

  open_count = states.count(state => state.is_open())
  if open_count > geometry.max_open { fail Error.drive_failed }
  Zones { geometry, states, open_count }
}

pub fn Zones.is_empty(self, zone: ZoneId) -> Bool { @states[zone] == ZoneState {} }

// Returns how many more bytes the zone can take.
pub fn Zones.room(self, zone: ZoneId) -> Int {
  if @states[zone].is_closed { 0 } else { @geometry.zone_size - @states[zone].written }
}

// Appends to a zone, and returns the offset where the bytes begin.
pub fn Zones.append(edit self, zone: ZoneId, bytes: [u8]) -> ZoneBytes {
  require not @has_failed, zone < @states.size, 0 < bytes.size <= @room(zone)
  require @states[zone].is_open() or @open_count < @geometry.max_open

  claim before Drive.write(target, offset, sent) {
    target == zone
      and offset == old @states[zone].written
      and sent == bytes
      and offset + sent.size <= old @geometry.zone_size
  }

  // It never opens a zone beyond the limit.
  claim before Drive.write(target, _, _) {
    (old @states)[target].is_open()
      or (old @states).count(it => it.is_open()) < old @geometry.max_open
  }

  claim Drive.write.calls.size == 1
  claim if succeeds {
    result == old @states[zone].written and @states[zone].written == result + bytes.size
  }

  claim every other in 0..@states.size { other == zone or @states[other] == old @states[other] }
  claim @has_failed == fails

  offset = @states[zone].written
  if Drive.write(zone, offset, bytes) is not :done { @give_up() }
  written = offset + bytes.size
  @set_state(zone, ZoneState { written, is_closed: written == @geometry.zone_size })
  offset
}

// Closes a zone if it's open.
pub fn Zones.close(edit self, zone: ZoneId) {
  require not @has_failed

  if not @states[zone].is_open() { return }
  if Drive.close(zone) is not :done { @give_up() }
  @set_state(zone, ZoneState { ..@states[zone], is_closed: true })
}

// Erases a zone if it isn't empty.
pub fn Zones.erase(edit self, zone: ZoneId, layout: Layout) {
  require not @has_failed, layout.is_vacant(zone)
  claim before Drive.erase(target) { not layout.has_bytes_in(target) }

  if @is_empty(zone) { return }
  if Drive.erase(zone) is not :done { @give_up() }
  @set_state(zone, ZoneState {})
}

fn Zones.set_state(edit self, zone: ZoneId, state: ZoneState) {
  proved require zone < @states.size
  proved require not state.is_open() or @states[zone].is_open() or @open_count < @geometry.max_open

  @open_count += Int(state.is_open()) - Int(@states[zone].is_open())
  @states[zone] = state
}

// Fails, and refuses any more changes.
pub fn Zones.give_up(edit self) {
  @has_failed = true
  fail Error.drive_failed
}

pub fn Zones.read(self, zone: ZoneId, offset: ZoneBytes, edit out: [u8]) {
  require offset + out.size <= @states[zone].written

  if Drive.read(zone, offset, edit out) is not :done { fail Error.drive_failed }
}
