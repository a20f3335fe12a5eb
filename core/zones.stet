// The only module that changes the drive. It keeps a copy of each zone's state, and holds every
// call to the drive's rules. Each `proved require` shows that the plain one below it never panics.
// That stays, so that a build which skips the proofs still can't harm the drive.

import ../drive { Drive, Geometry, ZoneBytes, ZoneId, ZoneState }
import ../errors { Error }
import ./layout { Extent, Layout, is_any_in }

data Write { zone: ZoneId, offset: Int, size: Int }

pub type Zones {
  pub readonly geometry: Geometry,
  pub readonly states: List<ZoneState>,
  pub readonly open_count: Size,
  // A change that failed may have half happened, so `states` can't be trusted after one.
  pub readonly has_failed: Bool = false,
  // The writes since the mount whose zones haven't been erased since.
  intact: ProofOnly<List<Write>> = proof_only([]),
}
  claim @states.size == @geometry.zone_count
  claim every state in @states { is_possible(state, @geometry) }
  claim @open_count == @states.count(state => state.is_open())
  claim @open_count <= @geometry.max_open

spec fn is_possible(state: ZoneState, geometry: Geometry) -> Bool {
  state.written < geometry.zone_size or (state.written == geometry.zone_size and state.is_closed)
}

// What the drive reports of its zones. That's enough to read it, even if too many are open.
pub type Survey { pub readonly geometry: Geometry, pub readonly states: List<ZoneState> }
  claim @states.size == @geometry.zone_count
  claim every state in @states { is_possible(state, @geometry) }

pub fn Survey.load() -> Survey {
  geometry = Drive.geometry()
  var states = List<ZoneState>()
  for zone in 0..geometry.zone_count {
    :done(state) = Drive.report(ZoneId(zone)) else fail Error.drive_failed
    if state.written > geometry.zone_size { fail Error.drive_failed }
    states.push(ZoneState {
      ..state,
      is_closed: state.is_closed or state.written == geometry.zone_size,
    })
  }

  Survey { geometry, states }
}

fn Survey.open_count(self) -> Size { @states.count(state => state.is_open()) }

pub fn Survey.has_too_many_open(self) -> Bool { @open_count() > @geometry.max_open }

pub fn Zones.new(survey: Survey) -> Zones {
  if survey.has_too_many_open() { fail Error.drive_failed }
  Zones { geometry: survey.geometry, states: survey.states, open_count: survey.open_count() }
}

pub fn Zones.load() -> Zones {
  claim if succeeds { not result.has_failed }

  Zones(Survey.load())
}

pub fn Zones.is_empty(self, zone: ZoneId) -> Bool { @states[zone] == ZoneState {} }

// Returns how many more bytes the zone can take.
pub fn Zones.room(self, zone: ZoneId) -> Int {
  if @states[zone].is_closed { 0 } else { @geometry.zone_size - @states[zone].written }
}

// Whether the extent was written, and its zone hasn't been erased since.
pub spec fn Zones.holds(self, extent: Extent) -> Bool {
  @intact.has(Write { zone: extent.zone, offset: extent.offset, size: extent.size })
}

// Whether nothing has been erased.
pub spec fn Zones.keeps(self, before: Zones) -> Bool {
  every write in before.intact { @intact.has(write) }
}

// Whether the drive still works, and only the zones from `from` up to `to` have changed.
pub spec fn Zones.follows(self, before: Zones, from: Int, to: Int) -> Bool {
  not @has_failed
    and @geometry == before.geometry
    and every write in before.intact { from <= write.zone < to or @intact.has(write) }
    and every zone in 0..@states.size { from <= zone < to or @states[zone] == before.states[zone] }
}

fn Zones.can_append(self, zone: ZoneId, size: Int) -> Bool {
  not @has_failed
    and zone < @states.size
    and 0 < size <= @room(zone)
    and (@states[zone].is_open() or @open_count < @geometry.max_open)
}

// Appends to a zone, and returns the offset where the bytes begin.
pub fn Zones.append(edit self, zone: ZoneId, bytes: [u8]) -> ZoneBytes {
  proved require @can_append(zone, bytes.size)
  require @can_append(zone, bytes.size)

  claim before Drive.write(target, offset, sent) {
    target == zone
      and offset == old @states[zone].written
      and sent == bytes
      and offset + sent.size <= old @geometry.zone_size
  }

  // It never opens a zone beyond the limit.
  claim before Drive.write(target, _, _) {
    (old @states)[target].is_open()
      or (old @states).count(it => it.is_open()) < old @geometry.max_open
  }

  claim Drive.write.calls.size == 1
  claim succeeds == (Drive.write returned :done)
  claim if succeeds {
    result == old @states[zone].written and @states[zone].written == result + bytes.size
  }

  claim every other in 0..@states.size { other == zone or @states[other] == old @states[other] }
  claim @has_failed == fails

  offset = @states[zone].written
  if Drive.write(zone, offset, bytes) is not :done { @give_up() }
  @intact = proof_only(@intact + [Write { zone, offset, size: bytes.size }])
  written = offset + bytes.size
  @set_state(zone, ZoneState { written, is_closed: written == @geometry.zone_size })
  offset
}

// Closes a zone if it's open.
pub fn Zones.close(edit self, zone: ZoneId) {
  proved require not @has_failed, zone < @states.size
  require not @has_failed

  // The record only says that a zone is closed once the drive has said so.
  claim before Drive.close(target) { target == zone and (old @states)[zone].is_open() }
  claim succeeds == (not (old @states)[zone].is_open() or Drive.close returned :done)

  if not @states[zone].is_open() { return }
  if Drive.close(zone) is not :done { @give_up() }
  @set_state(zone, ZoneState { ..@states[zone], is_closed: true })
}

// Erases a zone if it isn't empty. `unsaved` is what the call under way has yet to commit.
pub fn Zones.erase(edit self, zone: ZoneId, layout: Layout, unsaved: [Extent]) {
  proved require not @has_failed, zone < @states.size, zone < layout.residents.size
  proved require layout.is_vacant(zone), not is_any_in(unsaved, zone)
  require not @has_failed, layout.is_vacant(zone), not is_any_in(unsaved, zone)
  claim before Drive.erase(target) {
    not layout.has_bytes_in(target) and every it in unsaved { it.zone != target }
  }

  // The record only says that a zone is empty once the drive has said so.
  claim before Drive.erase(target) { target == zone }
  claim succeeds == ((old self).is_empty(zone) or Drive.erase returned :done)

  if @is_empty(zone) { return }
  @intact = proof_only(@intact.filter(it => it.zone != zone))
  if Drive.erase(zone) is not :done { @give_up() }
  @set_state(zone, ZoneState {})
}

fn Zones.set_state(edit self, zone: ZoneId, state: ZoneState) {
  proved require zone < @states.size, is_possible(state, @geometry)
  proved require not state.is_open() or @states[zone].is_open() or @open_count < @geometry.max_open

  @open_count += Int(state.is_open()) - Int(@states[zone].is_open())
  @states[zone] = state
}

// Fails, and refuses any more changes.
pub fn Zones.give_up(edit self) {
  @has_failed = true
  fail Error.drive_failed
}

pub fn Zones.read(self, zone: ZoneId, offset: ZoneBytes, edit out: [u8]) {
  read_written(@states, zone, offset, edit out)
}

pub fn Survey.read(self, zone: ZoneId, offset: ZoneBytes, edit out: [u8]) {
  read_written(@states, zone, offset, edit out)
}

fn read_written(states: [ZoneState], zone: ZoneId, offset: ZoneBytes, edit out: [u8]) {
  require offset + out.size <= states[zone].written

  if Drive.read(zone, offset, edit out) is not :done { fail Error.drive_failed }
}
