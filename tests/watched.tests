// A drive that works out from the calls it gets which zones are open, what class each has and whose
// bytes are where, and holds each write to rule 4. It asks the package nothing.

import sim
import zonefiles { Lifetime, OpenZone }
import zonefiles/drive { Drive, Geometry, ZoneBytes, ZoneId, ZoneState }
import zonefiles/simulated { SimulatedDrive }

// `file` is the number that the plain version gives it.
pub data Write { zone: ZoneId, offset: Int, size: Int, file: Int }

// What the drive is told of one call of the package, and what it has seen of it.
pub data Turn {
  // The file that's being written, and the class that each file has now.
  file: Int? = none,
  classes: Map<Int, Lifetime> = Map(),
  // The file of each byte that has been read, and is yet to be written somewhere else.
  copying: List<Int> = [],
  writes: List<Write> = [],
  // How many of those weren't copies.
  new_pieces: Int = 0,
  erased: List<ZoneId> = [],
  // How many of the writes had been made each time that a half of the journal was erased.
  checkpoints: List<Int> = [],
}

pub data WatchedDrive {
  inner: SimulatedDrive,
  first_data_zone: Int,
  open: List<OpenZone> = [],
  // For each zone, the file that each of its bytes was written for.
  owners: Map<ZoneId, List<Int>> = Map(),
  read_sizes: List<Int> = [],
  turn: Turn = Turn {},
}

pub WatchedDrive is Drive {
  fn geometry(self) -> Geometry { @inner.shape }

  fn report(edit self, zone: ZoneId) -> Drive.report {
    with Drive = edit @inner { Drive.report(zone) }
  }

  fn read(edit self, zone: ZoneId, offset: ZoneBytes, edit out: [u8]) -> Drive.read {
    if sim.should_fail("a read fails") { return :failed }
    @read_sizes.push(out.size)
    if @turn.file is not none {
      @turn.copying.extend(@owners[zone][offset..offset + out.size])
    }

    with Drive = edit @inner { Drive.read(zone, offset, edit out) }
  }

  fn write(edit self, zone: ZoneId, offset: ZoneBytes, bytes: [u8]) -> Drive.write {
    answer = with Drive = edit @inner { Drive.write(zone, offset, bytes) }
    if zone < @first_data_zone { return answer }

    file = @turn.copying.first() else @turn.file else panic("this call writes no bytes")
    if @turn.copying.is_empty() { @turn.new_pieces += 1 }
    @turn.copying.remove_range(0, min(bytes.size, @turn.copying.size))
    @turn.writes.push(Write { zone, offset, size: bytes.size, file })

    class = @turn.classes[file]
    if @open.first_where(it => it.class == class) is some(own) { expect zone == own.zone }
    if offset == 0 {
      @open.push(OpenZone { zone, class, room: @inner.shape.zone_size })
    }

    @owners.get_or_insert(zone, []).grow_by(bytes.size, file)
    if answer is :done { @follow(zone) }
    answer
  }

  fn close(edit self, zone: ZoneId) -> Drive.close {
    answer = with Drive = edit @inner { Drive.close(zone) }
    if answer is :done { @follow(zone) }
    answer
  }

  fn erase(edit self, zone: ZoneId) -> Drive.erase {
    answer = with Drive = edit @inner { Drive.erase(zone) }
    @turn.erased.push(zone)
    if zone < 2 { @turn.checkpoints.push(@turn.writes.size) }
    if answer is :done { @follow(zone) }
    answer
  }
}

// Finds out how much of the last change was done.
pub fn WatchedDrive.restore_power(edit self) {
  @inner.restore_power()
  for zone in @owners.keys() { @follow(zone) }
}

pub fn WatchedDrive.state(edit self, zone: ZoneId) -> ZoneState {
  :done(state) = (with Drive = edit @inner { Drive.report(zone) }) else panic("the power is on")
  state
}

fn WatchedDrive.follow(edit self, zone: ZoneId) {
  state = @state(zone)
  if edit @owners.get(zone) is some(owners) { owners.truncate(state.written) }
  if not state.is_open() { @open.retain(it => it.zone != zone) }
  for edit it in @open {
    if it.zone == zone { it.room = @inner.shape.zone_size - state.written }
  }
}

// Returns how many bytes fit in the open zones, and in all the empty ones but the reserve.
pub fn WatchedDrive.room(self) -> Int {
  used = @owners.count((_, owners) => not owners.is_empty())
  empty = @inner.shape.zone_count - @first_data_zone - used
  @open.sum(it => Int(it.room)) + (empty - 1) * @inner.shape.zone_size
}
