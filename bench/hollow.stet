// A drive of any size that keeps only the journal's bytes, so that a terabyte fits in memory. Reads
// of other zones leave their buffer as it was.

import zonefiles/drive { Drive, Geometry, ZoneBytes, ZoneId, ZoneState }

pub type HollowDrive { shape: Geometry, states: List<ZoneState>, kept: List<List<u8>> }

// The journal takes 1/64 of the zones by default.
pub fn HollowDrive.new(shape: Geometry) -> HollowDrive {
  HollowDrive {
    shape,
    states: List.filled(shape.zone_count, ZoneState {}),
    kept: List.filled(2 * shape.zone_count.ceil_div(128), List<u8>()),
  }
}

pub fn HollowDrive.terabyte(max_open: Size) -> HollowDrive {
  HollowDrive(Geometry { zone_count: 4096, zone_size: 256 << 20, max_open })
}

pub HollowDrive is Drive {
  fn geometry(self) -> Geometry { @shape }
  fn report(self, zone: ZoneId) -> Drive.report { :done(@states[zone]) }

  fn read(self, zone: ZoneId, offset: ZoneBytes, edit out: [u8]) -> Drive.read {
    if @kept.get(zone) is some(bytes) { out.copy_from(bytes[offset..offset + out.size]) }
    :done
  }

  fn write(edit self, zone: ZoneId, offset: ZoneBytes, bytes: [u8]) -> Drive.write {
    edit state = @states[zone]
    if state.is_closed or offset != state.written { return :failed }
    state.written += bytes.size
    state.is_closed = state.written == @shape.zone_size
    if edit @kept.get(zone) is some(stored) { stored.extend(bytes) }
    :done
  }

  fn close(edit self, zone: ZoneId) -> Drive.close {
    @states[zone].is_closed = true
    :done
  }

  fn erase(edit self, zone: ZoneId) -> Drive.erase {
    @states[zone] = ZoneState {}
    if edit @kept.get(zone) is some(stored) { stored.clear() }
    :done
  }
}
