// What the file system needs from a zoned drive. simulated.stet has one that lives in memory.

pub module

// Zones are numbered from 0.
pub type ZoneId = u32

// A size or a position inside one zone.
pub type ZoneBytes = Int where 0 <= it <= 1 << 40

// The ranges keep the size of a whole drive within an Int.
pub data Geometry { zone_count: Size, zone_size: ZoneBytes, max_open: Size }
  where 1 <= zone_count <= 1 << 22 and zone_size >= 1

// `written` is the zone's next free position. A closed zone takes no writes until it's erased.
pub data ZoneState { written: ZoneBytes = 0, is_closed: Bool = false }

// Only open zones count against the drive's limit.
pub fn ZoneState.is_open(self) -> Bool { @written > 0 and not @is_closed }

// An operation that answers `done` has to outlast a power cut. After any other answer, a write may
// have stored just the start of its bytes, and a close or an erase has either happened or not.
pub port Drive {
  geometry() readonly -> Geometry
  report(zone: ZoneId) readonly within forever -> done(ZoneState) | failed

  // Fills `out` with bytes that have been written.
  read(zone: ZoneId, offset: ZoneBytes, edit out: [u8]) readonly within forever -> done | failed

  // The first write opens a zone, and the one that fills it closes it.
  write(zone: ZoneId, offset: ZoneBytes, bytes: [u8]) keeps within forever -> done | failed

  // Closes an open zone early. The rest of it can't be used until it's erased.
  close(zone: ZoneId) keeps within forever -> done | failed
  erase(zone: ZoneId) keeps within forever -> done | failed
}
