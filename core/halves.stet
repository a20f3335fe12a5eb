// The drive's first zones belong to the journal's two halves, the even ones and the odd ones. This
// treats the zones of a half as one stream of bytes.

import ../drive { ZoneId }
import ./zones { Survey }

pub type Half = Int where 0 <= it <= 1

pub fn zone_of(half: Half, index: Int) -> ZoneId { ZoneId(2 * index + half) }

// Only its checkpoint says how many zones a half has, and that never fills them.
pub fn most_zones(half: Half, survey: Survey) -> Size {
  (survey.geometry.zone_count + 1 - half) / 2
}

pub fn stream_size(half: Half, zone_count: Size, survey: Survey) -> Int {
  spec zone_size = survey.geometry.zone_size
  claim result >= 0
  claim if result / zone_size < zone_count {
    survey.states.get(2 * (result / zone_size) + half)?.written == result % zone_size
  }

  var size = 0
  for index in 0..zone_count {
    invariant size == index * zone_size

    written = survey.states[zone_of(half, index)].written
    size += written
    if written < survey.geometry.zone_size { break }
  }

  size
}

pub fn read_stream(half: Half, at: Int, survey: Survey, edit out: [u8]) {
  zone_size = survey.geometry.zone_size
  var done = 0
  while done < out.size {
    offset = (at + done) % zone_size
    size = min(out.size - done, zone_size - offset)
    survey.read(zone_of(half, (at + done) / zone_size), offset, edit out[done..done + size])
    done += size
  }
}
