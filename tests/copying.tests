// Live bytes are only copied when a write would run out of empty zones. So if some calls are made
// on a drive with plenty, they copy nothing on a drive with just as many zones as they used there.

import random
import zonefiles { Lifetime, Volume }
import zonefiles/drive { Drive, Geometry, ZoneId }
import zonefiles/simulated { SimulatedDrive }
import ../bench/common { in_letters }
import ./helpers { OpenLimit, pattern, start }

const zone_size = 1024
const journal_zones = 8
const plenty = 64

// `zones_needed` is the most that files had in use during any one call.
data Outcome { zones_needed: Int, copied: Int }

fn zones_in_use() -> Set<Int> {
  var used = Set<Int>()
  for zone in 2 * journal_zones..Drive.geometry().zone_count {
    if Drive.report(ZoneId(zone)) is :done(state) and state.written > 0 { used.add(zone) }
  }

  used
}

// The same seed makes the same calls. The drive has a zone in reserve as well.
fn run(max_open: OpenLimit, seed: u32, data_zones: Size) -> Outcome {
  zone_count = 2 * journal_zones + data_zones + 1
  with Drive = SimulatedDrive(Geometry { zone_count, zone_size, max_open }) {
    var volume = Volume.format(journal_zones), rng = random.new(seed), zones_needed = 0
    (file_count, largest) = (rng.between(2, 12), rng.between(1, 2 * zone_size))
    for _ in 0..rng.between(1, 100) {
      path = "{Char('a' + u8(rng.below(file_count)))}/run"
      bytes = rng.bytes(rng.below(largest))
      before = zones_in_use()
      if volume.list(path).is_empty() {
        volume.create(path, bytes, Lifetime.all[rng.below(6)], start)
      } else if rng.chance(0.8) {
        volume.delete(path, start)
      } else {
        volume.append(path, bytes, start)
      }

      zones_needed = max(zones_needed, before.union(zones_in_use()).size)
    }

    Outcome { zones_needed, copied: volume.counters().copied }
  }
}

test "nothing is copied while there are enough empty zones" (max_open: OpenLimit, seed: u32) {
  roomy = run(max_open, seed, plenty)
  expect roomy.copied == 0
  expect run(max_open, seed, max(roomy.zones_needed, 1)) == roomy
}

test "nothing is copied for a write that fits in the zone that its class shares" {
  with Drive = SimulatedDrive(Geometry { zone_count: 8, zone_size: 1 << 16, max_open: 2 }) {
    // The oldest file goes first, so each zone empties itself before it's needed again.
    var volume = Volume.format()
    for i in 0..1000 {
      hint: Lifetime = if i % 2 == 0 { :hours } else { :minutes }
      volume.create("{in_letters(i)}/run", pattern(1024), hint, start)
      if i >= 250 { volume.delete("{in_letters(i - 250)}/run", start) }
    }

    expect volume.counters().copied == 0
  }
}
