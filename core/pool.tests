import ../drive { Drive, Geometry }
import ../simulated { SimulatedDrive }

with Drive = SimulatedDrive(Geometry { zone_count: 6, zone_size: 4, max_open: 3 })

fn Pool.extents_of_write(
  edit self,
  class: Lifetime,
  start: Int,
  bytes: [u8],
  layout: Layout,
  edit zones: Zones,
) -> List<Extent> {
  var extents = List<Extent>()
  @write(class, start, bytes, layout, [false; 6], edit extents, edit zones)
  extents
}

test "a write fills its class's zone, and spills into the next" {
  var zones = Zones.load(), layout = Layout(6), pool = Pool.load(2, layout, edit zones)
  expect pool.room(zones) == 12 and pool.capacity(zones) == 12
  _ = pool.extents_of_write(:days, 0, "abc", layout, edit zones)
  _ = pool.extents_of_write(:years, 0, "x", layout, edit zones)
  expect pool.extents_of_write(:days, 3, "de", layout, edit zones) == [
    Extent { start: 3, zone: 2, offset: 3, size: 1, zone_class: :days },
    Extent { start: 4, zone: 4, offset: 0, size: 1, zone_class: :days },
  ]
  expect pool.room(zones) == 6 and Drive.violations.is_empty()
}

test "loading reopens the zones that hold live bytes, and erases the rest" {
  var zones = Zones.load(), layout = Layout(6), pool = Pool.load(2, layout, edit zones)
  layout.add(0, pool.extents_of_write(:days, 0, "abc", layout, edit zones)[0])
  _ = pool.extents_of_write(:years, 0, "x", layout, edit zones)
  expect Pool.load(2, layout, edit zones).open == [OpenZone { zone: 2, class: :days, room: 1 }]
  expect zones.is_empty(3)
}

test "a catalog that names bytes which the drive lacks is corrupt" {
  var zones = Zones.load(), layout = Layout(6)
  layout.add(0, Extent { start: 0, zone: 3, offset: 0, size: 1, zone_class: :days })
  expect Pool.load(2, layout, edit zones) fails :corrupt
}
