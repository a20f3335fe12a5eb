fn extent(start: Int, zone: ZoneId, offset: ZoneBytes, size: ZoneBytes) -> Extent {
  Extent { start, zone, offset, size, zone_class: :days }
}

test "a zone is vacant once its last file is removed" {
  var layout = Layout(2)
  layout.add(7, extent(0, 1, 0, 10))
  layout.add(8, extent(0, 1, 10, 5))
  expect layout.is_vacant(0) and layout.live == [0, 15]
  layout.remove(7)
  expect not layout.is_vacant(1) and layout.live == [0, 5] and layout.size_of(7) == 0
  layout.remove(8)
  expect layout.is_vacant(1) and layout.live_total == 0 and layout.extent_count == 0
}

test "appends that touch are one extent" {
  var layout = Layout(1)
  layout.add(7, extent(0, 0, 0, 10))
  layout.add(7, extent(10, 0, 10, 5))
  layout.add(7, extent(15, 0, 20, 5))
  expect layout.extents_of(7) == [extent(0, 0, 0, 15), extent(15, 0, 20, 5)]
  expect layout.size_of(7) == 20 and layout.extent_count == 2
}

test "relocating keeps a file in order, and joins the pieces that now touch" {
  var layout = Layout(3)
  layout.add(7, extent(0, 0, 0, 4))
  layout.add(7, extent(4, 0, 6, 4))
  layout.add(7, extent(8, 1, 0, 4))
  layout.relocate(7, 0, [extent(0, 2, 0, 4), extent(4, 2, 4, 4)])
  expect layout.extents_of(7) == [extent(0, 2, 0, 8), extent(8, 1, 0, 4)]
  expect layout.is_vacant(0) and layout.live == [0, 4, 8] and layout.extent_count == 2
}

test "a file's extents are found by zone and by position" {
  var layout = Layout(2)
  extents = [extent(0, 0, 0, 4), extent(4, 0, 6, 4), extent(8, 1, 0, 4), extent(12, 0, 20, 1)]
  for it in extents { layout.add(7, it) }
  expect layout.extents_in(7, 0) == [extents[0], extents[1], extents[3]]
  for position in 0..13 {
    expect layout.extent_at(7, position) == extents[position / 4]
  }

  expect layout.extent_at(7, 13) is none and layout.extent_count == 4
}

type Small = Int where 0 <= it <= 3

// A move copies a file's bytes out of one zone, a byte at a time, to each of the others in turn.
type Step = append(Small, Small, Small) | move(Small, Small, Small) | remove(Small)

// The zone and the offset of a byte.
type Place = (ZoneId, Int)

// Returns the fewest extents that have the bytes at these places.
fn plain_extents(places: [Place]) -> List<Extent> {
  var extents = List<Extent>()
  for start, (zone, offset) in places {
    if start > 0 and places[start - 1] == (zone, offset - 1) {
      extents[extents.size - 1].size += 1
    } else {
      extents.push(extent(start, zone, offset, 1))
    }
  }

  extents
}

test "a layout agrees with a list of where each byte is" (steps: List<Step>) {
  var layout = Layout(4), files = List.filled(4, List<Place>()), written = [0; 4]
  for step in steps {
    match step {
      :append(id, zone, extra) => {
        layout.add(id, extent(files[id].size, ZoneId(zone), written[zone], 1 + extra))
        files[id].append(List.filled_by(1 + extra, at => (ZoneId(zone), written[zone] + at)))
        written[zone] += 1 + extra
      }
      :move(id, from, extra) => {
        var copies = List<Extent>()
        for start, edit place in files[id] {
          if place.0 != from { continue }
          to = ZoneId((from + 1 + copies.size / (1 + extra) % 3) % 4)
          copies.push(extent(start, to, written[to], 1))
          place = (to, written[to])
          written[to] += 1
        }

        layout.relocate(id, ZoneId(from), copies)
      }
      :remove(id) => {
        layout.remove(id)
        files[id].clear()
      }
    }

    for id, places in files {
      extents = plain_extents(places)
      expect layout.extents_of(id) == extents and layout.size_of(id) == places.size
      for at in 0..=places.size {
        expect layout.extent_at(id, at) == extents.first_where(it => it.end() > at)
      }
    }

    expect layout.extent_count == files.sum(it => plain_extents(it).size)
    expect layout.live_total == files.sum(it => it.size)
    for zone, live in layout.live {
      expect live == files.sum(places => places.count(it => it.0 == zone))
      expect layout.is_vacant(ZoneId(zone)) == (live == 0)
    }
  }
}
