fn extent(start: Int, zone: ZoneId, offset: ZoneBytes, size: ZoneBytes) -> Extent {
  Extent { start, zone, offset, size, zone_class: :days }
}

test "a zone is vacant once its last file is removed" {
  var layout = Layout(2)
  layout.append(7, extent(0, 1, 0, 10))
  layout.append(8, extent(0, 1, 10, 5))
  expect layout.is_vacant(0) and layout.live == [0, 15]
  layout.remove(7)
  expect not layout.is_vacant(1) and layout.live == [0, 5] and layout.size_of(7) == 0
  layout.remove(8)
  expect layout.is_vacant(1) and layout.live_total == 0 and layout.extent_count == 0
}

test "appends that touch are one extent" {
  var layout = Layout(1)
  layout.append(7, extent(0, 0, 0, 10))
  layout.append(7, extent(10, 0, 10, 5))
  layout.append(7, extent(15, 0, 20, 5))
  expect layout.extents_of(7) == [extent(0, 0, 0, 15), extent(15, 0, 20, 5)]
  expect layout.size_of(7) == 20 and layout.extent_count == 2
}

test "relocating keeps a file in order, and joins the pieces that now touch" {
  var layout = Layout(3)
  layout.append(7, extent(0, 0, 0, 4))
  layout.append(7, extent(4, 0, 6, 4))
  layout.append(7, extent(8, 1, 0, 4))
  layout.relocate(7, 0, [extent(0, 2, 0, 4), extent(4, 2, 4, 4)])
  expect layout.extents_of(7) == [extent(0, 2, 0, 8), extent(8, 1, 0, 4)]
  expect layout.is_vacant(0) and layout.live == [0, 4, 8] and layout.extent_count == 2
}

test "a file's extents are found by zone and by position" {
  var layout = Layout(2)
  extents = [extent(0, 0, 0, 4), extent(4, 0, 6, 4), extent(8, 1, 0, 4), extent(12, 0, 20, 1)]
  for it in extents { layout.append(7, it) }
  expect layout.extents_in(7, 0) == [extents[0], extents[1], extents[3]]
  for position in 0..13 {
    expect layout.extent_at(7, position) == extents[position / 4]
  }

  expect layout.extent_at(7, 13) is none and layout.extent_count == 4
}
