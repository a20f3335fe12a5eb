// tests/old_drives.tests mounts journals that the earlier versions really wrote.

import ./catalog { created, extent, geometry }

fn replay(change: OldChange, edit catalog: Catalog) {
  replay_old_change(bytes.encode(change), edit catalog)
}

test "an old change that doesn't fit is corrupt" {
  var catalog = Catalog(geometry)
  catalog.apply(created(0, "a", [extent(0, 2, 60)]))
  change = each(
    OldChange.old_append(0, [extent(61, 3, 1)]),
    OldChange.old_append(1, []),
    OldChange.old_append(1, [extent(0, 3, 1)]),
    OldChange.old_rename(1, "b"),
    OldChange.old_rename(0, "a"),
    OldChange.moved(1, [OldMove { id: 0, copies: [extent(0, 3, 60)] }]),
    OldChange.moved(2, [OldMove { id: 0, copies: [extent(0, 3, 59)] }]),
    OldChange.moved(2, [OldMove { id: 0, copies: [extent(1, 3, 60)] }]),
  )
  expect replay(change, edit catalog) fails :corrupt
}

test "an old append or move counts as a write of each of its zones' classes" {
  var catalog = Catalog(geometry)
  catalog.apply(created(0, "a", [extent(0, 1, 60)]))
  (start, is_move) = each((60, false), (0, true))
  extents: List<Extent> = [
    Extent { ..extent(start, 2, 50), zone_class: :hours },
    Extent { ..extent(start + 50, 3, 10), zone_class: :weeks },
  ]

  if is_move {
    replay(:moved(1, [OldMove { id: 0, copies: extents }]), edit catalog)
  } else {
    replay(:old_append(0, extents), edit catalog)
  }

  expect catalog.layout.extents_of(0).last_items(2) == extents
  expect Lifetime.all.filter(it => catalog.recency.activity()[Int(it)]) == [:hours, :weeks, :years]
}
