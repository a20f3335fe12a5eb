// tests/old_drives.tests mounts journals that the earlier versions really wrote.

import ./catalog { created, extent, geometry }
import ./history { Deletions, Folder }

fn replay(change: OldChange, edit catalog: Catalog) {
  replay_old_change(bytes.encode(change), edit catalog)
}

test "an old change that doesn't fit is corrupt" {
  var catalog = Catalog(geometry)
  catalog.apply(created(0, "a", [extent(0, 2, 60)]))
  change = each(
    OldChange.old_append(0, [extent(61, 3, 1)]),
    OldChange.old_append(1, []),
    OldChange.old_append(1, [extent(0, 3, 1)]),
    OldChange.old_rename(1, "b"),
    OldChange.old_rename(0, "a"),
    OldChange.moved(1, [OldMove { id: 0, copies: [extent(0, 3, 60)] }]),
    OldChange.moved(2, [OldMove { id: 0, copies: [extent(0, 3, 59)] }]),
    OldChange.moved(2, [OldMove { id: 0, copies: [extent(1, 3, 60)] }]),
  )
  expect replay(change, edit catalog) fails :corrupt
}

test "an old append or move counts as a write of each of its zones' classes" {
  var catalog = Catalog(geometry)
  catalog.apply(created(0, "a", [extent(0, 1, 60)]))
  (start, is_move) = each((60, false), (0, true))
  extents: List<Extent> = [
    Extent { ..extent(start, 2, 50), zone_class: :hours },
    Extent { ..extent(start + 50, 3, 10), zone_class: :weeks },
  ]

  if is_move {
    replay(:moved(1, [OldMove { id: 0, copies: extents }]), edit catalog)
  } else {
    replay(:old_append(0, extents), edit catalog)
  }

  expect catalog.layout.extents_of(0).last_items(2) == extents
  expect Lifetime.all.filter(it => catalog.recency.activity()[Int(it)]) == [:hours, :weeks, :years]
}

fn series_deletions(folder: Folder) -> Deletions {
  folder.histories.by_source[folder.source.series() else panic("the folder is numbered")].deletions
}

test "a series that's started from its folders lacks the deletions that have faded there" {
  var folder = Folder(:years)
  folder.source.folder = "run-1"
  _ = folder.create(50)
  folder.source.folder = "run-2"
  for _ in 0..100 { folder.create_and_delete(1, 1m) }
  expect series_deletions(folder).counts[0] == 100

  start_series(edit folder.histories)
  expect series_deletions(folder)
    == Deletions { counts: [65, 0, 0, 0, 0, 0], peak: 50, latest: folder.now }
}

test "a series that's started from its folders fades by their highest peak" {
  var folder = Folder(:years)
  for run in 0..40 {
    folder.source.folder = "run-{run}"
    folder.create_and_delete(if run == 7 { 16 } else { 8 }, 1m)
  }

  // There are 328, and the limits for peaks of 16, 12 and 9 are 128, 112 and 100.
  start_series(edit folder.histories)
  expect series_deletions(folder)
    == Deletions { counts: [82, 0, 0, 0, 0, 0], peak: 9, latest: folder.now }
}
