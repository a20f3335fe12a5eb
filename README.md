# zonefiles
A file system for drives with large append-only zones, as a Stet package. It shares a few open
zones among many files according to when those files will probably be deleted, so that most zones
can be erased without copying anything.

Add it with `stet add DIR lab/zonefiles`, where DIR is this folder.

```stet
import lab/zonefiles { Volume }
import lab/zonefiles/drive { Drive, Geometry }
import lab/zonefiles/simulated { SimulatedDrive }

fn main() {
  with Drive = SimulatedDrive(Geometry { zone_count: 64, zone_size: 1 << 20, max_open: 5 }) {
    var volume = Volume.format()
    volume.create("raw/run-1", "beam", :days, Clock.now())
    volume.append("raw/run-1", " on", Clock.now())
    Console.print(volume.read("raw/run-1").utf8_lossy())  // beam on
    volume.delete("raw/run-1", Clock.now())
  }
}
```

demo/main.stet shows a wrong hint being corrected. Build it with `stet build demo/main.stet -o tmp/demo`.
To use a drive of your own, provide the `Drive` port in drive.stet.

| Call | What it does |
|-|-|
| `Volume.format(journal_zones)` | Erases the whole drive, and makes an empty file system. The argument is optional. |
| `Volume.mount()` | Opens the drive's file system. There's no unmount, since each change is saved before its call returns. |
| `create(path, bytes, hint, now)` | Makes a file. |
| `replace(path, bytes, hint, now)` | Makes a file, and in the same change deletes any that had the path. |
| `append(path, bytes, now)` | Adds to its end. |
| `read(path)`, `read_at(path, offset, edit out)` | Read all of it, or a part. |
| `rename(from, to)`, `delete(path, now)` | Move it to a path that no file has, or delete it. |
| `info(path, now)`, `list(prefix)` | Give a file's size and class, or the paths with a prefix. |
| `explain(path, hint, now)` | Says which class a new file in that path's folder would get, and why. It sends nothing to the drive. |
| `usage()`, `counters()`, `open_zones()` | Say how full the drive is, how much has been copied, and which zones are open. |

Calls fail with the errors in errors.stet. Use a Volume only with the drive that it came from, and
mount a drive only once at a time. If its open limit has changed since it was formatted, `mount`
fails with `unsuitable_drive` until the limit is put back. If the size or number of its zones has, it
fails with `corrupt`, and changes nothing. Drives from earlier versions still mount, but those
versions may call a drive `corrupt` once this one has formatted it or written to it.

If the drive fails during a change, or the change is canceled, it may have happened. Every call but
`counters` then fails with `drive_failed`, until the drive is mounted again. A failed `read` can just
be tried again.

You can mount for each job. That leaves the copying and the early closing about as they'd be with one
mount, since the journal keeps how long ago each class and each zone was written.

## Replacing a file
If no file has the path, `replace` does just what `create` does. Otherwise a power cut leaves either
the old file or the new one, and a call that's refused leaves the old one. It never fails with
`exists` or `missing`.

- **Class.** The new file gets the class that `explain` would have given just before the call. The old
  one counts as deleted at that time, under its own hint, where it was created.
- **Room.** The old file's room is given back, and each closed zone that it was the last to use is
  erased before the call returns. But it's kept until the new bytes are saved, so they have to fit in
  `capacity - live` as `usage()` gives them, or the call fails with `full`. In the catalog, the new
  file can use the old one's room at once.

## How files are placed
A hint is one of six lifetime classes, by the age at which the file will be deleted.

| `:minutes` | `:hours` | `:days` | `:weeks` | `:months` | `:years` |
|-|-|-|-|-|-|
| under an hour | under a day | under a week | under 30 days | under 365 days | longer |

- **Correcting.** Each folder has a history for each hint. The hint stands until more than half of
  those files, and at least four, were deleted too soon for it or have lived too long for it. Files
  that still exist count too, so an archive isn't mistaken for scratch space. Old deletions fade.
  A file counts in the folder that it was created in, and in no other folder, however often it's
  renamed. So files that are created in one folder with one hint share a history, wherever they go
  later.
- **Series.** Folders whose paths differ only in their digits learn from each other: `raw/run-7` and
  `raw/run-0012` are in the series `raw/run-0`. A file counts in its folder's series too. The series'
  history corrects a new file's hint first, and that class stands unless the folder's own history
  shows it wrong. Then the file gets what the folder's history alone makes of the hint. No folder
  learns from its parent.
- **Sharing.** A file joins its own class's open zone, or opens one. If more classes are busy than
  zones may be open, neighbors share: first months and years, then minutes and hours, and then
  weeks and days join the longest.
- **Closing early.** If a class has no zone of its group to share, the fullest zone that's idle, or
  whose group has another, is closed to let it open one.
- **Reclaiming.** A closed zone is erased when its last file is deleted. Only when a write would run
  out of empty zones are live bytes copied, from an old zone with much to gain. The write fills its
  own class's zone first.
- **Splitting.** Copying only splits a piece of a file into parts of a sixteenth of a zone or more,
  and never takes the catalog past half full. So files that nobody touches can't fill it. A zone with
  too little room for the next piece is closed, which `closed_early` doesn't count. If that would
  waste too much, the write takes the room. So using a drive's last bytes may copy a zone twice or more.

The journal of names and positions takes one of the drive's open zones, and by default 1/64 of its
space. One more zone is kept empty, for copying. Files can fill every other byte, unless they
fill the journal's catalog first. By default it has room for one separate piece of a file for each
8 KiB of the drive, and a file itself counts as about three. Files that are appended to in turn make
a piece with each call, so gather small records first, or format with more `journal_zones`. Two that
take turns at 100 bytes get `catalog_full` when the drive is under 3% full.

**The limit on replacing.** A write takes a piece in each zone whose leftover room it needs, and keeps
those until it's replaced or deleted. At worst that's about one for every zone of the drive. So on a
drive that's all but full, the files that you replace need room in the catalog beyond their size, or
`replace` may fail with `catalog_full`. On drives of 64 to 4,096 zones, files of mixed sizes, about
half a zone to a zone each, were all replaced at random, 100,000 times in all. They averaged up to 3
pieces each at 95% full, and up to 4 at 99%, and a catalog that began half free was enough. With free
space for just one more file, they reached 5 or 6 pieces each, and filled it.

## Asking why
`explain` returns an `Explanation`, whether or not the path is taken. It fails with `bad_path` or
`drive_failed` as `create` does.

| Field | What it has |
|-|-|
| `lifetime` | The class that the file would get. |
| `decided_by` | `:folder` if the folder's history showed the class to be wrong, else `:series` if the series changed the hint, else `:hint`. |
| `series` | The series' name, or none if the folder's path has no digit. |
| `in_folder`, `in_series` | Each history's remembered deletions and living files by class of age, as in `in_folder.deleted[Int(Lifetime.days)]` and `in_series.living`. With no series, its counts are all 0. |

## How much it copies
bench/main.stet makes up a laboratory's year on 4,096 zones of 256 MiB, with six folders, two of
them wrongly hinted. These are the bytes copied for every 100 written. The sharing order was chosen
on workloads like this one, so yours may do worse.

| Peak fill | Drive's open limit | No hints | Hints as given | Hints corrected |
|-|-|-|-|-|
| 67% | 3 | 14.2 | 12.3 | 2.7 |
| 67% | 5 | 14.2 | 6.6 | 0.0 |
| 82% | 3 | 28.6 | 21.7 | 6.5 |
| 82% | 5 | 28.6 | 15.1 | 0.8 |
| 82% | 7 | 28.6 | 2.0 | 0.1 |

Here each hour's run has new folders, at a peak fill of 82% and an open limit of 5. Hints are
corrected in both columns.

| Folders | `:years` for everything | The laboratory's hints |
|-|-|-|
| `raw/`, with no runs | 0.9 | 0.8 |
| `raw/run-17/` | 0.9 | 0.8 |
| `data/run-17/raw/` | 0.9 | 0.8 |
| `raw/run-bh/`, with no series | 24.2 | 15.1 |

Series have two limits. Folders that differ in more than their digits, such as those named by hashes,
don't learn from each other, as in the last row. And `tier0` and `tier1` do, however unlike their
files are.

With a million files in one folder, and not counting the drive's time, a create took about 2 µs, a
delete 1.5 µs and a mount 1 s. With each in its own folder of one series, they took 3.5 µs, 2 µs and
2 s, and an explain 1 µs. A mount replays every change since the journal's last checkpoint, so after
30 million appends it took 7 s. The whole benchmark takes about six minutes.

A folder's history takes memory even after its last file is deleted, until it's forgotten. That's
about 250 MB for a million numbered folders. Histories are only forgotten at a checkpoint, when they
don't fit in their quarter of `journal_zones`, and by default on 1 TiB that holds about 20 million.

## What's proved, checked and tested
**Proved, about zones.** These go by the package's record of the zones, and by the catalog in memory.
The record only shows a write, a close or an erase once the drive has answered `done`.
- Each write is sent to its zone's next free position, and fits in the zone.
- No write opens a zone beyond the limit.
- Except by `format`, no zone is erased while the catalog has a file's bytes in it. Nor does a call
  erase bytes that it has just written, and then give them to a file.
- No call panics on the checks for those three rules, whatever `mount` found on the drive.
- If a file's class has an open zone, a `create`, a `replace` or an `append` that succeeds has
  written as much there as fits, before it closed or erased any zone. The same call may then have to
  reclaim that zone.
- The rest of a write, and any bytes that are copied, go in an open zone of their file's class
  whenever there is one. No zone that's open for files is overlooked. Copying may close that zone
  first.
- The rule for how much of a piece is copied to a zone leaves it whole if it fits, and never gives a
  part that's below the smallest size that it's told.

These parts are only tested: that the drive does as it says, that a mount reads the record correctly,
that the catalog has all of each file's bytes and the journal has the same files, that a copy has the
right bytes, which zone is reclaimed, that copying follows that rule with the right smallest size, and
that a zone keeps the class that opened it.

**Proved, about classes.** The first three are about the rule that turns a hint and the histories'
counts into a class.
- One history changes a hint exactly when its counts show the hint to be wrong, and then to the
  nearest class that they don't show to be wrong.
- The series corrects the hint first, and that stands unless the folder's counts show it to be wrong.
  Then the folder's counts alone correct the hint. The rule says truly which of them decided.
- So the class is never one that the folder's counts show to be wrong, and only differs from the hint
  if the folder's or the series' counts show the hint to be wrong.
- `explain` gives the class that a `create` or a `replace` at that moment would record. It can't
  change the Volume or reach the drive. It fails just when the path is bad, or the drive has failed
  during a change.

These parts are only tested: counting the files, and giving the rule the right hint and the right
folder's and series' counts. So it isn't proved that a new file learns from its folder or its series,
or that `explain` reports the right counts and `decided_by`.

**Proved, about changes to files.**
- A `replace` never saves a deletion by itself. Apart from moving bytes, all that it can save is a
  new file with the given path, hint and time.
- The catalog's step for a replacement reports one deletion to the histories, and then one creation,
  each for its own file's first folder and hint. It leaves every other file's record as it was.
- The catalog's step for a rename changes no history, nor any file's hint or first folder.
- A `delete` only fails if the file is missing or the drive has failed. It could still panic, as it
  would if a checkpoint didn't fit.
- A `mount` that fails with `unsuitable_drive` has sent no write, close or erase. Nor has any `mount`
  before it has loaded the journal.

These parts are only tested: that a call which succeeds has made its change, and made it just once,
that each path still leads to its file and its bytes, what the histories make of the reports, that
checkpoints and mounts keep all of this, and when `mount` finds a drive unsuitable or its zones
changed. So it isn't proved that a `replace` leaves just the new bytes, changes no other file, or
counts each file exactly once.

**Checked on every call.** A bug in these would panic. That none does is only tested, as it is for
the other guards on indexes and sums.
- Reclaiming has made room for a write that's within the capacity.
- A checkpoint fits in its half of the journal.
- A change fits the catalog, so a file's copies cover just the bytes that they replace.

**Only tested.** tests/model.tests compares the package with a plain version, through drawn calls,
mounts and power cuts. Its drive refuses any broken rule, and checks the class of each write.
- Files read back as written, and a call that's cut off by a power cut happens whole or not at all.
- After a `replace`, the path has just the new bytes, no other file has changed, and the old file's
  room is given back. It's only refused as described above.
- Each file gets the class that its folder's and its series' histories call for, and `explain` gives
  their counts, across renames, replacements, checkpoints and power cuts, and as histories fade or
  are forgotten.
- The whole capacity can be used, a refused call changes no file, and deleting makes room. That
  includes a full catalog, a refusal in the middle of reclaiming, and power cuts during both.
- Copying gives a file no new piece of under a sixteenth of a zone, and never takes the catalog past
  half full. Tables among untouched files can be replaced 400,000 times on a drive that's 97% full.
- A drive that's copied to other zones is `corrupt` and is left as it was, and a format that's cut off
  isn't taken for one.
- Drives from before files kept their first folder still mount, even with a full catalog. On one
  from before series, each series starts from its folders.
- A changed byte in the journal is reported. A journal that has lost its end isn't, since that looks
  like a power cut. Files' own bytes have no checksum.
- Which classes share, when a zone is closed early, and how little is copied. Nothing is copied while
  there are enough empty zones. Mounts that erase nothing leave these as they were in drawn runs, and
  mounts that do make them little worse.
- The time that calls and mounts take grows about in step with the work, on drives of up to 4,096
  zones. Choosing a zone to reclaim looks at them all. A create, a delete or an explain takes little
  longer in a series of a million folders than in one of a thousand.
