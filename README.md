# zonefiles
This is a file system for drives with large append-only zones, as a Stet package that your program
imports. It was made for a laboratory that stores detector runs on simulated drives.

A **zone** is a large region of such a drive that can only be written in order, and erased whole. It's
open from its first write until it's full or closed, and a drive allows only a few to be open at once.
To get a deleted file's space back, the other files in its zone have to be copied out first. So this
package puts files that will probably be deleted together in the same zone, and most zones can be
erased without copying anything.

These words are used below.
- A **class** says how long a file lives, from `:minutes` to `:years`. You give one as a **hint** when
  you create a file.
- A **history** counts how long a folder's files have really lived, and corrects their hints.
- A **piece** is an unbroken run of a file's bytes in one zone. The code calls it an extent.
- The **catalog** is the list of all the files and their pieces. It's kept in memory.
- The **journal** saves the catalog and the histories, in the drive's first zones. It holds a full copy
  of them, called a **checkpoint**, and then each change since. **Mounting** a drive reads it back.

## An example
In the folder that holds this one, which is taken to be called `zonefiles`, make a new project and add
the package.

```sh
stet new runs tool empty
cd runs
stet add ../zonefiles lab/zonefiles
```

Put this in src/main.stet. It stores a run every hour, keeps its summary, and deletes its raw data
three hours later.

```stet
import lab/zonefiles { Volume }
import lab/zonefiles/drive { Drive, Geometry }
import lab/zonefiles/simulated { SimulatedDrive }

fn main() {
  with Drive = SimulatedDrive(Geometry { zone_count: 32, zone_size: 1 << 20, max_open: 4 }) {
    var volume = Volume.format()
    start = Clock.now()
    for hour in 0..200 {
      now = start + 1h * hour
      volume.create("raw/{hour}", List.filled(400_000, u8(1)), :hours, now)
      volume.create("summary/{hour}", "run {hour} was good", :years, now)
      if hour >= 3 { volume.delete("raw/{hour - 3}", now) }
    }

    counters = volume.counters()
    Console.print("wrote {counters.written} bytes, and copied {counters.copied}")

    volume = Volume.mount()
    Console.print(volume.list("raw/").join(" "))
    Console.print(volume.read("summary/7").utf8_lossy())
  }
}
```

`stet run` then prints this. It has written more than twice what the drive holds, and copied nothing.

```text
wrote 80003090 bytes, and copied 0
raw/197 raw/198 raw/199
run 7 was good
```

The simulated drive lives in memory. To use a drive of your own, provide the `Drive` port in
drive.stet. To see a wrong hint being corrected, run `stet run demo/main.stet` in this folder.

## The calls
| Call | What it does |
|-|-|
| `Volume.format(journal_zones)` | Erases the whole drive, and makes an empty file system. The journal gets two sets of `journal_zones` zones, which by default are each 1/128 of the drive. |
| `Volume.mount()` | Opens the drive's file system. There's no unmount, since each change is saved before its call returns. |
| `create(path, bytes, hint, now)` | Makes a file, at a path that no file has. |
| `replace(path, bytes, hint, now)` | Makes a file, and in the same change deletes any that had the path. |
| `append(path, bytes, now)` | Adds to a file's end. Bytes that have been written can't be changed. |
| `read(path)`, `read_at(path, offset, edit out)` | Read all of a file, or a part. |
| `rename(from, to)`, `delete(path, now)` | Move a file to a path that no file has, or delete it. |
| `info(path, now)`, `list(prefix)` | Give a file's size and class, or the paths with a prefix. |
| `explain(path, hint, now)` | Says which class a new file in that path's folder would get, and why. It sends nothing to the drive. |
| `usage()`, `counters()`, `open_zones()` | Say how full the drive is, how much has been copied, and which zones are open. |

Calls fail with the errors in errors.stet. NOTES.md has the finer rules.

**When the drive fails.** If it fails during a change, or the change is canceled, the change may have
happened. Every call but `counters` then fails with `drive_failed`, until you mount the drive again. A
failed `read` can just be tried again.

**Mounting.** You can mount for each job. That leaves the copying and the early closing about as they'd
be with one mount, since the journal keeps how long ago each class and each zone was written.

**Replacing.** If no file has the path, `replace` does just what `create` does. Otherwise a power cut
leaves either the old file or the new one, and a call that's refused leaves the old one. It never fails
with `exists` or `missing`. The new file gets the class that `explain` would have given just before the
call. The old one counts as deleted at that time, under its own hint, where it was created. Its room is
given back, and each closed zone that it was the last to use is erased before the call returns.

**Asking why.** `explain` returns an `Explanation`, whether or not the path is taken. It fails with
`bad_path` or `drive_failed` as `create` does. The next section says what a series is.

| Field | What it has |
|-|-|
| `lifetime` | The class that the file would get. |
| `decided_by` | `:folder` if the folder's history showed the class to be wrong, else `:series` if the series changed the hint, else `:hint`. |
| `series` | The series' name, or none if the folder's path has no digit. |
| `in_folder`, `in_series` | Each history's remembered deletions and living files by class of age, as in `in_folder.deleted[Int(Lifetime.days)]` and `in_series.living`. With no series, its counts are all 0. |

## How files are placed
There are six classes, by the age at which the file will be deleted.

| `:minutes` | `:hours` | `:days` | `:weeks` | `:months` | `:years` |
|-|-|-|-|-|-|
| under an hour | under a day | under a week | under 30 days | under 365 days | longer |

- **Correcting.** Each folder has a history for each hint. The hint stands until more than half of
  those files, and at least four, were deleted too soon for it or have lived too long for it. Files
  that still exist count too, so an archive isn't mistaken for scratch space. Old deletions fade.
  A file counts in the folder that it was created in, and in no other folder, however often it's
  renamed.
- **Series.** Folders whose paths differ only in their digits are a series, and learn from each other:
  `raw/run-7` and `raw/run-0012` are in the series `raw/run-0`. A file counts in its folder's series
  too. The series' history corrects a new file's hint first, and that class stands unless the folder's
  own history shows it wrong. Then the file gets what the folder's history alone makes of the hint. No
  folder learns from its parent.
- **Sharing.** A file joins its own class's open zone, or opens one, and spills into another if that
  fills. If more classes are busy than zones may be open, neighbors form a group and share: first
  months and years, then minutes and hours, and then weeks and days join the longest.
- **Closing early.** If a class has no zone of its group to share, the fullest zone that's idle, or
  whose group has another, is closed to let it open one.
- **Reclaiming.** A closed zone is erased when its last file is deleted. Only when a write would run
  out of empty zones are live bytes copied, from an old zone with much to gain. The write fills its
  own class's zone first.
- **Splitting.** Copying only splits a piece into parts of a sixteenth of a zone or more, and not at
  all if that could take the catalog past half full. So files that nobody touches can't fill it. A zone
  with too little room for the next piece is closed, even one of that piece's own class, and
  `closed_early` doesn't count that. If that would waste too much, the write takes the room. So using a
  drive's last bytes may copy a zone twice or more.

## Limits
- **Space.** The journal takes one of the drive's open zones, and by default 1/64 of its space. One more
  zone is kept empty, for copying. Files can fill every other byte, unless they fill the catalog first.
- **The catalog.** By default it has room for one piece for each 8 KiB of the drive, and a file itself
  counts as about three. Files that are appended to in turn make a piece with each call, so two that
  take turns at 100 bytes get `catalog_full` when the drive is under 3% full. Gather small records
  first, or format with more `journal_zones`.
- **A replace needs room for both files.** The old one is kept until the new bytes are saved. So they
  have to fit in `capacity - live` as `usage()` gives them, even if they're fewer, or the call fails
  with `full`. In the catalog, the new file can use the old one's room at once.
- **Replacing on a drive that's all but full** may fail with `catalog_full`. A write takes a piece in
  each zone whose leftover room it needs, at worst about one for every zone of the drive, and keeps
  those until it's replaced or deleted. On drives of 64 to 4,096 zones, files of about half a zone to a
  zone each were replaced at random, 100,000 times in all. They averaged up to 3 pieces each at 95%
  full, and up to 4 at 99%, and a catalog that began half free was enough. With free space for just one
  more file, they reached 5 or 6 pieces each, and filled it.
- **One mount at a time.** Use a Volume only with the drive that it came from, and stop using it once
  you mount that drive again. Nothing checks this, and the older Volume may read another file's bytes.
- **Damage.** A changed byte in the journal makes `mount` fail with `corrupt`, and isn't repaired. A
  journal that has lost its end isn't noticed, since that looks like a power cut. Files' own bytes have
  no checksum.
- **A drive has to keep its shape.** If its open limit has changed since it was formatted, `mount` fails
  with `unsuitable_drive` until the limit is put back. If the size or number of its zones has, it fails
  with `corrupt`, and changes nothing.
- **Versions.** Drives from earlier versions still mount. But those versions may call a drive `corrupt`
  once this one has formatted it or written to it.
- **Series go by digits alone.** Folders that differ in more than that, such as those named by hashes,
  don't learn from each other. And `tier0` and `tier1` do, however unlike their files are.
- **Memory.** A folder's history takes memory even after its last file is deleted, until it's forgotten.
  That's about 250 MB for a million numbered folders. Histories are only forgotten at a checkpoint, when
  they don't fit in their quarter of `journal_zones`, and by default on 1 TiB that holds about 20
  million.
- **Time.** Choosing a zone to reclaim looks at them all, so reclaiming slows on drives of more than the
  4,096 zones that are tested. A mount replays every change since the last checkpoint, so after 30
  million appends it took 7 s.

## How much it copies, and how fast it is
bench/main.stet makes up a laboratory's year on 4,096 zones of 256 MiB, with six folders, two of them
wrongly hinted. To run it, use `stet build bench/main.stet -o tmp/bench` and then `tmp/bench`, which
takes about six minutes. These are the bytes copied for every 100 written. The sharing order was chosen
on workloads like this one, so yours may do worse.

| Peak fill | Drive's open limit | No hints | Hints as given | Hints corrected |
|-|-|-|-|-|
| 67% | 3 | 14.2 | 12.3 | 2.7 |
| 67% | 5 | 14.2 | 6.6 | 0.0 |
| 82% | 3 | 28.6 | 21.7 | 6.5 |
| 82% | 5 | 28.6 | 15.1 | 0.8 |
| 82% | 7 | 28.6 | 2.0 | 0.1 |

Here each hour's run has new folders, at a peak fill of 82% and an open limit of 5. Hints are
corrected in both columns.

| Folders | `:years` for everything | The laboratory's hints |
|-|-|-|
| `raw/`, with no runs | 0.9 | 0.8 |
| `raw/run-17/` | 0.9 | 0.8 |
| `data/run-17/raw/` | 0.9 | 0.8 |
| `raw/run-bh/`, with no series | 24.2 | 15.1 |

With a million files in one folder, and not counting the drive's time, a create took about 2 µs, a
delete 1.5 µs and a mount 1 s. With each in its own folder of one series, they took 3.5 µs, 2 µs and
2 s, and an explain 1 µs.

## What's proved, and what's only tested
`stet prove --thorough` checks the proofs, which cover every input. `stet test --thorough --scripts`
runs the tests, which cover only the inputs that they try.

### The four promises of SPEC.md
All four are proved of the package's own record of the zones, and of the catalog in memory. That record
only shows a write, a close or an erase once the drive has answered `done`. Whether the record and the
catalog are right is [only tested](#only-tested).

| Promise | What's proved |
|-|-|
| Every write lands exactly at its zone's next free position. | Each write is sent to that position, and fits in the zone. |
| The open-zone limit is never exceeded. | No write opens a zone beyond the limit. |
| A zone holding live bytes is never erased. | Except by `format`, no zone is erased while the catalog has a file's bytes in it. Nor does a call erase bytes that it has just written, and then give them to a file. |
| A file joins an open zone of its own class whenever one has room. | A `create`, a `replace` or an `append` that succeeds has written as much there as fits, before it closed or erased any zone, though it may then reclaim that one. The rest of a write, and any bytes that are copied, go in an open zone of their file's class whenever there is one. Copying may close that zone first. |

The first three are also checked as the program runs. It's proved that those checks never fail,
whatever `mount` found on the drive.

### Also proved
- The rule for how much of a piece is copied to a zone leaves it whole if it fits, and never gives a
  part that's below the smallest size that it's told.
- The rule that corrects a hint by one history's counts changes it exactly when they show it to be
  wrong, and then to the nearest class that they don't show to be wrong.
- The series' counts correct the hint first, and that stands unless the folder's counts show it to be
  wrong. Then the folder's counts alone correct the hint. The rule says truly which of them decided. So
  the class is never one that the folder's counts show to be wrong, and only differs from the hint if
  the folder's or the series' counts show the hint to be wrong.
- `explain` gives the class that a `create` or a `replace` at that moment would record. It can't
  change the Volume or reach the drive. It fails just when the path is bad, or the drive has failed
  during a change.
- A `replace` never saves a deletion by itself. Apart from moving bytes, all that it can save is a
  new file with the given path, hint and time.
- The catalog's step for a replacement reports one deletion to the histories, and then one creation,
  each for its own file's first folder and hint. It leaves every other file's record as it was.
- The catalog's step for a rename changes no history, nor any file's hint or first folder.
- A `delete` only fails if the file is missing or the drive has failed. It could still panic, as it
  would if a checkpoint didn't fit.
- A `mount` that fails with `unsuitable_drive` has sent no write, close or erase. Nor has any `mount`
  before it has loaded the journal.

### Only tested
Everything else is only tested. The main test, tests/model.tests, compares the package with a plain
version through random calls, mounts and power cuts, on a drive that refuses any broken rule.
- **What the four promises rest on.** The drive does as it says, and a mount reads its zones correctly.
  The catalog has all of each file's bytes, and the journal has the same files. A zone keeps the class
  that opened it.
- **Your data.** Files read back as written, even after they're copied. A call that succeeds has made
  its change just once, and one that's cut off by a power cut happens whole or not at all. After a
  `replace`, the path has just the new bytes, and no other file has changed.
- **Classes.** Each file is counted once, in the right histories, and the rule is given the right hint
  and counts. So it isn't proved that a new file learns from its folder or its series, or that `explain`
  reports the right counts and `decided_by`. The tests cover renames, replacements, checkpoints and
  power cuts, and histories that fade or are forgotten.
- **Room.** The whole capacity can be used, a refused call changes no file, and deleting or replacing a
  file gives its room back. That includes a full catalog, a refusal in the middle of reclaiming, and
  power cuts during both.
- **Copying.** Which classes share, when a zone is closed early, which is reclaimed and how little is
  copied are all only tested, with and without mounts. Nothing is copied while there are enough empty
  zones. Copying gives a file no new piece of under a sixteenth of a zone, and never takes the catalog
  past half full, so small files can be replaced 400,000 times among others on a drive that's 97% full.
- **Mounting.** A damaged journal, another open limit and other zones are each reported, and a format
  that's cut off isn't taken for other zones. Drives from earlier versions mount, even with a full
  catalog.
- **Speed.** The time that calls and mounts take grows about in step with the work, on drives of up to
  4,096 zones. A create, a delete or an explain takes little longer in a series of a million folders
  than in one of a thousand.
- **That no call panics.** Three things are checked on every call, and a bug in them would panic:
  reclaiming has made room for the write, a checkpoint fits in the journal, and a change fits the
  catalog, so that a file's copies cover just the bytes that they replace. The same goes for the checks
  on indexes and sums.
