# zonefiles
A file system for drives with large append-only zones, as a Stet package. It shares a few open
zones among many files according to when those files will probably be deleted, so that most zones
can be erased without copying anything.

Add it with `stet add DIR lab/zonefiles`, where DIR is this folder.

```stet
import lab/zonefiles { Volume }
import lab/zonefiles/drive { Drive, Geometry }
import lab/zonefiles/simulated { SimulatedDrive }

fn main() {
  with Drive = SimulatedDrive(Geometry { zone_count: 64, zone_size: 1 << 20, max_open: 5 }) {
    var volume = Volume.format()
    volume.create("raw/run-1", "beam", :days, Clock.now())
    volume.append("raw/run-1", " on", Clock.now())
    Console.print(volume.read("raw/run-1").utf8_lossy())  // beam on
    volume.delete("raw/run-1", Clock.now())
  }
}
```

demo/main.stet shows a wrong hint being corrected. Build it with `stet build demo/main.stet -o tmp/demo`.
To use a drive of your own, provide the `Drive` port in drive.stet.

| Call | What it does |
|-|-|
| `Volume.format(journal_zones)` | Erases the whole drive, and makes an empty file system. The argument is optional. |
| `Volume.mount()` | Opens the drive's file system. There's no unmount, since each change is saved before its call returns. |
| `create(path, bytes, hint, now)` | Makes a file. |
| `append(path, bytes, now)` | Adds to its end. |
| `read(path)`, `read_at(path, offset, edit out)` | Read all of it, or a part. |
| `rename(from, to)`, `delete(path, now)` | Move it to a path that no file has, or delete it. |
| `info(path, now)`, `list(prefix)` | Give a file's size and class, or the paths with a prefix. |
| `usage()`, `counters()`, `open_zones()` | Say how full the drive is, how much has been copied, and which zones are open. |

Calls fail with the errors in errors.stet. Use a Volume only with the drive that it came from, and
mount a drive only once at a time.

## How files are placed
A hint is one of six lifetime classes, by the age at which the file will be deleted.

| `:minutes` | `:hours` | `:days` | `:weeks` | `:months` | `:years` |
|-|-|-|-|-|-|
| under an hour | under a day | under a week | under 30 days | under 365 days | longer |

- **Correcting.** Each folder has a history for each hint. The hint stands until more than half of
  those files, and at least four, were deleted too soon for it or have lived too long for it. Files
  that still exist count too, so an archive isn't mistaken for scratch space. Old deletions fade.
- **Sharing.** A file joins its own class's open zone, or opens one. If more classes are busy than
  zones may be open, neighbors share: first months and years, then minutes and hours, and then
  weeks and days join the longest.
- **Closing early.** If a class has no zone of its group to share, the fullest zone that's idle, or
  whose group has another, is closed to let it open one.
- **Reclaiming.** A closed zone is erased when its last file is deleted. Only when a write would run
  out of empty zones are live bytes copied, from an old zone with much to gain.

The journal of names and positions takes one of the drive's open zones, and by default 1/64 of its
space. One more zone is kept empty, for copying. Files can fill every other byte.

## How much it copies
bench/main.stet makes up a laboratory's year on 4,096 zones of 256 MiB, with six folders, two of
them wrongly hinted. These are the bytes copied for every 100 written. The sharing order was chosen
on workloads like this one, so yours may do worse.

| Peak fill | Drive's open limit | No hints | Hints as given | Hints corrected |
|-|-|-|-|-|
| 67% | 3 | 13.8 | 11.8 | 2.6 |
| 67% | 5 | 13.8 | 6.4 | 0.0 |
| 82% | 3 | 28.3 | 20.4 | 6.2 |
| 82% | 5 | 28.3 | 14.5 | 0.7 |
| 82% | 7 | 28.3 | 2.0 | 0.1 |

With a million files in one folder, and not counting the drive's time, a create took about 5 µs, a
delete 1 µs and a mount 1 s. The whole benchmark takes a few minutes.

## What's proved, checked and tested
**Proved**
- Each write is sent to its zone's next free position, and fits in the zone, going by the package's
  record of the zones. That the record matches the drive is only tested.
- A zone that's listed as having no files has no file's bytes in it.
- The choice of zone is an open one of the file's own class whenever there is one. That the bytes
  then go there, and that the list of open zones is right, is only tested.
- Given a folder's counts of deleted and living files, a hint is changed exactly when they show it
  to be wrong, and to the nearest class that they don't. The counting is only tested.

**Checked on every call,** with a proof that the check comes before the drive is touched. A bug
would panic rather than break these.
- No write opens a zone beyond the limit.
- No zone is erased while a file in the catalog has bytes in it.

**Only tested**
- Files read back as written, and a call that's cut off by a power cut happens whole or not at all.
  The package is compared with a plain Map, on a simulated drive that refuses any broken rule.
- The whole capacity can be used, a refused call changes no file, and deleting always has room.
- Damage to the journal is reported. Files' own bytes have no checksum.
- Which classes share, when a zone is closed early, and how little is copied.
