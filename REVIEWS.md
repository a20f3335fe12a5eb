# Reviews

## 2027-01-08, at bd3e6b6
One bug was found. It loses no data.

### Bug: replacing the same files fills the catalog, and then every replace is refused
- **Input.** Format a drive of 8 zones of 4,096 bytes, which allows 3 open and has `journal_zones` 1.
  Every hint is `days`, and the time stays 0. For n from 0 to 3, create `raw/n` with 1,500 bytes and
  then `cal/n` with 2,600. The drive is now 80% full, and the catalog has used 936 of its 2,048
  bytes. Then replace `cal/0`, `cal/1`, `cal/2`, `cal/3`, `cal/0` and so on, with 2,600 bytes each.
- **Right answer.** Every call succeeds. The ticket says that "the old file's room is given back, on
  the drive and in the catalog, so a file can be replaced any number of times", and no name or size
  ever changes. It does allow `catalog_full` if there's no room, but here over half of the catalog
  was free, and the caller has added nothing.
- **What it did.** The 1,026th replace fails with `catalog_full`. So do the next 1,000, and 1,000
  more after a mount. Deleting that table and creating it again fails too, which leaves it missing.
  The four `raw/` files, which no call has named since, have gone from one piece each to 10, 13, 8
  and 9. NOTES.md says that copying can split a piece, but not that this builds up.

It happens on larger drives too, with the default journal and 5 open, and the same steps:

| Zones | Pairs of files | `raw/` and `cal/` bytes | Full | Pieces | First replace refused |
|-|-|-|-|-|-|
| 64 of 64 KiB | 50 | 76,000 and 3,000 | 99% | 160, then 801 | 3,053rd |
| 64 of 1 MiB | 2,000 | 28,000 and 3,000 | 97% | 4,059, then 7,449 | 201,261st |

I saw it only on drives that were at least 80% full, where the replaced files had been created in
among the others. I didn't try to reach it with zones of 256 MiB, whose catalog is far larger.

### Known gaps that could hurt, for the owner to decide
Each is in README.md or NOTES.md already, and I saw each happen.
- **A replace can be refused though the new file is smaller.** On the drive above, with one file of
  18,000 bytes and another of 2,000, replacing the second with 500 bytes fails with `full`. Deleting
  and creating works. So the open question in NOTES.md is about any file on a crowded drive, and not
  just one of over half the capacity. With a full catalog, replacing 100 bytes with 100 fails with
  `catalog_full`.
- **Damaged bytes in a file are returned with no error.** With one bit flipped, "beam" read "ceam".
  Damage to the journal is reported, but then no file can be read.
- **Nothing stops a second mount.** After the first Volume had replaced `a`, the second one's
  `read("a")` returned another file's 4,096 bytes, with no error.
- **Already settled by the owner.** A drive that lost its journal's last zone mounted with 25 of its
  26 files, and no error. (In a run that also had replaces, it failed with `corrupt`.) Two files that
  took turns at 100 bytes got `catalog_full` at 2.6% full.

### What else was tried, and found sound
- 12,000 runs of 400 drawn calls, against a Map that I wrote apart from the project's model. They had
  power cuts during calls and during the mounts that followed, zones of 1 byte to 3 MiB, open limits
  from 2 up, writes of just the free room and of one byte more, paths with emoji, NUL and newlines,
  and times 18,000 years either way. Bytes, errors and the drive's rules all held. Each new file got
  the class that `explain` gave, and `explain` gave the same answers after a mount.
- Time. Ten million replaces of 1,000 tables took 28 s and copied nothing, and the mount after them
  took 20 s. Both grew in step with the calls. With many tied times, ten times the folders and calls
  took twelve times as long.
- I didn't try drives that earlier versions wrote.

### What's called proved
Five slips, planted in copies, left every claim proved: ignoring the series, asking the histories
about the wrong hint, applying a replacement twice, saving nothing for a replace with no bytes, and
having a deletion hide another file's path. None is in the program. README.md now says that those
jobs are only tested.
