# Reviews

## 2027-01-08, at bd3e6b6
One bug was found. It loses no data.

### Bug: replacing the same files fills the catalog, and then every replace is refused
- **Input.** Format a drive of 8 zones of 4,096 bytes, which allows 3 open and has `journal_zones` 1.
  Every hint is `days`, and the time stays 0. For n from 0 to 3, create `raw/n` with 1,500 bytes and
  then `cal/n` with 2,600. The drive is now 80% full, and the catalog has used 936 of its 2,048
  bytes. Then replace `cal/0`, `cal/1`, `cal/2`, `cal/3`, `cal/0` and so on, with 2,600 bytes each.
- **Right answer.** Every call succeeds. The ticket says that "the old file's room is given back, on
  the drive and in the catalog, so a file can be replaced any number of times", and no name or size
  ever changes. It does allow `catalog_full` if there's no room, but here over half of the catalog
  was free, and the caller has added nothing.
- **What it did.** The 1,026th replace fails with `catalog_full`. So do the next 1,000, and 1,000
  more after a mount. Deleting that table and creating it again fails too, which leaves it missing.
  The four `raw/` files, which no call has named since, have gone from one piece each to 10, 13, 8
  and 9. NOTES.md says that copying can split a piece, but not that this builds up.

It happens on larger drives too, with the default journal and 5 open, and the same steps:

| Zones | Pairs of files | `raw/` and `cal/` bytes | Full | Pieces | First replace refused |
|-|-|-|-|-|-|
| 64 of 64 KiB | 50 | 76,000 and 3,000 | 99% | 160, then 801 | 3,053rd |
| 64 of 1 MiB | 2,000 | 28,000 and 3,000 | 97% | 4,059, then 7,449 | 201,261st |

I saw it only on drives that were at least 80% full, where the replaced files had been created in
among the others. I didn't try to reach it with zones of 256 MiB, whose catalog is far larger.

### Known gaps that could hurt, for the owner to decide
Each is in README.md or NOTES.md already, and I saw each happen.
- **A replace can be refused though the new file is smaller.** On the drive above, with one file of
  18,000 bytes and another of 2,000, replacing the second with 500 bytes fails with `full`. Deleting
  and creating works. So the open question in NOTES.md is about any file on a crowded drive, and not
  just one of over half the capacity. With a full catalog, replacing 100 bytes with 100 fails with
  `catalog_full`.
- **Damaged bytes in a file are returned with no error.** With one bit flipped, "beam" read "ceam".
  Damage to the journal is reported, but then no file can be read.
- **Nothing stops a second mount.** After the first Volume had replaced `a`, the second one's
  `read("a")` returned another file's 4,096 bytes, with no error.
- **Already settled by the owner.** A drive that lost its journal's last zone mounted with 25 of its
  26 files, and no error. (In a run that also had replaces, it failed with `corrupt`.) Two files that
  took turns at 100 bytes got `catalog_full` at 2.6% full.

### What else was tried, and found sound
- 12,000 runs of 400 drawn calls, against a Map that I wrote apart from the project's model. They had
  power cuts during calls and during the mounts that followed, zones of 1 byte to 3 MiB, open limits
  from 2 up, writes of just the free room and of one byte more, paths with emoji, NUL and newlines,
  and times 18,000 years either way. Bytes, errors and the drive's rules all held. Each new file got
  the class that `explain` gave, and `explain` gave the same answers after a mount.
- Time. Ten million replaces of 1,000 tables took 28 s and copied nothing, and the mount after them
  took 20 s. Both grew in step with the calls. With many tied times, ten times the folders and calls
  took twelve times as long.
- I didn't try drives that earlier versions wrote.

### What's called proved
Five slips, planted in copies, left every claim proved: ignoring the series, asking the histories
about the wrong hint, applying a replacement twice, saving nothing for a replace with no bytes, and
having a deletion hide another file's path. None is in the program. README.md now says that those
jobs are only tested.

## 2027-01-08, at e8f8ba9
This review looked where the one above didn't, and found three more bugs. None loses data by itself.
The code hasn't changed since that review, so its bug is still open.

### Bug 1: a program that mounts for each job can close a zone early every time, and copy more than it writes
- **Input.** Format a drive of 64 zones of 1 MiB, which allows 3 open. Run 1,000 jobs, an hour apart.
  Job n mounts the drive, and creates `raw/n` hinted `days`, `summary/n` hinted `years` and `tmp/a`
  hinted `minutes`, in that order, with 10,000 bytes each. Then it deletes `tmp/a`, and from job 48 on,
  the `raw/` file of 48 jobs before. Add up `counters()` over the mounts.
- **Right answer.** Little or nothing is copied. SPEC.md asks for very little, every hint is right,
  and the 30 MB that's written in all is under half of the capacity. Without the mounts, the same
  calls copy nothing and close one zone early. With the mounts and no hints, they copy nothing too.
- **What it did.** It copied 80,560,000 bytes, which is 268 for every 100 written. It closed 1,000
  zones early, and erased 1,940 where the run without mounts erased 9. Copying began at job 69, when
  the drive was under 2% full.

It also happens with higher limits and larger zones. Each of these copies nothing without the mounts:

| Zones | Open limit | Jobs | Each job's files | Closed early | Copied per 100 written |
|-|-|-|-|-|-|
| 64 of 1 MiB | 5 | 500 | five of 10,000 bytes: `days`, `weeks`, `months`, `years`, `minutes` | 500 | 150 |
| 4,096 of 256 MiB | 3 | 8,760 | the three above, of 16 MiB | 8,760 | 5.6, all in the last 751 jobs |

In the first row, `weeks` files are deleted after 200 jobs, and `months` files outlast the run. The
second drive was never over 14% full. On the first drive above, nothing was copied if each job created
its `minutes` file first, or left it for the next job to delete.

### Bug 2: a class counts as idle straight after a large write of its own
- **Input.** Format 256 zones of 64 KiB, with 4 open. Create a file of 4,194,404 bytes, which is 64
  zones and 100 bytes, hinted `days`. Then create three of one byte, hinted `minutes`, `years` and
  `hours`.
- **Right answer.** No zone is closed early, and `hours` shares the `minutes` zone. NOTES.md says that
  a class is idle once 64 zones' worth has been written since its last write, and here 2 bytes have.
  That's what happens if the large file is written in two halves.
- **What it did.** It closed the `days` zone with 100 bytes in it. In 200 such rounds it closed 597
  zones early, against 12 with halves. Neither copied anything.

### Bug 3: a drive whose zone size differs can be called `not_formatted`
- **Input.** Format 32 zones of 1,024 bytes, with 3 open and `journal_zones` 8. Create `raw/0` to
  `raw/34` with "beam", and replace `x` with no bytes 300 times, all hinted `days`. Copy each zone to a
  drive of 32 zones of 2,048 bytes, closing those that were closed, and mount that.
- **Right answer.** `corrupt`, as NOTES.md says. It gives that with 3 files in place of 35.
- **What it did.** It failed with `not_formatted`, "the drive holds no file system". This should be
  rare, but a caller that formats on that error would erase the files.

### Costs that could hurt, for the owner to decide
- **Memory grows with folders that are gone.** On the 1 TiB drive, I created and at once deleted five
  million files, each in its own numbered folder. With no file left, that took 1.3 GB more than with
  one folder. NOTES.md limits the histories' room in the journal, but says nothing of memory.
- **Reclaiming slows beyond the 4,096 zones that README.md says were tested.** Refilling a quarter of a
  full drive took 0.1 s with 4,096 zones, 1.6 s with 16,384 and 21 s with 65,536, not counting the
  drive's time.

### What else was tried, and found sound
- Drives from earlier versions. I built five of them, from 577ee9f to 59c9c94, and passed 3,000 drives
  up through them to this one, with drawn calls and with writes torn at any byte. A later version
  often had to recover from an earlier one's cut. Every file read back, and could be deleted. Going
  back, an earlier version gave either the right files or `corrupt`. I didn't compare their histories.
- 43,200 formats over a used drive, with the power cut at each of the first 12 steps, many straight
  after a replace that was cut off. Each left the old files, an empty file system or `not_formatted`.
- A catalog filled with 2.2 million files, through checkpoints and a mount. Every file read back. The
  slowest call took 2.5 s, the mount 7 s, and listing 560,000 folders by prefix 0.5 s.
- README.md's example, in a new project that added the package with `stet add`.

As the issue asked, I didn't check again what README.md calls proved.
