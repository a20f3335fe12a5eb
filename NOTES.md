# Notes
There's no open question about the spec. README.md explains the words that are used here.

## Rules that must always hold
1. Every write lands exactly at its zone's next free position.
2. No more zones are open than the drive allows.
3. A zone that holds live bytes is never erased, except by `format`.
4. A file joins an open zone of its own lifetime class whenever one has room. This is about the zones
   that are open when the bytes are written. Copying may close its class's zone first, but a caller's
   own bytes always fill it.
5. A file reads back as it was written until I delete or replace it, even after a power cut. A call
   that was cut off happened either whole or not at all.
6. A hint is only overruled when most of the remembered files that were created with it, in that
   folder or in its series, have shown it to be wrong, wherever they are now. That leaves out
   deletions that have faded or been forgotten. And no file is created with a class that its own
   folder's history, for its hint, shows to be wrong.
7. A write that's refused changes no file, and I can always delete a file to make room, whatever has
   been renamed, on a new drive or an old one.
8. `explain` gives exactly the class that a create would give at that moment, and changes nothing.
9. After a `replace` that succeeds, the path has exactly the new bytes, and no other file has
   changed. The old file counts as deleted exactly once, and the new one as created exactly once.
10. A drive whose zones differ in size or number from those it was formatted with is `corrupt`, and
    is left as it was.
11. Mounting between calls doesn't make zones close early again and again.
12. Files that nobody touches don't take more and more of the catalog.

## Other rules
### Drives
- **Formatting.** A drive has to allow two open zones. It needs two zones for files, beside a journal
  whose halves have at least 1,024 bytes each, and so four zones or more. Otherwise `format` fails
  with `unsuitable_drive`. If `format` is cut off, the drive may be left `not_formatted`.
- **Trust.** A drive has no block size, so a write may have any length, and it's trusted to keep what
  it said was written. If it loses the journal's last zone, `mount` gives an earlier state with no
  error, and erases the later files' zones. If it loses the first, it's `not_formatted`.
- **Mounting.** A mount erases any zone that holds nothing live, even an open one. It repairs no
  damage, and refuses a drive with the first of these errors that fits.
  - `drive_failed`, if a zone is reported to have more bytes than it holds. So does `format`.
  - `corrupt`, for rule 10. That needs the start of the journal, so a copy that has lost that, or has
    cut it to under 32 bytes, looks like a format that was cut off.
  - `unsuitable_drive`, if only the open limit differs from what was formatted. Nothing is changed.
  - `drive_failed`, if more zones are open than the drive allows. So does `format`.
  - `corrupt`, if the journal is damaged, or `not_formatted`, if there's none.
- **Old drives.** Where an earlier version didn't save something, this stands in for it.
  - A file that was renamed before first folders were saved counts as created where it was left.
  - On a drive from before series, a series starts with its living files and the deletions that its
    folders remember. Its peak is the highest of its folders' peaks, or its living files if they're
    more, and it fades at once until it's within that peak's limit. The first change there brings on
    a checkpoint.
  - At a checkpoint with no ages, every zone with live bytes and its class count as just written.
  - A journal with no label can't always keep rule 10. A copy of one may be `not_formatted`, if it cut
    zones short or didn't close those that were closed.

### Files and histories
- **Paths.** A path is names with `/` between them. Folders aren't made or removed: a file's folder is
  its path up to the last `/`. So `a` and `a/b` can both be files.
- **Classes.** A file's class is set when it's created, and a rename keeps that, its hint and its
  creation time. Once it has outlived the class, its appends and copies go with the class of its age.
  If the caller's time goes backward, files count as young, and only placement suffers.
- **Series.** A folder with any of the digits 0 to 9 in its path is numbered. Its series is that path
  with each stretch of digits replaced by one `0`, and has a history apart from any folder's.
- **Fading.** A history counts files, not bytes. It fades once it has more deletions than 64 plus four
  times its peak: each class's count is halved, and the peak falls by a quarter. The peak is the most
  files that have been alive at once since its first deletion. In a `replace`, the old file goes
  before the new one comes.
- **Forgetting.** Histories get a quarter of `journal_zones`, at 96 bytes and its folder's or series'
  name for each that has a deletion. One that has four living files or more is never forgotten, even
  if those go beyond the quarter. The rest share what's left, and those that don't fit at a checkpoint
  are forgotten: first numbered folders', and then all others, each starting with the one whose last
  deletion is the oldest. One that doesn't fit beside the newer ones is passed over, and an older one
  that still fits is kept. But no numbered folder's is kept that way once a series' or another
  folder's has been forgotten. A folder that's forgotten follows its series, which loses nothing. In
  no other way does forgetting overrule a hint by itself, though later files may.

### Zones
- **Joining.** A zone has the class of the file that opened it, and has room if it has a free byte. A
  file joins its own class's zone even if the same call then reclaims it. That only happens if the
  rest of the write fits nowhere, and no other zone would gain an eighth of its size.
- **Idle classes.** A class is idle once 64 zones' worth has been written since the end of its last
  write. Its copies and empty files count as its writes, but only the bytes that calls have saved add
  to the 64.
- **Reclaiming.** A write goes in other classes' zones, if it fits, rather than copy a zone to gain
  under an eighth of it. On a drive that's all but full, a small write may have to copy nearly a whole
  zone.
- **Splitting.** When copying closes a zone rather than split a piece, the room that it had is
  reclaimed later. If reclaiming a zone would lose over half of its gain that way, the write first
  fills its own class's zone, or else the zone that would lose most, and has one more piece.

### The catalog
- **Its size.** It may fill half of `journal_zones`, at 64 bytes and its path for each file, and 32 for
  each piece. While a file is outside the folder that it was created in, it also takes that folder's
  name, with no final `/`. So even a rename to a shorter path can fail with `catalog_full`.
- **Whether a write fits.** A call fails with `catalog_full` if it could go beyond that size. A write is
  counted as a piece for each zone's worth of its bytes, and one for each zone that files may have
  open. If it has to reclaim space, it's counted again before each step, with the pieces that it has
  by then, and room for a split in each open zone. So it may be refused partway, and the space that it
  has reclaimed by then stays reclaimed. A `replace` can use the old file's room only for the new
  file, and not for those splits, which are saved while the old file is still there.
