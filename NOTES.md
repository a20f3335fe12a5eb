# Notes

## Open questions
- **May copying close its own class's zone while that has room?** Rule 14 needs some pieces to stay
  whole, and rule 4 bars them from any other zone while that one is open. So it's closed first, and
  rule 4 is read as being about the zones that are open when bytes are written. A caller's own bytes
  always fill their class's zone.

## Rules that must always hold
1. Every write lands exactly at its zone's next free position.
2. No more zones are open than the drive allows.
3. A zone that holds live bytes is never erased.
4. A file joins an open zone of its own lifetime class whenever one has room.
5. A file reads back as it was written until I delete or replace it, even after a power cut. A call
   that was cut off happened either whole or not at all.
6. A hint is only overruled when most of the remembered files that were created with it, in that
   folder or in its series, have shown it to be wrong, wherever they are now. That leaves out
   deletions that have faded or been forgotten.
7. A write that's refused changes no file, and I can always delete a file to make room, whatever has
   been renamed, on a new drive or an old one.
8. No file is created with a class that its own folder's history, for its hint, shows to be wrong.
9. `explain` gives exactly the class that a create would give at that moment, and changes nothing.
10. After a `replace` that succeeds, the path has exactly the new bytes, and no other file has
    changed.
11. A replaced file counts as deleted exactly once, and the new one as created exactly once.
12. A drive whose zones differ in size or number from those it was formatted with is `corrupt`, and
    is left as it was.
13. Mounting between calls doesn't make zones close early again and again.
14. Files that nobody touches don't take more and more of the catalog.

## Other rules
- A drive has to allow two open zones, and have four zones or more. Otherwise `format` fails with
  `unsuitable_drive`.
- If only the drive's open limit differs from what was formatted, `mount` fails with
  `unsuitable_drive` and changes nothing, however many zones are open. If the journal is damaged
  too, it fails with `corrupt`.
- Rule 12 needs the start of the journal. A copy that has lost that, or has cut it to under 32 bytes,
  looks like a format that was cut off, and is `not_formatted`. So may a copy of an earlier version's
  journal, if it cut zones short or didn't close those that were closed.
- Apart from that `unsuitable_drive` and rule 12, `mount` and `format` fail with `drive_failed` if more
  zones are open than the drive allows. They always do if it reports more bytes than a zone holds.
- `format` erases live bytes, since that's what it's asked for. Nothing else does. If it's cut off,
  the drive may be left `not_formatted`.
- A drive has no block size, so a write may have any length.
- A drive is trusted to keep what it said was written. If it loses the journal's last zone, `mount`
  gives an earlier state with no error, and erases the later files' zones. If it loses the first,
  `mount` fails with `not_formatted`.
- Each call is saved before it returns, so callers gather small records themselves. By default, two
  files that take turns at 100 bytes get `catalog_full` when the drive is under 3% full.
- There are six lifetime classes, and a hint is one of them.
- A path is names with `/` between them. Folders aren't made or removed: a file's folder is its path
  up to the last `/`. So `a` and `a/b` can both be files.
- Files only grow. `create` and `rename` never replace one.
- A `replace` can't use the old file's room for the new bytes, even if they're fewer. Both have to fit
  at once, or it fails with `full`.
- A `replace` is one change. For rules 6, 8 and 9, the new file's class goes by the histories as they
  were just before the call, with the old file still living. For a history's peak and fading, the old
  file goes before the new one comes.
- Earlier versions may call a drive `corrupt` once this one has formatted it or written to it.
- A zone has the class of the file that opened it. It has room if it has a free byte. A write that
  doesn't fit fills it before any space is reclaimed, and then spills into another zone.
- A file joins its own class's zone even if the same call then reclaims it. That only happens if the
  rest of the write fits nowhere, and no other zone would gain an eighth of its size.
- A file's class is set when it's created. Once it has outlived that class, its appends and copies
  go with the class of its age.
- A renamed file keeps its bytes, hint, class and creation time. A rename changes no history, though
  like any change it may bring on a checkpoint.
- Drives from the version that didn't save where files were created still mount. A file which that
  version renamed counts as created in the folder where that version left it.
- A folder with any of the digits 0 to 9 in its path is numbered. Its series is that path with each
  stretch of digits replaced by one `0`. A file counts in the folder that it was created in and in
  that folder's series, whose history is apart from any folder's. No folder learns from its parent.
- A new file gets what its series' history makes of its hint. If its folder's history shows that class
  to be wrong, it gets what that history alone makes of the hint.
- On a drive from before series, a series starts with its living files and the deletions that its
  folders remember. Its peak is the highest of its folders' peaks, or its living files if they're
  more, and it fades at once until it's within that peak's limit. The first change there brings on a
  checkpoint.
- The caller gives the time. If it goes backward, files count as young, and only placement suffers.
- A history counts files, not bytes. It fades once it has more deletions than 64 plus four times its
  peak: each class's count is halved, and the peak falls by a quarter. The peak is the most files
  that have been alive at once since its first deletion.
- A class is idle once 64 zones' worth has been written since the end of its last write. Its
  copies and empty files count as its writes, but only the bytes that calls have saved add to the 64.
- A mount keeps which classes are idle and how old each zone is. It erases any zone that holds nothing
  live, even an open one. At an earlier version's checkpoint, every zone with live bytes and its class
  count as just written.
- A write goes in other classes' zones, if it fits, rather than copy a zone to gain under an eighth
  of it. On a drive that's all but full, a small write may have to copy nearly a whole zone.
- The catalog may fill half of `journal_zones`, at 64 bytes and its path for each file, and 32 for
  each separate piece of one. A call fails with `catalog_full` if it could go beyond that. A write
  is counted as a piece for each zone's worth of its bytes, and one for each zone that files may
  have open.
- While a file is outside the folder that it was created in, it also takes that folder's name in the
  catalog, with no final `/`. So even a rename to a shorter path can fail with `catalog_full`.
- Copying only splits a piece into parts of a sixteenth of a zone or more, and not at all if that
  could take the catalog past half full. A zone that can't have any of the next piece is closed, and
  the room that it had is reclaimed later. `closed_early` doesn't count that.
- If reclaiming a zone would lose over half of its gain that way, the write first fills its own class's
  zone, or else the zone that would lose most, and has one more piece.
- So a write that has to reclaim space needs more of the catalog, and may be refused partway. Before
  each of those steps it's counted again, with the pieces that it has by then, and room for a split in
  each open zone. The space that it has reclaimed by then stays reclaimed.
- In the catalog, a `replace` can use all the room that the old file takes, but only for the new
  file. Pieces that are split by reclaiming are saved while the old file is still there, so they need
  room beside it.
- Histories get a quarter of `journal_zones`, at 96 bytes and its folder's or series' name for each
  that has a deletion. One that has four living files or more is never forgotten, even if those go
  beyond the quarter. The rest share what's left, and those that don't fit at a checkpoint are
  forgotten: first numbered folders', and then all others, each starting with the one whose last
  deletion is the oldest. One that doesn't fit beside the newer ones is passed over, and an older one
  that still fits is kept. But no numbered folder's is kept that way once a series' or another
  folder's has been forgotten.
- A folder that's forgotten follows its series, which loses nothing. In no other way does forgetting
  overrule a hint by itself, though later files may.
- If the drive fails during a change, or the change is canceled, it may have happened. Every call but
  `counters` then fails with `drive_failed`, until the drive is mounted again. A failed `read` can
  just be tried again.
- A damaged journal isn't repaired. `mount` fails with `corrupt`.
