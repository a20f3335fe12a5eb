# Notes

## Open questions
- **Does a folder learn from its parent?** SPEC.md says "each folder's deletion history", so it
  doesn't: `raw/run-2` starts from its hints, whatever happened in `raw/run-1`.
- **Do the drives have a block size?** SPEC.md speaks only of positions and bytes, so a write may
  have any length. A drive with blocks would need padding.
- **What is a lifetime class?** SPEC.md doesn't say. There are six, from minutes to years, and a
  hint is one of them.

## Rules that must always hold
1. Every write lands exactly at its zone's next free position.
2. No more zones are open than the drive allows.
3. A zone that holds live bytes is never erased.
4. A file joins an open zone of its own lifetime class whenever one has room.
5. A file reads back as it was written until I delete it, even after a power cut. A call that was
   cut off happened either whole or not at all.
6. A hint is only overruled when most of that folder's files have shown it to be wrong.
7. A write that's refused changes no file, and I can always delete a file to make room.
