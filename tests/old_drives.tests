// Drives from earlier versions. Those wrote these journals, so don't make them again with this one.
// The first three are from when a renamed file moved to its new folder's history.

import codec
import crc { crc32c }
import zonefiles { Evidence, Volume }
import zonefiles/drive { Drive, Geometry, ZoneId }
import zonefiles/simulated { Progress, SimulatedDrive }
import ./helpers { class_after_habits_change, counts, force_checkpoint, start }

with Drive = SimulatedDrive(Geometry { zone_count: 8, zone_size: 4096, max_open: 3 })

// It created incoming/a, and renamed it to 1,984 x's. Those come last, and are left out here.
const full_catalog = """
  1e00000000000000c7c700f975d449f68436042b902ea1fcaf010182ebbaabed606083d401e4d4b1e01900100308
  270000000000000017d2717b3a918198c1564583805bd85da9fd60008470425645b1c9fcf9c01b24004a696e636f
  6d696e672f61c01b24
  c707000000000000515a95451c9f3125c2027d0059c007
  """

// It created a/0 to a/3, hinted hours, and renamed them into b/.
const logged_renames = """
  1e00000000000000c7c700f975d449f68436042b902ea1fcaf010182ebbaabed606083d401e4d4b1e01900100308
  200000000000000013d72881c34af72bc1564583805bd85da9fd60008470425645b1c9fcf9c0cb050043612f30c0cb05
  200000000000000013d72881969db8fbc1564583805bd85da9fd60018470425645b1c9fcf9c0cb050043612f31c0cb05
  200000000000000013d728819892848ec1564583805bd85da9fd60028470425645b1c9fcf9c0cb050043612f32c0cb05
  200000000000000013d72881cd45cb5ec1564583805bd85da9fd60038470425645b1c9fcf9c0cb050043612f33c0cb05
  080000000000000050b613ce7b2ab39ec2027d0043622f30
  080000000000000050b613ced4c6c954c2027d0143622f31
  080000000000000050b613ced485aa0fc2027d0243622f32
  080000000000000050b613ce7b69d0c5c2027d0343622f33
  """

// It did the same, and took a checkpoint.
const checkpointed_renames = """
  7d0000000000000005ee44357c83dac08436042b902ea1fcaf020182ebbaabed60a403805bd85da9fd6000847042
  5645b1c9fcf9c0cb050043622f30c0cb0560018470425645b1c9fcf9c0cb050043622f31c0cb0560028470425645
  b1c9fcf9c0cb050043622f32c0cb0560038470425645b1c9fcf9c0cb050043622f33c0cb0583d401e4d4b1e01900
  100308
  """

// The last version before series created tmp/run-1/0 to 8, hinted minutes, and deleted 0 to 4 at
// once. It created two files each in raw/run-1 and raw/run-2, hinted years, and deleted them at
// hour 30.
const logged_runs = """
  1e00000000000000c7c700f975d449f68436042b902ea1fcaf010182ebbaabed606083d401e4d4b1e019001003082b00
  000000000000a054571889db3c9fc1564583805bd85da9fd600085704230435645b1c9fcf9c05268e0004b746d702f72
  756e2d312f30c052682b00000000000000a0545718faa1df7fc1564583805bd85da9fd600185704230435645b1c9fcf9
  c05268e0004b746d702f72756e2d312f31c052682b00000000000000a05457189e59165bc1564583805bd85da9fd6002
  85704230435645b1c9fcf9c05268e0004b746d702f72756e2d312f32c052682b00000000000000a0545718ed23f5bbc1
  564583805bd85da9fd600385704230435645b1c9fcf9c05268e0004b746d702f72756e2d312f33c052682b0000000000
  0000a054571856a98512c1564583805bd85da9fd600485704230435645b1c9fcf9c05268e0004b746d702f72756e2d31
  2f34c052682b00000000000000a054571825d366f2c1564583805bd85da9fd600585704230435645b1c9fcf9c05268e0
  004b746d702f72756e2d312f35c052682b00000000000000a0545718412bafd6c1564583805bd85da9fd600685704230
  435645b1c9fcf9c05268e0004b746d702f72756e2d312f36c052682b00000000000000a054571832514c36c156458380
  5bd85da9fd600785704230435645b1c9fcf9c05268e0004b746d702f72756e2d312f37c052682b00000000000000a054
  5718c648a281c1564583805bd85da9fd600885704230435645b1c9fcf9c05268e0004b746d702f72756e2d312f38c052
  680500000000000000c04d09e4d91ac4a8c2bbd000000500000000000000c04d09e4ae8266bbc2bbd001000500000000
  000000c04d09e4372a818fc2bbd002000500000000000000c04d09e440b2239cc2bbd003000500000000000000c04d09
  e4057b4ee6c2bbd004002b00000000000000a0545718a692781fc1564583805bd85da9fd600985704230435645b1c9fc
  f9c0dbc4e0004b7261772f72756e2d312f30c0dbc42b00000000000000a05457184349d684c1564583805bd85da9fd60
  0a85704230435645b1c9fcf9c0dbc4e0004b7261772f72756e2d312f31c0dbc42b00000000000000a05457186bdbeeef
  c1564583805bd85da9fd600b85704230435645b1c9fcf9c0dbc4e0004b7261772f72756e2d322f32c0dbc42b00000000
  000000a0545718a243db82c1564583805bd85da9fd600c85704230435645b1c9fcf9c0dbc4e0004b7261772f72756e2d
  322f33c0dbc40a000000000000001e4c6b5c5f326277c2bbd0091c00384d25190a000000000000001e4c6b5c074767cf
  c2bbd00a1c00384d25190a000000000000001e4c6b5ccf6b64a7c2bbd00b1c00384d25190a000000000000001e4c6b5c
  46db81bac2bbd00c1c00384d2519
  """

// It did the same, and renamed the last file within its folder until it took a checkpoint.
const checkpointed_runs = """
  1e010000000000000feb039174afad5d8436042b902ea1fcaf020182ebbaabeda3021732009f827042b36cc052684974
  6d702f72756e2d318336030d2c7ae2000946050000000000827042b36cc0dbc4497261772f72756e2d318336030d2c7a
  e21c00384d25190246000002000000827042b36cc0dbc4497261772f72756e2d328336030d2c7ae21c00384d25190246
  000002000000a403805bd85da9fd600885704230435645b1c9fcf9c05268e0004b746d702f72756e2d312f39c0526860
  0785704230435645b1c9fcf9c05268e0004b746d702f72756e2d312f37c05268600685704230435645b1c9fcf9c05268
  e0004b746d702f72756e2d312f36c05268600585704230435645b1c9fcf9c05268e0004b746d702f72756e2d312f35c0
  526883d401e4d4b1e01900100308
  """

fn mount_journal(zone: ZoneId, hex: Str) -> Volume {
  bytes = codec.from_hex(hex.replace("\n", "")) else panic("the journals are in hex")
  expect Drive.write(zone, 0, bytes) is :done
  Volume.mount()
}

test "an old drive whose catalog a rename filled mounts, and its file can be renamed and deleted" {
  (name, other) = ("x".repeat(1984), "y".repeat(1984))
  var volume = mount_journal(0, full_catalog + codec.hex(name))
  expect volume.list() == [name]
  volume.rename(name, other)

  if each(false, true) { volume = Volume.mount() }
  volume.delete(other, start)
  expect Volume.mount().list().is_empty()
}

test "a file that the old version renamed counts where that version left it" {
  (zone, journal) = each((ZoneId(0), logged_renames), (ZoneId(1), checkpointed_renames))
  var volume = mount_journal(zone, journal)
  for i in 0..4 { volume.rename("b/{i}", "c/{i}") }

  volume = Volume.mount()
  (paths, now) = (["a/new", "b/new", "c/new"], start + 24h * 8)
  for path in paths { volume.create(path, "", :hours, now) }
  expect paths.filter_map(path => volume.info(path, now)?.lifetime) == [:hours, :weeks, :hours]
}

// Adds a frame like the last four of `logged_renames` to the journal in zone 0.
fn log_old_rename(id: u8, path: Str) {
  payload = concat([[0xc2, 0x02, 0x7d, id, 0x40 + u8(path.size)], path])
  size = u64(payload.size).le_bytes()
  frame = concat([size, crc32c(0, size).le_bytes(), crc32c(0, payload).le_bytes(), payload])
  :done(state) = Drive.report(0) else panic("the power is on")
  expect Drive.write(0, state.written, frame) is :done
}

test "a mount doesn't change how a history fades, after the old version renamed files out of it" {
  var volume = Volume.format()
  for i in 0..20 { volume.create("incoming/{i}", "", :years, start) }
  for i in 1..20 { log_old_rename(u8(i), "raw/{i}") }
  volume = Volume.mount()
  expect volume.list("raw/").size == 19

  force_checkpoint(edit volume)
  if each(false, true) { volume = Volume.mount() }
  expect class_after_habits_change(edit volume) == :days
}

// The last version before labels formatted 66 zones of 32 bytes. This is zone 0, and then zone 2.
const unlabeled = """
  22000000000000005d2d501322596e558436042b902ea1fcaf011820837c5feb
  baabed01606083d401e4d4b1e01820031842
  """

fn mount_unlabeled(zone_count: Size, zone_size: Int) {
  with Drive = SimulatedDrive(Geometry { zone_count, zone_size, max_open: 3 }) {
    for index, hex in unlabeled.lines().first_items(zone_count / 2) {
      bytes = codec.from_hex(hex) else panic("the journals are in hex")
      expect Drive.write(ZoneId(2 * index), 0, bytes) is :done
      if index == 0 and zone_size > bytes.size { expect Drive.close(0) is :done }
    }

    _ = Volume.mount()
  }
}

test "an old drive is corrupt with other zones, though its checkpoint can't be read from them" {
  mount_unlabeled(66, 32)
  (zone_count, zone_size) = each((66, 33), (66, 4096), (2, 32), (67, 32))
  expect mount_unlabeled(zone_count, zone_size) fails :corrupt
}

fn mount_runs() -> Volume {
  (zone, journal) = each((ZoneId(0), logged_runs), (ZoneId(1), checkpointed_runs))
  mount_journal(zone, journal)
}

test "a series on an old drive starts with its living files and its folders' deletions" {
  var volume = mount_runs()
  if each(false, true) { force_checkpoint(edit volume) }
  if each(false, true) { volume = Volume.mount() }

  now = start + 24h * 8
  scratch = volume.explain("tmp/run-3/a", :minutes, now)
  expect scratch.lifetime == :minutes
  expect scratch.in_series == Evidence { deleted: counts(5, :minutes), living: counts(4, :weeks) }

  raw = volume.explain("raw/run-3/a", :years, now)
  expect raw.lifetime == :days and raw.in_series == Evidence { deleted: counts(4, :days) }
  expect volume.list().all(path => volume.info(path, start)?.lifetime == :minutes)
}

test "each file counts once in its series, though the first change to an old drive is cut off" {
  var volume = mount_runs()

  // It closes one half of the journal, writes the other, and erases the first.
  Drive.cut_power_after(each(0..3), each(Progress.all))
  expect volume.delete("tmp/run-1/5", start) fails :drive_failed
  Drive.restore_power()
  volume = Volume.mount()
  volume.delete("tmp/run-1/6", start)

  living = volume.list().size
  expect Volume.mount().explain("tmp/run-3/a", :minutes, start).in_series
    == Evidence { deleted: counts(9 - living, :minutes), living: counts(living, :minutes) }
}

// The last version before ages were saved left "beam" in zone 7, open for minutes, and "on" in zone
// 2, open for days. It got there by appends and a move.
const logged_writes = """
  210000000000000034aa14c857200c378436042b902ea1fcaf0101837c5febbaabed01606083d401e4d4b1e019001003
  083300000000000000ce591ade87a6f5a6c1564583805bd85da9fda105ff15f46102c7d7dffcfac05268000002020085
  704230435645b1c9fcf9c05268e0004161c0526838000000000000007dda6547fb02d58cc1564583805bd85da9fda105
  ff15f46102c7d7dffcfac0526800020219fe0f0185704230435645b1c9fcf9c05268e00044676f6e65c0526821000000
  0000000034aa14c8cd384206c1564583805bd85da9fd600285704230435645b1c9fcf9c01b24e0004162c01b24580000
  0000000000d6746550cc77c143c1564583805bd85da9fda405ff15f46102c7d7dffcfac01b24000003190010c01b2419
  00100004190010c01b241900200005190010c01b2419003000061900100385704230435645b1c9fcf9c01b24e0004362
  6967c01b240500000000000000c04d09e4ae8266bbc2bbd001001e00000000000000c7c700f9fdef0b06c2411e02a102
  d85d247000a105ff15f46102c7d7dffcfac052680000070217000000000000003abe07f293a94c08c2496100a105ff15
  f46102c7d7dffcfac05268020207020500000000000000c04d09e440b2239cc2bbd0030017000000000000003abe07f2
  ac39aa58c2496102a105ff15f46102c7d7dffcfac01b2400000202
  """

// It did the same, and took a checkpoint.
const checkpointed_writes = """
  b700000000000000c74d06cb0e70b6d38436042b902ea1fcaf0201837c5febbaabed01a2021732009f837042b36c9f7f
  c0526840008336030d2c7ae2000246010000000000837042b36c9f7fc01b2440008336030d2c7ae20002463100000000
  00a203805bd85da9fda105ff15f46102c7d7dffcfac05268000007040085704230435645b1c9fcf9c05268e0004161c0
  5268a105ff15f46102c7d7dffcfac01b24000002020285704230435645b1c9fcf9c01b24e0004162c01b2483d401e4d4
  b1e01900100308
  """

test "an old drive's open zones aren't taken for idle" {
  expect Drive.write(7, 0, "beam") is :done and Drive.write(2, 0, "on") is :done
  (zone, journal) = each((ZoneId(0), logged_writes), (ZoneId(1), checkpointed_writes))
  var volume = mount_journal(zone, journal)
  volume.create("c", "x", :years, start)
  expect volume.counters().closed_early == 0

  if each(false, true) { force_checkpoint(edit volume) }
  volume = Volume.mount()
  expect volume.list().map(path => volume.read(path).utf8_lossy()) == ["beam", "on", "x"]
  expect volume.open_zones().map(it => (it.class, Int(it.room)))
    == [(:days, 4093), (:minutes, 4092)]
}
