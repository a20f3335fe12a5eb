// Drives from the version in which a renamed file moved to its new folder's history. That version
// wrote these journals, so don't make them again with this one.

import codec
import zonefiles { Volume }
import zonefiles/drive { Drive, Geometry, ZoneId }
import zonefiles/simulated { SimulatedDrive }

const start = Moment.epoch()

with Drive = SimulatedDrive(Geometry { zone_count: 8, zone_size: 4096, max_open: 3 })

// It created incoming/a, and renamed it to 1,984 x's. Those come last, and are left out here.
const full_catalog = """
  1e00000000000000c7c700f975d449f68436042b902ea1fcaf010182ebbaabed606083d401e4d4b1e01900100308
  270000000000000017d2717b3a918198c1564583805bd85da9fd60008470425645b1c9fcf9c01b24004a696e636f
  6d696e672f61c01b24
  c707000000000000515a95451c9f3125c2027d0059c007
  """

// It created a/0 to a/3, hinted hours, and renamed them into b/.
const logged_renames = """
  1e00000000000000c7c700f975d449f68436042b902ea1fcaf010182ebbaabed606083d401e4d4b1e01900100308
  200000000000000013d72881c34af72bc1564583805bd85da9fd60008470425645b1c9fcf9c0cb050043612f30c0cb05
  200000000000000013d72881969db8fbc1564583805bd85da9fd60018470425645b1c9fcf9c0cb050043612f31c0cb05
  200000000000000013d728819892848ec1564583805bd85da9fd60028470425645b1c9fcf9c0cb050043612f32c0cb05
  200000000000000013d72881cd45cb5ec1564583805bd85da9fd60038470425645b1c9fcf9c0cb050043612f33c0cb05
  080000000000000050b613ce7b2ab39ec2027d0043622f30
  080000000000000050b613ced4c6c954c2027d0143622f31
  080000000000000050b613ced485aa0fc2027d0243622f32
  080000000000000050b613ce7b69d0c5c2027d0343622f33
  """

// It did the same, and took a checkpoint.
const checkpointed_renames = """
  7d0000000000000005ee44357c83dac08436042b902ea1fcaf020182ebbaabed60a403805bd85da9fd6000847042
  5645b1c9fcf9c0cb050043622f30c0cb0560018470425645b1c9fcf9c0cb050043622f31c0cb0560028470425645
  b1c9fcf9c0cb050043622f32c0cb0560038470425645b1c9fcf9c0cb050043622f33c0cb0583d401e4d4b1e01900
  100308
  """

fn mount_journal(zone: ZoneId, hex: Str) -> Volume {
  bytes = codec.from_hex(hex.replace("\n", "")) else panic("the journals are in hex")
  expect Drive.write(zone, 0, bytes) is :done
  Volume.mount()
}

test "an old drive whose catalog a rename filled mounts, and its file can be renamed and deleted" {
  (name, other) = ("x".repeat(1984), "y".repeat(1984))
  var volume = mount_journal(0, full_catalog + codec.hex(name))
  expect volume.list() == [name]
  volume.rename(name, other)

  if each(false, true) { volume = Volume.mount() }
  volume.delete(other, start)
  expect Volume.mount().list().is_empty()
}

test "a file that the old version renamed counts where that version left it" {
  (zone, journal) = each((ZoneId(0), logged_renames), (ZoneId(1), checkpointed_renames))
  var volume = mount_journal(zone, journal)
  for i in 0..4 { volume.rename("b/{i}", "c/{i}") }

  volume = Volume.mount()
  (paths, now) = (["a/new", "b/new", "c/new"], start + 24h * 8)
  for path in paths { volume.create(path, "", :hours, now) }
  expect paths.filter_map(path => volume.info(path, now)?.lifetime) == [:hours, :weeks, :hours]
}
