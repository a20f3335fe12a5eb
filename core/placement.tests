fn open_zones(classes: [Lifetime]) -> List<OpenZone> {
  List.filled_by(classes.size, at => OpenZone { zone: ZoneId(at), class: classes[at], room: 50 })
}

const plenty = Supply { has_free_slot: true, has_empty_zone: true }
const no_slot = Supply { ..plenty, has_free_slot: false }
const no_zone = Supply { ..plenty, has_empty_zone: false }

test "a file joins its own class, or else opens a zone" {
  open = open_zones([:minutes, :days])
  expect choose(:days, open, each(plenty, no_slot, no_zone)) == :join(1)
  expect choose(:hours, open, plenty) == :open_new
}

test "a file that can't open a zone shares the nearest class, and the longer of two" {
  open = open_zones([:minutes, :days, :years])
  supply = each(no_slot, no_zone)
  expect choose(:weeks, open, supply) == :share(1)
  expect choose(:months, open, supply) == :share(2)
  expect choose(:hours, open, supply) == :share(1)
  expect choose(:hours, [], supply) is none
}
