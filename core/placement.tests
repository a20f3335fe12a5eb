fn open_zones(classes: [Lifetime]) -> List<OpenZone> {
  List.filled_by(classes.size, at => OpenZone { zone: ZoneId(at), class: classes[at], room: 50 })
}

const plenty = Supply { free_slots: 1, has_empty_zone: true, spare_room: 1000 }
const no_slot = Supply { ..plenty, free_slots: 0 }
const no_zone = Supply { ..plenty, has_empty_zone: false }
const all_busy: Activity = [true; 6]

fn only(classes: [Lifetime]) -> Activity {
  var activity: Activity = [false; 6]
  for class in classes { activity[Int(class)] = true }
  activity
}

test "a file joins its own class, or else opens a zone" {
  open = open_zones([:minutes, :days])
  expect choose(:days, open, each(plenty, no_slot, no_zone), all_busy) == :join(1)
  expect choose(:hours, open, plenty, only([:minutes, :days])) == :open_new
}

test "a file that can't open a zone shares one of its group" {
  open = open_zones([:minutes, :days, :years])
  supply = each(no_slot, no_zone)
  expect choose(:hours, open, supply, all_busy) == :share(0)
  expect choose(:weeks, open, supply, all_busy) == :share(2)
  expect choose(:months, open, supply, all_busy) == :share(2)
  expect choose(:hours, [], supply, all_busy) is none
}

test "a free slot is left for a busy group that has no zone" {
  open = open_zones([:years])
  expect choose(:months, open, plenty, all_busy) == :share(0)
  expect choose(:minutes, open, plenty, all_busy) == :open_new
}

test "the fuller of two zones that could be one is closed early, if the room can be spared" {
  var open = open_zones([:months, :years])
  open[1].room = 20
  expect choose(:minutes, open, no_slot, all_busy) == :close_and_open(1)
  expect choose(:minutes, open, Supply { ..no_slot, spare_room: 19 }, all_busy) == :share(0)
}

test "an idle class's zone is closed early, and a busy one's isn't" {
  open = open_zones([:minutes, :months])
  expect choose(:years, open, no_slot, only([:months])) == :close_and_open(0)
  expect choose(:years, open, no_slot, only([:minutes, :months])) == :share(1)
}

fn classes_in(mask: Int) -> List<Lifetime> {
  Lifetime.all.filter(it => ((mask >> Int(it)) & 1) == 1)
}

// This tries every set of busy classes with every set of open zones.
test "classes only mix when more are busy than there are slots, and closing early settles" {
  set_time_limit(120s)
  slots = each(1..=6)
  for busy in List.filled_by(63, mask => classes_in(mask + 1)) {
    for classes in List.filled_by(64, classes_in).filter(it => it.size <= slots) {
      var open = open_zones(classes)
      for round in 0..2 {
        for class in busy {
          match choose(
            class,
            open,
            Supply { ..plenty, free_slots: slots - open.size },
            only(busy),
          ) {
            some(:join(_)) => {}
            some(:share(_)) => expect busy.size > slots
            some(:open_new) => open.append(open_zones([class]))
            some(:close_and_open(at)) => {
              expect round == 0
              open[at].class = class
            }
            none => panic("there's always an empty zone here")
          }
        }
      }
    }
  }
}

test "a file fills its own zone and its group's before it wants a new one" {
  open = open_zones([:minutes, :months, :years])
  expect room_before_opening(:years, open, 6, all_busy) == 50
  expect room_before_opening(:weeks, open, 6, all_busy) == 0
  expect room_before_opening(:hours, open, 3, all_busy) == 50
  expect room_before_opening(:years, open, 3, all_busy) == 100
}
