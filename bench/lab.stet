// A made-up year of a laboratory's files, for measuring how much gets copied.

import random
import zonefiles { Counters, Lifetime, Volume }
import ./common { add_up, in_letters }

// `rate` is in files an hour at the scale of 1. A file is deleted at a random age from `youngest`
// to three times that, except that one in a hundred is forgotten, and stays five times as long.
// Two of the folders have wrong hints.
table Folder  | hint: Lifetime | youngest: Duration | rate: F64 | needs_beam: Bool {
  trigger     | :minutes       | 12m                | 30.0      | true
  staging     | :years         | 6h                 | 25.0      | true
  events      | :days          | 48h                | 15.0      | true
  simulation  | :hours         | 200h               | 4.0       | false
  calibration | :months        | 1000h              | 0.5       | false
  archive     | :years         | 100_000h           | 0.15      | false
}

// About the most files that are alive at once, at the scale of 1.
const peak_files = 6000

// What the file system is told. A folder with one file and no digits has nothing to learn from.
pub type Advice = no_hints | raw_hints | corrected_hints

// Where files go when their hints can be corrected. A new run starts every hour.
pub table Layout | example: Str {
  flat           | "raw/"
  run_last       | "raw/run-17/"
  run_first      | "data/run-17/raw/"
  run_in_letters | "raw/run-bh/"
}

pub data Plan {
  advice: Advice,
  // Roughly the share of the drive that's live at the peak.
  fill: F64,
  file_size: Size,
  days: Size = 365,
  layout: Layout = :flat,
  has_one_hint: Bool = false,
  mounts_for_each_run: Bool = false,
}

data Doomed { at: Moment, path: Text }

fn is_sooner(a: Doomed, b: Doomed) -> Bool { a.at < b.at }

pub data Outcome { counters: Counters, files: Int, peak_live: Int }

pub fn run(edit volume: Volume, plan: Plan) -> Outcome {
  scale = plan.fill * F64(volume.usage().capacity) / F64(plan.file_size * peak_files)
  filler = List.filled(2 * plan.file_size, u8(7))
  var rng = random.new(1), doomed = Heap<Doomed>(), files = 0, peak_live = 0
  var earlier = Counters {}
  for step in 0..plan.days * 144 {
    now = Moment.epoch() + 10m * step
    if plan.mounts_for_each_run and step % 6 == 0 {
      earlier = add_up(earlier, volume.counters())
      volume = Volume.mount()
    }

    while doomed.peek() is some(next) and next.at <= now {
      volume.delete(next.path, next.at)
      _ = doomed.pop(is_sooner)
    }

    // The beam is on for two weeks in three.
    has_beam = step / 144 % 21 < 14
    for folder in Folder.all {
      if folder.needs_beam and not has_beam { continue }
      count = (folder.rate * scale / 6.0 + rng.float()).to_int() else panic("the rates are small")
      for _ in 0..count {
        path = path_for(folder, step / 6, files, plan)
        hint = if plan.has_one_hint or plan.advice is :no_hints { :years } else { folder.hint }
        volume.create(path, filler[..rng.below(filler.size)], hint, now)
        doomed.push(Doomed { at: now + random_age(folder, edit rng), path }, is_sooner)
        files += 1
      }
    }

    peak_live = max(peak_live, volume.usage().live)
  }

  Outcome { counters: add_up(earlier, volume.counters()), files, peak_live }
}

fn path_for(folder: Folder, hour: Int, number: Int, plan: Plan) -> Text {
  if plan.advice is not :corrected_hints { return "{in_letters(number)}/{folder.name}" }
  match plan.layout {
    :flat => "{folder.name}/{number}"
    :run_last => "{folder.name}/run-{hour}/{number}"
    :run_first => "data/run-{hour}/{folder.name}/{number}"
    :run_in_letters => "{folder.name}/run-{in_letters(hour)}/{number}"
  }
}

fn random_age(folder: Folder, edit rng: random.Rng) -> Duration {
  age = folder.youngest / 1000 * rng.between(1000, 3000)
  if rng.chance(0.01) { age * 5 } else { age }
}

// Returns the bytes copied for every hundred that were written.
pub fn Outcome.percent_copied(self) -> F64 {
  100.0 * F64(@counters.copied) / F64(@counters.written)
}
