// A call should take about as long in a series of a million folders as in one of a thousand.

import zonefiles { Volume }
import zonefiles/drive { Drive }
import ../bench/hollow { HollowDrive }

const calls = 1000

// This leaves room for deeper trees, and for the processor's caches.
const most_slowdown = 6

type Call = create | explain | delete

// Returns how long each kind of Call took in its best round, since a busy machine can slow any.
fn time_calls(folder_count: Size) -> List<Duration> {
  with Drive = HollowDrive.terabyte(5) {
    var volume = Volume.format(), best = List.filled(Call.all.size, 1h)

    // Each folder has a living file, and their ages are spread over two years.
    gap = 24h * 730 / folder_count
    for run in 0..folder_count {
      volume.create("raw/run-{run}/a", "", :days, Moment.epoch() + gap * run)
    }

    now = Moment.epoch() + gap * folder_count
    paths = List.filled_by(calls, i => "raw/run-{folder_count + i}/a")
    for _ in 0..20 {
      for call in Call.all {
        start = Clock.monotonic()
        for path in paths {
          match call {
            :create => volume.create(path, "", :days, now)
            :explain => {
              living = volume.explain(path, :days, now).in_series.living.sum()
              if living != folder_count + calls { panic("every file is in the series") }
            }
            :delete => volume.delete(path, now)
          }
        }

        best[Int(call)] = min(best[Int(call)], Clock.monotonic() - start)
      }
    }

    best
  }
}

fn main() -> u8 {
  (short, long) = (time_calls(1000), time_calls(1_000_000))
  Console.print("{calls} creates, explains and deletes: {short}, then {long}")
  if Call.all.all(it => long[Int(it)] <= short[Int(it)] * most_slowdown) { 0 } else { 1 }
}
