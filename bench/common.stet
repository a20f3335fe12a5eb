// Helpers that both the benchmark and the tests use. A program can't import a .tests file.

import zonefiles { Counters }

// Spells a number without digits, for a folder that mustn't be in a series.
pub fn in_letters(number: Int) -> Text {
  "{number}".bytes.map(digit => digit - '0' + 'a').utf8_lossy()
}

// Each mount starts its counters again, so a run with several has to add them up.
pub fn add_up(a: Counters, b: Counters) -> Counters {
  Counters {
    written: a.written + b.written,
    copied: a.copied + b.copied,
    closed_early: a.closed_early + b.closed_early,
  }
}
