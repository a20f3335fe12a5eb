// Lifetime classes, which group files by how long they live.

// From the shortest to the longest. A class begins at the age `starts_at`.
pub table Lifetime | starts_at: Duration {
  minutes          | 0s
  hours            | 1h
  days             | 24h
  weeks            | 168h
  months           | 720h
  years            | 8760h
}

pub const class_count = 6

// Returns the class of a file that's deleted at this age. A negative age, from a clock that was set
// back, is in the shortest.
pub fn Lifetime.of(age: Duration) -> Lifetime {
  claim result is :minutes or age >= result.starts_at
  claim every longer: Lifetime {
    if Int(longer) > Int(result) { age < longer.starts_at }
  }

  Lifetime.all.last_where(class => age >= class.starts_at) else :minutes
}
