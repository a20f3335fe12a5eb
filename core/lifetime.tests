test Lifetime.of {
  -1h     => :minutes
  59m     => :minutes
  1h      => :hours
  23h     => :hours
  24h     => :days
  168h    => :weeks
  720h    => :months
  8759h   => :months
  900000h => :years
}

expect Lifetime.all.size == class_count
