// A zoned drive in memory. It refuses a call that breaks one of a zoned drive's rules, and it can
// be told when to lose power.

pub module

import ./drive { Drive, Geometry, ZoneBytes, ZoneId, ZoneState }

type Zone { bytes: List<u8> = [], is_closed: Bool = false }

fn Zone.is_open(self) -> Bool { not @bytes.is_empty() and not @is_closed }

// How much of its work a write, a close or an erase has done when the power fails.
pub type Progress = nothing | half | everything

type Power = on | failing(Size, Progress) | off

pub type Violation = wrong_position | past_zone_end | zone_closed | zone_not_open | too_many_open

pub type SimulatedDrive {
  pub readonly shape: Geometry,
  zones: List<Zone>,
  power: Power = :on,
  pub readonly violations: List<Violation> = [],
  pub readonly open_count: Size = 0,
  pub readonly bytes_written: Size = 0,
  pub readonly erase_count: Size = 0,
}

pub fn SimulatedDrive.new(shape: Geometry) -> SimulatedDrive {
  SimulatedDrive { shape, zones: List.filled(shape.zone_count, Zone {}) }
}

// Lets that many writes, closes and erases through, and cuts the power during the next. Every call
// then fails until `restore_power`.
pub fn SimulatedDrive.cut_power_after(edit self, changes: Size, progress: Progress) {
  @power = :failing(changes, progress)
}

pub fn SimulatedDrive.restore_power(edit self) { @power = :on }

pub fn SimulatedDrive.has_power(self) -> Bool { @power is not :off }

// Counts a change towards the power cut, and returns how much of it gets done.
fn SimulatedDrive.begin_change(edit self) -> Progress {
  match @power {
    :on => :everything
    :off => :nothing
    :failing(0, progress) => {
      @power = :off
      progress
    }
    :failing(changes, progress) => {
      @power = :failing(changes - 1, progress)
      :everything
    }
  }
}

fn SimulatedDrive.violation_by_write(self, zone: ZoneId, offset: Size, size: Size) -> Violation? {
  if @zones[zone].is_closed { return :zone_closed }
  if offset != @zones[zone].bytes.size { return :wrong_position }
  if size > @shape.zone_size - offset { return :past_zone_end }
  if not @zones[zone].is_open() and @open_count >= @shape.max_open { return :too_many_open }
  none
}

pub SimulatedDrive is Drive {
  fn geometry(self) -> Geometry { @shape }

  fn report(self, zone: ZoneId) -> Drive.report {
    if not @has_power() { return :failed }
    :done(ZoneState { written: @zones[zone].bytes.size, is_closed: @zones[zone].is_closed })
  }

  fn read(self, zone: ZoneId, offset: ZoneBytes, edit out: [u8]) -> Drive.read {
    if not @has_power() { return :failed }
    stored = @zones[zone].bytes.slice(offset, offset + out.size) else return :failed
    out.copy_from(stored)
    :done
  }

  fn write(edit self, zone: ZoneId, offset: ZoneBytes, bytes: [u8]) -> Drive.write {
    if not @has_power() { return :failed }
    if @violation_by_write(zone, offset, bytes.size) is some(violation) {
      @violations.push(violation)
      return :failed
    }

    was_open = @zones[zone].is_open()
    stored = match @begin_change() {
      :nothing => 0
      :half => bytes.size / 2
      :everything => bytes.size
    }

    edit target = @zones[zone]
    target.bytes.extend(bytes[..stored])
    target.is_closed = target.bytes.size == @shape.zone_size
    @open_count += Int(target.is_open()) - Int(was_open)
    @bytes_written += stored
    if @has_power() { :done } else { :failed }
  }

  fn close(edit self, zone: ZoneId) -> Drive.close {
    if not @has_power() { return :failed }
    if not @zones[zone].is_open() {
      @violations.push(:zone_not_open)
      return :failed
    }

    if @begin_change() is :everything {
      @zones[zone].is_closed = true
      @open_count -= 1
    }

    if @has_power() { :done } else { :failed }
  }

  fn erase(edit self, zone: ZoneId) -> Drive.erase {
    if @begin_change() is :everything {
      edit target = @zones[zone]
      if target.is_open() { @open_count -= 1 }
      target.bytes.clear()
      target.is_closed = false
      @erase_count += 1
    }

    if @has_power() { :done } else { :failed }
  }
}
