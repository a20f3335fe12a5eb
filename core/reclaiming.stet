// Makes room for a write, by copying the live bytes out of a zone and erasing it. That zone is the
// victim. writing.stet says what `unsaved` is.

part of zonefiles

// A victim is a good one if it would gain at least 1/8 of a zone.
const good_gain_divisor = 8

// Copying may lose up to 1/2 of a victim's gain by closing other zones.
const max_loss_divisor = 2

// Reclaims zones until the bytes fit, and returns how many of them it has written on the way. If
// it's refused, the bytes in `unsaved` are given up.
fn Volume.make_room(
  edit self,
  class: Lifetime,
  start: Int,
  bytes: [u8],
  listing: Listing,
  edit unsaved: List<Extent>,
  now: Moment,
) -> Int {
  proved require not @zones.has_failed, @pool.has_all(unsaved, @zones)
  claim if succeeds { not @zones.has_failed and @pool.has_all(unsaved, @zones) }
  claim before Volume.commit(_, change) { change is :moved(_, _) }
  claim before Pool.fill(class: used) { class == used }

  if not @would_run_out(class, bytes.size) { return 0 }

  // Each pass either gains room or writes some bytes, and none loses any that they need.
  var done = 0
  while done < bytes.size {
    invariant not @zones.has_failed and @pool.has_all(unsaved, @zones)

    size = bytes.size - done
    victim = @next_victim(class, size, unsaved) else break
    if not @journal.budget().fits_write(@catalog, listing, unsaved.size, size, @pool.open.size) {
      if size <= @pool.room(@zones) { break }
      @release(unsaved.map(it => it.zone), [])
      fail Error.catalog_full
    }

    // The write takes the room that copying can't use, so that the whole capacity is usable. It
    // still has to fill its own class's zone before any other.
    if @zone_in_the_way(victim, class, unsaved, now) is some(in_the_way) {
      at = @pool.position_of(class) else in_the_way
      extent = @pool.fill(at, class, start + done, bytes[done..], edit @zones)
      unsaved.push(extent)
      done += extent.size
    } else {
      @reclaim(victim, class, edit unsaved, now)
    }
  }

  done
}

// Whether a write would want more empty zones than there are.
fn Volume.would_run_out(self, class: Lifetime, size: Int) -> Bool {
  (slots, activity) = (slot_count(@zones.geometry), @catalog.recency.activity())
  open_room = placement.room_before_opening(class, @pool.open, slots, activity)
  size > open_room + @pool.empty_room(@zones)
}

// Returns the zone to reclaim before `size` more bytes are written, or none once the write should
// go ahead. The write has to fit in the pool's capacity, and then it fits in the pool's room when
// this returns none.
fn Volume.next_victim(self, class: Lifetime, size: Int, unsaved: [Extent]) -> ZoneId? {
  claim if result is some(zone) { @pool.first_zone <= zone < @zones.states.size }

  // Reclaiming goes on past the room in zones that the write would share. Copies that are made
  // together stay together, rather than among new files, and so are copied again less often.
  own_room = @pool.open.first_where(it => it.class == class)?.room else 0
  if size <= own_room + @pool.empty_room(@zones) { return none }

  // If the write fits in other classes' zones, that's better than copying nearly a whole zone.
  needed = if size > @pool.room(@zones) { @best_victim(:any_gain, unsaved) } else { none }
  if needed is some(zone) and not is_any_in(unsaved, zone) { return zone }

  // The write's first bytes stay in the zone that they joined, if there's any good alternative.
  @best_victim(:good_gain_and_nothing_unsaved, unsaved) else needed
}

// Which zones may be chosen as the victim.
type Candidates = any_gain | good_gain_and_nothing_unsaved

fn Volume.best_victim(self, candidates: Candidates, unsaved: [Extent]) -> ZoneId? {
  claim if result is some(zone) { @pool.first_zone <= zone < @zones.states.size }

  Geometry { zone_count, zone_size, .. } = @zones.geometry
  (min_gain, spares_unsaved) = match candidates {
    :any_gain => (1, false)
    :good_gain_and_nothing_unsaved => (zone_size.ceil_div(good_gain_divisor), true)
  }

  var unsaved_in = List.filled(zone_count, 0)
  for extent in unsaved { unsaved_in[extent.zone] += extent.size }

  var victim: ZoneId? = none, best_score = 0.0
  for zone in @pool.first_zone..ZoneId(zone_count) {
    live = @catalog.layout.live[zone] + unsaved_in[zone]
    gain = zone_size - @zones.room(zone) - live
    if gain < min_gain or (spares_unsaved and unsaved_in[zone] > 0) { continue }

    // What's gained for each byte copied, weighted by age. A young zone's files are still being
    // deleted, so it may well empty itself, where an old one's would stay as they are.
    age = @catalog.recency.zone_age(zone) + zone_size
    score = F64(gain) / F64(live + 1) * F64(age)
    if score > best_score { (victim, best_score) = (zone, score) }
  }

  victim
}

// What one file has in the victim, and the class that its copies are placed by. With no `id`, it's
// the unsaved extents of the write under way.
data Load { id: FileId?, class: Lifetime, extents: List<Extent> }

// Returns all that has to be copied out of the victim, in order. The write under way goes first, so
// that a zone which is opened now has its class.
fn Volume.loads_in(
  self,
  victim: ZoneId,
  class: Lifetime,
  unsaved: [Extent],
  now: Moment,
) -> List<Load> {
  var loads: List<Load> = [
    Load { id: none, class, extents: unsaved.filter(it => it.zone == victim) },
  ]
  for id, _ in @catalog.layout.residents[victim] {
    extents = @catalog.layout.extents_in(id, victim)
    loads.push(Load { id, class: @catalog.files[id].class_at(now), extents })
  }

  loads
}

// Makes every choice while one victim is copied. `zone_in_the_way` tries its steps on a list of the
// open zones, and `copy_extents` takes them.
data Copier { slots: Int, min_part: Int, activity: Activity }

fn Volume.copier(self) -> Copier {
  Copier {
    slots: slot_count(@zones.geometry),
    min_part: @journal.budget().min_part(@catalog, @pool.open.size),
    activity: @catalog.recency.activity(),
  }
}

// The first number is a position in the list of open zones. A new zone takes the rest of the
// extent.
type CopyStep = copy_to(Size, Int) | close(Size) | copy_to_new_zone

// Returns what to do next about an extent that has `size` bytes left to copy.
fn Copier.next_step(
  self,
  class: Lifetime,
  size: Int,
  open: [OpenZone],
  empty_count: Int,
) -> CopyStep {
  claim if result is :copy_to(at, _) | :close(at) { at < open.size }

  supply = Supply.for_copying(@slots - open.size, empty_count)
  choice = placement.choose(class, open, supply, @activity)
  some(:join(at) | :share(at)) = choice else return :copy_to_new_zone
  part = part_to_copy(size, open[at].room, @min_part)
  if part > 0 { :copy_to(at, part) } else { :close(at) }
}

// Returns how many bytes of an extent are copied to a zone with this much room. If that's none, the
// zone has to be closed first. Extents are seldom joined again, so if any could be split, files
// that nobody touches would end by filling the catalog.
fn part_to_copy(size: Int, room: Room, min_part: Int) -> Int {
  require size > 0, min_part > 0
  claim 0 <= result <= min(size, room)
  claim (result == size) == (size <= room)

  // Neither part is ever too small, and the room that's left wouldn't take two of the smallest.
  claim result == 0 or result == size or (result >= min_part and size - result >= min_part)
  claim result == size or room - result < 2 * min_part

  if size <= room { return size }
  part = min(room, size - min_part)
  if part >= min_part { part } else { 0 }
}

// If reclaiming this victim would lose too much of its gain by closing other zones, returns the
// position of the open zone that would lose most.
fn Volume.zone_in_the_way(
  self,
  victim: ZoneId,
  class: Lifetime,
  unsaved: [Extent],
  now: Moment,
) -> Size? {
  claim if result is some(at) { at < @pool.open.size }

  (copier, zone_size) = (@copier(), @zones.geometry.zone_size)
  var open = @pool.open.filter(it => it.zone != victim), empty_count = @pool.empty_count()
  var closed = List<OpenZone>(), gain = zone_size - @zones.room(victim)
  for load in @loads_in(victim, class, unsaved, now) {
    for extent in load.extents {
      gain -= extent.size
      var left = Int(extent.size)
      while left > 0 {
        match copier.next_step(load.class, left, open, empty_count) {
          :copy_to(at, part) => {
            if part == open[at].room { _ = open.remove(at) } else { open[at].room -= part }
            left -= part
          }
          :close(at) => closed.push(open.remove(at))
          :copy_to_new_zone => {
            // It has room for all that the victim holds, so it doesn't matter which zone it is.
            open.push(OpenZone { zone: victim, class: load.class, room: zone_size - left })
            empty_count -= 1
            left = 0
          }
        }
      }
    }
  }

  if closed.sum(it => Int(it.room)) <= gain / max_loss_divisor { return none }
  worst = closed.max_by(it => it.room)?.zone
  @pool.open.find_where(it => it.zone == worst) else panic("only a zone that was open can run out")
}

// Copies a zone's live bytes elsewhere, and erases it. One change saves all the moves, so after a
// power cut either the victim or the reserved zone holds nothing live, and there's still a reserve.
fn Volume.reclaim(
  edit self,
  victim: ZoneId,
  class: Lifetime,
  edit unsaved: List<Extent>,
  now: Moment,
) {
  proved require not @zones.has_failed,
    @pool.has_all(unsaved, @zones),
    @pool.first_zone <= victim < @zones.states.size
  claim if succeeds { not @zones.has_failed and @pool.has_all(unsaved, @zones) }
  claim before Volume.commit(_, change) { change is :moved(_, _) }

  // Each copy is placed by the class that its own file has now.
  claim before Volume.copy_extents(class: used, extents: copied) {
    (used == class and copied.all(it => (old unsaved).has(it)))
      or any id, file in (old @catalog).files {
        used == file.class_at(now) and copied == (old @catalog).layout.extents_in(id, victim)
      }
  }

  (copier, loads) = (@copier(), @loads_in(victim, class, unsaved, now))
  @pool.close(victim, edit @zones)

  // Copying may close one of these before it has put anything in it.
  were_open = @pool.open.map(it => it.zone)

  var moves = List<Move>()
  for load in loads {
    invariant not @zones.has_failed and @pool.has_all(unsaved, @zones)
    invariant every move in moves { @pool.has_all(move.copies, @zones) }

    copies = @copy_extents(load.class, load.extents, copier)
    if load.id is some(id) {
      moves.push(Move { id, copies, class: load.class })
    } else if not copies.is_empty() {
      unsaved.retain(it => it.zone != victim)
      unsaved.append(copies)
      unsaved.sort_by(it => it.start)
    }
  }

  if not moves.is_empty() { @commit(:moved(victim, moves)) }
  @release([victim], unsaved)
  @release(were_open, unsaved)
}

// Copies extents out of the victim, and returns where they went. One zone's always fit. This may
// close zones, and leave them vacant.
fn Volume.copy_extents(
  edit self,
  class: Lifetime,
  extents: [Extent],
  copier: Copier,
) -> List<Extent> {
  proved require not @zones.has_failed
  claim if succeeds { @pool.follows(@zones, old @pool, old @zones) } else { @zones.has_failed }
  claim if succeeds { @pool.has_all(result, @zones) and @zones.keeps(old @zones) }
  claim before Pool.append(class: used) { used == class }
  claim Drive.erase never called

  var copies = List<Extent>()
  for extent in extents {
    invariant @pool.follows(@zones, old @pool, old @zones) and @zones.keeps(old @zones)
    invariant @pool.has_all(copies, @zones)

    var done = 0
    while done < extent.size {
      left = extent.size - done
      size = match copier.next_step(class, left, @pool.open, @pool.empty_count()) {
        :copy_to(_, part) => part
        :copy_to_new_zone => left
        :close(at) => {
          @pool.close(@pool.open[at].zone, edit @zones)
          continue
        }
      }

      source = Extent { ..extent, start: extent.start + done, offset: extent.offset + done, size }
      @pool.copy_from(source, class, @catalog.layout, copier.activity, edit copies, edit @zones)
      done += size
    }
  }

  copies
}
