// Makes room for a write, by copying the live bytes out of a zone and erasing it. That zone is the
// victim. writing.stet says what `unsaved` is.

part of zonefiles

// A victim is a good one if it would gain at least 1/8 of a zone.
const good_gain_divisor = 8

// Copying may lose up to 1/2 of a victim's gain by closing other zones.
const max_loss_divisor = 2

// Reclaims zones until the bytes fit, and returns how many of them it has written on the way. If
// it's refused, the bytes in `unsaved` are given up.
fn Volume.make_room(
  edit self,
  class: Lifetime,
  start: Int,
  bytes: [u8],
  listing: Listing,
  edit unsaved: List<Extent>,
  now: Moment,
) -> Int {
  proved require not @zones.has_failed, @pool.has_all(unsaved, @zones)
  claim if succeeds { not @zones.has_failed and @pool.has_all(unsaved, @zones) }
  claim before Volume.commit(_, change) { change is :moved(_, _) }
  claim before Pool.fill(class: used) { class == used }

  if not @would_run_out(class, bytes.size) { return 0 }

  // Each pass either gains room or writes some bytes, and none loses any that they need.
  var done = 0
  while done < bytes.size {
    invariant not @zones.has_failed and @pool.has_all(unsaved, @zones)

    size = bytes.size - done
    victim = @next_victim(class, size, unsaved) else break
    if not @journal.budget().fits_write(@catalog, listing, unsaved.size, size, @pool.open.size) {
      if size <= @pool.room(@zones) { break }
      @release(unsaved.map(it => it.zone), [])
      fail Error.catalog_full
    }

    // The write takes the room that copying can't use, so that the whole capacity is usable.
    if @zone_in_the_way(victim, class, unsaved, now) is some(at) {
      extent = @pool.fill(at, class, start + done, bytes[done..], edit @zones)
      unsaved.push(extent)
      done += extent.size
    } else {
      @reclaim(victim, class, edit unsaved, now)
    }
  }

  done
}

// Whether a write would want more empty zones than there are.
fn Volume.would_run_out(self, class: Lifetime, size: Int) -> Bool {
  (slots, activity) = (slot_count(@zones.geometry), @catalog.recency.activity())
  size
    > placement.room_before_opening(class, @pool.open, slots, activity) + @pool.empty_room(@zones)
}

// Returns the zone to reclaim before `size` more bytes are written, or none once the write should
// go ahead. The write has to fit in the pool's capacity, and then it fits in the pool's room when
// this returns none.
fn Volume.next_victim(self, class: Lifetime, size: Int, unsaved: [Extent]) -> ZoneId? {
  claim if result is some(zone) { @pool.first_zone <= zone < @zones.states.size }

  // Reclaiming goes on past the room in zones that the write would share. Copies that are made
  // together stay together, rather than among new files, and so are copied again less often.
  own_room = @pool.open.first_where(it => it.class == class)?.room else 0
  if size <= own_room + @pool.empty_room(@zones) { return none }

  // If the write fits in other classes' zones, that's better than copying nearly a whole zone.
  needed = if size > @pool.room(@zones) { @best_victim(:any_gain, unsaved) } else { none }
  if needed is some(zone) and not is_any_in(unsaved, zone) { return zone }

  // The write's first bytes stay in the zone that they joined, if there's any good alternative.
  @best_victim(:good_gain_and_nothing_unsaved, unsaved) else needed
}

// Which zones may be chosen as the victim.
type Candidates = any_gain | good_gain_and_nothing_unsaved

fn Volume.best_victim(self, candidates: Candidates, unsaved: [Extent]) -> ZoneId? {
  claim if result is some(zone) { @pool.first_zone <= zone < @zones.states.size }

  Geometry { zone_count, zone_size, .. } = @zones.geometry
  (min_gain, spares_unsaved) = match candidates {
    :any_gain => (1, false)
    :good_gain_and_nothing_unsaved => (zone_size.ceil_div(good_gain_divisor), true)
  }

  var unsaved_in = List.filled(zone_count, 0)
  for extent in unsaved { unsaved_in[extent.zone] += extent.size }

  var victim: ZoneId? = none, best_score = 0.0
  for zone in @pool.first_zone..ZoneId(zone_count) {
    live = @catalog.layout.live[zone] + unsaved_in[zone]
    gain = zone_size - @zones.room(zone) - live
    if gain < min_gain or (spares_unsaved and unsaved_in[zone] > 0) { continue }

    // What's gained for each byte copied, weighted by age. A young zone's files are still being
    // deleted, so it may well empty itself, where an old one's would stay as they are.
    age = @catalog.recency.zone_age(zone) + zone_size
    score = F64(gain) / F64(live + 1) * F64(age)
    if score > best_score { (victim, best_score) = (zone, score) }
  }

  victim
}

// Copying closes a zone whose room is too little for the next extent. If reclaiming this victim
// would lose too much of its gain that way, returns the position of the open zone that would lose
// most. It makes the choices that `reclaim` would.
fn Volume.zone_in_the_way(
  self,
  victim: ZoneId,
  class: Lifetime,
  unsaved: [Extent],
  now: Moment,
) -> Size? {
  claim if result is some(at) { at < @pool.open.size }

  var to_copy = unsaved.filter(it => it.zone == victim).map(it => (class, Int(it.size)))
  for id, _ in @catalog.layout.residents[victim] {
    own_class = @catalog.files[id].class_at(now)
    for extent in @catalog.layout.extents_in(id, victim) { to_copy.push((own_class, extent.size)) }
  }

  min_part = @journal.budget().min_part(@catalog, @pool.open.size)
  (zone_size, activity) = (@zones.geometry.zone_size, @catalog.recency.activity())
  var open = @pool.open.filter(it => it.zone != victim), empty = @pool.empty_count()
  var closed = List<OpenZone>()
  for (own_class, size) in to_copy {
    var left = size
    while left > 0 {
      supply = placement.Supply {
        free_slots: slot_count(@zones.geometry) - open.size,
        has_empty_zone: empty > 0,
        spare_room: 0,
      }

      some(:join(at) | :share(at)) = placement.choose(own_class, open, supply, activity) else {
        // A new zone takes whatever else the victim has, so it doesn't matter which it is.
        open.push(OpenZone { zone: victim, class: own_class, room: zone_size })
        empty -= 1
        continue
      }

      part = placement.part_to_copy(left, open[at].room, min_part)
      left -= part
      if part == 0 { closed.push(open[at]) }
      if part == 0 or part == open[at].room { _ = open.remove(at) } else { open[at].room -= part }
    }
  }

  gain = zone_size - @zones.room(victim) - to_copy.sum(it => it.1)
  if closed.sum(it => Int(it.room)) <= gain / max_loss_divisor { return none }
  worst = closed.max_by(it => it.room)?.zone
  @pool.open.find_where(it => it.zone == worst) else panic("only a zone that was open can run out")
}

// Copies a zone's live bytes elsewhere, and erases it. One change saves all the moves, so after a
// power cut either the victim or the reserved zone holds nothing live, and there's still a reserve.
fn Volume.reclaim(
  edit self,
  victim: ZoneId,
  class: Lifetime,
  edit unsaved: List<Extent>,
  now: Moment,
) {
  proved require not @zones.has_failed,
    @pool.has_all(unsaved, @zones),
    @pool.first_zone <= victim < @zones.states.size
  claim if succeeds { not @zones.has_failed and @pool.has_all(unsaved, @zones) }
  claim before Volume.commit(_, change) { change is :moved(_, _) }

  // Each copy is placed by the class that its own file has now.
  claim before Pool.copy_extents(class: used, extents: copied) {
    (used == class and copied.all(it => (old unsaved).has(it)))
      or any id, file in (old @catalog).files {
        used == file.class_at(now) and copied == (old @catalog).layout.extents_in(id, victim)
      }
  }

  min_part = @journal.budget().min_part(@catalog, @pool.open.size)
  activity = @catalog.recency.activity()
  @pool.close(victim, edit @zones)

  // Copying may close one of these before it has put anything in it.
  were_open = @pool.open.map(it => it.zone)

  // The write under way goes first, so that a zone which is opened now has its class.
  written = unsaved.take()
  for extent in written {
    invariant not @zones.has_failed
      and @pool.has_all(written, @zones)
      and @pool.has_all(unsaved, @zones)

    if extent.zone == victim {
      unsaved.append(
        @pool.copy_extents(class, [extent], min_part, @catalog.layout, activity, edit @zones)
      )
    } else {
      unsaved.push(extent)
    }
  }

  var moves = List<Move>()
  for id, _ in @catalog.layout.residents[victim] {
    invariant not @zones.has_failed and @pool.has_all(unsaved, @zones)
    invariant every move in moves { @pool.has_all(move.copies, @zones) }

    extents = @catalog.layout.extents_in(id, victim)
    own_class = @catalog.files[id].class_at(now)
    copies =
      @pool.copy_extents(own_class, extents, min_part, @catalog.layout, activity, edit @zones)
    moves.push(Move { id, copies, class: own_class })
  }

  if not moves.is_empty() { @commit(:moved(victim, moves)) }
  @release([victim], unsaved)
  @release(were_open, unsaved)
}
