// Compares the package, as its users see it, with the plain version in plain.tests.

import random
import zonefiles { Error, FileInfo, Lifetime, OpenZone, Volume }
import zonefiles/drive { Drive, Geometry, ZoneId }
import zonefiles/simulated { Progress, SimulatedDrive }
import ./helpers { OpenLimit, contents }
import ./plain { PlainVolume }
import ./watched { Turn, WatchedDrive, Write }

const zone_size = 512

// A call is cut off after fewer changes to the drive than this.
const most_changes = 24

type Name = Int where 0 <= it < 24
type Length = Int where 0 <= it <= 1200

type Call =
  | create(Name, Length, Lifetime)
  | replace(Name, Length, Lifetime)
  | append(Name, Length)
  | rename(Name, Name)
  | delete(Name)
  // These create and delete an empty file with a long path.
  | pad(Length)
  | unpad(Length)

type Step = call(Call) | cut_off(Call, u8, Progress) | wait(Lifetime) | set_back(Lifetime) | mount

// Names from 12 up are in numbered folders. Two of those share a series, which has one's name.
const folders = [["raw/", "raw/run/", ""], ["run-0/", "run-17/", "run-17/2/"]]

fn path_of(name: Name) -> Text { "{folders[name / 12][name % 3]}{name}" }

fn padding_path(length: Length) -> Text { "p".repeat(length + 1) }

unique type World {
  drive: WatchedDrive,
  volume: Volume,
  plain: PlainVolume,
  now: Moment = Moment.epoch(),
  rng: random.Rng = random.new(1),
  copied: Int = 0,
  refused_midway: Int = 0,
  comparisons: Size = 0,
  // The sizes of each file's pieces at the last comparison, by its number.
  pieces: Map<Int, List<Int>> = Map(),
}

fn World.new(max_open: OpenLimit, data_zones: u8, journal_zones: Size = 16) -> World {
  zone_count = 2 * journal_zones + data_zones
  inner = SimulatedDrive(Geometry { zone_count, zone_size, max_open })
  var drive = WatchedDrive { inner, first_data_zone: 2 * journal_zones }
  volume = with Drive = edit drive { Volume.format(journal_zones) }
  World { drive, volume, plain: PlainVolume { capacity: (data_zones - 1) * zone_size } }
}

fn World.run(edit self, step: Step) {
  match step {
    :call(call) => @call(call)
    :cut_off(call, changes, progress) => {
      @drive.inner.cut_power_after(changes % most_changes, progress)
      @call(call)
      @drive.restore_power()
    }
    :wait(class) => @now += class.starts_at
    :set_back(class) => @now -= class.starts_at
    :mount => {
      open = @volume.open_zones().map(it => it)
      @mount()
      expect @volume.open_zones().all(it => open.has(it))
    }
  }

  @compare()
}

fn World.compare(edit self) {
  expect @drive.inner.violations.is_empty()
  expect @contents() == @plain.contents()
  expect @volume.open_zones().sorted_by(it => it.zone) == @drive.open.sorted_by(it => it.zone)
  expect @catalog_room() >= 0
  @check_pieces()
  expect @volume.usage().live == @plain.live()

  // A zone that's closed is erased once it has no file's bytes, even if a refused write filled it.
  living = Set.of(@plain.files.map((_, file) => file.number))
  for zone, owners in @drive.owners {
    is_closed = not owners.is_empty() and not @drive.open.any(it => it.zone == zone)
    expect not is_closed or owners.any(it => living.has(it))
  }

  for path, file in @plain.files {
    expect @volume.info(path, @now) == FileInfo {
      size: file.bytes.size,
      created: file.created,
      hint: file.hint,
      lifetime: file.class_at(@now),
    }
  }

  // Each comparison asks about another path and hint.
  @comparisons += 1
  (asked, hint) = (path_of(@comparisons % 24), Lifetime.all[@comparisons / 24 % 6])
  expect @volume.explain(asked, hint, @now) == @plain.explain(asked, hint, @now)
}

fn World.call(edit self, call: Call) {
  // So a new file's time tells it from the one that it replaces, even if their bytes are the same.
  if call is :replace(_, _, _) { @now += 1us }

  bytes = match call {
    :create(_, length, _) | :replace(_, length, _) | :append(_, length) => @rng.bytes(length)
    else => List<u8>()
  }

  var after = copy @plain
  expected = apply_plainly(edit after, call, bytes, @now)
  before = @before(call)
  @begin_turn(call, after)
  outcome = with Drive = edit @drive { apply_to(edit @volume, call, bytes, @now) }
  file = @drive.turn.file.take()

  var has_happened = outcome is none
  if not @drive.inner.has_power() {
    expect outcome == :drive_failed
    @recover()

    // Anything between the two fails in `compare`.
    has_happened = @contents() != @plain.contents()
      or (call is :replace(name, _, _) and @volume.info(path_of(name), @now)?.created == @now)
  } else if expected is none {
    @check_catalog_full(call, outcome, before)
    if outcome is none and file is some(number) and not bytes.is_empty() {
      @check_joined(number, bytes, before)
    }
  } else {
    expect outcome == expected and @drive.inner.bytes_written == before.bytes_written
  }

  // A checkpoint ends by erasing the half of the journal that was in use. One that comes before the
  // last of a file's bytes has the files as they were, but a new one's class is already chosen.
  turn = @drive.turn
  checkpoints = if turn.erased.has(before.journal_start) { turn.checkpoints[..] } else { [] }
  early = checkpoints.count(writes => writes < turn.writes.size)
  for _ in 0..early { @plain.forget_beyond(@half_size() / 4) }
  if has_happened {
    expect apply_plainly(edit @plain, call, bytes, @now) is none
    for path, edit it in @plain.files { it.class = after.files[path].class }
  }

  for _ in early..checkpoints.size { @plain.forget_beyond(@half_size() / 4) }
  @drive.turn = Turn {}

  // So no two deletions tie for the oldest.
  if call is :delete(_) | :unpad(_) | :replace(_, _, _) { @now += 1us }
}

// How things stood when a call began.
data Before {
  open: List<OpenZone>,
  room: Int,
  catalog_room: Int,
  freed: Int,
  bytes_written: Int,
  journal_start: ZoneId,
}

fn World.before(edit self, call: Call) -> Before {
  Before {
    open: copy @drive.open,
    room: @drive.room(),
    catalog_room: @catalog_room(),
    freed: @freed_by(call),
    bytes_written: @drive.inner.bytes_written,
    journal_start: if @drive.state(0).written > 0 { 0 } else { 1 },
  }
}

fn World.half_size(self) -> Int { @drive.first_data_zone / 2 * zone_size }

// Each separate piece of a file takes one read of the drive.
fn World.pieces_of(edit self, path: Str) -> List<Int> {
  @drive.read_sizes.clear()
  with Drive = edit @drive { _ = @volume.read(path) }
  @drive.read_sizes.take()
}

fn World.saved_size(edit self, path: Str) -> Int {
  @plain.files[path].entry_size(path) + 32 * @pieces_of(path).size
}

// Files that nobody has written get no more pieces of under a sixteenth of a zone, so they can't
// grow for ever. Nor do they ever grow into the second half of the catalog.
fn World.check_pieces(edit self) {
  earlier = replace(edit @pieces, Map())
  var saved_size = 0, growth = 0
  for path in @plain.files.keys() {
    (number, pieces) = (@plain.files[path].number, @pieces_of(path))
    if earlier.get(number) is some(before) and before.sum() == pieces.sum() {
      expect pieces.count(it => 16 * it < zone_size) <= before.count(it => 16 * it < zone_size)
      saved_size += @plain.files[path].entry_size(path) + 32 * pieces.size
      growth += pieces.size - before.size
    }

    @pieces[number] = pieces
  }

  expect growth <= 0 or saved_size <= @half_size() / 4
}

fn World.catalog_room(edit self) -> Int {
  @half_size() / 2 - @volume.list().sum(path => @saved_size(path))
}

// Returns how much of the catalog is taken by the file that the call would replace.
fn World.freed_by(edit self, call: Call) -> Int {
  :replace(name, _, _) = call else return 0
  if @plain.files.has(path_of(name)) { @saved_size(path_of(name)) } else { 0 }
}

fn World.slots(self) -> Int { @drive.inner.shape.max_open - 1 }

fn World.most_pieces(self, size: Int) -> Int { min(size, @slots() + size.ceil_div(zone_size)) }

// Checks the outcome of a call that nothing but the catalog could refuse.
fn World.check_catalog_full(edit self, call: Call, outcome: Error?, before: Before) {
  (entry, size) = match call {
    :create(name, length, _) | :replace(name, length, _) => (64 + path_of(name).size, Int(length))
    :append(_, length) => (0, Int(length))
    :rename(from, to) => {
      renamed = @plain.files[path_of(from)]
      (renamed.entry_size(path_of(to)) - renamed.entry_size(path_of(from)), 0)
    }
    :pad(length) => (64 + padding_path(length).size, 0)
    :delete(_) | :unpad(_) => {
      expect outcome is none
      return
    }
  }

  needed = entry + 32 * @most_pieces(size)
  if needed - before.freed > before.catalog_room {
    expect outcome == :catalog_full and @drive.inner.bytes_written == before.bytes_written
  } else if outcome is not none {
    expect outcome == :catalog_full and size > before.room

    // Each piece that the write has filled a zone with is one more, since reclaiming can open
    // another in its place. Reclaiming may split those at each open zone, and as many of other
    // files'. Those can't have the room of a file that's being replaced.
    growth = needed + 32 * (@drive.turn.new_pieces + @slots()) - @freed_by(call)
    expect max(growth, 0) + 32 * @slots() > @catalog_room()
    if not @drive.turn.erased.is_empty() { @refused_midway += 1 }
  }
}

fn World.check_joined(edit self, file: Int, bytes: [u8], before: Before) {
  // Before anything is copied, the bytes have to go just where the file's own class had got to.
  turn = @drive.turn
  own = before.open.first_where(it => it.class == turn.classes[file]) else return
  expect turn.writes[0]
    == Write { zone: own.zone, offset: zone_size - own.room, size: min(bytes.size, own.room), file }

  // They stay there, unless there was no room for the rest.
  if turn.erased.has(own.zone) {
    expect bytes.size > before.room
    return
  }

  var stored = List.filled(min(bytes.size, own.room), u8(0))
  with Drive = edit @drive {
    expect Drive.read(own.zone, zone_size - own.room, edit stored) is :done
  }

  expect bytes.starts_with(stored)
}

// Tells the drive which file the call writes, and the files' classes.
fn World.begin_turn(edit self, call: Call, after: PlainVolume) {
  @drive.turn = Turn {}
  for file in @plain.files.values() + after.files.values() {
    @drive.turn.classes[file.number] = file.class_at(@now)
  }

  if call is :create(name, _, _) | :replace(name, _, _) | :append(name, _) {
    @drive.turn.file = after.files.get(path_of(name))?.number
  }
}

fn apply_plainly(edit volume: PlainVolume, call: Call, bytes: [u8], now: Moment) -> Error? {
  match call {
    :create(name, _, hint) => volume.create(path_of(name), bytes, hint, now)
    :replace(name, _, hint) => volume.replace(path_of(name), bytes, hint, now)
    :append(name, _) => volume.append(path_of(name), bytes)
    :rename(from, to) => volume.rename(path_of(from), path_of(to))
    :delete(name) => volume.delete(path_of(name), now)
    :pad(length) => volume.create(padding_path(length), "", :days, now)
    :unpad(length) => volume.delete(padding_path(length), now)
  }
}

fn apply_to(edit volume: Volume, call: Call, bytes: [u8], now: Moment) -> Error? {
  match call {
    :create(name, _, hint) => volume.create(path_of(name), bytes, hint, now) catch e { return e }
    :replace(name, _, hint) => volume.replace(path_of(name), bytes, hint, now) catch e { return e }
    :append(name, _) => volume.append(path_of(name), bytes, now) catch e { return e }
    :rename(from, to) => volume.rename(path_of(from), path_of(to)) catch e { return e }
    :delete(name) => volume.delete(path_of(name), now) catch e { return e }
    :pad(length) => volume.create(padding_path(length), "", :days, now) catch e { return e }
    :unpad(length) => volume.delete(padding_path(length), now) catch e { return e }
  }

  none
}

// The power may fail again while the first mount is clearing up.
fn World.recover(edit self) {
  @drive.inner.cut_power_after(@rng.below(3), Progress.all[@rng.below(3)])
  @mount() catch :drive_failed {}
  @drive.restore_power()
  @mount()
}

fn World.mount(edit self) {
  volume = with Drive = edit @drive { Volume.mount() }
  @copied += @volume.counters().copied
  @volume = volume
}

fn World.contents(edit self) -> Map<Text, List<u8>> {
  with Drive = edit @drive { contents(@volume) }
}

test "it behaves like a Map, whatever the calls and power cuts" (
  max_open: OpenLimit,
  steps: List<Step>,
) {
  var world = World(max_open, 4)
  for step in steps { world.run(step) }
}

fn random_step(edit rng: random.Rng) -> Step {
  name = rng.below(24)
  length = rng.below(if rng.chance(0.1) { 1200 } else { 300 })
  class = Lifetime.all[rng.below(6)]
  call: Call = match rng.below(11) {
    0..=3 => :create(name, length, class)
    4 | 5 => :append(name, length)
    6 => :rename(name, rng.below(24))
    7 | 8 => :replace(name, length, class)
    else => :delete(name)
  }

  match rng.below(40) {
    0 => :mount
    1 => :wait(class)
    2..=7 => :cut_off(call, u8(rng.below(12)), Progress.all[rng.below(3)])
    else => :call(call)
  }
}

// Generated lists are too short to fill the drive and the journal many times over.
test "it behaves like a Map over a long run on a crowded drive" (max_open: OpenLimit, seed: u32) {
  set_time_limit(120s)
  var rng = random.new(seed), world = World(max_open, u8(rng.between(4, 14)))
  for _ in 0..500 { world.run(random_step(edit rng)) }
  world.mount()
  expect world.copied > 0
}

// Fills the catalog until it only just lets a large write begin, and then tries that write.
fn World.squeeze(edit self, edit rng: random.Rng) {
  (name, length) = (rng.below(24), min(1200, @plain.capacity - @plain.live()))
  hint = Lifetime.all[rng.below(6)]
  call: Call = if @plain.files.has(path_of(name)) {
    :replace(name, length, hint)
  } else {
    :create(name, length, hint)
  }

  growth = 64 + path_of(name).size + 32 * @most_pieces(length) - @freed_by(call)
  needed = max(growth, 0) + 32 * @drive.open.size
  padding = Length.of(@catalog_room() - needed - 65) else return
  @run(:call(:pad(padding)))
  @run(
    if rng.chance(0.3) {
      :cut_off(call, u8(rng.below(most_changes)), Progress.all[rng.below(3)])
    } else {
      :call(call)
    }
  )
  @run(:cut_off(:unpad(padding), u8(rng.below(4)), Progress.all[rng.below(3)]))
  @run(:call(:unpad(padding)))
}

// Returns how many calls were refused after they had reclaimed a zone.
fn run_with_small_catalog(max_open: OpenLimit, seed: u32) -> Int {
  var rng = random.new(seed), world = World(max_open, u8(rng.between(3, 8)), rng.between(2, 10))
  for _ in 0..400 {
    if rng.chance(0.1) { world.squeeze(edit rng) } else { world.run(random_step(edit rng)) }
  }

  for name in 0..24 { world.run(:call(:delete(name))) }
  world.run(:call(:create(0, 2 * zone_size, :days)))
  expect world.plain.files.size == 1
  world.refused_midway
}

test "it behaves like a Map when the catalog is as crowded as the drive" (
  max_open: OpenLimit,
  seed: u32,
) {
  set_time_limit(120s)
  _ = run_with_small_catalog(max_open, seed)
}

// The write needs all three zones' deleted bytes. It joins the last zone, which is reclaimed
// second.
test "a write can be refused after the piece that joined its zone has been moved" {
  var world = World(2, 4, 4)
  for name, length in [431, 81, 506, 6, 306, 54] { world.run(:call(:create(name, length, :days))) }
  for name in [1, 3, 5] { world.run(:call(:delete(name))) }

  needed = 64 + path_of(6).size + 4 * 32
  world.run(:call(:pad(world.catalog_room() - needed - 65)))
  world.run(:call(:create(6, 293, :days)))
  expect world.refused_midway == 1
}

test "those runs reach a refusal in the middle of reclaiming" {
  set_time_limit(120s)
  var refusals = 0
  for seed in 0..8 { refusals += run_with_small_catalog(4, u32(seed)) }
  expect refusals > 0
}

// The padding leaves about as much room as a folder's name takes.
test "a rename is refused just when it would overfill the catalog, and any file can be deleted" (
  seed: u32,
) {
  var rng = random.new(seed), world = World(3, 4, 4)
  for name in 0..6 { world.run(:call(:create(name, rng.below(20), :days))) }
  world.run(:call(:pad(world.catalog_room() - 65 - rng.below(16))))
  for _ in 0..100 {
    call = Call.rename(rng.below(12), rng.below(12))
    world.run(match rng.below(8) {
      0 => :mount
      1 | 2 => :cut_off(call, u8(rng.below(3)), Progress.all[rng.below(3)])
      else => :call(call)
    })
  }

  for name in 0..12 { world.run(:call(:delete(name))) }
  expect world.plain.files.size == 1
}

// With only two hints, histories grow long enough to fade. The pace changes now and then, so that
// the counts keep passing the point where a hint is overruled. The smaller journal forgets some.
fn run_with_changing_pace(seed: u32, first: Name, last: Name) {
  var rng = random.new(seed)
  var world = World(3, 4, if rng.chance(0.5) { 16 } else { 4 })
  var pace = Lifetime.minutes
  var overruled = 0
  for _ in 0..2500 {
    if rng.chance(0.005) { pace = Lifetime.all[rng.below(6)] }
    name = rng.between(first, last)
    hint: Lifetime = if rng.chance(0.9) { :days } else { :minutes }
    call: Call = match rng.below(6) {
      0 | 1 => :create(name, 0, hint)
      2 => :rename(name, rng.between(first, last))
      3 => :replace(name, 0, hint)
      else => :delete(name)
    }

    world.run(match rng.below(40) {
      0 => :mount
      1 => :set_back(pace)
      2..=5 => :wait(pace)
      6 | 7 => :cut_off(call, u8(rng.below(3)), Progress.all[rng.below(3)])
      else => :call(call)
    })

    overruled += world.plain.files.count((_, file) => file.class != file.hint)
  }

  expect overruled > 0
}

test "hints are corrected as the plain version's are, across renames, checkpoints and power cuts" (
  seed: u32,
) {
  set_time_limit(120s)
  run_with_changing_pace(seed, 0, 11)
}

test "hints are corrected as the plain version's are when most folders are numbered" (seed: u32) {
  set_time_limit(120s)
  run_with_changing_pace(seed, 10, 23)
}

test "the drive can lose any request or reply" {
  var world = World(3, 4)
  for name in 0..6 { world.run(:call(:create(name, 250, Lifetime.all[name]))) }
  world.run(:call(:delete(1)))

  // This only fits once the deleted file's space has been reclaimed.
  bytes = world.rng.bytes(280)
  call = each(Call.create(9, 280, :days), Call.replace(0, 280, :days))
  var after = copy world.plain
  expect apply_plainly(edit after, call, bytes, world.now) is none
  world.begin_turn(call, after)
  outcome = with Drive = edit world.drive {
    simulate(() => apply_to(edit world.volume, call, bytes, world.now))
  }

  world.drive.turn = Turn {}
  world.recover()
  if outcome is none or world.contents() != world.plain.contents() { world.plain = after }

  expect outcome is none | some(:drive_failed)
  world.compare()
}
