// The plain version of the package: a Map of files, and a list of each history's deletions. It's
// written from README.md and NOTES.md, and calls none of the package's code.

import zonefiles { Decider, Error, Evidence, Explanation, Lifetime }

// `number` stays with a file when it's renamed, and so do `created_in` and `counts_in`.
pub data File {
  number: Int,
  bytes: List<u8>,
  hint: Lifetime,
  class: Lifetime,
  created: Moment,
  created_in: Text,
  counts_in: List<Source>,
}

fn class_of(age: Duration) -> Lifetime {
  Lifetime.all[[1h, 24h, 24h * 7, 24h * 30, 24h * 365].count(limit => age >= limit)]
}

pub fn File.class_at(self, now: Moment) -> Lifetime {
  Lifetime.all[max(Int(@class), Int(class_of(now - @created)))]
}

// `deleted` has the class of each file's age when it was deleted.
pub data History { deleted: List<Lifetime>, peak: Int, latest: Moment }

pub type Kind = folder | series

// Whose history it is: a folder's path or a series' name, and a hint.
pub type Source = (Text, Lifetime, Kind)

// Returns the folder's history, and then its series' if it has one.
fn sources_of(folder: Str, hint: Lifetime) -> List<Source> {
  var sources: List<Source> = [(folder, hint, :folder)], series = copy folder
  for digit in 1..=9 { series = series.replace("{digit}", "0") }
  while series.contains("00") { series = series.replace("00", "0") }
  if series.contains("0") { sources.push((series, hint, :series)) }
  sources
}

fn folder_of(path: Str) -> Str {
  (folder, name) = path.cut_last('/')
  if name is none { "" } else { folder }
}

// Returns how much of the catalog the file takes when it has this path, apart from its pieces.
pub fn File.entry_size(self, path: Str) -> Int {
  64 + path.size + if folder_of(path) == @created_in { 0 } else { @created_in.size }
}

pub data PlainVolume {
  capacity: Int,
  files: Map<Text, File> = Map(),
  histories: Map<Source, History> = Map(),
  next_number: Int = 0,
}

// Each call returns the error that the package's should fail with, if any.
pub fn PlainVolume.create(
  edit self,
  path: Str,
  bytes: [u8],
  hint: Lifetime,
  now: Moment,
) -> Error? {
  if @files.has(path) { return :exists }
  if @live() + bytes.size > @capacity { return :full }
  counts_in = sources_of(folder_of(path), hint)
  class = @explain(path, hint, now).lifetime
  @files[path] = File {
    number: @next_number,
    bytes,
    hint,
    class,
    created: now,
    created_in: folder_of(path),
    counts_in,
  }

  @next_number += 1

  for source in counts_in {
    count = @living(source).size
    if edit @histories.get(source) is some(history) { history.peak = max(history.peak, count) }
  }

  none
}

// The new bytes have to fit beside the old ones, and the class is from before the deletion.
pub fn PlainVolume.replace(
  edit self,
  path: Str,
  bytes: [u8],
  hint: Lifetime,
  now: Moment,
) -> Error? {
  if @live() + bytes.size > @capacity { return :full }
  class = @explain(path, hint, now).lifetime
  if @files.has(path) { expect @delete(path, now) is none }
  expect @create(path, bytes, hint, now) is none
  @files[path].class = class
  none
}

pub fn PlainVolume.append(edit self, path: Str, bytes: [u8]) -> Error? {
  if not @files.has(path) { return :missing }
  if @live() + bytes.size > @capacity { return :full }
  @files[path].bytes.extend(bytes)
  none
}

pub fn PlainVolume.rename(edit self, from: Str, to: Str) -> Error? {
  if not @files.has(from) { return :missing }
  if @files.has(to) { return :exists }
  if @files.swap_remove(from) is some(file) { @files[to] = file }
  none
}

pub fn PlainVolume.delete(edit self, path: Str, now: Moment) -> Error? {
  file = @files.swap_remove(path) else return :missing
  for source in file.counts_in { @count_deletion(source, class_of(now - file.created), now) }
  none
}

fn PlainVolume.count_deletion(edit self, source: Source, age: Lifetime, now: Moment) {
  left = @living(source).size
  edit history =
    @histories.get_or_insert(source, History { deleted: [], peak: left + 1, latest: now })
  history.deleted.push(age)
  history.latest = now
  if history.deleted.size > 64 + 4 * history.peak {
    history.deleted = Lifetime.all.flat_map(
      class => List.filled(history.deleted.count(it => it == class) / 2, class)
    )
    history.peak = max(left, history.peak * 3 / 4)
  }
}

// Keeps every history that has four living files, and then those with the latest deletions, as far
// as they fit. All the numbered folders' go before any other does.
pub fn PlainVolume.forget_beyond(edit self, budget: Int) {
  var left = budget, others = List<Source>()
  for entry in @histories.entry_list().sorted_by(it => -it.value.latest.micros()) {
    living = @files.count((_, file) => file.counts_in.has(entry.key))
    if living >= 4 { left -= 96 + entry.key.0.size } else { others.push(entry.key) }
  }

  for is_numbered in [false, true] {
    group = others.filter(it => is_numbered_folder(it) == is_numbered)
    var room = left
    for source in group {
      size = 96 + source.0.size
      if size <= room { room -= size } else { _ = @histories.swap_remove(source) }
      left -= size
    }
  }
}

fn is_numbered_folder(source: Source) -> Bool {
  source.2 is :folder and source.0.bytes.any(it => it.is_digit())
}

pub fn PlainVolume.live(self) -> Int { @files.map((_, file) => file.bytes.size).sum() }

pub fn PlainVolume.contents(self) -> Map<Text, List<u8>> {
  Map.of_pairs(@files.map((path, file) => (copy path, copy file.bytes)))
}

// Returns when each of the files was created.
fn PlainVolume.living(self, source: Source) -> List<Moment> {
  @files.filter_map((_, file) => if file.counts_in.has(source) { file.created } else { none })
}

pub fn PlainVolume.explain(self, path: Str, hint: Lifetime, now: Moment) -> Explanation {
  sources = sources_of(folder_of(path), hint)
  var lifetime = hint, decided_by = Decider.hint, in_series = Evidence {}
  if sources.get(1) is some(series) {
    in_series = @evidence(series, now)
    lifetime = @nearest_possible(series, now)
    if lifetime != hint { decided_by = :series }
  }

  folder = sources[0]
  if not @possible(folder, now).has(lifetime) {
    lifetime = @nearest_possible(folder, now)
    decided_by = :folder
  }

  in_folder = @evidence(folder, now)
  Explanation { lifetime, decided_by, series: sources.get(1)?.0, in_series, in_folder }
}

fn PlainVolume.evidence(self, source: Source, now: Moment) -> Evidence {
  var evidence = Evidence {}
  for class in @histories.get(source)?.deleted else [] { evidence.deleted[Int(class)] += 1 }
  for created in @living(source) { evidence.living[Int(class_of(now - created))] += 1 }
  evidence
}

fn PlainVolume.nearest_possible(self, source: Source, now: Moment) -> Lifetime {
  @possible(source, now).min_by(class => (Int(class) - Int(source.1)).abs())
    else panic("the median is possible")
}

// Returns the classes that a history's files haven't shown to be wrong.
fn PlainVolume.possible(self, source: Source, now: Moment) -> List<Lifetime> {
  deleted = @histories.get(source)?.deleted else []
  everyone = deleted + @living(source).map(created => class_of(now - created))
  Lifetime.all.filter(class => {
    too_soon = deleted.count(it => Int(it) < Int(class))
    too_long = everyone.count(it => Int(it) > Int(class))
    witnesses = max(too_soon, too_long)
    witnesses < 4 or 2 * witnesses <= everyone.size
  })
}
