// Corrects lifetime hints from what became of the earlier files of a folder, and of its series.
//
// Deletions alone would mislead: a folder that keeps nine files in ten for good would look like
// scratch space. So the files that are still there count too, with the ages that they've reached.

import ./births { Birth, Births }
import ./lifetime { Lifetime, class_count }

// Fewer files than this could be chance.
const min_witnesses = 4

// However few files a folder holds, at least half this many deletions are remembered.
const min_memory = 64

// A number of files for each lifetime class, at `Int(class)`.
pub type Counts = [Size; class_count]

// Deleted files are counted by their age when they were deleted, and living ones by their age now.
pub data Evidence { deleted: Counts = [0; class_count], living: Counts = [0; class_count] }

fn total(counts: Counts, from: Int, to: Int) -> Int {
  var sum = 0
  for class in 0..class_count {
    if from <= class <= to { sum += counts[class] }
  }

  sum
}

// Returns the hint, unless most files have proved it wrong. Then it returns the nearest class that
// they haven't proved wrong.
pub fn corrected(hint: Lifetime, evidence: Evidence) -> Lifetime {
  claim if result != hint { is_proved_wrong(hint, evidence) }
  claim not is_proved_wrong(result, evidence)
  claim every skipped: Lifetime {
    if Int(hint) < Int(skipped) < Int(result) or Int(result) < Int(skipped) < Int(hint) {
      is_proved_wrong(skipped, evidence)
    }
  }

  last = class_count - 1
  everyone = total(evidence.deleted, 0, last) + total(evidence.living, 0, last)
  needed = max(min_witnesses, everyone / 2 + 1)

  var class = Int(hint)
  while class > 0 and total(evidence.deleted, 0, class - 1) >= needed { class -= 1 }
  while class < last
      and total(evidence.deleted, class + 1, last) + total(evidence.living, class + 1, last)
        >= needed {
    class += 1
  }

  Lifetime.all[class]
}

// More than half of the files, and at least four, were deleted too soon for this class. Or as many
// have lived too long for it.
spec fn is_proved_wrong(class: Lifetime, evidence: Evidence) -> Bool {
  everyone = evidence.deleted.sum() + evidence.living.sum()
  too_soon = evidence.deleted[..Int(class)].sum()
  too_long = evidence.deleted[Int(class) + 1..].sum() + evidence.living[Int(class) + 1..].sum()
  (too_soon >= 4 and 2 * too_soon > everyone) or (too_long >= 4 and 2 * too_long > everyone)
}

pub type Decider = hint | series | folder

// The series corrects the hint, and that stands unless the folder's own files have proved it wrong.
fn decide(hint: Lifetime, in_series: Evidence, in_folder: Evidence) -> (Lifetime, Decider) {
  spec first = corrected(hint, in_series)
  claim if is_proved_wrong(first, in_folder) {
    result.0 == corrected(hint, in_folder) and result.1 is :folder
  } else {
    result.0 == first and if first == hint { result.1 is :hint } else { result.1 is :series }
  }

  by_series = corrected(hint, in_series)
  if corrected(by_series, in_folder) != by_series { return (corrected(hint, in_folder), :folder) }
  (by_series, if by_series == hint { :hint } else { :series })
}

// The class that a new file gets, and why. With no `series`, the counts `in_series` are all 0.
pub data Explanation {
  lifetime: Lifetime,
  decided_by: Decider,
  series: Text?,
  in_series: Evidence,
  in_folder: Evidence,
}

// Each hint has its own history in a folder, so that one wrong hint doesn't spoil a right one.
// For a series' history, `folder` is the series' name.
pub data Source { folder: Text, hint: Lifetime, is_series: Bool = false }

const digits = ascii_set("0123456789")

fn Source.is_numbered_folder(self) -> Bool {
  not @is_series and @folder.find_in(digits) is not none
}

// A numbered folder's series is its path, with one 0 for each stretch of digits.
internal fn Source.series(self) -> Source? {
  if not @is_numbered_folder() { return none }

  var name = "", rest = @folder[..]
  while rest.find_in(digits) is some(at) {
    name.add(rest[..at])
    name.push('0')
    rest = rest[rest.skip(at, digits)..]
  }

  name.add(rest)
  Source { folder: name, hint: @hint, is_series: true }
}

// `peak` is the most files that have lately been alive at once.
pub data Deletions { counts: Counts = [0; class_count], peak: Size = 0, latest: Moment? = none }

internal data History { deletions: Deletions = Deletions {}, births: Births = Births.new() }

pub type Histories { internal by_source: Map<Source, History> = Map() }

pub fn Histories.new() -> Histories { Histories {} }

// Changes each history that a file of this folder counts in: the folder's own, and its series'.
internal fn Histories.update(edit self, source: Source, change: fn(edit History)) {
  change(edit @by_source.get_or_insert_by(source, () => History {}))
  series = source.series() else return
  change(edit @by_source.get_or_insert_by(series, () => History {}))
}

pub fn Histories.note_created(edit self, source: Source, birth: Birth) {
  @update(source, history => {
    history.births.add(birth)
    history.deletions.peak = max(history.deletions.peak, history.births.size)
  })
}

pub fn Histories.note_deleted(edit self, source: Source, birth: Birth, now: Moment) {
  @update(source, history => {
    history.births.remove(birth)
    history.deletions.counts[Int(Lifetime.of(now - birth.at))] += 1
    history.deletions.latest = now
    history.fade()
  })
}

// Old deletions fade, so that a folder can change its habits. Enough are kept to outvote the next
// batch of files, which will all be too young to tell.
internal fn History.fade(edit self) {
  while total(@deletions.counts, 0, class_count - 1) > min_memory + 4 * @deletions.peak {
    for edit count in @deletions.counts { count /= 2 }
    @deletions.peak = max(@births.size, @deletions.peak * 3 / 4)
  }
}

internal fn History.forget(edit self) { @deletions = Deletions { peak: @births.size } }

// Returns the class for a file that's created now in this folder, and why.
pub fn Histories.explain(self, source: Source, now: Moment) -> Explanation {
  // The folder's own files don't show the class wrong, and no hint is overruled without cause.
  claim not is_proved_wrong(result.lifetime, @evidence(source, now))
  claim if result.lifetime != source.hint {
    is_proved_wrong(source.hint, @evidence(source, now))
      or (source.series() is some(known) and is_proved_wrong(source.hint, @evidence(known, now)))
  }

  series = source.series()
  in_series = if series is some(known) { @evidence(known, now) } else { Evidence {} }
  in_folder = @evidence(source, now)
  (lifetime, decided_by) = decide(source.hint, in_series, in_folder)
  Explanation { lifetime, decided_by, series: series?.folder, in_series, in_folder }
}

fn Histories.evidence(self, source: Source, now: Moment) -> Evidence {
  history = @by_source.get(source) else return Evidence {}
  Evidence { deleted: history.deletions.counts, living: history.ages(now) }
}

fn History.ages(self, now: Moment) -> Counts {
  var counts: Counts = [0; class_count], older = 0
  for class in reverse 1..class_count {
    born_by = now.micros() - Lifetime.all[class].starts_at.micros()
    this_old = @births.count_by(born_by)
    counts[class] = this_old - older
    older = this_old
  }

  counts[0] = @births.size - older
  counts
}

// The part of a history that's saved. The living files are counted again from the catalog.
pub data Memory { source: Source, deletions: Deletions }

// A history has nothing to save until it has a deletion.
internal fn Histories.memories(self) -> List<Memory> {
  var memories =
    @by_source.map((source, history) => Memory { source, deletions: history.deletions })
  memories.retain(memory => memory.deletions.latest is not none)
  memories
}

// The most bytes that a Memory takes when it's saved, apart from its folder's name.
const saved_memory_size = 96

// Who gets room in a checkpoint first. A history with enough living files to overrule a hint is
// always kept, since without its deletions a few leftovers would look typical.
type Priority = always_kept | ordinary | numbered_folder

fn Histories.priority(self, source: Source) -> Priority {
  if @by_source[source].births.size >= min_witnesses { return :always_kept }
  if source.is_numbered_folder() { :numbered_folder } else { :ordinary }
}

// Returns the histories that can be saved in `budget` bytes, by priority and then the most recently
// used, and forgets the deletions of the rest. Otherwise every folder that there ever was would
// take up room.
//
// Those that are always kept may go beyond the budget. But a file counts in two at most, so they
// take under three quarters as much room as their files do.
pub fn Histories.trim_to(edit self, budget: Int) -> List<Memory> {
  var memories = @memories()
  memories.sort_by_int(memory => -(memory.deletions.latest?.micros() else 0))
  memories.sort_by_int(memory => Int(@priority(memory.source)))

  var kept = List<Memory>(), left = budget, has_lost_ordinary = false
  for memory in take memories {
    size = saved_memory_size + memory.source.folder.size
    priority = @priority(memory.source)
    is_kept = match priority {
      :always_kept => true
      :ordinary => size <= left
      :numbered_folder => size <= left and not has_lost_ordinary
    }

    if is_kept {
      left -= size
      kept.push(memory)
    } else {
      if priority is :ordinary { has_lost_ordinary = true }
      @by_source[memory.source].forget()
    }
  }

  @by_source.retain((_, history) => history.deletions.latest is not none or history.births.size > 0)
  kept
}

pub fn Histories.restore(edit self, memory: Memory) {
  @by_source.get_or_insert_by(memory.source, () => History {}).deletions = memory.deletions
}
