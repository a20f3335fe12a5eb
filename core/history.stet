// Corrects lifetime hints from what became of a folder's earlier files.
//
// Deletions alone would mislead: a folder that keeps nine files in ten for good would look like
// scratch space. So the files that are still there count too, with the ages that they've reached.

import ./births { Birth, Births }
import ./lifetime { Lifetime, class_count }

// Fewer files than this could be chance.
const min_witnesses = 4

// However few files a folder holds, at least half this many deletions are remembered.
const min_memory = 64

// A number of files for each lifetime class.
pub type Counts = [Size; class_count]

// Deleted files are counted by their age when they were deleted, and living ones by their age now.
pub data Evidence { deleted: Counts, living: Counts }

fn total(counts: Counts, from: Int, to: Int) -> Int {
  var sum = 0
  for class in 0..class_count {
    if from <= class <= to { sum += counts[class] }
  }

  sum
}

// Returns the hint, unless most files have proved it wrong. Then it returns the nearest class that
// they haven't proved wrong.
pub fn corrected(hint: Lifetime, evidence: Evidence) -> Lifetime {
  claim if result != hint { is_proved_wrong(hint, evidence) }
  claim not is_proved_wrong(result, evidence)
  claim every skipped: Lifetime {
    if Int(hint) < Int(skipped) < Int(result) or Int(result) < Int(skipped) < Int(hint) {
      is_proved_wrong(skipped, evidence)
    }
  }

  last = class_count - 1
  everyone = total(evidence.deleted, 0, last) + total(evidence.living, 0, last)
  needed = max(min_witnesses, everyone / 2 + 1)

  var class = Int(hint)
  while class > 0 and total(evidence.deleted, 0, class - 1) >= needed { class -= 1 }
  while class < last
      and total(evidence.deleted, class + 1, last) + total(evidence.living, class + 1, last)
        >= needed {
    class += 1
  }

  Lifetime.all[class]
}

// More than half of the files, and at least four, were deleted too soon for this class. Or as many
// have lived too long for it.
spec fn is_proved_wrong(class: Lifetime, evidence: Evidence) -> Bool {
  everyone = evidence.deleted.sum() + evidence.living.sum()
  too_soon = evidence.deleted[..Int(class)].sum()
  too_long = evidence.deleted[Int(class) + 1..].sum() + evidence.living[Int(class) + 1..].sum()
  (too_soon >= 4 and 2 * too_soon > everyone) or (too_long >= 4 and 2 * too_long > everyone)
}

// Each hint has its own history in a folder, so that one wrong hint doesn't spoil a right one.
pub data Source { folder: Text, hint: Lifetime }

// `peak` is the most files that have lately been alive at once.
pub data Deletions { counts: Counts = [0; class_count], peak: Size = 0, latest: Moment? = none }

type History { deletions: Deletions = Deletions {}, births: Births = Births.new() }

pub type Histories { by_source: Map<Source, History> = Map() }

pub fn Histories.new() -> Histories { Histories {} }

pub fn Histories.note_created(edit self, source: Source, birth: Birth) {
  edit history = @by_source.get_or_insert_by(source, () => History {})
  history.births.add(birth)
  history.deletions.peak = max(history.deletions.peak, history.births.size)
}

pub fn Histories.note_deleted(edit self, source: Source, birth: Birth, now: Moment) {
  edit history = @by_source.get(source) else panic("a deleted file was noted when it was created")
  history.births.remove(birth)
  edit deletions = history.deletions
  deletions.counts[Int(Lifetime.of(now - birth.at))] += 1
  deletions.latest = now

  // Old deletions fade, so that a folder can change its habits. Enough are kept to outvote the
  // next batch of files, which will all be too young to tell.
  if total(deletions.counts, 0, class_count - 1) > min_memory + 4 * deletions.peak {
    for edit count in deletions.counts { count /= 2 }
    deletions.peak = max(history.births.size, deletions.peak * 3 / 4)
  }
}

// Takes a file out of a history. It's only for replaying an earlier version's renames.
pub fn Histories.note_left(edit self, source: Source, birth: Birth) {
  edit history = @by_source.get(source) else panic("a renamed file was noted when it was created")
  history.births.remove(birth)

  // A history isn't saved until it has a deletion, so this is the peak that a mount would find.
  if history.deletions.latest is none { history.deletions.peak = history.births.size }
}

// Returns the class for a file that's created now.
pub fn Histories.lifetime_for(self, source: Source, now: Moment) -> Lifetime {
  history = @by_source.get(source) else return source.hint
  corrected(source.hint, Evidence { deleted: history.deletions.counts, living: history.ages(now) })
}

fn History.ages(self, now: Moment) -> Counts {
  var counts: Counts = [0; class_count], older = 0
  for class in reverse 1..class_count {
    born_by = now.micros() - Lifetime.all[class].starts_at.micros()
    this_old = @births.count_by(born_by)
    counts[class] = this_old - older
    older = this_old
  }

  counts[0] = @births.size - older
  counts
}

// The part of a history that's saved. The living files are counted again from the catalog.
pub data Memory { source: Source, deletions: Deletions }

// The most bytes that a Memory takes when it's saved, apart from its folder's name.
const saved_memory_size = 96

// Returns the most recently used histories that can be saved in `budget` bytes, and forgets the
// deletions of the rest. Otherwise every folder that there ever was would take up room.
//
// Those with enough living files to overrule a hint come first, since without the deletions a few
// leftovers would look typical. Each takes less than half as much room as its files do.
pub fn Histories.trim_to(edit self, budget: Int) -> List<Memory> {
  var memories =
    @by_source.map((source, history) => Memory { source, deletions: history.deletions })
  memories.retain(memory => memory.deletions.latest is not none)
  memories.sort_by_int(memory => -(memory.deletions.latest?.micros() else 0))
  memories.sort_by_int(memory => Int(@by_source[memory.source].births.size < min_witnesses))

  var kept = List<Memory>(), left = budget
  for memory in take memories {
    size = saved_memory_size + memory.source.folder.size
    if size <= left {
      left -= size
      kept.push(memory)
    } else {
      edit history = @by_source[memory.source]
      history.deletions = Deletions { peak: history.births.size }
    }
  }

  @by_source.retain((_, history) => history.deletions.latest is not none or history.births.size > 0)
  kept
}

pub fn Histories.restore(edit self, memory: Memory) {
  @by_source.get_or_insert_by(memory.source, () => History {}).deletions = memory.deletions
}
