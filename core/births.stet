// The living files of one history, by when they were created.
//
// Each create counts them by age, and a series may have millions. A SortedMap takes time in step
// with its size to count a range, so this is a B+ tree in which each part knows its size.

// A part is split when it has more keys than this. None are merged, but an empty one is dropped.
const max_keys = 32

// When a file was created. The id tells apart files that were created at the same moment.
pub data Birth { at: Moment, id: Int }

Birth is Ordered

// A leaf has no parts, and its keys are its births, in order. Otherwise there's a key between each
// two parts, which is later than the births before it, and no later than those after it.
pub type Births { pub readonly size: Size = 0, keys: List<Birth> = [], parts: List<Births> = [] }

pub fn Births.new() -> Births { Births {} }

// Returns how many were created at or before this many microseconds from the epoch.
pub fn Births.count_by(self, micros: Int) -> Size {
  at = @keys.partition_point(it => it.at.micros() <= micros)
  if @parts.is_empty() { return at }
  @parts[..at].sum(it => it.size) + @parts[at].count_by(micros)
}

pub fn Births.add(edit self, birth: Birth) {
  (key, later) = @insert(birth) else return
  earlier = replace(edit self, Births {})
  self = Births { size: earlier.size + later.size, keys: [key], parts: [earlier, later] }
}

// If this part has to be split, returns its later half, and the key that goes before that.
fn Births.insert(edit self, birth: Birth) -> (Birth, Births)? {
  @size += 1
  at = @keys.partition_point(it => it <= birth)
  if @parts.is_empty() {
    @keys.insert(at, birth)
  } else if @parts[at].insert(birth) is some((key, later)) {
    @keys.insert(at, key)
    @parts.insert(at + 1, later)
  }

  if @keys.size > max_keys { @split() } else { none }
}

fn Births.split(edit self) -> (Birth, Births) {
  middle = max_keys / 2
  var later = Births { keys: @keys.split_off(middle) }
  key = later.keys[0]
  if @parts.is_empty() {
    later.size = later.keys.size
  } else {
    _ = later.keys.remove(0)
    later.parts = @parts.split_off(middle + 1)
    later.size = later.parts.sum(it => it.size)
  }

  @size -= later.size
  (key, later)
}

pub fn Births.remove(edit self, birth: Birth) {
  @size -= 1
  at = @keys.partition_point(it => it <= birth)
  if @parts.is_empty() {
    if @keys.remove(at - 1) != birth { panic("only a birth that was added is removed") }
    return
  }

  @parts[at].remove(birth)
  if @parts[at].size == 0 {
    _ = @parts.remove(at)
    if not @keys.is_empty() { _ = @keys.remove(max(at - 1, 0)) }
  }
}
