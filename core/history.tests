// One folder and one hint, with a clock.
pub data Folder {
  source: Source,
  histories: Histories = Histories.new(),
  now: Moment = Moment.epoch(),
  next_id: Int = 0,
}

pub fn Folder.new(hint: Lifetime) -> Folder { Folder { source: Source { folder: "runs", hint } } }

pub fn Folder.create(edit self, count: Size) -> List<Birth> {
  births = List.filled_by(count, i => Birth { at: @now, id: @next_id + i })
  @next_id += count
  for birth in births { @histories.note_created(@source, birth) }
  births
}

pub fn Folder.create_and_delete(edit self, count: Size, age: Duration) {
  births = @create(count)
  @now += age
  for birth in births { @histories.note_deleted(@source, birth, @now) }
}

fn Folder.verdict(self) -> Lifetime { @histories.explain(@source, @now).lifetime }

test "a hint stands until four files have shown it wrong" {
  hint = each(Lifetime.all)
  var folder = Folder(hint)
  expect folder.verdict() == hint
  folder.create_and_delete(3, 30h)
  expect folder.verdict() == hint
  folder.create_and_delete(1, 30h)
  expect folder.verdict() == :days
}

test "a tie leaves the hint alone" {
  var folder = Folder(:years)
  _ = folder.create(10)
  folder.create_and_delete(10, 1m)
  expect folder.verdict() == :years
  folder.create_and_delete(1, 1m)
  expect folder.verdict() == :minutes
}

test "a few quick deletions don't make an archive look like scratch space" {
  var folder = Folder(:years)
  for _ in 0..50 {
    _ = folder.create(9)
    folder.create_and_delete(1, 1m)
    expect folder.verdict() == :years
  }
}

test "files that are never deleted lengthen a short hint as they age" {
  var folder = Folder(:minutes)
  _ = folder.create(5)
  for class in Lifetime.all[1..] {
    folder.now = Moment.epoch() + class.starts_at - 1us
    expect Int(folder.verdict()) == Int(class) - 1
    folder.now += 1us
    expect folder.verdict() == class
  }
}

test "a correction lasts through each new batch of files" {
  var folder = Folder(:years)
  for _ in 0..2 { folder.create_and_delete(300, 10m) }
  for _ in 0..12 {
    births = folder.create(300)
    expect folder.verdict() == :minutes
    for birth in births {
      folder.histories.note_deleted(folder.source, birth, folder.now)
    }
  }
}

test "a folder that changes its habits is followed, however long its history" {
  var folder = Folder(:years)
  for _ in 0..2000 { folder.create_and_delete(1, 1m) }
  for _ in 0..50 { folder.create_and_delete(1, 30h) }
  expect folder.verdict() == :days
}

test "a history's peak falls by a quarter when its deletions fade" {
  var folder = Folder(:years)
  folder.create_and_delete(100, 1m)
  for _ in 0..365 { folder.create_and_delete(1, 1m) }
  deletions = folder.histories.by_source[folder.source].deletions
  expect deletions.peak == 75 and deletions.counts == [232, 0, 0, 0, 0, 0]
}

test "other folders and other hints have their own histories" {
  var folder = Folder(:years)
  folder.create_and_delete(10, 1m)
  for source in [Source { folder: "raw", hint: :years }, Source { folder: "runs", hint: :days }] {
    expect folder.histories.explain(source, folder.now).lifetime == source.hint
  }
}

test "a clock that's set back makes files young" {
  var folder = Folder(:hours)
  _ = folder.create(5)
  folder.now -= 100_000h
  expect folder.verdict() == :hours
}

test "trimming keeps the folders that deleted a file most recently" {
  var folder = Folder(:years)
  stale = folder.source
  folder.create_and_delete(10, 1m)
  folder.source.folder = "temp"
  folder.create_and_delete(10, 1m)

  kept = folder.histories.trim_to(150)
  expect kept.map(memory => memory.source) == [folder.source]
  expect folder.verdict() == :minutes and not folder.histories.by_source.has(stale)

  folder.histories = Histories.new()
  folder.histories.restore(kept[0])
  expect folder.verdict() == :minutes
}

fn series_of(folder: Str) -> Text? { Source { folder, hint: :days }.series()?.folder }

test series_of {
  "raw/run-7"       => "raw/run-0"
  "raw/run-0012"    => "raw/run-0"
  "data/run-17/raw" => "data/run-0/raw"
  "2027/01/v1.25"   => "0/0/v0.0"
  "0"               => "0"
  "é9é"             => "é0é"
  "run-٣"           => none
  "raw/run:"        => none
  ""                => none
}

test "a series fades by its own counts and peak" {
  var folder = Folder(:years)
  for run in 1..=2 {
    folder.source.folder = "run-{run}"
    _ = folder.create(10)
  }

  // The series' peak is 21, and no folder has more than one deletion.
  series = Source { folder: "run-0", hint: :years, is_series: true }
  for count in 1..=149 {
    folder.source.folder = "run-{count + 2}"
    folder.create_and_delete(1, 1m)
    expect folder.histories.evidence(series, folder.now).deleted[0]
      == if count < 149 { count } else { 74 }
  }
}

// Each folder deletes a file in turn. Returns those that are kept, with a * after a series.
fn kept_of(names: Str, budget: Int) -> Text {
  var folder = Folder(:years)
  for name in names.words() {
    folder.source.folder = name
    folder.create_and_delete(1, 1m)
  }

  kept = folder.histories.trim_to(budget)
  kept.map(it => "{it.source.folder}{if it.source.is_series { "*" } else { "" }}").join(" ")
}

test "numbered folders are forgotten first, and then series and other folders alike" {
  expect kept_of("aa r1 r2 bb", 5 * 98) == "bb r0* aa r2 r1"
  expect kept_of("aa r1 r2 bb", 5 * 98 - 1) == "bb r0* aa r2"
  expect kept_of("aa r1 r2 bb", 3 * 98) == "bb r0* aa"
  expect kept_of("aa r1 r2 bb", 2 * 98) == "bb r0*"
  expect kept_of("aa r1 r2 bb", 2 * 98 - 1) == "bb"
}

test "a name that doesn't fit is passed over, but not in favor of a numbered folder" {
  expect kept_of("aa longer r1", 2 * 98) == "r0* aa"
  expect kept_of("longer r1", 2 * 98) == "r0*"
}

test "a series with four living files is kept, though none of its folders has four" {
  var folder = Folder(:years)
  for run in 1..=4 {
    expect folder.histories.trim_to(0).is_empty()
    folder.source.folder = "run-{run}"
    _ = folder.create(1)
    folder.create_and_delete(1, 1m)
  }

  expect folder.histories.trim_to(0).map(it => it.source)
    == [Source { folder: "run-0", hint: :years, is_series: true }]
}
