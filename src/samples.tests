// Generates files of labels that have no mistakes, for other tests to try.
import random

// One label, and the findings in its last dish. `back` counts back to its parent from the newest
// dish. Small steps are the likeliest, which makes deep families.
pub data Step { kind: Kind, back: u8, wait: Wait, batch_size: BatchSize?, findings: Findings }

pub type Kind = founder | isolated_founder | transfer | transfer_from_newest | isolation
pub type BatchSize = Int where 1 <= it <= 3
pub type Findings = List<Wait> where it.size <= 2

// How far along `dates` a label is from the dish that it names.
pub type Wait = Int where 0 <= it <= 3

// There are few, so that many tie. A later one may have a smaller day or month.
const dates: List<Text> = [
  "0001-01-01", "1969-12-31", "2024-02-29", "2025-12-31", "2026-01-04", "2026-01-05",
  "2026-01-31", "2026-02-01", "2026-10-02", "2027-01-01", "2100-03-01", "9999-12-31",
]

pub fn date(day: Int) -> Str { dates[min(day, dates.size - 1)] }

// Every name begins with this letter. No other word of a report has it, so a test can find where a
// row's name begins without knowing how branches are drawn.
pub const initial = "P"

// `day` is a position in `dates`.
pub data SampleDish { name: Text, day: Int, parent: Text? }

// A file's transfers and findings, and the dishes that they make. The seed decides the order of the
// labels, and which dishes are gone.
pub data Sample { seed: u64, dishes: List<SampleDish> = [], labels: List<Text> = [] }

fn Sample.add(edit self, step: Step) {
  name = "{initial}{@labels.size}"
  count = @dishes.size
  parent: SampleDish? = match step.kind {
    _ if count == 0 => none
    :founder | :isolated_founder => none
    :transfer_from_newest => @dishes[count - 1]
    :transfer | :isolation => @dishes[count - 1 - Int(step.back) % count]
  }

  day = (parent?.day else 0) + step.wait
  var label = "{parent?.name else ""}>{name} {date(day)}"
  if step.kind is :isolation | :isolated_founder { label.add(" iso") }
  dish = SampleDish { name, day, parent: parent?.name }
  if step.batch_size is some(size) {
    label.add(" x{size}")
    for number in 1..=size { @dishes.push(SampleDish { ..dish, name: "{name}.{number}" }) }
  } else {
    @dishes.push(dish)
  }

  @labels.push(label)
  for wait in step.findings {
    note = if wait % 2 == 0 { "" } else { " # photo {@labels.size}" }
    @labels.push("!{@dishes[@dishes.size - 1].name} {date(day + wait)}{note}")
  }
}

pub fn sample_of(steps: [Step], seed: u64) -> Sample {
  var sample = Sample { seed }, shuffler = random.new(seed)
  for step in steps { sample.add(step) }
  shuffler.shuffle(edit sample.labels)
  sample
}

pub fn Sample.file(self) -> Text { @labels.join("\n") }

// Says that about half of the dishes are gone, some by ranges, on or after the day of their last
// use.
fn Sample.removals(self) -> List<Text> {
  var rng = random.new(@seed), labels = List<Text>()
  for batch in @dishes.chunks_by(dish => dish.name.cut('.').0) {
    var first = 0
    while first < batch.size {
      end = first + 1 + rng.below(batch.size - first)
      day = date(@last_use(batch[first..end]) + rng.below(2))
      range = if end - first > 1 { "-{end}" } else { "" }
      if rng.below(2) == 0 {
        labels.push("~{batch[first].name}{range} {day} # thrown out")
      }

      first = end
    }
  }

  labels
}

fn Sample.last_use(self, dishes: [SampleDish]) -> Int {
  children = @dishes.filter(child => dishes.any(dish => dish.name == child.parent))
  children.map(child => child.day).max() else dishes[0].day
}

pub fn Sample.file_with_removals(self) -> Text {
  var labels = @labels + @removals(), shuffler = random.new(@seed)
  shuffler.shuffle(edit labels)
  labels.join("\n")
}

// Each finding has the same line and number here as in `file`.
pub fn Sample.file_with_removals_last(self) -> Text { (@labels + @removals()).join("\n") }

// A name for --from. This is none only if there are no dishes.
pub fn Sample.choose_dish(self, choice: u8) -> Text? {
  if @dishes.is_empty() { none } else { @dishes[Int(choice) % @dishes.size].name }
}

pub fn Sample.contaminated(self) -> List<SampleDish> {
  @dishes.filter(dish => @labels.any(label => label.starts_with("!{dish.name} ")))
}

pub fn Sample.descends(self, name: Text?, ancestor: Str) -> Bool {
  dish = @dishes.first_where(dish => dish.name == name) else return false
  dish.name == ancestor or @descends(dish.parent, ancestor)
}

pub fn SampleDish.is_parent_or_mate_of(self, other: SampleDish) -> Bool {
  other.parent == @name or other.name.cut('.').0 == @name.cut('.').0
}

// Generated lists are too short, and have too many findings, to make families like these. Each
// parent is one of the newest dishes, and `breadth` says how many of them it's chosen from.
pub fn large_family(seed: u64, breadth: Int) -> List<Step> {
  var rng = random.new(seed)
  List.filled_by(120, _ => Step {
    kind: if rng.below(8) == 0 { :isolation } else { :transfer },
    back: u8(rng.below(breadth)),
    wait: if rng.below(4) == 0 { 1 } else { 0 },
    batch_size: if rng.below(4) == 0 { 2 } else { none },
    findings: if rng.below(20) == 0 { [rng.below(4)] } else { [] },
  })
}
