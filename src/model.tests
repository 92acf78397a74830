// Checks the printed report against a slow model that's written from the spec's words. The model
// shares no code with the program.
import random
import ./linking
import ./notation
import ./report

// One label, and the findings in its last dish. `back` counts back to its parent from the newest
// dish. Small steps are the likeliest, which makes deep families.
data Step { kind: Kind, back: u8, batch_size: BatchSize?, findings: FindingCount }

type Kind = founder | isolated_founder | transfer | transfer_from_newest | isolation
type BatchSize = Int where 1 <= it <= 3
type FindingCount = Int where 0 <= it <= 2

data Plate { name: Text, parent: Int?, is_isolation: Bool }
data Lab { plates: List<Plate> = [], labels: List<Text> = [] }

fn Lab.add(edit self, step: Step) {
  name = "P{@labels.size}"
  count = @plates.size
  is_isolation = step.kind is :isolation | :isolated_founder
  parent: Int? = match step.kind {
    _ if count == 0 => none
    :founder | :isolated_founder => none
    :transfer_from_newest => count - 1
    :transfer | :isolation => count - 1 - Int(step.back) % count
  }

  var label = "{parent.map(id => @plates[id].name) else ""}>{name} 2026-01-04"
  if is_isolation { label.add(" iso") }
  if step.batch_size is some(size) {
    label.add(" x{size}")
    for number in 1..=size {
      @plates.push(Plate { name: "{name}.{number}", parent, is_isolation })
    }
  } else {
    @plates.push(Plate { name, parent, is_isolation })
  }

  @labels.push(label)
  for _ in 0..step.findings { @labels.push("!{@plates[@plates.size - 1].name} 2026-01-04") }
}

fn Lab.reached_from(self, found: Int) -> Set<Int> {
  // Back along its ancestry, only through transfers made after the last clean isolation.
  var reached = Set.of([found]), next: Int? = found
  while next is some(id) and not @plates[id].is_isolation {
    reached.add(id)
    next = @plates[id].parent
  }

  // Then forward to those transfers' descendants, stopping at any newer clean isolation.
  for id, plate in @plates {
    if plate.parent is some(parent) and reached.has(parent) and not plate.is_isolation {
      reached.add(id)
    }
  }

  reached
}

// Returns PARENT>ROW for each dish.
fn Lab.expected_rows(self) -> List<Text> {
  found = @labels.filter_map(label => {
    name = (try label.strip_prefix("!")).cut(' ').0
    @plates.find_where(plate => plate.name == name)
  })

  reached = found.map(id => @reached_from(id))
  var rows = List<Text>()
  for id, plate in @plates {
    var own = List<Text>(), others = List<Text>()
    for at, source in found {
      if source == id {
        own.push("finding {at + 1}")
      } else if reached[at].has(id) {
        others.push("finding {at + 1} in {@plates[source].name}")
      }
    }

    var row = "{plate.parent.map(parent => @plates[parent].name) else ""}>{plate.name}  2026-01-04"
    if plate.is_isolation { row.add("  clean isolation") }
    if not own.is_empty() { row.add("  CONTAMINATED ({own.join(", ")})") }
    if not others.is_empty() { row.add("  SUSPECT ({others.join(", ")})") }
    rows.push(row)
  }

  rows
}

// Reads PARENT>ROW for each dish back from the drawing, as a person would: by the indentation.
fn printed_rows(printed: Str) -> List<Text> {
  var rows = List<Text>(), ancestors = List<Text>()
  for line in printed.lines() {
    if line.starts_with("Finding ") or line.contains("not flagged") { break }
    start = line.find('P') else continue
    ancestors.truncate(line[..start].char_count() / 3)
    if line.strip_suffix(", continued") is some(name) {
      ancestors.push(name)
    } else {
      rows.push("{ancestors.last() else ""}>{line[start..]}")
      ancestors.push(line[start..].cut(' ').0)
    }
  }

  rows
}

fn lab_of(steps: [Step], seed: u64) -> Lab {
  var lab = Lab {}, shuffler = random.new(seed)
  for step in steps { lab.add(step) }
  shuffler.shuffle(edit lab.labels)
  lab
}

fn expect_same_as_model(lab: Lab) {
  printed = report.write(linking.link(notation.read(lab.labels.join("\n"))))
  expect printed_rows(printed).sorted() == lab.expected_rows().sorted()
}

test "each dish has the model's parent and flags, in any order of labels" (
  steps: List<Step>,
  seed: u64,
) {
  expect_same_as_model(lab_of(steps, seed))
}

// Generated lists are too short, and have too many findings, to show this.
test "so do deep families with few findings" {
  seed = u64(each(0..30))
  var rng = random.new(seed)
  steps = List.filled_by(120, _ => Step {
    kind: if rng.below(8) == 0 { :isolation } else { :transfer },
    back: u8(rng.below(4)),
    batch_size: if rng.below(4) == 0 { 2 } else { none },
    findings: if rng.below(20) == 0 { 1 } else { 0 },
  })

  expect_same_as_model(lab_of(steps, seed))
}

const example: [u8] = embed "../examples/oyster.txt"

test "a damaged file gives a report, or problems that point into it" (
  position: u16,
  new_byte: u8?,
) {
  var file = copy example
  index = Int(position) % file.size
  if new_byte is some(byte) { file[index] = byte } else { file.truncate(index) }
  lineage = linking.link(notation.read(file)) catch refused {
    lines = file.split('\n').list()
    expect not refused.problems.is_empty()
    for problem in refused.problems {
      expect 1 <= problem.at.column <= lines[problem.at.line - 1].size + 1
    }

    return
  }

  expect report.write(lineage).ends_with("not flagged\n")
}
