// Checks all that's printed for generated files against the slow model in the model_*.tests files.
import random
import time
import ./linking
import ./model_mistakes { Mistake }
import ./model_reader
import ./model_report
import ./notation
import ./report

// One label, and the findings in its last dish. `back` counts back to its parent from the newest
// dish. Small steps are the likeliest, which makes deep families.
data Step { kind: Kind, back: u8, wait: Wait, batch_size: BatchSize?, findings: Findings }

type Kind = founder | isolated_founder | transfer | transfer_from_newest | isolation
type BatchSize = Int where 1 <= it <= 3
type Findings = List<Wait> where it.size <= 2

// How far along `dates` a label is from the dish that it names.
type Wait = Int where 0 <= it <= 3

// There are few, so that many tie. A later one may have a smaller day or month.
const dates: List<Text> = [
  "0001-01-01", "1969-12-31", "2024-02-29", "2025-12-31", "2026-01-04", "2026-01-05",
  "2026-01-31", "2026-02-01", "2026-10-02", "2027-01-01", "2100-03-01", "9999-12-31",
]

fn date(day: Int) -> Str { dates[min(day, dates.size - 1)] }

data Plate { name: Text, day: Int, parent: Text? }
data Lab { plates: List<Plate> = [], labels: List<Text> = [] }

fn Lab.add(edit self, step: Step) {
  name = "P{@labels.size}"
  count = @plates.size
  parent: Plate? = match step.kind {
    _ if count == 0 => none
    :founder | :isolated_founder => none
    :transfer_from_newest => @plates[count - 1]
    :transfer | :isolation => @plates[count - 1 - Int(step.back) % count]
  }

  day = (parent?.day else 0) + step.wait
  var label = "{parent?.name else ""}>{name} {date(day)}"
  if step.kind is :isolation | :isolated_founder { label.add(" iso") }
  plate = Plate { name, day, parent: parent?.name }
  if step.batch_size is some(size) {
    label.add(" x{size}")
    for number in 1..=size { @plates.push(Plate { ..plate, name: "{name}.{number}" }) }
  } else {
    @plates.push(plate)
  }

  @labels.push(label)
  for wait in step.findings {
    note = if wait % 2 == 0 { "" } else { " # photo {@labels.size}" }
    @labels.push("!{@plates[@plates.size - 1].name} {date(day + wait)}{note}")
  }
}

fn lab_of(steps: [Step], seed: u64) -> Lab {
  var lab = Lab {}, shuffler = random.new(seed)
  for step in steps { lab.add(step) }
  shuffler.shuffle(edit lab.labels)
  lab
}

fn Lab.file(self) -> Text { @labels.join("\n") }

// Says that about half of the dishes are gone, some by ranges, on or after the day of their last
// use.
fn Lab.removals(self, seed: u64) -> List<Text> {
  var rng = random.new(seed), labels = List<Text>()
  for batch in @plates.chunks_by(plate => plate.name.cut('.').0) {
    var first = 0
    while first < batch.size {
      end = first + 1 + rng.below(batch.size - first)
      day = date(@last_use(batch[first..end]) + rng.below(2))
      range = if end - first > 1 { "-{end}" } else { "" }
      if rng.below(2) == 0 {
        labels.push("~{batch[first].name}{range} {day} # thrown out")
      }

      first = end
    }
  }

  labels
}

fn Lab.last_use(self, plates: [Plate]) -> Int {
  children = @plates.filter(child => plates.any(plate => plate.name == child.parent))
  children.map(child => child.day).max() else plates[0].day
}

fn Lab.file_with_removals(self, seed: u64) -> Text {
  var labels = @labels + @removals(seed), shuffler = random.new(seed)
  shuffler.shuffle(edit labels)
  labels.join("\n")
}

fn printed(file: [u8]) -> Text { report.write(linking.link(notation.read(file))) }

fn expect_same_report(file: [u8], from: Text? = none) {
  (lineage, labels) = (linking.link(notation.read(file)), model_reader.read(file))
  top = from.map(name => lineage.find_dish(name) else panic("{name} is missing"))
  expect report.write(lineage, top) == model_report.write(labels, from)
  expect report.write_shelf(lineage, top) == model_report.write_shelf(labels, from)
}

test "the tree, the shelf, the findings and the totals are the model's, in any order of labels" (
  steps: List<Step>,
  seed: u64,
) {
  expect_same_report(lab_of(steps, seed).file())
}

test "so are they when some of the dishes are gone" (steps: List<Step>, seed: u64) {
  expect_same_report(lab_of(steps, seed).file_with_removals(seed))
}

// Generated lists are too short, and have too many findings, to make families like these. Each
// parent is one of the newest dishes, and `breadth` says how many of them it's chosen from.
fn large_family(seed: u64, breadth: Int) -> List<Step> {
  var rng = random.new(seed)
  List.filled_by(120, _ => Step {
    kind: if rng.below(8) == 0 { :isolation } else { :transfer },
    back: u8(rng.below(breadth)),
    wait: if rng.below(4) == 0 { 1 } else { 0 },
    batch_size: if rng.below(4) == 0 { 2 } else { none },
    findings: if rng.below(20) == 0 { [rng.below(4)] } else { [] },
  })
}

test "so are those of deep or broad families with few findings" {
  seed = u64(each(0..30))
  lab = lab_of(large_family(seed, each(4, 100)), seed)
  expect_same_report(lab.file())
  expect_same_report(lab.file_with_removals(seed))
}

test "so are those of the largest batch, whose tenth dish comes after its ninth" {
  expect_same_report(">A 2026-01-04\nA>B 2026-01-05 x999\nB.10>C 2026-01-05 x2\n!C.1 2026-01-05")
}

// Generated findings are always in a batch's last dish, and these are in any.
test "so are those of three generations of batches, with any isolations and any two findings" {
  first = ">A 2026-01-04 x2 {each("", "iso")}"
  second = "A.1>B 2026-01-04 x2 {each("", "iso")}"
  third = "B.2>C 2026-01-04 x2 {each("", "iso")}"
  names = ["A.1", "A.2", "B.1", "B.2", "C.1", "C.2"]
  for one in names {
    for other in names {
      expect_same_report("{first}\n{second}\n{third}\n!{one} 2026-01-05\n!{other} 2026-01-05")
    }
  }
}

test "so are those from any one dish" (first: Step, steps: List<Step>, seed: u64, chosen: u8) {
  lab = lab_of([first] + steps, seed)
  from = lab.plates[Int(chosen) % lab.plates.size].name
  expect_same_report(lab.file_with_removals(seed), from)
}

test "so are those from a dish of a deep or broad family" {
  seed = u64(each(0..8))
  lab = lab_of(large_family(seed, each(4, 100)), seed)
  expect_same_report(lab.file_with_removals(seed), lab.plates[each(2, 7, 20, 60)].name)
}

// Each dish's row without its branch and its date, in the order of the steps.
fn printed_flags(steps: [Step], seed: u64) -> List<Text> {
  lab = lab_of(steps, seed)
  text = printed(lab.file())
  lab.plates.map(plate => {
    rest = text.cut_text("{plate.name}  {date(plate.day)}").1 else panic("{plate.name} is missing")
    "{plate.name}{rest.cut('\n').0}"
  })
}

fn expect_same_flags_on_one_day(steps: [Step], seed: u64) {
  on_one_day = steps.map(step => Step { ..step, wait: 0, findings: step.findings.map(_ => 0) })
  expect printed_flags(steps, seed) == printed_flags(on_one_day, seed)
}

// This doesn't use the model, so it would catch a mistake that the model shares.
test "dates never change a flag" (steps: List<Step>, seed: u64) {
  expect_same_flags_on_one_day(steps, seed)
  expect_same_flags_on_one_day(large_family(seed, 4), seed)
}

fn without_gone_dates(text: Str) -> Text {
  pieces = text.split_text("  gone ").list()
  pieces[0] + pieces[1..].map(piece => piece["YYYY-MM-DD".size..]).join("")
}

// Nor does this. The new labels go last, so that the findings keep their lines.
test "labels for gone dishes add their dates to the report, and change nothing else in it" (
  steps: List<Step>,
  seed: u64,
) {
  for lab in [lab_of(steps, seed), lab_of(large_family(seed, 4), seed)] {
    labels = lab.labels + lab.removals(seed)
    expect without_gone_dates(printed(labels.join("\n"))) == printed(lab.file())
  }
}

// The rows that describe a dish, without their branches.
fn whole_rows(text: Str) -> List<Text> {
  rows = text.lines().filter_map(line => {
    row = "P{try line.cut('P').1}"
    if row.contains("  ") { row } else { none }
  })

  rows.sorted()
}

// The same, without what they're watched for.
fn dish_rows(text: Str) -> List<Text> {
  whole_rows(text).map(row => Text(row.cut_text("  watch (").0))
}

// This compares the two reports with each other, and not with the model.
test "the shelf has just the tree's rows that aren't gone" (steps: List<Step>, seed: u64) {
  for lab in [lab_of(steps, seed), lab_of(large_family(seed, 4), seed)] {
    lineage = linking.link(notation.read(lab.file_with_removals(seed)))
    in_tree = dish_rows(report.write(lineage))
    expect in_tree.size == lab.plates.size
    expect dish_rows(report.write_shelf(lineage)) == in_tree.filter(row => not row.contains("gone"))
  }
}

fn Plate.is_parent_or_mate_of(self, other: Plate) -> Bool {
  other.parent == @name or other.name.cut('.').0 == @name.cut('.').0
}

// This reads the printed shelf, and doesn't use the model or the rule for a watch.
test "no parent or batch mate of a contaminated dish is under plain Not flagged" (
  steps: List<Step>,
  seed: u64,
) {
  for lab in [lab_of(steps, seed), lab_of(large_family(seed, 4), seed)] {
    shelf = report.write_shelf(linking.link(notation.read(lab.file_with_removals(seed))))
    plain = shelf.cut_text("Not flagged\n").1 else ""
    bad = lab.plates.filter(plate => lab.labels.any(label => label.starts_with("!{plate.name} ")))
    for plate in lab.plates.filter(plate => plain.contains("  {plate.name}  ")) {
      expect not bad.any(found => plate.is_parent_or_mate_of(found))
    }
  }
}

fn Lab.descends(self, name: Text?, ancestor: Str) -> Bool {
  plate = @plates.first_where(plate => plate.name == name) else return false
  plate.name == ancestor or @descends(plate.parent, ancestor)
}

// So does this, which goes up from each dish where the program and the model go down.
test "from a dish, the rows are the whole report's for it and its descendants, and no others" (
  first: Step,
  steps: List<Step>,
  seed: u64,
  chosen: u8,
) {
  for lab in [lab_of([first] + steps, seed), lab_of(large_family(seed, 4), seed)] {
    from = lab.plates[Int(chosen) % lab.plates.size].name
    lineage = linking.link(notation.read(lab.file_with_removals(seed)))
    top = lineage.find_dish(from)
    rows = dish_rows(report.write(lineage)).filter(row => lab.descends(row.cut(' ').0, from))
    expect dish_rows(report.write(lineage, top)) == rows
    expect dish_rows(report.write_shelf(lineage, top))
      == rows.filter(row => not row.contains("gone"))
  }
}

// The shelf is of the same file with no dish gone, so it has a row to compare with each.
test "no dish looks safer in a tree from one dish than on the whole shelf, even if it's gone" (
  first: Step,
  steps: List<Step>,
  seed: u64,
  chosen: u8,
) {
  for lab in [lab_of([first] + steps, seed), lab_of(large_family(seed, 4), seed)] {
    from = lab.plates[Int(chosen) % lab.plates.size].name
    shelf = report.write_shelf(linking.link(notation.read(lab.file())))
    lineage = linking.link(notation.read((lab.labels + lab.removals(seed)).join("\n")))
    expect whole_rows(without_gone_dates(report.write(lineage, lineage.find_dish(from))))
      == whole_rows(shelf).filter(row => lab.descends(row.cut(' ').0, from))
  }
}

// The number after each use of the word, in the order that they're printed.
fn numbers_after(word: Str, text: Str) -> List<Int> {
  text.split_text("{word} ").list()[1..].map(rest => {
    rest.split_in(ascii_set(" ,)")).first()?.to_int() else panic("no number follows {word}")
  })
}

// This reads each report's own text.
test "every report prints each finding that its rows name, once and by number, and no other" (
  first: Step,
  steps: List<Step>,
  seed: u64,
  chosen: u8,
) {
  for lab in [lab_of([first] + steps, seed), lab_of(large_family(seed, 4), seed)] {
    lineage = linking.link(notation.read(lab.file_with_removals(seed)))
    for top in [none, lineage.find_dish(lab.plates[Int(chosen) % lab.plates.size].name)] {
      for text in [report.write(lineage, top), report.write_shelf(lineage, top)] {
        rows = text.cut_text("Finding ").0
        expect numbers_after("Finding", text)
          == Set.of(numbers_after("finding", rows)).keys().sorted()
      }
    }
  }
}

// This is empty only if the file is accepted.
fn reported(file: [u8]) -> List<Mistake> {
  _ = printed(file) catch refused {
    expect not refused.problems.is_empty()
    return refused.problems.map(problem => {
      Mistake { line: problem.at.line, column: problem.at.column, kind: problem.message.cut(':').0 }
    })
  }

  []
}

fn expect_same_as_model(file: [u8]) {
  mistakes = model_mistakes.find(model_reader.read(file))
  expect reported(file) == mistakes
  if mistakes.is_empty() { expect_same_report(file) }
}

// With so few names and days, these labels often clash, dangle or go round in a circle.
data Scribble { indent: Few, name: Letter, day: Few, action: Action }
data DishName { letter: Letter, number: Few? }

type Action =
  | found(Few?)
  | gone(Few?)
  | all_gone(Few, Few)
  | made(parent: DishName?, batch_size: Few?)

type Letter = a | b | c | d
type Few = Int where 0 <= it <= 3  // No day, batch size or dish's number can be 0.

fn DishName.text(self) -> Text { "{@letter.name}{@number.map(number => ".{number}") else ""}" }

fn Scribble.text(self) -> Text {
  (gap, day) = (" ".repeat(@indent), "2026-01-0{@day}")
  match @action {
    :found(number) => "!{gap}{DishName { letter: @name, number }.text()} {day}"
    :gone(number) => "~{gap}{DishName { letter: @name, number }.text()} {day}"
    :all_gone(first, last) => "~{gap}{@name.name}.{first}-{last} {day}"
    :made(parent, size) => {
      "{gap}{parent?.text() else ""}>{@name.name} {day}{size.map(count => " x{count}") else ""}"
    }
  }
}

test "careless labels have just the model's mistakes, each at its line and column" (
  scribbles: List<Scribble>,
) {
  expect_same_as_model(scribbles.map(scribble => scribble.text()).join("\n"))
}

test "so has every way to join three labels, on two days" {
  parents = ["", "A", "B", "B.1", "B.2", "C"]
  first = "{each(parents)}>A 2026-01-0{each(1, 2)}"
  second = "{each(parents)}>B 2026-01-0{each(1, 2)} x2"
  for dish in parents {
    for day in 1..=2 {
      for third in ["{dish}>A", "{dish}>B", "{dish}>C", "!{dish}", "~{dish}"] {
        expect_same_as_model("{first}\n{second}\n{third} 2026-01-0{day}")
        expect_same_as_model("{third} 2026-01-0{day}\n{second}\n{first}")
      }
    }
  }
}

test "so has every way to say twice that some of a batch is gone, on three days" {
  words = ["A", "A.1", "A.2", "A.3", "A.1-1", "A.1-2", "A.2-3", "A.3-4"]
  first = "~{each(words)} 2026-01-0{each(1..=3)}"
  for word in words {
    for day in 1..=3 {
      others = ">A 2026-01-02 x2\nA.2>B 2026-01-0{day}"
      for gone_day in 1..=3 {
        expect_same_as_model("{first}\n{others}\n~{word} 2026-01-0{gone_day}")
      }
    }
  }
}

// Adds labels to a good file, and expects one mistake, in the first of them.
fn Lab.expect_refused(self, index: Int, added: Str, column: Int, kind: Str) {
  var labels = copy @labels
  labels.insert(index, added)
  expect reported(labels.join("\n")) == [Mistake { line: index + 1, column, kind }]
}

// This doesn't use the model either.
test "one mistake anywhere in a good file is refused, at its own line and column" (
  first: Step,
  steps: List<Step>,
  seed: u64,
) {
  lab = lab_of([first] + steps, seed)
  var rng = random.new(seed)
  Plate { name, day, .. } = lab.plates[rng.below(lab.plates.size)]
  (index, today, too_early) = (rng.below(lab.labels.size + 1), date(day), day_before(date(day)))
  ring_size = 1 + rng.below(6)
  ring = List.filled_by(ring_size, at => "R{(at + 1) % ring_size}>R{at} {today}").join("\n")

  lab.expect_refused(index, "{name}>New 2026-02-30", name.size + 6, "malformed label")
  lab.expect_refused(index, "  {name.lower_ascii()}>New {today}", 3, "missing parent")
  lab.expect_refused(index, "!{name.cut('.').0}.4 {today}", 2, "missing dish")
  lab.expect_refused(index, "{name}>New {too_early}", 1, "impossible date")
  lab.expect_refused(index, "! {name} {too_early}", 3, "impossible date")
  lab.expect_refused(index, "{ring}\nR0>Tail {today}", 4, "circular ancestry")

  made = name.cut('.').0
  original = lab.labels.find_where(label => label.contains(">{made} ")) else panic("it was made")
  lab.expect_refused(max(index, original + 1), ">{made} {today}", 2, "duplicate name")
}

fn day_before(text: Str) -> Text {
  "{time.Date.parse(text)?.plus_days(-1) else panic("{text} has no day before it")}"
}

const example: [u8] = embed "../examples/oyster.txt"

test "a damaged file gives the model's report, or the model's mistakes" (
  position: u16,
  new_byte: u8?,
) {
  var file = copy example
  index = Int(position) % file.size
  if new_byte is some(byte) { file[index] = byte } else { file.truncate(index) }
  expect_same_as_model(file)
}

// A drawn byte nearly always makes a label malformed, where these often change what it says.
test "so does one that's damaged anywhere by a byte of the notation, or loses a byte" {
  index = each(0..example.size)
  (before, after) = (example[..index], example[index + 1..])
  expect_same_as_model(concat([before, after]))
  for byte in "ABCDF0123x.>!~# \n\r".bytes { expect_same_as_model(concat([before, [byte], after])) }
}
