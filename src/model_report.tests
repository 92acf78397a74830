// The slow model's report, for labels that have no mistakes. It's written from the words of
// SPEC.md, NOTES.md and README.md, and shares no code with the program.
import ./model_reader { Finding, Labels, Removal, Transfer }

pub data Plate { name: Text, label: Transfer }

pub fn Plate.parent_name(self) -> Text? { @label.parent?.text }

// The plates are in the order of the file.
pub fn plates_of(transfers: [Transfer]) -> List<Plate> {
  var plates = List<Plate>()
  for label in transfers {
    if label.batch_size is some(size) {
      for number in 1..=size {
        plates.push(Plate { name: "{label.made.text}.{number}", label })
      }
    } else {
      plates.push(Plate { name: label.made.text, label })
    }
  }

  plates
}

// Only the first label counts.
pub fn gone_on(removals: [Removal], name: Str) -> Text? {
  removals.first_where(label => label.dishes.has(name))?.date
}

fn lab_of(labels: Labels) -> Lab {
  var lab = Lab { plates: plates_of(labels.transfers), removals: labels.removals }
  lab.traces = labels.findings.map(finding => lab.follow(finding))
  lab
}

pub fn write(labels: Labels, from: Text? = none) -> Text {
  lab = Lab { ..lab_of(labels), is_watch_in_tree: from is not none }
  plates = lab.covered(from)
  var text = ""
  for top in lab.at_margin(from) { text.add(lab.family(top)) }
  rows = plates.map(plate => lab.tree_row(plate))
  for index, followed in lab.traces {
    if is_named_in(rows, index + 1) { text.add(lab.explanation(index + 1, followed)) }
  }

  text + lab.totals(plates, "")
}

// The headings and the findings are chosen by what the rows say.
pub fn write_shelf(labels: Labels, from: Text? = none) -> Text {
  lab = lab_of(labels)
  plates = lab.covered(from).filter(plate => gone_on(lab.removals, plate.name) is none)
  rows = plates.map(plate => "  {lab.row(plate)}{lab.watch(plate)}\n")
  var text = "", left = copy rows
  for (heading, mark) in headings {
    fitting = left.filter(row => row.contains(mark))
    left.retain(row => not row.contains(mark))
    if not fitting.is_empty() { text.add("{heading}\n{fitting.join("")}\n") }
  }

  for index, finding in labels.findings {
    if is_named_in(rows, index + 1) { text.add("{opening(index + 1, finding)}\n") }
  }

  text + lab.totals(plates, " on the shelf")
}

fn is_named_in(rows: [Text], number: Int) -> Bool {
  rows.any(row => [" in ", ",", ")"].any(next => row.contains("finding {number}{next}")))
}

const headings: List<(Text, Text)> = [
  ("Contaminated", "CONTAMINATED ("),
  ("Suspect", "SUSPECT ("),
  ("Not flagged, but watch", "watch ("),
  ("Not flagged", ""),
]

type Lab {
  plates: List<Plate>,
  removals: List<Removal>,
  traces: List<Trace> = [],
  is_watch_in_tree: Bool = false,
}

type Trace { finding: Finding, oldest: Plate, reached: Set<Text>, doubted: List<Text> }

fn Lab.named(self, name: Text?) -> Plate? { @plates.first_where(plate => plate.name == name) }

// By date, and those of one day in the order of the file.
fn Lab.children(self, parent: Text?) -> List<Plate> {
  var children = List<Plate>()
  for plate in @plates.filter(plate => plate.parent_name() == parent) {
    children.insert(children.count(elder => elder.label.date <= plate.label.date), plate)
  }

  children
}

fn Lab.descendants(self, parent: Text?) -> List<Plate> {
  @children(parent).flat_map(child => [child] + @descendants(child.name))
}

fn Lab.at_margin(self, from: Text?) -> List<Plate> {
  if from is none { @children(none) } else { @plates.filter(plate => plate.name == from) }
}

fn Lab.covered(self, from: Text?) -> List<Plate> {
  @at_margin(from).flat_map(top => [top] + @descendants(top.name))
}

fn Lab.follow(self, finding: Finding) -> Trace {
  found = @named(finding.dish.text) else panic("the labels have no mistakes")

  // Back along its ancestry, only through transfers made after the last clean isolation.
  var reached = Set.of([found.name]), oldest = found, next: Plate? = found
  while next is some(plate) and not plate.label.is_isolation {
    reached.add(plate.name)
    oldest = plate
    next = @named(plate.parent_name())
  }

  // Then forward to those transfers' descendants, stopping at any newer clean isolation.
  for plate in @descendants(none) {
    if plate.comes_from(reached) and not plate.label.is_isolation { reached.add(plate.name) }
  }

  Trace { finding, oldest, reached, doubted: @starts_in_doubt(found) }
}

fn Plate.comes_from(self, names: Set<Text>) -> Bool {
  @parent_name() is some(parent) and names.has(parent)
}

fn Lab.row(self, plate: Plate) -> Text {
  var own = List<Text>(), others = List<Text>()
  for index, followed in @traces {
    found = followed.finding.dish.text
    if found == plate.name {
      own.push("finding {index + 1}")
    } else if followed.reached.has(plate.name) {
      others.push("finding {index + 1} in {found}")
    }
  }

  var row = "{plate.name}  {plate.label.date}"
  if plate.label.is_isolation { row.add("  clean isolation") }
  if gone_on(@removals, plate.name) is some(day) { row.add("  gone {day}") }
  if not own.is_empty() { row.add("  CONTAMINATED ({own.join(", ")})") }
  if not others.is_empty() { row.add("  SUSPECT ({others.join(", ")})") }
  row
}

// Its last isolation, or its founder if it has none.
fn Lab.start(self, plate: Plate) -> Plate {
  if plate.label.is_isolation { return plate }
  parent = @named(plate.parent_name()) else return plate
  @start(parent)
}

fn Lab.starts_in_doubt(self, found: Plate) -> List<Text> {
  var starts = @plates.filter(mate => mate.label.made.line == found.label.made.line)
  starts.push(@start(found))
  if @named(found.parent_name()) is some(parent) { starts.push(@start(parent)) }
  starts.map(start => start.name)
}

fn Lab.watch(self, plate: Plate) -> Text {
  if @traces.any(followed => followed.reached.has(plate.name)) { return "" }
  start = @start(plate).name
  var causes = List<Text>()
  for index, followed in @traces {
    found = followed.finding.dish.text
    if followed.doubted.has(start) { causes.push("finding {index + 1} in {found}") }
  }

  if causes.is_empty() { "" } else { "  watch ({causes.join(", ")})" }
}

fn Lab.tree_row(self, plate: Plate) -> Text {
  if @is_watch_in_tree { @row(plate) + @watch(plate) } else { @row(plate) }
}

// The founder's section, and then one for each parent in every tenth generation.
fn Lab.family(self, founder: Plate) -> Text {
  var text = "{@tree_row(founder)}\n{@branches(founder, "", 10)}\n"
  var generation: List<Plate> = [founder]
  while not generation.is_empty() {
    for _ in 0..10 {
      generation = generation.flat_map(plate => @children(plate.name))
    }

    for top in generation.filter(plate => not @children(plate.name).is_empty()) {
      text.add("{top.name}, continued\n{@branches(top, "", 10)}\n")
    }
  }

  text
}

fn Lab.branches(self, parent: Plate, indent: Str, generations: Int) -> Text {
  children = @children(parent.name)
  if generations == 0 and not children.is_empty() { return "{indent}└─ (continued below)\n" }
  var text = ""
  for index, child in children {
    is_last = index == children.size - 1
    text.add("{indent}{if is_last { "└" } else { "├" }}─ {@tree_row(child)}\n")
    text.add(@branches(child, "{indent}{if is_last { " " } else { "│" }}  ", generations - 1))
  }

  text
}

fn opening(number: Int, finding: Finding) -> Text {
  found = finding.dish
  var text = "Finding {number} (line {found.line}): "
  text.add("{found.text} was found contaminated on {finding.date}\n")
  if finding.note != "" { text.add("  Note: {finding.note}\n") }
  text
}

fn Lab.explanation(self, number: Int, followed: Trace) -> Text {
  Trace { finding, oldest, reached, .. } = followed
  found = finding.dish
  var text = opening(number, finding)
  text.add("  Reaches back to: {oldest.name}")
  text.add(match oldest.parent_name() {
    _ if oldest.label.is_isolation => " itself, a clean isolation\n"
    some(parent) => ", made from the clean isolation {parent}\n"
    none => ", a founder\n"
  })

  plates = @descendants(none)
  suspects = plates.filter(plate => reached.has(plate.name) and plate.name != found.text)
  spared = plates.filter(plate => plate.comes_from(reached) and not reached.has(plate.name))
  "{text}{listed("Suspect", suspects)}{listed("Stops at clean isolations", spared)}\n"
}

// Each row holds up to 76 characters, after its indent.
fn listed(heading: Str, plates: [Plate]) -> Text {
  if plates.is_empty() { return "" }
  var text = "  ", row = "{heading}:"
  for index, plate in plates {
    word = "{plate.name}{if index < plates.size - 1 { "," } else { "" }}"
    if row.size + 1 + word.size <= 76 {
      row.add(" {word}")
    } else {
      text.add("{row}\n    ")
      row = word
    }
  }

  "{text}{row}\n"
}

fn Lab.totals(self, plates: [Plate], place: Str) -> Text {
  var contaminated = 0, suspect = 0, others = 0
  for plate in plates {
    if @traces.any(followed => followed.finding.dish.text == plate.name) {
      contaminated += 1
    } else if @traces.any(followed => followed.reached.has(plate.name)) {
      suspect += 1
    } else {
      others += 1
    }
  }

  flagged = "{contaminated.with_commas()} contaminated, {suspect.with_commas()} suspect"
  count = plates.size.with_noun("dish", "dishes")
  "{count}{place}: {flagged}, {others.with_commas()} not flagged\n"
}
