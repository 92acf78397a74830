// Words what the command prints for a file that has no mistakes.
import unicode/wrapping
import ./lineage { DishId, FindingId, Lineage }
import ./suspicion { Suspicion }
import ./tree

const list_width = 76.0

pub fn write(lineage: Lineage) -> Text {
  report = Report { lineage, suspicion: suspicion.assess(lineage) }
  var text = tree.draw(lineage, id => report.describe_dish(id))
  for finding, reach in report.reaches() { text.add(report.describe_finding(finding, reach)) }
  text.add(report.totals())
  text
}

type Report { lineage: read Lineage, suspicion: Suspicion }

// The other dishes that one finding flags, and the newer isolations that it stops at.
type Reach { suspects: List<Str> = [], stops: List<Str> = [] }

fn Report.name(self, id: DishId) -> Str { @lineage.dishes[id].name }

fn Report.found_in(self, finding: FindingId) -> DishId { @lineage.findings[finding].dish }

fn title(finding: FindingId) -> Text { "finding {finding + 1}" }

fn Report.describe_dish(self, id: DishId) -> Text {
  dish = @lineage.dishes[id]
  var own = List<Text>(), others = List<Text>()
  for finding in @suspicion.flags[id].sorted() {
    found = @found_in(finding)
    if found == id {
      own.push(title(finding))
    } else {
      others.push("{title(finding)} in {@name(found)}")
    }
  }

  var row = "{dish.name}  {dish.date}"
  if dish.is_isolation { row.add("  clean isolation") }
  if not own.is_empty() { row.add("  CONTAMINATED ({own.join(", ")})") }
  if not others.is_empty() { row.add("  SUSPECT ({others.join(", ")})") }
  row
}

fn Report.reaches(self) -> List<Reach> {
  var reaches = List.filled(@lineage.findings.size, Reach {})
  for id, dish in @lineage.dishes {
    for finding in @suspicion.flags[id] {
      if @found_in(finding) != id { reaches[finding].suspects.push(dish.name) }
    }

    if dish.is_isolation and dish.parent is some(parent) {
      for finding in @suspicion.flags[parent] { reaches[finding].stops.push(dish.name) }
    }
  }

  reaches
}

fn Report.describe_finding(self, id: FindingId, reach: Reach) -> Text {
  finding = @lineage.findings[id]
  found = "{@name(finding.dish)} was found contaminated on {finding.date}"
  var text = "Finding {id + 1} (line {finding.line}): {found}\n"
  if not finding.note.is_empty() { text.add("  Note: {finding.note}\n") }
  text.add("  Reaches back to: {@describe_origin(@suspicion.origins[id])}\n")
  text.add(list_names("Suspect", reach.suspects))
  text.add(list_names("Stops at clean isolations", reach.stops))
  text + "\n"
}

// Says why suspicion reaches back no further.
fn Report.describe_origin(self, id: DishId) -> Text {
  dish = @lineage.dishes[id]
  if dish.is_isolation { return "{dish.name} itself, a clean isolation" }
  parent = dish.parent else return "{dish.name}, a founder"
  "{dish.name}, made from the clean isolation {@name(parent)}"
}

fn list_names(heading: Str, names: [Str]) -> Text {
  if names.is_empty() { return "" }
  rows = wrapping.at_spaces("{heading}: {names.join(", ")}", list_width, word => F64(word.size))
  "  {rows.join("\n    ")}\n"
}

// A dish that's both contaminated and suspect counts as contaminated.
fn Report.totals(self) -> Text {
  dishes = @lineage.dishes.size
  flagged = @suspicion.flags.count(findings => not findings.is_empty())
  contaminated = Set.of(@lineage.findings.map(finding => finding.dish)).size
  counts = [
    "{contaminated.with_commas()} contaminated",
    "{(flagged - contaminated).with_commas()} suspect",
    "{(dishes - flagged).with_commas()} not flagged",
  ]
  "{dishes.with_noun("dish", "dishes")}: {counts.join(", ")}\n"
}
