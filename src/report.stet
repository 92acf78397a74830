// Words what the command prints for a file that has no mistakes.
part report_shelf, report_shelf_rule, report_shelf_harm, report_from_harm

import unicode/wrapping
import ./lineage { Dish, DishId, FindingId, Lineage, batch_mates_agree }
import ./suspicion { Suspicion }
import ./tree
import ./watch { Watch }

const list_width = 76.0

// Covers `top` and its descendants, or every dish if there's no top.
pub fn write_tree(lineage: Lineage, top: DishId? = none) -> Text {
  report = Report(lineage, top)
  var text = tree.draw(lineage, top, id => report.describe_tree_row(id))
  (suspects, stops) = (report.suspects(), report.stops())
  for finding in report.findings_under_tree() {
    text.add(report.describe_finding(finding, suspects[finding], stops[finding]))
  }

  totals = report.totals()
  text.add("{count_dishes(totals.count())}: {totals.describe()}\n")
  text
}

// Flags and watches come from the whole lineage, since a finding in a dish that isn't covered can
// still reach one that is.
pub type Report {
  lineage: read Lineage,
  suspicion: Suspicion,
  watch: Watch,
  top: DishId?,
  covered: List<Bool>,
}
  claim @watch.lineage == @lineage
  claim @suspicion == suspicion.assess(@lineage)
  claim @suspicion.flags.size == @lineage.dishes.size
  claim every id, finding in @lineage.findings { @suspicion.flags[finding.dish].has(id) }
  claim every flags in @suspicion.flags {
    every finding in flags { finding < @lineage.findings.size }
  }
  claim @covered.size == @lineage.dishes.size
  claim every id, is_covered in @covered { is_covered == @lineage.is_covered(@top, id) }

fn Report.new(lineage: Lineage, top: DishId?) -> Report {
  claim result.top == top

  assessed = suspicion.assess(lineage)
  prove every id, finding in lineage.findings { assessed.flags[finding.dish].has(id) }

  covered = lineage.covered_from(top)
  Report { lineage, suspicion: assessed, watch: Watch(lineage), top, covered }
}

// A dish that's both contaminated and suspect counts as contaminated.
type Totals { contaminated: Int = 0, suspect: Int = 0, not_flagged: Int = 0 }

spec fn Report.covers(self, id: Int) -> Bool { @lineage.is_covered(@top, id) }

spec fn Report.flags_of(self, id: Int) -> [FindingId] {
  if 0 <= id < @suspicion.flags.size { @suspicion.flags[id] } else { [] }
}

spec fn Report.is_contaminated(self, id: Int) -> Bool {
  any finding in @lineage.findings { finding.dish == id }
}

spec fn Report.is_watched_for(self, id: Int, finding: Int) -> Bool {
  @flags_of(id).size == 0 and watch.is_near(@lineage, id, finding)
}

// The dish is flagged by the finding, or watched for it.
spec fn Report.names(self, id: Int, finding: FindingId) -> Bool {
  @flags_of(id).has(finding) or @is_watched_for(id, finding)
}

spec fn Report.is_isolated_from(self, id: DishId, finding: FindingId) -> Bool {
  dish = @lineage.dishes.get(id) else return false
  dish.is_isolation and dish.parent is some(parent) and @flags_of(parent).has(finding)
}

fn Report.name(self, id: DishId) -> Str { @lineage.dishes[id].name }

fn Report.found_in(self, finding: FindingId) -> DishId { @lineage.findings[finding].dish }

fn title(finding: FindingId) -> Text { "finding {finding + 1}" }

// This runs for every flag, and a call would make a large tree 3% slower.
inline fn Report.cite(self, finding: FindingId) -> Text {
  "{title(finding)} in {@name(@found_in(finding))}"
}

fn Report.describe_dish(self, id: DishId) -> Text {
  dish = @lineage.dishes[id]
  var own = List<Text>(), others = List<Text>()
  for finding in @suspicion.flags[id].sorted() {
    if @found_in(finding) == id { own.push(title(finding)) } else { others.push(@cite(finding)) }
  }

  var row = "{dish.name}  {dish.date}"
  if dish.is_isolation { row.add("  clean isolation") }
  if dish.gone is some(date) { row.add("  gone {date}") }
  if not own.is_empty() { row.add("  CONTAMINATED ({own.join(", ")})") }
  if not others.is_empty() { row.add("  SUSPECT ({others.join(", ")})") }
  row
}

// The findings that a dish is watched for. A flagged dish isn't watched.
fn Report.watched_for(self, id: DishId) -> List<FindingId> {
  claim every finding: FindingId { result.has(finding) == @is_watched_for(id, finding) }

  if @suspicion.flags[id].is_empty() { @watch.findings_near(id) } else { [] }
}

fn Report.describe_watch(self, id: DishId) -> Text {
  findings = @watched_for(id).map(finding => @cite(finding))
  if findings.is_empty() { "" } else { "  watch ({findings.join(", ")})" }
}

// The whole tree shows no watch, since the contaminated dishes are in it.
fn Report.describe_tree_row(self, id: DishId) -> Text {
  if @top is none { @describe_dish(id) } else { @describe_dish(id) + @describe_watch(id) }
}

// Each is greater than the last, so none is there twice.
spec fn is_by_number(findings: [FindingId]) -> Bool {
  every later, finding in findings {
    every earlier in 0..later { findings[earlier] < finding }
  }
}

// The findings that the tree's rows name.
fn Report.findings_under_tree(self) -> List<FindingId> {
  claim is_by_number(result)
  claim every finding: FindingId {
    result.has(finding) == any id in 0..@lineage.dishes.size { @covers(id) and @names(id, finding) }
  }

  // In the whole tree, each finding is named in its own dish's row.
  if @top is none {
    return List.filled_by(@lineage.findings.size, finding => finding)
  }

  @named_findings(@covered)
}

// The findings that these dishes' rows name, whichever dish they were found in.
fn Report.named_findings(self, has_row: [Bool]) -> List<FindingId> {
  require has_row.size == @lineage.dishes.size
  claim is_by_number(result)
  claim every finding: FindingId {
    result.has(finding) == any id in 0..has_row.size { has_row[id] and @names(id, finding) }
  }

  var is_named = List.filled(@lineage.findings.size, false)
  for id, flags in @suspicion.flags {
    invariant every finding, named in is_named {
      named == any done in 0..id { has_row[done] and @names(done, finding) }
    }

    if not has_row[id] { continue }
    mark(edit is_named, flags)
    mark(edit is_named, @watched_for(id))
  }

  var findings = List<FindingId>()
  for finding, named in is_named {
    if named { findings.push(finding) }
  }

  findings
}

fn mark(edit marks: List<Bool>, findings: [FindingId]) {
  claim marks.size == old marks.size
  claim every finding, marked in marks { marked == ((old marks)[finding] or findings.has(finding)) }

  for finding in findings { marks[finding] = true }
}

// For each finding, the dishes that it flags, other than the one that it was found in.
fn Report.suspects(self) -> List<List<DishId>> {
  claim result.size == @lineage.findings.size
  claim every finding, listed in result {
    every id: DishId {
      listed.has(id) == (@flags_of(id).has(finding) and id != @lineage.findings[finding].dish)
    }
  }

  var lists = List.filled(@lineage.findings.size, List<DishId>())
  for next, flags in @suspicion.flags {
    invariant every finding, listed in lists {
      every id: DishId {
        listed.has(id)
          == (id < next and @flags_of(id).has(finding) and id != @lineage.findings[finding].dish)
      }
    }

    add_to_lists(edit lists, flags.filter(finding => @found_in(finding) != next), next)
  }

  lists
}

// For each finding, the clean isolations that were made from a dish that it flags.
fn Report.stops(self) -> List<List<DishId>> {
  claim result.size == @lineage.findings.size
  claim every finding, listed in result {
    every id: DishId { listed.has(id) == @is_isolated_from(id, finding) }
  }

  var lists = List.filled(@lineage.findings.size, List<DishId>())
  for next, dish in @lineage.dishes {
    invariant every finding, listed in lists {
      every id: DishId {
        listed.has(id) == (id < next and @is_isolated_from(id, finding))
      }
    }

    if dish.is_isolation and dish.parent is some(parent) {
      add_to_lists(edit lists, @suspicion.flags[parent], next)
    }
  }

  lists
}

fn add_to_lists(edit lists: List<List<DishId>>, findings: [FindingId], added: DishId) {
  claim lists.size == old lists.size
  claim every finding, listed in lists {
    every id: DishId {
      listed.has(id) == ((old lists)[finding].has(id) or (id == added and findings.has(finding)))
    }
  }

  for next in findings { lists[next].push(added) }
}

fn Report.introduce_finding(self, id: FindingId) -> Text {
  finding = @lineage.findings[id]
  found = "{@name(finding.dish)} was found contaminated on {finding.date}"
  var text = "Finding {id + 1} (line {finding.line}): {found}\n"
  if not finding.note.is_empty() { text.add("  Note: {finding.note}\n") }
  text
}

fn Report.describe_finding(self, id: FindingId, suspects: [DishId], stops: [DishId]) -> Text {
  var text = @introduce_finding(id)
  text.add("  Reaches back to: {@describe_origin(@suspicion.origins[id])}\n")
  text.add(@list_names("Suspect", suspects))
  text.add(@list_names("Stops at clean isolations", stops))
  text + "\n"
}

// Says why suspicion reaches back no further.
fn Report.describe_origin(self, id: DishId) -> Text {
  dish = @lineage.dishes[id]
  if dish.is_isolation { return "{dish.name} itself, a clean isolation" }
  parent = dish.parent else return "{dish.name}, a founder"
  "{dish.name}, made from the clean isolation {@name(parent)}"
}

fn Report.list_names(self, heading: Str, ids: [DishId]) -> Text {
  if ids.is_empty() { return "" }
  names = ids.map(id => @name(id))
  rows = wrapping.at_spaces("{heading}: {names.join(", ")}", list_width, word => F64(word.size))
  "  {rows.join("\n    ")}\n"
}

fn Report.totals(self) -> Totals {
  spec ids = range_list(0, @lineage.dishes.size)
  claim result.contaminated == ids.count(id => @covers(id) and @is_contaminated(id))
  claim result.suspect
    == ids.count(id => @covers(id) and @flags_of(id).size > 0 and not @is_contaminated(id))
  claim result.not_flagged == ids.count(id => @covers(id) and @flags_of(id).size == 0)
  claim result.contaminated + result.suspect + result.not_flagged == ids.count(id => @covers(id))
  claim if @top is none {
    result.contaminated + result.suspect + result.not_flagged == @lineage.dishes.size
  }

  var totals = Totals {}
  for id, flags in @suspicion.flags {
    invariant totals.suspect == ids[..id].count(
      done => @covers(done) and @flags_of(done).size > 0 and not @is_contaminated(done)
    )
    invariant totals.not_flagged
      == ids[..id].count(done => @covers(done) and @flags_of(done).size == 0)

    if not @covered[id] { continue }
    if flags.is_empty() {
      totals.not_flagged += 1
    } else if flags.any(finding => @found_in(finding) == id) {
      totals.contaminated += 1
    } else {
      totals.suspect += 1
    }
  }

  totals
}

fn count_dishes(count: Int) -> Text { count.with_noun("dish", "dishes") }

fn Totals.count(self) -> Int { @contaminated + @suspect + @not_flagged }

fn Totals.describe(self) -> Text {
  counts = [
    "{@contaminated.with_commas()} contaminated",
    "{@suspect.with_commas()} suspect",
    "{@not_flagged.with_commas()} not flagged",
  ]
  counts.join(", ")
}
