// The tree's report: the rows, a section for each finding that they name, and the totals.
part of report

const list_width = 76.0

// Covers `top` and its descendants, or every dish if there's no top.
pub fn write_tree(lineage: Lineage, top: DishId? = none) -> Text {
  report = Report(lineage, top)

  // The whole tree shows no watch, since the contaminated dishes are in it.
  var text = tree.draw(lineage, top, id => report.describe_row(id, shows_watch: top is not none))
  (suspects, stops) = (report.suspects(), report.stops())
  for finding in report.findings_under_tree() {
    text.add(report.describe_finding(finding, suspects[finding], stops[finding]))
  }

  totals = report.tree_totals()
  text.add("{count_dishes(totals.count())}: {totals.describe()}\n")
  text
}

// The findings that the tree's rows name.
fn Report.findings_under_tree(self) -> List<FindingId> {
  claim is_by_number(result)
  claim every finding: FindingId {
    result.has(finding) == any id in 0..@lineage.dishes.size { @covers(id) and @names(id, finding) }
  }

  // This shortcut is for speed. The search would list every dish's watches, which grow with dishes
  // times findings, and which the whole tree doesn't print. The answer is the same, since each
  // finding is named in its own dish's row.
  if @top is none {
    return List.filled_by(@lineage.findings.size, finding => finding)
  }

  @named_findings(@covered)
}

fn Report.tree_totals(self) -> Totals {
  spec ids = range_list(0, @lineage.dishes.size)
  claim result.contaminated == ids.count(id => @covers(id) and @is_contaminated(id))
  claim result.suspect
    == ids.count(id => @covers(id) and @flags_of(id).size > 0 and not @is_contaminated(id))
  claim result.not_flagged == ids.count(id => @covers(id) and @flags_of(id).size == 0)
  claim result.contaminated + result.suspect + result.not_flagged == ids.count(id => @covers(id))

  var totals = Totals {}
  for id, is_covered in @covered {
    invariant totals.suspect == ids[..id].count(
      done => @covers(done) and @flags_of(done).size > 0 and not @is_contaminated(done)
    )
    invariant totals.not_flagged
      == ids[..id].count(done => @covers(done) and @flags_of(done).size == 0)

    if not is_covered { continue }
    match @status_of(id) {
      :contaminated => totals.contaminated += 1
      :suspect => totals.suspect += 1
      :not_flagged => totals.not_flagged += 1
    }
  }

  totals
}

fn Report.describe_finding(self, id: FindingId, suspects: [DishId], stops: [DishId]) -> Text {
  var text = @introduce_finding(id)
  text.add("  Reaches back to: {@describe_origin(@suspicion.origins[id])}\n")
  text.add(@list_names("Suspect", suspects))
  text.add(@list_names("Stops at clean isolations", stops))
  text + "\n"
}

// Says why suspicion reaches back no further.
fn Report.describe_origin(self, id: DishId) -> Text {
  dish = @lineage.dishes[id]
  if dish.is_isolation { return "{dish.name} itself, a clean isolation" }
  parent = dish.parent else return "{dish.name}, a founder"
  "{dish.name}, made from the clean isolation {@name(parent)}"
}

fn Report.list_names(self, heading: Str, ids: [DishId]) -> Text {
  if ids.is_empty() { return "" }
  names = ids.map(id => @name(id))
  rows = wrapping.at_spaces("{heading}: {names.join(", ")}", list_width, word => F64(word.size))
  "  {rows.join("\n    ")}\n"
}
