// Lists the dishes that aren't gone, under headings that say which to pull.
part of report

table Heading  | title: Str {
  contaminated | "Contaminated"
  suspect      | "Suspect"
  watched      | "Not flagged, but watch"
  not_flagged  | "Not flagged"
}

// Covers `top` and its descendants, or every dish if there's no top.
pub fn write_shelf(lineage: Lineage, top: DishId? = none) -> Text {
  report = Report(lineage, top)
  var text = ""
  for heading in Heading.all { text.add(report.describe_group(heading)) }
  for finding in report.findings_under_shelf() { text.add("{report.introduce_finding(finding)}\n") }

  totals = report.shelf_totals()
  text.add("{count_dishes(totals.count())} on the shelf: {totals.describe()}\n")
  text
}

fn Report.shelf_has(self, id: DishId) -> Bool { @covered[id] and @lineage.dishes[id].gone is none }

fn Report.heading_of(self, id: DishId) -> Heading {
  claim result == @first_heading_that_fits(id)

  match @status_of(id) {
    :contaminated => :contaminated
    :suspect => :suspect
    :not_flagged => if @watch.has_findings_near(id) { :watched } else { :not_flagged }
  }
}

// A lineage's dishes are already in the tree's order.
fn Report.group(self, heading: Heading) -> List<DishId> {
  claim result == @dishes_under(heading)
  claim every id: DishId {
    result.count_of(id) == if @is_under(id, heading) { 1 } else { 0 }
  }

  var ids = List<DishId>()
  for id in 0..@lineage.dishes.size {
    if @shelf_has(id) and @heading_of(id) == heading { ids.push(id) }
  }

  ids
}

// The findings that the shelf's rows name, by number. They may be in dishes that aren't covered.
fn Report.findings_under_shelf(self) -> List<FindingId> {
  claim is_by_number(result)
  claim every finding: FindingId {
    result.has(finding)
      == any id in 0..@lineage.dishes.size { @is_on_shelf(id) and @names(id, finding) }
  }

  @named_findings(List.filled_by(@lineage.dishes.size, id => @shelf_has(id)))
}

fn Report.shelf_totals(self) -> Totals {
  spec ids = range_list(0, @lineage.dishes.size)
  claim result.contaminated == ids.count(id => @is_under(id, :contaminated))
  claim result.suspect == ids.count(id => @is_under(id, :suspect))
  claim result.contaminated + result.suspect + result.not_flagged
    == ids.count(id => @is_on_shelf(id))

  Totals {
    contaminated: @group(:contaminated).size,
    suspect: @group(:suspect).size,
    not_flagged: @group(:watched).size + @group(:not_flagged).size,
  }
}

fn Report.describe_group(self, heading: Heading) -> Text {
  ids = @group(heading)
  if ids.is_empty() { return "" }
  var text = "{heading.title}\n"
  for id in ids { text.add("  {@describe_row(id, shows_watch: true)}\n") }

  text + "\n"
}
