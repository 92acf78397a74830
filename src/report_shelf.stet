// Lists the dishes that aren't gone, under headings that say which to pull.
part of report

table Heading  | title: Str {
  contaminated | "Contaminated"
  suspect      | "Suspect"
  watched      | "Not flagged, but watch"
  not_flagged  | "Not flagged"
}

// Covers `top` and its descendants, or every dish if there's no top.
pub fn write_shelf(lineage: Lineage, top: DishId? = none) -> Text {
  shelf = Shelf(lineage, top)
  var text = ""
  for heading in Heading.all { text.add(shelf.describe_group(heading)) }
  for finding in shelf.named_findings() { text.add("{shelf.report.introduce_finding(finding)}\n") }

  totals = shelf.totals()
  text.add("{count_dishes(totals.count())} on the shelf: {totals.describe()}\n")
  text
}

pub type Shelf { report: Report }

fn Shelf.new(lineage: Lineage, top: DishId?) -> Shelf {
  claim result.report.top == top

  Shelf { report: Report(lineage, top) }
}

fn Shelf.has(self, id: DishId) -> Bool {
  @report.covered[id] and @report.lineage.dishes[id].gone is none
}

fn Shelf.heading_of(self, id: DishId) -> Heading {
  claim result == @report.first_heading_that_fits(id)

  flags = @report.suspicion.flags[id]
  if flags.any(finding => @report.found_in(finding) == id) {
    :contaminated
  } else if not flags.is_empty() {
    :suspect
  } else if @report.watch.has_findings_near(id) {
    :watched
  } else {
    :not_flagged
  }
}

// A lineage's dishes are already in the tree's order.
fn Shelf.under(self, heading: Heading) -> List<DishId> {
  claim result == @report.dishes_under(heading)
  claim every id: DishId {
    result.count_of(id) == if @report.is_under(id, heading) { 1 } else { 0 }
  }

  var ids = List<DishId>()
  for id in 0..@report.lineage.dishes.size {
    if @has(id) and @heading_of(id) == heading { ids.push(id) }
  }

  ids
}

// The findings that the shelf's rows name, by number. They may be in dishes that aren't covered.
fn Shelf.named_findings(self) -> List<FindingId> {
  claim is_by_number(result)
  claim every finding: FindingId {
    result.has(finding) == any id in 0..@report.lineage.dishes.size {
      @report.is_on_shelf(id) and @report.names(id, finding)
    }
  }

  @report.named_findings(List.filled_by(@report.lineage.dishes.size, id => @has(id)))
}

fn Shelf.totals(self) -> Totals {
  spec ids = range_list(0, @report.lineage.dishes.size)
  claim result.contaminated == ids.count(id => @report.is_under(id, :contaminated))
  claim result.suspect == ids.count(id => @report.is_under(id, :suspect))
  claim result.contaminated + result.suspect + result.not_flagged
    == ids.count(id => @report.is_on_shelf(id))

  Totals {
    contaminated: @under(:contaminated).size,
    suspect: @under(:suspect).size,
    not_flagged: @under(:watched).size + @under(:not_flagged).size,
  }
}

fn Shelf.describe_group(self, heading: Heading) -> Text {
  ids = @under(heading)
  if ids.is_empty() { return "" }
  var text = "{heading.title}\n"
  for id in ids {
    text.add("  {@report.describe_dish(id)}{@report.describe_watch(id)}\n")
  }

  text + "\n"
}
