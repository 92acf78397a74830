// Lists the dishes that aren't gone, under headings that say which to pull.
part of report

table Heading  | title: Str {
  contaminated | "Contaminated"
  suspect      | "Suspect"
  not_flagged  | "Not flagged"
}

pub fn write_shelf(lineage: Lineage) -> Text {
  shelf = Shelf { report: Report(lineage) }
  var text = ""
  for heading in Heading.all { text.add(shelf.describe_group(heading)) }
  for finding in shelf.named_findings() { text.add("{shelf.report.introduce_finding(finding)}\n") }

  totals = shelf.totals()
  count = totals.contaminated + totals.suspect + totals.not_flagged
  text.add("{count_dishes(count)} on the shelf: {totals.describe()}\n")
  text
}

type Shelf { report: Report }

fn Shelf.heading_of(self, id: DishId) -> Heading {
  flags = @report.suspicion.flags[id]
  if flags.any(finding => @report.found_in(finding) == id) {
    :contaminated
  } else if not flags.is_empty() {
    :suspect
  } else {
    :not_flagged
  }
}

// A lineage's dishes are already in the tree's order.
fn Shelf.under(self, heading: Heading) -> List<DishId> {
  var ids = List<DishId>()
  for id, dish in @report.lineage.dishes {
    if dish.gone is none and @heading_of(id) == heading { ids.push(id) }
  }

  ids
}

// The findings that the shelf's rows name, by number.
fn Shelf.named_findings(self) -> List<FindingId> {
  var named = Set<FindingId>()
  for id, dish in @report.lineage.dishes {
    if dish.gone is none { named.extend(@report.suspicion.flags[id]) }
  }

  named.keys().sorted()
}

fn Shelf.totals(self) -> Totals {
  Totals {
    contaminated: @under(:contaminated).size,
    suspect: @under(:suspect).size,
    not_flagged: @under(:not_flagged).size,
  }
}

fn Shelf.describe_group(self, heading: Heading) -> Text {
  ids = @under(heading)
  if ids.is_empty() { return "" }
  var text = "{heading.title}\n"
  for id in ids { text.add("  {@report.describe_dish(id)}\n") }
  text + "\n"
}
