// The wording that the tree and the shelf share: a dish's row, a finding's opening and the totals.
part of report

fn Report.name(self, id: DishId) -> Str { @lineage.dishes[id].name }

fn title(finding: FindingId) -> Text { "finding {finding + 1}" }

// This runs for every flag, and a call would make a large tree 3% slower.
inline fn Report.cite(self, finding: FindingId) -> Text {
  "{title(finding)} in {@name(@found_in(finding))}"
}

fn Report.describe_row(self, id: DishId, shows_watch: Bool) -> Text {
  dish = @lineage.dishes[id]
  var own = List<Text>(), others = List<Text>()
  for finding in @suspicion.flags[id].sorted() {
    if @found_in(finding) == id { own.push(title(finding)) } else { others.push(@cite(finding)) }
  }

  var row = "{dish.name}  {dish.date}"
  if dish.is_isolation { row.add("  clean isolation") }
  if dish.gone is some(date) { row.add("  gone {date}") }
  if not own.is_empty() { row.add("  CONTAMINATED ({own.join(", ")})") }
  if not others.is_empty() { row.add("  SUSPECT ({others.join(", ")})") }
  if shows_watch {
    watched = @watched_for(id).map(finding => @cite(finding))
    if not watched.is_empty() { row.add("  watch ({watched.join(", ")})") }
  }

  row
}

fn Report.introduce_finding(self, id: FindingId) -> Text {
  finding = @lineage.findings[id]
  found = "{@name(finding.dish)} was found contaminated on {finding.date}"
  var text = "Finding {id + 1} (line {finding.line}): {found}\n"
  if not finding.note.is_empty() { text.add("  Note: {finding.note}\n") }
  text
}

fn count_dishes(count: Int) -> Text { count.with_noun("dish", "dishes") }

fn Totals.describe(self) -> Text {
  counts = [
    "{@contaminated.with_commas()} contaminated",
    "{@suspect.with_commas()} suspect",
    "{@not_flagged.with_commas()} not flagged",
  ]
  counts.join(", ")
}
