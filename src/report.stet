// The two reports on a file that has no mistakes, which `write_tree` and `write_shelf` make. This
// file works out what both of them need, and words nothing.
part report_tree, report_lists, report_shelf, report_wording
part report_rule, report_shelf_harm, report_from_harm

import unicode/wrapping
import ./lineage { Dish, DishId, FindingId, Lineage, batch_mates_agree }
import ./suspicion { Suspicion }
import ./tree
import ./watch { Watch }

// Flags and watches come from the whole lineage, since a finding in a dish that isn't covered can
// still reach one that is.
pub type Report {
  lineage: read Lineage,
  suspicion: Suspicion,
  watch: Watch,
  top: DishId?,
  covered: List<Bool>,
}
  claim @watch.lineage == @lineage
  claim @suspicion == suspicion.assess(@lineage)
  claim @suspicion.flags.size == @lineage.dishes.size
  claim every id, finding in @lineage.findings { @suspicion.flags[finding.dish].has(id) }
  claim every flags in @suspicion.flags {
    every finding in flags { finding < @lineage.findings.size }
  }
  claim @covered.size == @lineage.dishes.size
  claim every id, is_covered in @covered { is_covered == @lineage.is_covered(@top, id) }

fn Report.new(lineage: Lineage, top: DishId?) -> Report {
  claim result.top == top

  assessed = suspicion.assess(lineage)
  prove every id, finding in lineage.findings { assessed.flags[finding.dish].has(id) }

  covered = lineage.covered_from(top)
  Report { lineage, suspicion: assessed, watch: Watch(lineage), top, covered }
}

fn Report.found_in(self, finding: FindingId) -> DishId { @lineage.findings[finding].dish }

// A dish that's both contaminated and suspect counts as contaminated.
type Status = contaminated | suspect | not_flagged

fn Report.status_of(self, id: DishId) -> Status {
  flags = @suspicion.flags[id]
  if flags.is_empty() { return :not_flagged }
  if flags.any(finding => @found_in(finding) == id) { :contaminated } else { :suspect }
}

// How many of a report's dishes have each status.
type Totals { contaminated: Int = 0, suspect: Int = 0, not_flagged: Int = 0 }

fn Totals.count(self) -> Int { @contaminated + @suspect + @not_flagged }

// The findings that a dish is watched for. A flagged dish isn't watched.
fn Report.watched_for(self, id: DishId) -> List<FindingId> {
  claim every finding: FindingId { result.has(finding) == @is_watched_for(id, finding) }

  if @suspicion.flags[id].is_empty() { @watch.findings_near(id) } else { [] }
}

// The findings that these dishes' rows name, whichever dish they were found in.
fn Report.named_findings(self, has_row: [Bool]) -> List<FindingId> {
  require has_row.size == @lineage.dishes.size
  claim is_by_number(result)
  claim every finding: FindingId {
    result.has(finding) == any id in 0..has_row.size { has_row[id] and @names(id, finding) }
  }

  var is_named = List.filled(@lineage.findings.size, false)
  for id, flags in @suspicion.flags {
    invariant every finding, named in is_named {
      named == any done in 0..id { has_row[done] and @names(done, finding) }
    }

    if not has_row[id] { continue }
    mark(edit is_named, flags)
    mark(edit is_named, @watched_for(id))
  }

  var findings = List<FindingId>()
  for finding, named in is_named {
    if named { findings.push(finding) }
  }

  findings
}

fn mark(edit marks: List<Bool>, findings: [FindingId]) {
  claim marks.size == old marks.size
  claim every finding, marked in marks { marked == ((old marks)[finding] or findings.has(finding)) }

  for finding in findings { marks[finding] = true }
}
