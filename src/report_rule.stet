// What belongs in a report, as the claims state it. None of this is built into the program.
part of report

spec fn Report.covers(self, id: Int) -> Bool { @lineage.is_covered(@top, id) }

spec fn Report.flags_of(self, id: Int) -> [FindingId] {
  if 0 <= id < @suspicion.flags.size { @suspicion.flags[id] } else { [] }
}

spec fn Report.is_contaminated(self, id: Int) -> Bool {
  any finding in @lineage.findings { finding.dish == id }
}

spec fn Report.is_watched_for(self, id: Int, finding: Int) -> Bool {
  @flags_of(id).size == 0 and watch.is_near(@lineage, id, finding)
}

// The dish is flagged by the finding, or watched for it.
spec fn Report.names(self, id: Int, finding: FindingId) -> Bool {
  @flags_of(id).has(finding) or @is_watched_for(id, finding)
}

spec fn Report.is_isolated_from(self, id: DishId, finding: FindingId) -> Bool {
  dish = @lineage.dishes.get(id) else return false
  dish.is_isolation and dish.parent is some(parent) and @flags_of(parent).has(finding)
}

// Each is greater than the last, so none is there twice.
spec fn is_by_number(findings: [FindingId]) -> Bool {
  every later, finding in findings {
    every earlier in 0..later { findings[earlier] < finding }
  }
}

spec fn Report.is_on_shelf(self, id: Int) -> Bool {
  @covers(id) and @lineage.dishes.get(id) is some(dish) and dish.gone is none
}

spec fn Report.first_heading_that_fits(self, id: Int) -> Heading {
  if @is_contaminated(id) { return :contaminated }
  if @flags_of(id).size > 0 { return :suspect }
  if any finding in 0..@lineage.findings.size { @is_watched_for(id, finding) } { return :watched }
  :not_flagged
}

spec fn Report.is_under(self, id: Int, heading: Heading) -> Bool {
  @is_on_shelf(id) and @first_heading_that_fits(id) == heading
}

spec fn Report.dishes_under(self, heading: Heading) -> [Int] {
  range_list(0, @lineage.dishes.size).filter(id => @is_under(id, heading))
}
