// What belongs on the shelf, as the claims state it. None of this is built into the program.
part of report

spec fn Report.is_on_shelf(self, id: Int) -> Bool {
  @covers(id) and @lineage.dishes.get(id) is some(dish) and dish.gone is none
}

spec fn Report.first_heading_that_fits(self, id: Int) -> Heading {
  if @is_contaminated(id) { return :contaminated }
  if @flags_of(id).size > 0 { return :suspect }
  if any finding in 0..@lineage.findings.size { @is_watched_for(id, finding) } { return :watched }
  :not_flagged
}

spec fn Report.is_under(self, id: Int, heading: Heading) -> Bool {
  @is_on_shelf(id) and @first_heading_that_fits(id) == heading
}

spec fn Report.dishes_under(self, heading: Heading) -> [Int] {
  range_list(0, @lineage.dishes.size).filter(id => @is_under(id, heading))
}
