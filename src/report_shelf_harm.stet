// What must never happen to a grower who pulls dishes by the shelf's list. These claims don't use
// the rule's words, so they would catch a mistake that the rule and the code share.
part of report

// No dish is overlooked or listed twice, and nobody looks for one that's gone or wasn't asked
// about.
pub proof fn each_dish_that_is_left_is_listed_once(report: Report, id: DishId) {
  require id < report.lineage.dishes.size
  claim if report.group(:contaminated) returns contaminated
      and report.group(:suspect) returns suspect
      and report.group(:watched) returns watched
      and report.group(:not_flagged) returns others {
    (contaminated + suspect + watched + others).count_of(id)
      == if report.covers(id) and report.lineage.dishes[id].gone is none { 1 } else { 0 }
  }
}

// A flagged dish is never listed as not flagged, and no other dish is listed as flagged.
pub proof fn a_heading_agrees_with_the_flags(report: Report, id: DishId) {
  claim every heading: Heading {
    if report.group(heading).has(id) {
      suspicion.assess(report.lineage).flags[id].is_empty() == (heading is :watched | :not_flagged)
    }
  }
}

// If a transfer from an isolation is contaminated, neither the isolation nor another transfer from
// it looks safe, even if the contaminated one is gone. A transfer here isn't itself an isolation.
pub proof fn a_bad_transfer_casts_doubt(
  report: Report,
  finding: FindingId,
  source: DishId,
  id: DishId,
) {
  spec lineage = report.lineage

  require finding < lineage.findings.size, source < lineage.dishes.size, id < lineage.dishes.size
  require lineage.dishes[source].is_isolation
  require is_transfer_from(lineage.dishes[lineage.findings[finding].dish], source)
  require id == source or is_transfer_from(lineage.dishes[id], source)

  claim not report.group(:not_flagged).has(id)

  // Both dishes have the source as their start.
  prove watch.start_of(lineage.dishes, source) == source
  prove watch.is_near(lineage, id, finding)
}

spec fn is_transfer_from(dish: Dish, source: DishId) -> Bool {
  dish.parent == source and not dish.is_isolation
}

// Nor does the dish that a contaminated one was made from, whatever either was declared to be.
pub proof fn a_bad_dish_casts_doubt_on_its_parent(report: Report, finding: FindingId, id: DishId) {
  spec lineage = report.lineage

  require finding < lineage.findings.size
  require lineage.dishes[lineage.findings[finding].dish].parent == id

  claim not report.group(:not_flagged).has(id)
}

// Nor does a dish that was made at the same sitting. Every lineage from `linking.link` meets the
// first requirement.
pub proof fn a_bad_dish_casts_doubt_on_its_batch(report: Report, finding: FindingId, id: DishId) {
  spec lineage = report.lineage

  require batch_mates_agree(lineage.dishes)
  require finding < lineage.findings.size, id < lineage.dishes.size
  require lineage.dishes[id].batch_name()
    == lineage.dishes[lineage.findings[finding].dish].batch_name()

  claim not report.group(:not_flagged).has(id)
}
