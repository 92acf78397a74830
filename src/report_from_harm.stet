// What must never happen to a grower who looks at one branch, which is a dish and its descendants.
// These claims don't use the rule's words, so they would catch a mistake that the rule and the code
// share.
part of report

// The branch isn't cut short at an isolation or a gone dish, and no other dish gets into it.
pub proof fn a_branch_is_whole(lineage: Lineage, top: DishId, id: DishId) {
  require id < lineage.dishes.size
  claim if Report(lineage, top) returns report {
    if id == top {
      report.covered[id]
    } else {
      report.covered[id] == (lineage.dishes[id].parent is some(parent) and report.covered[parent])
    }
  }
}

// A dish doesn't look safer because the finding that casts doubt on it is in one that's left out.
pub proof fn choosing_a_branch_hides_no_doubt(
  lineage: Lineage,
  top: DishId,
  id: DishId,
  finding: FindingId,
) {
  require id < lineage.dishes.size
  claim if Report(lineage, top) returns branch and Report(lineage, none) returns whole {
    branch.suspicion.flags[id] == whole.suspicion.flags[id]
      and branch.watched_for(id).has(finding) == whole.watched_for(id).has(finding)
      and branch.heading_of(id) == whole.heading_of(id)
  }
}
