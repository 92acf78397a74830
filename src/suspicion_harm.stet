// What must never happen to a grower. These claims are about the flags themselves, and don't use
// the rule's words, so they would catch a mistake that the rule and the code share.
part of suspicion

// A dish that was found contaminated never looks safe, even if it was declared clean.
pub proof fn a_found_dish_is_flagged(lineage: Lineage, finding: FindingId) {
  require finding < lineage.findings.size
  claim assess(lineage).flags[lineage.findings[finding].dish].has(finding)
}

// Nor does an ordinary transfer from a flagged dish.
pub proof fn only_an_isolation_sheds_a_flag(lineage: Lineage, id: DishId, finding: FindingId) {
  require id < lineage.dishes.size
  claim if lineage.dishes[id].parent is some(parent) and not lineage.dishes[id].is_isolation {
    if assess(lineage).flags[parent].has(finding) { assess(lineage).flags[id].has(finding) }
  }
}

// Nor does the dish that it may have come from, unless one of the two was declared clean.
pub proof fn only_an_isolation_spares_a_parent(lineage: Lineage, id: DishId, finding: FindingId) {
  require id < lineage.dishes.size, finding < lineage.findings.size
  claim if lineage.dishes[id].parent is some(parent) and assess(lineage).flags[id].has(finding) {
    assess(lineage).flags[parent].has(finding)
      or lineage.dishes[id].is_isolation
      or lineage.dishes[parent].is_isolation
  }

  only_an_isolation_stops_the_way_back(lineage.dishes, lineage.findings[finding].dish)
}

proof fn only_an_isolation_stops_the_way_back(dishes: [Dish], found: DishId) {
  require parents_come_first(dishes), found < dishes.size
  decreases found
  claim if dishes[origin_of(dishes, found)].parent is some(parent) {
    dishes[origin_of(dishes, found)].is_isolation or dishes[parent].is_isolation
  }

  if dishes[found].parent is some(parent) { only_an_isolation_stops_the_way_back(dishes, parent) }
}

// Nobody throws a dish out for a finding in another family, or beyond a clean isolation: a flagged
// dish and the dish that was found are on the same side of every founder and isolation.
pub proof fn no_flag_crosses_a_start(
  lineage: Lineage,
  start: DishId,
  id: DishId,
  finding: FindingId,
) {
  require start < lineage.dishes.size, id < lineage.dishes.size, finding < lineage.findings.size
  require lineage.dishes[start].is_start()
  claim if assess(lineage).flags[id].has(finding) {
    descends(lineage.dishes, id, start)
      == descends(lineage.dishes, lineage.findings[finding].dish, start)
  }

  spec found = lineage.findings[finding].dish
  spec origin = origin_of(lineage.dishes, found)
  origin_reaches_trace(lineage.dishes, found, found)
  forward_keeps_its_side(lineage.dishes, start, origin, found)

  // Both dishes are reached forward from the origin, so both are on its side.
  forward_keeps_its_side(lineage.dishes, start, origin, id)
}

proof fn forward_keeps_its_side(dishes: [Dish], start: DishId, from: Int, id: Int) {
  require start < dishes.size, dishes[start].is_start()
  decreases max(id, 0)
  claim if reaches_forward(dishes, from, id) {
    descends(dishes, id, start) == descends(dishes, from, start)
  }

  if dishes.get(id) is some(dish) and dish.parent is some(parent) and parent < id {
    forward_keeps_its_side(dishes, start, from, parent)
  }
}

// A slip in a date can't hide a suspect dish, or condemn a good one.
pub proof fn dates_never_change_a_flag(
  first: Lineage,
  second: Lineage,
  id: DishId,
  finding: FindingId,
) {
  require have_same_ancestry(first.dishes, second.dishes), id < first.dishes.size
  require finding < first.findings.size, finding < second.findings.size
  require first.findings[finding].dish == second.findings[finding].dish
  claim assess(first).flags[id].has(finding) == assess(second).flags[id].has(finding)

  spec found = first.findings[finding].dish
  prove every turn in 0..first.dishes.size {
    reaches_back(first.dishes, found, turn) == reaches_back(second.dishes, found, turn)
      and reaches_forward(first.dishes, turn, id) == reaches_forward(second.dishes, turn, id)
  }
}

spec fn have_same_ancestry(first: [Dish], second: [Dish]) -> Bool {
  first.size == second.size and every id, dish in first {
    dish.parent == second[id].parent and dish.is_isolation == second[id].is_isolation
  }
}

// Throwing a dish out clears no other dish, and condemns none.
pub proof fn being_gone_never_changes_a_flag(
  first: Lineage,
  second: Lineage,
  id: DishId,
  finding: FindingId,
) {
  require first.findings == second.findings, first.dishes.size == second.dishes.size
  require every at, dish in first.dishes {
    second.dishes[at] == Dish { ..dish, gone: second.dishes[at].gone }
  }

  require id < first.dishes.size
  claim assess(first).flags[id].has(finding) == assess(second).flags[id].has(finding)

  if finding < first.findings.size { dates_never_change_a_flag(first, second, id, finding) }
}
