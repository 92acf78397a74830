// Decides which dishes each finding puts under suspicion.
part suspicion_rule, suspicion_harm

import ./lineage { Dish, DishId, FindingId, Lineage, descends, parents_come_first }

pub data Suspicion {
  origins: List<DishId>,         // For each finding, the oldest dish that it reaches back to.
  flags: List<List<FindingId>>,  // For each dish, the findings that reach it, its own included.
}

pub fn assess(lineage: Lineage) -> Suspicion {
  claim result.flags.size == lineage.dishes.size
  claim result.origins.size == lineage.findings.size
  claim every finding, origin in result.origins {
    origin == origin_of(lineage.dishes, lineage.findings[finding].dish)
  }

  // A dish is flagged by exactly the findings that reach it.
  claim every id, flags in result.flags {
    every finding: FindingId {
      flags.has(finding)
        == (finding < lineage.findings.size
          and is_reached(lineage.dishes, lineage.findings[finding].dish, id))
    }
  }

  oldest = oldest_suspects(lineage.dishes)
  origins = lineage.findings.map(finding => oldest[finding.dish])
  flags = spread_forward(lineage.dishes, origins)
  prove every found in 0..lineage.dishes.size {
    every id in 0..lineage.dishes.size {
      is_reached(lineage.dishes, found, id)
        == reaches_forward(lineage.dishes, origin_of(lineage.dishes, found), id)
    }
  } by {
    origin_is_enough(lineage.dishes, found)
  }

  Suspicion { origins, flags }
}

// For each dish, the oldest one that a finding in it would reach back to.
fn oldest_suspects(dishes: [Dish]) -> List<DishId> {
  require parents_come_first(dishes)
  claim result.size == dishes.size
  claim every id, origin in result { origin == origin_of(dishes, id) }

  var oldest = List<DishId>()
  for id, dish in dishes {
    if dish.parent is some(parent) and not dish.is_isolation and not dishes[parent].is_isolation {
      oldest.push(oldest[parent])
    } else {
      oldest.push(id)
    }
  }

  oldest
}

// For each dish, the findings that have it as their origin.
fn findings_by_origin(origins: [DishId], dish_count: Size) -> List<List<FindingId>> {
  claim result.size == dish_count
  claim every id, findings in result {
    every finding: FindingId {
      findings.has(finding) == (finding < origins.size and origins[finding] == id)
    }
  }

  var by_origin = List.filled(dish_count, List<FindingId>())
  for next, origin in origins { by_origin[origin].push(next) }

  by_origin
}

// One pass is enough, because parents come first.
fn spread_forward(dishes: [Dish], origins: [DishId]) -> List<List<FindingId>> {
  require parents_come_first(dishes)
  claim result.size == dishes.size
  claim every id, findings in result { are_flags_of(findings, dishes, origins, id) }

  starting = findings_by_origin(origins, dishes.size)
  var flags = List<List<FindingId>>()
  for id, dish in dishes {
    invariant flags.size == id

    // The flags so far are final, so a child can take its parent's.
    invariant every at, findings in flags { are_flags_of(findings, dishes, origins, at) }

    if dish.parent is some(parent) and not dish.is_isolation {
      flags.push(flags[parent] + starting[id])
    } else {
      flags.push(starting[id])
    }
  }

  flags
}

spec fn are_flags_of(findings: [FindingId], dishes: [Dish], origins: [DishId], id: Int) -> Bool {
  every finding: FindingId {
    findings.has(finding)
      == (finding < origins.size and reaches_forward(dishes, origins[finding], id))
  }
}
