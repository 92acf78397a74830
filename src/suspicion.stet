// Decides which dishes each finding puts under suspicion.
import ./lineage { Dish, DishId, FindingId, Lineage }

pub data Suspicion {
  origins: List<DishId>,         // For each finding, the oldest dish that it reaches back to.
  flags: List<List<FindingId>>,  // For each dish, the findings that reach it, its own included.
}

pub fn assess(lineage: Lineage) -> Suspicion {
  oldest = oldest_suspects(lineage.dishes)
  origins = lineage.findings.map(finding => oldest[finding.dish])
  var flags = flags_at_origins(origins, lineage.dishes.size)
  spread_forward(lineage.dishes, edit flags)
  Suspicion { origins, flags }
}

// For each dish, the oldest one that a finding in it would reach back to.
fn oldest_suspects(dishes: [Dish]) -> List<DishId> {
  var oldest = List<DishId>()
  for id, dish in dishes {
    if dish.parent is some(parent) and not dish.is_isolation and not dishes[parent].is_isolation {
      oldest.push(oldest[parent])
    } else {
      oldest.push(id)
    }
  }

  oldest
}

fn flags_at_origins(origins: [DishId], dish_count: Size) -> List<List<FindingId>> {
  var flags = List.filled(dish_count, List<FindingId>())
  for finding, origin in origins { flags[origin].push(finding) }
  flags
}

// One pass is enough, because parents come first.
fn spread_forward(dishes: [Dish], edit flags: List<List<FindingId>>) {
  for id, dish in dishes {
    if dish.parent is some(parent) and not dish.is_isolation {
      flags[id] = flags[parent] + flags[id]
    }
  }
}
