// Finds the findings that share a dish's last clean isolation. They needn't flag the dish, but they
// cast doubt on the isolation that it came from.
import ./lineage { Dish, DishId, FindingId, Lineage, parents_come_first }

pub type Watch {
  last_isolations: List<DishId?>,       // For each dish.
  by_isolation: List<List<FindingId>>,  // For each dish, the findings whose last isolation it is.
}

// The dish itself if it's a clean isolation, or else its nearest ancestor that is one.
pub spec fn last_isolation(dishes: [Dish], id: Int) -> Int? {
  decreases max(id, 0)

  dish = try dishes.get(id)
  if dish.is_isolation { return id }
  if dish.parent is some(parent) and parent < id { last_isolation(dishes, parent) } else { none }
}

pub spec fn is_near(lineage: Lineage, id: Int, finding: Int) -> Bool {
  lineage.findings.get(finding) is some(found)
    and last_isolation(lineage.dishes, id) is some(isolation)
    and last_isolation(lineage.dishes, found.dish) == isolation
}

pub spec fn Watch.is_of(self, lineage: Lineage) -> Bool {
  @last_isolations.size == lineage.dishes.size
    and @by_isolation.size == lineage.dishes.size
    and (every id, isolation in @last_isolations {
      isolation == last_isolation(lineage.dishes, id)
    })
    and every isolation, listed in @by_isolation {
      every finding: FindingId {
        listed.has(finding)
          == (lineage.findings.get(finding) is some(found)
            and last_isolation(lineage.dishes, found.dish) == isolation)
      }
    }
}

pub fn Watch.new(lineage: Lineage) -> Watch {
  claim result.is_of(lineage)

  last_isolations = find_last_isolations(lineage.dishes)
  var by_isolation = List.filled(lineage.dishes.size, List<FindingId>())
  for next, finding in lineage.findings {
    if last_isolations[finding.dish] is some(isolation) { by_isolation[isolation].push(next) }
  }

  Watch { last_isolations, by_isolation }
}

// The findings in dishes that have the same last isolation as this one, by number.
pub fn Watch.findings_near(self, id: DishId) -> [FindingId] {
  isolation = @last_isolations[id] else return []
  @by_isolation[isolation]
}

// One pass is enough, because parents come first.
fn find_last_isolations(dishes: [Dish]) -> List<DishId?> {
  require parents_come_first(dishes)
  claim result.size == dishes.size
  claim every id, isolation in result { isolation == last_isolation(dishes, id) }

  var isolations = List<DishId?>()
  for id, dish in dishes {
    if dish.is_isolation {
      isolations.push(id)
    } else if dish.parent is some(parent) {
      isolations.push(isolations[parent])
    } else {
      isolations.push(none)
    }
  }

  isolations
}
