// Finds the findings that share a dish's last clean isolation. They needn't flag the dish, but they
// cast doubt on the isolation that it came from.
import ./lineage { Dish, DishId, FindingId, Lineage, parents_come_first }

pub type Watch {
  last_isolations: List<DishId?>,       // For each dish.
  by_isolation: List<List<FindingId>>,  // For each dish, the findings whose last isolation it is.
}

pub fn Watch.new(lineage: Lineage) -> Watch {
  last_isolations = find_last_isolations(lineage.dishes)
  var by_isolation = List.filled(lineage.dishes.size, List<FindingId>())
  for next, finding in lineage.findings {
    if last_isolations[finding.dish] is some(isolation) { by_isolation[isolation].push(next) }
  }

  Watch { last_isolations, by_isolation }
}

// The findings in dishes that have the same last isolation as this one, by number.
pub fn Watch.findings_near(self, id: DishId) -> [FindingId] {
  isolation = @last_isolations[id] else return []
  @by_isolation[isolation]
}

// One pass is enough, because parents come first.
fn find_last_isolations(dishes: [Dish]) -> List<DishId?> {
  require parents_come_first(dishes)

  var isolations = List<DishId?>()
  for id, dish in dishes {
    if dish.is_isolation {
      isolations.push(id)
    } else if dish.parent is some(parent) {
      isolations.push(isolations[parent])
    } else {
      isolations.push(none)
    }
  }

  isolations
}
