// Finds the findings that are near a dish. They needn't flag it, but they cast doubt on its start,
// which is its last clean isolation, or its founder if it has none.
import ./lineage { Dish, DishId, FindingId, Lineage, parents_come_first }

// A batch's dishes share one list, since a list for each could take 999 times the memory.
pub type Watch {
  pub readonly lineage: read Lineage,
  starts: List<DishId>,                    // For each dish.
  by_parent_start: List<List<FindingId>>,  // The findings, by the start of their dish's parent.
  by_batch: Map<Text, List<FindingId>>,    // The findings, by their dish's batch name.
}
  claim @starts.size == @lineage.dishes.size and @by_parent_start.size == @lineage.dishes.size
  claim every id, start in @starts { start == start_of(@lineage.dishes, id) }
  claim every start, listed in @by_parent_start {
    every finding: FindingId {
      listed.has(finding) == has_parent_start(@lineage, finding, start)
    }
  }
  claim every batch_name: Text {
    every finding: FindingId {
      (@by_batch.get(batch_name) is some(listed) and listed.has(finding))
        == is_in_batch(@lineage, finding, batch_name)
    }
  }

pub spec fn start_of(dishes: [Dish], id: Int) -> Int {
  decreases max(id, 0)
  claim result <= id and (id < 0 or result >= 0)
  claim if parents_come_first(dishes) and 0 <= id < dishes.size { dishes[result].is_start() }

  dish = dishes.get(id) else return id
  if dish.parent is some(parent) and parent < id and not dish.is_isolation {
    start_of(dishes, parent)
  } else {
    id
  }
}

// The dish's start is the contaminated dish's, or its parent's, or a batch mate of it.
pub spec fn is_near(lineage: Lineage, id: Int, finding: Int) -> Bool {
  found = lineage.findings.get(finding) else return false
  start = start_of(lineage.dishes, id)
  start == start_of(lineage.dishes, found.dish)
    or has_parent_start(lineage, finding, start)
    or (lineage.dishes.get(start) is some(dish)
      and is_in_batch(lineage, finding, dish.batch_name()))
}

spec fn has_parent_start(lineage: Lineage, finding: Int, start: Int) -> Bool {
  lineage.findings.get(finding) is some(found)
    and lineage.parent_of(found.dish) is some(parent)
    and start_of(lineage.dishes, parent) == start
}

spec fn is_in_batch(lineage: Lineage, finding: Int, batch_name: Text) -> Bool {
  lineage.findings.get(finding) is some(found)
    and lineage.dishes[found.dish].batch_name() == batch_name
}

pub fn Watch.new(lineage: Lineage) -> Watch {
  claim result.lineage == lineage

  starts = find_starts(lineage.dishes)
  var by_parent_start = List.filled(lineage.dishes.size, List<FindingId>())
  var by_batch = Map<Text, List<FindingId>>()
  for next, finding in lineage.findings {
    dish = lineage.dishes[finding.dish]
    if dish.parent is some(parent) { by_parent_start[starts[parent]].push(next) }
    by_batch.get_or_insert(dish.batch_name(), []).push(next)
  }

  Watch { lineage, starts, by_parent_start, by_batch }
}

// By number. A contaminated dish's own start needs no list: it's either the start of that dish's
// parent, or the dish itself, which is in its own batch.
pub fn Watch.findings_near(self, id: DishId) -> List<FindingId> {
  claim result.is_sorted()
  claim every finding: FindingId { result.has(finding) == is_near(@lineage, id, finding) }

  start = @starts[id]
  (@by_parent_start[start] + @findings_in_batch(start)).sorted()
}

// This is quick however many there are.
pub fn Watch.has_findings_near(self, id: DishId) -> Bool {
  claim result == any finding in 0..@lineage.findings.size { is_near(@lineage, id, finding) }

  start = @starts[id]
  not @by_parent_start[start].is_empty() or not @findings_in_batch(start).is_empty()
}

fn Watch.findings_in_batch(self, id: DishId) -> [FindingId] {
  findings = @by_batch.get(@lineage.dishes[id].batch_name()) else return []
  findings
}

// One pass is enough, because parents come first.
fn find_starts(dishes: [Dish]) -> List<DishId> {
  require parents_come_first(dishes)
  claim result.size == dishes.size
  claim every id, start in result { start == start_of(dishes, id) }

  var starts = List<DishId>()
  for id, dish in dishes {
    if dish.parent is some(parent) and not dish.is_isolation {
      starts.push(starts[parent])
    } else {
      starts.push(id)
    }
  }

  starts
}
