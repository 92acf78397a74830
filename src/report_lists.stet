// Works out the lists in each finding's section under the tree.
part of report

// For each finding, the dishes that it flags, other than the one that it was found in.
fn Report.suspects(self) -> List<List<DishId>> {
  claim result.size == @lineage.findings.size
  claim every finding, listed in result {
    every id: DishId {
      listed.has(id) == (@flags_of(id).has(finding) and id != @lineage.findings[finding].dish)
    }
  }

  var lists = List.filled(@lineage.findings.size, List<DishId>())
  for next, flags in @suspicion.flags {
    invariant every finding, listed in lists {
      every id: DishId {
        listed.has(id)
          == (id < next and @flags_of(id).has(finding) and id != @lineage.findings[finding].dish)
      }
    }

    add_to_lists(edit lists, flags.filter(finding => @found_in(finding) != next), next)
  }

  lists
}

// For each finding, the clean isolations that were made from a dish that it flags.
fn Report.stops(self) -> List<List<DishId>> {
  claim result.size == @lineage.findings.size
  claim every finding, listed in result {
    every id: DishId { listed.has(id) == @is_isolated_from(id, finding) }
  }

  var lists = List.filled(@lineage.findings.size, List<DishId>())
  for next, dish in @lineage.dishes {
    invariant every finding, listed in lists {
      every id: DishId {
        listed.has(id) == (id < next and @is_isolated_from(id, finding))
      }
    }

    if dish.is_isolation and dish.parent is some(parent) {
      add_to_lists(edit lists, @suspicion.flags[parent], next)
    }
  }

  lists
}

fn add_to_lists(edit lists: List<List<DishId>>, findings: [FindingId], added: DishId) {
  claim lists.size == old lists.size
  claim every finding, listed in lists {
    every id: DishId {
      listed.has(id) == ((old lists)[finding].has(id) or (id == added and findings.has(finding)))
    }
  }

  for next in findings { lists[next].push(added) }
}
