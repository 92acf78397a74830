// What counts as a mistake, and what the tree owes to the labels, as the claims state them. None of
// this is built into the program.
part of linking

spec fn is_duplicate(transfers: [Transfer], index: Int) -> Bool {
  0 <= index < transfers.size
    and any earlier in 0..index { transfers[earlier].made.name == transfers[index].made.name }
}

spec fn has_duplicate(transfers: [Transfer]) -> Bool {
  any index in 0..transfers.size { is_duplicate(transfers, index) }
}

spec fn is_reported(problems: [Problem], mention: Mention) -> Bool {
  any problem in problems { problem.at == mention.at }
}

// Some label makes the dish, on this date or before it.
spec fn is_made_by(transfers: [Transfer], name: Text, date: Date) -> Bool {
  any transfer in transfers { transfer.makes(name) and transfer.date <= date }
}

// Only the first label that names the dish counts.
spec fn gone_on(removals: [Removal], name: Text) -> Date? {
  claim (result is not none) == any removal in removals { removal.names(name) }

  last = removals.last() else return none
  gone_on(removals[..removals.size - 1], name) else if last.names(name) { last.date } else { none }
}

spec fn is_gone_before(removals: [Removal], name: Text, date: Date) -> Bool {
  gone_on(removals, name) is some(day) and day < date
}

spec fn has_bad_parent(labels: Labels, transfer: Transfer) -> Bool {
  transfer.parent is some(parent)
    and (not is_made_by(labels.transfers, parent.name, transfer.date)
      or is_gone_before(labels.removals, parent.name, transfer.date))
}

// It names a dish that hadn't been made by its date, or that an earlier label says is gone.
spec fn is_bad_removal(labels: Labels, index: Int) -> Bool {
  removal = labels.removals.get(index) else return false
  any name: Text {
    removal.names(name)
      and (not is_made_by(labels.transfers, name, removal.date)
        or gone_on(labels.removals[..index], name) is not none)
  }
}

spec fn has_bad_dish(transfers: [Transfer], finding: notation.Finding) -> Bool {
  not is_made_by(transfers, finding.dish.name, finding.date)
}

// Any mistake other than a cycle.
spec fn has_bad_label(labels: Labels) -> Bool {
  labels.problems.size > 0
    or has_duplicate(labels.transfers)
    or (any transfer in labels.transfers { has_bad_parent(labels, transfer) })
    or (any index in 0..labels.removals.size { is_bad_removal(labels, index) })
    or any finding in labels.findings { has_bad_dish(labels.transfers, finding) }
}

// Each of these dishes comes from one of them, so going back from them never ends. They may include
// a cycle's descendants.
spec fn contains_cycle(transfers: [Transfer], names: [Text]) -> Bool {
  names.size > 0 and every name in names { comes_from_one_of(transfers, name, names) }
}

spec fn comes_from_one_of(transfers: [Transfer], name: Text, names: [Text]) -> Bool {
  any transfer in transfers {
    transfer.makes(name) and transfer.parent is some(parent) and names.has(parent.name)
  }
}

spec fn has_cycle(transfers: [Transfer]) -> Bool {
  any names: List<Text> { contains_cycle(transfers, names) }
}

spec fn reports_each_bad_label(problems: [Problem], labels: Labels) -> Bool {
  transfers = labels.transfers
  (every malformed in labels.problems { problems.has(malformed) })
    and (every index, transfer in transfers {
      if is_duplicate(transfers, index) { is_reported(problems, transfer.made) }
    })
    and (every transfer in transfers {
      if transfer.parent is some(parent) and has_bad_parent(labels, transfer) {
        is_reported(problems, parent)
      }
    })
    and (every index, removal in labels.removals {
      if is_bad_removal(labels, index) { is_reported(problems, removal.dish) }
    })
    and every finding in labels.findings {
      if has_bad_dish(transfers, finding) { is_reported(problems, finding.dish) }
    }
}

spec fn is_named(dishes: [Dish], id: DishId, mention: Mention) -> Bool {
  id < dishes.size and dishes[id].name == mention.name
}

// The dish names this label, and has the name, date, isolation mark and parent that it gives.
spec fn is_dish_of(dishes: [Dish], dish: Dish, label: Transfer) -> Bool {
  label.makes(dish.name)
    and dish.batch_name() == label.made.name
    and dish.date == label.date
    and dish.is_isolation == label.is_isolation
    and match label.parent {
      none => dish.parent is none
      some(mention) => dish.parent is some(parent) and is_named(dishes, parent, mention)
    }
}

spec fn is_finding_of(dishes: [Dish], finding: Finding, label: notation.Finding) -> Bool {
  is_named(dishes, finding.dish, label.dish)
    and finding.date == label.date
    and finding.line == label.dish.at.line
    and finding.note == label.note
}

spec fn invents_no_dish(dishes: [Dish], transfers: [Transfer]) -> Bool {
  every dish in dishes {
    any label in transfers { is_dish_of(dishes, dish, label) }
  }
}

spec fn loses_no_dish(dishes: [Dish], transfers: [Transfer]) -> Bool {
  every label in transfers {
    every name: Text {
      if label.makes(name) {
        any dish in dishes { dish.name == name and is_dish_of(dishes, dish, label) }
      }
    }
  }
}

spec fn repeats_no_dish(dishes: [Dish]) -> Bool {
  every later, dish in dishes {
    every earlier in 0..later { dishes[earlier].name != dish.name }
  }
}

spec fn is_tree_of(lineage: Lineage, labels: Labels) -> Bool {
  invents_no_dish(lineage.dishes, labels.transfers)
    and loses_no_dish(lineage.dishes, labels.transfers)
    and repeats_no_dish(lineage.dishes)
    and (every dish in lineage.dishes { dish.gone == gone_on(labels.removals, dish.name) })
    and lineage.findings.size == labels.findings.size
    and every id, finding in lineage.findings {
      is_finding_of(lineage.dishes, finding, labels.findings[id])
    }
}
