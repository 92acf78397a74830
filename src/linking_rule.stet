// What counts as a mistake, and what the tree owes to the labels, as the claims state them. None of
// this is built into the program.
part of linking

spec fn is_duplicate(transfers: [Transfer], index: Int) -> Bool {
  0 <= index < transfers.size
    and any earlier in 0..index { transfers[earlier].made.name == transfers[index].made.name }
}

spec fn has_duplicate(transfers: [Transfer]) -> Bool {
  any index in 0..transfers.size { is_duplicate(transfers, index) }
}

spec fn is_reported(problems: [Problem], mention: Mention) -> Bool {
  any problem in problems { problem.at == mention.at }
}

// Some label makes the dish that's mentioned, on this date or before it.
spec fn is_made_by(transfers: [Transfer], mention: Mention, date: Date) -> Bool {
  any transfer in transfers { transfer.makes(mention.name) and transfer.date <= date }
}

spec fn has_bad_parent(transfers: [Transfer], transfer: Transfer) -> Bool {
  transfer.parent is some(parent) and not is_made_by(transfers, parent, transfer.date)
}

spec fn has_bad_dish(transfers: [Transfer], finding: notation.Finding) -> Bool {
  not is_made_by(transfers, finding.dish, finding.date)
}

// Any mistake other than a cycle.
spec fn has_bad_label(labels: Labels) -> Bool {
  labels.problems.size > 0
    or has_duplicate(labels.transfers)
    or (any transfer in labels.transfers { has_bad_parent(labels.transfers, transfer) })
    or any finding in labels.findings { has_bad_dish(labels.transfers, finding) }
}

// Each of these dishes comes from one of them, so going back from them never ends. They may include
// a cycle's descendants.
spec fn is_circle(transfers: [Transfer], names: [Text]) -> Bool {
  names.size > 0 and every name in names { comes_from_one_of(transfers, name, names) }
}

spec fn comes_from_one_of(transfers: [Transfer], name: Text, names: [Text]) -> Bool {
  any transfer in transfers {
    transfer.makes(name) and transfer.parent is some(parent) and names.has(parent.name)
  }
}

spec fn has_circle(transfers: [Transfer]) -> Bool {
  any names: List<Text> { is_circle(transfers, names) }
}

spec fn reports_each_bad_label(problems: [Problem], labels: Labels) -> Bool {
  transfers = labels.transfers
  (every malformed in labels.problems { problems.has(malformed) })
    and (every index, transfer in transfers {
      if is_duplicate(transfers, index) { is_reported(problems, transfer.made) }
    })
    and (every transfer in transfers {
      if transfer.parent is some(parent) and has_bad_parent(transfers, transfer) {
        is_reported(problems, parent)
      }
    })
    and every finding in labels.findings {
      if has_bad_dish(transfers, finding) { is_reported(problems, finding.dish) }
    }
}

spec fn is_named(dishes: [Dish], id: DishId, mention: Mention) -> Bool {
  id < dishes.size and dishes[id].name == mention.name
}

// The dish has the name, the date, the isolation mark and the parent that this label gives it.
spec fn is_dish_of(dishes: [Dish], dish: Dish, label: Transfer) -> Bool {
  label.makes(dish.name)
    and dish.date == label.date
    and dish.is_isolation == label.is_isolation
    and match label.parent {
      none => dish.parent is none
      some(mention) => dish.parent is some(parent) and is_named(dishes, parent, mention)
    }
}

spec fn is_finding_of(dishes: [Dish], finding: Finding, label: notation.Finding) -> Bool {
  is_named(dishes, finding.dish, label.dish)
    and finding.date == label.date
    and finding.line == label.dish.at.line
    and finding.note == label.note
}

spec fn invents_no_dish(dishes: [Dish], transfers: [Transfer]) -> Bool {
  every dish in dishes {
    any label in transfers { is_dish_of(dishes, dish, label) }
  }
}

spec fn loses_no_dish(dishes: [Dish], transfers: [Transfer]) -> Bool {
  every label in transfers {
    every name: Text {
      if label.makes(name) {
        any dish in dishes { dish.name == name and is_dish_of(dishes, dish, label) }
      }
    }
  }
}

spec fn repeats_no_dish(dishes: [Dish]) -> Bool {
  every later, dish in dishes {
    every earlier in 0..later { dishes[earlier].name != dish.name }
  }
}

spec fn is_tree_of(lineage: Lineage, labels: Labels) -> Bool {
  invents_no_dish(lineage.dishes, labels.transfers)
    and loses_no_dish(lineage.dishes, labels.transfers)
    and repeats_no_dish(lineage.dishes)
    and lineage.findings.size == labels.findings.size
    and every id, finding in lineage.findings {
      is_finding_of(lineage.dishes, finding, labels.findings[id])
    }
}
