// Why the walk leaves a dish out just when there's a cycle. None of this is built into the program.
part of linking

proof fn only_a_cycle_is_left_out(linker: Linker, transfers: [Transfer], walked: Walk) {
  require linker.has_dishes_of(transfers), walk.is_walk_of(walked, linker.parent_ids())
  claim walked.positions.has(none) == has_cycle(transfers)

  if walked.positions.has(none) {
    // The dishes that are left out contain a cycle.
    spec names =
      linker.drafts.map(draft => draft.name).filter(name => is_left_out(linker, walked, name))
    prove every id, draft in linker.drafts {
      names.has(draft.name) == (walked.positions[id] is none)
    }

    prove every name in names { comes_from_one_of(transfers, name, names) }
  } else {
    prove every names: List<Text> { not contains_cycle(transfers, names) } by {
      a_cycle_is_left_out(linker, transfers, walked, names)
    }
  }
}

spec fn is_left_out(linker: Linker, walked: Walk, name: Text) -> Bool {
  linker.ids.get(name) is some(id) and id < walked.positions.size and walked.positions[id] is none
}

proof fn a_cycle_is_left_out(linker: Linker, transfers: [Transfer], walked: Walk, names: [Text]) {
  require linker.has_dishes_of(transfers), walk.is_walk_of(walked, linker.parent_ids())
  claim if contains_cycle(transfers, names) { walked.positions.has(none) }

  if contains_cycle(transfers, names) {
    // Any one of its dishes will do. A label makes it, so it has a draft.
    prove comes_from_one_of(transfers, names[0], names) and linker.ids.has(names[0])
    spec id = linker.ids[names[0]]
    if walked.positions[id] is some(at) {
      none_of_a_cycle_is_visited(linker, transfers, walked, names, at)
    }
  }
}

// Its parent would have been visited earlier, and so on without end.
proof fn none_of_a_cycle_is_visited(
  linker: Linker,
  transfers: [Transfer],
  walked: Walk,
  names: [Text],
  at: Size,
) {
  require linker.has_dishes_of(transfers), walk.is_walk_of(walked, linker.parent_ids())
  require contains_cycle(transfers, names), at < walked.order.size
  decreases at
  claim not names.has(linker.drafts[walked.order[at]].name)

  spec id = walked.order[at]
  if linker.parent_ids()[id] is some(parent) and walked.positions[parent] is some(earlier) {
    none_of_a_cycle_is_visited(linker, transfers, walked, names, earlier)
  }
}
