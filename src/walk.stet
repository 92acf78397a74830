// Puts dishes in the order of the printed tree: depth first, with siblings by date. Here a dish is
// just its index in the list of parents.
import time { Date }

pub data Walk {
  order: List<Size>,       // The dishes that were visited.
  positions: List<Size?>,  // For each dish, where it is in the order.
}

// A dish is left out if it doesn't descend from a founder, which takes a cycle.
pub fn depth_first(parents: [Size?], dates: [Date]) -> Walk {
  require dates.size == parents.size
  claim is_walk_of(result, parents)

  // The stack reverses what's put on it, so the newest siblings go on first.
  families = group_by_parent(parents, newest_first(dates))
  var stack = copy families.founders
  var order = List<Size>(), positions: List<Size?> = List.filled(parents.size, none)
  while stack.pop() is some(next) {
    invariant every id, position in positions {
      if position is some(at) {
        at < order.size and order[at] == id and is_visited_before(positions, parents[id], at)
      }
    }

    // The stack has each dish that's ready to be visited, once.
    invariant every id: Size {
      stack.count_of(id)
        == if id < parents.size
            and positions[id] is none
            and is_visited_before(positions, parents[id], order.size) {
              1
            } else {
              0
            }
    }

    positions[next] = order.size
    order.push(next)
    stack.extend(families.children[next])
  }

  Walk { order, positions }
}

// Each dish is visited once at most, after its parent, and is only left out if its parent is.
pub spec fn is_walk_of(walk: Walk, parents: [Size?]) -> Bool {
  walk.positions.size == parents.size
    and (every at, id in walk.order { id < parents.size and walk.positions[id] == at })
    and every id, position in walk.positions {
      match position {
        some(at) => at < walk.order.size
          and walk.order[at] == id
          and is_visited_before(walk.positions, parents[id], at)
        none => not is_visited_before(walk.positions, parents[id], walk.order.size)
      }
    }
}

// A founder has no parent to wait for.
pub spec fn is_visited_before(positions: [Size?], parent: Size?, limit: Int) -> Bool {
  id = parent else return true
  id < positions.size and positions[id] is some(at) and at < limit
}

fn newest_first(dates: [Date]) -> List<Size> {
  claim every id: Size {
    result.count_of(id) == if id < dates.size { 1 } else { 0 }
  }

  var ids = List<Size>()
  for next in 0..dates.size { ids.push(next) }

  ids.sort_by(id => dates[id])
  ids.reverse()
  ids
}

data Families { founders: List<Size>, children: List<List<Size>> }

fn group_by_parent(parents: [Size?], ids: [Size]) -> Families {
  claim result.children.size == parents.size
  claim are_children_of(result.founders, none, parents, ids)
  claim every parent, children in result.children {
    are_children_of(children, parent, parents, ids)
  }

  var founders = List<Size>(), children = List.filled(parents.size, List<Size>())
  for at, id in ids {
    invariant every parent, listed in children {
      are_children_of(listed, parent, parents, ids[..at])
    }

    if parents[id] is some(parent) { children[parent].push(id) } else { founders.push(id) }
  }

  Families { founders, children }
}

spec fn are_children_of(listed: [Size], parent: Int?, parents: [Size?], ids: [Size]) -> Bool {
  every id: Size {
    listed.count_of(id)
      == if id < parents.size and parents[id] == parent { ids.count_of(id) } else { 0 }
  }
}
