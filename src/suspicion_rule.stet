// The rule of suspicion, as the claims state it. None of this is built into the program.
part of suspicion

// The spec's rule, in three parts. First, suspicion reaches back from the dish that was found, only
// through transfers made after the last clean isolation.
spec fn reaches_back(dishes: [Dish], found: Int, id: Int) -> Bool {
  decreases max(found, 0)

  if id == found { return true }
  dish = dishes.get(found) else return false
  dish.parent is some(parent)
    and parent < found
    and not dish.is_isolation
    and not dishes[parent].is_isolation
    and reaches_back(dishes, parent, id)
}

// Then it reaches forward to descendants, and stops at any newer clean isolation.
spec fn reaches_forward(dishes: [Dish], from: Int, id: Int) -> Bool {
  decreases max(id, 0)

  if id == from { return true }
  dish = dishes.get(id) else return false
  dish.parent is some(parent)
    and parent < id
    and not dish.is_isolation
    and reaches_forward(dishes, from, parent)
}

spec fn is_reached(dishes: [Dish], found: Int, id: Int) -> Bool {
  any turn in 0..dishes.size {
    reaches_back(dishes, found, turn) and reaches_forward(dishes, turn, id)
  }
}

// Where `reaches_back` ends.
spec fn origin_of(dishes: [Dish], found: Int) -> Int {
  decreases max(found, 0)
  claim result <= found and (found < 0 or result >= 0)
  claim reaches_back(dishes, found, result)

  dish = dishes.get(found) else return found
  if dish.parent is some(parent)
      and parent < found
      and not dish.is_isolation
      and not dishes[parent].is_isolation {
    origin_of(dishes, parent)
  } else {
    found
  }
}

// Going forward from the origin reaches all that going forward from any dish on the way back does.
proof fn origin_is_enough(dishes: [Dish], found: Int) {
  require 0 <= found < dishes.size
  claim every id in 0..dishes.size {
    is_reached(dishes, found, id) == reaches_forward(dishes, origin_of(dishes, found), id)
  }

  prove every turn in 0..dishes.size {
    every id in 0..dishes.size {
      if reaches_back(dishes, found, turn) and reaches_forward(dishes, turn, id) {
        reaches_forward(dishes, origin_of(dishes, found), id)
      }
    }
  } by {
    // The origin reaches forward to the turn, and so to all that the turn does.
    origin_reaches_trace(dishes, found, turn)
  }
}

proof fn origin_reaches_trace(dishes: [Dish], found: Int, turn: Int) {
  decreases max(found, 0)
  claim if reaches_back(dishes, found, turn) {
    reaches_forward(dishes, origin_of(dishes, found), turn)
  }

  if dishes.get(found) is some(dish) and dish.parent is some(parent) and parent < found {
    origin_reaches_trace(dishes, parent, turn)
    origin_reaches_trace(dishes, parent, parent)
  }
}
