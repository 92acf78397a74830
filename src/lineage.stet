// The ancestry of a collection of dishes, with no mistakes left in it.
import time { Date }
import ./dish_name

// These are positions in a Lineage's two lists.
pub type DishId = Size
pub type FindingId = Size

pub data Dish {
  name: Text,
  parent: DishId?,
  date: Date,
  is_isolation: Bool,
  gone: Date?,  // The day that it was thrown out or used up.
}

// The name that it shares with its batch mates, or its own if it was made alone. It's cut from the
// dish's name each time, since storing it in every dish makes a large tree 3% slower.
pub fn Dish.batch_name(self) -> Str { dish_name.batch_name_of(@name) }

// A start is a clean isolation or a founder. No flag crosses into or out of its branch, and a watch
// goes by the nearest start at or above a dish.
pub spec fn Dish.is_start(self) -> Bool { @is_isolation or @parent is none }

// A dish was found contaminated. The note may be empty.
pub data Finding { dish: DishId, date: Date, line: Int, note: Text }

pub data Lineage { dishes: List<Dish>, findings: List<Finding> }
  where parents_come_first(dishes), findings.all(finding => finding.dish < dishes.size)

// This rules out missing parents and circular ancestry.
pub fn parents_come_first(dishes: [Dish]) -> Bool {
  every id, dish in dishes { dish.parent is not some(parent) or parent < id }
}

// A label gives all of its dishes one parent and one isolation mark.
pub spec fn batch_mates_agree(dishes: [Dish]) -> Bool {
  every dish in dishes {
    every mate in dishes {
      if dish.batch_name() == mate.batch_name() {
        dish.parent == mate.parent and dish.is_isolation == mate.is_isolation
      }
    }
  }
}

pub spec fn Lineage.parent_of(self, id: Int) -> Int? { @dishes.get(id)?.parent }

pub spec fn Lineage.are_children(self, children: [List<DishId>]) -> Bool {
  children.size == @dishes.size and every parent, listed in children {
    every id: DishId {
      listed.count_of(id) == if @parent_of(id) == parent { 1 } else { 0 }
    }
  }
}

// The children of each dish, by its id.
pub fn Lineage.children(self) -> List<List<DishId>> {
  claim @are_children(result)

  var children = List.filled(@dishes.size, List<DishId>())
  for next, dish in @dishes {
    invariant every parent, listed in children {
      every id: DishId {
        listed.count_of(id) == if id < next and @parent_of(id) == parent { 1 } else { 0 }
      }
    }

    if dish.parent is some(parent) { children[parent].push(next) }
  }

  children
}

// The name has to be just as the tree prints it.
pub fn Lineage.find_dish(self, name: Str) -> DishId? {
  claim (result is not none) == any dish in @dishes { dish.name == name }
  claim if result is some(id) { id < @dishes.size and @dishes[id].name == name }

  @dishes.find_where(dish => dish.name == name)
}

// Plain ancestry, in which a dish counts as its own descendant.
pub spec fn descends(dishes: [Dish], id: Int, ancestor: Int) -> Bool {
  decreases max(id, 0)
  claim if result { ancestor <= id }

  if id == ancestor { return true }
  dish = dishes.get(id) else return false
  dish.parent is some(parent) and parent < id and descends(dishes, parent, ancestor)
}

// A report covers `top` and its descendants, or every dish if there's no top.
pub spec fn Lineage.is_covered(self, top: DishId?, id: Int) -> Bool {
  0 <= id < @dishes.size and (top is not some(ancestor) or descends(@dishes, id, ancestor))
}

// For each dish, whether it's covered. One pass is enough, because parents come first.
pub fn Lineage.covered_from(self, top: DishId?) -> List<Bool> {
  claim result.size == @dishes.size
  claim every id, is_covered in result { is_covered == @is_covered(top, id) }

  var covered = List<Bool>()
  for id, dish in @dishes {
    covered.push(top is none or top == id or (dish.parent is some(parent) and covered[parent]))
  }

  covered
}
