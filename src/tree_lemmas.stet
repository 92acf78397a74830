// Why the tree has one row for each covered dish. None of this is built into the program.
part of tree

spec fn one_if(condition: Bool) -> Int {
  if condition { 1 } else { 0 }
}

// How many more rows a dish has than its parent, counting those that are still to come from the
// stack or from a continued section. Only beginning a family changes this, and only for its top.
spec fn Drawing.surplus(self, id: Int) -> Int {
  rows = @drawn.count(drawn => drawn == id) + @rows.count(row => row.id == id)
  parent = @lineage.parent_of(id) else return rows
  rows + @to_continue.count(top => top == parent) - @drawn.count(drawn => drawn == parent)
}

proof fn only_the_covered_are_drawn(drawing: Drawing, top: DishId?, id: DishId) {
  spec lineage = drawing.lineage

  require drawing.rows.is_empty(), drawing.to_continue.is_empty()
  require every other: DishId {
    drawing.surplus(other)
      == one_if(other < lineage.dishes.size and is_at_margin(lineage, top, other))
  }

  decreases id

  claim drawing.drawn.count_of(id) == one_if(lineage.is_covered(top, id))

  if lineage.dishes.get(id)?.parent is some(parent) {
    only_the_covered_are_drawn(drawing, top, parent)
  }
}
