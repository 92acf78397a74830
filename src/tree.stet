// Draws a lineage as a family tree.
part tree_lemmas

import ./lineage { DishId, Lineage }

// A deeper branch is continued in a section of its own, so that a culture that has been transferred
// a hundred times still fits the terminal.
const generations_per_section = 10

// A row that's waiting to be drawn. `indent` has the vertical bars of the branches that pass by it.
type Row { id: DishId, indent: Text, is_last_child: Bool, depth: Int }

type Drawing {
  lineage: read Lineage,
  children: List<List<DishId>>,
  rows: List<Row> = [],  // This is a stack.
  to_continue: Deque<DishId> = Deque(),
  text: Text = "",
  drawn: ProofOnly<List<DishId>> = proof_only([]),  // The dish of each row in the text.
}
  claim @lineage.are_children(@children)

// Draws one row for `top` and for each of its descendants, or for every dish if there's no top.
// An empty line follows each section.
pub fn draw(lineage: Lineage, top: DishId?, describe: fn(DishId) -> Text) -> Text {
  Drawing(lineage, top, describe).text
}

fn Drawing.new(lineage: Lineage, top: DishId?, describe: fn(DishId) -> Text) -> Drawing {
  claim every id: DishId {
    result.drawn.count_of(id) == if lineage.is_covered(top, id) { 1 } else { 0 }
  }

  var drawing = Drawing { lineage, children: lineage.children() }
  for next in 0..lineage.dishes.size {
    invariant every id: DishId {
      drawing.surplus(id) == one_if(id < next and is_at_margin(lineage, top, id))
    }

    if is_at_margin(lineage, top, next) { drawing.add_family(next, describe) }
  }

  prove every id: DishId {
    drawing.drawn.count_of(id) == one_if(lineage.is_covered(top, id))
  } by {
    only_the_covered_are_drawn(drawing, top, id)
  }

  drawing
}

fn is_at_margin(lineage: Lineage, top: DishId?, id: DishId) -> Bool {
  if top is none { lineage.dishes[id].parent is none } else { top == id }
}

fn Drawing.add_family(edit self, top: DishId, describe: fn(DishId) -> Text) {
  claim @lineage == old @lineage and @rows.is_empty() and @to_continue.is_empty()
  claim every id: DishId { @surplus(id) == (old self).surplus(id) + one_if(id == top) }

  @add_row("", "", top, describe)
  @add_descendants(top, describe)
  while @to_continue.pop_front() is some(next) {
    invariant every id: DishId { @surplus(id) == (old self).surplus(id) + one_if(id == top) }

    @text.add("{@lineage.dishes[next].name}, continued\n")
    @add_descendants(next, describe)
  }
}

// Draws the rest of a section, below its heading.
fn Drawing.add_descendants(edit self, top: DishId, describe: fn(DishId) -> Text) {
  claim @lineage == old @lineage and @rows.is_empty()
  claim every id: DishId {
    @surplus(id) == (old self).surplus(id) + one_if(@lineage.parent_of(id) == top)
  }

  @push_children(top, "", 1)
  while @rows.pop() is some(row) {
    invariant every id: DishId {
      @surplus(id) == (old self).surplus(id) + one_if(@lineage.parent_of(id) == top)
    }

    (branch, below) = if row.is_last_child { ("└─ ", "   ") } else { ("├─ ", "│  ") }
    @add_row(row.indent, branch, row.id, describe)
    if row.depth < generations_per_section {
      @push_children(row.id, "{row.indent}{below}", row.depth + 1)
    } else if not @children[row.id].is_empty() {
      @text.add("{row.indent}{below}└─ (continued below)\n")
      @to_continue.push_back(row.id)
    }
  }

  @text.add("\n")
}

fn Drawing.add_row(edit self, indent: Str, branch: Str, id: DishId, describe: fn(DishId) -> Text) {
  @text.add("{indent}{branch}{describe(id)}\n")
  @drawn = proof_only(@drawn + [id])
}

fn Drawing.push_children(edit self, parent: DishId, indent: Str, depth: Int) {
  claim identical(self, Drawing { ..old self, rows: @rows })
  claim every id: DishId {
    @rows.count(row => row.id == id)
      == (old @rows).count(row => row.id == id) + one_if(@lineage.parent_of(id) == parent)
  }

  children = @children[parent]
  for at, child in reverse children {
    invariant every id: DishId {
      @rows.count(row => row.id == id)
        == (old @rows).count(row => row.id == id) + children[at..].count_of(id)
    }

    @rows.push(Row { id: child, indent, is_last_child: at == children.size - 1, depth })
  }
}
