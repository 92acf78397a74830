// Draws a lineage as a family tree.
import ./lineage { DishId, Lineage }

// A deeper branch is continued in a section of its own, so that a culture that has been transferred
// a hundred times still fits the terminal.
const generations_per_section = 10

// A row that's waiting to be drawn. `indent` has the lines of the branches that pass by it.
type Row { id: DishId, indent: Text, is_last_child: Bool, depth: Int }

type Drawing {
  children: List<List<DishId>>,
  rows: List<Row> = [],  // This is a stack.
  to_continue: Deque<DishId> = Deque(),
  text: Text = "",
}

// Draws one row for `top` and for each of its descendants, or for every dish if there's no top.
// An empty line follows each section.
pub fn draw(lineage: Lineage, top: DishId?, describe: fn(DishId) -> Text) -> Text {
  var drawing = Drawing { children: lineage.children() }
  for id, dish in lineage.dishes {
    is_at_margin = if top is none { dish.parent is none } else { top == id }
    if is_at_margin { drawing.add_family(lineage, id, describe) }
  }

  drawing.text
}

fn Drawing.add_family(edit self, lineage: Lineage, top: DishId, describe: fn(DishId) -> Text) {
  @add_section(describe(top), top, describe)
  while @to_continue.pop_front() is some(next) {
    @add_section("{lineage.dishes[next].name}, continued", next, describe)
  }
}

fn Drawing.add_section(edit self, heading: Str, top: DishId, describe: fn(DishId) -> Text) {
  @text.add("{heading}\n")
  @push_children(top, "", 1)
  while @rows.pop() is some(row) {
    (branch, below) = if row.is_last_child { ("└─ ", "   ") } else { ("├─ ", "│  ") }
    @text.add("{row.indent}{branch}{describe(row.id)}\n")
    if row.depth < generations_per_section {
      @push_children(row.id, "{row.indent}{below}", row.depth + 1)
    } else if not @children[row.id].is_empty() {
      @text.add("{row.indent}{below}└─ (continued below)\n")
      @to_continue.push_back(row.id)
    }
  }

  @text.add("\n")
}

fn Drawing.push_children(edit self, parent: DishId, indent: Str, depth: Int) {
  children = @children[parent]
  for at, id in reverse children {
    @rows.push(Row { id, indent, is_last_child: at == children.size - 1, depth })
  }
}
