// Joins labels into a Lineage, or finds every reason that they don't make one.
import graph { Graph }
import time { Date }
import ./lineage { Dish, DishId, Finding, Lineage }
import ./notation { Labels, Mention, Problem, Transfer }

// The problems are in the order of the file.
pub data Refused { problems: List<Problem> }

// The dishes come out in the order of the printed tree: depth first, with siblings by date.
pub fn link(labels: Labels) -> Lineage {
  var linker = Linker { problems: labels.problems }
  for transfer in labels.transfers { linker.declare(transfer) }
  for transfer in labels.transfers {
    if transfer.parent is some(parent) { linker.check_mention(parent, transfer.date, "parent") }
  }

  for finding in labels.findings { linker.check_mention(finding.dish, finding.date, "dish") }
  linker.check_cycles()
  if not linker.problems.is_empty() {
    fail Refused { problems: linker.problems.sorted_by(each => (each.at.line, each.at.column)) }
  }

  dishes = linker.dishes_in_tree_order()
  Lineage { dishes, findings: link_findings(labels.findings, dishes) }
}

fn link_findings(findings: [notation.Finding], dishes: [Dish]) -> List<Finding> {
  var ids = Map<Text, DishId>()
  for id, dish in dishes { ids[dish.name] = id }
  findings.map(finding => Finding {
    dish: ids.get(finding.dish.name) else panic("a finding's dish was checked"),
    date: finding.date,
    line: finding.dish.at.line,
    note: finding.note,
  })
}

// A dish that may have a missing parent, or be its own ancestor.
type Draft { name: Text, transfer: Transfer }

// A position in a Linker's drafts, which are in the order of the file.
type DraftId = Size

type Linker {
  // By the name on the label, which a batch's dishes share.
  transfers: Map<Text, Transfer> = Map(),
  drafts: List<Draft> = [],
  ids: Map<Text, DraftId> = Map(),  // By the dish's own name.
  problems: List<Problem>,
}

fn Draft.line(self) -> Int { @transfer.made.at.line }

fn Linker.report(edit self, mention: Mention, message: Str) {
  @problems.push(Problem { at: mention.at, message })
}

fn Linker.declare(edit self, transfer: Transfer) {
  made = transfer.made
  if @transfers.get(made.name) is some(first) {
    @report(made, "duplicate name: {made.name} is already made on line {first.made.at.line}")
    return
  }

  @transfers[made.name] = transfer
  for name in transfer.dish_names() {
    @ids[name] = @drafts.size
    @drafts.push(Draft { name, transfer })
  }
}

fn Linker.why_missing(self, name: Str) -> Text {
  (label, _) = name.cut('.')
  transfer = @transfers.get(label) else return "no valid label makes a dish named {name}"
  made = match transfer.batch_size {
    none => label
    some(1) => "{label}.1"
    some(size) => "{label}.1 to {label}.{size}"
  }

  "no dish is named {name}, and line {transfer.made.at.line} makes {made}"
}

// Checks that a dish exists, and had been made by the date of the label that mentions it.
fn Linker.check_mention(edit self, mention: Mention, date: Date, role: Str) {
  id = @ids.get(mention.name) else {
    @report(mention, "missing {role}: {@why_missing(mention.name)}")
    return
  }

  draft = @drafts[id]
  if date < draft.transfer.date {
    made = "{draft.name} is made on {draft.transfer.date} (line {draft.line()})"
    @report(mention, "impossible date: {made}, which is after {date}")
  }
}

// This is none for a founder, and for a parent that's missing.
fn Linker.parent_of(self, id: DraftId) -> DraftId? {
  @ids.get((try @drafts[id].transfer.parent).name)
}

// Reports each cycle once, on the first of its lines.
fn Linker.check_cycles(edit self) {
  ancestry = Graph.filled_by(@drafts.size, (edit edges, id) => {
    if @parent_of(id) is some(parent) { edges.add(parent) }
  })

  var reported = Set<Int>()
  for id, on_cycle in ancestry.cycles() {
    cycle = on_cycle else continue
    if reported.has(cycle) { continue }
    reported.add(cycle)
    @report(@drafts[id].transfer.made, "circular ancestry: {@describe_cycle(id)}")
  }
}

fn Linker.describe_cycle(self, start: DraftId) -> Text {
  var steps = List<Text>(), id = start
  loop {
    steps.push("{@drafts[id].name} (line {@drafts[id].line()})")
    id = @parent_of(id) else panic("a dish on a cycle has a parent")
    if id == start {
      return "{steps.join(" comes from ")} comes from {@drafts[start].name}"
    }
  }
}

// This is only for labels that have no problems.
fn Linker.dishes_in_tree_order(self) -> List<Dish> {
  // The stack holds each draft that's waiting, and the id that its parent was given. It reverses
  // what's put on it, so the newest siblings go on first.
  var stack = List<(DraftId, DishId?)>()
  var children = List.filled(@drafts.size, List<DraftId>())
  by_date = List.filled_by(@drafts.size, id => id).sorted_by(id => @drafts[id].transfer.date)
  for id in reverse by_date {
    if @parent_of(id) is some(parent) { children[parent].push(id) } else { stack.push((id, none)) }
  }

  var dishes = List<Dish>()
  while stack.pop() is some((id, parent)) {
    for child in children[id] { stack.push((child, dishes.size)) }
    Draft { name, transfer } = @drafts[id]
    dishes.push(Dish { name, parent, date: transfer.date, is_isolation: transfer.is_isolation })
  }

  dishes
}
