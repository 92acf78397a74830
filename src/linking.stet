// Joins labels into a Lineage, or finds every reason that they don't make one.
import graph { Graph }
import time { Date }
import ./lineage { Dish, DishId, Finding, Lineage }
import ./notation { Labels, Mention, Problem, Transfer }
import ./walk { Walk }

// The problems are in the order of the file.
pub data Refused { problems: List<Problem> }

// The dishes come out in the order of the printed tree: depth first, with siblings by date.
pub fn link(labels: Labels) -> Lineage {
  var linker = Linker { problems: labels.problems }
  for transfer in labels.transfers { linker.declare(transfer) }
  for transfer in labels.transfers {
    if transfer.parent is some(parent) { linker.check_mention(parent, transfer.date, "parent") }
  }

  for finding in labels.findings { linker.check_mention(finding.dish, finding.date, "dish") }

  // The walk decides whether there's a cycle, so a dish can't be dropped by a search that missed
  // it.
  walked = walk.depth_first(linker.parents(), linker.drafts.map(draft => draft.transfer.date))
  has_cycle = walked.positions.has(none)
  if has_cycle { linker.report_cycles() }
  if has_cycle or not linker.problems.is_empty() {
    fail Refused { problems: linker.problems.sorted_by(each => (each.at.line, each.at.column)) }
  }

  Lineage {
    dishes: walked.order.map(id => linker.linked_dish(id, walked)),
    findings: labels.findings.map(finding => linker.linked_finding(finding, walked)),
  }
}

// A dish that may have a missing parent, or be its own ancestor.
type Draft { name: Text, transfer: Transfer }

// A position in a Linker's drafts, which are in the order of the file.
type DraftId = Size

type Linker {
  // By the name on the label, which a batch's dishes share.
  transfers: Map<Text, Transfer> = Map(),
  drafts: List<Draft> = [],
  ids: Map<Text, DraftId> = Map(),  // By the dish's own name.
  problems: List<Problem>,
}

fn Draft.line(self) -> Int { @transfer.made.at.line }

fn Linker.report(edit self, mention: Mention, message: Str) {
  @problems.push(Problem { at: mention.at, message })
}

fn Linker.declare(edit self, transfer: Transfer) {
  made = transfer.made
  if @transfers.get(made.name) is some(first) {
    @report(made, "duplicate name: {made.name} is already made on line {first.made.at.line}")
    return
  }

  @transfers[made.name] = transfer
  for name in transfer.dish_names() {
    @ids[name] = @drafts.size
    @drafts.push(Draft { name, transfer })
  }
}

fn Linker.why_missing(self, name: Str) -> Text {
  (label, _) = name.cut('.')
  transfer = @transfers.get(label) else return "no valid label makes a dish named {name}"
  made = match transfer.batch_size {
    none => label
    some(1) => "{label}.1"
    some(size) => "{label}.1 to {label}.{size}"
  }

  "no dish is named {name}, and line {transfer.made.at.line} makes {made}"
}

// Checks that a dish exists, and had been made by the date of the label that mentions it.
fn Linker.check_mention(edit self, mention: Mention, date: Date, role: Str) {
  id = @ids.get(mention.name) else {
    @report(mention, "missing {role}: {@why_missing(mention.name)}")
    return
  }

  draft = @drafts[id]
  if date < draft.transfer.date {
    made = "{draft.name} is made on {draft.transfer.date} (line {draft.line()})"
    @report(mention, "impossible date: {made}, which is after {date}")
  }
}

// This is none for a founder, and for a parent that's missing.
fn Linker.parent_of(self, id: DraftId) -> DraftId? {
  @ids.get((try @drafts[id].transfer.parent).name)
}

fn Linker.parents(self) -> List<DraftId?> { List.filled_by(@drafts.size, id => @parent_of(id)) }

// Reports each cycle once, on the first of its lines.
fn Linker.report_cycles(edit self) {
  ancestry = Graph.filled_by(@drafts.size, (edit edges, id) => {
    if @parent_of(id) is some(parent) { edges.add(parent) }
  })

  var reported = Set<Int>()
  for id, on_cycle in ancestry.cycles() {
    cycle = on_cycle else continue
    if reported.has(cycle) { continue }
    reported.add(cycle)
    @report(@drafts[id].transfer.made, "circular ancestry: {@describe_cycle(id)}")
  }
}

fn Linker.describe_cycle(self, start: DraftId) -> Text {
  var steps = List<Text>(), id = start
  loop {
    steps.push("{@drafts[id].name} (line {@drafts[id].line()})")
    id = @parent_of(id) else panic("a dish on a cycle has a parent")
    if id == start {
      return "{steps.join(" comes from ")} comes from {@drafts[start].name}"
    }
  }
}

// This and the two below are only for labels that have no problems.
fn Linker.dish_id(self, mention: Mention, walked: Walk) -> DishId {
  walked.positions[@ids[mention.name]] else panic("every dish was visited")
}

fn Linker.linked_dish(self, id: DraftId, walked: Walk) -> Dish {
  Draft { name, transfer } = @drafts[id]
  parent = transfer.parent.map(mention => @dish_id(mention, walked))
  Dish { name, parent, date: transfer.date, is_isolation: transfer.is_isolation }
}

fn Linker.linked_finding(self, finding: notation.Finding, walked: Walk) -> Finding {
  dish = @dish_id(finding.dish, walked)
  Finding { dish, date: finding.date, line: finding.dish.at.line, note: finding.note }
}
