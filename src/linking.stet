// Joins labels into a Lineage, or finds every reason that they don't make one.
part linking_gone, linking_rule, linking_lemmas

import graph { Graph }
import time { Date }
import ./dish_name
import ./lineage { Dish, DishId, Finding, Lineage, batch_mates_agree }
import ./notation { Labels, Mention, Problem, Removal, Transfer }
import ./walk { Walk }

// The problems are in the order of the file.
pub data Refused { problems: List<Problem> }

// The dishes come out in the order of the printed tree: depth first, with siblings by date.
pub fn link(labels: Labels) -> Lineage {
  // The tree has exactly the labels' dishes, parents, dates, isolations, gone dates and findings.
  claim if succeeds { is_tree_of(result, labels) }
  claim if succeeds { batch_mates_agree(result.dishes) }

  // Labels that have a mistake are refused, and no others are.
  claim fails == (has_bad_label(labels) or has_cycle(labels.transfers))

  // Each mistake is reported where it is. Where a cycle is reported is only tested.
  claim if fails refused { reports_each_bad_label(refused.problems, labels) }

  // No dish that's still there is taken off the shelf, and none that was thrown out is left on it.
  claim if succeeds {
    every dish in result.dishes {
      (dish.gone is not none) == any removal in labels.removals { removal.names(dish.name) }
    }
  }

  (linker, duplicates) = declare_all(labels.transfers)
  (gone, bad_removals) = linker.record_removals(labels.removals)
  var problems = labels.problems + duplicates + bad_removals
  problems += linker.check_parents(labels.transfers, gone)
  problems += linker.check_findings(labels.findings)
  prove problems.is_empty() == not has_bad_label(labels)
  prove reports_each_bad_label(problems, labels)

  // The walk is proved, so it decides whether there's a cycle. The search only says where.
  walked = walk.depth_first(linker.parents(), linker.drafts.map(draft => draft.transfer.date))
  is_any_left_out = walked.positions.has(none)
  prove if problems.is_empty() { is_any_left_out == has_cycle(labels.transfers) } by {
    only_a_cycle_is_left_out(linker, labels.transfers, walked)
  }

  if is_any_left_out { problems += linker.cycle_problems() }
  if is_any_left_out or not problems.is_empty() {
    fail Refused { problems: problems.sorted_by(each => (each.at.line, each.at.column)) }
  }

  linker.build(labels, gone, walked)
}

// A dish that may have a missing parent, or be its own ancestor.
type Draft { name: Text, transfer: Transfer }

// A position in a Linker's drafts, which are in the order of the file.
type DraftId = Size

type Linker {
  transfers: Map<Text, Transfer> = Map(),  // By batch name.
  drafts: List<Draft> = [],
  ids: Map<Text, DraftId> = Map(),  // By the dish's own name.
}
  // The ids are an index of the drafts, so no two drafts share a name.
  claim every id, draft in @drafts { @ids.get(draft.name) == id }
  claim every name, id in @ids { id < @drafts.size and @drafts[id].name == name }

// The drafts are just the dishes that these transfers make.
spec fn Linker.has_dishes_of(self, transfers: [Transfer]) -> Bool {
  (every draft in @drafts {
    transfers.has(draft.transfer) and draft.transfer.makes(draft.name)
  }) and every transfer in transfers { @has_drafted(transfer) }
}

spec fn Linker.has_drafted(self, transfer: Transfer) -> Bool {
  every name: Text {
    if transfer.makes(name) {
      @ids.get(name) is some(id) and @drafts[id].transfer == transfer
    }
  }
}

spec fn Linker.has_made(self, name: Text, date: Date) -> Bool {
  @ids.get(name) is some(id) and @drafts[id].transfer.date <= date
}

spec fn Linker.parent_ids(self) -> [DraftId?] {
  @drafts.map(draft => if draft.transfer.parent is some(parent) {
    @ids.get(parent.name)
  } else {
    none
  })
}

// Each draft was made by a label whose name is taken.
spec fn Linker.knows_each_batch(self) -> Bool {
  every draft in @drafts {
    draft.transfer.makes(draft.name) and @transfers.has(draft.transfer.made.name)
  }
}

fn Draft.line(self) -> Int { @transfer.made.at.line }

fn problem_at(mention: Mention, message: Str) -> Problem { Problem { at: mention.at, message } }

// The problems are for the duplicate names.
fn declare_all(transfers: [Transfer]) -> (Linker, List<Problem>) {
  claim result.1.is_empty() == not has_duplicate(transfers)
  claim every index, transfer in transfers {
    if is_duplicate(transfers, index) { is_reported(result.1, transfer.made) }
  }

  claim every draft in result.0.drafts {
    transfers.has(draft.transfer) and draft.transfer.makes(draft.name)
  }

  claim if result.1.is_empty() { result.0.has_dishes_of(transfers) }

  var linker = Linker {}, problems = List<Problem>()
  for next, transfer in transfers {
    invariant every name: Text {
      linker.transfers.has(name) == any index in 0..next { transfers[index].made.name == name }
    }

    invariant every index in 0..next {
      if is_duplicate(transfers, index) {
        is_reported(problems, transfers[index].made)
      } else {
        linker.has_drafted(transfers[index])
      }
    }

    made = transfer.made
    if linker.transfers.get(made.name) is some(first) {
      message = "duplicate name: {made.name} is already made on line {first.made.at.line}"
      problems.push(problem_at(made, message))
    } else {
      linker.declare(transfer)
    }
  }

  (linker, problems)
}

fn Linker.declare(edit self, transfer: Transfer) {
  proved require @knows_each_batch() and not @transfers.has(transfer.made.name)
  claim @knows_each_batch()
  claim @has_drafted(transfer)
  claim every other: Transfer {
    if (old self).has_drafted(other) { @has_drafted(other) }
  }

  claim every draft in @drafts { draft.transfer == transfer or (old @drafts).has(draft) }
  claim every name: Text {
    @transfers.has(name) == (name == transfer.made.name or (old @transfers).has(name))
  }

  // A new label's dishes are new too, so none of them replaces another in the index.
  prove every draft in @drafts { not transfer.makes(draft.name) } by {
    // Two labels that made the same dish would have the same name.
    notation.one_label_for_a_dish(transfer, draft.transfer, draft.name)
  }

  @add_drafts(transfer.dish_names(), transfer)
  @transfers[transfer.made.name] = transfer
}

fn Linker.add_drafts(edit self, names: [Text], transfer: Transfer) {
  proved require every name in names { not @ids.has(name) }
  proved require every later, name in names {
    every earlier in 0..later { names[earlier] != name }
  }

  claim @drafts == old @drafts + names.map(name => Draft { name, transfer })
  claim every index, name in names { @ids.get(name) == old @drafts.size + index }

  for next, name in names {
    invariant @drafts == old @drafts + names[..next].map(done => Draft { name: done, transfer })

    @ids[name] = @drafts.size
    @drafts.push(Draft { name, transfer })
  }
}

fn Linker.why_missing(self, name: Str) -> Text {
  batch_name = dish_name.batch_name_of(name)
  transfer = @transfers.get(batch_name) else return "no valid label makes a dish named {name}"
  made = match transfer.batch_size {
    none => batch_name
    some(1) => dish_name.join(batch_name, 1)
    some(size) => "{dish_name.join(batch_name, 1)} to {dish_name.join(batch_name, size)}"
  }

  "no dish is named {name}, and line {transfer.made.at.line} makes {made}"
}

fn Linker.check_parents(self, transfers: [Transfer], gone: Gone) -> List<Problem> {
  claim result.is_empty() == every transfer in transfers {
    if transfer.parent is some(parent) { @can_transfer(parent.name, transfer.date, gone) }
  }

  claim every transfer in transfers {
    if transfer.parent is some(parent) {
      @can_transfer(parent.name, transfer.date, gone) or is_reported(result, parent)
    }
  }

  transfers.filter_map(transfer => {
    parent = try transfer.parent
    @check_mention(parent, transfer.date, "parent") else check_not_gone(parent, transfer.date, gone)
  })
}

fn Linker.check_findings(self, findings: [notation.Finding]) -> List<Problem> {
  claim result.is_empty()
    == every finding in findings { @has_made(finding.dish.name, finding.date) }
  claim every finding in findings {
    @has_made(finding.dish.name, finding.date) or is_reported(result, finding.dish)
  }

  findings.filter_map(finding => @check_mention(finding.dish, finding.date, "dish"))
}

// Checks that a dish exists, and had been made by the date of the label that mentions it.
fn Linker.check_mention(self, mention: Mention, date: Date, role: Str) -> Problem? {
  claim (result is none) == @has_made(mention.name, date)
  claim if result is some(problem) { problem.at == mention.at }

  id = @ids.get(mention.name)
    else return problem_at(mention, "missing {role}: {@why_missing(mention.name)}")

  draft = @drafts[id]
  if draft.transfer.date <= date { return none }
  problem_at(mention, draft.why_too_early(date))
}

fn Draft.why_too_early(self, date: Date) -> Text {
  "impossible date: {@name} is made on {@transfer.date} (line {@line()}), which is after {date}"
}

// This is none for a founder, and for a parent that's missing.
fn Linker.parent_of(self, id: DraftId) -> DraftId? {
  @ids.get((try @drafts[id].transfer.parent).name)
}

fn Linker.parents(self) -> List<DraftId?> {
  claim result == @parent_ids()

  List.filled_by(@drafts.size, id => @parent_of(id))
}

// Reports each cycle once, on the first of its lines.
fn Linker.cycle_problems(self) -> List<Problem> {
  ancestry = Graph.filled_by(@drafts.size, (edit edges, id) => {
    if @parent_of(id) is some(parent) { edges.add(parent) }
  })

  var reported = Set<Int>(), problems = List<Problem>()
  for id, on_cycle in ancestry.cycles() {
    cycle = on_cycle else continue
    if reported.has(cycle) { continue }
    reported.add(cycle)
    problems.push(problem_at(@drafts[id].transfer.made, "circular ancestry: {@describe_cycle(id)}"))
  }

  problems
}

fn Linker.describe_cycle(self, start: DraftId) -> Text {
  var steps = List<Text>(), id = start
  loop {
    steps.push("{@drafts[id].name} (line {@drafts[id].line()})")
    id = @parent_of(id) else panic("a dish on a cycle has a parent")
    if id == start {
      return "{steps.join(" comes from ")} comes from {@drafts[start].name}"
    }
  }
}

fn Linker.build(self, labels: Labels, gone: Gone, walked: Walk) -> Lineage {
  proved require @has_dishes_of(labels.transfers) and @records(gone, labels.removals)
  proved require walk.is_walk_of(walked, @parent_ids()) and not walked.positions.has(none)
  claim is_tree_of(result, labels)

  dishes = walked.order.map(id => @linked_dish(id, gone, walked))
  prove every id, draft in @drafts {
    walked.positions[id] is some(at) and at < dishes.size and dishes[at].name == draft.name
  }

  prove loses_no_dish(dishes, labels.transfers)
  Lineage { dishes, findings: labels.findings.map(finding => @linked_finding(finding, walked)) }
}

fn Linker.dish_id(self, mention: Mention, walked: Walk) -> DishId {
  walked.positions[@ids[mention.name]] else panic("every dish was visited")
}

fn Linker.linked_dish(self, id: DraftId, gone: Gone, walked: Walk) -> Dish {
  Draft { name, transfer } = @drafts[id]
  parent = transfer.parent.map(mention => @dish_id(mention, walked))
  Dish {
    name,
    parent,
    date: transfer.date,
    is_isolation: transfer.is_isolation,
    gone: gone.get(name)?.date,
  }
}

fn Linker.linked_finding(self, finding: notation.Finding, walked: Walk) -> Finding {
  dish = @dish_id(finding.dish, walked)
  Finding { dish, date: finding.date, line: finding.dish.at.line, note: finding.note }
}
