// Works out which dishes are gone, and finds the mistakes in the labels that say so.
part of linking

// By the name of a dish that's made, the first label that says that it's gone.
type Gone = Map<Text, Removal>

fn Linker.record_removals(self, removals: [Removal]) -> (Gone, List<Problem>) {
  var gone: Gone = Map(), problems = List<Problem>()
  for removal in removals {
    names = removal.dish_names()
    problems += @check_removal(removal, names, gone)
    for name in names {
      if @ids.has(name) and not gone.has(name) { gone[name] = removal }
    }
  }

  (gone, problems)
}

// Reports each kind of mistake once, for the first of the dishes that has it.
fn Linker.check_removal(self, removal: Removal, names: [Text], gone: Gone) -> List<Problem> {
  var problems = List<Problem>()
  if names.first_where(name => not @ids.has(name)) is some(missing) {
    problems.push(problem_at(removal.dish, "missing dish: {@why_missing(missing)}"))
  }

  made = names.filter(name => @ids.has(name))
  if made.first_where(name => removal.date < @draft(name).transfer.date) is some(later) {
    problems.push(problem_at(removal.dish, @draft(later).why_too_early(removal.date)))
  }

  if made.first_where(name => gone.has(name)) is some(again) {
    problems.push(problem_at(removal.dish, "already gone: {describe_gone(again, gone[again])}"))
  }

  problems
}

fn Linker.draft(self, name: Str) -> read Draft { @drafts[@ids[name]] }

// A dish can still be transferred from on the day that it's gone.
fn check_not_gone(parent: Mention, date: Date, gone: Gone) -> Problem? {
  removal = try gone.get(parent.name)
  if date <= removal.date { return none }
  reason = "{describe_gone(parent.name, removal)}, which is before {date}"
  problem_at(parent, "impossible date: {reason}")
}

fn describe_gone(name: Str, removal: Removal) -> Text {
  "{name} is gone on {removal.date} (line {removal.dish.at.line})"
}
