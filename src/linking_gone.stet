// Works out which dishes are gone, and finds the mistakes in the labels that say so.
part of linking

// By the name of a dish that's made, the first label that says that it's gone.
type Gone = Map<Text, Removal>

spec fn Linker.records(self, gone: Gone, removals: [Removal]) -> Bool {
  every name: Text {
    gone.get(name)?.date == if @ids.has(name) { gone_on(removals, name) } else { none }
  }
}

spec fn Linker.can_remove(self, removal: Removal, earlier: [Removal]) -> Bool {
  every name: Text {
    if removal.names(name) {
      @has_made(name, removal.date) and gone_on(earlier, name) is none
    }
  }
}

spec fn Linker.can_transfer(self, name: Text, date: Date, gone: Gone) -> Bool {
  @has_made(name, date) and (gone.get(name) is not some(removal) or date <= removal.date)
}

fn Linker.record_removals(self, removals: [Removal]) -> (Gone, List<Problem>) {
  claim @records(result.0, removals)
  claim result.1.is_empty()
    == every index, removal in removals { @can_remove(removal, removals[..index]) }

  claim every index, removal in removals {
    @can_remove(removal, removals[..index]) or is_reported(result.1, removal.dish)
  }

  var gone: Gone = Map(), problems = List<Problem>()
  for next, removal in removals {
    invariant @records(gone, removals[..next])
    invariant problems.is_empty()
      == every index in 0..next { @can_remove(removals[index], removals[..index]) }

    invariant every index in 0..next {
      @can_remove(removals[index], removals[..index]) or is_reported(problems, removals[index].dish)
    }

    names = removal.dish_names()
    problems += @check_removal(removal, names, gone)
    @record(edit gone, removal, names)
  }

  (gone, problems)
}

fn Linker.record(self, edit gone: Gone, removal: Removal, names: [Text]) {
  claim every name: Text {
    gone.get(name)?.date
      == ((old gone).get(name)?.date
        else if names.has(name) and @ids.has(name) { removal.date } else { none })
  }

  for name in names {
    if @ids.has(name) and not gone.has(name) { gone[name] = removal }
  }
}

// Reports each kind of mistake once, for the first of the dishes that has it.
fn Linker.check_removal(self, removal: Removal, names: [Text], gone: Gone) -> List<Problem> {
  claim result.is_empty()
    == every name in names { @has_made(name, removal.date) and not gone.has(name) }

  claim every problem in result { problem.at == removal.dish.at }

  var problems = List<Problem>()
  if names.first_where(name => not @ids.has(name)) is some(missing) {
    problems.push(problem_at(removal.dish, "missing dish: {@why_missing(missing)}"))
  }

  made = names.filter(name => @ids.has(name))
  if made.first_where(name => removal.date < @draft(name).transfer.date) is some(later) {
    problems.push(problem_at(removal.dish, @draft(later).why_too_early(removal.date)))
  }

  if made.first_where(name => gone.has(name)) is some(again) {
    problems.push(problem_at(removal.dish, "already gone: {describe_gone(again, gone[again])}"))
  }

  problems
}

fn Linker.draft(self, name: Str) -> read Draft { @drafts[@ids[name]] }

// A dish can still be transferred from on the day that it's gone.
fn check_not_gone(parent: Mention, date: Date, gone: Gone) -> Problem? {
  removal = try gone.get(parent.name)
  if date <= removal.date { return none }
  reason = "{describe_gone(parent.name, removal)}, which is before {date}"
  problem_at(parent, "impossible date: {reason}")
}

fn describe_gone(name: Str, removal: Removal) -> Text {
  "{name} is gone on {removal.date} (line {removal.dish.at.line})"
}
