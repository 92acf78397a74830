// What holds of the reports on any generated file. These tests read the printed text, and don't use
// the slow model, so they would catch a mistake that it shares with the program.
import ./linking
import ./notation
import ./samples { Sample, Step, date, large_family, sample_of }

fn lineage_of(file: Str) -> Lineage { linking.link(notation.read(file)) }

data Recipe { steps: List<Step>, seed: u64, choice: u8 }

// A sample's lineage, with about half of its dishes gone, and a dish to report from.
data Case { sample: Sample, lineage: Lineage, from: Text? }

// Tries the family that the steps describe, and then a large one.
fn for_each_case<E>(recipe: Recipe, examine: fn(Case) fails E) {
  for steps in [recipe.steps, large_family(recipe.seed, 4)] {
    sample = sample_of(steps, recipe.seed)
    lineage = lineage_of(sample.file_with_removals())
    examine(Case { sample, lineage, from: sample.choose_dish(recipe.choice) })
  }
}

fn Case.top(self) -> DishId? { @lineage.find_dish(try @from) }

// This goes up from each dish, where the program and the model go down.
fn Case.only_covered(self, rows: [Text]) -> List<Text> {
  from = @from else return rows
  rows.filter(row => @sample.descends(row.cut(' ').0, from))
}

// Each dish's row from its name on, sorted. A finding's section names dishes too, but only a row
// has two spaces after a name.
fn whole_rows(text: Str) -> List<Text> {
  rows = text.lines().filter_map(line => {
    row = "{samples.initial}{try line.cut_text(samples.initial).1}"
    if row.contains("  ") { row } else { none }
  })

  rows.sorted()
}

fn rows_without_watches(text: Str) -> List<Text> {
  whole_rows(text).map(row => Text(row.cut_text("  watch (").0))
}

fn not_gone(rows: [Text]) -> List<Text> { rows.filter(row => not row.contains("gone")) }

// Each dish's row without its branch and its date, in the order of the steps.
fn printed_flags(steps: [Step], seed: u64) -> List<Text> {
  sample = sample_of(steps, seed)
  text = write_tree(lineage_of(sample.file()))
  sample.dishes.map(dish => {
    rest = text.cut_text("{dish.name}  {date(dish.day)}").1 else panic("{dish.name} is missing")
    "{dish.name}{rest.cut('\n').0}"
  })
}

fn expect_same_flags_on_one_day(steps: [Step], seed: u64) {
  on_one_day = steps.map(step => Step { ..step, wait: 0, findings: step.findings.map(_ => 0) })
  expect printed_flags(steps, seed) == printed_flags(on_one_day, seed)
}

test "dates never change a flag" (steps: List<Step>, seed: u64) {
  expect_same_flags_on_one_day(steps, seed)
  expect_same_flags_on_one_day(large_family(seed, 4), seed)
}

fn without_gone_dates(text: Str) -> Text {
  pieces = text.split_text("  gone ").list()
  pieces[0] + pieces[1..].map(piece => piece["YYYY-MM-DD".size..]).join("")
}

test "labels for gone dishes add their dates to the report, and change nothing else in it" (
  recipe: Recipe,
) {
  for_each_case(recipe, case => {
    with_removals = write_tree(lineage_of(case.sample.file_with_removals_last()))
    expect without_gone_dates(with_removals) == write_tree(lineage_of(case.sample.file()))
  })
}

test "the shelf has just the tree's rows that aren't gone" (recipe: Recipe) {
  for_each_case(recipe, case => {
    in_tree = rows_without_watches(write_tree(case.lineage))
    expect in_tree.size == case.sample.dishes.size
    expect rows_without_watches(write_shelf(case.lineage)) == not_gone(in_tree)
  })
}

// This doesn't use the rule for a watch.
test "no parent or batch mate of a contaminated dish is under plain Not flagged" (recipe: Recipe) {
  for_each_case(recipe, case => {
    shelf = write_shelf(case.lineage)
    plain = shelf.cut_text("Not flagged\n").1 else ""
    bad = case.sample.contaminated()
    for dish in case.sample.dishes.filter(dish => plain.contains("  {dish.name}  ")) {
      expect not bad.any(found => dish.is_parent_or_mate_of(found))
    }
  })
}

test "from a dish, the rows are the whole report's for it and its descendants, and no others" (
  recipe: Recipe,
) {
  for_each_case(recipe, case => {
    rows = case.only_covered(rows_without_watches(write_tree(case.lineage)))
    expect rows_without_watches(write_tree(case.lineage, case.top())) == rows
    expect rows_without_watches(write_shelf(case.lineage, case.top())) == not_gone(rows)
  })
}

// The shelf is of the same file with no dish gone, so it has a row to compare with each.
test "no dish looks safer in a tree from one dish than on the whole shelf, even if it's gone" (
  recipe: Recipe,
) {
  for_each_case(recipe, case => {
    shelf = write_shelf(lineage_of(case.sample.file()))
    in_order = Case { ..case, lineage: lineage_of(case.sample.file_with_removals_last()) }
    expect whole_rows(without_gone_dates(write_tree(in_order.lineage, in_order.top())))
      == case.only_covered(whole_rows(shelf))
  })
}

// The number after each use of the word, in the order that they're printed.
fn numbers_after(word: Str, text: Str) -> List<Int> {
  text.split_text("{word} ").list()[1..].map(rest => {
    rest.split_in(ascii_set(" ,)")).first()?.to_int() else panic("no number follows {word}")
  })
}

test "every report prints each finding that its rows name, once and by number, and no other" (
  recipe: Recipe,
) {
  for_each_case(recipe, case => {
    for top in [none, case.top()] {
      for text in [write_tree(case.lineage, top), write_shelf(case.lineage, top)] {
        rows = text.cut_text("Finding ").0
        expect numbers_after("Finding", text)
          == Set.of(numbers_after("finding", rows)).keys().sorted()
      }
    }
  })
}
