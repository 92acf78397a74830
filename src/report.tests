// What holds of the reports on any generated file. These tests read the printed text, and don't use
// the slow model, so they would catch a mistake that it shares with the program.
import ./linking
import ./notation
import ./samples { Step, date, large_family, sample_of }

fn printed(file: [u8]) -> Text { write(linking.link(notation.read(file))) }

// Each dish's row without its branch and its date, in the order of the steps.
fn printed_flags(steps: [Step], seed: u64) -> List<Text> {
  sample = sample_of(steps, seed)
  text = printed(sample.file())
  sample.dishes.map(dish => {
    rest = text.cut_text("{dish.name}  {date(dish.day)}").1 else panic("{dish.name} is missing")
    "{dish.name}{rest.cut('\n').0}"
  })
}

fn expect_same_flags_on_one_day(steps: [Step], seed: u64) {
  on_one_day = steps.map(step => Step { ..step, wait: 0, findings: step.findings.map(_ => 0) })
  expect printed_flags(steps, seed) == printed_flags(on_one_day, seed)
}

test "dates never change a flag" (steps: List<Step>, seed: u64) {
  expect_same_flags_on_one_day(steps, seed)
  expect_same_flags_on_one_day(large_family(seed, 4), seed)
}

fn without_gone_dates(text: Str) -> Text {
  pieces = text.split_text("  gone ").list()
  pieces[0] + pieces[1..].map(piece => piece["YYYY-MM-DD".size..]).join("")
}

// The new labels go last, so that the findings keep their lines.
test "labels for gone dishes add their dates to the report, and change nothing else in it" (
  steps: List<Step>,
  seed: u64,
) {
  for sample in [sample_of(steps, seed), sample_of(large_family(seed, 4), seed)] {
    labels = sample.labels + sample.removals(seed)
    expect without_gone_dates(printed(labels.join("\n"))) == printed(sample.file())
  }
}

// The rows that describe a dish, without their branches.
fn whole_rows(text: Str) -> List<Text> {
  rows = text.lines().filter_map(line => {
    row = "P{try line.cut('P').1}"
    if row.contains("  ") { row } else { none }
  })

  rows.sorted()
}

// The same, without what they're watched for.
fn dish_rows(text: Str) -> List<Text> {
  whole_rows(text).map(row => Text(row.cut_text("  watch (").0))
}

test "the shelf has just the tree's rows that aren't gone" (steps: List<Step>, seed: u64) {
  for sample in [sample_of(steps, seed), sample_of(large_family(seed, 4), seed)] {
    lineage = linking.link(notation.read(sample.file_with_removals(seed)))
    in_tree = dish_rows(write(lineage))
    expect in_tree.size == sample.dishes.size
    expect dish_rows(write_shelf(lineage)) == in_tree.filter(row => not row.contains("gone"))
  }
}

// This doesn't use the rule for a watch.
test "no parent or batch mate of a contaminated dish is under plain Not flagged" (
  steps: List<Step>,
  seed: u64,
) {
  for sample in [sample_of(steps, seed), sample_of(large_family(seed, 4), seed)] {
    shelf = write_shelf(linking.link(notation.read(sample.file_with_removals(seed))))
    plain = shelf.cut_text("Not flagged\n").1 else ""
    bad = sample.dishes.filter(
      dish => sample.labels.any(label => label.starts_with("!{dish.name} "))
    )
    for dish in sample.dishes.filter(dish => plain.contains("  {dish.name}  ")) {
      expect not bad.any(found => dish.is_parent_or_mate_of(found))
    }
  }
}

// This goes up from each dish, where the program and the model go down.
test "from a dish, the rows are the whole report's for it and its descendants, and no others" (
  first: Step,
  steps: List<Step>,
  seed: u64,
  chosen: u8,
) {
  for sample in [sample_of([first] + steps, seed), sample_of(large_family(seed, 4), seed)] {
    from = sample.dishes[Int(chosen) % sample.dishes.size].name
    lineage = linking.link(notation.read(sample.file_with_removals(seed)))
    top = lineage.find_dish(from)
    rows = dish_rows(write(lineage)).filter(row => sample.descends(row.cut(' ').0, from))
    expect dish_rows(write(lineage, top)) == rows
    expect dish_rows(write_shelf(lineage, top)) == rows.filter(row => not row.contains("gone"))
  }
}

// The shelf is of the same file with no dish gone, so it has a row to compare with each.
test "no dish looks safer in a tree from one dish than on the whole shelf, even if it's gone" (
  first: Step,
  steps: List<Step>,
  seed: u64,
  chosen: u8,
) {
  for sample in [sample_of([first] + steps, seed), sample_of(large_family(seed, 4), seed)] {
    from = sample.dishes[Int(chosen) % sample.dishes.size].name
    shelf = write_shelf(linking.link(notation.read(sample.file())))
    lineage = linking.link(notation.read((sample.labels + sample.removals(seed)).join("\n")))
    expect whole_rows(without_gone_dates(write(lineage, lineage.find_dish(from))))
      == whole_rows(shelf).filter(row => sample.descends(row.cut(' ').0, from))
  }
}

// The number after each use of the word, in the order that they're printed.
fn numbers_after(word: Str, text: Str) -> List<Int> {
  text.split_text("{word} ").list()[1..].map(rest => {
    rest.split_in(ascii_set(" ,)")).first()?.to_int() else panic("no number follows {word}")
  })
}

test "every report prints each finding that its rows name, once and by number, and no other" (
  first: Step,
  steps: List<Step>,
  seed: u64,
  chosen: u8,
) {
  for sample in [sample_of([first] + steps, seed), sample_of(large_family(seed, 4), seed)] {
    lineage = linking.link(notation.read(sample.file_with_removals(seed)))
    for top in [none, lineage.find_dish(sample.dishes[Int(chosen) % sample.dishes.size].name)] {
      for text in [write(lineage, top), write_shelf(lineage, top)] {
        rows = text.cut_text("Finding ").0
        expect numbers_after("Finding", text)
          == Set.of(numbers_after("finding", rows)).keys().sorted()
      }
    }
  }
}
