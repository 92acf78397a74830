// Checks the reports on generated files against the slow model, which is in model_*.tests.
import ./linking
import ./model_reader
import ./model_report
import ./notation
import ./report
import ./samples { Step, large_family, sample_of }

pub fn expect_same_report(file: [u8], from: Text? = none) {
  (lineage, labels) = (linking.link(notation.read(file)), model_reader.read(file))
  top = from.map(name => lineage.find_dish(name) else panic("{name} is missing"))
  expect report.write_tree(lineage, top) == model_report.write(labels, from)
  expect report.write_shelf(lineage, top) == model_report.write_shelf(labels, from)
}

test "the tree and the shelf are the model's, in any order of labels" (
  steps: List<Step>,
  seed: u64,
) {
  expect_same_report(sample_of(steps, seed).file())
}

test "the reports are the model's when some of the dishes are gone" (steps: List<Step>, seed: u64) {
  expect_same_report(sample_of(steps, seed).file_with_removals())
}

test "the reports are the model's for deep or broad families with few findings" {
  seed = u64(each(0..30))
  sample = sample_of(large_family(seed, each(4, 100)), seed)
  expect_same_report(sample.file())
  expect_same_report(sample.file_with_removals())
}

test "the reports are the model's for the largest batch, whose tenth dish follows its ninth" {
  expect_same_report(">A 2026-01-04\nA>B 2026-01-05 x999\nB.10>C 2026-01-05 x2\n!C.1 2026-01-05")
}

// Generated findings are always in a batch's last dish, and these are in any.
test "the reports are the model's for three batches, with any isolations and any two findings" {
  first = ">A 2026-01-04 x2 {each("", "iso")}"
  second = "A.1>B 2026-01-04 x2 {each("", "iso")}"
  third = "B.2>C 2026-01-04 x2 {each("", "iso")}"
  names = ["A.1", "A.2", "B.1", "B.2", "C.1", "C.2"]
  for one in names {
    for other in names {
      expect_same_report("{first}\n{second}\n{third}\n!{one} 2026-01-05\n!{other} 2026-01-05")
    }
  }
}

test "the reports from any one dish are the model's" (
  first: Step,
  steps: List<Step>,
  seed: u64,
  choice: u8,
) {
  sample = sample_of([first] + steps, seed)
  expect_same_report(sample.file_with_removals(), sample.choose_dish(choice))
}

test "the reports from a dish of a deep or broad family are the model's" {
  seed = u64(each(0..8))
  sample = sample_of(large_family(seed, each(4, 100)), seed)
  expect_same_report(sample.file_with_removals(), sample.dishes[each(2, 7, 20, 60)].name)
}
