// Checks which careless or damaged files are refused, and the kind and place of each mistake.
import random
import time
import ./examples { oyster }
import ./linking
import ./model { expect_same_report }
import ./model_mistakes { Mistake }
import ./model_reader
import ./notation
import ./samples { Sample, SampleDish, Step, date, sample_of }

// This is empty only if the file is accepted.
fn reported(file: [u8]) -> List<Mistake> {
  _ = linking.link(notation.read(file)) catch refused {
    expect not refused.problems.is_empty()
    return refused.problems.map(problem => {
      Mistake { line: problem.at.line, column: problem.at.column, kind: problem.message.cut(':').0 }
    })
  }

  []
}

fn expect_same_as_model(file: [u8]) {
  mistakes = model_mistakes.find(model_reader.read(file))
  expect reported(file) == mistakes
  if mistakes.is_empty() { expect_same_report(file) }
}

// With so few names and days, these labels often clash, dangle or make a cycle.
data Scribble { indent: Few, name: Letter, day: Few, action: Action }
data DishName { letter: Letter, number: Few? }

type Action =
  | found(Few?)
  | gone(Few?)
  | all_gone(Few, Few)
  | made(parent: DishName?, batch_size: Few?)

type Letter = a | b | c | d
type Few = Int where 0 <= it <= 3  // No day, batch size or dish's number can be 0.

fn DishName.text(self) -> Text { "{@letter.name}{@number.map(number => ".{number}") else ""}" }

fn Scribble.text(self) -> Text {
  (gap, day) = (" ".repeat(@indent), "2026-01-0{@day}")
  match @action {
    :found(number) => "!{gap}{DishName { letter: @name, number }.text()} {day}"
    :gone(number) => "~{gap}{DishName { letter: @name, number }.text()} {day}"
    :all_gone(first, last) => "~{gap}{@name.name}.{first}-{last} {day}"
    :made(parent, size) => {
      "{gap}{parent?.text() else ""}>{@name.name} {day}{size.map(count => " x{count}") else ""}"
    }
  }
}

test "careless labels have just the model's mistakes, each at its line and column" (
  scribbles: List<Scribble>,
) {
  expect_same_as_model(scribbles.map(scribble => scribble.text()).join("\n"))
}

test "every way to join three labels, on two days, has the model's mistakes" {
  parents = ["", "A", "B", "B.1", "B.2", "C"]
  first = "{each(parents)}>A 2026-01-0{each(1, 2)}"
  second = "{each(parents)}>B 2026-01-0{each(1, 2)} x2"
  for dish in parents {
    for day in 1..=2 {
      for third in ["{dish}>A", "{dish}>B", "{dish}>C", "!{dish}", "~{dish}"] {
        expect_same_as_model("{first}\n{second}\n{third} 2026-01-0{day}")
        expect_same_as_model("{third} 2026-01-0{day}\n{second}\n{first}")
      }
    }
  }
}

test "every way to say twice that some of a batch is gone, on three days, has the model's mistakes" {
  words = ["A", "A.1", "A.2", "A.3", "A.1-1", "A.1-2", "A.2-3", "A.3-4"]
  first = "~{each(words)} 2026-01-0{each(1..=3)}"
  for word in words {
    for day in 1..=3 {
      others = ">A 2026-01-02 x2\nA.2>B 2026-01-0{day}"
      for gone_day in 1..=3 {
        expect_same_as_model("{first}\n{others}\n~{word} 2026-01-0{gone_day}")
      }
    }
  }
}

// Adds labels to a good file, and expects one mistake, in the first of them.
fn expect_refused(sample: Sample, index: Int, added: Str, column: Int, kind: Str) {
  var labels = copy sample.labels
  labels.insert(index, added)
  expect reported(labels.join("\n")) == [Mistake { line: index + 1, column, kind }]
}

// This doesn't use the model, so it would catch a fault that the model shares.
test "one mistake anywhere in a good file is refused, at its own line and column" (
  first: Step,
  steps: List<Step>,
  seed: u64,
) {
  sample = sample_of([first] + steps, seed)
  var rng = random.new(seed)
  SampleDish { name, day, .. } = sample.dishes[rng.below(sample.dishes.size)]
  (index, today, too_early) = (rng.below(sample.labels.size + 1), date(day), day_before(date(day)))
  cycle_size = 1 + rng.below(6)
  cycle = List.filled_by(cycle_size, at => "R{(at + 1) % cycle_size}>R{at} {today}").join("\n")

  expect_refused(sample, index, "{name}>New 2026-02-30", name.size + 6, "malformed label")
  expect_refused(sample, index, "  {name.lower_ascii()}>New {today}", 3, "missing parent")
  expect_refused(sample, index, "!{name.cut('.').0}.4 {today}", 2, "missing dish")
  expect_refused(sample, index, "{name}>New {too_early}", 1, "impossible date")
  expect_refused(sample, index, "! {name} {too_early}", 3, "impossible date")
  expect_refused(sample, index, "{cycle}\nR0>Tail {today}", 4, "circular ancestry")

  made = name.cut('.').0
  original = sample.labels.find_where(label => label.contains(">{made} ")) else panic("it was made")
  expect_refused(sample, max(index, original + 1), ">{made} {today}", 2, "duplicate name")
}

fn day_before(text: Str) -> Text {
  "{time.Date.parse(text)?.plus_days(-1) else panic("{text} has no day before it")}"
}

test "a damaged file gives the model's report, or the model's mistakes" (
  position: u16,
  new_byte: u8?,
) {
  var file = copy oyster.bytes
  index = Int(position) % file.size
  if new_byte is some(byte) { file[index] = byte } else { file.truncate(index) }
  expect_same_as_model(file)
}

// A drawn byte nearly always makes a label malformed, where these often change what it says.
test "a file with any byte lost, or changed to one of the notation's, gives the model's answer" {
  index = each(0..oyster.size)
  (before, after) = (oyster.bytes[..index], oyster.bytes[index + 1..])
  expect_same_as_model(concat([before, after]))
  for byte in "ABCDF0123x.>!~# \n\r".bytes { expect_same_as_model(concat([before, [byte], after])) }
}
