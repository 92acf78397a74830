import ./model_reader { Token }

fn problems_in(file: [u8]) -> List<Text> {
  read(file).problems.map(problem => "{problem.at.line}:{problem.at.column}: {problem.message}")
}

// Expects just one problem, on the first line, and that no label is made of that line.
fn expect_malformed(file: [u8], column: Int, reason: Str) {
  expect problems_in(file) == ["1:{column}: malformed label: {reason}"]
  expect read(file) == Labels { problems: read(file).problems }
}

test "a transfer has a parent, a name and a date" {
  [transfer] = read("\nOY>a-1_b 2026-01-20").transfers else panic("expected one transfer")
  expect transfer.parent == Mention { name: "OY", at: Position { line: 2, column: 1 } }
  expect transfer.made == Mention { name: "a-1_b", at: Position { line: 2, column: 4 } }
  expect "{transfer.date}" == "2026-01-20"
}

test "a founder has no parent" { expect read(">OY 2026-01-04").transfers[0].parent is none }

test "blanks, comments, CR LF and a byte-order mark are allowed" {
  labels = read("\u{feff}# café\r\n\r\n\t> A\t2026-01-04 # B>C\r\n  A > B  2026-01-05#\r\n")
  expect labels.problems.is_empty()
  expect labels.transfers.map(transfer => transfer.made.name) == ["A", "B"]
}

test "a forgotten parent doesn't make a founder" {
  expect_malformed(
    "A 2026-01-04",
    3,
    "expected PARENT>NAME, or >NAME for a founder, but found '2026-01-04'",
  )
}

test "a name is checked" {
  expected = "expected a name made of A-Z, a-z, 0-9, - and _"
  expect_malformed("A>", 3, expected)
  expect_malformed("A>>B 2026-01-04", 3, "{expected}, but found '>'")
  expect_malformed("A>B.1 2026-01-04", 3, "{expected}, but found 'B.1'")
  expect_malformed("A>Bé 2026-01-04", 3, "{expected}, but found 'Bé', which has U+00E9")
  expect_malformed("A>B\u{a0} 2026-01-04", 3, "{expected}, but found 'B\u{a0}', which has U+00A0")
  expect_malformed("A>🍄 2026-01-04", 3, "{expected}, but found '🍄', which has U+1F344")
}

test "a date has to be whole and real" {
  date = each("2026-02-29", "2026-13-01", "2026-1-4", "26-01-04", "04/01/2026", "2026-01-04x")
  expect_malformed("A>B {date}", 5, "expected a real date as YYYY-MM-DD, but found '{date}'")
  expect_malformed("A>B # 2026-01-04", 5, "expected a real date as YYYY-MM-DD")
}

test "a batch numbers its dishes from 1" {
  expect read("A.12>B 2026-01-04 x3").transfers[0].dish_names() == ["B.1", "B.2", "B.3"]
  expect read(">B 2026-01-04 x1").transfers[0].dish_names() == ["B.1"]
  expect read(">B 2026-01-04 x999").transfers[0].dish_names().last() == "B.999"
}

test "a parent is one dish" {
  parent = each("A.", ".1", "A.x", "A.1.2", "A.-1", "A,B")
  expect_malformed(
    "{parent}>C 2026-01-04",
    1,
    "expected a dish such as A or A.2, but found '{parent}'",
  )
}

test "nothing else may follow a label" {
  mark = each("C", "3", "x", "x0", "x1000", "x-2", "x+2", "X3", "ISO", "!", "x99999999999999999999")
  expected = "expected iso, or a batch size from x1 to x999"
  expect_malformed("A>B 2026-01-04 {mark}", 16, "{expected}, but found '{mark}'")
  expect_malformed("A>B 2026-01-04 x2 x3", 19, "the batch size is given twice")
}

test "iso marks a clean isolation, before or after a batch size" {
  transfer = read("A>B 2026-01-04 {each("iso x2", "x2 iso")}").transfers[0]
  expect transfer.is_isolation and transfer.batch_size == 2
  expect not read("A>iso 2026-01-04 # iso").transfers[0].is_isolation
  expect_malformed("A>B 2026-01-04 iso iso", 20, "iso is given twice")
}

test "a finding has a dish, a date and perhaps a note" {
  findings = read("!A.2 2026-01-04 # grün, photo #3 \n ! B 2026-01-05").findings
  expect findings.map(each => "{each.dish.name}|{each.date}|{each.note}")
    == ["A.2|2026-01-04|grün, photo #3", "B|2026-01-05|"]
}

test "a line has one finding, with a date" {
  expect_malformed("!", 2, "expected a dish such as A or A.2")
  expect_malformed("!A", 3, "expected a real date as YYYY-MM-DD")
  expect_malformed(
    "!A 2026-01-04 !B 2026-01-04",
    15,
    "expected the end of the label, or # and a note, but found '!B'",
  )
}

test "a label for a gone dish has one dish and a date, and may have a comment" {
  removals = read("~A.2 2026-01-04 # used for grain\n\t~ B2-5\t2026-01-05#").removals
  expect removals.map(each => "{each.dish_names().join(" ")}|{each.date}|{each.dish.at.column}")
    == ["A.2|2026-01-04|2", "B2-5|2026-01-05|4"]
  expect_malformed("~A", 3, "expected a real date as YYYY-MM-DD")
  expect_malformed("~A 2026-01-04 x2", 15, "expected the end of the label, but found 'x2'")
}

test "a range names each dish from its first number to its last" {
  expect read("~B-1.9-11 2026-01-04").removals[0].dish_names() == ["B-1.9", "B-1.10", "B-1.11"]
  expect read("~B.2-2 2026-01-04").removals[0].dish_names() == ["B.2"]
  expect read("~B.1-999 2026-01-04").removals[0].dish_names()
    == read(">B 2026-01-04 x999").transfers[0].dish_names()
}

test "any other range is malformed" {
  word = each(
    "B.0-5",
    "B.02-5",
    "B.2-05",
    "B.5-2",
    "B.10-9",
    "B.2-1000",
    "B.2-99999999999999999999",
    "B.2-",
    "B.-5",
    "B.2--5",
    "B.2-+5",
    "B.2-3-5",
    "B.2-B.5",
    ".2-5",
    "B.1.2-5",
  )

  expected = "expected a dish such as A or A.2, or a range such as A.2-5, from 1 up to 999"
  expect_malformed("~{word} 2026-01-04", 2, "{expected}, but found '{word}'")
}

test "so is a range in another kind of label" {
  reason = "expected a dish such as A or A.2, but found 'B.2-5'"
  expect_malformed("!B.2-5 2026-01-04", 2, reason)
  expect_malformed("B.2-5>C 2026-01-04", 1, reason)
  expect_malformed(
    "A>B.2-5 2026-01-04",
    3,
    "expected a name made of A-Z, a-z, 0-9, - and _, but found 'B.2-5'",
  )
}

test "a line has to be printable text" {
  expect_malformed("# é\rA>B 2026-01-04", 4, "control character U+000D")
  expect_malformed(concat(["A>", [u8(0xff)]]), 3, "this isn't UTF-8 text")
}

test "no kind of line break can hide a finding in a comment" {
  line_break = each("\r", "\u{b}", "\u{c}", "\u{85}", "\u{2028}", "\u{2029}")
  expect read(">A 2026-01-04 #{line_break}!A 2026-01-05").problems.map(problem => problem.at)
    == [Position { line: 1, column: 16 }]
}

test "reading goes on after a malformed label" {
  labels = read("?\n>A 2026-01-04\nA>\n")
  expect labels.problems.map(problem => problem.at.line) == [1, 3]
  expect labels.transfers.size == 1
}

fn Mention.token(self) -> Token { Token { text: @name, line: @at.line, column: @at.column } }

fn Token.position(self) -> Position { Position { line: @line, column: @column } }

// Expects the model's labels, field by field, and a problem just where the model finds one.
fn expect_read_as_model(file: [u8]) {
  labels = read(file)
  model = model_reader.read(file)
  expect model.transfers == labels.transfers.map(transfer => model_reader.Transfer {
    parent: transfer.parent?.token(),
    made: transfer.made.token(),
    date: "{transfer.date}",
    batch_size: transfer.batch_size,
    is_isolation: transfer.is_isolation,
  })

  expect model.findings == labels.findings.map(finding => model_reader.Finding {
    dish: finding.dish.token(),
    date: "{finding.date}",
    note: finding.note,
  })

  expect model.removals.map(removal => (removal.dishes, removal.date))
    == labels.removals.map(removal => (removal.dish_names(), "{removal.date}"))
  expect model.removals.map(removal => removal.word.position())
    == labels.removals.map(removal => removal.dish.at)

  expect model.malformed.map(token => token.position())
    == labels.problems.map(problem => problem.at)
}

const sample_labels: List<Text> = [
  ">A 2000-02-29 iso",
  "a.2 > B 2026-10-31 x99 iso#",
  "!B.1 2024-02-29 # é",
  "~ B.1 2024-02-29 #",
  "~B.12-105 2026-03-01",
]

test "a label with any byte changed, added or lost is read or refused as the model says" {
  label = each(sample_labels).bytes
  for at in 0..=label.size {
    (before, after) = (label[..at], label[min(at + 1, label.size)..])
    expect_read_as_model(before)
    expect_read_as_model(concat([before, after]))
    for byte in 0..=255 {
      expect_read_as_model(concat([before, [u8(byte)], after]))
      expect_read_as_model(concat([before, [u8(byte)], label[at..]]))
    }
  }
}

test "so is a note with any character in it" {
  plane = each(0..=16)
  for code in plane * 0x10000..(plane + 1) * 0x10000 {
    if Char.of(u32(code)) is some(char) { expect_read_as_model("!A 2026-01-04 #{char}.") }
  }
}

table Piece       | spelling: Str {
  founder         | "\n>A 2026-01-04"
  transfer        | "\nA.1>b-_9 2026-12-31"
  finding         | "\n!A 2026-01-04"
  removal         | "\n~A 2026-01-04"
  name            | "A"
  number          | ".2"
  range           | "\n~A.2-3"
  range_end       | "-3"
  date            | " 2026-01-04"
  isolation       | " iso"
  batch           | " x2"
  digit           | "0"
  arrow           | ">"
  bang            | "!"
  tilde           | "~"
  hash            | "#"
  space           | " "
  tab             | "\t"
  accent          | "é"
  byte_order      | "\u{feff}"
  carriage_return | "\r"
  line_feed       | "\n"
}

test "so are the notation's pieces, in any order" (pieces: List<Piece>) {
  expect_read_as_model(pieces.map(piece => piece.spelling).join(""))
}
