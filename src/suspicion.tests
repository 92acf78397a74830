import ./linking
import ./notation

// Takes labels without their dates, as in ">A, A>B iso, !B", so all are of one day. Lists each
// flagged dish with the dishes whose findings reach it, as in "A:B B:B".
fn flagged(labels: Str) -> Text {
  lines = labels.split(',').map(label => {
    (names, marks) = label.trim().cut(' ')
    "{names} 2026-01-04 {marks else ""}"
  })

  flagged_in_file(lines.join("\n"))
}

fn flagged_in_file(file: Str) -> Text {
  lineage = linking.link(notation.read(file))
  var rows = List<Text>()
  for id, findings in assess(lineage).flags {
    causes = findings.sorted().map(finding => lineage.dishes[lineage.findings[finding].dish].name)
    if not causes.is_empty() { rows.push("{lineage.dishes[id].name}:{causes.join("+")}") }
  }

  rows.join(" ")
}

test "nothing is flagged without a finding" { expect flagged(">A, A>B iso, B>C") == "" }

test "without an isolation, a finding reaches its whole family and no other" {
  expect flagged(">A, A>B, B>C, A>D, D>E, >Other, !B") == "A:B B:B C:B D:B E:B"
}

test "suspicion reaches back only through transfers after the last isolation" {
  expect flagged(">A, A>B iso, B>C, C>Iso iso, Iso>D, D>E, D>F, Iso>G, !E") == "D:E E:E F:E"
}

test "suspicion stops at a newer isolation, on any branch" {
  expect flagged(">A, A>B, B>C iso, C>D, A>E iso, E>F, !B") == "A:B B:B"
}

test "a contaminated isolation flags itself and its descendants, but not its ancestors" {
  expect flagged(">A, A>B iso, B>C, B>D, D>E iso, !B") == "B:B C:B D:B"
}

test "a founder can be an isolation" { expect flagged(">A iso, A>B, A>C, !B") == "B:B" }

test "batch mates are reached only through their parent" {
  expect flagged(">A, A>B x2, !B.1") == "A:B.1 B.1:B.1 B.2:B.1"
  expect flagged(">A, A>B x2 iso, !B.1") == "B.1:B.1"
  expect flagged(">A iso, A>B x2, !B.1") == "B.1:B.1"
}

test "a dish keeps every finding that reaches it" {
  expect flagged(">A iso, A>B, B>C, A>D, !C, !A, !C") == "A:A B:C+A+C C:C+A+C D:A"
}

test "suspicion passes through a gone dish both ways, and its findings still count" {
  expect flagged(">A, A>B, B>C, A>D, D>E, ~B, ~C, ~D, !C") == "A:C B:C C:C D:C E:C"
  expect flagged(">A, A>B iso, B>C, ~B, !A") == "A:A"
}

test "dates don't change what a finding reaches" {
  file = """
    >A 0001-01-01
    A>B 2026-01-02
    A>Before 2026-01-01 iso
    !B 2026-01-03
    B>After 2026-01-04 iso
    B>C 9999-12-31
    """
  expect flagged_in_file(file) == "A:B B:B C:B"
}
