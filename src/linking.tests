// Lists each dish as PARENT>NAME.
fn links_in(file: Str) -> List<Text> {
  dishes = link(notation.read(file)).dishes
  dishes.map(dish => "{dish.parent.map(parent => dishes[parent].name) else ""}>{dish.name}")
}

fn problems_in(file: Str) -> List<Text> {
  _ = link(notation.read(file)) catch refused {
    return refused.problems.map(each => "{each.at.line}:{each.at.column}: {each.message}")
  }

  []
}

test "a parent can come later in the file, and be of the same day" {
  expect links_in("B>C 2026-01-04\nA>B 2026-01-04\n>A 2026-01-04") == [">A", "A>B", "B>C"]
}

test "dishes are depth first, with siblings by date and then by line" {
  file = """
    >Late 2026-01-02
    >A 2026-01-01
    A>B 2026-01-09
    A>Z 2026-01-05
    A>C 2026-01-05
    Z>D 2026-03-01
    """
  expect links_in(file) == [">A", "A>Z", "Z>D", "A>C", "A>B", ">Late"]
}

test "a parent's name has to match exactly" {
  expect problems_in(">A 2026-01-04\n  a>B 2026-01-05\nB>C 2026-01-06")
    == ["2:3: missing parent: no valid label makes a dish named a"]
}

test "a name is used once" {
  expect problems_in(">A 2026-01-04\n>A 2026-01-04")
    == ["2:2: duplicate name: A is already made on line 1"]
}

test "a dish can't be older than its parent" {
  expect problems_in(">A 2026-01-04\nA>B 2026-01-03")
    == ["2:1: impossible date: A is made on 2026-01-04 (line 1), which is after 2026-01-03"]
}

test "each cycle is reported once, without the dishes that only descend from it" {
  file = """
    C>Tail 2026-01-04
    C>A 2026-01-04
    A>B 2026-01-04
    B>C 2026-01-04
    Self>Self 2026-01-04
    """
  cycle = "A (line 2) comes from C (line 4) comes from B (line 3) comes from A"
  expect problems_in(file)
    == ["2:3: circular ancestry: {cycle}", "5:6: circular ancestry: Self (line 5) comes from Self"]
}

test "problems of all kinds are reported together, in the order of the file" {
  expect problems_in("A>A 2026-01-04\nB>C 2026-01-04\n>B today") == [
    "1:3: circular ancestry: A (line 1) comes from A",
    "2:1: missing parent: no valid label makes a dish named B",
    "3:4: malformed label: expected a real date as YYYY-MM-DD, but found 'today'",
  ]
}

test "each dish of a batch has the batch's parent, and can be a parent" {
  expect links_in("B.3>C 2026-01-06\nA>B 2026-01-05 x3\n>A 2026-01-04")
    == [">A", "A>B.1", "A>B.2", "A>B.3", "B.3>C"]
}

test "which dish of a batch was meant is never guessed" {
  file = """
    >A 2026-01-04 x3
    >B 2026-01-04 x1
    >C 2026-01-04
    A>D 2026-01-05 x2
    A.4>E 2026-01-05
    B>F 2026-01-05
    C.1>G 2026-01-05
    >A 2026-01-05
    """
  expect problems_in(file) == [
    "4:1: missing parent: no dish is named A, and line 1 makes A.1 to A.3",
    "5:1: missing parent: no dish is named A.4, and line 1 makes A.1 to A.3",
    "6:1: missing parent: no dish is named B, and line 2 makes B.1",
    "7:1: missing parent: no dish is named C.1, and line 3 makes C",
    "8:2: duplicate name: A is already made on line 1",
  ]
}

test "a cycle can pass through a batch" {
  expect problems_in("A.2>A 2026-01-04 x3")
    == ["1:5: circular ancestry: A.2 (line 1) comes from A.2"]
}

test "a finding is linked to its dish, wherever it is in the file" {
  linked = link(notation.read("!B.2 2026-01-05\nA>B 2026-01-05 x2 iso\n>A 2026-01-04"))
  expect linked.findings.map(finding => linked.dishes[finding.dish].name) == ["B.2"]
  expect linked.dishes.map(dish => dish.is_isolation) == [false, true, true]
}

test "a finding needs one dish that has been made" {
  expect problems_in(">A 2026-01-04 x2\n!B 2026-01-05\n!A 2026-01-05\n!A.1 2026-01-03") == [
    "2:2: missing dish: no valid label makes a dish named B",
    "3:2: missing dish: no dish is named A, and line 1 makes A.1 to A.2",
    "4:2: impossible date: A.1 is made on 2026-01-04 (line 1), which is after 2026-01-03",
  ]
}

test "a dish that's gone has to have been made, by that day" {
  expect problems_in(">A 2026-01-04 x2\n~B 2026-01-05\n~A 2026-01-05\n~A.1 2026-01-03") == [
    "2:2: missing dish: no valid label makes a dish named B",
    "3:2: missing dish: no dish is named A, and line 1 makes A.1 to A.2",
    "4:2: impossible date: A.1 is made on 2026-01-04 (line 1), which is after 2026-01-03",
  ]
}

test "a dish is gone once, and the first line that says so is given" {
  expect problems_in("~A 2026-01-09\n>A 2026-01-04\n~A 2026-01-05\n~A 2026-01-09") == [
    "3:2: already gone: A is gone on 2026-01-09 (line 1)",
    "4:2: already gone: A is gone on 2026-01-09 (line 1)",
  ]
}

test "a dish that isn't made is missing each time, and never already gone" {
  missing = "missing dish: no valid label makes a dish named A"
  expect problems_in("~A 2026-01-04\n~A 2026-01-05") == ["1:2: {missing}", "2:2: {missing}"]
}

test "a dish can be gone on the day that it's made, and be found contaminated later" {
  expect problems_in(">A 2026-01-04\n~A 2026-01-04\n!A 2026-02-01").is_empty()
}

test "a dish can be transferred from until the day that it's gone, and no later" {
  expect problems_in(">A 2026-01-04\nA>B 2026-01-20\n~A 2026-01-20").is_empty()
  expect problems_in(">A 2026-01-04\nA>B 2026-01-21 x3\n~A 2026-01-20")
    == ["2:1: impossible date: A is gone on 2026-01-20 (line 3), which is before 2026-01-21"]
}

test "a transfer is checked against the first line that says that its parent is gone" {
  expect problems_in(">A 2026-01-04\nA>B 2026-01-10\n~A 2026-01-20\n~A 2026-01-05")
    == ["4:2: already gone: A is gone on 2026-01-20 (line 3)"]
  expect problems_in(">A 2026-01-04\nA>B 2026-01-10\n~A 2026-01-05\n~A 2026-01-20") == [
    "2:1: impossible date: A is gone on 2026-01-05 (line 3), which is before 2026-01-10",
    "4:2: already gone: A is gone on 2026-01-05 (line 3)",
  ]
}

test "a transfer that's both too early and too late has one impossible date" {
  expect problems_in(">A 2026-01-09\nA>B 2026-01-05\n~A 2026-01-01") == [
    "2:1: impossible date: A is made on 2026-01-09 (line 1), which is after 2026-01-05",
    "3:2: impossible date: A is made on 2026-01-09 (line 1), which is after 2026-01-01",
  ]
}

test "a range has each kind of mistake once, and names the first dish that has it" {
  expect problems_in(">A 2026-01-04 x4\n~A.4 2026-01-06\n~A.3 2026-01-05\n~A.2-7 2026-01-03") == [
    "4:2: missing dish: no dish is named A.5, and line 1 makes A.1 to A.4",
    "4:2: impossible date: A.2 is made on 2026-01-04 (line 1), which is after 2026-01-03",
    "4:2: already gone: A.3 is gone on 2026-01-05 (line 3)",
  ]
}

test "a range that has a mistake still counts for each dish that it's the first to name" {
  file = ">A 2026-01-04 x3\n~A.1 2026-01-05\n~A.1-4 2026-01-06\n~A.2 2026-01-09\nA.3>B 2026-01-07"
  expect problems_in(file) == [
    "3:2: missing dish: no dish is named A.4, and line 1 makes A.1 to A.3",
    "3:2: already gone: A.1 is gone on 2026-01-05 (line 2)",
    "4:2: already gone: A.2 is gone on 2026-01-06 (line 3)",
    "5:1: impossible date: A.3 is gone on 2026-01-06 (line 3), which is before 2026-01-07",
  ]
}
