// These tests run the real main on a simulated machine.
import server/scenarios { CommandResult, run_command }
import ./examples { oyster, oyster_and_gone, oyster_tree, two_strains }

// Runs a test's commands on a machine that has the file labels.txt.
fn with_labels(labels: Str, scene: fn()) {
  scenarios.run(main, autostart: false, files: [("labels.txt", labels)], scene)
}

// Expects this report, whether the labels come from standard input or from a file.
pub fn expect_printed(arguments: Str, labels: Str, stdout: Str) {
  with_labels(labels, () => {
    expect run_command(arguments, input: labels) == CommandResult { stdout }
    expect run_command("{arguments} labels.txt") == CommandResult { stdout }
  })
}

test "the tree is printed from a file or from standard input" with scenarios {
  labels = ">A 2026-01-04\nA>B 2026-01-20\n"
  totals = "0 contaminated, 0 suspect"
  printed = CommandResult {
    stdout: "A  2026-01-04\n└─ B  2026-01-20\n\n2 dishes: {totals}, 2 not flagged\n",
  }

  with_labels(labels, () => {
    expect run_command("labels.txt") == printed
    expect run_command("", input: labels) == printed
    expect run_command("") == CommandResult { stdout: "0 dishes: {totals}, 0 not flagged\n" }
  })
}

test "the example" with scenarios { expect_printed("", oyster, oyster_tree) }

test "a comment runs to the end of its line, even if it holds a label" with scenarios {
  stdout = "B  2026-01-01\n\n1 dish: 0 contaminated, 0 suspect, 1 not flagged\n"
  expect_printed("", ">B 2026-01-01 # oyster!B 2026-01-05\n", stdout)
}

test "a problem is reported with its file, line and column" with scenarios {
  labels = ">A 2026-01-04\nA>B\n"
  problem = """
    2:4: malformed label: expected a real date as YYYY-MM-DD
    lineage: 1 problem, so no tree was printed

    """
  with_labels(labels, () => {
    expect run_command("labels.txt")
      == CommandResult { exit_code: 1, stderr: "labels.txt:{problem}" }
    expect run_command("", input: labels)
      == CommandResult { exit_code: 1, stderr: "<stdin>:{problem}" }
  })
}

test "every problem is printed once, in order, and counted" with scenarios {
  count = each(2, 3, 500)
  var labels = "", stderr = ""
  for line in 1..=count {
    labels.add("!A{line} 2026-01-04\n")
    stderr.add("labels.txt:{line}:2: missing dish: no valid label makes a dish named A{line}\n")
  }

  stderr.add("lineage: {count} problems, so no tree was printed\n")
  with_labels(labels, () => {
    expect run_command("labels.txt") == CommandResult { exit_code: 1, stderr }
  })
}

test "a file that can't be read, or a wrong option, exits with 2" with scenarios {
  with_labels("", () => {
    expect run_command("x")
      == CommandResult { exit_code: 2, stderr: "lineage: \"x\": no such file or folder\n" }
    expect run_command("--repair").exit_code == 2
    expect run_command("--from").exit_code == 2
  })
}

test "the tree says which dishes are gone" with scenarios {
  expect_printed("", oyster_and_gone, """
    OY  2026-01-04  gone 2026-01-20
    ├─ A.1  2026-01-20
    └─ A.2  2026-01-20  gone 2026-02-10
       └─ B  2026-02-01  clean isolation  gone 2026-03-20
          ├─ C.1  2026-02-14  gone 2026-03-01  SUSPECT (finding 1 in D.1)
          │  ├─ D.1  2026-03-01  gone 2026-03-12  CONTAMINATED (finding 1)
          │  └─ D.2  2026-03-01  gone 2026-03-12  SUSPECT (finding 1 in D.1)
          │     ├─ E  2026-03-12  clean isolation
          │     └─ F  2026-03-12  SUSPECT (finding 1 in D.1)
          └─ C.2  2026-02-14

    Finding 1 (line 9): D.1 was found contaminated on 2026-03-09
      Note: green mold at the rim
      Reaches back to: C.1, made from the clean isolation B
      Suspect: C.1, D.2, F
      Stops at clean isolations: E

    10 dishes: 1 contaminated, 3 suspect, 6 not flagged

    """)
}

test "a mistake about a gone dish is reported like any other" with scenarios {
  (labels, problem) = each(
    (
      ">A 2026-01-04\nA>B 2026-01-21\n~A 2026-01-20\n",
      "2:1: impossible date: A is gone on 2026-01-20 (line 3), which is before 2026-01-21",
    ),
    (
      ">A 2026-01-04 x5\n~A.3 2026-01-10\n~A.1-5 2026-01-20\n",
      "3:2: already gone: A.3 is gone on 2026-01-10 (line 2)",
    ),
    (
      ">A 2026-01-04 x3\n~A.2-5 2026-01-20\n",
      "2:2: missing dish: no dish is named A.4, and line 1 makes A.1 to A.3",
    ),
  )

  stderr = "<stdin>:{problem}\nlineage: 1 problem, so no tree was printed\n"
  with_labels("", () => {
    expect run_command("", input: labels) == CommandResult { exit_code: 1, stderr }
    expect run_command("--shelf", input: labels) == CommandResult { exit_code: 1, stderr }
  })
}

test "the shelf has each dish that isn't gone, under the first heading that fits" with scenarios {
  labels = """
    >B2-5 2026-01-01
    B2-5>K 2026-01-08 x3
    >SH 2026-01-02
    !K.3 2026-01-12
    !K.1 2026-01-13
    ~B2-5 2026-01-08
    ~ K.1-1 2026-01-13

    """
  expect_printed("--shelf", labels, """
    Contaminated
      K.3  2026-01-08  CONTAMINATED (finding 1)  SUSPECT (finding 2 in K.1)

    Suspect
      K.2  2026-01-08  SUSPECT (finding 1 in K.3, finding 2 in K.1)

    Not flagged
      SH  2026-01-02

    Finding 1 (line 4): K.3 was found contaminated on 2026-01-12

    Finding 2 (line 5): K.1 was found contaminated on 2026-01-13

    3 dishes on the shelf: 1 contaminated, 1 suspect, 1 not flagged

    """)
}

test "a dish is watched if it has a contaminated dish's last isolation" with scenarios {
  expect_printed("--shelf", oyster_and_gone, """
    Suspect
      F  2026-03-12  SUSPECT (finding 1 in D.1)

    Not flagged, but watch
      C.2  2026-02-14  watch (finding 1 in D.1)

    Not flagged
      A.1  2026-01-20
      E  2026-03-12  clean isolation

    Finding 1 (line 9): D.1 was found contaminated on 2026-03-09
      Note: green mold at the rim

    4 dishes on the shelf: 0 contaminated, 1 suspect, 3 not flagged

    """)
}

test "so is the isolation itself, and only the findings that rows name are printed" with scenarios {
  labels = """
    ~B.1-2 2026-01-15
    >LM 2026-01-01
    LM>A 2026-01-04 iso
    A>B 2026-01-10 x4
    !LM 2026-01-30  # late lab result
    !B.2 2026-01-15
    !B.1 2026-01-18  # yeast
    B.3>C 2026-01-20
    B.3>D 2026-01-20 iso
    ~LM 2026-01-04

    """
  expect_printed("--shelf", labels, """
    Not flagged, but watch
      A  2026-01-04  clean isolation  watch (finding 2 in B.2, finding 3 in B.1)
      B.3  2026-01-10  watch (finding 2 in B.2, finding 3 in B.1)
      C  2026-01-20  watch (finding 2 in B.2, finding 3 in B.1)
      B.4  2026-01-10  watch (finding 2 in B.2, finding 3 in B.1)

    Not flagged
      D  2026-01-20  clean isolation

    Finding 2 (line 6): B.2 was found contaminated on 2026-01-15

    Finding 3 (line 7): B.1 was found contaminated on 2026-01-18
      Note: yeast

    5 dishes on the shelf: 0 contaminated, 0 suspect, 5 not flagged

    """)
}

const five_findings = """
  !B.1 2026-01-05
  !B.2 2026-01-05
  !B.3 2026-01-05
  !B.4 2026-01-05
  !B.5 2026-01-05

  """

const watch_for_five =
  "watch (finding 1 in B.1, finding 2 in B.2, finding 3 in B.3, finding 4 in B.4, finding 5 in B.5)"

test "failed isolations put their parent and their batch mates on watch" with scenarios {
  labels = ">A 2026-01-01 iso\nA>B 2026-01-02 x6 iso\n{five_findings}~B.1-5 2026-01-05\n"
  expect_printed("--shelf", labels, """
    Not flagged, but watch
      A  2026-01-01  clean isolation  {watch_for_five}
      B.6  2026-01-02  clean isolation  {watch_for_five}

    Finding 1 (line 3): B.1 was found contaminated on 2026-01-05

    Finding 2 (line 4): B.2 was found contaminated on 2026-01-05

    Finding 3 (line 5): B.3 was found contaminated on 2026-01-05

    Finding 4 (line 6): B.4 was found contaminated on 2026-01-05

    Finding 5 (line 7): B.5 was found contaminated on 2026-01-05

    2 dishes on the shelf: 0 contaminated, 0 suspect, 2 not flagged

    """)
}

test "a contaminated founder puts its batch mates on watch, up to any isolation" with scenarios {
  labels = """
    >SP 2026-01-02 x3
    SP.2>M 2026-01-09
    SP.3>N 2026-01-09 iso
    >LM 2026-01-02 x2
    LM.1>K 2026-01-09
    !SP.1 2026-01-06  # yeast
    !K 2026-01-12

    """
  expect_printed("--shelf", labels, """
    Contaminated
      SP.1  2026-01-02  CONTAMINATED (finding 1)
      K  2026-01-09  CONTAMINATED (finding 2)

    Suspect
      LM.1  2026-01-02  SUSPECT (finding 2 in K)

    Not flagged, but watch
      SP.2  2026-01-02  watch (finding 1 in SP.1)
      M  2026-01-09  watch (finding 1 in SP.1)
      SP.3  2026-01-02  watch (finding 1 in SP.1)

    Not flagged
      N  2026-01-09  clean isolation
      LM.2  2026-01-02

    Finding 1 (line 6): SP.1 was found contaminated on 2026-01-06
      Note: yeast

    Finding 2 (line 7): K was found contaminated on 2026-01-12

    8 dishes on the shelf: 2 contaminated, 1 suspect, 5 not flagged

    """)
}

const failed_isolation = """
  >R 2026-01-01
  R>A 2026-01-05 iso
  A>P 2026-01-12 x2
  P.1>Q 2026-01-20
  P.1>B 2026-01-20 x3 iso
  P.1>S 2026-01-20 iso
  B.1>C 2026-01-27
  B.2>D 2026-01-27
  B.2>E 2026-01-27 iso
  ~P.1 2026-01-20
  ~B.2 2026-01-27
  !B.1 2026-01-30  # wet spot

  """

test "a watch covers every dish with the parent's start, or a batch mate's" with scenarios {
  expect_printed("--shelf", failed_isolation, """
    Contaminated
      B.1  2026-01-20  clean isolation  CONTAMINATED (finding 1)

    Suspect
      C  2026-01-27  SUSPECT (finding 1 in B.1)

    Not flagged, but watch
      A  2026-01-05  clean isolation  watch (finding 1 in B.1)
      Q  2026-01-20  watch (finding 1 in B.1)
      D  2026-01-27  watch (finding 1 in B.1)
      B.3  2026-01-20  clean isolation  watch (finding 1 in B.1)
      P.2  2026-01-12  watch (finding 1 in B.1)

    Not flagged
      R  2026-01-01
      E  2026-01-27  clean isolation
      S  2026-01-20  clean isolation

    Finding 1 (line 12): B.1 was found contaminated on 2026-01-30
      Note: wet spot

    10 dishes on the shelf: 1 contaminated, 1 suspect, 8 not flagged

    """)
}

test "the whole tree shows no watch" with scenarios {
  expect_printed("", failed_isolation, """
    R  2026-01-01
    └─ A  2026-01-05  clean isolation
       ├─ P.1  2026-01-12  gone 2026-01-20
       │  ├─ Q  2026-01-20
       │  ├─ B.1  2026-01-20  clean isolation  CONTAMINATED (finding 1)
       │  │  └─ C  2026-01-27  SUSPECT (finding 1 in B.1)
       │  ├─ B.2  2026-01-20  clean isolation  gone 2026-01-27
       │  │  ├─ D  2026-01-27
       │  │  └─ E  2026-01-27  clean isolation
       │  ├─ B.3  2026-01-20  clean isolation
       │  └─ S  2026-01-20  clean isolation
       └─ P.2  2026-01-12

    Finding 1 (line 12): B.1 was found contaminated on 2026-01-30
      Note: wet spot
      Reaches back to: B.1 itself, a clean isolation
      Suspect: C

    12 dishes: 1 contaminated, 1 suspect, 10 not flagged

    """)
}

test "an empty shelf has only its totals" with scenarios {
  labels = each("", ">A 2026-01-04 x12\n~A.1-12 2026-01-04\n!A.7 2026-01-09\n")
  expect_printed(
    "--shelf",
    labels,
    "0 dishes on the shelf: 0 contaminated, 0 suspect, 0 not flagged\n",
  )
}

test "--from covers a dish, even a gone one, and all of its descendants" with scenarios {
  expect_printed("--from B", two_strains, """
    B  2026-02-01  clean isolation  gone 2026-03-20  watch (finding 2 in D.1)
    ├─ C.1  2026-02-14  gone 2026-03-01  SUSPECT (finding 2 in D.1)
    │  ├─ D.1  2026-03-01  gone 2026-03-12  CONTAMINATED (finding 2)
    │  └─ D.2  2026-03-01  gone 2026-03-12  SUSPECT (finding 2 in D.1)
    │     ├─ E  2026-03-12  clean isolation
    │     └─ F  2026-03-12  SUSPECT (finding 2 in D.1)
    └─ C.2  2026-02-14  watch (finding 2 in D.1)

    Finding 2 (line 12): D.1 was found contaminated on 2026-03-09
      Note: green mold at the rim
      Reaches back to: C.1, made from the clean isolation B
      Suspect: C.1, D.2, F
      Stops at clean isolations: E

    7 dishes: 1 contaminated, 3 suspect, 3 not flagged

    """)
}

test "a tree from one dish says that its batch mates went bad" with scenarios {
  labels = ">A 2026-01-01 iso\nA>B 2026-01-02 x6\n{five_findings}"
  expect_printed("--from B.6", labels, """
    B.6  2026-01-02  {watch_for_five}

    Finding 1 (line 3): B.1 was found contaminated on 2026-01-05
      Reaches back to: B.1, made from the clean isolation A

    Finding 2 (line 4): B.2 was found contaminated on 2026-01-05
      Reaches back to: B.2, made from the clean isolation A

    Finding 3 (line 5): B.3 was found contaminated on 2026-01-05
      Reaches back to: B.3, made from the clean isolation A

    Finding 4 (line 6): B.4 was found contaminated on 2026-01-05
      Reaches back to: B.4, made from the clean isolation A

    Finding 5 (line 7): B.5 was found contaminated on 2026-01-05
      Reaches back to: B.5, made from the clean isolation A

    1 dish: 0 contaminated, 0 suspect, 1 not flagged

    """)
}

test "it has the evidence for a flag from a dish that's left out" with scenarios {
  expect_printed("--from D.2", oyster, """
    D.2  2026-03-01  SUSPECT (finding 1 in D.1)
    ├─ E  2026-03-12  clean isolation
    └─ F  2026-03-12  SUSPECT (finding 1 in D.1)

    Finding 1 (line 9): D.1 was found contaminated on 2026-03-09
      Note: green mold at the rim
      Reaches back to: C.1, made from the clean isolation B
      Suspect: C.1, D.2, F
      Stops at clean isolations: E

    3 dishes: 0 contaminated, 2 suspect, 1 not flagged

    """)
}

test "it has each finding that a row names once, by number, and no other" with scenarios {
  labels = "{failed_isolation}!R 2026-02-02\nE>G 2026-02-03\n!G 2026-02-09\n!Q 2026-02-10\n"
  expect_printed("--from B.2", labels, """
    B.2  2026-01-20  clean isolation  gone 2026-01-27  watch (finding 1 in B.1)
    ├─ D  2026-01-27  watch (finding 1 in B.1)
    └─ E  2026-01-27  clean isolation  watch (finding 3 in G)
       └─ G  2026-02-03  CONTAMINATED (finding 3)

    Finding 1 (line 12): B.1 was found contaminated on 2026-01-30
      Note: wet spot
      Reaches back to: B.1 itself, a clean isolation
      Suspect: C

    Finding 3 (line 15): G was found contaminated on 2026-02-09
      Reaches back to: G, made from the clean isolation E

    4 dishes: 1 contaminated, 0 suspect, 3 not flagged

    """)
}

test "a finding's section is whole, even where it names dishes that are left out" with scenarios {
  expect_printed("--from D.1", oyster, """
    D.1  2026-03-01  CONTAMINATED (finding 1)

    Finding 1 (line 9): D.1 was found contaminated on 2026-03-09
      Note: green mold at the rim
      Reaches back to: C.1, made from the clean isolation B
      Suspect: C.1, D.2, F
      Stops at clean isolations: E

    1 dish: 1 contaminated, 0 suspect, 0 not flagged

    """)
}

test "a section's ten generations are counted from the chosen dish" with scenarios {
  var labels = ">G0 2026-01-01\n"
  for n in 1..=13 { labels.add("G{n - 1}>G{n} 2026-01-{(n + 1).zero_pad(2)}\n") }

  expect_printed("--from G2", labels, """
    G2  2026-01-03
    └─ G3  2026-01-04
       └─ G4  2026-01-05
          └─ G5  2026-01-06
             └─ G6  2026-01-07
                └─ G7  2026-01-08
                   └─ G8  2026-01-09
                      └─ G9  2026-01-10
                         └─ G10  2026-01-11
                            └─ G11  2026-01-12
                               └─ G12  2026-01-13
                                  └─ (continued below)

    G12, continued
    └─ G13  2026-01-14

    12 dishes: 0 contaminated, 0 suspect, 12 not flagged

    """)
}

test "--from and --shelf go together, in either order" with scenarios {
  expect_printed(each("--from OY --shelf", "--shelf --from OY"), two_strains, """
    Suspect
      F  2026-03-12  SUSPECT (finding 2 in D.1)

    Not flagged, but watch
      C.2  2026-02-14  watch (finding 2 in D.1)

    Not flagged
      OY  2026-01-04
      A.1  2026-01-20
      A.2  2026-01-20
      E  2026-03-12  clean isolation

    Finding 2 (line 12): D.1 was found contaminated on 2026-03-09
      Note: green mold at the rim

    6 dishes on the shelf: 0 contaminated, 1 suspect, 5 not flagged

    """)
}

test "the shelf from a gone dish has its descendants that are left" with scenarios {
  labels = """
    >LM 2026-01-02
    LM>M 2026-01-16 x2
    M.1>N 2026-02-01 x3
    ~M.1 2026-02-01
    ~N.2 2026-02-20

    """
  expect_printed("--shelf --from M.1", labels, """
    Not flagged
      N.1  2026-02-01
      N.3  2026-02-01

    2 dishes on the shelf: 0 contaminated, 0 suspect, 2 not flagged

    """)
}

test "a dish whose name looks like an option can be chosen" with scenarios {
  name = each("-A", "-h", "--", "--shelf")
  stdout = "{name}  2026-01-05\n\n1 dish: 0 contaminated, 0 suspect, 1 not flagged\n"
  expect_printed("--from {name}", ">A 2026-01-04\nA>{name} 2026-01-05\n", stdout)
}

test "a name that isn't just as the tree prints it exits with 2" with scenarios {
  name = each("C", "C.1-2", "C.1-1", "C.01", "C.3", "B.1", "b", "O", " B", "B and C", "", "Ö")
  refused = CommandResult { exit_code: 2, stderr: "lineage: no dish is named {name}\n" }
  with_labels("", () => {
    expect run_command("--from '{name}'", input: oyster) == refused
    expect run_command("--from '{name}' --shelf", input: oyster) == refused
    expect run_command("--from '{name}'") == refused
  })
}

test "a mistake anywhere in the file is refused before the name is looked up" with scenarios {
  stderr = """
    <stdin>:2:1: missing parent: no valid label makes a dish named Q
    lineage: 1 problem, so no tree was printed

    """
  with_labels("", () => {
    expect run_command("--from {each("Z", "A")}", input: ">A 2026-01-04\nQ>B 2026-01-20\n")
      == CommandResult { exit_code: 1, stderr }
  })
}
