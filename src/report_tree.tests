// The whole tree: its rows, and the findings' sections under it.
import server/scenarios
import ./examples { oyster, oyster_and_gone, oyster_tree }
import ./main { expect_printed }

test "the tree of examples/oyster.txt is examples/oyster.out" with scenarios {
  expect_printed("", oyster, oyster_tree)
}

test "founders and siblings are by date, and then in the order of the file" with scenarios {
  lines = [
    "\u{feff}B>Z 2026-02-01",
    "B>Y 2026-01-20 iso x002",
    "B>M 2026-02-01",
    "",
    "> B\t2026-01-20  # the same day as Y",
    ">Old 2025-12-31",
  ]
  labels = lines.join("\r\n") + "\r\n"
  expect_printed("", labels, """
    Old  2025-12-31

    B  2026-01-20
    ├─ Y.1  2026-01-20  clean isolation
    ├─ Y.2  2026-01-20  clean isolation
    ├─ Z  2026-02-01
    └─ M  2026-02-01

    6 dishes: 0 contaminated, 0 suspect, 6 not flagged

    """)
}

test "a dish names every finding that reaches it, in the order of the file" with scenarios {
  labels = """
    >A 2026-01-01
    A>B 2026-01-02 iso
    B>C 2026-01-03
    !C 2026-01-09
    !B 2026-01-05
    !C 2026-01-08 # a second look
    !A 2026-01-01
    """
  expect_printed("", labels, """
    A  2026-01-01  CONTAMINATED (finding 4)
    └─ B  2026-01-02  clean isolation  CONTAMINATED (finding 2)
       └─ C  2026-01-03  CONTAMINATED (finding 1, finding 3)  SUSPECT (finding 2 in B)

    Finding 1 (line 4): C was found contaminated on 2026-01-09
      Reaches back to: C, made from the clean isolation B

    Finding 2 (line 5): B was found contaminated on 2026-01-05
      Reaches back to: B itself, a clean isolation
      Suspect: C

    Finding 3 (line 6): C was found contaminated on 2026-01-08
      Note: a second look
      Reaches back to: C, made from the clean isolation B

    Finding 4 (line 7): A was found contaminated on 2026-01-01
      Reaches back to: A, a founder
      Stops at clean isolations: B

    3 dishes: 3 contaminated, 0 suspect, 0 not flagged

    """)
}

test "the tree says which dishes are gone" with scenarios {
  expect_printed("", oyster_and_gone, """
    OY  2026-01-04  gone 2026-01-20
    ├─ A.1  2026-01-20
    └─ A.2  2026-01-20  gone 2026-02-10
       └─ B  2026-02-01  clean isolation  gone 2026-03-20
          ├─ C.1  2026-02-14  gone 2026-03-01  SUSPECT (finding 1 in D.1)
          │  ├─ D.1  2026-03-01  gone 2026-03-12  CONTAMINATED (finding 1)
          │  └─ D.2  2026-03-01  gone 2026-03-12  SUSPECT (finding 1 in D.1)
          │     ├─ E  2026-03-12  clean isolation
          │     └─ F  2026-03-12  SUSPECT (finding 1 in D.1)
          └─ C.2  2026-02-14

    Finding 1 (line 9): D.1 was found contaminated on 2026-03-09
      Note: green mold at the rim
      Reaches back to: C.1, made from the clean isolation B
      Suspect: C.1, D.2, F
      Stops at clean isolations: E

    10 dishes: 1 contaminated, 3 suspect, 6 not flagged

    """)
}

test "a row says that a dish is gone after its isolation mark, and before its flags"
    with scenarios {
  labels = ">A 2026-01-01 iso\n~A 2026-01-02 # used for grain\n!A 2026-01-03"
  expect_printed("", labels, """
    A  2026-01-01  clean isolation  gone 2026-01-02  CONTAMINATED (finding 1)

    Finding 1 (line 3): A was found contaminated on 2026-01-03
      Reaches back to: A itself, a clean isolation

    1 dish: 1 contaminated, 0 suspect, 0 not flagged

    """)
}

test "each finding has its own section, which lists dishes made before and after it"
    with scenarios {
  labels = """
    >A 2026-01-01
    A>Early 2026-01-02 iso
    A>B 2026-01-03
    !B 2026-01-09  # photo #3
    !B 2026-01-05
    B>Late 2026-02-01
    B>Saved 2026-02-01 iso

    """
  expect_printed("", labels, """
    A  2026-01-01  SUSPECT (finding 1 in B, finding 2 in B)
    ├─ Early  2026-01-02  clean isolation
    └─ B  2026-01-03  CONTAMINATED (finding 1, finding 2)
       ├─ Late  2026-02-01  SUSPECT (finding 1 in B, finding 2 in B)
       └─ Saved  2026-02-01  clean isolation

    Finding 1 (line 4): B was found contaminated on 2026-01-09
      Note: photo #3
      Reaches back to: A, a founder
      Suspect: A, Late
      Stops at clean isolations: Early, Saved

    Finding 2 (line 5): B was found contaminated on 2026-01-05
      Reaches back to: A, a founder
      Suspect: A, Late
      Stops at clean isolations: Early, Saved

    5 dishes: 1 contaminated, 2 suspect, 2 not flagged

    """)
}

test "a long list of suspects is wrapped" with scenarios {
  rows = List.filled_by(9, index => "Plate.{index + 1}  2026-01-02  SUSPECT (finding 1 in A)")
  labels = ">A 2026-01-01\nA>Plate 2026-01-02 x9\n!A 2026-01-03"
  expect_printed("", labels, """
    A  2026-01-01  CONTAMINATED (finding 1)
    ├─ {rows[..8].join("\n├─ ")}
    └─ {rows[8]}

    Finding 1 (line 3): A was found contaminated on 2026-01-03
      Reaches back to: A, a founder
      Suspect: Plate.1, Plate.2, Plate.3, Plate.4, Plate.5, Plate.6, Plate.7,
        Plate.8, Plate.9

    10 dishes: 1 contaminated, 9 suspect, 0 not flagged

    """)
}

test "a finding reaches back from a continued section" with scenarios {
  var labels = ">G0 2026-01-01\n"
  for n in 1..=10 {
    labels.add("G{n - 1}>G{n} 2026-01-{(n + 1).zero_pad(2)}{if n == 8 { " iso" } else { "" }}\n")
  }

  labels.add("G10>Plate 2026-01-12 x9\n!Plate.4 2026-01-20\n")
  expect_printed("", labels, """
    G0  2026-01-01
    └─ G1  2026-01-02
       └─ G2  2026-01-03
          └─ G3  2026-01-04
             └─ G4  2026-01-05
                └─ G5  2026-01-06
                   └─ G6  2026-01-07
                      └─ G7  2026-01-08
                         └─ G8  2026-01-09  clean isolation
                            └─ G9  2026-01-10  SUSPECT (finding 1 in Plate.4)
                               └─ G10  2026-01-11  SUSPECT (finding 1 in Plate.4)
                                  └─ (continued below)

    G10, continued
    ├─ Plate.1  2026-01-12  SUSPECT (finding 1 in Plate.4)
    ├─ Plate.2  2026-01-12  SUSPECT (finding 1 in Plate.4)
    ├─ Plate.3  2026-01-12  SUSPECT (finding 1 in Plate.4)
    ├─ Plate.4  2026-01-12  CONTAMINATED (finding 1)
    ├─ Plate.5  2026-01-12  SUSPECT (finding 1 in Plate.4)
    ├─ Plate.6  2026-01-12  SUSPECT (finding 1 in Plate.4)
    ├─ Plate.7  2026-01-12  SUSPECT (finding 1 in Plate.4)
    ├─ Plate.8  2026-01-12  SUSPECT (finding 1 in Plate.4)
    └─ Plate.9  2026-01-12  SUSPECT (finding 1 in Plate.4)

    Finding 1 (line 13): Plate.4 was found contaminated on 2026-01-20
      Reaches back to: G9, made from the clean isolation G8
      Suspect: G9, G10, Plate.1, Plate.2, Plate.3, Plate.5, Plate.6, Plate.7,
        Plate.8, Plate.9

    20 dishes: 1 contaminated, 10 suspect, 9 not flagged

    """)
}
