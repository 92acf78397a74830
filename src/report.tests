import server/scenarios
import ./main { expect_printed }

test "a dish names every finding that reaches it, in the order of the file" with scenarios {
  labels = """
    >A 2026-01-01
    A>B 2026-01-02 iso
    B>C 2026-01-03
    !C 2026-01-09
    !B 2026-01-05
    !C 2026-01-08 # a second look
    !A 2026-01-01
    """
  expect_printed("", labels, """
    A  2026-01-01  CONTAMINATED (finding 4)
    └─ B  2026-01-02  clean isolation  CONTAMINATED (finding 2)
       └─ C  2026-01-03  CONTAMINATED (finding 1, finding 3)  SUSPECT (finding 2 in B)

    Finding 1 (line 4): C was found contaminated on 2026-01-09
      Reaches back to: C, made from the clean isolation B

    Finding 2 (line 5): B was found contaminated on 2026-01-05
      Reaches back to: B itself, a clean isolation
      Suspect: C

    Finding 3 (line 6): C was found contaminated on 2026-01-08
      Note: a second look
      Reaches back to: C, made from the clean isolation B

    Finding 4 (line 7): A was found contaminated on 2026-01-01
      Reaches back to: A, a founder
      Stops at clean isolations: B

    3 dishes: 3 contaminated, 0 suspect, 0 not flagged

    """)
}

test "a long list of suspects is wrapped" with scenarios {
  rows = List.filled_by(9, index => "Plate.{index + 1}  2026-01-02  SUSPECT (finding 1 in A)")
  labels = ">A 2026-01-01\nA>Plate 2026-01-02 x9\n!A 2026-01-03"
  expect_printed("", labels, """
    A  2026-01-01  CONTAMINATED (finding 1)
    ├─ {rows[..8].join("\n├─ ")}
    └─ {rows[8]}

    Finding 1 (line 3): A was found contaminated on 2026-01-03
      Reaches back to: A, a founder
      Suspect: Plate.1, Plate.2, Plate.3, Plate.4, Plate.5, Plate.6, Plate.7,
        Plate.8, Plate.9

    10 dishes: 1 contaminated, 9 suspect, 0 not flagged

    """)
}

test "a row says that a dish is gone after its isolation mark, and before its flags"
    with scenarios {
  labels = ">A 2026-01-01 iso\n~A 2026-01-02 # used for grain\n!A 2026-01-03"
  expect_printed("", labels, """
    A  2026-01-01  clean isolation  gone 2026-01-02  CONTAMINATED (finding 1)

    Finding 1 (line 3): A was found contaminated on 2026-01-03
      Reaches back to: A itself, a clean isolation

    1 dish: 1 contaminated, 0 suspect, 0 not flagged

    """)
}

test "a finding in an ancestor, a sibling or a cousin still flags the covered dishes"
    with scenarios {
  (found, suspects) =
    each(("A", "B.1, C, B.2, D"), ("B.1", "A, C, B.2, D"), ("C", "A, B.1, B.2, D"))

  labels =
    ">A 2026-01-01\nA>B 2026-01-02 x2\nB.1>C 2026-01-03\nB.2>D 2026-01-03\n!{found} 2026-01-04"
  expect_printed("--from B.2", labels, """
    B.2  2026-01-02  SUSPECT (finding 1 in {found})
    └─ D  2026-01-03  SUSPECT (finding 1 in {found})

    Finding 1 (line 5): {found} was found contaminated on 2026-01-04
      Reaches back to: A, a founder
      Suspect: {suspects}

    2 dishes: 0 contaminated, 2 suspect, 0 not flagged

    """)
}

test "a flagged dish isn't watched, and nor is another isolation of the same batch" with scenarios {
  labels = """
    >A 2026-01-01 x2 iso
    A.1>B 2026-01-02 x2
    B.1>C 2026-01-03
    !C 2026-01-04
    !B.2 2026-01-04
    ~A.1 2026-01-05
    ~B.2 2026-01-05
    ~C 2026-01-05
    """
  expect_printed("--shelf", labels, """
    Suspect
      B.1  2026-01-02  SUSPECT (finding 1 in C)

    Not flagged
      A.2  2026-01-01  clean isolation

    Finding 1 (line 4): C was found contaminated on 2026-01-04

    2 dishes on the shelf: 0 contaminated, 1 suspect, 1 not flagged

    """)
}

test "a finding in a newer isolation puts the older one on watch, even once it's gone"
    with scenarios {
  labels = ">A 2026-01-01 iso\nA>B 2026-01-02 iso\n!B 2026-01-03\n~B 2026-01-03"
  expect_printed("--shelf", labels, """
    Not flagged, but watch
      A  2026-01-01  clean isolation  watch (finding 1 in B)

    Finding 1 (line 3): B was found contaminated on 2026-01-03

    1 dish on the shelf: 0 contaminated, 0 suspect, 1 not flagged

    """)
}

test "a dish is off the shelf even if the day that it's gone is far in the future" with scenarios {
  stdout = "0 dishes on the shelf: 0 contaminated, 0 suspect, 0 not flagged\n"
  expect_printed("--shelf", ">A 2026-01-01\n!A 2026-01-05\n~A 9999-12-31", stdout)
}

test "a watch names each finding once and by number, whichever way it's near" with scenarios {
  labels = """
    >A 2026-01-01 x2 iso
    A.1>B 2026-01-02
    A.1>C 2026-01-02 iso
    !B 2026-01-03
    !A.2 2026-01-03
    !C 2026-01-03
    !A.2 2026-01-04
    """
  watch = "watch (finding 1 in B, finding 2 in A.2, finding 3 in C, finding 4 in A.2)"
  expect_printed("--shelf", labels, """
    Contaminated
      B  2026-01-02  CONTAMINATED (finding 1)
      C  2026-01-02  clean isolation  CONTAMINATED (finding 3)
      A.2  2026-01-01  clean isolation  CONTAMINATED (finding 2, finding 4)

    Not flagged, but watch
      A.1  2026-01-01  clean isolation  {watch}

    Finding 1 (line 4): B was found contaminated on 2026-01-03

    Finding 2 (line 5): A.2 was found contaminated on 2026-01-03

    Finding 3 (line 6): C was found contaminated on 2026-01-03

    Finding 4 (line 7): A.2 was found contaminated on 2026-01-04

    4 dishes on the shelf: 3 contaminated, 0 suspect, 1 not flagged

    """)
}

test "the shelf has each finding that its rows name, even in a dish that isn't covered"
    with scenarios {
  labels = """
    >A 2026-01-01 iso
    A>B 2026-01-02 x2
    >Other 2026-01-02
    !Other 2026-01-03
    !B.1 2026-01-04 # yeast
    """
  expect_printed("--shelf --from B.2", labels, """
    Not flagged, but watch
      B.2  2026-01-02  watch (finding 2 in B.1)

    Finding 2 (line 5): B.1 was found contaminated on 2026-01-04
      Note: yeast

    1 dish on the shelf: 0 contaminated, 0 suspect, 1 not flagged

    """)
}
