// What a report covers with --from: first the tree, and then the shelf.
import server/scenarios
import ./examples { failed_isolation, oyster, two_strains }
import ./main { expect_printed }

test "--from covers a dish, even a gone one, and all of its descendants" with scenarios {
  expect_printed("--from B", two_strains, """
    B  2026-02-01  clean isolation  gone 2026-03-20  watch (finding 2 in D.1)
    ├─ C.1  2026-02-14  gone 2026-03-01  SUSPECT (finding 2 in D.1)
    │  ├─ D.1  2026-03-01  gone 2026-03-12  CONTAMINATED (finding 2)
    │  └─ D.2  2026-03-01  gone 2026-03-12  SUSPECT (finding 2 in D.1)
    │     ├─ E  2026-03-12  clean isolation
    │     └─ F  2026-03-12  SUSPECT (finding 2 in D.1)
    └─ C.2  2026-02-14  watch (finding 2 in D.1)

    Finding 2 (line 12): D.1 was found contaminated on 2026-03-09
      Note: green mold at the rim
      Reaches back to: C.1, made from the clean isolation B
      Suspect: C.1, D.2, F
      Stops at clean isolations: E

    7 dishes: 1 contaminated, 3 suspect, 3 not flagged

    """)
}

test "a section's ten generations are counted from the chosen dish" with scenarios {
  var labels = ">G0 2026-01-01\n"
  for n in 1..=13 { labels.add("G{n - 1}>G{n} 2026-01-{(n + 1).zero_pad(2)}\n") }

  expect_printed("--from G2", labels, """
    G2  2026-01-03
    └─ G3  2026-01-04
       └─ G4  2026-01-05
          └─ G5  2026-01-06
             └─ G6  2026-01-07
                └─ G7  2026-01-08
                   └─ G8  2026-01-09
                      └─ G9  2026-01-10
                         └─ G10  2026-01-11
                            └─ G11  2026-01-12
                               └─ G12  2026-01-13
                                  └─ (continued below)

    G12, continued
    └─ G13  2026-01-14

    12 dishes: 0 contaminated, 0 suspect, 12 not flagged

    """)
}

test "a finding in an ancestor, a sibling or a cousin still flags the covered dishes"
    with scenarios {
  (found, suspects) =
    each(("A", "B.1, C, B.2, D"), ("B.1", "A, C, B.2, D"), ("C", "A, B.1, B.2, D"))

  labels =
    ">A 2026-01-01\nA>B 2026-01-02 x2\nB.1>C 2026-01-03\nB.2>D 2026-01-03\n!{found} 2026-01-04"
  expect_printed("--from B.2", labels, """
    B.2  2026-01-02  SUSPECT (finding 1 in {found})
    └─ D  2026-01-03  SUSPECT (finding 1 in {found})

    Finding 1 (line 5): {found} was found contaminated on 2026-01-04
      Reaches back to: A, a founder
      Suspect: {suspects}

    2 dishes: 0 contaminated, 2 suspect, 0 not flagged

    """)
}

test "a tree from one dish prints the finding for a flag from a dish that's left out"
    with scenarios {
  expect_printed("--from D.2", oyster, """
    D.2  2026-03-01  SUSPECT (finding 1 in D.1)
    ├─ E  2026-03-12  clean isolation
    └─ F  2026-03-12  SUSPECT (finding 1 in D.1)

    Finding 1 (line 9): D.1 was found contaminated on 2026-03-09
      Note: green mold at the rim
      Reaches back to: C.1, made from the clean isolation B
      Suspect: C.1, D.2, F
      Stops at clean isolations: E

    3 dishes: 0 contaminated, 2 suspect, 1 not flagged

    """)
}

test "a tree from one dish has just the findings that its rows name, once and by number"
    with scenarios {
  labels = "{failed_isolation}!R 2026-02-02\nE>G 2026-02-03\n!G 2026-02-09\n!Q 2026-02-10\n"
  expect_printed("--from B.2", labels, """
    B.2  2026-01-20  clean isolation  gone 2026-01-27  watch (finding 1 in B.1)
    ├─ D  2026-01-27  watch (finding 1 in B.1)
    └─ E  2026-01-27  clean isolation  watch (finding 3 in G)
       └─ G  2026-02-03  CONTAMINATED (finding 3)

    Finding 1 (line 12): B.1 was found contaminated on 2026-01-30
      Note: wet spot
      Reaches back to: B.1 itself, a clean isolation
      Suspect: C

    Finding 3 (line 15): G was found contaminated on 2026-02-09
      Reaches back to: G, made from the clean isolation E

    4 dishes: 1 contaminated, 0 suspect, 3 not flagged

    """)
}

test "a finding's section is whole, even where it names dishes that are left out" with scenarios {
  expect_printed("--from D.1", oyster, """
    D.1  2026-03-01  CONTAMINATED (finding 1)

    Finding 1 (line 9): D.1 was found contaminated on 2026-03-09
      Note: green mold at the rim
      Reaches back to: C.1, made from the clean isolation B
      Suspect: C.1, D.2, F
      Stops at clean isolations: E

    1 dish: 1 contaminated, 0 suspect, 0 not flagged

    """)
}

test "--from and --shelf go together, in either order" with scenarios {
  expect_printed(each("--from OY --shelf", "--shelf --from OY"), two_strains, """
    Suspect
      F  2026-03-12  SUSPECT (finding 2 in D.1)

    Not flagged, but watch
      C.2  2026-02-14  watch (finding 2 in D.1)

    Not flagged
      OY  2026-01-04
      A.1  2026-01-20
      A.2  2026-01-20
      E  2026-03-12  clean isolation

    Finding 2 (line 12): D.1 was found contaminated on 2026-03-09
      Note: green mold at the rim

    6 dishes on the shelf: 0 contaminated, 1 suspect, 5 not flagged

    """)
}

test "the shelf from a gone dish has its descendants that are left" with scenarios {
  labels = """
    >LM 2026-01-02
    LM>M 2026-01-16 x2
    M.1>N 2026-02-01 x3
    ~M.1 2026-02-01
    ~N.2 2026-02-20

    """
  expect_printed("--shelf --from M.1", labels, """
    Not flagged
      N.1  2026-02-01
      N.3  2026-02-01

    2 dishes on the shelf: 0 contaminated, 0 suspect, 2 not flagged

    """)
}

test "the shelf has each finding that its rows name, even in a dish that isn't covered"
    with scenarios {
  labels = """
    >A 2026-01-01 iso
    A>B 2026-01-02 x2
    >Other 2026-01-02
    !Other 2026-01-03
    !B.1 2026-01-04 # yeast
    """
  expect_printed("--shelf --from B.2", labels, """
    Not flagged, but watch
      B.2  2026-01-02  watch (finding 2 in B.1)

    Finding 2 (line 5): B.1 was found contaminated on 2026-01-04
      Note: yeast

    1 dish on the shelf: 0 contaminated, 0 suspect, 1 not flagged

    """)
}
