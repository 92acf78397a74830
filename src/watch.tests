// Which dishes are watched, and for what, and then which reports show it.
import server/scenarios
import ./examples { failed_isolation, oyster_and_gone }
import ./main { expect_printed }

const five_findings = """
  !B.1 2026-01-05
  !B.2 2026-01-05
  !B.3 2026-01-05
  !B.4 2026-01-05
  !B.5 2026-01-05

  """

const watch_for_five =
  "watch (finding 1 in B.1, finding 2 in B.2, finding 3 in B.3, finding 4 in B.4, finding 5 in B.5)"

test "an unflagged dish is watched if it has a contaminated dish's start" with scenarios {
  expect_printed("--shelf", oyster_and_gone, """
    Suspect
      F  2026-03-12  SUSPECT (finding 1 in D.1)

    Not flagged, but watch
      C.2  2026-02-14  watch (finding 1 in D.1)

    Not flagged
      A.1  2026-01-20
      E  2026-03-12  clean isolation

    Finding 1 (line 9): D.1 was found contaminated on 2026-03-09
      Note: green mold at the rim

    4 dishes on the shelf: 0 contaminated, 1 suspect, 3 not flagged

    """)
}

test "an isolation is watched for its transfers' findings, and not its parent's" with scenarios {
  labels = """
    ~B.1-2 2026-01-15
    >LM 2026-01-01
    LM>A 2026-01-04 iso
    A>B 2026-01-10 x4
    !LM 2026-01-30  # late lab result
    !B.2 2026-01-15
    !B.1 2026-01-18  # yeast
    B.3>C 2026-01-20
    B.3>D 2026-01-20 iso
    ~LM 2026-01-04

    """
  expect_printed("--shelf", labels, """
    Not flagged, but watch
      A  2026-01-04  clean isolation  watch (finding 2 in B.2, finding 3 in B.1)
      B.3  2026-01-10  watch (finding 2 in B.2, finding 3 in B.1)
      C  2026-01-20  watch (finding 2 in B.2, finding 3 in B.1)
      B.4  2026-01-10  watch (finding 2 in B.2, finding 3 in B.1)

    Not flagged
      D  2026-01-20  clean isolation

    Finding 2 (line 6): B.2 was found contaminated on 2026-01-15

    Finding 3 (line 7): B.1 was found contaminated on 2026-01-18
      Note: yeast

    5 dishes on the shelf: 0 contaminated, 0 suspect, 5 not flagged

    """)
}

test "a finding in a newer isolation puts the older one on watch, even once it's gone"
    with scenarios {
  labels = ">A 2026-01-01 iso\nA>B 2026-01-02 iso\n!B 2026-01-03\n~B 2026-01-03"
  expect_printed("--shelf", labels, """
    Not flagged, but watch
      A  2026-01-01  clean isolation  watch (finding 1 in B)

    Finding 1 (line 3): B was found contaminated on 2026-01-03

    1 dish on the shelf: 0 contaminated, 0 suspect, 1 not flagged

    """)
}

test "failed isolations put their parent and their batch mates on watch" with scenarios {
  labels = ">A 2026-01-01 iso\nA>B 2026-01-02 x6 iso\n{five_findings}~B.1-5 2026-01-05\n"
  expect_printed("--shelf", labels, """
    Not flagged, but watch
      A  2026-01-01  clean isolation  {watch_for_five}
      B.6  2026-01-02  clean isolation  {watch_for_five}

    Finding 1 (line 3): B.1 was found contaminated on 2026-01-05

    Finding 2 (line 4): B.2 was found contaminated on 2026-01-05

    Finding 3 (line 5): B.3 was found contaminated on 2026-01-05

    Finding 4 (line 6): B.4 was found contaminated on 2026-01-05

    Finding 5 (line 7): B.5 was found contaminated on 2026-01-05

    2 dishes on the shelf: 0 contaminated, 0 suspect, 2 not flagged

    """)
}

test "a contaminated founder puts its batch mates on watch, up to any isolation" with scenarios {
  labels = """
    >SP 2026-01-02 x3
    SP.2>M 2026-01-09
    SP.3>N 2026-01-09 iso
    >LM 2026-01-02 x2
    LM.1>K 2026-01-09
    !SP.1 2026-01-06  # yeast
    !K 2026-01-12

    """
  expect_printed("--shelf", labels, """
    Contaminated
      SP.1  2026-01-02  CONTAMINATED (finding 1)
      K  2026-01-09  CONTAMINATED (finding 2)

    Suspect
      LM.1  2026-01-02  SUSPECT (finding 2 in K)

    Not flagged, but watch
      SP.2  2026-01-02  watch (finding 1 in SP.1)
      M  2026-01-09  watch (finding 1 in SP.1)
      SP.3  2026-01-02  watch (finding 1 in SP.1)

    Not flagged
      N  2026-01-09  clean isolation
      LM.2  2026-01-02

    Finding 1 (line 6): SP.1 was found contaminated on 2026-01-06
      Note: yeast

    Finding 2 (line 7): K was found contaminated on 2026-01-12

    8 dishes on the shelf: 2 contaminated, 1 suspect, 5 not flagged

    """)
}

test "a watch covers every dish with the parent's start, or a batch mate's" with scenarios {
  expect_printed("--shelf", failed_isolation, """
    Contaminated
      B.1  2026-01-20  clean isolation  CONTAMINATED (finding 1)

    Suspect
      C  2026-01-27  SUSPECT (finding 1 in B.1)

    Not flagged, but watch
      A  2026-01-05  clean isolation  watch (finding 1 in B.1)
      Q  2026-01-20  watch (finding 1 in B.1)
      D  2026-01-27  watch (finding 1 in B.1)
      B.3  2026-01-20  clean isolation  watch (finding 1 in B.1)
      P.2  2026-01-12  watch (finding 1 in B.1)

    Not flagged
      R  2026-01-01
      E  2026-01-27  clean isolation
      S  2026-01-20  clean isolation

    Finding 1 (line 12): B.1 was found contaminated on 2026-01-30
      Note: wet spot

    10 dishes on the shelf: 1 contaminated, 1 suspect, 8 not flagged

    """)
}

test "no watch is on a flagged dish, or on an isolation for its batch mate's bad transfers"
    with scenarios {
  labels = """
    >A 2026-01-01 x2 iso
    A.1>B 2026-01-02 x2
    B.1>C 2026-01-03
    !C 2026-01-04
    !B.2 2026-01-04
    ~A.1 2026-01-05
    ~B.2 2026-01-05
    ~C 2026-01-05
    """
  expect_printed("--shelf", labels, """
    Suspect
      B.1  2026-01-02  SUSPECT (finding 1 in C)

    Not flagged
      A.2  2026-01-01  clean isolation

    Finding 1 (line 4): C was found contaminated on 2026-01-04

    2 dishes on the shelf: 0 contaminated, 1 suspect, 1 not flagged

    """)
}

test "a watch names each finding once and by number, whichever way it's near" with scenarios {
  labels = """
    >A 2026-01-01 x2 iso
    A.1>B 2026-01-02
    A.1>C 2026-01-02 iso
    !B 2026-01-03
    !A.2 2026-01-03
    !C 2026-01-03
    !A.2 2026-01-04
    """
  watch = "watch (finding 1 in B, finding 2 in A.2, finding 3 in C, finding 4 in A.2)"
  expect_printed("--shelf", labels, """
    Contaminated
      B  2026-01-02  CONTAMINATED (finding 1)
      C  2026-01-02  clean isolation  CONTAMINATED (finding 3)
      A.2  2026-01-01  clean isolation  CONTAMINATED (finding 2, finding 4)

    Not flagged, but watch
      A.1  2026-01-01  clean isolation  {watch}

    Finding 1 (line 4): B was found contaminated on 2026-01-03

    Finding 2 (line 5): A.2 was found contaminated on 2026-01-03

    Finding 3 (line 6): C was found contaminated on 2026-01-03

    Finding 4 (line 7): A.2 was found contaminated on 2026-01-04

    4 dishes on the shelf: 3 contaminated, 0 suspect, 1 not flagged

    """)
}

test "a watch keeps the findings in dishes that are gone" with scenarios {
  labels = """
    >A 2026-01-01 x2 iso
    A.1>B 2026-01-02
    A.1>C 2026-01-02 iso
    !B 2026-01-03
    !A.2 2026-01-03
    !C 2026-01-03
    ~B 2026-01-03
    ~C 9999-12-31

    """
  expect_printed("--shelf", labels, """
    Contaminated
      A.2  2026-01-01  clean isolation  CONTAMINATED (finding 2)

    Not flagged, but watch
      A.1  2026-01-01  clean isolation  watch (finding 1 in B, finding 2 in A.2, finding 3 in C)

    Finding 1 (line 4): B was found contaminated on 2026-01-03

    Finding 2 (line 5): A.2 was found contaminated on 2026-01-03

    Finding 3 (line 6): C was found contaminated on 2026-01-03

    2 dishes on the shelf: 1 contaminated, 0 suspect, 1 not flagged

    """)
}

test "the whole tree shows no watch" with scenarios {
  expect_printed("", failed_isolation, """
    R  2026-01-01
    └─ A  2026-01-05  clean isolation
       ├─ P.1  2026-01-12  gone 2026-01-20
       │  ├─ Q  2026-01-20
       │  ├─ B.1  2026-01-20  clean isolation  CONTAMINATED (finding 1)
       │  │  └─ C  2026-01-27  SUSPECT (finding 1 in B.1)
       │  ├─ B.2  2026-01-20  clean isolation  gone 2026-01-27
       │  │  ├─ D  2026-01-27
       │  │  └─ E  2026-01-27  clean isolation
       │  ├─ B.3  2026-01-20  clean isolation
       │  └─ S  2026-01-20  clean isolation
       └─ P.2  2026-01-12

    Finding 1 (line 12): B.1 was found contaminated on 2026-01-30
      Note: wet spot
      Reaches back to: B.1 itself, a clean isolation
      Suspect: C

    12 dishes: 1 contaminated, 1 suspect, 10 not flagged

    """)
}

test "a tree from one dish says that its batch mates went bad" with scenarios {
  labels = ">A 2026-01-01 iso\nA>B 2026-01-02 x6\n{five_findings}"
  expect_printed("--from B.6", labels, """
    B.6  2026-01-02  {watch_for_five}

    Finding 1 (line 3): B.1 was found contaminated on 2026-01-05
      Reaches back to: B.1, made from the clean isolation A

    Finding 2 (line 4): B.2 was found contaminated on 2026-01-05
      Reaches back to: B.2, made from the clean isolation A

    Finding 3 (line 5): B.3 was found contaminated on 2026-01-05
      Reaches back to: B.3, made from the clean isolation A

    Finding 4 (line 6): B.4 was found contaminated on 2026-01-05
      Reaches back to: B.4, made from the clean isolation A

    Finding 5 (line 7): B.5 was found contaminated on 2026-01-05
      Reaches back to: B.5, made from the clean isolation A

    1 dish: 0 contaminated, 0 suspect, 1 not flagged

    """)
}
