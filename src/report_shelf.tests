// What's on the shelf. Which dishes are watched is in watch.tests.
import server/scenarios
import ./main { expect_printed }

test "the shelf has each dish that isn't gone, under the first heading that fits" with scenarios {
  labels = """
    >B2-5 2026-01-01
    B2-5>K 2026-01-08 x3
    >SH 2026-01-02
    !K.3 2026-01-12
    !K.1 2026-01-13
    ~B2-5 2026-01-08
    ~ K.1-1 2026-01-13

    """
  expect_printed("--shelf", labels, """
    Contaminated
      K.3  2026-01-08  CONTAMINATED (finding 1)  SUSPECT (finding 2 in K.1)

    Suspect
      K.2  2026-01-08  SUSPECT (finding 1 in K.3, finding 2 in K.1)

    Not flagged
      SH  2026-01-02

    Finding 1 (line 4): K.3 was found contaminated on 2026-01-12

    Finding 2 (line 5): K.1 was found contaminated on 2026-01-13

    3 dishes on the shelf: 1 contaminated, 1 suspect, 1 not flagged

    """)
}

test "an empty shelf has only its totals" with scenarios {
  labels = each("", ">A 2026-01-04 x12\n~A.1-12 2026-01-04\n!A.7 2026-01-09\n")
  expect_printed(
    "--shelf",
    labels,
    "0 dishes on the shelf: 0 contaminated, 0 suspect, 0 not flagged\n",
  )
}

test "a dish is off the shelf even if the day that it's gone is far in the future" with scenarios {
  stdout = "0 dishes on the shelf: 0 contaminated, 0 suspect, 0 not flagged\n"
  expect_printed("--shelf", ">A 2026-01-01\n!A 2026-01-05\n~A 9999-12-31", stdout)
}
