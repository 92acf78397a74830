OY  2026-01-04
├─ A.1  2026-01-20
└─ A.2  2026-01-20
   └─ B  2026-02-01  clean isolation
      ├─ C.1  2026-02-14  SUSPECT (finding 1 in D.1)
      │  ├─ D.1  2026-03-01  CONTAMINATED (finding 1)
      │  └─ D.2  2026-03-01  SUSPECT (finding 1 in D.1)
      │     ├─ E  2026-03-12  clean isolation
      │     └─ F  2026-03-12  SUSPECT (finding 1 in D.1)
      └─ C.2  2026-02-14

Finding 1 (line 9): D.1 was found contaminated on 2026-03-09
  Note: green mold at the rim
  Reaches back to: C.1, made from the clean isolation B
  Suspect: C.1, D.2, F
  Stops at clean isolations: E

10 dishes: 1 contaminated, 3 suspect, 6 not flagged
