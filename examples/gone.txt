~OY    2026-01-20
~A.2   2026-02-10  # used for grain
~C.1   2026-03-01
~D.1-2 2026-03-12
~B     2026-03-20
