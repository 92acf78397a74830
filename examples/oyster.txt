# Blue oyster, from a spore print
>OY    2026-01-04
OY>A   2026-01-20 x2
A.2>B  2026-02-01 iso
B>C    2026-02-14 x2
C.1>D  2026-03-01 x2
D.2>E  2026-03-12 iso
D.2>F  2026-03-12
!D.1   2026-03-09  # green mold at the rim
