// Files of labels that several tests use.

const oyster_file: [u8] = embed "../examples/oyster.txt"
const oyster_tree_file: [u8] = embed "../examples/oyster.out"
const gone_file: [u8] = embed "../examples/gone.txt"

pub const oyster: Text = oyster_file.utf8_lossy()
pub const oyster_tree: Text = oyster_tree_file.utf8_lossy()
pub const oyster_and_gone: Text = oyster + gone_file.utf8_lossy()

// Another family comes first, so the oyster's finding is the second.
pub const two_strains: Text = """
  >LM 2026-01-02
  LM>M 2026-01-16 x2
  !M.2 2026-01-22  # yeast
  {oyster}
  ~C.1 2026-03-01
  ~D.1-2 2026-03-12
  ~B 2026-03-20

  """

// One of a batch of three isolations is contaminated.
pub const failed_isolation = """
  >R 2026-01-01
  R>A 2026-01-05 iso
  A>P 2026-01-12 x2
  P.1>Q 2026-01-20
  P.1>B 2026-01-20 x3 iso
  P.1>S 2026-01-20 iso
  B.1>C 2026-01-27
  B.2>D 2026-01-27
  B.2>E 2026-01-27 iso
  ~P.1 2026-01-20
  ~B.2 2026-01-27
  !B.1 2026-01-30  # wet spot

  """
