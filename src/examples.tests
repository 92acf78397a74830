// Files of labels that several tests use.

const oyster_file: [u8] = embed "../examples/oyster.txt"
const oyster_tree_file: [u8] = embed "../examples/oyster.out"
const gone_file: [u8] = embed "../examples/gone.txt"

pub const oyster: Text = oyster_file.utf8_lossy()
pub const oyster_tree: Text = oyster_tree_file.utf8_lossy()
pub const oyster_and_gone: Text = oyster + gone_file.utf8_lossy()

// Another family comes first, so the oyster's finding is the second.
pub const two_strains: Text = """
  >LM 2026-01-02
  LM>M 2026-01-16 x2
  !M.2 2026-01-22  # yeast
  {oyster}
  ~C.1 2026-03-01
  ~D.1-2 2026-03-12
  ~B 2026-03-20

  """
