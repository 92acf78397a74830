import ./linking
import ./notation

// Draws just the names, for links that are written as in ">A A>B".
fn drawn(links: Str, from: Str = "") -> Text {
  file = links.words().map(link => "{link} 2026-01-04").join("\n")
  lineage = linking.link(notation.read(file))
  draw(lineage, lineage.find_dish(from), id => lineage.dishes[id].name)
}

test "a branch's vertical bar passes the rows of its elder siblings" {
  expect drawn(">A A>B B>C B>D A>E E>F >G") == """
    A
    ├─ B
    │  ├─ C
    │  └─ D
    └─ E
       └─ F

    G


    """
}

test "a deep branch is continued after its family, and before the next one" {
  expect drawn(">A A>B B>C C>D D>E E>F F>G G>H H>I I>J J>K J>Leaf K>L A>M >N") == """
    A
    ├─ B
    │  └─ C
    │     └─ D
    │        └─ E
    │           └─ F
    │              └─ G
    │                 └─ H
    │                    └─ I
    │                       └─ J
    │                          ├─ K
    │                          │  └─ (continued below)
    │                          └─ Leaf
    └─ M

    K, continued
    └─ L

    N


    """
}

test "a chosen dish is at the margin, without its parent or its siblings" {
  expect drawn(">A A>B B>C B>D A>E E>F >G", from: "B") == "B\n├─ C\n└─ D\n\n"
  expect drawn(">A A>B B>C B>D A>E E>F >G", from: "F") == "F\n\n"
}
