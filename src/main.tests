// How the command takes its input and its arguments, and refuses them. These tests run the real
// main on a simulated machine, as those of the reports do through `expect_printed`.
import server/scenarios { CommandResult, run_command }
import ./examples { oyster }

// Runs a test's commands on a machine that has the file labels.txt.
fn with_labels(labels: Str, scene: fn()) {
  scenarios.run(main, autostart: false, files: [("labels.txt", labels)], scene)
}

// Expects this report, whether the labels come from standard input or from a file.
pub fn expect_printed(arguments: Str, labels: Str, stdout: Str) {
  with_labels(labels, () => {
    expect run_command(arguments, input: labels) == CommandResult { stdout }
    expect run_command("{arguments} labels.txt") == CommandResult { stdout }
  })
}

test "the tree is printed from a file or from standard input" with scenarios {
  labels = ">A 2026-01-04\nA>B 2026-01-20\n"
  totals = "0 contaminated, 0 suspect"
  printed = CommandResult {
    stdout: "A  2026-01-04\n└─ B  2026-01-20\n\n2 dishes: {totals}, 2 not flagged\n",
  }

  with_labels(labels, () => {
    expect run_command("labels.txt") == printed
    expect run_command("", input: labels) == printed
    expect run_command("") == CommandResult { stdout: "0 dishes: {totals}, 0 not flagged\n" }
  })
}

test "a comment runs to the end of its line, even if it holds a label" with scenarios {
  stdout = "B  2026-01-01\n\n1 dish: 0 contaminated, 0 suspect, 1 not flagged\n"
  expect_printed("", ">B 2026-01-01 # oyster!B 2026-01-05\n", stdout)
}

test "a file that can't be read, or a wrong option, exits with 2" with scenarios {
  with_labels("", () => {
    expect run_command("x")
      == CommandResult { exit_code: 2, stderr: "lineage: \"x\": no such file or folder\n" }
    expect run_command("--repair").exit_code == 2
    expect run_command("--from").exit_code == 2
  })
}

test "a problem is reported with its file, line and column" with scenarios {
  labels = ">A 2026-01-04\nA>B\n"
  problem = """
    2:4: malformed label: expected a real date as YYYY-MM-DD
    lineage: 1 problem, so no tree was printed

    """
  with_labels(labels, () => {
    expect run_command("labels.txt")
      == CommandResult { exit_code: 1, stderr: "labels.txt:{problem}" }
    expect run_command("", input: labels)
      == CommandResult { exit_code: 1, stderr: "<stdin>:{problem}" }
  })
}

test "every problem is printed once, in order, and counted" with scenarios {
  count = each(2, 3, 500)
  var labels = "", stderr = ""
  for line in 1..=count {
    labels.add("!A{line} 2026-01-04\n")
    stderr.add("labels.txt:{line}:2: missing dish: no valid label makes a dish named A{line}\n")
  }

  stderr.add("lineage: {count} problems, so no tree was printed\n")
  with_labels(labels, () => {
    expect run_command("labels.txt") == CommandResult { exit_code: 1, stderr }
  })
}

test "a mistake is reported in the same way for the tree and the shelf" with scenarios {
  cycle = "A (line 2) comes from C (line 4) comes from B.2 (line 3) comes from A"
  (labels, problem) = each(
    (
      "C>Tail 2026-01-04\nC>A 2026-01-04\nA>B 2026-01-04 x2\nB.2>C 2026-01-04\n",
      "2:3: circular ancestry: {cycle}",
    ),
    (
      ">A 2026-01-04\nB 2026-01-05\n",
      "2:3: malformed label: expected PARENT>NAME, or >NAME for a founder, but found '2026-01-05'",
    ),
    (
      ">A 2026-01-04\nA>B 2026-01-05 x2\nA>B 2026-01-06\n",
      "3:3: duplicate name: B is already made on line 2",
    ),
    (
      ">A 2026-01-04\nA>B 2026-01-21\n~A 2026-01-20\n",
      "2:1: impossible date: A is gone on 2026-01-20 (line 3), which is before 2026-01-21",
    ),
    (
      ">A 2026-01-04 x5\n~A.3 2026-01-10\n~A.1-5 2026-01-20\n",
      "3:2: already gone: A.3 is gone on 2026-01-10 (line 2)",
    ),
    (
      ">A 2026-01-04 x3\n~A.2-5 2026-01-20\n",
      "2:2: missing dish: no dish is named A.4, and line 1 makes A.1 to A.3",
    ),
  )

  stderr = "<stdin>:{problem}\nlineage: 1 problem, so no tree was printed\n"
  with_labels("", () => {
    expect run_command("", input: labels) == CommandResult { exit_code: 1, stderr }
    expect run_command("--shelf", input: labels) == CommandResult { exit_code: 1, stderr }
  })
}

test "a mistake anywhere in the file is refused before the name is looked up" with scenarios {
  stderr = """
    <stdin>:2:1: missing parent: no valid label makes a dish named Q
    lineage: 1 problem, so no tree was printed

    """
  with_labels("", () => {
    expect run_command("--from {each("Z", "A")}", input: ">A 2026-01-04\nQ>B 2026-01-20\n")
      == CommandResult { exit_code: 1, stderr }
  })
}

test "--from exits with 2 for a name that isn't just as the tree prints it" with scenarios {
  name = each("C", "C.1-2", "C.1-1", "C.01", "C.3", "B.1", "b", "O", " B", "B and C", "", "Ö")
  refused = CommandResult { exit_code: 2, stderr: "lineage: no dish is named {name}\n" }
  with_labels("", () => {
    expect run_command("--from '{name}'", input: oyster) == refused
    expect run_command("--from '{name}' --shelf", input: oyster) == refused
    expect run_command("--from '{name}'") == refused
  })
}

test "a dish whose name looks like an option can be chosen" with scenarios {
  name = each("-A", "-h", "--", "--shelf")
  stdout = "{name}  2026-01-05\n\n1 dish: 0 contaminated, 0 suspect, 1 not flagged\n"
  expect_printed("--from {name}", ">A 2026-01-04\nA>{name} 2026-01-05\n", stdout)
}

test "if --from is given twice, the last one counts" with scenarios {
  labels = ">A 2026-01-04\nA>-B 2026-01-05\n-B>C 2026-01-06\n"
  expect_printed("--from A --from -B", labels, """
    -B  2026-01-05
    └─ C  2026-01-06

    2 dishes: 0 contaminated, 0 suspect, 2 not flagged

    """)
}
