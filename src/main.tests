// These tests run the real main on a simulated machine.
import server/scenarios { CommandResult, run_command }

const example: [u8] = embed "../examples/oyster.txt"
const example_report: [u8] = embed "../examples/oyster.out"

// Runs a test's commands on a machine that has the file labels.txt.
fn with_labels(labels: Str, scene: fn()) {
  scenarios.run(main, autostart: false, files: [("labels.txt", labels)], scene)
}

test "the tree is printed from a file or from standard input" with scenarios {
  labels = ">A 2026-01-04\nA>B 2026-01-20\n"
  totals = "0 contaminated, 0 suspect"
  printed = CommandResult {
    stdout: "A  2026-01-04\n└─ B  2026-01-20\n\n2 dishes: {totals}, 2 not flagged\n",
  }

  with_labels(labels, () => {
    expect run_command("labels.txt") == printed
    expect run_command("", input: labels) == printed
    expect run_command("") == CommandResult { stdout: "0 dishes: {totals}, 0 not flagged\n" }
  })
}

test "the example" with scenarios {
  with_labels("", () => {
    expect run_command("", input: example) == CommandResult { stdout: example_report.utf8_lossy() }
  })
}

test "a problem is reported with its file, line and column" with scenarios {
  labels = ">A 2026-01-04\nA>B\n"
  problem = """
    2:4: malformed label: expected a real date as YYYY-MM-DD
    lineage: 1 problem, so no tree was printed

    """
  with_labels(labels, () => {
    expect run_command("labels.txt")
      == CommandResult { exit_code: 1, stderr: "labels.txt:{problem}" }
    expect run_command("", input: labels)
      == CommandResult { exit_code: 1, stderr: "<stdin>:{problem}" }
  })
}

test "every problem is printed once, in order, and counted" with scenarios {
  count = each(2, 3, 500)
  var labels = "", stderr = ""
  for line in 1..=count {
    labels.add("!A{line} 2026-01-04\n")
    stderr.add("labels.txt:{line}:2: missing dish: no valid label makes a dish named A{line}\n")
  }

  stderr.add("lineage: {count} problems, so no tree was printed\n")
  with_labels(labels, () => {
    expect run_command("labels.txt") == CommandResult { exit_code: 1, stderr }
  })
}

test "a file that can't be read, or a wrong option, exits with 2" with scenarios {
  with_labels("", () => {
    expect run_command("x")
      == CommandResult { exit_code: 2, stderr: "lineage: \"x\": no such file or folder\n" }
    expect run_command("--repair").exit_code == 2
  })
}
