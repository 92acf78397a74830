// lineage [--shelf] [--from DISH] [FILE]
//
// This is the only module that reads or prints anything.
import cli
import io
import ./lineage { DishId, Lineage }
import ./linking
import ./notation { Problem }
import ./report

// Prints the family tree of a file of culture labels, or of standard input if no file is named.
data Options {
  file: cli.File?,
  shelf: Bool,         // list the dishes that aren't gone, by their flags, instead of the tree
  from: cli.AnyText?,  // report on just this dish, such as B.2, and its descendants
}

Options is cli.Cli { file as "FILE", from as "--from DISH" }

type UnknownDish { name: Text }

spec fn Options.named_dish(self, lineage: Lineage) -> DishId? {
  if @from is some(name) { lineage.find_dish(name.text()) } else { none }
}

// The dish that the report begins with, if one was asked for.
fn Options.find_top(self, lineage: Lineage) -> DishId? {
  claim fails == (@from is some(name) and lineage.find_dish(name.text()) is none)
  claim if succeeds { result == @named_dish(lineage) }

  name = (try @from).text()
  top = lineage.find_dish(name) else fail UnknownDish { name }
  top
}

fn Options.write_report(self, lineage: Lineage, top: DishId?) -> Text {
  if @shelf { report.write_shelf(lineage, top) } else { report.write_tree(lineage, top) }
}

fn describe_problem(source: Str, problem: Problem) -> Text {
  "{source}:{problem.at.line}:{problem.at.column}: {problem.message}"
}

fn report_problems(source: Str, problems: [Problem]) -> u8 {
  claim every problem in problems { io.print_error(describe_problem(source, problem)) called }

  for problem in problems { io.print_error(describe_problem(source, problem)) }

  io.print_error("lineage: {problems.size.with_noun("problem")}, so no tree was printed")
  1
}

fn main() -> u8 {
  // A file that's refused gives no part of a tree.
  claim if linking.link failed _ { result == 1 and io.printed() == "" }

  // Every mistake that's found is passed on to the grower.
  claim after linking.link failed refused { report_problems(problems: refused.problems) called }

  // Success means that the chosen report on all of the input was printed, and nothing else.
  claim before io.Reader.read_all { cli.read<Options> returned _ }
  claim every cli.read<Options> returned chosen {
    every io.Reader.read_all returned input {
      if result == 0 {
        linking.link(notation.read(input)) returns linked
          and io.printed()
            == if chosen.shelf {
              report.write_shelf(linked, chosen.named_dish(linked))
            } else {
              report.write_tree(linked, chosen.named_dish(linked))
            }
      }
    }
  }

  // If its arguments are accepted, it can't succeed without reading its input to the end.
  claim if result == 0 { cli.read<Options> failed _ or io.Reader.read_all returned _ }

  // The labels that are judged are those of the input.
  claim before linking.link(labels) {
    any io.Reader.read_all returned input { labels == notation.read(input) }
  }

  // A good file is never turned away, unless it lacks the dish that was asked for, or its report
  // can't be written.
  claim after io.Reader.read_all returned _ { linking.link called }
  claim every cli.read<Options> returned chosen {
    every linking.link returned linked {
      if chosen.from is not none and chosen.named_dish(linked) is none {
        result == 2 and io.printed() == ""
      } else {
        result == if io.with_stdout failed _ { 3 } else { 0 }
      }
    }
  }

  options = cli.read<Options>("lineage") catch e { return cli.report(e) }
  file = io.reader_or_stdin(options.file?.path()).read_all() catch e {
    return io.report(2, "lineage: {e}")
  }

  source = options.file?.text() else "<stdin>"
  lineage = linking.link(notation.read(file)) catch refused {
    return report_problems(source, refused.problems)
  }

  top = options.find_top(lineage) catch unknown {
    io.print_error("lineage: no dish is named {unknown.name}")
    return 2
  }

  io.with_stdout(add => add(options.write_report(lineage, top))) catch e {
    return io.report(3, "lineage: the output is incomplete: {e}")
  }

  0
}
