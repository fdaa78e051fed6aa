// Typesets the table and its verdicts, as LaTeX that needs no packages.
import ./analysis { Analysis }
import ./calculation { failure, with_values }
import ./grid { Cell, Grid }

pub fn typeset(analysis: Analysis) -> Text {
  var text = array(analysis.grid())

  // LaTeX refuses a list with no items.
  if analysis.sheet.laws.is_empty() { return text }
  text.add("\\begin\{itemize}\n")
  for index, chosen in analysis.sheet.laws {
    text.add("  \\item {math(chosen.law.text())} {verdict(analysis, index)}.\n")
  }

  text + "\\end\{itemize}\n"
}

fn array(grid: Grid) -> Text {
  headings = List.filled_by(grid.order, column => "{column}")
  var text = "\\[\n  \\begin\{array}\{c|{"c".repeat(grid.order)}}\n"
  text.add("    \\cdot & {headings.join(" & ")} \\\\ \\hline\n")
  for row in 0..grid.order {
    products = List.filled_by(grid.order, column => {
      if grid.at(Cell { row, column }) is some(value) { "{value}" } else { " " }
    })

    text.add("    {row} & {products.join(" & ")} \\\\\n")
  }

  text + "  \\end\{array}\n\\]\n"
}

fn verdict(analysis: Analysis, index: Size) -> Text {
  match analysis.verdict(index) {
    :checking => "has not been fully checked"
    :undecided => "is undecided, since the table has empty cells"
    :obeyed => "holds"
    :broken => {
      check = analysis.checks[index]
      values = check.failures[0]
      working = failure(check.law, check.grid, values)
      "fails{with_values(check.law, values, delimiter: "$")}, since {math(working.text())}"
    }
  }
}

fn math(formula: Str) -> Text { "${formula.replace("·", " \\cdot ").replace("≠", "\\neq")}$" }
