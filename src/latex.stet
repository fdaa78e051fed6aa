// Typesets the table and its verdicts, as LaTeX that needs no packages.
import ./analysis { Analysis }
import ./calculation { Working, failure, with_values }
import ./grid { Cell, Grid }
import ./law { Law }

pub fn typeset(analysis: Analysis) -> Text {
  var text = array(analysis.grid())

  // LaTeX refuses a list with no items.
  if analysis.sheet.laws.is_empty() { return text }
  text.add("\\begin\{itemize}\n")
  for index, chosen in analysis.sheet.laws {
    text.add("  \\item {cited(chosen.law)} {verdict(analysis, index)}.\n")
  }

  text + "\\end\{itemize}\n"
}

fn array(grid: Grid) -> Text {
  headings = List.filled_by(grid.order, column => "{column}")
  var text = "\\[\n  \\begin\{array}\{c|{"c".repeat(grid.order)}}\n"
  text.add("    \\cdot & {headings.join(" & ")} \\\\ \\hline\n")
  for row in 0..grid.order {
    products = List.filled_by(grid.order, column => {
      if grid.at(Cell { row, column }) is some(value) { "{value}" } else { " " }
    })

    text.add("    {row} & {products.join(" & ")} \\\\\n")
  }

  text + "  \\end\{array}\n\\]\n"
}

fn verdict(analysis: Analysis, index: Size) -> Text {
  match analysis.verdict(index) {
    :checking => "has not been fully checked"
    :undecided => "is undecided, since the table has empty cells"
    :obeyed if analysis.checks[index].is_vacuous() => "holds, but its conditions are never met"
    :obeyed => "holds"
    :broken => {
      check = analysis.checks[index]
      values = check.failures[0]
      reasons = grounds(check.law, failure(check.law, check.grid, values).workings)
      "fails{with_values(check.law, values, delimiter: "$")}, since {reasons}"
    }
  }
}

// The law's words stay outside math mode, where they keep their spaces and a line can break.
fn cited(law: Law) -> Text {
  text = with_commands(law.text(delimiter: "$"))
  if law.has_words() { "``{text}''" } else { text }
}

fn grounds(broken: Law, workings: [Working]) -> Text {
  if broken.equation() is not none { return math(workings[0].text()) }
  findings = List.filled_by(workings.size, at => {
    statement = broken.statements[at]
    finding = "{math(statement.text(broken.variables))} is {statement.role.in_a_failure}"
    "{finding} ({math(workings[at].text())})"
  })

  findings.join(" and ")
}

fn math(formula: Str) -> Text { "${with_commands(formula)}$" }

fn with_commands(text: Str) -> Text { text.replace("·", " \\cdot ").replace("≠", "\\neq") }
