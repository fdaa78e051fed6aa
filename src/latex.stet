// Typesets the table and its verdicts, as LaTeX that needs no packages.
import ./analysis { Analysis }
import ./calculation { Working, failure, with_values }
import ./grid { Cell, Grid }
import ./law { Law }

pub const unchecked = "has not been fully checked"

pub fn typeset(analysis: Analysis) -> Text {
  var text = array(analysis.grid())

  // LaTeX refuses a list with no items.
  if analysis.sheet.laws.is_empty() { return text }
  text.add("\\begin\{itemize}\n")
  for item in items(analysis) { text.add("  {item}.\n") }
  text + "\\end\{itemize}\n"
}

fn array(grid: Grid) -> Text {
  "\\[\n  \\begin\{array}\{c|{"c".repeat(grid.order)}}\n{rows(grid)}  \\end\{array}\n\\]\n"
}

pub fn rows(grid: Grid) -> Text {
  headings = List.filled_by(grid.order, column => "{column}")
  var text = "    \\cdot & {headings.join(" & ")} \\\\ \\hline\n"
  for row in 0..grid.order {
    products = List.filled_by(grid.order, column => {
      if grid.at(Cell { row, column }) is some(value) { "{value}" } else { " " }
    })

    text.add("    {row} & {products.join(" & ")} \\\\\n")
  }

  text
}

// One for each law, with no full stop.
pub fn items(analysis: Analysis) -> List<Text> {
  laws = analysis.sheet.laws
  List.filled_by(laws.size, index => "\\item {cited(laws[index].law)} {verdict(analysis, index)}")
}

fn verdict(analysis: Analysis, index: Size) -> Text {
  match analysis.verdict(index) {
    :checking => unchecked
    :undecided => "is undecided, since the table has empty cells"
    :obeyed if analysis.checks[index].is_vacuous() => "holds, but its conditions are never met"
    :obeyed => "holds"
    :broken => {
      check = analysis.checks[index]
      values = check.failures[0]
      reasons = grounds(check.law, failure(check.law, check.grid, values).workings)
      "fails{with_values(check.law, values, delimiter: "$")}, since {reasons}"
    }
  }
}

// The law's words stay outside math mode, where they keep their spaces and a line can break.
fn cited(law: Law) -> Text {
  text = with_commands(law.text(delimiter: "$"))
  if law.has_words() { "``{text}''" } else { text }
}

fn grounds(broken: Law, workings: [Working]) -> Text {
  if broken.is_plain() { return math(workings[0].text()) }
  findings = List.filled_by(workings.size, at => {
    statement = broken.statements[at]
    finding = "{math(statement.text(broken.variables))} is {statement.role.in_a_failure}"
    "{finding} ({math(workings[at].text())})"
  })

  findings.join(" and ")
}

fn math(formula: Str) -> Text { "${with_commands(formula)}$" }

fn with_commands(text: Str) -> Text { text.replace("·", " \\cdot ").replace("≠", "\\neq") }
