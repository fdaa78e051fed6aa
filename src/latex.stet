// Typesets the table and its verdicts, as LaTeX that needs no packages, and finds them in a file.
import ./analysis { Analysis }
import ./calculation { Working, failure, with_values }
import ./grid { Cell, Grid }
import ./law { Law }

const unchecked = "has not been fully checked"

pub fn typeset(analysis: Analysis) -> Text {
  var text = array(analysis.grid())

  // LaTeX refuses a list with no items.
  if analysis.sheet.laws.is_empty() { return text }
  text.add("\\begin\{itemize}\n")
  for index in 0..analysis.sheet.laws.size { text.add("  {item(analysis, index)}.\n") }
  text + "\\end\{itemize}\n"
}

fn array(grid: Grid) -> Text {
  "\\[\n  \\begin\{array}\{c|{"c".repeat(grid.order)}}\n{rows(grid)}  \\end\{array}\n\\]\n"
}

fn rows(grid: Grid) -> Text {
  headings = List.filled_by(grid.order, column => "{column}")
  var text = "    \\cdot & {headings.join(" & ")} \\\\ \\hline\n"
  for row in 0..grid.order {
    products = List.filled_by(grid.order, column => {
      if grid.at(Cell { row, column }) is some(value) { "{value}" } else { " " }
    })

    text.add("    {row} & {products.join(" & ")} \\\\\n")
  }

  text
}

fn item(analysis: Analysis, index: Size) -> Text {
  "\\item {cited(analysis.sheet.laws[index].law)} {verdict(analysis, index)}"
}

fn verdict(analysis: Analysis, index: Size) -> Text {
  match analysis.verdict(index) {
    :checking => unchecked
    :undecided => "is undecided, since the table has empty cells"
    :obeyed if analysis.checks[index].is_vacuous() => "holds, but its conditions are never met"
    :obeyed => "holds"
    :broken => {
      check = analysis.checks[index]
      values = check.failures[0]
      reasons = grounds(check.law, failure(check.law, check.grid, values).workings)
      "fails{with_values(check.law, values, delimiter: "$")}, since {reasons}"
    }
  }
}

// The law's words stay outside math mode, where they keep their spaces and a line can break.
fn cited(law: Law) -> Text {
  text = with_commands(law.text(delimiter: "$"))
  if law.has_words() { "``{text}''" } else { text }
}

fn grounds(broken: Law, workings: [Working]) -> Text {
  if broken.is_plain() { return math(workings[0].text()) }
  findings = List.filled_by(workings.size, at => {
    statement = broken.statements[at]
    finding = "{math(statement.text(broken.variables))} is {statement.role.in_a_failure}"
    "{finding} ({math(workings[at].text())})"
  })

  findings.join(" and ")
}

fn math(formula: Str) -> Text { "${with_commands(formula)}$" }

fn with_commands(text: Str) -> Text { text.replace("·", " \\cdot ").replace("≠", "\\neq") }

// The file has each entry and verdict that the analysis has come to, whatever else it has.
pub fn has_all(contents: [u8], analysis: Analysis) -> Bool {
  items = List.filled_by(analysis.sheet.laws.size, index => item(analysis, index))
  wanted = passages(rows(analysis.grid()) + items.join(""))
  has_in_order(passages(contents), wanted, (found, passage) => {
    has_in_order(found.words().list(), passage.words().list(), (a, b) => a == b)
  })
}

fn has_in_order<T>(found: [T], wanted: [T], suits: fn(T, T) -> Bool) -> Bool {
  var count = 0
  for candidate in found {
    if wanted.get(count) is some(next) and suits(candidate, next) { count += 1 }
  }

  count == wanted.size
}

// The table and each item are passages of their own, and an item that wasn't checked ends at its
// law. So nothing that she writes further on passes for a verdict.
fn passages(contents: [u8]) -> List<Text> {
  var all: List<Text> = [""]
  for word in typeset_words(contents) {
    if word == `\item` or word == `\end` { all.push("") }
    all[all.size - 1].add("{word.utf8_lossy()} ")
  }

  all.map(text => if text.starts_with(`\item `) { copy text.cut_text(unchecked).0 } else { text })
}

const letters = ascii_set_where(byte => byte.is_letter())

// The words, commands and signs outside comments, apart from the dot, which she may replace.
fn typeset_words(text: [u8]) -> List<[u8]> {
  var words = List<[u8]>(), at = 0
  while at < text.size {
    end = match text[at] {
      '%' => at + text[at..].find_or_end('\n')
      '\\' if at + 1 < text.size => max(text.skip(at + 1, letters), at + 2)
      else => max(text.skip(at, letters), at + 1)
    }

    word = text[at..end]
    if word[0] != '%' and not word[0].is_space() and word != `\cdot` { words.push(word) }
    at = end
  }

  words
}
