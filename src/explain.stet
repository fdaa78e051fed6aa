// Puts into words why a cell has its value, or a law its verdict.
import ./analysis { Analysis }
import ./calculation { Working, derivation, failure, with_values }
import ./deduce { Deduction }
import ./grid { Cell }
import ./law as laws { Law }
import ./meaning { may_use }

// The conclusion comes first, and the lines below go back from it to the entries. `cells` are those
// that the conclusion reads directly.
pub data Explanation {
  lines: List<Text>,
  cells: List<Cell> = [],
  // The conclusion without its count, if it has one that goes on rising.
  uncounted: Text? = none,
}

// This changes only when there's something else to explain.
pub fn Explanation.topic(self) -> Text { @uncounted else @lines[0] }

pub fn cell(analysis: Analysis, subject: Cell) -> Explanation {
  deduction = analysis.deduction
  if deduction.entries.at(subject) is some(value) {
    origin = if analysis.sheet.picks.has(subject) {
      "was chosen by the search"
    } else {
      "is your entry"
    }

    return Explanation { lines: ["{subject.text()} = {value} {origin}."] }
  }

  with_chain(analysis, reason(deduction, subject))
}

// `failure_index` chooses among the failures, if there are any.
pub fn law(analysis: Analysis, index: Size, failure_index: Size) -> Explanation {
  subject = analysis.sheet.laws[index].law
  check = analysis.checks.get(index) else return Explanation {
    lines: ["{subject.cited()} will be checked once the forced entries are in."],
  }

  all = check.checked_count().with_noun("substitution")
  summary = match check.verdict() {
    :checking => "isn't broken by the first {all}. The rest are being checked."
    :obeyed => "holds. Every substitution was checked: {check.held_count.with_commas()} in all."
    :undecided =>
      "is undecided. Empty cells hold up {check.undecided_count.with_commas()} of {all}."
    :broken => return with_chain(analysis, law_failure(analysis, index, failure_index))
  }

  var lines: List<Text> = ["{subject.cited()} {summary}"]
  if check.is_vacuous() {
    lines.push("  But its conditions are never met: each substitution makes one false.")
  }

  Explanation { lines, uncounted: subject.text() }
}

fn law_failure(analysis: Analysis, index: Size, failure_index: Size) -> Explanation {
  check = analysis.checks[index]
  values = check.failures[failure_index]
  shown = failure(check.law, check.grid, values)
  total = check.failed_count.with_commas() + if check.has_ended { "" } else { " so far" }
  fault = "{check.law.cited()} fails{with_values(check.law, values)}"
  Explanation {
    lines: ["{fault} (failure {failure_index + 1} of {total}):"]
      + working_lines(check.law, shown.workings, indent: "  "),
    cells: shown.cells,
    uncounted: fault,
  }
}

fn working_lines(broken: Law, workings: [Working], indent: Str) -> List<Text> {
  if broken.is_plain() { return [indent + workings[0].text()] }
  List.filled_by(workings.size, at => {
    statement = broken.statements[at]
    finding = "{statement.text(broken.variables)} is {statement.role.in_a_failure}"
    "{indent}{finding}: {workings[at].text()}"
  })
}

// So a chain of reasons can't go round in a circle, and ends at entries that are there now.
spec fn rests_on_earlier_cells(
  explanation: Explanation,
  deduction: Deduction,
  subject: Cell,
) -> Bool {
  every used in explanation.cells { may_use(subject, used, deduction.entries, deduction.forced) }
}

// The last step of the argument about a cell that's forced or empty.
fn reason(deduction: Deduction, subject: Cell) -> Explanation {
  claim rests_on_earlier_cells(result, deduction, subject)

  if direct_reason(deduction, subject) is some(direct) { return direct }

  var explanation = Explanation { lines: [conclusion(deduction, subject)] }
  for value, objection in deduction.objections_to(subject) {
    instance = objection else continue
    broken = deduction.laws[instance.law]
    var trial = deduction.grid
    trial.set(subject, value)
    shown = failure(broken, trial, instance.values)
    explanation.lines.push(
      "  not {value}, or {broken.cited()} fails{with_values(broken, instance.values)}:"
    )
    explanation.lines += working_lines(broken, shown.workings, indent: "    ")
    explanation.cells += shown.cells.filter(each => each != subject)
  }

  explanation
}

// Most cells are forced by one instance, which equates them with something known.
fn direct_reason(deduction: Deduction, subject: Cell) -> Explanation? {
  claim if result is some(direct) { rests_on_earlier_cells(direct, deduction, subject) }

  if deduction.grid.at(subject) is none { return none }
  instances = deduction.objections_to(subject).filter_map(objection => objection)
  instance = try instances.first()
  if instances.any(other => other != instance) { return none }

  used = deduction.laws[instance.law]
  working = try derivation(used, deduction.grid, instance.values, subject)
  Explanation {
    lines: ["{working.text()}, by {used.text()}{with_values(used, instance.values)}."],
    cells: working.cells,
  }
}

fn conclusion(deduction: Deduction, subject: Cell) -> Text {
  match deduction.candidates(subject) {
    [] => "No value is left for {subject.text()}."
    [value] => "{subject.text()} = {value} is the only value left."
    candidates =>
      "{subject.text()} is open. Not ruled out: {candidates.map(each => "{each}").join(", ")}."
  }
}

// Adds the reason for each forced cell that the explanation rests on, and then lists the entries.
fn with_chain(analysis: Analysis, take explanation: Explanation) -> Explanation {
  deduction = analysis.deduction
  var needed = Set.of(explanation.cells)
  for _, forced in reverse deduction.forced {
    if not needed.has(forced) { continue }
    step = reason(deduction, forced)
    explanation.lines += step.lines
    needed.extend(step.cells)
  }

  entries =
    deduction.entries.cells().filter(each => needed.has(each) and not deduction.forced.has(each))
  picks = analysis.sheet.picks
  typed = entries.filter(each => not picks.has(each))
  picked = entries.filter(each => picks.has(each))
  if not typed.is_empty() {
    explanation.lines.push("You entered {listed(deduction, typed)}.")
  }

  if not picked.is_empty() {
    explanation.lines.push("The search chose {listed(deduction, picked)}.")
  }

  explanation
}

fn listed(deduction: Deduction, entries: [Cell]) -> Text {
  entries
    .map(each => "{each.text()} = {deduction.entries.at(each) else panic("it's an entry")}")
    .join(", ")
}
