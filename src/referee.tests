// Checks the program's words as a referee would, from the printed table and what she typed. A chain
// of reasons is read from the bottom up, and each line may use only what those below it have shown.
import ./paper { Choice, Formula, Law, Statement, Table, formula, halves, number, read_law }

pub data TypedLaw { goal: Text, law: Law }

pub data Referee { shown: Table, typed: Table, picked: Table, laws: List<TypedLaw> }

// Reads "0·1".
pub fn place(text: Str) -> (Int, Int) {
  (row, column) = halves(text, "·")
  (number(row), number(column))
}

// Reads "x·y = y·x with x=0, y=1", which has to give an element to each letter and no other.
pub fn Referee.instance(self, text: Str) -> (Law, Choice) {
  (law_text, values) = text.cut_text(" with ")
  law = read_law(law_text.trim_suffix(" fails"))
  var choice = Map<Char, Int>()
  if values is some(list) {
    for pair in list.split_text(", ") {
      (letter, value) = halves(pair, "=")
      expect letter.size == 1 and 0 <= number(value) < @shown.order
      choice[letter.char_list()[0]] = number(value)
    }
  }

  expect choice.keys() == law.letters()
  (law, choice)
}

fn Referee.is_to_obey(self, law: Law) -> Bool { @laws.has(TypedLaw { goal: "obey", law }) }

fn steps(text: Str) -> List<Formula> { text.split_text(" = ").map(step => formula(step)) }

// Checks "(0·1)·2 = 1·2 = 2 ≠ 0 = 0·2 = 0·(1·2)".
fn check_difference(working: Str, statement: Statement, choice: Choice, known: Table) {
  (left_text, right_text) = halves(working, " ≠ ")
  (left, right) = (steps(left_text), steps(right_text).reversed())
  expect left.first() == statement.left.given(choice)
  expect right.first() == statement.right.given(choice)
  expect left.last() != right.last()
  for run in [left, right] {
    value = run[run.size - 1].element() else panic("{working} doesn't come down to elements")
    expect run.all(step => known.value(step) == value)
  }
}

// Checks "0·0 = 1 = 0·2".
fn check_equality(working: Str, statement: Statement, choice: Choice, known: Table) {
  run = steps(working)
  expect run.size >= 2
  expect run.first() == statement.left.given(choice) and run.last() == statement.right.given(choice)
  value = run.filter_map(step => step.element()).first() else panic("{working} has no element")
  expect run.all(step => known.value(step) == value)
}

// Unless the law is plain, each line names its statement first, as in "y = z is false: 0 ≠ 2".
pub fn check_failure(lines: [Text], law: Law, choice: Choice, known: Table) {
  expect lines.size == law.statements().size
  if law.is_plain() {
    return check_difference(lines[0].trim(), law.alternatives[0], choice, known)
  }

  for at, statement in law.statements() {
    is_true = at < law.conditions.size
    (named, working) = halves(lines[at].trim(), " is {is_true}: ")
    expect paper.read_statement(named) == statement
    if statement.is_equation == is_true {
      check_equality(working, statement, choice, known)
    } else {
      check_difference(working, statement, choice, known)
    }
  }
}

// Checks "0·2 = 0·(1·0) = (0·1)·0 = 2·0 = 3, by …", where one step is the law's.
fn Referee.check_derivation(self, line: Str, edit known: Table) {
  (working, used) = halves(line.trim_suffix("."), ", by ")
  (law, choice) = @instance(used)
  sides = law.sides().map(side => side.given(choice))
  run = steps(working)
  turn = run.find_where(step => known.value(step) is not none) else panic("{line} has no value")
  expect @is_to_obey(law) and law.is_plain() and turn > 0
  expect run[turn - 1..turn + 1] == sides or run[turn - 1..turn + 1].reversed() == sides
  expect run[..turn].all(step => known.simplify(step) == run[0])
  expect run[turn..].all(step => known.simplify(step) == run[run.size - 1])
  @learn(halves(working, " = ").0, known.value(run[turn]) else panic("it has one"), edit known)
}

fn Referee.learn(self, cell: Str, value: Int, edit known: Table) {
  expect @shown.products.get(place(cell)) == value and not known.products.has(place(cell))
  known.products[place(cell)] = value
}

// Checks "0·0 = 1, 1·0 = 2".
fn Referee.check_entries(self, list: Str, source: Table, edit known: Table) {
  for entry in list.split_text(", ") {
    (cell, value) = halves(entry, " = ")
    expect source.products.get(place(cell)) == number(value)
    @learn(cell, number(value), edit known)
  }
}

// Checks the lines that begin "not 2, or", with their working, and returns the values that they
// leave.
fn Referee.values_left(self, cell: Str, details: [Text], known: Table) -> List<Int> {
  expect not known.products.has(place(cell))
  var left = List.filled_by(@shown.order, value => value)
  var end = details.size
  for at, line in reverse details {
    if line.starts_with("    ") { continue }
    (value, broken) = halves(line.trim().trim_prefix("not ").trim_suffix(":"), ", or ")
    (law, choice) = @instance(broken)
    var trial = known
    trial.products[place(cell)] = number(value)
    check_failure(details[at + 1..end], law, choice, trial)
    end = at

    // It has to be the value that's at fault.
    expect law.sides().any(side => known.value(side.given(choice)) is none)
    expect @is_to_obey(law) and left.has(number(value))
    left.retain(each => each != number(value))
  }

  expect end == 0
  left
}

fn Referee.check_verdict(self, line: Str, details: [Text], known: Table) {
  if line.cut_text(" (failure ") is (broken, some(rest)) {
    (law, choice) = @instance(broken)
    (position, total) = halves(rest.trim_suffix("):"), " of ")
    failures = @shown.tally(law).failures
    expect total == failures.size.with_commas() and failures[number(position) - 1] == choice
    check_failure(details, law, choice, known)
  } else if line.cut_text(" holds. ") is (law, some(rest)) {
    tally = @shown.tally(read_law(law))
    expect tally.verdict() == "holds"
    expect rest == "Every substitution was checked: {tally.count.with_commas()} in all."
    if tally.unmet_count == tally.count {
      expect details == ["  But its conditions are never met: each substitution makes one false."]
    } else {
      expect details.is_empty()
    }
  } else {
    (law, rest) = halves(line, " is undecided. Empty cells hold up ")
    tally = @shown.tally(read_law(law))
    expect tally.verdict() == "undecided"
    expect rest
      == "{tally.undecided_count.with_commas()} of {tally.count.with_noun("substitution")}."
  }
}

// `details` are the indented lines below this one. A sentence of an unknown kind fails the test.
fn Referee.check_line(self, line: Str, details: [Text], edit known: Table) {
  if line.strip_prefix("You entered ") is some(list) {
    @check_entries(list.trim_suffix("."), @typed, edit known)
  } else if line.strip_suffix(" is your entry.") is some(entry) {
    @check_entries(entry, @typed, edit known)
  } else if line.strip_prefix("The search chose ") is some(list) {
    @check_entries(list.trim_suffix("."), @picked, edit known)
  } else if line.strip_suffix(" was chosen by the search.") is some(entry) {
    @check_entries(entry, @picked, edit known)
  } else if line.contains(", by ") {
    @check_derivation(line, edit known)
  } else if line.strip_suffix(" is the only value left.") is some(entry) {
    (cell, value) = halves(entry, " = ")
    expect @values_left(cell, details, known) == [number(value)]
    @learn(cell, number(value), edit known)
  } else if line.trim_suffix(".").strip_prefix("No value is left for ") is some(cell) {
    expect @values_left(cell, details, known).is_empty() and not @shown.products.has(place(cell))
  } else if line.trim_suffix(".").cut_text(" is open. Not ruled out: ") is (cell, some(list)) {
    expect @values_left(cell, details, known) == list.split_text(", ").map(value => number(value))
    expect not @shown.products.has(place(cell))
  } else {
    @check_verdict(line, details, known)
  }
}

pub fn Referee.check_reasons(self, lines: [Text]) {
  var known = Table { order: @shown.order }, end = lines.size
  for at, line in reverse lines {
    if line.starts_with(" ") { continue }
    @check_line(line, lines[at + 1..end], edit known)
    end = at
  }

  expect end == 0 and not lines.is_empty()
}

// The law that these reasons give a verdict on.
pub fn subject_law(lines: [Text]) -> Law {
  words = lines[0].words().list()
  end = words.find_where(word => word.trim_chars(ascii_set(".,")) is "fails" | "holds" | "is")
  read_law(words[..(end else panic("{lines[0]} has no verdict"))].join(" "))
}

// The cell that these reasons are about.
pub fn subject_cell(lines: [Text]) -> (Int, Int) {
  place(halves(lines[0].trim_prefix("No value is left for ").replace(".", " "), " ").0)
}
