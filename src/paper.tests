// Formulas and tables as a person has them on paper. This imports nothing from the program, so that
// tests can judge what the program prints by what was typed.
import random

// A symbol is a letter or a digit.
pub type Formula = symbol(Char) | times(Formula, Formula)

pub data Statement { left: Formula, is_equation: Bool = true, right: Formula }
pub data Law { conditions: List<Statement> = [], alternatives: List<Statement> }

pub fn Law.statements(self) -> List<Statement> { @conditions + @alternatives }

pub fn Law.sides(self) -> List<Formula> {
  @statements().flat_map(statement => [statement.left, statement.right])
}

pub fn Law.is_plain(self) -> Bool { @statements() is [only] and only.is_equation }

// The elements that letters stand for.
pub type Choice = Map<Char, Int>

pub data Table { order: Int, products: Map<(Int, Int), Int> = Map() }

// Returns what comes before the separator and what comes after it.
pub fn halves(text: Str, separator: Str) -> (Text, Text) {
  (before, some(after)) = text.cut_text(separator) else panic("{text} has no {separator}")
  (before, after)
}

pub fn number(text: Str) -> Int { text.to_int() else panic("{text} isn't a number") }

pub fn digit(value: Int) -> Formula { :symbol("01234567".char_list()[value]) }

// Reads a formula such as "(x·0)·y". It has to have brackets around each inner product.
pub fn formula(text: Str) -> Formula { read_product(text.char_list()) }

fn read_product(chars: [Char]) -> Formula {
  if chars is [only] { return :symbol(only) }
  var depth = 0
  for at, char in chars {
    if char == '(' { depth += 1 }
    if char == ')' { depth -= 1 }
    if char == '·' and depth == 0 {
      return :times(read_factor(chars[..at]), read_factor(chars[at + 1..]))
    }
  }

  panic("{chars} isn't a product")
}

fn read_factor(chars: [Char]) -> Formula {
  if chars is [only] { return :symbol(only) }
  expect chars.first() == '(' and chars.last() == ')'
  read_product(chars[1..chars.size - 1])
}

pub fn read_statement(text: Str) -> Statement {
  is_equation = text.contains("=")
  (left, right) = halves(text, if is_equation { " = " } else { " ≠ " })
  Statement { left: formula(left), is_equation, right: formula(right) }
}

// It may be in quotes.
pub fn read_law(text: Str) -> Law {
  bare = text.trim_prefix(`"`).trim_suffix(`"`)
  rest = bare.strip_prefix("if ") else return Law { alternatives: read_statements(bare, " or ") }
  (before, after) = halves(rest, " then ")
  Law { conditions: read_statements(before, " and "), alternatives: read_statements(after, " or ") }
}

fn read_statements(text: Str, separator: Str) -> List<Statement> {
  text.split_text(separator).map(part => read_statement(part))
}

fn Formula.symbols(self) -> List<Char> {
  match self {
    :symbol(symbol) => [symbol]
    :times(left, right) => left.symbols() + right.symbols()
  }
}

pub fn Law.letters(self) -> List<Char> {
  Set.of(@sides().flat_map(side => side.symbols()))
    .keys()
    .filter(symbol => not symbol.is_digit())
    .sorted()
}

pub fn Formula.given(self, choice: Choice) -> Formula {
  match self {
    :symbol(symbol) => if choice.get(symbol) is some(value) { digit(value) } else { self }
    :times(left, right) => :times(left.given(choice), right.given(choice))
  }
}

// The element that this is, if it's just a digit.
pub fn Formula.element(self) -> Int? {
  :symbol(symbol) = self else return none
  Int(try symbol.to_digit(10))
}

// Multiplies out all that the table has.
pub fn Table.simplify(self, subject: Formula) -> Formula {
  :times(left, right) = subject else return subject
  (row, column) = (@simplify(left), @simplify(right))
  if row.element() is some(r) and column.element() is some(c) and @products.get((r, c)) is some(v) {
    return digit(v)
  }

  :times(row, column)
}

pub fn Table.value(self, subject: Formula) -> Int? { @simplify(subject).element() }

fn Table.truth(self, statement: Statement, choice: Choice) -> Bool? {
  left = try @value(statement.left.given(choice))
  right = try @value(statement.right.given(choice))
  if statement.is_equation { left == right } else { left != right }
}

// What comes of trying each choice for a law's letters, in dictionary order.
pub data Tally {
  count: Int,
  failures: List<Choice> = [],
  undecided_count: Int = 0,
  unmet_count: Int = 0,
}

pub fn Table.tally(self, law: Law) -> Tally {
  letters = law.letters()
  var tally = Tally { count: @order.pow(letters.size) }
  for serial in 0..tally.count {
    var choice = Map<Char, Int>()
    for at, letter in letters {
      choice[letter] = serial / @order.pow(letters.size - 1 - at) % @order
    }

    conditions = law.conditions.map(condition => @truth(condition, choice))
    alternatives = law.alternatives.map(alternative => @truth(alternative, choice))
    if conditions.has(false) {
      tally.unmet_count += 1
    } else if conditions.all(truth => truth == true) and alternatives.all(truth => truth == false) {
      tally.failures.push(choice)
    } else if not alternatives.has(true) {
      tally.undecided_count += 1
    }
  }

  tally
}

pub fn Tally.verdict(self) -> Text {
  if not @failures.is_empty() { return "fails" }
  if @undecided_count > 0 { "undecided" } else { "holds" }
}

// These force a lot, and often by elimination. An a stands for an element.
const patterns: List<Text> = [
  "(x·y)·z = x·(y·z)",
  "x·y = y·x",
  "x·x = x",
  "a·x = x",
  "x·(x·y) = y",
  "y = (x·y)·x",
  "(x·y)·(y·z) = y",
  "x·x = y·y",
  "(a·a)·x = x·a",
]

const compound_patterns: List<Text> = [
  "if x·y = x·z then y = z",
  "if y·x = z·x then y = z",
  "if x·y = x and y·x = y then x = y",
  "x·y = x or x·y = y",
  "x·x ≠ x",
  "if x ≠ a then x·x = a",
  "if x·x = x then x·y = y",
  "if x·y = z then y·z = x",
  "if x·x ≠ x then x·y = a or y ≠ a",
]

fn random_formula(depth: Int, edit rng: random.Rng) -> Formula {
  if depth == 0 or rng.chance(0.3) { return :symbol(['x', 'y', 'z', 'a'][rng.below(4)]) }
  :times(random_formula(depth - 1, edit rng), random_formula(depth - 1, edit rng))
}

fn Formula.renamed(self, letters: [Char], order: Int, edit rng: random.Rng) -> Formula {
  match self {
    :symbol('a') => digit(rng.below(order))
    :symbol(letter) => :symbol(letters[Int(letter) - Int('x')])
    :times(left, right) =>
      :times(left.renamed(letters, order, edit rng), right.renamed(letters, order, edit rng))
  }
}

fn random_statements(count: Size, edit rng: random.Rng) -> List<Statement> {
  List.filled_by(count, _ => Statement {
    left: random_formula(2, edit rng),
    is_equation: rng.chance(0.6),
    right: random_formula(1, edit rng),
  })
}

fn random_pattern(is_plain: Bool, edit rng: random.Rng) -> Law {
  known = if is_plain { patterns } else { compound_patterns }
  if rng.chance(0.7) { return read_law(known[rng.below(known.size)]) }
  if is_plain {
    only = Statement { left: random_formula(3, edit rng), right: random_formula(2, edit rng) }
    return Law { alternatives: [only] }
  }

  (condition_count, alternative_count) = (rng.below(3), 1 + rng.below(2))
  Law {
    conditions: random_statements(condition_count, edit rng),
    alternatives: random_statements(alternative_count, edit rng),
  }
}

fn Statement.rename(edit self, letters: [Char], order: Int, edit rng: random.Rng) {
  @left = @left.renamed(letters, order, edit rng)
  @right = @right.renamed(letters, order, edit rng)
}

pub type Forms = plain | mixed

// Its letters may be any, and needn't appear in alphabetical order.
pub fn random_law(forms: Forms, order: Int, edit rng: random.Rng) -> Law {
  is_plain = forms is :plain or rng.chance(0.25)
  var law = random_pattern(is_plain, edit rng), letters = "abcdfghijklmnopqrstuvwxyz".char_list()
  rng.shuffle(edit letters)
  for edit condition in law.conditions { condition.rename(letters, order, edit rng) }
  for edit alternative in law.alternatives { alternative.rename(letters, order, edit rng) }
  law
}

// Also says whether the factors were put side by side, which needs no brackets next to a sign.
fn Formula.typed(self, edit rng: random.Rng) -> (Text, Bool) {
  match self {
    :symbol(symbol) => ("{symbol}", true)
    :times(left, right) => {
      is_tight = right.element() is none and rng.chance(0.5)
      sign = if is_tight { "" } else { ["*", " * ", "·", "×", " times "][rng.below(5)] }
      (
        left.typed_factor(is_tight, edit rng) + sign + right.typed_factor(is_tight, edit rng),
        is_tight,
      )
    }
  }
}

fn Formula.typed_factor(self, is_in_tight: Bool, edit rng: random.Rng) -> Text {
  (text, is_tight) = @typed(edit rng)
  if self is :symbol(_) or (is_tight and not is_in_tight) { text } else { "({text})" }
}

fn Statement.typed(self, edit rng: random.Rng) -> Text {
  signs = if @is_equation { ["=", " = ", " equals "] } else { ["!=", " != ", "≠"] }
  @left.typed(edit rng).0 + signs[rng.below(3)] + @right.typed(edit rng).0
}

// One of the ways in which README.md says that she may type it.
pub fn Law.typed(self, edit rng: random.Rng) -> Text {
  before = @conditions.map(condition => condition.typed(edit rng)).join(" and ")
  after = @alternatives.map(alternative => alternative.typed(edit rng)).join(" or ")
  if @conditions.is_empty() { after } else { "if {before} then {after}" }
}
