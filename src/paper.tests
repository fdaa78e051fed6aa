// Formulas and tables as a person has them on paper. This imports nothing from the program, so that
// tests can judge what the program prints by what was typed.
import random

// A symbol is a letter or a digit.
pub type Formula = symbol(Char) | times(Formula, Formula)

pub data Equation { left: Formula, right: Formula }

// The elements that letters stand for.
pub type Choice = Map<Char, Int>

pub data Table { order: Int, products: Map<(Int, Int), Int> = Map() }

// Returns what comes before the separator and what comes after it.
pub fn halves(text: Str, separator: Str) -> (Text, Text) {
  (before, some(after)) = text.cut_text(separator) else panic("{text} has no {separator}")
  (before, after)
}

pub fn number(text: Str) -> Int { text.to_int() else panic("{text} isn't a number") }

pub fn digit(value: Int) -> Formula { :symbol("01234567".char_list()[value]) }

// Reads a formula such as "(x·0)·y". It has to have brackets around each inner product.
pub fn formula(text: Str) -> Formula { read_product(text.char_list()) }

fn read_product(chars: [Char]) -> Formula {
  if chars is [only] { return :symbol(only) }
  var depth = 0
  for at, char in chars {
    if char == '(' { depth += 1 }
    if char == ')' { depth -= 1 }
    if char == '·' and depth == 0 {
      return :times(read_factor(chars[..at]), read_factor(chars[at + 1..]))
    }
  }

  panic("{chars} isn't a product")
}

fn read_factor(chars: [Char]) -> Formula {
  if chars is [only] { return :symbol(only) }
  expect chars.first() == '(' and chars.last() == ')'
  read_product(chars[1..chars.size - 1])
}

pub fn equation(text: Str) -> Equation {
  (left, right) = halves(text, " = ")
  Equation { left: formula(left), right: formula(right) }
}

fn Formula.symbols(self) -> List<Char> {
  match self {
    :symbol(symbol) => [symbol]
    :times(left, right) => left.symbols() + right.symbols()
  }
}

pub fn Equation.letters(self) -> List<Char> {
  Set.of(@left.symbols() + @right.symbols()).keys().filter(symbol => not symbol.is_digit()).sorted()
}

pub fn Formula.given(self, choice: Choice) -> Formula {
  match self {
    :symbol(symbol) => if choice.get(symbol) is some(value) { digit(value) } else { self }
    :times(left, right) => :times(left.given(choice), right.given(choice))
  }
}

// The element that this is, if it's just a digit.
pub fn Formula.element(self) -> Int? {
  :symbol(symbol) = self else return none
  Int(try symbol.to_digit(10))
}

// Multiplies out all that the table has.
pub fn Table.simplify(self, subject: Formula) -> Formula {
  :times(left, right) = subject else return subject
  (row, column) = (@simplify(left), @simplify(right))
  if row.element() is some(r) and column.element() is some(c) and @products.get((r, c)) is some(v) {
    return digit(v)
  }

  :times(row, column)
}

pub fn Table.value(self, subject: Formula) -> Int? { @simplify(subject).element() }

// What comes of trying each choice for a law's letters, in dictionary order.
pub data Tally { count: Int, failures: List<Choice> = [], undecided_count: Int = 0 }

pub fn Table.tally(self, law: Equation) -> Tally {
  letters = law.letters()
  var tally = Tally { count: @order.pow(letters.size) }
  for serial in 0..tally.count {
    var choice = Map<Char, Int>()
    for at, letter in letters {
      choice[letter] = serial / @order.pow(letters.size - 1 - at) % @order
    }

    match (@value(law.left.given(choice)), @value(law.right.given(choice))) {
      (some(left), some(right)) => if left != right { tally.failures.push(choice) }
      else => tally.undecided_count += 1
    }
  }

  tally
}

pub fn Tally.verdict(self) -> Text {
  if not @failures.is_empty() { return "fails" }
  if @undecided_count > 0 { "undecided" } else { "holds" }
}

// These force a lot, and often by elimination. An a stands for an element.
const patterns: List<Text> = [
  "(x·y)·z = x·(y·z)",
  "x·y = y·x",
  "x·x = x",
  "a·x = x",
  "x·(x·y) = y",
  "y = (x·y)·x",
  "(x·y)·(y·z) = y",
  "x·x = y·y",
  "(a·a)·x = x·a",
]

fn random_formula(depth: Int, edit rng: random.Rng) -> Formula {
  if depth == 0 or rng.chance(0.3) { return :symbol(['x', 'y', 'z', 'a'][rng.below(4)]) }
  :times(random_formula(depth - 1, edit rng), random_formula(depth - 1, edit rng))
}

fn Formula.renamed(self, letters: [Char], order: Int, edit rng: random.Rng) -> Formula {
  match self {
    :symbol('a') => digit(rng.below(order))
    :symbol(letter) => :symbol(letters[Int(letter) - Int('x')])
    :times(left, right) =>
      :times(left.renamed(letters, order, edit rng), right.renamed(letters, order, edit rng))
  }
}

// Its letters may be any, and needn't appear in alphabetical order.
pub fn random_equation(order: Int, edit rng: random.Rng) -> Equation {
  pattern = if rng.chance(0.7) {
    equation(patterns[rng.below(patterns.size)])
  } else {
    Equation { left: random_formula(3, edit rng), right: random_formula(2, edit rng) }
  }

  var letters = "abcdfghijklmnopqrstuvwxyz".char_list()
  rng.shuffle(edit letters)
  Equation {
    left: pattern.left.renamed(letters, order, edit rng),
    right: pattern.right.renamed(letters, order, edit rng),
  }
}

// Also says whether the factors were put side by side, which needs no brackets next to a sign.
fn Formula.typed(self, edit rng: random.Rng) -> (Text, Bool) {
  match self {
    :symbol(symbol) => ("{symbol}", true)
    :times(left, right) => {
      is_tight = right.element() is none and rng.chance(0.5)
      sign = if is_tight { "" } else { ["*", " * ", "·", "×", " times "][rng.below(5)] }
      (
        left.typed_factor(is_tight, edit rng) + sign + right.typed_factor(is_tight, edit rng),
        is_tight,
      )
    }
  }
}

fn Formula.typed_factor(self, is_in_tight: Bool, edit rng: random.Rng) -> Text {
  (text, is_tight) = @typed(edit rng)
  if self is :symbol(_) or (is_tight and not is_in_tight) { text } else { "({text})" }
}

// One of the ways in which README.md says that she may type it.
pub fn Equation.typed(self, edit rng: random.Rng) -> Text {
  @left.typed(edit rng).0 + ["=", " = ", " equals "][rng.below(3)] + @right.typed(edit rng).0
}
