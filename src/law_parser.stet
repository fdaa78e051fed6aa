// Reads a law as a person types it.
//
//     law       = ["if" statement {"and" statement} "then"] statement {"or" statement}
//     statement = product ("=" | "equals" | "!=" | "≠") product
//     product   = factor [("*" | "·" | "×" | "times") factor]
//     factor    = atom [atom]
//     atom      = letter | digit | "(" product ")"
//
// So xy*z is (x·y)·z, as in papers on loops, and x*y*z is refused.
//
// "if" and "or" are also products of two letters. They're words only next to another atom, where
// they can't be products, since a factor never has three atoms.
import scan { Scanner }
import ./grid { Element, max_order }
import ./law { Law, Relation, Role, Statement, Term }

pub data Unreadable { message: Text }

// Terms are walked by recursion, so this keeps a pasted one from overflowing the stack.
const max_nesting = 100
const too_deep = "Products can be nested at most {max_nesting} deep."
const needs_brackets = "Use brackets to say which product comes first, as in (x*y)*z."
const an_atom = "a small letter, a digit or ("

const allowed_forms = `A law is one or more statements joined by "or". Before them it may have `
  + `"if", conditions joined by "and", and "then".`

pub fn parse(text: Str) -> Law {
  var input = scan.new(text), statements = List<Statement>()
  if has_conditions(text) and input.eat_token("if") {
    statements = parse_statements(edit input, :condition, joined_by: "and")
    if not input.eat_token("then") { fail expected(input, `"and" or "then"`) }
  }

  statements += parse_statements(edit input, :alternative, joined_by: "or")
  if input.skip_to_token() is not none { fail expected(input, "the end of the law") }

  letters = statements.flat_map(each => letters_in(each.left) + letters_in(each.right))
  variables = Set.of(letters).keys().sorted()
  for edit statement in statements {
    statement.left = renumbered(statement.left, variables)
    statement.right = renumbered(statement.right, variables)
  }

  Law { statements, variables: variables.map(letter => Char(u8(letter))) }
}

fn has_conditions(text: Str) -> Bool {
  var ahead = scan.new(text)
  ahead.eat_token("if") and is_at_atom(edit ahead)
}

fn parse_statements(edit input: Scanner, role: Role, joined_by: Str) -> List<Statement> {
  var statements = List<Statement>()
  loop {
    left = parse_side(edit input)
    relation = parse_relation(edit input)
    statements.push(Statement { role, left, relation, right: parse_side(edit input) })
    if not input.eat_token(joined_by) { return statements }
  }
}

fn parse_relation(edit input: Scanner) -> Relation {
  if input.eat_token("=") or input.eat_token("equals") { return :equal }
  if input.eat_token("!=") or input.eat_token("≠") { return :unequal }
  fail expected(input, "=")
}

// Until the whole law has been read, a variable is numbered by its letter's code.
fn letters_in(term: Term) -> List<Size> {
  match term {
    :variable(letter) => [letter]
    :element(_) => []
    :product(left, right) => letters_in(left) + letters_in(right)
  }
}

fn renumbered(term: Term, letters: [Size]) -> Term {
  match term {
    :variable(letter) => :variable(letters.find(letter) else panic("every letter was collected"))
    :element(element) => :element(element)
    :product(left, right) => :product(renumbered(left, letters), renumbered(right, letters))
  }
}

fn parse_side(edit input: Scanner) -> Term {
  side = parse_product(edit input) catch TooDeep(_) { fail Unreadable { message: too_deep } }
  if side.depth() > max_nesting { fail Unreadable { message: too_deep } }
  side
}

fn parse_product(edit input: Scanner) -> Term {
  max_depth max_nesting + 1

  left = parse_factor(edit input)
  if not eat_times(edit input) { return left }
  right = parse_factor(edit input)
  if eat_times(edit input) { fail Unreadable { message: needs_brackets } }
  :product(left, right)
}

fn eat_times(edit input: Scanner) -> Bool {
  input.eat_token("*") or input.eat_token("·") or input.eat_token("×") or input.eat_token("times")
}

fn parse_factor(edit input: Scanner) -> Term {
  if is_at_stray_word(input) { fail expected(input, an_atom) }
  left = parse_atom(edit input)
  if not is_at_further_atom(edit input) { return left }

  // Otherwise x2 or 12 would quietly be read as a product.
  if input.peek() is some('0'..='9') {
    fail Unreadable { message: "An element is one digit, and needs a * before it, as in x*2." }
  }

  right = parse_atom(edit input)
  if is_at_further_atom(edit input) { fail Unreadable { message: needs_brackets } }
  :product(left, right)
}

fn is_at_atom(edit input: Scanner) -> Bool {
  input.skip_to_token() is some('a'..='z' | '0'..='9' | '(')
    and not ["times", "equals", "and", "then"].any(word => input.rest.starts_with(word))
}

// The atom that has just been read is followed by another.
fn is_at_further_atom(edit input: Scanner) -> Bool {
  is_at_atom(edit input) and not input.rest.starts_with("if") and not input.rest.starts_with("or")
}

// Otherwise she'd be asked for brackets in "or x".
fn is_at_stray_word(input: Scanner) -> Bool {
  var ahead = scan.new(input.rest)
  (ahead.eat_token("if") or ahead.eat_token("or")) and is_at_further_atom(edit ahead)
}

fn parse_atom(edit input: Scanner) -> Term {
  if not is_at_atom(edit input) { fail expected(input, an_atom) }
  if input.eat("(") {
    inner = parse_product(edit input)
    if not input.eat_token(")") { fail expected(input, ")") }
    return inner
  }

  symbol = input.next() else panic("an atom comes next")
  if symbol.to_digit(10) is some(digit) {
    return :element(Element.of(digit)
      else fail Unreadable { message: "The elements are 0 to {max_order - 1}." })
  }

  // Whoever writes e*x = x means an identity, and would get a very different law.
  if symbol == 'e' {
    fail Unreadable {
      message: "A letter stands for every element. For an identity, write 0*x = x.",
    }
  }

  :variable(Int(symbol))
}

fn expected(input: Scanner, wanted: Str) -> Unreadable {
  place = if input.is_at_end() { "at the end" } else { "at \"{input.rest.first_bytes(12)}\"" }
  mistake = "Expected {wanted} {place}."
  has_word = ["if", "and", "then", "or"].any(word => input.text.contains(word))
  Unreadable { message: if has_word { "{mistake} {allowed_forms}" } else { mistake } }
}
