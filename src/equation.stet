// Reads a law as a person types it.
//
//     law     = product ("=" | "equals") product
//     product = factor [("*" | "·" | "×" | "times") factor]
//     factor  = atom [atom]
//     atom    = letter | digit | "(" product ")"
//
// So xy*z is (x·y)·z, as in papers on loops, and x*y*z is refused.
import scan { Scanner }
import ./grid { Element, max_order }
import ./law { Law, Term }

pub data Unreadable { message: Text }

// Terms are walked by recursion, so this keeps a pasted one from overflowing the stack.
const max_nesting = 100
const too_deep = "Products can be nested at most {max_nesting} deep."
const needs_brackets = "Use brackets to say which product comes first, as in (x*y)*z."

pub fn parse(text: Str) -> Law {
  var input = scan.new(text)
  left = parse_side(edit input)
  if not input.eat_token("=") and not input.eat_token("equals") { fail expected(input, "=") }
  right = parse_side(edit input)
  if input.skip_to_token() is not none { fail expected(input, "the end of the law") }

  variables = Set.of(letters_in(left) + letters_in(right)).keys().sorted()
  Law {
    left: renumbered(left, variables),
    right: renumbered(right, variables),
    variables: variables.map(letter => Char(u8(letter))),
  }
}

// Until the whole law has been read, a variable is numbered by its letter's code.
fn letters_in(term: Term) -> List<Size> {
  match term {
    :variable(letter) => [letter]
    :element(_) => []
    :product(left, right) => letters_in(left) + letters_in(right)
  }
}

fn renumbered(term: Term, letters: [Size]) -> Term {
  match term {
    :variable(letter) => :variable(letters.find(letter) else panic("every letter was collected"))
    :element(element) => :element(element)
    :product(left, right) => :product(renumbered(left, letters), renumbered(right, letters))
  }
}

fn parse_side(edit input: Scanner) -> Term {
  side = parse_product(edit input) catch TooDeep(_) { fail Unreadable { message: too_deep } }
  if side.depth() > max_nesting { fail Unreadable { message: too_deep } }
  side
}

fn parse_product(edit input: Scanner) -> Term {
  max_depth max_nesting + 1

  left = parse_factor(edit input)
  if not eat_times(edit input) { return left }
  right = parse_factor(edit input)
  if eat_times(edit input) { fail Unreadable { message: needs_brackets } }
  :product(left, right)
}

fn eat_times(edit input: Scanner) -> Bool {
  input.eat_token("*") or input.eat_token("·") or input.eat_token("×") or input.eat_token("times")
}

fn parse_factor(edit input: Scanner) -> Term {
  left = parse_atom(edit input)
  if not is_at_atom(edit input) { return left }

  // Otherwise x2 or 12 would quietly be read as a product.
  if input.peek() is some('0'..='9') {
    fail Unreadable { message: "An element is one digit, and needs a * before it, as in x*2." }
  }

  right = parse_atom(edit input)
  if is_at_atom(edit input) { fail Unreadable { message: needs_brackets } }
  :product(left, right)
}

fn is_at_atom(edit input: Scanner) -> Bool {
  input.skip_to_token() is some('a'..='z' | '0'..='9' | '(')
    and not input.rest.starts_with("times")
    and not input.rest.starts_with("equals")
}

fn parse_atom(edit input: Scanner) -> Term {
  if not is_at_atom(edit input) { fail expected(input, "a small letter, a digit or (") }
  if input.eat("(") {
    inner = parse_product(edit input)
    if not input.eat_token(")") { fail expected(input, ")") }
    return inner
  }

  symbol = input.next() else panic("an atom comes next")
  if symbol.to_digit(10) is some(digit) {
    return :element(Element.of(digit)
      else fail Unreadable { message: "The elements are 0 to {max_order - 1}." })
  }

  // Whoever writes e*x = x means an identity, and would get a very different law.
  if symbol == 'e' {
    fail Unreadable {
      message: "A letter stands for every element. For an identity, write 0*x = x.",
    }
  }

  :variable(Int(symbol))
}

fn expected(input: Scanner, wanted: Str) -> Unreadable {
  place = if input.is_at_end() { "at the end" } else { "at \"{input.rest.first_bytes(12)}\"" }
  Unreadable { message: "Expected {wanted} {place}." }
}
