import random
import ./paper

fn read(text: Str) -> Text {
  parse(text).text() catch e { e.message }
}

test "a product can be written in several ways" {
  text =
    each("x*y = y*x", "xy=yx", " x · y = y × x ", "x times y equals y times x", "(x)(y) = (yx)")
  expect read(text) == "x·y = y·x"
}

test "letters side by side are multiplied first" {
  expect read("xy*z = x*yz") == "(x·y)·z = x·(y·z)"
  expect read("x(xy) = 0y") == "x·(x·y) = 0·y"
}

test "variables are listed once each, in alphabetical order" {
  expect parse("z(az) = m").variables == ['a', 'm', 'z']
  expect parse("0*1 = 2").variables.is_empty()
}

test "a law needs a table that has the elements it names" {
  expect parse("xy = yx").least_order() == 1
  expect parse("x*4 = 2").least_order() == 5
}

test "associativity is never assumed" {
  expect read(each("x*y*z = x", "xyz = x", "x = x(yz)w")) == needs_brackets
}

test "a mistake is named" {
  expect read("") == "Expected a small letter, a digit or ( at the end."
  expect read("x*y") == "Expected = at the end."
  expect read("x+y = x") == `Expected = at "+y = x".`
  expect read("(xy = x") == `Expected ) at "= x".`
  expect read("x = y = z") == `Expected the end of the law at "= z".`
  expect read("X = x") == `Expected a small letter, a digit or ( at "X = x".`
  expect read("x*8 = x") == "The elements are 0 to 7."
  expect read(each("x1*x2 = x", "x*10 = x")).starts_with("An element is one digit")
  expect read("e*x = x").contains("For an identity")
}

test "the deepest law that's accepted can be read back from its own text" {
  deepest = parse("x(".repeat(99) + "xx" + ")".repeat(99) + " = x")
  expect parse(deepest.text()) == deepest
  expect read("x(".repeat(100) + "xx" + ")".repeat(100) + " = x") == too_deep
  expect read("(".repeat(100_000)) == too_deep
}

table Token | text: Str {
  x         | "x"
  y         | "y"
  zero      | "0"
  times     | "*"
  open      | "("
  close     | ")"
}

test "whatever is accepted reads back the same" (left: List<Token>, right: List<Token>) {
  text = left.map(token => token.text).join("") + "=" + right.map(token => token.text).join("")
  law = parse(text) catch _ { return }
  expect parse(law.text()) == law
}

test "no text makes it panic" (text: Text) { _ = read(text) }

test "a law is shown as the one that she meant, however she typed it" (seed: u64) {
  var rng = random.new(seed)
  meant = paper.random_equation(max_order, edit rng)
  expect paper.equation(read(meant.typed(edit rng))) == meant
}
