import random
import ./paper

fn read(text: Str) -> Text {
  parse(text).text() catch e { e.message }
}

test "a product can be written in several ways" {
  text =
    each("x*y = y*x", "xy=yx", " x · y = y × x ", "x times y equals y times x", "(x)(y) = (yx)")
  expect read(text) == "x·y = y·x"
}

test "letters side by side are multiplied first" {
  expect read("xy*z = x*yz") == "(x·y)·z = x·(y·z)"
  expect read("x(xy) = 0y") == "x·(x·y) = 0·y"
}

test "variables are listed once each, in alphabetical order" {
  expect parse("z(az) = m").variables == ['a', 'm', 'z']
  expect parse("0*1 = 2").variables.is_empty()
}

test "a law needs a table that has the elements it names" {
  expect parse("xy = yx").least_order() == 1
  expect parse("x*4 = 2").least_order() == 5
}

test "associativity is never assumed" {
  expect read(each("x*y*z = x", "xyz = x", "x = x(yz)w")) == needs_brackets
}

test "a mistake is named" {
  expect read("") == "Expected a small letter, a digit or ( at the end."
  expect read("x*y") == "Expected = at the end."
  expect read("x+y = x") == `Expected = at "+y = x".`
  expect read("(xy = x") == `Expected ) at "= x".`
  expect read("x = y = z") == `Expected the end of the law at "= z".`
  expect read("X = x") == `Expected a small letter, a digit or ( at "X = x".`
  expect read("x*8 = x") == "The elements are 0 to 7."
  expect read(each("x1*x2 = x", "x*10 = x")).starts_with("An element is one digit")
  expect read("e*x = x").contains("For an identity")
}

test "a law may have conditions, alternatives and inequations" {
  expect read("if xy = xz then y = z") == "if x·y = x·z then y = z"
  expect read("if xy = x and yx = y then x = y") == "if x·y = x and y·x = y then x = y"
  expect read("xy = x or xy = y") == "x·y = x or x·y = y"
  expect read(each("xx != x", "xx≠x")) == "x·x ≠ x"
  expect read(" if(xy)z!=0and 1x=y then 0=x or(y)=z")
    == "if (x·y)·z ≠ 0 and 1·x = y then 0 = x or y = z"
}

test "letters and elements count wherever they are in a law" {
  expect parse("if z = y and b = z then y = m or a != z").variables == ['a', 'b', 'm', 'y', 'z']
  text = each("if 4 = x then x = 1", "if x = x and x != 4 then x = 1", "x = 1 or x*4 = x")
  expect parse(text).least_order() == 5
}

test "a joining word in the wrong place is refused, with what's allowed" {
  text = each(
    "if xy = x",
    "xy = yx and xx = x",
    "if x = y or y = z then x = z",
    "if xx = x then xy = y and yx = y",
    "if",
    "if then x = y",
    "if x = y then",
    "if x then y = z",
    "if x = y and then y = x",
    "if if x = y then y = x",
    "if x = y then if y = z then x = z",
    "if x = y then y = z then x = z",
    "if (x = y and y = z) then x = z",
    "x = y then y = x",
    "xy = yx if xx = x",
    "xy = x if xx = x",
    "xy = x or",
    "xy = x or y",
    "x or y = x",
    "or xy = x",
    "xy = x or or xy = y",
    "xy = x or if x = y then xx = x",
  )

  expect read(text).starts_with("Expected ") and read(text).ends_with(allowed_forms)
}

test "a mistake inside a statement is named as it is in a plain law" {
  expect read("if ex = x then x = 0").contains("For an identity")
  expect read("if x = y then xyz = x") == needs_brackets
}

test "if and or are still products where they're a whole factor" {
  expect read(each("if = fi", "if equals fi", "i f = (f)i")) == "i·f = f·i"
  expect read(each("if*x = or", "if times x = or", "(if)x = or")) == "(i·f)·x = o·r"
  expect read("or = x*if") == "o·r = x·(i·f)"
  expect read("if if = or then or = or or if = o") == "if i·f = o·r then o·r = o·r or i·f = o"
}

test "a plain law means what it did, whichever letters of the words it has" {
  letters = "iforandth".char_list()
  for a in letters {
    for b in letters {
      for c in letters {
        expect read("{a}{b}*{c} = {c}({a}{b})") == "({a}·{b})·{c} = {c}·({a}·{b})"
        expect read("{a}{b}equals{c}times{a}{b}") == "{a}·{b} = {c}·({a}·{b})"
      }
    }
  }
}

test "the deepest law that's accepted can be read back from its own text" {
  deepest = parse("x(".repeat(99) + "xx" + ")".repeat(99) + " = x")
  expect parse(deepest.text()) == deepest
  expect read("x(".repeat(100) + "xx" + ")".repeat(100) + " = x") == too_deep
  expect read("(".repeat(100_000)) == too_deep
}

table Token | text: Str {
  x         | "x"
  y         | "y"
  zero      | "0"
  times     | "*"
  open      | "("
  close     | ")"
}

test "whatever is accepted reads back the same" (left: List<Token>, right: List<Token>) {
  text = left.map(token => token.text).join("") + "=" + right.map(token => token.text).join("")
  law = parse(text) catch _ { return }
  expect parse(law.text()) == law
}

test "no text makes the parser panic" (text: Text) { _ = read(text) }

test "a law is shown as the one that she meant, however she typed it" (
  forms: paper.Forms,
  seed: u64,
) {
  var rng = random.new(seed)
  meant = paper.random_law(forms, max_order, edit rng)
  shown = read(meant.typed(edit rng))
  expect paper.read_law(shown) == meant and read(shown) == shown
}
