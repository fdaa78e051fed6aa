import random
import ./grid { Cell, Element, Order, max_order }
import ./samples {
  AnyLaw, OrderUpTo3, RandomLaw, associative, commutative, known_compound_laws, known_laws,
  left_cancellation, model_failures, model_has_example, model_is_example, right_cancellation,
  sheet_of,
}
import ./sheet { ChosenLaw, Goal }

const medial = "(xy)(zw) = (xz)(yw)"

const six_letters = "((ab)c)((df)g) = a(b(c(d(fg))))"

// With this many steps, a search takes a second or two.
const short_budget = 100_000_000

fn searched(sheet: Sheet, seed: u64 = 0, budget: Int = usual_budget) -> Outcome {
  var search = Search.new(sheet, seed, budget)
  loop {
    if search.outcome() is some(outcome) { return outcome }
    search.work()
  }
}

fn has_example(sheet: Sheet, seed: u64 = 0) -> Bool {
  match searched(sheet, seed) {
    :found(grid) => {
      expect model_is_example(sheet, grid)
      true
    }
    :impossible => false
    :out_of_steps | :too_many_substitutions => panic("the search gave up")
  }
}

// A table of this order, which obeys some well-known laws and breaks others.
type Family = sum | difference | maximum | left_identities | semidirect | midpoint

fn Family.product(self, order: Order, x: Element, y: Element) -> Element {
  match self {
    :sum => (x + y) % order
    :difference => (2 * order - x - y) % order
    :maximum => max(x, y)
    :left_identities => if x < order - 1 { y } else { x }
    :semidirect => (if x % 2 == 0 { x + y } else { order + x - y }) % order
    :midpoint => (order + 2 * x - y) % order
  }
}

// The elements are renamed at random, so that none has a special place.
fn Family.shuffled(self, order: Order, edit rng: random.Rng) -> Grid {
  var names = List.filled_by(order, element => Element(element)), grid = Grid.new(order)
  rng.shuffle(edit names)
  for cell in grid.cells() {
    product = @product(order, cell.row, cell.column)
    grid.set(Cell { row: names[cell.row], column: names[cell.column] }, names[product])
  }

  grid
}

type LargeOrder = Int where 4 <= it <= max_order
type FewCells = Int where 0 <= it <= 6

// Known results. These answers come from the literature.

fn orders_with_examples(laws: [(Goal, Str)]) -> List<Int> {
  [1, 2, 3, 4, 5, 6, 7, 8].filter(order => has_example(sheet_of(Grid.new(Order(order)), laws)))
}

test "Steiner triple systems have 1, 3 or 7 points" {
  expect orders_with_examples([
    (:to_obey, commutative),
    (:to_obey, "xx = x"),
    (:to_obey, "x(xy) = y"),
  ]) == [1, 3, 7]
}

test "Mendelsohn triple systems have 0 or 1 points modulo 3, but not 6" {
  expect orders_with_examples([(:to_obey, "xx = x"), (:to_obey, "(xy)x = y")]) == [1, 3, 4, 7]
}

test "central groupoids have a square number of elements" {
  expect orders_with_examples([(:to_obey, "(xy)(yz) = y")]) == [1, 4]
}

test "the first group of exponent 4 that isn't commutative has 8 elements" {
  expect orders_with_examples([
    (:to_obey, associative),
    (:to_obey, "0x = x"),
    (:to_obey, "(xx)(xx) = 0"),
    (:to_break, commutative),
  ]) == [8]
}

test "a law that follows from the others can't be broken" {
  expect orders_with_examples([(:to_obey, associative), (:to_break, "(xy)(zw) = x(y(zw))")])
    .is_empty()
}

// Cancellation, and these other laws.
fn quasigroup(entries: Grid, obeyed: [Str], broken: [Str]) -> Sheet {
  var laws: List<(Goal, Str)> = [(:to_obey, left_cancellation), (:to_obey, right_cancellation)]
  for text in obeyed { laws.push((:to_obey, text)) }
  for text in broken { laws.push((:to_break, text)) }
  sheet_of(entries, laws)
}

fn quasigroup_orders(obeyed: [Str], broken: [Str]) -> List<Int> {
  [1, 2, 3, 4, 5, 6, 7, 8].filter(
    order => has_example(quasigroup(Grid.new(Order(order)), obeyed, broken))
  )
}

test "the first loop that isn't associative has 5 elements, or 6 if it's commutative" {
  expect quasigroup_orders(["0x = x", "x*0 = x"], [associative]) == [5, 6, 7, 8]
  expect quasigroup_orders(["0x = x", commutative], [associative]) == [6, 7, 8]
}

test "groups that aren't commutative have 6 or 8 elements" {
  expect quasigroup_orders([associative], [commutative]) == [6, 8]
}

test "a group has one idempotent, and has an involution if its order is even" {
  set_time_limit(120s)
  expect quasigroup_orders([associative], ["if xx = x and yy = y then x = y"]).is_empty()
  expect quasigroup_orders([associative, "0x = x"], ["if xx = 0 then x = 0"]) == [2, 4, 6, 8]
  expect quasigroup_orders([associative, "0x = x", "if xx = 0 then x = 0"], []) == [1, 3, 5, 7]
}

test "the search soon sees that small quasigroups of a kind all obey some other law" {
  set_time_limit(120s)
  (obeyed, broken) = each(
    // The first Moufang loop that isn't a group has 12 elements.
    ("(xy)(zx) = (x(yz))x", associative),
    ("x(yz) = (xy)(xz)", medial),
  )

  sheet = quasigroup(Grid.new(Order(each(7, 8))), [obeyed], [broken])
  expect searched(sheet, budget: usual_budget / 10) is :impossible
}

test "the search soon sees that her entries leave a row of a quasigroup no place for an element" {
  entries = samples.grid_of("01234... .....5.. ......5. .......5" + " ........".repeat(4))
  expect searched(quasigroup(entries, [], [associative]), budget: slice_size) is :impossible
}

// Comparisons with the model.

test "the search agrees with the model on each pair of well-known laws" {
  set_time_limit(120s)
  for obeyed in known_laws {
    solutions = samples.model_solutions(Grid.new(3), [samples.law_of(obeyed)])
    for broken in known_laws {
      sheet = sheet_of(Grid.new(3), [(:to_obey, obeyed), (:to_break, broken)])
      expect has_example(sheet) == solutions.any(grid => model_is_example(sheet, grid))
    }
  }
}

test "the search agrees with the model on each pair of well-known laws with conditions" {
  set_time_limit(120s)
  for obeyed in known_compound_laws {
    solutions = samples.model_solutions(Grid.new(3), [samples.law_of(obeyed)])
    for broken in known_compound_laws {
      sheet = sheet_of(Grid.new(3), [(:to_obey, obeyed), (:to_break, broken)])
      expect has_example(sheet) == solutions.any(grid => model_is_example(sheet, grid))
    }
  }
}

test "the search finds a table exactly when the model does" (
  obeyed: RandomLaw,
  others: [(Goal, RandomLaw); 2],
  order: OrderUpTo3,
  numbers: List<u8>,
  seed: u64,
) {
  set_time_limit(120s)
  sheet = sheet_of(samples.random_grid(order, numbers), [
    (:to_obey, obeyed.text(order)),
    (others[0].0, others[0].1.text(order)),
    (others[1].0, others[1].1.text(order)),
  ])
  expect has_example(sheet, seed) == model_has_example(sheet, order)
}

test "the search agrees with the model on a large table with three empty cells" (
  family: Family,
  order: LargeOrder,
  laws: [(Goal, RandomLaw); 2],
  seed: u64,
) {
  set_time_limit(120s)
  var rng = random.new(seed)
  var entries = family.shuffled(order, edit rng)
  for cell in rng.sample(entries.cells(), 3) { entries.erase(cell) }
  sheet =
    sheet_of(entries, [(laws[0].0, laws[0].1.text(order)), (laws[1].0, laws[1].1.text(order))])
  expect has_example(sheet, seed) == model_has_example(sheet, order)
}

test "the search agrees with the model on laws of any form, in small tables and nearly full ones" (
  obeyed: AnyLaw,
  others: [(Goal, AnyLaw); 2],
  family: Family,
  order: Order,
  numbers: List<u8>,
  seed: u64,
) {
  set_time_limit(120s)
  var rng = random.new(seed), entries = samples.random_grid(order, numbers)
  if order > 3 {
    entries = family.shuffled(order, edit rng)
    for cell in rng.sample(entries.cells(), 3) { entries.erase(cell) }
  }

  sheet = sheet_of(entries, [
    (:to_obey, obeyed.text(order)),
    (others[0].0, others[0].1.text(order)),
    (others[1].0, others[1].1.text(order)),
  ])
  expect has_example(sheet, seed) == model_has_example(sheet, order)
}

test "the search never denies a large table that her entries and laws were taken from" (
  family: Family,
  order: LargeOrder,
  laws: [AnyLaw; 4],
  entry_count: FewCells,
  seed: u64,
) {
  set_time_limit(120s)
  var rng = random.new(seed), entries = Grid.new(order)
  planted = family.shuffled(order, edit rng)
  for cell in rng.sample(planted.cells(), entry_count) {
    entries.set(cell, planted.at(cell) else panic("it's full"))
  }

  var sheet = Sheet.new(entries)
  for index, random_law in laws {
    law = samples.law_of(random_law.text(order))
    goal: Goal = if model_failures(law, planted).is_empty() { :to_obey } else { :to_break }
    sheet.put_law(index, ChosenLaw { law, goal })
  }

  expect model_is_example(sheet, planted)

  // A bounded search may rightly give up, and a small budget keeps that quick.
  match searched(sheet, seed, budget: 3_000_000) {
    :found(grid) => expect model_is_example(sheet, grid)
    outcome => expect outcome is :out_of_steps
  }
}

// Elements that nothing names are alike, so only one of them is tried.

// Every way to choose two different elements.
fn pairs(order: Order) -> List<List<Element>> {
  samples.all_substitutions(2, order).filter(pair => pair[0] != pair[1])
}

test "an element that a law names isn't taken to be like the others" {
  order = Order(each(3..=max_order))
  for pair in pairs(order) {
    expect has_example(sheet_of(Grid.new(order), [
      (:to_obey, "{pair[0]}*x = x"),
      (:to_obey, "{pair[1]}*x = x"),
      (:to_break, "x*y = y"),
    ]))
  }
}

test "an element that's named anywhere in a law isn't taken to be like the others" {
  broken = each("if x = 7 then xx = x", "xx = x or x != 7", "if xx != x and 7 = x then xx = x")
  expect has_example(sheet_of(Grid.new(8), [(:to_break, broken)]))
}

test "an entry's row, column or value isn't taken to be like the other elements" {
  order = Order(each(3..=max_order))
  for pair in pairs(order) {
    (a, b) = (pair[0], pair[1])

    // The entry is the only mention of b, and the law to break can only fail away from b.
    for (row, column, value, obeyed, broken) in [
      (a, a, b, "({a}*{a})*x = x", "x*x = {a}*{a}"),
      (a, b, a, "x*x = x", "{a}*x = {a}"),
      (b, a, a, "x*x = x", "x*{a} = {a}"),
    ] {
      var entries = Grid.new(order)
      entries.set(Cell { row, column }, value)
      expect has_example(sheet_of(entries, [(:to_obey, obeyed), (:to_break, broken)]))
    }
  }
}

// Giving up, and declining.

test "a search that's cut short doesn't say that there's no table" {
  sheet = sheet_of(Grid.new(8), [(:to_obey, "(xy)(yz) = y")])
  expect searched(sheet, budget: 2_000_000) is :out_of_steps
  expect searched(sheet_of(Grid.new(8), [(:to_obey, "(ab)(cd) = (fg)(hi)")]))
    is :too_many_substitutions
}

test "a law that's searched by itself isn't declined once another gives it something to go on" {
  expect searched(sheet_of(Grid.new(8), [(:to_obey, six_letters)]), budget: 1) is :out_of_steps
  sheet = sheet_of(Grid.new(8), [(:to_obey, six_letters), (:to_obey, "xx = x")])
  expect searched(sheet, budget: 1) is :out_of_steps
}

test "laws whose substitutions fit are searched, however much their entries force" (
  family: Family,
  small_law: RandomLaw,
  entry_count: u8,
  seed: u64,
) {
  set_time_limit(120s)
  var rng = random.new(seed)
  var entries = family.shuffled(max_order, edit rng)
  for cell in rng.sample(entries.cells(), 64 - entry_count % 32) { entries.erase(cell) }
  sheet = sheet_of(entries, [(:to_obey, small_law.text(max_order)), (:to_obey, six_letters)])
  expect Search.new(sheet, seed).outcome() != :too_many_substitutions
}

test "a law to break may have any number of variables" {
  sheet = sheet_of(Grid.new(8), [(:to_break, "((ab)(cd))((fg)(hi)) = j(k(lm))")])
  expect searched(sheet) is :found(_)
}

test "setting up a law with many alternatives leaves the search nearly all of its steps" {
  long = List.filled_by(200, index => "(xy)z = {index % 8}").join(" or ")
  expect Search.new(sheet_of(Grid.new(8), [(:to_obey, long)]), 0).percent_used() == 0
}
