import random
import ./grid { Cell, Element, Order, max_order }
import ./samples {
  AnyLaw, OrderUpTo3, RandomLaw, associative, commutative, known_compound_laws, known_laws,
  left_cancellation, model_failures, model_has_example, model_is_example, right_cancellation,
  sheet_of,
}
import ./sheet { ChosenLaw, Goal }

const medial = "(xy)(zw) = (xz)(yw)"

const six_letters = "((ab)c)((df)g) = a(b(c(d(fg))))"

// With this many steps, a search takes a second or two.
const short_budget = 100_000_000

fn searched(sheet: Sheet, seed: u64 = 0, budget: Int = usual_budget) -> Outcome {
  var search = Search.new(sheet, seed, budget)
  loop {
    if search.outcome() is some(outcome) { return outcome }
    search.work()
  }
}

fn has_example(sheet: Sheet, seed: u64 = 0) -> Bool {
  match searched(sheet, seed) {
    :found(grid) => {
      expect model_is_example(sheet, grid)
      true
    }
    :impossible => false
    :out_of_steps | :too_many_substitutions => panic("the search gave up")
  }
}

// A table of this order, which obeys some well-known laws and breaks others.
type Family = sum | difference | maximum | left_identities | semidirect | midpoint

fn Family.product(self, order: Order, x: Element, y: Element) -> Element {
  match self {
    :sum => (x + y) % order
    :difference => (2 * order - x - y) % order
    :maximum => max(x, y)
    :left_identities => if x < order - 1 { y } else { x }
    :semidirect => (if x % 2 == 0 { x + y } else { order + x - y }) % order
    :midpoint => (order + 2 * x - y) % order
  }
}

// The elements are renamed at random, so that none has a special place.
fn Family.shuffled(self, order: Order, edit rng: random.Rng) -> Grid {
  var names = List.filled_by(order, element => Element(element)), grid = Grid.new(order)
  rng.shuffle(edit names)
  for cell in grid.cells() {
    product = @product(order, cell.row, cell.column)
    grid.set(Cell { row: names[cell.row], column: names[cell.column] }, names[product])
  }

  grid
}

type LargeOrder = Int where 4 <= it <= max_order
type FewCells = Int where 0 <= it <= 6

// Known results. These answers come from the literature.

fn orders_with_examples(laws: [(Goal, Str)]) -> List<Int> {
  [1, 2, 3, 4, 5, 6, 7, 8].filter(order => has_example(sheet_of(Grid.new(Order(order)), laws)))
}

test "Steiner triple systems have 1, 3 or 7 points" {
  expect orders_with_examples([
    (:to_obey, commutative),
    (:to_obey, "xx = x"),
    (:to_obey, "x(xy) = y"),
  ]) == [1, 3, 7]
}

test "Mendelsohn triple systems have 0 or 1 points modulo 3, but not 6" {
  expect orders_with_examples([(:to_obey, "xx = x"), (:to_obey, "(xy)x = y")]) == [1, 3, 4, 7]
}

test "central groupoids have a square number of elements" {
  expect orders_with_examples([(:to_obey, "(xy)(yz) = y")]) == [1, 4]
}

test "the first group of exponent 4 that isn't commutative has 8 elements" {
  expect orders_with_examples([
    (:to_obey, associative),
    (:to_obey, "0x = x"),
    (:to_obey, "(xx)(xx) = 0"),
    (:to_break, commutative),
  ]) == [8]
}

test "a law that follows from the others can't be broken" {
  expect orders_with_examples([(:to_obey, associative), (:to_break, "(xy)(zw) = x(y(zw))")])
    .is_empty()
}

// Cancellation, and these other laws.
fn quasigroup(entries: Grid, obeyed: [Str], broken: [Str]) -> Sheet {
  var laws: List<(Goal, Str)> = [(:to_obey, left_cancellation), (:to_obey, right_cancellation)]
  for text in obeyed { laws.push((:to_obey, text)) }
  for text in broken { laws.push((:to_break, text)) }
  sheet_of(entries, laws)
}

fn quasigroup_orders(obeyed: [Str], broken: [Str]) -> List<Int> {
  [1, 2, 3, 4, 5, 6, 7, 8].filter(
    order => has_example(quasigroup(Grid.new(Order(order)), obeyed, broken))
  )
}

test "the first loop that isn't associative has 5 elements, or 6 if it's commutative" {
  expect quasigroup_orders(["0x = x", "x*0 = x"], [associative]) == [5, 6, 7, 8]
  expect quasigroup_orders(["0x = x", commutative], [associative]) == [6, 7, 8]
}

test "groups that aren't commutative have 6 or 8 elements" {
  expect quasigroup_orders([associative], [commutative]) == [6, 8]
}

test "a group has one idempotent, and has an involution if its order is even" {
  set_time_limit(120s)
  expect quasigroup_orders([associative], ["if xx = x and yy = y then x = y"]).is_empty()
  expect quasigroup_orders([associative, "0x = x"], ["if xx = 0 then x = 0"]) == [2, 4, 6, 8]
  expect quasigroup_orders([associative, "0x = x", "if xx = 0 then x = 0"], []) == [1, 3, 5, 7]
}

test "the search soon sees that small quasigroups of a kind all obey some other law" {
  set_time_limit(120s)
  (obeyed, broken) = each(
    // The first Moufang loop that isn't a group has 12 elements.
    ("(xy)(zx) = (x(yz))x", associative),
    ("x(yz) = (xy)(xz)", medial),
  )

  sheet = quasigroup(Grid.new(Order(each(7, 8))), [obeyed], [broken])
  expect searched(sheet, budget: usual_budget / 10) is :impossible
}

test "the search soon sees that her entries leave a row of a quasigroup no place for an element" {
  entries = samples.grid_of("01234... .....5.. ......5. .......5" + " ........".repeat(4))
  expect searched(quasigroup(entries, [], [associative]), budget: slice_size) is :impossible
}

// Comparisons with the model.

test "the search agrees with the model on each pair of well-known laws" {
  set_time_limit(120s)
  for obeyed in known_laws {
    solutions = samples.model_solutions(Grid.new(3), [samples.law_of(obeyed)])
    for broken in known_laws {
      sheet = sheet_of(Grid.new(3), [(:to_obey, obeyed), (:to_break, broken)])
      expect has_example(sheet) == solutions.any(grid => model_is_example(sheet, grid))
    }
  }
}

test "the search agrees with the model on each pair of well-known laws with conditions" {
  set_time_limit(120s)
  for obeyed in known_compound_laws {
    solutions = samples.model_solutions(Grid.new(3), [samples.law_of(obeyed)])
    for broken in known_compound_laws {
      sheet = sheet_of(Grid.new(3), [(:to_obey, obeyed), (:to_break, broken)])
      expect has_example(sheet) == solutions.any(grid => model_is_example(sheet, grid))
    }
  }
}

test "the search finds a table exactly when the model does" (
  obeyed: RandomLaw,
  others: [(Goal, RandomLaw); 2],
  order: OrderUpTo3,
  numbers: List<u8>,
  seed: u64,
) {
  set_time_limit(120s)
  sheet = sheet_of(samples.random_grid(order, numbers), [
    (:to_obey, obeyed.text(order)),
    (others[0].0, others[0].1.text(order)),
    (others[1].0, others[1].1.text(order)),
  ])
  expect has_example(sheet, seed) == model_has_example(sheet, order)
}

test "the search agrees with the model on a large table with three empty cells" (
  family: Family,
  order: LargeOrder,
  laws: [(Goal, RandomLaw); 2],
  seed: u64,
) {
  set_time_limit(120s)
  var rng = random.new(seed)
  var entries = family.shuffled(order, edit rng)
  for cell in rng.sample(entries.cells(), 3) { entries.erase(cell) }
  sheet =
    sheet_of(entries, [(laws[0].0, laws[0].1.text(order)), (laws[1].0, laws[1].1.text(order))])
  expect has_example(sheet, seed) == model_has_example(sheet, order)
}

test "the search agrees with the model on laws of any form, in small tables and nearly full ones" (
  obeyed: AnyLaw,
  others: [(Goal, AnyLaw); 2],
  family: Family,
  order: Order,
  numbers: List<u8>,
  seed: u64,
) {
  set_time_limit(120s)
  var rng = random.new(seed), entries = samples.random_grid(order, numbers)
  if order > 3 {
    entries = family.shuffled(order, edit rng)
    for cell in rng.sample(entries.cells(), 3) { entries.erase(cell) }
  }

  sheet = sheet_of(entries, [
    (:to_obey, obeyed.text(order)),
    (others[0].0, others[0].1.text(order)),
    (others[1].0, others[1].1.text(order)),
  ])
  expect has_example(sheet, seed) == model_has_example(sheet, order)
}

test "the search never denies a large table that her entries and laws were taken from" (
  family: Family,
  order: LargeOrder,
  laws: [AnyLaw; 4],
  entry_count: FewCells,
  seed: u64,
) {
  set_time_limit(120s)
  var rng = random.new(seed), entries = Grid.new(order)
  planted = family.shuffled(order, edit rng)
  for cell in rng.sample(planted.cells(), entry_count) {
    entries.set(cell, planted.at(cell) else panic("it's full"))
  }

  var sheet = Sheet.new(entries)
  for index, random_law in laws {
    law = samples.law_of(random_law.text(order))
    goal: Goal = if model_failures(law, planted).is_empty() { :to_obey } else { :to_break }
    sheet.put_law(index, ChosenLaw { law, goal })
  }

  expect model_is_example(sheet, planted)

  // A bounded search may rightly give up, and a small budget keeps that quick.
  match searched(sheet, seed, budget: 3_000_000) {
    :found(grid) => expect model_is_example(sheet, grid)
    outcome => expect outcome is :out_of_steps
  }
}

// Elements that nothing names are alike, so only one of them is tried.

// Every way to choose two different elements.
fn pairs(order: Order) -> List<List<Element>> {
  samples.all_substitutions(2, order).filter(pair => pair[0] != pair[1])
}

test "an element that a law names isn't taken to be like the others" {
  order = Order(each(3..=max_order))
  for pair in pairs(order) {
    expect has_example(sheet_of(Grid.new(order), [
      (:to_obey, "{pair[0]}*x = x"),
      (:to_obey, "{pair[1]}*x = x"),
      (:to_break, "x*y = y"),
    ]))
  }
}

test "an element that's named anywhere in a law isn't taken to be like the others" {
  broken = each("if x = 7 then xx = x", "xx = x or x != 7", "if xx != x and 7 = x then xx = x")
  expect has_example(sheet_of(Grid.new(8), [(:to_break, broken)]))
}

test "an entry's row, column or value isn't taken to be like the other elements" {
  order = Order(each(3..=max_order))
  for pair in pairs(order) {
    (a, b) = (pair[0], pair[1])

    // The entry is the only mention of b, and the law to break can only fail away from b.
    for (row, column, value, obeyed, broken) in [
      (a, a, b, "({a}*{a})*x = x", "x*x = {a}*{a}"),
      (a, b, a, "x*x = x", "{a}*x = {a}"),
      (b, a, a, "x*x = x", "x*{a} = {a}"),
    ] {
      var entries = Grid.new(order)
      entries.set(Cell { row, column }, value)
      expect has_example(sheet_of(entries, [(:to_obey, obeyed), (:to_break, broken)]))
    }
  }
}

// Giving up, and declining.

test "a search that's cut short doesn't say that there's no table" {
  sheet = sheet_of(Grid.new(8), [(:to_obey, "(xy)(yz) = y")])
  expect searched(sheet, budget: 2_000_000) is :out_of_steps
  expect searched(sheet_of(Grid.new(8), [(:to_obey, "(ab)(cd) = (fg)(hi)")]))
    is :too_many_substitutions
}

test "a law that's searched by itself isn't declined once another gives it something to go on" {
  expect searched(sheet_of(Grid.new(8), [(:to_obey, six_letters)]), budget: 1) is :out_of_steps
  sheet = sheet_of(Grid.new(8), [(:to_obey, six_letters), (:to_obey, "xx = x")])
  expect searched(sheet, budget: 1) is :out_of_steps
}

test "laws whose substitutions fit are searched, however much their entries force" (
  family: Family,
  small_law: RandomLaw,
  entry_count: u8,
  seed: u64,
) {
  set_time_limit(120s)
  var rng = random.new(seed)
  var entries = family.shuffled(max_order, edit rng)
  for cell in rng.sample(entries.cells(), 64 - entry_count % 32) { entries.erase(cell) }
  sheet = sheet_of(entries, [(:to_obey, small_law.text(max_order)), (:to_obey, six_letters)])
  expect Search.new(sheet, seed).outcome() != :too_many_substitutions
}

test "a law to break may have any number of variables" {
  sheet = sheet_of(Grid.new(8), [(:to_break, "((ab)(cd))((fg)(hi)) = j(k(lm))")])
  expect searched(sheet) is :found(_)
}

test "setting up a law with many alternatives leaves the search nearly all of its steps" {
  long = List.filled_by(200, index => "(xy)z = {index % 8}").join(" or ")
  expect Search.new(sheet_of(Grid.new(8), [(:to_obey, long)]), 0).percent_used() == 0
}

// Several laws to break.

test "the search settles a table of three elements that has several laws to break" {
  set_time_limit(120s)
  expect not has_example(sheet_of(samples.grid_of(".0. ... ..."), [
    (:to_obey, medial),
    (:to_break, medial),
    (:to_break, medial),
  ]))
}

type EmptyCount = Int where 0 <= it <= 2

// The law that can't be broken comes last, so it's met again after every choice for the others.
fn with_unbreakable_law(entries: Grid, obeyed: Str, others: [RandomLaw]) -> Sheet {
  var laws = others.map(law => (Goal.to_break, law.text(entries.order)))
  laws += [(:to_break, medial), (:to_break, associative), (:to_break, obeyed), (:to_obey, obeyed)]
  sheet_of(entries, laws.map(((goal, text)) => (goal, text[..])))
}

test "with few tables to try, the question is settled however many laws are to be broken" (
  obeyed: RandomLaw,
  others: [RandomLaw; 3],
  family: Family,
  order: LargeOrder,
  empty_count: EmptyCount,
  seed: u64,
) {
  set_time_limit(120s)
  expect not has_example(with_unbreakable_law(Grid.new(3), obeyed.text(3), others), seed)

  var rng = random.new(seed)
  var entries = family.shuffled(order, edit rng)
  for cell in rng.sample(entries.cells(), empty_count) { entries.erase(cell) }
  expect not has_example(with_unbreakable_law(entries, obeyed.text(order), others), seed)
}

test "a law that plainly can't be broken is noticed, wherever it is among the laws to break" {
  set_time_limit(120s)
  others = each([associative, medial], [medial, associative])
  var laws: List<(Goal, Str)> = [(:to_obey, commutative)]
  for other in others { laws.push((:to_break, other)) }
  expect searched(sheet_of(Grid.new(8), laws), budget: slice_size) is :found(_)

  laws.insert(each(1..=3), (:to_break, "x(yx) = (xy)x"))
  expect searched(sheet_of(Grid.new(8), laws), budget: short_budget) is :impossible
}

test "a law that can't be broken isn't hidden by others that are slow to settle by themselves" {
  set_time_limit(120s)
  expect searched(
    sheet_of(Grid.new(8), [
      (:to_obey, "(xy)(yz) = y"),
      (:to_break, associative),
      (:to_break, medial),
      (:to_break, "x(yz) = (xy)(xz)"),
      (:to_break, commutative),
    ]),
    budget: short_budget,
  ) is :impossible
}

test "a law that can't be broken is noticed even if it's only quick to refute by filling the cells first" {
  set_time_limit(120s)
  expect searched(
    sheet_of(Grid.new(3), [
      (:to_obey, medial),
      (:to_obey, "x(xy) = y"),
      (:to_break, "(xy)(zw) = x"),
      (:to_break, "(xy)(zw) = y"),
      (:to_break, "((ab)(cd))((fg)(hi)) = ((ab)(fg))((cd)(hi))"),
    ]),
    budget: short_budget,
  ) is :impossible
}

type Place = Int where 0 <= it <= 4

test "a law that's quickly found unbreakable by itself is found so among any others" (
  obeyed: RandomLaw,
  suspect: RandomLaw?,
  others: [RandomLaw; 2],
  place: Place,
  family: Family,
  order: LargeOrder,
  entry_count: FewCells,
  seed: u64,
) {
  set_time_limit(120s)
  var rng = random.new(seed), entries = Grid.new(order)
  planted = family.shuffled(order, edit rng)
  for cell in rng.sample(planted.cells(), entry_count) {
    entries.set(cell, planted.at(cell) else panic("it's full"))
  }

  // Few drawn laws follow from another, so it's often the law to obey itself.
  (obeyed_text, suspect_text) = (obeyed.text(order), (suspect else obeyed).text(order))
  alone = sheet_of(entries, [(:to_obey, obeyed_text), (:to_break, suspect_text)])
  if searched(alone, seed, budget: slice_size) is not :impossible { return }

  var broken = others.map(law => law.text(order)) + [medial, associative]
  rng.shuffle(edit broken)
  broken.insert(place, suspect_text)
  laws = [(Goal.to_obey, obeyed_text[..])] + broken.map(text => (Goal.to_break, text[..]))
  expect searched(sheet_of(entries, laws), seed, short_budget) is :impossible
}

// Laws about just a few cells.

test "the search soon finds a table for a law that only a row and a column have to obey" {
  set_time_limit(120s)
  (order, law) = each((8, "0(x*0) = x"), (7, "0(x*0) = x"), (8, "0(xx) = x"), (8, "(xx)*0 = x"))
  sheet = sheet_of(Grid.new(Order(order)), [(:to_obey, law)])
  expect searched(sheet, budget: short_budget) is :found(_)
}

test "the search soon sees that a row can't have every element and one of them twice" {
  set_time_limit(120s)
  sheet = sheet_of(Grid.new(Order(each(2..=8))), [(:to_obey, "0(x*0) = x"), (:to_obey, "x*1 = xx")])
  expect searched(sheet, budget: short_budget) is :impossible
}

test "the search soon sees that squaring can't pair off an odd number of elements" {
  set_time_limit(120s)
  sheet = sheet_of(Grid.new(Order(each(5, 7))), [(:to_obey, "(xx)(xx) = x"), (:to_obey, "xx != x")])
  expect searched(sheet, budget: short_budget) is :impossible
}

// A row, a column or the diagonal, as a function of one element.
type Line = row_0 | column_0 | row_4 | column_4 | diagonal

table Line.of(self, term: Str) -> Text {
  :row_0    | _ => "(0*{term})"
  :column_0 | _ => "({term}*0)"
  :row_4    | _ => "(4*{term})"
  :column_4 | _ => "({term}*4)"
  :diagonal | _ => "({term}*{term})"
}

type Tie = moves_all(Line) | agree(Line, Line)
type OrderWith4 = Int where 5 <= it <= max_order

test "any question about a few lines of the table is soon settled, however many cells are free" (
  order: OrderWith4,
  inverses: (Line, Line),
  tie: Tie?,
  breaks_a_law: Bool,
) {
  set_time_limit(120s)
  var laws: List<(Goal, Text)> = [(:to_obey, "{inverses.0.of(inverses.1.of("x"))} = x")]
  if tie is some(:moves_all(line)) { laws.push((:to_obey, "{line.of("x")} != x")) }
  if tie is some(:agree(a, b)) { laws.push((:to_obey, "{a.of("x")} = {b.of("x")}")) }
  if breaks_a_law { laws.push((:to_break, associative)) }

  sheet = sheet_of(Grid.new(order), laws.map(((goal, text)) => (goal, text[..])))
  match searched(sheet, budget: short_budget) {
    :found(grid) => expect model_is_example(sheet, grid)
    outcome => expect outcome is :impossible
  }
}

// What the scouts cost.

test "trying the laws one at a time takes none of the search's steps, and at most half as long" {
  set_time_limit(120s)
  sheet = sheet_of(Grid.new(8), [
    (:to_obey, "x(yz) = (xy)(xz)"),
    (:to_obey, "x(xy) = y"),
    (:to_break, commutative),
    (:to_break, "xy = x"),
    (:to_break, medial),
    (:to_break, "xx = x"),
    (:to_break, "x(yx) = (xy)x"),
  ])

  var alone = Walk.new(sheet, 7, :plain, first_patience)
  while alone.outcome is none { alone.work(usual_budget) }

  var search = Search.new(sheet, 7, budget: alone.board.work)
  search.scouts[1].tries.clear()  // The focused scout would find another table first.
  while search.outcome() is none { search.work() }
  expect search.outcome() is some(:found(_)) and search.outcome() == alone.outcome
  expect 0 < search.scouts[0].past_work <= alone.board.work / 2
}

test "on a hard question, the scouts leave the main walk as it was, and each takes half as long" {
  set_time_limit(120s)
  sheet = sheet_of(Grid.new(7), [
    (:to_obey, "(xy)(yx) = y"),
    (:to_break, commutative),
    (:to_break, associative),
  ])

  budget = 10 * slice_size
  var alone = Walk.new(sheet, 0, :plain, first_patience), search = Search.new(sheet, 0, budget)
  while alone.outcome is none { alone.work(budget) }
  while search.outcome() is none { search.work() }
  expect search.outcome() is some(:out_of_steps)
  board = search.main.walk.board
  expect board.work == alone.board.work and board.grid == alone.board.grid
  expect search.scouts.all(scout => 0 < scout.past_work <= budget / 2)
}
