// Questions that the main walk would be slow on by itself. These share search.tests' helpers.
import random
import ./grid { Order, max_order }
import ./samples { RandomLaw, associative, commutative, model_is_example, sheet_of }
import ./sheet { Goal }

// Several laws to break.

test "the search settles a table of three elements that has several laws to break" {
  set_time_limit(120s)
  expect not has_example(sheet_of(samples.grid_of(".0. ... ..."), [
    (:to_obey, medial),
    (:to_break, medial),
    (:to_break, medial),
  ]))
}

type EmptyCount = Int where 0 <= it <= 2

// The law that can't be broken comes last, so it's met again after every choice for the others.
fn with_unbreakable_law(entries: Grid, obeyed: Str, others: [RandomLaw]) -> Sheet {
  var laws = others.map(law => (Goal.to_break, law.text(entries.order)))
  laws += [(:to_break, medial), (:to_break, associative), (:to_break, obeyed), (:to_obey, obeyed)]
  sheet_of(entries, laws.map(((goal, text)) => (goal, text[..])))
}

test "with few tables to try, the question is settled however many laws are to be broken" (
  obeyed: RandomLaw,
  others: [RandomLaw; 3],
  family: Family,
  order: LargeOrder,
  empty_count: EmptyCount,
  seed: u64,
) {
  set_time_limit(120s)
  expect not has_example(with_unbreakable_law(Grid.new(3), obeyed.text(3), others), seed)

  var rng = random.new(seed)
  var entries = family.shuffled(order, edit rng)
  for cell in rng.sample(entries.cells(), empty_count) { entries.erase(cell) }
  expect not has_example(with_unbreakable_law(entries, obeyed.text(order), others), seed)
}

test "a law that plainly can't be broken is noticed, wherever it is among the laws to break" {
  set_time_limit(120s)
  others = each([associative, medial], [medial, associative])
  var laws: List<(Goal, Str)> = [(:to_obey, commutative)]
  for other in others { laws.push((:to_break, other)) }
  expect searched(sheet_of(Grid.new(8), laws), budget: slice_size) is :found(_)

  laws.insert(each(1..=3), (:to_break, "x(yx) = (xy)x"))
  expect searched(sheet_of(Grid.new(8), laws), budget: short_budget) is :impossible
}

test "a law that can't be broken isn't hidden by others that are slow to settle by themselves" {
  set_time_limit(120s)
  expect searched(
    sheet_of(Grid.new(8), [
      (:to_obey, "(xy)(yz) = y"),
      (:to_break, associative),
      (:to_break, medial),
      (:to_break, "x(yz) = (xy)(xz)"),
      (:to_break, commutative),
    ]),
    budget: short_budget,
  ) is :impossible
}

test "a law that can't be broken is noticed even if it's only quick to refute by filling the cells first" {
  set_time_limit(120s)
  expect searched(
    sheet_of(Grid.new(3), [
      (:to_obey, medial),
      (:to_obey, "x(xy) = y"),
      (:to_break, "(xy)(zw) = x"),
      (:to_break, "(xy)(zw) = y"),
      (:to_break, "((ab)(cd))((fg)(hi)) = ((ab)(fg))((cd)(hi))"),
    ]),
    budget: short_budget,
  ) is :impossible
}

type Place = Int where 0 <= it <= 4

test "a law that's quickly found unbreakable by itself is found so among any others" (
  obeyed: RandomLaw,
  suspect: RandomLaw?,
  others: [RandomLaw; 2],
  place: Place,
  family: Family,
  order: LargeOrder,
  entry_count: FewCells,
  seed: u64,
) {
  set_time_limit(120s)
  var rng = random.new(seed), entries = Grid.new(order)
  planted = family.shuffled(order, edit rng)
  for cell in rng.sample(planted.cells(), entry_count) {
    entries.set(cell, planted.at(cell) else panic("it's full"))
  }

  // Few drawn laws follow from another, so it's often the law to obey itself.
  (obeyed_text, suspect_text) = (obeyed.text(order), (suspect else obeyed).text(order))
  alone = sheet_of(entries, [(:to_obey, obeyed_text), (:to_break, suspect_text)])
  if searched(alone, seed, budget: slice_size) is not :impossible { return }

  var broken = others.map(law => law.text(order)) + [medial, associative]
  rng.shuffle(edit broken)
  broken.insert(place, suspect_text)
  laws = [(Goal.to_obey, obeyed_text[..])] + broken.map(text => (Goal.to_break, text[..]))
  expect searched(sheet_of(entries, laws), seed, short_budget) is :impossible
}

// Laws about just a few cells.

test "the search soon finds a table for a law that only a row and a column have to obey" {
  set_time_limit(120s)
  (order, law) = each((8, "0(x*0) = x"), (7, "0(x*0) = x"), (8, "0(xx) = x"), (8, "(xx)*0 = x"))
  sheet = sheet_of(Grid.new(Order(order)), [(:to_obey, law)])
  expect searched(sheet, budget: short_budget) is :found(_)
}

test "the search soon sees that a row can't have every element and one of them twice" {
  set_time_limit(120s)
  sheet = sheet_of(Grid.new(Order(each(2..=8))), [(:to_obey, "0(x*0) = x"), (:to_obey, "x*1 = xx")])
  expect searched(sheet, budget: short_budget) is :impossible
}

test "the search soon sees that squaring can't pair off an odd number of elements" {
  set_time_limit(120s)
  sheet = sheet_of(Grid.new(Order(each(5, 7))), [(:to_obey, "(xx)(xx) = x"), (:to_obey, "xx != x")])
  expect searched(sheet, budget: short_budget) is :impossible
}

// A row, a column or the diagonal, as a function of one element.
type Line = row_0 | column_0 | row_4 | column_4 | diagonal

table Line.of(self, term: Str) -> Text {
  :row_0    | _ => "(0*{term})"
  :column_0 | _ => "({term}*0)"
  :row_4    | _ => "(4*{term})"
  :column_4 | _ => "({term}*4)"
  :diagonal | _ => "({term}*{term})"
}

type Tie = moves_all(Line) | agree(Line, Line)
type OrderWith4 = Int where 5 <= it <= max_order

test "any question about a few lines of the table is soon settled, however many cells are free" (
  order: OrderWith4,
  inverses: (Line, Line),
  tie: Tie?,
  breaks_a_law: Bool,
) {
  set_time_limit(120s)
  var laws: List<(Goal, Text)> = [(:to_obey, "{inverses.0.of(inverses.1.of("x"))} = x")]
  if tie is some(:moves_all(line)) { laws.push((:to_obey, "{line.of("x")} != x")) }
  if tie is some(:agree(a, b)) { laws.push((:to_obey, "{a.of("x")} = {b.of("x")}")) }
  if breaks_a_law { laws.push((:to_break, associative)) }

  sheet = sheet_of(Grid.new(order), laws.map(((goal, text)) => (goal, text[..])))
  match searched(sheet, budget: short_budget) {
    :found(grid) => expect model_is_example(sheet, grid)
    outcome => expect outcome is :impossible
  }
}

// What the scouts cost.

test "trying the laws one at a time takes none of the search's steps, and at most half as long" {
  set_time_limit(120s)
  sheet = sheet_of(Grid.new(8), [
    (:to_obey, "x(yz) = (xy)(xz)"),
    (:to_obey, "x(xy) = y"),
    (:to_break, commutative),
    (:to_break, "xy = x"),
    (:to_break, medial),
    (:to_break, "xx = x"),
    (:to_break, "x(yx) = (xy)x"),
  ])

  var alone = Walk.new(sheet, 7, :plain, first_patience)
  while alone.outcome is none { alone.work(usual_budget) }

  var search = Search.new(sheet, 7, budget: alone.board.work)
  search.scouts[1].tries.clear()  // The focused scout would find another table first.
  while search.outcome() is none { search.work() }
  expect search.outcome() is some(:found(_)) and search.outcome() == alone.outcome
  expect 0 < search.scouts[0].past_work <= alone.board.work / 2
}

test "on a hard question, the scouts leave the main walk as it was, and each takes half as long" {
  set_time_limit(120s)
  sheet = sheet_of(Grid.new(7), [
    (:to_obey, "(xy)(yx) = y"),
    (:to_break, commutative),
    (:to_break, associative),
  ])

  budget = 10 * slice_size
  var alone = Walk.new(sheet, 0, :plain, first_patience), search = Search.new(sheet, 0, budget)
  while alone.outcome is none { alone.work(budget) }
  while search.outcome() is none { search.work() }
  expect search.outcome() is some(:out_of_steps)
  board = search.main.walk.board
  expect board.work == alone.board.work and board.grid == alone.board.grid
  expect search.scouts.all(scout => 0 < scout.past_work <= budget / 2)
}
