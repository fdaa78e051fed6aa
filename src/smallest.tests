import ./samples {
  AnyLaw, OrderUpTo3, associative, commutative, grid_of, left_cancellation, model_has_example,
  model_is_example, right_cancellation, sheet_of,
}
import ./search { usual_budget }
import ./sheet { Goal }

fn outcome_for(sheet: Sheet, seed: u64 = 0, budget: Int = usual_budget) -> Outcome {
  var smallest = SmallestSearch.new(sheet, seed, budget)
  loop {
    if smallest.work() is some(outcome) { return outcome }
  }
}

fn smallest_order(entries: Grid, laws: [(Goal, Str)]) -> Order? {
  outcome = outcome_for(sheet_of(entries, laws))
  expect outcome.gaps == Gaps {}
  outcome.example?.entries.order
}

test "the size that the table has now makes no difference" {
  entries = Grid.new(Order(each(1..=8)))
  expect smallest_order(entries, []) == 1
  expect smallest_order(entries, [(:to_obey, commutative), (:to_break, associative)]) == 2
  expect smallest_order(entries, [(:to_obey, associative), (:to_obey, "xx != x")]) is none
}

test "the sizes that are tried go up to eight" {
  // The first group of exponent 4 that isn't commutative.
  expect smallest_order(Grid.new(1), [
    (:to_obey, associative),
    (:to_obey, left_cancellation),
    (:to_obey, right_cancellation),
    (:to_obey, "(xx)(xx) = 0"),
    (:to_break, commutative),
  ]) == 8
}

test "no size is tried that would lose an entry, or an element that a law names" {
  expect smallest_order(grid_of("3.... ..... ..... ..... ....."), []) == 4
  expect smallest_order(Grid.new(8), [(each(Goal.all), "4x = x")]) == 5
}

test "a size that runs out of steps is noted, and the next is tried" {
  sheet = sheet_of(Grid.new(3), [(:to_obey, "(xy)(yz) = y"), (:to_break, "x = y")])
  outcome = outcome_for(sheet, budget: 1)
  expect outcome.example is none and outcome.gaps == Gaps { out_of_steps: [2, 3, 4, 5, 6, 7, 8] }
}

test "a size that's declined is noted, and the next is tried" {
  set_time_limit(120s)
  sheet = sheet_of(Grid.new(8), [(:to_obey, "(ab)(cd) = (fg)(hi)"), (:to_watch, "6 = 6")])
  expect outcome_for(sheet) == Outcome { example: none, gaps: Gaps { declined: [7, 8] } }
}

test "a table is confirmed only if it's full, has the entries and meets each goal" {
  sheet = sheet_of(grid_of("1. .."), [(:to_obey, commutative), (:to_break, associative)])
  expect is_confirmed(grid_of("10 00"), sheet, [[0, 0, 1]])

  // Each of these has one thing wrong.
  expect not is_confirmed(grid_of("100 000 000"), sheet, [[0, 0, 1]])
  expect not is_confirmed(grid_of("11 10"), sheet_of(grid_of("0. .."), []), [])
  expect not is_confirmed(grid_of("10 0."), sheet_of(grid_of("1. .."), []), [])
  expect not is_confirmed(grid_of("10 10"), sheet, samples.all_substitutions(3, 2))
  expect not is_confirmed(grid_of("10 00"), sheet, [[0, 0, 0], [0, 0], [0, 0, 7]])
}

test "a law to break or to watch may have too many substitutions to go through" {
  endless = "((ab)(cd))((fg)(hi)) * ((jk)(lm))((no)(pq))"
  laws: [(Goal, Str); 2] = [(:to_break, "a != 7 or {endless} = 0"), (:to_watch, "{endless} = 0")]
  expect smallest_order(Grid.new(8), laws) == 8
}

test "the smallest size is the first at which the model has an example" (
  obeyed: AnyLaw,
  others: [(Goal, AnyLaw); 2],
  named: OrderUpTo3,
  order: Order,
  numbers: List<u8>,
  seed: u64,
) {
  set_time_limit(120s)
  sheet = sheet_of(samples.random_grid(named, numbers).resized(max(named, order)), [
    (:to_obey, obeyed.text(named)),
    (others[0].0, others[0].1.text(named)),
    (others[1].0, others[1].1.text(named)),
  ])

  // This is plenty for the sizes that the model knows, and keeps the others quick.
  outcome = outcome_for(sheet, seed, budget: 20_000_000)
  expect (outcome.gaps.out_of_steps + outcome.gaps.declined).all(gap => gap > 3)
  expected = [1, 2, 3].first_where(size => model_has_example(sheet, Order(size)))
  example = outcome.example else {
    expect expected is none
    return
  }

  expect if expected is some(size) {
    example.entries.order == size
  } else {
    example.entries.order > 3
  }

  full = samples.deduced(example.entries, example.laws_to(:to_obey)).grid
  expect example.laws == sheet.laws and model_is_example(sheet, full)
}
