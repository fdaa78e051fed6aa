import ./samples {
  AnyLaw, OrderUpTo4, associative, commutative, grid_of, law_of, left_cancellation, model_truths,
}

fn checked(law: Law, grid: Grid) -> Check {
  var check = Check.new(law, grid)
  while not check.has_ended { check.step() }
  check
}

const rock_paper_scissors = "010 112 022"

test "rock, paper, scissors is commutative and not associative" {
  obeyed = checked(law_of(commutative), grid_of(rock_paper_scissors))
  expect obeyed.verdict() is :obeyed and obeyed.held_count == 9

  broken = checked(law_of(associative), grid_of(rock_paper_scissors))
  expect broken.verdict() is :broken
  expect broken.failures == [[0, 1, 2], [0, 2, 1], [1, 0, 2], [1, 2, 0], [2, 0, 1], [2, 1, 0]]
}

test "a law isn't obeyed until the last substitution has been checked" {
  var check = Check.new(law_of("xx = x"), grid_of("000 010 000"))
  check.step()
  check.step()
  expect check.verdict() is :checking
  check.step()
  expect check.verdict() is :broken and check.failures == [[2]]
}

test "an empty cell leaves a law undecided, unless it's broken elsewhere" {
  expect checked(law_of(commutative), grid_of("01 1.")).verdict() is :undecided
  expect checked(law_of(commutative), grid_of("01 0.")).verdict() is :broken
}

test "a law with no variables has one substitution" {
  check = checked(law_of("0*1 = 1"), grid_of(".1 .."))
  expect check.verdict() is :obeyed and check.checked_count() == 1
}

test "failures past those that are kept are still counted" {
  check = checked(law_of("x(yz) = x"), grid_of("00000000 ".repeat(8)))
  expect check.failures.size == max_kept_failures and check.failed_count == 448
}

test "a law with conditions fails only where they're all true and no alternative is" {
  expect checked(law_of(left_cancellation), grid_of("1.. ... ...")).verdict() is :undecided
  expect checked(law_of(left_cancellation), grid_of("1.1 ... ...")).failures
    == [[0, 0, 2], [0, 2, 0]]
  expect checked(law_of("xy = x or xy = y"), grid_of("02. .1. ..2")).failures == [[0, 1]]
}

test "an empty cell counts neither way, but another statement can keep the law" {
  expect checked(law_of(each("xx = xx", "xx != xx")), grid_of(".. ..")).verdict() is :undecided
  kept = each("xx = 0 or x = x", "if xx = 0 then x = x", "if xx = 0 and x != x then xx = 1")
  expect checked(law_of(kept), grid_of(".. ..")).verdict() is :obeyed
}

test "a law is vacuous only once every substitution has made a condition false" {
  law = law_of("if xx = x then x = x")
  expect checked(law, grid_of("1. .0")).is_vacuous()
  expect not checked(law, grid_of(each("1. ..", "1. .1"))).is_vacuous()

  var check = Check.new(law, grid_of("1. .0"))
  check.step()
  expect not check.is_vacuous()
}

test "a check agrees with the model" (random: AnyLaw, order: OrderUpTo4, numbers: [u8; 16]) {
  law = law_of(random.text(order))
  grid = samples.random_grid(order, numbers)
  check = checked(law, grid)
  failures = samples.model_failures(law, grid)
  all = samples.all_substitutions(law.variables.size, order)
  applying = all.filter(values => not model_truths(law, :condition, grid, values).has(false))
  not_kept = applying.count(values => not model_truths(law, :alternative, grid, values).has(true))
  undecided = not_kept - failures.size

  expect check.is_vacuous() == applying.is_empty()
  expect check.failures == failures.first_items(max_kept_failures)
  expect check.failed_count == failures.size and check.undecided_count == undecided
  expect check.checked_count() == all.size
  expect (check.verdict() is :obeyed) == (failures.is_empty() and undecided == 0)
}
