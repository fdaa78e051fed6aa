fn first_rounds(strategy: Strategy) -> List<Round> {
  var rounds: List<Round> = [Round { patience: 4096 }]
  while rounds.size < 6 { rounds.push(rounds[rounds.size - 1].next(strategy)) }
  rounds
}

test "six rounds go through each way to order the values and the cells" {
  rounds = first_rounds(each(Strategy.all))
  expect rounds.filter(round => round.shuffles_values()).map(round => round.number) == [2, 4, 6]
  expect rounds.filter(round => round.may_fill_cells_first()).map(round => round.number) == [3, 6]
}

test "a plain walk's rounds grow by an eighth, and a focused one's double" {
  expect first_rounds(:plain)[..3].map(round => round.patience) == [4096, 4608, 5184]
  expect first_rounds(:focused)[..3].map(round => round.patience) == [4096, 8192, 16_384]
}
