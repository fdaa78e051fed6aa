import ./samples { associative, commutative, grid_of, sheet_of }
import ./sheet { Goal }

fn analyzed(rows: Str, laws: [(Goal, Str)]) -> Analysis {
  Analysis.new(sheet_of(grid_of(rows), laws))
}

test "only a law that's to be obeyed forces entries" {
  expect analyzed(".1 ..", [(:to_obey, commutative)]).grid().rows() == [".1", "1."]
  goal: Goal = each(:to_break, :to_watch)
  expect analyzed(".1 ..", [(goal, commutative)]).grid().rows() == [".1", ".."]
}

test "a table is finished when it's full and meets every goal" {
  laws: List<(Goal, Str)> = [
    (:to_obey, commutative),
    (:to_break, associative),
    (:to_watch, "xy = x"),
  ]
  expect analyzed("010 .12 ..2", laws).outlook() == :finished
  expect analyzed("010 .12 ...", laws).outlook() == :unfinished
  expect analyzed("010 212 ..2", laws).outlook() == :fails_law(0)
  expect analyzed("012 .12 ..2", laws).outlook() == :cannot_break(1)
  expect analyzed("00 00", []).outlook() == :finished
}

test "a cell that nothing fits is pointed out" {
  expect analyzed("... 000 000", [(:to_obey, "1(0*0) = 1")]).outlook()
    == :dead_end(Cell { row: 0, column: 0 })
}

test "a law with many variables is checked in slices, and doesn't hold up the others" {
  var analysis =
    analyzed("00000000 ".repeat(8), [(:to_watch, "(ab)(cd) = fg"), (:to_watch, commutative)])
  expect analysis.verdict(0) is :checking and analysis.verdict(1) is :obeyed
  expect analysis.outlook() is :working

  while not analysis.has_ended() { analysis.work() }
  expect analysis.verdict(0) is :obeyed and analysis.checks[0].held_count == 8.pow(6)
}

test "no verdict is given before the deduction has ended" {
  analysis = analyzed("........ ".repeat(8), [(:to_obey, "((ab)(cd))((fg)(hi)) = j(k(lm))")])
  expect analysis.verdict(0) is :checking and analysis.outlook() is :working
}
