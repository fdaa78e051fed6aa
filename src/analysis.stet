// All that follows from a sheet: first the forced entries, and then a verdict on each law. The work
// is done a slice at a time.
import ./check { Check, Verdict }
import ./deduce { Deduction }
import ./grid { Cell, Grid }
import ./meaning {
  breaks, extends, fails_at, has_no_example, has_no_other_value, is_example, is_solution,
  is_supported, obeys,
}
import ./proofs/filling
import ./sheet { Sheet }

// A slice evaluates about this many variables, elements and products. That's enough to finish with
// everyday laws, and takes a few hundredths of a second.
const slice_size = 1_000_000

// The sheet can't be changed. An edit makes a new Analysis.
pub type Analysis {
  pub readonly sheet: Sheet,
  pub readonly deduction: Deduction,
  // One for each of the sheet's laws, once the deduction has ended.
  pub readonly checks: List<Check> = [],
}
  claim @deduction.entries == @sheet.entries and @deduction.laws == @sheet.laws_to(:to_obey)
  claim @checks.is_empty() or (@deduction.has_ended() and @checks.size == @sheet.laws.size)
  claim every index, check in @checks {
    check.law == @sheet.laws[index].law and check.grid == @deduction.grid
  }

// A law is given by its position in the sheet.
pub type Outlook =
  | working
  | unfinished
  | finished
  // The rest are reasons why the table can't be finished.
  | fails_law(Size)
  | dead_end(Cell)
  | cannot_break(Size)

pub fn Analysis.new(sheet: Sheet) -> Analysis {
  claim result.sheet == sheet

  deduction = Deduction.new(sheet.entries, sheet.laws_to(:to_obey), held_back: sheet.picks)
  var analysis = Analysis { sheet, deduction }
  analysis.work()
  analysis
}

// The table that's shown and saved.
pub fn Analysis.grid(self) -> Grid {
  // It has her entries, and only what those and her laws force as they stand now.
  claim extends(result, @sheet.entries)
  claim every full: Grid {
    if is_solution(full, @sheet.entries, @sheet.laws_to(:to_obey)) { extends(full, result) }
  }

  // Even if they can't be finished, each entry that was filled in rests on them.
  claim is_supported(result, @sheet.entries, @deduction.forced, @sheet.laws_to(:to_obey))

  @deduction.grid
}

pub fn Analysis.has_ended(self) -> Bool {
  @deduction.has_ended()
    and @checks.size == @sheet.laws.size
    and @checks.all(check => check.has_ended)
}

pub fn Analysis.work(edit self) {
  claim @sheet == old @sheet

  longest = @sheet.laws.map(chosen => chosen.law.size()).max() else return
  var steps = slice_size.ceil_div(longest)
  while steps > 0 and not @deduction.has_ended() {
    @deduction.step()
    steps -= 1
  }

  if not @deduction.has_ended() { return }
  if @checks.is_empty() {
    @checks = @sheet.laws.map(chosen => Check.new(chosen.law, @deduction.grid))
  }

  // The laws share the slice, so that one with many variables doesn't hold up the others.
  share = steps.ceil_div(@checks.size)
  for edit check in @checks { check.run(share) }
}

pub fn Analysis.verdict(self, index: Size) -> Verdict {
  claim if result is :obeyed { obeys(@grid(), @sheet.laws[index].law) }
  claim if result is :undecided { not breaks(@grid(), @sheet.laws[index].law) }
  claim if result is :broken {
    not @checks[index].failures.is_empty() and every values in @checks[index].failures {
      fails_at(@sheet.laws[index].law, @grid(), values)
    }
  }

  if @checks.is_empty() { :checking } else { @checks[index].verdict() }
}

pub fn Analysis.outlook(self) -> Outlook {
  // A table that's called finished is the example that she asked for.
  claim if result is :finished { is_example(@grid(), @sheet) }

  // She's told that she's stuck only if she is, and what's blamed is at fault.
  claim if result is :fails_law(_) | :dead_end(_) | :cannot_break(_) { has_no_example(@sheet) }
  claim if result is :fails_law(index) {
    @sheet.laws[index].goal is :to_obey and breaks(@grid(), @sheet.laws[index].law)
  }

  claim if result is :dead_end(cell) {
    @grid().at(cell) is none
      and has_no_other_value(cell, @grid(), @sheet.entries, @deduction.forced, @deduction.laws)
  }

  claim if result is :cannot_break(index) {
    @sheet.laws[index].goal is :to_break and obeys(@grid(), @sheet.laws[index].law)
  }

  for index, chosen in @sheet.laws {
    verdict = @verdict(index)
    if chosen.goal is :to_obey and verdict is :broken {
      prove every full: Grid {
        if extends(full, @grid()) { not obeys(full, chosen.law) }
      } by {
        filling.failure_lasts(chosen.law, @checks[index].failures[0], @grid(), full)
      }

      return :fails_law(index)
    }

    if chosen.goal is :to_break and verdict is :obeyed {
      // Filling in more cells can't break it.
      prove every full: Grid {
        if extends(full, @grid()) { not breaks(full, chosen.law) }
      } by {
        filling.obedience_lasts(chosen.law, @grid(), full)
      }

      return :cannot_break(index)
    }
  }

  if not @has_ended() { return :working }
  empty = @grid().empty_cells()
  if empty.first_where(cell => @deduction.is_dead_end(cell)) is some(cell) {
    return :dead_end(cell)
  }

  if empty.is_empty() and @checks.all(check => check.verdict() is not :undecided) {
    :finished
  } else {
    :unfinished
  }
}
