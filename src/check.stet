// Checks a table against a law, one substitution at a time, so that the editor can stop to read
// keys however many there are.
import ./grid { Element, Grid }
import ./law { Law }
import ./meaning { fails_at, has_false_condition, holds_at, is_substitution, never_applies, obeys }
import ./substitution { Substitution, comes_before, judge }

// Later failures are counted, but not kept.
pub const max_kept_failures = 100

// A law is undecided if nothing breaks it, but an empty cell holds up some substitution.
pub type Verdict = checking | obeyed | broken | undecided

pub type Check {
  pub readonly law: Law,
  pub readonly grid: Grid,
  pub readonly failures: List<Substitution> = [],
  pub readonly held_count: Size = 0,
  pub readonly failed_count: Size = 0,
  pub readonly undecided_count: Size = 0,
  pub readonly has_ended: Bool = false,
  // Some substitution has made no condition false.
  may_apply: Bool = false,
  next: Substitution,
}
  // Each failure names elements that really break the law.
  claim every values in @failures { fails_at(@law, @grid, values) }
  claim @failures.is_empty() == (@failed_count == 0)
  claim is_substitution(@next, @law.variables.size, @grid.order)
  // Nothing that has been passed was overlooked.
  claim every values: List<Element> {
    if is_substitution(values, @law.variables.size, @grid.order)
        and (@has_ended or comes_before(values, @next)) {
      holds_at(@law, @grid, values)
        or if fails_at(@law, @grid, values) { @failed_count > 0 } else { @undecided_count > 0 }
    }
  }
  claim every values: List<Element> {
    if is_substitution(values, @law.variables.size, @grid.order)
        and (@has_ended or comes_before(values, @next)) {
      @may_apply or has_false_condition(@law, @grid, values)
    }
  }
  claim if @may_apply { not never_applies(@law, @grid) }

pub fn Check.new(law: Law, grid: Grid) -> Check {
  claim result.law == law and result.grid == grid

  Check { law, grid, next: substitution.first(law) }
}

// Checks up to this many more substitutions.
pub fn Check.run(edit self, count: Int) {
  claim @law == old @law and @grid == old @grid

  for _ in 0..count {
    if @has_ended { return }
    @step()
  }
}

fn Check.step(edit self) {
  require not @has_ended
  claim @law == old @law and @grid == old @grid

  finding = judge(@law, @grid, @next)
  if finding is not :false_condition { @may_apply = true }
  match finding {
    :false_condition | :true_alternative => @held_count += 1
    :broken => {
      @failed_count += 1
      if @failures.size < max_kept_failures { @failures.push(@next) }
    }
    :undecided => @undecided_count += 1
  }

  @has_ended = not substitution.advance(edit @next, @grid.order)
}

pub fn Check.verdict(self) -> Verdict {
  claim if result is :obeyed { obeys(@grid, @law) }
  claim if result is :broken { fails_at(@law, @grid, @failures[0]) }
  claim if result is :undecided {
    every values: List<Element> { not fails_at(@law, @grid, values) }
  }

  claim if @has_ended { result is not :checking }

  if @failed_count > 0 { return :broken }
  if not @has_ended { return :checking }
  if @undecided_count > 0 { :undecided } else { :obeyed }
}

// The law holds for no good reason: its conditions are never met.
pub fn Check.is_vacuous(self) -> Bool {
  claim result == (@has_ended and never_applies(@law, @grid))

  @has_ended and not @may_apply
}

pub fn Check.checked_count(self) -> Int { @held_count + @failed_count + @undecided_count }
