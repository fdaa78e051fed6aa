// A walk can take for ever over an easy question, in two ways. It chooses where every law to break
// will fail before it fills a cell, so it meets any other obstacle afresh for each choice of those
// elements. And if only a few cells matter, it meets one afresh for each way to fill the others.
//
// So two scouts take turns with the main walk, one for each of those. Each has steps and a board of
// its own, so the main walk goes just as it would without them.
part of search

// These are the steps of one try. Every part gets a short try before any gets a longer one, so that
// hard parts don't hide an easy one. A search takes about nine times a round's work to build up to
// it, so the longest covers what a search with one law settles in a second or two.
const first_try = 2_000_000
const try_growth = 4
const longest_try = 32_000_000

// How much of the question a try takes on. A law to break is given by its position in the sheet.
type Scope = whole | none_to_break | one_to_break(Size)

fn Scope.of(self, sheet: Sheet) -> Sheet {
  claim asks_no_more(result, sheet)

  match self {
    :whole => sheet
    :none_to_break => sheet.breaking_only([])
    :one_to_break(law) => sheet.breaking_only([law])
  }
}

// If a part of the question has no table, nor has the whole. But a table for a part shows nothing.
fn Scope.is_settled_by(self, outcome: Outcome) -> Bool {
  outcome is :impossible or (outcome is :found(_) and self is :whole)
}

type Try { scope: Scope, steps: Int = first_try }

// Each walk keeps every substitution in memory, so a scout has only one at a time.
type Scout {
  sheet: Sheet,
  seed: u64,
  strategy: Strategy,
  // The first of these is the one that's under way.
  tries: List<Try>,
  under_way: Frozen<BoundedWalk>? = none,
  // The work of the walks that have ended.
  past_work: Int = 0,
}
  claim if @under_way is some(begun) {
    begun.walk.is_sound() and asks_no_more(begun.walk.sheet, @sheet)
  }

// This one tries the laws to break one at a time. If no table breaks one of them, none breaks them
// all.
fn Scout.plain(sheet: Sheet, seed: u64) -> Scout {
  claim result.sheet == sheet

  Scout { sheet, seed, strategy: :plain, tries: single_tries(sheet) }
}

// This one tries the whole question, then the laws to obey by themselves, and then each law to
// break.
fn Scout.focused(sheet: Sheet, seed: u64) -> Scout {
  claim result.sheet == sheet

  var tries: List<Try> = [Try { scope: :whole }]
  if not sheet.laws_to(:to_break).is_empty() { tries.push(Try { scope: :none_to_break }) }
  Scout { sheet, seed, strategy: :focused, tries: tries + single_tries(sheet) }
}

// One for each law to break, unless there's just one, which would be the whole question again.
fn single_tries(sheet: Sheet) -> List<Try> {
  var tries = List<Try>()
  for law, chosen in sheet.laws {
    if chosen.goal is :to_break { tries.push(Try { scope: :one_to_break(law) }) }
  }

  if tries.size > 1 { tries } else { [] }
}

// It stays a slice behind the main walk, and goes at half its pace, so as not to hold up a table.
fn Scout.is_due(self, main_work: Int) -> Bool {
  work = @past_work + (@under_way?.walk.board.work else 0)
  not @tries.is_empty() and 2 * work + slice_size <= main_work
}

// Does a slice of work. If that settles the whole question, it returns the walk, to take the main
// one's place.
fn Scout.work(edit self) -> BoundedWalk? {
  require not @tries.is_empty()
  claim @sheet == old @sheet
  claim if result is some(settled) { settled.walk.sheet == @sheet and settled.walk.is_sound() }

  current = @tries[0]
  var bounded = match @under_way.take() {
    some(begun) => begun.into_owned()
    none => @begin(current)
  }

  bounded.work()
  outcome = bounded.walk.outcome else {
    @under_way = Frozen.of(bounded)
    return none
  }

  @past_work += bounded.walk.board.work
  _ = @tries.remove(0)
  if outcome is :out_of_steps and current.steps < longest_try {
    @tries.push(Try { scope: current.scope, steps: try_growth * current.steps })
  }

  if not current.scope.is_settled_by(outcome) { return none }
  bounded.walk.widen_to(@sheet)
  bounded
}

// A try's steps begin once its walk is set up.
fn Scout.begin(self, next: Try) -> BoundedWalk {
  claim result.walk.is_sound() and asks_no_more(result.walk.sheet, @sheet)

  walk = Walk.new(next.scope.of(@sheet), @seed, @strategy, next.steps / @strategy.first_share)
  steps = if walk.has_few_tables() { @strategy.room * next.steps } else { next.steps }
  budget = walk.board.work + steps
  BoundedWalk { walk, budget }
}
