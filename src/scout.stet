// A walk can take for ever over an easy question, in two ways. It chooses where every law to break
// will fail before it fills a cell, so it meets any other obstacle afresh for each choice of those
// elements. And if only a few cells matter, it meets one afresh for each way to fill the others.
//
// So two scouts take turns with the main walk, one for each of those. Each has steps and a board of
// its own, so the main walk goes just as it would without them.
part of search

// These are the steps of one try. Every part gets a short try before any gets a longer one, so that
// hard parts don't hide an easy one. A search takes about nine times a round's work to build up to
// it, so the longest covers what a search with one law settles in a second or two.
const first_try = 2_000_000
const longest_try = 32_000_000

// Which of the laws to break a try keeps. One is given by its position in the sheet.
type Kept = all | only(Size?)

type Try { kept: Kept, steps: Int = first_try }

// Each walk keeps every substitution in memory, so a scout has only one at a time.
type Scout {
  sheet: Sheet,
  seed: u64,
  strategy: Strategy,
  // The first of these is the one that `walk` is making.
  tries: List<Try>,
  walk: Frozen<Walk>? = none,
  // The work of the walks that have ended.
  past_work: Int = 0,
}
  claim if @walk is some(walk) { walk.is_sound() and asks_no_more(walk.sheet, @sheet) }

// This one tries the laws to break one at a time. If no table breaks one of them, none breaks them
// all.
fn Scout.plain(sheet: Sheet, seed: u64) -> Scout {
  claim result.sheet == sheet

  Scout { sheet, seed, strategy: :plain, tries: single_tries(sheet) }
}

// This one tries the whole question, then the laws to obey by themselves, and then each law to
// break.
fn Scout.focused(sheet: Sheet, seed: u64) -> Scout {
  claim result.sheet == sheet

  var tries: List<Try> = [Try { kept: :all }]
  if not sheet.laws_to(:to_break).is_empty() { tries.push(Try { kept: :only(none) }) }
  Scout { sheet, seed, strategy: :focused, tries: tries + single_tries(sheet) }
}

// One for each law to break, unless there's just one, which would be the whole question again.
fn single_tries(sheet: Sheet) -> List<Try> {
  var tries = List<Try>()
  for law, chosen in sheet.laws {
    if chosen.goal is :to_break { tries.push(Try { kept: :only(law) }) }
  }

  if tries.size > 1 { tries } else { [] }
}

// It stays a slice behind the main walk, and goes at half its pace, so as not to hold up a table.
fn Scout.is_due(self, main_work: Int) -> Bool {
  work = @past_work + (@walk?.board.work else 0)
  not @tries.is_empty() and 2 * work + slice_size <= main_work
}

// Does a slice of work. If that settles the whole question, it returns the walk, to take the main
// one's place.
fn Scout.work(edit self) -> Walk? {
  require not @tries.is_empty()
  claim @sheet == old @sheet
  claim if result is some(settled) { settled.sheet == @sheet and settled.is_sound() }

  current = @tries[0]
  var walk = match @walk.take() {
    some(begun) => begun.into_owned()
    none => @begin(current)
  }

  walk.work()
  outcome = walk.outcome else {
    @walk = Frozen.of(walk)
    return none
  }

  @past_work += walk.board.work
  _ = @tries.remove(0)
  if outcome is :out_of_steps and current.steps < longest_try {
    @tries.push(Try { kept: current.kept, steps: 4 * current.steps })
  }

  if (outcome, current.kept) is not (:impossible, _) | (:found(_), :all) { return none }
  walk.sheet = proof_only(@sheet)
  walk
}

fn Scout.begin(self, next: Try) -> Walk {
  claim result.is_sound() and asks_no_more(result.sheet, @sheet)

  sheet = if next.kept is :only(law) { @sheet.breaking_only(law) } else { @sheet }
  var walk = Walk.new(sheet, @seed, budget: 0, next.steps / @strategy.first_share, @strategy)
  steps = if walk.has_few_tables() { @strategy.room * next.steps } else { next.steps }
  walk.budget = walk.board.work + steps
  walk
}
