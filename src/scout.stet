// A walk can take for ever over an easy question, in two ways. It chooses where every law to break
// will fail before it fills a cell, so it meets any other obstacle afresh for each choice of those
// elements. And if only a few cells matter, it meets one afresh for each way to fill the others.
//
// Two scouts take turns with it. One tries the laws to break one at a time. If no table breaks one
// of them, none breaks them all. The other makes focused walks, which keep to the cells that matter
// but are slower on some laws that touch every cell. It tries the whole question, then the laws to
// obey by themselves, and then each law to break.
//
// Each has steps and a board of its own, so the main walk goes just as it would without them.
part of search

// These are the steps of one try. Every part gets a short try before any gets a longer one, so that
// hard parts don't hide an easy one. A search takes about nine times a round's work to build up to
// it, so the longest covers what a search with one law settles in a second or two.
const first_try = 2_000_000
const longest_try = 32_000_000

// A focused walk has to start again to use what it has learned, so its first round is this much
// shorter than its try.
const focused_round_ratio = 32

// Which of the laws to break a try keeps. One is given by its position in the sheet.
type Kept = all | only(Size?)

type Try { kept: Kept, steps: Int = first_try }

// Each walk keeps every substitution in memory, so a scout has only one at a time.
type Scout {
  sheet: Sheet,
  seed: u64,
  is_focused: Bool,
  // The first of these is the one that `walk` is making.
  tries: List<Try>,
  walk: Frozen<Walk>? = none,
  // The work of the walks that have ended.
  past_work: Int = 0,
}
  claim if @walk is some(walk) { walk.is_sound() and asks_no_more(walk.sheet, @sheet) }

fn Scout.new(sheet: Sheet, seed: u64, is_focused: Bool) -> Scout {
  claim result.sheet == sheet

  var singles = List<Try>()
  for law, chosen in sheet.laws {
    if chosen.goal is :to_break { singles.push(Try { kept: :only(law) }) }
  }

  // No try asks the same as another, or as the main walk in the same way.
  var tries = List<Try>()
  if is_focused { tries.push(Try { kept: :all }) }
  if is_focused and singles.size > 0 { tries.push(Try { kept: :only(none) }) }
  if singles.size > 1 { tries += singles }
  Scout { sheet, seed, is_focused, tries }
}

// It stays a slice behind the main walk, and goes at half its pace, so as not to hold up a table.
fn Scout.is_due(self, main_work: Int) -> Bool {
  work = @past_work + (@walk?.board.work else 0)
  not @tries.is_empty() and 2 * work + slice_size <= main_work
}

// Does a slice of work. If that settles the whole question, it returns the walk, to take the main
// one's place.
fn Scout.work(edit self) -> Walk? {
  require not @tries.is_empty()
  claim @sheet == old @sheet
  claim if result is some(settled) { settled.sheet == @sheet and settled.is_sound() }

  current = @tries[0]
  var walk = match @walk.take() {
    some(begun) => begun.into_owned()
    none => @begin(current)
  }

  walk.work()
  outcome = walk.outcome else {
    @walk = Frozen.of(walk)
    return none
  }

  @past_work += walk.board.work
  _ = @tries.remove(0)
  if outcome is :out_of_steps and current.steps < longest_try {
    @tries.push(Try { kept: current.kept, steps: 4 * current.steps })
  }

  if (outcome, current.kept) is not (:impossible, _) | (:found(_), :all) { return none }
  walk.sheet = proof_only(@sheet)
  walk
}

fn Scout.begin(self, next: Try) -> Walk {
  claim result.is_sound() and asks_no_more(result.sheet, @sheet)

  sheet = if next.kept is :only(law) { @sheet.breaking_only(law) } else { @sheet }
  patience = if @is_focused { next.steps / focused_round_ratio } else { next.steps }
  var walk = Walk.new(sheet, @seed, budget: 0, patience, @is_focused)

  // Running out of choices takes a plain walk as long in one order as in another, so one round is
  // enough. But with few tables to try, the third round goes another way, and needs room.
  needs_room = not @is_focused and walk.has_few_tables()
  walk.budget = walk.board.work + if needs_room { 4 * next.steps } else { next.steps }
  walk
}
