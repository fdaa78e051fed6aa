// A walk chooses where every law to break will fail before it fills a cell. So if one of them can't
// be broken, it finds that out afresh for each choice of the others' elements, and may never
// finish.
//
// A scout takes turns with it, and tries the laws to break one at a time. If no table breaks one of
// them, none breaks them all. It has steps and a board of its own, so the main walk goes just as it
// would without it.
part of search

// These are the patience of one round. Every law gets a short try before any gets a longer one, so
// that hard laws don't hide an easy one. A search takes about nine times a round's work to build up
// to it, so the longest covers what a search with one law settles in a second or two.
const first_try = 2_000_000
const longest_try = 32_000_000

// `law` is a position in the sheet.
type Try { law: Size, patience: Int = first_try }

// Each walk keeps every substitution in memory, so there's only one at a time.
type Scout {
  sheet: Sheet,
  seed: u64,
  // The first of these is the one that `walk` is making.
  tries: List<Try>,
  walk: Frozen<Walk>? = none,
  // The work of the walks that have ended.
  past_work: Int = 0,
}
  claim if @walk is some(walk) { walk.is_sound() and asks_no_more(walk.sheet, @sheet) }

fn Scout.new(sheet: Sheet, seed: u64) -> Scout {
  claim result.sheet == sheet

  var tries = List<Try>()
  for law, chosen in sheet.laws {
    if chosen.goal is :to_break { tries.push(Try { law }) }
  }

  // It would only repeat the main walk.
  if tries.size == 1 { tries.clear() }
  Scout { sheet, seed, tries }
}

// It stays a slice behind the main walk, and goes at half its pace, so as not to hold up a table.
fn Scout.is_due(self, main_work: Int) -> Bool {
  work = @past_work + (@walk?.board.work else 0)
  not @tries.is_empty() and 2 * work + slice_size <= main_work
}

// Does a slice of work. Returns true if it has shown that there's no table.
fn Scout.work(edit self) -> Bool {
  require not @tries.is_empty()
  claim @sheet == old @sheet and if result { has_no_example(@sheet) }

  current = @tries[0]
  var walk = match @walk.take() {
    some(begun) => begun.into_owned()
    none => Walk.for_one_try(@sheet.breaking_only(current.law), @seed, current.patience)
  }

  walk.work()
  outcome = walk.outcome else {
    @walk = Frozen.of(walk)
    return false
  }

  @past_work += walk.board.work
  _ = @tries.remove(0)
  if outcome is :out_of_steps and current.patience < longest_try {
    @tries.push(Try { law: current.law, patience: 4 * current.patience })
  }

  outcome is :impossible
}

// Running out of choices takes as long in one order as in another, so one round is enough. But with
// few tables to try, the third round goes another way, and this leaves room for it.
fn Walk.for_one_try(sheet: Sheet, seed: u64, patience: Int) -> Walk {
  claim result.sheet == sheet and result.is_sound()

  var walk = Walk.new(sheet, seed, budget: 0, patience)
  walk.budget = walk.board.work + if walk.has_few_tables() { 4 * patience } else { patience }
  walk
}
