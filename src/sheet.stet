// All that the user has chosen: the entries, the laws, and what she wants of each law.
import ./grid { Cell, Element, Grid, Order }
import ./law { Law }

// Only a law that's to be obeyed forces entries. One that's watched is just checked.
pub table Goal | title: Str {
  to_obey      | "obey"
  to_break     | "break"
  to_watch     | "watch"
}

pub fn Goal.next(self) -> Goal { Goal.all[(Int(self) + 1) % Goal.all.size] }

pub data ChosenLaw { law: Law, goal: Goal }

// A law names an element that the table wouldn't have.
pub data MissingElement { element: Element }

pub type Sheet {
  pub readonly entries: Grid,
  // The entries that a search chose. She typed the rest.
  pub readonly picks: List<Cell> = [],
  pub readonly laws: List<ChosenLaw> = [],
}
  claim every cell in @picks { @entries.at(cell) is not none }
  // Otherwise "no table" and "undecided" could be true only because an element is missing.
  claim every chosen in @laws { chosen.law.fits(@entries.order) }

pub spec fn Sheet.typed_at(self, cell: Cell) -> Element? {
  if @picks.has(cell) { none } else { @entries.at(cell) }
}

// The two differ at most in what a search chose.
pub spec fn Sheet.is_typed_like(self, other: Sheet) -> Bool {
  @laws == other.laws
    and @entries.order == other.entries.order
    and every cell: Cell { @typed_at(cell) == other.typed_at(cell) }
}

// The two differ at most in that, and in size.
pub spec fn Sheet.is_typed_like_at_any_size(self, other: Sheet) -> Bool {
  @laws == other.laws and every cell: Cell { @typed_at(cell) == other.typed_at(cell) }
}

// A table of this order has every element that an entry or a law names.
pub spec fn Sheet.fits(self, order: Order) -> Bool {
  @entries.fits(order) and every chosen in @laws { chosen.law.fits(order) }
}

pub fn Sheet.new(entries: Grid) -> Sheet { Sheet { entries } }

pub fn Sheet.laws_to(self, goal: Goal) -> List<Law> {
  claim every law in result { @laws.has(ChosenLaw { law, goal }) }
  claim every chosen in @laws {
    if chosen.goal == goal { result.has(chosen.law) }
  }

  @laws.filter(chosen => chosen.goal == goal).map(chosen => chosen.law)
}

// The laws to break that aren't at these positions are only watched.
pub fn Sheet.breaking_only(self, kept: [Size]) -> Sheet {
  claim result.entries == @entries
    and every chosen in result.laws { chosen.goal is :to_watch or @laws.has(chosen) }

  var sheet = self
  for index, chosen in @laws {
    if chosen.goal is :to_break and not kept.has(index) { sheet.set_goal(index, :to_watch) }
  }

  sheet
}

pub fn Sheet.enter(edit self, cell: Cell, value: Element) {
  claim every other: Cell {
    @typed_at(other) == if other == cell { value } else { (old self).typed_at(other) }
  }

  @entries.set(cell, value)
  @picks.retain(pick => pick != cell)
}

pub fn Sheet.pick(edit self, cell: Cell, value: Element) {
  require @entries.at(cell) is none
  claim @is_typed_like(old self)

  @entries.set(cell, value)
  @picks.push(cell)
}

pub fn Sheet.drop_picks(edit self) {
  claim @is_typed_like(old self) and @picks.is_empty()

  for cell in replace(edit @picks, []) { @entries.erase(cell) }
}

// The picks go too. They were chosen to suit the entry, and would often force it straight back.
pub fn Sheet.erase(edit self, cell: Cell) {
  claim @entries.at(cell) is none
  claim every other: Cell {
    other == cell or @typed_at(other) == (old self).typed_at(other)
  }

  claim if (old @entries).at(cell) is not none { @picks.is_empty() }

  if @entries.at(cell) is none { return }
  @drop_picks()
  @entries.erase(cell)
}

pub fn Sheet.resize(edit self, order: Order) {
  for chosen in @laws { check_fit(chosen.law, order) }
  @drop_picks()
  @entries = @entries.resized(order)
}

// The smallest table that has each element which an entry or a law names.
pub fn Sheet.least_order(self) -> Order {
  claim every order: Order { @fits(order) == (result <= order) }

  var least = @entries.least_order()
  for chosen in @laws { least = max(least, chosen.law.least_order()) }
  least
}

// Replaces the law at this position, or adds one if the position is just past the end.
pub fn Sheet.put_law(edit self, index: Size, chosen: ChosenLaw) {
  require index <= @laws.size

  check_fit(chosen.law, @entries.order)
  if index == @laws.size { @laws.push(chosen) } else { @laws[index] = chosen }
}

pub fn Sheet.set_goal(edit self, index: Size, goal: Goal) { @laws[index].goal = goal }

pub fn Sheet.remove_law(edit self, index: Size) { _ = @laws.remove(index) }

fn check_fit(law: Law, order: Order) {
  claim succeeds == law.fits(order)

  if law.least_order() > order { fail MissingElement { element: law.least_order() - 1 } }
}
