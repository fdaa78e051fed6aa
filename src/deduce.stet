// Fills in the entries that laws force, and keeps the reasons.
//
// It goes through every substitution of every law, ruling out values. A cell with one value left is
// filled, and that calls for another lap. A cell with none left stays empty, as a dead end.
//
// What a search chose is held back until nothing more follows from her own entries, so a cell that
// those force has reasons that lead back to them alone.
part proofs/deduce

import ./grid { Cell, Element, Grid, max_order }
import ./law { Law }
import ./meaning {
  extends, fails_at, has_no_other_value, is_objection, is_solution, is_substitution, is_supported,
  law_reads, may_use,
}
import ./proofs/filling
import ./substitution { Substitution }
import ./trial { Opening, breaking_values, opening }

// A law, by its position in `Deduction.laws`, with elements for its variables.
pub data Instance { law: Size, values: Substitution }

// For each value of a cell, the instance that it would break.
pub type Objections = [Instance?; max_order]

// An instance is direct if it's a plain equation between an empty cell and something known. That
// reason takes one line to read, so the others are only tried once a whole lap has found none.
type Lap = direct_and_idle | direct_and_fruitful | thorough

// Nothing can change `entries` or `laws`. An edit starts a new Deduction, so no conclusion outlives
// what it was drawn from.
pub type Deduction {
  pub readonly entries: Grid,
  pub readonly laws: List<Law>,
  // The entries, and what they force.
  pub readonly grid: Grid,
  // In the order that they were filled, so each one's reasons use only those before it.
  pub readonly forced: List<Cell> = [],
  objections: [[Objections; max_order]; max_order],
  // Entries that no objection may read yet.
  held_back: List<Cell>,
  // This is none once a thorough lap, with nothing held back, has filled nothing.
  next: Instance?,
  lap: Lap = :direct_and_idle,
}
  claim extends(@grid, @entries)
  // Every way to finish these entries under these laws has all that has been filled in, and no
  // value that has been ruled out.
  claim every full: Grid {
    if is_solution(full, @entries, @laws) { extends(full, @grid) and avoids(full, @objections) }
  }
  // That says nothing if there's no way to finish them, but these two hold even then.
  claim are_forced(@forced, @grid, @entries, @objections)
  claim every cell: Cell {
    are_sound(@objections[cell.row][cell.column], cell, @grid, @entries, @forced, @laws)
  }
  claim if @next is some(next) {
    next.law < @laws.size
      and is_substitution(next.values, @laws[next.law].variables.size, @grid.order)
  }

spec fn avoids(full: Grid, objections: [[Objections; max_order]; max_order]) -> Bool {
  every cell: Cell {
    if full.at(cell) is some(value) { objections[cell.row][cell.column][value] is none }
  }
}

// These cells, and no others, were added to the entries, and their other values have objections.
spec fn are_forced(
  forced: [Cell],
  grid: Grid,
  entries: Grid,
  objections: [[Objections; max_order]; max_order],
) -> Bool {
  every cell: Cell {
    if forced.has(cell) {
      entries.at(cell) is none and grid.at(cell) is some(kept) and every value in 0..grid.order {
        (objections[cell.row][cell.column][value] is none) == (value == kept)
      }
    } else {
      grid.at(cell) == entries.at(cell)
    }
  }
}

// Each instance really is an objection to its value.
pub spec fn are_sound(
  objections: Objections,
  cell: Cell,
  grid: Grid,
  entries: Grid,
  forced: [Cell],
  laws: [Law],
) -> Bool {
  every value in 0..max_order {
    if objections[value] is some(instance) {
      grid.has(cell)
        and value < grid.order
        and instance.law < laws.size
        and is_objection(
          laws[instance.law],
          instance.values,
          grid.with_entry(cell, value),
          cell,
          entries,
          forced,
        )
    }
  }
}

pub fn Deduction.new(entries: Grid, laws: List<Law>, held_back: List<Cell> = []) -> Deduction {
  claim result.entries == entries and result.laws == laws

  var deduction = Deduction {
    entries,
    laws,
    grid: entries,
    objections: [[[none; max_order]; max_order]; max_order],
    held_back,
    next: first_instance(laws, 0),
  }

  // A table of one element has no choice, whatever its laws.
  deduction.fill_if_forced(Cell { row: 0, column: 0 })
  deduction
}

fn first_instance(laws: [Law], index: Size) -> Instance? {
  Instance { law: index, values: substitution.first(try laws.get(index)) }
}

pub fn Deduction.has_ended(self) -> Bool { @next is none }

pub fn Deduction.objections_to(self, cell: Cell) -> Objections {
  claim are_sound(result, cell, @grid, @entries, @forced, @laws)

  @objections[cell.row][cell.column]
}

// The values that haven't been ruled out.
pub fn Deduction.candidates(self, cell: Cell) -> List<Element> {
  claim every value: Element {
    result.has(value) == (value < @grid.order and @objections_to(cell)[value] is none)
  }

  var candidates = List<Element>()
  for value in 0..@grid.order {
    if @objections[cell.row][cell.column][value] is none { candidates.push(value) }
  }

  candidates
}

pub fn Deduction.is_dead_end(self, cell: Cell) -> Bool {
  claim if result {
    every full: Grid { not is_solution(full, @entries, @laws) }
  }

  claim if result { has_no_other_value(cell, @grid, @entries, @forced, @laws) }

  @grid.has(cell) and @candidates(cell).is_empty()
}

// Learns what it can from one more instance.
pub fn Deduction.step(edit self) {
  claim @entries == old @entries and @laws == old @laws

  instance = @next else panic("the deduction has ended")
  law = @laws[instance.law]
  if opening(law, @grid, instance.values) is some(Opening { cell, is_direct }) {
    if is_direct or @lap is :thorough {
      var breaks = breaking_values(law, instance.values, @grid, cell)
      prove every value in 0..@grid.order {
        if breaks[value] {
          is_objection(law, instance.values, @grid.with_entry(cell, value), cell, @entries, @forced)
        }
      } by {
        failure_is_objection(law, instance.values, @grid, cell, value, @entries, @forced)
      }

      @hold_back(edit breaks, instance, cell)
      object(edit @objections[cell.row][cell.column], instance, breaks, replaces: is_direct)
      @fill_if_forced(cell)
    }
  }

  @move_on()
}

// Unmarks each value that breaks the instance only by way of an entry that's held back.
fn Deduction.hold_back(self, edit breaks: [Bool; max_order], instance: Instance, cell: Cell) {
  claim every value in 0..max_order { (old breaks)[value] or not breaks[value] }

  if @held_back.is_empty() { return }
  var usable = @grid
  for entry in @held_back { usable.erase(entry) }
  still_breaks = breaking_values(@laws[instance.law], instance.values, usable, cell)
  for value in 0..max_order {
    if not still_breaks[value] { breaks[value] = false }
  }
}

fn object(
  edit objections: Objections,
  instance: Instance,
  breaks: [Bool; max_order],
  replaces: Bool,
) {
  claim every value in 0..max_order {
    objections[value] == (old objections)[value]
      or (breaks[value] and objections[value] == instance)
  }

  for value in 0..max_order {
    if breaks[value] and (replaces or objections[value] is none) { objections[value] = instance }
  }
}

fn Deduction.fill_if_forced(edit self, cell: Cell) {
  claim @entries == old @entries and @laws == old @laws

  if @grid.at(cell) is none and @candidates(cell) is [value] {
    spec before = self
    @grid.set(cell, value)
    @forced.push(cell)
    prove every each: Cell {
      are_sound(@objections[each.row][each.column], each, @grid, @entries, @forced, @laws)
    } by {
      objections_last(before, each, @grid, cell)
    }

    @lap = :direct_and_fruitful
  }
}

fn Deduction.move_on(edit self) {
  claim @entries == old @entries and @laws == old @laws

  edit next = @next else return
  suits_lap = @lap is :thorough or @laws[next.law].is_plain()
  if suits_lap and substitution.advance(edit next.values, @grid.order) { return }
  @next = first_instance(@laws, next.law + 1)
  if @next is not none { return }
  if @lap is :thorough {
    if @held_back.is_empty() { return }
    @held_back.clear()
  }

  @next = first_instance(@laws, 0)
  @lap = if @lap is :direct_and_idle { :thorough } else { :direct_and_idle }
}
