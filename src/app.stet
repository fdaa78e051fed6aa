// What's being edited, and what the user can do to it. Nothing here knows about the screen or the
// file.
import ./analysis { Analysis }
import ./explain { Explanation }
import ./grid { Cell, Order, max_order }
import ./law_parser
import ./search { Search, usual_budget }
import ./searching { Answer, RunningSearch }
import ./sheet { ChosenLaw, Goal, Sheet }
import ./smallest { SmallestSearch }

// A law that's being typed. `index` is where it will go in the list.
pub data Draft { index: Size, goal: Goal, text: Text = "", problem: Text = "" }

pub type App {
  pub readonly analysis: Analysis,
  past: List<Frozen<Sheet>> = [],
  future: List<Frozen<Sheet>> = [],
  pub readonly cursor: Cell = Cell { row: 0, column: 0 },
  pub readonly selected_law: Size = 0,
  // Which of the selected law's failures is explained.
  selected_failure: Size = 0,
  pub draft: Draft? = none,
  pub readonly search: RunningSearch? = none,
  search_count: u64 = 0,
  // The answer to the last command, if it needs one.
  pub notice: Text = "",
}
  // A search never outlives an edit, so its answer is about what's on the screen.
  claim if @search is some(running) { is_hers(running.sheet(), @analysis.sheet) }

// `searched` has her laws and entries, and nothing that an earlier search chose.
spec fn is_hers(searched: Sheet, shown: Sheet) -> Bool {
  searched.is_typed_like(shown) and searched.picks.is_empty()
}

spec fn App.is_unedited_since(self, before: App) -> Bool {
  @analysis.sheet == before.analysis.sheet and @past == before.past and @future == before.future
}

spec fn App.is_one_step_from(self, before: App) -> Bool {
  @past.last() is some(last) and last == before.analysis.sheet and @past == before.past + [last]
}

pub fn App.new(sheet: Sheet) -> App { App { analysis: Analysis.new(sheet) } }

pub fn App.sheet(self) -> read Sheet { @analysis.sheet }

pub fn App.order(self) -> Order { @sheet().entries.order }

fn App.change_to(edit self, take sheet: Sheet) {
  claim @analysis.sheet == sheet

  if sheet != @analysis.sheet { @step_to(sheet) }
}

// This is one step to undo.
fn App.step_to(edit self, take sheet: Sheet) {
  claim @analysis.sheet == sheet

  @past.push(Frozen.of(@analysis.sheet))
  @future.clear()
  @replace_sheet(sheet)
}

pub fn App.undo(edit self) {
  claim if (old @past).last() is some(last) { @analysis.sheet == last }

  sheet = @past.pop() else return @notice.add("There's nothing to undo.")
  @future.push(Frozen.of(@analysis.sheet))
  @replace_sheet(sheet)
}

pub fn App.redo(edit self) {
  sheet = @future.pop() else return @notice.add("There's nothing to redo.")
  @past.push(Frozen.of(@analysis.sheet))
  @replace_sheet(sheet)
}

// Every edit ends here, and everything is deduced and checked afresh.
fn App.replace_sheet(edit self, take sheet: Sheet) {
  claim @analysis.sheet == sheet

  @analysis = Analysis.new(sheet)
  @search = none
  @notice.clear()  // It was about the old sheet, which a search replaces without a key.
  @move_cursor(0, 0)
  @selected_law = min(@selected_law, max(@sheet().laws.size - 1, 0))
  @selected_failure = 0
}

pub fn App.continue_analysis(edit self) { @analysis.work() }

pub fn App.explain_law(self) -> Explanation {
  explain.law(@analysis, @selected_law, @selected_failure)
}

// Her own entry needs no reason, so that's the place to show a law that she has just broken.
pub fn App.explain_cell(self) -> Explanation {
  if @sheet().entries.at(@cursor) is not none and @analysis.outlook() is :fails_law(index) {
    return explain.law(@analysis, index, 0)
  }

  explain.cell(@analysis, @cursor)
}

pub fn App.select_law(edit self, index: Size) {
  if index != @selected_law { @selected_failure = 0 }
  @selected_law = index
}

// Goes round the selected law's failures.
pub fn App.move_failure(edit self, change: Int) {
  if @analysis.verdict(@selected_law) is not :broken { return }
  @selected_failure =
    (@selected_failure + change).floor_mod(@analysis.checks[@selected_law].failures.size)
}

// The cursor stops at the edges.
pub fn App.move_cursor(edit self, down: Int, right: Int) {
  last = @order() - 1
  @cursor = Cell {
    row: (@cursor.row + down).clamp(0, last),
    column: (@cursor.column + right).clamp(0, last),
  }
}

pub fn App.enter(edit self, digit: Size) {
  if digit >= @order() { return @notice.add("This table has no element {digit}.") }

  var sheet = @analysis.sheet
  sheet.enter(@cursor, digit)
  @change_to(sheet)
}

pub fn App.erase(edit self) {
  claim @analysis.sheet.entries.at(old @cursor) is none

  if @analysis.deduction.forced.has(@cursor) {
    @notice.add("{@cursor.text()} is forced. Change an entry or a law that it rests on.")
  }

  var sheet = @analysis.sheet
  sheet.erase(@cursor)
  @change_to(sheet)
}

pub fn App.resize(edit self, change: Int) {
  order =
    Order.of(@order() + change) else return @notice.add("A table has 1 to {max_order} elements.")

  var sheet = @analysis.sheet
  sheet.resize(order) catch e { return @notice.add("A law names the element {e.element}.") }
  @change_to(sheet)
}

pub fn App.begin_new_law(edit self) { @draft = Draft { index: @sheet().laws.size, goal: :to_obey } }

pub fn App.begin_editing_law(edit self) {
  chosen = @sheet().laws[@selected_law]
  @draft = Draft { index: @selected_law, goal: chosen.goal, text: chosen.law.text() }
}

// A draft that's refused stays open, to be corrected.
pub fn App.submit_draft(edit self) {
  edit draft = @draft else return
  law = law_parser.parse(draft.text) catch e {
    draft.problem = e.message
    return
  }

  var sheet = @analysis.sheet
  sheet.put_law(draft.index, ChosenLaw { law, goal: draft.goal }) catch e {
    draft.problem = "This table has no element {e.element}."
    return
  }

  @selected_law = draft.index
  @draft = none
  @change_to(sheet)
}

pub fn App.cycle_goal(edit self) {
  var sheet = @analysis.sheet
  sheet.set_goal(@selected_law, sheet.laws[@selected_law].goal.next())
  @change_to(sheet)
}

pub fn App.remove_law(edit self) {
  var sheet = @analysis.sheet
  sheet.remove_law(@selected_law)
  @change_to(sheet)
}

fn App.sheet_without_picks(self) -> Sheet {
  claim is_hers(result, @analysis.sheet)

  var sheet = @analysis.sheet
  sheet.drop_picks()
  sheet
}

// A search at one size often ends within its first slice. So that's done at once, and the key
// itself brings the table, with no flash of "Searching".
pub fn App.begin_search(edit self, budget: Int = usual_budget) {
  claim @analysis.sheet.is_typed_like(old @analysis.sheet)

  @search = :this_size(Search.new(@sheet_without_picks(), @next_seed(), budget))
  @continue_search()
}

// This takes at least a slice for each size, so a first one would seldom end it. It leaves them all
// to `continue_search`, and the status begins by showing the first size.
pub fn App.begin_smallest(edit self, budget: Int = usual_budget) {
  claim @is_unedited_since(old self)

  @search = :smallest(SmallestSearch.new(@sheet_without_picks(), @next_seed(), budget))
}

// Each search gets a new seed, so that asking again can give another table.
fn App.next_seed(edit self) -> u64 {
  @search_count += 1
  @search_count - 1
}

pub fn App.stop_search(edit self) {
  claim @is_unedited_since(old self)

  @search = none
}

pub fn App.continue_search(edit self) {
  // Whatever it finds, her entries and laws stay as they are, and only m changes the size.
  claim @analysis.sheet.is_typed_like_at_any_size(old @analysis.sheet)
  claim old @search is some(:smallest(_)) or @analysis.sheet.is_typed_like(old @analysis.sheet)

  // It changes nothing until it ends, and then one undo takes it all back.
  claim @is_unedited_since(old self) or (@search is none and @is_one_step_from(old self))

  edit running = @search else return
  answer = running.work() else return
  searched = copy running.sheet()
  @search = none
  @take_answer(answer, searched)
}

fn App.take_answer(edit self, answer: Answer, searched: Sheet) {
  proved require is_hers(searched, @analysis.sheet) and answer.is_true_of(searched)
  claim if answer is :smallest(outcome) and outcome.example is some(example) {
    @analysis.sheet == example and @search is none and @is_one_step_from(old self)
  } else if answer is :filled(filled) and filled != old @analysis.sheet {
    @analysis.sheet == filled and @search is none and @is_one_step_from(old self)
  } else {
    @is_unedited_since(old self)
  }

  match answer {
    :filled(filled) => @change_to(filled)
    // Even if she had this very table, the next undo mustn't take back an earlier edit.
    :smallest(outcome) => if outcome.example is some(example) { @step_to(example) }
    :no_table | :out_of_steps | :declined => {}
  }

  if answer.text(searched) is some(text) { @notice = text }
}
