// What f and m have in common. Each works a slice at a time, and ends with an answer about her
// entries and laws. All the words of those answers are here.
import ./grid { Order, max_order }
import ./meaning { has_no_example }
import ./search { Search }
import ./sheet { Sheet }
import ./smallest { Gaps, SmallestSearch }

pub type RunningSearch = this_size(Search) | smallest(SmallestSearch)

// The first four come from f. `filled` has her sheet with the search's choices.
pub type Answer = filled(Sheet) | no_table | out_of_steps | declined | smallest(smallest.Outcome)

pub spec fn Answer.is_true_of(self, searched: Sheet) -> Bool {
  match self {
    :filled(filled) => filled.is_typed_like(searched)
    :no_table => has_no_example(searched)
    :out_of_steps | :declined => true
    :smallest(outcome) => outcome.is_true_of(searched)
  }
}

pub fn RunningSearch.sheet(self) -> read Sheet {
  match self {
    :this_size(running) => running.sheet
    :smallest(running) => running.sheet
  }
}

// Does a slice of work. Returns none while there's more to do.
pub fn RunningSearch.work(edit self) -> Answer? {
  claim @sheet() == (old self).sheet() and (self is :smallest(_)) == (old self is :smallest(_))
  claim if result is some(answer) {
    answer.is_true_of(@sheet()) and (answer is :smallest(_)) == (self is :smallest(_))
  }

  match edit self {
    :this_size(running) => {
      running.work()
      match try running.outcome() {
        // The search isn't trusted: the editor checks its table like any other.
        :found(full) => :filled(running.sheet_with_picks(full))
        :impossible => :no_table
        :out_of_steps => :out_of_steps
        :too_many_substitutions => :declined
      }
    }
    :smallest(running) => :smallest(try running.work())
  }
}

// All that she's told. A table from f needs no words, since the status will say "Finished".
pub fn Answer.text(self, searched: Sheet) -> Text? {
  proved require @is_true_of(searched) and searched.picks.is_empty()

  match self {
    :filled(_) => none
    :no_table => no_table_of(searched.entries.order.with_noun("element"))
    :out_of_steps =>
      "The search ran out of steps. A table may still exist: add an entry, or try again."
    :declined => "These laws have too many substitutions to search. A table may still exist."
    :smallest(outcome) => {
      finding = smallest_text(outcome)
      if left_out(searched) is some(sentence) { "{finding} {sentence}" } else { finding }
    }
  }
}

fn no_table_of(size: Str) -> Text { "No table of {size} has your entries and meets every goal." }

fn smallest_text(outcome: smallest.Outcome) -> Text {
  size = outcome.example.map(example => example.entries.order.with_noun("element"))
  match (size, gaps_text(outcome.gaps)) {
    (some(found), none) =>
      "The smallest table that has your entries and meets every goal has {found}."
    (some(found), some(gaps)) => "This table has {found}, but a smaller one may exist. {gaps}"
    (none, none) => no_table_of("up to {max_order} elements")
    (none, some(gaps)) =>
      "{gaps} A table may still exist there, but at no other size up to {max_order}."
  }
}

// This is none if every size that was tried was settled.
fn gaps_text(gaps: Gaps) -> Text? {
  var sentences = List<Text>()
  if not gaps.out_of_steps.is_empty() {
    sentences.push("The search ran out of steps at {sizes_text(gaps.out_of_steps)}.")
  }

  if not gaps.declined.is_empty() {
    sentences.push(
      "These laws have too many substitutions to search at {sizes_text(gaps.declined)}."
    )
  }

  if sentences.is_empty() { none } else { sentences.join(" ") }
}

fn sizes_text(orders: [Order]) -> Text {
  noun = if orders.size == 1 { "size" } else { "sizes" }
  "{noun} {orders.map(order => "{order}").join(", ")}"
}

// Elements aren't renamed, so the greatest one that's named rules out the smaller sizes. This says
// what names it, unless every size is tried.
fn left_out(sheet: Sheet) -> Text? {
  proved require sheet.picks.is_empty()

  least = sheet.least_order()
  if least == 1 { return none }
  with_goals = sheet.laws_to(:to_obey) + sheet.laws_to(:to_break)
  namer = if sheet.entries.least_order() == least {
    "Your entries name"
  } else if with_goals.any(law => law.least_order() == least) {
    "A law names"
  } else {
    "A law that you watch names"
  }

  "{namer} the element {least - 1}, so no table without it was tried."
}
