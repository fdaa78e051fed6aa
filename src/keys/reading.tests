// Reads the screen and the saved file as she does, and has the referee check all that they say.
// What she typed is kept here, apart from the program's state.
import random
import system { FakeDisk }
import extra/tui { Frame }
import ../analysis { Analysis }
import ../document
import ../grid { Element, Grid, Order, max_order }
import ../paper { Forms, Formula, Law, Table, halves, number, read_law }
import ../referee { Referee, TypedLaw }
import ../sheet { Goal, Sheet }
import ./driver { Driver, escape, law_rows, reason_rows, status_rows }

with Fs, Disk, FileInfo, FileControl = FakeDisk.new()

const screen_columns = 200

type Screen {
  shown: Table,
  bold: Table,
  magenta: Table,
  dead_ends: List<(Int, Int)> = [],
  bracketed: List<(Int, Int)> = [],
  law_rows: List<Text>,
  reasons: List<Text>,
  status: List<Text>,
}

fn read_screen(frame: Frame) -> Screen {
  text = frame.text()
  lines = text.lines()
  headings = halves(halves(lines[1], "· │").1, "│").0.words().map(word => number(word))
  empty = Table { order: headings.size }
  var screen = Screen {
    shown: empty,
    bold: empty,
    magenta: empty,
    law_rows: law_rows(text),
    reasons: unwrapped(reason_rows(text)),
    status: status_rows(text),
  }

  for runs in frame.runs()[3..3 + headings.size] {
    cells = runs.flat_map(run => run.text.chars.map(char => (char, run.style)))
    bar = cells[1..].find_where(cell => cell.0 == '│') else panic("a row has a margin")
    row = number("{cells[bar - 1].0}")
    for index, column in headings {
      at = bar + 3 + 3 * index
      (symbol, style) = cells[at]
      if cells[at - 1].0 == '[' { screen.bracketed.push((row, column)) }
      if symbol == '!' { screen.dead_ends.push((row, column)) }
      value = symbol.to_digit(10) else continue
      screen.shown.products[(row, column)] = value
      if style.bold { screen.bold.products[(row, column)] = value }
      if style.color is :magenta { screen.magenta.products[(row, column)] = value }
    }
  }

  screen
}

// Only a long list of entries is wider than this screen.
fn unwrapped(rows: [Text]) -> List<Text> {
  var lines = List<Text>()
  for line in rows {
    if line.is_empty() { break }
    if lines.last() is some(last)
        and not last.starts_with(" ")
        and not last.ends_with(".")
        and not last.ends_with(":") {
      lines[lines.size - 1] += " {line}"
    } else {
      lines.push(line)
    }
  }

  lines
}

// The cells that a formula looks up, in a table that has them all.
fn looked_up(subject: Formula, shown: Table) -> List<(Int, Int)> {
  :times(left, right) = subject else return []
  inner = looked_up(left, shown) + looked_up(right, shown)
  inner
    + [(shown.value(left) else panic("it's empty"), shown.value(right) else panic("it's empty"))]
}

fn Referee.verdict(self, law: Law) -> Text { @shown.tally(law).verdict() }

fn Referee.check_screen(self, screen: Screen) {
  expect screen.bold == @typed
  expect screen.law_rows.size == @laws.size
  for index, row in screen.law_rows {
    words = row.words().list()
    expect TypedLaw { goal: words[0], law: read_law(words[1..words.size - 1].join(" ")) }
      == @laws[index]
    expect words[words.size - 1] == @verdict(@laws[index].law)
  }

  @check_reasons(screen.reasons)
  if screen.reasons[0].cut_text(" (failure ") is (broken, some(_)) {
    (law, choice) = @instance(broken)
    used = law.sides().flat_map(side => looked_up(side.given(choice), @shown))
    expect Set.of(screen.bracketed) == Set.of(used)
  }

  @check_status(screen)
}

fn Referee.check_status(self, screen: Screen) {
  if screen.status[0].starts_with("Stuck") and not @picked.products.is_empty() {
    expect screen.status[1..]
      == ["The search's choices are in the table, and f searches again without them."]
  } else {
    expect screen.status.size == 1
  }

  status = screen.status[0].trim_suffix(".")
  empty_count = @shown.order.pow(2) - @shown.products.size
  if status.strip_prefix("Stuck: the table fails ") is some(law) {
    expect @laws.has(TypedLaw { goal: "obey", law: read_law(law) })
    expect @verdict(read_law(law)) == "fails"
  } else if status.strip_prefix("Stuck: nothing breaks ") is some(law) {
    expect @laws.has(TypedLaw { goal: "break", law: read_law(law) })
    expect @verdict(read_law(law)) == "holds"
  } else if status.strip_prefix("Stuck: no value is left for ") is some(cell) {
    expect screen.dead_ends.has(referee.place(cell))
  } else {
    expect screen.dead_ends.is_empty()
    expect @laws.all(typed => typed.goal != "obey" or @verdict(typed.law) != "fails")
    expect @laws.all(typed => typed.goal != "break" or @verdict(typed.law) != "holds")
    forced_count = @shown.products.size - @typed.products.size - @picked.products.size
    expect status
      == if empty_count == 0 {
        "Finished. The table is full, and meets every goal"
      } else {
        "{forced_count} forced, {empty_count} to go"
      }
  }
}

fn Referee.check_file(self, file: Str) {
  lines = file.lines().filter(line => not line.starts_with("%")).map(line => line.trim())
  rows = lines
    .filter(line => line.contains(`\\`))
    .map(line => halves(line, `\\`).0.split('&').map(cell => copy cell.trim()))
  var printed = Table { order: rows.size - 1 }
  for row in rows[1..] {
    expect row.size == rows.size
    for index in 1..row.size {
      if row[index].is_empty() { continue }
      printed.products[(number(row[0]), number(rows[0][index]))] = number(row[index])
    }
  }

  expect printed == @shown
  items = lines.filter_map(line => line.strip_prefix(`\item `))
  expect items.size == @laws.size
  for index, item in items { @check_item(item, @laws[index].law) }
}

fn Referee.check_item(self, item: Str, law: Law) {
  // Signs and letters have to be in math mode, and words outside it.
  var sentence = ""
  for at, part in item.split('$').list() {
    expect if at % 2 == 0 {
      not part.has('\\') and not part.has('=')
    } else {
      part.has('=') or part.has('\\')
    }

    sentence.add(part.replace(` \cdot `, "·").replace(`\neq`, "≠"))
  }

  sentence = sentence.replace("``", `"`).replace("''", `"`)
  expect item.count("``") == item.count("''") and not item.has('"')
  expect item.count("$") % 2 == 0 and item.bytes.is_ascii()
  expect referee.subject_law([sentence]) == law
  tally = @shown.tally(law)
  if sentence.trim_suffix(".").cut_text(", since ") is (broken, some(working))
      and tally.verdict() == "fails" {
    expect broken.contains(" fails") and @instance(broken).1 == tally.failures[0]
    referee.check_failure(lines_of_working(working, law), law, tally.failures[0], @shown)
  } else if tally.verdict() == "undecided" {
    expect sentence.ends_with(" is undecided, since the table has empty cells.")
  } else {
    caveat = if tally.unmet_count == tally.count {
      ", but its conditions are never met"
    } else {
      ""
    }

    expect tally.verdict() == "holds" and sentence.ends_with(" holds{caveat}.")
  }
}

// Turns "x·x = y is true (0·0 = 1) and y = x is false (1 ≠ 0)" into lines like the screen's.
fn lines_of_working(working: Str, law: Law) -> List<Text> {
  if law.is_plain() { return [working] }
  working.split_text(" and ").map(finding => {
    unclosed = finding.strip_suffix(")") else panic("{finding} has no working")
    unclosed.replace(" is true (", " is true: ").replace(" is false (", " is false: ")
  })
}

type Move =
  | enter(Element, Element, Element)
  | erase(Element, Element)
  | look(Element, Element)
  | add_law(Goal)
  | retype_law(u8)
  | change_goal(u8)
  | remove_law(u8)
  | look_at_law(u8, failures_on: Element)
  | search
  | smallest

type Moves = List<Move> where it.size <= 12

// Someone at the editor, with her own record of what she has typed.
type User {
  editor: Driver,
  rows: Int = 24,
  cursor: (Int, Int) = (0, 0),
  typed: Table,
  forms: Forms,
  laws: List<TypedLaw> = [],
}

fn arrows(back: Str, forward: Str, distance: Int) -> Text {
  (if distance < 0 { back } else { forward }).repeat(distance.abs())
}

fn User.go_to(edit self, row: Int, column: Int) {
  goal = (row % @typed.order, column % @typed.order)
  _ = @editor.press(
    arrows(driver.up, driver.down, goal.0 - @cursor.0)
      + arrows(driver.left, driver.right, goal.1 - @cursor.1)
  )
  @cursor = goal
}

fn User.go_to_law(edit self, index: Int) {
  _ = @editor.press(
    "\t" + arrows(driver.up, driver.down, -@laws.size) + arrows(driver.up, driver.down, index)
  )
}

// She waits for the checks, and makes the window tall enough for all of the reasons.
fn User.read(edit self) -> Screen {
  _ = @editor.wait()

  // This key only clears the answer to the last command.
  frame = @editor.frame_after("z")
  if reason_rows(frame.text()).last() != "" {
    @rows *= 2
    @editor.session.resize((screen_columns, @rows))
    return @read()
  }

  screen = read_screen(frame)
  judge = Referee { shown: screen.shown, typed: @typed, picked: screen.magenta, laws: @laws }
  judge.check_screen(screen)
  file = document.write(@editor.app().analysis)
  judge.check_file(file)
  expect document.read(file) == @editor.app().sheet()
  screen
}

fn User.make(edit self, move: Move, edit rng: random.Rng) {
  match move {
    :enter(row, column, value) => {
      @go_to(row, column)
      _ = @editor.press("{value % @typed.order}")
      @typed.products[@cursor] = value % @typed.order
    }
    :erase(row, column) => {
      @go_to(row, column)
      _ = @editor.press("x")
      _ = @typed.products.swap_remove(@cursor)
    }
    :look(row, column) => @go_to(row, column)
    :add_law(goal) => if @laws.size < 5 {
      law = paper.random_law(@forms, @typed.order, edit rng)
      _ = @editor.press("a{law.typed(edit rng)}{"\t".repeat(Int(goal))}\r")
      @laws.push(TypedLaw { goal: goal.title, law })
    }
    :retype_law(index) => if not @laws.is_empty() {
      @go_to_law(index % @laws.size)
      law = paper.random_law(@forms, @typed.order, edit rng)
      _ = @editor.press("e\x15{law.typed(edit rng)}\r\t")  // Ctrl-U empties the input.
      @laws[index % @laws.size].law = law
    }
    :change_goal(index) => if not @laws.is_empty() {
      @go_to_law(index % @laws.size)
      _ = @editor.press("g\t")
      edit changed = @laws[index % @laws.size]
      changed.goal = match changed.goal {
        "obey" => "break"
        "break" => "watch"
        else => "obey"
      }
    }
    :remove_law(index) => if not @laws.is_empty() {
      @go_to_law(index % @laws.size)
      _ = @laws.remove(index % @laws.size)
      _ = @editor.press(if @laws.is_empty() { "x" } else { "x\t" })
    }
    :look_at_law(index, failures_on) => if not @laws.is_empty() {
      @go_to_law(index % @laws.size)
      _ = @editor.press(arrows(driver.left, driver.right, failures_on - 2))
      expect referee.subject_law(@read().reasons) == @laws[index % @laws.size].law
      _ = @editor.press("\t")
    }

    // She doesn't wait for a search that takes more than a moment.
    :search => _ = @editor.press("f{escape}")
    :smallest => @look_for_smallest()
  }
}

// She waits a slice or so for each size, and reads the size of the table off the screen.
fn User.look_for_smallest(edit self) {
  _ = @editor.press("m")
  for _ in 0..=max_order { _ = @editor.tick() }
  said = @editor.status()[0]
  order = read_screen(@editor.frame_after(escape)).shown.order
  if said.starts_with("The smallest") {
    expect said.contains(" has {order} element")
    @typed.order = order
    @cursor = (min(@cursor.0, order - 1), min(@cursor.1, order - 1))
    expect @read().status == ["Finished. The table is full, and meets every goal."]
  } else {
    expect order == @typed.order
  }
}

fn User.new(order: Order, forms: Forms) -> User {
  var editor = Driver.open_saved(Analysis.new(Sheet.new(Grid.new(order))))
  editor.session.resize((screen_columns, 24))
  _ = editor.screen()
  User { editor, typed: Table { order }, forms }
}

fn check_session(order: Order, forms: Forms, seed: u64, moves: [Move]) {
  var user = User.new(order, forms), rng = random.new(seed)
  for move in moves {
    user.make(move, edit rng)
    screen = user.read()

    // At one of her entries, a law that the table breaks is shown instead.
    if not screen.reasons[0].contains(" (failure ") {
      expect referee.subject_cell(screen.reasons) == user.cursor
      expect screen.reasons[0].starts_with("No value") == screen.dead_ends.has(user.cursor)
    }
  }
}

test "all that the screen and the file say is true, whatever she does" (
  order: Order,
  forms: Forms,
  moves: Moves,
  seed: u64,
) {
  set_time_limit(120s)
  check_session(order, forms, seed, [Move.add_law(:to_obey)] + moves)
}

test "all that the screen and the file say is true in a session with every move, at every order" {
  set_time_limit(120s)
  order = Order(each(1..=max_order))
  check_session(order, each(Forms.all), seed: u64(10 * order + each(0..2)), moves: [
    :add_law(:to_obey),
    :add_law(:to_break),
    :enter(0, 1, 2),
    :look(1, 0),
    :search,
    :look_at_law(1, failures_on: 3),
    :add_law(:to_obey),
    :enter(7, 6, 5),
    :look(2, 1),
    :erase(0, 1),
    :enter(1, 1, 0),
    :add_law(:to_watch),
    :look_at_law(3, failures_on: 1),
    :retype_law(1),
    :change_goal(2),
    :remove_law(0),
    :search,
    :smallest,
  ])
}
