// The saved file. It's LaTeX, whose first line is a comment that holds the sheet, so that what's
// typeset and what's opened again can't drift apart. Its last line is a comment that holds a
// checksum of the rest, so that a change by hand can be noticed.
import codec
import json { Json }
import sha256
import ./analysis { Analysis }
import ./grid { Grid }
import ./latex
import ./law_parser
import ./sheet { ChosenLaw, Goal, Sheet }

const marker = "% finish-table "
const warning = "% The editor reads only the line above, and saving rewrites this whole file."

// Both tables are in the form of `Grid.rows`. Forced entries aren't kept, but are deduced again.
data SavedSheet { typed: List<Text>, picked: List<Text>, laws: List<SavedLaw> }
data SavedLaw { goal: Goal, equation: Text }

SavedSheet is Json { is_saved = true }

pub data Damaged { reason: Text }

pub fn write(analysis: Analysis) -> Text {
  body = "{marker}{json.encode(to_saved(analysis.sheet))}\n{warning}\n{latex.typeset(analysis)}"
  body + checksum_line(body)
}

fn checksum_line(body: [u8]) -> Text { "% checksum {codec.hex(sha256.sha256(body))}\n" }

// The file is just as `write` left it. One that has no checksum doesn't count, since nothing shows
// whether it was changed.
pub fn is_untouched(contents: [u8]) -> Bool {
  body_size = Size.of(contents.size - checksum_line("").size) else return false
  contents[body_size..] == checksum_line(contents[..body_size]).bytes
}

fn to_saved(sheet: Sheet) -> SavedSheet {
  var typed = sheet.entries, picked = Grid.new(sheet.entries.order)
  for cell in sheet.picks {
    typed.erase(cell)
    picked.set(cell, sheet.entries.at(cell) else panic("a pick is an entry"))
  }

  SavedSheet {
    typed: typed.rows(),
    picked: picked.rows(),
    laws: sheet.laws.map(chosen => {
      in_ascii = chosen.law.text().replace("·", "*").replace("≠", "!=")
      SavedLaw { goal: chosen.goal, equation: in_ascii }
    }),
  }
}

pub fn read(contents: [u8]) -> Sheet {
  line = contents.cut('\n').0.strip_prefix(marker)
    else fail Damaged { reason: "it wasn't saved by this program" }

  saved = json.decode_saved<SavedSheet>(line) catch e { fail Damaged { reason: "{e}" } }
  var sheet = read_entries(saved) else fail Damaged { reason: "its table is damaged" }
  for index, saved_law in saved.laws {
    law = law_parser.parse(saved_law.equation) catch e {
      fail Damaged { reason: "law {index + 1} is damaged. {e.message}" }
    }

    sheet.put_law(index, ChosenLaw { law, goal: saved_law.goal }) catch e {
      fail Damaged { reason: "law {index + 1} names {e.element}, which isn't in the table" }
    }
  }

  sheet
}

fn read_entries(saved: SavedSheet) -> Sheet? {
  var sheet = Sheet.new(try Grid.from_rows(saved.typed))
  picked = try Grid.from_rows(saved.picked)
  if picked.order != sheet.entries.order { return none }
  for cell in picked.cells() {
    value = picked.at(cell) else continue
    if sheet.entries.at(cell) is not none { return none }
    sheet.pick(cell, value)
  }

  sheet
}
