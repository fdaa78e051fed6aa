// These call File directly, with no editor, so that they can try many files.
import file_details
import io
import system { FakeDisk }
import ./analysis { Analysis }
import ./grid { Order }
import ./samples { RandomLaw }
import ./sheet { Goal, Sheet }

with Fs, Disk, FileInfo, FileControl = FakeDisk.new()

type HandEdit = insert(u8) | remove | change(u8) | cut_off | remove_line | repeat_line

fn HandEdit.applied(self, contents: [u8], at: Size) -> List<u8> {
  start = if contents[..at].find_last('\n') is some(before) { before + 1 } else { 0 }
  end = if contents[at..].find('\n') is some(after) { at + after + 1 } else { contents.size }
  next = min(at + 1, contents.size)
  match self {
    :insert(byte) => concat([contents[..at], [byte], contents[at..]])
    :remove => concat([contents[..at], contents[next..]])
    :change(byte) => concat([contents[..at], [byte], contents[next..]])
    :cut_off => copy contents[..at]
    :remove_line => concat([contents[..start], contents[end..]])
    :repeat_line => concat([contents[..end], contents[start..]])
  }
}

// `written` was saved under another name, and has become `found` by the time that she saves again.
fn check_save(written: [u8], found: [u8], is_opened_first: Bool) {
  io.save("renamed.tex", if is_opened_first { written } else { found })
  var file = open("renamed.tex")
  io.save("renamed.tex", found)
  analysis = Analysis.new(samples.sheet_of(samples.grid_of("10 01"), [(:to_watch, "uv = vu")]))
  if found != written {
    // Declining doesn't make the change the editor's own.
    for _ in 0..2 {
      expect file.save(analysis, overwrites: false) fails ChangedOnDisk {}
    }

    expect io.read("renamed.tex") == found
    file.save(analysis, overwrites: true)
  }

  file.save(Analysis.new(samples.sheet_of(samples.grid_of("0"), [])), overwrites: false)
  expect open("renamed.tex").sheet()?.entries == samples.grid_of("0")
}

fn first_save(sheet: Sheet) -> List<u8> {
  var file = open("table.tex")
  file.save(Analysis.new(sheet), overwrites: false)
  io.read("table.tex")
}

test "a save asks exactly if the file was changed, whatever the change and whenever it was made" (
  order: Order,
  typed: List<u8>,
  laws: [(Goal, RandomLaw); 2],
  hand_edit: HandEdit?,
  place: u16,
  is_opened_first: Bool,
) {
  set_time_limit(120s)
  written = first_save(samples.sheet_of(samples.random_grid(order, typed), [
    (laws[0].0, laws[0].1.text(order)),
    (laws[1].0, laws[1].1.text(order)),
  ]))

  at = place % (written.size + 1)
  found = if hand_edit is some(change) { change.applied(written, at) } else { written }
  check_save(written, found, is_opened_first)
}

test "a save asks after a change at any one byte of a file" {
  set_time_limit(120s)
  written = first_save(samples.sheet_of(samples.grid_of("0. .."), [(:to_obey, "xx = x")]))
  hand_edit =
    each(HandEdit.insert(' '), :remove, :change('1'), :cut_off, :remove_line, :repeat_line)
  for at in 0..=written.size {
    check_save(written, hand_edit.applied(written, at), is_opened_first: false)
  }
}

test "a file that was saved during a long check counts as unchanged" {
  zeros = samples.grid_of("00000000 ".repeat(8))
  written = first_save(samples.sheet_of(zeros, [(:to_watch, "(ab)(cd) = fg")]))
  expect written.contains("has not been fully checked")
  check_save(written, written, is_opened_first: false)
}

test "a new name opens exactly if it could be saved to, and opening leaves nothing on the disk" {
  io.make_folders("there/inner")
  io.save("plain", "")
  file_details.make_symlink("there", "link")
  file_details.make_symlink("gone", "dangling")
  file_details.make_symlink("gone/t.tex", "astray.tex")

  folder = each(
    "",
    "there/",
    "there/inner/",
    "link/",
    "gone/",
    "there/gone/",
    "gone/gone/",
    "gone/../",
    "dangling/",
    "plain/",
  )
  path = system.any_path(folder + each("t.tex", "astray.tex", "new/"))
  before = (Fs.files, Fs.folders)
  var opens = true, saves = true
  _ = open(path) catch _ { opens = false }
  expect (Fs.files, Fs.folders) == before

  var file = File { path, contents: none }
  file.save(Analysis.new(Sheet.new(samples.grid_of("0"))), overwrites: false) catch _ {
    saves = false
  }

  expect opens == saves
}
