// The file that's being edited.
import io
import ./analysis { Analysis }
import ./document
import ./sheet { Sheet }

// `contents` is what the file held when this program last read or wrote it.
pub type File { path: Path, contents: List<u8>? }

// Saving would lose what someone else has written.
pub data ChangedOnDisk {}

pub data NoFolder {}

const time_to_wait = 2s

pub fn open(path: Path) -> File {
  contents = io.read(path) catch io.Error { reason: :missing, .. } {
    check_can_create(path)
    return File { path, contents: none }
  }

  File { path, contents }
}

data OnlyTrying {}

// The program may use its file but not the folder, so it begins a save, and stops before writing.
fn check_can_create(path: Path) {
  io.update(path, wait: time_to_wait, _ => fail OnlyTrying {}) catch e {
    match e {
      io.Error { reason: :missing, .. } => fail NoFolder {}
      // A full or busy disk may well have recovered by the time that she saves.
      OnlyTrying(_) | io.Error { reason: :full | :busy, .. } => {}
      io.Error(problem) => fail problem
    }
  }
}

// Returns none if there's no file yet.
pub fn File.sheet(self) -> Sheet? { document.read(try @contents) }

// There was no such file at the start, and nothing has been saved since.
pub fn File.is_new(self) -> Bool { @contents is none }

pub fn File.read_again(self) -> List<u8> { io.read(@path) }

// The checksum shows a change from before the file was opened, but not another editor's save since.
fn File.is_own(self, found: [u8]) -> Bool { @contents == found and document.is_untouched(found) }

pub fn File.save(edit self, analysis: Analysis, overwrites: Bool) {
  new_contents = document.write(analysis).into_bytes()
  io.update(@path, wait: time_to_wait, found => {
    is_foreign = found is some(bytes) and not @is_own(bytes) and bytes != new_contents
    if is_foreign and not overwrites { fail ChangedOnDisk {} }
    new_contents
  })

  @contents = new_contents
}
