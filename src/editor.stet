// The editor with its file. All of saving and quitting is decided here: the view only reports the
// keys, so it needs no access to files.
import io
import extra/term_ui as ui
import ./app { App }
import ./grid { Grid }
import ./proofreading
import ./sheet { Sheet }
import ./storage { ChangedOnDisk }
import ./view { Prompt, Reply }

const first_order = 3
const saved_early = "Saved, but the checks hadn't finished."

type AfterSave = stay | quit

type Question = save_before_quitting | overwrite(AfterSave)

pub type Editor {
  pub app: App,
  file: storage.File,
  // The sheet as it was last opened or saved.
  saved: Sheet,
  question: Question? = none,
  // This is for the terminal, once the screen has gone.
  pub readonly parting_warning: Text? = none,
}

pub fn Editor.open(path: Path) -> Editor {
  file = storage.open(path)
  sheet = file.sheet() else Sheet.new(Grid.new(first_order))
  Editor { app: App.new(sheet), file, saved: sheet }
}

// Runs the view once, and does what it asks.
pub fn Editor.show(edit self) {
  request = view.show(edit @app, @question.map(question => question.prompt())) else return
  match request {
    :save => @save(:stay, overwrites: false)
    :quit => if @has_unsaved_changes() { @question = :save_before_quitting } else { ui.quit() }
    :reply(reply) => @take_reply(reply)
  }
}

fn Question.prompt(self) -> Prompt {
  match self {
    :save_before_quitting => Prompt {
      text: "Save your changes before quitting?",
      yes: "save",
      no: "discard",
    }
    :overwrite(_) => Prompt {
      text: "Something else has changed the file. Overwrite it?",
      yes: "overwrite",
      no: "leave it",
    }
  }
}

fn Editor.take_reply(edit self, reply: Reply) {
  question = @question.take() else panic("the view has a prompt only while there's a question")
  match (question, reply) {
    (:save_before_quitting, :yes) => @save(:quit, overwrites: false)
    (:save_before_quitting, :no) => ui.quit()
    (:overwrite(after), :yes) => @save(after, overwrites: true)
    (:overwrite(_), :no) | (_, :cancel) => {}
  }
}

// If the file isn't written, the editor stays open, whatever was to come after.
fn Editor.save(edit self, after: AfterSave, overwrites: Bool) {
  @file.save(@app.analysis, overwrites) catch e {
    match e {
      ChangedOnDisk(_) => @question = :overwrite(after)
      io.Error(problem) => @app.notice = "Not saved: {problem}"
    }

    return
  }

  @saved = @app.analysis.sheet
  is_early = not @app.analysis.has_ended()
  @app.notice = if is_early { "{saved_early} Save again when they have." } else { "Saved." }
  if after is :stay { return }
  if is_early {
    @parting_warning = "{saved_early} Open the file and save again when they have."
  }

  ui.quit()
}

// She has made an edit, or the file as it is now lacks an entry or a verdict that's on the screen.
pub fn Editor.has_unsaved_changes(self) -> Bool {
  if @app.analysis.sheet != @saved { return true }
  if @file.is_new() { return false }  // A new table needs no file until she edits it.
  found = @file.read_again() catch _ { return true }  // It may lack anything.
  not proofreading.has_table_and_verdicts(found, @app.analysis)
}
