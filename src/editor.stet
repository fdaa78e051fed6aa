// The editor with its file, and how it saves and quits.
import io
import extra/term_ui as ui
import ./app { App }
import ./grid { Grid }
import ./sheet { Sheet }
import ./storage { ChangedOnDisk }
import ./view

const first_order = 3

pub type Editor {
  pub app: App,
  file: storage.File,
  // She saved on the way out, during a check, so the screen was gone before it could warn her.
  pub readonly has_left_early: Bool = false,
}

pub fn Editor.open(path: Path) -> Editor {
  file = storage.open(path)
  Editor { app: App.new(file.sheet() else Sheet.new(Grid.new(first_order))), file }
}

pub fn Editor.has_unsaved_changes(self) -> Bool {
  @app.is_edited() or @file.lacks_some_of(@app.analysis)
}

pub fn Editor.show(edit self) {
  view.show(edit @app)
  @save_if_asked()
  if replace(edit @app.wants_to_quit, false) {
    if @has_unsaved_changes() { @app.question = :save_before_quitting } else { ui.quit() }
  }
}

fn Editor.save_if_asked(edit self) {
  request = @app.save_request.take() else return
  @file.save(@app.analysis, overwrites: request.overwrites) catch e {
    match e {
      ChangedOnDisk(_) => @app.question = :overwrite(request)
      io.Error(problem) => @app.notice = "Not saved: {problem}"
    }

    return
  }

  @app.note_saved()
  if request.then_quits {
    @has_left_early = not @app.analysis.has_ended()
    ui.quit()
  }
}
