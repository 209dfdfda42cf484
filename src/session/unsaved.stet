// The warning that comes before a sheet's only copy is discarded.
part of session

// Refuses a command that would lose the sheet, unless the line before was warned about the same
// one.
fn Session.warn_if_unsaved(edit self, command: Command, last_warned_about: Command?) {
  if @needs_warning(command) and last_warned_about != command {
    @warned_about = command
    fail SessionError.unsaved_changes
  }
}

// A script isn't warned, since it couldn't ask a second time.
fn Session.needs_warning(self, command: Command) -> Bool {
  @is_interactive and command is :new | :open(_) | :quit and not @is_saved()
}

fn Session.is_saved(self) -> Bool {
  saved = @saved else return @sheet == Sheet.new()
  saved.sheet == @sheet and saved.is_intact()
}
