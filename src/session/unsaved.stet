// The warning that comes before a sheet's only copy is discarded.
part of session

// A script isn't warned, since it couldn't ask a second time.
fn Session.needs_warning(self, command: Command) -> Bool {
  @is_interactive and command is :new | :open(_) | :quit and not @is_saved()
}

fn Session.is_saved(self) -> Bool {
  saved = @saved else return @sheet == Sheet.new()
  saved.sheet == @sheet and saved.is_intact()
}
