// Starting, opening and saving a sheet.
part of session

fn Session.start_new_sheet(edit self) {
  @change_sheet(sheet => sheet = Sheet.new())
  @saved = none
  Console.print("started an empty sheet")
}

fn Session.open(edit self, name: storage.Name) {
  saved = storage.open(name)
  @change_sheet(sheet => sheet = saved.sheet)
  @saved = saved
  Console.print(report.sheet_text(@sheet))
}

fn Session.save(edit self, given: storage.Name?, overwrites: Bool) {
  name = given else @saved?.name else fail SessionError.unnamed_sheet
  @saved = if overwrites {
    storage.overwrite(name, @sheet)
  } else {
    storage.save(name, @sheet, @saved)
  }

  Console.print("saved {printf.replace_control_chars(name)}")
}

fn print_sheets() {
  names = storage.list()
  if names.is_empty() { Console.print("(no saved sheets)") }
  for name in names { Console.print(printf.replace_control_chars(name)) }
}
