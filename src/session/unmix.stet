// Remembers the sheet from before a mix, for as long as "unmix" can bring it back.
part of session

// A change to the lines ends "unmix", which would otherwise undo that change as well. One that's
// refused doesn't.
fn Session.change_sheet<R, E>(edit self, change: fn(edit Sheet) -> R fails E) -> R {
  outcome = change(edit @sheet)
  @before_mix = none
  outcome
}

fn Session.change_sheet_by_mix(edit self, take mixed: Sheet) {
  @before_mix = replace(edit @sheet, mixed)
}

fn Session.unmix(edit self) {
  claim @before_mix is none and @sheet.tolerance == old @sheet.tolerance
  claim if old @before_mix is some(earlier) {
    succeeds and @sheet.lines == earlier.lines
  } else {
    fails and @sheet == old @sheet
  }

  var earlier = @before_mix.take() else fail SessionError.no_mix
  earlier.tolerance = @sheet.tolerance
  @sheet = earlier
  Console.print(report.sheet_text(@sheet))
}
