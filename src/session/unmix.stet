// Takes back the last mix.
part of session

fn Session.unmix(edit self) {
  claim @before_mix is none and @sheet.tolerance == old @sheet.tolerance
  claim if old @before_mix is some(earlier) {
    succeeds and @sheet.lines == earlier.lines
  } else {
    fails and @sheet == old @sheet
  }

  var earlier = @before_mix.take() else fail SessionError.no_mix
  earlier.tolerance = @sheet.tolerance
  @sheet = earlier
  Console.print(report.sheet_text(@sheet))
}
