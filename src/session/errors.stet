// The session's own errors, and how any error is printed.
part of session

type SessionError =
  | no_match(name: Text)
  | not_listed(last_number: Int)
  | nothing_chosen(name: Text)
  | c6_plus_as_one
  | c6_plus_decimals
  | in_saved_sheet(name: storage.Name, sheet: Sheet, refusal: blend.Refusal)
  | out_of_reach(gas: Text, figure: targets.Figure, nearest: OutOfReach)
  | no_mix
  | unnamed_sheet
  | unsaved_changes
  | paste_cut_short

fn SessionError.message(self) -> Text {
  match self {
    :no_match(name) => "no component matches \"{name}\"; \"catalog\" lists them all"
    :not_listed(last_number) => "choose a number from 1 to {last_number}"
    :nothing_chosen(name) => "nothing was chosen for \"{name}\", so the sheet is unchanged"
    :c6_plus_as_one => "C6+ is three components, so it can only be added as new lines"
    :c6_plus_decimals => "a C6+ share can have up to 8 decimals"
    :in_saved_sheet(name, sheet, refusal) => {
      "in sheet \"{name}\", {report.refusal_text(sheet, refusal)}"
    }
    :out_of_reach(gas, figure, nearest) => report.out_of_reach_text(gas, figure, nearest)
    :no_mix => "there's no mix to take back"
    :unnamed_sheet => "this sheet has no name yet; type \"save SHEET\""
    :unsaved_changes => {
      "the sheet has unsaved changes; \"save\" it, or do that again to discard them"
    }
    :paste_cut_short => "the rest of the paste was left out"
  }
}

fn Session.refuse(edit self, message: Str) {
  @has_refused = true
  _ = Stdout.flush()  // This keeps the two streams in order when they go to one file.
  io.print_error("error: {message}")
}
