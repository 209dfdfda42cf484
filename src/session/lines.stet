// Adds, edits and removes the sheet's lines, and sets its tolerance.
part of session

// Where a line goes once its component is known.
type Place = end | line(number: Int)

fn Session.put(edit self, place: Place, line: Line) {
  claim if succeeds {
    is_put(old @sheet, @sheet, place, line.component, line.share)
  }

  claim if fails { @sheet == old @sheet and @before_mix == old @before_mix }

  number = match place {
    :end => {
      @change_sheet(sheet => sheet.add(line))
      @sheet.lines.size
    }
    :line(existing) => {
      @change_sheet(sheet => sheet.replace(existing, line))
      existing
    }
  }

  Console.print(with_total(report.line_text(number, line), @sheet))
}

// The line keeps its component unless there's a name.
fn Session.change_line(edit self, number: Int, name: Text?, share: Share) {
  current = @sheet.line(number).component
  if name is some(typed) {
    @apply_named(:put(:line(number), share), typed)
  } else {
    @put(:line(number), Line { component: current, share })
  }
}

fn Session.remove_line(edit self, number: Int) {
  claim if fails { @sheet == old @sheet and @before_mix == old @before_mix }

  removed = @change_sheet(sheet => sheet.remove(number))
  Console.print(with_total("removed {report.line_text(number, removed)}", @sheet))
}

fn Session.set_tolerance(edit self, tolerance: Tolerance) {
  @sheet.tolerance = tolerance
  Console.print("tolerance {report.percent_text(tolerance.units)}")
}

fn with_total(text: Str, sheet: Sheet) -> Text { "{text} (total {report.total_text(sheet)})" }
