// Adds, edits and removes the sheet's lines.
part of session

// Where a line goes once its component is known.
type Place = end | line(number: Int)

fn Session.put(edit self, place: Place, line: Line) {
  claim if succeeds {
    is_put(old @sheet, @sheet, place, line.component, line.share)
  }

  number = match place {
    :end => {
      @sheet.add(line)
      @sheet.lines.size
    }
    :line(existing) => {
      @sheet.replace(existing, line)
      existing
    }
  }

  @before_mix = none
  Console.print(with_total(report.line_text(number, line), @sheet))
}

fn with_total(text: Str, sheet: Sheet) -> Text { "{text} (total {report.total_text(sheet)})" }
