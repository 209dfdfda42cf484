// Adds, edits and removes the sheet's lines.
part of session

// Where a line goes once its component is known.
type Place = end | line(number: Int)

fn Session.put(edit self, place: Place, line: Line) {
  claim if succeeds {
    is_put(old @sheet, @sheet, place, line.component, line.share)
  }

  number = match place {
    :end => {
      @sheet.add(line)
      @sheet.lines.size
    }
    :line(existing) => {
      @sheet.replace(existing, line)
      existing
    }
  }

  @before_mix = none
  Console.print(with_total(report.line_text(number, line), @sheet))
}

fn Session.add_c6_plus(edit self, share: Share) {
  // It's refused just for a ninth decimal or a repeated component, and then no line of it is added.
  claim fails
    == (share.amount.units % 10 != 0
      or (old @sheet).lines.any(line => line.component is :n_hexane | :n_heptane | :n_octane))
  claim if succeeds {
    is_c6_plus_added(old @sheet, @sheet, share) and @before_mix is none
  }

  claim if fails {
    @sheet == old @sheet and @before_mix == old @before_mix and Console.print never called
  }

  lines = c6_plus.split(share)
    else fail Refused { message: "a C6+ share can have up to 8 decimals" }

  // Any of the three may be a repeat, so nothing is kept or printed until they've all been added.
  var longer = @sheet, answers = List<Text>()
  for line in lines {
    longer.add(line)
    answers.push(with_total(report.line_text(longer.lines.size, line), longer))
  }

  @sheet = longer
  @before_mix = none
  for answer in answers { Console.print(answer) }
}

fn with_total(text: Str, sheet: Sheet) -> Text { "{text} (total {report.total_text(sheet)})" }
