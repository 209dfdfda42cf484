// Adds a "C6+" line to the sheet, as three lines or none.
part of session

fn Session.add_c6_plus(edit self, share: Share) {
  // It's refused just for a ninth decimal or a repeated component, and then no line of it is added.
  claim fails
    == (share.amount.units % 10 != 0
      or (old @sheet).lines.any(line => line.component is :n_hexane | :n_heptane | :n_octane))
  claim if succeeds {
    is_c6_plus_added(old @sheet, @sheet, share) and @before_mix is none
  }

  claim if fails {
    @sheet == old @sheet and @before_mix == old @before_mix and Console.print never called
  }

  lines = c6_plus.split(share) else fail SessionError.c6_plus_decimals

  // Any of the three may be a repeat, so nothing is kept or printed until they've all been added.
  var longer = copy @sheet, answers = List<Text>()
  for line in lines {
    longer.add(line)
    answers.push(with_total(report.line_text(longer.lines.size, line), longer))
  }

  @change_sheet(sheet => sheet = copy longer)
  for answer in answers { Console.print(answer) }
}
