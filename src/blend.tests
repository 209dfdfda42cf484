// Which sheets get figures, by their units and their sums, and then what the console says of them.
import server/scenarios { CommandResult }
import ./console { piped, stopped_at, with_console }
import ./samples { moles, percent, sheet_of }
import ./sheet { Amount }

// Whether the lines' fractions are these numerators over this denominator.
fn has_fractions(lines: [Line], numerators: [Int], denominator: Int) -> Bool {
  blend = normalize(sheet_of(lines))
  blend.parts.map(part => part.weight * denominator) == numerators.map(n => blend.whole * n)
}

test "percent lines within the tolerance are scaled to one" {
  expect has_fractions([percent(:methane, 90), percent(:ethane, 10)], [9, 1], 10)
  thirds = [percent(:methane, 33.33), percent(:ethane, 33.33), percent(:argon, 33.33)]
  expect has_fractions(thirds, [1, 1, 1], 3)
}

test "moles needn't add up to anything" {
  expect has_fractions([moles(:methane, 2.5), moles(:ethane, 1), moles(:argon, 0)], [5, 2, 0], 7)
}

test "a sheet with both units is refused at the first line of each, whatever its shares" {
  share: Amount = each(0, 20, 100, 200)
  count: Amount = each(0, 3)
  lines = [
    moles(:methane, count),
    moles(:ethane, count),
    percent(:nitrogen, share),
    percent(:argon, 0),
  ]

  expect normalize(sheet_of(lines)) fails :both_units(3, 1)
  expect normalize(sheet_of(lines.reversed())) fails :both_units(1, 3)
}

test "the tolerance itself passes, and a billionth more doesn't" {
  expect has_fractions([percent(:methane, each(99.99, 100.01))], [1], 1)
  expect normalize(sheet_of([percent(:methane, 99.989999999)])) fails :outside_tolerance(
    -10_000_001
  )
  expect normalize(sheet_of([percent(:methane, 100.010000001)])) fails :outside_tolerance(
    10_000_001
  )
}

test "a sheet with no gas is 100% short, whatever its tolerance, unless it's in moles" {
  var sheet = Sheet.new()
  sheet.tolerance = 99.999999999
  expect normalize(sheet) fails :outside_tolerance(-100_000_000_000)
  sheet.add(percent(:methane, 0))
  expect normalize(sheet) fails :outside_tolerance(-100_000_000_000)
  sheet.replace(1, moles(:methane, 0))
  expect normalize(sheet) fails :zero_moles
}

test "the largest amounts don't overflow" {
  largest = Amount.units(Int.max_value())
  expect has_fractions(Component.all.map(one => moles(one, largest)), [1; 30], 30)
  expect normalize(
    sheet_of(Component.all.map(one => percent(one, largest)))
  ) fails :outside_tolerance(_)
}

test "a sheet that doesn't sum gets no figures until its tolerance covers the gap" with scenarios {
  with_console(() => {
    expect piped(["ch4 99.5%", "finish"]) == CommandResult {
      exit_code: 1,
      stdout: "line 1: methane 99.5% (total 99.5%)\n",
      stderr: "error: the shares add up to 99.5% (0.5% short of 100%), and the tolerance is 0.01%\n"
        + stopped_at(2),
    }

    expect piped(["ch4 99.5%", "tolerance 0.5", "finish"]).stdout.contains("1.000000  1\n")
  })
}

test "finish passes a gap that equals the tolerance, and names one that's a billionth more"
    with scenarios {
  with_console(() => {
    expect piped(["c1 100.01%", "finish", "edit 1 100.010000001%", "finish"]) == CommandResult {
      exit_code: 1,
      stdout: """
        line 1: methane 100.01% (total 100.01%)
        Normalized from 100.01%.

        Component  Mole fraction  Exactly
        methane         1.000000  1

        Gross heating value  37.704 MJ/m³
        Relative density     0.55385
        Wobbe index          50.663 MJ/m³
        (ideal gas, burned and metered at 15 °C and 101.325 kPa)
        line 1: methane 100.010000001% (total 100.010000001%)

        """,
      stderr: "error: the shares add up to 100.010000001% (0.010000001% over 100%), "
        + "and the tolerance is 0.01%\n"
        + stopped_at(4),
    }
  })
}

test "a line in moles doesn't turn the tolerance off" with scenarios {
  with_console(() => {
    expect piped(["c1 90%", "n2 0.5 mol", "finish"]) == CommandResult {
      exit_code: 1,
      stdout: "line 1: methane 90% (total 90%)\nline 2: nitrogen 0.5 mol (total 90% and 0.5 mol)\n",
      stderr: "error: line 1 is in percent and line 2 is in moles; give every line the same unit\n"
        + stopped_at(3),
    }
  })
}

test "a line of 0 mol among lines in percent gives a sheet both units" with scenarios {
  with_console(() => {
    result = piped(["c1 60%", "c2 40%", "n2 0 mol", "finish"])
    expect result.exit_code == 1 and result.stdout.ends_with("nitrogen 0 mol (total 100%)\n")
    expect result.stderr.starts_with("error: line 1 is in percent and line 3 is in moles;")
  })
}

test "a saved sheet that has both units is put right line by line" with scenarios {
  with_console(() => {
    expect piped(["c1 90%", "n2 0.5 mol", "save both"]).exit_code == 0
    result = piped(["open both", "butane 9.5%", "2", "edit 2 0.5%", "finish"])
    expect result.exit_code == 0 and result.stdout == """
      1  methane       90%
      2  nitrogen  0.5 mol
      total 90% and 0.5 mol, tolerance 0.01%
      "butane" could be:
        1)  n-butane   C4H10
        2)  isobutane  C4H10
      Type a number, or an empty line for none.
      line 3: isobutane 9.5% (total 99.5% and 0.5 mol)
      line 2: nitrogen 0.5% (total 100%)
      Normalized from 100%.

      Component  Mole fraction  Exactly
      methane         0.900000  9/10
      nitrogen        0.005000  1/200
      isobutane       0.095000  19/200

      Gross heating value  45.467 MJ/m³
      Relative density     0.69393
      Wobbe index          54.581 MJ/m³
      (ideal gas, burned and metered at 15 °C and 101.325 kPa)

      """
  })
}

test "the total of a sheet that has both units leaves out one that adds up to zero" with scenarios {
  with_console(() => {
    edits: List<Str> = ["c1 0%", "n2 2 mol", "edit 1 5%", "edit 2 0 mol", "edit 1 0%"]
    expect piped(edits + ["show", "mix h2 99999999999%"]) == CommandResult {
      exit_code: 1,
      stdout: """
        line 1: methane 0% (total 0%)
        line 2: nitrogen 2 mol (total 2 mol)
        line 1: methane 5% (total 5% and 2 mol)
        line 2: nitrogen 0 mol (total 5%)
        line 1: methane 0% (total 0%)
        1  methane      0%
        2  nitrogen  0 mol
        total 0%, tolerance 0.01%

        """,
      stderr: "error: a mix takes a share from 0% to 100%\n" + stopped_at(7),
    }
  })
}

test "a sheet of zero moles is totaled in moles, and has no gas to finish or mix" with scenarios {
  with_console(() => {
    no_gas = "every share is 0 mol, so there's no gas\n"
    expect piped(["c1 0 mol", "n2 0 mol", "show", "save blank", "finish"]) == CommandResult {
      exit_code: 1,
      stdout: """
        line 1: methane 0 mol (total 0 mol)
        line 2: nitrogen 0 mol (total 0 mol)
        1  methane   0 mol
        2  nitrogen  0 mol
        total 0 mol, tolerance 0.01%
        saved blank

        """,
      stderr: "error: {no_gas}" + stopped_at(5),
    }

    expect piped(["c1 100%", "mix sheet blank 5%"]) == CommandResult {
      exit_code: 1,
      stdout: "line 1: methane 100% (total 100%)\n",
      stderr: "error: in sheet \"blank\", {no_gas}" + stopped_at(2),
    }

    expect piped(["open blank", "mix h2 {each("100%", "to wobbe 40")}"]).stderr
      == "error: {no_gas}" + stopped_at(2)
  })
}

test "a total of zero is in percent, unless the sheet has only lines in moles" with scenarios {
  with_console(() => {
    lines: List<Str> = ["c1 1 mol", "edit 1 0 mol", "n2 0%", "remove 2", "remove 1", "finish"]
    expect piped(lines) == CommandResult {
      exit_code: 1,
      stdout: """
        line 1: methane 1 mol (total 1 mol)
        line 1: methane 0 mol (total 0 mol)
        line 2: nitrogen 0% (total 0%)
        removed line 2: nitrogen 0% (total 0 mol)
        removed line 1: methane 0 mol (total 0%)

        """,
      stderr: "error: the shares add up to 0% (100% short of 100%), and the tolerance is 0.01%\n"
        + stopped_at(6),
    }
  })
}
