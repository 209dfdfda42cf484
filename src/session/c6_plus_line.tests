// C6+ at the console.
import system { FakeStdout }
import server/scenarios { CommandResult }
import ../console { piped, stopped_at, typed, with_console }

const only_new_lines = "error: C6+ is three components, so it can only be added as new lines\n"

test "a C6+ line becomes three, each with the total up to there" with scenarios {
  with_console(() => {
    result = piped(["c1 95%", "c2 4.95%", "C6+ 0.05%", "finish"])
    expect result.exit_code == 0 and result.stderr == ""
    expect result.stdout == """
      line 1: methane 95% (total 95%)
      line 2: ethane 4.95% (total 99.95%)
      line 3: n-hexane 0.03% (total 99.98%)
      line 4: n-heptane 0.015% (total 99.995%)
      line 5: n-octane 0.005% (total 100%)
      Normalized from 100%.

      Component  Mole fraction  Exactly
      methane         0.950000  19/20
      ethane          0.049500  99/2000
      n-hexane        0.000300  3/10000
      n-heptane       0.000150  3/20000
      n-octane        0.000050  1/20000

      Gross heating value  39.185 MJ/m³
      Relative density     0.57915
      Wobbe index          51.490 MJ/m³
      (ideal gas, burned and metered at 15 °C and 101.325 kPa)

      """
  })
}

test "the lines from a C6+ are saved, removed and edited like any others" with scenarios {
  with_console(() => {
    added = piped(["c1 97 mol", "add Hexanes Plus 0.25 moles", "n2 2.75 mol", "save east"])
    expect added.exit_code == 0 and added.stdout == """
      line 1: methane 97 mol (total 97 mol)
      line 2: n-hexane 0.15 mol (total 97.15 mol)
      line 3: n-heptane 0.075 mol (total 97.225 mol)
      line 4: n-octane 0.025 mol (total 97.25 mol)
      line 5: nitrogen 2.75 mol (total 100 mol)
      saved east

      """

    edited = piped(["open east", "remove 4", "edit 3 0.1 mol", "finish"])
    expect edited.exit_code == 0 and edited.stdout == """
      1  methane       97 mol
      2  n-hexane    0.15 mol
      3  n-heptane  0.075 mol
      4  n-octane   0.025 mol
      5  nitrogen    2.75 mol
      total 100 mol, tolerance 0.01%
      removed line 4: n-octane 0.025 mol (total 99.975 mol)
      line 3: n-heptane 0.1 mol (total 100 mol)
      Normalized from 100 mol.

      Component  Mole fraction  Exactly
      methane         0.970000  97/100
      n-hexane        0.001500  3/2000
      n-heptane       0.001000  1/1000
      nitrogen        0.027500  11/400

      Gross heating value  37.045 MJ/m³
      Relative density     0.57175
      Wobbe index          48.992 MJ/m³
      (ideal gas, burned and metered at 15 °C and 101.325 kPa)

      """
  })
}

test "C6+ takes zero and the largest share, and other names keep their meaning" with scenarios {
  with_console(() => {
    result = piped([
      "c6-PLUS 0 mol%",
      "new",
      "hexanes + 9223372036.8547758 mol",
      "new",
      "c6 1%",
      "new",
      "hexane 2%",
      "c7+ 1%",
    ])
    expect result.stderr
      == "error: no component matches \"c7+\"; \"catalog\" lists them all\n" + stopped_at(8)
    expect result.exit_code == 1 and result.stdout == """
      line 1: n-hexane 0% (total 0%)
      line 2: n-heptane 0% (total 0%)
      line 3: n-octane 0% (total 0%)
      started an empty sheet
      line 1: n-hexane 5534023222.11286548 mol (total 5534023222.11286548 mol)
      line 2: n-heptane 2767011611.05643274 mol (total 8301034833.16929822 mol)
      line 3: n-octane 922337203.68547758 mol (total 9223372036.8547758 mol)
      started an empty sheet
      line 1: n-hexane 1% (total 1%)
      started an empty sheet
      line 1: n-hexane 2% (total 2%)

      """
  })
}

test "however a C6+ line is spaced, it adds all three components or changes nothing"
    with Console, Stdout = FakeStdout.new() {
  start = each("", "add ", "edit 1 ", "mix ")
  parts: List<Str> = [each("c6", "hexanes"), "+", each("0.05", ".5", "5e-2"), each("%", "mol")]
  var session = Session.new(false)
  session.enter("ar 100%")
  before = copy session.sheet
  session.enter(start + parts.map(part => part + each("", " ")).join(""))
  expect session.question is none
  if session.sheet != before {
    expect session.sheet.lines.map(line => line.component)
      == [:argon, :n_hexane, :n_heptane, :n_octane]
  }
}

test "a C6+ share's ninth decimal has to be zero" with scenarios {
  with_console(() => {
    result = piped(["c6+ 0.000000010%", "new", "c6+ 0.123456789%"])
    expect result.stderr == "error: a C6+ share can have up to 8 decimals\n" + stopped_at(3)
    expect result.exit_code == 1 and result.stdout == """
      line 1: n-hexane 0.000000006% (total 0.000000006%)
      line 2: n-heptane 0.000000003% (total 0.000000009%)
      line 3: n-octane 0.000000001% (total 0.00000001%)
      started an empty sheet

      """
  })
}

test "C6+ adds nothing to a sheet that has one of its three, and unmix still works" with scenarios {
  name = each("n-hexane", "n-heptane", "n-octane")
  with_console(() => {
    start: List<Str> = ["c1 1 mol", "mix {name} 1%"]
    expect typed(start + ["c6+ 1%", "show", "unmix"]) == CommandResult {
      stdout: piped(start + ["show", "unmix"]).stdout,
      stderr: "error: {name} is already on line 2; change it with \"edit 2 SHARE\"\n",
    }
  })
}

test "a refused C6+ names its decimals first, and then its lightest repeat" with scenarios {
  with_console(() => {
    expect typed(["c8 1%", "c7 1%", "c6+ 0.000000001%", "c6+ 1%"]).stderr == """
      error: a C6+ share can have up to 8 decimals
      error: n-heptane is already on line 2; change it with "edit 2 SHARE"

      """
  })
}

test "a line can't be edited to C6+" with scenarios {
  line = each("edit 2 c6+ 1%", "edit 2 Hexanes+ 0.123456789%")
  with_console(() => {
    expect piped(["c1 99%", "c3 1%", line, "finish"]) == CommandResult {
      exit_code: 1,
      stdout: "line 1: methane 99% (total 99%)\nline 2: propane 1% (total 100%)\n",
      stderr: only_new_lines + stopped_at(3),
    }
  })
}

test "C6+ can't be mixed in" with scenarios {
  line = each("mix hexanes plus to wobbe 52", "mix C6 plus 5%")
  with_console(() => {
    expect piped(["c1 100%", line]) == CommandResult {
      exit_code: 1,
      stdout: "line 1: methane 100% (total 100%)\n",
      stderr: only_new_lines + stopped_at(2),
    }
  })
}

test "an edit or a mix of C6+ names its other mistakes first" with scenarios {
  line = each("edit 2 GAS 1%", "edit 1 GAS 1", "mix GAS 5%", "mix GAS 101%")
  with_console(() => {
    expect piped(["c1 99%", line.replace("GAS", "c6+")])
      == piped(["c1 99%", line.replace("GAS", "argon")])
  })
}

test "a sheet that's saved as c6+ can be mixed in" with scenarios {
  with_console(() => {
    result = piped(["c6+ 100%", "save c6+", "new", "c1 100%", "mix sheet c6+ 1%"])
    expect result.exit_code == 0 and result.stdout.contains("mixed in 1% sheet c6+\n")
  })
}
