// Mixing at the console, by share and then to a target.
import server/scenarios { CommandResult, write_file }
import ../console { piped, stopped_at, typed, with_console }

fn save_lng() {
  lines: List<Str> = [
    "c1 89.52%", "c2 6.31%", "c3 2.47%", "ic4 0.48%", "nc4 0.62%", "ic5 0.05%", "n2 0.55%",
  ]
  expect piped(lines + ["save lng"]).exit_code == 0
}

test "a gas is mixed in twice by share, and only the last mix can be taken back" with scenarios {
  with_console(() => {
    result = piped([
      "c1 90%",
      "c2 7.5%",
      "n2 2.5%",
      "mix h2 20%",
      "finish",
      "MIX nitrogen 10 mol%",
      "unmix",
      "unmix",
    ])
    expect result.stderr == "error: there's no mix to take back\n" + stopped_at(8)
    expect result.exit_code == 1 and result.stdout == """
      line 1: methane 90% (total 90%)
      line 2: ethane 7.5% (total 97.5%)
      line 3: nitrogen 2.5% (total 100%)
      mixed in 20% hydrogen
      1  methane   72%
      2  ethane     6%
      3  nitrogen   2%
      4  hydrogen  20%
      total 100%, tolerance 0.01%
      Normalized from 100%.

      Component  Mole fraction  Exactly
      methane         0.720000  18/25
      ethane          0.060000  3/50
      nitrogen        0.020000  1/50
      hydrogen        0.200000  1/5

      Gross heating value  33.531 MJ/m³
      Relative density     0.49432
      Wobbe index          47.692 MJ/m³
      (ideal gas, burned and metered at 15 °C and 101.325 kPa)
      mixed in 10% nitrogen
      1  methane   64.8%
      2  ethane     5.4%
      3  nitrogen  11.8%
      4  hydrogen    18%
      total 100%, tolerance 0.01%
      1  methane   72%
      2  ethane     6%
      3  nitrogen   2%
      4  hydrogen  20%
      total 100%, tolerance 0.01%

      """
  })
}

test "a gas to mix in is asked about, and the sheet keeps its name and tolerance" with scenarios {
  with_console(() => {
    expect piped(["c1 99%", "tolerance 1", "save a", "mix butane 10%", "2", "save"]).stdout
      .ends_with("""
        Type a number, or an empty line for none.
        mixed in 10% isobutane
        1  methane    90%
        2  isobutane  10%
        total 100%, tolerance 1%
        saved a

        """)
  })
}

test "a sheet that finish refuses isn't mixed, whatever the gas" with scenarios {
  gas = each("butane", "h2", "xenon")
  with_console(() => {
    expect piped(["c1 90%", "mix {gas} 10%", "2", "finish"]) == CommandResult {
      exit_code: 1,
      stdout: "line 1: methane 90% (total 90%)\n",
      stderr: "error: the shares add up to 90% (10% short of 100%), and the tolerance is 0.01%\n"
        + stopped_at(2),
    }

    expect piped(["c1 100%", "n2 0 mol", "mix {gas} 10%"])
      == piped(["c1 100%", "n2 0 mol", "finish"])
  })
}

test "a saved sheet is mixed in, and doesn't count as opened" with scenarios {
  with_console(() => {
    _ = piped(["co2 2%", "c1 80%", "he 0%", "c2 17.5%", "tolerance 0.5", "save well 7"])
    start: List<Str> = ["c1 8 mol", "n2 1 mol", "mix sheet well 7 30%"]
    result = piped(start + ["save well 7"])
    expect result.exit_code == 1 and result.stderr.contains("already a sheet named \"well 7\"")
    expect result.stdout == """
      line 1: methane 8 mol (total 8 mol)
      line 2: nitrogen 1 mol (total 9 mol)
      mixed in 30% sheet well 7
      1  methane         86.342825237%
      2  nitrogen         7.777777778%
      3  carbon dioxide   0.603015075%
      4  helium                     0%
      5  ethane            5.27638191%
      total 100%, tolerance 0.01%

      """
    expect piped(start + ["save"]).stderr.contains("no name yet")
  })
}

test "the open sheet is mixed in as its file has it" with scenarios {
  with_console(() => {
    expect piped(["c1 100%", "save a", "edit 1 ar 100%", "mix sheet a 25%"]).stdout
      .contains("1  argon    75%\n2  methane  25%\n")
  })
}

test "a saved sheet has to pass by its own tolerance to be mixed in, after the current one"
    with scenarios {
  with_console(() => {
    _ = piped(["c1 85%", "c2 14%", "save rich", "n2 1 mol", "save both"])
    expect piped(["c1 100%", "tolerance 2", "mix sheet rich 30%", "finish"]) == CommandResult {
      exit_code: 1,
      stdout: "line 1: methane 100% (total 100%)\ntolerance 2%\n",
      stderr: "error: in sheet \"rich\", the shares add up to 99% (1% short of 100%), "
        + "and the tolerance is 0.01%\n"
        + stopped_at(3),
    }

    expect piped(["c1 100%", "mix sheet both 0%"]).stderr
      .starts_with("error: in sheet \"both\", line 1 is in percent and line 3 is in moles;")
    expect piped(["c1 9%", "mix sheet {each("rich", "absent")} 30%"]) == piped(["c1 9%", "finish"])
  })
}

test "mix refuses a missing or damaged sheet as open does" with scenarios {
  name = each("absent", "damaged")
  with_console(() => {
    write_file("damaged.sheet", "[")
    expect piped(["c1 100%", "mix sheet {name} 5%"]) == piped(["c1 100%", "open {name}"])
  })
}

test "a gas is ballasted to a Wobbe index, or enriched to a heating value" with scenarios {
  with_console(() => {
    save_lng()
    result = piped([
      "open lng",
      "mix n2 to wobbe 51.2",
      "finish",
      "unmix",
      "mix propa to heating 43",
      "finish",
    ])
    expect result.exit_code == 0 and result.stdout == """
      1  methane     89.52%
      2  ethane       6.31%
      3  propane      2.47%
      4  isobutane    0.48%
      5  n-butane     0.62%
      6  isopentane   0.05%
      7  nitrogen     0.55%
      total 100%, tolerance 0.01%
      mixed in 2.082% nitrogen
      1  methane     87.6561936%
      2  ethane       6.1786258%
      3  propane      2.4185746%
      4  isobutane    0.4700064%
      5  n-butane     0.6070916%
      6  isopentane    0.048959%
      7  nitrogen      2.620549%
      total 100%, tolerance 0.01%
      Normalized from 100%.

      Component   Mole fraction  Exactly
      methane          0.876562  54785121/62500000
      ethane           0.061786  30893129/500000000
      propane          0.024186  12092873/500000000
      isobutane        0.004700  146877/31250000
      n-butane         0.006071  1517729/250000000
      isopentane       0.000490  48959/100000000
      nitrogen         0.026205  2620549/100000000

      Gross heating value  40.787 MJ/m³
      Relative density     0.63462
      Wobbe index          51.199 MJ/m³
      (ideal gas, burned and metered at 15 °C and 101.325 kPa)
      1  methane     89.52%
      2  ethane       6.31%
      3  propane      2.47%
      4  isobutane    0.48%
      5  n-butane     0.62%
      6  isopentane   0.05%
      7  nitrogen     0.55%
      total 100%, tolerance 0.01%
      mixed in 2.573% propane
      1  methane     87.2166504%
      2  ethane       6.1476437%
      3  propane      4.9794469%
      4  isobutane    0.4676496%
      5  n-butane     0.6040474%
      6  isopentane   0.0487135%
      7  nitrogen     0.5358485%
      total 100%, tolerance 0.01%
      Normalized from 100%.

      Component   Mole fraction  Exactly
      methane          0.872167  109020813/125000000
      ethane           0.061476  61476437/1000000000
      propane          0.049794  49794469/1000000000
      isobutane        0.004676  292281/62500000
      n-butane         0.006040  3020237/500000000
      isopentane       0.000487  97427/200000000
      nitrogen         0.005358  1071697/200000000

      Gross heating value  43.000 MJ/m³
      Relative density     0.65057
      Wobbe index          53.312 MJ/m³
      (ideal gas, burned and metered at 15 °C and 101.325 kPa)

      """
  })
}

test "a Wobbe index that turns round is reached the first time, or not at all" with scenarios {
  with_console(() => {
    result = piped(["c1 100%", "mix h2 to wobbe 44", "finish", "unmix", "mix h2 to wobbe 40"])
    expect result.stderr
      == "error: no share of hydrogen reaches that; the nearest is 42.202, at 81.293%\n"
        + stopped_at(5)
    expect result.exit_code == 1 and result.stdout == """
      line 1: methane 100% (total 100%)
      mixed in 55.522% hydrogen
      1  methane   44.478%
      2  hydrogen  55.522%
      total 100%, tolerance 0.01%
      Normalized from 100%.

      Component  Mole fraction  Exactly
      methane         0.444780  22239/50000
      hydrogen        0.555220  27761/50000

      Gross heating value  23.489 MJ/m³
      Relative density     0.28498
      Wobbe index          44.000 MJ/m³
      (ideal gas, burned and metered at 15 °C and 101.325 kPa)
      1  methane  100%
      total 100%, tolerance 0.01%

      """
  })
}

test "a target that's already met takes 0%, and a gas for a target is asked about" with scenarios {
  with_console(() => {
    result = piped([
      "c1 5 mol",
      "mix n2 to wobbe 50.663",
      "unmix",
      "mix butane to density 0.6",
      "2",
      "he 0%",
      "unmix",
    ])
    expect result.stderr == "error: there's no mix to take back\n" + stopped_at(7)
    expect result.exit_code == 1 and result.stdout == """
      line 1: methane 5 mol (total 5 mol)
      mixed in 0% nitrogen
      1  methane   100%
      2  nitrogen    0%
      total 100%, tolerance 0.01%
      1  methane  5 mol
      total 5 mol, tolerance 0.01%
      "butane" could be:
        1)  n-butane   C4H10
        2)  isobutane  C4H10
      Type a number, or an empty line for none.
      mixed in 3.177% isobutane
      1  methane    96.823%
      2  isobutane   3.177%
      total 100%, tolerance 0.01%
      line 3: helium 0% (total 100%)

      """
  })
}

test "a saved sheet is mixed in to a target, or comes nearest to it" with scenarios {
  with_console(() => {
    save_lng()
    result = piped([
      "c1 1 mol",
      "n2 1 mol",
      "co2 1 mol",
      "mix he 50%",
      "unmix",
      "mix sheet lng to heating 30",
      "mix sheet lng to wobbe 60",
    ])
    expect result.stderr
      == "error: no share of sheet lng reaches that; the nearest is 52.581, at 99.993%\n"
        + stopped_at(7)
    expect result.exit_code == 1 and result.stdout == """
      line 1: methane 1 mol (total 1 mol)
      line 2: nitrogen 1 mol (total 2 mol)
      line 3: carbon dioxide 1 mol (total 3 mol)
      mixed in 50% helium
      1  methane         16.666666667%
      2  nitrogen        16.666666667%
      3  carbon dioxide  16.666666666%
      4  helium                    50%
      total 100%, tolerance 0.01%
      1  methane         1 mol
      2  nitrogen        1 mol
      3  carbon dioxide  1 mol
      total 3 mol, tolerance 0.01%
      mixed in 59.93% sheet lng
      1  methane         67.006002667%
      2  nitrogen        13.686281667%
      3  carbon dioxide  13.356666666%
      4  ethane              3.781583%
      5  propane             1.480271%
      6  isobutane           0.287664%
      7  n-butane            0.371566%
      8  isopentane          0.029965%
      total 100%, tolerance 0.01%

      """
  })
}

test "a target out of reach leaves the sheet, and the mix before it, as they were" with scenarios {
  with_console(() => {
    result = typed(["c1 1 mol", "mix n2 0%", "mix butane to density 3", "1", "show", "unmix"])
    expect result.stderr
      == "error: no share of n-butane reaches that; the nearest is 2.00660, at 100%\n"
    expect result.stdout.ends_with("""
      1  methane   100%
      2  nitrogen    0%
      total 100%, tolerance 0.01%
      1  methane  1 mol
      total 1 mol, tolerance 0.01%

      """)
  })
}
