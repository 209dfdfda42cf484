// These tests run the real main on a simulated machine.
import server/scenarios { CommandResult, run_command, start_command }
import ./console { piped, press, with_console }

test "a sales gas, from partial names to its Wobbe index" with scenarios {
  with_console(() => {
    result = piped(["meth 90%", "c2 6%", "isob 1.5%", "co2 2.5%", "finish"])
    expect result.exit_code == 0 and result.stderr == ""
    expect result.stdout == """
      line 1: methane 90% (total 90%)
      line 2: ethane 6% (total 96%)
      line 3: isobutane 1.5% (total 97.5%)
      line 4: carbon dioxide 2.5% (total 100%)
      Normalized from 100%.

      Component       Mole fraction  Exactly
      methane              0.900000  9/10
      ethane               0.060000  3/50
      isobutane            0.015000  3/200
      carbon dioxide       0.025000  1/40

      Gross heating value  39.719 MJ/m³
      Relative density     0.62883
      Wobbe index          50.088 MJ/m³
      (ideal gas, burned and metered at 15 °C and 101.325 kPa)

      """
  })
}

test "catalog, help and quit" with scenarios {
  with_console(() => {
    expect piped(["catalog"]).stdout.lines().size == 31
    expect piped(["catalog h2s"]).stdout.lines()[1..]
      == ["hydrogen sulfide  H2S      34.080880       562.380"]
    expect piped(["help"]).stdout.contains("edit LINE [NAME] SHARE")
    expect piped(["help"]).stdout.contains("mix GAS to TARGET")
    expect piped(["help"]).stdout
      .contains(`"C6+" is split into 60% n-hexane, 30% n-heptane and 10% n-octane`)
    expect piped(["quit", "show"]) == CommandResult {}
    expect run_command("--help").stdout.contains("usage")
    expect run_command("--nonsense", input: "show").exit_code == 2
  })
}

test "a reader that goes away ends the console with 141" with scenarios {
  with_console(() => {
    process = start_command("")
    process.close_output()
    process.type_text("show\n")
    expect process.wait_for_exit(1m) == 141
  })
}

test "a terminal that can't edit lines still takes them" with scenarios {
  with_console(() => {
    console = start_command("TERM=dumb", has_terminal: true)
    press(console, "c1 5%\r", "line 1: methane 5%")
  })
}
