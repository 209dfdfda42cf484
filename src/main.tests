// These tests run the real main on a simulated machine.
import server/scenarios { CommandResult, run_command, start_command }

fn with_console(scene: fn()) { scenarios.run(main, autostart: false, scene) }

fn piped(lines: [Str]) -> CommandResult { run_command("", input: lines.join("\n")) }

test "a sales gas, from partial names to its Wobbe index" with scenarios {
  with_console(() => {
    result = piped(["meth 90%", "c2 6%", "isob 1.5%", "co2 2.5%", "finish"])
    expect result.exit_code == 0 and result.stderr == ""
    expect result.stdout == """
      line 1: methane 90% (total 90%)
      line 2: ethane 6% (total 96%)
      line 3: isobutane 1.5% (total 97.5%)
      line 4: carbon dioxide 2.5% (total 100%)
      Normalized from 100%.

      Component       Mole fraction  Exactly
      methane              0.900000  9/10
      ethane               0.060000  3/50
      isobutane            0.015000  3/200
      carbon dioxide       0.025000  1/40

      Gross heating value  39.719 MJ/m³
      Relative density     0.62883
      Wobbe index          50.088 MJ/m³
      (ideal gas, burned and metered at 15 °C and 101.325 kPa)

      """
  })
}

test "a sheet that doesn't sum gets no figures until its tolerance covers the gap" with scenarios {
  with_console(() => {
    expect piped(["ch4 99.5%", "finish"]) == CommandResult {
      exit_code: 1,
      stdout: "line 1: methane 99.5% (total 99.5%)\n",
      stderr: "error: the shares add up to 99.5% (0.5% short of 100%), and the tolerance is 0.01%\n",
    }

    expect piped(["ch4 99.5%", "tolerance 0.5", "finish"]).stdout.contains("1.000000  1\n")
  })
}

test "lines are edited and removed by number" with scenarios {
  with_console(() => {
    expect piped([
      "c1 8mol", "c2 1mol", "c3 1mol", "edit 1 9mol", "edit 3 n2 2mol", "remove 2", "show",
    ]).stdout
      .ends_with("""
        line 1: methane 9 mol (total 11 mol)
        line 3: nitrogen 2 mol (total 12 mol)
        removed line 2: ethane 1 mol (total 11 mol)
        1  methane   9 mol
        2  nitrogen  2 mol
        total 11 mol, tolerance 0.01%

        """)
  })
}

table Mistake | typed: Str      | message: Str {
  twice       | "ch4 5%"        | "methane is already on line 1; change it with \"edit 1 SHARE\""
  unknown     | "xenon 5%"      | "no component matches \"xenon\"; \"catalog\" lists them all"
  no_line     | "edit 2 iso 5%" | "there's no line 2"
  no_unit     | "ethane 5"      | "a share ends with its unit, as in \"90%\" or \"2.5 mol\""
}

test "a mistake is named, and leaves the sheet as it was" with scenarios {
  mistake = each(Mistake.all)
  with_console(() => {
    expect piped(["methane 90%", mistake.typed, "show"]) == CommandResult {
      exit_code: 1,
      stdout: piped(["methane 90%", "show"]).stdout,
      stderr: "error: {mistake.message}\n",
    }
  })
}

test "catalog, help and quit" with scenarios {
  with_console(() => {
    expect piped(["catalog"]).stdout.lines().size == 31
    expect piped(["catalog h2s"]).stdout.lines()[1..]
      == ["hydrogen sulfide  H2S      34.080880       562.380"]
    expect piped(["help"]).stdout.contains("edit LINE [NAME] SHARE")
    expect piped(["quit", "show"]) == CommandResult {}
    expect run_command("--help").stdout.contains("usage")
  })
}

test "a reader that goes away ends the console with 141" with scenarios {
  with_console(() => {
    process = start_command("")
    process.close_output()
    process.type_text("show\n")
    expect process.wait_for_exit(1m) == 141
  })
}
