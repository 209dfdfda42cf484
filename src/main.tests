// The console as a whole. The tests of each subject are beside its code, mostly in session/.
import server/scenarios { CommandResult, run_command, start_command }
import ./console { piped, press, with_console }

test "a sales gas, from partial names to its Wobbe index" with scenarios {
  with_console(() => {
    result = piped(["meth 90%", "c2 6%", "isob 1.5%", "co2 2.5%", "finish"])
    expect result.exit_code == 0 and result.stderr == ""
    expect result.stdout == """
      line 1: methane 90% (total 90%)
      line 2: ethane 6% (total 96%)
      line 3: isobutane 1.5% (total 97.5%)
      line 4: carbon dioxide 2.5% (total 100%)
      Normalized from 100%.

      Component       Mole fraction  Exactly
      methane              0.900000  9/10
      ethane               0.060000  3/50
      isobutane            0.015000  3/200
      carbon dioxide       0.025000  1/40

      Gross heating value  39.719 MJ/m³
      Relative density     0.62883
      Wobbe index          50.088 MJ/m³
      (ideal gas, burned and metered at 15 °C and 101.325 kPa)

      """
  })
}

test "catalog, help and quit" with scenarios {
  with_console(() => {
    expect piped(["catalog"]).stdout.lines().size == 31
    expect piped(["catalog h2s"]).stdout.lines()[1..]
      == ["hydrogen sulfide  H2S      34.080880       562.380"]
    expect piped(["help"]).stdout.contains("edit LINE [NAME] SHARE")
    expect piped(["help"]).stdout.contains("mix GAS to TARGET")
    expect piped(["help"]).stdout
      .contains(`"C6+" is split into 60% n-hexane, 30% n-heptane and 10% n-octane`)
    expect piped(["quit", "show"]) == CommandResult {}
    expect run_command("--help").stdout.contains("usage")
    expect run_command("--nonsense", input: "show").exit_code == 2
  })
}

test "help lists every command, and catalog the components that are like a name" with scenarios {
  with_console(() => {
    result = piped(["help", "catalog but"])
    expect result.exit_code == 0 and result.stdout == """
      add NAME SHARE          add a line; the word "add" can be left out
      edit LINE [NAME] SHARE  change a line's share, or its component too
      remove LINE             remove a line
      mix GAS PERCENT         mix in another gas, as that share of the result
      mix GAS to TARGET       mix in the least of it that reaches TARGET
      unmix                   bring back the lines from before the last mix
      tolerance PERCENT       set how far from 100% the shares may add up
      show                    list the sheet's lines
      finish                  print the mole fractions and the gas's properties
      catalog [NAME]          list the components, or those like NAME
      new                     start an empty sheet
      save [SHEET]            save the sheet in this folder, as SHEET.sheet
      save! [SHEET]           save it even if that replaces other work
      open SHEET              reopen a saved sheet
      sheets                  list the saved sheets
      help                    print this
      quit                    leave the console
      A NAME may be partial, as in "isob" or "co2". A SHARE is like "90%" or "2.5 mol".
      A new line of "C6+" is split into 60% n-hexane, 30% n-heptane and 10% n-octane.
      A GAS is a NAME, or "sheet SHEET" for a saved sheet.
      A TARGET is like "wobbe 51.4", "heating 39.5" or "density 0.6".
      Component  Formula      g/mol  Gross kJ/mol
      n-butane   C4H10    58.122200      2879.760
      isobutane  C4H10    58.122200      2870.580

      """
  })
}

test "a reader that goes away ends the console with 141" with scenarios {
  with_console(() => {
    process = start_command("")
    process.close_output()
    process.type_text("show\n")
    expect process.wait_for_exit(1m) == 141
  })
}

test "a terminal that can't edit lines still takes them" with scenarios {
  with_console(() => {
    console = start_command("TERM=dumb", has_terminal: true)
    press(console, "c1 5%\r", "line 1: methane 5%")
  })
}
