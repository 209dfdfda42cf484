// What an error says, and that it changes nothing.
import server/scenarios { CommandResult }
import ../console { piped, stopped_at, typed, with_console }

table Mistake | typed: Str         | message: Str {
  twice       | "ch4 5%"           | "methane is already on line 1; change it with \"edit 1 SHARE\""
  unknown     | "xenon 5%"         | "no component matches \"xenon\"; \"catalog\" lists them all"
  c6_decimals | "c6+ 0.000000001%" | "a C6+ share can have up to 8 decimals"
  c6_in_list  | "catalog c6+"      | "no component matches \"c6+\"; \"catalog\" lists them all"
  no_line     | "edit 2 iso 5%"    | "there's no line 2"
  no_unit     | "ethane 5"         | "a share ends with its unit, as in \"90%\" or \"2.5 mol\""
  not_in_list | "catalog xenon"    | "no component matches \"xenon\"; \"catalog\" lists them all"
  tolerance   | "tolerance 100"    | "a tolerance is at least 0% and below 100%, with up to 9 decimals"
  usage       | "remove one"       | "expected \"remove LINE\""
  mix_share   | "mix h2 1 mol"     | "a mix takes a share from 0% to 100%"
  mix_usage   | "mix h2"           | `expected "mix GAS PERCENT" or "mix GAS to wobbe|heating|density NUMBER"`
  no_mix      | "UNMIX"            | "there's no mix to take back"
  no_sheet    | "open a"           | "there's no sheet named \"a\"; \"sheets\" lists them"
  outside     | "save ../a"        | "a sheet's name can't have a slash, since it's kept in this folder"
}

test "a mistake is named, and leaves the sheet as it was" with scenarios {
  mistake = each(Mistake.all)
  with_console(() => {
    start: List<Str> = ["methane 90%", "save! b"]  // It's saved, so that "open" isn't held up.
    lines = start + [mistake.typed, "show"]
    refusal = "error: {mistake.message}\n"
    expect typed(lines) == CommandResult { stdout: piped(start + ["show"]).stdout, stderr: refusal }
    expect piped(lines) == CommandResult {
      exit_code: 1,
      stdout: piped(start).stdout,
      stderr: refusal + stopped_at(3),
    }
  })
}
