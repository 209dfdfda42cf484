// Saving and opening. test/links.py tries sheets that are links.
import server/scenarios {
  CommandResult, becomes_true, check_all_or_nothing, check_concurrent, read_file, start_command,
  write_file,
}
import ../console { piped, stopped_at, typed, with_console }

test "a sheet is saved, reopened and edited, even if it doesn't sum yet" with scenarios {
  with_console(() => {
    expect piped(["sheets"]).stdout == "(no saved sheets)\n"
    expect piped(["c1 90%", "n2 0.123456789%", "tolerance 0.2", "save lean gas"]).exit_code == 0
    expect piped(["open lean gas", "edit 1 99.9%", "save"]).exit_code == 0
    expect piped(["sheets", "open lean gas"]).stdout == """
      lean gas
      1  methane          99.9%
      2  nitrogen  0.123456789%
      total 100.023456789%, tolerance 0.2%

      """
  })
}

test "a sheet takes the name that it was last saved under, and sheets lists them in order"
    with scenarios {
  with_console(() => {
    first: List<Str> = ["sheets", "c1 100%", "save b", "new"]
    second: List<Str> = ["c2 100%", "save a", "save! b", "edit 1 c3 100%", "save"]
    expect piped(first + second + ["sheets", "open b", "open a", "quit", "finish"])
      == CommandResult {
        stdout: """
          (no saved sheets)
          line 1: methane 100% (total 100%)
          saved b
          started an empty sheet
          line 1: ethane 100% (total 100%)
          saved a
          saved b
          line 1: propane 100% (total 100%)
          saved b
          a
          b
          1  propane  100%
          total 100%, tolerance 0.01%
          1  ethane  100%
          total 100%, tolerance 0.01%

          """,
      }
  })
}

test "a file from the first version still opens" with scenarios {
  with_console(() => {
    write_file(
      "old.sheet",
      `{"tolerance": 0.500000000, "lines": [`
        + `{"component": "n_butane", "share": {"amount": 9.500000000, "unit": "percent"}},`
        + `{"component": "carbon_dioxide", "share": {"amount": 0.000000001, "unit": "moles"}}]}`,
    )
    expect piped(["open old"]).stdout == """
      1  n-butane                   9.5%
      2  carbon dioxide  0.000000001 mol
      total 9.5% and 0.000000001 mol, tolerance 0.5%

      """
  })
}

test "a file that breaks a sheet's rules isn't opened" with scenarios {
  (good, bad) = each(("\"ethane", "\"methane"), ("7", "-7"), ("0.01", "100.0"), ("]", ""))
  with_console(() => {
    _ = piped(["c1 1%", "c2 7%", "save a"])
    write_file("a.sheet", (read_file("a.sheet") else panic("it was saved")).replace(good, bad))
    result = typed(["ar 5%", "save! b", "open a", "show"])
    expect result.stderr.starts_with("error: a.sheet isn't a valid sheet: ")
    expect result.stdout == piped(["ar 5%", "save! b", "show"]).stdout
  })
}

test "a file that has a component twice is listed, but stops a script that opens it"
    with scenarios {
  with_console(() => {
    write_file(
      "twice.sheet",
      `{"tolerance": 0.01, "lines": [`
        + `{"component": "methane", "share": {"amount": 90, "unit": "percent"}}, `
        + `{"component": "methane", "share": {"amount": 10, "unit": "percent"}}]}`,
    )
    result = piped(["sheets", "open twice", "finish"])
    expect result.exit_code == 1 and result.stdout == "twice\n"
    expect result.stderr.starts_with("error: twice.sheet isn't a valid sheet: ")
  })
}

test "only save! replaces another sheet" with scenarios {
  with_console(() => {
    _ = piped(["c1 1%", "save a"])
    before = read_file("a.sheet")
    taken = "error: there's already a sheet named \"a\"; \"save! a\" replaces it\n"
    expect piped(["c2 2%", "save a"]).stderr == taken + stopped_at(2)
    expect piped(["open a", "new", "save a"]).stderr == taken + stopped_at(3)
    expect piped(["open a", "new", "save"]).stderr.contains("no name yet")
    expect read_file("a.sheet") == before

    expect piped(["c2 2%", "save! a"]).exit_code == 0
    expect piped(["open a"]).stdout.starts_with("1  ethane  2%\n")
  })
}

test "a save doesn't undo what another console has saved meanwhile" with scenarios {
  with_console(() => {
    _ = piped(["c1 1%", "save a"])
    slower = start_command("")
    slower.type_text("open a\n")
    expect becomes_true(1s, () => slower.stdout().contains("methane"))
    expect piped(["open a", "c2 2%", "save"]).exit_code == 0

    slower.type_text("c3 3%\nsave\nquit\n")
    expect slower.wait_for_exit(1m) == 1
    expect slower.stderr()
      == "error: something else has changed \"a\"; \"save! a\" replaces it\n" + stopped_at(3)
    expect piped(["open a"]).stdout.contains("ethane   2%")
  })
}

test "of two consoles that save under one name at once, only one succeeds" with scenarios {
  with_console(() => {
    check_concurrent("", "", first_input: "c1 1%\nsave a", second_input: "c2 2%\nsave a")
  })
}

test "whatever fails during a save, the file is the old sheet or the new one" with scenarios {
  save = each("save", "save!")
  with_console(() => {
    _ = piped(["c1 1%", "save a"])
    check_all_or_nothing("", input: "open a\nedit 1 2%\n{save}")
  })
}
