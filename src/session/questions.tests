// Lists of candidates, and their answers.
import server/scenarios { CommandResult }
import ../console { piped, stopped_at, typed, with_console }

test "an ambiguous name lists its candidates, and a number picks one" with scenarios {
  with_console(() => {
    expect piped(["iso 2%", "2"]) == CommandResult {
      stdout: """
        "iso" could be:
          1)  isobutane   C4H10
          2)  isopentane  C5H12
        Type a number, or an empty line for none.
        line 1: isopentane 2% (total 2%)

        """,
    }

    expect piped(["c1 1%", "edit 1 c4 3%", "1"]).stdout
      .ends_with("line 1: n-butane 3% (total 3%)\n")
  })
}

test "a name that only resembles one component is asked about, and the answer can be edited"
    with scenarios {
  with_console(() => {
    result = piped(["c1 98%", "c02 2%", "1", "edit 2 co2 2%", "edit 2 co 2 2%"])
    expect result.stderr.starts_with("error: \"2 2\" is two numbers")
    expect result.exit_code == 1 and result.stdout == """
      line 1: methane 98% (total 98%)
      "c02" could be:
        1)  n-decane  C10H22
      Type a number, or an empty line for none.
      line 2: n-decane 2% (total 100%)
      line 2: carbon dioxide 2% (total 100%)

      """
  })
}

test "a number that isn't listed stops a script, and leaves a typed question open" with scenarios {
  lines = ["iso 2%", each("0", "3", "-9223372036854775808"), "1"]
  with_console(() => {
    refusal = "error: choose a number from 1 to 2\n"
    result = typed(lines)
    expect result.stderr == refusal
    expect result.stdout.ends_with("line 1: isobutane 2% (total 2%)\n")

    listed = typed(lines[..1]).stdout
    expect piped(lines)
      == CommandResult { exit_code: 1, stdout: listed, stderr: refusal + stopped_at(2) }
  })
}

test "a choice can't put a component on a second line" with scenarios {
  with_console(() => {
    expect piped(["isob 1%", "iso 2%", "1"]).stderr.starts_with("error: isobutane is already on")
  })
}

test "an unanswered question is reported, and only a typed command still runs" with scenarios {
  with_console(() => {
    dropped = "error: nothing was chosen for \"iso\", so the sheet is unchanged\n"
    listed = typed(["iso 2%"]).stdout
    for (after, lines_read) in [("", 1), ("\n", 1), ("\n\n", 2), ("\nargon 1%", 2), ("\nquit", 2)] {
      expect piped(["iso 2%{after}"])
        == CommandResult { exit_code: 1, stdout: listed, stderr: dropped + stopped_at(lines_read) }
    }

    result = typed(["iso 2%", "argon 1%", "1"])
    expect result.stderr.starts_with(dropped)
    expect result.stdout.ends_with("line 1: argon 1% (total 1%)\n")
  })
}
