// Adding, editing and removing lines, and the shares that are refused there.
import system { FakeStdout }
import server/scenarios { CommandResult }
import ../console { piped, stopped_at, typed, with_console }

const stray_plus =
  "error: a share can't begin with a plus; a name such as C6+ needs a space after it\n"

test "lines are edited and removed by number" with scenarios {
  with_console(() => {
    expect piped([
      "c1 8mol", "c2 1mol", "c3 1mol", "edit 1 9mol", "edit 3 n2 2mol", "remove 2", "show",
    ]).stdout
      .ends_with("""
        line 1: methane 9 mol (total 11 mol)
        line 3: nitrogen 2 mol (total 12 mol)
        removed line 2: ethane 1 mol (total 11 mol)
        1  methane   9 mol
        2  nitrogen  2 mol
        total 11 mol, tolerance 0.01%

        """)
  })
}

test "the start of an amount isn't taken for the end of a name" with scenarios {
  with_console(() => {
    lines = [each("co 2 500 mol", "c1 0 5%"), "show"]
    expect piped(lines).exit_code == 1 and typed(lines).stdout == piped(["show"]).stdout
  })
}

test "a line with a stray space in its amount is refused, whatever gas it names"
    with Console, Stdout = FakeStdout.new() {
  component = each(Component.all)
  start = each("", "add ", "edit 1 ") + each("", component.title, component.formula, "c1")
  var session = Session.new(false)
  session.enter("ar 1%")
  before = copy session.sheet
  for digit in 0..=9 {
    for amount in [
      "{digit} 500 mol",
      "{digit} 5%",
      "{digit} .5%",
      "{digit}. 5%",
      "1 {digit}00 mol",
    ] {
      session.enter("{start} {amount}")
      expect session.has_refused and session.question is none and session.sheet == before
    }
  }
}

test "a share that begins with a plus is refused in a new line, an edit or a mix" with scenarios {
  with_console(() => {
    expect piped(["c1 99.95%", "C6 +0.05%", "finish"]) == CommandResult {
      exit_code: 1,
      stdout: "line 1: methane 99.95% (total 99.95%)\n",
      stderr: stray_plus + stopped_at(2),
    }

    expect piped(["c1 97 mol", "add c5 +3 mol", "1"]) == CommandResult {
      exit_code: 1,
      stdout: "line 1: methane 97 mol (total 97 mol)\n",
      stderr: stray_plus + stopped_at(2),
    }

    expect piped(["c1 95%", "n2 5%", "edit 2 +1%", "show"]) == CommandResult {
      exit_code: 1,
      stdout: "line 1: methane 95% (total 95%)\nline 2: nitrogen 5% (total 100%)\n",
      stderr: stray_plus + stopped_at(3),
    }

    expect piped(["c1 100%", "mix c6 +1%"]) == CommandResult {
      exit_code: 1,
      stdout: "line 1: methane 100% (total 100%)\n",
      stderr: stray_plus + stopped_at(2),
    }
  })
}

test "a plus is read in C6+, an exponent, a tolerance and a target" with scenarios {
  with_console(() => {
    result = piped(["c6 + 0.05%", "new", "c1 1e+2%", "tolerance +0.5%", "mix h2 to wobbe +50"])
    expect result.exit_code == 0 and result.stdout == """
      line 1: n-hexane 0.03% (total 0.03%)
      line 2: n-heptane 0.015% (total 0.045%)
      line 3: n-octane 0.005% (total 0.05%)
      started an empty sheet
      line 1: methane 100% (total 100%)
      tolerance 0.5%
      mixed in 5.397% hydrogen
      1  methane   94.603%
      2  hydrogen   5.397%
      total 100%, tolerance 0.5%

      """
  })
}
