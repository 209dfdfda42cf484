// What Tab offers, and then what the line editor does with that.
import server/scenarios { HostProcess }
import ./console { at_terminal, press, screen, with_console }

// Returns each line that a completion would leave.
fn completed(before: Str) -> List<Text> {
  offered = complete(before)
  offered.candidates.map(candidate => "{before[..offered.start]}{candidate}")
}

// What's on the prompt's row.
fn prompt_line(console: HostProcess) -> Text {
  row = screen(console).lines().last_where(row => row.starts_with("blend>")) else panic("no prompt")
  row.trim_prefix("blend>").trim()
}

// Returns the line that's at the prompt after the text, Tab and a share.
fn after_tab(console: HostProcess, text: Str) -> Text {
  press(console, "{text}\t 2%", " 2%")
  prompt_line(console)
}

test "a line starts with a command or a component" {
  expect completed("fin") == ["finish"]
  expect completed("mi") == ["mix"]
  expect completed("un") == ["unmix"]
  expect completed(" to") == [" tolerance", " toluene"]
  expect completed("Carbon d") == ["carbon dioxide"]
}

test "a formula or a shorthand completes to the names that it stands for" {
  expect completed("co2") == ["carbon dioxide"]
  expect completed("c4") == ["n-butane", "isobutane"]
}

test "names are completed after the commands that take one" {
  expect completed("add  isob") == ["add  isobutane"]
  expect completed("edit 2 he") == ["edit 2 helium"]
  expect completed("Mix nit") == ["Mix nitrogen"]
  expect completed("catalog arg") == ["catalog argon"]
  expect completed(each("edit 2", "save meth", "methane 90%")) == []
}

test "every start of a name is completed to it, or lists it" {
  component = each(Component.all)
  place = each("", "add ", "edit 1 ", "mix ", "catalog ")
  for size in 1..=component.title.size {
    expect completed(place + component.title[..size]).has(place + component.title)
  }
}

test "every formula is completed to its name, or lists it" {
  component = each(Component.all)
  expect completed("add {component.formula}").has("add {component.title}")
}

test "C6+ isn't offered" {
  expect completed(each("c6", "hexane")) == ["n-hexane"]
  expect completed(each("c6+", "hexanes")) == []
}

test "a completion starts between characters" (before: Text) { _ = completed(before) }

test "at a terminal, Tab completes a name and Up recalls a line" with scenarios {
  with_console(() => {
    console = at_terminal()
    press(console, "isob\t", "blend> isobutane")
    press(console, " 5%\r", "line 1: isobutane 5%")
    press(console, "\u{1b}[A\r", "error: isobutane is already on line 1")
    press(console, "iso 1%\r", "2)  isopentane")
    press(console, "\u{3}", "nothing was chosen")
    press(console, "save a\r", "saved a")
    console.type_text("\u{4}")
    expect console.wait_for_exit(1s) == 0
  })
}

test "Tab completes a name's start, or a name that would be picked unasked" with scenarios {
  (text, name) = each(
    ("co2", "carbon dioxide"),
    ("ic4", "isobutane"),
    ("hept", "n-heptane"),
    ("ox", "oxygen"),
    ("ib", "isobutane"),
  )
  with_console(() => {
    console = at_terminal()
    expect after_tab(console, text) == "{name} 2%"
  })
}

test "Tab lists several candidates" with scenarios {
  with_console(() => {
    console = at_terminal()
    press(console, "c4\t", "n-butane   isobutane")
    expect prompt_line(console) == "c4"
  })
}

test "Tab leaves text that only resembles a name" with scenarios {
  // "hdrgn" resembles two names, which both begin with "hydrogen".
  text = each("c02", "h20", "neon", "propyne", "mix neon", "edit 1 neon", "hdrgn")
  with_console(() => {
    console = at_terminal()
    expect after_tab(console, text) == "{text} 2%"
  })
}

test "a name that Tab has left is asked about" with scenarios {
  with_console(() => {
    console = at_terminal()
    press(console, "c02\t 2%\r", "\"c02\" could be:\n  1)  n-decane  C10H22\nType a number")
  })
}
