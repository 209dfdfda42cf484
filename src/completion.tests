// Returns each line that a completion would leave.
fn completed(before: Str) -> List<Text> {
  offered = complete(before)
  offered.candidates.map(candidate => "{before[..offered.start]}{candidate}")
}

test "a line starts with a command or a component" {
  expect completed("fin") == ["finish"]
  expect completed("mi") == ["mix"]
  expect completed("un") == ["unmix"]
  expect completed(" to") == [" tolerance", " toluene"]
  expect completed("Carbon d") == ["carbon dioxide"]
}

test "a formula or a loose match completes to a name" {
  expect completed("co2") == ["carbon dioxide"]
  expect completed("c4") == ["n-butane", "isobutane"]
}

test "names are completed after the commands that take one" {
  expect completed("add  isob") == ["add  isobutane"]
  expect completed("edit 2 he") == ["edit 2 helium"]
  expect completed("Mix nit") == ["Mix nitrogen"]
  expect completed("catalog arg") == ["catalog argon"]
  expect completed(each("edit 2", "save meth", "methane 90%")) == []
}

test "every start of a name is completed to it, or lists it" {
  component = each(Component.all)
  place = each("", "add ", "edit 1 ", "mix ", "catalog ")
  for size in 1..=component.title.size {
    expect completed(place + component.title[..size]).has(place + component.title)
  }
}

test "so is every formula" {
  component = each(Component.all)
  expect completed("add {component.formula}").has("add {component.title}")
}

test "C6+ isn't offered" {
  expect completed(each("c6", "hexane")) == ["n-hexane"]
  expect completed(each("c6+", "hexanes")) == []
}

test "a completion starts between characters" (before: Text) { _ = completed(before) }
