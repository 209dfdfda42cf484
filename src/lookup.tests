test "the spec's partial names" {
  expect find("isob") == :sure(:isobutane)
  expect find("co2") == :sure(:carbon_dioxide)
}

test "every component is found by its full name" {
  component = each(Component.all)
  expect find(component.title) == :sure(component)
}

test "case, spaces and hyphens don't matter" {
  expect find(each("N-Butane", "nbutane", "n  butane", "nC4", "n-but")) == :sure(:n_butane)
}

test "a whole name or formula beats the start of a longer one" {
  expect find("hydrogen") == :sure(:hydrogen)
  expect find("ethane") == :sure(:ethane)
  expect find("CO") == :sure(:carbon_monoxide)
  expect find("he") == :sure(:helium)
  expect find("c1") == :sure(:methane)
}

test "an ambiguous name gives its candidates, closest first" {
  expect find("iso") == :candidates([:isobutane, :isopentane])
  expect find(each("butane", "c4", "C4H10")) == :candidates([:n_butane, :isobutane])
  expect find("prop") is :candidates([:propane, :propylene, ..])
  expect find("eth") is :candidates([:ethane, :ethylene, :acetylene, :methane, ..])
}

test "a name that only resembles a component isn't taken for it" {
  expect find("méthane") == :candidates([:methane])
  expect find("mthn") == :candidates([:methane])
  expect find(each("neon", "Ne", "NO", "nc1", "c2h")) is :candidates(_)
}

test "a gas that the catalog lacks is unknown" {
  expect find(each("methanol", "isobutene", "so2", "xenon", "", "-", "氢")) == :unknown
}

test "whatever has a name's start is offered that component" {
  component = each(Component.all)
  for size in 1..=component.title.size {
    typed = component.title[..size]
    expect match find(typed) {
      :sure(picked) => picked == component or is_spelled(picked, typed)
      :candidates(offered) => offered.has(component)
      :unknown => false
    }
  }
}
