test "the spec's partial names" {
  expect find("isob") == :sure(:isobutane)
  expect find("co2") == :sure(:carbon_dioxide)
}

test "every component is found by its full name" {
  component = each(Component.all)
  expect find(component.title) == :sure(component)
}

test "case, spaces and hyphens don't matter" {
  expect find(each("N-Butane", "nbutane", "n  butane", "nC4", "n-but")) == :sure(:n_butane)
}

test "no other character is ignored" {
  byte = each(33..127)
  if byte != '-' { expect find("c1{Char(u8(byte))}0") is not :sure(_) }
}

test "a whole name or formula beats the start of a longer one" {
  expect find("hydrogen") == :sure(:hydrogen)
  expect find("ethane") == :sure(:ethane)
  expect find("CO") == :sure(:carbon_monoxide)
  expect find("he") == :sure(:helium)
  expect find("c1") == :sure(:methane)
}

test "an ambiguous name gives its candidates, closest first" {
  expect find("iso") == :candidates([:isobutane, :isopentane])
  expect find(each("butane", "c4", "C4H10")) == :candidates([:n_butane, :isobutane])
  expect find("prop") is :candidates([:propane, :propylene, ..])
  expect find("eth") is :candidates([:ethane, :ethylene, :acetylene, :methane, ..])
}

test "a name that only resembles a component isn't taken for it" {
  expect find("méthane") == :candidates([:methane])
  expect find("mthn") == :candidates([:methane])
  expect find(each("neon", "Ne", "NO", "nc1", "c2h")) is :candidates(_)
}

test "a gas that the catalog lacks is unknown" {
  expect find(each("methanol", "isobutene", "so2", "xenon", "", "-", "氢")) == :unknown
}

test "whatever has a name's start is offered that component" {
  component = each(Component.all)
  for size in 1..=component.title.size {
    typed = component.title[..size]
    expect match find(typed) {
      :sure(picked) => picked == component or is_spelled(picked, typed)
      :candidates(offered) => offered.has(component)
      :unknown => false
    }
  }
}

const c6_plus_names: List<Text> = ["C6+", "C6 plus", "hexanes+", "hexanes plus"]

test "C6+ has four names, which no component resembles" {
  name = each(c6_plus_names)
  typed = each(name, name.upper_ascii(), name.replace(" ", ""), name.replace("6", " - 6-"))
  expect is_c6_plus(typed) and find(typed) == :unknown
}

test "only a whole name is C6+" {
  name = each(c6_plus_names)
  for size in 0..name.size {
    expect not is_c6_plus(name[..size]) and not is_c6_plus(name.last_bytes(size))
  }

  expect not is_c6_plus(each("n{name}", "{name}+", "c7+", "hexane+", "hexane plus"))
}

// What a gas engineer would call each component, written out apart from the program's tables.
table Known | component: Component | names: Str                         | symbols: Str {
  ch4       | :methane             | "methane"                          | "ch4 c1"
  c2h6      | :ethane              | "ethane"                           | "c2h6 c2"
  c3h8      | :propane             | "propane"                          | "c3h8 c3"
  nc4       | :n_butane            | "nbutane"                          | "c4h10 nc4 c4"
  ic4       | :isobutane           | "isobutane ibutane"                | "c4h10 ic4 c4"
  nc5       | :n_pentane           | "npentane"                         | "c5h12 nc5 c5"
  ic5       | :isopentane          | "isopentane ipentane"              | "c5h12 ic5 c5"
  neoc5     | :neopentane          | "neopentane"                       | "c5h12 neoc5 c5"
  nc6       | :n_hexane            | "nhexane hexane"                   | "c6h14 nc6 c6"
  nc7       | :n_heptane           | "nheptane heptane"                 | "c7h16 nc7 c7"
  nc8       | :n_octane            | "noctane octane"                   | "c8h18 nc8 c8"
  nc9       | :n_nonane            | "nnonane nonane"                   | "c9h20 nc9 c9"
  nc10      | :n_decane            | "ndecane decane"                   | "c10h22 nc10 c10"
  c2h4      | :ethylene            | "ethylene ethene"                  | "c2h4"
  c3h6      | :propylene           | "propylene propene"                | "c3h6"
  c2h2      | :acetylene           | "acetylene ethyne"                 | "c2h2"
  c6h12     | :cyclohexane         | "cyclohexane"                      | "c6h12"
  c6h6      | :benzene             | "benzene"                          | "c6h6"
  c7h8      | :toluene             | "toluene"                          | "c7h8"
  h2        | :hydrogen            | "hydrogen"                         | "h2"
  co        | :carbon_monoxide     | "carbonmonoxide"                   | "co"
  h2s       | :hydrogen_sulfide    | "hydrogensulfide hydrogensulphide" | "h2s"
  cos       | :carbonyl_sulfide    | "carbonylsulfide carbonylsulphide" | "cos"
  nh3       | :ammonia             | "ammonia"                          | "nh3"
  h2o       | :water               | "water"                            | "h2o"
  n2        | :nitrogen            | "nitrogen"                         | "n2"
  co2       | :carbon_dioxide      | "carbondioxide"                    | "co2"
  o2        | :oxygen              | "oxygen"                           | "o2"
  he        | :helium              | "helium"                           | "he"
  ar        | :argon               | "argon"                            | "ar"
}

fn Known.words(self) -> List<Text> { "{@names} {@symbols}".words().map(word => "{word}") }

test "each component has its known spellings, and no others" {
  expect Known.all.map(known => known.component) == Component.all
  for known in Known.all { expect spellings(known.component).map(key) == known.words() }
}

test "a shorthand stands for the alkanes with that many carbon atoms" {
  carbons = each(1..=10)
  formula = if carbons == 1 { "CH4" } else { "C{carbons}H{2 * carbons + 2}" }
  alkanes = Component.all.filter(component => component.formula == formula)
  expect find("C{carbons}") == if alkanes is [only] { :sure(only) } else { :candidates(alkanes) }
}

// Checks `find` against the rule in README.md, for a text of small letters and digits.
fn check_against_known(typed: Str) {
  whole = Known.all.filter(known => known.words().has(typed))
  begun = Known.all.filter(known => known.names.words().any(name => name.starts_with(typed)))
  meant = (if whole.is_empty() { begun } else { whole }).map(known => known.component)
  if meant is [only] and (not whole.is_empty() or typed.size >= 3) {
    expect find(typed) == :sure(only)
    return
  }

  expect match find(typed) {
    :sure(_) => false
    :candidates(offered) => meant.all(component => offered.has(component))
    :unknown => meant.is_empty()
  }
}

test "every part of a spelling is picked or asked about as the rule says" {
  for word in each(Known.all).words() {
    for size in 1..=word.size {
      check_against_known(word[..size])
      check_against_known(word.last_bytes(size))
    }

    check_against_known("{word}2")
  }
}
