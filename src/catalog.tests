// These tests work the catalog's figures out again from other data, to catch a mistyped digit.

// Counts the atoms of an element in a formula such as C4H10.
fn atoms(component: Component, element: Str) -> Int {
  var groups = List<Text>()
  for letter in component.formula.chars {
    if letter is 'A'..='Z' { groups.push("") }
    groups[groups.size - 1].push_char(letter)
  }

  digits = groups.filter_map(group => group.strip_prefix(element))
  digits.sum(count => if count.is_empty() { 1 } else { count.to_int() else 0 })
}

const atomic_masses: List<(Text, GramsPerMole)> = [
  ("C", 12.0107),
  ("H", 1.00794),
  ("N", 14.0067),
  ("O", 15.9994),
  ("S", 32.065),
  ("He", 4.002602),
  ("Ar", 39.948),
]

test "a molar mass is the sum of its atoms' masses" {
  component = each(Component.all)
  expect component.molar_mass
    == atomic_masses.sum(((element, mass)) => mass * atoms(component, element))
}

// The standard enthalpy of formation of the gas at 25 °C, in kJ/mol.
table formation_heat(component: Component) -> F64 {
  :methane          => -74.6
  :ethane           => -83.8
  :propane          => -104.7
  :n_butane         => -125.7
  :isobutane        => -135.0
  :n_pentane        => -146.8
  :isopentane       => -153.7
  :neopentane       => -168.0
  :n_hexane         => -166.9
  :n_heptane        => -187.7
  :n_octane         => -208.6
  :n_nonane         => -228.2
  :n_decane         => -249.5
  :ethylene         => 52.5
  :propylene        => 20.0
  :acetylene        => 228.2
  :cyclohexane      => -123.1
  :benzene          => 82.9
  :toluene          => 50.4
  :carbon_monoxide  => -110.5
  :hydrogen_sulfide => -20.6
  :carbonyl_sulfide => -142.0
  :ammonia          => -45.9
  :water            => -241.8
  :carbon_dioxide   => -393.51
  :hydrogen or :nitrogen or :oxygen or :helium or :argon => 0.0
}

test "a heat of combustion agrees with Hess's law" {
  component = each(Component.all)
  hydrogens = F64(atoms(component, "H"))
  products = 393.51 * F64(atoms(component, "C"))
    + 285.83 / 2.0 * hydrogens
    + 296.81 * F64(atoms(component, "S"))

  // Burning at 15 °C and not 25 °C adds about 0.23 kJ/mol for each hydrogen atom.
  expected = products + formation_heat(component) + 0.23 * hydrogens
  expect (F64(component.heat.units) / 1000.0 - expected).abs() < 0.5
}
