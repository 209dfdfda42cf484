// These tests work the catalog's figures out again from other data, to catch a mistyped digit, and
// keep a record of them, to catch a change that's too small for that.
import ./report

// Counts the atoms of an element in a formula such as C4H10.
fn atoms(component: Component, element: Str) -> Int {
  var groups = List<Text>()
  for letter in component.formula.chars {
    if letter is 'A'..='Z' { groups.push("") }
    groups[groups.size - 1].push_char(letter)
  }

  digits = groups.filter_map(group => group.strip_prefix(element))
  digits.sum(count => if count.is_empty() { 1 } else { count.to_int() else 0 })
}

const atomic_masses: List<(Text, GramsPerMole)> = [
  ("C", 12.0107),
  ("H", 1.00794),
  ("N", 14.0067),
  ("O", 15.9994),
  ("S", 32.065),
  ("He", 4.002602),
  ("Ar", 39.948),
]

test "a molar mass is the sum of its atoms' masses" {
  component = each(Component.all)
  expect component.molar_mass
    == atomic_masses.sum(((element, mass)) => mass * atoms(component, element))
}

// The standard enthalpy of formation of the gas at 25 °C, in kJ/mol.
table formation_heat(component: Component) -> F64 {
  :methane          => -74.6
  :ethane           => -83.8
  :propane          => -104.7
  :n_butane         => -125.7
  :isobutane        => -135.0
  :n_pentane        => -146.8
  :isopentane       => -153.7
  :neopentane       => -168.0
  :n_hexane         => -166.9
  :n_heptane        => -187.7
  :n_octane         => -208.6
  :n_nonane         => -228.2
  :n_decane         => -249.5
  :ethylene         => 52.5
  :propylene        => 20.0
  :acetylene        => 228.2
  :cyclohexane      => -123.1
  :benzene          => 82.9
  :toluene          => 50.4
  :carbon_monoxide  => -110.5
  :hydrogen_sulfide => -20.6
  :carbonyl_sulfide => -142.0
  :ammonia          => -45.9
  :water            => -241.8
  :carbon_dioxide   => -393.51
  :hydrogen or :nitrogen or :oxygen or :helium or :argon => 0.0
}

test "a heat of combustion agrees with Hess's law" {
  component = each(Component.all)
  hydrogens = F64(atoms(component, "H"))
  products = 393.51 * F64(atoms(component, "C"))
    + 285.83 / 2.0 * hydrogens
    + 296.81 * F64(atoms(component, "S"))

  // Burning at 15 °C and not 25 °C adds about 0.23 kJ/mol for each hydrogen atom.
  expected = products + formation_heat(component) + 0.23 * hydrogens
  expect (F64(component.heat.units) / 1000.0 - expected).abs() < 0.5
}

// This is a record, and not a second source. Change a figure here only together with the catalog,
// after comparing it with the standard. test/model.py takes its figures from this listing.
test "no figure has changed, in any digit" {
  expect report.catalog_text(Component.all) == """
    Component         Formula       g/mol  Gross kJ/mol
    methane           CH4       16.042460       891.510
    ethane            C2H6      30.069040      1562.140
    propane           C3H8      44.095620      2221.100
    n-butane          C4H10     58.122200      2879.760
    isobutane         C4H10     58.122200      2870.580
    n-pentane         C5H12     72.148780      3538.600
    isopentane        C5H12     72.148780      3531.680
    neopentane        C5H12     72.148780      3517.440
    n-hexane          C6H14     86.175360      4198.240
    n-heptane         C7H16    100.201940      4857.180
    n-octane          C8H18    114.228520      5516.010
    n-nonane          C9H20    128.255100      6175.820
    n-decane          C10H22   142.281680      6834.900
    ethylene          C2H4      28.053160      1412.120
    propylene         C3H6      42.079740      2059.430
    acetylene         C2H2      26.037280      1301.370
    cyclohexane       C6H12     84.159480      3956.020
    benzene           C6H6      78.111840      3302.900
    toluene           C7H8      92.138420      3949.830
    hydrogen          H2         2.015880       286.150
    carbon monoxide   CO        28.010100       282.910
    hydrogen sulfide  H2S       34.080880       562.380
    carbonyl sulfide  COS       60.075100       548.140
    ammonia           NH3       17.030520       383.510
    water             H2O       18.015280        44.431
    nitrogen          N2        28.013400         0.000
    carbon dioxide    CO2       44.009500         0.000
    oxygen            O2        31.998800         0.000
    helium            He         4.002602         0.000
    argon             Ar        39.948000         0.000
    """
}
