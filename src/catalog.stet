// The pure components that a sheet can name.

pub type GramsPerMole = Decimal(6)
pub type KilojoulesPerMole = Decimal(3)

// `heat` is the gross heat of combustion of the ideal gas at 15 °C. Water has one because a gross
// value counts the heat that it gives up as it condenses.
pub table Component | title: Str | formula: Str | molar_mass: GramsPerMole
    | heat: KilojoulesPerMole {
  methane          | "methane"          | "CH4"    | 16.04246  | 891.51
  ethane           | "ethane"           | "C2H6"   | 30.06904  | 1562.14
  propane          | "propane"          | "C3H8"   | 44.09562  | 2221.10
  n_butane         | "n-butane"         | "C4H10"  | 58.12220  | 2879.76
  isobutane        | "isobutane"        | "C4H10"  | 58.12220  | 2870.58
  n_pentane        | "n-pentane"        | "C5H12"  | 72.14878  | 3538.60
  isopentane       | "isopentane"       | "C5H12"  | 72.14878  | 3531.68
  neopentane       | "neopentane"       | "C5H12"  | 72.14878  | 3517.44
  n_hexane         | "n-hexane"         | "C6H14"  | 86.17536  | 4198.24
  n_heptane        | "n-heptane"        | "C7H16"  | 100.20194 | 4857.18
  n_octane         | "n-octane"         | "C8H18"  | 114.22852 | 5516.01
  n_nonane         | "n-nonane"         | "C9H20"  | 128.25510 | 6175.82
  n_decane         | "n-decane"         | "C10H22" | 142.28168 | 6834.90
  ethylene         | "ethylene"         | "C2H4"   | 28.05316  | 1412.12
  propylene        | "propylene"        | "C3H6"   | 42.07974  | 2059.43
  acetylene        | "acetylene"        | "C2H2"   | 26.03728  | 1301.37
  cyclohexane      | "cyclohexane"      | "C6H12"  | 84.15948  | 3956.02
  benzene          | "benzene"          | "C6H6"   | 78.11184  | 3302.90
  toluene          | "toluene"          | "C7H8"   | 92.13842  | 3949.83
  hydrogen         | "hydrogen"         | "H2"     | 2.01588   | 286.15
  carbon_monoxide  | "carbon monoxide"  | "CO"     | 28.0101   | 282.91
  hydrogen_sulfide | "hydrogen sulfide" | "H2S"    | 34.08088  | 562.38
  carbonyl_sulfide | "carbonyl sulfide" | "COS"    | 60.0751   | 548.14
  ammonia          | "ammonia"          | "NH3"    | 17.03052  | 383.51
  water            | "water"            | "H2O"    | 18.01528  | 44.431
  nitrogen         | "nitrogen"         | "N2"     | 28.0134   | 0
  carbon_dioxide   | "carbon dioxide"   | "CO2"    | 44.0095   | 0
  oxygen           | "oxygen"           | "O2"     | 31.9988   | 0
  helium           | "helium"           | "He"     | 4.002602  | 0
  argon            | "argon"            | "Ar"     | 39.948    | 0
}
