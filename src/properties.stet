// A blend's heating value, relative density and Wobbe index, for an ideal gas that's burned and
// metered at 15 °C and 101.325 kPa.
import big { Integer, is_rounded_quotient }
import ./blend { Blend }
import ./catalog { Component, GramsPerMole }

// These have as many places as are printed, so printing never rounds them again.
pub type MegajoulesPerCubicMeter = Decimal(3)
pub type RelativeDensity = Decimal(5)

const air_molar_mass: GramsPerMole = 28.96546

// p / RT, the kilomoles in a cubic meter, is 101.325 / (8.3144621 * 288.15). It turns J/mol into
// kJ/m³.
const molar_density_numerator = 101_325 * 1_000_000
const molar_density_denominator = 83_144_621 * 28_815

// In thousandths of a MJ/m³. No component has as much as 10,000 kJ/mol, which would be 423 MJ/m³.
const largest_heating_value = 423_000

pub type Properties {
  pub readonly heating_value: MegajoulesPerCubicMeter,
  pub readonly relative_density: RelativeDensity,
  pub readonly wobbe_index: MegajoulesPerCubicMeter,
}
  claim is_wobbe_index(@wobbe_index.units, @heating_value.units, @relative_density.units)

// Whether wobbe - ½ <= heat / √(density / 100,000) < wobbe + ½, in units of each one's last digit.
// It's squared and multiplied out, to keep to whole numbers.
spec fn is_wobbe_index(wobbe: Int, heat: Int, density: Int) -> Bool {
  low = max(2 * wobbe - 1, 0)
  high = 2 * wobbe + 1
  wobbe >= 0
    and heat >= 0
    and density > 0
    and low * low * density <= 4 * heat * heat * 100_000 < high * high * density
}

pub fn Properties.of(blend: Blend) -> Properties {
  // Each figure is its exact average by mole fraction, converted and then rounded once. The
  // constants are written out again, since a slip in their last digits seldom shows in a test.
  claim is_rounded_quotient(
    result.heating_value.units,
    blend.parts.sum(part => part.weight * part.component.heat.units) * 101_325_000_000,
    blend.whole * 83_144_621 * 28_815,
    :half_up,
  )
  claim is_rounded_quotient(
    result.relative_density.units,
    blend.parts.sum(part => part.weight * part.component.molar_mass.units) * 100_000,
    blend.whole * 28_965_460,
    :half_up,
  )

  prove every part in blend.parts {
    part.weight * part.component.heat.units <= 10_000_000 * part.weight
  }

  prove blend.parts.sum(part => part.weight * part.component.heat.units) <= 10_000_000 * blend.whole
  heat = scaled_mean(
    blend,
    component => component.heat.units,
    molar_density_numerator,
    molar_density_denominator,
  )
  density =
    scaled_mean(blend, component => component.molar_mass.units, 100_000, air_molar_mass.units)

  Properties {
    heating_value: MegajoulesPerCubicMeter.units(heat),
    relative_density: RelativeDensity.units(density),
    wobbe_index: MegajoulesPerCubicMeter.units(wobbe_index(heat, density)),
  }
}

// Averages a figure by mole fraction, multiplies it by a ratio, and only then rounds it.
fn scaled_mean(
  blend: Blend,
  figure: fn(Component) -> Int,
  numerator: Int,
  denominator: Int,
) -> Int {
  require denominator > 0
  claim is_rounded_quotient(
    result,
    blend.parts.sum(part => part.weight * figure(part.component)) * numerator,
    blend.whole * denominator,
    :half_up,
  )

  var sum = Integer.from_int(0)
  for part in blend.parts {
    sum = sum.add(Integer.from_i128(part.weight).mul_int(figure(part.component)))
  }

  divisor = Integer.from_i128(blend.whole).mul_int(denominator)
  mean = sum.mul_int(numerator).div_rounded(divisor, :half_up) else panic("the divisor isn't zero")
  mean.to_int() else panic("a mean is no more than the catalog's largest figure")
}

// This takes the rounded figures, so that a reader who divides the printed ones gets its answer.
fn wobbe_index(heat: Int, density: Int) -> Int {
  require 0 <= heat <= largest_heating_value, density > 0
  claim is_wobbe_index(result, heat, density)

  doubled = (4 * heat * heat * 100_000 / density).isqrt()
  (doubled + 1) / 2
}
