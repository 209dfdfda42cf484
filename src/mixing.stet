// Mixes one blend into another, and writes the mixture as a sheet in percent.
import big { Integer }
import ./blend { Blend, hundred_percent }
import ./catalog { Component }
import ./rounding
import ./sheet { Amount, Line, Number, Share, Sheet, Tolerance }

pub type Percent = Number where 0 <= it <= 100

// A component's mole fraction in each gas, over the Mixer's denominator.
data Row { component: Component, in_base: Integer, in_added: Integer }

// Two gases over a common denominator, which can take more than 128 bits. A search mixes them at
// 100,001 shares, so this holds all that doesn't depend on the share.
pub type Mixer { rows: List<Row>, denominator: Integer }

pub fn Mixer.new(base: Blend, added: Blend) -> Mixer {
  rows = components_of(base, added).map(component => Row {
    component,
    in_base: product(base.weight_of(component), added.whole),
    in_added: product(added.weight_of(component), base.whole),
  })

  Mixer { rows, denominator: product(base.whole, added.whole) }
}

// Returns a sheet that's `share` of the added gas, and the rest of the base.
pub fn Mixer.mix(self, share: Percent, tolerance: Tolerance) -> Sheet {
  rest = Int(hundred_percent) - share.units
  numerators = @rows.map(row => row.in_base.mul_int(rest).add(row.in_added.mul_int(share.units)))
  amounts = rounding.apportion(Size(hundred_percent), numerators, @denominator)

  var mixed = Sheet.new()
  mixed.tolerance = tolerance
  for index, row in @rows {
    amount = Amount.units(amounts[index])
    mixed.add(Line { component: row.component, share: Share { amount, unit: :percent } })
  }

  mixed
}

// The base's components in their order, and then the new ones in theirs.
fn components_of(base: Blend, added: Blend) -> List<Component> {
  own = base.parts.map(part => part.component)
  own + added.parts.map(part => part.component).filter(component => not own.has(component))
}

fn product(a: i128, b: i128) -> Integer { Integer.from_i128(a).mul(Integer.from_i128(b)) }
