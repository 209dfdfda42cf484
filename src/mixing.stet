// Mixes one blend into another, and writes the mixture as a sheet in percent.
import big { Integer }
import ./blend { Blend, hundred_percent }
import ./catalog { Component }
import ./rounding
import ./sheet { Amount, Line, Number, Share, Sheet, Tolerance }

pub type Percent = Number where 0 <= it <= 100

// Returns a sheet that's `share` of the added gas, and the rest of the base.
pub fn mix(base: Blend, added: Blend, share: Percent, tolerance: Tolerance) -> Sheet {
  components = components_of(base, added)

  // Over a common denominator, the shares can take more than 128 bits.
  base_whole = Integer.from_i128(base.whole)
  added_whole = Integer.from_i128(added.whole)
  base_scale = added_whole.mul_int(Int(hundred_percent) - share.units)
  added_scale = base_whole.mul_int(share.units)
  numerators = components.map(component => {
    from_base = base_scale.mul(Integer.from_i128(base.weight_of(component)))
    from_base.add(added_scale.mul(Integer.from_i128(added.weight_of(component))))
  })

  amounts = rounding.apportion(Size(hundred_percent), numerators, base_whole.mul(added_whole))
  var mixed = Sheet.new()
  mixed.tolerance = tolerance
  for index, component in components {
    amount = Amount.units(amounts[index])
    mixed.add(Line { component, share: Share { amount, unit: :percent } })
  }

  mixed
}

// The base's components in their order, and then the new ones in theirs.
fn components_of(base: Blend, added: Blend) -> List<Component> {
  own = base.parts.map(part => part.component)
  own + added.parts.map(part => part.component).filter(component => not own.has(component))
}
