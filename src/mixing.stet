// Mixes one blend into another, and writes the mixture as a sheet in percent.
import big { Integer }
import ./blend { Blend, Part, hundred_percent, weight_in }
import ./catalog { Component }
import ./rounding { is_fair_rounding }
import ./sheet { Amount, Line, Number, Share, Sheet, Tolerance }

pub type Percent = Number where 0 <= it <= 100

// Whether the lines are a mixture that's `share` of the added gas, in billionths of a percent.
pub spec fn is_mixture(lines: [Line], base: Blend, added: Blend, share: Int) -> Bool {
  opaque

  whole = base.whole * added.whole
  losses = lines.map(
    line => exact_share(line.component, base, added, share) - line.share.amount.units * whole
  )
  lines.map(line => line.component) == in_order(base, added)
    and lines.all(line => line.share.unit == :percent)
    and lines.sum(line => line.share.amount.units) == 100_000_000_000
    and is_fair_rounding(losses, whole)
}

// A component's billionths of a percent in the exact mixture, times both gases' wholes.
spec fn exact_share(component: Component, base: Blend, added: Blend, share: Int) -> Int {
  weight_in(base.parts, component) * added.whole * (100_000_000_000 - share)
    + weight_in(added.parts, component) * base.whole * share
}

spec fn in_order(base: Blend, added: Blend) -> [Component] {
  own = base.parts.map(part => part.component)
  own + added.parts.map(part => part.component).filter(component => not own.has(component))
}

// A component's mole fraction in each gas, over the Mixer's denominator.
data Row { component: Component, in_base: Integer, in_added: Integer }

// Two gases over a common denominator, which can take more than 128 bits. A search mixes them at
// 100,001 shares, so this holds all that doesn't depend on the share.
pub type Mixer {
  pub readonly base: Blend,
  pub readonly added: Blend,
  pub readonly tolerance: Tolerance,
  rows: List<Row>,
  denominator: Integer,
}
  claim @denominator.value() == @base.whole * @added.whole and @denominator.value() > 0
  claim @rows.map(row => row.component) == in_order(@base, @added)
  claim @rows.all_distinct(row => row.component)
  claim every row in @rows {
    row.in_base.value() == weight_in(@base.parts, row.component) * @added.whole
      and row.in_added.value() == weight_in(@added.parts, row.component) * @base.whole
      and row.in_base.value() >= 0
      and row.in_added.value() >= 0
  }

  // The rows hold all of each gas.
  claim @rows.sum(row => row.in_base.value()) == @denominator.value()
  claim @rows.sum(row => row.in_added.value()) == @denominator.value()

pub fn Mixer.new(base: Blend, added: Blend, tolerance: Tolerance) -> Mixer {
  claim result.base == base and result.added == added and result.tolerance == tolerance

  components = components_of(base, added)
  rows = components.map(component => Row {
    component,
    in_base: product(base.weight_of(component), added.whole),
    in_added: product(added.weight_of(component), base.whole),
  })

  proof weights_add_up(components, base.parts)
  proof weights_add_up(components, added.parts)
  prove rows.map(row => row.component) == components
  prove rows.sum(row => weight_in(base.parts, row.component)) == base.whole
  prove rows.sum(row => weight_in(added.parts, row.component)) == added.whole
  proof sum_scaled(
    rows,
    added.whole,
    row => weight_in(base.parts, row.component),
    row => row.in_base.value(),
  )
  proof sum_scaled(
    rows,
    base.whole,
    row => weight_in(added.parts, row.component),
    row => row.in_added.value(),
  )
  Mixer { base, added, tolerance, rows, denominator: product(base.whole, added.whole) }
}

// Returns a sheet that's `share` of the added gas, and the rest of the base.
pub fn Mixer.mix(self, share: Percent) -> Sheet {
  claim succeeds and result.tolerance == @tolerance
  claim if succeeds { is_mixture(result.lines, @base, @added, share.units) }

  // The total is exactly 100%, and each share is within a billionth of the exact mixture's.
  spec whole = @base.whole * @added.whole
  claim if succeeds {
    result.lines.sum(line => line.share.amount.units) == 100_000_000_000
      and every line in result.lines {
        line.share.unit == :percent
          and -whole
            < exact_share(line.component, @base, @added, share.units)
              - line.share.amount.units * whole
            < whole
      }
  }

  rest = Int(hundred_percent) - share.units
  numerators = @rows.map(row => row.in_base.mul_int(rest).add(row.in_added.mul_int(share.units)))
  proof shares_add_up(@rows, numerators, rest, share.units)
  prove every i, row in @rows {
    numerators[i].value() == exact_share(row.component, @base, @added, share.units)
  }

  amounts = rounding.apportion(Size(hundred_percent), numerators, @denominator)

  var mixed = Sheet.new()
  mixed.tolerance = @tolerance
  for index, row in @rows {
    invariant mixed.lines.size == index and mixed.tolerance == @tolerance
    invariant every i, line in mixed.lines {
      line.component == @rows[i].component
        and line.share.unit == :percent
        and line.share.amount.units == amounts[i]
    }

    amount = Amount.units(amounts[index])
    mixed.add(Line { component: row.component, share: Share { amount, unit: :percent } })
  }

  prove mixed.lines.map(line => line.share.amount.units) == amounts
  spec losses = mixed.lines.map(
    line => exact_share(line.component, @base, @added, share.units)
      - line.share.amount.units * whole
  )
  prove losses == range_list(0, amounts.size)
    .map(i => numerators[i].value() - amounts[i] * @denominator.value())
  prove is_fair_rounding(losses, whole)
  mixed
}

// The base's components in their order, and then the new ones in theirs.
fn components_of(base: Blend, added: Blend) -> List<Component> {
  claim result == in_order(base, added) and result.all_distinct(component => component)

  // No line of either gas is lost.
  claim every part in base.parts { result.has(part.component) }
  claim every part in added.parts { result.has(part.component) }

  own = base.parts.map(part => part.component)
  own + added.parts.map(part => part.component).filter(component => not own.has(component))
}

fn product(a: i128, b: i128) -> Integer { Integer.from_i128(a).mul(Integer.from_i128(b)) }

// Looking up each component once counts all of a gas.
proof fn weights_add_up(components: [Component], parts: [Part]) {
  require components.all_distinct(component => component)
  require every part in parts { components.has(part.component) }
  claim components.sum(component => weight_in(parts, component)) == parts.sum(part => part.weight)

  if parts.size > 0 { weights_add_up(components, parts[..parts.size - 1]) }
}

proof fn shares_add_up(rows: [Row], numerators: [Integer], rest: Int, share: Int) {
  require rows.size == numerators.size
  require every i, row in rows {
    numerators[i].value() == row.in_base.value() * rest + row.in_added.value() * share
  }

  claim numerators.sum(numerator => numerator.value())
    == rows.sum(row => row.in_base.value()) * rest + rows.sum(row => row.in_added.value()) * share

  if rows.size > 0 {
    shares_add_up(rows[..rows.size - 1], numerators[..rows.size - 1], rest, share)
  }
}
