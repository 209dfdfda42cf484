// Normalizes a sheet to exact mole fractions, or says why it can't be.
import ./catalog { Component }
import ./sheet { Line, Sheet, Unit }

// Totals count billionths of a percent or of a mole, as an Amount's `units` do.
pub const hundred_percent: i128 = 100_000_000_000

// The total of a sheet that has the largest amount of every component.
const largest_total: i128 = i128(Int.max_value()) * Component.all.size

pub data Part { component: Component, weight: i128 }

// A part's mole fraction is its weight over `whole`.
pub type Blend { pub readonly parts: List<Part>, pub readonly whole: i128 }
  // No fraction is negative, and they add up to exactly one.
  claim @whole > 0 and @parts.sum(part => part.weight) == @whole
  claim every part in @parts { part.weight >= 0 }

  // No component has two parts.
  claim @parts.all_distinct(part => part.component)

pub fn Blend.pure(component: Component) -> Blend {
  claim result.parts == [Part { component, weight: 1 }]

  Blend { parts: [Part { component, weight: 1 }], whole: 1 }
}

pub spec fn weight_in(parts: [Part], component: Component) -> Int {
  parts.sum(part => if part.component == component { part.weight } else { 0 })
}

// This is zero if the blend doesn't have the component.
pub fn Blend.weight_of(self, component: Component) -> i128 {
  claim result == weight_in(@parts, component) and result >= 0

  @parts.sum(part => if part.component == component { part.weight } else { 0 })
}

// A gap is the total of the percent lines less 100%, so it's negative if they fall short.
pub type Gap = i128 where -hundred_percent <= it <= largest_total

pub type Refusal =
  | both_units(percent_line: Int, moles_line: Int)
  | outside_tolerance(gap: Gap)
  | zero_moles

pub spec fn is_in_moles(sheet: Sheet) -> Bool {
  sheet.lines.size > 0 and every line in sheet.lines { line.share.unit == :moles }
}

pub spec fn entered(lines: [Line], unit: Unit) -> Int {
  lines.sum(line => if line.share.unit == unit { line.share.amount.units } else { 0 })
}

pub fn total(lines: [Line], unit: Unit) -> i128 {
  claim result == entered(lines, unit) and result >= 0

  lines.sum(line => if line.share.unit == unit { i128(line.share.amount.units) } else { 0 })
}

pub fn normalize(sheet: Sheet) -> Blend {
  spec gap = entered(sheet.lines, :percent) - hundred_percent
  spec all_moles = entered(sheet.lines, :moles)
  spec is_within_tolerance = -sheet.tolerance.units <= gap <= sheet.tolerance.units
  spec has_both_units = sheet.lines.any(line => line.share.unit == :percent)
    and sheet.lines.any(line => line.share.unit == :moles)

  // A sheet is refused exactly when it has both units or doesn't sum, and the refusal says where.
  claim succeeds == (not has_both_units and (all_moles > 0 or is_within_tolerance))
  claim if has_both_units {
    fails Refusal.both_units(in_percent, in_moles)
      and is_first_in(:percent, in_percent, sheet.lines)
      and is_first_in(:moles, in_moles, sheet.lines)
  }

  claim if not has_both_units and not is_in_moles(sheet) and not is_within_tolerance {
    fails Refusal.outside_tolerance(named) and named == gap
  }

  claim if is_in_moles(sheet) and all_moles == 0 { fails Refusal.zero_moles }

  // Each line's fraction is its part of all that was entered.
  claim if succeeds {
    result.parts.size == sheet.lines.size and every i, line in sheet.lines {
      result.parts[i].component == line.component
        and result.parts[i].weight * entered(sheet.lines, line.share.unit)
          == line.share.amount.units * result.whole
    }
  }

  proof total_is_bounded(sheet, :percent)
  proof total_is_bounded(sheet, :moles)
  match sheet.units() {
    :both(percent_line, moles_line) => fail Refusal.both_units(percent_line, moles_line)
    :only(:moles) => if total(sheet.lines, :moles) == 0 { fail Refusal.zero_moles }
    :only(:percent) => {
      excess = total(sheet.lines, :percent) - hundred_percent
      if excess.abs() > sheet.tolerance.units { fail Refusal.outside_tolerance(excess) }
    }
  }

  parts = sheet.lines.map(line => {
    Part { component: line.component, weight: line.share.amount.units }
  })

  Blend { parts, whole: parts.sum(part => part.weight) }
}

// Whether the line with this number, counting from 1, is the first that's in the unit.
spec fn is_first_in(unit: Unit, number: Int, lines: [Line]) -> Bool {
  1 <= number <= lines.size
    and lines[number - 1].share.unit == unit
    and every i in 0..number - 1 { lines[i].share.unit != unit }
}

// No component is on two lines, so a sheet is no longer than the catalog.
proof fn total_is_bounded(sheet: Sheet, unit: Unit) {
  claim entered(sheet.lines, unit) <= largest_total

  pigeonhole_in_range(sheet.lines, line => Int(line.component), 0, Component.all.size)
  sum_bounds(
    sheet.lines,
    line => if line.share.unit == unit { line.share.amount.units } else { 0 },
    0,
    Int.max_value(),
  )
}
