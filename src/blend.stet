// Normalizes a sheet to exact mole fractions, or says why it can't be.
import ./catalog { Component }
import ./sheet { Line, Sheet, Unit }

// Totals count billionths of a percent or of a mole, as an Amount's `units` do.
pub const hundred_percent: i128 = 100_000_000_000

// The total of a sheet that has the largest amount of every component.
const largest_total: i128 = i128(Int.max_value()) * Component.all.size

pub data Part { component: Component, weight: i128 }

// A part's mole fraction is its weight over `whole`.
pub type Blend { pub readonly parts: List<Part>, pub readonly whole: i128 }
  // No fraction is negative, and they add up to exactly one.
  claim @whole > 0 and @parts.sum(part => part.weight) == @whole
  claim every part in @parts { part.weight >= 0 }

// A gap is the total of the percent lines less 100%, so it's negative if they fall short.
pub type Gap = i128 where -hundred_percent <= it <= largest_total
pub type Refusal = outside_tolerance(gap: Gap) | no_room_for_moles(gap: Gap)

spec fn entered(lines: [Line], unit: Unit) -> Int {
  lines.sum(line => if line.share.unit == unit { line.share.amount.units } else { 0 })
}

pub fn total(lines: [Line], unit: Unit) -> i128 {
  claim result == entered(lines, unit) and result >= 0

  lines.sum(line => if line.share.unit == unit { i128(line.share.amount.units) } else { 0 })
}

pub fn normalize(sheet: Sheet) -> Blend {
  spec gap = entered(sheet.lines, :percent) - hundred_percent
  spec all_moles = entered(sheet.lines, :moles)
  spec is_within_tolerance = -sheet.tolerance.units <= gap <= sheet.tolerance.units

  // A sheet is refused exactly when it doesn't sum, and the refusal has the gap.
  claim succeeds == if all_moles == 0 { is_within_tolerance } else { gap < 0 }
  claim if all_moles == 0 and not is_within_tolerance {
    fails Refusal.outside_tolerance(named) and named == gap
  }

  claim if all_moles > 0 and gap >= 0 { fails Refusal.no_room_for_moles(named) and named == gap }

  // Each line gets the fraction that it asked for.
  claim if succeeds {
    result.parts.size == sheet.lines.size and every i, line in sheet.lines {
      result.parts[i].component == line.component
        and is_fraction_of(line, sheet.lines, result.parts[i].weight, result.whole)
    }
  }

  proof total_is_bounded(sheet, :moles)
  percent = total(sheet.lines, :percent)
  moles = total(sheet.lines, :moles)
  excess = percent - hundred_percent
  if moles == 0 {
    if excess.abs() > sheet.tolerance.units { fail Refusal.outside_tolerance(excess) }
    return weigh(sheet.lines, per_percent: 1, per_mole: 0)
  }

  if excess >= 0 { fail Refusal.no_room_for_moles(excess) }
  weigh(sheet.lines, per_percent: moles, per_mole: -excess)
}

// Whether `weight / whole` is the line's mole fraction. With no moles on the sheet, that's its part
// of the percent that was entered. Otherwise a percent line is that much of the blend, and the
// lines in moles divide the rest.
spec fn is_fraction_of(line: Line, lines: [Line], weight: Int, whole: Int) -> Bool {
  amount = line.share.amount.units
  percent = entered(lines, :percent)
  moles = entered(lines, :moles)
  if moles == 0 { return weight * percent == amount * whole }
  match line.share.unit {
    :percent => weight * hundred_percent == amount * whole
    :moles => weight * moles * hundred_percent == amount * (hundred_percent - percent) * whole
  }
}

fn weigh(lines: [Line], per_percent: i128, per_mole: i128) -> Blend {
  spec whole = per_percent * entered(lines, :percent) + per_mole * entered(lines, :moles)
  proved require per_percent >= 0, per_mole >= 0, 0 < whole <= largest_total * hundred_percent
  proved require per_percent <= largest_total, per_mole <= hundred_percent
  proved require every line in lines {
    line.share.unit == :moles or per_percent == 1 or line.share.amount.units <= hundred_percent
  }

  claim result.whole == whole

  parts = lines.map(line => {
    scale = match line.share.unit {
      :percent => per_percent
      :moles => per_mole
    }

    Part { component: line.component, weight: scale * line.share.amount.units }
  })

  prove every part in parts { part.weight >= 0 }
  prove parts.sum(part => part.weight) == whole
  Blend { parts, whole: parts.sum(part => part.weight) }
}

// No component is on two lines, so a sheet is no longer than the catalog.
proof fn total_is_bounded(sheet: Sheet, unit: Unit) {
  claim entered(sheet.lines, unit) <= largest_total

  pigeonhole_in_range(sheet.lines, line => Int(line.component), 0, Component.all.size)
  sum_bounds(
    sheet.lines,
    line => if line.share.unit == unit { line.share.amount.units } else { 0 },
    0,
    Int.max_value(),
  )
}
