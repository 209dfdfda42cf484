import ./samples { moles, percent, sheet_of }
import ./sheet { Amount }

// Whether the lines' fractions are these numerators over this denominator.
fn has_fractions(lines: [Line], numerators: [Int], denominator: Int) -> Bool {
  blend = normalize(sheet_of(lines))
  blend.parts.map(part => part.weight * denominator) == numerators.map(n => blend.whole * n)
}

test "percent lines within the tolerance are scaled to one" {
  expect has_fractions([percent(:methane, 90), percent(:ethane, 10)], [9, 1], 10)
  thirds = [percent(:methane, 33.33), percent(:ethane, 33.33), percent(:argon, 33.33)]
  expect has_fractions(thirds, [1, 1, 1], 3)
}

test "moles needn't add up to anything" {
  expect has_fractions([moles(:methane, 2.5), moles(:ethane, 1), moles(:argon, 0)], [5, 2, 0], 7)
}

test "a sheet with both units is refused at the first line of each, whatever its shares" {
  share: Amount = each(0, 20, 100, 200)
  count: Amount = each(0, 3)
  lines = [
    moles(:methane, count),
    moles(:ethane, count),
    percent(:nitrogen, share),
    percent(:argon, 0),
  ]

  expect normalize(sheet_of(lines)) fails :mixed_units(3, 1)
  expect normalize(sheet_of(lines.reversed())) fails :mixed_units(1, 3)
}

test "the tolerance itself passes, and a billionth more doesn't" {
  expect has_fractions([percent(:methane, each(99.99, 100.01))], [1], 1)
  expect normalize(sheet_of([percent(:methane, 99.989999999)])) fails :outside_tolerance(
    -10_000_001
  )
  expect normalize(sheet_of([percent(:methane, 100.010000001)])) fails :outside_tolerance(
    10_000_001
  )
}

test "a sheet with no gas is 100% short, whatever its tolerance, unless it's in moles" {
  var sheet = Sheet.new()
  sheet.tolerance = 99.999999999
  expect normalize(sheet) fails :outside_tolerance(-100_000_000_000)
  sheet.add(percent(:methane, 0))
  expect normalize(sheet) fails :outside_tolerance(-100_000_000_000)
  sheet.replace(1, moles(:methane, 0))
  expect normalize(sheet) fails :zero_moles
}

test "the largest amounts don't overflow" {
  largest = Amount.units(Int.max_value())
  expect has_fractions(Component.all.map(one => moles(one, largest)), [1; 30], 30)
  expect normalize(
    sheet_of(Component.all.map(one => percent(one, largest)))
  ) fails :outside_tolerance(_)
}
