import ./blend { normalize }
import ./samples { moles, percent, sheet_of }
import ./sheet { Amount, Line }

fn figures(lines: [Line]) -> Text {
  found = Properties.of(normalize(sheet_of(lines)))
  "{found.heating_value} {found.relative_density} {found.wobbe_index}"
}

// The expected figures were worked out apart from this program.
test "pure gases" {
  expect figures([percent(:methane, 100)]) == "37.704 0.55385 50.663"
  expect figures([percent(:nitrogen, 100)]) == "0.000 0.96713 0.000"
}

test "the Wobbe index follows the printed density, and not the unrounded one" {
  // The density is 0.069596…, which would give 45.874.
  expect figures([percent(:hydrogen, 100)]) == "12.102 0.06960 45.873"
}

test "the largest weights don't overflow" {
  largest = Amount.units(Int.max_value())
  expect figures(Component.all.map(one => moles(one, largest)))
    == figures(Component.all.map(one => moles(one, 1)))
}

test "the figures match a model in floating point" (amounts: Map<Component, u32>) {
  var lines = List<Line>(), count = 0.0, heat = 0.0, mass = 0.0
  for component, amount in amounts {
    lines.push(moles(component, Amount.units(amount)))
    count += F64(amount)
    heat += F64(amount) * F64(component.heat.units) / 1e3
    mass += F64(amount) * F64(component.molar_mass.units) / 1e6
  }

  if count == 0.0 { return }
  found = Properties.of(normalize(sheet_of(lines)))
  heating_value = F64(found.heating_value.units) / 1e3
  density = F64(found.relative_density.units) / 1e5
  liters_per_mole = 8.3144621 * 288.15 / 101.325

  // Each is within half of its last digit.
  expect (heating_value - heat / count / liters_per_mole).abs() < 0.00050001
  expect (density - mass / count / 28.96546).abs() < 0.0000050001
  expect (F64(found.wobbe_index.units) / 1e3 - heating_value / density.sqrt()).abs() < 0.00050001
}
