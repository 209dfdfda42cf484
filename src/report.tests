import ./blend { normalize }
import ./samples { moles, percent, sheet_of }

fn finished(lines: [Line]) -> Text {
  sheet = sheet_of(lines)
  blend_text(sheet, normalize(sheet) catch Refusal(refusal) { return refusal_text(sheet, refusal) })
}

test "a sheet lists its lines as they were entered" {
  expect sheet_text(Sheet.new()) == "(no lines)\ntotal 0%, tolerance 0.01%"
  expect sheet_text(sheet_of([moles(:methane, 20), percent(:helium, 0.000000001)])) == """
    1  methane        20 mol
    2  helium   0.000000001%
    total 0.000000001% and 20 mol, tolerance 0.01%
    """
}

test "a blend has rounded and exact fractions, and its three figures" {
  expect finished([moles(:methane, 2), moles(:ethane, 1), moles(:argon, 0)]) == """
    Normalized from 3 mol.

    Component  Mole fraction  Exactly
    methane         0.666667  2/3
    ethane          0.333333  1/3
    argon           0.000000  0

    Gross heating value  47.158 MJ/m³
    Relative density     0.71527
    Wobbe index          55.760 MJ/m³
    (ideal gas, burned and metered at 15 °C and 101.325 kPa)
    """
}

test "a sheet that has both units is told which lines differ" {
  expect finished([moles(:methane, 2), percent(:argon, 1.5)])
    == "line 2 is in percent and line 1 is in moles; give every line the same unit"
}

test "a refusal names the gap" {
  expect finished([percent(:methane, 97.5)])
    == "the shares add up to 97.5% (2.5% short of 100%), and the tolerance is 0.01%"
  expect finished([percent(:methane, 100.010000001)])
    == "the shares add up to 100.010000001% (0.010000001% over 100%), and the tolerance is 0.01%"
}
