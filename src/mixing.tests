import ./blend { normalize }
import ./samples { moles, percent, sheet_of }

fn mixed(base: [Line], added: [Line], share: Percent) -> List<Line> {
  Mixer(normalize(sheet_of(base)), normalize(sheet_of(added)), 0.01).mix(share).lines
}

test "a pure gas takes its share, and the rest keep their proportions" {
  base = normalize(sheet_of([percent(:methane, 90), percent(:ethane, 10)]))
  sheet = Mixer(base, Blend.pure(:hydrogen), 0.5).mix(20)
  expect sheet.lines == [percent(:methane, 72), percent(:ethane, 8), percent(:hydrogen, 20)]
  expect sheet.tolerance == 0.5
}

test "each gas is normalized first, and a component of both gets one line" {
  base = [moles(:methane, 3), moles(:ethane, 1)]
  added = [percent(:argon, 49.995), percent(:methane, 49.995)]
  expect mixed(base, added, 20)
    == [percent(:methane, 70), percent(:ethane, 20), percent(:argon, 10)]
}

test "lines of zero are kept from both, even at 0% and 100%" {
  base = [moles(:water, 0), moles(:methane, 1)]
  added = [moles(:helium, 0), moles(:argon, 1)]
  (share, rest): (Percent, Percent) = each((0, 100), (100, 0))
  expect mixed(base, added, share)
    == [percent(:water, 0), percent(:methane, rest), percent(:helium, 0), percent(:argon, share)]
}

test "the lines that lost most gain a billionth, the earlier first in a tie" {
  thirds = [moles(:methane, 1), moles(:ethane, 1), moles(:argon, 1)]
  expect mixed(thirds, [moles(:helium, 1)], 50).map(line => line.share.amount.units)
    == [16_666_666_667, 16_666_666_667, 16_666_666_666, 50_000_000_000]
  expect mixed([moles(:methane, 1), moles(:ethane, 2)], thirds, 0)
      .map(line => line.share.amount.units)
    == [33_333_333_333, 66_666_666_667, 0]
}

test "the largest amounts don't overflow, and their last digits still count" {
  lines = Component.all.map(one => moles(one, Amount.units(Int.max_value() - 29 + Int(one))))
  expect mixed(lines, lines.reversed(), 33.333333333).map(line => line.share.amount.units)
    == List.filled(20, 3_333_333_333) + List.filled(10, 3_333_333_334)
}
