// Splits the "C6+" line of a gas analysis, which stands for hexane and everything heavier.
import ./catalog { Component }
import ./sheet { Amount, Line, Share }

// Returns none if the share's ninth decimal isn't zero, since its tenth part would need rounding.
pub fn split(share: Share) -> List<Line>? {
  claim (result is none) == (share.amount.units % 10 != 0)
  claim if result is some(lines) { is_split(lines, share) }

  // No gas is lost or made up, so a sheet that summed on paper still does.
  claim if result is some(lines) {
    lines.sum(line => line.share.amount.units) == share.amount.units
  }

  if share.amount.units % 10 != 0 { return none }

  tenth = share.amount.units / 10
  [
    Line { component: :n_hexane, share: Share { ..share, amount: Amount.units(6 * tenth) } },
    Line { component: :n_heptane, share: Share { ..share, amount: Amount.units(3 * tenth) } },
    Line { component: :n_octane, share: Share { ..share, amount: Amount.units(tenth) } },
  ]
}

pub spec fn is_split(lines: [Line], whole: Share) -> Bool {
  lines.size == 3
    and is_part(lines[0], :n_hexane, 60, whole)
    and is_part(lines[1], :n_heptane, 30, whole)
    and is_part(lines[2], :n_octane, 10, whole)
}

// Whether the line gives the component exactly that percentage of the whole, in the same unit.
spec fn is_part(line: Line, component: Component, percent: Int, whole: Share) -> Bool {
  line.component == component
    and line.share.unit == whole.unit
    and 100 * line.share.amount.units == percent * whole.amount.units
}
