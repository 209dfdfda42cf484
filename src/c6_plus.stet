// Splits the "C6+" line of a gas analysis, which stands for hexane and everything heavier.
import ./sheet { Amount, Line, Share }

// Returns none if the share's ninth decimal isn't zero, since its tenth part would need rounding.
pub fn split(share: Share) -> List<Line>? {
  if share.amount.units % 10 != 0 { return none }

  tenth = share.amount.units / 10
  [
    Line { component: :n_hexane, share: Share { ..share, amount: Amount.units(6 * tenth) } },
    Line { component: :n_heptane, share: Share { ..share, amount: Amount.units(3 * tenth) } },
    Line { component: :n_octane, share: Share { ..share, amount: Amount.units(tenth) } },
  ]
}
