// Rounds exact shares to whole numbers that keep their total, by the largest remainder method.
// `Decimal.split_by_weights` does the same, but only for weights that fit in an Int.
import big { Integer }

// A share that has been rounded. `loss` is what that took from it, over the shares' denominator.
data Rounded { units: Int, loss: Integer }

// Whether each share was rounded down, and then gained at most one, and those that gained had lost
// more than the rest, or as much and come earlier. `losses` are what's left, over the denominator.
pub spec fn is_fair_rounding(losses: [Int], denominator: Int) -> Bool {
  every i, loss in losses {
    -denominator < loss < denominator and every j, other in losses {
      if loss < 0 <= other {
        loss + denominator > other or loss + denominator == other and i < j
      }
    }
  }
}

// Each share is its numerator over the denominator, and together they're exactly `total`.
pub fn apportion(total: Size, numerators: [Integer], denominator: Integer) -> List<Int> {
  spec whole = denominator.value()
  proved require whole > 0, every numerator in numerators { numerator.value() >= 0 }
  proved require numerators.sum(numerator => numerator.value()) == total * whole
  claim result.size == numerators.size and result.sum() == total
  claim every units in result { units >= 0 }
  claim is_fair_rounding(
    range_list(0, result.size).map(i => numerators[i].value() - result[i] * whole),
    whole,
  )

  var shares = numerators.map(numerator => round_down(numerator, denominator))
  prove every i, share in shares {
    share.units * whole + share.loss.value() == numerators[i].value()
  }

  proof parts_add_up(shares, numerators, whole)
  prove shares.sum(share => share.units) * whole + shares.sum(share => share.loss.value())
    == total * whole
  prove shares.sum(share => share.loss.value()) >= 0
  prove shares.sum(share => share.units) <= total
  for given in shares.sum(share => share.units)..total {
    invariant shares.size == numerators.size and shares.sum(share => share.units) == given
    invariant shares.sum(share => share.loss.value()) == (total - given) * whole
    invariant every i, share in shares {
      share.units >= 0 and share.units * whole + share.loss.value() == numerators[i].value()
    }

    invariant is_fair_rounding(shares.map(share => share.loss.value()), whole)

    prove shares.sum(share => share.loss.value()) > 0
    prove any share in shares { share.loss.value() > 0 }
    edit share = shares[largest_loss(shares)]
    share.units += 1
    share.loss = share.loss.sub(denominator)
  }

  prove shares.sum(share => share.units) == total
  rounded = shares.map(share => share.units)
  prove rounded.sum() == total
  prove shares.map(share => share.loss.value())
    == range_list(0, rounded.size).map(i => numerators[i].value() - rounded[i] * whole)
  rounded
}

fn round_down(numerator: Integer, denominator: Integer) -> Rounded {
  proved require numerator.value() >= 0, denominator.value() > 0
  claim result.units * denominator.value() + result.loss.value() == numerator.value()
  claim result.units >= 0 and 0 <= result.loss.value() < denominator.value()

  division = numerator.div_rem_floor(denominator) else panic("the denominator isn't zero")
  units = division.quotient.to_int() else panic("a share is no more than the total")
  Rounded { units, loss: take division.remainder }
}

// Returns the position of the share that has lost most, or of the first in a tie.
fn largest_loss(shares: [Rounded]) -> Size {
  proved require not shares.is_empty()
  claim is_first_largest(result, shares, shares.size)

  var largest = 0
  for index, share in shares {
    if share.loss.compare(shares[largest].loss) > 0 { largest = index }
  }

  largest
}

// Whether, of the first `count` shares, none lost more than this one, and none before it as much.
spec fn is_first_largest(at: Int, shares: [Rounded], count: Int) -> Bool {
  0 <= at < shares.size and count <= shares.size and every i in 0..count {
    shares[i].loss.value() < shares[at].loss.value()
      or shares[i].loss.value() == shares[at].loss.value() and at <= i
  }
}

proof fn parts_add_up(shares: [Rounded], numerators: [Integer], whole: Int) {
  require shares.size == numerators.size
  require every i, share in shares {
    share.units * whole + share.loss.value() == numerators[i].value()
  }

  claim shares.sum(share => share.units) * whole + shares.sum(share => share.loss.value())
    == numerators.sum(numerator => numerator.value())

  if shares.size > 0 {
    parts_add_up(shares[..shares.size - 1], numerators[..shares.size - 1], whole)
  }
}
