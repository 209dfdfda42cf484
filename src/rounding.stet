// Rounds exact shares to whole numbers that keep their total, by the largest remainder method.
// `Decimal.split_by_weights` does the same, but only for weights that fit in an Int.
import big { Integer }

// A share that has been rounded. `loss` is what that took from it, over the shares' denominator.
data Rounded { units: Int, loss: Integer }

// Each share is its numerator over the denominator, and together they're exactly `total`.
pub fn apportion(total: Size, numerators: [Integer], denominator: Integer) -> List<Int> {
  var shares = numerators.map(numerator => round_down(numerator, denominator))
  for _ in shares.sum(share => share.units)..total {
    edit share = shares[largest_loss(shares)]
    share.units += 1
    share.loss = share.loss.sub(denominator)
  }

  shares.map(share => share.units)
}

fn round_down(numerator: Integer, denominator: Integer) -> Rounded {
  division = numerator.div_rem_floor(denominator) else panic("the denominator isn't zero")
  units = division.quotient.to_int() else panic("a share is no more than the total")
  Rounded { units, loss: take division.remainder }
}

// Returns the position of the share that has lost most, or of the first in a tie.
fn largest_loss(shares: [Rounded]) -> Size {
  var largest = 0
  for index, share in shares {
    if share.loss.compare(shares[largest].loss) > 0 { largest = index }
  }

  largest
}
