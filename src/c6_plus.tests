import ./samples { moles, percent }
import ./sheet { Unit }

test "a share is split 60, 30 and 10, in its own unit" {
  expect split(Share { amount: 0.05, unit: :percent })
    == [percent(:n_hexane, 0.03), percent(:n_heptane, 0.015), percent(:n_octane, 0.005)]
  expect split(Share { amount: 0, unit: :moles })
    == [moles(:n_hexane, 0), moles(:n_heptane, 0), moles(:n_octane, 0)]
}

test "the largest share doesn't overflow" {
  expect split(Share { amount: 9223372036.8547758, unit: :moles }) == [
    moles(:n_hexane, 5534023222.11286548),
    moles(:n_heptane, 2767011611.05643274),
    moles(:n_octane, 922337203.68547758),
  ]
}

test "a share that has a ninth decimal isn't split" {
  amount = Amount.units(each(0, 123_456_780) + each(1..=9))
  expect split(Share { amount, unit: each(Unit.all) }) is none
}
