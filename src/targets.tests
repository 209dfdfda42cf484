import ./blend { Blend }
import ./catalog { Component }

fn share_in_methane(added: Component, figure: Figure, value: Amount) -> Percent {
  find_share(Mixer(Blend.pure(:methane), Blend.pure(added), 0), Target { figure, value })
}

test "a figure that's already on target takes nothing" {
  (figure, value): (Figure, Amount) =
    each((:wobbe, 50.663), (:heating, 37.704), (:density, 0.55385))
  expect share_in_methane(each(:nitrogen, :propane), figure, value) == 0
}

test "a figure can rise to its target" {
  expect share_in_methane(:isobutane, :density, 0.6) == 3.177
}

test "a figure that turns round is stopped the first time that it gets there" {
  expect share_in_methane(:hydrogen, :wobbe, 44) == 55.522
}

test "a target between two printed figures has to be passed" {
  expect share_in_methane(:nitrogen, :wobbe, 50.662999999)
    == share_in_methane(:nitrogen, :wobbe, 50.662)
  expect share_in_methane(:propane, :wobbe, 50.663000001)
    == share_in_methane(:propane, :wobbe, 50.664)
}

test "the last step is tried too" { expect share_in_methane(:n_decane, :heating, 289.065) == 100 }

test "a target that's out of reach gets the first of the nearest steps" {
  expect share_in_methane(:hydrogen, :wobbe, 40) fails OutOfReach { share: 81.293, .. }
  expect share_in_methane(:nitrogen, :wobbe, 60) fails OutOfReach { share: 0, .. }
}
