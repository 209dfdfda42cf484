// Builds sheets for other modules' tests.
import ./catalog { Component }
import ./sheet { Amount, Line, Share, Sheet }

pub fn percent(component: Component, amount: Amount) -> Line {
  Line { component, share: Share { amount, unit: :percent } }
}

pub fn moles(component: Component, amount: Amount) -> Line {
  Line { component, share: Share { amount, unit: :moles } }
}

pub fn sheet_of(lines: [Line]) -> Sheet {
  var built = Sheet.new()
  for line in lines { built.add(line) }
  built
}
