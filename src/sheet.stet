// A sheet as it's entered: a tolerance, and a line for each component.
import json { Json }
import ./catalog { Component }

// A number of percent or of moles. Nine places are enough for parts per trillion.
pub type Number = Decimal(9)
pub type Amount = Number where it >= 0

// In percent. A tolerance of 100 would pass a sheet that has no gas on it.
pub type Tolerance = Number where 0 <= it < 100

pub type Unit = percent | moles
pub data Share { amount: Amount, unit: Unit }
pub data Line { component: Component, share: Share }

// The units of a sheet's lines. If there are two, it has the number of the first line in each.
pub type Units = only(Unit) | both(percent_line: Int, moles_line: Int)

// Lines are numbered from 1, as the user sees them.
pub type EditError = no_such_line(number: Int) | duplicate(component: Component, number: Int)

pub fn EditError.message(self) -> Text {
  match self {
    :no_such_line(number) => "there's no line {number}"
    :duplicate(component, number) => {
      "{component.title} is already on line {number}; change it with \"edit {number} SHARE\""
    }
  }
}

pub type Sheet { pub tolerance: Tolerance, pub readonly lines: List<Line> }
  // No component is on two lines.
  // allow(slow-guard): a list that is longer than the catalog soon repeats, which ends the test.
  claim every i in 0..@lines.size {
    every j in 0..i { @lines[i].component != @lines[j].component }
  }

// A file that has a component twice, or an amount out of range, is refused as it's read.
pub Sheet is Json { is_saved = true }

pub fn Sheet.new() -> Sheet { Sheet { tolerance: 0.01, lines: [] } }

pub fn Sheet.add(edit self, line: Line) {
  claim fails == (old @lines).any(other => other.component == line.component)
  claim @lines == if succeeds { old @lines + [line] } else { old @lines }
  claim @tolerance == old @tolerance

  if @index_of(line.component) is some(index) {
    fail EditError.duplicate(line.component, index + 1)
  }

  @lines.push(line)
}

pub fn Sheet.line(self, number: Int) -> Line {
  claim if 1 <= number <= @lines.size { succeeds and result == @lines[number - 1] } else { fails }

  if not (1 <= number <= @lines.size) { fail EditError.no_such_line(number) }
  @lines[number - 1]
}

// A share of zero has a unit too, and an empty sheet counts as one in percent.
pub fn Sheet.units(self) -> Units {
  in_moles = @lines.find_where(line => line.share.unit == :moles) else return :only(:percent)
  in_percent = @lines.find_where(line => line.share.unit == :percent) else return :only(:moles)
  :both(in_percent + 1, in_moles + 1)
}

pub fn Sheet.replace(edit self, number: Int, line: Line) {
  claim succeeds
    == (1 <= number <= old @lines.size
      and every i, other in old @lines { i == number - 1 or other.component != line.component })
  claim @lines.size == old @lines.size and @tolerance == old @tolerance
  claim every i, now in @lines {
    now == if succeeds and i == number - 1 { line } else { (old @lines)[i] }
  }

  _ = @line(number)
  if @index_of(line.component) is some(index) and index != number - 1 {
    fail EditError.duplicate(line.component, index + 1)
  }

  @lines[number - 1] = line
}

// The lines below it move up.
pub fn Sheet.remove(edit self, number: Int) -> Line {
  claim succeeds == (1 <= number <= old @lines.size)
  claim @lines
    == if succeeds { (old @lines)[..number - 1] + (old @lines)[number..] } else { old @lines }
  claim @tolerance == old @tolerance

  _ = @line(number)
  @lines.remove(number - 1)
}

fn Sheet.index_of(self, component: Component) -> Size? {
  @lines.find_where(line => line.component == component)
}
