// Finds how much of a gas brings a blend's heating value, density or Wobbe index to a target.
import ./blend
import ./mixing { Mixer, Percent }
import ./properties { Properties }
import ./sheet { Amount }

pub type Figure = wobbe | heating | density
pub data Target { figure: Figure, value: Amount }

// A share, in steps of 0.001%.
const last_step = 100_000
type Step = Int where 0 <= it <= last_step

// The first share that comes nearest to a target, and the figures that it gives.
pub data OutOfReach { share: Percent, figures: Properties }

// Returns the smallest share that gives the target or a figure past it. Every step is tried in
// turn, since a figure can turn round, and rounding makes it waver even where it doesn't.
pub fn find_share(mixer: Mixer, target: Target) -> Percent {
  var nearest = OutOfReach { share: 0, figures: figures_at(mixer, 0) }
  starts_above = target.excess(nearest.figures) > 0
  for step in 0..last_step + 1 {
    figures = figures_at(mixer, step)
    excess = target.excess(figures)
    if excess == 0 or (excess > 0) != starts_above { return share_at(step) }
    if excess.abs() < target.excess(nearest.figures).abs() {
      nearest = OutOfReach { share: share_at(step), figures }
    }
  }

  fail nearest
}

fn share_at(step: Step) -> Percent { Percent.units(step * 1_000_000) }

// These come from the rounded sheet, as they would for "finish".
fn figures_at(mixer: Mixer, step: Step) -> Properties {
  Properties.of(blend.normalize(mixer.mix(share_at(step))))
}

// How far the printed figure is above the target, in billionths.
fn Target.excess(self, figures: Properties) -> i128 {
  printed = match @figure {
    :wobbe => i128(figures.wobbe_index.units) * 1_000_000
    :heating => i128(figures.heating_value.units) * 1_000_000
    :density => i128(figures.relative_density.units) * 10_000
  }

  printed - @value.units
}
