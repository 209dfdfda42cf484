// Finds how much of a gas brings a blend's heating value, density or Wobbe index to a target.
import ./blend
import ./mixing { Mixer, Percent }
import ./properties { Properties }
import ./sheet { Amount }

pub type Figure = wobbe | heating | density
pub data Target { figure: Figure, value: Amount }

// A search tries shares in steps of 0.001%.
const last_step = 100_000

// The first share that comes nearest to a target, and the figures that it gives.
pub data OutOfReach { share: Percent, figures: Properties }

// The figure that "finish" prints, in billionths.
spec fn printed(figure: Figure, figures: Properties) -> Int {
  match figure {
    :wobbe => figures.wobbe_index.units * 1_000_000
    :heating => figures.heating_value.units * 1_000_000
    :density => figures.relative_density.units * 10_000
  }
}

// Whether the figure is the target or past it, as seen from the figure at 0%.
spec fn reaches(target: Target, start: Properties, figures: Properties) -> Bool {
  from = printed(target.figure, start)
  now = printed(target.figure, figures)
  from >= target.value.units >= now or from <= target.value.units <= now
}

spec fn distance(target: Target, figures: Properties) -> Int {
  max(
    printed(target.figure, figures) - target.value.units,
    target.value.units - printed(target.figure, figures),
  )
}

// Whether this step misses the target by more than the nearest does, or by as much and no sooner.
spec fn misses(
  mixer: Mixer,
  target: Target,
  start: Properties,
  step: Int,
  nearest: OutOfReach,
) -> Bool {
  0 <= step <= 100_000
    and figures_at(mixer, Percent.units(step * 1_000_000)) returns figures
    and not reaches(target, start, figures)
    and (distance(target, figures) > distance(target, nearest.figures)
      or distance(target, figures) == distance(target, nearest.figures)
        and nearest.share.units <= step * 1_000_000)
}

// Returns the smallest share that gives the target or a figure past it. Every step is tried in
// turn, since a figure can turn round, and rounding makes it waver even where it doesn't.
pub fn find_share(mixer: Mixer, target: Target) -> Percent {
  // The share is a step that reaches the target, and no smaller step does.
  claim if succeeds {
    result.units % 1_000_000 == 0
      and figures_at(mixer, 0) returns start
      and figures_at(mixer, result) returns reached
      and reaches(target, start, reached)
      and every step in 0..result.units / 1_000_000 {
        figures_at(mixer, Percent.units(step * 1_000_000)) returns figures
          and not reaches(target, start, figures)
      }
  }

  // It only gives up if every step misses, and then it names the first that comes nearest.
  claim if fails {
    fails OutOfReach(nearest)
      and nearest.share.units % 1_000_000 == 0
      and figures_at(mixer, nearest.share) returns closest
      and closest == nearest.figures
      and figures_at(mixer, 0) returns start
      and every step in 0..=100_000 { misses(mixer, target, start, step, nearest) }
  }

  start = figures_at(mixer, 0)
  starts_above = target.excess(start) > 0
  var nearest = OutOfReach { share: 0, figures: start }
  for step in 0..last_step + 1 {
    invariant nearest.share.units % 1_000_000 == 0 and nearest.share.units <= step * 1_000_000
    invariant figures_at(mixer, nearest.share) returns closest and closest == nearest.figures
    invariant every earlier in 0..step { misses(mixer, target, start, earlier, nearest) }

    share = Percent.units(step * 1_000_000)
    figures = figures_at(mixer, share)
    excess = target.excess(figures)
    if excess == 0 or (excess > 0) != starts_above { return share }
    if excess.abs() < target.excess(nearest.figures).abs() {
      nearest = OutOfReach { share, figures }
    }
  }

  fail nearest
}

// These come from the rounded sheet, as they would for "finish".
fn figures_at(mixer: Mixer, share: Percent) -> Properties {
  // "finish" accepts every mixture, whatever its tolerance.
  claim succeeds

  // The search's claims name this function, so it's tied to what the claims on "finish" name.
  claim succeeds
    and mixer.mix(share) returns sheet
    and blend.normalize(sheet) returns mixture
    and result == Properties.of(mixture)

  Properties.of(blend.normalize(mixer.mix(share)))
}

// How far the printed figure is above the target, in billionths.
fn Target.excess(self, figures: Properties) -> i128 {
  claim result == printed(@figure, figures) - @value.units

  billionths = match @figure {
    :wobbe => i128(figures.wobbe_index.units) * 1_000_000
    :heating => i128(figures.heating_value.units) * 1_000_000
    :density => i128(figures.relative_density.units) * 10_000
  }

  billionths - @value.units
}
