// Finds the component that a partial name stands for.
import extra/fuzzy
import ./catalog { Component }

// Two letters are likelier to be a formula that the catalog lacks, such as Ne or NO, than the start
// of "neopentane" or "nonane".
const shortest_sure_prefix = 3

// Candidates come closest first. There may be just one, if the name only resembles it.
pub type Match = sure(Component) | candidates(List<Component>) | unknown

// Butane and pentane aren't here, since a gas analysis tells their isomers apart.
table other_name(component: Component) -> Str? {
  :isobutane        => "i-butane"
  :isopentane       => "i-pentane"
  :n_hexane         => "hexane"
  :n_heptane        => "heptane"
  :n_octane         => "octane"
  :n_nonane         => "nonane"
  :n_decane         => "decane"
  :ethylene         => "ethene"
  :propylene        => "propene"
  :acetylene        => "ethyne"
  :hydrogen_sulfide => "hydrogen sulphide"
  :carbonyl_sulfide => "carbonyl sulphide"
  _                 => none
}

// As a chromatograph's report has them.
table shorthands(component: Component) -> Str {
  :methane    => "C1"
  :ethane     => "C2"
  :propane    => "C3"
  :n_butane   => "nC4 C4"
  :isobutane  => "iC4 C4"
  :n_pentane  => "nC5 C5"
  :isopentane => "iC5 C5"
  :neopentane => "neoC5 C5"
  :n_hexane   => "nC6 C6"
  :n_heptane  => "nC7 C7"
  :n_octane   => "nC8 C8"
  :n_nonane   => "nC9 C9"
  :n_decane   => "nC10 C10"
  _           => ""
}

pub fn find(typed: Str) -> Match {
  // A component is only picked unasked if no other is spelled that way, or else begins that way.
  claim if result is :sure(picked) {
    (is_spelled(picked, typed) or begins_with(picked, typed)) and every other in Component.all {
      other == picked
        or not is_spelled(other, typed)
          and (is_spelled(picked, typed) or not begins_with(other, typed))
    }
  }

  // One or two letters only pick a component that's spelled that way.
  claim if result is :sure(picked) { is_spelled(picked, typed) or key(typed).size >= 3 }

  // A name that can only mean one component does pick it.
  claim every meant in Component.all {
    if not key(typed).is_empty() and is_only_meaning(meant, typed) { result == :sure(meant) }
  }

  if key(typed).is_empty() { return :unknown }

  exact = Component.all.filter(component => is_spelled(component, typed))
  proof no_repeats(component => is_spelled(component, typed))
  if exact is [only] { return :sure(only) }
  if not exact.is_empty() { return :candidates(exact) }

  begun = Component.all.filter(component => begins_with(component, typed))
  proof no_repeats(component => begins_with(component, typed))
  if begun is [only] and key(typed).size >= shortest_sure_prefix { return :sure(only) }

  closest = search(typed)
  if closest.is_empty() { :unknown } else { :candidates(closest) }
}

spec fn is_only_meaning(meant: Component, typed: Str) -> Bool {
  (is_spelled(meant, typed) or key(typed).size >= 3 and begins_with(meant, typed))
    and every other in Component.all {
      other == meant
        or not is_spelled(other, typed)
          and (is_spelled(meant, typed) or not begins_with(other, typed))
    }
}

// C6+ isn't in the catalog, so no part of its names stands for it, and a search doesn't offer it.
pub fn is_c6_plus(typed: Str) -> Bool {
  key(typed) is "c6+" | "c6plus" | "hexanes+" | "hexanesplus"
}

// Returns the components that have the typed letters in order, closest first.
pub fn search(typed: Str) -> List<Component> {
  query = fuzzy.query(key(typed))
  scored = Component.all.filter_map(component => {
    scores = spellings(component).filter_map(spelling => query.score(spelling.lower_ascii()))
    (component, try scores.max())
  })

  // The sort is stable, so ties keep the catalog's order.
  scored.sorted_by(((_, score)) => -i128(score)).map(((component, _)) => component)
}

fn is_spelled(component: Component, typed: Str) -> Bool {
  spellings(component).any(spelling => key(spelling) == key(typed))
}

// Formulas and shorthands are left out, because the start of one is another gas, as C2H is.
pub fn begins_with(component: Component, typed: Str) -> Bool {
  names(component).any(name => key(name).starts_with(key(typed)))
}

fn names(component: Component) -> List<Text> {
  var found: List<Text> = [component.title]
  if other_name(component) is some(name) { found.push(name) }
  found
}

fn spellings(component: Component) -> List<Text> {
  var found = names(component)
  found.push(component.formula)
  for shorthand in shorthands(component).words() { found.push(shorthand) }
  found
}

// Case, spaces and hyphens don't tell names apart.
fn key(name: Str) -> Text { name.lower_ascii().words().list().join("").replace("-", "") }

proof fn no_repeats(keep: fn(Component) -> Bool) {
  spec kept = Component.all.filter(keep)
  claim kept.size < 2 or kept[0] != kept[1]

  prove Component.all.all_distinct(component => component)
  prove kept.all_distinct(component => component)
}
