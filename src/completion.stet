// What Tab offers at the prompt.
import extra/term_ui { Completions }
import ./catalog { Component }
import ./commands { Verb }
import ./lookup

// Completes the text before the cursor: a command, or a component's name wherever one can stand.
pub fn complete(before: Str) -> Completions {
  // The editor only lists several candidates, but puts a lone one in place of the text, unasked.
  claim if result.candidates is [only] {
    result.start <= before.size and is_meant_by(before[result.start..], only)
  }

  line = before.trim_start()
  typed = name_in(line) else return Completions { start: before.size, candidates: [] }
  var candidates = List<Text>()
  if typed == line {
    for verb in Verb.all {
      if verb.word.starts_with(typed.lower_ascii()) { candidates.push(verb.word) }
    }
  }

  for component in Component.all {
    if component.title.starts_with(typed.lower_ascii()) { candidates.push(component.title) }
  }

  if candidates.is_empty() { candidates = looser_names(typed) }
  Completions { start: before.size - typed.size, candidates }
}

// Whether the text is the word's start, or the word is a component that the text picks or begins.
spec fn is_meant_by(typed: Str, word: Str) -> Bool {
  word.starts_with(typed.lower_ascii()) or any component in Component.all {
    word == component.title
      and (lookup.find(typed) == :sure(component) or lookup.begins_with(component, typed))
  }
}

// Returns the end of the line from where a name would start, or none if its command takes no name.
fn name_in(line: Str) -> Str? {
  (first, some(rest)) = line.cut(' ') else return line
  match Verb.named(first) else return line {
    :add | :mix | :catalog => rest.trim_start()
    :change => (try rest.trim_start().cut(' ').1).trim_start()
    else => none
  }
}

// For text that begins no command or title, such as a formula, a shorthand or a misspelling.
fn looser_names(typed: Str) -> List<Text> {
  match lookup.find(typed) {
    :sure(component) => [component.title]
    // The editor would put a lone candidate in place of the text, unasked. That's right if the text
    // begins one of its names, but would turn "neon", which the catalog lacks, into "neopentane".
    :candidates([only]) if not lookup.begins_with(only, typed) => []
    :candidates(closest) => closest.map(component => "{component.title}")
    :unknown => []
  }
}
