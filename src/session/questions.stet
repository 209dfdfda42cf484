// Finds the component that a line names, and asks which is meant if that isn't sure.
part of session

// What to do with a component once it's known.
type Purpose = put(Place, Share) | mix(Dose)

// A line that's waiting for the user to choose its component.
type Question { purpose: Purpose, name: Text, candidates: List<Component> }

fn Session.apply_named(edit self, purpose: Purpose, name: Str) {
  claim if succeeds {
    is_applied_or_asked(old @sheet, self, purpose, name, lookup.find(name))
  }

  match lookup.find(name) {
    :sure(component) => @apply(purpose, component)
    :candidates(candidates) => {
      Console.print(report.candidates_text(name, candidates))
      @question = Question { purpose, name, candidates }
    }
    :unknown if lookup.is_c6_plus(name) => fail SessionError.c6_plus_as_one
    :unknown => fail SessionError.no_match(name)
  }
}

fn Session.choose(edit self, number: Int) {
  claim if succeeds { is_choice(number, old @question, old @sheet, @sheet) }
  claim other_changes_end_unmix(old self, self)

  question = copy @question else fail SyntaxError.not_understood
  if not (1 <= number <= question.candidates.size) {
    fail SessionError.not_listed(question.candidates.size)
  }

  @question = none
  @apply(question.purpose, question.candidates[number - 1])
}

// Gives up on the line that's waiting for a choice, if there is one.
fn Session.drop_question(edit self) {
  question = @question.take() else return
  @refuse(SessionError.nothing_chosen(question.name).message())
}

fn Session.apply(edit self, purpose: Purpose, component: Component) {
  claim if succeeds { is_applied(old @sheet, @sheet, purpose, component) }
  claim if fails { @sheet == old @sheet and @before_mix == old @before_mix }

  match purpose {
    :put(place, share) => @put(place, Line { component, share })
    :mix(dose) => @mix(Blend.pure(component), component.title, dose)
  }
}
