// What the session's claims mean. Nothing here runs. `was` and `now` are from before and after a
// line.
part of session

// A line that's typed in place of an answer first gets an error for the line that was waiting.
spec fn dropped_questions(typed: Str, was: Session) -> Int {
  if was.question is not none and typed.trim().to_int() is none { 1 } else { 0 }
}

spec fn has_own_error(typed: Str, was: Session) -> Bool {
  io.print_error.calls.size > dropped_questions(typed, was)
}

spec fn is_accepted(typed: Str, was: Session) -> Bool {
  io.print_error.calls.size == dropped_questions(typed, was)
}

spec fn refused_line_changes_nothing(typed: Str, was: Session, now: Session) -> Bool {
  if has_own_error(typed, was) {
    now.sheet == was.sheet
      and now.saved == was.saved
      and now.before_mix == was.before_mix
      and now.has_quit == was.has_quit
  }
}

// What runs is what was typed, on the sheet as it stands.
spec fn runs_as_typed(typed: Str, was: Session, running: Session, command: Command) -> Bool {
  commands.parse(typed) returns parsed and parsed == command and running.sheet == was.sheet
}

// Nothing but its own change is made to the sheet, before the command or after it.
spec fn command_makes_only_its_change(typed: Str, was: Session, now: Session) -> Bool {
  if typed.trim().to_int() is none
      and commands.parse(typed) returns command
      and is_accepted(typed, was) {
    is_change_by(command, was.sheet, now)
  }
}

spec fn answer_makes_only_its_change(typed: Str, was: Session, now: Session) -> Bool {
  if typed.trim().to_int() is some(number) and not (io.print_error called) {
    is_choice(number, was.question, was.sheet, now.sheet)
  }
}

// "finish" prints the blend, or else the reason and no figures.
spec fn finish_prints_blend_or_reason(typed: Str, sheet: Sheet) -> Bool {
  if typed.trim().to_int() is none and commands.parse(typed) returns :finish {
    if blend.normalize(sheet) returns normalized {
      Console.print.calls.size == 1
        and last Console.print(printed) returned _
        and printed == report.blend_text(sheet, normalized)
    } else {
      Console.print never called
        and blend.normalize(sheet) fails refusal
        and last io.print_error(printed) returned _
        and printed == "error: {report.refusal_text(sheet, refusal)}"
    }
  }
}

spec fn has_one_unit(sheet: Sheet) -> Bool {
  every line in sheet.lines { line.share.unit == sheet.lines[0].share.unit }
}

// A saved sheet is mixed in as its file has it.
spec fn saved_sheet_is_mixed_in_from_file(typed: Str, was: Session, now: Session) -> Bool {
  every storage.open(opened) returned saved {
    commands.parse(typed) returns command
      and if command is :mix(gas, dose) and is_accepted(typed, was) {
        gas == :sheet(opened)
          and blend.normalize(saved.sheet) returns added
          and has_gas_mixed_in(was.sheet, now.sheet, added, dose)
      }
  }
}

// "unmix" can't lose other work, since any other change to the lines forgets those from before a
// mix.
spec fn other_changes_end_unmix(was: Session, now: Session) -> Bool {
  if now.before_mix != was.before_mix or now.sheet.lines != was.sheet.lines {
    if Session.mix returned _ { now.before_mix == was.sheet } else { now.before_mix is none }
  }
}

spec fn unmix_brings_back_lines_once(was: Session, now: Session) -> Bool {
  if Session.unmix returned _ {
    was.before_mix is some(earlier) and now.sheet.lines == earlier.lines and now.before_mix is none
  }
}

// What's saved is this sheet, under the name that was typed or else its own.
spec fn saves_as_typed(
  typed: Str,
  was: Session,
  name: storage.Name,
  sheet: Sheet,
  overwrites: Bool,
) -> Bool {
  commands.parse(typed) returns :save(given, insists)
    and insists == overwrites
    and name == (given else was.saved?.name)
    and sheet == was.sheet
}

// The sheet is then the one that was opened. A sheet that's only mixed in doesn't count.
spec fn remembers_opened_file(typed: Str, was: Session, now: Session) -> Bool {
  every storage.open(_) returned saved {
    commands.parse(typed) returns command
      and if command is :mix(_, _) {
        now.saved == was.saved
      } else {
        now.saved == saved and now.sheet == saved.sheet
      }
  }
}

spec fn remembers_saved_file(now: Session) -> Bool {
  every storage.save(_, _, _) returned saved { now.saved == saved }
    and every storage.overwrite(_, _) returned saved { now.saved == saved }
}

// At a terminal, the sheet is only discarded unwarned if it's new, or its file still holds it.
spec fn loses_nothing_unwarned(command: Command, was: Session) -> Bool {
  if was.is_interactive and command is :new | :open(_) | :quit and was.warned_about != command {
    if was.saved is some(saved) {
      saved.sheet == was.sheet
        and any io.read(path, _) returned contents { saved.is_file(path, contents) }
    } else {
      was.sheet == Sheet.new()
    }
  }
}

// A command only counts as warned about if this very line got the warning.
spec fn warning_counts_only_if_just_given(typed: Str, now: Session) -> Bool {
  if now.warned_about is some(command) {
    commands.parse(typed) returns parsed
      and parsed == command
      and last io.print_error(printed) returned _
      and printed.starts_with("error: the sheet has unsaved changes;")
  }
}

// Whether the command has made its own change to the sheet, and no other. What "open", "unmix" or a
// mix of a saved sheet brings in depends on more than the sheet, so those have claims of their own.
spec fn is_change_by(command: Command, was: Sheet, now: Session) -> Bool {
  match command {
    :add(name, share) if lookup.is_c6_plus(name) => is_c6_plus_added(was, now.sheet, share)
    :add(name, share) => is_applied_or_asked(was, now, :put(:end, share), name, lookup.find(name))
    :change(number, some(name), share) =>
      is_applied_or_asked(was, now, :put(:line(number), share), name, lookup.find(name))
    :change(number, none, share) => 1 <= number <= was.lines.size
      and is_put(was, now.sheet, :line(number), was.lines[number - 1].component, share)
    :remove(number) => 1 <= number <= was.lines.size
      and now.sheet.lines == was.lines.without(number - 1)
      and now.sheet.tolerance == was.tolerance
    :mix(:component(name), dose) =>
      is_applied_or_asked(was, now, :mix(dose), name, lookup.find(name))
    :mix(:sheet(_), _) | :unmix => now.sheet.tolerance == was.tolerance
    :tolerance(tolerance) => now.sheet.tolerance == tolerance and now.sheet.lines == was.lines
    :new => now.sheet.lines.is_empty() and now.sheet.tolerance == 0.01
    :open(_) => true
    :blank | :show | :finish | :catalog(_) | :save(_, _) | :sheets | :help | :quit =>
      now.sheet == was
  }
}

// Whether the waiting line got the candidate that has this number, and the share that was typed.
spec fn is_choice(number: Int, question: Question?, was: Sheet, now: Sheet) -> Bool {
  question is some(asked)
    and 1 <= number <= asked.candidates.size
    and is_applied(was, now, asked.purpose, asked.candidates[number - 1])
}

// Whether a component was used as the line asked if its name was sure, and otherwise asked about.
spec fn is_applied_or_asked(
  was: Sheet,
  now: Session,
  purpose: Purpose,
  name: Text,
  found: lookup.Match,
) -> Bool {
  match found {
    :sure(component) => is_applied(was, now.sheet, purpose, component)
    :candidates(candidates) => now.sheet == was
      and now.question == Question { purpose, name, candidates }
    :unknown => false
  }
}

spec fn is_applied(was: Sheet, now: Sheet, purpose: Purpose, component: Component) -> Bool {
  match purpose {
    :put(place, share) => is_put(was, now, place, component, share)
    :mix(dose) => has_gas_mixed_in(was, now, Blend.pure(component), dose)
  }
}

// Whether `now` is `was` with this line in its place, and no other change.
spec fn is_put(was: Sheet, now: Sheet, place: Place, component: Component, share: Share) -> Bool {
  line = Line { component, share }
  now.tolerance == was.tolerance and match place {
    :end => now.lines == was.lines + [line]
    :line(number) =>
      1 <= number <= was.lines.size and now.lines == was.lines.with_item_at(number - 1, line)
  }
}

// Whether `now` is `was` with the share's three lines at its end, and no other change.
spec fn is_c6_plus_added(was: Sheet, now: Sheet, share: Share) -> Bool {
  now.tolerance == was.tolerance
    and now.lines.size == was.lines.size + 3
    and now.lines[..was.lines.size] == was.lines
    and c6_plus.is_split(now.lines[was.lines.size..], share)
}

// Whether "finish" accepts `was`, and `now` is that with the share that was given or found mixed
// in.
spec fn has_gas_mixed_in(was: Sheet, now: Sheet, added: Blend, dose: Dose) -> Bool {
  opaque

  now.tolerance == was.tolerance and blend.normalize(was) returns base and match dose {
    :share(share) => is_mixture(now.lines, base, added, share.units)
    :target(target) => Mixer(base, added, was.tolerance) returns _
      and targets.find_share(Mixer(base, added, was.tolerance), target) returns share
      and Mixer(base, added, was.tolerance).mix(share) returns mixed
      and now == mixed
  }
}
