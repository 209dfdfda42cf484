// One sitting at the console: it runs each typed line against the sheet, and prints the answer.
part session/c6_plus_line
part session/errors
part session/lines
part session/mixes
part session/pastes
part session/questions
part session/saving
part session/unmix
part session/unsaved

import io
import printf
import ./blend { Blend }
import ./c6_plus
import ./catalog { Component }
import ./commands { Command, Dose, SyntaxError }
import ./lookup
import ./mixing { Mixer, is_mixture }
import ./report
import ./sheet { EditError, Line, Share, Sheet, Tolerance }
import ./storage
import ./targets { OutOfReach }

pub type Session {
  is_interactive: Bool,
  sheet: Sheet,
  saved: storage.Saved? = none,
  question: Question? = none,
  before_mix: Sheet? = none,  // The sheet before the last mix, while that can be taken back.
  warned_about: Command? = none,  // The last command, if it would have discarded changes.
  pub readonly has_refused: Bool = false,  // Whether the last line got an error.
  pub readonly has_quit: Bool = false,
}

pub fn Session.new(is_interactive: Bool) -> Session {
  Session { is_interactive, sheet: Sheet.new() }
}

pub fn Session.enter(edit self, typed: Str) {
  // A line that's typed in place of an answer first gets an error for the line that was waiting.
  spec dropped = if (old @question) is not none and typed.trim().to_int() is none { 1 } else { 0 }

  // A line that's refused gets an error, and one that gets an error changes nothing.
  claim if Session.answer_or_run failed _ { io.print_error.calls.size > dropped }
  claim if io.print_error.calls.size > dropped {
    @sheet == old @sheet and @saved == old @saved and @has_quit == old @has_quit
  }

  claim if io.print_error.calls.size > dropped { @before_mix == old @before_mix }
  claim @has_refused == (io.print_error called)

  // What runs is what was typed, on the sheet as it stands.
  claim before Session.run(session, command) {
    commands.parse(typed) == command and session.sheet == old @sheet
  }

  claim before Session.choose(_, number) { typed.trim().to_int() == number }

  // Nothing but its own change is made to the sheet, before the command or after it.
  claim if typed.trim().to_int() is some(number) and not (io.print_error called) {
    is_choice(number, old @question, old @sheet, @sheet)
  }

  claim if typed.trim().to_int() is none
      and commands.parse(typed) returns command
      and io.print_error.calls.size == dropped {
    is_change_by(command, old @sheet, self)
  }

  // "unmix" brings back the lines from just before the last mix, once. It can't lose other work,
  // since any other change to the lines forgets them.
  claim if @before_mix != old @before_mix or @sheet.lines != old @sheet.lines {
    if Session.mix returned _ { @before_mix == old @sheet } else { @before_mix is none }
  }

  claim if Session.unmix returned _ {
    old @before_mix is some(earlier) and @sheet.lines == earlier.lines and @before_mix is none
  }

  // A saved sheet is mixed in as its file has it.
  claim every storage.open(opened) returned saved {
    if commands.parse(typed) is :mix(gas, dose) and io.print_error.calls.size == dropped {
      gas == :sheet(opened)
        and blend.normalize(saved.sheet) returns added
        and is_mixed(old @sheet, @sheet, added, dose)
    }
  }

  // The session remembers the file that it last read or wrote, and the sheet is the one it opened.
  // A sheet that's only mixed in doesn't count.
  claim every storage.open(_) returned saved {
    if commands.parse(typed) is :mix(_, _) {
      @saved == old @saved
    } else {
      @saved == saved and @sheet == saved.sheet
    }
  }

  claim every storage.save(_, _, _) returned saved { @saved == saved }
  claim every storage.overwrite(_, _) returned saved { @saved == saved }

  // At a terminal, the sheet is only discarded unwarned if nothing would be lost.
  claim before Session.run(_, command) {
    if old @is_interactive and command is :new | :open(_) | :quit and old @warned_about != command {
      if old @saved is some(saved) {
        saved.sheet == old @sheet
          and any io.read(path, _) returned contents { saved.is_file(path, contents) }
      } else {
        old @sheet == Sheet.new()
      }
    }
  }

  // A command only counts as warned about if this very line got the warning.
  claim if @warned_about is some(command) {
    commands.parse(typed) == command
      and last io.print_error(printed) returned _
      and printed.starts_with("error: the sheet has unsaved changes;")
  }

  // What's saved is this sheet, under the name that was typed or else its own.
  claim before storage.save(name, sheet, last) {
    commands.parse(typed) is :save(given, false)
      and name == (given else (old @saved)?.name)
      and sheet == old @sheet
      and last == old @saved
  }

  claim before storage.overwrite(name, sheet) {
    commands.parse(typed) is :save(given, true)
      and name == (given else (old @saved)?.name)
      and sheet == old @sheet
  }

  // "finish" prints the blend, or else the reason and no figures.
  claim if typed.trim().to_int() is none and commands.parse(typed) returns :finish {
    if blend.normalize(old @sheet) returns mixture {
      Console.print.calls.size == 1
        and last Console.print(printed) returned _
        and printed == report.blend_text(old @sheet, mixture)
    } else {
      Console.print never called
        and blend.normalize(old @sheet) fails refusal
        and last io.print_error(printed) returned _
        and printed == "error: {report.refusal_text(old @sheet, refusal)}"
    }
  }

  // No line gets figures for a sheet that has both units.
  claim before report.figures_text(_) {
    every line in (old @sheet).lines { line.share.unit == (old @sheet).lines[0].share.unit }
  }

  @has_refused = false
  @answer_or_run(typed) catch failure {
    @refuse(match failure {
      SyntaxError(mistake) => mistake.message()
      EditError(mistake) => mistake.message()
      blend.Refusal(refusal) => report.refusal_text(@sheet, refusal)
      storage.Problem(problem) => problem.message()
      io.Error(reason) => reason.unquoted()
      SessionError(mistake) => mistake.message()
    })
  }
}

// Anything but a number leaves a question unanswered, and runs as usual. So the sheet can't change
// while a question is open.
fn Session.answer_or_run(edit self, typed: Str) {
  warned_about = @warned_about.take()
  if typed.trim().to_int() is some(number) { return @choose(number) }
  @drop_question()

  command = commands.parse(typed)
  @warn_if_unsaved(command, warned_about)
  @run(command)
}

fn Session.run(edit self, command: Command) {
  claim if succeeds { is_change_by(command, old @sheet, self) }
  claim if succeeds and command is :open(name) {
    any storage.open(opened) returned saved { opened == name and @sheet == saved.sheet }
  }

  claim if succeeds and command is :mix(:sheet(_), _) { storage.open returned _ }
  claim if succeeds and command is :unmix { Session.unmix returned _ }

  // A save that's accepted has been written.
  claim if succeeds and command is :save(_, _) {
    storage.save returned _ or storage.overwrite returned _
  }

  match command {
    :blank => {}
    :add(name, share) if lookup.is_c6_plus(name) => @add_c6_plus(share)
    :add(name, share) => @apply_named(:put(:end, share), name)
    :change(number, name, share) => @change_line(number, name, share)
    :remove(number) => @remove_line(number)
    :mix(gas, dose) => @mix_gas(gas, dose)
    :unmix => @unmix()
    :tolerance(tolerance) => @set_tolerance(tolerance)
    :show => Console.print(report.sheet_text(@sheet))
    :finish => Console.print(report.blend_text(@sheet, blend.normalize(@sheet)))
    :catalog(name) => print_catalog(name)
    :new => @start_new_sheet()
    :save(name, overwrites) => @save(name, overwrites)
    :open(name) => @open(name)
    :sheets => print_sheets()
    :help => Console.print(commands.help_text())
    :quit => @has_quit = true
  }
}

fn print_catalog(name: Str) {
  components = lookup.search(name)
  if components.is_empty() { fail SessionError.no_match(name) }
  Console.print(report.catalog_text(components))
}

// Whether the command has made its own change to the sheet, and no other. What "open", "unmix" or a
// mix of a saved sheet brings in depends on more than the sheet, so those have claims of their own.
spec fn is_change_by(command: Command, was: Sheet, now: Session) -> Bool {
  match command {
    :add(name, share) if lookup.is_c6_plus(name) => is_c6_plus_added(was, now.sheet, share)
    :add(name, share) => is_applied_or_asked(was, now, :put(:end, share), name, lookup.find(name))
    :change(number, some(name), share) =>
      is_applied_or_asked(was, now, :put(:line(number), share), name, lookup.find(name))
    :change(number, none, share) => 1 <= number <= was.lines.size
      and is_put(was, now.sheet, :line(number), was.lines[number - 1].component, share)
    :remove(number) => 1 <= number <= was.lines.size
      and now.sheet.lines == was.lines.without(number - 1)
      and now.sheet.tolerance == was.tolerance
    :mix(:component(name), dose) =>
      is_applied_or_asked(was, now, :mix(dose), name, lookup.find(name))
    :mix(:sheet(_), _) | :unmix => now.sheet.tolerance == was.tolerance
    :tolerance(tolerance) => now.sheet.tolerance == tolerance and now.sheet.lines == was.lines
    :new => now.sheet.lines.is_empty() and now.sheet.tolerance == 0.01
    :open(_) => true
    :blank | :show | :finish | :catalog(_) | :save(_, _) | :sheets | :help | :quit =>
      now.sheet == was
  }
}

// Whether the waiting line got the candidate that has this number, and the share that was typed.
spec fn is_choice(number: Int, question: Question?, was: Sheet, now: Sheet) -> Bool {
  question is some(asked)
    and 1 <= number <= asked.candidates.size
    and is_applied(was, now, asked.purpose, asked.candidates[number - 1])
}

spec fn is_applied(was: Sheet, now: Sheet, purpose: Purpose, component: Component) -> Bool {
  match purpose {
    :put(place, share) => is_put(was, now, place, component, share)
    :mix(dose) => is_mixed(was, now, Blend.pure(component), dose)
  }
}

// Whether "finish" accepts `was`, and `now` is that with the share that was given or found mixed
// in.
spec fn is_mixed(was: Sheet, now: Sheet, added: Blend, dose: Dose) -> Bool {
  opaque

  now.tolerance == was.tolerance and blend.normalize(was) returns base and match dose {
    :share(share) => is_mixture(now.lines, base, added, share.units)
    :target(target) => Mixer(base, added, was.tolerance) returns _
      and targets.find_share(Mixer(base, added, was.tolerance), target) returns share
      and Mixer(base, added, was.tolerance).mix(share) returns mixed
      and now == mixed
  }
}

// Whether `now` is `was` with this line in its place, and no other change.
spec fn is_put(was: Sheet, now: Sheet, place: Place, component: Component, share: Share) -> Bool {
  line = Line { component, share }
  now.tolerance == was.tolerance and match place {
    :end => now.lines == was.lines + [line]
    :line(number) =>
      1 <= number <= was.lines.size and now.lines == was.lines.with_item_at(number - 1, line)
  }
}

// Whether `now` is `was` with the share's three lines at its end, and no other change.
spec fn is_c6_plus_added(was: Sheet, now: Sheet, share: Share) -> Bool {
  now.tolerance == was.tolerance
    and now.lines.size == was.lines.size + 3
    and now.lines[..was.lines.size] == was.lines
    and c6_plus.is_split(now.lines[was.lines.size..], share)
}

// Whether a component was used as the line asked if its name was sure, and otherwise asked about.
spec fn is_applied_or_asked(
  was: Sheet,
  now: Session,
  purpose: Purpose,
  name: Text,
  found: lookup.Match,
) -> Bool {
  match found {
    :sure(component) => is_applied(was, now.sheet, purpose, component)
    :candidates(candidates) => now.sheet == was
      and now.question == Question { purpose, name, candidates }
    :unknown => false
  }
}
