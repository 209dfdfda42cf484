// One sitting at the console: it runs each typed line against the sheet, and prints the answer.
part session/c6_plus_line
part session/errors
part session/lines
part session/mixes
part session/pastes
part session/questions
part session/rules
part session/saving
part session/unmix
part session/unsaved

import io
import printf
import ./blend { Blend }
import ./c6_plus
import ./catalog { Component }
import ./commands { Command, Dose, SyntaxError }
import ./lookup
import ./mixing { Mixer, is_mixture }
import ./report
import ./sheet { EditError, Line, Share, Sheet, Tolerance }
import ./storage
import ./targets { OutOfReach }

pub type Session {
  is_interactive: Bool,
  sheet: Sheet,
  saved: storage.Saved? = none,
  question: Question? = none,
  before_mix: Sheet? = none,  // The sheet before the last mix, while that can be taken back.
  warned_about: Command? = none,  // The last command, if it would have discarded changes.
  pub readonly has_refused: Bool = false,  // Whether the last line got an error.
  pub readonly has_quit: Bool = false,
}

pub fn Session.new(is_interactive: Bool) -> Session {
  Session { is_interactive, sheet: Sheet.new() }
}

pub fn Session.enter(edit self, typed: Str) {
  // Each rule that's named here is spelled out in session/rules.stet.
  spec was = old self

  // Errors
  claim @has_refused == (io.print_error called)
  claim if Session.answer_or_run failed _ { has_own_error(typed, was) }
  claim refused_line_changes_nothing(typed, was, self)

  // Commands and answers
  claim before Session.run(session, command) { runs_as_typed(typed, was, session, command) }
  claim before Session.choose(_, number) { typed.trim().to_int() == number }
  claim command_makes_only_its_change(typed, was, self)
  claim answer_makes_only_its_change(typed, was, self)

  // Figures
  claim finish_prints_blend_or_reason(typed, was.sheet)
  claim before report.figures_text(_) { has_one_unit(was.sheet) }

  // Mixing
  claim saved_sheet_is_mixed_in_from_file(typed, was, self)
  claim other_changes_end_unmix(was, self)
  claim unmix_brings_back_lines_once(was, self)

  // Saving and opening
  claim before storage.save(name, sheet, last) {
    saves_as_typed(typed, was, name, sheet, overwrites: false) and last == was.saved
  }

  claim before storage.overwrite(name, sheet) {
    saves_as_typed(typed, was, name, sheet, overwrites: true)
  }

  claim remembers_opened_file(typed, was, self)
  claim remembers_saved_file(self)

  // The unsaved warning
  claim before Session.run(_, command) { loses_nothing_unwarned(command, was) }
  claim warning_counts_only_if_just_given(typed, self)

  @has_refused = false
  @answer_or_run(typed) catch failure {
    @refuse(match failure {
      SyntaxError(mistake) => mistake.message()
      EditError(mistake) => mistake.message()
      blend.Refusal(refusal) => report.refusal_text(@sheet, refusal)
      storage.Problem(problem) => problem.message()
      io.Error(reason) => reason.unquoted()
      SessionError(mistake) => mistake.message()
    })
  }
}

// Anything but a number leaves a question unanswered, and runs as usual. So the sheet can't change
// while a question is open.
fn Session.answer_or_run(edit self, typed: Str) {
  warned_about = @warned_about.take()
  if typed.trim().to_int() is some(number) { return @choose(number) }
  @drop_question()

  command = commands.parse(typed)
  @warn_if_unsaved(command, warned_about)
  @run(command)
}

fn Session.run(edit self, command: Command) {
  claim if succeeds { is_change_by(command, old @sheet, self) }
  claim if succeeds and command is :open(name) {
    any storage.open(opened) returned saved { opened == name and @sheet == saved.sheet }
  }

  claim if succeeds and command is :mix(:sheet(_), _) { storage.open returned _ }
  claim if succeeds and command is :unmix { Session.unmix returned _ }
  claim other_changes_end_unmix(old self, self)

  // A save that's accepted has been written.
  claim if succeeds and command is :save(_, _) {
    storage.save returned _ or storage.overwrite returned _
  }

  match command {
    :blank => {}
    :add(name, share) if lookup.is_c6_plus(name) => @add_c6_plus(share)
    :add(name, share) => @apply_named(:put(:end, share), name)
    :change(number, name, share) => @change_line(number, name, share)
    :remove(number) => @remove_line(number)
    :mix(gas, dose) => @mix_gas(gas, dose)
    :unmix => @unmix()
    :tolerance(tolerance) => @set_tolerance(tolerance)
    :show => Console.print(report.sheet_text(@sheet))
    :finish => Console.print(report.blend_text(@sheet, blend.normalize(@sheet)))
    :catalog(name) => print_catalog(name)
    :new => @start_new_sheet()
    :save(name, overwrites) => @save(name, overwrites)
    :open(name) => @open(name)
    :sheets => print_sheets()
    :help => Console.print(commands.help_text())
    :quit => @has_quit = true
  }
}

fn print_catalog(name: Str) {
  components = lookup.search(name)
  if components.is_empty() { fail SessionError.no_match(name) }
  Console.print(report.catalog_text(components))
}
