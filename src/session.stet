// One sitting at the console: it runs each typed line against the sheet, and prints the answer.
import io
import ./blend
import ./commands { Command, SyntaxError }
import ./lookup
import ./report
import ./sheet { EditError, Line, Share, Sheet }

pub type Session {
  sheet: Sheet,
  pub readonly has_refused: Bool = false,
  pub readonly has_quit: Bool = false,
}

// Where a line goes once its component is known.
type Place = end | line(number: Int)

type Refused { message: Text }

pub fn Session.new() -> Session { Session { sheet: Sheet.new() } }

pub fn Session.enter(edit self, typed: Str) {
  @run(commands.parse(typed)) catch failure {
    @refuse(match failure {
      SyntaxError(mistake) => mistake.message()
      EditError(mistake) => edit_error_text(mistake)
      blend.Refusal(refusal) => report.refusal_text(@sheet, refusal)
      Refused(refused) => refused.message
    })
  }
}

fn Session.run(edit self, command: Command) {
  match command {
    :blank => {}
    :add(name, share) => @put_named(:end, name, share)
    :change(number, name, share) => {
      current = @sheet.line(number).component
      if name is some(typed) {
        @put_named(:line(number), typed, share)
      } else {
        @put(:line(number), Line { component: current, share })
      }
    }
    :remove(number) => {
      removed = @sheet.remove(number)
      @print_with_total("removed {report.line_text(number, removed)}")
    }
    :tolerance(tolerance) => {
      @sheet.tolerance = tolerance
      Console.print("tolerance {report.percent_text(tolerance.units)}")
    }
    :show => Console.print(report.sheet_text(@sheet))
    :finish => Console.print(report.blend_text(@sheet, blend.normalize(@sheet)))
    :catalog(name) => print_catalog(name)
    :help => Console.print(commands.help_text())
    :quit => @has_quit = true
  }
}

fn Session.put_named(edit self, place: Place, name: Str, share: Share) {
  match lookup.find(name) {
    :sure(component) => @put(place, Line { component, share })
    :candidates(closest) => {
      fail Refused { message: "\"{name}\" could be {closest.map(one => one.title).join(", ")}" }
    }
    :unknown => fail no_match(name)
  }
}

fn Session.put(edit self, place: Place, line: Line) {
  number = match place {
    :end => {
      @sheet.add(line)
      @sheet.lines.size
    }
    :line(existing) => {
      @sheet.replace(existing, line)
      existing
    }
  }

  @print_with_total(report.line_text(number, line))
}

fn Session.print_with_total(self, text: Str) {
  Console.print("{text} (total {report.total_text(@sheet)})")
}

fn Session.refuse(edit self, message: Str) {
  @has_refused = true
  _ = Stdout.flush()  // This keeps the two streams in order when they go to one file.
  io.print_error("error: {message}")
}

fn print_catalog(name: Str) {
  components = lookup.search(name)
  if components.is_empty() { fail no_match(name) }
  Console.print(report.catalog_text(components))
}

fn no_match(name: Str) -> Refused {
  Refused { message: "no component matches \"{name}\"; \"catalog\" lists them all" }
}

fn edit_error_text(mistake: EditError) -> Text {
  match mistake {
    :no_such_line(number) => "there's no line {number}"
    :duplicate(component, number) => {
      "{component.title} is already on line {number}; change it with \"edit {number} SHARE\""
    }
  }
}
