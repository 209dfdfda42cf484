// Reads a line typed at the console as a command.
import unicode
import ./sheet { Amount, Number, Share, Tolerance, Unit }
import ./storage

pub table Verb | word: Str   | arguments: Str      | summary: Str {
  add          | "add"       | "NAME SHARE"        | "add a line; the word \"add\" can be left out"
  change       | "edit"      | "LINE [NAME] SHARE" | "change a line's share, or its component too"
  remove       | "remove"    | "LINE"              | "remove a line"
  tolerance    | "tolerance" | "PERCENT"           | "set how far from 100% the shares may add up"
  show         | "show"      | ""                  | "list the sheet's lines"
  finish       | "finish"    | ""                  | "print the mole fractions and the gas's properties"
  catalog      | "catalog"   | "[NAME]"            | "list the components, or those like NAME"
  new          | "new"       | ""                  | "start an empty sheet"
  save         | "save"      | "[SHEET]"           | "save the sheet in this folder, as SHEET.sheet"
  overwrite    | "save!"     | "[SHEET]"           | "save it even if that replaces other work"
  open         | "open"      | "SHEET"             | "reopen a saved sheet"
  sheets       | "sheets"    | ""                  | "list the saved sheets"
  help         | "help"      | ""                  | "print this"
  quit         | "quit"      | ""                  | "leave the console"
}

pub type Command =
  | blank
  | add(name: Text, share: Share)
  | change(number: Int, name: Text?, share: Share)
  | remove(number: Int)
  | tolerance(Tolerance)
  | show
  | finish
  | catalog(name: Text)
  | new
  | save(name: storage.Name?, overwrites: Bool)
  | open(name: storage.Name)
  | sheets
  | help
  | quit

pub type SyntaxError =
  | usage(Verb)
  | not_understood
  | no_unit
  | bad_amount(Text)
  | bad_tolerance
  | bad_sheet_name

pub fn SyntaxError.message(self) -> Text {
  match self {
    :usage(verb) => "expected \"{verb.usage()}\""
    :not_understood => "expected a line such as \"methane 90%\", or a command from \"help\""
    :no_unit => "a share ends with its unit, as in \"90%\" or \"2.5 mol\""
    :bad_amount(typed) => {
      "\"{typed}\" isn't an amount: write a number from 0 to 9 billion, with up to 9 decimals"
    }
    :bad_tolerance => "a tolerance is at least 0% and below 100%, with up to 9 decimals"
    :bad_sheet_name => "a sheet's name can't have a slash, since it's kept in this folder"
  }
}

// "mol%" has to be tried before "%".
const unit_spellings: List<(Text, Unit)> = [
  ("mol%", :percent),
  ("mol %", :percent),
  ("%", :percent),
  ("percent", :percent),
  ("mol", :moles),
  ("mole", :moles),
  ("moles", :moles),
]

pub fn parse(typed: Str) -> Command {
  line = typed.words().list().join(" ")
  if line.is_empty() { return :blank }

  (first, after) = line.cut(' ')
  verb = Verb.named(first) else return parse_bare_line(line)
  rest = after else ""
  if verb.arguments.is_empty() and not rest.is_empty() { fail SyntaxError.usage(verb) }

  match verb {
    :add => {
      (some(name), share) = parse_entry(rest) else fail SyntaxError.usage(verb)
      :add(name, share)
    }
    :change => {
      (digits, some(entry)) = rest.cut(' ') else fail SyntaxError.usage(verb)
      number = digits.to_int() else fail SyntaxError.usage(verb)
      (name, share) = parse_entry(entry)
      :change(number, name, share)
    }
    :remove => :remove(rest.to_int() else fail SyntaxError.usage(verb))
    :tolerance => :tolerance(parse_tolerance(rest))
    :show => :show
    :finish => :finish
    :catalog => :catalog(rest)
    :new => :new
    :save | :overwrite => {
      name = if rest.is_empty() { none } else { some(parse_sheet_name(rest)) }
      :save(name, verb == :overwrite)
    }
    :open => if rest.is_empty() {
      fail SyntaxError.usage(verb)
    } else {
      :open(parse_sheet_name(rest))
    }
    :sheets => :sheets
    :help => :help
    :quit => :quit
  }
}

pub fn help_text() -> Text {
  var rows = List<List<Text>>()
  for verb in Verb.all { rows.push([verb.usage(), verb.summary]) }
  unicode.format_table(rows, [])
    + "A NAME may be partial, as in \"isob\" or \"co2\". A SHARE is like \"90%\" or \"2.5 mol\"."
}

pub fn Verb.named(word: Str) -> Verb? {
  Verb.all.first_where(verb => word.equals_no_case_ascii(verb.word))
}

fn Verb.usage(self) -> Text { "{@word} {@arguments}".trim_end() }

// A line that has no verb adds a component, unless it's more likely a mistyped command.
fn parse_bare_line(line: Str) -> Command {
  if not line.has(' ') or not line.bytes.any(byte => byte.is_digit()) {
    fail SyntaxError.not_understood
  }

  (some(name), share) = parse_entry(line) else fail SyntaxError.not_understood
  :add(name, share)
}

// Reads "[NAME] SHARE" from its end, since a name may have spaces and digits.
fn parse_entry(text: Str) -> (Text?, Share) {
  (spelling, unit) = unit_spellings.first_where(((ending, _)) => {
    text.lower_ascii().ends_with(ending)
  }) else fail SyntaxError.no_unit

  (before, after) = text[..text.size - spelling.size].trim_end().cut_last(' ')
  digits = after else before
  amount = parse_amount(digits) else fail SyntaxError.bad_amount(digits)
  (if after is none { none } else { before }, Share { amount, unit })
}

fn parse_amount(digits: Str) -> Amount? { Amount.of(try Number.read(digits)) }

fn parse_sheet_name(text: Str) -> storage.Name {
  storage.Name.of(text) else fail SyntaxError.bad_sheet_name
}

fn parse_tolerance(text: Str) -> Tolerance {
  if text.is_empty() { fail SyntaxError.usage(:tolerance) }
  percent = Number.read(text.trim_suffix("%").trim_end()) else fail SyntaxError.bad_tolerance
  Tolerance.of(percent) else fail SyntaxError.bad_tolerance
}
