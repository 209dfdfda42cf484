// Reads a line typed at the console as a command.
import unicode
import ./mixing { Percent }
import ./sheet { Amount, Number, Share, Tolerance, Unit }
import ./storage
import ./targets { Figure, Target }

// The command "edit" is called `change` in the code, because `edit` is a reserved word in Stet.
pub table Verb | word: Str   | arguments: Str      | summary: Str {
  add          | "add"       | "NAME SHARE"        | "add a line; the word \"add\" can be left out"
  change       | "edit"      | "LINE [NAME] SHARE" | "change a line's share, or its component too"
  remove       | "remove"    | "LINE"              | "remove a line"
  mix          | "mix"       | "GAS PERCENT"       | "mix in another gas, as that share of the result"
  unmix        | "unmix"     | ""                  | "bring back the lines from before the last mix"
  tolerance    | "tolerance" | "PERCENT"           | "set how far from 100% the shares may add up"
  show         | "show"      | ""                  | "list the sheet's lines"
  finish       | "finish"    | ""                  | "print the mole fractions and the gas's properties"
  catalog      | "catalog"   | "[NAME]"            | "list the components, or those like NAME"
  new          | "new"       | ""                  | "start an empty sheet"
  save         | "save"      | "[SHEET]"           | "save the sheet in this folder, as SHEET.sheet"
  overwrite    | "save!"     | "[SHEET]"           | "save it even if that replaces other work"
  open         | "open"      | "SHEET"             | "reopen a saved sheet"
  sheets       | "sheets"    | ""                  | "list the saved sheets"
  help         | "help"      | ""                  | "print this"
  quit         | "quit"      | ""                  | "leave the console"
}

pub type Gas = component(name: Text) | sheet(name: storage.Name)

// How much of a gas to mix in.
pub type Dose = share(Percent) | target(Target)

pub type Command =
  | blank
  | add(name: Text, share: Share)
  | change(number: Int, name: Text?, share: Share)
  | remove(number: Int)
  | mix(gas: Gas, dose: Dose)
  | unmix
  | tolerance(Tolerance)
  | show
  | finish
  | catalog(name: Text)
  | new
  | save(name: storage.Name?, overwrites: Bool)
  | open(name: storage.Name)
  | sheets
  | help
  | quit

pub type SyntaxError =
  | usage(Verb)
  | not_understood
  | no_unit
  | bad_amount(Text)
  | leading_plus
  | two_numbers(Text)
  | bad_mix_share
  | bad_tolerance
  | bad_sheet_name

pub fn SyntaxError.message(self) -> Text {
  match self {
    :usage(:mix) => "expected \"{Verb.mix.usage()}\" or \"mix GAS to wobbe|heating|density NUMBER\""
    :usage(verb) => "expected \"{verb.usage()}\""
    :not_understood => "expected a line such as \"methane 90%\", or a command from \"help\""
    :no_unit => "a share ends with its unit, as in \"90%\" or \"2.5 mol\""
    :bad_amount(typed) => {
      "\"{typed}\" isn't an amount: write a number from 0 to 9 billion, with up to 9 decimals"
    }
    :leading_plus => "a share can't begin with a plus; a name such as C6+ needs a space after it"
    :two_numbers(typed) => {
      "\"{typed}\" is two numbers: leave spaces out of an amount or a formula, as in \"co2 2500 mol\""
    }
    :bad_mix_share => "a mix takes a share from 0% to 100%"
    :bad_tolerance => "a tolerance is at least 0% and below 100%, with up to 9 decimals"
    :bad_sheet_name => "a sheet's name can't have a slash, since it's kept in this folder"
  }
}

// "mol%" has to be tried before "%".
const unit_spellings: List<(Text, Unit)> = [
  ("mol%", :percent),
  ("mol %", :percent),
  ("%", :percent),
  ("percent", :percent),
  ("mol", :moles),
  ("mole", :moles),
  ("moles", :moles),
]

pub fn parse(typed: Str) -> Command { parse_line(typed.words().list().join(" ")) }

// The line has one space between its words.
fn parse_line(line: Str) -> Command {
  spec word = line.cut(' ').0
  spec arguments = line.cut(' ').1 else ""

  // A command has the name and the numbers that were typed.
  claim if succeeds and result is :add(name, share) {
    is_entry(if word.equals_no_case_ascii("add") { arguments } else { line }, name, share)
  }

  claim if succeeds and result is :change(number, name, share) {
    word.equals_no_case_ascii("edit")
      and arguments.cut(' ') is (digits, some(entry))
      and parsed_int(digits) == number
      and is_entry(entry, name, share)
  }

  claim if succeeds and result is :remove(number) {
    word.equals_no_case_ascii("remove") and parsed_int(arguments) == number
  }

  claim if succeeds and result is :mix(gas, dose) {
    word.equals_no_case_ascii("mix") and is_mix(arguments, gas, dose)
  }

  claim if succeeds and result is :tolerance(percent) {
    word.equals_no_case_ascii("tolerance")
      and Number.read(arguments.trim_suffix("%").trim_end()) == percent
  }

  // A name and a share are accepted, with "add" or with no command in front.
  claim every name: Text {
    every share: Share {
      if word.equals_no_case_ascii("add") and is_entry(arguments, name, share)
          or Verb.named(word) is none
            and line.bytes.any(byte => byte.is_digit())
            and is_entry(line, name, share) {
        succeeds and result == :add(name, share)
      }
    }
  }

  // Only "save!" insists, and the sheet that's saved or opened is the one that was named.
  claim if succeeds and result is :save(name, overwrites) {
    overwrites == word.equals_no_case_ascii("save!")
      and (overwrites or word.equals_no_case_ascii("save"))
      and (name else "") == arguments
  }

  claim if succeeds and result is :open(name) {
    word.equals_no_case_ascii("open") and name == arguments
  }

  // No other word discards the sheet.
  claim if succeeds and result is :new { word.equals_no_case_ascii("new") }
  claim if succeeds and result is :unmix { word.equals_no_case_ascii("unmix") }
  claim if succeeds and result is :quit { word.equals_no_case_ascii("quit") }

  if line.is_empty() { return :blank }

  (first, after) = line.cut(' ')
  verb = Verb.named(first) else return parse_bare_line(line)
  rest = after else ""
  if verb.arguments.is_empty() and not rest.is_empty() { fail SyntaxError.usage(verb) }

  match verb {
    :add => {
      (some(name), share) = parse_entry(rest) else fail SyntaxError.usage(verb)
      :add(name, share)
    }
    :change => {
      (digits, some(entry)) = rest.cut(' ') else fail SyntaxError.usage(verb)
      number = digits.to_int() else fail SyntaxError.usage(verb)
      (name, share) = parse_entry(entry)
      :change(number, name, share)
    }
    :remove => :remove(rest.to_int() else fail SyntaxError.usage(verb))
    :mix => parse_mix(rest)
    :unmix => :unmix
    :tolerance => :tolerance(parse_tolerance(rest))
    :show => :show
    :finish => :finish
    :catalog => :catalog(rest)
    :new => :new
    :save | :overwrite => {
      name = if rest.is_empty() { none } else { some(parse_sheet_name(rest)) }
      :save(name, verb == :overwrite)
    }
    :open => if rest.is_empty() {
      fail SyntaxError.usage(verb)
    } else {
      :open(parse_sheet_name(rest))
    }
    :sheets => :sheets
    :help => :help
    :quit => :quit
  }
}

pub fn help_text() -> Text {
  var rows = List<List<Text>>()
  for verb in Verb.all {
    rows.push([verb.usage(), verb.summary])
    if verb == :mix {
      rows.push(["mix GAS to TARGET", "mix in the least of it that reaches TARGET"])
    }
  }

  unicode.format_table(rows, [])
    + "A NAME may be partial, as in \"isob\" or \"co2\". A SHARE is like \"90%\" or \"2.5 mol\"."
    + "\nA new line of \"C6+\" is split into 60% n-hexane, 30% n-heptane and 10% n-octane."
    + "\nA GAS is a NAME, or \"sheet SHEET\" for a saved sheet."
    + "\nA TARGET is like \"wobbe 51.4\", \"heating 39.5\" or \"density 0.6\"."
}

pub fn Verb.named(word: Str) -> Verb? {
  Verb.all.first_where(verb => word.equals_no_case_ascii(verb.word))
}

fn Verb.usage(self) -> Text { "{@word} {@arguments}".trim_end() }

// A line that has no verb adds a component, unless it's more likely a mistyped command.
fn parse_bare_line(line: Str) -> Command {
  if not line.has(' ') or not line.bytes.any(byte => byte.is_digit()) {
    fail SyntaxError.not_understood
  }

  (some(name), share) = parse_entry(line) else fail SyntaxError.not_understood
  :add(name, share)
}

// Whether the text names the gas, and then has the share in percent, or the figure and its target.
spec fn is_mix(text: Str, gas: Gas, dose: Dose) -> Bool {
  match dose {
    :share(percent) => {
      (:percent, unit_size) = unit_at_end(text.lower_ascii()) else return false
      (name, some(digits)) =
        text[..text.size - unit_size].trim_end().cut_last(' ') else return false
      is_gas(name, gas)
        and is_share_amount(digits, percent)
        and (gas is :sheet(_) or Number.read(name.cut_last(' ').1 else name) is none)
    }
    :target(target) => {
      (before_number, some(digits)) = text.cut_last(' ') else return false
      (before_figure, some(word)) = before_number.cut_last(' ') else return false
      is_gas(before_figure.cut_last(' ').0, gas)
        and word.lower_ascii() == target.figure.name
        and Number.read(digits) == target.value
    }
  }
}

spec fn is_gas(text: Str, gas: Gas) -> Bool {
  match gas {
    :component(name) => name == text
    :sheet(name) =>
      text.cut(' ') is (first, some(rest)) and first.equals_no_case_ascii("sheet") and name == rest
  }
}

fn parse_mix(text: Str) -> Command {
  claim if succeeds { result is :mix(gas, dose) and is_mix(text, gas, dose) }

  if split_target(text) is some((name, target)) { return :mix(parse_gas(name), :target(target)) }

  entry = split_entry(text) else fail SyntaxError.usage(:mix)
  amount = parse_mix_amount(entry.digits)
  name = entry.name else fail SyntaxError.usage(:mix)
  gas = parse_gas(name)
  if gas is :component(_) { refuse_two_numbers(name, entry.digits) }
  if entry.unit != :percent { fail SyntaxError.bad_mix_share }
  :mix(gas, :share(Percent.of(amount) else fail SyntaxError.bad_mix_share))
}

fn parse_mix_amount(digits: Str) -> Amount {
  if parse_amount(digits) is some(amount) { return amount }

  // No Amount holds "99999999999" or "100.0000000001", but what's wrong with them in a mix is that
  // they're over 100%. A float has the range to tell that, and is never used as the share.
  is_too_large = digits.to_float() is some(size) and size >= 100.0
  fail if is_too_large { SyntaxError.bad_mix_share } else { SyntaxError.bad_amount(digits) }
}

// Reads "GAS to FIGURE NUMBER" from its end, since a sheet's name may have any of those words.
fn split_target(text: Str) -> (Text, Target)? {
  (before_number, digits) = text.cut_last(' ')
  (before_figure, word) = before_number.cut_last(' ')
  (gas, preposition) = before_figure.cut_last(' ')
  if not (try preposition).equals_no_case_ascii("to") { return none }

  figure = try Figure.from_name((try word).lower_ascii())
  (gas, Target { figure, value: try parse_amount(try digits) })
}

fn parse_gas(text: Str) -> Gas {
  (first, rest) = text.cut(' ')
  if first.equals_no_case_ascii("sheet") {
    return :sheet(parse_sheet_name(rest else fail SyntaxError.usage(:mix)))
  }

  // This is a target that's been miswritten, as in "h2 to wobbe 44%".
  if text.words().any(word => word.equals_no_case_ascii("to")) { fail SyntaxError.usage(:mix) }
  :component(text)
}

// Reads "[NAME] SHARE", for a new line or an edit.
fn parse_entry(text: Str) -> (Text?, Share) {
  // It reads every entry, and nothing else.
  claim if succeeds { result is (name, share) and is_entry(text, name, share) }
  claim every name: Text? {
    every share: Share {
      if is_entry(text, name, share) { succeeds and result == (name, share) }
    }
  }

  entry = split_entry(text) else fail SyntaxError.no_unit
  amount = parse_amount(entry.digits) else fail SyntaxError.bad_amount(entry.digits)
  if entry.name is some(name) { refuse_two_numbers(name, entry.digits) }
  (entry.name, Share { amount, unit: entry.unit })
}

// Spaces in a component's name are ignored, so "co 2 500 mol" would otherwise be carbon dioxide.
fn refuse_two_numbers(name: Str, digits: Str) {
  last_word = name.cut_last(' ').1 else name
  if Number.read(last_word) is not none { fail SyntaxError.two_numbers("{last_word} {digits}") }
}

// The pieces of "[NAME] SHARE" as they were typed. The name may still end in a number, and the
// digits may not be an amount.
data EntryPieces { name: Text?, digits: Text, unit: Unit }

// Splits the text from its end, since a name may have spaces and digits. Returns none if it doesn't
// end with a unit.
fn split_entry(text: Str) -> EntryPieces? {
  claim if succeeds and result is some(entry) { not entry.digits.starts_with("+") }

  (spelling, unit) =
    try unit_spellings.first_where(((ending, _)) => { text.lower_ascii().ends_with(ending) })

  prove unit_at_end(text.lower_ascii()) is some((named, size))
    and named == unit
    and size == spelling.size
  (before, after) = text[..text.size - spelling.size].trim_end().cut_last(' ')
  digits = after else before

  // In "C6 +1%", there's no telling which piece the plus belongs to.
  if digits.starts_with("+") { fail SyntaxError.leading_plus }
  if after is none { return EntryPieces { name: none, digits, unit } }
  EntryPieces { name: before, digits, unit }
}

// Whether the text is the name, if there is one, then the amount as a word of its own, and then the
// unit. The word before the amount isn't a number, or it might be the amount's start.
spec fn is_entry(text: Str, name: Text?, share: Share) -> Bool {
  (unit, unit_size) = unit_at_end(text.lower_ascii()) else return false
  rest = text[..text.size - unit_size].trim_end()
  if name is some(words) {
    if not rest.starts_with(words + " ") { return false }
    if Number.read(words.cut_last(' ').1 else words) is not none { return false }
  }

  digits = rest[if name is some(words) { words.size + 1 } else { 0 }..]
  unit == share.unit and not digits.has(' ') and is_share_amount(digits, share.amount)
}

// A plus in front might be the end of the name, as in "C6 +1%". `Number.read` is std's, and is
// proved to give a number's exact value or none.
spec fn is_share_amount(digits: Str, amount: Number) -> Bool {
  not digits.starts_with("+") and Number.read(digits) == amount
}

// The unit that ends a text, and the size of its spelling.
spec fn unit_at_end(text: [u8]) -> (Unit, Size)? {
  if text.ends_with("mol %") { return (:percent, 5) }
  if text.ends_with("mol%") { return (:percent, 4) }
  if text.ends_with("%") { return (:percent, 1) }
  if text.ends_with("percent") { return (:percent, 7) }
  if text.ends_with("moles") { return (:moles, 5) }
  if text.ends_with("mole") { return (:moles, 4) }
  if text.ends_with("mol") { return (:moles, 3) }
  none
}

fn parse_amount(digits: Str) -> Amount? { Amount.of(try Number.read(digits)) }

fn parse_sheet_name(text: Str) -> storage.Name {
  storage.Name.of(text) else fail SyntaxError.bad_sheet_name
}

fn parse_tolerance(text: Str) -> Tolerance {
  if text.is_empty() { fail SyntaxError.usage(:tolerance) }
  percent = Number.read(text.trim_suffix("%").trim_end()) else fail SyntaxError.bad_tolerance
  Tolerance.of(percent) else fail SyntaxError.bad_tolerance
}
