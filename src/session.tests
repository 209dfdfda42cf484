// Two consoles share a folder and take turns, and each is compared with a plain model of the rules.
// The tests of pastes, unmix and the unsaved warning, in session/, use this model too.
import system { FakeDisk, FakeStdout }
import ./samples { percent }
import ./sheet { Amount, Tolerance }

with Fs, Disk, FileInfo, FileControl = FakeDisk.new(), Console, Stdout = FakeStdout.new()

// There are few of each thing, so that steps often name the same one.
table Gas   | typed: Str | component: Component {
  methane   | "c1"       | :methane
  butane    | "nc4"      | :n_butane
  isobutane | "isob"     | :isobutane
  octane    | "c8"       | :n_octane
}

table Portion | typed: Str | share: Share {
  half        | "50%"      | Share { amount: 50, unit: :percent }
  moles       | "2.5 mol"  | Share { amount: 2.5, unit: :moles }
}

type File = a | b
type Number = Int where 0 <= it <= 3

type Step =
  | add(Gas, Portion)
  | add_c4(Portion)
  | add_c6_plus(Portion)
  | answer(Number)
  | change(Number, Gas?, Portion)
  | change_to_c4(Number, Portion)
  | remove(Number)
  | mix(Gas)
  | mix_c4
  | mix_sheet(File)
  | unmix
  | tolerance(Number)
  | finish
  | mistake
  | new
  | save(File?, insists: Bool)
  | open(File)

fn Step.typed(self) -> Text {
  match self {
    :add(gas, portion) => "{gas.typed} {portion.typed}"
    :add_c4(portion) => "c4 {portion.typed}"
    :add_c6_plus(portion) => "c6+ {portion.typed}"
    :answer(number) => "{number}"
    :change(number, gas, portion) => "edit {number} {gas?.typed else ""} {portion.typed}"
    :change_to_c4(number, portion) => "edit {number} c4 {portion.typed}"
    :remove(number) => "remove {number}"
    :mix(gas) => "mix {gas.typed} 25%"
    :mix_c4 => "mix c4 25%"
    :mix_sheet(file) => "mix sheet {file.name} 25%"
    :unmix => "unmix"
    :tolerance(quarters) => "tolerance {quarters * 25}"
    :finish => "finish"
    :mistake => "xenon 5%"
    :new => "new"
    :save(file, insists) => "{if insists { "save!" } else { "save" }} {file?.name else ""}"
    :open(file) => "open {file.name}"
  }
}

data Page { lines: List<Line> = [], tolerance: Tolerance = 0.01 }

fn Page.total(self) -> i128 { @lines.sum(line => i128(line.share.amount.units)) }

fn Page.amount_of(self, component: Component) -> i128 {
  @lines.first_where(line => line.component == component)?.share.amount.units else 0
}

fn Page.can_finish(self) -> Bool {
  in_percent = @lines.count(line => line.share.unit == :percent)
  if in_percent < @lines.size { return in_percent == 0 }
  (@total() - 100_000_000_000).abs() <= @tolerance.units
}

fn pure(component: Component) -> Page { Page { lines: [percent(component, 100)] } }

// A line of "c4", with its number if it's an edit, or a mix of it.
type Waiting = line(Int?, Share) | mix

data Model {
  is_interactive: Bool,
  page: Page = Page {},
  waiting: Waiting? = none,
  unmixed: List<Line>? = none,
  seen: (File, Page)? = none,
  warned: Step? = none,
}

// Returns whether the step goes without an error.
fn Model.enter(edit self, step: Step, edit files: Map<File, Page>) -> Bool {
  warned = @warned.take()
  was_waiting = step is not :answer(_) and @waiting.take() is not none
  is_unsaved = if @seen is some((file, page)) {
    @page != page or files.get(file) != page
  } else {
    @page != Page {}
  }

  if @is_interactive and is_unsaved and step is :new | :open(_) and warned != step {
    @warned = step
    return false
  }

  @run(step, edit files) and not was_waiting
}

fn Model.run(edit self, step: Step, edit files: Map<File, Page>) -> Bool {
  match step {
    :add(gas, portion) => return @put(none, gas.component, portion.share)
    :add_c4(portion) => @waiting = :line(none, portion.share)
    :add_c6_plus(portion) => return @add_c6_plus(portion.share)
    :answer(choice) => {
      if choice is not 1 | 2 { return false }
      chosen: Component = if choice == 1 { :n_butane } else { :isobutane }
      return match @waiting.take() else return false {
        :line(number, share) => @put(number, chosen, share)
        :mix => @mix(pure(chosen))
      }
    }
    :change(number, gas, portion) => {
      line = @page.lines.get(number - 1) else return false
      return @put(number, gas?.component else line.component, portion.share)
    }
    :change_to_c4(number, portion) => {
      if @page.lines.get(number - 1) is none { return false }
      @waiting = :line(number, portion.share)
    }
    :remove(number) => {
      if @page.lines.get(number - 1) is none { return false }
      _ = @page.lines.remove(number - 1)
      @unmixed = none
    }
    :mix(gas) => return @mix(pure(gas.component))
    :mix_c4 => {
      if not @page.can_finish() { return false }
      @waiting = :mix
    }
    :mix_sheet(file) => return @mix(files.get(file) else return false)
    :unmix => @page.lines = @unmixed.take() else return false
    :tolerance(quarters) => @page.tolerance = Tolerance.units(quarters * 25_000_000_000)
    :finish => return @page.can_finish()
    :mistake => return false
    :new => (@page, @seen, @unmixed) = (Page {}, none, none)
    :save(given, insists) => {
      file = given else @seen.map(((name, _)) => name) else return false
      expected = if @seen is some((name, page)) and name == file { some(copy page) } else { none }
      if not insists and files.get(file) != expected { return false }
      files[file] = @page
      @seen = (file, @page)
    }
    :open(file) => {
      @page = files.get(file) else return false
      @unmixed = none
      @seen = (file, @page)
    }
  }

  true
}

fn Model.put(edit self, number: Int?, component: Component, share: Share) -> Bool {
  for index, line in @page.lines {
    if line.component == component and number != index + 1 { return false }
  }

  line = Line { component, share }
  if number is some(existing) { @page.lines[existing - 1] = line } else { @page.lines.push(line) }
  @unmixed = none
  true
}

fn Model.add_c6_plus(edit self, share: Share) -> Bool {
  parts: List<(Component, Int)> = [(:n_hexane, 60), (:n_heptane, 30), (:n_octane, 10)]
  if @page.lines.any(line => parts.any(part => part.0 == line.component)) { return false }
  for (component, hundredths) in parts {
    amount = Amount.units(share.amount.units * hundredths / 100)
    expect @put(none, component, Share { amount, unit: share.unit })
  }

  true
}

// Makes the page a quarter of the other, and three quarters of what it was.
fn Model.mix(edit self, other: Page) -> Bool {
  if not @page.can_finish() or not other.can_finish() { return false }
  var components = List<Component>()
  for line in @page.lines + other.lines { components.push_unique(line.component) }

  whole = @page.total() * other.total()
  exact = components.map(one => {
    25_000_000_000
      * (3 * @page.amount_of(one) * other.total() + other.amount_of(one) * @page.total())
  })

  var amounts = exact.map(share => Int(share / whole))
  by_loss = List.filled_by(exact.size, index => index).sorted_by(index => -(exact[index] % whole))
  for index in by_loss[..100_000_000_000 - amounts.sum()] { amounts[index] += 1 }

  @unmixed = @page.lines
  @page.lines =
    List.filled_by(amounts.size, index => percent(components[index], Amount.units(amounts[index])))
  true
}

fn page_of(sheet: Sheet) -> Page { Page { lines: sheet.lines, tolerance: sheet.tolerance } }

// The first console is piped, and the second is at a terminal.
fn compare(turns: [(Bool, Step)]) {
  var sessions = [Session.new(false), Session.new(true)]
  var models = [Model { is_interactive: false }, Model { is_interactive: true }]
  var files = Map<File, Page>()
  for (is_second, step) in turns {
    edit session = sessions[Int(is_second)]
    edit model = models[Int(is_second)]
    session.enter(step.typed())
    is_accepted = model.enter(step, edit files)
    expect session.has_refused != is_accepted
    expect page_of(session.sheet) == model.page
    for file, page in files { expect page_of(storage.open(file.name).sheet) == page }
    expect storage.list().size == files.size
  }
}

test "two consoles agree with a plain model" (turns: List<(Bool, Step)>) { compare(turns) }

// Generated lists seldom have the two or three particular steps that a rule about saving needs.
const steps: List<Step> = [
  :add(:isobutane, :moles),
  :add_c4(:half),
  :answer(1),
  :answer(2),
  :change_to_c4(1, :half),
  :remove(1),
  :tolerance(2),
  :finish,
  :new,
  :save(none, false),
  :save(:b, false),
  :save(:a, true),
  :open(:a),
  :open(:b),
]

test "two consoles agree with the model after any two steps on a sheet that both have opened" {
  is_second = each(false, true)
  compare([
    (false, :add(:methane, :half)),
    (false, :save(:a, false)),
    (true, :open(:a)),
    (true, :add(:butane, :half)),
    (is_second, each(steps)),
    (each(false, true), each(steps)),
    (true, :save(none, false)),
    (false, :save(:a, false)),
  ])
}
