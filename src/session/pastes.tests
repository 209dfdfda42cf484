// Scripts and pastes. test/log.py also pastes on a real terminal.
import system { FakeDisk, FakeStdout }
import server/scenarios { CommandResult, HostProcess, becomes_true, read_file, write_file }
import ../console { at_terminal, paste, piped, press, screen, stopped_at, with_console }

const lean_file = `{"tolerance": 0.01, "lines": [`
  + `{"component": "methane", "share": {"amount": 90, "unit": "percent"}}, `
  + `{"component": "ethane", "share": {"amount": 10, "unit": "percent"}}]}`

const butane_list = """
  line 1: methane 90 mol (total 90 mol)
  "butane" could be:
    1)  n-butane   C4H10
    2)  isobutane  C4H10
  Type a number, or an empty line for none.

  """

const pasted_lines: List<Text> = ["c3 3%", "iso 4%", "edit 1 5%", "save", "new", "open b", "quit"]

table Paste   | text: Str             | errors: Int | is_cut_short: Bool {
  accepted    | "c1 1%\riso 2%\r1"    | 0           | false
  last_line   | "c1 1%\rxenon 2%\r"   | 1           | false
  first_line  | "xenon 2%\rc1 1%"     | 2           | true
  not_listed  | "iso 2%\r7"           | 1           | false
  before_more | "iso 2%\r7\r1"        | 2           | true
  unanswered  | "iso 2%\rquit"        | 2           | true
  warned      | "c1 1%\rnew\rnew"     | 2           | true
  from_dos    | "iso 2%\r\n1\r\nshow" | 0           | false
}

// Makes the sheets a and b afresh, and returns what the files hold after the sitting.
fn files_after(sitting: fn()) -> List<Text?> {
  _ = piped(["save! left", "c1 1%", "save! a", "edit 1 c2 2%", "save! b"])
  sitting()
  ["a", "b", "left"].map(name => read_file("{name}.sheet"))
}

fn files_after_terminal(start: Str, enter: fn(HostProcess)) -> List<Text?> {
  files_after(() => {
    console = at_terminal()
    console.type_text(start.replace("\n", "\r"))
    enter(console)
    console.type_text("1\rsave! left\rquit\r")
    expect console.wait_for_exit(1s) == 0
  })
}

// Types the lines as a careful person would, who stops at an error or at a list of candidates.
fn type_until_refused(console: HostProcess, lines: [Text]) {
  for line in lines {
    is_asked = console.terminal_output().contains("could be:")
    console.type_text(if is_asked { "\r" } else { "{line}\r" })
    if becomes_true(10ms, () => console.terminal_output().contains("error: ")) { return }
  }
}

// A paste of several lines ends at its first refusal, and only an answer may follow a list.
fn Model.paste(edit self, pasted: [Step], edit files: Map<File, Page>) {
  for step in pasted {
    if step is not :answer(_) and @waiting.take() is not none { return }
    if not @enter(step, edit files) { return }
  }
}

// A batch of one step is typed, and a longer one is pasted.
fn compare_pastes(batches: [List<Step>]) {
  var session = Session.new(true), model = Model { is_interactive: true }
  var files = Map<File, Page>()
  for batch in batches {
    if batch.is_empty() { continue }
    session.enter_lines(batch.map(step => step.typed()).join("\n"))
    if batch is [step] { _ = model.enter(step, edit files) } else { model.paste(batch, edit files) }
    expect page_of(session.sheet) == model.page
    expect (session.question is none) == (model.waiting is none)
    for file, page in files { expect page_of(storage.open(file.name).sheet) == page }
    expect storage.list().size == files.size
  }
}

test "a script whose open is misspelled doesn't edit the sheet before it" with scenarios {
  with_console(() => {
    write_file("lean.sheet", lean_file)
    listing = "1  methane  90%\n2  ethane   10%\ntotal 100%, tolerance 0.01%\n"
    expect piped(["open lean", "open rihc", "edit 1 75%", "save"]) == CommandResult {
      exit_code: 1,
      stdout: listing,
      stderr: "error: there's no sheet named \"rihc\"; \"sheets\" lists them\n" + stopped_at(2),
    }

    expect piped(["open lean"]) == CommandResult { stdout: listing }
  })
}

test "a script that doesn't choose a candidate gets no figures without it" with scenarios {
  with_console(() => {
    expect piped(["c1 90 mol", "butane 5 mol", "n2 2 mol", "finish"]) == CommandResult {
      exit_code: 1,
      stdout: butane_list,
      stderr: "error: nothing was chosen for \"butane\", so the sheet is unchanged\n"
        + stopped_at(3),
    }
  })
}

test "empty lines and answers count toward where a script stopped" with scenarios {
  with_console(() => {
    result = piped(["c1 90 mol", "", "butane 5 mol", "1", "propane 3", "n2 2 mol", "finish"])
    expect result.exit_code == 1 and result.stderr.ends_with(stopped_at(5))
    expect result.stdout == butane_list + "line 2: n-butane 5 mol (total 95 mol)\n"
  })
}

test "a refused finish stops a script" with scenarios {
  with_console(() => {
    expect piped(["c1 90%", "finish", "edit 1 100%", "finish"]) == CommandResult {
      exit_code: 1,
      stdout: "line 1: methane 90% (total 90%)\n",
      stderr: "error: the shares add up to 90% (10% short of 100%), and the tolerance is 0.01%\n"
        + stopped_at(2),
    }
  })
}

test "pasted lines are entered one by one" with scenarios {
  with_console(() => {
    console = at_terminal()
    press(console, "\u{1b}[200~c1 90%\rc2 10%\u{1b}[201~", "c2 10%")
    press(console, "\r", "line 2: ethane 10% (total 100%)")
  })
}

test "pasted lines after a quit aren't entered" with scenarios {
  with_console(() => {
    console = at_terminal()
    press(console, "\u{1b}[200~quit\rsave a\u{1b}[201~", "save a")
    console.type_text("\r")
    expect console.wait_for_exit(1s) == 0
    expect read_file("a.sheet") is none
  })
}

test "a paste whose open is misspelled doesn't edit the sheet, and the console stays open"
    with scenarios {
  with_console(() => {
    write_file("lean.sheet", lean_file)
    console = at_terminal()
    paste(console, "open lean\ropen rihc\redit 1 75%\rsave")
    press(console, "", "lists them\nerror: the rest of the paste was left out")
    expect read_file("lean.sheet") == lean_file
    press(console, "n2 1%\r", "line 3: nitrogen 1% (total 101%)")
  })
}

test "a paste whose open is held up by unsaved changes doesn't edit the old sheet" with scenarios {
  with_console(() => {
    _ = piped(["c1 90 mol", "save lean", "new", "c1 70 mol", "save rich"])
    lean = read_file("lean.sheet")
    console = at_terminal()
    press(console, "open lean\rn2 1 mol\r", "line 2: nitrogen")
    paste(console, "open rich\redit 1 75 mol\rsave")
    press(console, "", "error: the rest of the paste was left out")

    // Pasting it again is asking twice.
    paste(console, "open rich\redit 1 75 mol\rsave")
    press(console, "", "saved rich")
    expect read_file("lean.sheet") == lean
    expect piped(["open rich"]).stdout.starts_with("1  methane  75 mol\ntotal")
  })
}

test "the line break that ends a paste doesn't answer its question" with scenarios {
  with_console(() => {
    console = at_terminal()
    paste(console, "c1 90%\riso 2%\r")
    press(console, "2\r", "line 2: isopentane 2%")
  })
}

test "a paste says that its rest was left out just when a line wasn't run" with scenarios {
  case = each(Paste.all)
  with_console(() => {
    console = at_terminal()
    paste(console, case.text)
    expect console.wait_for_exit(1s) is none
    expect screen(console).count("error: ") == case.errors
    expect screen(console).contains("the rest of the paste was left out") == case.is_cut_short
  })
}

test "a paste or a script does what its lines do when they're typed, up to the first refusal"
    with scenarios {
  set_time_limit(120s)
  start = each("open a\n", "open a\nn2 9%\n")
  lines = [each(pasted_lines), each(pasted_lines), each("save", "iso 6%")]
  last_break = each("", "\n")
  with_console(() => {
    pasted = files_after_terminal(start, console => paste(console, lines.join("\n") + last_break))
    expect pasted == files_after_terminal(start, console => type_until_refused(console, lines))

    // A script isn't warned, so it can go further. Nor is it there to save "left" after a refusal.
    var readings: List<Text> = [lines.join("\n")]
    for index, line in lines {
      if line is "new" | "open b" | "quit" { readings.push(lines[..index].join("\n")) }
    }

    expect readings.any(run => pasted[..2] == files_after(() => { _ = piped([start + run]) })[..2])
  })
}

test "pastes and typed lines agree with the model" (batches: List<List<Step>>)
    with Fs, Disk, FileInfo, FileControl = FakeDisk.new(), Console, Stdout = FakeStdout.new() {
  compare_pastes(batches)
}

test "any paste of two steps agrees with the model, after any typed step"
    with Fs, Disk, FileInfo, FileControl = FakeDisk.new(), Console, Stdout = FakeStdout.new() {
  compare_pastes([
    [:add(:methane, :half), :save(:a, false)],
    [each(steps)],
    [each(steps), each(steps)],
    [:answer(1), :save(none, false)],
  ])
}
