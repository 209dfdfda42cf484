// The warning about unsaved changes. test/terminal.py also tries it on a real terminal.
import file_details
import system { FakeDisk, FakeStdout }
import server/scenarios { HostProcess, becomes_true, remove_file, start_command }
import ../console { at_terminal, piped, press, typed, with_console }

const unsaved_warning =
  "error: the sheet has unsaved changes; \"save\" it, or do that again to discard them"

fn console_with_saved_methane() -> HostProcess {
  console = at_terminal()
  press(console, "c1 100%\rsave u\r", "saved u")
  console
}

// What can become of a saved sheet's file behind the console's back.
table Fate   | is_lost: Bool {
  left_alone | false
  put_back   | false
  deleted    | true
  renamed    | true
  emptied    | true
  edited     | true
  added_to   | true
  unreadable | true
  now_folder | true
  now_pipe   | true
}

fn Fate.befall(self, path: Path) {
  contents = io.read_text(path)
  if self != :left_alone { io.remove(path) }
  match self {
    :left_alone | :deleted => {}
    :put_back => io.save(path, contents)
    :renamed => io.save("other.sheet", contents)
    :emptied => io.save(path, "")
    :edited => io.save(path, contents.replace("0.01", "0.02"))
    :added_to => io.save(path, contents + "]")
    :unreadable => io.save(path, contents)  // Only a test can then have its fake disk deny it.
    :now_folder => io.make_folders(path)
    :now_pipe => file_details.make_pipe(path, 0o600)
  }
}

test "at a terminal, unsaved changes are only discarded when asked twice running" with scenarios {
  with_console(() => {
    (keys, done) = each(("new\r", "started an empty sheet"), ("open a\r", "1  argon"))
    _ = piped(["ar 1%", "save a"])
    console = at_terminal()
    press(console, "c1 5%\r", "line 1: methane")
    press(console, keys, "unsaved changes")
    press(console, "show\r", "1  methane")
    press(console, "{keys}c2 5%\r", "line 2: ethane")
    press(console, "{keys}{keys}", done)
    console.type_text("quit\r")
    expect console.wait_for_exit(1s) == 0
  })
}

test "leaving a terminal with unsaved changes takes two tries" with scenarios {
  with_console(() => {
    keys = each("quit\r", "\u{4}")
    console = at_terminal()
    press(console, "c1 5%\r", "line 1: methane")
    press(console, keys, "unsaved changes")
    expect console.wait_for_exit(1s) is none
    console.type_text(keys)
    expect console.wait_for_exit(1s) == 0
  })
}

test "after Ctrl-C, a warning about unsaved changes is given afresh" with scenarios {
  with_console(() => {
    console = at_terminal()
    press(console, "c1 5%\r", "line 1: methane")
    press(console, "\u{4}", "unsaved changes")
    press(console, "c2\u{3}", "c2^C")
    console.type_text("\u{4}")
    expect console.wait_for_exit(1s) is none
    press(console, "show\r", "1  methane")
  })
}

test "a mix is an unsaved change" with scenarios {
  with_console(() => {
    expect typed(["c1 100%", "save a", "mix h2 5%", "new"]).stderr.contains("unsaved changes")
  })
}

test "after a refused save, the changes still count as unsaved" with scenarios {
  with_console(() => {
    _ = piped(["ar 1%", "save a"])
    console = at_terminal()
    press(console, "c1 5%\r", "line 1: methane")
    press(console, "save a\r", "already a sheet")
    press(console, "quit\r", "unsaved changes")
    press(console, "save b\r", "saved b")
    console.type_text("quit\r")
    expect console.wait_for_exit(1s) == 0
    expect piped(["open b"]).stdout.starts_with("1  methane  5%\n")
  })
}

test "leaving takes two tries once the sheet's file is deleted" with scenarios {
  keys = each("quit\r", "\u{4}")
  has_tried_to_save = each(false, true)
  with_console(() => {
    console = console_with_saved_methane()
    remove_file("u.sheet")
    if has_tried_to_save { press(console, "save\r", "something else has changed") }
    press(console, keys, "unsaved changes")
    expect console.wait_for_exit(1s) is none
    expect console.terminal_output().contains(unsaved_warning)
    console.type_text(keys)
    expect console.wait_for_exit(1s) == 0
  })
}

test "leaving takes one try once save! has put a deleted file back" with scenarios {
  with_console(() => {
    console = console_with_saved_methane()
    remove_file("u.sheet")
    press(console, "save! u\r", "save! u\nsaved u")
    console.type_text("quit\r")
    expect console.wait_for_exit(1s) == 0
  })
}

test "new warns if another console has replaced the sheet's file, and not otherwise"
    with scenarios {
  with_console(() => {
    console = console_with_saved_methane()
    expect piped(["c2 100%", "save! u"]).exit_code == 0
    press(console, "new\r", "unsaved changes")
    press(console, "show\r", "1  methane  100%")
    press(console, "save! u\r", "save! u\nsaved u")
    press(console, "new\r", "started an empty sheet")
  })
}

test "a script isn't warned about a file that has gone" with scenarios {
  with_console(() => {
    script = start_command("")
    script.type_text("c1 100%\nsave u\n")
    expect becomes_true(1s, () => script.stdout().contains("saved u"))
    remove_file("u.sheet")
    script.type_text("{each("new\n", "")}quit\n")
    expect script.wait_for_exit(1m) == 0 and script.stderr() == ""
  })
}

test "a sheet is discarded at once if its file is intact, and otherwise at the second try"
    with Fs, Disk, FileInfo, FileControl = FakeDisk.new(), Console, Stdout = FakeStdout.new() {
  var session = Session.new(true)
  start = each("c1 5%\nsave a", "save a", "c1 5%\nsave a\nnew\nopen a")
  session.enter_lines("save b\n{start}")
  before = copy session.sheet
  fate = each(Fate.all)
  fate.befall("a.sheet")
  if fate == :unreadable { Fs.denied = ["a.sheet"] }

  discard = each("new", "open b", "quit")
  if fate.is_lost {
    session.enter(discard)
    expect session.has_refused and not session.has_quit and session.sheet == before
  }

  session.enter(discard)
  expect not session.has_refused
}

test "a console warns as the model does, whatever another has done to its saved sheet"
    with Fs, Disk, FileInfo, FileControl = FakeDisk.new(), Console, Stdout = FakeStdout.new() {
  discard: Step = each(:new, :open(:a), :open(:b))
  compare([
    (true, :add(:methane, :half)),
    (true, :save(:a, false)),
    (false, each(steps)),
    (false, each(steps)),
    (true, discard),
    (true, discard),
  ])
}
