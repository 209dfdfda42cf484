// Runs the real main on a simulated machine, for other modules' tests.
import extra/tui
import server/scenarios { CommandResult, HostProcess, becomes_true, run_command, start_command }
import ./main

// A console that's still open when the scene is over needn't be ended.
pub fn with_console(scene: fn()) { scenarios.run(main.main, autostart: false, scene) }

pub fn piped(lines: [Str]) -> CommandResult { run_command("", input: lines.join("\n")) }

pub fn stopped_at(line_number: Int) -> Text { "error: stopped at input line {line_number}\n" }

// Types the lines at a terminal, which goes on after a refusal. `stderr` has just the errors.
pub fn typed(lines: [Str]) -> CommandResult {
  console = start_command("TERM=dumb", has_piped_output: true, has_terminal: true)
  console.type_text(lines.join("\r") + "\r")
  _ = console.wait_for_exit(1s)
  errors = console.terminal_output().lines().filter(line => line.starts_with("error: "))
  CommandResult { stdout: console.stdout(), stderr: errors.map(line => "{line}\n").join("") }
}

// Starts a console that has the line editor, and waits for its prompt.
pub fn at_terminal() -> HostProcess {
  console = start_command("", has_terminal: true)
  press(console, "", "blend>")
  console
}

pub fn screen(console: HostProcess) -> Text {
  var pane = tui.Pane.new(80, 24, 0)
  _ = pane.push(console.terminal_output().bytes)
  pane.frame(0).text()
}

// Types the keys, and waits for the screen to show the text.
pub fn press(console: HostProcess, keys: Str, expected: Str) {
  console.type_text(keys)
  expect becomes_true(1s, () => screen(console).contains(expected))
}

// Pastes the text at the prompt, and presses Enter.
pub fn paste(console: HostProcess, text: Str) {
  console.type_text("\u{1b}[200~{text}\u{1b}[201~\r")
}
