// Holds the line editor back while another program, such as tee, shows the console's answers.
//
// In the editor's raw mode, a line feed doesn't return to the left margin. There's no telling when
// that program has caught up, so the editor only starts at the next key. Reading plain lines won't
// do instead, since Ctrl-C would end both programs, and a paste would pass for typing.
import exec
import io
import net
import tasks
import terminal

// A key that was typed ahead doesn't show that the answer has appeared, so that always gets this
// long.
const head_start = 50ms

const start_marking_pastes = "\u{1b}[?2004h"

pub type Keyboard { stream: net.ConnId }

// Returns none if output goes straight to the terminal, or if the editor can't run there. Call it
// before printing anything, since it tries the editor's mode.
pub fn Keyboard.if_output_is_relayed() -> Keyboard? {
  if Terminal.is_terminal(:output) { return none }
  terminal.take_over_output(() => terminal.prompt(_ => {})) catch terminal.NoTerminal {} {
    return none
  }

  :ok(stream) = Exec.standard_stream(:input) else return none
  Keyboard { stream }
}

// Leaves the key unread, for the editor.
pub fn Keyboard.wait_for_key(self) {
  // This mode sends no signals, and the runtime undoes it however the console ends.
  _ = Terminal.set_input_mode(:no_echo)
  :ok(found) = Exec.modes(@stream) else return
  var modes = copy found
  modes.set([:icanon, :icrnl, :ixon, :iexten], false)
  _ = Exec.set_modes(@stream, modes)
  terminal.take_over_output(() => io.write_stdout(start_marking_pastes))

  _ = tasks.sleep(head_start)
  while Net.peek(@stream) is :quiet and Exec.wait_for_any([:readable(@stream)]) is :ready(_) {}
}
