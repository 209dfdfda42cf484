// The blend sheet console. It reads commands until "quit" or the end of its input.

// A panic would lose the unsaved sheet.
must only panic explicitly

import cli
import io
import screen_io
import sockets
import system
import terminal
import extra/prompt
import ./commands
import ./completion
import ./keyboard { Keyboard }
import ./session { Session }
import ./storage

// Only a save changes a file, and only "save!" replaces one whatever it holds.
claim never uses files except [files.read, storage.save, storage.overwrite]

claim before storage.save(_, _, _) inside Session.enter {
  last commands.parse(_) returned :save(_, _)
}

claim before storage.overwrite(_, _) inside Session.enter {
  last commands.parse(_) returned :save(_, true)
}

// Builds gas blends line by line. Type "help" at the console for its commands.
data Options {}

Options is cli.Cli

fn read_edited_lines(edit session: Session, keyboard: Keyboard?) {
  var input = prompt.Input.new("blend> ", [])
  while not session.has_quit {
    if keyboard is some(keys) { keys.wait_for_key() }

    // The editor draws on the terminal even if both streams go to a log.
    answer = terminal.take_over_output(() => terminal.prompt(screen => {
      with screen_io.ScreenIo = screen { input.read(complete: completion.complete) }
    }))

    match answer {
      // Outside the editor, Ctrl-C is a signal. During a search, that would lose the unsaved sheet.
      :text(typed) => sockets.ignore_signals([:int], () => session.enter_lines(typed))
      // Like an empty line, Ctrl-C backs out of a question or a warning.
      :interrupted => session.enter("")
      :eof => session.enter("quit")
    }
  }
}

// A terminal can be read again after Ctrl-D, which an io.Reader would take as the end for good.
fn read_plain_lines(edit session: Session) {
  while not session.has_quit {
    session.enter(text_or_quit(io.read_stdin_line(system.no_limit)))
  }
}

fn read_piped_lines(edit session: Session) -> u8 {
  // Once there has been an error, no command or answer is carried out, and nothing more is printed.
  claim before Session.run(_, _) { io.print_error never called }
  claim before Session.choose(_, _) { io.print_error never called }
  claim before Console.print(_) { io.print_error never called }

  var input = io.stdin(), lines_read = 0
  while not session.has_quit {
    line = input.read_line()
    if line is not none { lines_read += 1 }
    session.enter_scripted(text_or_quit(line))
    if session.has_refused {
      return io.report(1, "error: stopped at input line {lines_read}")
    }
  }

  0
}

fn text_or_quit(line: List<u8>?) -> Text {
  if line is some(typed) { typed.utf8_lossy() } else { "quit" }
}

fn converse(edit session: Session) -> u8 {
  keyboard = Keyboard.if_output_is_relayed()
  io.print_error("Type a line such as \"methane 90%\", or \"help\". Tab completes names.")
  read_edited_lines(edit session, keyboard) catch terminal.NoTerminal {} {
    read_plain_lines(edit session)
  }

  0  // A person has seen each refusal, so the exit code needn't tell of it.
}

fn main() -> u8 {
  _ = cli.read<Options>("blend") catch e { return cli.report(e) }
  is_interactive = Terminal.is_terminal(:input)
  var session = Session.new(is_interactive)
  (if is_interactive { converse(edit session) } else { read_piped_lines(edit session) }) catch e {
    io.report(2, "blend: {e}")
  }
}
