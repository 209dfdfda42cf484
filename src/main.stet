// The blend sheet console. It reads commands until "quit" or the end of its input.
import cli
import io
import ./session { Session }

// Builds gas blends line by line. Type "help" at the console for its commands.
data Options {}

Options is cli.Cli

fn read_plain_lines(edit session: Session) {
  var input = io.stdin()
  while not session.has_quit {
    line = input.read_line() else return
    session.enter(line.utf8_lossy())
  }
}

fn main() -> u8 {
  _ = cli.read<Options>("blend") catch e { return cli.report(e) }
  var session = Session.new()
  read_plain_lines(edit session) catch e { return io.report(2, "blend: {e}") }
  session.drop_question()
  if session.has_refused { 1 } else { 0 }
}
