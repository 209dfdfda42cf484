"""Runs the built program, $PROGRAM, for the scripts in this folder."""
import os
import pty
import select
import subprocess

# The line editor asks the terminal to mark pastes whenever it takes the keys.
START_MARKING_PASTES, STOP_MARKING_PASTES = "\x1b[?2004h", "\x1b[?2004l"


def piped(lines, folder="."):
    """Pipes the lines into the program, and returns its output, its errors and its exit code."""
    program, text = [os.environ["PROGRAM"]], "\n".join(lines)
    return subprocess.run(program, input=text, cwd=folder, capture_output=True, encoding="utf-8")


def answers(lines, folder="."):
    """Returns the output for lines that all have to be accepted."""
    result = piped(lines, folder)
    assert result.returncode == 0, result
    return result.stdout


class Terminal:
    """A real terminal, on which a shell command runs the program."""

    def __init__(self, command='exec "$PROGRAM"', term="xterm", folder="."):
        self.pid, self.descriptor = pty.fork()
        if self.pid == 0:
            os.chdir(folder)
            os.execve("/bin/sh", ["sh", "-c", command], {**os.environ, "TERM": term})
        self.printed = b""

    def type(self, keys):
        os.write(self.descriptor, keys.encode())

    def read(self):
        """Waits for more output, and returns whether the terminal is still open."""
        assert select.select([self.descriptor], [], [], 30)[0], self.printed
        try:
            piece = os.read(self.descriptor, 4096)
        except OSError:  # Linux reports the end of a terminal as an error.
            piece = b""
        self.printed += piece
        return piece != b""

    def read_until(self, text):
        """Returns whether the text comes before the end, in output that hasn't been read yet."""
        start = len(self.printed)
        while text.encode() not in self.printed[start:]:
            if not self.read():
                return False
        return True

    def read_to_end(self):
        while self.read():
            pass

    def marks_pastes(self):
        last_start = self.printed.rfind(START_MARKING_PASTES.encode())
        return last_start > self.printed.rfind(STOP_MARKING_PASTES.encode())

    def close(self):
        """Hangs up, which ends the command if it's still running, and returns its wait status."""
        os.close(self.descriptor)
        return os.waitpid(self.pid, 0)[1]
