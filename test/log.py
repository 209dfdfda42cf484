#!/usr/bin/env python3
"""Types at the built program on a real terminal, while another program shows and logs its answers."""
import os
import pty
import re
import select
import subprocess

TEE = '"$PROGRAM" | tee log.txt'
LINES = ["c1 90%", "c2 10%", "finish", "show", "save! a"]


def screen(printed):
    """Returns the rows that a terminal shows for this output."""
    rows, y, x = {}, 0, 0
    for count, code, char in re.findall(r"(?s)\x1b\[([^@-~]*)([@-~])|(.)", printed):
        row = rows.get(y, "")
        if char == "\r":
            x = 0
        elif char == "\n":
            y += 1
        elif char:
            rows[y] = row[:x].ljust(x) + char + row[x + 1 :]
            x += 1
        elif code == "G":
            x = int(count or 1) - 1
        elif code in "AB":
            y += int(count or 1) * (1 if code == "B" else -1)
        elif code in "JK":
            rows[y] = "" if count == "2" else row[:x]
            if code == "J":
                rows = {at: text for at, text in rows.items() if at <= y}
    return [rows.get(at, "").rstrip() for at in range(max(rows, default=0) + 1)]


class Console:
    def __init__(self, command):
        self.pid, self.terminal = pty.fork()
        if self.pid == 0:
            os.execve("/bin/sh", ["sh", "-c", command], {**os.environ, "TERM": "xterm"})
        self.printed = b""
        self.press("", "blend>")

    def read(self):
        """Returns whether the terminal is still open."""
        assert select.select([self.terminal], [], [], 30)[0], self.rows()
        try:
            piece = os.read(self.terminal, 4096)
        except OSError:  # Linux reports the end of a terminal as an error.
            piece = b""
        self.printed += piece
        return piece != b""

    def press(self, keys, expected):
        start = len(self.printed)
        os.write(self.terminal, keys.encode())
        while expected.encode() not in self.printed[start:]:
            assert self.read(), (keys, expected, self.rows())

    def rows(self):
        return screen(self.printed.decode(errors="replace"))

    def quit(self):
        """Returns the log."""
        os.write(self.terminal, b"quit\r")
        while self.read():
            pass
        os.close(self.terminal)
        assert os.waitpid(self.pid, 0)[1] == 0
        with open("log.txt", newline="") as file:
            return file.read()


def answers(lines):
    piped = "\n".join(lines)
    return subprocess.check_output([os.environ["PROGRAM"]], input=piped, encoding="utf-8")


def check_margin(command):
    console = Console(command)
    for index, line in enumerate(LINES):
        console.press(line + "\r", answers(LINES[: index + 1]).splitlines()[-1])
    assert console.quit() == answers(LINES), command
    rows = iter(console.rows())
    assert all(line in rows for line in answers(LINES).splitlines()), "\n".join(console.rows())


for _ in range(5):
    check_margin(TEE)
