#!/usr/bin/env python3
"""Types at the built program on a real terminal, while tee shows and logs its answers."""
import re
import termios

from program import Terminal, answers

TEE = '"$PROGRAM" | tee log.txt'
BOTH_STREAMS = '"$PROGRAM" 2>&1 | tee log.txt'
SLOW_TEE = TEE + """ | while IFS= read -r line; do sleep 0.15; printf '%s\\n' "$line"; done"""
LINES = ["c1 90%", "c2 10%", "finish", "show", "save! a"]


def screen(printed):
    """Returns the rows that a terminal shows for this output."""
    rows, y, x = {}, 0, 0
    for count, code, char in re.findall(r"(?s)\x1b\[([^@-~]*)([@-~])|(.)", printed):
        row = rows.get(y, "")
        if char == "\r":
            x = 0
        elif char == "\n":
            y += 1
        elif char:
            rows[y] = row[:x].ljust(x) + char + row[x + 1 :]
            x += 1
        elif code == "G":
            x = int(count or 1) - 1
        elif code in "AB":
            y += int(count or 1) * (1 if code == "B" else -1)
        elif code in "JK":
            rows[y] = "" if count == "2" else row[:x]
            if code == "J":
                rows = {at: text for at, text in rows.items() if at <= y}
    return [rows.get(at, "").rstrip() for at in range(max(rows, default=0) + 1)]


class LoggedConsole(Terminal):
    def __init__(self, command):
        super().__init__(command)
        assert self.read_until("Tab completes names."), self.rows()

    def send(self, keys):
        # A terminal only marks a paste while it's asked to, and an unmarked one wouldn't stop.
        while not self.marks_pastes():
            assert self.read(), self.rows()
        self.type(keys)

    def press(self, keys, expected):
        self.send(keys)
        assert self.read_until(expected), (keys, expected, self.rows())

    def rows(self):
        return screen(self.printed.decode(errors="replace"))

    def quit(self):
        """Returns the log, less its greeting if that went there too."""
        self.send("quit\r")
        self.read_to_end()
        _, output_modes, _, local_modes, *_ = termios.tcgetattr(self.descriptor)
        usual = termios.ICANON | termios.ECHO | termios.ISIG
        assert output_modes & termios.OPOST and local_modes & usual == usual
        assert not self.marks_pastes()
        assert self.close() == 0
        with open("log.txt", newline="") as file:
            return re.sub("^Type a line.*\n", "", file.read())


def check_margin(command):
    console = LoggedConsole(command)
    for index, line in enumerate(LINES):
        console.press(line + "\r", answers(LINES[: index + 1]).splitlines()[-1])
    assert console.quit() == answers(LINES), command
    rows = iter(console.rows())
    assert next(rows).startswith("Type a line"), console.rows()
    assert all(line in rows for line in answers(LINES).splitlines()), "\n".join(console.rows())


for _ in range(5):
    check_margin(TEE)

# The margin doesn't depend on how soon the answers are shown.
check_margin(SLOW_TEE)
check_margin(BOTH_STREAMS)

for command in [TEE, BOTH_STREAMS]:
    # No one key ends the console or its log, whether it starts a line or comes later in one. Ctrl-Z
    # only suspends them.
    for key in [chr(code) for code in [*range(32), 127] if code != 26]:
        console = LoggedConsole(command)
        console.press("c1 5%\r", "(total 5%)")
        # After Ctrl-R, one Ctrl-C only ends the search.
        console.press(f"{key}\x03x{key}\x03\x03show\r", "total 5%, tolerance")
        console.press("save! left\r", "saved left")
        assert console.quit().endswith("saved left\n"), (command, key)
        assert answers(["open left"]).startswith("1  methane  5%\n"), (command, key)

    # A paste stops at its first refusal.
    console = LoggedConsole(command)
    console.press("c1 5%\r", "(total 5%)")
    console.press("\x1b[200~xenon 1%\rc2 1%\x1b[201~\r", "the rest of the paste was left out")
    console.press("save! left\r", "saved left")
    assert "line 2" not in console.quit()
