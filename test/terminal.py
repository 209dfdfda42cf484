#!/usr/bin/env python3
"""Types at the built program on a real terminal, since a simulated one has no cooked Ctrl-D."""
import itertools
import os
import pty
import select
import time

CTRL_C, CTRL_D = "\x03", "\x04"
PROMPT = b"\x1b[?2004h"  # The line editor turns on bracketed paste whenever it takes the keys.


def read_until(terminal, wanted):
    """Returns whether it was printed before the program ended."""
    printed = b""
    while wanted not in printed:
        assert select.select([terminal], [], [], 30)[0], (wanted, printed)
        try:
            piece = os.read(terminal, 4096)
        except OSError:  # Linux reports the end of a terminal as an error.
            piece = b""
        if not piece:
            return False
        printed += piece
    return True


def type_and_save(terminal, edits_lines, presses):
    """Returns whether the program was still there to save."""
    presses = [*presses, "save! left\r"]
    if edits_lines:
        # A control key has to wait for the editor, while a plain terminal queues it.
        for keys in presses:
            if not read_until(terminal, PROMPT):
                return False
            os.write(terminal, keys.encode())
    else:
        os.write(terminal, "".join(presses).encode())
    return read_until(terminal, b"saved left")


def outcome(term, presses):
    """Starts a sheet, presses the keys, and says what has become of the sheet."""
    pid, terminal = pty.fork()
    if pid == 0:
        os.execve(os.environ["PROGRAM"], ["blend"], {**os.environ, "TERM": term})
    has_saved = type_and_save(terminal, term != "dumb", ["c1 5%\r", *presses])
    os.close(terminal)
    os.waitpid(pid, 0)
    if not has_saved:
        return "ended"
    with open("left.sheet") as file:
        return "kept" if "methane" in file.read() else "emptied"


def expected(presses):
    """Unsaved work only goes when the same way of discarding it is asked for twice running."""
    asked = ["quit\r" if keys == CTRL_D else keys for keys in presses]
    for index in range(1, len(asked)):
        if asked[index - 1] == asked[index] == "quit\r":
            return "ended"
        if asked[index - 1] == asked[index] == "new\r":
            return "ended" if "quit\r" in asked[index:] else "emptied"
    return "kept"


# A terminal that can't edit lines warns about Ctrl-D too.
assert outcome("dumb", [CTRL_D]) == "kept"
assert outcome("dumb", [CTRL_D, CTRL_D]) == "ended"

# Without the line editor, Ctrl-C is a signal, and not a key that the console reads.
KEYS = [CTRL_D, "quit\r", "new\r", "\r", "show\r", "iso 1%\r", "1\r"]
for term, keys in [("xterm", KEYS + [CTRL_C]), ("dumb", KEYS)]:
    for presses in itertools.product(keys, repeat=3):
        assert outcome(term, presses) == expected(presses), (term, presses)

# A search is long enough for Ctrl-C to arrive while the line editor isn't reading keys.
pid, terminal = pty.fork()
if pid == 0:
    os.execve(os.environ["PROGRAM"], ["blend"], {**os.environ, "TERM": "xterm"})
for keys in [f"{name} 1 mol\r" for name in "c1 c2 c3 c6 c7 c8 c9 c10 n2 co2 he ar".split()]:
    assert read_until(terminal, PROMPT)
    os.write(terminal, keys.encode())
assert read_until(terminal, PROMPT)
os.write(terminal, b"mix h2 to wobbe 1\r")
time.sleep(0.15)
os.write(terminal, CTRL_C.encode())
assert type_and_save(terminal, True, []), "Ctrl-C during a search lost the sheet"
os.close(terminal)
os.waitpid(pid, 0)
