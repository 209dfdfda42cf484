#!/usr/bin/env python3
"""Types at the built program on a real terminal, since a simulated one has no cooked Ctrl-D."""
import itertools
import time

from program import START_MARKING_PASTES, Terminal

CTRL_C, CTRL_D = "\x03", "\x04"
PROMPT = START_MARKING_PASTES  # This shows that the line editor is reading keys.


def type_and_save(terminal, edits_lines, presses):
    """Returns whether the program was still there to save."""
    presses = [*presses, "save! left\r"]
    if edits_lines:
        # A control key has to wait for the editor, while a plain terminal queues it.
        for keys in presses:
            if not terminal.read_until(PROMPT):
                return False
            terminal.type(keys)
    else:
        terminal.type("".join(presses))
    return terminal.read_until("saved left")


def outcome(term, presses):
    """Starts a sheet, presses the keys, and says what has become of the sheet."""
    terminal = Terminal(term=term)
    has_saved = type_and_save(terminal, term != "dumb", ["c1 5%\r", *presses])
    terminal.close()
    if not has_saved:
        return "ended"
    with open("left.sheet") as file:
        return "kept" if "methane" in file.read() else "emptied"


def expected(presses):
    """Unsaved work only goes when the same way of discarding it is asked for twice running."""
    asked = ["quit\r" if keys == CTRL_D else keys for keys in presses]
    for index in range(1, len(asked)):
        if asked[index - 1] == asked[index] == "quit\r":
            return "ended"
        if asked[index - 1] == asked[index] == "new\r":
            return "ended" if "quit\r" in asked[index:] else "emptied"
    return "kept"


# A terminal that can't edit lines warns about Ctrl-D too.
assert outcome("dumb", [CTRL_D]) == "kept"
assert outcome("dumb", [CTRL_D, CTRL_D]) == "ended"

# Without the line editor, Ctrl-C is a signal, and not a key that the console reads.
KEYS = [CTRL_D, "quit\r", "new\r", "\r", "show\r", "iso 1%\r", "1\r"]
for term, keys in [("xterm", KEYS + [CTRL_C]), ("dumb", KEYS)]:
    for presses in itertools.product(keys, repeat=3):
        assert outcome(term, presses) == expected(presses), (term, presses)

# A search is long enough for Ctrl-C to arrive while the line editor isn't reading keys.
terminal = Terminal()
for keys in [f"{name} 1 mol\r" for name in "c1 c2 c3 c6 c7 c8 c9 c10 n2 co2 he ar".split()]:
    assert terminal.read_until(PROMPT)
    terminal.type(keys)
assert terminal.read_until(PROMPT)
terminal.type("mix h2 to wobbe 1\r")
time.sleep(0.15)
terminal.type(CTRL_C)
assert type_and_save(terminal, True, []), "Ctrl-C during a search lost the sheet"
terminal.close()
