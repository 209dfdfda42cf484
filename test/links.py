#!/usr/bin/env python3
"""Gives the built program sheets that are links, since only it prints the runtime's own messages."""
import itertools
import os
import shutil

from program import Terminal, answers, piped

WORK, LIBRARY = os.path.realpath("work"), os.path.realpath("library")
LEADS_OUT = 'error: "rich" is a link out of this folder; copy the sheet here to use it\n'
IS_LINK = 'error: "rich" is a link, so it can\'t be saved to; use another name\n'


def check_refused(lines, error):
    result = piped(lines, WORK)
    assert result.returncode == 1, result
    assert result.stderr == f"{error}error: stopped at input line {len(lines)}\n", result


def contents(path):
    with open(path) as file:
        return file.read()


for folder in [WORK, LIBRARY]:
    os.mkdir(folder)
    answers(["c2 100%", "save good"], folder)
GOOD = contents(f"{LIBRARY}/good.sheet")

os.symlink("../library/good.sheet", f"{WORK}/rich.sheet")
assert answers(["sheets"], WORK) == "good\nrich\n"
check_refused(["open rich"], LEADS_OUT)
check_refused(["c1 100%", "mix sheet rich 5%"], LEADS_OUT)
check_refused(["save rich"], IS_LINK)
check_refused(["save! rich"], IS_LINK)
assert os.readlink(f"{WORK}/rich.sheet") == "../library/good.sheet"
assert contents(f"{LIBRARY}/good.sheet") == GOOD

# Each way to name the next file of a chain: where that file is, the link's text, and whether the way
# stays in the working folder. {up} leads there from the link's own folder.
WAYS = [
    ("work", "{up}/{name}", True),
    ("work", "{work}/{name}", True),
    ("work", "{up}/sub//.././{name}", True),
    ("work/sub", "{up}/sub/{name}", True),
    ("work/sub/deep", "{up}/to_deep/{name}", True),
    ("work", "{up}/to_deep/../../{name}", True),
    ("work", "{up}/sub/to_top/{name}", True),
    ("library", "{up}/../library/{name}", False),
    ("library", "{library}/{name}", False),
    ("library", "{up}/to_library/{name}", False),
    ("library", "{up}/sub/to_top/../library/{name}", False),
    ("work2", "{work}2/{name}", False),
    ("work", "{up}/../work/{name}", False),
    ("work", "{work}/../work/{name}", False),
]


def make_chain(ways, has_sheet):
    """Makes rich.sheet the first of these links, and returns where the last leads."""
    for folder in ["work", "work2", "library"]:
        shutil.rmtree(folder, ignore_errors=True)
        os.mkdir(folder)
    os.makedirs("work/sub/deep")
    os.symlink("sub/deep", "work/to_deep")
    os.symlink("..", "work/sub/to_top")
    os.symlink("../library", "work/to_library")

    path = "work/rich.sheet"
    for index, (folder, text, _) in enumerate(ways):
        up = os.path.relpath("work", os.path.dirname(path))
        os.symlink(text.format(up=up, work=WORK, library=LIBRARY, name=index), path)
        path = f"{folder}/{index}"
    if has_sheet:
        with open(path, "w") as file:
            file.write(GOOD)
    assert os.path.realpath("work/rich.sheet") == os.path.abspath(path)
    return path


def check_saves_refused():
    target = os.readlink("work/rich.sheet")
    check_refused(["save rich"], IS_LINK)
    check_refused(["save! rich"], IS_LINK)
    assert os.readlink("work/rich.sheet") == target


CHAINS = [*itertools.product(WAYS), *itertools.product(WAYS, WAYS)]
for ways, has_sheet in itertools.product(CHAINS, [True, False]):
    end = make_chain(ways, has_sheet)
    for lines in [["open rich"], ["c1 100%", "mix sheet rich 5%"]]:
        if not all(stays_inside for _, _, stays_inside in ways):
            check_refused(lines, LEADS_OUT)
        elif has_sheet:
            result = piped(lines, WORK)
            assert result.returncode == 0 and not result.stderr and "ethane" in result.stdout.split(), result
        else:
            check_refused(lines, 'error: there\'s no sheet named "rich"; "sheets" lists them\n')
    check_saves_refused()
    assert contents(end) == GOOD if has_sheet else not os.path.lexists(end)

# A long chain is followed to its end, and a loop isn't followed for ever.
make_chain([WAYS[0]] * 30 + [WAYS[7]], True)
check_refused(["open rich"], LEADS_OUT)
os.symlink("rich.sheet", make_chain([WAYS[0]], False))
check_refused(["open rich"], "error: ./rich.sheet: the path or the operation is invalid\n")
check_saves_refused()

# A sheet counts as saved while the link that it was opened by stays inside, and no longer.
for way, errors in [(WAYS[3], []), (WAYS[7], ["error: the sheet has unsaved changes"])]:
    make_chain([WAYS[0]], True)
    terminal = Terminal('exec "$PROGRAM" 2> ../errors.txt', "dumb", WORK)
    terminal.type("open rich\r")
    assert terminal.read_until("1  ethane"), terminal.printed
    os.rename("work/0", f"{way[0]}/moved")
    os.symlink(way[1].format(up=".", name="moved"), "work/0")
    terminal.type("quit\rquit\r")
    terminal.read_to_end()
    terminal.close()
    _, *printed = contents("errors.txt").splitlines()
    assert [line.split(";")[0] for line in printed] == errors, printed
