#!/usr/bin/env python3
"""Gives the built program sheets that are links, since only it prints the runtime's own messages."""
import os
import subprocess

WORK, LIBRARY = os.path.realpath("work"), os.path.realpath("library")
LEADS_OUT = 'error: "rich" is a link out of this folder; copy the sheet here to use it\n'
IS_LINK = 'error: "rich" is a link, so it can\'t be saved to; use another name\n'


def console(lines, folder=WORK):
    piped = "\n".join(lines)
    program = [os.environ["PROGRAM"]]
    return subprocess.run(program, input=piped, cwd=folder, capture_output=True, encoding="utf-8")


def check_refused(lines, error):
    result = console(lines)
    assert result.returncode == 1, result
    assert result.stderr == f"{error}error: stopped at input line {len(lines)}\n", result


def contents(path):
    with open(path) as file:
        return file.read()


for folder in [WORK, LIBRARY]:
    os.mkdir(folder)
    assert console(["c2 100%", "save good"], folder).returncode == 0
GOOD = contents(f"{LIBRARY}/good.sheet")

os.symlink("../library/good.sheet", f"{WORK}/rich.sheet")
assert console(["sheets"]).stdout == "good\nrich\n"
check_refused(["open rich"], LEADS_OUT)
check_refused(["c1 100%", "mix sheet rich 5%"], LEADS_OUT)
check_refused(["save rich"], IS_LINK)
check_refused(["save! rich"], IS_LINK)
assert os.readlink(f"{WORK}/rich.sheet") == "../library/good.sheet"
assert contents(f"{LIBRARY}/good.sheet") == GOOD
