#!/usr/bin/env python3
"""Checks what the built program prints for random sheets against exact arithmetic."""
import math
import os
import random
import re
import subprocess
from fractions import Fraction

BILLION = 10**9
LARGEST = 2**63 - 1  # The largest amount, in billionths.
LITERS_PER_MOLE = Fraction("8.3144621") * Fraction("288.15") / Fraction("101.325")
AIR = Fraction("28.96546")


def console(lines):
    return subprocess.run(
        [os.environ["PROGRAM"]], input="\n".join(lines), capture_output=True, encoding="utf-8"
    )


def rows(text):
    return [re.split(" {2,}", line) for line in text.splitlines()]


def rounded(number, places):
    return Fraction(math.floor(number * 10**places + Fraction(1, 2)), 10**places)


def typed(billionths):
    return f"{billionths // BILLION}.{billionths % BILLION:09}"


CATALOG = {
    name: (Fraction(mass), Fraction(heat))
    for name, _, mass, heat in rows(console(["catalog"]).stdout)[1:]
}


def check(lines, tolerance):
    """Each line is (name, billionths, unit). Returns whether the sheet was accepted."""
    entries = [f"{name} {typed(amount)} {unit}" for name, amount, unit in lines]
    result = console(entries + [f"tolerance {typed(tolerance)}", "save! a", "new", "open a", "finish"])
    percent = sum(amount for _, amount, unit in lines if unit == "%")
    moles = sum(amount for _, amount, unit in lines if unit == "mol")
    gap = percent - 100 * BILLION

    units = [unit for _, _, unit in lines]
    if "%" in units and "mol" in units:
        assert result.returncode == 1 and "Wobbe" not in result.stdout, result
        where = f"line {units.index('%') + 1} is in percent and line {units.index('mol') + 1} is in moles"
        assert result.stderr.startswith(f"error: {where};"), result
        return False

    if not moles and abs(gap) > tolerance:
        assert result.returncode == 1 and "Wobbe" not in result.stdout, result
        if gap != 0:
            size, side = re.search(r"\((\S+)% (short of|over) 100%\)", result.stderr).groups()
            assert Fraction(size) * BILLION == (gap if side == "over" else -gap), result
        return False

    assert result.returncode == 0, result
    _, table, figures = result.stdout.split("\n\n")
    printed = [(name, Fraction(near), Fraction(exact)) for name, near, exact in rows(table)[1:]]
    expected = [(name, Fraction(amount, percent + moles)) for name, amount, _ in lines]
    assert printed == [(name, rounded(x, 6), x) for name, x in expected], result
    assert sum(exact for _, _, exact in printed) == 1, result

    heat, density, wobbe = (Fraction(row[1].split()[0]) for row in rows(figures)[:3])
    assert heat == rounded(sum(x * CATALOG[n][1] for n, x in expected) / LITERS_PER_MOLE, 3), result
    assert density == rounded(sum(x * CATALOG[n][0] for n, x in expected) / AIR, 5), result
    half = Fraction(1, 2000)
    assert max(wobbe - half, 0) ** 2 <= heat**2 / density < (wobbe + half) ** 2, result
    return True


def random_sheet(rng):
    names = rng.sample(sorted(CATALOG), rng.randint(1, len(CATALOG)))
    tolerance = rng.choice([0, 10**7, BILLION])
    total = 100 * BILLION + rng.choice([-1, 1]) * (tolerance + rng.randint(0, 1))
    in_percent = rng.choice([0, len(names), rng.randint(0, len(names))])
    cuts = [0] + sorted(rng.randint(0, total) for _ in range(in_percent - 1)) + [total]
    lines = [(name, cuts[i + 1] - cuts[i], "%") for i, name in enumerate(names[:in_percent])]
    lines += [(name, rng.randint(0, 10 ** rng.randint(0, 18)), "mol") for name in names[in_percent:]]
    rng.shuffle(lines)
    return lines, tolerance


rng = random.Random(1)
accepted = sum(check(*random_sheet(rng)) for _ in range(300))
assert 100 < accepted < 250, accepted

# The largest sheets: every component, at the largest amounts.
first, *others = CATALOG
assert check([(name, LARGEST - i, "mol") for i, name in enumerate(CATALOG)], 0)
assert not check([(first, 1, "%")] + [(n, LARGEST - i, "mol") for i, n in enumerate(others)], 0)
assert not check([(name, LARGEST, "%") for name in CATALOG], 0)

# A long session, and a very long line.
assert console(["isob 1 mol", "finish", "remove 1"] * 10_000).returncode == 0
stopped = console(["isob 1 mol", "remove 1"] * 100_000 + ["finish", "show"])
assert stopped.stderr.endswith("\nerror: stopped at input line 200001\n"), stopped.stderr
assert console(["x" * 1_000_000 + " 5%"]).stderr.startswith("error: no component matches")
