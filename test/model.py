#!/usr/bin/env python3
"""Checks what the built program prints for random sheets against exact arithmetic."""
import math
import os
import random
import re
from decimal import Decimal
from fractions import Fraction

from program import piped

BILLION = 10**9
LARGEST = 2**63 - 1  # The largest amount, in billionths.
LITERS_PER_MOLE = Fraction("8.3144621") * Fraction("288.15") / Fraction("101.325")
AIR = Fraction("28.96546")
C6_PLUS = {"n-hexane": 60, "n-heptane": 30, "n-octane": 10}


def rows(text):
    return [re.split(" {2,}", line) for line in text.splitlines()]


def rounded(number, places):
    return Fraction(math.floor(number * 10**places + Fraction(1, 2)), 10**places)


def typed(billionths):
    return f"{billionths // BILLION}.{billionths % BILLION:09}"


def entered(lines):
    return [f"{name} {typed(amount)} {unit}" for name, amount, unit in lines]


CATALOG = {
    name: (Fraction(mass), Fraction(heat))
    for name, _, mass, heat in rows(piped(["catalog"]).stdout)[1:]
}
MASSES = {name: int(mass * 10**6) for name, (mass, _) in CATALOG.items()}
HEATS = {name: int(heat * 10**3) for name, (_, heat) in CATALOG.items()}


def check_sheet(lines, tolerance):
    """Each line is (name, billionths, unit). Returns whether the sheet was accepted."""
    result = piped(entered(lines) + [f"tolerance {typed(tolerance)}", "save! a", "new", "open a", "finish"])
    percent = sum(amount for _, amount, unit in lines if unit == "%")
    moles = sum(amount for _, amount, unit in lines if unit == "mol")
    gap = percent - 100 * BILLION

    units = [unit for _, _, unit in lines]
    if "%" in units and "mol" in units:
        assert result.returncode == 1 and "Wobbe" not in result.stdout, result
        where = f"line {units.index('%') + 1} is in percent and line {units.index('mol') + 1} is in moles"
        assert result.stderr.startswith(f"error: {where};"), result
        return False

    if "mol" in units and not moles:
        assert result.returncode == 1 and "Wobbe" not in result.stdout, result
        assert result.stdout.splitlines()[-1].startswith("total 0 mol, "), result
        assert result.stderr.startswith("error: every share is 0 mol, so there's no gas\n"), result
        return False

    if not moles and abs(gap) > tolerance:
        assert result.returncode == 1 and "Wobbe" not in result.stdout, result
        if gap != 0:
            size, side = re.search(r"\((\S+)% (short of|over) 100%\)", result.stderr).groups()
            assert Fraction(size) * BILLION == (gap if side == "over" else -gap), result
        return False

    assert result.returncode == 0, result
    _, table, figures = result.stdout.split("\n\n")
    listed = [(name, Fraction(near), Fraction(exact)) for name, near, exact in rows(table)[1:]]
    expected = [(name, Fraction(amount, percent + moles)) for name, amount, _ in lines]
    assert listed == [(name, rounded(x, 6), x) for name, x in expected], result
    assert sum(exact for _, _, exact in listed) == 1, result

    heat, density, wobbe = (Fraction(row[1].split()[0]) for row in rows(figures)[:3])
    assert heat == rounded(sum(x * CATALOG[n][1] for n, x in expected) / LITERS_PER_MOLE, 3), result
    assert density == rounded(sum(x * CATALOG[n][0] for n, x in expected) / AIR, 5), result
    half = Fraction(1, 2000)
    assert max(wobbe - half, 0) ** 2 <= heat**2 / density < (wobbe + half) ** 2, result
    return True


def random_sheet(rng):
    names = rng.sample(sorted(CATALOG), rng.randint(1, len(CATALOG)))
    tolerance = rng.choice([0, 10**7, BILLION])
    total = 100 * BILLION + rng.choice([-1, 1]) * (tolerance + rng.randint(0, 1))
    in_percent = rng.choice([0, len(names), rng.randint(0, len(names))])
    cuts = [0] + sorted(rng.randint(0, total) for _ in range(in_percent - 1)) + [total]
    lines = [(name, cuts[i + 1] - cuts[i], "%") for i, name in enumerate(names[:in_percent])]
    lines += [(name, rng.randint(0, 10 ** rng.randint(0, 18)), "mol") for name in names[in_percent:]]
    rng.shuffle(lines)
    return lines, tolerance


def check_random_sheets(rng):
    accepted = sum(check_sheet(*random_sheet(rng)) for _ in range(300))
    assert 100 < accepted < 250, accepted


def check_largest_sheets():
    """These have every component, at the largest amounts."""
    first, *others = CATALOG
    assert check_sheet([(name, LARGEST - i, "mol") for i, name in enumerate(CATALOG)], 0)
    in_moles = [(name, LARGEST - i, "mol") for i, name in enumerate(others)]
    assert not check_sheet([(first, 1, "%")] + in_moles, 0)
    assert not check_sheet([(name, LARGEST, "%") for name in CATALOG], 0)
    assert not check_sheet([(name, 0, "mol") for name in CATALOG], 0)


def check_long_input():
    """A long session, and a very long line."""
    assert piped(["isob 1 mol", "finish", "remove 1"] * 10_000).returncode == 0
    stopped = piped(["isob 1 mol", "remove 1"] * 100_000 + ["finish", "show"])
    assert stopped.stderr.endswith("\nerror: stopped at input line 200001\n"), stopped.stderr
    assert piped(["x" * 1_000_000 + " 5%"]).stderr.startswith("error: no component matches")


def check_c6_plus(names, amount, unit):
    """Adds C6+ to a sheet that has the largest amount of each of the named components."""
    start = [(name, LARGEST, unit) for name in names]
    parts = [(name, amount * percent // 100, unit) for name, percent in C6_PLUS.items()]
    result = piped(entered(start + [("C6+", amount, unit)]) + ["show"])
    if amount % 10 or any(name in C6_PLUS for name in names):
        assert result.returncode == 1 and result.stdout == piped(entered(start)).stdout, result
    else:
        by_hand = piped(entered(start + parts) + ["show"])
        assert result.returncode == 0 and result.stdout == by_hand.stdout, result


def check_c6_plus_lines():
    for unit in ["%", "mol"]:
        for amount in [0, 1, 10, LARGEST - LARGEST % 10, LARGEST]:
            check_c6_plus([name for name in CATALOG if name not in C6_PLUS], amount, unit)
        for at, name in enumerate(CATALOG):
            check_c6_plus([name], 10 * 3**at, unit)


def mixture(base, added, share):
    """Returns each component's billionths of a percent. The share is in billionths too."""
    base_total, added_total = (sum(amount for _, amount, _ in lines) for lines in (base, added))
    exact = {name: amount * added_total * (100 * BILLION - share) for name, amount, _ in base}
    for name, amount, _ in added:
        exact[name] = exact.get(name, 0) + amount * base_total * share

    whole = base_total * added_total
    amounts = {name: exact[name] // whole for name in exact}
    by_loss = sorted(exact, key=lambda name: -(exact[name] % whole))
    for name in by_loss[: 100 * BILLION - sum(amounts.values())]:
        amounts[name] += 1
    return amounts


def percent_in(text):
    return Fraction(text.split("%")[0]) * BILLION


def mix(base, added, dose):
    """Returns the error, or else the share and each line, in billionths of a percent."""
    start = entered(added) + ["tolerance 2", "save! b", "new", "tolerance 2"] + entered(base)
    began = os.times().children_user
    result = piped(start + [f"mix sheet b {dose}"])
    assert os.times().children_user - began < 10, "the longest search should take about 2 s"
    if result.returncode != 0:
        return result.stderr.splitlines()[0]

    share, *lines, total = result.stdout.split("mixed in ")[1].splitlines()
    assert total == "total 100%, tolerance 2%", result
    listed = rows("\n".join(line.strip() for line in lines))
    return percent_in(share), [(name, percent_in(amount)) for _, name, amount in listed]


def random_gas(rng, most_lines):
    names = rng.sample(sorted(CATALOG), rng.randint(1, most_lines))
    if rng.random() < 0.3:
        total = rng.randint(98 * BILLION, 102 * BILLION)
        cuts = [0] + sorted(rng.randint(0, total) for _ in names[1:]) + [total]
        return [(name, cuts[i + 1] - cuts[i], "%") for i, name in enumerate(names)]

    largest = rng.choice([2, 10**10, LARGEST])  # Small amounts make ties and zeros.
    return [(name, rng.randint(i == 0, largest), "mol") for i, name in enumerate(names)]


def check_mixes_by_share(rng):
    for _ in range(200):
        base, added = random_gas(rng, 30), random_gas(rng, 30)
        share = rng.choice([0, 1, 50 * BILLION, 100 * BILLION] + [rng.randint(0, 100 * BILLION)] * 4)
        expected = list(mixture(base, added, share).items())
        assert mix(base, added, f"{typed(share)}%") == (share, expected)


def rounded_mean(amounts, column, divisor):
    """This keeps to whole numbers, since Fractions are too slow for every step of a search."""
    top = sum(amount * column[name] for name, amount in amounts.items()) * divisor.denominator
    bottom = 100 * BILLION * divisor.numerator
    return (2 * top + bottom) // (2 * bottom)


def figure_text(figure, amounts):
    """Returns the figure as finish prints it."""
    heat = rounded_mean(amounts, HEATS, LITERS_PER_MOLE)
    density = rounded_mean(amounts, MASSES, 10 * AIR)
    if figure == "density":
        return f"{density // 10**5}.{density % 10**5:05}"
    units = heat if figure == "heating" else (math.isqrt(4 * heat**2 * 10**5 // density) + 1) // 2
    return f"{units // 1000}.{units % 1000:03}"


def check_targets(rng, base, added, figure):
    texts = [figure_text(figure, mixture(base, added, step * 10**6)) for step in range(100_001)]
    values = [int(Decimal(text) * BILLION) for text in texts]
    low, high = min(values), max(values)
    for target in [low, high, max(low - 1, 0), high + 1, rng.randint(low, high)]:
        answer = mix(base, added, f"to {figure} {typed(target)}")
        if low <= target <= high:
            side = values[0] - target
            share = next(i for i, value in enumerate(values) if (value - target) * side <= 0) * 10**6
            assert answer == (share, list(mixture(base, added, share).items())), (target, answer)
        else:
            step = values.index(low if target < low else high)
            nearest = f"the nearest is {texts[step]}, at {step / 1000:g}%"
            assert answer == f"error: no share of sheet b reaches that; {nearest}", (nearest, answer)


def check_searches(rng):
    check_targets(rng, random_gas(rng, 4), random_gas(rng, 4), "heating")
    check_targets(rng, random_gas(rng, 4), random_gas(rng, 4), "density")

    # The longest searches: every component in both gases, at the largest amounts.
    heavy = [(name, LARGEST - i * 10**17, "mol") for i, name in enumerate(CATALOG)]
    light = [(name, LARGEST - i * 10**17, "mol") for i, name in enumerate(reversed(CATALOG))]
    check_targets(rng, heavy, light, "wobbe")


def main():
    rng = random.Random(1)
    check_random_sheets(rng)
    check_largest_sheets()
    check_long_input()
    check_c6_plus_lines()
    check_mixes_by_share(rng)
    check_searches(rng)


if __name__ == "__main__":
    main()
