#!/usr/bin/env python3
"""Runs the built program on cities of up to 100,000 units, and checks what it prints."""
import csv
import os
import random
import subprocess
from fractions import Fraction

UNITS = 100_000
SECONDS = 60  # for one run, which should take a few
REFUSAL_SECONDS = 30  # for a refusal, which should take 10 at most


def run(units, total, options="--csv", seconds=SECONDS):
    """Each unit is (phase, area in hundredths, status, registered shares or "")."""
    lines = ["phase,unit,area,status,shares"]
    for name, (phase, area, status, held) in enumerate(units):
        lines.append(f"{phase},{name},{area / 100:.2f},{status},{held}")
    return run_file("\n".join(lines), total, options, seconds)


def run_file(text, total, options, seconds=SECONDS):
    command = [os.environ["PROGRAM"], "-", *options.split(), "--total", str(total)]
    return subprocess.run(
        command, input=text, capture_output=True, encoding="utf-8", timeout=seconds
    )


def fair_rate(areas, pool):
    """A unit that would get less than one share gets one, and the others divide the rest."""
    rest = sum(areas)
    for raised, area in enumerate(sorted(areas)):
        if area * (pool - raised) >= rest:
            return Fraction(pool - raised, rest)
        rest -= area


def check_schedule(units, total):
    result = run(units, total)
    assert result.returncode == 0, result.stderr
    shares = [int(row["Shares"]) for row in csv.DictReader(result.stdout.splitlines())]
    assert len(shares) == len(units) and sum(shares) == total

    pool = total - sum(held for _, _, _, held in units if held)
    areas = [area for _, area, _, held in units if not held]
    rate = fair_rate(areas, pool)
    twins, previous = {}, {}
    for (phase, area, status, held), share in sorted(zip(units, shares)):
        if held:
            assert share == held
        else:
            assert abs(share - max(area * rate, 1)) < 1
        if status == "new":
            assert twins.setdefault(area, share) == share
        assert share >= previous.get(phase, 1)
        previous[phase] = share

    warnings = []
    if pool < total:
        due = Fraction((total - pool) * sum(areas), sum(area for _, area, _, held in units if held))
        hundredths = int(100 * due + Fraction(1, 2))
        if abs(pool - due) > max(1, due / 10):
            warnings.append(
                f"Warning: the registered units leave {pool} for the rest, which would get "
                f"{hundredths // 100}.{hundredths % 100:02} at their rate. Check the total and the "
                "unbuilt areas."
            )

    # In these cities, all the registered units of an area have the same shares.
    registered = {area: held for _, area, _, held in units if held and area in twins}
    assert result.stderr.splitlines() == warnings + [
        f"Warning: a new unit of weighted area {area / 100:g} gets {twins[area]}, but an identical "
        f"one is registered with {held}. Check the total and the unbuilt areas."
        for area, held in sorted(registered.items())
        if abs(twins[area] - held) > max(1, Fraction(held, 100))
    ], result.stderr[:1000]


def surveyed_city():
    rng = random.Random(1)
    areas = [rng.randrange(4000, 25000) for _ in range(UNITS)]
    units = [(0, area, "registered", area // 150) for area in areas[:5000]]
    units += [(rng.randrange(1, 10), area, "new", "") for area in areas[5000:]]
    check_schedule(units + [(10, 90_000_000, "unbuilt", "")], 10_000_000)


def undervalued_city():
    """Each of 20,000 areas is registered with about half of what its new twins get."""
    areas = range(5000, 25000)
    units = [(0, area, "registered", area // 150) for area in areas]
    units += [(phase, area, "new", "") for area in areas for phase in range(1, 5)]
    check_schedule(units, sum(area // 150 for area in areas) + 16_000_000)


def identical_city():
    units = [(1, 5000, "new", "")] * UNITS
    result = run(units, 10_050_000)
    assert (result.returncode, result.stdout) == (1, "")
    assert result.stderr.endswith("work: 9900000, 10000000, 10100000, 10200000\n"), result.stderr
    check_schedule(units, 10_100_000)


def lopsided_city():
    rng = random.Random(2)
    units = [(1, 5000, "new", "")] * 90_000
    units += [(1, rng.randrange(4000, 25000), "new", "") for _ in range(10_000)]
    result = run(units, 1_000_000)
    assert (result.returncode, result.stdout) == (1, "")
    assert result.stderr.endswith("work: 958340, 958342, 1064205, 1064206\n"), result.stderr


def city_with_mall():
    """The flats are due 2.5 each, and no total within the longest reach works."""
    rng = random.Random(3)
    units = [(1, 5000, "new", "")] * 40_000
    units += [(1, rng.randrange(4000, 6000), "new", "") for _ in range(2000)]
    result = run(units + [(1, 10_000_000_000, "new", "")], 5_100_000)
    assert (result.returncode, result.stdout) == (1, "")
    assert result.stderr.endswith("No nearby total works either.\n"), result.stderr


def city_of_few_plans(plans):
    """Nearly all of its units have one of a few plans, so few totals work."""
    rng = random.Random(plans)
    common = [2500 * size for size in rng.sample(range(2, 7), plans)]
    areas = [rng.choice(common) for _ in range(92_000)]
    areas += [rng.randrange(4000, 25000) for _ in range(UNITS - len(areas))]
    units = [(rng.randrange(3), area, "new", "") for area in areas]
    results = (run(units, rng.randrange(1_000_000, 10_000_000)) for _ in range(20))
    refusal = next(result for result in results if result.returncode != 0)
    suggested = refusal.stderr.split("work: ")[1].split(", ")
    assert (refusal.returncode, len(suggested)) == (1, 4), refusal.stderr
    check_schedule(units, int(rng.choice(suggested)))


def suggestions(units, total):
    result = run(units, total, seconds=REFUSAL_SECONDS)
    assert (result.returncode, result.stdout) == (1, ""), result.stderr
    return [int(other) for other in result.stderr.split("work: ")[1].split(", ")]


def half_surveyed_city():
    """Only the order within the phase rules out most of the totals near these."""
    areas = [15000 if i % 2 else 4000 + i // 2 * 7919 % 21000 for i in range(UNITS)]
    units = [("A", area, "new", "") for area in areas]
    assert suggestions(units, 250_000) == [232018, 232024, 262366, 262368]
    assert suggestions(units[:40_000], 100_000) == [92809, 92810, 104945, 104946]


def city_with_common_plan(seed, phases, phases_with_plan, due):
    """Most flats have one plan, which is due about `due` and a half. The rest were surveyed."""
    rng = random.Random(seed)
    plan, count = 100 * rng.randrange(100, 200), rng.randrange(55_000, 70_000)
    units = [(rng.randrange(phases_with_plan), plan, "new", "") for _ in range(count)]
    while len(units) < UNITS:
        units.append((rng.randrange(phases), rng.randrange(4000, 25000), "new", ""))
    total = sum(area for _, area, _, _ in units) * (2 * due + 1) // (2 * plan)
    found = suggestions(units, total)
    assert len(found) == 4 and found[1] < total < found[2], found
    check_schedule(units, rng.choice(found))


def planned_city():
    """Its three phases are settled at the start, and then built one at a time."""
    rng = random.Random(4)
    units = [(rng.randrange(3), rng.randrange(4000, 25000), "planned", "") for _ in range(UNITS)]
    total, text = 10_000_000, run(units, 10_000_000, "--next").stdout
    promises = [row["promised"] for row in csv.DictReader(text.splitlines())]
    assert len(promises) == UNITS and sum(map(int, promises)) == total

    for phase in "012":
        lines = text.splitlines()
        lines = [line.replace("planned", "new") if line[0] == phase else line for line in lines]
        result = run_file("\n".join(lines), total, "--next")
        assert (result.returncode, result.stderr) == (0, ""), result.stderr[:1000]
        text = result.stdout

    assert [row["shares"] for row in csv.DictReader(text.splitlines())] == promises


def balanced_city():
    """The flats are due just over 100 each, and the shop takes the 50,000 that they leave."""
    units = [(1, 5000, "new", "")] * (UNITS - 1) + [(1, 10_000, "new", "")]
    result = run(units, 10_050_100, f"--csv --balance-phase 1 --balance-unit {UNITS - 1}")
    shares = [int(row["Shares"]) for row in csv.DictReader(result.stdout.splitlines())]
    assert result.returncode == 0 and shares == [100] * (UNITS - 1) + [50_200]
    assert result.stderr == (
        "Note: unit 99999 of phase 1 balances the total with 50200, against an exact share of "
        "201.00.\n"
    ), result.stderr


half_surveyed_city()
surveyed_city()
balanced_city()
planned_city()
undervalued_city()
identical_city()
lopsided_city()
city_with_mall()
for count in (1, 2, 3):
    city_of_few_plans(count)
for seed, shape in enumerate([(1, 1, 2), (3, 3, 3), (4, 1, 2), (40, 40, 10), (10, 10, 1000)]):
    city_with_common_plan(seed, *shape)
