#!/usr/bin/env python3
"""Checks every line that the built program prints against a plain model of the spec."""
import functools
import itertools
import math
import os
import random
import re
import subprocess
from fractions import Fraction

NAMES = "abcdef"
VOTES = {
    "any": lambda *inputs: any(inputs),
    "all": lambda *inputs: all(inputs),
    "majority": lambda *inputs: 2 * sum(inputs) > len(inputs),
}
WIRING_LINE = "Votes and wiring are taken never to fail, unless listed as shared faults."
READINGS = [
    frozenset(open_) for size in range(7) for open_ in itertools.combinations(NAMES, size)
]


def partitions(names):
    if not names:
        yield []
        return
    for rest in partitions(names[1:]):
        yield [names[0]] + rest
        for at in range(len(rest)):
            yield rest[:at] + [names[0] + rest[at]] + rest[at + 1:]


@functools.cache
def behaviors(names):
    """Every design on exactly these sensors, as its answer to each of READINGS."""
    if len(names) == 1:
        return {tuple(names in reading for reading in READINGS)}
    return {
        tuple(map(vote, *inputs))
        for groups in partitions(names) if len(groups) > 1
        for inputs in itertools.product(*map(behaviors, groups))
        for vote in VOTES.values()
    }


@functools.cache
def behavior_of(formula):
    scope = {name: tuple(name in reading for reading in READINGS) for name in NAMES}
    for word, vote in VOTES.items():
        scope[word] = lambda *inputs, vote=vote: tuple(map(vote, *inputs))
    return eval(formula, scope)


def model(costs, faults):
    """Maps each design to its (miss, trip, cost). Chances are in thousandths."""
    door_open, door_shut = dict.fromkeys(READINGS, 0), dict.fromkeys(READINGS, 0)
    for world in itertools.product(range(3), repeat=len(faults)):
        stuck, pushed, weight = set(), set(), 1
        for (sensors, sticks, trips), event in zip(faults, world):
            weight *= (sticks, trips, 1000 - sticks - trips)[event]
            (stuck, pushed, set())[event].update(sensors)
        door_open[frozenset(costs) - stuck] += weight
        door_shut[frozenset(pushed - stuck)] += weight

    whole = 1000 ** len(faults)
    return {
        design: (
            Fraction(whole - sum(itertools.compress(door_open.values(), design)), whole),
            Fraction(sum(itertools.compress(door_shut.values(), design)), whole),
            sum(costs[name] for name in used),
        )
        for size in range(1, len(costs) + 1)
        for used in itertools.combinations(costs, size)
        for design in behaviors("".join(used))
    }


def unbeaten_odds(designs):
    kept = set()
    for odds in {figures[:2] for figures in designs.values()}:
        if not any(miss <= odds[0] and trip <= odds[1] for miss, trip in kept):
            kept = {old for old in kept if old[0] < odds[0] or old[1] < odds[1]} | {odds}
    return kept


def run_for_blocks(text, *flags):
    """Returns the exit code, and the report's paragraphs."""
    done = subprocess.run(
        [os.environ["PROGRAM"], "-", *flags], input=text, capture_output=True, text=True
    )
    assert done.stderr == "", done.stderr
    assert done.stdout.split("\n")[3:5] == [WIRING_LINE, ""], text
    return done.returncode, done.stdout.strip().split("\n\n")


def run(text, *flags):
    """Returns the exit code, the opening lines, and each section's (design, figures, note) rows."""
    code, (summary, *blocks) = run_for_blocks(text, *flags)
    sections = {}
    for block in blocks:
        title, *lines = block.split("\n")
        sections[title] = []
        for line in lines[1:]:
            miss, trip, cost, formula, *note = re.split(" {2,}", line.strip())
            figures = (Fraction(miss), Fraction(trip), Fraction(cost.replace(",", "")))
            sections[title].append((behavior_of(formula), figures, "".join(note)))
    return code, summary.split("\n"), sections


def one_in(odds):
    """Writes odds as 1 in N, with the largest N of three figures that doesn't look safer."""
    if odds == 0:
        return "0"
    step = Fraction(1, 100)
    while 1000 * step * odds <= 1:
        step *= 10
    whole, hundredths = divmod(int(1 / odds // step * step * 100), 100)
    return f"1 in {whole:,}" + f".{hundredths:02}".rstrip("0").rstrip(".")


def check_one_in(text, *flags):
    """Checks that --one-in gives the report of --exact, with only its figures rewritten."""
    exact_code, (exact_summary, *exact_blocks) = run_for_blocks(text, "--exact", *flags)
    code, (summary, *blocks) = run_for_blocks(text, "--one-in", *flags)
    counts, limit_line, _, _ = exact_summary.split("\n")
    limit = Fraction(limit_line.split()[-1].rstrip("."))
    assert (code, len(blocks)) == (exact_code, len(exact_blocks)), text
    assert summary.split("\n") == [
        counts,
        f"{limit_line[:-1]} ({one_in(limit)})." if limit else limit_line,
        "Odds are shown as 1 in N, with N rounded down to 3 figures.",
        WIRING_LINE,
    ], text
    for block, exact in zip(blocks, exact_blocks):
        assert block.split("\n")[0] == exact.split("\n")[0], text
        assert cells(block) == [
            [one_in(Fraction(miss)), one_in(Fraction(trip)), *rest]
            for miss, trip, *rest in cells(exact)
        ], text


def check(rng, count, shared_count, chances):
    def fault(sensors):
        sticks = rng.choice(chances)
        return sensors, sticks, min(rng.choice(chances), 1000 - sticks)

    costs = {name: rng.choice([0, 5, 5, 20, 900]) for name in NAMES[:count]}
    own = [fault([name]) for name in costs]
    shared = [fault(rng.sample(list(costs), rng.randint(1, count))) for _ in range(shared_count)]
    designs = model(costs, own + shared)

    # The limit is exactly some design's odds, or a hair below them.
    misses = sorted(figures[0] for figures in designs.values())
    limit_units = max(math.floor(rng.choice(misses) * 10**60) - rng.randint(0, 1), 0)
    limit = Fraction(limit_units, 10**60)
    text = f"limit {limit_units}e-60\n"
    for [name], sticks, trips in own:
        text += f"sensor {name} cost={costs[name]} stuck={sticks}e-3 trip={trips}e-3\n"
    for at, (sensors, sticks, trips) in enumerate(shared):
        text += f"shared s{at} sensors={','.join(sensors)} stuck={sticks}e-3 trip={trips}e-3\n"

    best = unbeaten_odds(designs)
    expected = {}
    for design, figures in designs.items():
        kind = "Best tradeoffs" if figures[:2] in best else "Beaten designs"
        side = "within the limit:" if figures[0] <= limit else "above the limit, not recommended:"
        expected.setdefault(f"{kind} {side}", []).append((design, figures, ""))

    code, summary, sections = run(text, "--all", "--exact")
    unbeaten_count = sum(figures[:2] in best for figures in designs.values())
    plural = "s" if count > 1 else ""
    assert summary[0] == (
        f"{len(designs):,} distinct design{plural} from {count} sensor{plural} "
        f"and {len(shared):,} shared fault{'' if len(shared) == 1 else 's'}, "
        f"{unbeaten_count:,} unbeaten on both odds."
    ), text
    assert Fraction(summary[1].split()[-1].rstrip(".")) == limit, text

    # --ties prints the same as --all, but for the beaten designs.
    kept = {title: rows for title, rows in sections.items() if not title.startswith("Beaten")}
    assert run(text, "--ties", "--exact") == (code, summary, kept), text

    for title, rows in expected.items():
        printed = sections.pop(title)
        assert sorted(printed) == sorted(rows), text
        assert [row[1] for row in printed] == sorted(row[1] for row in rows), text

    allowed = [figures for figures in designs.values() if figures[0] <= limit]
    if allowed:
        picks = sections.pop("Recommended:")
        assert all(designs[design] == figures for design, figures, _ in picks), text
        assert picks[0][1] == min(allowed, key=lambda f: (f[1], f[0], f[2])), text
        assert picks[-1][1] == min(allowed, key=lambda f: (f[2], f[0], f[1])), text
        assert "fewest needless trips" in picks[0][2] and "lowest cost" in picks[-1][2], text
        assert ("beats it" in picks[-1][2]) == (picks[-1][1][:2] not in best), text
    else:
        del sections["Nothing is recommended: every design is above the limit."]
    assert (code, sections) == (0 if allowed else 1, {}), text

    # The ordinary report has one line for each unbeaten pair of odds, with its cheapest design.
    listed = []
    for title, rows in run(text)[2].items():
        for design, (miss, trip, cost), note in rows:
            exact = designs[design]
            assert exact[0] <= miss <= exact[0] * Fraction("1.00001"), text
            assert exact[1] <= trip <= exact[1] * Fraction("1.00001"), text
            assert (exact[0] > limit) == ("not recommended" in title), text
            if title != "Recommended:":
                tied = [f[2] for _, f, _ in expected[title] if f[:2] == exact[:2]]
                others = f"[and {len(tied) - 1:,} with the same odds]" if tied[1:] else ""
                assert (cost, note) == (min(tied), others), text
                listed.append(exact[:2])
    assert listed == sorted(best), text

    check_one_in(text, "--all")


def random_formula(rng, names):
    if len(names) == 1:
        return names[0]
    cuts = sorted(rng.sample(range(1, len(names)), rng.randint(1, len(names) - 1)))
    inputs = [random_formula(rng, names[a:b]) for a, b in zip([0] + cuts, cuts + [len(names)])]
    return f"{rng.choice(list(VOTES))}({', '.join(inputs)})"


def sensors_in(formula):
    return set(re.findall(r"\b[a-f]\b", formula))


def cells(block):
    return [re.split(" {2,}", line.strip()) for line in block.split("\n")[2:]]


def check_wiring(rng, count, chances):
    """Checks the two tables on today's wiring, and that they change nothing else."""
    costs, faults, lines = {}, {}, []

    def add_fault(name, sensors, start):
        sticks = rng.choice(chances)
        trips = min(rng.choice(chances), 1000 - sticks)
        faults[name] = sensors, sticks, trips
        lines.append(f"{start} stuck={sticks}e-3 trip={trips}e-3\n")

    for name in NAMES[:count]:
        costs[name] = rng.choice([0, 5, 5, 10, 900])
        add_fault(name, [name], f"sensor {name} cost={costs[name]}")
        if rng.random() < 0.4:
            sensors = rng.sample(list(costs), rng.randint(1, len(costs)))
            add_fault(f"s{name}", sensors, f"shared s{name} sensors={','.join(sensors)}")

    designs = model(costs, list(faults.values()))
    written = random_formula(rng, rng.sample(list(costs), rng.randint(1, count)))
    near = rng.choice([designs[behavior_of(written)], rng.choice(list(designs.values()))])[0]
    limit_units = max(math.floor(near * 10**60) - rng.randint(0, 1), 0)
    limit = Fraction(limit_units, 10**60)
    bare = f"limit {limit_units}e-60\n" + "".join(lines)

    # Each design's spelling, in the order that --all first lists them.
    bare_code, bare_blocks = run_for_blocks(bare, "--all", "--exact")
    spelling = {behavior_of(row[3]): row[3] for block in bare_blocks[1:] for row in cells(block)}
    allowed = [design for design in spelling if designs[design][0] <= limit]

    def row(design, money, notes):
        weak = [
            name for name, (sensors, sticks, _) in faults.items()
            if sticks > 0 and not design[READINGS.index(frozenset(costs) - set(sensors))]
        ]
        notes = notes + [f"defeated by {', '.join(weak)}"] * bool(weak)
        return [*designs[design][:2], money, spelling[design], f"[{'; '.join(notes)}]"]

    def steps(today, owned):
        to_buy = {design: sorted(sensors_in(spelling[design]) - owned) for design in allowed}
        extra = {design: sum(costs[name] for name in to_buy[design]) for design in allowed}
        rows = []
        for money in sorted(set(extra.values())):
            best = min(
                (design for design in allowed if extra[design] == money),
                key=lambda design: (designs[design][1], designs[design][0], design != today),
            )
            if rows and designs[best][1] >= rows[-1][1]:
                continue
            action = f"add {', '.join(to_buy[best])}" if to_buy[best] else "rewire only"
            notes = ["keep as installed" if best == today else action]
            if today and designs[best][0] > designs[today][0]:
                notes.append("misses more than today")
            rows.append(row(best, money, notes))
        return [("Steps within the limit:", rows)] * bool(rows)

    def expect(text, flags, expected_code, tables):
        code, blocks = run_for_blocks(text, "--exact", *flags)
        added = blocks[2:2 + len(tables)]
        printed = [
            (block.split("\n")[0], [[Fraction(n.replace(",", "")) for n in r[:3]] + r[3:]
                                    for r in cells(block)])
            for block in added
        ]
        assert (code, printed) == (expected_code, tables), text
        if "--all" in flags:
            assert blocks[:2] + blocks[2 + len(tables):] == bare_blocks, text

    expect(bare, ["--steps", "--all"], bare_code, steps(None, set()))

    today, owned = behavior_of(written), sensors_in(written)
    verdict = "within the limit" if today in allowed else "above the limit, not recommended"
    rated = row(today, sum(costs[name] for name in owned), [verdict])
    tables = [("Installed today:", [rated])] + steps(today, owned)
    code = 0 if today in allowed else 4 if allowed else 1
    for flags in [[], ["--all"], ["--ties", "--steps"]]:
        expect(f"{bare}installed {written}\n", flags, code, tables)
    check_one_in(f"{bare}installed {written}\n")
    check_one_in(bare, "--ties", "--steps")


rng = random.Random(1)
for _ in range(100):
    check(rng, rng.randint(1, 4), rng.randint(0, 3), [0, 0, 1, 10, 10, 333, 500, 1000])
check(rng, 5, 3, [0, 10])
check(rng, 6, 3, range(1, 50))
for _ in range(200):
    check_wiring(rng, rng.randint(1, 4), rng.choice([[0, 0, 10], [0, 1, 10, 10, 333, 1000]]))
check_wiring(rng, 5, [0, 10])
check_wiring(rng, 6, range(50))
