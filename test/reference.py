#!/usr/bin/env python3
"""Checks every line that the built program prints against a plain model of the spec."""
import functools
import itertools
import math
import os
import random
import re
import subprocess
from dataclasses import dataclass
from fractions import Fraction

NAMES = "abcdef"
VOTES = {
    "any": lambda *inputs: any(inputs),
    "all": lambda *inputs: all(inputs),
    "majority": lambda *inputs: 2 * sum(inputs) > len(inputs),
}
WIRING_LINE = "Votes and wiring are taken never to fail, unless listed as shared faults."
READINGS = [
    frozenset(open_) for size in range(7) for open_ in itertools.combinations(NAMES, size)
]


# ---- The model ----


def partitions(names):
    if not names:
        yield []
        return
    for rest in partitions(names[1:]):
        yield [names[0]] + rest
        for at in range(len(rest)):
            yield rest[:at] + [names[0] + rest[at]] + rest[at + 1:]


@functools.cache
def behaviors(names):
    """Every design on exactly these sensors, as its answer to each of READINGS."""
    if len(names) == 1:
        return {tuple(names in reading for reading in READINGS)}
    return {
        tuple(map(vote, *inputs))
        for groups in partitions(names) if len(groups) > 1
        for inputs in itertools.product(*map(behaviors, groups))
        for vote in VOTES.values()
    }


@functools.cache
def behavior_of(formula):
    scope = {name: tuple(name in reading for reading in READINGS) for name in NAMES}
    for word, vote in VOTES.items():
        scope[word] = lambda *inputs, vote=vote: tuple(map(vote, *inputs))
    return eval(formula, scope)


def model(costs, faults):
    """Maps each design to its (miss, trip, cost). Chances are in thousandths."""
    door_open, door_shut = dict.fromkeys(READINGS, 0), dict.fromkeys(READINGS, 0)
    for world in itertools.product(range(3), repeat=len(faults)):
        stuck, pushed, weight = set(), set(), 1
        for (sensors, sticks, trips), event in zip(faults, world):
            weight *= (sticks, trips, 1000 - sticks - trips)[event]
            (stuck, pushed, set())[event].update(sensors)
        door_open[frozenset(costs) - stuck] += weight
        door_shut[frozenset(pushed - stuck)] += weight

    whole = 1000 ** len(faults)
    return {
        design: (
            Fraction(whole - sum(itertools.compress(door_open.values(), design)), whole),
            Fraction(sum(itertools.compress(door_shut.values(), design)), whole),
            sum(costs[name] for name in used),
        )
        for size in range(1, len(costs) + 1)
        for used in itertools.combinations(costs, size)
        for design in behaviors("".join(used))
    }


def unbeaten_odds(designs):
    kept = set()
    for odds in {figures[:2] for figures in designs.values()}:
        if not any(miss <= odds[0] and trip <= odds[1] for miss, trip in kept):
            kept = {old for old in kept if old[0] < odds[0] or old[1] < odds[1]} | {odds}
    return kept


def one_in(odds):
    """Writes odds as 1 in N, with the largest N of three figures that doesn't look safer."""
    if odds == 0:
        return "0"
    step = Fraction(1, 100)
    while 1000 * step * odds <= 1:
        step *= 10
    whole, hundredths = divmod(int(1 / odds // step * step * 100), 100)
    return f"1 in {whole:,}" + f".{hundredths:02}".rstrip("0").rstrip(".")


def sensors_in(formula):
    return set(re.findall(r"\b[a-f]\b", formula))


# ---- Drawing a room ----


@dataclass
class Room:
    costs: dict  # Each sensor's cost, by its name.
    faults: dict  # Each fault's (sensors, sticks, trips), by its name and in the order of the list.
    designs: dict  # What the model makes of those.
    wiring: str  # A formula that could be installed.
    limit: Fraction

    def text(self):
        """Writes the room's list, with nothing installed."""
        lines = [f"limit {self.limit * 10**60}e-60\n"]
        for name, (sensors, sticks, trips) in self.faults.items():
            if name in self.costs:
                start = f"sensor {name} cost={self.costs[name]}"
            else:
                start = f"shared {name} sensors={','.join(sensors)}"
            lines.append(f"{start} stuck={sticks}e-3 trip={trips}e-3\n")
        return "".join(lines)

    def is_within(self, design):
        return self.designs[design][0] <= self.limit


def random_formula(rng, names):
    if len(names) == 1:
        return names[0]
    cuts = sorted(rng.sample(range(1, len(names)), rng.randint(1, len(names) - 1)))
    inputs = [random_formula(rng, names[a:b]) for a, b in zip([0] + cuts, cuts + [len(names)])]
    return f"{rng.choice(list(VOTES))}({', '.join(inputs)})"


def random_room(rng, count, shared_count, chances):
    def fault(sensors):
        sticks = rng.choice(chances)
        return sensors, sticks, min(rng.choice(chances), 1000 - sticks)

    # A shared fault's line comes after all of the sensors, or else after just the first few.
    places = [rng.choice([count, rng.randint(1, count)]) for _ in range(shared_count)]
    costs, faults = {}, {}
    for name in NAMES[:count]:
        costs[name] = rng.choice([0, 5, 5, 10, 20, 900])
        faults[name] = fault([name])
        for _ in range(places.count(len(costs))):
            faults[f"s{len(faults)}"] = fault(rng.sample(list(costs), rng.randint(1, len(costs))))

    designs = model(costs, list(faults.values()))
    wiring = random_formula(rng, rng.sample(list(costs), rng.randint(1, count)))

    # The limit is exactly the odds of that wiring or of some other design, or a hair below them.
    misses = sorted(figures[0] for figures in designs.values())
    near = rng.choice([designs[behavior_of(wiring)][0], rng.choice(misses)])
    limit_units = max(math.floor(near * 10**60) - rng.randint(0, 1), 0)
    return Room(costs, faults, designs, wiring, Fraction(limit_units, 10**60))


# ---- Running the program ----


def run(text, *flags):
    """Returns the exit code, the opening lines, and each later paragraph."""
    done = subprocess.run(
        [os.environ["PROGRAM"], "-", *flags], input=text, capture_output=True, text=True
    )
    assert done.stderr == "", done.stderr
    assert done.stdout.split("\n")[3:5] == [WIRING_LINE, ""], text
    opening, *blocks = done.stdout.strip().split("\n\n")
    return done.returncode, opening.split("\n"), blocks


def title_of(block):
    return block.split("\n")[0]


def cells(block):
    """Returns each row's miss, trip, money, formula and note, as they're printed."""
    rows = [re.split(" {2,}", line.strip()) for line in block.split("\n")[2:]]
    return [(*row[:4], "".join(row[4:])) for row in rows]


def figures_in(row):
    miss, trip, money, _, _ = row
    return Fraction(miss), Fraction(trip), Fraction(money.replace(",", ""))


def tables_in(blocks):
    """Maps each title to its (design, figures, note) rows."""
    return {
        title_of(block): [(behavior_of(row[3]), figures_in(row), row[4]) for row in cells(block)]
        for block in blocks
    }


def limit_in(opening):
    return Fraction(opening[1].split()[-1].rstrip("."))


# ---- Odds as 1 in N ----


def check_one_in(text, *flags):
    """Checks that --one-in gives the report of --exact, with only its figures rewritten."""
    exact_code, exact_opening, exact_blocks = run(text, "--exact", *flags)
    code, opening, blocks = run(text, "--one-in", *flags)
    counts, limit_line, _, _ = exact_opening
    limit = limit_in(exact_opening)
    assert (code, len(blocks)) == (exact_code, len(exact_blocks)), text
    assert opening == [
        counts,
        f"{limit_line[:-1]} ({one_in(limit)})." if limit else limit_line,
        "Odds are shown as 1 in N, with N rounded down to 3 figures.",
        WIRING_LINE,
    ], text
    for block, exact in zip(blocks, exact_blocks):
        assert title_of(block) == title_of(exact), text
        assert cells(block) == [
            (one_in(Fraction(miss)), one_in(Fraction(trip)), *rest)
            for miss, trip, *rest in cells(exact)
        ], text


# ---- The recommendations and the tradeoffs ----


def expected_sections(room, best):
    """Maps the title of each table of tradeoffs or beaten designs to its rows, in any order."""
    sections = {}
    for design, figures in room.designs.items():
        kind = "Best tradeoffs" if figures[:2] in best else "Beaten designs"
        side = "within the limit" if room.is_within(design) else "above the limit, not recommended"
        sections.setdefault(f"{kind} {side}:", []).append((design, figures, ""))
    return sections


def check_opening(room, best, opening):
    count, shared_count = len(room.costs), len(room.faults) - len(room.costs)
    unbeaten_count = sum(figures[:2] in best for figures in room.designs.values())
    plural = "s" if count > 1 else ""
    assert opening[0] == (
        f"{len(room.designs):,} distinct design{plural} from {count} sensor{plural} "
        f"and {shared_count:,} shared fault{'' if shared_count == 1 else 's'}, "
        f"{unbeaten_count:,} unbeaten on both odds."
    ), room.text()
    assert limit_in(opening) == room.limit, room.text()


def check_picks(room, best, picks):
    text = room.text()
    within = [figures for design, figures in room.designs.items() if room.is_within(design)]
    assert all(room.designs[design] == figures for design, figures, _ in picks), text
    assert picks[0][1] == min(within, key=lambda f: (f[1], f[0], f[2])), text
    assert picks[-1][1] == min(within, key=lambda f: (f[2], f[0], f[1])), text
    assert "fewest needless trips" in picks[0][2] and "lowest cost" in picks[-1][2], text
    assert ("beats it" in picks[-1][2]) == (picks[-1][1][:2] not in best), text


def check_full_report(room, best, sections):
    """Checks that --all --exact has every design in its own table, and nothing else."""
    text = room.text()
    code, opening, blocks = run(text, "--all", "--exact")
    check_opening(room, best, opening)

    # --ties prints the same as --all, but for the beaten designs.
    kept = [block for block in blocks if not block.startswith("Beaten")]
    assert run(text, "--ties", "--exact") == (code, opening, kept), text

    tables = tables_in(blocks)
    for title, rows in sections.items():
        printed = tables.pop(title)
        assert sorted(printed) == sorted(rows), text
        assert [row[1] for row in printed] == sorted(row[1] for row in rows), text

    recommends = any(map(room.is_within, room.designs))
    if recommends:
        check_picks(room, best, tables.pop("Recommended:"))
    else:
        del tables["Nothing is recommended: every design is above the limit."]
    assert (code, tables) == (0 if recommends else 1, {}), text


def check_ordinary_report(room, best, sections):
    """Checks that it has one line for each unbeaten pair of odds, with its cheapest design."""
    text, listed = room.text(), []
    for title, rows in tables_in(run(text)[2]).items():
        for design, (miss, trip, cost), note in rows:
            exact = room.designs[design]
            assert exact[0] <= miss <= exact[0] * Fraction("1.00001"), text
            assert exact[1] <= trip <= exact[1] * Fraction("1.00001"), text
            assert room.is_within(design) != ("not recommended" in title), text
            if title != "Recommended:":
                tied = [f[2] for _, f, _ in sections[title] if f[:2] == exact[:2]]
                others = f"[and {len(tied) - 1:,} with the same odds]" if tied[1:] else ""
                assert (cost, note) == (min(tied), others), text
                listed.append(exact[:2])
    assert listed == sorted(best), text


def check_tradeoffs(room):
    best = unbeaten_odds(room.designs)
    sections = expected_sections(room, best)
    check_full_report(room, best, sections)
    check_ordinary_report(room, best, sections)
    check_one_in(room.text(), "--all")


# ---- Today's wiring and the steps ----
# Here `spelling` maps each design to its formula, in the order that --all first lists them.


def expected_row(room, spelling, design, money, notes):
    """Returns a row's figures, its formula, and its notes followed by its weak points."""
    weak = [
        name for name, (sensors, sticks, _) in room.faults.items()
        if sticks > 0 and not design[READINGS.index(frozenset(room.costs) - set(sensors))]
    ]
    notes = notes + [f"defeated by {', '.join(weak)}"] * bool(weak)
    return (*room.designs[design][:2], money), spelling[design], f"[{'; '.join(notes)}]"


def expected_installed(room, spelling):
    today = behavior_of(room.wiring)
    cost = sum(room.costs[name] for name in sensors_in(room.wiring))
    verdict = "within the limit" if room.is_within(today) else "above the limit, not recommended"
    return "Installed today:", [expected_row(room, spelling, today, cost, [verdict])]


def expected_steps(room, spelling, today, owned):
    """Returns the table of steps in a list, which is empty if there are none."""
    designs = room.designs
    within = list(filter(room.is_within, spelling))
    to_buy = {design: sorted(sensors_in(spelling[design]) - owned) for design in within}
    extra = {design: sum(room.costs[name] for name in to_buy[design]) for design in within}
    rows, fewest_trips = [], math.inf
    for money in sorted(set(extra.values())):
        best = min(
            (design for design in within if extra[design] == money),
            key=lambda design: (designs[design][1], designs[design][0], design != today),
        )
        if designs[best][1] >= fewest_trips:
            continue
        fewest_trips = designs[best][1]
        action = f"add {', '.join(to_buy[best])}" if to_buy[best] else "rewire only"
        notes = ["keep as installed" if best == today else action]
        if today and designs[best][0] > designs[today][0]:
            notes.append("misses more than today")
        rows.append(expected_row(room, spelling, best, money, notes))
    return [("Steps within the limit:", rows)] * bool(rows)


def check_added_tables(text, flags, expected_code, tables):
    """Checks the tables that follow the recommendations, and returns the rest of the report."""
    code, opening, blocks = run(text, "--exact", *flags)
    printed = [
        (title_of(block), [(figures_in(row), *row[3:]) for row in cells(block)])
        for block in blocks[1:1 + len(tables)]
    ]
    assert (code, printed) == (expected_code, tables), text
    return opening, blocks[:1] + blocks[1 + len(tables):]


def check_wiring(room):
    """Checks the two tables on today's wiring, and that they change nothing else."""
    bare = room.text()
    bare_code, opening, blocks = run(bare, "--all", "--exact")
    spelling = {behavior_of(row[3]): row[3] for block in blocks for row in cells(block)}

    steps = expected_steps(room, spelling, None, set())
    rest = check_added_tables(bare, ["--steps", "--all"], bare_code, steps)
    assert rest == (opening, blocks), bare
    check_one_in(bare, "--ties", "--steps")

    wired, today = f"{bare}installed {room.wiring}\n", behavior_of(room.wiring)
    steps = expected_steps(room, spelling, today, sensors_in(room.wiring))
    tables = [expected_installed(room, spelling)] + steps
    code = 0 if room.is_within(today) else 4 if steps else 1
    rest = check_added_tables(wired, ["--all"], code, tables)
    assert rest == (opening, blocks), wired
    for flags in [[], ["--ties", "--steps"]]:
        check_added_tables(wired, flags, code, tables)
    check_one_in(wired)


rng = random.Random(1)
for _ in range(100):
    chances = [0, 0, 1, 10, 10, 333, 500, 1000]
    check_tradeoffs(random_room(rng, rng.randint(1, 4), rng.randint(0, 3), chances))
check_tradeoffs(random_room(rng, 5, 3, [0, 10]))
check_tradeoffs(random_room(rng, 6, 3, range(1, 50)))
for _ in range(200):
    count, chances = rng.randint(1, 4), rng.choice([[0, 0, 10], [0, 1, 10, 10, 333, 1000]])
    check_wiring(random_room(rng, count, rng.randint(0, count), chances))
check_wiring(random_room(rng, 5, 3, [0, 10]))
check_wiring(random_room(rng, 6, 3, range(50)))
