# Switches That Fail Both Ways

Extra door switches make a laser room more likely to shut off when it should, and more likely to
interrupt an experiment. This command helps a safety officer to choose between those risks. It takes
a list of up to six sensors, and builds every distinct way to wire them together with any, all and
majority votes (19,291 for six). For each of those designs it works out two exact odds:

- A **miss** is when the door is open, and the laser stays on.
- A **needless trip** is when the door is shut, and the laser goes off.

It lists the designs that nothing else beats on both. Of the designs within your limit for missed
openings, it recommends the one that trips least and the one that costs least. It can also rate
the wiring that's there today, and show what each sum of money buys.

## Running it

From the top of this project, build the command, and run it on a list of three sensors:

    stet release -o out/switches
    out/switches examples/three.txt

That list is:

```
# The most that the officer accepts for the chance of missing an opening.
limit 1e-3

sensor reed   cost=25  stuck=0.01  trip=0.002
sensor hall   cost=40  stuck=0.005 trip=0.004
sensor latch  cost=120 stuck=0.002 trip=1%

# A stray magnet holds both magnetic switches shut, and a loose frame shakes two of them open.
shared magnet sensors=reed,hall  stuck=5e-4 trip=0
shared frame  sensors=reed,latch stuck=0    trip=1e-3
```

The report on it is:

```
18 distinct designs from 3 sensors and 2 shared faults, 13 unbeaten on both odds.
The limit for missed openings is 0.001.
Odds are rounded up to 6 figures.
Votes and wiring are taken never to fail, unless listed as shared faults.

Recommended:
  miss        needless trip    cost  design
  5.79761e-4  1.05532e-3     185.00  majority(reed, hall, latch)  [fewest needless trips]
  5.49975e-4  6.97256e-3      65.00  any(reed, hall)  [lowest cost]

Best tradeoffs within the limit:
  miss        needless trip    cost  design
  1.09995e-6  1.69132e-2     185.00  any(reed, hall, latch)
  1.09950e-5  1.49421e-2     160.00  any(hall, latch)
  2.09900e-5  1.29671e-2     145.00  any(reed, latch)
  3.08851e-5  1.09960e-2     185.00  any(all(reed, hall), latch)
  5.49975e-4  6.97256e-3      65.00  any(reed, hall)
  5.59871e-4  5.00147e-3     185.00  any(all(reed, latch), hall)
  5.69866e-4  3.02641e-3     185.00  any(reed, all(hall, latch))
  5.79761e-4  1.05532e-3     185.00  majority(reed, hall, latch)

Best tradeoffs above the limit, not recommended:
  miss        needless trip    cost  design
  2.54888e-3  1.04740e-3     185.00  all(any(reed, hall), latch)
  5.51740e-3  5.18461e-5     185.00  all(any(reed, latch), hall)
  7.48651e-3  4.39301e-5     160.00  all(hall, latch)
  1.54426e-2  1.19461e-5      65.00  all(reed, hall)
  1.74117e-2  4.02999e-6     185.00  all(reed, hall, latch)
```

`any` shuts the laser off if any of its inputs says that the door is open, `all` if they all do, and
`majority` if more than half do. For a full-size room, try examples/six.txt. Give `-` as the file to
read standard input.

## Writing the list

A list has one `limit` line, a `sensor` line for each sensor, and any number of `shared` lines. A
comment begins with `#`, at the start of a line or after a space.

**The limit** is the highest chance of a miss that you accept.

**A sensor** has a name and three fields, which are all required. `cost` has up to two decimals.
`stuck` is the chance that the sensor says "shut" whatever the door does, and `trip` is the chance
that it says "open". A line's two chances add up to at most 1.

**A shared fault** sticks or trips all of its `sensors` together, on top of their own faults. Its
three fields are required too, and it comes after the sensors that it names. Different lines' faults
are taken to be independent. If one sticks a sensor and another would trip it, the sensor is stuck.

**A chance** is written as `0.002`, `2e-3` or `0.2%`. An exponent needs a minus sign unless it's `0`
or `00`, so a spreadsheet's `0.00E+00` is read, and `0.01e1` is refused. A percentage has no
exponent, and a chance can't be written as `1 in 500`.

**A name** is the same in capitals as in small letters, and the report spells it as its own line
does. It can't begin with an accent. A list doesn't say what language it's in, so `i`, `I`, `ı` and
`İ` are all one letter, which makes `kir` and `kır` one name. Accents tell names apart, even where
capitals usually drop them. So `πόρτα` and `ΠΟΡΤΑ` are two names, and one switch that's listed both
ways counts as two.

NOTES.md has the finer rules, which were chosen where the spec is silent.

### What to watch for

**The votes and their wiring are taken to be free, and never to fail unless you list them.** List a
relay that every design depends on as a shared fault on all of the sensors. For the room above,
that's `shared relay sensors=reed,hall,latch stuck=1e-4 trip=0`.

**Check the counts of sensors and shared faults** in the report's first line. A list that's been cut
short or badly joined can pass for a whole one. If one file ends in a comment with no line end, for
example, the next file's first line becomes part of that comment. Every `shared` line counts, even
one whose chances are 0. The counts can't show a line that has only lost its end, such as the last
digit of a chance.

**Exact odds get longer with every decimal place in the list.** Six sensors with 100 shared faults
take under a second. With 1,000 they take about a second and 150 MB, or ten seconds to list every
design.

## Today's wiring, and what to buy next

A list may have one `installed` line, which gives today's wiring as a formula, as in
`installed any(reed, all(hall, latch))`. A formula is a sensor's name, or `any`, `all` or `majority`
of two or more formulas. It names a sensor only once, and comes after the sensors that it names.

If the room above has just its reed switch today, run:

    (cat examples/three.txt; echo 'installed reed') | out/switches -

Two more tables then come before the best tradeoffs:

```
Installed today:
  miss        needless trip   cost  design
  1.04950e-2  2.98651e-3     25.00  reed  [above the limit, not recommended; defeated by reed, magnet]

Steps within the limit:
  miss        needless trip   extra  design
  5.49975e-4  6.97256e-3      40.00  any(reed, hall)  [add hall; defeated by magnet]
  5.79761e-4  1.05532e-3     160.00  majority(reed, hall, latch)  [add hall, latch; defeated by magnet]
```

The first table rates today's wiring. It's spelt as the report spells that design elsewhere, so
`majority(hall, reed)` shows as `all(reed, hall)`.

The second shows what each sum of money buys. `extra` is the cost of the sensors that today's wiring
doesn't use, and dropping one refunds nothing. Each step is an alternative to the others, priced
from today's wiring. It's the design within the limit, beaten or not, that trips least for its extra
cost, and it's only shown if it trips less than the step before. Ties go to the one that misses
least, then to today's wiring, and then to the one that comes first when every design is listed.
There are no steps if nothing is within the limit.

A step's note says `keep as installed`, `rewire only` or which sensors to `add`, and then whether it
`misses more than today`. In both tables, `defeated by` names each fault whose `stuck` chance is
above 0, and that leaves the laser on with the door open when just its sensors stick.

## Options

| Option | What it does |
|-|-|
| `--ties` | Gives each of several designs with the same odds its own line. Otherwise the cheapest stands for them. |
| `--all` | Lists every design, even those that are beaten. |
| `--steps` | Shows what each sum of money buys, even if the list has no `installed` line. |
| `--exact` | Prints every digit of the odds. Designs are always compared exactly. |
| `--one-in` | Writes the odds as `1 in N`, and adds the limit in that form. It can't be given with `--exact`. |

`--all` and `--ties` don't change the tables of today's wiring and the steps.

With `--one-in`, N is one divided by the exact odds, to three figures: 0.03 is `1 in 33.3`, and
0.00003 is `1 in 33,300`. It's rounded down, so that no design looks safer than it is: 0.006 is
`1 in 166`. The limit's N is rounded down too. Odds of 0 are still `0`.

## Exit codes

| Code | What it means |
|-|-|
| 0 | A design is recommended, and today's wiring, if it's given, is within the limit. |
| 1 | No design is within the limit. |
| 2 | The list can't be read, or there's a mistake in it or in the options. |
| 3 | Some of the output was lost. |
| 4 | A design is recommended, but today's wiring is above the limit. |
| 101 | A check failed as the program ran, and it stopped rather than print a wrong answer. |

## How far it's checked

The proofs cover the middle of the job, from the room as it was read to what each line of each table
should say. They rely on the claims of Stet's own libraries, and don't say that a run finishes.

### What's proved for every room

- Each design's two odds are exactly what comes of going through every combination of faults, and no
  sensor is ever counted as both stuck and falsely tripped.
- Each design is ranked once, safest first, with its own odds and cost. It's beaten just when
  another is better on one of the odds and no worse on the other.
- A design above your limit is never recommended. If any are within it, just the one that trips
  least and the one that costs least are recommended, with true labels and with ties settled as
  NOTES.md says. Nothing beats the first, and only a dearer design can beat the second.
- Each table's title is true of its designs. Every unbeaten design has a line, unless one with the
  same odds that costs no more stands for it. With `--ties` each has its own, and with `--all` so
  does each beaten design.
- The line for today's wiring has a design that does just what yours does, with the same odds, and
  says truly whether it's within your limit.
- No step is above your limit. Each is the best for its extra cost, costs more and trips less than
  the one before, and has a line. If a design within the limit fits a sum of money, so does a step
  that trips no more.
- If any faults defeat today's wiring or a step, its note names just those.
- The odds on a line are that design's own. They're exact, or else off by less than one in the last
  figure, and never look safer than they are. How they're written has no say in the tables.
- The exit code is 3 just if writing the output failed. Apart from `--help`, a code of 0, 1 or 4
  means what the table above says, that the list was read, and that none of the report was lost.
- A chance that's accepted is read as just the number that was written, and a fault's two chances
  are found too large just when they add up to more than 1. The room has as many shared faults as
  the list has `shared` lines.

### What's only tested

- Building the designs is tested on every design of up to six sensors. None is missing or repeated,
  and each names a sensor only once, does what its formula says, and reads back from it. Any formula
  that could be installed is identical to one of them, on the same sensors.
- The rest of reading the list is tested on examples and generated rooms. That covers splitting it
  into lines, words and comments, accepting a good list, refusing a mistake, and heeding the two
  proved answers on chances. It also covers that no line is dropped, that each name, chance and cost
  goes to the right place and keeps its order, and that the wiring is the formula that you wrote.
  Matching names is tried on every letter that has a case.
- Tests show that each option reaches the report, that an `installed` line turns the steps on, and
  that `--one-in` is refused with `--exact`.
- Tests show that every table, line and note gets onto the page, in order and under the right
  headings. Only they check the opening lines and their counts, the line that says nothing is
  recommended, a line's formula, printed cost and count of ties, and the commas and zeros in
  `1 in N`. The same goes for a step's other notes, and for leaving out `defeated by` when no fault
  defeats a design.

test/reference.py checks the built program's reports against a separate model that lists every
combination of faults, and test/size.sh runs it on six sensors with 63 shared faults.

Two things are checked on every run instead: that today's wiring is among the designs, and any index
or sum that the compiler can't show to be in range. If either fails, the exit code is 101.
