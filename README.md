# Switches That Fail Both Ways

Extra door switches make a laser room more likely to shut off when it should, and more likely to
interrupt an experiment. This command takes up to six sensors, builds every distinct arrangement of
them from any, all and majority votes (19,291 for six), and works out two exact odds for each:

- **miss:** the door is open, and the laser stays on.
- **needless trip:** the door is shut, and the laser goes off.

It lists the designs that nothing else beats on both. Of the designs within your limit for missed
openings, it recommends the one that trips least and the one that costs least. It can also rate
the wiring that's there today, and show what each sum of money buys.

## Running it

    stet release -o out/switches
    out/switches examples/three.txt

That file is:

```
# The most that the officer accepts for the chance of missing an opening.
limit 1e-3

sensor reed   cost=25  stuck=0.01  trip=0.002
sensor hall   cost=40  stuck=0.005 trip=0.004
sensor latch  cost=120 stuck=0.002 trip=1%

# A stray magnet holds both magnetic switches shut, and a loose frame shakes two of them open.
shared magnet sensors=reed,hall  stuck=5e-4 trip=0
shared frame  sensors=reed,latch stuck=0    trip=1e-3
```

and the report is:

```
18 distinct designs from 3 sensors and 2 shared faults, 13 unbeaten on both odds.
The limit for missed openings is 0.001.
Odds are rounded up to 6 figures.
Votes and wiring are taken never to fail, unless listed as shared faults.

Recommended:
  miss        needless trip    cost  design
  5.79761e-4  1.05532e-3     185.00  majority(reed, hall, latch)  [fewest needless trips]
  5.49975e-4  6.97256e-3      65.00  any(reed, hall)  [lowest cost]

Best tradeoffs within the limit:
  miss        needless trip    cost  design
  1.09995e-6  1.69132e-2     185.00  any(reed, hall, latch)
  1.09950e-5  1.49421e-2     160.00  any(hall, latch)
  2.09900e-5  1.29671e-2     145.00  any(reed, latch)
  3.08851e-5  1.09960e-2     185.00  any(all(reed, hall), latch)
  5.49975e-4  6.97256e-3      65.00  any(reed, hall)
  5.59871e-4  5.00147e-3     185.00  any(all(reed, latch), hall)
  5.69866e-4  3.02641e-3     185.00  any(reed, all(hall, latch))
  5.79761e-4  1.05532e-3     185.00  majority(reed, hall, latch)

Best tradeoffs above the limit, not recommended:
  miss        needless trip    cost  design
  2.54888e-3  1.04740e-3     185.00  all(any(reed, hall), latch)
  5.51740e-3  5.18461e-5     185.00  all(any(reed, latch), hall)
  7.48651e-3  4.39301e-5     160.00  all(hall, latch)
  1.54426e-2  1.19461e-5      65.00  all(reed, hall)
  1.74117e-2  4.02999e-6     185.00  all(reed, hall, latch)
```

`any` shuts the laser off if any of its inputs says that the door is open, `all` if they all do, and
`majority` if more than half do. examples/six.txt is a full-size room.

| Option | What it does |
|-|-|
| `--ties` | Gives each of several designs with the same odds its own line. Otherwise the cheapest stands for them. |
| `--all` | Lists every design, even those that are beaten. |
| `--steps` | Shows what each sum of money buys, even if the list has no `installed` line. |
| `--exact` | Prints every digit of the odds. Designs are always compared exactly. |
| `--one-in` | Writes the odds as `1 in N`, and adds the limit in that form. It can't be given with `--exact`. |

With `--one-in`, N is one divided by the exact odds, to three figures: 0.03 is `1 in 33.3`, and
0.00003 is `1 in 33,300`. It's rounded down, so that no design looks safer than it is: 0.006 is
`1 in 166`. The limit's N is rounded down too. Odds of 0 are still `0`. A chance in the list can't
be written this way.

Give `-` as the file to read standard input. The exit code is 0 if a design is recommended, 1 if
none is within the limit, 2 for a mistake in the list or the options, and 3 if output was lost. It's
4 in place of 0 if today's wiring is above the limit.

## Today's wiring, and what to buy next

Add the line `installed reed` to that file, and two more tables come before the best tradeoffs:

```
Installed today:
  miss        needless trip   cost  design
  1.04950e-2  2.98651e-3     25.00  reed  [above the limit, not recommended; defeated by reed, magnet]

Steps within the limit:
  miss        needless trip   extra  design
  5.49975e-4  6.97256e-3      40.00  any(reed, hall)  [add hall; defeated by magnet]
  5.79761e-4  1.05532e-3     160.00  majority(reed, hall, latch)  [add hall, latch; defeated by magnet]
```

- Today's wiring is spelt as in `--all`, so `majority(hall, reed)` shows as `all(reed, hall)`.
- `extra` is the cost of the sensors that today's wiring doesn't use. Dropping one refunds nothing.
  Each step is an alternative to the others, priced from today's wiring.
- A step is the design within the limit, beaten or not, that trips least for its extra cost. It's
  only shown if it trips less than the step before. Ties go to the one that misses least, then to
  today's wiring, and then to the one that `--all` lists first.
- A step says `keep as installed`, `rewire only` or which sensors to `add`, and then whether it
  `misses more than today`.
- `defeated by` names each fault whose `stuck` chance is above 0, and that leaves the laser on with
  the door open when just its sensors stick.

`--all` and `--ties` don't change these tables. There are no steps if nothing is within the limit.

## Writing the list

- A chance is written as `0.002`, `2e-3` or `0.2%`. An exponent needs a minus sign unless it's `0`
  or `00`, so a spreadsheet's `0.00E+00` is read, and `0.01e1` is refused. A percentage has no
  exponent.
- A cost has up to two decimals.
- A name is the same in capitals as in small letters, and the report spells it as its own line does.
  A list doesn't say what language it's in, so `i`, `I`, `ı` and `İ` are all one letter. That makes
  `kir` and `kır` one name. A name can't begin with an accent.
- Accents tell names apart, even where capitals usually drop them. So `πόρτα` and `ΠΟΡΤΑ` are two
  names, and one switch that's listed both ways counts as two.
- A comment begins with `#`, at the start of a line or after a space.
- `stuck` is the chance that a sensor says "shut" whatever the door does, and `trip` the chance that
  it says "open". Every field is required, and a line's two chances add up to at most 1.
- A `shared` fault sticks or trips all of its sensors together, on top of their own faults. It comes
  after the sensors that it names, and there can be any number of them.
- One `installed` line may give today's wiring, as in `installed any(reed, all(hall, latch))`. A
  formula is a sensor's name, or `any`, `all` or `majority` of two or more formulas. It names a
  sensor only once, and comes after the sensors that it names.
- Different lines' faults are taken to be independent. If one sticks a sensor and another would trip
  it, it's stuck.
- The votes and their wiring are taken to be free, and never to fail unless you list them. List a
  relay that every design depends on as a shared fault on all of the sensors. For the room above,
  that's `shared relay sensors=reed,hall,latch stuck=1e-4 trip=0`.

**Check the counts of sensors and shared faults** in the report's first line. A list that's been cut
short or badly joined can pass for a whole one. If one file ends in a comment with no line end, for
example, the next file's first line becomes part of that comment. Every `shared` line counts, even
one whose chances are 0. The counts can't show a line that has only lost its end, such as the last
digit of a chance.

Exact odds get longer with every decimal place in the list. Six sensors with 100 shared faults take
under a second. With 1,000 they take about a second and 150 MB, or ten seconds with `--all`.

NOTES.md lists the choices that were made where the spec is silent.

## How far it's checked

The proofs cover the middle of the job: from the room as it was read, to what each line of each
table should say. Reading your list, building the designs and printing the tables are mostly just
tested, as set out below. The proofs rely on the claims of Stet's own libraries, and don't say that
a run finishes.

**Proved,** for every room:
- **The odds.** Each design's two odds are exactly what comes of going through every combination of
  faults, shared ones included. No chance is lost or counted twice, and no sensor is ever counted as
  both stuck and falsely tripped.
- **The ranking.** Each design is ranked once, safest first, with its own odds and cost. It's marked
  as beaten just when another is better on one of the odds and no worse on the other.
- **The limit.** A design whose exact odds of a miss are above your limit is never recommended.
  Something is recommended whenever any design is within it.
- **The recommendations.** Of the designs within the limit, "Recommended" has just the one that
  trips least and the one that costs least, each with a true label. They may be the same design, and
  ties go as NOTES.md says. Nothing beats the first, and only a dearer design can beat the second.
- **The tradeoffs.** Each table's title is true of its designs: within or above the limit, and
  beaten or not. Every unbeaten design has a line, unless one with the same odds that costs no more
  stands for it. With `--ties` each has its own, and with `--all` so does each beaten design.
- **Today's wiring.** Its line has a design that does just what your wiring does, with the same
  odds. The line says truly whether those are within your limit.
- **The steps.** No step is above your limit. If a design within the limit fits a sum of money, so
  does a step that trips no more. Each step is the best for its extra cost, and costs more and trips
  less than the one before. Each has a line.
- **The weak points.** The notes on today's wiring and on each step name just the faults that defeat
  it, if there are any.
- **The numbers.** The odds on a line are that design's own, and never look safer than they are.
  They're rounded up to six figures, or exact with `--exact`. With `--one-in`, N is rounded down to
  three. The error is less than one in the last figure. How the odds are written has no say in
  the tables, or in their designs, order and notes.
- **The exit code.** It's 3 just if writing the output failed. Apart from `--help`, a code of 0, 1
  or 4 means that the list was read, and none of the report's text was lost. Of those, it's 1 if
  nothing is recommended, or else 4 if today's wiring is above the limit, or else 0.

Two steps of reading the list are proved too. A chance that's accepted is read as just the number
that was written. A fault's two chances are found too large just when they add up to more than 1.
That the rest of the reader heeds those two answers is only tested.

It's also proved that the room has just as many shared faults as the list has `shared` lines.
Splitting the list into lines, words and comments is only tested, and so is printing that count.

**Tested on every design of up to six sensors,** and not proved: no arrangement is missing, no two
are logically identical, each names a sensor only once, and each does what its printed formula says
and reads back from it. Any formula that could be installed is logically identical to one of them,
on the same sensors.

**Only tested, on examples and generated rooms:**
- Reading the list: that a good one is accepted and a mistake is refused, that no line is dropped,
  and that each chance and cost goes to the right sensor and field. That includes the faults' names
  and order, and that the wiring that's read is the formula that you wrote.
- Matching names: that case doesn't tell two apart, which is tried on every letter that has a case.
- The options: that each one reaches the report, that an `installed` line turns the steps on, and
  that `--one-in` is refused with `--exact`.
- Printing the tables: that every table, line and note above gets onto the page, in order, with each
  figure under the right heading.
- The report's opening lines, which give the counts, the limit and what's assumed of the wiring, and
  the line that says nothing is recommended.
- A line's formula, printed cost and count of designs with the same odds.
- The notes `keep as installed`, `add`, `rewire only` and `misses more than today`, and that
  `defeated by` is left out if no fault defeats the design.
- Where the commas go in `1 in N`, and that no zeros trail its point.

test/reference.py checks the built program's reports against a separate model that lists every
combination of faults, and test/size.sh runs it on six sensors with 63 shared faults.

**Checked at run time:** an index or a sum that the compiler can't show to be in range, and that
today's wiring is among the designs. If not, the program would stop with code 101 rather than print
a wrong answer.
