// Which tables a report has, and which designs and notes are in them.

import server/scenarios { CommandResult, run_command }
import ./fixtures { Opening, good_and_cheap, two_sensors }
import ./main { with_tool }

const magnet = "shared magnet sensors=reed,hall stuck=5e-4 trip=0"

// Returns the room of examples/three.txt, with more lines after its second sensor and at its end.
fn three_sensors(middle: Str = "", end: Str = "") -> Text {
  """
    limit 1e-3
    {two_sensors}
    {middle}
    sensor latch cost=120 stuck=0.002 trip=1%
    {magnet}
    shared frame sensors=reed,latch stuck=0 trip=1e-3
    {end}
    """
}

// Returns the report on that room, with `tables` just before the best tradeoffs.
fn report_on_three(tables: Str) -> Text {
  opening = Opening { designs: 18, sensors: 3, shared: 2, unbeaten: 13, limit: "0.001" }
  """
    {opening.lines()}

    Recommended:
      miss        needless trip    cost  design
      5.79761e-4  1.05532e-3     185.00  majority(reed, hall, latch)  [fewest needless trips]
      5.49975e-4  6.97256e-3      65.00  any(reed, hall)  [lowest cost]

    {tables}

    Best tradeoffs within the limit:
      miss        needless trip    cost  design
      1.09995e-6  1.69132e-2     185.00  any(reed, hall, latch)
      1.09950e-5  1.49421e-2     160.00  any(hall, latch)
      2.09900e-5  1.29671e-2     145.00  any(reed, latch)
      3.08851e-5  1.09960e-2     185.00  any(all(reed, hall), latch)
      5.49975e-4  6.97256e-3      65.00  any(reed, hall)
      5.59871e-4  5.00147e-3     185.00  any(all(reed, latch), hall)
      5.69866e-4  3.02641e-3     185.00  any(reed, all(hall, latch))
      5.79761e-4  1.05532e-3     185.00  majority(reed, hall, latch)

    Best tradeoffs above the limit, not recommended:
      miss        needless trip    cost  design
      2.54888e-3  1.04740e-3     185.00  all(any(reed, hall), latch)
      5.51740e-3  5.18461e-5     185.00  all(any(reed, latch), hall)
      7.48651e-3  4.39301e-5     160.00  all(hall, latch)
      1.54426e-2  1.19461e-5      65.00  all(reed, hall)
      1.74117e-2  4.02999e-6     185.00  all(reed, hall, latch)

    """
}

// Returns the table with this title, or none if the report hasn't one.
fn table_in(report: Str, title: Str) -> Text? {
  (_, rest) = report.cut_text("\n{title}:\n")
  (try rest).cut_text("\n\n").0
}

// ---- The recommendations and the tradeoffs ----

test "the report recommends, and lists the tradeoffs on each side of the limit" with scenarios {
  opening = Opening { designs: 4, sensors: 2, unbeaten: 3, limit: "0.1" }
  with_tool(() => {
    expect run_command("door") == CommandResult {
      stdout: """
        {opening.lines()}

        Recommended:
          miss        needless trip      cost  design
          1.00000e-2  1.00000e-2     1,200.00  good  [fewest needless trips]
          1.00000e-1  1.00000e-1         1.50  cheap  [lowest cost, but a dearer design beats it]

        Best tradeoffs within the limit:
          miss        needless trip      cost  design
          1.00000e-3  1.09000e-1     1,201.50  any(good, cheap)
          1.00000e-2  1.00000e-2     1,200.00  good

        Best tradeoffs above the limit, not recommended:
          miss        needless trip      cost  design
          1.09000e-1  1.00000e-3     1,201.50  all(good, cheap)

        """,
    }
  })
}

test "if nothing is within the limit, nothing is recommended" with scenarios {
  opening = Opening { designs: 1, sensors: 1, unbeaten: 1, limit: "0.01" }
  with_tool(() => {
    expect run_command("-", input: "limit 0.01\nsensor a cost=0 stuck=0.0100000001 trip=0")
      == CommandResult {
        exit_code: 1,
        stdout: """
          {opening.lines()}

          Nothing is recommended: every design is above the limit.

          Best tradeoffs above the limit, not recommended:
            miss        needless trip  cost  design
            1.00001e-2  0              0.00  a

          """,
      }
  })
}

test "--all adds the beaten designs, and --exact prints every digit" with scenarios {
  opening = Opening { designs: 4, sensors: 2, unbeaten: 3, limit: "0.05", odds: :exact }
  with_tool(() => {
    expect run_command("- --all --exact", input: "limit 5%\n{good_and_cheap}") == CommandResult {
      stdout: """
        {opening.lines()}

        Recommended:
          miss  needless trip      cost  design
          0.01  0.01           1,200.00  good  [fewest needless trips and lowest cost]

        Best tradeoffs within the limit:
          miss   needless trip      cost  design
          0.001  0.109          1,201.50  any(good, cheap)
          0.01   0.01           1,200.00  good

        Best tradeoffs above the limit, not recommended:
          miss   needless trip      cost  design
          0.109  0.001          1,201.50  all(good, cheap)

        Beaten designs above the limit, not recommended:
          miss  needless trip  cost  design
          0.1   0.1            1.50  cheap

        """,
    }
  })
}

test "--all lists the beaten designs on each side of the limit, after the tradeoffs"
    with scenarios {
  list = """
    limit 0.01
    sensor beam cost=310 stuck=0.001 trip=0.001
    sensor reed cost=25 stuck=0.02 trip=0.03
    sensor flap cost=4.50 stuck=0.2 trip=0.1
    """
  opening = Opening { designs: 18, sensors: 3, unbeaten: 7, limit: "0.01" }
  with_tool(() => {
    expect run_command("- --all", input: list) == CommandResult {
      stdout: """
        {opening.lines()}

        Recommended:
          miss        needless trip    cost  design
          4.99600e-3  1.27000e-4     339.50  all(beam, any(reed, flap))  [fewest needless trips]
          4.00000e-3  1.27000e-1      29.50  any(reed, flap)  [lowest cost, but a dearer design beats it]

        Best tradeoffs within the limit:
          miss        needless trip    cost  design
          4.00000e-6  1.27873e-1     339.50  any(beam, reed, flap)
          2.00000e-5  3.09700e-2     335.00  any(beam, reed)
          2.16000e-4  3.99700e-3     339.50  any(beam, all(reed, flap))
          1.00000e-3  1.00000e-3     310.00  beam
          4.99600e-3  1.27000e-4     339.50  all(beam, any(reed, flap))

        Best tradeoffs above the limit, not recommended:
          miss        needless trip    cost  design
          2.09800e-2  3.00000e-5     335.00  all(beam, reed)
          2.16784e-1  3.00000e-6     339.50  all(beam, reed, flap)

        Beaten designs within the limit:
          miss        needless trip    cost  design
          2.00000e-4  1.00900e-1     314.50  any(beam, flap)
          4.00000e-3  1.27000e-1      29.50  any(reed, flap)
          4.01600e-3  3.00970e-2     339.50  any(all(beam, flap), reed)
          4.19600e-3  1.00027e-1     339.50  any(all(beam, reed), flap)
          4.21200e-3  3.12400e-3     339.50  majority(beam, reed, flap)

        Beaten designs above the limit, not recommended:
          miss        needless trip    cost  design
          2.00000e-2  3.00000e-2      25.00  reed
          2.01960e-2  3.02700e-3     339.50  all(any(beam, flap), reed)
          2.00000e-1  1.00000e-1       4.50  flap
          2.00016e-1  3.09700e-3     339.50  all(any(beam, reed), flap)
          2.00800e-1  1.00000e-4     314.50  all(beam, flap)
          2.16000e-1  3.00000e-3      29.50  all(reed, flap)

        """,
    }
  })
}

// ---- Designs with the same odds ----

const twins = "limit 0.1\nsensor a cost=2 stuck=0.1 trip=0.1\nsensor b cost=1 stuck=0.1 trip=0.1"

test "the cheapest of the designs with the same odds stands for them" with scenarios {
  with_tool(() => {
    report = run_command("-", input: twins).stdout
    expect report.contains("1.00  b  [fewest needless trips and lowest cost]\n")
    expect report.contains("1.00  b  [and 1 with the same odds]\n")
    expect not report.contains("2.00  a")
  })
}

test "--ties gives each of them a line" with scenarios {
  with_tool(() => {
    report = run_command("- --ties", input: twins).stdout
    expect report.contains("1.00  b\n  1.00000e-1  1.00000e-1     2.00  a\n")
    expect not report.contains("same odds")
  })
}

// ---- Today's wiring ----

test "today's wiring is rated, and spelt as --all spells it" with scenarios {
  with_tool(() => {
    run = run_command(
      "- --exact",
      input: "limit 0.2\n{good_and_cheap}\ninstalled majority(cheap, good)",
    )
    expect run.exit_code == 0
    expect table_in(run.stdout, "Installed today") == """
        miss   needless trip      cost  design
        0.109  0.001          1,201.50  all(good, cheap)  [within the limit; defeated by good, cheap]
      """
  })
}

test "a majority of four can be installed, and it takes three of them" with scenarios {
  list = """
    limit 1e-3
    sensor a cost=10 stuck=0.01 trip=0.002
    sensor b cost=20 stuck=0.02 trip=0.03
    sensor c cost=30 stuck=0.003 trip=0.005
    sensor d cost=40 stuck=0.07 trip=0.011
    shared cable sensors=b,d stuck=1e-4 trip=0
    installed majority(d, c, b, a)
    """
  opening = Opening { designs: 125, sensors: 4, shared: 1, unbeaten: 18, limit: "0.001" }
  with_tool(() => {
    expect run_command("-", input: list) == CommandResult {
      exit_code: 4,
      stdout: """
        {opening.lines()}

        Recommended:
          miss        needless trip   cost  design
          9.37004e-4  8.67724e-5     80.00  majority(a, c, d)  [fewest needless trips]
          2.00980e-4  3.19371e-2     30.00  any(a, b)  [lowest cost, but a dearer design beats it]

        Installed today:
          miss        needless trip    cost  design
          2.65808e-3  2.70983e-6     100.00  majority(a, b, c, d)  [above the limit, not recommended; defeated by cable]

        Steps within the limit:
          miss        needless trip  extra  design
          9.37004e-4  8.67724e-5      0.00  majority(a, c, d)  [rewire only]

        Best tradeoffs within the limit:
          miss        needless trip    cost  design
          4.49958e-8  4.73717e-2     100.00  any(a, b, c, d)
          6.02940e-7  3.67774e-2      60.00  any(a, b, c)
          2.10279e-6  1.79121e-2      80.00  any(a, c, d)
          2.66074e-6  7.31767e-3     100.00  any(a, all(b, d), c)
          7.11532e-6  5.40859e-3     100.00  any(majority(a, b, d), c)
          1.76144e-5  2.53059e-3     100.00  any(a, majority(b, c, d))
          4.49537e-5  2.20293e-3     100.00  any(a, all(any(b, d), c))
          4.94082e-5  2.93849e-4     100.00  majority(a, any(b, d), c)
          2.90069e-4  2.19380e-4      60.00  majority(a, b, c)
          9.37004e-4  8.67724e-5      80.00  majority(a, c, d)

        Best tradeoffs above the limit, not recommended:
          miss        needless trip    cost  design
          1.17767e-3  1.23032e-5     100.00  majority(a, all(b, d), c)
          2.65808e-3  2.70983e-6     100.00  majority(a, b, c, d)
          5.36466e-3  2.05320e-6     100.00  all(majority(a, b, d), c)
          1.17439e-2  1.06330e-6     100.00  all(a, majority(b, c, d))
          1.44505e-2  4.06660e-7     100.00  all(a, any(b, d), c)
          3.28074e-2  2.99970e-7      60.00  all(a, b, c)
          8.21539e-2  1.09989e-7      80.00  all(a, c, d)
          1.00511e-1  3.29967e-9     100.00  all(a, b, c, d)

        """,
    }
  })
}

test "the faults that defeat today's wiring are named in the order of their lines" with scenarios {
  room = """
    limit 1
    sensor a cost=1 stuck=0.1 trip=0
    shared early sensors=a stuck=0.1 trip=0
    sensor B cost=1 stuck=0.1 trip=0
    sensor sound cost=1 stuck=0 trip=0.1
    shared shaking sensors=a,b,sound stuck=0 trip=0.1
    """
  (formula, row) = each(
    ("all(sound, b, a)", "all(a, B, sound)  [within the limit; defeated by a, early, B, late]"),
    ("majority(a, b, sound)", "majority(a, B, sound)  [within the limit; defeated by late]"),
    ("any(a, any(b, sound))", "any(a, B, sound)  [within the limit]"),
    ("sound", "sound  [within the limit]"),
  )
  with_tool(() => {
    list = "{room}\ninstalled {formula}\nshared late sensors=a,b stuck=1e-99 trip=0"
    expect run_command("-", input: list).stdout.contains("  {row}\n")
  })
}

test "if nothing is within the limit, today's wiring is rated but there are no steps"
    with scenarios {
  list = "limit 1e-4\n{two_sensors}\n{magnet}\ninstalled any(reed, hall)"
  opening = Opening { designs: 4, sensors: 2, shared: 1, unbeaten: 4, limit: "0.0001" }
  with_tool(() => {
    expect run_command("- --steps", input: list) == CommandResult {
      exit_code: 1,
      stdout: """
        {opening.lines()}

        Nothing is recommended: every design is above the limit.

        Installed today:
          miss        needless trip   cost  design
          5.49975e-4  5.98901e-3     65.00  any(reed, hall)  [above the limit, not recommended; defeated by magnet]

        Best tradeoffs above the limit, not recommended:
          miss        needless trip   cost  design
          5.49975e-4  5.98901e-3     65.00  any(reed, hall)
          5.49750e-3  3.99800e-3     40.00  hall
          1.04950e-2  1.99900e-3     25.00  reed
          1.54426e-2  7.99600e-6     65.00  all(reed, hall)

        """,
    }
  })
}

// ---- The steps ----

test "wiring above the limit gets the steps that would mend it" with scenarios {
  tables = """
    Installed today:
      miss        needless trip   cost  design
      1.04950e-2  2.98651e-3     25.00  reed  [above the limit, not recommended; defeated by reed, magnet]

    Steps within the limit:
      miss        needless trip   extra  design
      5.49975e-4  6.97256e-3      40.00  any(reed, hall)  [add hall; defeated by magnet]
      5.79761e-4  1.05532e-3     160.00  majority(reed, hall, latch)  [add hall, latch; defeated by magnet]
    """
  with_tool(() => {
    expect run_command("-", input: three_sensors(end: "installed reed"))
      == CommandResult { exit_code: 4, stdout: report_on_three(tables) }
  })
}

test "wiring within the limit can be kept, and a quieter step may miss more" with scenarios {
  tables = """
    Installed today:
      miss        needless trip   cost  design
      5.49975e-4  6.97256e-3     65.00  any(reed, hall)  [within the limit; defeated by magnet]

    Steps within the limit:
      miss        needless trip   extra  design
      5.49975e-4  6.97256e-3       0.00  any(reed, hall)  [keep as installed; defeated by magnet]
      5.79761e-4  1.05532e-3     120.00  majority(reed, hall, latch)  [add latch; misses more than today; defeated by magnet]
    """
  with_tool(() => {
    expect run_command(
      "-",
      input: three_sensors(middle: "installed any ( HALL,reed ) # since the refit"),
    ) == CommandResult { stdout: report_on_three(tables) }
  })
}

test "with --steps and nothing installed, every sensor has to be bought" with scenarios {
  tables = """
    Steps within the limit:
      miss        needless trip   extra  design
      5.49975e-4  6.97256e-3      65.00  any(reed, hall)  [add reed, hall; defeated by magnet]
      5.79761e-4  1.05532e-3     185.00  majority(reed, hall, latch)  [add reed, hall, latch; defeated by magnet]
    """
  with_tool(() => {
    expect run_command("- --steps", input: three_sensors())
      == CommandResult { stdout: report_on_three(tables) }
  })
}

test "a step may need only rewiring, and --exact applies to both tables" with scenarios {
  list = "limit 1e-3\n{two_sensors}\n{magnet}\ninstalled majority(hall, reed)"
  opening = Opening { designs: 4, sensors: 2, shared: 1, unbeaten: 4, limit: "0.001", odds: :exact }
  with_tool(() => {
    expect run_command("- --exact --all", input: list) == CommandResult {
      exit_code: 4,
      stdout: """
        {opening.lines()}

        Recommended:
          miss         needless trip   cost  design
          0.000549975  0.005989004    65.00  any(reed, hall)  [fewest needless trips and lowest cost]

        Installed today:
          miss         needless trip   cost  design
          0.015442525  0.000007996    65.00  all(reed, hall)  [above the limit, not recommended; defeated by reed, hall, magnet]

        Steps within the limit:
          miss         needless trip  extra  design
          0.000549975  0.005989004     0.00  any(reed, hall)  [rewire only; defeated by magnet]

        Best tradeoffs within the limit:
          miss         needless trip   cost  design
          0.000549975  0.005989004    65.00  any(reed, hall)

        Best tradeoffs above the limit, not recommended:
          miss         needless trip   cost  design
          0.0054975    0.003998       40.00  hall
          0.010495     0.001999       25.00  reed
          0.015442525  0.000007996    65.00  all(reed, hall)

        """,
    }
  })
}

test "today's wiring wins a tie, and a fault that can't stick defeats nothing" with scenarios {
  list = """
    limit 1%
    sensor spare cost=0 stuck=0.01 trip=0
    shared cable sensors=spare stuck=0 trip=0
    sensor any cost=30 stuck=0 trip=0
    installed any(any, spare)
    """
  opening = Opening { designs: 4, sensors: 2, shared: 1, unbeaten: 2, limit: "0.01" }
  with_tool(() => {
    expect run_command("- --ties", input: list) == CommandResult {
      stdout: """
        {opening.lines()}

        Recommended:
          miss        needless trip   cost  design
          0           0              30.00  any  [fewest needless trips]
          1.00000e-2  0               0.00  spare  [lowest cost, but a dearer design beats it]

        Installed today:
          miss  needless trip   cost  design
          0     0              30.00  any(spare, any)  [within the limit]

        Steps within the limit:
          miss  needless trip  extra  design
          0     0               0.00  any(spare, any)  [keep as installed]

        Best tradeoffs within the limit:
          miss  needless trip   cost  design
          0     0              30.00  any
          0     0              30.00  any(spare, any)

        """,
    }
  })
}

test "a step names a free sensor, and misses more even if only the exact odds show it"
    with scenarios {
  list = """
    limit 1
    sensor old cost=5 stuck=0.09999995 trip=0.1
    sensor free cost=0 stuck=0 trip=0
    shared rare sensors=free stuck=0.09999995{"0".repeat(30)}1 trip=0
    installed old
    """
  with_tool(() => {
    report = run_command(each("-", "- --all", "- --ties", "- --steps"), input: list).stdout
    expect table_in(report, "Steps within the limit") == """
        miss        needless trip  extra  design
        1.00000e-1  0               0.00  free  [add free; misses more than today; defeated by rare]
      """
  })
}
