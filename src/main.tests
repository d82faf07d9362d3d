// These tests run the real main on a simulated machine.
import server/scenarios { CommandResult, run_command, start_command, write_file }
import ./fixtures { Opening, good_and_cheap, known, wiring_line }

fn with_tool(scene: fn()) {
  files: [(Str, [u8])] = [
    ("door", "limit 0.1\n{good_and_cheap}"),
    ("wired", "limit 0.01\n{good_and_cheap}\ninstalled cheap"),
    ("binary", [0xff]),
  ]
  scenarios.run(main, autostart: false, files: files, scene)
}

test "the report recommends, and lists the tradeoffs on each side of the limit" with scenarios {
  opening = Opening { designs: 4, sensors: 2, unbeaten: 3, limit: "0.1" }
  with_tool(() => {
    expect run_command("door") == CommandResult {
      stdout: """
        {opening.lines()}

        Recommended:
          miss        needless trip      cost  design
          1.00000e-2  1.00000e-2     1,200.00  good  [fewest needless trips]
          1.00000e-1  1.00000e-1         1.50  cheap  [lowest cost, but a dearer design beats it]

        Best tradeoffs within the limit:
          miss        needless trip      cost  design
          1.00000e-3  1.09000e-1     1,201.50  any(good, cheap)
          1.00000e-2  1.00000e-2     1,200.00  good

        Best tradeoffs above the limit, not recommended:
          miss        needless trip      cost  design
          1.09000e-1  1.00000e-3     1,201.50  all(good, cheap)

        """,
    }
  })
}

test "if nothing is within the limit, nothing is recommended" with scenarios {
  opening = Opening { designs: 1, sensors: 1, unbeaten: 1, limit: "0.01" }
  with_tool(() => {
    expect run_command("-", input: "limit 0.01\nsensor a cost=0 stuck=0.0100000001 trip=0")
      == CommandResult {
        exit_code: 1,
        stdout: """
          {opening.lines()}

          Nothing is recommended: every design is above the limit.

          Best tradeoffs above the limit, not recommended:
            miss        needless trip  cost  design
            1.00001e-2  0              0.00  a

          """,
      }
  })
}

const twins = "limit 0.1\nsensor a cost=2 stuck=0.1 trip=0.1\nsensor b cost=1 stuck=0.1 trip=0.1"

test "the cheapest of the designs with the same odds stands for them" with scenarios {
  with_tool(() => {
    report = run_command("-", input: twins).stdout
    expect report.contains("1.00  b  [fewest needless trips and lowest cost]\n")
    expect report.contains("1.00  b  [and 1 with the same odds]\n")
    expect not report.contains("2.00  a")
  })
}

test "--ties gives each of them a line" with scenarios {
  with_tool(() => {
    report = run_command("- --ties", input: twins).stdout
    expect report.contains("1.00  b\n  1.00000e-1  1.00000e-1     2.00  a\n")
    expect not report.contains("same odds")
  })
}

test "--all adds the beaten designs, and --exact prints every digit" with scenarios {
  opening = Opening { designs: 4, sensors: 2, unbeaten: 3, limit: "0.05", odds: :exact }
  with_tool(() => {
    expect run_command("- --all --exact", input: "limit 5%\n{good_and_cheap}") == CommandResult {
      stdout: """
        {opening.lines()}

        Recommended:
          miss  needless trip      cost  design
          0.01  0.01           1,200.00  good  [fewest needless trips and lowest cost]

        Best tradeoffs within the limit:
          miss   needless trip      cost  design
          0.001  0.109          1,201.50  any(good, cheap)
          0.01   0.01           1,200.00  good

        Best tradeoffs above the limit, not recommended:
          miss   needless trip      cost  design
          0.109  0.001          1,201.50  all(good, cheap)

        Beaten designs above the limit, not recommended:
          miss  needless trip  cost  design
          0.1   0.1            1.50  cheap

        """,
    }
  })
}

fn refusal(message: Str) -> CommandResult {
  CommandResult { exit_code: 2, stderr: "switches: {message}\n" }
}

test "bad input gets a message and no report" with scenarios {
  with_tool(() => {
    expect run_command("absent") == refusal("absent: no such file or folder")
    expect run_command("binary") == refusal("binary: the list isn't UTF-8 text")
    expect run_command("-", input: "") == refusal("-: no sensors are listed")
    expect run_command("-", input: "limit 0.1\n\nsensor a cost=1 stuck=0.1")
      == refusal("-: line 3: the field trip is missing")
    expect run_command("-", input: "sensor a\u{fe0f}")
      == refusal("-: line 1: a name can't have the invisible character U+fe0f")
    expect run_command("").exit_code == 2
    expect run_command("--help").stdout.contains("usage")
  })
}

test "output that's lost to a closed pipe gets a message, and the code 3" with scenarios {
  arguments = each("door", "wired", "--help")
  with_tool(() => {
    tool = start_command(arguments)
    tool.close_output()
    expect tool.wait_for_exit(1s) == 3
    expect tool.stderr().starts_with("switches: the output is incomplete: ")
  })
}

// Returns the table with this title, or none if the report hasn't one.
fn table_in(report: Str, title: Str) -> Text? {
  (_, rest) = report.cut_text("\n{title}:\n")
  (try rest).cut_text("\n\n").0
}

test "today's wiring is rated, and spelt as --all spells it" with scenarios {
  with_tool(() => {
    run = run_command(
      "- --exact",
      input: "limit 0.2\n{good_and_cheap}\ninstalled majority(cheap, good)",
    )
    expect run.exit_code == 0
    expect table_in(run.stdout, "Installed today") == """
        miss   needless trip      cost  design
        0.109  0.001          1,201.50  all(good, cheap)  [within the limit; defeated by good, cheap]
      """
  })
}

test "the code is 4 if today's wiring is above the limit, unless every design is" with scenarios {
  (limit, exit_code) = each(("0.1", 0), ("0.0{"9".repeat(60)}", 4), ("0.001", 4), ("0.0009", 1))
  with_tool(() => {
    run = run_command("-", input: "limit {limit}\n{good_and_cheap}\ninstalled cheap")
    expect run.exit_code == exit_code
    expect run.stdout.contains("cheap  [within the limit") == (exit_code == 0)
    expect run.stdout.contains("cheap  [above the limit, not recommended") == (exit_code != 0)
  })
}

test "a mistake in the formula gets a message with its line, and no report" with scenarios {
  (formula, message) = each(
    ("", "expected a formula after installed, as in: installed any(reed, hall)"),
    ("both(good, cheap)", "a vote is any, all or majority, not both"),
    ("any(good)", "the vote any needs two or more inputs"),
    ("any(good, cheap", "the formula's brackets don't balance"),
    ("any(good, )", "expected a sensor or a vote, but found \")\""),
    ("good cheap", "expected the formula to end, but found cheap"),
    ("any(good cheap)", "expected a comma or a closing bracket, but found \"cheap)\""),
    ("any(good, best)", "no sensor above this line is named best"),
    ("any(good, good)", "the sensor good is listed twice"),
  )
  with_tool(() => {
    expect run_command("-", input: "limit 0.1\n{good_and_cheap}\ninstalled {formula}")
      == refusal("-: line 4: {message}")
  })
}

test "the faults that defeat today's wiring are named in the order of their lines" with scenarios {
  room = """
    limit 1
    sensor a cost=1 stuck=0.1 trip=0
    shared early sensors=a stuck=0.1 trip=0
    sensor B cost=1 stuck=0.1 trip=0
    sensor sound cost=1 stuck=0 trip=0.1
    shared shaking sensors=a,b,sound stuck=0 trip=0.1
    """
  (formula, row) = each(
    ("all(sound, b, a)", "all(a, B, sound)  [within the limit; defeated by a, early, B, late]"),
    ("majority(a, b, sound)", "majority(a, B, sound)  [within the limit; defeated by late]"),
    ("any(a, any(b, sound))", "any(a, B, sound)  [within the limit]"),
    ("sound", "sound  [within the limit]"),
  )
  with_tool(() => {
    list = "{room}\ninstalled {formula}\nshared late sensors=a,b stuck=1e-99 trip=0"
    expect run_command("-", input: list).stdout.contains("  {row}\n")
  })
}

const two_sensors = """
  sensor reed  cost=25  stuck=0.01  trip=0.002
  sensor hall  cost=40  stuck=0.005 trip=0.004
  """

const magnet = "shared magnet sensors=reed,hall stuck=5e-4 trip=0"

// Returns the room of examples/three.txt, with more lines after its second sensor and at its end.
fn three_sensors(middle: Str = "", end: Str = "") -> Text {
  """
    limit 1e-3
    {two_sensors}
    {middle}
    sensor latch cost=120 stuck=0.002 trip=1%
    {magnet}
    shared frame sensors=reed,latch stuck=0 trip=1e-3
    {end}
    """
}

// Returns the report on that room, with `tables` just before the best tradeoffs.
fn report_on_three(tables: Str) -> Text {
  opening = Opening { designs: 18, sensors: 3, shared: 2, unbeaten: 13, limit: "0.001" }
  """
    {opening.lines()}

    Recommended:
      miss        needless trip    cost  design
      5.79761e-4  1.05532e-3     185.00  majority(reed, hall, latch)  [fewest needless trips]
      5.49975e-4  6.97256e-3      65.00  any(reed, hall)  [lowest cost]

    {tables}

    Best tradeoffs within the limit:
      miss        needless trip    cost  design
      1.09995e-6  1.69132e-2     185.00  any(reed, hall, latch)
      1.09950e-5  1.49421e-2     160.00  any(hall, latch)
      2.09900e-5  1.29671e-2     145.00  any(reed, latch)
      3.08851e-5  1.09960e-2     185.00  any(all(reed, hall), latch)
      5.49975e-4  6.97256e-3      65.00  any(reed, hall)
      5.59871e-4  5.00147e-3     185.00  any(all(reed, latch), hall)
      5.69866e-4  3.02641e-3     185.00  any(reed, all(hall, latch))
      5.79761e-4  1.05532e-3     185.00  majority(reed, hall, latch)

    Best tradeoffs above the limit, not recommended:
      miss        needless trip    cost  design
      2.54888e-3  1.04740e-3     185.00  all(any(reed, hall), latch)
      5.51740e-3  5.18461e-5     185.00  all(any(reed, latch), hall)
      7.48651e-3  4.39301e-5     160.00  all(hall, latch)
      1.54426e-2  1.19461e-5      65.00  all(reed, hall)
      1.74117e-2  4.02999e-6     185.00  all(reed, hall, latch)

    """
}

test "wiring above the limit gets the steps that would mend it" with scenarios {
  tables = """
    Installed today:
      miss        needless trip   cost  design
      1.04950e-2  2.98651e-3     25.00  reed  [above the limit, not recommended; defeated by reed, magnet]

    Steps within the limit:
      miss        needless trip   extra  design
      5.49975e-4  6.97256e-3      40.00  any(reed, hall)  [add hall; defeated by magnet]
      5.79761e-4  1.05532e-3     160.00  majority(reed, hall, latch)  [add hall, latch; defeated by magnet]
    """
  with_tool(() => {
    expect run_command("-", input: three_sensors(end: "installed reed"))
      == CommandResult { exit_code: 4, stdout: report_on_three(tables) }
  })
}

test "wiring within the limit can be kept, and a quieter step may miss more" with scenarios {
  tables = """
    Installed today:
      miss        needless trip   cost  design
      5.49975e-4  6.97256e-3     65.00  any(reed, hall)  [within the limit; defeated by magnet]

    Steps within the limit:
      miss        needless trip   extra  design
      5.49975e-4  6.97256e-3       0.00  any(reed, hall)  [keep as installed; defeated by magnet]
      5.79761e-4  1.05532e-3     120.00  majority(reed, hall, latch)  [add latch; misses more than today; defeated by magnet]
    """
  with_tool(() => {
    expect run_command(
      "-",
      input: three_sensors(middle: "installed any ( HALL,reed ) # since the refit"),
    ) == CommandResult { stdout: report_on_three(tables) }
  })
}

test "with --steps and nothing installed, every sensor has to be bought" with scenarios {
  tables = """
    Steps within the limit:
      miss        needless trip   extra  design
      5.49975e-4  6.97256e-3      65.00  any(reed, hall)  [add reed, hall; defeated by magnet]
      5.79761e-4  1.05532e-3     185.00  majority(reed, hall, latch)  [add reed, hall, latch; defeated by magnet]
    """
  with_tool(() => {
    expect run_command("- --steps", input: three_sensors())
      == CommandResult { stdout: report_on_three(tables) }
  })
}

test "a step may need only rewiring, and --exact applies to both tables" with scenarios {
  list = "limit 1e-3\n{two_sensors}\n{magnet}\ninstalled majority(hall, reed)"
  opening = Opening { designs: 4, sensors: 2, shared: 1, unbeaten: 4, limit: "0.001", odds: :exact }
  with_tool(() => {
    expect run_command("- --exact --all", input: list) == CommandResult {
      exit_code: 4,
      stdout: """
        {opening.lines()}

        Recommended:
          miss         needless trip   cost  design
          0.000549975  0.005989004    65.00  any(reed, hall)  [fewest needless trips and lowest cost]

        Installed today:
          miss         needless trip   cost  design
          0.015442525  0.000007996    65.00  all(reed, hall)  [above the limit, not recommended; defeated by reed, hall, magnet]

        Steps within the limit:
          miss         needless trip  extra  design
          0.000549975  0.005989004     0.00  any(reed, hall)  [rewire only; defeated by magnet]

        Best tradeoffs within the limit:
          miss         needless trip   cost  design
          0.000549975  0.005989004    65.00  any(reed, hall)

        Best tradeoffs above the limit, not recommended:
          miss         needless trip   cost  design
          0.0054975    0.003998       40.00  hall
          0.010495     0.001999       25.00  reed
          0.015442525  0.000007996    65.00  all(reed, hall)

        """,
    }
  })
}

test "if nothing is within the limit, today's wiring is rated but there are no steps"
    with scenarios {
  list = "limit 1e-4\n{two_sensors}\n{magnet}\ninstalled any(reed, hall)"
  opening = Opening { designs: 4, sensors: 2, shared: 1, unbeaten: 4, limit: "0.0001" }
  with_tool(() => {
    expect run_command("- --steps", input: list) == CommandResult {
      exit_code: 1,
      stdout: """
        {opening.lines()}

        Nothing is recommended: every design is above the limit.

        Installed today:
          miss        needless trip   cost  design
          5.49975e-4  5.98901e-3     65.00  any(reed, hall)  [above the limit, not recommended; defeated by magnet]

        Best tradeoffs above the limit, not recommended:
          miss        needless trip   cost  design
          5.49975e-4  5.98901e-3     65.00  any(reed, hall)
          5.49750e-3  3.99800e-3     40.00  hall
          1.04950e-2  1.99900e-3     25.00  reed
          1.54426e-2  7.99600e-6     65.00  all(reed, hall)

        """,
    }
  })
}

test "today's wiring wins a tie, and a fault that can't stick defeats nothing" with scenarios {
  list = """
    limit 1%
    sensor spare cost=0 stuck=0.01 trip=0
    shared cable sensors=spare stuck=0 trip=0
    sensor any cost=30 stuck=0 trip=0
    installed any(any, spare)
    """
  opening = Opening { designs: 4, sensors: 2, shared: 1, unbeaten: 2, limit: "0.01" }
  with_tool(() => {
    expect run_command("- --ties", input: list) == CommandResult {
      stdout: """
        {opening.lines()}

        Recommended:
          miss        needless trip   cost  design
          0           0              30.00  any  [fewest needless trips]
          1.00000e-2  0               0.00  spare  [lowest cost, but a dearer design beats it]

        Installed today:
          miss  needless trip   cost  design
          0     0              30.00  any(spare, any)  [within the limit]

        Steps within the limit:
          miss  needless trip  extra  design
          0     0               0.00  any(spare, any)  [keep as installed]

        Best tradeoffs within the limit:
          miss  needless trip   cost  design
          0     0              30.00  any
          0     0              30.00  any(spare, any)

        """,
    }
  })
}

test "a formula with a repeated sensor or leftover text gets no report" with scenarios {
  sensors = "limit 1e-3\n{two_sensors}\nsensor latch cost=120 stuck=0.002 trip=1%"
  with_tool(() => {
    expect run_command("-", input: "{sensors}\ninstalled any(all(reed, hall), all(reed, latch))")
      == refusal("-: line 5: the sensor reed is listed twice")
    expect run_command("-", input: "{sensors}\ninstalled any(reed, hall) latch")
      == refusal("-: line 5: expected the formula to end, but found latch")
  })
}

test "a step names a free sensor, and misses more even if only the exact odds show it"
    with scenarios {
  list = """
    limit 1
    sensor old cost=5 stuck=0.09999995 trip=0.1
    sensor free cost=0 stuck=0 trip=0
    shared rare sensors=free stuck=0.09999995{"0".repeat(30)}1 trip=0
    installed old
    """
  with_tool(() => {
    report = run_command(each("-", "- --all", "- --ties", "- --steps"), input: list).stdout
    expect table_in(report, "Steps within the limit") == """
        miss        needless trip  extra  design
        1.00000e-1  0               0.00  free  [add free; misses more than today; defeated by rare]
      """
  })
}

test "--one-in writes both odds and the limit as 1 in N" with scenarios {
  list = """
    limit 0.01
    sensor reed cost=25 stuck=0.003 trip=3%
    """
  opening = Opening { designs: 1, sensors: 1, unbeaten: 1, limit: "0.01 (1 in 100)", odds: :one_in }
  with_tool(() => {
    expect run_command("- --one-in", input: list) == CommandResult {
      stdout: """
        {opening.lines()}

        Recommended:
          miss      needless trip   cost  design
          1 in 333  1 in 33.3      25.00  reed  [fewest needless trips and lowest cost]

        Best tradeoffs within the limit:
          miss      needless trip   cost  design
          1 in 333  1 in 33.3      25.00  reed

        """,
    }
  })
}

test "--one-in applies to today's wiring and the steps, and keeps the code 4" with scenarios {
  list = """
    limit 1e-3
    sensor reed cost=25 stuck=0.005 trip=0.01
    sensor hall cost=40 stuck=0.005 trip=0.003
    shared magnet sensors=reed,hall stuck=0.0004 trip=0
    installed reed
    """
  opening = Opening {
    designs: 4,
    sensors: 2,
    shared: 1,
    unbeaten: 3,
    limit: "0.001 (1 in 1,000)",
    odds: :one_in,
  }

  with_tool(() => {
    write_file("room.txt", list)
    expect run_command("room.txt --one-in") == CommandResult {
      exit_code: 4,
      stdout: """
        {opening.lines()}

        Recommended:
          miss        needless trip   cost  design
          1 in 2,350  1 in 77.1      65.00  any(reed, hall)  [fewest needless trips and lowest cost]

        Installed today:
          miss      needless trip   cost  design
          1 in 185  1 in 100       25.00  reed  [above the limit, not recommended; defeated by reed, magnet]

        Steps within the limit:
          miss        needless trip  extra  design
          1 in 2,350  1 in 77.1      40.00  any(reed, hall)  [add hall; defeated by magnet]

        Best tradeoffs within the limit:
          miss        needless trip   cost  design
          1 in 2,350  1 in 77.1      65.00  any(reed, hall)

        Best tradeoffs above the limit, not recommended:
          miss       needless trip   cost  design
          1 in 185   1 in 333       40.00  hall
          1 in 96.4  1 in 33,300    65.00  all(reed, hall)

        """,
    }
  })
}

test "--one-in works with --steps, and each column is as wide as its text" with scenarios {
  list = """
    limit 1e-3
    sensor a cost=25 stuck=0.0014 trip=0.002
    sensor b cost=25 stuck=0.0014 trip=0.002
    sensor c cost=25 stuck=0.0014 trip=0.002
    """
  opening = Opening {
    designs: 18,
    sensors: 3,
    unbeaten: 15,
    limit: "0.001 (1 in 1,000)",
    odds: :one_in,
  }

  with_tool(() => {
    expect run_command("--one-in --steps -", input: list) == CommandResult {
      stdout: """
        {opening.lines()}

        Recommended:
          miss          needless trip   cost  design
          1 in 170,000  1 in 83,400    75.00  majority(a, b, c)  [fewest needless trips]
          1 in 510,000  1 in 250       50.00  any(a, b)  [lowest cost]

        Steps within the limit:
          miss          needless trip  extra  design
          1 in 510,000  1 in 250       50.00  any(a, b)  [add a, b]
          1 in 170,000  1 in 83,400    75.00  majority(a, b, c)  [add a, b, c]

        Best tradeoffs within the limit:
          miss              needless trip   cost  design
          1 in 364,000,000  1 in 167       75.00  any(a, b, c)
          1 in 510,000      1 in 250       50.00  any(a, b)  [and 2 with the same odds]
          1 in 255,000      1 in 499       75.00  any(a, all(b, c))  [and 2 with the same odds]
          1 in 170,000      1 in 83,400    75.00  majority(a, b, c)

        Best tradeoffs above the limit, not recommended:
          miss      needless trip      cost  design
          1 in 713  1 in 125,000      75.00  all(a, any(b, c))  [and 2 with the same odds]
          1 in 357  1 in 250,000      50.00  all(a, b)  [and 2 with the same odds]
          1 in 238  1 in 125,000,000  75.00  all(a, b, c)

        """,
    }
  })
}

test "--one-in works with --all, and keeps the code 1" with scenarios {
  list = """
    limit 3e-7
    sensor reed cost=25 stuck=0.004 trip=0.01
    sensor latch cost=120 stuck=0.005 trip=0.003
    """
  opening = Opening {
    designs: 4,
    sensors: 2,
    unbeaten: 4,
    limit: "0.0000003 (1 in 3,330,000)",
    odds: :one_in,
  }

  with_tool(() => {
    expect run_command("- --all --one-in", input: list) == CommandResult {
      exit_code: 1,
      stdout: """
        {opening.lines()}

        Nothing is recommended: every design is above the limit.

        Best tradeoffs above the limit, not recommended:
          miss         needless trip    cost  design
          1 in 50,000  1 in 77.1      145.00  any(reed, latch)
          1 in 250     1 in 100        25.00  reed
          1 in 200     1 in 333       120.00  latch
          1 in 111     1 in 33,300    145.00  all(reed, latch)

        """,
    }
  })
}

test "with --one-in, odds of 0 stay 0, and a limit of 0 gets no brackets" with scenarios {
  list = """
    limit 0
    sensor beam cost=310 stuck=0 trip=0.4
    sensor dummy cost=0 stuck=1 trip=0
    installed beam
    """
  opening = Opening { designs: 4, sensors: 2, unbeaten: 4, limit: "0", odds: :one_in }
  with_tool(() => {
    expect run_command("- --one-in", input: list) == CommandResult {
      stdout: """
        {opening.lines()}

        Recommended:
          miss  needless trip    cost  design
          0     1 in 2.5       310.00  beam  [fewest needless trips and lowest cost]

        Installed today:
          miss  needless trip    cost  design
          0     1 in 2.5       310.00  beam  [within the limit]

        Steps within the limit:
          miss  needless trip  extra  design
          0     1 in 2.5        0.00  beam  [keep as installed]

        Best tradeoffs within the limit:
          miss  needless trip    cost  design
          0     1 in 2.5       310.00  beam  [and 1 with the same odds]

        Best tradeoffs above the limit, not recommended:
          miss    needless trip  cost  design
          1 in 1  0              0.00  dummy  [and 1 with the same odds]

        """,
    }
  })
}

test "a large N is written out in full" with scenarios {
  list = """
    limit 1
    sensor gate cost=1200 stuck=3e-25 trip=0.75
    """
  opening = Opening { designs: 1, sensors: 1, unbeaten: 1, limit: "1 (1 in 1)", odds: :one_in }
  with_tool(() => {
    expect run_command("- --one-in", input: list) == CommandResult {
      stdout: """
        {opening.lines()}

        Recommended:
          miss                                    needless trip      cost  design
          1 in 3,330,000,000,000,000,000,000,000  1 in 1.33      1,200.00  gate  [fewest needless trips and lowest cost]

        Best tradeoffs within the limit:
          miss                                    needless trip      cost  design
          1 in 3,330,000,000,000,000,000,000,000  1 in 1.33      1,200.00  gate

        """,
    }
  })
}

test "designs that read alike as 1 in N keep their own lines, order and side of the limit"
    with scenarios {
  list = """
    limit 0.006
    sensor above cost=1 stuck=0.0060001 trip=0.0015
    sensor within cost=1 stuck=0.006 trip=0.0015001
    installed above
    """
  opening = Opening {
    designs: 4,
    sensors: 2,
    unbeaten: 4,
    limit: "0.006 (1 in 166)",
    odds: :one_in,
  }

  with_tool(() => {
    expect run_command(each("- --one-in", "- --one-in --ties"), input: list) == CommandResult {
      exit_code: 4,
      stdout: """
        {opening.lines()}

        Recommended:
          miss      needless trip  cost  design
          1 in 166  1 in 666       1.00  within  [fewest needless trips and lowest cost]

        Installed today:
          miss      needless trip  cost  design
          1 in 166  1 in 666       1.00  above  [above the limit, not recommended; defeated by above]

        Steps within the limit:
          miss      needless trip  extra  design
          1 in 166  1 in 666        1.00  within  [add within; defeated by within]

        Best tradeoffs within the limit:
          miss         needless trip  cost  design
          1 in 27,700  1 in 333       2.00  any(above, within)
          1 in 166     1 in 666       1.00  within

        Best tradeoffs above the limit, not recommended:
          miss       needless trip  cost  design
          1 in 166   1 in 666       1.00  above
          1 in 83.5  1 in 444,000   2.00  all(above, within)

        """,
    }
  })
}

test "--one-in with --exact is a mistake in the options, and --help lists it" with scenarios {
  with_tool(() => {
    expect run_command(each("door --one-in --exact", "--exact --all --one-in absent"))
      == refusal("--one-in and --exact can't be given together (see --help)")
    expect run_command("--help").stdout.contains("\n  --one-in  write the odds as \"1 in N\"\n")
  })
}

test "1 in N isn't a chance in the list, even with --one-in" with scenarios {
  list = each("limit 1 in 333\n{good_and_cheap}", "limit 1\nsensor a cost=1 trip=0 stuck=1 in 333")
  with_tool(() => {
    run = run_command("- --one-in", input: list)
    expect run.exit_code == 2 and run.stdout == ""
    expect run == run_command("-", input: list)
  })
}

const badly_joined = """
  limit 1e-3
  sensor reed cost=25 stuck=0.01 trip=0.002
  sensor hall cost=40 stuck=0.01 trip=0.002
  # newshared magnet sensors=reed,hall stuck=0.01 trip=0

  """

test "a shared fault that's lost in a comment shows in the first line's count" with scenarios {
  opening = Opening { designs: 4, sensors: 2, unbeaten: 4, limit: "0.001" }
  with_tool(() => {
    expect run_command("-", input: badly_joined) == CommandResult {
      stdout: """
        {opening.lines()}

        Recommended:
          miss        needless trip   cost  design
          1.00000e-4  3.99600e-3     65.00  any(reed, hall)  [fewest needless trips and lowest cost]

        Best tradeoffs within the limit:
          miss        needless trip   cost  design
          1.00000e-4  3.99600e-3     65.00  any(reed, hall)

        Best tradeoffs above the limit, not recommended:
          miss        needless trip   cost  design
          1.00000e-2  2.00000e-3     25.00  reed  [and 1 with the same odds]
          1.99000e-2  4.00000e-6     65.00  all(reed, hall)

        """,
    }

    whole = badly_joined.replace("# new", "# new\n")
    expect run_command("-", input: whole).stdout.lines()[0]
      == "4 distinct designs from 2 sensors and 1 shared fault, 4 unbeaten on both odds."
  })
}

type LossOfLine = kept | deleted | joined_to_comment
type SharedLine { can_stick: Bool, loss: LossOfLine }
type SharedLines = List<SharedLine> where it.size <= 12

// Each fault that can stick halves the chance that the sensor works, so the odds show how many of
// those went into them.
test "whichever lines are lost, the report counts the shared faults that are in its odds" (
  lines: SharedLines,
  has_last_line_end: Bool,
) with scenarios {
  var list = "limit 1\nsensor a cost=1 stuck=0 trip=0\n", count = 0, works = 1_000_000_000_000
  for at, line in lines {
    if line.loss is :deleted { continue }
    if line.loss is :joined_to_comment { list.add("# new") }
    list.add("shared f{at} sensors=a stuck={if line.can_stick { "0.5" } else { "0" }} trip=0\n")
    if line.loss is :kept {
      count += 1
      if line.can_stick { works /= 2 }
    }
  }

  faults = if count == 1 { "fault" } else { "faults" }
  miss = known("{1_000_000_000_000 - works}e-12")
  with_tool(() => {
    input = if has_last_line_end { list[..] } else { list.trim_end() }
    report = run_command("- --exact", input: input).stdout
    expect report.contains("\n  {miss.exact_text()}  ")
    expect report.lines()[0]
      == "1 distinct design from 1 sensor and {count} shared {faults}, 1 unbeaten on both odds."
  })
}

test "a large count of shared faults has commas" with scenarios {
  lines = List.filled_by(1_000, at => "shared f{at} sensors=good stuck=0 trip=0\n")
  with_tool(() => {
    expect run_command("-", input: "limit 1\n{good_and_cheap}\n{lines.join("")}").stdout.lines()[0]
      == "4 distinct designs from 2 sensors and 1,000 shared faults, 3 unbeaten on both odds."
  })
}

test "the report says that wiring is taken to be perfect, and a listed relay counts"
    with scenarios {
  list = "limit 1e-4\n{two_sensors}"
  with_tool(() => {
    perfect = run_command("-", input: list)
    expect perfect.exit_code == 0
    expect perfect.stdout.lines()[3] == wiring_line

    with_relay = "{list}\nshared relay sensors=reed,hall stuck=1e-4 trip=0"
    expect run_command("-", input: with_relay).exit_code == 1
  })
}

test "the line on wiring is fourth, under every option and for every verdict" with scenarios {
  options = [
    each("", " --exact", " --one-in"),
    each("", " --ties"),
    each("", " --all"),
    each("", " --steps"),
  ]
  with_tool(() => {
    for (limit, exit_code) in [("0.1", 0), ("0", 1), ("0.01", 4)] {
      list = "limit {limit}\n{good_and_cheap}\ninstalled cheap"
      run = run_command("-{options.join("")}", input: list)
      expect run.exit_code == exit_code
      expect run.stdout.cut_text("\n\n").0.lines()[3..] == [wiring_line]
    }
  })
}

test "a Turkish name that's listed again in capitals is already taken" with scenarios {
  rates = "stuck=0.01 trip=0.002"
  with_tool(() => {
    expect run_command(
      "-",
      input: "limit 1e-3\nsensor kapı cost=25 {rates}\nsensor KAPI cost=25 {rates}\n",
    ) == refusal("-: line 3: the name KAPI is already taken")

    for name in ["İPEK", "I\u{307}PEK"] {
      list =
        "limit 0.1\nsensor ipek cost=25 {rates}\nshared {name} sensors=ipek stuck=0.01 trip=0\n"
      expect run_command("-", input: list)
        == refusal("-: line 3: the name \"{name}\" is already taken")
    }
  })
}

test "a Turkish name is found in either case, and spelt as on its own line" with scenarios {
  list = """
    limit 0.005
    sensor kapı cost=25 stuck=0.01 trip=0.002
    sensor İPEK cost=40 stuck=0.02 trip=0.001
    shared mıknatıs sensors=KAPI,ipek stuck=0.001 trip=0
    installed KAPI
    """
  opening = Opening { designs: 4, sensors: 2, shared: 1, unbeaten: 4, limit: "0.005" }
  with_tool(() => {
    expect run_command("-", input: list) == CommandResult {
      exit_code: 4,
      stdout: """
        {opening.lines()}

        Recommended:
          miss        needless trip   cost  design
          1.19980e-3  2.99501e-3     65.00  any(kapı, İPEK)  [fewest needless trips and lowest cost]

        Installed today:
          miss        needless trip   cost  design
          1.09900e-2  1.99800e-3     25.00  kapı  [above the limit, not recommended; defeated by kapı, mıknatıs]

        Steps within the limit:
          miss        needless trip  extra  design
          1.19980e-3  2.99501e-3     40.00  any(kapı, İPEK)  [add İPEK; defeated by mıknatıs]

        Best tradeoffs within the limit:
          miss        needless trip   cost  design
          1.19980e-3  2.99501e-3     65.00  any(kapı, İPEK)

        Best tradeoffs above the limit, not recommended:
          miss        needless trip   cost  design
          1.09900e-2  1.99800e-3     25.00  kapı
          2.09800e-2  9.99000e-4     40.00  İPEK
          3.07702e-2  1.99800e-6     65.00  all(kapı, İPEK)

        """,
    }
  })
}

test "a spreadsheet's 0 and 1 are chances" with scenarios {
  list = """
    limit 1e0
    sensor reed cost=2.50E+01 stuck=1.00E-02 trip=0.00E+00
    sensor cafe\u{301} cost=0 stuck=1.00E+00 trip=0e0
    shared spare sensors=reed stuck=0.00E+00 trip=0e+0
    """
  opening = Opening { designs: 4, sensors: 2, shared: 1, unbeaten: 2, limit: "1", odds: :exact }
  with_tool(() => {
    expect run_command("- --exact", input: list) == CommandResult {
      stdout: """
        {opening.lines()}

        Recommended:
          miss  needless trip   cost  design
          0.01  0              25.00  reed  [fewest needless trips]
          1     0               0.00  cafe\u{301}  [lowest cost, but a dearer design beats it]

        Best tradeoffs within the limit:
          miss  needless trip   cost  design
          0.01  0              25.00  reed  [and 1 with the same odds]

        """,
    }
  })
}

test "an exponent that has lost its minus sign is refused" with scenarios {
  with_tool(() => {
    expect run_command("-", input: "limit 0.01e1\nsensor reed cost=25 stuck=0.01 trip=0.00E+00\n")
      == refusal("-: line 1: \"0.01e1\" isn't a chance from 0 to 1, such as 0.002, 2e-3 or 0.2%")
  })
}

test "a name that's only an accent gets a message with its line, and no report" with scenarios {
  list = """
    limit 0.1
    sensor reed cost=25 stuck=0.01 trip=0.002
    shared \u{301} sensors=reed stuck=0.01 trip=0
    """
  with_tool(() => {
    expect run_command("-", input: list)
      == refusal("-: line 3: a name can't begin with the accent U+0301")
  })
}

test "--one-in says that N is rounded down, and a fault that never happens still counts"
    with scenarios {
  list = """
    limit 0.006
    sensor reed cost=25 stuck=0.006 trip=0.002
    shared relay sensors=reed stuck=1e-4 trip=0
    shared spare sensors=reed stuck=0 trip=0
    """
  opening = Opening {
    designs: 1,
    sensors: 1,
    shared: 2,
    unbeaten: 1,
    limit: "0.006 (1 in 166)",
    odds: :one_in,
  }

  with_tool(() => {
    expect run_command("- --one-in", input: list) == CommandResult {
      exit_code: 1,
      stdout: """
        {opening.lines()}

        Nothing is recommended: every design is above the limit.

        Best tradeoffs above the limit, not recommended:
          miss      needless trip   cost  design
          1 in 163  1 in 500       25.00  reed

        """,
    }
  })
}
