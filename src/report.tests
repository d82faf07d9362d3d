// How a report is written: its opening lines, and its figures.

import server/scenarios { CommandResult, run_command, write_file }
import ./fixtures { Opening, good_and_cheap, known, two_sensors, wiring_line }
import ./main { refusal, with_tool }

// ---- The count of shared faults ----

test "a shared fault that's lost in a comment shows in the first line's count" with scenarios {
  badly_joined = """
    limit 1e-3
    sensor reed cost=25 stuck=0.01 trip=0.002
    sensor hall cost=40 stuck=0.01 trip=0.002
    # newshared magnet sensors=reed,hall stuck=0.01 trip=0

    """
  opening = Opening { designs: 4, sensors: 2, unbeaten: 4, limit: "0.001" }
  with_tool(() => {
    expect run_command("-", input: badly_joined) == CommandResult {
      stdout: """
        {opening.lines()}

        Recommended:
          miss        needless trip   cost  design
          1.00000e-4  3.99600e-3     65.00  any(reed, hall)  [fewest needless trips and lowest cost]

        Best tradeoffs within the limit:
          miss        needless trip   cost  design
          1.00000e-4  3.99600e-3     65.00  any(reed, hall)

        Best tradeoffs above the limit, not recommended:
          miss        needless trip   cost  design
          1.00000e-2  2.00000e-3     25.00  reed  [and 1 with the same odds]
          1.99000e-2  4.00000e-6     65.00  all(reed, hall)

        """,
    }

    whole = badly_joined.replace("# new", "# new\n")
    expect run_command("-", input: whole).stdout.lines()[0]
      == "4 distinct designs from 2 sensors and 1 shared fault, 4 unbeaten on both odds."
  })
}

type LossOfLine = kept | deleted | joined_to_comment
type SharedLine { can_stick: Bool, loss: LossOfLine }
type SharedLines = List<SharedLine> where it.size <= 12

// Each fault that can stick halves the chance that the sensor works, so the odds show how many of
// those went into them.
test "whichever lines are lost, the report counts the shared faults that are in its odds" (
  lines: SharedLines,
  has_last_line_end: Bool,
) with scenarios {
  var list = "limit 1\nsensor a cost=1 stuck=0 trip=0\n", count = 0, works = 1_000_000_000_000
  for at, line in lines {
    if line.loss is :deleted { continue }
    if line.loss is :joined_to_comment { list.add("# new") }
    list.add("shared f{at} sensors=a stuck={if line.can_stick { "0.5" } else { "0" }} trip=0\n")
    if line.loss is :kept {
      count += 1
      if line.can_stick { works /= 2 }
    }
  }

  faults = if count == 1 { "fault" } else { "faults" }
  miss = known("{1_000_000_000_000 - works}e-12")
  with_tool(() => {
    input = if has_last_line_end { list[..] } else { list.trim_end() }
    report = run_command("- --exact", input: input).stdout
    expect report.contains("\n  {miss.exact_text()}  ")
    expect report.lines()[0]
      == "1 distinct design from 1 sensor and {count} shared {faults}, 1 unbeaten on both odds."
  })
}

test "a large count of shared faults has commas" with scenarios {
  lines = List.filled_by(1_000, at => "shared f{at} sensors=good stuck=0 trip=0\n")
  with_tool(() => {
    expect run_command("-", input: "limit 1\n{good_and_cheap}\n{lines.join("")}").stdout.lines()[0]
      == "4 distinct designs from 2 sensors and 1,000 shared faults, 3 unbeaten on both odds."
  })
}

// ---- The line on wiring ----

test "the report says that wiring is taken to be perfect, and a listed relay counts"
    with scenarios {
  list = "limit 1e-4\n{two_sensors}"
  with_tool(() => {
    perfect = run_command("-", input: list)
    expect perfect.exit_code == 0
    expect perfect.stdout.lines()[3] == wiring_line

    with_relay = "{list}\nshared relay sensors=reed,hall stuck=1e-4 trip=0"
    expect run_command("-", input: with_relay).exit_code == 1
  })
}

test "the line on wiring is fourth, under every option and for every verdict" with scenarios {
  options = [
    each("", " --exact", " --one-in"),
    each("", " --ties"),
    each("", " --all"),
    each("", " --steps"),
  ]
  with_tool(() => {
    for (limit, exit_code) in [("0.1", 0), ("0", 1), ("0.01", 4)] {
      list = "limit {limit}\n{good_and_cheap}\ninstalled cheap"
      run = run_command("-{options.join("")}", input: list)
      expect run.exit_code == exit_code
      expect run.stdout.cut_text("\n\n").0.lines()[3..] == [wiring_line]
    }
  })
}

// ---- Rounded odds ----

test "a design at the limit is within it, even if its odds are rounded up past it" with scenarios {
  list = """
    limit 0.009999991
    sensor reed cost=25 stuck=0.009999991 trip=0.990000009
    """
  opening = Opening { designs: 1, sensors: 1, unbeaten: 1, limit: "0.009999991" }
  with_tool(() => {
    expect run_command("-", input: list) == CommandResult {
      stdout: """
        {opening.lines()}

        Recommended:
          miss        needless trip   cost  design
          1.00000e-2  9.90001e-1     25.00  reed  [fewest needless trips and lowest cost]

        Best tradeoffs within the limit:
          miss        needless trip   cost  design
          1.00000e-2  9.90001e-1     25.00  reed

        """,
    }
  })
}

// ---- Odds as 1 in N ----

test "--one-in writes both odds and the limit as 1 in N" with scenarios {
  list = """
    limit 0.01
    sensor reed cost=25 stuck=0.003 trip=3%
    """
  opening = Opening { designs: 1, sensors: 1, unbeaten: 1, limit: "0.01 (1 in 100)", odds: :one_in }
  with_tool(() => {
    expect run_command("- --one-in", input: list) == CommandResult {
      stdout: """
        {opening.lines()}

        Recommended:
          miss      needless trip   cost  design
          1 in 333  1 in 33.3      25.00  reed  [fewest needless trips and lowest cost]

        Best tradeoffs within the limit:
          miss      needless trip   cost  design
          1 in 333  1 in 33.3      25.00  reed

        """,
    }
  })
}

test "--one-in says that N is rounded down, and a fault that never happens still counts"
    with scenarios {
  list = """
    limit 0.006
    sensor reed cost=25 stuck=0.006 trip=0.002
    shared relay sensors=reed stuck=1e-4 trip=0
    shared spare sensors=reed stuck=0 trip=0
    """
  opening = Opening {
    designs: 1,
    sensors: 1,
    shared: 2,
    unbeaten: 1,
    limit: "0.006 (1 in 166)",
    odds: :one_in,
  }

  with_tool(() => {
    expect run_command("- --one-in", input: list) == CommandResult {
      exit_code: 1,
      stdout: """
        {opening.lines()}

        Nothing is recommended: every design is above the limit.

        Best tradeoffs above the limit, not recommended:
          miss      needless trip   cost  design
          1 in 163  1 in 500       25.00  reed

        """,
    }
  })
}

test "a large N is written out in full" with scenarios {
  list = """
    limit 1
    sensor gate cost=1200 stuck=3e-25 trip=0.75
    """
  opening = Opening { designs: 1, sensors: 1, unbeaten: 1, limit: "1 (1 in 1)", odds: :one_in }
  with_tool(() => {
    expect run_command("- --one-in", input: list) == CommandResult {
      stdout: """
        {opening.lines()}

        Recommended:
          miss                                    needless trip      cost  design
          1 in 3,330,000,000,000,000,000,000,000  1 in 1.33      1,200.00  gate  [fewest needless trips and lowest cost]

        Best tradeoffs within the limit:
          miss                                    needless trip      cost  design
          1 in 3,330,000,000,000,000,000,000,000  1 in 1.33      1,200.00  gate

        """,
    }
  })
}

test "with --one-in, odds of 0 stay 0, and a limit of 0 gets no brackets" with scenarios {
  list = """
    limit 0
    sensor beam cost=310 stuck=0 trip=0.4
    sensor dummy cost=0 stuck=1 trip=0
    installed beam
    """
  opening = Opening { designs: 4, sensors: 2, unbeaten: 4, limit: "0", odds: :one_in }
  with_tool(() => {
    expect run_command("- --one-in", input: list) == CommandResult {
      stdout: """
        {opening.lines()}

        Recommended:
          miss  needless trip    cost  design
          0     1 in 2.5       310.00  beam  [fewest needless trips and lowest cost]

        Installed today:
          miss  needless trip    cost  design
          0     1 in 2.5       310.00  beam  [within the limit]

        Steps within the limit:
          miss  needless trip  extra  design
          0     1 in 2.5        0.00  beam  [keep as installed]

        Best tradeoffs within the limit:
          miss  needless trip    cost  design
          0     1 in 2.5       310.00  beam  [and 1 with the same odds]

        Best tradeoffs above the limit, not recommended:
          miss    needless trip  cost  design
          1 in 1  0              0.00  dummy  [and 1 with the same odds]

        """,
    }
  })
}

test "designs that read alike as 1 in N keep their own lines, order and side of the limit"
    with scenarios {
  list = """
    limit 0.006
    sensor above cost=1 stuck=0.0060001 trip=0.0015
    sensor within cost=1 stuck=0.006 trip=0.0015001
    installed above
    """
  opening = Opening {
    designs: 4,
    sensors: 2,
    unbeaten: 4,
    limit: "0.006 (1 in 166)",
    odds: :one_in,
  }

  with_tool(() => {
    expect run_command(each("- --one-in", "- --one-in --ties"), input: list) == CommandResult {
      exit_code: 4,
      stdout: """
        {opening.lines()}

        Recommended:
          miss      needless trip  cost  design
          1 in 166  1 in 666       1.00  within  [fewest needless trips and lowest cost]

        Installed today:
          miss      needless trip  cost  design
          1 in 166  1 in 666       1.00  above  [above the limit, not recommended; defeated by above]

        Steps within the limit:
          miss      needless trip  extra  design
          1 in 166  1 in 666        1.00  within  [add within; defeated by within]

        Best tradeoffs within the limit:
          miss         needless trip  cost  design
          1 in 27,700  1 in 333       2.00  any(above, within)
          1 in 166     1 in 666       1.00  within

        Best tradeoffs above the limit, not recommended:
          miss       needless trip  cost  design
          1 in 166   1 in 666       1.00  above
          1 in 83.5  1 in 444,000   2.00  all(above, within)

        """,
    }
  })
}

test "--one-in applies to today's wiring and the steps, and keeps the code 4" with scenarios {
  list = """
    limit 1e-3
    sensor reed cost=25 stuck=0.005 trip=0.01
    sensor hall cost=40 stuck=0.005 trip=0.003
    shared magnet sensors=reed,hall stuck=0.0004 trip=0
    installed reed
    """
  opening = Opening {
    designs: 4,
    sensors: 2,
    shared: 1,
    unbeaten: 3,
    limit: "0.001 (1 in 1,000)",
    odds: :one_in,
  }

  with_tool(() => {
    write_file("room.txt", list)
    expect run_command("room.txt --one-in") == CommandResult {
      exit_code: 4,
      stdout: """
        {opening.lines()}

        Recommended:
          miss        needless trip   cost  design
          1 in 2,350  1 in 77.1      65.00  any(reed, hall)  [fewest needless trips and lowest cost]

        Installed today:
          miss      needless trip   cost  design
          1 in 185  1 in 100       25.00  reed  [above the limit, not recommended; defeated by reed, magnet]

        Steps within the limit:
          miss        needless trip  extra  design
          1 in 2,350  1 in 77.1      40.00  any(reed, hall)  [add hall; defeated by magnet]

        Best tradeoffs within the limit:
          miss        needless trip   cost  design
          1 in 2,350  1 in 77.1      65.00  any(reed, hall)

        Best tradeoffs above the limit, not recommended:
          miss       needless trip   cost  design
          1 in 185   1 in 333       40.00  hall
          1 in 96.4  1 in 33,300    65.00  all(reed, hall)

        """,
    }
  })
}

test "--one-in works with --steps, and each column is as wide as its text" with scenarios {
  list = """
    limit 1e-3
    sensor a cost=25 stuck=0.0014 trip=0.002
    sensor b cost=25 stuck=0.0014 trip=0.002
    sensor c cost=25 stuck=0.0014 trip=0.002
    """
  opening = Opening {
    designs: 18,
    sensors: 3,
    unbeaten: 15,
    limit: "0.001 (1 in 1,000)",
    odds: :one_in,
  }

  with_tool(() => {
    expect run_command("--one-in --steps -", input: list) == CommandResult {
      stdout: """
        {opening.lines()}

        Recommended:
          miss          needless trip   cost  design
          1 in 170,000  1 in 83,400    75.00  majority(a, b, c)  [fewest needless trips]
          1 in 510,000  1 in 250       50.00  any(a, b)  [lowest cost]

        Steps within the limit:
          miss          needless trip  extra  design
          1 in 510,000  1 in 250       50.00  any(a, b)  [add a, b]
          1 in 170,000  1 in 83,400    75.00  majority(a, b, c)  [add a, b, c]

        Best tradeoffs within the limit:
          miss              needless trip   cost  design
          1 in 364,000,000  1 in 167       75.00  any(a, b, c)
          1 in 510,000      1 in 250       50.00  any(a, b)  [and 2 with the same odds]
          1 in 255,000      1 in 499       75.00  any(a, all(b, c))  [and 2 with the same odds]
          1 in 170,000      1 in 83,400    75.00  majority(a, b, c)

        Best tradeoffs above the limit, not recommended:
          miss      needless trip      cost  design
          1 in 713  1 in 125,000      75.00  all(a, any(b, c))  [and 2 with the same odds]
          1 in 357  1 in 250,000      50.00  all(a, b)  [and 2 with the same odds]
          1 in 238  1 in 125,000,000  75.00  all(a, b, c)

        """,
    }
  })
}

test "--one-in works with --all, and keeps the code 1" with scenarios {
  list = """
    limit 3e-7
    sensor reed cost=25 stuck=0.004 trip=0.01
    sensor latch cost=120 stuck=0.005 trip=0.003
    """
  opening = Opening {
    designs: 4,
    sensors: 2,
    unbeaten: 4,
    limit: "0.0000003 (1 in 3,330,000)",
    odds: :one_in,
  }

  with_tool(() => {
    expect run_command("- --all --one-in", input: list) == CommandResult {
      exit_code: 1,
      stdout: """
        {opening.lines()}

        Nothing is recommended: every design is above the limit.

        Best tradeoffs above the limit, not recommended:
          miss         needless trip    cost  design
          1 in 50,000  1 in 77.1      145.00  any(reed, latch)
          1 in 250     1 in 100        25.00  reed
          1 in 200     1 in 333       120.00  latch
          1 in 111     1 in 33,300    145.00  all(reed, latch)

        """,
    }
  })
}

test "--one-in with --exact is a mistake in the options, and --help lists it" with scenarios {
  with_tool(() => {
    expect run_command(each("door --one-in --exact", "--exact --all --one-in absent"))
      == refusal("--one-in and --exact can't be given together (see --help)")
    expect run_command("--help").stdout.contains("\n  --one-in  write the odds as \"1 in N\"\n")
  })
}

test "1 in N isn't a chance in the list, even with --one-in" with scenarios {
  list = each("limit 1 in 333\n{good_and_cheap}", "limit 1\nsensor a cost=1 trip=0 stuck=1 in 333")
  with_tool(() => {
    run = run_command("- --one-in", input: list)
    expect run.exit_code == 2 and run.stdout == ""
    expect run == run_command("-", input: list)
  })
}
