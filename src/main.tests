// These tests run the real main on a simulated machine.
import server/scenarios { CommandResult, run_command, start_command }

const good_and_cheap = """
  sensor good cost=1200 stuck=0.01 trip=0.01
  sensor cheap cost=1.50 stuck=0.1 trip=0.1
  """

fn with_tool(scene: fn()) {
  files: [(Str, [u8])] = [
    ("door", "limit 0.1\n{good_and_cheap}"),
    ("wired", "limit 0.01\n{good_and_cheap}\ninstalled cheap"),
    ("binary", [0xff]),
  ]
  scenarios.run(main, autostart: false, files: files, scene)
}

test "the report recommends, and lists the tradeoffs on each side of the limit" with scenarios {
  with_tool(() => {
    expect run_command("door") == CommandResult {
      stdout: """
        4 distinct designs from 2 sensors, 3 unbeaten on both odds.
        The limit for missed openings is 0.1.
        Odds are rounded up to 6 figures.

        Recommended:
          miss        needless trip      cost  design
          1.00000e-2  1.00000e-2     1,200.00  good  [fewest needless trips]
          1.00000e-1  1.00000e-1         1.50  cheap  [lowest cost, but a dearer design beats it]

        Best tradeoffs within the limit:
          miss        needless trip      cost  design
          1.00000e-3  1.09000e-1     1,201.50  any(good, cheap)
          1.00000e-2  1.00000e-2     1,200.00  good

        Best tradeoffs above the limit, not recommended:
          miss        needless trip      cost  design
          1.09000e-1  1.00000e-3     1,201.50  all(good, cheap)

        """,
    }
  })
}

test "if nothing is within the limit, nothing is recommended" with scenarios {
  with_tool(() => {
    expect run_command("-", input: "limit 0.01\nsensor a cost=0 stuck=0.0100000001 trip=0")
      == CommandResult {
        exit_code: 1,
        stdout: """
          1 distinct design from 1 sensor, 1 unbeaten on both odds.
          The limit for missed openings is 0.01.
          Odds are rounded up to 6 figures.

          Nothing is recommended: every design is above the limit.

          Best tradeoffs above the limit, not recommended:
            miss        needless trip  cost  design
            1.00001e-2  0              0.00  a

          """,
      }
  })
}

const twins = "limit 0.1\nsensor a cost=2 stuck=0.1 trip=0.1\nsensor b cost=1 stuck=0.1 trip=0.1"

test "the cheapest of the designs with the same odds stands for them" with scenarios {
  with_tool(() => {
    report = run_command("-", input: twins).stdout
    expect report.contains("1.00  b  [fewest needless trips and lowest cost]\n")
    expect report.contains("1.00  b  [and 1 with the same odds]\n")
    expect not report.contains("2.00  a")
  })
}

test "--ties gives each of them a line" with scenarios {
  with_tool(() => {
    report = run_command("- --ties", input: twins).stdout
    expect report.contains("1.00  b\n  1.00000e-1  1.00000e-1     2.00  a\n")
    expect not report.contains("same odds")
  })
}

test "--all adds the beaten designs, and --exact prints every digit" with scenarios {
  with_tool(() => {
    expect run_command("- --all --exact", input: "limit 5%\n{good_and_cheap}") == CommandResult {
      stdout: """
        4 distinct designs from 2 sensors, 3 unbeaten on both odds.
        The limit for missed openings is 0.05.
        Odds are exact.

        Recommended:
          miss  needless trip      cost  design
          0.01  0.01           1,200.00  good  [fewest needless trips and lowest cost]

        Best tradeoffs within the limit:
          miss   needless trip      cost  design
          0.001  0.109          1,201.50  any(good, cheap)
          0.01   0.01           1,200.00  good

        Best tradeoffs above the limit, not recommended:
          miss   needless trip      cost  design
          0.109  0.001          1,201.50  all(good, cheap)

        Beaten designs above the limit, not recommended:
          miss  needless trip  cost  design
          0.1   0.1            1.50  cheap

        """,
    }
  })
}

fn refusal(message: Str) -> CommandResult {
  CommandResult { exit_code: 2, stderr: "switches: {message}\n" }
}

test "bad input gets a message and no report" with scenarios {
  with_tool(() => {
    expect run_command("absent") == refusal("absent: no such file or folder")
    expect run_command("binary") == refusal("binary: the list isn't UTF-8 text")
    expect run_command("-", input: "") == refusal("-: no sensors are listed")
    expect run_command("-", input: "limit 0.1\n\nsensor a cost=1 stuck=0.1")
      == refusal("-: line 3: the field trip is missing")
    expect run_command("-", input: "sensor a\u{fe0f}")
      == refusal("-: line 1: a name can't have the invisible character U+fe0f")
    expect run_command("").exit_code == 2
    expect run_command("--help").stdout.contains("usage")
  })
}

test "output that's lost to a closed pipe gets a message, and the code 3" with scenarios {
  arguments = each("door", "wired", "--help")
  with_tool(() => {
    tool = start_command(arguments)
    tool.close_output()
    expect tool.wait_for_exit(1s) == 3
    expect tool.stderr().starts_with("switches: the output is incomplete: ")
  })
}

// Returns the table with this title, or none if the report hasn't one.
fn table_in(report: Str, title: Str) -> Text? {
  (_, rest) = report.cut_text("\n{title}:\n")
  (try rest).cut_text("\n\n").0
}

test "today's wiring is rated, and spelt as --all spells it" with scenarios {
  with_tool(() => {
    run = run_command(
      "- --exact",
      input: "limit 0.2\n{good_and_cheap}\ninstalled majority(cheap, good)",
    )
    expect run.exit_code == 0
    expect table_in(run.stdout, "Installed today") == """
        miss   needless trip      cost  design
        0.109  0.001          1,201.50  all(good, cheap)  [within the limit; defeated by good, cheap]
      """
  })
}

test "the code is 4 if today's wiring is above the limit, unless every design is" with scenarios {
  (limit, exit_code) = each(("0.1", 0), ("0.0{"9".repeat(60)}", 4), ("0.001", 4), ("0.0009", 1))
  with_tool(() => {
    run = run_command("-", input: "limit {limit}\n{good_and_cheap}\ninstalled cheap")
    expect run.exit_code == exit_code
    expect run.stdout.contains("cheap  [within the limit") == (exit_code == 0)
    expect run.stdout.contains("cheap  [above the limit, not recommended") == (exit_code != 0)
  })
}

test "a mistake in the formula gets a message with its line, and no report" with scenarios {
  (formula, message) = each(
    ("", "expected a formula after installed, as in: installed any(reed, hall)"),
    ("both(good, cheap)", "a vote is any, all or majority, not both"),
    ("any(good)", "the vote any needs two or more inputs"),
    ("any(good, cheap", "the formula's brackets don't balance"),
    ("any(good, )", "expected a sensor or a vote, but found \")\""),
    ("good cheap", "expected the formula to end, but found cheap"),
    ("any(good cheap)", "expected a comma or a closing bracket, but found \"cheap)\""),
    ("any(good, best)", "no sensor above this line is named best"),
    ("any(good, good)", "the sensor good is listed twice"),
  )
  with_tool(() => {
    expect run_command("-", input: "limit 0.1\n{good_and_cheap}\ninstalled {formula}")
      == refusal("-: line 4: {message}")
  })
}

test "the faults that defeat today's wiring are named in the order of their lines" with scenarios {
  room = """
    limit 1
    sensor a cost=1 stuck=0.1 trip=0
    shared early sensors=a stuck=0.1 trip=0
    sensor B cost=1 stuck=0.1 trip=0
    sensor sound cost=1 stuck=0 trip=0.1
    shared shaking sensors=a,b,sound stuck=0 trip=0.1
    """
  (formula, row) = each(
    ("all(sound, b, a)", "all(a, B, sound)  [within the limit; defeated by a, early, B, late]"),
    ("majority(a, b, sound)", "majority(a, B, sound)  [within the limit; defeated by late]"),
    ("any(a, any(b, sound))", "any(a, B, sound)  [within the limit]"),
    ("sound", "sound  [within the limit]"),
  )
  with_tool(() => {
    list = "{room}\ninstalled {formula}\nshared late sensors=a,b stuck=1e-99 trip=0"
    expect run_command("-", input: list).stdout.contains("  {row}\n")
  })
}
