// The command's options, exit codes and refusals. What a report says is tested in tables.tests, and
// how it's written in report.tests.

import server/scenarios { CommandResult, run_command, start_command }
import ./fixtures { good_and_cheap, two_sensors }

// Runs a scene in which `run_command` starts the real main on a simulated machine.
pub fn with_tool(scene: fn()) {
  files: [(Str, [u8])] = [
    ("door", "limit 0.1\n{good_and_cheap}"),
    ("wired", "limit 0.01\n{good_and_cheap}\ninstalled cheap"),
    ("binary", [0xff]),
  ]
  scenarios.run(main, autostart: false, files: files, scene)
}

// ---- Options ----

test "a file has to be named, and --help says how" with scenarios {
  with_tool(() => {
    expect run_command("").exit_code == 2
    expect run_command("--help").stdout.contains("usage")
  })
}

// ---- Exit codes ----

test "the code is 4 if today's wiring is above the limit, unless every design is" with scenarios {
  (limit, exit_code) = each(("0.1", 0), ("0.0{"9".repeat(60)}", 4), ("0.001", 4), ("0.0009", 1))
  with_tool(() => {
    run = run_command("-", input: "limit {limit}\n{good_and_cheap}\ninstalled cheap")
    expect run.exit_code == exit_code
    expect run.stdout.contains("cheap  [within the limit") == (exit_code == 0)
    expect run.stdout.contains("cheap  [above the limit, not recommended") == (exit_code != 0)
  })
}

test "output that's lost to a closed pipe gets a message, and the code 3" with scenarios {
  arguments = each("door", "wired", "--help")
  with_tool(() => {
    tool = start_command(arguments)
    tool.close_output()
    expect tool.wait_for_exit(1s) == 3
    expect tool.stderr().starts_with("switches: the output is incomplete: ")
  })
}

// ---- Refusals, which all have the code 2 ----

pub fn refusal(message: Str) -> CommandResult {
  CommandResult { exit_code: 2, stderr: "switches: {message}\n" }
}

test "bad input gets a message and no report" with scenarios {
  with_tool(() => {
    expect run_command("absent") == refusal("absent: no such file or folder")
    expect run_command("binary") == refusal("binary: the list isn't UTF-8 text")
    expect run_command("-", input: "") == refusal("-: no sensors are listed")
    expect run_command("-", input: two_sensors)
      == refusal("-: the limit for missed openings is missing, as in: limit 1e-4")
    expect run_command("-", input: "limit 0.1\n\nsensor a cost=1 stuck=0.1")
      == refusal("-: line 3: the field trip is missing")
    expect run_command("-", input: "sensor a\u{fe0f}")
      == refusal("-: line 1: a name can't have the invisible character U+fe0f")
  })
}

test "a mistake in a line gets a message with its number, and no report" with scenarios {
  (line, message) = each(
    ("senser b", "a line begins with limit, sensor, shared or installed, not senser"),
    ("limit 0.2", "the limit is given twice"),
    ("installed reed", "the installed wiring is given twice"),
    ("sensor b/c", "expected a name made of letters, digits, - and _, but found b/c"),
    ("sensor b cost=1 cost=2", "the field cost is given twice"),
    ("sensor b cost=-1", "\"-1\" isn't a cost of 0 or more with up to two decimals, such as 24.50"),
    ("sensor b cost=92233720368547758.07", "the costs are too large to add up"),
  )
  with_tool(() => {
    expect run_command("-", input: "limit 0.1\n{two_sensors}\ninstalled hall\n{line}")
      == refusal("-: line 5: {message}")
  })
}

test "a seventh sensor is refused" with scenarios {
  sensors = List.filled_by(7, at => "sensor s{at + 1} cost=1 stuck=0.01 trip=0.01\n")
  with_tool(() => {
    expect run_command("-", input: "limit 0.1\n{sensors.join("")}")
      == refusal("-: line 8: there can't be more than 6 sensors")
  })
}

test "a comment that runs on past a lone CR is refused" with scenarios {
  list = """
    limit 0.1
    sensor reed cost=25 stuck=0.01 trip=0.002
    # new\rshared magnet sensors=reed stuck=0.5 trip=0
    """
  with_tool(() => {
    expect run_command("-", input: list)
      == refusal("-: line 3: a comment runs on past a line break that isn't LF or CR LF")
  })
}

test "chances that add up to a hair more than 1 are refused" with scenarios {
  with_tool(() => {
    expect run_command("-", input: "limit 0.1\nsensor reed cost=25 stuck=0.7 trip=30.0000001%\n")
      == refusal("-: line 2: stuck and trip add up to more than 1, but they never happen at once")
  })
}

test "an exponent that has lost its minus sign is refused" with scenarios {
  with_tool(() => {
    expect run_command("-", input: "limit 0.01e1\nsensor reed cost=25 stuck=0.01 trip=0.00E+00\n")
      == refusal("-: line 1: \"0.01e1\" isn't a chance from 0 to 1, such as 0.002, 2e-3 or 0.2%")
  })
}

test "a Turkish name that's listed again in capitals is already taken" with scenarios {
  rates = "stuck=0.01 trip=0.002"
  with_tool(() => {
    expect run_command(
      "-",
      input: "limit 1e-3\nsensor kapı cost=25 {rates}\nsensor KAPI cost=25 {rates}\n",
    ) == refusal("-: line 3: the name KAPI is already taken")

    for name in ["İPEK", "I\u{307}PEK"] {
      list =
        "limit 0.1\nsensor ipek cost=25 {rates}\nshared {name} sensors=ipek stuck=0.01 trip=0\n"
      expect run_command("-", input: list)
        == refusal("-: line 3: the name \"{name}\" is already taken")
    }
  })
}

test "a name that's only an accent gets a message with its line, and no report" with scenarios {
  list = """
    limit 0.1
    sensor reed cost=25 stuck=0.01 trip=0.002
    shared \u{301} sensors=reed stuck=0.01 trip=0
    """
  with_tool(() => {
    expect run_command("-", input: list)
      == refusal("-: line 3: a name can't begin with the accent U+0301")
  })
}

test "a mistake in the formula gets a message with its line, and no report" with scenarios {
  (formula, message) = each(
    ("", "expected a formula after installed, as in: installed any(reed, hall)"),
    ("both(good, cheap)", "a vote is any, all or majority, not both"),
    ("any(good)", "the vote any needs two or more inputs"),
    ("any(good, cheap", "the formula's brackets don't balance"),
    ("any(good, )", "expected a sensor or a vote, but found \")\""),
    ("good cheap", "expected the formula to end, but found cheap"),
    ("any(good cheap)", "expected a comma or a closing bracket, but found \"cheap)\""),
    ("any(good, best)", "no sensor above this line is named best"),
    ("any(good, good)", "the sensor good is listed twice"),
  )
  with_tool(() => {
    expect run_command("-", input: "limit 0.1\n{good_and_cheap}\ninstalled {formula}")
      == refusal("-: line 4: {message}")
  })
}

test "a formula with a repeated sensor or leftover text gets no report" with scenarios {
  sensors = "limit 1e-3\n{two_sensors}\nsensor latch cost=120 stuck=0.002 trip=1%"
  with_tool(() => {
    expect run_command("-", input: "{sensors}\ninstalled any(all(reed, hall), all(reed, latch))")
      == refusal("-: line 5: the sensor reed is listed twice")
    expect run_command("-", input: "{sensors}\ninstalled any(reed, hall) latch")
      == refusal("-: line 5: expected the formula to end, but found latch")
  })
}
