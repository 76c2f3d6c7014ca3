// These tests run the real main on a simulated machine. Those of the command itself are here, and
// each feature has a file in features/.
import server/scenarios { CommandResult, run_command }

const swap_file = """
  class-in 2m
  speed 128M
  host a 1G
  host b 1G
  machine x 1G a -> b in-use
  machine y 1G b -> a
  """

// The disk has that lab, in a file called swap.
pub fn with_tool(scene: fn()) {
  scenarios.run(main, autostart: false, files: [("swap", swap_file)], scene)
}

// Checks all that a run prints, given the lab file on standard input.
pub fn check_run(input: Str, options: Str, exit_code: u8, stdout: Str) {
  with_tool(() => {
    expect run_command("- {options}", input: input) == CommandResult { exit_code, stdout }
  })
}

test "prints the waves" with scenarios {
  stdout = """
     0:00  wave 1
             suspend y (1G) on b
     0:01  wave 2
             move x (1G, in use) a -> b
     0:10  wave 3
             move y (1G) b -> a

    Placed 2 of 2 machines before class. Ended at 0:19, with 0 of 102 messages lost.

    """

  with_tool(() => {
    expect run_command("swap --max-delay 1ms") == CommandResult { stdout }
  })
}

test "says where each unplaced machine is, and why" with scenarios {
  (input, options, line) = each(
    (
      "{swap_file}",
      "--stop-at 5s",
      "y (1G) is running on b: the plan was stopped before it was placed on a",
    ),
    (
      swap_file.replace("2m", "9s"),
      "",
      "y (1G) is running on b: time ran short before it was placed on a",
    ),
    (
      "{swap_file} in-use",
      "",
      "y (1G, in use) is running on b: no way was found to make room on a",
    ),
    (swap_file.replace("b -> a", "b"), "", "x (1G, in use) is running on a: b is overbooked by 1G"),
    ("{swap_file}", "--crash b@5s", "x (1G, in use) is running on a: b is down"),
    ("{swap_file}", "--crash b@5s", "y (1G) is unavailable on b: b is down"),
    (
      "{swap_file}",
      "--crash b@9002ms",
      "x (1G, in use) is paused on a: b hasn't answered its handover",
    ),
    ("{swap_file}", "--crash a@15s", "y (1G) is suspended on b: a is down"),
    (
      swap_file.replace("2m", "25s"),
      "--crash a@17s+1s",
      "y (1G) is running on a: it wasn't ready until after class began",
    ),
  )

  with_tool(() => {
    ran = run_command("- --max-delay 1ms {options}", input: input)
    expect ran.stdout.lines().has("  {line}") and ran.exit_code == 1
  })
}

test "each fault option reaches the simulation" with scenarios {
  conditions = Conditions { loss: 10, confirmation_loss: 20, duplicates: 30, max_delay: 2s }
  outages: List<Outage> = [Outage { host: 1, at: 5s, length: 3s }, Outage { host: 0, at: 20s }]
  seed = each(1, 7, -7)
  scenario = Scenario { seed, conditions, outages, stop_at: 25s }
  expected = report.of(simulation.run(lab_file.parse(swap_file), scenario)).text()
  faults = "--lose 10 --lose-confirmations 20 --duplicate 30 --max-delay 2s --seed={seed}"
  with_tool(() => {
    expect run_command("swap {faults} --crash b@5s+3s --crash a@20s --stop-at 25s").stdout
      == expected
  })
}

test "another seed gives another run" with scenarios {
  with_tool(() => {
    runs = [1, 1, 2].map(seed => run_command("swap --lose 30 --seed {seed}").stdout)
    expect runs[0] == runs[1] and runs[0] != runs[2]
  })
}

test "an empty lab has nothing to do" with scenarios {
  stdout = "Placed 0 of 0 machines before class. Ended at 0:00, with 0 of 0 messages lost.\n"
  with_tool(() => {
    expect run_command("-", input: "class-in 0s\nspeed 1M") == CommandResult { stdout }
  })
}

test "refuses bad input with exit code 2" with scenarios {
  (arguments, message) = each(
    ("missing", "\"missing\": no such file or folder"),
    ("-", "line 1: expected host NAME SIZE [transfers COUNT]"),
    ("swap --crash c@1s", "--crash c@1s: no host is called c"),
    ("swap --crash a", "--crash a: expected HOST@TIME or HOST@TIME+LENGTH"),
    ("swap --crash a@1s+-1s", "--crash a@1s+-1s: expected HOST@TIME or HOST@TIME+LENGTH"),
  )

  with_tool(() => {
    expect run_command(arguments, input: "host")
      == CommandResult { exit_code: 2, stderr: "reshuffle: {message}\n" }
  })
}

test "refuses a lab whose machines don't fit where they are" with scenarios {
  input = """
    class-in 5m
    speed 100M
    host a 4G
    machine x 3G a
    machine y 1536M a
    """

  stderr = "reshuffle: line 5: y overfills a by 512M\n"
  with_tool(() => {
    expect run_command("-", input: input) == CommandResult { exit_code: 2, stderr }
  })
}

test "refuses an option that's out of range" with scenarios {
  option = each("--lose 101", "--max-delay 0s", "--stop-at=-1s")
  with_tool(() => { expect run_command("swap {option}").exit_code == 2 })
}
