// These tests run the real main on a simulated machine.
import server/scenarios { CommandResult, run_command }

const swap = """
  class-in 2m
  speed 128M
  host a 1G
  host b 1G
  machine x 1G a -> b in-use
  machine y 1G b -> a
  """

fn with_tool(scene: fn()) {
  scenarios.run(main, autostart: false, files: [("swap", swap)], scene)
}

// Checks all that a run prints, given the lab file on standard input.
fn check_run(input: Str, options: Str, exit_code: u8, stdout: Str) {
  with_tool(() => {
    expect run_command("- {options}", input: input) == CommandResult { exit_code, stdout }
  })
}

test "prints the waves" with scenarios {
  stdout = """
     0:00  wave 1
             suspend y (1G) on b
     0:01  wave 2
             move x (1G, in use) a -> b
     0:10  wave 3
             move y (1G) b -> a

    Placed 2 of 2 machines before class. Ended at 0:19, with 0 of 102 messages lost.

    """

  with_tool(() => {
    expect run_command("swap --max-delay 1ms") == CommandResult { stdout }
  })
}

test "prints a crash, and the plans that follow it" with scenarios {
  timeline = """
     0:00  wave 1
             suspend y (1G) on b
     0:01  wave 2
             move x (1G, in use) a -> b
     0:05  a crashes
     0:16  a isn't answering
     0:16  aborted: move x (1G, in use) a -> b
     0:17  new plan
     0:17  wave 3
             resume y (1G) on b
     0:35  a restarts
     0:36  a is answering again
     0:37  new plan
     0:37  wave 4
             suspend y (1G) on b
     0:38  wave 5
             move x (1G, in use) a -> b
     0:47  wave 6
             move y (1G) b -> a
    """

  with_tool(() => {
    ran = run_command("swap --max-delay 1ms --crash a@5s+30500ms")
    expect ran.stdout.cut_text("\n\n").0 == timeline and ran.exit_code == 0
  })
}

test "says where each unplaced machine is, and why" with scenarios {
  (input, options, line) = each(
    (
      "{swap}",
      "--stop-at 5s",
      "y (1G) is running on b: the plan was stopped before it was placed on a",
    ),
    (
      swap.replace("2m", "9s"),
      "",
      "y (1G) is running on b: time ran short before it was placed on a",
    ),
    ("{swap} in-use", "", "y (1G, in use) is running on b: no way was found to make room on a"),
    (swap.replace("b -> a", "b"), "", "x (1G, in use) is running on a: b is overbooked by 1G"),
    ("{swap}", "--crash b@5s", "x (1G, in use) is running on a: b is down"),
    ("{swap}", "--crash b@5s", "y (1G) is unavailable on b: b is down"),
    ("{swap}", "--crash b@9002ms", "x (1G, in use) is paused on a: b hasn't answered its handover"),
    ("{swap}", "--crash a@15s", "y (1G) is suspended on b: a is down"),
    (
      swap.replace("2m", "25s"),
      "--crash a@17s+1s",
      "y (1G) is running on a: it wasn't ready until after class began",
    ),
  )

  with_tool(() => {
    ran = run_command("- --max-delay 1ms {options}", input: input)
    expect ran.stdout.lines().has("  {line}") and ran.exit_code == 1
  })
}

test "lists the orders whose confirmations vanished" with scenarios {
  ending = """
    Not confirmed by every host, so memory may still be held:
      wave 1: suspend y (1G) on b

    """

  options = each("--lose-confirmations 100", "--lose 100")
  with_tool(() => {
    expect run_command("swap {options}").stdout.ends_with(ending)
  })
}

test "prints an order whose confirmation is overdue" with scenarios {
  with_tool(() => {
    expect run_command("swap --lose-confirmations 100").stdout
      .lines()
      .has(" 1:01  overdue: suspend y (1G) on b")
  })
}

test "each fault option reaches the simulation" with scenarios {
  conditions = Conditions { loss: 10, confirmation_loss: 20, duplicates: 30, max_delay: 2s }
  outages: List<Outage> = [Outage { host: 1, at: 5s, length: 3s }, Outage { host: 0, at: 20s }]
  seed = each(1, 7, -7)
  scenario = Scenario { seed, conditions, outages, stop_at: 25s }
  expected = report.of(simulation.run(lab_file.parse(swap), scenario)).text()
  faults = "--lose 10 --lose-confirmations 20 --duplicate 30 --max-delay 2s --seed={seed}"
  with_tool(() => {
    expect run_command("swap {faults} --crash b@5s+3s --crash a@20s --stop-at 25s").stdout
      == expected
  })
}

test "another seed gives another run" with scenarios {
  with_tool(() => {
    runs = [1, 1, 2].map(seed => run_command("swap --lose 30 --seed {seed}").stdout)
    expect runs[0] == runs[1] and runs[0] != runs[2]
  })
}

test "an empty lab has nothing to do" with scenarios {
  stdout = "Placed 0 of 0 machines before class. Ended at 0:00, with 0 of 0 messages lost.\n"
  with_tool(() => {
    expect run_command("-", input: "class-in 0s\nspeed 1M") == CommandResult { stdout }
  })
}

test "refuses bad input with exit code 2" with scenarios {
  (arguments, message) = each(
    ("missing", "\"missing\": no such file or folder"),
    ("-", "line 1: expected host NAME SIZE [transfers COUNT]"),
    ("swap --crash c@1s", "--crash c@1s: no host is called c"),
    ("swap --crash a", "--crash a: expected HOST@TIME or HOST@TIME+LENGTH"),
    ("swap --crash a@1s+-1s", "--crash a@1s+-1s: expected HOST@TIME or HOST@TIME+LENGTH"),
  )

  with_tool(() => {
    expect run_command(arguments, input: "host")
      == CommandResult { exit_code: 2, stderr: "reshuffle: {message}\n" }
  })
}

test "refuses an option that's out of range" with scenarios {
  option = each("--lose 101", "--max-delay 0s", "--stop-at=-1s")
  with_tool(() => { expect run_command("swap {option}").exit_code == 2 })
}

const slow_swap = """
  class-in 10m
  speed 100M
  host a 4G
  host b 4G
  machine x 4G a -> b
  machine y 4G b -> a
  """

test "a stop waits for a silent host, and resumes its machine when it's back" with scenarios {
  stdout = """
     0:00  wave 1
             suspend y (4G) on b
     0:01  wave 2
             move x (4G) a -> b
     0:04  b crashes
     0:05  the technician stops the plan
     0:06  aborted: move x (4G) a -> b
     0:15  b isn't answering
     0:24  b restarts
     0:24  b is answering again
     0:25  new plan
     0:25  wave 3
             resume y (4G) on b

    Placed 0 of 2 machines before class. Ended at 0:26, with 0 of 74 messages lost.
    Not placed:
      x (4G) is running on a: the plan was stopped before it was placed on b
      y (4G) is running on b: the plan was stopped before it was placed on a

    """

  check_run(slow_swap, "--stop-at 5s --crash b@4s+20s", exit_code: 1, stdout)
}

test "a stop waits until class for a dead host that has a suspended machine" with scenarios {
  stdout = """
     0:00  wave 1
             suspend y (4G) on b
     0:01  wave 2
             move x (4G) a -> b
     0:04  b crashes
     0:05  the technician stops the plan
     0:06  aborted: move x (4G) a -> b
     0:15  b isn't answering
    10:00  class begins

    Placed 0 of 2 machines before class. Ended at 10:01, with 0 of 1,219 messages lost.
    Not placed:
      x (4G) is running on a: b is down
      y (4G) is unavailable on b: b is down
    Not confirmed by every host, so memory may still be held:
      wave 2: move x (4G) a -> b

    """

  check_run(slow_swap, "--stop-at 5s --crash b@4s", exit_code: 1, stdout)
}

test "a stop doesn't wait for a dead host once nothing is suspended" with scenarios {
  stdout = """
     0:00  wave 1
             suspend y (4G) on b
     0:01  wave 2
             move x (4G) a -> b
     0:04  a crashes
     0:05  the technician stops the plan
     0:06  aborted: move x (4G) a -> b
     0:15  a isn't answering
     0:15  new plan
     0:15  wave 3
             resume y (4G) on b

    Placed 0 of 2 machines before class. Ended at 0:16, with 0 of 55 messages lost.
    Not placed:
      x (4G) is unavailable on a: a is down
      y (4G) is running on b: a is down
    Not confirmed by every host, so memory may still be held:
      wave 2: move x (4G) a -> b

    """

  check_run(slow_swap, "--stop-at 5s --crash a@4s", exit_code: 1, stdout)
}

test "a stop waits until class to hear how a suspension ended" with scenarios {
  stdout = """
     0:00  wave 1
             suspend y (4G) on b
     0:05  the technician stops the plan
    10:00  class begins

    Placed 0 of 2 machines before class. Ended at 10:01, with 601 of 2,407 messages lost.
    Not placed:
      x (4G) is running on a: the plan was stopped before it was placed on b
      y (4G) is suspended on b: the plan was stopped before it was placed on a
    Not confirmed by every host, so memory may still be held:
      wave 1: suspend y (4G) on b

    """

  check_run(slow_swap, "--stop-at 5s --lose-confirmations 100", exit_code: 1, stdout)
}

test "an overdue order is reported as missing answers" with scenarios {
  stdout = """
     0:00  wave 1
             suspend y (4G) on b
     1:01  overdue: suspend y (4G) on b
    10:00  class begins

    Placed 0 of 2 machines before class. Ended at 11:00, with 660 of 2,643 messages lost.
    Not placed:
      x (4G) is running on a: answers went missing before it was placed on b
      y (4G) is suspended on b: answers went missing before it was placed on a
    Not confirmed by every host, so memory may still be held:
      wave 1: suspend y (4G) on b

    """

  check_run(slow_swap, "--lose-confirmations 100", exit_code: 1, stdout)
}

const two_moves = """
  class-in 10m
  speed 100M
  transfers 1
  host a 4G
  host b 4G
  host c 4G
  host d 4G
  machine x 4G a -> b
  machine y 2G c -> d
  """

test "hosts that are up but aren't answering are reported as missing answers" with scenarios {
  stdout = """
     0:00  wave 1
             move x (4G) a -> b
     0:10  a isn't answering
     0:10  b isn't answering
     0:10  c isn't answering
     0:10  d isn't answering
    10:00  class begins

    Placed 0 of 2 machines before class. Ended at 10:01, with 3,602 of 3,602 messages lost.
    Not placed:
      x (4G) is running on a: answers went missing before it was placed on b
      y (2G) is running on c: answers went missing before it was placed on d
    Not confirmed by every host, so memory may still be held:
      wave 1: move x (4G) a -> b

    """

  check_run(two_moves, "--lose 100", exit_code: 1, stdout)
}

test "a silent host that's really down isn't reported as missing answers" with scenarios {
  input = two_moves.replace("10m", "50s") + "\nhost e 4G"
  stdout = """
     0:00  wave 1
             move x (4G) a -> b
     0:00  e crashes
     0:11  e isn't answering
     0:50  class begins

    Placed 1 of 2 machines before class. Ended at 0:51, with 0 of 338 messages lost.
    Not placed:
      y (2G) is running on c: time ran short before it was placed on d

    """

  check_run(input, "--crash e@0s", exit_code: 1, stdout)
}

test "a dead host's overdue order doesn't hold up the circles on other hosts" with scenarios {
  input = """
    class-in 10m
    speed 100M
    host a 4G
    host b 4G
    host c 4G
    host d 4G
    machine x 1G a -> b
    machine y 4G c -> d
    machine z 4G d -> c
    """

  stdout = """
     0:00  wave 1
             move x (1G) a -> b
     1:13  overdue: move x (1G) a -> b
     1:30  b crashes
     1:41  b isn't answering
     1:46  new plan
     1:46  wave 2
             suspend z (4G) on d
     2:47  overdue: suspend z (4G) on d
    10:00  class begins

    Placed 0 of 3 machines before class. Ended at 11:00, with 866 of 5,950 messages lost.
    Not placed:
      x (1G) is unavailable on b: b is down
      y (4G) is running on c: answers went missing before it was placed on d
      z (4G) is suspended on d: answers went missing before it was placed on c
    Not confirmed by every host, so memory may still be held:
      wave 1: move x (1G) a -> b
      wave 2: suspend z (4G) on d

    """

  check_run(input, "--lose-confirmations 100 --crash b@90s", exit_code: 1, stdout)
}

test "a spare machine is counted and listed, but doesn't decide the exit code" with scenarios {
  (other, exit_code) = each(("b", 0), ("a -> b", 1))
  input = "class-in 0s\nspeed 1M\nhost a 2G\nhost b 2G\nmachine s 1G a -> b spare\n"
  with_tool(() => {
    ran = run_command("-", input: "{input}machine x 1G {other}")
    expect ran.exit_code == exit_code and ran.stdout.contains("Placed {1 - exit_code} of 2 ")
    expect ran.stdout.contains(
      "  s (1G, spare) is running on a: time ran short before it was placed on b"
    )
  })
}

test "refuses a spare machine in a team" with scenarios {
  input = """
    class-in 10m
    speed 100M
    host a 4G
    host b 4G
    machine x 4G a -> b in-use
    machine y 4G b -> a spare
    team red x y
    """

  stderr = "reshuffle: line 7: y is spare, so can't be in a team\n"
  with_tool(() => {
    expect run_command("-", input: input) == CommandResult { exit_code: 2, stderr }
  })
}

test "a team gets the room before a greater number of other machines" with scenarios {
  input = """
    class-in 10m
    speed 100M
    host a 8G
    host b 4G
    machine p 2G a -> b
    machine q 2G a -> b
    machine x 4G a -> b
    team red x
    """

  stdout = """
     0:00  wave 1
             move x (4G) a -> b

    Placed 1 of 3 machines before class. Ended at 0:43, with 0 of 223 messages lost.
    Team red is ready.
    Not placed:
      p (2G) is running on a: b is overbooked by 4G
      q (2G) is running on a: b is overbooked by 4G

    """

  check_run(input, "", exit_code: 1, stdout)
}

test "a team that can't be ready holds up no other, and the next outranks all the rest"
    with scenarios {
  input = """
    class-in 50s
    speed 100M
    host a 16G
    host b 16G
    machine p 1G a -> b
    machine q 1G a -> b
    machine u 4G a -> b
    machine v 4G a -> b
    machine w 1G b
    machine x 4G a -> b
    team red u v w
    team blue x
    team green p
    team gold q
    """

  stdout = """
     0:00  wave 1
             move x (4G) a -> b

    Placed 2 of 6 machines before class. Ended at 0:43, with 0 of 223 messages lost.
    Team red isn't ready: 1 of 3 placed.
    Team blue is ready.
    Team green isn't ready: 0 of 1 placed.
    Team gold isn't ready: 0 of 1 placed.
    Not placed:
      p (1G) is running on a: time ran short before it was placed on b
      q (1G) is running on a: time ran short before it was placed on b
      u (4G) is running on a: time ran short before it was placed on b
      v (4G) is running on a: time ran short before it was placed on b

    """

  check_run(input, "", exit_code: 1, stdout)
}

test "a spare machine that made way for a team is got running during class" with scenarios {
  input = """
    class-in 50s
    speed 100M
    host a 4G
    host b 4G
    machine x 4G a -> b in-use
    machine y 4G b -> a spare
    team red x
    """

  stdout = """
     0:00  wave 1
             suspend y (4G, spare) on b
     0:01  wave 2
             move x (4G, in use) a -> b
     0:44  new plan
     0:44  wave 3
             move y (4G, spare) b -> a
     0:50  class begins

    Placed 1 of 2 machines before class. Ended at 1:26, with 0 of 441 messages lost.
    Team red is ready.
    Not placed:
      y (4G, spare) is running on a: it wasn't ready until after class began

    """

  check_run(input, "", exit_code: 0, stdout)
}

test "a spare machine that should stay is left parked for a team" with scenarios {
  input = """
    class-in 10m
    speed 100M
    host a 4G
    host b 4G
    machine x 4G a -> b in-use
    machine s 4G b spare
    team red x
    """

  stdout = """
     0:00  wave 1
             suspend s (4G, spare) on b
     0:01  wave 2
             move x (4G, in use) a -> b
     0:44  wave 3
             park s (4G, spare) b -> a

    Placed 1 of 2 machines before class. Ended at 1:26, with 0 of 441 messages lost.
    Team red is ready.
    Not placed:
      s (4G, spare) is running on a: b is overbooked by 4G

    """

  check_run(input, "", exit_code: 0, stdout)
}

const two_teams = """
  class-in 10m
  speed 100M
  host a 2G
  host b 4G
  host c 2G
  machine x 2G a -> b in-use
  machine z 2G c -> b in-use
  machine s 4G b spare
  team red x
  team blue z
  """

test "a spare machine is left suspended if the teams leave it no room" with scenarios {
  stdout = """
     0:00  wave 1
             suspend s (4G, spare) on b
     0:01  wave 2
             move x (2G, in use) a -> b
     0:23  wave 3
             move z (2G, in use) c -> b

    Placed 2 of 3 machines before class. Ended at 0:45, with 0 of 282 messages lost.
    Team red is ready.
    Team blue is ready.
    Not placed:
      s (4G, spare) is suspended on b: b is overbooked by 4G

    """

  check_run(two_teams, "", exit_code: 0, stdout)
}

test "after a stop, nothing is moved for a team or for a spare machine" with scenarios {
  stdout = """
     0:00  wave 1
             suspend s (4G, spare) on b
     0:01  wave 2
             move x (2G, in use) a -> b
     0:23  wave 3
             move z (2G, in use) c -> b
     0:30  the technician stops the plan
     0:31  aborted: move z (2G, in use) c -> b

    Placed 1 of 3 machines before class. Ended at 0:32, with 0 of 206 messages lost.
    Team red is ready.
    Team blue isn't ready: 0 of 1 placed.
    Not placed:
      z (2G, in use) is running on c: the plan was stopped before it was placed on b
      s (4G, spare) is suspended on b: b is overbooked by 4G

    """

  check_run(two_teams, "--stop-at 30s", exit_code: 1, stdout)
}

test "after a crash, a spare machine gives up its room to one that isn't spare" with scenarios {
  input = """
    class-in 10m
    speed 100M
    host a 4G
    host b 8G
    machine x 4G a -> b in-use
    machine y 4G b -> a
    machine s 4G b spare
    team red x y
    """

  stdout = """
     0:00  wave 1
             suspend y (4G) on b
     0:01  wave 2
             move x (4G, in use) a -> b
     0:44  wave 3
             move y (4G) b -> a
     1:00  a crashes
     1:11  a isn't answering
     1:11  aborted: move y (4G) b -> a
     1:12  new plan
     1:12  wave 4
             suspend s (4G, spare) on b
     1:13  wave 5
             resume y (4G) on b
    10:00  class begins

    Placed 1 of 3 machines before class. Ended at 10:01, with 0 of 1,398 messages lost.
    Team red isn't ready: 1 of 2 placed.
    Not placed:
      y (4G) is running on b: a is down
      s (4G, spare) is suspended on b: no way was found to make room on b
    Not confirmed by every host, so memory may still be held:
      wave 3: move y (4G) b -> a

    """

  check_run(input, "--crash a@60s", exit_code: 1, stdout)
}

const parking = """
  class-in 5m
  speed 100M
  host a 4G
  host b 4G
  host c 2G
  machine x 2G a -> b
  machine y 4G b -> a
  """

test "after a login, later lines show the machine in use" with scenarios {
  stdout = """
     0:00  wave 1
             park x (2G) a -> c
     0:23  wave 2
             move y (4G) b -> a
     0:30  a student logs in to x
     1:05  wave 3
             move x (2G, in use) c -> b

    Placed 2 of 2 machines before class. Ended at 1:28, with 0 of 548 messages lost.

    """

  check_run(parking, "--login x@30s", exit_code: 0, stdout)
}

test "logins come last in their instant, in the options' order" with scenarios {
  stdout = """
     0:00  wave 1
             park x (2G) a -> c
     0:00  a student logs in to y
     0:00  a student logs in to x
     0:23  wave 2
             move y (4G, in use) b -> a
     1:05  wave 3
             move x (2G, in use) c -> b

    Placed 2 of 2 machines before class. Ended at 1:28, with 0 of 548 messages lost.

    """

  check_run(parking, "--login y@0s --login x@0s", exit_code: 0, stdout)
}

test "an aborted order and the closing list show an earlier login" with scenarios {
  stdout = """
     0:00  wave 1
             park x (2G) a -> c
     0:23  wave 2
             move y (4G) b -> a
     0:25  a student logs in to y
     0:30  the technician stops the plan
     0:31  aborted: move y (4G, in use) b -> a

    Placed 0 of 2 machines before class. Ended at 0:32, with 0 of 207 messages lost.
    Not placed:
      x (2G) is running on c: the plan was stopped before it was placed on b
      y (4G, in use) is running on b: the plan was stopped before it was placed on a

    """

  check_run(parking, "--login y@25s --stop-at 30s", exit_code: 1, stdout)
}

test "a login fails if its host has just crashed" with scenarios {
  stdout = """
     0:00  wave 1
             park x (2G) a -> c
     0:23  wave 2
             move y (4G) b -> a
     0:30  c crashes
     0:30  a student can't log in to x
     0:35  c restarts
     1:06  wave 3
             move x (2G) c -> b

    Placed 2 of 2 machines before class. Ended at 1:29, with 0 of 553 messages lost.

    """

  check_run(parking, "--login x@30s --crash c@30s+5s", exit_code: 0, stdout)
}

test "a machine that's in use just gets a login's line, and a late login gets none" with scenarios {
  stdout = """
     0:00  wave 1
             park x (2G) a -> c
     0:10  a student logs in to y
     0:23  wave 2
             move y (4G, in use) b -> a
     0:40  a student logs in to y
     1:05  wave 3
             move x (2G) c -> b

    Placed 2 of 2 machines before class. Ended at 1:28, with 0 of 548 messages lost.
    Team red is ready.

    """

  input = "{parking} in-use\nteam red x y"
  check_run(input, "--login x@2m --login y@40s --login y@10s", exit_code: 0, stdout)
}

test "an order that's overdue or never confirmed shows an earlier login" with scenarios {
  with_tool(() => {
    ran = run_command("swap --lose-confirmations 100 --login y@0s")
    expect ran.stdout.lines().filter(line => line.contains("suspend")) == [
      "         suspend y (1G) on b",
      " 1:01  overdue: suspend y (1G, in use) on b",
      "  wave 1: suspend y (1G, in use) on b",
    ]
  })
}

test "refuses a bad login, and says what's wrong with it" with scenarios {
  malformed = "expected MACHINE@TIME, with a time of 0s or more"
  (value, message) = each(
    ("zoya@10s", "no machine is called zoya"),
    ("z@10s", "z is spare, so can't be in use"),
    ("x@-5s", malformed),
    ("x", malformed),
    ("x@", malformed),
    ("@5s", malformed),
    ("x@5s+1s", malformed),
  )

  with_tool(() => {
    expect run_command("- --login {value}", input: "{parking}\nmachine z 1G a spare")
      == CommandResult { exit_code: 2, stderr: "reshuffle: --login {value}: {message}\n" }
  })
}

test "a stop makes a move of the stopped plan, if that's the way to resume a machine"
    with scenarios {
  input = """
    class-in 30m
    speed 100M
    host a 8G
    host b 8G
    host c 8G
    machine p 4G a -> b in-use
    machine q 4G a -> b in-use
    machine r 6G b -> a in-use
    machine s 2G b -> a in-use
    machine t 3G c
    machine u 4G c
    machine v 1G c in-use
    """

  stdout = """
     0:00  wave 1
             suspend u (4G) on c
             suspend t (3G) on c
     0:01  wave 2
             park r (6G, in use) b -> c
     1:05  wave 3
             move p (4G, in use) a -> b
     1:47  wave 4
             move s (2G, in use) b -> a
     2:10  wave 5
             move q (4G, in use) a -> b
     2:53  wave 6
             move r (6G, in use) c -> a
     3:00  the technician stops the plan
     3:01  aborted: move r (6G, in use) c -> a
     3:02  new plan
     3:02  wave 7
             move r (6G, in use) c -> a
     4:05  wave 8
             resume u (4G) on c
             resume t (3G) on c

    Placed 7 of 7 machines before class. Ended at 4:06, with 0 of 1,517 messages lost.

    """

  check_run(input, "--stop-at 3m", exit_code: 0, stdout)
}

const tangle = """
  class-in 30m
  speed 100M
  host a 8G
  host b 8G
  host c 8G
  host d 8G
  machine m0 6G a -> c in-use
  machine m1 1G a -> d in-use
  machine m2 1G a in-use
  machine m3 5G b -> d in-use
  machine m4 2G b -> d
  machine m5 1G b -> c
  machine m6 4G c -> a
  machine m7 3G c -> a in-use
  machine m8 1G c
  machine m9 4G d -> b in-use
  machine m10 4G d -> b in-use
  """

test "after a stop, plans don't take turns undoing each other" with scenarios {
  with_tool(() => {
    stdout = run_command("- --stop-at 135s", input: tangle).stdout
    expect stdout.count("new plan") == 1 and not stdout.contains("is suspended")
  })
}

test "after a stop, the run ends as soon as every machine is running" with scenarios {
  input = """
    class-in 30m
    speed 100M
    host a 8G
    host b 8G transfers 2
    machine p 3G a -> b in-use
    machine q 4G a -> b in-use
    machine r 1G a
    machine s 6G b -> a
    machine t 1G b -> a
    machine u 1G b
    team red t u
    """

  stdout = """
     0:00  wave 1
             suspend s (6G) on b
     0:01  wave 2
             move q (4G, in use) a -> b
     0:44  wave 3
             move t (1G) b -> a
     0:57  wave 4
             move p (3G, in use) a -> b
     1:14  the technician stops the plan
     1:15  aborted: move p (3G, in use) a -> b
     1:16  new plan
     1:16  wave 5
             park r (1G) a -> b
     1:29  wave 6
             park q (4G, in use) b -> a
     2:12  wave 7
             resume s (6G) on b

    Placed 2 of 6 machines before class. Ended at 2:13, with 0 of 700 messages lost.
    Team red is ready.
    Not placed:
      p (3G, in use) is running on a: the plan was stopped before it was placed on b
      q (4G, in use) is running on a: the plan was stopped before it was placed on b
      r (1G) is running on b: the plan was stopped before it was placed on a
      s (6G) is running on b: the plan was stopped before it was placed on a

    """

  check_run(input, "--stop-at 74s", exit_code: 1, stdout)
}

test "a lab is fully placed if detours get stuck, but suspending more would do it" with scenarios {
  stdout = """
     0:00  wave 1
             suspend m6 (4G) on c
             suspend m8 (1G) on c
             suspend m4 (2G) on b
             suspend m5 (1G) on b
     0:01  wave 2
             park m7 (3G, in use) c -> b
     0:33  wave 3
             move m0 (6G, in use) a -> c
             resume m8 (1G) on c
     1:37  wave 4
             move m5 (1G) b -> c
     1:50  wave 5
             move m6 (4G) c -> a
     2:32  wave 6
             suspend m6 (4G) on a
     2:33  wave 7
             park m3 (5G, in use) b -> a
     3:26  wave 8
             move m9 (4G, in use) d -> b
     4:08  wave 9
             move m1 (1G, in use) a -> d
     4:20  wave 10
             move m4 (2G) b -> d
     4:42  wave 11
             park m2 (1G, in use) a -> b
     4:54  wave 12
             move m7 (3G, in use) b -> a
     5:27  wave 13
             park m2 (1G, in use) b -> d
     5:39  wave 14
             move m10 (4G, in use) d -> b
     6:22  wave 15
             suspend m4 (2G) on d
     6:23  wave 16
             move m3 (5G, in use) a -> d
     7:17  wave 17
             move m2 (1G, in use) d -> a
             resume m6 (4G) on a
     7:30  wave 18
             resume m4 (2G) on d

    Placed 11 of 11 machines before class. Ended at 7:31, with 0 of 3,244 messages lost.

    """

  check_run(tangle, "", exit_code: 0, stdout)
}

const ring = """
  speed 100M
  class-in 2m
  host a 4G
  host b 4G
  host c 4G
  host d 4G
  machine p 4G a -> b
  machine q 4G b -> c
  machine r 4G c -> d
  machine s 4G d -> a
  """

test "a ring of full hosts is fully placed if there's time for it as one team" with scenarios {
  stdout = """
     0:00  wave 1
             suspend p (4G) on a
             suspend q (4G) on b
             suspend r (4G) on c
             suspend s (4G) on d
     0:01  wave 2
             move p (4G) a -> b
             move r (4G) c -> d
     0:43  wave 3
             move q (4G) b -> c
             move s (4G) d -> a

    Placed 4 of 4 machines before class. Ended at 1:26, with 0 of 884 messages lost.

    """

  check_run(ring, "", exit_code: 0, stdout)
}

test "a lab's own teams and spare marks don't keep it from being fully placed" with scenarios {
  stdout = """
     0:00  wave 1
             suspend p (4G) on a
             suspend q (4G) on b
             suspend r (4G) on c
             suspend s (4G, spare) on d
     0:01  wave 2
             move p (4G) a -> b
             move r (4G) c -> d
     0:43  wave 3
             move q (4G) b -> c
             move s (4G, spare) d -> a

    Placed 4 of 4 machines before class. Ended at 1:26, with 0 of 884 messages lost.
    Team red is ready.

    """

  check_run(ring.replace("d -> a", "d -> a spare\nteam red p"), "", exit_code: 0, stdout)
}

test "a ring isn't begun with a second less than it's allowed" with scenarios {
  stdout = """
    Placed 0 of 4 machines before class. Ended at 0:00, with 0 of 4 messages lost.
    Not placed:
      p (4G) is running on a: time ran short before it was placed on b
      q (4G) is running on b: time ran short before it was placed on c
      r (4G) is running on c: time ran short before it was placed on d
      s (4G) is running on d: time ran short before it was placed on a

    """

  check_run(ring.replace("2m", "86s"), "", exit_code: 1, stdout)
}

test "after a crash, a suspended machine gets an empty host before one that's running"
    with scenarios {
  input = """
    speed 100M
    class-in 30m
    host a 4G
    host b 1G
    host c 5G
    host d 4G
    host e 4G
    machine p 1G e -> a
    machine q 1G c -> a
    machine r 4G d -> c
    machine s 4G c -> d
    machine t 4G a -> e
    """

  stdout = """
     0:00  wave 1
             suspend r (4G) on d
             park p (1G) e -> b
     0:12  wave 2
             move s (4G) c -> d
             move t (4G) a -> e
     0:55  wave 3
             move q (1G) c -> a
     1:00  c crashes
     1:11  c isn't answering
     1:11  aborted: move q (1G) c -> a
     1:12  new plan
     1:12  wave 4
             park r (4G) d -> a
    30:00  class begins

    Placed 2 of 5 machines before class. Ended at 30:01, with 0 of 9,490 messages lost.
    Not placed:
      p (1G) is running on b: no way was found to make room on a
      q (1G) is unavailable on c: c is down
      r (4G) is running on a: c is down
    Not confirmed by every host, so memory may still be held:
      wave 3: move q (1G) c -> a

    """

  check_run(input, "--crash c@1m", exit_code: 1, stdout)
}

const parks_a_stayer = """
  speed 100M
  class-in 99s
  host a 10G
  host b 2G transfers 2
  host c 8G
  machine m0 3G a -> c in-use
  machine m1 1G a in-use
  machine m2 1G a in-use
  machine m3 4G a in-use
  machine m4 2G b in-use
  machine m5 3G c in-use
  machine m6 2G c
  machine m7 2G c -> a in-use
  """

test "after a login, a machine that was meant to stay is put back" with scenarios {
  stdout = """
     0:00  wave 1
             park m1 (1G, in use) a -> c
     0:13  wave 2
             move m7 (2G, in use) c -> a
     0:30  a student logs in to m6
     0:35  new plan
     0:35  wave 3
             park m7 (2G, in use) a -> c
     0:58  wave 4
             move m1 (1G, in use) c -> a

    Placed 6 of 8 machines before class. Ended at 1:11, with 0 of 456 messages lost.
    Not placed:
      m0 (3G, in use) is running on a: no way was found to make room on c
      m7 (2G, in use) is running on c: no way was found to make room on a

    """

  check_run(parks_a_stayer, "--login m6@30s", exit_code: 1, stdout)
}

test "a machine that was meant to stay is put back when messages are lost" with scenarios {
  stdout = """
     0:00  wave 1
             park m1 (1G, in use) a -> c
     0:18  wave 2
             move m7 (2G, in use) c -> a
     0:30  a student logs in to m6
     0:42  new plan
     0:42  wave 3
             park m7 (2G, in use) a -> c
     1:04  wave 4
             move m1 (1G, in use) c -> a

    Placed 6 of 8 machines before class. Ended at 1:16, with 133 of 460 messages lost.
    Not placed:
      m0 (3G, in use) is running on a: no way was found to make room on c
      m7 (2G, in use) is running on c: no way was found to make room on a

    """

  check_run(parks_a_stayer, "--login m6@30s --lose 30 --seed 2", exit_code: 1, stdout)
}

// In each of these runs, a machine that should stay is parked, and a plan is made before its old
// host has confirmed that. Supposing the move undone would count the machine twice on that host,
// and the planner panics if it's given an overfull lab. The seeds were chosen to reach that moment.

test "a half-confirmed parking isn't undone into held memory when loss silences its old host"
    with scenarios {
  input = """
    class-in 600s
    speed 100M
    host a 5G transfers 1
    host b 5G transfers 2
    host c 2G transfers 2
    machine m0 2G a -> c in-use
    machine m1 2G a in-use
    machine m2 2G b in-use
    machine m3 1G b
    machine m4 2G b -> a in-use
    machine m5 1G c -> a in-use
    machine m6 1G c -> b in-use
    """

  stdout = """
     0:00  wave 1
             move m5 (1G, in use) c -> a
     0:27  wave 2
             park m3 (1G) b -> c
     0:49  b isn't answering
     0:50  b is answering again
     0:57  new plan
     0:57  wave 3
             move m6 (1G, in use) c -> b
     1:35  wave 4
             suspend m3 (1G) on c
     1:42  wave 5
             move m0 (2G, in use) a -> c
     2:11  wave 6
             move m4 (2G, in use) b -> a
     2:42  wave 7
             move m3 (1G) c -> b

    Placed 7 of 7 machines before class. Ended at 3:04, with 615 of 1,028 messages lost.

    """

  check_run(input, "--lose 60 --seed 22", exit_code: 0, stdout)
}

test "a half-confirmed parking isn't undone into held memory when its old host restarts"
    with scenarios {
  input = """
    class-in 600s
    speed 100M
    host a 3G transfers 2
    host b 5G transfers 2
    machine m0 1G a
    machine m1 2G a -> b in-use
    machine m2 2G b in-use
    machine m3 1G b -> a in-use
    machine m4 1G b in-use
    """

  stdout = """
     0:00  wave 1
             park m0 (1G) a -> b
     0:14  a crashes
     0:25  a isn't answering
     0:50  a restarts
     0:51  a is answering again
     0:53  new plan
     0:53  wave 2
             move m3 (1G, in use) b -> a
     1:26  wave 3
             suspend m0 (1G) on b
     1:31  wave 4
             move m1 (2G, in use) a -> b
     2:17  wave 5
             move m0 (1G) b -> a

    Placed 5 of 5 machines before class. Ended at 2:46, with 216 of 878 messages lost.

    """

  check_run(input, "--crash a@14s+36s --lose-confirmations 90 --seed 61", exit_code: 0, stdout)
}

test "a half-confirmed parking isn't undone into held memory when its old host stays down"
    with scenarios {
  input = """
    class-in 120s
    speed 100M
    transfers 2
    host a 4G transfers 2
    host b 5G transfers 2
    machine m0 2G a
    machine m1 1G a -> b in-use
    machine m2 2G b in-use
    machine m3 2G b -> a in-use
    machine m4 1G b
    """

  stdout = """
     0:00  wave 1
             park m4 (1G) b -> a
     0:12  b crashes
     0:23  b isn't answering
     2:00  class begins

    Placed 1 of 5 machines before class. Ended at 2:01, with 39 of 329 messages lost.
    Not placed:
      m1 (1G, in use) is running on a: b is down
      m2 (2G, in use) is unavailable on b: b is down
      m3 (2G, in use) is unavailable on b: b is down
      m4 (1G) is running on a: b is down
    Not confirmed by every host, so memory may still be held:
      wave 1: park m4 (1G) b -> a

    """

  check_run(input, "--crash b@12s --lose-confirmations 90 --seed 22", exit_code: 1, stdout)
}

test "a half-confirmed parking isn't undone into held memory when delay silences its old host"
    with scenarios {
  input = """
    class-in 600s
    speed 100M
    host a 9G transfers 2
    host b 4G transfers 2
    machine m0 4G a -> b in-use
    machine m1 4G a
    machine m2 1G a
    machine m3 2G b -> a in-use
    machine m4 1G b -> a
    """

  stdout = """
     0:00  wave 1
             park m2 (1G) a -> b
             suspend m1 (4G) on a
     0:10  a isn't answering
     0:11  a is answering again
     0:25  new plan
     0:25  wave 2
             resume m1 (4G) on a
     0:46  new plan
     0:46  wave 3
             move m2 (1G) b -> a
     1:26  wave 4
             park m2 (1G) a -> b
             suspend m1 (4G) on a
     2:18  wave 5
             move m3 (2G, in use) b -> a
             move m2 (1G) b -> a
     3:03  wave 6
             move m4 (1G) b -> a
     3:33  wave 7
             move m0 (4G, in use) a -> b
     4:37  wave 8
             resume m1 (4G) on a

    Placed 5 of 5 machines before class. Ended at 4:45, with 0 of 2,765 messages lost.

    """

  check_run(input, "--max-delay 30s --seed 87", exit_code: 0, stdout)
}

test "a half-confirmed parking isn't undone into held memory when most messages are lost"
    with scenarios {
  input = """
    class-in 600s
    speed 100M
    transfers 2
    host a 8G transfers 2
    host b 3G transfers 2
    machine m0 2G a
    machine m1 1G a -> b in-use
    machine m2 2G a
    machine m3 2G a
    machine m4 2G b -> a in-use
    machine m5 1G b
    """

  stdout = """
     0:00  wave 1
             park m5 (1G) b -> a
     0:22  b isn't answering
     0:23  b is answering again
     0:30  new plan
     0:30  wave 2
             move m1 (1G, in use) a -> b
     1:02  wave 3
             suspend m5 (1G) on a
     1:09  wave 4
             move m4 (2G, in use) b -> a
     1:56  wave 5
             move m5 (1G) a -> b

    Placed 6 of 6 machines before class. Ended at 2:29, with 470 of 674 messages lost.

    """

  check_run(input, "--lose 70 --seed 92", exit_code: 0, stdout)
}

test "a half-confirmed parking isn't undone into held memory when delay holds the plan up until class"
    with scenarios {
  input = """
    class-in 180s
    speed 100M
    host a 6G transfers 1
    host b 3G transfers 1
    machine m0 1G a -> b in-use
    machine m1 2G a
    machine m2 2G a in-use
    machine m3 2G b -> a in-use
    machine m4 1G b
    """

  stdout = """
     0:00  wave 1
             park m4 (1G) b -> a
     0:17  b isn't answering
     0:17  b is answering again
     0:40  new plan
     0:40  wave 2
             move m0 (1G, in use) a -> b
     1:28  wave 3
             suspend m4 (1G) on a
     1:49  wave 4
             move m3 (2G, in use) b -> a
     2:30  wave 5
             move m4 (1G) a -> b
     3:00  class begins

    Placed 4 of 5 machines before class. Ended at 3:10, with 0 of 1,564 messages lost.
    Not placed:
      m4 (1G) is running on b: it wasn't ready until after class began

    """

  check_run(input, "--max-delay 30s --seed 43", exit_code: 1, stdout)
}
