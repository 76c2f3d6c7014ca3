// Teams and spare machines, in labs that can't be fully placed.
import server/scenarios { CommandResult, run_command }
import ../main { check_run, with_tool }
import ./labs { two_teams }

test "a team gets the room before a greater number of other machines" with scenarios {
  input = """
    class-in 10m
    speed 100M
    host a 8G
    host b 4G
    machine p 2G a -> b
    machine q 2G a -> b
    machine x 4G a -> b
    team red x
    """

  stdout = """
     0:00  wave 1
             move x (4G) a -> b

    Placed 1 of 3 machines before class. Ended at 0:43, with 0 of 223 messages lost.
    Team red is ready.
    Not placed:
      p (2G) is running on a: b is overbooked by 4G
      q (2G) is running on a: b is overbooked by 4G

    """

  check_run(input, "", exit_code: 1, stdout)
}

test "a team that can't be ready holds up no other, and the next outranks all the rest"
    with scenarios {
  input = """
    class-in 50s
    speed 100M
    host a 16G
    host b 16G
    machine p 1G a -> b
    machine q 1G a -> b
    machine u 4G a -> b
    machine v 4G a -> b
    machine w 1G b
    machine x 4G a -> b
    team red u v w
    team blue x
    team green p
    team gold q
    """

  stdout = """
     0:00  wave 1
             move x (4G) a -> b

    Placed 2 of 6 machines before class. Ended at 0:43, with 0 of 223 messages lost.
    Team red isn't ready: 1 of 3 placed.
    Team blue is ready.
    Team green isn't ready: 0 of 1 placed.
    Team gold isn't ready: 0 of 1 placed.
    Not placed:
      p (1G) is running on a: time ran short before it was placed on b
      q (1G) is running on a: time ran short before it was placed on b
      u (4G) is running on a: time ran short before it was placed on b
      v (4G) is running on a: time ran short before it was placed on b

    """

  check_run(input, "", exit_code: 1, stdout)
}

test "a spare machine is counted and listed, but doesn't decide the exit code" with scenarios {
  (other, exit_code) = each(("b", 0), ("a -> b", 1))
  input = "class-in 0s\nspeed 1M\nhost a 2G\nhost b 2G\nmachine s 1G a -> b spare\n"
  with_tool(() => {
    ran = run_command("-", input: "{input}machine x 1G {other}")
    expect ran.exit_code == exit_code and ran.stdout.contains("Placed {1 - exit_code} of 2 ")
    expect ran.stdout.contains(
      "  s (1G, spare) is running on a: time ran short before it was placed on b"
    )
  })
}

test "a spare machine that made way for a team is got running during class" with scenarios {
  input = """
    class-in 50s
    speed 100M
    host a 4G
    host b 4G
    machine x 4G a -> b in-use
    machine y 4G b -> a spare
    team red x
    """

  stdout = """
     0:00  wave 1
             suspend y (4G, spare) on b
     0:01  wave 2
             move x (4G, in use) a -> b
     0:44  new plan
     0:44  wave 3
             move y (4G, spare) b -> a
     0:50  class begins

    Placed 1 of 2 machines before class. Ended at 1:26, with 0 of 441 messages lost.
    Team red is ready.
    Not placed:
      y (4G, spare) is running on a: it wasn't ready until after class began

    """

  check_run(input, "", exit_code: 0, stdout)
}

test "a spare machine that should stay is left parked for a team" with scenarios {
  input = """
    class-in 10m
    speed 100M
    host a 4G
    host b 4G
    machine x 4G a -> b in-use
    machine s 4G b spare
    team red x
    """

  stdout = """
     0:00  wave 1
             suspend s (4G, spare) on b
     0:01  wave 2
             move x (4G, in use) a -> b
     0:44  wave 3
             park s (4G, spare) b -> a

    Placed 1 of 2 machines before class. Ended at 1:26, with 0 of 441 messages lost.
    Team red is ready.
    Not placed:
      s (4G, spare) is running on a: b is overbooked by 4G

    """

  check_run(input, "", exit_code: 0, stdout)
}

test "a spare machine is left suspended if the teams leave it no room" with scenarios {
  stdout = """
     0:00  wave 1
             suspend s (4G, spare) on b
     0:01  wave 2
             move x (2G, in use) a -> b
     0:23  wave 3
             move z (2G, in use) c -> b

    Placed 2 of 3 machines before class. Ended at 0:45, with 0 of 282 messages lost.
    Team red is ready.
    Team blue is ready.
    Not placed:
      s (4G, spare) is suspended on b: b is overbooked by 4G

    """

  check_run(two_teams, "", exit_code: 0, stdout)
}

test "refuses a spare machine in a team" with scenarios {
  input = """
    class-in 10m
    speed 100M
    host a 4G
    host b 4G
    machine x 4G a -> b in-use
    machine y 4G b -> a spare
    team red x y
    """

  stderr = "reshuffle: line 7: y is spare, so can't be in a team\n"
  with_tool(() => {
    expect run_command("-", input: input) == CommandResult { exit_code: 2, stderr }
  })
}
