// Students who log in while the plan is under way.
import server/scenarios { CommandResult, run_command }
import ../main { check_run, with_tool }

const parking = """
  class-in 5m
  speed 100M
  host a 4G
  host b 4G
  host c 2G
  machine x 2G a -> b
  machine y 4G b -> a
  """

test "after a login, later lines show the machine in use" with scenarios {
  stdout = """
     0:00  wave 1
             park x (2G) a -> c
     0:23  wave 2
             move y (4G) b -> a
     0:30  a student logs in to x
     1:05  wave 3
             move x (2G, in use) c -> b

    Placed 2 of 2 machines before class. Ended at 1:28, with 0 of 548 messages lost.

    """

  check_run(parking, "--login x@30s", exit_code: 0, stdout)
}

test "logins come last in their instant, in the options' order" with scenarios {
  stdout = """
     0:00  wave 1
             park x (2G) a -> c
     0:00  a student logs in to y
     0:00  a student logs in to x
     0:23  wave 2
             move y (4G, in use) b -> a
     1:05  wave 3
             move x (2G, in use) c -> b

    Placed 2 of 2 machines before class. Ended at 1:28, with 0 of 548 messages lost.

    """

  check_run(parking, "--login y@0s --login x@0s", exit_code: 0, stdout)
}

test "an aborted order and the closing list show an earlier login" with scenarios {
  stdout = """
     0:00  wave 1
             park x (2G) a -> c
     0:23  wave 2
             move y (4G) b -> a
     0:25  a student logs in to y
     0:30  the technician stops the plan
     0:31  aborted: move y (4G, in use) b -> a

    Placed 0 of 2 machines before class. Ended at 0:32, with 0 of 207 messages lost.
    Not placed:
      x (2G) is running on c: the plan was stopped before it was placed on b
      y (4G, in use) is running on b: the plan was stopped before it was placed on a

    """

  check_run(parking, "--login y@25s --stop-at 30s", exit_code: 1, stdout)
}

test "an order that's overdue or never confirmed shows an earlier login" with scenarios {
  with_tool(() => {
    ran = run_command("swap --lose-confirmations 100 --login y@0s")
    expect ran.stdout.lines().filter(line => line.contains("suspend")) == [
      "         suspend y (1G) on b",
      " 1:01  overdue: suspend y (1G, in use) on b",
      "  wave 1: suspend y (1G, in use) on b",
    ]
  })
}

test "a login fails if its host has just crashed" with scenarios {
  stdout = """
     0:00  wave 1
             park x (2G) a -> c
     0:23  wave 2
             move y (4G) b -> a
     0:30  c crashes
     0:30  a student can't log in to x
     0:35  c restarts
     1:06  wave 3
             move x (2G) c -> b

    Placed 2 of 2 machines before class. Ended at 1:29, with 0 of 553 messages lost.

    """

  check_run(parking, "--login x@30s --crash c@30s+5s", exit_code: 0, stdout)
}

test "a machine that's in use just gets a login's line, and a late login gets none" with scenarios {
  stdout = """
     0:00  wave 1
             park x (2G) a -> c
     0:10  a student logs in to y
     0:23  wave 2
             move y (4G, in use) b -> a
     0:40  a student logs in to y
     1:05  wave 3
             move x (2G) c -> b

    Placed 2 of 2 machines before class. Ended at 1:28, with 0 of 548 messages lost.
    Team red is ready.

    """

  input = "{parking} in-use\nteam red x y"
  check_run(input, "--login x@2m --login y@40s --login y@10s", exit_code: 0, stdout)
}

test "a login that overtakes a suspension has the other machine make way" with scenarios {
  input = """
    class-in 5m
    speed 100M
    host a 1536M
    host b 1536M
    machine x 1536M a -> b
    machine y 1536M b -> a
    """

  stdout = """
     0:00  wave 1
             suspend y (1536M) on b
     0:00  a student logs in to y
     0:00  aborted: suspend y (1536M, in use) on b
     0:01  new plan
     0:01  wave 2
             suspend x (1536M) on a
     0:02  wave 3
             move y (1536M, in use) b -> a
     0:19  wave 4
             move x (1536M) a -> b

    Placed 2 of 2 machines before class. Ended at 0:36, with 0 of 286 messages lost.

    """

  check_run(input, "--login y@0ms --duplicate 100 --max-delay 1ms", exit_code: 0, stdout)
}

test "a login fails if its machine has to make way for a suspended one" with scenarios {
  input = """
    class-in 60m
    speed 128M
    transfers 1
    host a 15G
    host b 21G
    machine p 7G a -> b
    machine q 6G b -> a in-use
    machine r 7G a -> b in-use
    machine s 3G b -> a
    machine t 6G b -> a
    machine u 6G b
    """

  stdout = """
     0:00  wave 1
             suspend p (7G) on a
     0:01  wave 2
             move q (6G, in use) b -> a
     0:51  wave 3
             suspend s (3G) on b
     0:52  wave 4
             move r (7G, in use) a -> b
     1:49  wave 5
             move t (6G) b -> a
     1:49  the technician stops the plan
     1:50  aborted: move t (6G) b -> a
     1:51  new plan
     1:51  wave 6
             resume p (7G) on a
     1:51  a student logs in to p
     1:51  a student logs in to t
     1:51  a student can't log in to u
     1:52  new plan
     1:52  wave 7
             suspend u (6G) on b
     1:53  wave 8
             park q (6G, in use) a -> b
     2:42  wave 9
             park r (7G, in use) b -> a
     3:39  wave 10
             resume s (3G) on b
             resume u (6G) on b

    Placed 1 of 6 machines before class. Ended at 3:40, with 0 of 1,131 messages lost.
    Not placed:
      p (7G, in use) is running on a: the plan was stopped before it was placed on b
      q (6G, in use) is running on b: the plan was stopped before it was placed on a
      r (7G, in use) is running on a: the plan was stopped before it was placed on b
      s (3G) is running on b: the plan was stopped before it was placed on a
      t (6G, in use) is running on b: the plan was stopped before it was placed on a

    """

  options = "--stop-at 109500ms --login p@111500ms --login t@111500ms --login u@111500ms"
  check_run(input, options, exit_code: 1, stdout)
}

test "refuses a bad login, and says what's wrong with it" with scenarios {
  malformed = "expected MACHINE@TIME, with a time of 0s or more"
  (value, message) = each(
    ("zoya@10s", "no machine is called zoya"),
    ("z@10s", "z is spare, so can't be in use"),
    ("x@-5s", malformed),
    ("x", malformed),
    ("x@", malformed),
    ("@5s", malformed),
    ("x@5s+1s", malformed),
  )

  with_tool(() => {
    expect run_command("- --login {value}", input: "{parking}\nmachine z 1G a spare")
      == CommandResult { exit_code: 2, stderr: "reshuffle: --login {value}: {message}\n" }
  })
}
