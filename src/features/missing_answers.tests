// Orders that go unconfirmed, and hosts that aren't answering.
import server/scenarios { run_command }
import ../main { check_run, with_tool }
import ./labs { slow_swap }

const two_moves = """
  class-in 10m
  speed 100M
  transfers 1
  host a 4G
  host b 4G
  host c 4G
  host d 4G
  machine x 4G a -> b
  machine y 2G c -> d
  """

test "lists the orders whose confirmations vanished" with scenarios {
  ending = """
    Not confirmed by every host, so memory may still be held:
      wave 1: suspend y (1G) on b

    """

  options = each("--lose-confirmations 100", "--lose 100")
  with_tool(() => {
    expect run_command("swap {options}").stdout.ends_with(ending)
  })
}

test "prints an order whose confirmation is overdue" with scenarios {
  with_tool(() => {
    expect run_command("swap --lose-confirmations 100").stdout
      .lines()
      .has(" 1:01  overdue: suspend y (1G) on b")
  })
}

test "an overdue order is reported as missing answers" with scenarios {
  stdout = """
     0:00  wave 1
             suspend y (4G) on b
     1:01  overdue: suspend y (4G) on b
    10:00  class begins

    Placed 0 of 2 machines before class. Ended at 11:00, with 660 of 2,643 messages lost.
    Not placed:
      x (4G) is running on a: answers went missing before it was placed on b
      y (4G) is suspended on b: answers went missing before it was placed on a
    Not confirmed by every host, so memory may still be held:
      wave 1: suspend y (4G) on b

    """

  check_run(slow_swap, "--lose-confirmations 100", exit_code: 1, stdout)
}

test "hosts that are up but aren't answering are reported as missing answers" with scenarios {
  stdout = """
     0:00  wave 1
             move x (4G) a -> b
     0:10  a isn't answering
     0:10  b isn't answering
     0:10  c isn't answering
     0:10  d isn't answering
    10:00  class begins

    Placed 0 of 2 machines before class. Ended at 10:01, with 3,602 of 3,602 messages lost.
    Not placed:
      x (4G) is running on a: answers went missing before it was placed on b
      y (2G) is running on c: answers went missing before it was placed on d
    Not confirmed by every host, so memory may still be held:
      wave 1: move x (4G) a -> b

    """

  check_run(two_moves, "--lose 100", exit_code: 1, stdout)
}

test "a silent host that's really down isn't reported as missing answers" with scenarios {
  input = two_moves.replace("10m", "50s") + "\nhost e 4G"
  stdout = """
     0:00  wave 1
             move x (4G) a -> b
     0:00  e crashes
     0:11  e isn't answering
     0:50  class begins

    Placed 1 of 2 machines before class. Ended at 0:51, with 0 of 338 messages lost.
    Not placed:
      y (2G) is running on c: time ran short before it was placed on d

    """

  check_run(input, "--crash e@0s", exit_code: 1, stdout)
}

test "a dead host's overdue order doesn't hold up the circles on other hosts" with scenarios {
  input = """
    class-in 10m
    speed 100M
    host a 4G
    host b 4G
    host c 4G
    host d 4G
    machine x 1G a -> b
    machine y 4G c -> d
    machine z 4G d -> c
    """

  stdout = """
     0:00  wave 1
             move x (1G) a -> b
     1:13  overdue: move x (1G) a -> b
     1:30  b crashes
     1:41  b isn't answering
     1:46  new plan
     1:46  wave 2
             suspend z (4G) on d
     2:47  overdue: suspend z (4G) on d
    10:00  class begins

    Placed 0 of 3 machines before class. Ended at 11:00, with 866 of 5,950 messages lost.
    Not placed:
      x (1G) is unavailable on b: b is down
      y (4G) is running on c: answers went missing before it was placed on d
      z (4G) is suspended on d: answers went missing before it was placed on c
    Not confirmed by every host, so memory may still be held:
      wave 1: move x (1G) a -> b
      wave 2: suspend z (4G) on d

    """

  check_run(input, "--lose-confirmations 100 --crash b@90s", exit_code: 1, stdout)
}
