// What follows --stop-at: waiting for the hosts, and getting the suspended machines running.
import server/scenarios { run_command }
import ../main { check_run, with_tool }
import ./labs { ring, slow_swap, tangle, two_teams }

test "a stop waits for a silent host, and resumes its machine when it's back" with scenarios {
  stdout = """
     0:00  wave 1
             suspend y (4G) on b
     0:01  wave 2
             move x (4G) a -> b
     0:04  b crashes
     0:05  the technician stops the plan
     0:06  aborted: move x (4G) a -> b
     0:15  b isn't answering
     0:24  b restarts
     0:24  b is answering again
     0:25  new plan
     0:25  wave 3
             resume y (4G) on b

    Placed 0 of 2 machines before class. Ended at 0:26, with 0 of 74 messages lost.
    Not placed:
      x (4G) is running on a: the plan was stopped before it was placed on b
      y (4G) is running on b: the plan was stopped before it was placed on a

    """

  check_run(slow_swap, "--stop-at 5s --crash b@4s+20s", exit_code: 1, stdout)
}

test "a stop waits until class for a dead host that has a suspended machine" with scenarios {
  stdout = """
     0:00  wave 1
             suspend y (4G) on b
     0:01  wave 2
             move x (4G) a -> b
     0:04  b crashes
     0:05  the technician stops the plan
     0:06  aborted: move x (4G) a -> b
     0:15  b isn't answering
    10:00  class begins

    Placed 0 of 2 machines before class. Ended at 10:01, with 0 of 1,219 messages lost.
    Not placed:
      x (4G) is running on a: b is down
      y (4G) is unavailable on b: b is down
    Not confirmed by every host, so memory may still be held:
      wave 2: move x (4G) a -> b

    """

  check_run(slow_swap, "--stop-at 5s --crash b@4s", exit_code: 1, stdout)
}

test "a stop doesn't wait for a dead host once nothing is suspended" with scenarios {
  stdout = """
     0:00  wave 1
             suspend y (4G) on b
     0:01  wave 2
             move x (4G) a -> b
     0:04  a crashes
     0:05  the technician stops the plan
     0:06  aborted: move x (4G) a -> b
     0:15  a isn't answering
     0:15  new plan
     0:15  wave 3
             resume y (4G) on b

    Placed 0 of 2 machines before class. Ended at 0:16, with 0 of 55 messages lost.
    Not placed:
      x (4G) is unavailable on a: a is down
      y (4G) is running on b: a is down
    Not confirmed by every host, so memory may still be held:
      wave 2: move x (4G) a -> b

    """

  check_run(slow_swap, "--stop-at 5s --crash a@4s", exit_code: 1, stdout)
}

test "a stop waits until class to hear how a suspension ended" with scenarios {
  stdout = """
     0:00  wave 1
             suspend y (4G) on b
     0:05  the technician stops the plan
    10:00  class begins

    Placed 0 of 2 machines before class. Ended at 10:01, with 601 of 2,407 messages lost.
    Not placed:
      x (4G) is running on a: the plan was stopped before it was placed on b
      y (4G) is suspended on b: the plan was stopped before it was placed on a
    Not confirmed by every host, so memory may still be held:
      wave 1: suspend y (4G) on b

    """

  check_run(slow_swap, "--stop-at 5s --lose-confirmations 100", exit_code: 1, stdout)
}

test "no order becomes overdue after a stop" with scenarios {
  input = """
    class-in 5m
    speed 100M
    transfers 1
    host a 4G
    host b 6G
    machine p 2G a
    machine q 2G a -> b
    machine r 4G b
    machine s 1G b -> a
    """

  stdout = """
     0:00  wave 1
             suspend s (1G) on b
     1:01  overdue: suspend s (1G) on b
     1:08  new plan
     1:08  wave 2
             move q (2G) a -> b
     1:55  the technician stops the plan
     2:32  new plan
     2:32  wave 3
             move s (1G) b -> a

    Placed 4 of 4 machines before class. Ended at 3:54, with 337 of 1,126 messages lost.

    """

  check_run(input, "--stop-at 115s --lose-confirmations 98 --seed 13", exit_code: 0, stdout)
}

test "a stop makes a move of the stopped plan, if that's the way to resume a machine"
    with scenarios {
  input = """
    class-in 30m
    speed 100M
    host a 8G
    host b 8G
    host c 8G
    machine p 4G a -> b in-use
    machine q 4G a -> b in-use
    machine r 6G b -> a in-use
    machine s 2G b -> a in-use
    machine t 3G c
    machine u 4G c
    machine v 1G c in-use
    """

  stdout = """
     0:00  wave 1
             suspend u (4G) on c
             suspend t (3G) on c
     0:01  wave 2
             park r (6G, in use) b -> c
     1:05  wave 3
             move p (4G, in use) a -> b
     1:47  wave 4
             move s (2G, in use) b -> a
     2:10  wave 5
             move q (4G, in use) a -> b
     2:53  wave 6
             move r (6G, in use) c -> a
     3:00  the technician stops the plan
     3:01  aborted: move r (6G, in use) c -> a
     3:02  new plan
     3:02  wave 7
             move r (6G, in use) c -> a
     4:05  wave 8
             resume u (4G) on c
             resume t (3G) on c

    Placed 7 of 7 machines before class. Ended at 4:06, with 0 of 1,517 messages lost.

    """

  check_run(input, "--stop-at 3m", exit_code: 0, stdout)
}

test "after a stop, plans don't take turns undoing each other" with scenarios {
  with_tool(() => {
    stdout = run_command("- --stop-at 135s", input: tangle).stdout
    expect stdout.count("new plan") == 1 and not stdout.contains("is suspended")
  })
}

test "after a stop, the run ends as soon as every machine is running" with scenarios {
  input = """
    class-in 30m
    speed 100M
    host a 8G
    host b 8G transfers 2
    machine p 3G a -> b in-use
    machine q 4G a -> b in-use
    machine r 1G a
    machine s 6G b -> a
    machine t 1G b -> a
    machine u 1G b
    team red t u
    """

  stdout = """
     0:00  wave 1
             suspend s (6G) on b
     0:01  wave 2
             move q (4G, in use) a -> b
     0:44  wave 3
             move t (1G) b -> a
     0:57  wave 4
             move p (3G, in use) a -> b
     1:14  the technician stops the plan
     1:15  aborted: move p (3G, in use) a -> b
     1:16  new plan
     1:16  wave 5
             park r (1G) a -> b
     1:29  wave 6
             park q (4G, in use) b -> a
     2:12  wave 7
             resume s (6G) on b

    Placed 2 of 6 machines before class. Ended at 2:13, with 0 of 700 messages lost.
    Team red is ready.
    Not placed:
      p (3G, in use) is running on a: the plan was stopped before it was placed on b
      q (4G, in use) is running on a: the plan was stopped before it was placed on b
      r (1G) is running on b: the plan was stopped before it was placed on a
      s (6G) is running on b: the plan was stopped before it was placed on a

    """

  check_run(input, "--stop-at 74s", exit_code: 1, stdout)
}

test "after a stop, nothing is moved for a team or for a spare machine" with scenarios {
  stdout = """
     0:00  wave 1
             suspend s (4G, spare) on b
     0:01  wave 2
             move x (2G, in use) a -> b
     0:23  wave 3
             move z (2G, in use) c -> b
     0:30  the technician stops the plan
     0:31  aborted: move z (2G, in use) c -> b

    Placed 1 of 3 machines before class. Ended at 0:32, with 0 of 206 messages lost.
    Team red is ready.
    Team blue isn't ready: 0 of 1 placed.
    Not placed:
      z (2G, in use) is running on c: the plan was stopped before it was placed on b
      s (4G, spare) is suspended on b: b is overbooked by 4G

    """

  check_run(two_teams, "--stop-at 30s", exit_code: 1, stdout)
}

test "a stop resumes a ring's machines where they are" with scenarios {
  stdout = """
     0:00  wave 1
             suspend p (4G) on a
             suspend q (4G) on b
             suspend r (4G) on c
             suspend s (4G) on d
     0:00  the technician stops the plan
     0:01  new plan
     0:01  wave 2
             resume p (4G) on a
             resume q (4G) on b
             resume r (4G) on c
             resume s (4G) on d

    Placed 0 of 4 machines before class. Ended at 0:02, with 0 of 28 messages lost.
    Not placed:
      p (4G) is running on a: the plan was stopped before it was placed on b
      q (4G) is running on b: the plan was stopped before it was placed on c
      r (4G) is running on c: the plan was stopped before it was placed on d
      s (4G) is running on d: the plan was stopped before it was placed on a

    """

  check_run(ring, "--stop-at 500ms", exit_code: 1, stdout)
}
