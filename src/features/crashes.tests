// Hosts that crash, for a while or for good.
import server/scenarios { run_command }
import ../main { check_run, with_tool }

test "prints a crash, and the plans that follow it" with scenarios {
  timeline = """
     0:00  wave 1
             suspend y (1G) on b
     0:01  wave 2
             move x (1G, in use) a -> b
     0:05  a crashes
     0:16  a isn't answering
     0:16  aborted: move x (1G, in use) a -> b
     0:17  new plan
     0:17  wave 3
             resume y (1G) on b
     0:35  a restarts
     0:36  a is answering again
     0:37  new plan
     0:37  wave 4
             suspend y (1G) on b
     0:38  wave 5
             move x (1G, in use) a -> b
     0:47  wave 6
             move y (1G) b -> a
    """

  with_tool(() => {
    ran = run_command("swap --max-delay 1ms --crash a@5s+30500ms")
    expect ran.stdout.cut_text("\n\n").0 == timeline and ran.exit_code == 0
  })
}

test "after a crash, a suspended machine gets an empty host before one that's running"
    with scenarios {
  input = """
    speed 100M
    class-in 30m
    host a 4G
    host b 1G
    host c 5G
    host d 4G
    host e 4G
    machine p 1G e -> a
    machine q 1G c -> a
    machine r 4G d -> c
    machine s 4G c -> d
    machine t 4G a -> e
    """

  stdout = """
     0:00  wave 1
             suspend r (4G) on d
             park p (1G) e -> b
     0:12  wave 2
             move s (4G) c -> d
             move t (4G) a -> e
     0:55  wave 3
             move q (1G) c -> a
     1:00  c crashes
     1:11  c isn't answering
     1:11  aborted: move q (1G) c -> a
     1:12  new plan
     1:12  wave 4
             park r (4G) d -> a
    30:00  class begins

    Placed 2 of 5 machines before class. Ended at 30:01, with 0 of 9,490 messages lost.
    Not placed:
      p (1G) is running on b: no way was found to make room on a
      q (1G) is unavailable on c: c is down
      r (4G) is running on a: c is down
    Not confirmed by every host, so memory may still be held:
      wave 3: move q (1G) c -> a

    """

  check_run(input, "--crash c@1m", exit_code: 1, stdout)
}

test "after a crash, a spare machine gives up its room to one that isn't spare" with scenarios {
  input = """
    class-in 10m
    speed 100M
    host a 4G
    host b 8G
    machine x 4G a -> b in-use
    machine y 4G b -> a
    machine s 4G b spare
    team red x y
    """

  stdout = """
     0:00  wave 1
             suspend y (4G) on b
     0:01  wave 2
             move x (4G, in use) a -> b
     0:44  wave 3
             move y (4G) b -> a
     1:00  a crashes
     1:11  a isn't answering
     1:11  aborted: move y (4G) b -> a
     1:12  new plan
     1:12  wave 4
             suspend s (4G, spare) on b
     1:13  wave 5
             resume y (4G) on b
    10:00  class begins

    Placed 1 of 3 machines before class. Ended at 10:01, with 0 of 1,398 messages lost.
    Team red isn't ready: 1 of 2 placed.
    Not placed:
      y (4G) is running on b: a is down
      s (4G, spare) is suspended on b: no way was found to make room on b
    Not confirmed by every host, so memory may still be held:
      wave 3: move y (4G) b -> a

    """

  check_run(input, "--crash a@60s", exit_code: 1, stdout)
}

test "after a crash, a needed machine is got running ahead of a team" with scenarios {
  input = """
    class-in 2m
    speed 100M
    transfers 1
    host a 5G
    host b 4G
    host c 6G
    machine p 2G a
    machine q 2G a -> c
    machine r 2G b -> c
    machine s 2G b -> a
    machine t 4G c -> b
    machine u 2G c
    team red s u q
    team blue r t p
    """

  stdout = """
     0:00  wave 1
             suspend t (4G) on c
     0:01  wave 2
             move r (2G) b -> c
     0:23  wave 3
             move q (2G) a -> c
     0:39  c crashes
     0:40  c restarts
     0:40  aborted: move q (2G) a -> c
     0:41  new plan
     0:41  wave 4
             park s (2G) b -> c
     1:04  wave 5
             move t (4G) c -> b

    Placed 4 of 6 machines before class. Ended at 1:47, with 0 of 663 messages lost.
    Team red isn't ready: 1 of 3 placed.
    Team blue is ready.
    Not placed:
      q (2G) is running on a: time ran short before it was placed on c
      s (2G) is running on c: time ran short before it was placed on a

    """

  check_run(input, "--crash c@39s+1s", exit_code: 1, stdout)
}

test "a host that dies at a handover leaves the machine paused, and keeps its slot" with scenarios {
  input = """
    class-in 3m
    speed 100M
    transfers 1
    host a 4G
    host b 4G
    host c 4G
    host d 4G
    machine x 4G a -> b in-use
    machine y 2G c -> d
    """

  stdout = """
     0:00  wave 1
             move x (4G, in use) a -> b
     0:41  b crashes
     0:52  b isn't answering
     3:00  class begins

    Placed 0 of 2 machines before class. Ended at 4:00, with 0 of 1,666 messages lost.
    Not placed:
      x (4G, in use) is paused on a: b hasn't answered its handover
      y (2G) is running on c: it's held up by a move to a host that's down
    Not confirmed by every host, so memory may still be held:
      wave 1: move x (4G, in use) a -> b

    """

  check_run(input, "--crash b@41002ms --max-delay 1ms", exit_code: 1, stdout)
}
