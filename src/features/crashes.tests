// Hosts that crash, for a while or for good.
import server/scenarios { run_command }
import ../main { check_run, with_tool }

test "prints a crash, and the plans that follow it" with scenarios {
  timeline = """
     0:00  wave 1
             suspend y (1G) on b
     0:01  wave 2
             move x (1G, in use) a -> b
     0:05  a crashes
     0:16  a isn't answering
     0:16  aborted: move x (1G, in use) a -> b
     0:17  new plan
     0:17  wave 3
             resume y (1G) on b
     0:35  a restarts
     0:36  a is answering again
     0:37  new plan
     0:37  wave 4
             suspend y (1G) on b
     0:38  wave 5
             move x (1G, in use) a -> b
     0:47  wave 6
             move y (1G) b -> a
    """

  with_tool(() => {
    ran = run_command("swap --max-delay 1ms --crash a@5s+30500ms")
    expect ran.stdout.cut_text("\n\n").0 == timeline and ran.exit_code == 0
  })
}

test "after a crash, a suspended machine gets an empty host before one that's running"
    with scenarios {
  input = """
    speed 100M
    class-in 30m
    host a 4G
    host b 1G
    host c 5G
    host d 4G
    host e 4G
    machine p 1G e -> a
    machine q 1G c -> a
    machine r 4G d -> c
    machine s 4G c -> d
    machine t 4G a -> e
    """

  stdout = """
     0:00  wave 1
             suspend r (4G) on d
             park p (1G) e -> b
     0:12  wave 2
             move s (4G) c -> d
             move t (4G) a -> e
     0:55  wave 3
             move q (1G) c -> a
     1:00  c crashes
     1:11  c isn't answering
     1:11  aborted: move q (1G) c -> a
     1:12  new plan
     1:12  wave 4
             park r (4G) d -> a
    30:00  class begins

    Placed 2 of 5 machines before class. Ended at 30:01, with 0 of 9,490 messages lost.
    Not placed:
      p (1G) is running on b: no way was found to make room on a
      q (1G) is unavailable on c: c is down
      r (4G) is running on a: c is down
    Not confirmed by every host, so memory may still be held:
      wave 3: move q (1G) c -> a

    """

  check_run(input, "--crash c@1m", exit_code: 1, stdout)
}

test "after a crash, a spare machine gives up its room to one that isn't spare" with scenarios {
  input = """
    class-in 10m
    speed 100M
    host a 4G
    host b 8G
    machine x 4G a -> b in-use
    machine y 4G b -> a
    machine s 4G b spare
    team red x y
    """

  stdout = """
     0:00  wave 1
             suspend y (4G) on b
     0:01  wave 2
             move x (4G, in use) a -> b
     0:44  wave 3
             move y (4G) b -> a
     1:00  a crashes
     1:11  a isn't answering
     1:11  aborted: move y (4G) b -> a
     1:12  new plan
     1:12  wave 4
             suspend s (4G, spare) on b
     1:13  wave 5
             resume y (4G) on b
    10:00  class begins

    Placed 1 of 3 machines before class. Ended at 10:01, with 0 of 1,398 messages lost.
    Team red isn't ready: 1 of 2 placed.
    Not placed:
      y (4G) is running on b: a is down
      s (4G, spare) is suspended on b: no way was found to make room on b
    Not confirmed by every host, so memory may still be held:
      wave 3: move y (4G) b -> a

    """

  check_run(input, "--crash a@60s", exit_code: 1, stdout)
}
