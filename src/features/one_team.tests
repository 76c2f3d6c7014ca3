// Labs that are fully placed by treating all their machines as one team.
import server/scenarios
import ../main { check_run }
import ./labs { ring, tangle }

test "a ring of full hosts is fully placed if there's time for it as one team" with scenarios {
  stdout = """
     0:00  wave 1
             suspend p (4G) on a
             suspend q (4G) on b
             suspend r (4G) on c
             suspend s (4G) on d
     0:01  wave 2
             move p (4G) a -> b
             move r (4G) c -> d
     0:43  wave 3
             move q (4G) b -> c
             move s (4G) d -> a

    Placed 4 of 4 machines before class. Ended at 1:26, with 0 of 884 messages lost.

    """

  check_run(ring, "", exit_code: 0, stdout)
}

test "a ring isn't begun with a second less than it's allowed" with scenarios {
  stdout = """
    Placed 0 of 4 machines before class. Ended at 0:00, with 0 of 4 messages lost.
    Not placed:
      p (4G) is running on a: time ran short before it was placed on b
      q (4G) is running on b: time ran short before it was placed on c
      r (4G) is running on c: time ran short before it was placed on d
      s (4G) is running on d: time ran short before it was placed on a

    """

  check_run(ring.replace("2m", "86s"), "", exit_code: 1, stdout)
}

test "a lab's own teams and spare marks don't keep it from being fully placed" with scenarios {
  stdout = """
     0:00  wave 1
             suspend p (4G) on a
             suspend q (4G) on b
             suspend r (4G) on c
             suspend s (4G, spare) on d
     0:01  wave 2
             move p (4G) a -> b
             move r (4G) c -> d
     0:43  wave 3
             move q (4G) b -> c
             move s (4G, spare) d -> a

    Placed 4 of 4 machines before class. Ended at 1:26, with 0 of 884 messages lost.
    Team red is ready.

    """

  check_run(ring.replace("d -> a", "d -> a spare\nteam red p"), "", exit_code: 0, stdout)
}

test "a lab is fully placed if detours get stuck, but suspending more would do it" with scenarios {
  stdout = """
     0:00  wave 1
             suspend m6 (4G) on c
             suspend m8 (1G) on c
             suspend m4 (2G) on b
             suspend m5 (1G) on b
     0:01  wave 2
             park m7 (3G, in use) c -> b
     0:33  wave 3
             move m0 (6G, in use) a -> c
             resume m8 (1G) on c
     1:37  wave 4
             move m5 (1G) b -> c
     1:50  wave 5
             move m6 (4G) c -> a
     2:32  wave 6
             suspend m6 (4G) on a
     2:33  wave 7
             park m3 (5G, in use) b -> a
     3:26  wave 8
             move m9 (4G, in use) d -> b
     4:08  wave 9
             move m1 (1G, in use) a -> d
     4:20  wave 10
             move m4 (2G) b -> d
     4:42  wave 11
             park m2 (1G, in use) a -> b
     4:54  wave 12
             move m7 (3G, in use) b -> a
     5:27  wave 13
             park m2 (1G, in use) b -> d
     5:39  wave 14
             move m10 (4G, in use) d -> b
     6:22  wave 15
             suspend m4 (2G) on d
     6:23  wave 16
             move m3 (5G, in use) a -> d
     7:17  wave 17
             move m2 (1G, in use) d -> a
             resume m6 (4G) on a
     7:30  wave 18
             resume m4 (2G) on d

    Placed 11 of 11 machines before class. Ended at 7:31, with 0 of 3,244 messages lost.

    """

  check_run(tangle, "", exit_code: 0, stdout)
}

test "teams are set aside if a dry run shows that a second plan places the rest" with scenarios {
  input = """
    class-in 36s
    speed 128M
    transfers 1
    host a 4G
    host b 4G
    machine x 1G a -> b
    machine y 1G a -> b
    machine z 2G a -> b
    team red z
    """

  stdout = """
     0:00  wave 1
             move z (2G) a -> b
     0:17  wave 2
             move x (1G) a -> b
     0:26  new plan
     0:26  wave 3
             move y (1G) a -> b

    Placed 3 of 3 machines before class. Ended at 0:35, with 0 of 186 messages lost.
    Team red is ready.

    """

  check_run(input, "--max-delay 1ms", exit_code: 0, stdout)
}
