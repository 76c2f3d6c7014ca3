// Machines that should stay, but were parked for a plan that something then upset.
import server/scenarios
import ../main { check_run }

const parks_a_stayer = """
  speed 100M
  class-in 99s
  host a 10G
  host b 2G transfers 2
  host c 8G
  machine m0 3G a -> c in-use
  machine m1 1G a in-use
  machine m2 1G a in-use
  machine m3 4G a in-use
  machine m4 2G b in-use
  machine m5 3G c in-use
  machine m6 2G c
  machine m7 2G c -> a in-use
  """

test "after a login, a machine that was meant to stay is put back" with scenarios {
  stdout = """
     0:00  wave 1
             park m1 (1G, in use) a -> c
     0:13  wave 2
             move m7 (2G, in use) c -> a
     0:30  a student logs in to m6
     0:35  new plan
     0:35  wave 3
             park m7 (2G, in use) a -> c
     0:58  wave 4
             move m1 (1G, in use) c -> a

    Placed 6 of 8 machines before class. Ended at 1:11, with 0 of 456 messages lost.
    Not placed:
      m0 (3G, in use) is running on a: no way was found to make room on c
      m7 (2G, in use) is running on c: no way was found to make room on a

    """

  check_run(parks_a_stayer, "--login m6@30s", exit_code: 1, stdout)
}

test "a machine that was meant to stay is put back when messages are lost" with scenarios {
  stdout = """
     0:00  wave 1
             park m1 (1G, in use) a -> c
     0:18  wave 2
             move m7 (2G, in use) c -> a
     0:30  a student logs in to m6
     0:42  new plan
     0:42  wave 3
             park m7 (2G, in use) a -> c
     1:04  wave 4
             move m1 (1G, in use) c -> a

    Placed 6 of 8 machines before class. Ended at 1:16, with 133 of 460 messages lost.
    Not placed:
      m0 (3G, in use) is running on a: no way was found to make room on c
      m7 (2G, in use) is running on c: no way was found to make room on a

    """

  check_run(parks_a_stayer, "--login m6@30s --lose 30 --seed 2", exit_code: 1, stdout)
}

// In each of these runs, a machine that should stay is parked, and a plan is made before its old
// host has confirmed that. Supposing the move undone would count the machine twice on that host,
// and the planner panics if it's given an overfull lab. The seeds were chosen to reach that moment.

test "a half-confirmed parking isn't undone into held memory when loss silences its old host"
    with scenarios {
  input = """
    class-in 600s
    speed 100M
    host a 5G transfers 1
    host b 5G transfers 2
    host c 2G transfers 2
    machine m0 2G a -> c in-use
    machine m1 2G a in-use
    machine m2 2G b in-use
    machine m3 1G b
    machine m4 2G b -> a in-use
    machine m5 1G c -> a in-use
    machine m6 1G c -> b in-use
    """

  stdout = """
     0:00  wave 1
             move m5 (1G, in use) c -> a
     0:27  wave 2
             park m3 (1G) b -> c
     0:49  b isn't answering
     0:50  b is answering again
     0:57  new plan
     0:57  wave 3
             move m6 (1G, in use) c -> b
     1:35  wave 4
             suspend m3 (1G) on c
     1:42  wave 5
             move m0 (2G, in use) a -> c
     2:11  wave 6
             move m4 (2G, in use) b -> a
     2:42  wave 7
             move m3 (1G) c -> b

    Placed 7 of 7 machines before class. Ended at 3:04, with 615 of 1,028 messages lost.

    """

  check_run(input, "--lose 60 --seed 22", exit_code: 0, stdout)
}

test "a half-confirmed parking isn't undone into held memory when most messages are lost"
    with scenarios {
  input = """
    class-in 600s
    speed 100M
    transfers 2
    host a 8G transfers 2
    host b 3G transfers 2
    machine m0 2G a
    machine m1 1G a -> b in-use
    machine m2 2G a
    machine m3 2G a
    machine m4 2G b -> a in-use
    machine m5 1G b
    """

  stdout = """
     0:00  wave 1
             park m5 (1G) b -> a
     0:22  b isn't answering
     0:23  b is answering again
     0:30  new plan
     0:30  wave 2
             move m1 (1G, in use) a -> b
     1:02  wave 3
             suspend m5 (1G) on a
     1:09  wave 4
             move m4 (2G, in use) b -> a
     1:56  wave 5
             move m5 (1G) a -> b

    Placed 6 of 6 machines before class. Ended at 2:29, with 470 of 674 messages lost.

    """

  check_run(input, "--lose 70 --seed 92", exit_code: 0, stdout)
}

test "a half-confirmed parking isn't undone into held memory when its old host restarts"
    with scenarios {
  input = """
    class-in 600s
    speed 100M
    host a 3G transfers 2
    host b 5G transfers 2
    machine m0 1G a
    machine m1 2G a -> b in-use
    machine m2 2G b in-use
    machine m3 1G b -> a in-use
    machine m4 1G b in-use
    """

  stdout = """
     0:00  wave 1
             park m0 (1G) a -> b
     0:14  a crashes
     0:25  a isn't answering
     0:50  a restarts
     0:51  a is answering again
     0:53  new plan
     0:53  wave 2
             move m3 (1G, in use) b -> a
     1:26  wave 3
             suspend m0 (1G) on b
     1:31  wave 4
             move m1 (2G, in use) a -> b
     2:17  wave 5
             move m0 (1G) b -> a

    Placed 5 of 5 machines before class. Ended at 2:46, with 216 of 878 messages lost.

    """

  check_run(input, "--crash a@14s+36s --lose-confirmations 90 --seed 61", exit_code: 0, stdout)
}

test "a half-confirmed parking isn't undone into held memory when its old host stays down"
    with scenarios {
  input = """
    class-in 120s
    speed 100M
    transfers 2
    host a 4G transfers 2
    host b 5G transfers 2
    machine m0 2G a
    machine m1 1G a -> b in-use
    machine m2 2G b in-use
    machine m3 2G b -> a in-use
    machine m4 1G b
    """

  stdout = """
     0:00  wave 1
             park m4 (1G) b -> a
     0:12  b crashes
     0:23  b isn't answering
     2:00  class begins

    Placed 1 of 5 machines before class. Ended at 2:01, with 39 of 329 messages lost.
    Not placed:
      m1 (1G, in use) is running on a: b is down
      m2 (2G, in use) is unavailable on b: b is down
      m3 (2G, in use) is unavailable on b: b is down
      m4 (1G) is running on a: b is down
    Not confirmed by every host, so memory may still be held:
      wave 1: park m4 (1G) b -> a

    """

  check_run(input, "--crash b@12s --lose-confirmations 90 --seed 22", exit_code: 1, stdout)
}

test "a half-confirmed parking isn't undone into held memory when delay silences its old host"
    with scenarios {
  input = """
    class-in 600s
    speed 100M
    host a 9G transfers 2
    host b 4G transfers 2
    machine m0 4G a -> b in-use
    machine m1 4G a
    machine m2 1G a
    machine m3 2G b -> a in-use
    machine m4 1G b -> a
    """

  stdout = """
     0:00  wave 1
             park m2 (1G) a -> b
             suspend m1 (4G) on a
     0:10  a isn't answering
     0:11  a is answering again
     0:25  new plan
     0:25  wave 2
             resume m1 (4G) on a
     0:46  new plan
     0:46  wave 3
             move m2 (1G) b -> a
     1:26  wave 4
             park m2 (1G) a -> b
             suspend m1 (4G) on a
     2:18  wave 5
             move m3 (2G, in use) b -> a
             move m2 (1G) b -> a
     3:03  wave 6
             move m4 (1G) b -> a
     3:33  wave 7
             move m0 (4G, in use) a -> b
     4:37  wave 8
             resume m1 (4G) on a

    Placed 5 of 5 machines before class. Ended at 4:45, with 0 of 2,765 messages lost.

    """

  check_run(input, "--max-delay 30s --seed 87", exit_code: 0, stdout)
}

test "a half-confirmed parking isn't undone into held memory when delay holds the plan up until class"
    with scenarios {
  input = """
    class-in 180s
    speed 100M
    host a 6G transfers 1
    host b 3G transfers 1
    machine m0 1G a -> b in-use
    machine m1 2G a
    machine m2 2G a in-use
    machine m3 2G b -> a in-use
    machine m4 1G b
    """

  stdout = """
     0:00  wave 1
             park m4 (1G) b -> a
     0:17  b isn't answering
     0:17  b is answering again
     0:40  new plan
     0:40  wave 2
             move m0 (1G, in use) a -> b
     1:28  wave 3
             suspend m4 (1G) on a
     1:49  wave 4
             move m3 (2G, in use) b -> a
     2:30  wave 5
             move m4 (1G) a -> b
     3:00  class begins

    Placed 4 of 5 machines before class. Ended at 3:10, with 0 of 1,564 messages lost.
    Not placed:
      m4 (1G) is running on b: it wasn't ready until after class began

    """

  check_run(input, "--max-delay 30s --seed 43", exit_code: 1, stdout)
}
