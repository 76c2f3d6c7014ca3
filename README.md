# reshuffle

A college regroups its students' virtual machines before each lab, but its servers have little spare
memory. This command works out the order of the moves, and plays them out on simulated hosts. It
touches no real server.

You give it each machine's size, where it is and where it should be. Its controller breaks circular
waits by parking a machine on another host or suspending it, and plans again when hosts crash or
confirmations vanish. It prints the waves of moves, and anything that it couldn't place before
class.

## Running it
This lab is in examples/networks.lab:

```
# Regroups the students by team for the networks lab. Only tapti has any memory to spare.
class-in 10m
speed 100M
transfers 2

host ganga   8G transfers 2
host yamuna  8G transfers 2
host kaveri  4G
host narmada 4G
host tapti   2G

machine asha   4G ganga   -> yamuna  in-use
machine bilal  4G ganga
machine chitra 4G yamuna  -> ganga
machine dev    4G yamuna
machine esha   2G kaveri  -> narmada in-use
machine farhan 2G kaveri
machine gauri  2G narmada -> kaveri  in-use
machine harsh  2G narmada
```

Build the program, and give it the file, or `-` to read standard input:

```
stet build
tmp/main examples/networks.lab
```

It prints this. The orders in a wave run at the same time.

```
 0:00  wave 1
         suspend chitra (4G) on yamuna
         park gauri (2G, in use) narmada -> tapti
 0:22  wave 2
         move asha (4G, in use) ganga -> yamuna
         move esha (2G, in use) kaveri -> narmada
 1:05  wave 3
         move gauri (2G, in use) tapti -> kaveri
         move chitra (4G) yamuna -> ganga

Placed 8 of 8 machines before class. Ended at 1:48, with 0 of 1,028 messages lost.
```

You can add faults, or stop the plan midway, and `--help` lists the options. The same options and
`--seed` always give the same run.

    tmp/main examples/networks.lab --crash tapti@5s
    tmp/main examples/networks.lab --crash ganga@20s+1m --lose-confirmations 50
    tmp/main examples/networks.lab --lose 20 --duplicate 20 --max-delay 3s --seed 7
    tmp/main examples/networks.lab --stop-at 40s

After a stop, the controller only works to get the suspended machines running, and ends as soon as
they are. That may take some of the stopped plan's moves. It waits for silent hosts and late
confirmations, until class if need be.

The program exits with 0 if every machine that isn't spare was placed before class, 1 if some
weren't, 2 for bad input, and 3 if its output was lost.

A machine that could still have been placed gets one of three reasons:
- `the plan was stopped`, if that came before class.
- `answers went missing`, if when class begins a host that's up isn't answering, or an order that
  was printed as `overdue` isn't confirmed by all its hosts.
- `time ran short` otherwise. Only that one moment counts, so loss that only slows the plan is still
  reported as time running short.

## The lab file
A `#` begins a comment. Sizes are whole numbers of `M` or `G`, and a host comes before its machines.
The current placement has to fit in the hosts' memory. The desired one needn't, and what doesn't fit
is reported.

| Line | Meaning |
|-|-|
| `class-in 10m` | The time until class. This line is required. |
| `speed 100M` | What each move copies in a second. This line is required. |
| `transfers 2` | The most moves at once in the whole lab. There's no limit if it's left out. |
| `host ganga 8G transfers 2` | A host, its memory, and the most moves in or out at once (1 if left out). |
| `machine asha 4G ganga -> yamuna in-use` | A machine, its size, and its current and desired hosts. Without `->` it should stay. The line may end with `in-use`, or with `spare` if this class can do without it. |
| `team red asha esha` | Machines given above that are only of use together. The most important team comes first. A machine is in at most one team, and a spare one in none. |

## Teams and spare machines
A team is ready if all its machines are placed before class, and the report has a line for each.
If the lab can be fully placed with all its machines as one team, it gets that plan, whatever its
own teams and spare marks are. Otherwise it aims, in this order, to:
1. Have every machine running that isn't spare.
2. Make the first team ready, then the second, and so on. One that can't be ready is passed over,
   and holds up no other.
3. Have the spare machines running, on any host.
4. Place as many machines as it can.

Only for the first two may a spare machine be left parked or suspended through class. With no faults
or stop, the first team is made ready if suspending spare machines gives room for all its moves at
once, and there's then time to make them one by one. After a stop, nothing is moved for a team, and
a spare machine is only got running if a host has room for it.

## Students who log in early
    tmp/main examples/networks.lab --login chitra@0s --login farhan@30s

`--login MACHINE@TIME` has a student try to log in to a machine that isn't spare. If that succeeds,
the machine is in use for the rest of the run, and later lines show it so. Moves carry on, and so
does the plan, unless it would suspend that machine. Then there's a new one after the current wave.
If that would strand a machine that was meant to stay, the moves since it left are undone first.

A login comes last in its instant, and is ignored if the run has ended. It fails, and changes
nothing, if the machine is suspended (even on its way to another host), is paused at a handover, or
is on a host that's down. Rarely, it also fails because the only known way to get a suspended
machine running would suspend this one.

## What's proved
These rules hold after every message, crash and login, whatever the controller orders, and however
messages are lost, repeated or reordered:
- No host holds more than the memory that the lab gives it.
- Every machine has exactly one authoritative copy, and no other copy of it runs. So a stop never
  loses or duplicates a machine. It isn't proved that a stop leaves every machine running.
- A machine that the file marks as in use, or that a student has logged in to, is never suspended
  from then on, wherever it's moved. It is paused while it's handed over, and nothing is proved
  about how long that lasts.
- While a host is sending a machine, the destination holds memory for it, unless it has already
  ended the move. Each keeps its copy, and the memory that it takes, until it knows the outcome.
  A suspended machine takes none on the host that it's leaving.

The hosts don't know the transfer limits, so this is proved of the planner, the controller and
the hosts together, under the same faults:
- No more moves are under way than the limits allow, on any host or in the whole lab. A move counts
  from when its destination reserves memory until either host ends it, even if it was canceled.

This is proved of the controller alone:
- It doesn't finish before class while a host is silent or an order is unconfirmed, unless its own
  record has no machine suspended and no suspension in doubt. That the record is right, and that
  waiting gets the machines running, are only tested.

These are proved of the report:
- It has a line for each machine that wasn't placed. A machine is placed if it's running on its
  desired host, with that host up, both when class begins and at the end of the run.
- It has a line for each team, and only calls one ready if all its machines were placed.
- Unless it's asked for `--help`, a run that exits with 0 or 1 has printed the whole report. It only
  exits with 0 if every machine that isn't spare was placed.

The proofs leave some things out:
- They begin with the lab as it was read. Reading the file and the options is only tested.
- They assume that a crash keeps a host's disk. That the network doesn't invent a message from one
  host to another is checked at each delivery.
- They go by the simulation's record of which hosts are down, and of when class begins. That those
  happen at the times that were asked for is only tested.
- They cover the name on a machine's line, and the name and verdict on a team's. The rest of the
  report's text, its order, and that it has no other lines about machines or teams, are only tested.
- They don't rule out a report that's too gloomy. It's only tested that a machine which was in place
  for class isn't counted as late.
- They judge a run that ends before class by its last moment, even if a host has only just
  restarted. It's only tested that every crash and restart that's due before class is played out.
- They say nothing of a run that panics.
- None of them says that anything happens. A controller that gave no orders would pass them.

## What's only tested
Everything else is only tested, much of it on generated labs and faults.

- **Every run ends with its report,** and doesn't panic, whatever is lost, repeated, delayed or
  crashed. The faults that the options ask for really happen.
- **Machines get placed.** Given time and working hosts, idle machines reach any placement that
  fits. A plan ends before class if there are no faults, and the controller plans again if there
  are.
- **A stop gets the suspended machines running.** With no faults, it leaves none suspended but spare
  ones, and no wave follows once all are running.
- **A suspended machine keeps its room.** No plan gives away the room that it could go straight
  into, unless it's spare, or that gets another running.
- **Teams and spare machines are treated as described above.** That includes the order of the aims,
  the promise to the first team, and that a lab gets the same waves as it would as one team, if
  those place every machine. With no faults, only spare machines are left suspended.
- **Logins work as described above.** That includes when one succeeds, that each has exactly one
  line, and that a plan which still works is unchanged. With no faults, they leave only spare
  machines suspended, and a machine that was meant to stay is put back.

## Limits
The planner doesn't search every order, so it can place less than is possible:
- It can miss a way to place machines that are in use, or to make a team ready. Adding a later team
  can cost an earlier one its place.
- A spare machine can take the place of a needed one that's in no team.
- In a full lab with overbooked hosts, it can give up on most machines with time to spare. It can do
  the same in a lab where a dead host leaves a suspended machine with no room. Even a short outage
  can lose a team for good.
- When time is short, it may place fewer than it could. In a large, full lab with time for only a
  few waves, it places almost none.
- When time is very short, a plan for teams suspends many idle machines at its start and moves the
  largest first. So if it's stopped halfway, or slowed by heavy loss, far fewer than half of its
  teams may be ready. A lab without teams gets such a plan too, if that places every machine.
- When time is short, a new plan can do worse than the one it replaces. Among 2,000 machines, one
  dead host has cut the number placed from 1,272 to 577. Among 400 teams, one late login has cost
  68.

Crashes, spare machines and logins can have effects that you may not expect:
- A host that dies at a handover leaves that machine paused until it's back, even if it's in use.
  The move keeps its transfer slot, so with `transfers 1` nothing else moves.
- The moves of spare machines can go on far into class.
- A login can change later plans, even if none of them would have suspended its machine. The line
  for a login that fails doesn't say why.

The report can mislead in two ways:
- A run that ends in the instant of a restart can call a machine paused, and its team not ready,
  though it would be running for class.
- A crash after the controller has finished can make the report blame time, however much is left.

Every simulated second is played out, including those spent waiting for a dead host until class.
These times were measured on the program that `stet build` makes:

| Lab | Time to run |
|-|-|
| 2,000 machines on 40 hosts | A second or so |
| 400 teams among 2,000 machines | 1 to 4 seconds, or up to 30 if faults cause a new plan at every wave |
| 2,000 machines, with a login to every one | 1 to 3 seconds more |
| 20,000 machines of 2G, shuffled among 200 hosts of 202G with two transfers each, and an hour until class | About 35 seconds |
| 20,000 machines, with a login to every one | The new plans can take 100 seconds |
| 60% of the messages lost | Up to 8 seconds for 2,000 machines, and a minute for 10,000 |

## Where things are
NOTES.md has the rules that must always hold, and the finer ones that this page leaves out. The code
is in src/.

- **The nodes' rules** are in protocol.stet (start here), host.stet and controller.stet.
- **strategy.stet says which plan is tried when.** It checks each one with last_room.stet (not
  giving away a suspended machine's room), way_out.stet (keeping a way to get it running) and
  way_back.stet (putting back one that should stay). Those three share routes.stet.
- **planner.stet treats all machines alike.** It plans from a snapshot.stet, with targets.stet
  (where to end up), detours.stet (temporary stops) and schedule.stet (waves).
- **priorities.stet improves a plan for teams and spare machines.** triage.stet grants wants.stet in
  order, with evictions.stet (making room) and spares.stet (using what's left).
- **The simulation** is in simulation.stet, network.stet and cluster.stet, and report.stet prints
  it.
- **The claims** are beside the code, and `stet prove` proves them. transfers.stet has the terms for
  the transfer limits, and cluster_proof.stet and simulation_proof.stet say why the rules that span
  nodes hold.
- **The tests** run by `stet test --scripts`. Each module's are beside it, and share fixtures.tests.
  Whole runs of the command are in main.tests, and by feature in features/. The scripts in the
  project's test/ folder try the built program on large labs, and on this page's example.
