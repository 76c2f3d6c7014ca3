# reshuffle

Rearranges students' virtual machines on a lab's nearly full servers, in simulation. A controller
orders the moves, breaks circular waits by parking or suspending a machine, and replans when hosts
crash or confirmations vanish. It prints the waves of moves, and anything it couldn't place before
class.

    stet build
    tmp/main examples/networks.lab

```
 0:00  wave 1
         suspend chitra (4G) on yamuna
         park gauri (2G, in use) narmada -> tapti
 0:22  wave 2
         move asha (4G, in use) ganga -> yamuna
         move esha (2G, in use) kaveri -> narmada
 1:05  wave 3
         move gauri (2G, in use) tapti -> kaveri
         move chitra (4G) yamuna -> ganga

Placed 8 of 8 machines before class. Ended at 1:48, with 0 of 1,028 messages lost.
```

Add faults, or stop the plan midway. The same options and `--seed` always give the same run.

    tmp/main examples/networks.lab --crash tapti@5s
    tmp/main examples/networks.lab --crash ganga@20s+1m --lose-confirmations 50
    tmp/main examples/networks.lab --lose 20 --duplicate 20 --max-delay 3s --seed 7
    tmp/main examples/networks.lab --stop-at 40s

After a stop, the controller only works to get the suspended machines running, and ends as soon as
they are. That may take some of the stopped plan's moves. It waits for silent hosts and late
confirmations, until class if need be.

It exits with 0 if every machine that isn't spare was placed before class, 1 if some weren't, 2 for
bad input, and 3 if its output was lost.

A machine that could still have been placed gets one of three reasons:
- `the plan was stopped`, if that came before class.
- `answers went missing`, if when class begins a host that's up isn't answering, or an order that
  was printed as `overdue` isn't confirmed by all its hosts.
- `time ran short` otherwise. Only that one moment counts, so loss that only slows the plan is still
  reported as time running short.

## The lab file
A `#` begins a comment. Sizes are whole numbers of `M` or `G`, and a host comes before its machines.
The current placement has to fit in the hosts' memory. The desired one needn't, and what doesn't fit
is reported.

| Line | Meaning |
|-|-|
| `class-in 10m` | The time until class. Required. |
| `speed 100M` | What each move copies in a second. Required. |
| `transfers 2` | The most moves at once in the whole lab. No limit if it's left out. |
| `host ganga 8G transfers 2` | A host, its memory, and the most moves in or out at once (1 if left out). |
| `machine asha 4G ganga -> yamuna in-use` | A machine, its size, and its current and desired hosts. Without `->` it should stay. The line may end with `in-use`, or with `spare` if this class can do without it. |
| `team red asha esha` | Machines given above that are only of use together. The most important team comes first. A machine is in at most one team, and a spare one in none. |

## Teams and spare machines
A team is ready if all its machines are placed before class, and the report has a line for each.
If the lab can be fully placed with all its machines as one team, it gets that plan, whatever its
own teams and spare marks are. Otherwise it aims, in this order, to:
1. Have every machine running that isn't spare.
2. Make the first team ready, then the second, and so on. One that can't be ready is passed over.
3. Have the spare machines running, on any host.
4. Place as many machines as it can.

For the first two, a spare machine may be left parked or suspended through class. After a stop,
nothing is moved for a team, and a spare machine is only got running if a host has room for it.

## Students who log in early
    tmp/main examples/networks.lab --login chitra@0s --login farhan@30s

`--login MACHINE@TIME` has a student try to log in to a machine that isn't spare. If that succeeds,
the machine is in use for the rest of the run, and later lines show it so. Moves carry on, and so
does the plan, unless it would suspend that machine. Then there's a new one after the current wave.
If that would strand a machine that was meant to stay, the moves since it left are undone first.

A login comes last in its instant, and is ignored if the run has ended. It fails, and changes
nothing, if the machine is suspended, is paused at a handover, or is on a host that's down. Rarely,
it also fails because the only known way to get a suspended machine running would suspend this one.

## Where things are
- **The nodes' rules:** src/protocol.stet (start here), host.stet and controller.stet.
- **Planning:** planner.stet, with targets.stet (where to end up), detours.stet (temporary stops)
  and schedule.stet (waves), from a snapshot.stet.
- **Teams and spare machines:** priorities.stet chooses each plan. triage.stet grants wants.stet in
  order, with evictions.stet (making room) and spares.stet (using what's left).
- **What every plan is checked for:** last_room.stet (not giving away a suspended machine's room),
  way_out.stet (keeping a way to get it running) and way_back.stet (putting back one that should
  stay).
- **The simulation:** simulation.stet, network.stet and cluster.stet.
- **The claims** are beside the code. transfers.stet has the terms for the limits, and
  cluster_proof.stet and simulation_proof.stet say why the rules that span nodes hold.

## What's proved
These hold after every message, crash and login, whatever the controller orders, and however
messages are lost, repeated or reordered:
- No host holds more than the memory that the lab gives it.
- Every machine has exactly one authoritative copy, and no other copy of it runs. So a stop never
  loses or duplicates a machine. It isn't proved that a stop leaves every machine running.
- A machine that the file marks as in use, or that a student has logged in to, is never suspended
  from then on, wherever it's moved. It is paused while it's handed over, and nothing is proved about
  how long that lasts.
- While a host is sending a machine, the destination holds memory for it, unless it has already
  ended the move. Each keeps its copy, and the memory that it takes, until it knows the outcome.
  A suspended machine takes none on the host that it's leaving.

The hosts don't know the transfer limits, so this one is proved of the planner, the controller and
the hosts together, under the same faults:
- No more moves are under way than the limits allow, on any host or in the whole lab. A move counts
  from when its destination reserves memory until either host ends it, even if it was canceled.

Of the controller alone:
- It doesn't finish before class while a host is silent or an order is unconfirmed, unless its own
  record has no machine suspended and no suspension in doubt. That the record is right, and that
  waiting gets the machines running, are only tested.

And of the report:
- It has a line for each machine that wasn't placed. A machine is placed if it's running on its
  desired host, with that host up, both when class begins and at the end of the run.
- It has a line for each team, and only calls one ready if all its machines were placed.
- Unless it's asked for `--help`, a run that exits with 0 or 1 has printed the whole report. It only
  exits with 0 if every machine that isn't spare was placed.

Where the proofs stop:
- They begin with the lab as it was read. Reading the file and the options is only tested.
- They assume that a crash keeps a host's disk. That the network doesn't invent a message from one
  host to another is checked at each delivery.
- They go by the simulation's record of which hosts are down, and of when class begins. That those
  happen at the times that were asked for is only tested.
- They cover the name on a machine's line, and the name and verdict on a team's. The rest of the
  report's text, its order, and that it has no other lines about machines or teams, are only tested.
- They don't rule out a report that's too gloomy. It's only tested that a machine which was in place
  for class isn't counted as late.
- They judge a run that ends before class by its last moment, even if a host has only just
  restarted. It's only tested that every crash and restart that's due before class is played out.
- None of them says that anything happens. A controller that gave no orders would pass them.

## What's only tested
Everything else is tested, much of it on generated labs and faults: finishing before class,
replanning, getting suspended machines running after a stop, that the run ends, and that the faults
which the options ask for really happen. So is the fact that machines move at all: given time and
working hosts, idle machines reach any placement that fits.

It's also only tested that a run ends with its report, and doesn't panic, whatever is lost, repeated,
delayed or crashed. The proofs say nothing of a run that panics.

So are these, on drawn labs: a stop with no faults leaves no needed machine suspended, and no wave
follows once all are running; no plan gives away the room that a suspended machine could go straight
into; and a lab gets the same waves as it would as one team, if those place every machine.

How plans treat teams and spare machines is only tested too. That includes the order of the aims,
that only spare machines are left suspended when there are no faults, and that the first team is
ready if suspending spare machines gives room for all its moves and there's time for them in turn.

For logins, these are only tested: when one succeeds, that each has exactly one line, that a plan
which still works is unchanged, that they leave no needed machine suspended if there are no faults,
and that a machine which was meant to stay is put back.

The planner doesn't search every order. It can miss a way to place machines that are in use, and
when time is short it may place fewer than it could. In a large, full lab with time for only a few
waves, it places almost none.

It can also miss a way to make a team ready. When time is very short, a plan for teams suspends many
idle machines at its start and moves the largest first. So if it's stopped halfway, or slowed by
heavy loss, far fewer than half of its teams may be ready. A lab without teams gets such a plan too,
if that places every machine.

When time is short, a new plan can do worse than the one it replaces, whether a crash or a login
caused it. Among 400 teams, one late login has cost as many as 68.

2,000 machines on 40 hosts take under a second, and 20,000 on 200 about five. Every simulated second
is played out, including those spent waiting for a dead host until class. 400 teams among 2,000
machines take one to four seconds, or up to half a minute if faults cause a new plan at every wave.
A login to each of 2,000 machines adds one to three seconds. With 20,000, the new plans can take 100
seconds. Losing 60% of the messages can make 2,000 machines take eight seconds, and 10,000 a minute.
