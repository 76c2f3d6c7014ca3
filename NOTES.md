# Notes

## Open questions about the spec
None.

## Rules that always hold
A machine is *needed* if it isn't spare, and *meant to stay* if the file doesn't move it.

1. No host is ever overfilled. A moving machine takes up memory on both hosts until its outcome is
   known, except that a suspended one travels from its old host's disk.
2. Whenever the plan stops, every machine has exactly one authoritative copy, and no other copy of
   it runs.
3. A machine that's in use, by the file's mark or since a login, is never suspended. It's only
   paused at a handover, until its new host takes it, or its old host hears that it was refused.
4. No more moves run at once than the transfer limits allow.
5. Whatever is lost, repeated, delayed or crashed, a run with a good lab and good options ends with
   its whole report, and exits with 0 or 1. The report lists every machine that isn't running on its
   desired host at the end, or when class begins, and calls a team ready exactly when none of its
   machines is listed. Every login that's due before the run ends has exactly one line.
6. With no crash and a good network, only a spare machine is ever left suspended, whenever the plan
   is stopped, and after a stop no wave starts once every machine is running. Nor does a stop ever
   leave a machine suspended just because a host was silent, or a confirmation was late, for a while
   before class.
7. With no fault, stop or login, a lab that would be fully placed with all its machines as one team
   is fully placed as it's written, by the same waves.
8. No plan gives away room on a working host that a suspended, needed machine could have moved
   straight into, and leaves it suspended, unless that gets another such machine running. If there's
   no time to move it before class, one host's room is held for it, and it's moved late.
9. With no crash, loss or stop, a needed machine that's meant to stay is put back whenever undoing
   the moves since it left would do that before class, without suspending a machine in use. That
   comes before teams, and before placing others. But it isn't put back if the undoing would leave
   a needed machine suspended when class begins, or strand another that's meant to stay.

## Other rules
- **Timing.** A move is allowed its copying time and 2 seconds, and suspending or resuming 1 second.
  Plans go by that, though a move may end a second sooner. A wave starts when the last one is
  confirmed by every host, or overdue. A canceled order holds it up for at most 5 seconds, or a
  minute after a stop. A lost confirmation is asked for again every second.
- **Crashes.** A crash loses the copying that's under way, and keeps the disk. A host's machines are
  unavailable while it's down, come back with it, and are never started elsewhere.
- **Missing answers.** An order keeps its memory until each host confirms how it ended, and its
  transfer slots until one does. A host that's silent for 10 seconds is left out of plans, and its
  orders are canceled. Before a stop, it's waited for until class, unless every machine is placed
  and every order confirmed. An order is `overdue` if it's unconfirmed a minute after its wave
  should have ended, and there has been no stop. It carries on, but until it's confirmed or
  canceled, the rest of the lab only makes the moves that need no detour.
- **New plans.** The controller replans when an order is aborted or overdue, a host falls silent or
  comes back, or the rest of the plan no longer fits before class. A plan that leaves a needed
  machine suspended gives way to any that's known to get it running.
- **Detours.** Parking is preferred to suspending. Neither is used while anything else can move,
  unless the plan would otherwise run out of time, and neither is begun unless the plan can finish
  it before class. A machine that's on its desired host may step aside for one that's in use, and is
  then put back. One that can't reach its desired host, spare or not, may be left on a third, if
  that lets another be placed.
- **Putting a machine back** undoes only the moves that it takes, unless undoing them all is
  quicker. It's done when messages are lost, too, but no move is undone into memory that a host may
  still be holding, or from before a host last fell silent or came back.
- **One team.** A lab without teams or spare machines is always planned as one team. For any other,
  a dry run with no crash, stop or login settles rule 7 before the first wave. After a crash, a
  stop, a login or anything else unforeseen, it goes by its own teams while it can't place every
  machine. It can't know that a host will come back, so that may cost it a full placement.
- **Teams.** While there's time and room for every machine, teams and spare marks don't change the
  waves. Otherwise one team outranks all later ones together, and a team can't be ready while one of
  its machines is on a silent host. As a last resort, a machine that has reached its desired host
  may be moved off it for a team. One that's needed and meant to stay is never displaced for good
  for a team, and is put back first if a fault leaves it parked. Placing as many machines as
  possible favors small ones, whether or not they're in use.
- **A spare machine that's meant to stay** may give up its room like any other spare one, and in
  place of another on its host, but isn't displaced to house one from elsewhere.
- **Logins.** The controller learns of a login at once, as it does of a stop, so no later wave
  suspends that machine. If the login overtakes an order to suspend it, the order is aborted.
  Whether a login would close the last way to get a suspended machine running is judged as if every
  host were up, and every order in doubt will be done.
- **A stop** cancels the moves of running machines, and parked ones stay where they are. The start
  of class is a stop too, and so is the moment when the controller can do nothing more before class.
  - Each later plan gets some machine running. It may move others back, or make those of the stopped
    plan's moves that it takes.
  - Needed machines come first. A spare one gives up its room only if moving others won't do, or if
    that would break up a ready team and spare machines alone can make the room. Spare ones are then
    got running, even during class, but no other machine is moved for them.
  - A needed machine is resumed where it is, if it fits, so as not to carry out the plan that was
    stopped. But it's sent on to its desired host, when that has room, if the lab needed no plan for
    teams. In a lab with teams or spare machines, that means that the file, whatever the logins,
    gave time and room for every machine without one, and that no spare machine is suspended. In any
    other, it means that no plan so far has been changed by treating the lab as one team.
  - The controller doesn't finish before class while a machine is or may be suspended, and a host is
    silent or an order is unconfirmed. It plans again when it hears more, and whenever any host
    comes or goes, even one that the plan doesn't use.
  - Once class has begun, it makes up to three more plans. A machine can stay suspended if those are
    cut short, if hosts are down or silent, or if an order is unconfirmed a minute after its cancel.
    So it can when 60% or more of the messages are lost right up to class, since one plan can then
    undo the last one's first moves.
- **The end of a run** comes when the controller has finished, and every crash and restart that's
  due before class has happened. A controller that has finished doesn't start again. A login in the
  very instant that it finishes is ignored, but if the run goes on until a crash or a restart,
  logins are tried up to and including that instant.
- **The report** calls any move to an undesired host `park`. Its closing list says where each
  machine really is, even if the controller couldn't find out. A run that's over before class never
  reports that answers went missing.
