# Notes

## Open questions about the spec
None.

## Rules that always hold
1. No host is ever overfilled.
2. Whenever the plan stops, every machine has exactly one authoritative copy, and no other copy of
   it runs.
3. A machine that's in use, by the file's mark or since a login, is never suspended.
4. A moving machine takes up memory on both hosts until its outcome is known.
5. No more moves run at once than the transfer limits allow.
6. Every machine that isn't running on its desired host at the end, or when class begins, is
   reported.
7. A stop never leaves a machine suspended just because a host was silent, or a confirmation was
   late, for a while before class.
8. Whatever is lost, repeated, delayed or crashed, a run with a good lab and good options ends with
   its whole report, and exits with 0 or 1.
9. A team is called ready exactly when every one of its machines was placed before class.
10. With no crash and a good network, only a spare machine is ever left suspended, whenever the
    plan is stopped.
11. Every login that's due before the run ends has exactly one line in the log.
12. After a stop with no faults, no wave starts once every machine is running.
13. With no fault, stop or login, a lab that would be fully placed with all its machines as one team
    is fully placed as it's written, by the same waves.
14. No plan gives away room on a working host that a suspended, needed machine could have moved
    straight into, and leaves it suspended, unless that gets another such machine running.
15. With no crash, loss or stop, a needed machine that's meant to stay is put back whenever undoing
    the moves since it left would do that before class, without suspending a machine in use. That
    comes before teams, and before placing others. But it isn't put back if the undoing would leave
    a needed machine suspended when class begins, or strand another that's meant to stay.

## Other rules
- A suspended machine takes no memory on the host that it's leaving. It travels from that host's
  disk.
- The pause at a handover isn't a suspension. Even a machine that's in use is paused until its new
  host takes it, or its old host hears that it was refused. If the new host crashes just then, that
  lasts until it's back.
- A crash loses the copying that's under way, and keeps the disk. A host's machines are unavailable
  while it's down, come back with it, and are never started elsewhere.
- A move keeps its transfer slot until a host confirms how it ended, even once the copying is done.
- The planner needn't find every placement that's possible.
- A wave starts when the last one is confirmed by every host, or overdue. A canceled order holds it
  up for at most 5 seconds, or a minute after a stop. A lost confirmation is asked for again every
  second.
- A host that's silent for 10 seconds is left out of plans, and its orders are canceled. They keep
  their memory until each host confirms, and their transfer slots until one does.
- Before a stop, an order that's unconfirmed a minute after its wave should have ended is `overdue`.
  It carries on, and keeps its memory and slots. Detours wait until it's confirmed or canceled, and
  the rest of the lab makes the moves that need none.
- The controller replans when an order is aborted or overdue, a host falls silent or comes back, the
  rest of the plan no longer fits before class, or it would suspend a machine that's now in use.
- A login fails whenever the machine isn't running: it's suspended, even if it's on its way to
  another host, or it's paused at a handover. A login doesn't wake it.
- A login to a running machine fails in one rare case, to keep rule 10: another machine that isn't
  spare is suspended, and every way that's known to get it running would suspend this one. That's
  judged as if every host were up, and every order in doubt will be done.
- The controller learns of a login at once, as it does of a stop, and not over the network. So no
  wave that starts after a login suspends that machine.
- If a login overtakes an order to suspend that machine, the login succeeds and the order is aborted.
- A plan that leaves a needed machine suspended gives way to any that's known to get it running.
  After a stop, that may mean making some of the stopped plan's moves, but only those that it takes.
- If a suspended, needed machine has room but no time to move before class, one host's room is held
  for it, and it's moved late.
- After a stop, no plan is made that gets no machine running.
- Before a stop, it waits until class for a silent host, unless every machine is placed and every
  order confirmed.
- Parking is preferred to suspending. Neither is used while anything else can move, unless the plan
  would otherwise run out of time. The report calls any move to an undesired host `park`.
- A machine that's already on its desired host may be parked or suspended to make way for one that's
  in use, and is then put back.
- Only the moves that it takes are undone to put such a machine back, unless undoing them all is
  quicker. None is undone from before a host last fell silent or came back.
- Such a machine is put back when messages are lost, too. But no move is undone into memory that a
  host may still be holding.
- A detour isn't begun unless the plan can finish it before class.
- A lab without teams or spare machines is planned as if all its machines were one team. So is any
  other lab that would be fully placed that way, which a dry run with no crash, stop or login
  settles before the first wave. Once something unforeseen happens, such a lab's new plans are only
  for one team if they place every machine.
- So after a crash, a stop or a login, a lab with teams or spare machines goes by its own teams
  while it can't place every machine. It can't know that a host will come back, and that may cost it
  a full placement that one team would have had.
- While there's time and room for every machine, teams and spare marks don't change the waves.
  Otherwise each plan before a stop aims, in this order, to:
  1. have every machine running that isn't spare
  2. make each team ready, where one team outranks all later ones together
  3. have the spare machines running, on any host
  4. place as many machines as it can, which favors small ones, whether or not they're in use.
- Whether a plan has time goes by what each move is allowed, though one may end a second sooner.
- A team that can't be made ready gets no preference, and holds up no other. That includes a team
  with a machine on a silent host, for as long as it's silent.
- For aims 1 and 2 alone, a spare machine may be left parked or suspended through class, even if it
  was meant to stay. No other machine that's meant to stay is displaced for good for a team: if
  a fault leaves one parked, putting it back comes before the teams.
- A machine that has already reached its desired host may be moved off it for a team, as a last
  resort. Only a machine that the file doesn't move counts as meant to stay.
- A spare machine that's meant to stay may give up its room in place of another on its host, but
  isn't displaced to house one from elsewhere.
- With no faults or stop, the first team is made ready if suspending spare machines gives room for
  all its moves at once, and there's then time to make them one by one.
- A desired placement that overfills a host isn't refused: what doesn't fit is reported. A machine
  that can't reach its desired host, spare or not, may be left on a third one, if that lets another
  be placed.
- At a stop, or when class begins, the moves of running machines are canceled, and parked machines
  stay where they are. The controller then only plans to get the suspended machines running, even if
  others have to be moved back. It stops by itself when it can do nothing more before class.
- After any stop, nothing is moved for a team. Suspended machines that aren't spare are got running
  first, at a spare one's expense if need be. A spare one is then got running if a host has room,
  even during class, but no other machine is moved for it.
- After a stop, a spare machine's room is only needed if moving other machines won't get the
  suspended one running, or if that would break up a ready team and spare machines alone can make
  the room.
- In a lab with teams or spare machines, a stop resumes a needed machine where it is, if it fits. But
  if there was time and room for every machine without a plan for teams, and no spare one is
  suspended, it's sent on to its desired host when that has room, as in any other lab. That goes by
  the file, and not by logins.
- A lab without teams that has needed the plan for one team is stopped in the same way. Sending its
  suspended machines on would carry out most of the plan that was stopped.
- After a stop, it doesn't finish before class while both of these are so: a machine is suspended,
  or an order to suspend one has no known outcome; and a host is silent, or an order is unconfirmed.
  When it hears more, it plans again.
- After a stop, it plans again whenever any host comes or goes, even one that the plan doesn't use.
  So when 60% or more of the messages are lost right up to class, one plan can undo the last one's
  first moves, and a machine may still be suspended at the end. It's reported.
- Once class has begun, it makes up to three more plans. A machine can stay suspended if those are
  cut short, if hosts are down or silent, or if an order is unconfirmed a minute after its cancel.
- A run that's over before class never reports that answers went missing.
- The closing list says where each machine really is, even if the controller couldn't find out.
- The run ends when the controller has finished, and every crash and restart that's due before class
  has happened. A controller that has finished doesn't start again.
- A login in the very instant that the controller finishes comes too late, and is ignored. But if the
  run goes on until a crash or a restart, logins are tried up to and including that instant.
- A move is allowed its copying time and 2 seconds. Suspending or resuming is allowed 1 second.
