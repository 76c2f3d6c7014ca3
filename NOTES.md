# Notes

## Open questions about the spec
- **After a stop, should a plan carry on when a host that it doesn't use comes or goes?** Here it's
  dropped, since the controller plans again whenever it hears more. When 60% or more of the messages
  are lost right up to class, hosts come and go every few waves. One plan can then undo the last
  one's first moves, and now and then a machine is still suspended at the end. It's reported.

## Rules that always hold
1. No host is ever overfilled.
2. Whenever the plan stops, every machine has exactly one authoritative copy, and no other copy of
   it runs.
3. A machine that's marked as in use is never suspended.
4. A moving machine takes up memory on both hosts until its outcome is known.
5. No more moves run at once than the transfer limits allow.
6. Every machine that isn't running on its desired host at the end, or when class begins, is
   reported.
7. A stop never leaves a machine suspended just because a host was silent, or a confirmation was
   late, for a while before class.
8. Every run ends, however many hosts are dead and however many messages are lost.

## Other rules
- A suspended machine takes no memory on the host that it's leaving. It travels from that host's
  disk.
- The pause at a handover isn't a suspension. Even a machine that's in use is paused until its new
  host takes it, or its old host hears that it was refused. If the new host crashes just then, that
  lasts until it's back.
- A crash loses the copying that's under way, and keeps the disk. A host's machines are unavailable
  while it's down, come back with it, and are never started elsewhere.
- A move keeps its transfer slot until a host confirms how it ended, even once the copying is done.
- The planner needn't find every placement that's possible.
- A wave starts when the last one is confirmed by every host, or overdue. A canceled order holds it
  up for at most 5 seconds, or a minute after a stop. A lost confirmation is asked for again every
  second.
- A host that's silent for 10 seconds is left out of plans, and its orders are canceled. They keep
  their memory until each host confirms, and their transfer slots until one does.
- Before a stop, an order that's unconfirmed a minute after its wave should have ended is `overdue`.
  It carries on, and keeps its memory and slots. Detours wait until it's confirmed or canceled, and
  the rest of the lab makes the moves that need none.
- The controller replans when an order is aborted or overdue, a host falls silent or comes back, or
  the rest of the plan no longer fits before class.
- Before a stop, it waits until class for a silent host, unless every machine is placed and every
  order confirmed.
- Parking is preferred to suspending. Neither is used while anything else can move, unless the plan
  would otherwise run out of time. The report calls any move to an undesired host `park`.
- A machine that's already on its desired host may be parked or suspended to make way for one that's
  in use, and is then put back.
- A detour isn't begun unless the plan can finish it before class.
- When there isn't time for every machine, the plan places as many as it can find a way to. That
  favors small machines, whether or not they're in use.
- A desired placement that overfills a host isn't refused: what doesn't fit is reported. A machine
  that can't reach its desired host may be left on a third one, if that lets another be placed.
- At a stop, or when class begins, the moves of running machines are canceled, and parked machines
  stay where they are. The controller then only plans to get the suspended machines running, even if
  others have to be moved back. It stops by itself when it can do nothing more before class.
- After a stop, it doesn't finish before class while both of these are so: a machine is suspended,
  or an order to suspend one has no known outcome; and a host is silent, or an order is unconfirmed.
  When it hears more, it plans again.
- Once class has begun, it makes up to three more plans. A machine can stay suspended if those are
  cut short, if hosts are down or silent, or if an order is unconfirmed a minute after its cancel.
- A run that's over before class never reports that answers went missing.
- The closing list says where each machine really is, even if the controller couldn't find out.
- The run ends when the controller has finished, and every crash and restart that's due before class
  has happened. A controller that has finished doesn't start again.
- A move is allowed its copying time and 2 seconds. Suspending or resuming is allowed 1 second.
