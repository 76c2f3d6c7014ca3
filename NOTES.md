# Notes

## Open questions about the spec
- **Does a suspended machine take up memory on the host that it's leaving?** Here it doesn't: it
  travels from that host's disk, and takes memory only where it's going. Otherwise suspending one
  machine of a swap between two full hosts would achieve nothing.
- **Is the pause at the end of a move a suspension?** Here it isn't. Every machine, even one that's
  in use, is paused from its handover until its new host takes it or its old host hears that it was
  refused. That's normally one message's delay. If the new host crashes just then, the machine
  stays paused until that host is back, since the alternative risks two running copies.
- **What does a crash destroy?** Here a host loses the copying that's under way, and keeps its
  disk. Its machines are unavailable while it's down, and come back with it. They're never started
  elsewhere, since nobody can tell a crashed host from one that's cut off.

## Rules that always hold
1. No host is ever overfilled.
2. Whenever the plan stops, every machine has exactly one authoritative copy, and no other copy of
   it runs.
3. A machine that's marked as in use is never suspended.
4. A moving machine takes up memory on both hosts until its outcome is known.
5. No more moves run at once than the transfer limits allow.
6. Every machine that isn't running on its desired host at the end is reported.
