# Reviews

## 2027-01-08, after `--login` (bc83a74)

Tried about a million drawn runs of the built program, in labs of 2 to 7 hosts, with logins, stops,
crashes, loss and delay. They were checked against NOTES.md, and those with logins and no faults
against the same run without them. Also tried 2,000 machines with teams, faults and up to 2,000
logins (5 s at most), and odd names, times and limits. Nothing panicked or hung, no machine in use
was suspended, and no login lost its line. The four bugs below need no login, and all follow a stop.

In each lab a `;` stands for a new line, and the file begins with `class-in 30m; speed 100M`.

### Bugs

**1. With no faults, a stop leaves a needed machine suspended for good.**

    host a 8G; host b 8G; host c 8G
    machine p 4G a -> b in-use; machine q 4G a -> b in-use
    machine r 6G b -> a in-use; machine s 2G b -> a in-use
    machine t 3G c; machine u 4G c; machine v 1G c in-use

- Options: `--stop-at 3m`, or any second from 172 to 235. Without a stop, all 7 are placed by 3:58.
- Right: every machine ends up running, by rule 10 of NOTES.md. At the stop a has 6G free, so moving
  r there lets t and u resume on c.
- Seen: it makes five other moves, and ends at 5:15 with `u (4G) is suspended on c`. u isn't spare,
  and was never meant to move.
- Of 60,000 drawn labs with no free memory and 30% to 70% of their machines in use, 43 had a stop
  that left a machine suspended.

**2. After a stop, two machines are swapped back and forth until class has begun.**

    host a 8G; host b 8G; host c 8G; host d 8G
    machine m0 6G a -> c in-use; machine m1 1G a -> d in-use; machine m2 1G a in-use
    machine m3 5G b -> d in-use; machine m4 2G b -> d; machine m5 1G b -> c
    machine m6 4G c -> a; machine m7 3G c -> a in-use; machine m8 1G c
    machine m9 4G d -> b in-use; machine m10 4G d -> b in-use

- Options: `--stop-at 135s`.
- Right: m6 is got running (rule 10), as retracing the plan's steps would allow, and the moves
  then end. NOTES.md also says that the controller "stops by itself when it can do nothing more".
- Seen: from 2:53, each new plan undoes the last, sending m2 and m5 between a and c. It makes 70 new
  plans, moves m2 69 times while it's in use, and ends at 31:37 with m6 still suspended.
- 8 of the 43 labs in bug 1 also made more than 30 new plans.

**3. After a stop, it goes on suspending and moving machines when all of them are running.**

    host a 8G; host b 8G transfers 2
    machine p 3G a -> b in-use; machine q 4G a -> b in-use; machine r 1G a
    machine s 6G b -> a; machine t 1G b -> a; machine u 1G b; team red t u

- Options: `--stop-at 74s`.
- Right: it ends after wave 7 resumes s, with t and u placed and red ready. README.md says that after
  a stop "the controller only works to get the suspended machines running".
- Seen: waves 8 to 10 suspend u, and swap t and u off their desired hosts. It reports
  `Team red isn't ready: 0 of 2 placed.` The waves are the same without the team.
- 72 of 200,000 drawn stops had a wave after every machine was running.

**4. A run that ends on a restart reports a machine as paused, though it would be running for class.**

    host a 5G; host b 3G; host c 1G
    machine w 1G a in-use; machine y 2G a -> b in-use; machine z 3G b -> a in-use; team red w

- Options: `--crash c@12s+10s --crash a@15s+1m --stop-at 20s`.
- Right: w is placed and red is ready. c refused the move at 0:22, and every host is up from 1:15,
  nearly 29 minutes before class. Adding an unrelated `--crash b@5m+1s` gives just that answer.
- Seen: the run ends in the instant of a's restart, as NOTES.md says, but takes that instant as its
  verdict on the class: `Team red isn't ready`, and
  `w (1G, in use) is paused on a: c hasn't answered its handover`.

### For the owner to decide

README.md or NOTES.md allows each of these, but they could hurt a user.

- **A student can be refused a running machine on a working host,** and the line doesn't say why. The
  test "a login fails if it would leave a suspended machine with nowhere to run" has such a lab.
- **A machine in use stays paused through class if its destination dies at the handover.** With
  `host a 4G; host b 4G; machine x 4G a -> b in-use` and `--crash b@42s`, x is still paused at 31:00.
  To its student that's the same as a suspension.
- **A login can strand a machine that was meant to stay, and lose a team that's easy to make ready.**
  Take `transfers 1; host a 8G; host b 4G; machine p 2G a; machine q 4G a -> b; machine r 1G a;
  machine s 1G a; machine t 2G b -> a; team red s t q; team blue p r`, and log in to t, q and r at 0s,
  and to p at 39s. It gives up at 0:46 with p parked on b and neither team ready. Moving t back to b,
  and then p to a, would make blue ready.
- **One dead host can cost over half of a large lab that's short of time.** With test/teams.py's
  2,000 machines on 40 hosts, no teams and 10 minutes, 1,272 are placed. With `--crash h3@1m`, 577 are.
- **The ticket's "a plan that still works" only covers the plan in hand.** In a run that would print
  `new plan` anyway, a login can change the later waves, though none would have suspended its machine.
