# Reviews

Bugs 1, 2, 3, 5 and 6 below have been fixed. The other findings are as they were reported, except
that a machine which a login strands is now put back, if undoing the moves since it left does that.

## 2027-01-08, after `--login` (bc83a74)

Tried about a million drawn runs of the built program, in labs of 2 to 7 hosts, with logins, stops,
crashes, loss and delay. They were checked against NOTES.md, and those with logins and no faults
against the same run without them. Also tried 2,000 machines with teams, faults and up to 2,000
logins (5 s at most), and odd names, times and limits. Nothing panicked or hung, no machine in use
was suspended, and no login lost its line. The four bugs below need no login, and all follow a stop.

In each lab a `;` stands for a new line, and the file begins with `class-in 30m; speed 100M`.

### Bugs

**1. With no faults, a stop leaves a needed machine suspended for good.**

    host a 8G; host b 8G; host c 8G
    machine p 4G a -> b in-use; machine q 4G a -> b in-use
    machine r 6G b -> a in-use; machine s 2G b -> a in-use
    machine t 3G c; machine u 4G c; machine v 1G c in-use

- Options: `--stop-at 3m`, or any second from 172 to 235. Without a stop, all 7 are placed by 3:58.
- Right: every machine ends up running, by rule 10 of NOTES.md. At the stop a has 6G free, so moving
  r there lets t and u resume on c.
- Seen: it makes five other moves, and ends at 5:15 with `u (4G) is suspended on c`. u isn't spare,
  and was never meant to move.
- Of 60,000 drawn labs with no free memory and 30% to 70% of their machines in use, 43 had a stop
  that left a machine suspended.

**2. After a stop, two machines are swapped back and forth until class has begun.**

    host a 8G; host b 8G; host c 8G; host d 8G
    machine m0 6G a -> c in-use; machine m1 1G a -> d in-use; machine m2 1G a in-use
    machine m3 5G b -> d in-use; machine m4 2G b -> d; machine m5 1G b -> c
    machine m6 4G c -> a; machine m7 3G c -> a in-use; machine m8 1G c
    machine m9 4G d -> b in-use; machine m10 4G d -> b in-use

- Options: `--stop-at 135s`.
- Right: m6 is got running (rule 10), as retracing the plan's steps would allow, and the moves
  then end. NOTES.md also says that the controller "stops by itself when it can do nothing more".
- Seen: from 2:53, each new plan undoes the last, sending m2 and m5 between a and c. It makes 70 new
  plans, moves m2 69 times while it's in use, and ends at 31:37 with m6 still suspended.
- 8 of the 43 labs in bug 1 also made more than 30 new plans.

**3. After a stop, it goes on suspending and moving machines when all of them are running.**

    host a 8G; host b 8G transfers 2
    machine p 3G a -> b in-use; machine q 4G a -> b in-use; machine r 1G a
    machine s 6G b -> a; machine t 1G b -> a; machine u 1G b; team red t u

- Options: `--stop-at 74s`.
- Right: it ends after wave 7 resumes s, with t and u placed and red ready. README.md says that after
  a stop "the controller only works to get the suspended machines running".
- Seen: waves 8 to 10 suspend u, and swap t and u off their desired hosts. It reports
  `Team red isn't ready: 0 of 2 placed.` The waves are the same without the team.
- 72 of 200,000 drawn stops had a wave after every machine was running.

**4. A run that ends on a restart reports a machine as paused, though it would be running for class.**

    host a 5G; host b 3G; host c 1G
    machine w 1G a in-use; machine y 2G a -> b in-use; machine z 3G b -> a in-use; team red w

- Options: `--crash c@12s+10s --crash a@15s+1m --stop-at 20s`.
- Right: w is placed and red is ready. c refused the move at 0:22, and every host is up from 1:15,
  nearly 29 minutes before class. Adding an unrelated `--crash b@5m+1s` gives just that answer.
- Seen: the run ends in the instant of a's restart, as NOTES.md says, but takes that instant as its
  verdict on the class: `Team red isn't ready`, and
  `w (1G, in use) is paused on a: c hasn't answered its handover`.

### For the owner to decide

README.md or NOTES.md allows each of these, but they could hurt a user.

- **A student can be refused a running machine on a working host,** and the line doesn't say why. The
  test "a login fails if it would leave a suspended machine with nowhere to run" has such a lab.
- **A machine in use stays paused through class if its destination dies at the handover.** With
  `host a 4G; host b 4G; machine x 4G a -> b in-use` and `--crash b@42s`, x is still paused at 31:00.
  To its student that's the same as a suspension.
- **A login can strand a machine that was meant to stay, and lose a team that's easy to make ready.**
  Take `transfers 1; host a 8G; host b 4G; machine p 2G a; machine q 4G a -> b; machine r 1G a;
  machine s 1G a; machine t 2G b -> a; team red s t q; team blue p r`, and log in to t, q and r at 0s,
  and to p at 39s. It gives up at 0:46 with p parked on b and neither team ready. Moving t back to b,
  and then p to a, would make blue ready.
- **One dead host can cost over half of a large lab that's short of time.** With test/teams.py's
  2,000 machines on 40 hosts, no teams and 10 minutes, 1,272 are placed. With `--crash h3@1m`, 577 are.
- **The ticket's "a plan that still works" only covers the plan in hand.** In a run that would print
  `new plan` anyway, a login can change the later waves, though none would have suspended its machine.

## 2027-01-08, second look: runs with no stop (db8342f)

The last review's bugs all follow a stop, so this one tried runs without a stop or a login. It drew
about 500,000 labs of 2 to 9 hosts, with short deadlines, overbooked hosts, teams, spare machines,
crashes, loss and delay. It checked the aims and the report's reasons, and compared runs that differ
in one thing: the teams, the deadline or a crash. Also tried 2,000 machines on 4 to 400 hosts, and on
40 with heavy loss or delay (13 s at most), Indian scripts in names, and odd line endings. Nothing
panicked or hung, and with no faults no needed machine was left suspended.

In each lab a `;` stands for a new line, and the file begins with `speed 100M`.

### Bugs

**5. After a crash, a needed machine stays suspended through class, though a host was empty.**

    class-in 30m; host a 4G; host b 1G; host c 5G; host d 4G; host e 4G
    machine p 1G e -> a; machine q 1G c -> a; machine r 4G d -> c
    machine s 4G c -> d; machine t 4G a -> e

- Options: `--crash c@1m`.
- Right: r ends up running, which NOTES.md puts first among a plan's aims. At the new plan, at 1:12,
  a is empty and r fits there. Adding `team red t`, or `--stop-at 70s`, gives `park r (4G) d -> a`.
- Seen: it moves p to a instead, though p was running on b, and does nothing more for 28 minutes.
  It ends with `r (4G) is suspended on d: c is down`.
- Of 56,000 drawn crashes soon after a suspension, 149 left a needed machine suspended though the
  working hosts could hold them all. In at least 3 of those, one move would have done.

**6. A lab without teams is told that time ran short, when there's time and room for every machine.**

    class-in 2m; host a 4G; host b 4G; host c 4G; host d 4G
    machine p 4G a -> b; machine q 4G b -> c; machine r 4G c -> d; machine s 4G d -> a

- Options: none. This is the spec's circular wait, with no machine in use.
- Right: all 4 are placed. With `team all p q r s` added, the program does that by 1:26. README.md
  says that while there's time and room for every machine, teams don't change the plan.
- Seen: 1 of 4 is placed, and the other three get `time ran short`.
- README.md allows that it "may place fewer than it could" when time is short, but here it needn't be
  close. The same ring with 20 hosts and 10 minutes places 12, and as one team all 20 by 1:27. In ten
  shuffled labs of 100 machines on 20 full hosts, with 10 minutes, it placed 67 to 86. As one team,
  each lab had all 100 placed in under 7 minutes.

**7. Adding a less important team costs a more important one its place.**

    class-in 4m; host a 10G; host b 10G; host c 10G; host d 10G; host e 18G
    machine p 8G a -> c; machine q 8G b -> a in-use; machine r 8G c -> e in-use; machine s 8G e -> b
    team red s; team blue p; team green q

- Options: none.
- Right: red and blue are ready, since "one team outranks all later ones together" (NOTES.md).
  Without green's line, the program has both ready by 2:47. So it's a way that the planner can find.
- Seen: red and green are ready, and `Team blue isn't ready`. It can happen to the first team too.
- 21 of about 50,000 drawn labs with no faults lost a team to a later one.

**8. A crash after the controller has finished makes the report blame time, however much is left.**

    class-in 30m; host a 2G; host b 2G; host c 3G
    machine x 1G a -> c; machine y 2G b -> a; machine z 3G c -> a

- Options: `--crash c@90s`.
- Right: y's reason doesn't blame time, since more time wouldn't place it. Without the crash it's
  `a is overbooked by 3G`, and neither run makes a move.
- Seen: the run ends at 1:30 with `y (2G) is running on b: time ran short before it was placed on a`.
  It says the same with `class-in 10h`. README.md's `otherwise` covers this to the letter, but a test
  is called "time is never blamed when there's plenty, whichever hosts die".

### For the owner to decide

README.md or NOTES.md allows each of these, but they could hurt a user.

- **A spare machine can take the place of a needed one that's in no team.** With `class-in 30m;
  host a 4G; host b 2G; machine s 2G a -> b spare; machine x 2G a -> b`, s is placed, x isn't, and
  it exits with 1. With the two machines' lines swapped, x is placed and it exits with 0.
- **In a full lab with overbooked hosts, it can give up on most machines, even idle ones with time to
  spare.** Take `class-in 30m; host a 3G; host b 3G; host c 3G; machine p 1G a -> c;
  machine q 1G b -> c; machine r 1G c -> b; machine s 2G a -> b; machine t 2G b -> a;
  machine u 2G c -> b`. It places 1 of 6, or 4 if each machine is a team. With 500 idle machines sent
  to random hosts and ten hours, one lab had 57 placed, or 397 if each was a team.
- **A short outage can lose a team for good.** Take `class-in 30m; host a 9G; host b 3G; host c 6G;
  machine p 3G a -> c; machine q 6G a -> b; machine r 1G b -> c; machine s 2G c -> b;
  machine t 4G c -> a; team red s; team blue t`. Both teams are ready with no faults. With
  `--crash a@8s+29s` it gives up on blue at 0:39, with every host up and every machine idle.
- **With `transfers 1`, a host that dies at a handover stops every move in the lab.** With
  `class-in 30m; transfers 1; host a 4G; host b 4G; host c 4G; host d 4G; machine x 4G a -> b;
  machine y 2G c -> d` and `--crash b@42s`, y never moves, though x's copying is over.
- **Moves of spare machines can go on far into class.** In a 2,000-machine lab with 400 teams and an
  hour until class, they ended 26 minutes after it began.
