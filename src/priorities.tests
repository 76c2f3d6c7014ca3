import random
import ./fixtures {
  idle_swap, lab_of, outline, random_lab_with_teams, snapshot_of, timed_waves, waves_of,
}
import ./lab { Team }
import ./network
import ./report
import ./simulation { Scenario, Simulation }
import ./snapshot { starting_places }
import ./strategy { Course }

fn planned(lines: Str, time_left: Duration = 1h, changes: Str = "") -> Text {
  lab = lab_of(lines)
  outline(lab, Course.either.plan(lab, snapshot_of(lab, changes), time_left))
}

// The usual plan would place p and q, and not x.
const contest = "host a 4G; host b 2G; machine p 1G a -> b; machine q 1G a -> b;"
  + "machine x 2G a -> b; team red x"

test "other machines share a team's waves" {
  other = "host c 3G; host d 3G; machine z 3G c -> d"
  expect planned("{contest}; {other}", 26s) == "x>b, z>d"
  expect planned("{contest}; {other}", 25s) == "x>b"
}

test "a spare machine is kept running before other machines are placed" {
  lines = "host a 2G; host b 2G; host c 1G; host d 1G; machine x 2G a -> b; machine s 2G b spare;"
    + "machine p 1G c -> a; machine q 1G d -> a; team red x"
  expect planned(lines) == "suspend s | x>b | s>a"
}

test "a spare machine isn't displaced if one that's leaving anyway can make the room" {
  lines = "host a 4G; host b 4G; host c 2G; machine s 2G b spare; machine y 2G b -> c;"
    + "machine p 1G a -> b; machine q 1G a -> b; machine x 2G a -> b; team red x"
  expect planned(lines) == "y>c | x>b"
  expect planned(lines, 19s) == "suspend s | x>b"
}

test "a machine is moved to keep a spare one running, unless it should stay" {
  lines = "host a 3G; host b 3G; machine x 1G a -> b; machine s 3G b spare; team red x"
  expect planned("host c 1G; {lines}; machine y 2G a -> c") == "suspend s | x>b | y>b | s>a"
  expect planned("{lines}; machine y 2G a {each("", "spare")}") == "suspend s | x>b"
}

test "a spare machine gives up its room for nothing but a team that can be ready" {
  lines = "host a 3G; host b 2G; host c 1M; machine s 2G b spare;"
    + "machine p 1G a -> b; machine q 1G a -> b; machine z 1G a -> c"
  expect planned("{lines}; {each("", "team red p q z")}") == ""
}

test "a spare machine is parked rather than suspended, unless that would cost a team" {
  lines = "host a 1G; host b 2G; host c 2G; machine x 1G a -> b; machine s 2G b spare; team red x"
  expect planned(lines, 28s) == "s>c | x>b"
  expect planned(lines, each(27s, 11s)) == "suspend s | x>b"
  expect planned(lines, 10s) == ""
}

test "the more important team goes first, whatever the sizes" {
  lines = "host a 3G; host b 4G; machine x 2G a -> b; machine y 1G a -> b; machine s 4G b spare"
  expect planned("{lines}; team red y; team blue x") == "suspend s | y>b | x>b"
}

test "a team with a machine on a silent host holds up no other" {
  lab = lab_of("host c 1G; machine z 1G c; {contest} z; team blue p")
  var start = snapshot_of(lab, "")
  expect outline(lab, Course.either.plan(lab, start, 1h)) == "x>b"
  start.leave_out(0)
  expect outline(lab, Course.either.plan(lab, start, 1h)) == "p>b | q>b"
}

test "a team takes the room of machines that have arrived, but not of one that should stay" {
  expect planned(contest, changes: "p@b q@b") == "p>a | q>a | x>b"
  lines = "host a 2G; host b 1G; machine z 1G b; machine x 1G a -> b; team red x"
  expect planned(lines, changes: "z@b!") == "resume z"
  expect planned(lines, changes: "z@a") == "z>b"
}

test "a needed machine is got running before a team is made ready" {
  lines = "transfers 1; host a 1G; host b 1G; machine x 1G a -> b; machine y 1G b -> a;"
    + "host c 1G; host d 1G; machine z 1G c -> d; team red z"
  expect planned(lines, 10s, "x@b y@b!") == "y>a"
}

test "a machine that should stay is put back, even if that takes the time that a team needs" {
  lines = "host a 2G; host b 2G; machine x 1G a -> b; machine z 1G b; team red x"
  expect planned(lines, 10s, "z@a") == "z>b"
}

test "without teams, putting a machine back doesn't cost a spare one its room" {
  lines =
    "host a 2G; host b 2G; host c 1G; machine z 1G b; machine s 2G a -> b spare;" + "machine w 1G c"
  expect planned(lines, 11s, "z@a s@b") == ""
  expect planned("{lines}; team red w", 11s, "z@a s@b") == "suspend s | z>b"
}

fn rescued(lines: Str, changes: Str, time_left: Duration? = none) -> Text {
  lab = lab_of(lines)
  outline(lab, rescue_needed_first(lab, snapshot_of(lab, changes), time_left))
}

test "a spare machine is got running after the others, in the room that they leave" {
  machines = "machine s 2G a spare; machine x 1G b"
  expect rescued("host a 2G; host b 1G; {machines}", "s@a! x@b!") == "resume x | resume s"
  expect rescued("host a 2G; host b 1G; {machines} -> a", "s@a! x@a!") == "resume x"
}

test "a rescue only costs a spare machine its room if no host has any" {
  lines = "host a 1G; host b 1G; machine y 1G a; machine s 1G b -> a spare"
  expect rescued(lines, "y@a! s@a") == "y>b"

  lab = lab_of(lines)
  var start = snapshot_of(lab, "y@a! s@a")
  start.leave_out(1)
  expect outline(lab, rescue_needed_first(lab, start, none)) == "suspend s | resume y"
}

test "a rescue suspends a spare machine before it breaks up a ready team" {
  lines = "host a 2G; host b 2G; machine x 1G a -> b; machine y 2G b -> a; machine s 1G a"
  expect rescued("{lines} spare; team red x", "x@b y@b!") == "suspend s | y>a | s>b"
  expect rescued("{lines} {each("spare", "; team red x")}", "x@b y@b!") == "x>a | resume y"
}

test "a rescue doesn't carry on with a plan for teams" {
  lines = "{idle_swap}; team red x y"

  // Everything fits, so the team changes nothing.
  expect rescued(lines, "x@a! y@b!") == "x>b | y>a"
  expect rescued("{lines}; host c 1G; machine z 1G c -> a", "x@a! y@b!") == "resume x, resume y"
}

test "no other machine is moved to rescue a spare one" {
  lines = "host a 2G; host b 1G; machine x 1G b -> a; machine s 2G a"
  expect rescued(lines, "s@a! x@a") == "x>b | resume s"
  expect rescued("{lines} spare", "s@a! x@a") == ""
}

test "a spare machine runs on any host that has room, if there's time" {
  lines = "host a 1G; host b 1G; machine x 1G b -> a; machine s 1G a spare"
  expect rescued(lines, "s@a! x@a", each(none, some(10s))) == "s>b"
  expect rescued(lines, "s@a! x@a", 9s) == ""
}

test "a spare machine goes on to its desired host, unless another could resume there" {
  lines = "host a 1G; host b 2G; machine s 1G a -> b spare"
  expect rescued(lines, "s@a!") == "s>b"
  expect rescued(lines, "s@a!", 9s) == "resume s"
  expect rescued("{lines}; machine t 2G b spare", "s@a! t@b!") == "resume s, resume t"
}

// The time that the first team is promised, if suspending spare machines gives room for all its
// moves at once. That's a second to suspend any, and then each move in turn.
fn promised_time(lab: Lab) -> Duration? {
  members = (try lab.teams.first()).members.map(id => lab.machines[id])
  movers = members.filter(entry => entry.current != entry.desired)
  var suspending = 0
  for id, host in lab.hosts {
    arriving = movers.filter(entry => entry.desired == id)
    guests = arriving + lab.machines.filter(entry => entry.current == id)
    if total_size(guests.filter(entry => not entry.is_spare)) > host.memory { return none }
    if total_size(guests) > host.memory { suspending = 1 }
  }

  1s * (suspending + movers.sum(entry => entry.machine.size / 128 + 2))
}

fn total_size(entries: [MachineEntry]) -> Int { entries.sum(entry => Int(entry.machine.size)) }

test "the first team is ready if spare machines can make room for it, and there's just time" (
  seed: u64,
) {
  set_time_limit(120s)
  var rng = random.new(seed)
  loop {
    var lab = random_lab_with_teams(edit rng)
    time = promised_time(lab) else continue
    lab.class_in = time + each(0s, 1s, 20s, 1h)
    expect report.of(simulation.run(lab, Scenario {})).lines.has("Team t0 is ready.")
    return
  }
}

test "while there's time and room for every machine, teams and spare marks change nothing" (
  seed: u64,
) {
  set_time_limit(120s)
  var rng = random.new(seed)
  loop {
    lab = random_lab_with_teams(edit rng)
    machines = lab.machines.map(entry => MachineEntry { ..entry, is_spare: false })
    plain = Lab { ..lab, machines, teams: [] }
    usual = simulation.run(plain, Scenario {})
    if not report.of(usual).is_success or not was_within_allowance(usual) { continue }
    expect simulation.run(lab, Scenario {}).log == usual.log

    // After a stop, only the spare marks can make a difference.
    stopped = Scenario { stop_at: 1ms * rng.between(0, usual.now.ms()) }
    expect simulation.run(Lab { ..plain, teams: lab.teams }, stopped).log
      == simulation.run(plain, stopped).log
    return
  }
}

test "a lab that's fully placed as one team is placed by the same waves as it's written" (
  seed: u64,
) {
  set_time_limit(120s)
  var rng = random.new(seed)
  loop {
    lab = random_lab_with_teams(edit rng)
    machines = lab.machines.map(entry => MachineEntry { ..entry, is_spare: false })
    everyone = Team { name: "all", members: machines.map(entry => entry.machine.id) }
    as_one = simulation.run(Lab { ..lab, machines, teams: [everyone] }, Scenario {})
    if not report.of(as_one).is_success { continue }
    for written in [lab, Lab { ..lab, machines, teams: [] }] {
      expect simulation.run(written, Scenario {}).log == as_one.log
    }

    return
  }
}

test "teams are set aside if one team is only fully placed in the seconds that its moves save" {
  lab = lab_of(
    "transfers 1; host a 4G; host b 4G; machine x 1G a -> b; machine y 1G a -> b;"
      + "machine z 2G a -> b; team red z",
    class_in: 36s,
  )

  conditions = network.Conditions { max_delay: 1ms }
  ended = simulation.run(lab, Scenario { conditions })
  expect report.of(ended).is_success
  expect ended.log == simulation.run(lab.as_one_team(), Scenario { conditions }).log
}

// It takes 37 seconds if every machine is suspended at once.
const ring = "host a 2G; host b 2G; host c 2G; host d 2G;"
  + "machine p 2G a -> b; machine q 2G b -> c; machine r 2G c -> d; machine s 2G d -> a"

test "a stop doesn't carry on with a plan for one team" {
  lab = lab_of("{ring}; {each("", "team red p")}", class_in: 1m)
  ended = simulation.run(lab, Scenario { stop_at: 500ms })
  expect ended.now == 2s and ended.controller.places == starting_places(lab)
}

test "a lab is tried as one team again when a host comes back" {
  lab = lab_of("{ring}; {each("", "team red p")}", class_in: 90s)
  outage = simulation.Outage { host: 2, at: 0s, length: 40s }
  expect report.of(simulation.run(lab, Scenario { outages: [outage] })).is_success
}

test "a lab's own teams come first again once a crash rules out placing every machine" {
  lab = lab_of(
    "transfers 1; host a 4G; host b 4G; host c 3G; host d 3G; machine z 3G c -> d;"
      + "machine p 1G a -> b; machine q 1G a -> b; machine x 2G a -> b; team red x",
    class_in: 64s,
  )

  expect report.of(simulation.run(lab, Scenario {})).is_success
  outage = simulation.Outage { host: 3, at: 25s, length: 15s }
  expect report.of(simulation.run(lab, Scenario { outages: [outage] })).lines
    .has("Team red is ready.")
}

// A move can take a second less than it's allowed, but no plan can count on that.
fn was_within_allowance(ended: Simulation) -> Bool {
  waves = waves_of(ended)
  schedule.waves_within(ended.lab, waves, ended.lab.class_in) == waves.size
}

test "without faults, only a spare machine is left suspended, or displaced if it should stay" (
  seed: u64,
) {
  var rng = random.new(seed)
  ended = simulation.run(random_lab_with_teams(edit rng), Scenario {})
  expect ended.cluster.hosts.all(holder => not holder.outcomes.values().has(:aborted))
  check_suspensions(ended)
  for entry in ended.lab.machines {
    if entry.is_spare or entry.current != entry.desired { continue }
    expect ended.is_placed(entry) and not ended.missed_class.has(entry.machine)
  }
}

// A machine is only suspended at the end if it's spare, and no host has room for it.
fn check_suspensions(ended: Simulation) {
  var free = ended.lab.hosts.map(host => Int(host.memory)), suspended = List<MachineEntry>()
  for entry in ended.lab.machines {
    (host, replica) = ended.locate(entry.machine)
    if replica.is_suspended { suspended.push(entry) } else { free[host] -= entry.machine.size }
  }

  for entry in suspended {
    expect entry.is_spare and free.all(room => room < entry.machine.size)
  }
}

test "a stop in any wave leaves only spare machines suspended" (seed: u64) {
  set_time_limit(120s)
  var rng = random.new(seed)
  lab = random_lab_with_teams(edit rng)
  for (time, _) in timed_waves(simulation.run(lab, Scenario {})) {
    check_suspensions(simulation.run(lab, Scenario { stop_at: time + 1ms * rng.below(12_000) }))
  }
}

test "a stop doesn't redo a canceled move in order to keep a team ready" {
  machines = "machine v 5G b -> a; machine x 4G b -> a in-use; machine y 7G a -> b"
  expect rescued("host a 9G; host b 10G; {machines}; team red x", "x@a y@a!") == "x>b | resume y"
}
