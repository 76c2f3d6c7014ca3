import random
import ./fixtures { idle_swap, lab_of, not_placed_lines, one_move, random_lab }
import ./network { Conditions }
import ./simulation { Outage, Scenario }

// A run's lines for the machines that weren't placed. Its count and verdict have to agree with
// them.
fn not_placed(lab: Lab, scenario: Scenario) -> List<Text> {
  printed = of(simulation.run(lab, scenario))
  lines = not_placed_lines(printed)
  total = lab.machines.size
  expect printed.text().contains("Placed {total - lines.size} of {total} machine")
  expect printed.is_success == lines.is_empty()
  lines
}

// z should stay where it is, but is suspended so that y can be parked in its place.
const bystander = "host a 1G; host b 1G; host c 1G; machine z 1G c;"
  + "machine x 1G a -> b in-use; machine y 1G b -> a in-use"

test "a machine that's left suspended on its desired host is reported" {
  scenario = Scenario { conditions: Conditions { confirmation_loss: 100 }, stop_at: 5s }
  expect not_placed(lab_of(bystander), scenario)[0]
    == "z (1G) is suspended on c: the plan was stopped before it was placed on c"
}

test "a machine that never had to move is reported if its host is down" {
  lab = lab_of("host a 1G; host b 1G; host c 1G; machine x 1G a -> b; machine z 1G c")
  expect not_placed(lab, Scenario { outages: [Outage { host: 2, at: 5s }] })
    == ["z (1G) is unavailable on c: c is down"]
  expect not_placed(lab, Scenario { outages: [Outage { host: 2, at: 5s, length: 1s }] }) == []
}

test "a machine that should have stayed is reported if a stop leaves it elsewhere" {
  hosts = "host a 4G; host b 5G"
  lab = lab_of("{hosts}; machine z 1G b; machine x 2G a -> b in-use; machine y 3G b -> a in-use")
  expect not_placed(lab, Scenario {}) == []
  expect not_placed(lab, Scenario { stop_at: 12s })[0]
    == "z (1G) is running on a: the plan was stopped before it was placed on b"
}

test "a move to a host that isn't the desired one is called parking" {
  lab = lab_of("{idle_swap}; host c 1G")
  lines = of(simulation.run(lab, Scenario {})).text().lines().map(line => "{line.trim()}")
  expect lines.filter(line => line.contains("->"))
    == ["park y (1G) b -> c", "move x (1G) a -> b", "move y (1G) c -> a"]
}

test "a stop isn't blamed if class had already begun" {
  lab = lab_of(bystander, class_in: 1m)
  scenario = Scenario { conditions: Conditions { confirmation_loss: 100 }, stop_at: 70s }
  expect not_placed(lab, scenario)[0]
    == "z (1G) is suspended on c: time ran short before it was placed on c"
}

test "a restarted host counts as missing answers if it hasn't been heard from by class" {
  lab = lab_of(one_move, class_in: 1m)
  (length, why) = each((58_500ms, "time ran short"), (59_500ms, "answers went missing"))
  scenario = Scenario { outages: [Outage { host: 1, at: 0s, length }] }
  expect not_placed(lab, scenario) == ["x (1G) is running on a: {why} before it was placed on b"]
}

test "a machine is reported if its host dies between the last wave and class" {
  expect not_placed(lab_of(one_move), Scenario { outages: [Outage { host: 1, at: 5m }] })
    == ["x (1G) is unavailable on b: b is down"]
}

test "a machine isn't reported if its host is back between the last wave and class" {
  lab = lab_of("{one_move}; host c 1G; machine z 1G c")
  expect not_placed(lab, Scenario { outages: [Outage { host: 2, at: 5s, length: 15s }] }) == []
}

test "time isn't blamed when a dead host's move holds the last transfer slot" {
  lab = lab_of("transfers 1; {one_move}; host c 1G; host d 1G; machine v 1G c -> d")
  outages: List<Outage> =
    each([Outage { host: 1, at: 8002ms }], [Outage { host: 0, at: 5s }, Outage { host: 1, at: 5s }])

  expect not_placed(lab, Scenario { conditions: Conditions { max_delay: 1ms }, outages })[1]
    == "v (1G) is running on c: it's held up by a move to a host that's down"
}

test "nor is it when a source can't find out that it may free its memory" {
  lab = lab_of(
    "host a 1G transfers 2; host b 1G; host c 1G; machine x 1G a -> b; machine v 1G c -> a"
  )

  conditions = Conditions { confirmation_loss: 100 }
  expect not_placed(lab, Scenario { conditions, outages: [Outage { host: 1, at: 20s }] })[1]
    == "v (1G) is running on c: it's held up by a move to a host that's down"
}

test "time is never blamed when there's plenty, whichever hosts die" (seed: u64) {
  set_time_limit(120s)
  var rng = random.new(seed)
  lab = random_lab(edit rng, rng.float(), may_overbook: false)
  conditions = Conditions { max_delay: 1ms }
  endings = simulation.run(lab, Scenario { conditions }).log.filter_map(((time, entry)) => {
    if entry is :controller(:confirmed(order, _)) { (time, order) } else { none }
  })

  // Some order's hosts die for good, in its last few messages.
  (time, order) = rng.choice(endings) else return
  at = max(time - 1ms * rng.between(1, 3), 0s)
  outages = order.hosts().filter(_ => rng.chance(0.7)).map(host => Outage { host, at })
  lines = not_placed(lab, Scenario { conditions, outages })
  expect lines.filter(line => line.contains("time ran short")) == []
}

test "time is never blamed when there's plenty, and no answer gets through" (seed: u64) {
  set_time_limit(120s)
  var rng = random.new(seed)
  lab = random_lab(edit rng, rng.float(), may_overbook: false, class_in: 20m)
  conditions = each(Conditions { loss: 100 }, Conditions { confirmation_loss: 100 })
  lines = not_placed(lab, Scenario { conditions })
  expect lines.filter(line => line.contains("time ran short")) == []
}

test "unconfirmed orders are listed by wave, and then in the order of the file" {
  machines =
    "machine v 1G b -> e; machine x 2G a -> c; machine y 1G a -> c; machine z 1G b -> d in-use"
  hosts = "host a 3G transfers 2; host b 2G; host c 3G transfers 2; host d 1G; host e 1G"
  outages: List<Outage> = [Outage { host: 2, at: 5s }, Outage { host: 4, at: 20s }]
  printed = of(simulation.run(lab_of("{hosts}; {machines}", class_in: 2m), Scenario { outages }))
  expect printed.lines.last_items(4) == [
    "Not confirmed by every host, so memory may still be held:",
    "  wave 1: move x (2G) a -> c",
    "  wave 1: move y (1G) a -> c",
    "  wave 2: move v (1G) b -> e",
  ]
}

test "each team gets a line after the count, in the order of the file" {
  lab = lab_of("{one_move}; host c 2G; machine y 1G c; machine z 1G c; team red y x; team blue z")
  lines = of(simulation.run(lab, Scenario { outages: [Outage { host: 1, at: 5m }] })).lines
  at = lines.find_where(line => line.starts_with("Placed 2 of 3")) else panic("it has a count")
  expect lines[at + 1..at + 4]
    == ["Team red isn't ready: 1 of 2 placed.", "Team blue is ready.", "Not placed:"]
}

test "a team isn't ready if its machine only arrives during class" {
  lab = lab_of("{one_move} in-use; machine y 1G b -> a; team red x y", class_in: 25s)
  lines =
    of(simulation.run(lab, Scenario { outages: [Outage { host: 0, at: 17s, length: 1s }] })).lines
  expect lines.last_items(3) == [
    "Team red isn't ready: 1 of 2 placed.",
    "Not placed:",
    "  y (1G) is running on a: it wasn't ready until after class began",
  ]
}
