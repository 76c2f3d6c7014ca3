import random
import ./fixtures { chain, idle_swap, lab_of, outline, random_lab }

// Carries out a plan, checks each wave against the spec, and returns where the machines end up.
fn replay(lab: Lab, waves: [Wave]) -> List<Place> {
  var places = lab.machines.map(entry => Place { host: entry.current }), seconds = 0
  for wave in waves {
    expect not wave.is_empty() and Set.of(wave.map(order => order.machine)).size == wave.size
    moves = wave.filter(order => order.action is :move)
    seconds += moves.map(order => order.machine.size / 128 + 2).max() else 1
    expect seconds <= lab.class_in.seconds()
    if lab.transfers is some(limit) { expect moves.size <= limit }
    for id, host in lab.hosts {
      expect moves.count(order => order.source == id or order.destination == id) <= host.transfers
      resident = lab.machines.filter(entry => places[entry.machine.id] == Place { host: id })
      arriving = wave.filter(order => order.destination == id and order.action is not :suspend)
      expect resident.sum(entry => entry.machine.size) + arriving.sum(order => order.machine.size)
        <= host.memory
    }

    for order in wave {
      was = places[order.machine.id]
      expect was.host == order.source
      if order.action is :suspend {
        expect not lab.machines[order.machine.id].starts_in_use and not was.is_suspended
      }

      if order.action is :resume { expect was.is_suspended }
      places[order.machine.id] = Place {
        host: order.destination,
        is_suspended: order.action is :suspend,
      }
    }
  }

  places
}

fn planned(lines: Str, class_in: Duration = 1h) -> Text {
  lab = lab_of(lines, class_in)
  waves = plan(lab, Snapshot.at_start(lab), lab.class_in)
  _ = replay(lab, waves)
  outline(lab, waves)
}

const large_swap = "host a 2G; host b 2G; machine x 2G a -> b in-use; machine y 2G b -> a"

test "a chain needs no temporary stop" { expect planned(chain) == "y>c | x>b" }

test "a circular wait is broken by parking if there's room, and otherwise by suspending" {
  expect planned("host c 2G; {large_swap}") == "y>c | x>b | y>a"
  expect planned("host c 1G; {large_swap}") == "suspend y | x>b | y>a"
}

test "one suspension serves a whole exchange" {
  machines = "machine w 1G a -> b; machine x 1G a -> b; machine y 1G b -> a; machine z 1G b -> a"
  expect planned("host a 2G; host b 2G; {machines}") == "suspend y | w>b | z>a | x>b | y>a"
}

test "separate circles are broken in the same wave" {
  other = "host c 1G; host d 1G; machine v 1G c -> d; machine w 1G d -> c"
  expect planned("{large_swap}; {other}") == "suspend y, suspend w | x>b, v>d | y>a, w>c"
}

test "several small machines make way for a large one" {
  machines = "machine x 2G a -> b in-use; machine y 1G b -> a in-use; machine z 1G b -> a"
  expect planned("host a 2G; host b 2G; host c 1G; {machines}")
    == "y>c, suspend z | x>b | y>a | z>a"
}

test "an idle bystander makes way when the whole circle is in use" {
  expect planned("host c 2G; machine z 2G c; {large_swap} in-use")
    == "suspend z | y>c | x>b | y>a | resume z"
}

test "a circle that can't be broken is left alone, and doesn't hold up the rest" {
  expect planned("{large_swap} in-use") == ""
  expect planned("{large_swap} in-use; host c 1G; host d 1G; machine z 1G c -> d") == "z>d"
}

test "a swap isn't begun unless it can be finished before class" {
  expect planned(large_swap, class_in: 37s) == "suspend y | x>b | y>a"
  expect planned(large_swap, class_in: each(36s, 0s)) == ""
}

test "one swap is done when there's only time for one" {
  other = "host c 2G; host d 2G; machine v 2G c -> d; machine w 2G d -> c"
  expect planned("transfers 1; {large_swap}; {other}", class_in: 37s) == "suspend y | x>b | y>a"
}

test "at least as many swaps are done as would fit one after another" (seed: u64) {
  var rng = random.new(seed), hosts = "", machines = List<Text>()
  sizes = List.filled_by(rng.between(1, 6), _ => rng.between(1, 3))
  for id, size in sizes {
    mark = if rng.chance(0.3) { "in-use" } else { "" }
    hosts.add("host a{id} {size}G; host b{id} {size}G;")
    machines.push("machine x{id} {size}G a{id} -> b{id} {mark}")
    machines.push("machine y{id} {size}G b{id} -> a{id}")
  }

  rng.shuffle(edit machines)
  class_in = 1s * rng.between(0, 200)
  var elapsed = 0s, fitting = 0
  for size in sizes.sorted() {
    elapsed += 1s + 2s * (size * 8 + 2)  // That's a suspension and two moves.
    if elapsed <= class_in { fitting += 1 }
  }

  lab = lab_of("transfers {rng.between(1, 3)}; {hosts}{machines.join(";")}", class_in)
  places = replay(lab, plan(lab, Snapshot.at_start(lab), class_in))
  expect lab.machines.count(entry => places[entry.machine.id] == Place { host: entry.desired })
    >= fitting * 2
}

test "a machine that's too large to move in time doesn't hold up a small one" {
  expect planned("host a 9G; host b 9G; machine x 8G a -> b; machine y 1G a -> b", 30s) == "y>b"
}

test "more machines are suspended when that's the only way to finish in time" {
  hosts = "host a 3G transfers 4; host b 3G transfers 4"
  machines = List.filled_by(3, id => "machine x{id} 1G a -> b; machine y{id} 1G b -> a").join(";")
  (class_in, suspensions) = each((61s, 1), (55s, 2), (21s, 3))
  lab = lab_of("{hosts}; {machines}", class_in)
  waves = plan(lab, Snapshot.at_start(lab), class_in)
  expect replay(lab, waves) == lab.machines.map(entry => Place { host: entry.desired })
  expect outline(lab, waves).count("suspend") == suspensions
}

test "idle machines always reach a placement that fits" (seed: u64) {
  var rng = random.new(seed)
  lab = random_lab(edit rng, in_use_share: 0.0, may_overbook: false)
  places = replay(lab, plan(lab, Snapshot.at_start(lab), lab.class_in))
  expect places == lab.machines.map(entry => Place { host: entry.desired })
}

test "no plan leaves a machine suspended, or takes one off its desired host for good" (
  seed: u64,
  may_overbook: Bool,
) {
  var rng = random.new(seed)
  lab = random_lab(edit rng, rng.float(), may_overbook, each(1h, 2m, 40s))
  places = replay(lab, plan(lab, Snapshot.at_start(lab), lab.class_in))
  for id, entry in lab.machines {
    expect not places[id].is_suspended
    if entry.current == entry.desired { expect places[id].host == entry.desired }
  }
}

test "a plan goes by the machines that are in use now, whatever the file marks" {
  lab = lab_of(idle_swap)
  start = Snapshot { ..Snapshot.at_start(lab), in_use: [false, true] }
  expect outline(lab, plan(lab, start, none)) == "suspend x | y>a | x>b"
}
