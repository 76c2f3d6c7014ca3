import random
import ./fixtures { lab_of, random_lab_with_teams }

// The name of each machine's target, when the first machine has to be placed.
fn chosen(lines: Str, also: [Want] = []) -> Text? {
  lab = lab_of(lines)
  targets = try choose(lab, Snapshot.at_start(lab), [Want.place([0])] + also, none)
  targets.map(target => target.map(host => lab.hosts[host].name) else "-").join(" ")
}

const blocked = "host a 2G; host b 2G; machine x 2G a -> b"

test "a machine that should stay only gives up its room if it's spare" {
  expect chosen("{blocked}; machine y 2G b") is none
  expect chosen("{blocked}; machine y 2G b spare") == "b -"
}

test "a spare machine that's wanted isn't suspended" {
  expect chosen("{blocked}; machine y 2G b spare", [:run(1)]) == "b a"
  expect chosen("{blocked}; machine y 2G b spare", [:place([1])]) is none
}

test "a machine that's in the way goes to its desired host if that has room, or else to any" {
  expect chosen("host c 2G; {blocked}; machine y 2G b -> c") == "b c"
  expect chosen("host c 1G; {blocked}; machine y 2G b -> c") == "b a"
}

test "an evicted machine may evict another" {
  lines = "host a 2G; host b 2G; machine x 1G a -> b; machine y 2G b -> a; machine z 1G a"
  expect chosen("{lines} -> b") == "b a b"
  expect chosen("{lines} spare") == "b a -"
  expect chosen(lines) is none
}

test "no more spare machines are suspended than it takes" {
  spares = "machine s 1G b spare; machine t 2G b spare; machine u 1G b spare"
  expect chosen("host a 2G; host b 4G; machine x 2G a -> b; {spares}") == "b b - b"
}

test "the targets fit, meet the wants, and only cost spare machines" (seed: u64) {
  var rng = random.new(seed)
  lab = random_lab_with_teams(edit rng)
  members = lab.teams.flat_map(team => team.members)
  targets = choose(lab, Snapshot.at_start(lab), [:place(members)], none) else return
  for id, entry in lab.machines {
    expect entry.is_spare or targets[id] is not none
    if members.has(id) or (entry.current == entry.desired and not entry.is_spare) {
      expect targets[id] == entry.desired
    }
  }

  for id, host in lab.hosts {
    guests = lab.machines.filter(entry => targets[entry.machine.id] == id)
    expect guests.sum(entry => entry.machine.size) <= host.memory
  }
}
