import ./fixtures { idle_swap, lab_of }

// The name of each machine's target.
fn chosen(lines: Str, silent: HostId? = none) -> Text {
  lab = lab_of(lines)
  var start = Snapshot.at_start(lab)
  if silent is some(host) { start.slots[host] = 0 }
  choose(lab, start).map(target => target.map(host => lab.hosts[host].name) else "-").join(" ")
}

test "a placement that fits is kept" { expect chosen(idle_swap) == "b a" }

test "an overbooked host turns away as little as it can" {
  expect chosen(
    "host a 7G; host b 5G; machine x 4G a -> b; machine y 2G a -> b; machine z 1G a -> b"
  ) == "b a b"
}

test "a stranded machine steps aside if another host has room, and otherwise keeps its place" {
  chain = "machine x 1G a -> b; machine y 1G b -> c; machine z 1G c -> d"
  hosts = "host a 1G; host b 1G; host c 1G; host d 1G"
  expect chosen("{hosts}; {chain}; machine w 1G d -> a", silent: 3) == "b c a d"
  expect chosen(
    "host a 1G; host b 2G; host c 2G; machine x 1G a -> b; machine y 2G b -> c",
    silent: 2,
  ) == "a b"
}

test "a suspended machine whose desired host is silent runs wherever there's room" {
  lab = lab_of("host a 1G; host b 1G; host c 1G; machine x 1G a -> c; machine y 1G b -> a")
  places = [snapshot.Place { host: 0, is_suspended: true }, snapshot.Place { host: 0 }]

  var start = Snapshot.at_rest(lab, places, snapshot.in_use_at_start(lab))
  start.slots[2] = 0
  expect choose(lab, start) == [1, 0]

  start.slots[1] = 0
  expect choose(lab, start) == [none, 0]
}
