import random
import ./fixtures { lab_of, outline, snapshot_of, timed_waves }
import ./report
import ./routes { midway, move_home }
import ./simulation { Login, Scenario, Simulation }

fn everyone(lab: Lab, at: Duration) -> List<Login> {
  lab.machines
    .filter(entry => not entry.is_spare)
    .map(entry => Login { machine: entry.machine.id, at })
}

fn is_all_running(ended: Simulation) -> Bool {
  ended.lab.machines.all(entry => ended.locate(entry.machine).1.is_running())
}

test "if logins have closed the way back, a stop goes on until every machine is running" {
  lab = lab_of(
    "host a 11G transfers 3; host b 13G; host c 13G transfers 2; machine p 5G c -> b;"
      + "machine q 7G a -> c; machine r 2G b -> c; machine s 4G a -> c; machine t 6G b -> a;"
      + "machine u 5G b -> a; machine v 8G c -> b",
    class_in: 258s,
  )

  ended = simulation.run(lab, Scenario { logins: everyone(lab, 174s), stop_at: 175s })
  expect is_all_running(ended)
  expect not report.of(ended).text().contains("can't log in to p")
}

test "a login fails if it would leave a suspended machine with nowhere to run" {
  lab = lab_of(
    "transfers 1; host a 15G; host b 21G; machine p 7G a -> b; machine q 6G b -> a in-use;"
      + "machine r 7G a -> b in-use; machine s 3G b -> a; machine t 6G b -> a; machine u 6G b"
  )

  // s is suspended, and each host has 2G free. One of t and u will have to step aside for it.
  logins = everyone(lab, 111500ms)
  ended = simulation.run(lab, Scenario { logins, stop_at: 109500ms })
  expect is_all_running(ended)
  expect report.of(ended).lines.filter(line => line.contains("can't"))
    == [" 1:51  a student can't log in to s", " 1:51  a student can't log in to u"]
}

test "plans that leave a machine suspended don't take turns undoing each other" {
  lab = lab_of(
    "host a 12G transfers 2; host b 15G transfers 2; host c 18G transfers 2; host d 38G;"
      + "machine m0 3G c; machine m1 5G d -> b; machine m2 7G b -> d; machine m3 4G c -> d;"
      + "machine m4 4G b -> d; machine m5 6G c -> b; machine m6 4G c -> b; machine m7 6G d -> c;"
      + "machine m8 7G a; machine m9 8G d; machine m10 8G d; machine m11 3G d -> a;"
      + "machine m12 4G b -> c; machine m13 5G a -> c; machine m14 7G d",
    class_in: each(386s, 1h),  // The way out only fits before the later one.
  )

  ended = simulation.run(lab, Scenario { logins: everyone(lab, 108s) })
  expect is_all_running(ended) and ended.now < 10m
}

// Hosts that are full before and after, with machines of sizes that don't pack well.
fn awkward_lab(edit rng: random.Rng) -> Lab {
  host_count = rng.between(2, 3)
  loop {
    var before = List.filled(host_count, 0), after = List.filled(host_count, 0), machines = ""
    for id in 0..rng.between(5, 9) {
      (size, current, desired) = (rng.between(3, 8), rng.below(host_count), rng.below(host_count))
      before[current] += size
      after[desired] += size
      machines.add("machine m{id} {size * 128}M h{current} -> h{desired};")
    }

    if before != after or before.has(0) { continue }
    hosts = List.filled_by(host_count, id => "host h{id} {before[id] * 128}M transfers 2;")
    return lab_of(hosts.join("") + machines)
  }
}

test "without faults, logins and a stop leave every machine running" (seed: u64) {
  set_time_limit(120s)
  var rng = random.new(seed)
  lab = awkward_lab(edit rng)
  for (time, _) in timed_waves(simulation.run(lab, Scenario {})) {
    var scenario = Scenario { logins: everyone(lab, time + 1s * rng.below(3)) }
    rng.shuffle(edit scenario.logins)
    if rng.chance(0.7) { scenario.stop_at = time + 1s * rng.below(3) }
    expect is_all_running(simulation.run(lab, scenario))
  }
}

test "a way out is taken without its needless moves, and only if there's time" {
  (time_left, expected) = each((20s, "x>b | y>a"), (19s, ""))
  lab = lab_of(midway)
  earlier = [move_home(lab, 2), move_home(lab, 0), move_home(lab, 1)]
  (waves, way) = keep_open(lab, snapshot_of(lab, "y@b!"), [], earlier, time_left)
  expect outline(lab, waves) == expected and outline(lab, [way]) == "x>b, y>a"
}

test "a spare machine needs no way out" {
  lab = lab_of(midway.replace("b -> a", "b -> a spare"))
  expect find(lab, snapshot_of(lab, "y@b!"), [], [])?.size == 0
}
