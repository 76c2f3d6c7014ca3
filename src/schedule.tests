import ./fixtures { lab_of, outline }

// Adds each machine's move, in the order of the file.
fn packed(lines: Str) -> Text {
  lab = lab_of(lines)
  var schedule = Schedule.new(lab, Snapshot.at_start(lab))
  for entry in lab.machines { schedule.add(run_on(entry.machine, entry.desired)) }
  outline(lab, schedule.waves)
}

test "a move waits for the wave after the one that makes room for it" {
  machines = "machine x 1G b -> c; machine y 1G a -> b"
  expect packed("host a 1G; host b 1G transfers 2; host c 1G; {machines}") == "x>c | y>b"
  expect packed("host a 1G; host b 2G transfers 2; host c 1G; {machines}") == "x>c, y>b"
}

test "a host's limit counts the moves in both directions" {
  expect packed("host a 1G; host b 2G; host c 1G; machine x 1G b -> c; machine y 1G a -> b")
    == "x>c | y>b"
}

test "the lab's limit counts every move" {
  pairs = "host a 1G; host b 1G; host c 1G; host d 1G; machine x 1G a -> b; machine y 1G c -> d"
  expect packed(pairs) == "x>b, y>d"
  expect packed("transfers 1; {pairs}") == "x>b | y>d"
}

test "a suspended machine frees its memory once, and not again when it leaves" {
  lab = lab_of("host a 1G; host b 1G; machine x 1G a; machine y 1G b")
  (x, y) = (lab.machines[0].machine, lab.machines[1].machine)
  var schedule = Schedule.new(lab, Snapshot.at_start(lab))
  schedule.add(Step { machine: x, to: Place { host: 0, is_suspended: true } })
  expect not schedule.can_run_now(y, 0)
  schedule.close_wave()
  expect schedule.can_run_now(y, 0)

  schedule.add(run_on(y, 0))
  schedule.add(run_on(x, 1))
  expect outline(lab, schedule.waves) == "suspend x | y>a | x>b"
  expect schedule.free == [0, 0]
}

test "a longer move only joins a reserved wave if that still ends in time" {
  (time, expected) = each((18s, "x>b, y>d"), (17s, "x>b | y>d"))
  lab = lab_of(
    "host a 1G; host b 1G; host c 2G; host d 2G; machine x 1G a -> b; machine y 2G c -> d"
  )
  var schedule = Schedule.new(lab, Snapshot.at_start(lab))
  schedule.add(run_on(lab.machines[0].machine, 1))
  schedule.reopen(lab, time)
  schedule.add(run_on(lab.machines[1].machine, 3))
  expect outline(lab, schedule.waves) == expected
}
