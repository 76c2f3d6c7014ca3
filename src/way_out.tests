import ./fixtures { lab_of, outline, snapshot_of }
import ./report
import ./simulation { Login, Scenario }

fn everyone(room: Lab, at: Duration) -> List<Login> {
  room.machines
    .filter(entry => not entry.is_spare)
    .map(entry => Login { machine: entry.machine.id, at })
}

test "if logins have closed the way back, a stop goes on until every machine is running" {
  room = lab_of(
    "host a 11G transfers 3; host b 13G; host c 13G transfers 2; machine p 5G c -> b;"
      + "machine q 7G a -> c; machine r 2G b -> c; machine s 4G a -> c; machine t 6G b -> a;"
      + "machine u 5G b -> a; machine v 8G c -> b",
    class_in: 258s,
  )

  ended = simulation.run(room, Scenario { logins: everyone(room, 174s), stop_at: 175s })
  expect room.machines.all(entry => ended.locate(entry.machine).1.is_running())
  expect not report.of(ended).text().contains("can't log in to p")
}

// y is suspended on b, and has room on a once x has gone to b. z has nothing to do with it.
const midway = "host a 1G; host b 1G; host c 1G; host d 1G;"
  + "machine x 1G a -> b; machine y 1G b -> a; machine z 1G c -> d"

fn move_home(room: Lab, id: MachineId) -> Order {
  entry = room.machines[id]
  Order {
    wave: 1,
    action: :move,
    machine: entry.machine,
    source: entry.current,
    destination: entry.desired,
  }
}

test "a way out is taken without its needless moves, and only if there's time" {
  (time_left, expected) = each((20s, "x>b | y>a"), (19s, ""))
  room = lab_of(midway)
  earlier = [move_home(room, 2), move_home(room, 0), move_home(room, 1)]
  (waves, way) = keep_open(room, snapshot_of(room, "y@b!"), [], earlier, time_left)
  expect outline(room, waves) == expected and outline(room, [way]) == "x>b, y>a"
}

test "a way out can't overfill a host, or use a silent one" {
  room = lab_of(midway)
  var start = snapshot_of(room, "y@b!")
  expect follow(room, start, [move_home(room, 1), move_home(room, 0)]) is none
  start.leave_out(0)
  expect follow(room, start, [move_home(room, 0), move_home(room, 1)]) is none
}

test "a spare machine needs no way out" {
  room = lab_of(midway.replace("b -> a", "b -> a spare"))
  expect find(room, snapshot_of(room, "y@b!"), [], [])?.size == 0
}
