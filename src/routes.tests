import ./fixtures { lab_of, outline, snapshot_of }

// y is suspended on b, and has room on a once x has gone to b. z has nothing to do with it.
pub const midway = "host a 1G; host b 1G; host c 1G; host d 1G;"
  + "machine x 1G a -> b; machine y 1G b -> a; machine z 1G c -> d"

pub fn move_home(lab: Lab, id: MachineId, wave: Size = 1) -> Order {
  MachineEntry { machine, current, desired, .. } = lab.machines[id]
  Order { wave, action: :move, machine, source: current, destination: desired }
}

test "a route can't overfill a host, or use a silent one" {
  lab = lab_of(midway)
  var start = snapshot_of(lab, "y@b!")
  (x, y) = (move_home(lab, 0), move_home(lab, 1))
  expect follow(lab, start, [y, x], needed_running(lab, start)) is none
  start.leave_out(0)
  expect follow(lab, start, [x, y], needed_running(lab, start)) is none
}

test "a route only keeps a move that places a machine if the goal asks for that" {
  lab = lab_of(midway)
  start = snapshot_of(lab, "y@b!")
  orders = [2, 0, 1].map(id => move_home(lab, id))
  var goal = needed_running(lab, start)
  expect outline(lab, [shorten(lab, start, orders, goal)]) == "x>b, y>a"
  goal.place(start, lab.machines[2])
  expect outline(lab, [shorten(lab, start, orders, goal)]) == "z>d, x>b, y>a"
}

test "an order only joins an earlier wave if the route is packed tightly" {
  (packing, expected) =
    each((Packing.tight, "x>b, z>d | y>a"), (Packing.wave_by_wave, "x>b | y>a, z>d"))
  lab = lab_of(midway)
  route = [move_home(lab, 0), move_home(lab, 1, wave: 2), move_home(lab, 2, wave: 2)]
  expect outline(lab, pack(lab, snapshot_of(lab, "y@b!"), route, packing)) == expected
}
