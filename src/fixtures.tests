// Helpers that the tests of several modules share.
import random
import ./lab { Lab, Team }
import ./lab_file
import ./planner
import ./protocol { Order }
import ./report { Report }
import ./schedule { Wave, orders_in }
import ./simulation { Simulation }
import ./snapshot { Snapshot, in_use_at_start, starting_places }

// A lab with these lines, which are separated by semicolons. A gigabyte takes 8 seconds to copy.
pub fn lab_of(lines: Str, class_in: Duration = 1h) -> Lab {
  lab_file.parse("class-in {class_in}\nspeed 128M\n{lines.replace(";", "\n")}")
}

pub const one_move = "host a 1G; host b 1G; machine x 1G a -> b"
pub const chain = "host a 1G; host b 1G; host c 1G; machine x 1G a -> b; machine y 1G b -> c"

// In both of these, y is suspended, then x moves, and then y does.
pub const idle_swap = "host a 1G; host b 1G; machine x 1G a -> b; machine y 1G b -> a"
pub const in_use_swap = "host a 1G; host b 1G; machine x 1G a -> b in-use; machine y 1G b -> a"

// Spells out waves, as in "suspend x | y>a, z>c".
pub fn outline(lab: Lab, waves: [Wave]) -> Text {
  waves.map(wave => wave.map(order => order_outline(lab, order)).join(", ")).join(" | ")
}

fn order_outline(lab: Lab, order: Order) -> Text {
  name = lab.machines[order.machine.id].name
  if order.action is :move {
    "{name}>{lab.hosts[order.destination].name}"
  } else {
    "{order.action} {name}"
  }
}

// Each wave that a run has started, and when.
pub fn timed_waves(run: Simulation) -> List<(Duration, Wave)> {
  run.log.filter_map(((time, entry)) => {
    if entry is :controller(:wave_started(wave)) { (time, copy wave) } else { none }
  })
}

pub fn waves_of(run: Simulation) -> List<Wave> { timed_waves(run).map(((_, wave)) => wave) }

// The report's lines for the machines that weren't placed.
pub fn not_placed_lines(printed: Report) -> List<Text> {
  text = printed.text()
  (_, rest) = text.cut_text("Not placed:\n")
  (rest else "").cut_text("Not confirmed").0.lines().map(line => "{line.trim()}")
}

// A small lab whose hosts have little or no spare memory. Both placements fit, unless
// `may_overbook`, and then only the current one has to.
pub fn random_lab(
  edit rng: random.Rng,
  in_use_share: F64,
  may_overbook: Bool,
  class_in: Duration = 1h,
) -> Lab {
  host_count = rng.between(2, 5)
  var before = List.filled(host_count, 0), after = List.filled(host_count, 0), machines = ""
  for id in 0..rng.between(1, 12) {
    (size, current, desired) = (rng.between(1, 4), rng.below(host_count), rng.below(host_count))
    before[current] += size
    if not may_overbook { after[desired] += size }
    mark = if rng.chance(in_use_share) { "in-use" } else { "" }
    machines.add("machine m{id} {size}G h{current} -> h{desired} {mark};")
  }

  var hosts = ""
  for id in 0..host_count {
    spare = if rng.chance(0.3) { rng.between(1, 3) } else { 0 }
    memory = max(max(before[id], after[id]) + spare, 1)
    hosts.add("host h{id} {memory}G transfers {rng.between(1, 3)};")
  }

  limit = if rng.chance(0.5) { "transfers {rng.between(1, 3)}" } else { "" }
  lab_of("{hosts}{machines}{limit}", class_in)
}

// The lab partway through a plan. "x@b y@b!" has x running on b, and y suspended there.
pub fn snapshot_of(lab: Lab, changes: Str) -> Snapshot {
  var places = starting_places(lab)
  for change in changes.words() {
    (name, host_name) = change.trim_suffix("!").cut('@')
    id = lab.machines.find_where(entry => entry.name == name) else panic("no such machine")
    host = lab.hosts.find_where(entry => host_name == entry.name) else panic("no such host")
    places[id] = snapshot.Place { host, is_suspended: change.ends_with("!") }
  }

  Snapshot.at_rest(lab, places, in_use_at_start(lab))
}

// A small lab that's often short of time or room. Some of its idle machines are spare, and some of
// the others are in teams.
pub fn random_lab_with_teams(edit rng: random.Rng) -> Lab {
  (in_use_share, may_overbook, class_in) = (rng.float(), rng.chance(0.5), 1s * rng.between(0, 200))
  var lab = random_lab(edit rng, in_use_share, may_overbook, class_in)
  spare_share = rng.float() * 0.6
  for edit entry in lab.machines {
    entry.is_spare = not entry.starts_in_use and rng.chance(spare_share)
  }

  var needed = lab.machines.filter(entry => not entry.is_spare).map(entry => entry.machine.id)
  rng.shuffle(edit needed)
  while not needed.is_empty() and (lab.teams.is_empty() or rng.chance(0.7)) {
    members = needed.split_off(max(needed.size - rng.between(1, 3), 0))
    lab.teams.push(Team { name: "t{lab.teams.size}", members })
  }

  lab
}

// A lab whose hosts are all full, both before and after, with machines that don't pack well. The
// first host has `slack` times 128M besides.
pub fn packed_lab(edit rng: random.Rng, in_use_share: F64, slack: Int = 0) -> Lab {
  (host_count, memory) = (rng.between(3, 6), rng.between(8, 12))
  var machines = List<(Int, Int)>()
  for host in 0..host_count {
    var left = memory
    while left > 0 {
      size = min(rng.between(1, 8), left)
      machines.push((size, host))
      left -= size
    }
  }

  var free = List.filled(host_count, memory), lines = ""
  for host in 0..host_count {
    lines.add("host h{host} {(memory + if host == 0 { slack } else { 0 }) * 128}M;")
  }

  for id, (size, current) in machines.sorted_by(((size, _)) => -size) {
    roomy = List.filled_by(host_count, host => host).filter(host => size <= free[host])
    desired = rng.choice(roomy) else return packed_lab(edit rng, in_use_share, slack)
    free[desired] -= size
    mark = if rng.chance(in_use_share) { "in-use" } else { "" }
    lines.add("machine m{id} {size * 128}M h{current} -> h{desired} {mark};")
  }

  lab_of(lines)
}

// A small lab whose plan moves a needed machine that should stay. It may have teams and spare
// machines.
pub fn lab_that_parks_a_stayer(edit rng: random.Rng) -> Lab {
  has_priorities = rng.chance(0.5)
  loop {
    lab = if has_priorities {
      Lab { ..random_lab_with_teams(edit rng), class_in: 1h }
    } else {
      random_lab(edit rng, in_use_share: 0.7, may_overbook: false)
    }

    for order in orders_in(planner.plan(lab, Snapshot.at_start(lab), none)) {
      entry = lab.machines[order.machine.id]
      if order.action is :move and entry.should_stay() and not entry.is_spare { return lab }
    }
  }
}
