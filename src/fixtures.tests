// Helpers that the tests of several modules share.
import ./lab { Lab }
import ./lab_file
import ./protocol { Order }
import ./snapshot { Snapshot, starting_places }

// A lab with these lines, which are separated by semicolons. A gigabyte takes 8 seconds to copy.
pub fn lab_of(lines: Str, class_in: Duration = 1h) -> Lab {
  lab_file.parse("class-in {class_in}\nspeed 128M\n{lines.replace(";", "\n")}")
}

pub fn first_snapshot(lab: Lab) -> Snapshot { Snapshot.at_rest(lab, starting_places(lab)) }

// Spells out waves, as in "suspend x | y>a, z>c".
pub fn outline(lab: Lab, waves: [List<Order>]) -> Text {
  waves.map(wave => wave.map(order => order_outline(lab, order)).join(", ")).join(" | ")
}

fn order_outline(lab: Lab, order: Order) -> Text {
  name = lab.machines[order.machine.id].name
  if order.action is :move {
    "{name}>{lab.hosts[order.destination].name}"
  } else {
    "{order.action} {name}"
  }
}
