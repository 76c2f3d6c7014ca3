// The things that a plan is asked for, one by one, when it can't do everything.
import ./lab { Lab, MachineId }
import ./snapshot { Snapshot }

pub type Want =
  | run(MachineId)          // On any host.
  | place(List<MachineId>)  // All of them, each on its desired host.

pub fn Want.machines(self) -> List<MachineId> {
  match self {
    :run(id) => [id]
    :place(ids) => ids
  }
}

pub fn Want.is_met(self, lab: Lab, known: Snapshot) -> Bool {
  match self {
    :run(id) => not known.places[id].is_suspended
    :place(ids) => ids.all(id => known.is_placed(lab.machines[id]))
  }
}
