// Makes the controller's plans. The planner treats all machines alike, and this puts teams first
// and spare machines last.
import ./lab { Lab }
import ./planner
import ./schedule { Schedule, Wave, time_after }
import ./snapshot { Snapshot }
import ./spares
import ./transfers { wave_fits }

// A plan whose only aim is to get the suspended machines running, and the spare ones last.
pub fn rescue(lab: Lab, start: Snapshot, time_left: Duration?) -> List<Wave> {
  claim every wave in result { wave_fits(wave, start) }

  if not lab.has_priorities() { return planner.rescue(lab, start, time_left) }
  waves = planner.rescue(lab, without_suspended_spares(lab, start), time_left)
  var waking = Schedule.new(lab, start.after(waves))
  spares.wake(lab, edit waking, time_after(lab, waves, time_left))
  waves + waking.waves
}

fn without_suspended_spares(lab: Lab, take start: Snapshot) -> Snapshot {
  for id, entry in lab.machines {
    if entry.is_spare and start.places[id].is_suspended { start.freedom[id] = :frozen }
  }

  start
}
