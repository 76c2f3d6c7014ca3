// The planner treats all machines alike. These plans put teams first, and spare machines last.
import ./lab { Lab, MachineEntry }
import ./planner
import ./schedule { Schedule, Wave, is_in_time, run_on, time_after }
import ./snapshot { Place, Snapshot }
import ./spares
import ./transfers { wave_fits }
import ./triage
import ./wants { Want }

// The planner's own plan is kept unless another has a smaller shortfall. It never adds to the
// shortfall itself, so planning again and again still comes to an end.
pub fn improve(lab: Lab, start: Snapshot, usual: [Wave], time_left: Duration?) -> List<Wave> {
  proved require every wave in usual { wave_fits(wave, start) }
  claim every wave in result { wave_fits(wave, start) }

  if not lab.has_priorities() { return usual }
  to_beat = shortfall(lab, start.after(usual))
  if to_beat.is_nothing() { return usual }
  granted = triage.schedule(lab, start, time_left)
  if granted.waves.is_empty() { return usual }  // Completing it would only give that plan again.

  favoring = planner.complete(lab, granted, time_left)
  is_better = shortfall(lab, start.after(favoring)) < to_beat
  if is_better and not leads_to_placing_all(lab, start, usual, time_left) {
    triage.unhurried(lab, start, favoring, time_left)
  } else {
    usual
  }
}

// How far a lab is from the aims that come before placing as many machines as possible. A machine
// is displaced if it should stay, and isn't running on its host.
data Shortfall {
  needed_suspended: Int,
  needed_displaced: Int,
  teams_unready: List<Bool>,
  spares_suspended: Int,
  spares_displaced: Int,
}

Shortfall is Ordered

fn shortfall(lab: Lab, known: Snapshot) -> Shortfall {
  spare = lab.machines.filter(entry => entry.is_spare)
  Shortfall {
    needed_suspended: known.needed_suspended(lab).size,
    needed_displaced: triage.put_backs_before_teams(lab, known).size,
    teams_unready: lab.teams.map(team => not Want.place(team.members).is_met(lab, known)),
    spares_suspended: spare.count(entry => known.places[entry.machine.id].is_suspended),
    spares_displaced: spare.count(entry => entry.should_stay() and not known.is_placed(entry)),
  }
}

fn Shortfall.is_nothing(self) -> Bool {
  @needed_suspended + @needed_displaced + @spares_suspended + @spares_displaced == 0
    and not @teams_unready.has(true)
}

pub fn places_all(lab: Lab, start: Snapshot, waves: [Wave]) -> Bool {
  outcome = start.after(waves)
  lab.machines.all(entry => outcome.is_placed(entry))
}

// The controller takes another look after each plan, which may place the machines that it left out.
fn leads_to_placing_all(lab: Lab, start: Snapshot, waves: [Wave], time_left: Duration?) -> Bool {
  if waves.is_empty() { return places_all(lab, start, waves) }
  (next, time) = (start.after(waves), time_after(lab, waves, time_left))
  leads_to_placing_all(lab, next, planner.plan(lab, next, time), time)
}

// The machines that could go to their desired hosts without taking any room that these waves need,
// most important first.
pub fn compatible_movers(lab: Lab, start: Snapshot, waves: [Wave]) -> List<MachineEntry> {
  outcome = start.after(waves)
  var leftover = copy outcome.free, candidates = List<MachineEntry>()
  for machine in triage.ranking(lab, start, outcome) {
    entry = lab.machines[machine.id]
    if not outcome.is_placed(entry) {
      if machine.size > leftover[entry.desired] { continue }
      leftover[entry.desired] -= machine.size
    }

    candidates.push(entry)
  }

  candidates
}

// A plan whose only aim is to get the suspended machines running. It tries the planner's rescue and
// triage's for the needed ones, and then gives the spare ones the room that's left.
pub fn rescue_needed_first(lab: Lab, start: Snapshot, time_left: Duration?) -> List<Wave> {
  claim every wave in result { wave_fits(wave, start) }

  if not lab.has_priorities() { return planner.rescue_all_alike(lab, start, time_left) }
  var waves = resume_in_place(lab, start, time_left)
  for round in Round.all {
    known = start.after(waves)
    if known.needed_suspended(lab).is_empty() { break }
    waves += round.plan(lab, known, time_after(lab, waves, time_left))
  }

  var waking = Schedule.new(lab, start.after(waves))
  spares.wake(lab, edit waking, time_after(lab, waves, time_left))
  waves + waking.waves
}

// The planner's rescue sends a machine on to its desired host if it can. A plan for teams may have
// suspended hundreds, and sending those on would carry out the very plan that was stopped. So
// they're resumed where they are, unless the lab never needed such a plan.
fn resume_in_place(lab: Lab, start: Snapshot, time_left: Duration?) -> List<Wave> {
  claim every wave in result { wave_fits(wave, start) }

  var resuming = Schedule.new(lab, start)
  for MachineEntry { machine, is_spare, .. } in lab.machines {
    Place { host, is_suspended } = start.places[machine.id]
    if is_spare or not is_suspended or not start.can_reach(machine, host) { continue }
    if resuming.can_run_now(machine, host) { resuming.add(run_on(machine, host)) }
  }

  if resuming.is_idle() or not is_in_time(lab, resuming.waves, time_left) { return [] }
  is_as_usual = shortfall(lab, start).spares_suspended == 0 and has_time_and_room_for_all(lab)
  if is_as_usual { [] } else { resuming.waves }
}

fn has_time_and_room_for_all(lab: Lab) -> Bool {
  start = Snapshot.at_start(lab)
  leads_to_placing_all(lab, start, planner.plan(lab, start, lab.class_in), lab.class_in)
}

// The ways to rescue a needed machine. Each is only for those that the earlier ones left suspended.
type Round =
  | saving_teams     // Spare machines alone give way, if the usual rescue would break up a team.
  | usual            // Any machine may be moved, but none is left suspended.
  | spending_spares  // Machines may be moved, and spare ones left suspended.

fn Round.plan(self, lab: Lab, take known: Snapshot, time_left: Duration?) -> List<Wave> {
  claim every wave in result { wave_fits(wave, old known) }

  known.freeze(lab, (entry, place) => entry.is_spare and place.is_suspended)
  match self {
    :saving_teams => {
      outcome = known.after(planner.rescue_all_alike(lab, known, time_left))
      ready =
        lab.teams.map(team => Want.place(team.members)).filter(want => want.is_met(lab, known))
      if ready.all(want => want.is_met(lab, outcome)) { return [] }
      known.freeze(lab, (entry, place) => not entry.is_spare and not place.is_suspended)
      waves = triage.rescue_spending_spares(lab, known, time_left)
      if known.after(waves).needed_suspended(lab).is_empty() { waves } else { [] }
    }
    :usual => planner.rescue_all_alike(lab, known, time_left)
    :spending_spares => triage.rescue_spending_spares(lab, known, time_left)
  }
}
