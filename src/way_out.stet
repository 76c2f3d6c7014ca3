// Keeps a needed machine from being left suspended with nowhere to run.
//
// The usual rescue goes back toward the placement that the lab began with. It can miss the way
// there, and a login can close it, since a machine that was suspended to get where it is can't be
// suspended again. So the controller remembers one way that's known to work.
import ./lab { Lab }
import ./planner
import ./priorities
import ./protocol { Order }
import ./routes { Route, follow, needed_running, pack, shorten }
import ./schedule { Wave, is_in_time, orders_in, until_running }
import ./snapshot { Snapshot }
import ./transfers { wave_fits }
import ./triage

// It gets every needed machine running.
pub type WayOut = Route

// A way out that begins with these waves. What's left of an earlier one is tried first.
pub fn find(lab: Lab, start: Snapshot, waves: [Wave], earlier: [Order]) -> WayOut? {
  ahead = start.after(waves)

  // Only the latest wave can have had an order aborted, or there would have been a new plan.
  remainder = earlier.filter(order => order.wave >= ahead.next_wave - 1)
  goal = needed_running(lab, ahead)
  rest = follow(lab, ahead, remainder, goal)
    else follow(lab, ahead, orders_in(priorities.rescue_needed_first(lab, ahead, none)), goal)
    else follow(lab, ahead, orders_in(planner.plan(lab, ahead, none)), goal)
    else follow(lab, ahead, orders_in(triage.rescue_spending_spares(lab, ahead, none)), goal)
  orders_in(waves) + try rest
}

// Returns the plan to carry out, and its way out. If the usual plan leaves a needed machine
// suspended, a way out takes its place. If there's no time for that, it's left until after the
// stop, and the usual plan is only followed if it leaves one open.
pub fn keep_open(
  lab: Lab,
  start: Snapshot,
  take usual: List<Wave>,
  earlier: [Order],
  time_left: Duration?,
) -> (List<Wave>, WayOut) {
  proved require every wave in usual { wave_fits(wave, start) }
  claim every wave in result.0 { wave_fits(wave, start) }

  if start.after(usual).awaiting_rescue(lab).is_empty() { return (usual, orders_in(usual)) }
  way = find(lab, start, [], earlier)
    else find(lab, start, usual, earlier)
    else return (usual, orders_in(usual))

  short = shorten(lab, start, way, needed_running(lab, start))
  waves = until_running(start, pack(lab, start, short, :tight))
  if is_in_time(lab, waves, time_left) { return (waves, orders_in(waves)) }
  if not usual.is_empty() and find(lab, start, usual, earlier) is some(later) {
    return (usual, later)
  }

  ([], orders_in(waves))
}
