// Chooses which plan is tried when. The controller says what it knows and what has happened, and
// each of the other planning modules makes or checks one kind of plan.
import ./lab { Lab }
import ./last_room
import ./planner
import ./priorities
import ./schedule { Schedule, Wave, orders_in }
import ./snapshot { Snapshot }
import ./transfers { wave_fits }
import ./way_back { Done }
import ./way_out { WayOut }

// Which teams a lab's plans go by. As one team, all its machines are in that team, and none is
// spare.
pub type Course =
  // A lab without teams or spare machines is always planned as one team.
  | teamless         // So far, that has only given the planner's own plans.
  | teamless_as_one  // It has changed a plan, so the lab is rescued as one team too.

  // Any other lab begins with one of the next two, and has the last after any surprise.
  | one_team
  | as_written  // By its own teams and spare marks.
  | either      // As one team if that places every machine, and otherwise as it's written.

// What the controller is doing when it asks for a plan.
pub type Situation =
  | working
  | awaiting_overdue  // It's working, but an order is overdue and hasn't been canceled.
  | stopped

// Something that the dry run before the first wave couldn't foresee.
pub type Surprise =
  | host_came_or_went
  | order_went_astray  // It was aborted, or was confirmed after the plan had given up on it.
  | login
  | fell_behind

// What one plan has to know of those before it.
pub type Strategy {
  course: Course,
  opening: Opening? = none,
  pub way_out: WayOut = [],  // The last that was known.
  history: List<Done> = [],  // Since a host last fell silent or came back.
}

// A large lab's first plan takes seconds, so the one that chose the course is kept for the run.
type Opening { start: Snapshot, time_left: Duration, waves: List<Wave> }
  claim every wave in @waves { wave_fits(wave, @start) }

// A lab's own teams and spare marks are set aside if it can be fully placed as one team. What the
// first plan leaves out may yet be placed in the seconds that its moves save, and only a dry run
// can tell.
pub fn Strategy.new(lab: Lab, places_all_in_dry_run: fn(Strategy) -> Bool) -> Strategy {
  if not lab.has_priorities() { return Strategy { course: :teamless } }

  start = Snapshot.at_start(lab)
  var trial = Strategy { course: :one_team }
  waves = trial.plan(lab, start, :working, lab.class_in)
  trial.opening = Opening { start, time_left: lab.class_in, waves }
  if priorities.places_all(lab, start, waves) or places_all_in_dry_run(trial) { return trial }
  Strategy { course: :as_written }
}

pub fn Strategy.note_done(edit self, done: Done) { @history.push(done) }

pub fn Strategy.note_surprise(edit self, surprise: Surprise) {
  if @course is :one_team | :as_written { @course = :either }
  if surprise is :host_came_or_went { @history = [] }
}

// A plan is proposed, and then gives way to any that does better by these, in turn:
// 1. It mustn't give away the room that a suspended, needed machine could go straight into.
// 2. It must get the needed machines running, or leave a way to.
// 3. Before a stop, it must put back the needed machines that should stay.
pub fn Strategy.plan(
  edit self,
  lab: Lab,
  known: Snapshot,
  situation: Situation,
  time_left: Duration?,
) -> List<Wave> {
  claim every wave in result { wave_fits(wave, known) }

  if @opening.take() is some(opening) and situation is :working {
    if opening.start == known and opening.time_left == time_left { return opening.waves }
  }

  proposed = @propose_keeping_room(lab, known, situation, time_left)
  if situation is :awaiting_overdue { return proposed }  // The other two may take detours.

  (waves, way) = way_out.keep_open(lab, known, proposed, @way_out, time_left)
  if situation is :working and way_back.find(lab, known, waves, @history, time_left) is some(back) {
    @way_out = orders_in(back)
    return back
  }

  @way_out = way
  waves
}

// A suspended machine takes the room that a plan would give away, or has it held if time is short.
fn Strategy.propose_keeping_room(
  edit self,
  lab: Lab,
  known: Snapshot,
  situation: Situation,
  time_left: Duration?,
) -> List<Wave> {
  claim every wave in result { wave_fits(wave, known) }

  waves = @propose(lab, known, situation, time_left)
  reservations = last_room.reservations(lab, known, waves)
  if reservations.is_empty() { return waves }
  instead = last_room.take_up(lab, known, reservations, time_left)
  if not instead.is_empty() { return instead }
  @propose_keeping_room(lab, last_room.holding(known, reservations), situation, time_left)
}

// A plan that places machines, or failing that, one that gets the suspended ones running.
fn Strategy.propose(
  edit self,
  lab: Lab,
  known: Snapshot,
  situation: Situation,
  time_left: Duration?,
) -> List<Wave> {
  claim every wave in result { wave_fits(wave, known) }

  match situation {
    :awaiting_overdue => return without_detours(lab, known, time_left)
    :working => {
      usual = planner.plan(lab, known, time_left)
      waves = @course.improve(lab, known, usual, time_left)
      if @course is :teamless and waves != usual { @course = :teamless_as_one }
      if not waves.is_empty() { return waves }
    }
    :stopped => {}
  }

  // A plan for one team may have suspended most of the lab. Without teams, the rescue would send
  // those machines on, and so carry out the very plan that was stopped.
  if @course is :teamless_as_one {
    priorities.rescue_needed_first(lab.as_one_team(), known, time_left)
  } else {
    priorities.rescue_needed_first(lab, known, time_left)
  }
}

// The plan that places machines on this course, before any of the checks in `Strategy.plan`.
pub fn Course.plan(self, lab: Lab, start: Snapshot, time_left: Duration?) -> List<Wave> {
  @improve(lab, start, planner.plan(lab, start, time_left), time_left)
}

// The planner's own plan, or one that does better by this course's teams.
fn Course.improve(
  self,
  lab: Lab,
  start: Snapshot,
  usual: [Wave],
  time_left: Duration?,
) -> List<Wave> {
  proved require every wave in usual { wave_fits(wave, start) }
  claim every wave in result { wave_fits(wave, start) }

  match self {
    :teamless | :teamless_as_one | :one_team =>
      priorities.improve(lab.as_one_team(), start, usual, time_left)
    :as_written => priorities.improve(lab, start, usual, time_left)
    :either => {
      waves = Course.one_team.improve(lab, start, usual, time_left)
      if priorities.places_all(lab, start, waves) { return waves }
      Course.as_written.improve(lab, start, usual, time_left)
    }
  }
}

// At most one wave, of moves that need nothing to happen first. A detour that's begun while
// confirmations are vanishing might never be finished.
fn without_detours(lab: Lab, known: Snapshot, time_left: Duration?) -> List<Wave> {
  claim every wave in result { wave_fits(wave, known) }

  empty = Schedule.new(lab, known)
  usual = planner.direct_moves(lab, empty, lab.machines, time_left).waves
  if usual.is_empty() or not lab.has_priorities() { return usual }

  // The moves mustn't get in the way of the plan that would be made if no order were open.
  var settled = Snapshot.at_rest(lab, known.places, known.in_use)
  for host in known.silent { settled.leave_out(host) }
  intended = Course.either.plan(lab, settled, time_left)
  if priorities.places_all(lab, settled, intended) { return usual }
  movers = priorities.compatible_movers(lab, settled, intended)
  planner.direct_moves(lab, empty, movers, time_left).waves
}
