// The rules that the controller follows. It knows where the machines start, and after that only
// what the hosts' reports tell it, and who has logged in. It decides when a plan is needed, and
// leaves the choice of one to its Strategy.
import ./lab { HostId, Lab, Machine }
import ./protocol { Message, Order, Outcome, Report }
import ./schedule { Wave, wave_time, waves_within }
import ./snapshot { Place, Snapshot, in_use_at_start, place_after, starting_places }
import ./strategy { Situation, Strategy }
import ./transfers { Scope, is_allowed, moves_in, sets_aside, takes_slot, wave_fits }
import ./way_back { Done }
import ./way_out { WayOut }

// A host that hasn't been heard from for this long is left out of plans.
pub const silence_limit = 10s

// How long a wave may overrun before the lab goes on without it. That means dropping the plan, so
// it's best to sit out a slow or lossy network.
const confirmation_wait = 1m

// How long a canceled order holds up the next wave.
const cancel_wait = 5s

// The same after a stop, when there's no deadline, and giving up may leave a machine suspended.
const rescue_cancel_wait = 1m

// Once class has begun there's no deadline, so this is what ends the retries on a hopeless network.
const rescue_plan_limit = 3

pub type Event =
  | wave_started(Wave)
  | confirmed(Order, Outcome)
  | overdue(Order)
  | went_silent(HostId)
  | came_back(HostId)
  | replanned

type Stage =
  | working
  | rescuing(plans_left: Size)  // It has been stopped, and only gets suspended machines running.
  | finished

// An order that at least one of its hosts hasn't confirmed.
data OpenOrder {
  awaiting: List<HostId>,
  is_in_doubt: Bool = true,  // None of them has, so its outcome isn't known.
  was_suspended: Bool,
  canceled_at: Duration? = none,
  is_overdue: Bool = false,  // It carries on, but plans are made around it.
}

// Whether the plan is still counting on this order.
fn OpenOrder.is_expected(self) -> Bool { @canceled_at is none and not @is_overdue }

pub type Controller {
  pub readonly lab: Lab,
  pub readonly places: List<Place>,  // By machine, where it was last confirmed to be.
  in_use: List<Bool>,                // By machine.
  last_heard: List<Duration>,        // By host.
  silent: Set<HostId> = Set(),
  open: Map<Order, OpenOrder> = Map(),
  stage: Stage = :working,
  strategy: Strategy,
  plan: List<Wave> = [],  // The waves that haven't started.
  needs_plan: Bool = true,
  next_wave: Size = 1,
  overdue_at: Duration = 0s,  // For the latest wave.
  events: List<Event> = [],
}
  // The moves that may still be running, canceled or not, are within the transfer limits.
  claim every scope: Scope { is_allowed(@lab, scope, moves_in_doubt(@open, scope)) }

  // The rest of the plan leaves slots for the stragglers, which a wave doesn't wait for.
  claim @needs_plan or every wave in @plan { fits_beside_stragglers(wave, @lab, @open) }

  claim every method { @lab == old @lab }

  // It only finishes in a tick, whose claim says when it may.
  claim every method except [tick, advance] { @is_finished() == (old self).is_finished() }

  // Only a confirmation ends the doubt about an order. No time limit does.
  claim every method except [receive, confirm] {
    every order: Order {
      if (old self).is_in_doubt(order) { @is_in_doubt(order) }
    }
  }

spec fn Controller.knows_nothing_is_suspended(self) -> Bool {
  every place in @places { not place.is_suspended } and every order, open in @open {
    if order.action is :suspend { not open.is_in_doubt }
  }
}

pub fn Controller.is_in_doubt(self, order: Order) -> Bool {
  @open.get(order) is some(open) and open.is_in_doubt
}

pub proof fn doubts_are_within_limits(controller: Controller, moves: [Order], scope: Scope) {
  require moves.all_distinct(move => move)
  require every move in moves { controller.is_in_doubt(move) and takes_slot(move, scope) }
  claim is_allowed(controller.lab, scope, moves.size)

  doubted = controller.open.entry_list()
    .filter(entry => entry.value.is_in_doubt and takes_slot(entry.key, scope))
  pigeonhole(moves, move => move, doubted.map(entry => entry.key))
}

spec fn moves_in_doubt(open: Map<Order, OpenOrder>, scope: Scope) -> Int {
  open.entry_list().count(entry => entry.value.is_in_doubt and takes_slot(entry.key, scope))
}

// A straggler is an order that's canceled or overdue.
spec fn stragglers_in_doubt(open: Map<Order, OpenOrder>, scope: Scope) -> Int {
  open.entry_list().count(entry => {
    not entry.value.is_expected() and entry.value.is_in_doubt and takes_slot(entry.key, scope)
  })
}

spec fn fits_beside_stragglers(wave: [Order], lab: Lab, open: Map<Order, OpenOrder>) -> Bool {
  every scope: Scope {
    is_allowed(lab, scope, stragglers_in_doubt(open, scope) + moves_in(wave, scope))
  }
}

pub fn Controller.new(lab: Lab, take strategy: Strategy) -> Controller {
  Controller {
    lab,
    places: starting_places(lab),
    in_use: in_use_at_start(lab),
    last_heard: List.filled(lab.hosts.size, 0s),
    strategy,
  }
}

pub fn Controller.is_finished(self) -> Bool { @stage is :finished }

pub fn Controller.unconfirmed_orders(self) -> List<Order> { @open.keys() }

pub fn Controller.silent_hosts(self) -> List<HostId> { @silent.keys() }

// Whether an order that became overdue is still unconfirmed, even if it has since been canceled.
pub fn Controller.has_overdue_order(self) -> Bool { @open.any((_, open) => open.is_overdue) }

// Returns what has happened since the last call.
pub fn Controller.take_events(edit self) -> List<Event> { replace(edit @events, []) }

pub fn Controller.receive(edit self, report: Report, now: Duration) {
  claim every order: Order {
    if (old self).is_in_doubt(order) {
      @is_in_doubt(order) or (report.confirmation is some((ended, _)) and ended == order)
    }
  }

  @last_heard[report.host] = now
  if @silent.has(report.host) {
    _ = @silent.swap_remove(report.host)
    @events.push(:came_back(report.host))
    @reconsider(report.host, now)
  }

  if report.confirmation is some((order, outcome)) { @confirm(report.host, order, outcome) }
}

// Cancels the orders of a host that has fallen silent or come back, and has the next plan wait a
// little for the answers. After a stop that wait isn't renewed, or hosts that keep coming and going
// could hold up the end for good.
fn Controller.reconsider(edit self, host: HostId, now: Duration) {
  for order, edit open in @open {
    if not order.involves(host) { continue }
    if @stage is :working or open.canceled_at is none { open.canceled_at = now }
  }

  @needs_plan = true
  @strategy.note_surprise(:host_came_or_went)
}

fn Controller.confirm(edit self, host: HostId, order: Order, outcome: Outcome) {
  edit open = @open.get(order) else return
  if open.is_in_doubt {
    open.is_in_doubt = false
    @events.push(:confirmed(order, outcome))
    if outcome is :done {
      @strategy.note_done(Done { order, from: @places[order.machine.id] })
      @places[order.machine.id] = place_after(order)
    }
  }

  if outcome is :aborted or not open.is_expected() {
    @needs_plan = true
    @strategy.note_surprise(:order_went_astray)
  }

  open.awaiting.retain(other => other != host)
  if open.awaiting.is_empty() { _ = @open.swap_remove(order) }
}

// Takes note of a login to a running machine, unless that would close the last known way to get a
// suspended one running. Returns whether it did.
//
// A plan that no longer works is replaced after its current wave. An order to suspend the machine
// may already be on its way, but the host will refuse that.
pub fn Controller.admit_login(edit self, machine: Machine) -> Bool {
  claim result or identical(self, old self)

  if @in_use[machine.id] { return true }
  var in_use = copy @in_use
  in_use[machine.id] = true
  if @find_way_out(in_use) is some(way) {
    @strategy.way_out = way
  } else if not @is_finished() and @find_way_out(@in_use) is not none {
    return false
  }

  @in_use = in_use
  @strategy.note_surprise(:login)
  if not @can_carry_on(@in_use) { @needs_plan = true }
  true
}

// Whether the rest of the plan stands, with these machines in use.
fn Controller.can_carry_on(self, in_use: [Bool]) -> Bool {
  not @needs_plan
    and not @open.any((order, open) => open.is_expected() and is_refused(order, in_use))
    and @plan.all(wave => not wave.any(order => is_refused(order, in_use)))
}

fn is_refused(order: Order, in_use: [Bool]) -> Bool {
  order.action is :suspend and in_use[order.machine.id]
}

// This supposes that every host works, and that the orders in doubt, as the latest wave, get done.
fn Controller.find_way_out(self, in_use: [Bool]) -> WayOut? {
  latest = @open.filter_map((order, open) => {
    if open.is_in_doubt and not is_refused(order, in_use) { order } else { none }
  })

  var waves: List<Wave> = [latest]
  if @can_carry_on(in_use) { waves.extend(@plan) }
  start = Snapshot { ..Snapshot.at_rest(@lab, @places, in_use), next_wave: @next_wave - 1 }
  way_out.find(@lab, start, waves, @strategy.way_out)
}

// Gives up on the desired placement. Orders that will get a suspended machine running carry on.
pub fn Controller.stop(edit self, now: Duration) {
  claim @stage is not :working
  claim every order, was in old @open {
    @open.get(order) is some(open)
      and if was.was_suspended or old @stage is not :working {
        open == was
      } else {
        open.canceled_at == now
      }
  }

  if @stage is not :working { return }
  @stage = :rescuing(rescue_plan_limit)
  @needs_plan = true
  for _, edit open in @open {
    if not open.was_suspended { open.canceled_at = now }
  }
}

// Returns what the controller sends when its timer fires.
pub fn Controller.tick(edit self, now: Duration) -> List<Message> {
  claim every message in result {
    if message.signal is :start { @is_in_doubt(message.order) }
  }

  // It doesn't give up on a suspended machine before class while there's more to hear.
  claim if now <= @lab.class_in and @is_finished() and not (old self).is_finished() {
    (@silent.is_empty() and @open.is_empty()) or @knows_nothing_is_suspended()
  }

  @notice_silence(now)
  if @stage is :working and now >= @overdue_at { @notice_overdue_orders() }
  if not @is_finished() and @is_wave_over(now) { @advance(now) }

  var messages = List<Message>()
  for order, open in @open {
    if open.is_in_doubt and open.canceled_at is none {
      messages.push(Message { to: order.destination, order, signal: :start })
    } else {
      // A cancel can't undo an order, so it also serves to ask for a lost confirmation.
      for to in open.awaiting { messages.push(Message { to, order, signal: :cancel }) }
    }
  }

  messages
}

fn Controller.notice_silence(edit self, now: Duration) {
  for host in 0..@lab.hosts.size {
    if now - @last_heard[host] < silence_limit or @silent.has(host) { continue }
    @silent.add(host)
    @events.push(:went_silent(host))
    @reconsider(host, now)
  }
}

// They aren't canceled, or no move would ever finish on a slow network.
fn Controller.notice_overdue_orders(edit self) {
  for order, edit open in @open {
    if not open.is_expected() { continue }
    open.is_overdue = true
    @events.push(:overdue(order))
    @needs_plan = true
  }
}

fn Controller.is_wave_over(self, now: Duration) -> Bool {
  wait = if @stage is :working { cancel_wait } else { rescue_cancel_wait }
  @open.all((_, open) => {
    time = open.canceled_at else return open.is_overdue and @stage is :working
    now - time >= wait or open.awaiting.all(host => @silent.has(host))
  })
}

fn Controller.advance(edit self, now: Duration) {
  proved require every _, open in @open { not open.is_expected() }
  claim if now <= @lab.class_in and @is_finished() and not (old self).is_finished() {
    (@silent.is_empty() and @open.is_empty()) or @knows_nothing_is_suspended()
  }

  time_left = @lab.class_in - now
  is_behind = @stage is :working and waves_within(@lab, @plan, time_left) < @plan.size
  if is_behind { @strategy.note_surprise(:fell_behind) }
  if @needs_plan or is_behind { @replan(time_left) }
  if not @plan.is_empty() {
    @start_wave(@plan.remove(0), now)
  } else if @stage is not :working {
    if has_class_begun(time_left) or not @may_yet_rescue() { @stage = :finished }
  } else if not @is_worth_waiting() {
    @stop(now)  // A machine that can't be running in time for class had better be late.
    @advance(now)
  }
}

fn Controller.is_worth_waiting(self) -> Bool {
  is_all_placed = @lab.machines.all(entry => {
    @places[entry.machine.id] == Place { host: entry.desired } and not @silent.has(entry.desired)
  })

  not @open.is_empty() or (not @silent.is_empty() and not is_all_placed)
}

// Whether a machine may be suspended, and the hosts have more to tell that could get it running.
fn Controller.may_yet_rescue(self) -> Bool {
  if @silent.is_empty() and @open.is_empty() { return false }
  @places.any(place => place.is_suspended)
    or @open.any((order, open) => order.action is :suspend and open.is_in_doubt)
}

// A tick that's due just as class begins comes first.
fn has_class_begun(time_left: Duration) -> Bool { time_left < 0s }

fn Controller.replan(edit self, time_left: Duration) {
  match @stage {
    :working => {
      is_awaiting = @open.any((_, open) => open.is_overdue and open.canceled_at is none)
      situation: Situation = if is_awaiting { :awaiting_overdue } else { :working }
      @plan = @strategy.plan(@lab, @snapshot(), situation, time_left)
    }
    :rescuing(0) | :finished => @plan = []
    :rescuing(plans_left) => {
      if has_class_begun(time_left) { @stage = :rescuing(plans_left - 1) }
      @plan = @strategy.plan(@lab, @snapshot(), :stopped, none)
    }
  }

  @needs_plan = false
  if @next_wave > 1 and not @plan.is_empty() { @events.push(:replanned) }
}

fn Controller.start_wave(edit self, wave: Wave, now: Duration) {
  proved require every scope: Scope {
    is_allowed(@lab, scope, moves_in_doubt(@open, scope) + moves_in(wave, scope))
  }

  for at, order in wave {
    invariant every scope: Scope {
      moves_in_doubt(@open, scope) <= moves_in_doubt(old @open, scope) + moves_in(wave[..at], scope)
        and stragglers_in_doubt(@open, scope) <= stragglers_in_doubt(old @open, scope)
    }

    was_suspended = @places[order.machine.id].is_suspended
    @open[order] = OpenOrder { awaiting: order.hosts(), was_suspended }
  }

  @next_wave += 1
  @overdue_at = now + wave_time(@lab, wave) + confirmation_wait
  @events.push(:wave_started(wave))

  // A plan may have left machines out, so its last wave is followed by another look.
  if @plan.is_empty() { @needs_plan = true }
}

fn Controller.snapshot(self) -> Snapshot {
  claim every scope: Scope {
    sets_aside(result, @lab, scope, moves_in_doubt(@open, scope))
  }

  // A plan leaves a machine alone while a host that's answering has yet to confirm its last order.
  claim every order, open in @open {
    every host in open.awaiting {
      @silent.has(host) or result.freedom.get(order.machine.id) == :frozen
    }
  }

  var known = Snapshot { ..Snapshot.at_rest(@lab, @places, @in_use), next_wave: @next_wave }
  entries = @open.entry_list()
  for at, entry in entries {
    invariant every scope: Scope {
      moves = entries[..at].count(done => done.value.is_in_doubt and takes_slot(done.key, scope))
      sets_aside(known, @lab, scope, moves)
    }

    entry.value.set_aside(entry.key, edit known, @silent)
  }

  for host in @silent { known.leave_out(host) }
  known
}

// Keeps a plan away from whatever this order may still be using.
fn OpenOrder.set_aside(self, order: Order, edit known: Snapshot, silent: Set<HostId>) {
  machine = order.machine
  place = known.places[machine.id]
  for host in @awaiting {
    may_be_in_memory = host == order.destination or not @was_suspended
    is_counted = place == Place { host }
    if may_be_in_memory and not is_counted { known.free[host] -= machine.size }
    if host == place.host or not silent.has(host) { known.freedom[machine.id] = :frozen }
  }

  if order.action is :move and @is_in_doubt { known.take_slots(order) }
}
