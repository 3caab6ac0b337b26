// Compares the bookings and the waits with a slow model that was written from README.md's words.
// The model drives a heater of its own as a plain caller. It keeps track of whose event is under
// way, and of when a wait ends, by itself.
import ./booking { Window }
import ./controller { Minimum }
import ./faults { Fault }
import ./heater { Heater }
import ./household { Household }
import ./requests { DelayMinutes, EventKind, Request }
import ./rules
import ./state { State }

// The model's times are in seconds.
data Entry {
  id: Int,
  start: Int,
  end: Int,
  closed_as: Text? = none,
  preheats: Int = 0,
  has_begun: Bool = false,
  cut_times: List<Int> = [],
  paused_s: Int = 0,
  preheat_j: Int = 0,
  window_j: Int = 0,
}

data Model {
  heater: Heater = Heater(),
  household: Household = Household(),
  now: Int = 0,
  entries: List<Entry> = [],
  running: (Int, EventKind)? = none,  // a booking's id and its own event
  delay: Int = 0,
  was_paused: Bool = false,
  wait_end: Int = 0,
}

fn Model.open(self) -> List<Entry> {
  @entries.filter(entry => entry.closed_as is none).sorted_by(entry => entry.start)
}

fn Model.book(edit self, start: Int, minutes: Int) -> Int? {
  end = start + minutes * 60
  if start <= @now or start > @now + 7 * 86_400 or @open().size == 20 { return none }
  if @open().any(entry => max(entry.start, start) < min(entry.end, end)) { return none }
  @entries.push(Entry { id: @entries.size + 1, start, end })
  @entries.size
}

fn Model.cancel(edit self, id: Int) {
  if not @open().any(entry => entry.id == id) { return }
  @entries[id - 1].closed_as = "cancelled"
  if @running == (id, :pause) or @running == (id, :preheat) {
    _ = @heater.request(:resume)
    @running = none
  }
}

fn Model.request(edit self, request: Request) {
  if request is :stagger(minutes) { @delay = minutes * 60 }
  if @heater.request(request) is :declined(_) { return }
  if request is :vacation(_) | :home | :stagger(_) { return }
  @running = none
  for entry in @open() {
    if entry.start <= @now { @entries[entry.id - 1].closed_as = "overridden" }
  }
}

fn Model.step(edit self) {
  heated = @heater.tank.heated
  @heater.step(@household.draw(@now / 10))
  joules = @heater.tank.heated - heated
  for edit entry in @entries {
    if @running == (entry.id, :pause) { entry.paused_s += 10 }
    if @running == (entry.id, :preheat) { entry.preheat_j += joules }
    if entry.closed_as is none and entry.start <= @now { entry.window_j += joules }
    if entry.closed_as is none and entry.end == @now + 10 { entry.closed_as = "done" }
  }

  @now += 10
}

fn Model.start(edit self, id: Int, kind: EventKind, until: Int) {
  if @heater.request(:start(kind, (until - @now) / 10)) is :declined(_) { return }
  @running = (id, kind)
  if kind is :preheat { @entries[id - 1].preheats += 1 }
}

fn Model.check_rules(edit self) {
  device = @heater.controller
  if @running is some((id, kind)) and device.event is none {
    if kind is :pause and device.last_ending is some(:stopped(_)) {
      @entries[id - 1].cut_times.push(@now)
    }

    @running = none
  }

  has_spare_water = device.readings.usable_ml() / 1_000 - device.minimum >= 50
  for rank, entry in @open() {
    if rank == 0
        and 0 < entry.start - @now <= 7_200
        and device.event is none
        and entry.preheats == 0 {
      @start(entry.id, :preheat, entry.start)
    }

    if entry.start > @now or @running == (entry.id, :pause) { continue }
    has_waited = entry.cut_times.all(time => @now - time >= 900)
    if not entry.has_begun or (has_spare_water and has_waited) {
      @start(entry.id, :pause, entry.end)
    }

    @entries[entry.id - 1].has_begun = true
  }
}

fn Model.track_wait(edit self) {
  device = @heater.controller
  event = device.event
  is_short = device.readings.usable_ml() / 1_000 < device.minimum
  needs_heat = (is_short or device.diagnosis.alarms.has(:lower_element))
    and device.vacation.phase() is not :cooling
  if @was_paused and event is none { @wait_end = @now + @delay }
  if event is not none or needs_heat { @wait_end = @now }
  @was_paused = event?.kind == :pause
}

// Ends a step or a command.
fn compare(state: State, edit model: Model) {
  model.check_rules()
  model.track_wait()
  rules.check(state.heater)

  (real, plain) = (state.heater.controller, model.heater.controller)
  expect real.event?.kind == plain.event?.kind and real.event?.steps_left == plain.event?.steps_left
  expect real.events_started == plain.events_started and real.last_ending == plain.last_ending
  expect real.wait_steps_left * 10 == max(model.wait_end - model.now, 0)
  expect state.heater.tank == model.heater.tank
  expect state.schedule.open.map(entry => entry.id) == model.open().map(entry => entry.id)
  for entry in model.entries {
    found = state.schedule.find(entry.id) else panic("booking {entry.id} is lost")
    open_stage = if model.now < entry.start { "waiting" } else { "active" }
    expect found.stage.name == (entry.closed_as else open_stage)
    expect found.paused_steps * 10 == entry.paused_s and found.cuts == entry.cut_times.size
    expect found.preheat_joules == entry.preheat_j and found.window_joules == entry.window_j
  }
}

// Most times are a few of these, so that windows often touch, and commands land on their edges.
const slot_minutes = 20

type Few = Int where 0 <= it <= 8

type Happening =
  | book(slots_ahead: Few, extra_slots: Few)
  | cancel(id: Few)
  | remote(Request)
  | set_minimum(Minimum)
  | damage(Fault)
  | repair
  | press_reset
  | open_tap(baths: Few)
  | run_slots(Few)
  | run_steps(Few)

// Does something at the panel of each heater.
fn at_both(edit state: State, edit model: Model, action: fn(edit Heater)) {
  action(edit state.heater)
  state.follow_bookings()
  action(edit model.heater)
}

fn run(edit state: State, edit model: Model, steps: Int) {
  for _ in 0..steps {
    state.advance(1)
    model.step()
    compare(state, edit model)
  }
}

fn live(happenings: [Happening]) {
  var state = State(), model = Model {}
  for happening in happenings {
    match happening {
      :book(slots_ahead, extra_slots) => {
        minute = (model.now / 60 / slot_minutes + slots_ahead) * slot_minutes
        minutes = (1 + extra_slots) * slot_minutes
        id: Int? = state.book(Window { start: minute * 6, minutes }) catch _ { none }
        expect id == model.book(minute * 60, minutes)
      }
      :cancel(id) => {
        state.cancel(id) catch _ {}
        model.cancel(id)
      }
      :remote(request) => {
        _ = state.request(request)
        model.request(request)
      }
      :set_minimum(liters) => at_both(edit state, edit model, heater => heater.set_minimum(liters))
      :damage(fault) => at_both(edit state, edit model, heater => heater.damage(fault))
      :repair => at_both(edit state, edit model, heater => heater.repair())
      :press_reset => at_both(edit state, edit model, heater => { _ = heater.press_reset() })
      :open_tap(baths) => {
        state.household.open_tap(baths * 100)
        model.household.open_tap(baths * 100)
      }
      :run_slots(slots) => run(edit state, edit model, slots * slot_minutes * 6)
      :run_steps(steps) => run(edit state, edit model, steps)
    }

    compare(state, edit model)
  }
}

// Generated lives seldom get far into a booking, so most of these begin partway through one.
type Opening = empty | preheating | preheat_ended | paused | drained | repaired | tripped

fn lead_up_to(opening: Opening) -> List<Happening> {
  match opening {
    :empty => []
    :preheating => [:book(6, 2)]
    :preheat_ended => [:book(6, 2), :remote(:resume)]
    :paused => [:book(1, 3), :book(5, 3), :run_slots(1)]
    :drained => [:book(1, 8), :run_slots(1), :open_tap(3), :run_slots(1)]
    :repaired => [:book(1, 8), :run_slots(1), :damage(:leak), :run_slots(1), :repair]
    :tripped => [:damage(:stuck_relay), :run_slots(8), :book(1, 8), :repair, :open_tap(2)]
  }
}

test "bookings agree with a plain model, whatever happens" (happenings: List<Happening>) {
  set_time_limit(120s)
  for opening in Opening.all {
    live(lead_up_to(opening) + happenings + [Happening.run_slots(8)])
  }
}

test "with any delay, waits and bookings agree with a plain model, whatever happens" (
  minutes: DelayMinutes,
  happenings: List<Happening>,
) {
  set_time_limit(120s)
  stagger: List<Happening> = [:remote(:stagger(minutes))]
  for opening in [Opening.paused, :drained, :repaired] {
    live(stagger + lead_up_to(opening) + happenings + [Happening.run_slots(8)])
  }
}
