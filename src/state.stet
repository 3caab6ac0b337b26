// What the server saves, which is the whole simulation: the heater, its household, its bookings
// and their time.
import server/saved_state
import server/store
import ./booking { Booking, Window }
import ./controller { is_obstructed, waits_as_due }
import ./heater { Heater }
import ./household { Household }
import ./promises
import ./requests { Answer, BookingId, Request }
import ./schedule { Schedule }

pub type State {
  pub heater: Heater = Heater(),
  pub household: Household = Household(),
  pub readonly schedule: Schedule = Schedule(),

  // The heater's own time, in steps since midnight on the first day. Every reply goes by this.
  pub readonly steps: Size = 0,

  // The last tick of the real clock that a step was taken for, which only pace.stet uses. It isn't
  // the time: ADVANCE adds steps with no ticks, and failed saves skip ticks with no steps.
  pub tick: Size = 0,
}

pub State is store.Tables

pub State is saved_state.Stored {
  // Only Heater.press_reset counts a reset, and package.stet lets only the panel call that. So no
  // other code can clear a trip, even by putting a new heater in place of the old one.
  fn rules(before: State, after: State, edit tx: saved_state.Tx) {
    is_cleared = before.heater.is_tripped and not after.heater.is_tripped
    was_pressed = after.heater.resets > before.heater.resets
    kept = tx.keeps_rule("only the reset button clears a trip", not is_cleared or was_pressed)
    proved require kept

    if not tx.skips_proof {
      proved require if before.is_on_schedule() { after.is_on_schedule() }
    }
  }
}

// Bookings run no event outside their times, and leave none unstarted that's due.
pub spec fn State.is_on_schedule(self) -> Bool {
  promises.stages_are_true(@schedule, @steps)
    and promises.is_called_for(@heater.controller.event, @schedule, @steps)
    and promises.nothing_is_owed(@schedule, @heater.controller, @steps)
}

// That covers a new heater, and one that was saved before there were bookings.
pub proof fn a_heater_starts_on_schedule(state: State) {
  require state.schedule.open.is_empty(), state.heater.controller.event?.booking is none
  claim state.is_on_schedule()
}

pub const database = saved_state.Database<State>.new()

pub fn State.new() -> State { State {} }

pub fn State.advance(edit self, steps: Size) {
  claim if old @heater.is_tripped { @heater.is_tripped }
  claim if old @is_on_schedule() { @is_on_schedule() }

  for _ in 0..steps { @step() }
}

fn State.step(edit self) {
  claim if old @is_on_schedule() { @is_on_schedule() }
  claim waits_as_due(old @heater.controller, @heater.controller, 1)

  // A record counts this step's seconds exactly if its own pause ran, and likewise the heat.
  claim promises.all_count_a_step(
    old @schedule,
    @schedule,
    old @heater.controller.event,
    @heater.tank.heated - old @heater.tank.heated,
  )

  // A pause starts with its window, unless an obstacle stands.
  claim if old @is_on_schedule() and not is_obstructed(@heater.controller, :pause) {
    every entry in old @schedule.open {
      if entry.window.start == @steps { promises.is_own(@heater.controller.event, :pause, entry) }
    }
  }

  (event, heated) = (@heater.controller.event, @heater.tank.heated)
  @heater.step(@household.draw(@steps))
  @steps += 1
  @schedule.record_step(event, @heater.tank.heated - heated)
  @follow_bookings()
}

pub fn State.request(edit self, request: Request) -> Answer {
  claim if old @is_on_schedule() { @is_on_schedule() }
  claim waits_as_due(old @heater.controller, @heater.controller, 0)
  claim if result is :declined(_) { identical(self, old self) }

  // It overrides a booking exactly if it's an accepted event or RESUME in that booking's window.
  spec is_override = result is :accepted and request is not :vacation(_) | :home | :stagger(_)
  claim if old @is_on_schedule() {
    every entry in old @schedule.open {
      if is_override and entry.window.start <= @steps {
        @schedule.closed.last() == Booking { ..entry, stage: :overridden }
      } else {
        @schedule.open.any(later => later.id == entry.id)
      }
    }
  }

  answer = @heater.request(request)
  if answer is :accepted {
    if request is :start(_, _) | :resume { @schedule.override() }
    @follow_bookings()
  }

  answer
}

pub fn State.book(edit self, window: Window) -> BookingId {
  claim if old @is_on_schedule() { @is_on_schedule() }
  claim waits_as_due(old @heater.controller, @heater.controller, 0)
  claim if fails { identical(self, old self) }

  id = @schedule.book(window, @steps)
  @follow_bookings()
  id
}

pub fn State.cancel(edit self, id: BookingId) {
  claim if old @is_on_schedule() { @is_on_schedule() }
  claim waits_as_due(old @heater.controller, @heater.controller, 0)
  claim if fails { identical(self, old self) }
  claim succeeds == (old @schedule.open).any(entry => entry.id == id)
  claim @schedule.open.all(entry => entry.id != id)

  // It leaves any event but that booking's own.
  claim if old @is_on_schedule()
      and old @heater.controller.event is some(event)
      and event.booking != id {
    @heater.controller.event == event
  }

  @schedule.cancel(id)
  if @heater.controller.event?.booking == id { _ = @heater.request(:resume) }
  @follow_bookings()
}

// Every step and every command ends with this.
pub fn State.follow_bookings(edit self) { @schedule.follow(edit @heater, @steps) }
