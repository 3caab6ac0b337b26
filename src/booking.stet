// A pause that's booked ahead, and the record of what it delivered.
import ./requests { BookingId, Minutes, steps_in }

// Times are in steps since midnight on the first day.
pub data Window { start: Size, minutes: Minutes }

// The first moment that's no longer in the window.
pub fn Window.end(self) -> Int { @start + steps_in(@minutes) }

pub fn Window.overlaps(self, other: Window) -> Bool {
  @start < other.end() and other.start < @end()
}

// A booking is open in the first two stages, and closed in the rest.
pub type Stage = waiting | active | done | cancelled | overridden

pub data Booking { id: BookingId, window: Window, stage: Stage = :waiting }
