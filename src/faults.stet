// The ways in which the heater can break.
import ./tank { Element }

pub type Fault =
  | leak
  | upper_element  // It has burned out, so it takes no power and gives no heat.
  | lower_element
  | stuck_relay  // The lower element has power whenever the upper one doesn't.

pub fn burnout_of(element: Element) -> Fault {
  match element {
    :upper => :upper_element
    :lower => :lower_element
  }
}
