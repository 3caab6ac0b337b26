# Notes

## Rules that must always hold
They hold whether a caller or a booking asked for an event.
1. A pause never goes on while we have less hot water than our minimum. It's declined, or it ends.
2. While we're home and short of hot water, a working heater is heating, whatever callers asked for.
3. While we're home and only the lower element is out, the upper one is heating unless the top four
   layers are at 65 °C or more, or the heater has tripped. Running hotter like this never trips it. An
   element counts as out from its alarm, since the heater can't know sooner.
4. The two elements are never on together.
5. An overheating tank shuts itself off, and stays off until someone presses the button on it. No
   remote command, restart or power cut clears the trip.
6. The energy that's reported adds up: what went in is stored, was used, or was lost.
7. A leak or a burned-out element is reported. A sound part is never blamed, even while the heater runs
   hotter.
8. A crash loses nothing that was accepted, be it a request, a booking or the delay, and no wait that's
   under way.
9. Time that was missed before an event was accepted never counts against it. An event is accepted when
   the heater decides, so a hang in its own save, or a freeze before its reply, does count.
10. A booking pauses the heater only inside its window, and preheats it only in the 120 minutes
    before. Once closed, it does neither.
11. A booking's record counts exactly the seconds that its own pauses ran, and never changes once the
    booking is closed. An empty record never pushes out one that isn't empty.
12. A wait only ever follows a pause, and never outlasts the delay that was set when that pause ended.
    There's none while the household needs heat, and one that has ended never comes back.
13. The panel command never sends to, or prints the reply of, another user's socket.

## Other rules
### Events and vacations
- A new event replaces the one that's under way, and a new vacation replaces the old. A pause leaves
  a vacation as it is. RESUME and HOME are accepted even when there's nothing to end.
- A vacation is never declined. The tank reheats in its last six hours, and for a day after any draw.
- A pause is declined for low water even in a vacation, when nobody needs the water.
- A wait can put off a vacation's rewarming, so long as the tank has its minimum.

### Bookings
- A caller's event that a booked pause replaces doesn't come back, even if it had longer to run. A
  caller's event never counts as a booking's own.
- A window's start is tried once. If an obstacle stands then, any later pause needs the 50 spare
  liters, even if a command clears the obstacle before the clock moves.
- Only the earliest open booking starts anything, so none starts a preheat while another is `active`.
  A window that touches the one before it needs no spare water, and doesn't wait for that one's cuts.
- A booking's preheat goes on, and counts as its own, if an earlier window is then booked. One that was
  ended or replaced is used up, but one that an obstacle kept from starting isn't.
- An obstacle that arises in a window's last step is no cut, since the pause has completed.
- A booking gets no preheat in a vacation, and no pause once the tank has cooled below the minimum.
  Its record then has `paused_s=0`, though the heater may have taken no power.

### The tank and its faults
- A new heater starts at midnight, full of water at 55 °C, and every heater's family has the same
  run of days.
- The room is always at 18 °C, so there's no frost guard while a vacation cools the tank. Cold water
  comes in at 10 °C.
- An element starts 5 °C below its target, and the upper one goes first. But PREHEAT starts one at
  once if there's any room, so another PREHEAT tops up a tank that a long one has let cool.
- A leak is reported once a liter is missing. It doesn't stop the heating or shut off the water.
- A burned-out element that isn't needed goes unnoticed until it is. Spells of under a minute add up,
  though heat from the other element, or hours of rest, can cancel them. Once it's found, the heater
  runs on the other.
- The hotter target that a `lower_element` alarm brings isn't an event, and no other alarm changes the
  target. The upper element still stays off while a vacation is `cooling`.
- A stuck relay powers the lower element whenever the upper one is off, so it goes unnoticed if the
  lower one has burned out.

### Connections and saves
- Every token has the same rights, so any caller may replace or end another's event or vacation.
- A caller that's silent for five minutes is disconnected, unless it has sent WATCH. A line may have
  1,024 bytes.
- A watcher that falls behind gets the latest status, and not each one in between.
- A command that only looks doesn't wait for the clock to catch up, so just after a freeze it may
  show the time from before.
- While saves fail, callers and the panel still get the status, and callers the bookings, the delay and
  the wait, as they were last saved.
- A heater that an earlier build saved in a wait opens with none if the household needs heat.
- The panel command can't tell who's listening, and so prints `ERR auth`, if the socket is closed to its
  user or takes no caller for ten seconds. If nobody is listening, it only logs that and exits with 1.
