# Notes

## Open questions about the spec
- **Is an event accepted when the heater decides, or when its `OK` goes out?** We take it to be the
  first, since the decision has to be saved before the reply. So a command comes after any freeze or hung
  save that's under way when it arrives. But if its own save hangs, or the server freezes before the
  reply, that time counts against its event. To leave that out, the clock would have to lose it.

## Rules that must always hold
1. A pause never goes on while we have less hot water than our minimum. It's declined, or it ends.
2. While we're home and short of hot water, a working heater is heating, whatever callers asked for.
3. The two elements are never on together.
4. An overheating tank shuts itself off, and stays off until someone presses the button on it. No
   remote command, restart or power cut clears the trip.
5. The energy that's reported adds up: what went in is stored, was used, or was lost.
6. A leak or a burned-out element is reported, and a sound heater is never blamed for one.
7. A request that was accepted isn't forgotten in a crash.
8. While we're home and only the lower element is out, the upper one is heating unless the top four
   layers are at 65 °C or more, or the heater has tripped. An element counts as out from its alarm,
   since the heater can't know sooner.
9. Running hotter never trips the heater, and never gets a sound part blamed.
10. The panel command never sends to, or prints the reply of, another user's socket.
11. A booking pauses the heater only inside its window, and preheats it only in the 120 minutes
    before. Once closed, it does neither.
12. A booking's record counts exactly the seconds that its own pauses ran, and never changes once the
    booking is closed.
13. Every rule above about hot water, trips and crashes holds for bookings too.
14. A wait only ever follows a pause, and never outlasts the delay that was set when that pause ended.
15. A heater whose delay has always been 0 behaves as if there were no STAGGER.
16. A crash loses neither the delay nor a wait that's under way.
17. There's never a wait while the household needs heat, and a wait that has ended never comes back.
18. An empty record never pushes out one that isn't empty.
19. Time that was missed before an event was accepted never counts against it.

## Other rules
- Only the panel clears a trip or sets the minimum.
- Every token has the same rights, so any caller may replace or end another's event or vacation.
- Usable water is the heat in the layers at 40 °C or more, and not what a shower then gets.
- A vacation cools the tank after a day with no draw, whether or not the household wanted it.
- A new event replaces the one that's under way, and a new vacation replaces the old. A pause leaves
  a vacation as it is. RESUME and HOME are accepted even when there's nothing to end.
- A vacation is never declined. The tank reheats in its last six hours, and for a day after any draw.
- While a vacation cools the tank there's no frost guard, since the room is always at 18 °C. Cold
  water comes in at 10 °C.
- A pause is declined for low water even in a vacation, when nobody needs the water.
- An element starts 5 °C below its target, and the upper one goes first. But PREHEAT starts one at
  once if there's any room. Once the tank is full, a long preheat lets it fall to 65 °C, and another
  PREHEAT tops it up.
- A caller's event that a booked pause replaces doesn't come back, even if it had longer to run. A
  caller's event never counts as a booking's own.
- A window's start is tried once. If an obstacle stands then, any later pause needs the 50 spare
  liters, even if a command clears the obstacle before the clock moves.
- Only the earliest open booking starts anything, so none starts a preheat while another is `active`.
  A window that touches the one before it needs no spare water, and doesn't wait for that one's cuts.
- A booking's preheat goes on, and counts as its own, if an earlier window is then booked. It doesn't
  start again once anything has ended or replaced it, but one that an obstacle kept from starting
  isn't used up.
- An obstacle that arises in a window's last step is no cut, since the pause has completed.
- A booking gets no preheat in a vacation, and no pause once the tank has cooled below the minimum.
  Its record then has `paused_s=0`, though the heater may have taken no power.
- A pause that an obstacle ends starts a wait too, unless the household needs heat. No trip, RESET,
  REPAIR or alarm but `lower_element` ends a wait by itself, and nor does a request that's declined.
- A wait can put off a vacation's rewarming, so long as the tank has its minimum.
- A heater that an earlier build saved in a wait opens with none if the household needs heat.
- A leak is reported once a liter is missing. A burned-out element is found within a minute of
  being switched on, so one that isn't needed goes unnoticed until it is. Shorter spells add up,
  though heat from the other element, or hours of rest, can cancel them.
- The heater stops using an element that it has found burned out, and runs on the other. A leak
  doesn't stop the heating or shut off the water.
- From a `lower_element` alarm until REPAIR, the upper element heats to 70 °C in place of 55 °C. It
  stays off if it has an alarm too, if the heater has tripped, or while a vacation is `cooling`. This
  isn't an event, and no other alarm changes the target.
- A stuck relay powers the lower element whenever the upper one is off, so it goes unnoticed if the
  lower one has burned out. REPAIR doesn't clear a trip.
- A command that only looks doesn't wait for the clock to catch up, so just after a freeze it may
  show the time from before.
- The panel command also prints `ERR auth` if it can't get through to see who's listening, as when
  the socket is closed to its user or takes no caller for ten seconds. If nobody is listening, it only
  logs that and exits with 1.
- While saves fail, callers and the panel still get the status, and callers the bookings, the delay and
  the wait, as they were last saved.
- A new heater starts at midnight, full of water at 55 °C, and every heater's family has the same
  run of days.
- A watcher that falls behind gets the latest status, and not each one in between.
- A caller that's silent for five minutes is disconnected, unless it has sent WATCH. A line may have
  1,024 bytes.
