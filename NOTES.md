# Notes

## Open questions about the spec
- **Who may clear a trip?** SPEC.md only says who may not. Here it's someone at the heater: a
  button on a front panel, which is a Unix socket that answers only the server's own user.
- **May a vacation take the hot water that a pause may not?** SPEC.md only protects the minimum from
  pauses, so a caller could send VACATION in place of PAUSE. Here the tank is kept hot in a
  vacation until nobody has drawn water for a day. But a caller can leave VACATION 365 standing, and
  a household that then goes away for four days comes home to no usable water.
- **Who sets the minimum?** Here the household does, at the panel. No remote caller can.
- **Do callers differ?** SPEC.md doesn't tell them apart, so any token may send any remote command,
  and may replace or end another caller's event or vacation.
- **Should "usable hot water" be what a shower really gets?** Here it's the heat in the layers that
  are at 40 °C or more, and drawing it mixes some away. When a shower ends a pause at the minimum of
  100 liters, it gets 100 more with the elements' help, but only 75 from the tank alone. A stricter
  figure would end pauses sooner, and the largest minimums would need a hotter tank.
- **Should a pause end ahead of the minimum?** It ends when the water falls below it, as SPEC.md
  says, and doesn't look ahead. A shower draws heat four times as fast as an element gives it, so the
  minimum is a reserve that showers can then use up. At 100 liters, a caller that pauses whenever it
  can costs the family about a liter of cool water in a month.
- **Should the upper element run hotter when the lower one has burned out?** Here it keeps to 55 °C,
  which makes 85 to 97 liters. So a household with a higher minimum, such as the 100 that it starts
  with, stays short until the repair, and about a fifth of the family's water comes out below 40 °C.

## Rules that must always hold
1. A pause never goes on while we have less hot water than our minimum. It's declined, or it ends.
2. While we're home and short of hot water, a working heater is heating, whatever callers asked for.
3. The two elements are never on together.
4. An overheating tank shuts itself off, and stays off until someone presses the button on it. No
   remote command, restart or power cut clears the trip.
5. The energy that's reported adds up: what went in is stored, was used, or was lost.
6. A leak or a burned-out element is reported, and a sound heater is never blamed for one.
7. A request that was accepted isn't forgotten in a crash.

## Other rules
- A new event replaces the one that's under way, and a new vacation replaces the old. A pause leaves
  a vacation as it is. RESUME and HOME are accepted even when there's nothing to end.
- A vacation is never declined. The tank reheats in its last six hours, and for a day after any draw.
- While a vacation cools the tank there's no frost guard, since the room is always at 18 °C. Cold
  water comes in at 10 °C.
- A pause is declined for low water even in a vacation, when nobody needs the water.
- An element starts 5 °C below its target, and the upper one goes first. But PREHEAT starts one at
  once if there's any room. Once the tank is full, a long preheat lets it fall to 65 °C, and another
  PREHEAT tops it up.
- A leak is reported once a liter is missing. A burned-out element is found within a minute of
  being switched on, so one that isn't needed goes unnoticed until it is. Shorter spells add up,
  though heat from the other element, or hours of rest, can cancel them.
- The heater stops using an element that it has found burned out, and runs on the other. A leak
  doesn't stop the heating or shut off the water.
- A stuck relay powers the lower element whenever the upper one is off, so it goes unnoticed if the
  lower one has burned out. REPAIR doesn't clear a trip.
- Simulated time stands still while the server is down or its saves fail. After a hung disk or a
  frozen process, it catches up.
- While saves fail, callers and the panel still get the status, as it was last saved.
- A new heater starts at midnight, full of water at 55 °C, and every heater's family has the same
  run of days.
- A watcher that falls behind gets the latest status, and not each one in between.
- A caller that's silent for five minutes is disconnected, unless it has sent WATCH. A line may have
  1,024 bytes.
