# Notes

## Open questions about the spec
- **Who may clear a trip?** SPEC.md only says who may not. Here it's someone at the heater: a
  button on a front panel, which is a Unix socket that only the server's own user can open.
- **May a vacation take the hot water that a pause may not?** SPEC.md only protects the minimum from
  pauses, so a caller could send VACATION in place of PAUSE. Here a vacation keeps the minimum too,
  until nobody has drawn water for a day.
- **Who sets the minimum?** Here the household does, at the panel. No remote caller can.

## Rules that must always hold
1. A pause never goes on while we have less hot water than our minimum. It's declined, or it ends.
2. While we're home and short of hot water, a working heater is heating, whatever callers asked for.
3. The two elements are never on together.
4. An overheating tank shuts itself off, and stays off until someone presses the button on it. No
   remote command, restart or power cut clears the trip.
5. The energy that's reported adds up: what went in is stored, was used, or was lost.
6. A leak or a burned-out element is reported, and a sound heater is never blamed for one.
7. A request that was accepted isn't forgotten in a crash.
