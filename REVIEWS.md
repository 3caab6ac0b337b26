# Reviews

## 2027-01-08, of the heater with bookings and waits (f87c16b)
**I found no bug.** I tried these on the built server.
- 90,000 random commands over 36 heaters, with kills in between, against the rules for hot water, trips,
  alarms, energy, records and waits. The 12 with no delay answered just as the build before STAGGER did.
- 180 saves from three earlier builds. All opened, with no change but the hotter upper element.
- Numbers and lines at each limit, odd bytes, a line cut short or split by a notice, 1,000 commands at
  once, strangers, 60 callers booking at once, 500 watchers, and five minutes of silence.
- Saves that fail and recover, a frozen process, a second server on the same data, socket or port, and
  each data file removed, cut short or changed.

### For the owner to decide
README.md, NOTES.md or a ticket allows each of the first six, but they could hurt someone. Each starts
from a new heater at speed 0, with the family AWAY.
1. **A wait can cost a warm shower.** STAGGER 120, PAUSE 60, TAP 200, ADVANCE 110 leaves 111 liters, since
   a wait only heats to the minimum. Another TAP 200 then ends at 34 °C. With no delay, there are 265
   liters and it ends at 50 °C. The made-up family barely notices. Of four patterns of pauses, each run
   for 14 days, the worst gave it one minute at 39.6 °C.
2. **A wait shrinks what a cut booking delivers.** STAGGER 120, BOOK 1 06:00 240, ADVANCE 360, TAP 260,
   ADVANCE 240 gives `paused_s=7170`, against 10740 with no delay. With the family home and 06:00 to 22:00
   booked for 14 days, it's 28% less, and the heating starts 115 times in place of 62.
3. **Some pauses still end in a peak.** With STAGGER 120, an element comes on at once when low water ends
   a pause (PAUSE 60, TAP 200, at 00:14), or when the next window is within two hours.
4. **A vacation can end with no usable water.** STAGGER 120, ADVANCE 800, VACATION 3, ADVANCE 3900,
   PAUSE 1440, ADVANCE 420 gives `usable_l=0 vacation=off`, with the tank at 39.8 °C, because the wait put
   off the rewarming. With no delay it's 255. And any caller can leave a tank to go cold: two weeks into
   VACATION 365, a household that comes home showers at 22 to 25 °C.
5. **A booking in a vacation may earn nothing.** VACATION 365, ADVANCE 4320, BOOK 5 06:00 60, ADVANCE 1900
   gives `paused_s=0 window_wh=0`, though the heater took no power.
6. **Any caller can erase the records that payment is settled from.** After 100 rounds of BOOK and
   CANCEL, a booking that was delivered is `ERR arguments`.
7. **Tampering with data/ can undo what was accepted.** This is the store's doing. If state.1 loses its
   last few saves after a kill, the server logs that it dropped a torn line, and starts without them. That
   cleared a trip. After a clean stop, it refuses to start. If data/ is replaced while the server runs, the
   next request may still get `OK`, and is gone after a restart. Later ones get `ERR try_later`.

### What the proofs miss
In a scratch copy, I made three slips together, and `stet prove` still passed: RESUME replied `OK` without
reaching the heater, CANCEL also ended a vacation, and a booking forgot its preheat at each step. The
program has none of these.

## 2027-01-08, a second look at the same code (13540ac)
**I found no bug.** I tried these on the built server, where the review above didn't look.
- 81,000 commands against a separate model, with the code's physics but the tickets' rules for events,
  bookings and waits. They aimed at each rule's edge, mostly on heaters that had stopped in the middle of
  a minute. Every answer matched. The family was away, and the only fault was a leak.
- The running clock at five speeds, with 300 callers flooding it, and after a freeze. 60 stops by four
  signals while callers were booking, which lost nothing that had got `OK`.
- All 15 mixes of faults during a booked pause, `room_wh` against 300 preheats, and the family's showers
  under four patterns of pauses.
- Two million commands and 30,000 saves, with memory flat and the journal compacting. A watcher that never
  reads, and more strangers than there are slots.
- data/ through a link, among other files and inside another heater's. A file or a link at the socket's
  path, odd TOKENS and panel words, going back to the build before STAGGER (it refuses, and harms
  nothing), and README.md's example.

### For the owner to decide
None of these clearly breaks a rule, but they could hurt or mislead someone. Each starts from a new heater,
at speed 0 unless it says otherwise.
1. **One overnight pause can give the family a cold shower,** since a pause doesn't look ahead. With the
   family home, ADVANCE 2760, PAUSE 720, ADVANCE 558 leaves the top layer at 33.5 °C as a shower ends, against
   51.5 °C with no pause. Low water did end the pause, but too late for the showers that followed. Sent
   every night at 22:00, it did that on one morning of 14. Booking whole days, which leaves no time to
   preheat, did it on two.
2. **Catching up can swallow a pause that has just been accepted.** At speed 1, freeze the server for 80
   seconds, send PAUSE 1, and let it go on. The reply is `OK`, and 0.2 seconds later the status has
   `element=lower ended=completed`. The pause was spent on time that had passed before it was asked for.
3. **A watcher that keeps up can still miss a change** inside one ADVANCE, or one second of a fast clock.
   AWAY, VACATION 9, ADVANCE 2000, WATCH, TAP 50, ADVANCE 1500 sends no notice, though `vacation` went to
   `waiting` and back. After AWAY, BOOK 1 06:00 240, ADVANCE 360, TAP 260, a watcher at speed 3600 is shown
   only one of the two cuts. The other gives a notice with `event=pause ended=none`.
4. **A restart from another folder gives a new heater, with no trip or bookings,** since data/ is relative.
   It only logs a warning. With DATA_THERE=1 it refuses to start, but README.md doesn't mention that.
5. **A panel command that fails may still run.** With the server frozen, `panel MINIMUM 33` gives up after
   30 seconds, and exits with 1. The minimum becomes 33 once the server goes on.
6. **A token with a space inside it can never sign in,** though the server takes it with no warning.
