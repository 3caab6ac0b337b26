# Grid responsive water heater
This program is a TCP server that plays one electric water heater. It shows how a rental company could
offer its heaters to a power utility as a flexible load, while protecting the household's showers. The
utility books a pause for its peak hours. The heater stores heat beforehand, stays off for as long as
the household has enough hot water, and keeps a record of what it delivered.

A caller can also ask it to pause or heat at once, or to go on vacation. The heater decides whether it
can, reports its stored energy and hot water, and works out from its sensors when something is broken.
Its tank holds 192 liters in twelve layers and has two elements of 4,500 watts, and a made-up family
draws it down.

## Book a pause, and read what it delivered
Build the program with `stet build`, and then run this in bash, from the same folder. It starts a new
heater, books a pause from 17:00 to 21:00 on its first day, and skips ahead to the end of that. The
comments show each reply, or part of it. The server also logs that it has no data or backups yet.

    TOKEN=$(openssl rand -hex 16)
    TOKENS=utility:$TOKEN tmp/main serve --listen 127.0.0.1:9000 --speed 0 --data "$(mktemp -d)" &
    sleep 1

    exec 3<>/dev/tcp/127.0.0.1/9000
    ask() { echo "$*" >&3; read -r reply <&3; echo "$reply"; }
    ask AUTH $TOKEN               # OK
    ask BOOK 1 17:00 240          # OK id=1
    tmp/main panel ADVANCE 960    # time=16:00 event=preheat
    tmp/main panel ADVANCE 120    # time=18:00 event=pause
    tmp/main panel ADVANCE 180    # time=21:00 event=none ended=completed
    ask BOOKING 1                 # state=done paused_s=14400 cuts=0 preheat_wh=3562 window_wh=0
    kill $!

The record says that the heater paused for all four hours (`paused_s`), and that nothing cut the pause
short (`cuts`). It took 3,562 watt-hours to preheat, and none during the window.

## Running it
`tmp/main serve` runs the heater, and takes these settings.

| Setting | What it does |
|-|-|
| `TOKENS` | This variable lists who may call, as `name:token` pairs with commas between them |
| `--listen` | Callers connect to this address. Nothing is encrypted, so put a tunnel around it on a real network |
| `--speed` | This is the simulated seconds per real second, up to 3600, and is 1 by default. At 0, only the panel's ADVANCE moves time |
| `--data` | The heater is saved in this folder, which is data/ by default |
| `--socket` | The front panel listens at this path, which is panel.sock by default |
| `DATA_THERE=1` | With this variable, the server exits with 2 if it finds no saved heater, and doesn't make a new one |

The heater's time moves in steps of ten seconds. It stands still while the server is down or its saves
fail. But after a *stall*, which is a frozen process or a hung save, it catches up. A command that changes
anything, whether a caller's or the panel's, takes effect after the time that was missed, and is early by
one real second plus one step at most. A stall in the command's own save counts as time that passed
after it.

## Limits
- data/ is relative, so a start from another folder makes a new heater, unless `DATA_THERE=1` is set.
- The saves are kept in a journal in that folder. If it's cut short by hand after the server was killed,
  the heater loses its last saves, even a trip.
- A panel command that times out may still run.
- A token with a space in it can never sign in.
- A watcher may not be shown a change that comes and goes inside one ADVANCE, or inside one second of a
  fast clock.
- A higher minimum protects more showers, and cuts more pauses.
- A pause doesn't look ahead, and only ends once usable water is below the minimum. So a very long one
  can cost a shower.
- The heater can't tell whether the household wanted a vacation. A household that comes home during
  one may find no usable water, and its first draw starts the heating.

## The protocol
A request is one line, and so is its reply. The first line has to be `AUTH token`. Every length of
time is in the heater's own, simulated time.

| Command | What it does |
|-|-|
| `PAUSE minutes` | Starts an *event* in which the elements stay off, for 1 to 1440 minutes |
| `PREHEAT minutes` | Starts an event in which the tank heats to 70 °C, in place of 55 °C |
| `RESUME` | Ends the event |
| `VACATION days` | Lets the tank cool, for 1 to 365 days, once nobody has drawn water for a day |
| `HOME` | Ends the vacation |
| `BOOK day HH:MM minutes` | Books a pause, and replies `OK id=N` (see Bookings) |
| `CANCEL id` | Closes an open booking, and ends its own event. For a closed one it's `DECLINED closed` |
| `BOOKINGS` | Lists the open ids, earliest window first, as `open=2,3,1` or `open=none` |
| `BOOKING id` | Reports a booking's record |
| `STAGGER minutes` | Sets the *delay* in heating after a pause, from 0 to 120 minutes. It starts at 0, and is never declined |
| `STAGGER` | Reports the delay, and the seconds that a wait has to go, as `minutes=20 left_s=1200` |
| `STATUS` | Reports the fields below, as `name=value` |
| `WATCH` | Reports them too, and from then on sends `NOTICE` and the status, between replies, when `event`, `vacation`, `tripped` or `alarms` changes |
| `LAYERS` | Reports each layer's temperature, from the top down |
| `ENERGY` | Reports joules: `initial_j` + `heated_j` = `stored_j` + `used_j` + `lost_j` |

| Field | What it is |
|-|-|
| `day`, `time` | The simulated clock |
| `element` | The one that has power: `upper`, `lower` or `none` |
| `usable_l` | Liters of 40 °C shower water that the layers at 40 °C or more have the heat for. Drawing them mixes in cooler water, so without more heating a shower gets less: 232 of a new tank's 288 |
| `minimum_l` | The household's minimum for `usable_l` |
| `stored_wh`, `room_wh` | The heat in the tank, above cold water's, and how much more a preheat could store |
| `event`, `event_left_s` | `pause`, `preheat` or `none`, and its seconds to go |
| `ended` | How the latest event ended: `completed`, `resumed` or an obstacle. Until then, `none` |
| `vacation`, `vacation_left_s` | `off`, `waiting` for the house to empty, `cooling` or `rewarming`, and its seconds to go |
| `tripped` | `yes` if the overheating cutoff has tripped |
| `alarms` | `none`, or any of `leak`, `upper_element`, `lower_element` and `stuck_relay`, with commas |

A reply is `OK`, `DECLINED obstacle` or `ERR word`. An obstacle declines an event, and ends one
that's under way. It's `tripped`, `fault` (any alarm), `low_water` (for a pause) or `vacation` (for a
preheat). After `ERR arguments` or `ERR try_later` nothing has changed. After `ERR uncertain` or no
reply, a request may have been saved, so ask for the status or the bookings. A failed sign-in,
`ERR unknown`, `ERR too_long` and `ERR full` close the connection.

While there's a `lower_element` alarm, the upper element heats to 70 °C in place of 55 °C, to keep
the showers warm until the repair.

## Bookings
BOOK takes a *window* of 1 to 1440 minutes, which starts later than now and at most seven days ahead.
Anything else is `ERR arguments`. It's `DECLINED overlap` if the window shares time with an open
booking's, and otherwise `DECLINED too_many` if 20 are open. No obstacle declines it.

After every step and command, the heater starts whichever of these ordinary events is due, unless an
obstacle stands.
- In the 120 minutes before the earliest open window, once no event is under way, it preheats until
  the window. It does that once per booking at most.
- At the window's start, it pauses until the window's end, replacing any event.
- If an obstacle prevented or ended that pause, it pauses for the rest of the window, replacing any
  event. That waits for 50 liters above the minimum, and for 15 minutes since the booking's latest
  *cut*, which is an obstacle ending its pause.

A booking is *open* until its window ends, or it's cancelled, or it's overridden by a PAUSE, PREHEAT or
RESUME that's accepted during its window. A record looks like this:

    OK id=1 day=1 time=06:00 minutes=240 state=done paused_s=14400 cuts=0 preheat_wh=3437 window_wh=0

| Field | What it is |
|-|-|
| `state` | `waiting` before the window, `active` in it and `done` after it, or else `cancelled` or `overridden` |
| `paused_s`, `cuts` | How long its own pauses have run, and how many were cut |
| `preheat_wh` | The rise in `heated_j` during its own preheat, rounded down to watt-hours |
| `window_wh` | The same while it was `active`, paused or not |

A record is *empty* if it's `cancelled`, and `paused_s`, `cuts`, `preheat_wh` and `window_wh` are all 0.
The heater keeps the open bookings, the 100 empty records that closed last and, apart from those, the
100 others that closed last. Any other id is `ERR arguments`.

## The wait after a pause
However a pause ends, whether a caller's or a booking's, the heater then *waits* for its delay before
it goes back to its ordinary heating. So a fleet's heaters needn't all come on together.
- A wait's length is the delay when the pause ended, and a later STAGGER doesn't change it.
- A new event starts as usual, and ends the wait for good. A preheat's end starts no wait.
- A wait isn't an event. The status has `event=none`, watchers aren't told of its end, and it adds
  nothing to `paused_s`.
- **The showers come first.** A wait ends for good as soon as the household *needs heat*: usable water
  is below its minimum or there's a `lower_element` alarm, and no vacation is `cooling`. That holds even
  on a tripped heater. A pause that ends while it needs heat leaves no wait, and the delay stays set.

## The front panel
`tmp/main panel COMMAND` stands for someone at the heater. It goes through a Unix socket (`--socket`,
panel.sock by default) that answers only the user who runs the server, and it prints the status.
If whoever listens there isn't the user who runs the command, or that can't be told, the command sends
nothing, prints `ERR auth` and exits with 1.

| Command | What it does |
|-|-|
| `STATUS` | Prints the status, and changes nothing |
| `MINIMUM liters` | Sets the household's minimum, from 0 to 200. It starts at 120, and a saved heater keeps its own |
| `RESET` | Clears a trip. It's `DECLINED too_hot` until the tank is below 75 °C |
| `BREAK fault`, `REPAIR` | Causes one of the faults under `alarms`, or mends them all and clears the alarms |
| `TAP liters` | Runs a tap, at 12 liters a minute, for up to 1000 liters |
| `AWAY`, `BACK` | Sends the family away, or brings it back. VACATION alone doesn't |
| `ADVANCE minutes` | Skips ahead, by up to a week |

## What's proved
`stet prove` checks the claims in the code for every input, and `stet test --scripts` runs the tests. In
short, it's proved that a pause never goes on below the household's minimum, that only the reset button
clears a trip, and that a booking keeps to its window and counts its own pauses exactly. The wording of
replies, the pace of the clock and what survives a crash are only tested.

The rules below hold after every command and every step, whatever is broken, and whether a caller or a
booking started the event. They say what the heater does with a request once it has it. That a caller's
line reaches it as that request, and that the reply tells the truth, are only tested. *Switched on* is
what the heater chooses, so a stuck relay may power the lower element when neither is switched on.
- There's never a pause while usable water is below the minimum, by the sensors or by the layers' true
  heat. How much of that water a shower then gets is only tested.
- A pause is accepted exactly when the sensors show enough water and there's no trip or alarm. During
  one, the elements take no power unless the relay is stuck.
- An accepted event goes on until its time is up, an obstacle arises, a caller ends or replaces it,
  or a booking's pause replaces it. An obstacle that declines or ends one is really there, though
  `low_water` may come up to a liter early.
- A preheat has an element switched on from its start until every layer but the bottom one is at
  70 °C, and again whenever one of those is below 65 °C.
- A vacation lasts as long as was asked, unless a caller ends or replaces it. That bookings leave it
  alone is only tested.
- If the household drew water in the last day and is below its minimum, an element is switched on,
  unless the heater has tripped or has an alarm for its lower element.
- With that alarm, the upper element is on whenever one of the top four layers is below 65 °C, and stays
  on until all four are at 70 °C. So it only rests with 117 liters or more, which may be less than the
  minimum. This needs the household to be *home*, which it is unless there's a vacation and nobody has
  drawn water for a day. A trip, or an alarm for the upper element too, stops it.
- An alarm only ever names a part that's really broken. An element with an alarm is never switched on.
- Whatever callers send and the taps draw, a leak raises its alarm within nine minutes. A burned-out
  element does within an unbroken minute of being switched on, and a stuck relay within an unbroken
  minute of heating unasked.
- A step never takes more electricity than one element does. The heater has no state in which two are on.
- The tank trips at 85 °C and no sooner, never reaches 86 °C, and takes no power while it's tripped.
  It only trips if the relay is stuck and the lower element works. So running the upper one hotter,
  with the lower one out, never trips it.
- Only the reset button clears a trip, in any change that's saved. It works exactly when the whole
  tank is below 75 °C.
- A declined request changes nothing. Only MINIMUM changes the minimum, and only REPAIR mends a fault
  or clears an alarm. Only the panel can use MINIMUM, REPAIR, RESET and BREAK.
- The tank's heat is exactly what it began with and was given, less what was used and lost.

These are about bookings.
- A booking pauses the heater only inside its window, and preheats it only in the 120 minutes before.
  Once closed, it does neither. That holds in every change that's saved.
- Its preheat and its pauses start exactly when they're due, going by what it remembers of its earlier
  preheat and cuts. That it remembers them rightly is only tested, so "once at most", the 15 minutes
  after a cut and the count in `cuts` aren't fully proved.
- A record counts exactly the seconds of its own pauses, the heat of its own preheat, and the heat while
  it was `active`. No remote command adds to those, though the clock may catch up before one. A closed
  record never changes, and is only dropped as the first of 100 of its kind, empty or not, when another
  of that kind closes. That they're kept in the order that they closed is only tested.
- A window is booked exactly when it's in range and free, and fewer than 20 are open. Open windows
  never overlap, and no id is given twice. Which refusal a caller gets is only tested.
- An accepted PAUSE, PREHEAT or RESUME overrides the booking whose window it's in, and closes no
  other. CANCEL closes an open booking, and never ends a caller's event or another booking's.

These are about waits. All of the above holds during one too.
- There's never a wait while the household needs heat, going by the sensors.
- Otherwise a wait starts exactly when a pause ends and no event takes its place, with the delay that's
  set then. It counts down with the clock, only a new event or a need for heat ends it sooner, and once
  it has ended it never comes back. The delay only changes when the heater is asked to set it.
- During one, no element is switched on.
- Heating comes back. After any step with no wait or pause left, an element is on if any layer but the
  bottom one is below 50 °C, unless there's a trip, an alarm for the lower element or a vacation that's
  `cooling`.

These are about connections. They trust the library's token check and store, and the user id that the
system gives.
- No remote command runs until the caller's token has passed.
- A caller's request gets `OK` only after a save has succeeded. That the save holds that request, and
  that the panel's `OK` waits for a save too, are only tested.
- The panel runs no command for another user, and the panel command neither writes to another user's
  socket nor reads from it. That it then prints `ERR auth` is only tested.
- A watcher is due a notice whenever an event has started or ended since its last one, or `vacation`,
  `tripped` or `alarms` is different. Sending the notice is only tested.

## What's only tested
Everything else is only tested. The tests check that:
- lines are parsed rightly, and replies have the right wording and figures
- trips, bookings, waits and accepted requests survive a crash
- the clock keeps its pace, and commands come after the time that it missed
- a fault is found from spells of under a minute
- a vacation cools and rewarms the tank when it should
- the tank behaves much as a real one does, and little of the family's water comes out cold

The proofs don't rule out a panic, since overflow of the counters and balances is checked at run time.
NOTES.md lists the rules that must always hold, and the smaller ones that this page leaves out.

## How it's built
A command comes in through `remote` or `panel`, and `pace` saves it as a change to the `state`. There the
`schedule` asks the `heater` for events as a caller would, and the heater's `controller` decides. Each
name below is a .stet file in src/.

| Area | File | What it holds |
|-|-|-|
| The server | `main` | The settings, the start of the server and the panel command |
| | `remote`, `panel` | A caller's connection, and the panel's |
| | `protocol`, `report` | How a caller's line is parsed, and how a reply is worded |
| | `pace` | The clock, which every change goes through |
| | `state` | All that's saved |
| Bookings | `schedule` | The open bookings and the closed records |
| | `booking` | One booking's phases and its record |
| The appliance | `heater` | The tank and the controller wired together, with most of the claims |
| | `tank`, `household` | The water, and the family that draws it |
| | `sensors`, `faults` | What can be measured, and what can break |
| Decisions | `controller` | Events, waits and which element is on, going by the sensors alone |
| | `thermostat`, `vacation`, `diagnosis` | The choice of element, a vacation's phases and the alarms |
| | `requests` | What can be asked of it, and its answers |
| | `controller_formats` | How it's saved, and how older saves open |
| Claims | `heater_words`, `promises` | The words for the heater's claims, and for the bookings' |
| | `presence` | The three senses in which the household is home |
| | `heater_lemmas`, `detection` | Facts that the heater's proofs use, and the proof of how soon faults are found |

| Tests | What they do |
|-|-|
| A .tests file beside a module | It tests that module |
| src/rules.tests | It tries the rules on generated lives of a heater |
| src/booking_and_wait_model.tests | It compares bookings and waits with a slow model |
| src/scenes/ | These run the whole server on a simulated network, disk and clock. Each subject has a file, and they share helpers.tests |
| src/helpers.tests, src/replies.tests | These help other tests to drive a heater and to read a reply |
| test/run.py | It runs the built server, with real sockets and kills and the largest inputs |
