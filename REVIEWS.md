# Reviews

## 2027-01-09, at 4b2beef

No wrong figure, route, mark or booking was found. There's one small bug in the layout.

**What I tried,** on the built page in Chromium:

- 34 whole days of random moves in the five fixed shifts, about 6,800 steps of the clock, mixing drafts, drills, suggestions, plans, bookings, held demand and both of the autopilot's switches. After every move and step I compared the page with a separate model: routes, marks, loads, loss, alarms, score, report, previewed loss, plans and how long a preview holds. The first relief was compared with a search of every set of up to three changes. 203 bookings came due, and 17 of them were refused. Nothing differed. Surprise me wasn't played.
- Double clicks on Preview, Apply, Discard, Apply later, Book and Cancel booking; shortcuts from inside and behind the time picker; Ctrl+C with a booking waiting; sorting with dead sites and unserved providers; accents and odd text in the search; Fast with every site down; and screens from 320 to 1400 px wide.

### Bug

1. **The page doesn't fit a 320 px phone.** Open it at 320 × 640 in Chromium's phone emulation, and press `w`. It should fit, as the ticket asks, and the booking's own test counts 320 px as a phone. Instead it's 347 px wide from the first screen. In Brandmoor's panel "479 of 341 Gb/s" runs off the screen, and Withdraw spills out of its row. The preview's Apply button ends at 330 px, so its edge is cut off, along with part of the button that leaves a change out. Apply is still in reach. At 360 and 390 px the page fits.

### For the owner to decide

Each of these follows README.md or the ticket, and could still hurt an operator. Each begins on Quiet day at 15:00, with the autopilot off.

1. **A booked suggestion undoes a later withdrawal by hand.** Set Oriel to +10 ms, and book the suggestion "Put Oriel back to normal" for 17:00. Then withdraw Oriel by hand, as if for repairs. At 17:00 it's back to normal and taking traffic, its mark is gone, and the clock runs on. A booked plan would be refused for this. Should a suggestion be too?
2. **A refused booking is easy to miss, so a site can be thought drained when it isn't.** Draft "Withdraw Karsk", choose Complete with a plan, as the help advises for a drain, and book it for 01:00. At 01:00 it's refused, since the plan for 15:00 would lose traffic. The booking disappears just as if it had been applied, the clock runs on, and Karsk stays in service. One line in the log is all that says so. "Withdraw Karsk" by itself, booked for 01:00, loses nothing. Should a refusal stop the clock?
3. **A booking can cut a provider off with no alarm.** Book the withdrawal of Halcyon, Solano and Tamarind for 10:30. No site is then over capacity, so the day goes on with Faraway Isles unserved. The advice and the figures show it, but the log doesn't. Should an unserved provider be an alarm?
4. **"Holds for the next 12 hours" ignores a waiting booking.** Book "Withdraw Ishiro" for 15:30, which takes Meridew to 110%. Meridew's chart still says "Has room throughout", and a preview of +10 ms for Oriel says "Holds for the next 12 hours." Should they count the booking, or say that they don't?

## 2027-01-09, at 54449a3

A second look, where the review above didn't. No wrong figure, route or score was found. There are three small bugs in what can be seen.

**What I tried,** on the built page in Chromium:

- 38 whole days of Surprise me, about 11,000 steps, with the autopilot off, on and following plans, and half of them with random drills and drafts. At each step I compared a separate model with the map's figures and tips, the sorted table of providers, "Who lands here", the chart's sentence, the minutes until a topple, and each suggestion's and plan's wording and safety, and at the end with the report. 156 previews were applied with demand held, and each settled as shown. Nothing differed. The slowest step took about 0.1 s.
- Phones with touch turned on, upright and on their side; taps on every site; zooming and dragging the map; tips while the routes change; shortcuts from the slider, a switch, the help and the choice of shifts, and with Caps Lock; Back and reload; and `p` on a plan that drills have left with no replacement.

### Bugs

1. **On a phone on its side, a booking of three changes shows just two.** Emulate a touch phone at 667 × 375 or 640 × 360. On Quiet day, draft +10 ms for Brandmoor, Tamarind and Norhaven, and book it. The ticket says that its changes stay in sight, so all three should show, or a count, as for a longer booking. The panel shows Brandmoor and Tamarind, and reads as complete. Norhaven is on a hidden second line, and the only hint is a speck of scroll bar. At 568 × 320, "Withdraw Karsk" was hidden in the same way.
2. **With touch on, the page doesn't fit a 360 px phone either.** This widens the bug above, which says that 360 px fits. Emulate a touch phone at 360 × 800, and open the page. It should fit, but it's 368 px wide. "479 of 341 Gb/s" runs off the screen, Withdraw spills out of its row, and once the clock runs, Pause spills out of its button. At 320 px it's 369 px wide, and after `w` more than half of Apply is off the screen. At 390 and 412 px it fits.
3. **On a zoomed map, the keyboard's focus goes out of sight.** At 1400 × 900, Tab to Zoom in, press Enter twice, and go back through the sites with Shift+Tab. The site that has the focus should come into view. The map doesn't move, so for 11 of the 12 sites nothing on the screen shows where the focus is.

### For the owner to decide

None of these breaks README.md or the ticket, and each could still hurt an operator.

1. **A withdrawal that the autopilot made can't be kept by pressing Withdraw.** On Quiet day, knock out all of Oriel, turn on both switches, and run until it's withdrawn. Pause, and press Withdraw for Oriel, as if to keep it out for repairs. Nothing happens, and it gets no mark. Undo the drill and run, and the autopilot puts it back to normal at the next step. Should choosing the route that a site already has set it by hand?
2. **An unrelated booking silences the alarm for a topple.** On Quiet day, knock out all of Oriel, and run. It topples at 15:30, and the clock stops. Do the same with +10 ms for Halcyon booked for 15:30, and Oriel topples and the clock runs on, since no site is then over capacity. Should a site that's left toppled still stop the clock?
