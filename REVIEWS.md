# Reviews

## 2027-01-09, at 4b2beef

No wrong figure, route, mark or booking was found. There's one small bug in the layout.

**What I tried,** on the built page in Chromium:

- 34 whole days of random moves in the five fixed shifts, about 6,800 steps of the clock, mixing drafts, drills, suggestions, plans, bookings, held demand and both of the autopilot's switches. After every move and step I compared the page with a separate model: routes, marks, loads, loss, alarms, score, report, previewed loss, plans and how long a preview holds. The first relief was compared with a search of every set of up to three changes. 203 bookings came due, and 17 of them were refused. Nothing differed. Surprise me wasn't played.
- Double clicks on Preview, Apply, Discard, Apply later, Book and Cancel booking; shortcuts from inside and behind the time picker; Ctrl+C with a booking waiting; sorting with dead sites and unserved providers; accents and odd text in the search; Fast with every site down; and screens from 320 to 1400 px wide.

### Bug

1. **The page doesn't fit a 320 px phone.** Open it at 320 × 640 in Chromium's phone emulation, and press `w`. It should fit, as the ticket asks, and the booking's own test counts 320 px as a phone. Instead it's 347 px wide from the first screen. In Brandmoor's panel "479 of 341 Gb/s" runs off the screen, and Withdraw spills out of its row. The preview's Apply button ends at 330 px, so its edge is cut off, along with part of the button that leaves a change out. Apply is still in reach. At 360 and 390 px the page fits.

### For the owner to decide

Each of these follows README.md or the ticket, and could still hurt an operator. Each begins on Quiet day at 15:00, with the autopilot off.

1. **A booked suggestion undoes a later withdrawal by hand.** Set Oriel to +10 ms, and book the suggestion "Put Oriel back to normal" for 17:00. Then withdraw Oriel by hand, as if for repairs. At 17:00 it's back to normal and taking traffic, its mark is gone, and the clock runs on. A booked plan would be refused for this. Should a suggestion be too?
2. **A refused booking is easy to miss, so a site can be thought drained when it isn't.** Draft "Withdraw Karsk", choose Complete with a plan, as the help advises for a drain, and book it for 01:00. At 01:00 it's refused, since the plan for 15:00 would lose traffic. The booking disappears just as if it had been applied, the clock runs on, and Karsk stays in service. One line in the log is all that says so. "Withdraw Karsk" by itself, booked for 01:00, loses nothing. Should a refusal stop the clock?
3. **A booking can cut a provider off with no alarm.** Book the withdrawal of Halcyon, Solano and Tamarind for 10:30. No site is then over capacity, so the day goes on with Faraway Isles unserved. The advice and the figures show it, but the log doesn't. Should an unserved provider be an alarm?
4. **"Holds for the next 12 hours" ignores a waiting booking.** Book "Withdraw Ishiro" for 15:30, which takes Meridew to 110%. Meridew's chart still says "Has room throughout", and a preview of +10 ms for Oriel says "Holds for the next 12 hours." Should they count the booking, or say that they don't?
