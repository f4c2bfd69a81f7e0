# Where the Traffic Lands

This is a console for a delivery network in an invented world, with 12 sites and 46 internet providers. You can't place visitors, because each provider sends all its traffic to the nearest site that advertises a route. As the evening moves round the world and sites lose capacity, you withdraw routes or make them look longer, and try not to topple the next site along.

## Running it

    stet run --watch    # serves the page at http://127.0.0.1:8080
    stet test           # needs Node 22.15 or later, and Chromium
    stet prove
    stet release        # writes the site to site/dist

The page is written in Stet, whose pages are experimental, and has only been tried in Chromium. It has no server and saves nothing, so a reload starts again. Press `?` on the page for the keys.

## Words that you'll need

- A **shift** is one day at the console, and the clock moves through it in **steps** of five minutes.
- A site's **route** is normal, looks 10, 20 or 30 ms longer, or is withdrawn, in order from shortest to longest.
- A **draft** is a set of changes to routes that you haven't applied yet. Its **preview** shows who would jump where. A draft is **your own** unless the console offered it and you haven't edited it.
- A **mark** records that you set a site's route by hand. The site's panel and its row in the table then say "Set by hand".
- A site's **fuse** burns while its load is above 120% of its capacity. After 30 minutes of that in a row, the site **topples**, and stays down until you choose a route for it, which restarts it at once.
- A site is **healthy** while it's within its capacity. The map calls one above 90% "nearly full".
- A **drill** is capacity that you take from a site yourself, with the slider Knock out capacity.

## Relieving Brandmoor on First night

1. Open the page. First night starts at 01:00, stopped by an alarm, with Brandmoor selected. Its panel says "479 of 341 Gb/s", and its fuse is lit: "Brandmoor is at 141%, and topples in 30 minutes."
2. Press **Withdraw** in that panel. This only makes a draft, and its preview warns you: "11 sites would topple. 46 providers would be unserved." Press **Discard**.
3. Press **+10 ms** instead. Lakeland would jump to Halcyon and Ironbridge to Solano, and the traffic lost would go "138 → 0 Gb/s". The preview says "Every provider is served, and every site has room."
4. Press **Apply**. Brandmoor drops to 87% and gets a mark, and the clock starts to run.
5. Wait half a minute. The log says "06:00 Repairs at Brandmoor are finished.", and the console suggests "Put Brandmoor back to normal". Press **Preview** beside that, and then **Apply**. The route is normal again, and the mark is gone.

The test in site/src/readme.tests follows these steps.

## The rules

Each rule below is listed as proved or as only tested. The proofs cover routing, previews, suggestions and plans on any network, and the figures and state that the page is given. Three things limit all of them:

- The page itself is only tested. That means what each button, key and beat of the timer asks for, and everything that's drawn or worded.
- The proofs are about answers that are given. That the console always gives one, and never hangs or stops with an error, is only tested.
- A suggestion or a plan is proved safe at the moment that it's applied, and not for later demand. Apply and a booking check again that it's safe, but not that it still helps or is still the shortest.

### Where traffic lands

These rules are proved:

- Each provider's traffic lands whole at the site that looks nearest, with exactly 10, 20 or 30 ms added for a longer route. A tie goes to the site that's listed first, and a change reaches every provider at once.
- Traffic never lands at a site that's out of reach, withdrawn or toppled, and a provider is unserved only when there's no other.
- The figures list every provider once, where it really lands. Each site's load is the whole demand of the providers listed there, and the loads and the unserved traffic add up to the demand. Traffic is lost if it's unserved or over its site's capacity.

These are only tested:

- Nobody can reach a site more than 65 ms away. The delays are tested for all 552 pairs of a provider and a site.
- A drill changes one site's capacity, and no demand.

The daily demand, the incidents and the length of a fuse are only tested too. That the figures are for 12 sites and 46 providers is checked as the page runs.

### Drafts and previews

Pick a site on the map and choose a route for it, add changes at other sites if you like, and then press **Apply** or **Discard**. Nothing promises that a draft of your own is safe, and **Preview every site back to normal** makes one of those.

These rules are proved:

- While a preview is open, the clock and the network stand still until you apply it, run a drill or start a new shift.
- Apply never refuses a draft of your own. When it takes a draft, it sets just those routes, and leaves the clock, the demand and the capacities alone. The figures are then those of the preview's first picture.
- A preview topples sites in waves. Each wave is just the sites that are above 120% once the waves before it have fallen, and every site that falls is in exactly one. At each wave, the list of moves has every provider that has moved by then, once, and no other.
- With demand held, the network settles within one fuse for each wave, though sites may fall in another order. From then on, the figures are exactly the preview's settled ones, with the autopilot on or off, until you change something more.
- The verdict is "danger" just when a site would topple or a provider be unserved, and "success" just when neither would happen and every site has room.

These are only tested:

- The map plays a cascade wave by wave, and "Who jumps where" follows the wave that it shows. For three drafts on First night, every provider, site, move and wave is compared with a plain model. Other figures and drawings are compared with answers that were worked out separately.
- An offered plan, and any preview that loses and topples nothing, says how long it holds. It says when a site would first be over capacity and names each that would be then, or says that it holds for the next 12 hours. Like the chart of a site's next 12 hours, it assumes that routes, drills and incidents stay as they are.
- A change between two lengthened routes says which way it goes, as in "Shorten Brandmoor from +30 to +10 ms".

### Suggestions

The console suggests a **relief** while traffic is being lost, and a **restoration** when a route can go back to normal. The `s` key previews the first suggestion. A search proposes them, and a proved check of each one decides as the page runs.

These rules are proved:

- A suggestion has one to three changes, each to a different site. When it's offered, a relief loses less traffic, and a restoration has none lost before or after.
- A suggestion is safe. After it no site anywhere is about to topple, no site has gained load that it has no room for, and no provider has been cut off. So it never pushes a healthy site over capacity.
- Previewing a suggestion drafts all of it and nothing else. It may replace an unedited suggestion or plan, but never changes of your own, so apply or discard those first.
- Apply refuses a suggestion just when a drill has made it unsafe.

These are only tested:

- Each change in a relief moves somebody, and a restoration puts one route back to normal.
- Suggestions are found, and the best comes first. On generated networks and on drawn states of this world, the first loses as little as any safe set of up to three changes. So does the autopilot's, among the sets that are open to it.
- In a bad enough spot nothing is safe, and the console says so.

### Plans

A **plan** changes any number of routes at once. The `p` key previews it, unless changes of your own are drafted. Then `p` does only what **Complete with a plan** does, which is to add the plan for the other sites. The completed draft is no longer your own, though your changes in it still are.

These rules are proved:

- After a plan, every provider is served and every site is within capacity. It changes no marked route, and a completed draft keeps each of your changes as if it were marked.
- No other routes that serve everyone within capacity, and keep yours, are shorter at any site that has some capacity.
- A site with no capacity ends withdrawn or toppled, unless you set its route or a provider that sends nothing lands there. This world has no such provider. A toppled site that a plan would withdraw stays toppled.
- While traffic is being lost, or when you complete a draft, a plan is found whenever there is one. If there's none, your draft stays as it is.
- While nothing is lost, the plan is offered just when it changes something and every site that gains load ends at 90% or less.
- Previewing the plan may replace an unedited suggestion or plan, but never changes of your own.
- Apply refuses an unedited plan or completed draft just when a drill has made it lose traffic. So once one is applied, nothing is lost.

These are only tested:

- The advice shows the plan apart from the suggestions. It hides it if a listed suggestion has just the same changes, though `p` still previews it.
- If traffic is being lost and there's no plan, the advice says that no routes can serve everyone at this demand, and names any marked sites. Only then can it say that you may have to choose who suffers.
- Complete with a plan is offered while a draft of your own would lose traffic or topple a site. The preview says so if there's no plan. Otherwise the draft gets the shortest one, and shows which changes are yours. If you then edit it, all of it becomes your own.
- After a drill has spoiled a plan or a completed draft, `p` plans afresh, and keeps any changes that are yours.
- On generated networks, the plan is the one that's found by trying every set of routes.

### Marks

These rules are proved:

- Apply marks each route that a change of your own sets to anything but normal, and clears the mark of every other site that it changes. So an unedited suggestion or plan marks nothing, and a completed draft marks only your changes.
- A site that topples loses its mark, even in a booking's own step, and a new shift has none.
- Nothing else adds or clears a mark, apart from a booking that's applied.

### The autopilot

Its switches are **Follow the first suggestion automatically** and **Follow plans too**, and both start off.

These rules are proved:

- The autopilot never changes a marked route, and never pushes a healthy site over capacity. It does nothing while it's off or demand is held.
- At each step it applies at most one whole suggestion or plan. Its suggestion is the one that would come first if marked routes couldn't be changed, whether or not it's listed. The listed ones may change any route, since you're the one who applies them.
- With both switches on, it applies the offered plan instead if it has no suggestion, or if its suggestion would still lose some traffic.

These are only tested:

- The autopilot gets its turn at each step.
- While it's on, the advice names the sites that it's leaving alone. If there are safe reliefs and each would change one of them, it says that the choice is yours, unless there's a plan to follow.

### Bookings

**Apply later**, or `l`, books a draft for a time that you pick, so that you needn't watch the clock. **Cancel booking**, or `c`, takes it back.

These rules are proved:

- You can book any draft that Apply would take, for a whole or half hour that's after now and before the shift ends. The whole draft is booked, in place of any other booking, and the preview closes as it does for Discard. Booking and cancelling change nothing else but the log, and a new shift has no booking.
- Until its time, a step changes routes just as it does with no booking. While demand is held, that time comes no nearer.
- The clock never passes a booking. At its time, after the autopilot's turn and that step's incidents and topples, it's applied whole or refused whole, and is then gone. A refusal changes no route and no mark.
- It makes just the changes that you booked, without planning afresh, so a site among them that has toppled since gets its booked route too.
- A draft of your own is never refused. Any other is refused just if Apply would refuse it at that time's demand, or if it would alter a route whose mark it has to yield to. So a booked suggestion that's applied is safe then, and a booked plan loses nothing.
- A plan's changes yield to every mark. A suggestion's yield only to the marks of routes that you set after booking it. Your own booked changes yield to none, even in a completed draft.
- A booking marks routes as Apply does, even one that's already as booked. But a change that yields to a mark, and only agrees with the route, leaves that mark.

These are only tested:

- Apply later isn't offered once there's no time left to pick.
- While a booking waits, everything else works as usual. It stays in sight and says how many changes it has, and any that don't fit can be scrolled to.
- The log says when a booking is made, cancelled, replaced, applied or refused, and why it was refused. A route that's already as booked is neither logged nor counted.
- A refusal takes the booking's place on the page, with its time and its reason. It stays until the clock runs again, even with demand held, or you make another booking, or a new shift starts.

### The clock and its alarms

**Run** moves the day on, and **Hold demand** stops the sun but not the fuses, so that you can watch the network settle.

These rules are proved:

- Every refused booking sets off an alarm, which gives the booking's time.
- A booking that's applied sets one off just when a site is then over capacity, or toppled in that step and is still toppled. So a topple doesn't count if the booking restarts or withdraws that site, or if it came in an earlier step.
- Neither of those alarms is the kind that may be left to the autopilot.
- A topple in any other step sets off an alarm too.

These are only tested:

- A site that goes over capacity, or lights its fuse, sets off an alarm.
- An alarm as the day runs stops the clock, unless the autopilot has a relief that it may apply. While traffic is being lost, a plan that it would follow counts as one.
- An alarm that you set off yourself, by a drill, by Apply or by a booking, stops the clock either way. The day resumes after a refusal as after any other alarm.
- Turning either switch on after an alarm resumes the day only if the autopilot then has a suggestion or a plan that it may apply.
- There are six shifts, and each is scored by the share of the day's traffic that was served. The end of a shift, the log and the charts are only tested too.

### Small screens

From 320 px up, with touch or without, the page doesn't scroll sideways, and no text spills out of its button, row or panel. The tables scroll within their own frame, and on a narrow screen "How full" stays in sight while the other columns scroll under it. All of this is only tested, and the fit is tried at 16 widths.

## Limits

- An unserved provider isn't an alarm by itself.
- Choosing the route that a site already has doesn't set it by hand.
- The chart and "Holds" don't count a waiting booking.
- A zoomed map doesn't follow the keyboard's focus.
- Phones have only been emulated. With touch, at 320 and 340 px, the preview's caption can cover Zoom in.

## The code

| In site/src | What's there |
|-|-|
| rules/ | Routing, cascades, the running network, previews, suggestions and plans, for any network |
| world/ | The invented world and its days, the figures that the console shows, and the rules for marks, bookings, alarms and the autopilot |
| world/desk.stet, world/desk/ | The desk, which holds the shift with its draft, marks and booking, and makes every change to them |
| rules/promises.stet, world/promises.stet | The main rules, proved from end to end |
| rules/proofs/, world/proofs/ | The lemmas behind the claims |
| console.stet, keys.stet | The page's state, and the controls that pass an operator's wishes to the desk |
| views/, app.stet | The map and the panels, each with its styles |

A module's tests are beside it. Those of the autopilot, of plans and of what fits a screen are in autopilot.tests, plans.tests and layout.tests. Page tests share the helpers in operator.tests, and the desk's tests share those in world/moves.tests. Each spec function, plain model and exhaustive search is kept apart from the code that it checks, so that one slip can't change both.

The page uses Stet's look, icons, data table, zoomable frame, dialogs, tabs, tooltips and shortcuts. It has no toasts, since an alarm stops the clock and stays on the screen, and no panes, since the map has a fixed shape. It has no menus, since the shifts need room for their descriptions. A plain select takes the combobox's place, since it suits a short list of times and brings up a phone's own picker. There's no undo, since every change is previewed and the day can't be taken back.
