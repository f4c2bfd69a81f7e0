# Where the Traffic Lands

A console for a delivery network in an invented world, with 12 sites and 46 internet providers. You can't place visitors: each provider sends all its traffic to the nearest site that advertises a route. As the evening moves round the world and sites lose capacity, you withdraw routes or make them look longer, and try not to topple the next site along.

    stet run --watch    # serves the page at http://127.0.0.1:8080
    stet test           # needs Node 22.15 or later, and Chromium
    stet prove
    stet release        # writes the site to site/dist

It's written in Stet, whose pages are experimental. It has only been tried in Chromium. It has no server and saves nothing, so a reload starts again.

## Using it

- **Pick a site** on the map, and choose a route for it. The clock waits while the map previews who would jump where, and plays any cascade wave by wave. "Who jumps where" follows the wave that the map shows. Add changes at other sites if you like, and then **Apply** or **Discard**.
- **Suggestions** appear when traffic is being lost, and again when a route can go back to normal. You can preview one, or let the autopilot follow them. The `s` key previews the first, but never in place of a draft of your own: apply or discard that first.
- **Plans** change as many routes as it takes to serve everyone. The `p` key previews one, or completes your own draft with one.
- **Apply later** books a preview for a time that you pick, so that you needn't watch the clock.
- **Run** moves the day on, and an alarm stops it. **Hold demand** stops the sun but not the sites' fuses, so you can watch the network settle as the preview said. The autopilot waits meanwhile.
- There are six **shifts**, each scored by the share of the day's traffic that was served. **Knock out capacity** breaks any site yourself. Press `?` for the keys.

## Plans

A plan changes any number of routes at once, so that every provider is served and every site is within capacity. It never changes a route that's set by hand.

- Of all such routes, it takes those in which each site's is as short as it is in any of them. The order is normal, +10, +20, +30, withdrawn. The exception is a site with no capacity, which it withdraws. A toppled site that it would withdraw stays toppled.
- **While traffic is being lost,** the advice offers the plan, apart from the suggestions. If there's none, it says that no routes can serve everyone at this demand, and names any sites that are set by hand. Only then can it say that you may have to choose who suffers.
- **While none is being lost,** the plan is offered if it changes something, and every site that gains load ends at 90% or less.
- It isn't shown if a listed suggestion has just the same changes, though `p` still previews it. Unedited, it marks nothing, and `s` may replace it, as `p` may replace a suggestion. Once edited, it's your own draft.
- **Complete with a plan** is offered while a draft of your own would lose traffic or topple a site, and with your own draft open `p` does only that. Your changes stay, as if set by hand, and the plan for the other sites is added. If there's none, the preview says so, and the draft stays as it is.
- A completed draft shows which changes are yours, and applying it marks only those. `s` never replaces it. If you edit it, all of it becomes your own.
- **Apply checks again.** If a drill means that an unedited plan or completed draft would lose any traffic, it's refused. `p` then plans afresh, and keeps any changes that are yours.
- **How long it holds.** An offered plan, and any preview that loses and topples nothing, says when a site would first be over capacity, and names each that would be then, or says that it holds for the next 12 hours. Like the chart, it assumes that routes, drills and incidents stay as they are.

## Booking a change for later

**Apply later**, or `l`, books any draft that Apply would take, for a whole or half hour that's after now and before the shift ends. If there's none left, it isn't offered. Booking closes the preview as Discard does, and changes no route.

- There's one booking at a time, and a new one replaces the old. It stays in sight, with **Cancel booking**, or `c`. It says how many changes it has, and any that don't fit can be scrolled to. A new shift clears it. While it waits, everything else works as usual, and while demand is held, its time comes no nearer.
- **When the clock reaches its time,** after that step's incidents and topples, the console presses Apply for you, and the booking is gone. The day stops with an alarm if a site is then over capacity, or toppled in that step and is still toppled, even if the autopilot has a relief. Otherwise it goes on, so a site that the booking restarts or withdraws, or that toppled in an earlier step, doesn't stop it.
- It applies the changes that you booked, and doesn't plan afresh, so a site among them that has toppled since gets its booked route too. A route that's already as booked is neither logged nor counted, but is marked as Apply would mark it. If a plan only agrees with a route that's set by hand, or a suggestion with one that you set by hand after booking, the mark stays.
- **Apply checks again,** at that time's demand. An unedited suggestion is refused if it's no longer safe, or if it would change a route that you set by hand after booking it, and that's still marked. It may change one that you set before booking and have left alone since. An unedited plan or completed draft is refused if it would lose any traffic, or if its plan would change a route that you've since set by hand. A draft of your own is never refused.
- **A booking that's refused** changes no route and no mark, and always stops the clock with an alarm. The day resumes as after any other. In the booking's place, the page says that it was refused, with its time and the reason, until the clock runs again, even with demand held, or you make another booking, or a new shift starts.
- The log says when a booking is made, cancelled, replaced, applied or refused, and why it was refused.

## The autopilot, and routes that are set by hand

- A draft is your own unless it's an unedited suggestion, plan or completed draft. When you apply changes of your own, each route that they set to anything but normal is **set by hand**, and the site's panel and its row in the table say so.
- The mark goes when the site topples, when a new shift starts, or when you apply a change to that site that's back to normal or is part of an unedited suggestion. A booked suggestion never clears one that you made after booking it, and nothing else clears it.
- The autopilot never changes a route that's set by hand. At each step it does one thing. With **Follow plans too** off, as it is at first, it applies a suggestion: the one that would come first if those routes couldn't be changed, whether or not it's listed. The listed ones may change any route, since you're the one who applies them.
- With both switches on, while traffic is being lost it applies the plan, unless its own suggestion saves everything or there's no plan. While none is being lost, it applies an offered plan if it has no suggestion.
- While it's on, the advice names the sites that it's leaving alone. If there are safe reliefs and each would change one of them, it says that the choice is yours, unless it has a plan to follow.
- An alarm as the day runs stops the clock, unless the autopilot has a relief that it may apply. Turning either switch on after an alarm resumes the day only if it then has a suggestion that it may apply. A plan that it would follow counts as a suggestion, and as a relief if traffic is being lost. An alarm that you set off yourself, by a drill, by Apply or by a booking, stops the clock either way.

## The rules, and how they're kept

The proofs cover the rules, for any network, and the figures and state that the page is given. site/src/world/promises.stet states the main rules from end to end. Three limits apply to all of them:

- **The page itself is only tested:** what each button, key and beat of the timer asks for, and everything that's drawn or worded.
- **The proofs are about answers that are given.** That the console always gives one, and never hangs or stops with an error, is only tested.
- **A suggestion or a plan is proved safe at the moment that it's applied,** and not for later demand. Apply and a booking check again that it's safe, but not that a relief still helps, or that a plan is still the shortest.

**Each provider's traffic lands whole at one reachable site, or is shown as unserved.**

- Proved: a provider lands at the site that looks nearest, with exactly 10, 20 or 30 ms added for a longer route. It never lands at one that's out of reach, withdrawn or toppled, and is unserved only when there's no other.
- Proved: the figures list every provider once, where it really lands. Each site's load is the whole demand of the providers that are listed there, and the loads and the unserved traffic add up to the demand.
- Only tested: the delays and the 65 ms reach, for all 552 pairs of a provider and a site.

**A suggestion never pushes a healthy site over capacity at current demand.** A search proposes changes, and each proposal is checked as the page runs. The check is proved, and the search isn't.

- Proved: every suggestion has one to three changes, no two of them to the same site. After it no site is about to topple, no site has gained load that it has no room for, and no provider has been cut off. When it's offered, it's either a relief, which loses less traffic, or a restoration, with nothing lost before or after.
- Proved: previewing a suggestion drafts all of it and nothing else, and never replaces changes of your own. Apply checks it again, and refuses it just when a drill has made it unsafe.
- Proved: after you apply a suggestion, or the autopilot applies a suggestion or a plan, every site that was within its capacity still is.
- Only tested: that each change in a relief moves somebody, and that a restoration puts one route back to normal.
- Only tested: that there are any suggestions, and that the best comes first. On generated networks, and on drawn states of this world, the first loses as little as the best of all the safe sets of up to three changes. That goes for the autopilot's too, among the sets that leave some routes alone.
- Not promised: a draft in which you've chosen a route or left a change out. That's your own, and is never refused. Its preview shows what it would do. The same goes for **Preview every site back to normal**.

**With demand unchanged, the preview matches the settled result.** The preview topples sites in waves. The running network topples each when its own fuse ends, after 30 minutes above 120%, and so perhaps in another order.

- Proved: while a preview is open, the clock and the network stand still until you apply it, run a drill or start a new shift.
- Proved: unless it refuses, Apply sets just the drafted routes, and leaves the clock, the demand and the capacities alone. The figures are then those of the preview's first picture.
- Proved: with demand held, the network settles within one fuse for each of the preview's waves. From then on, the figures are exactly the preview's settled ones. That holds with the autopilot on or off, until you change something more.
- Proved: each wave is just the sites that are overwhelmed once the waves before it have fallen, and every site that falls is in exactly one. At each wave, the list of moves has every provider that has moved by then, once, and no other. The verdict is "danger" just when a site would topple or a provider be unserved, and "success" just when neither would happen and every site has room.
- Only tested: that a fuse is 30 minutes, that a drill changes one site's capacity and no demand, and which wave the map and the list of moves are showing.

**The autopilot never changes a route that's set by hand.**

- Proved: at a step of the clock, a route that's set by hand stays as it is, or topples. Apart from topples, the others change only by the one whole suggestion or plan that the rules above give the autopilot, and never while it's off or demand is held. A booking that's due comes after that, and has its own rules, below.
- Proved: Apply marks just the routes that your own changes set to anything but normal, and clears the mark of every other site that it changes. A step clears just the marks of sites that have toppled. A new shift has no marks, and nothing else adds or clears one, apart from applying a booking.
- Only tested: that the autopilot gets its turn at each step, when the advice says that the choice is yours, and when an alarm stops the clock or the switch resumes it.

**A plan loses nothing, is found whenever there is one, and leaves your routes alone.** The search starts every free route at normal, and lengthens one a step at a time, only while its site is over capacity. Longer routes elsewhere could only send that site more, so no such step can be avoided. Unlike the search for suggestions, its answer is proved.

- Proved: after a plan, every provider is served and every site is within capacity. No other routes that do that, and keep yours, are shorter at any site that has some capacity.
- Proved: a site with no capacity ends withdrawn or toppled, unless you set its route or a provider that sends nothing lands there. This world has no such provider. A plan is never offered that withdraws a site that's already toppled.
- Proved: once an unedited plan or completed draft is applied, nothing is lost, whatever drills came between. Apply refuses one just when it would lose some traffic, which it never does when it's first drafted.
- Proved: while traffic is being lost, or when you complete a draft, a plan is found if any routes can serve everyone and keep those that you set by hand or drafted.
- Proved: a plan changes no route that's set by hand, and a completed draft keeps each of your changes. While nothing is lost, a plan is offered just when it changes something and every site that gains load ends at 90% or less.
- Only tested: when a plan is hidden as a repeat, when completing is offered, that a completed draft gets the shortest plan, and how long anything holds. On generated networks, the plan is also compared with a search of every set of routes.

**A booking changes no route before its time, or once it's cancelled or replaced. It's applied whole or not at all, and never twice.**

- Proved: a draft is booked just when Apply would take it and the time is a whole or half hour that's after now and before the shift ends. The booking is then the whole draft, in place of any other. Booking and cancelling change nothing in the shift but its log, and a new shift has no booking.
- Proved: the clock never passes a booking. Until it reads the booked time, a step changes routes only by topples and the autopilot, as it does with no booking. At that time the booking is gone, and after the step, either all of its changes are made and no others, or no route or mark changes.
- Proved: it's refused just when the rules above say so. So a booked suggestion pushes no healthy site over capacity at that time's demand, and a booked plan that's applied loses nothing and changes no route that's set by hand.
- Proved: when it's applied, your own changes are marked as set by hand unless they're back to normal, a suggestion's lose their marks unless you set them after booking, and all other marks stay.
- Proved: a booked suggestion or plan never changes or unmarks a route that you set by hand after booking it, while that's still marked. A site that topples loses its mark, even in the booking's own step.
- Not promised: that such a route is kept from your own booked changes. They replace it, even in a completed draft.
- Only tested: the log and the count of changes, and the reason that's given for a refusal.

**The clock never runs on by itself past a refused booking, or past a topple that a booking's step leaves standing.**

- Proved: every refusal sets off an alarm, which gives the booking's time. A booking that's applied sets one off just when a site is then over capacity, or toppled in that step and still is. Neither is the kind of alarm that may be left to the autopilot.
- Proved: a topple in any other step sets off an alarm too.
- Only tested: that the page stops the clock for those alarms, and when it shows a refusal.

Also only tested: the daily demand, incidents, the end of a shift, other alarms, score, log and charts. That the figures are for 12 sites and 46 providers is checked as the page runs. Page tests compare every provider, site, move and wave with a plain model, in site/src/plain_world.tests, for three drafts at the start of First night. Other figures and drawings are compared with answers that were worked out separately.

## What the brief left open

- A site drops whatever is over its capacity. After 30 minutes in a row above 120% it topples, and stays down until you choose a route for it. That restarts it at once.
- A healthy site, for the second rule, is any that's within its capacity. The map calls one above 90% "nearly full".
- A route can look 10, 20 or 30 ms longer. Changes reach every provider at once, a tie goes to the site that's listed first, and nobody can reach a site more than 65 ms away.
- A change between two lengthened routes says which way it goes, as in "Shorten Brandmoor from +30 to +10 ms".
- A suggestion has to leave nothing about to topple anywhere. So in a bad enough spot there's none, and the console says so.
- A suggestion isn't promised to be safe later. The chart of the next 12 hours shows where a site's load is heading, if routes and incidents stay as they are.
- From 320 px up, with touch or without, the page doesn't scroll sideways, and no text spills out of its button, row or panel. That's tested at 16 widths, in Chromium's emulation. The tables scroll within their own frame.
- On a narrow screen, the table's "How full" column stays in sight, and the others scroll under it.

## Limits

- An unserved provider isn't an alarm by itself.
- Choosing the route that a site already has doesn't set it by hand.
- The chart and "Holds" don't count a waiting booking.
- A zoomed map doesn't follow the keyboard's focus.
- Phones have only been emulated. With touch, at 320 and 340 px, the preview's caption can cover Zoom in.

## The code

| In site/src | |
|-|-|
| rules/ | Routing, cascades, the running network, previews, suggestions and plans, with their claims |
| world/ | The invented world, its days and incidents, the figures that the console shows, bookings, and the desk, which holds the shift, its draft, its booking and its marks |
| rules/proofs/, world/proofs/ | The lemmas behind their claims |
| console.stet, keys.stet | The page's state, and the controls that pass an operator's wishes to the desk |
| views/, app.stet | The map and the panels, each with its styles |

The page uses Stet's look, icons, data table, zoomable frame, dialogs, tabs, tooltips and shortcuts. It leaves out toasts, since an alarm stops the clock and stays on the screen; panes, since the map has a fixed shape; menus, since the shifts need room for their descriptions; the combobox, since a plain select suits a short list of times, and brings up a phone's own picker; and undo, since every change is previewed and the day can't be taken back.
