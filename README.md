# Where the Traffic Lands

A console for a delivery network in an invented world, with 12 sites and 46 internet providers. You can't place visitors: each provider sends all its traffic to the nearest site that advertises a route. As the evening moves round the world and sites lose capacity, you withdraw routes or make them look longer, and try not to topple the next site along.

    stet run --watch    # serves the page at http://127.0.0.1:8080
    stet test           # needs Node 22.15 or later, and Chromium
    stet prove
    stet release        # writes the site to site/dist

It's written in Stet, whose pages are experimental. It has only been tried in Chromium. It has no server and saves nothing, so a reload starts again.

## Using it

- **Pick a site** on the map, and choose a route for it. The clock waits while the map previews who would jump where, and plays any cascade wave by wave. Add changes at other sites if you like, and then **Apply** or **Discard**.
- **Suggestions** appear when traffic is being lost, and again when a route can go back to normal. You can preview one, or let the console follow them by itself.
- **Run** moves the day on, and an alarm stops it. **Hold demand** stops the sun but not the sites' fuses, so you can watch the network settle as the preview said.
- There are six **shifts**, each scored by the share of the day's traffic that was served. **Knock out capacity** breaks any site yourself. Press `?` for the keys.

## The rules, and how they're kept

The proofs are about the functions in site/src/rules, for any network, and for calls that return. The code that feeds them this world, and turns their answers into the page, is only tested.

**Each provider's traffic lands whole at one reachable site, or is shown as unserved.** It's proved that a provider lands at the site that looks nearest, never at one that's out of reach, withdrawn or toppled, and is unserved only when there's no other. It's proved that the sites' loads and the unserved traffic add up to the demand. How much longer each route looks, and that the map and the tables show all this, are only tested.

**A suggestion never pushes a healthy site over capacity at current demand.** A search proposes changes, and a check decides on each one. It's proved that every suggestion has one to three changes, after which no site is about to topple, no site has gained load that it has no room for, and no provider has been cut off. It's also proved that one offered as a relief loses less traffic. That the console suggests anything at all is only tested: on generated networks, it does whenever a single safe change would help. It can miss a combination of changes.

**With demand unchanged, the preview matches the settled result.** The preview topples sites in waves, while the running network topples each on its own fuse, and so perhaps in another order. It's proved that once the network has settled, its routes, landings and loads are exactly the preview's, and that the preview lists every provider that moves and no other. That the network always does settle, and the preview's list of waves, are only tested.

Also only tested: the daily demand, incidents, score, log, charts and controls. Page tests read the figures and drawings back, and compare them with answers that were worked out separately.

## What the brief left open

- A site drops whatever is over its capacity. After 30 minutes in a row above 120% it topples, and stays down until you choose a route for it. That restarts it at once.
- A healthy site, for the second rule, is any that's within its capacity. The map calls one above 90% "nearly full".
- A route can look 10, 20 or 30 ms longer. Changes reach every provider at once, a tie goes to the site that's listed first, and nobody can reach a site more than 65 ms away.
- A suggestion has to leave nothing about to topple anywhere. So in a bad enough spot there's none, and the console says so.
- A suggestion isn't promised to be safe later. The chart of the next 12 hours shows where a site's load is heading, if routes and incidents stay as they are.

## The code

| In site/src | |
|-|-|
| rules/ | Routing, cascades, the running network, previews and suggestions, with their claims |
| world/ | The invented world, its days and incidents, and the figures that the console shows |
| console.stet, keys.stet | The page's state, and what an operator can do to it |
| views/, app.stet | The map and the panels, each with its styles |

The page uses Stet's look, icons, data table, zoomable frame, dialogs, tabs, tooltips and shortcuts. It leaves out toasts, since an alarm stops the clock and stays on the screen; panes, since the map has a fixed shape; menus, since the shifts need room for their descriptions; and undo, since every change is previewed and the day can't be taken back.
