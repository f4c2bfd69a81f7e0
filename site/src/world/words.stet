// How routes, changes, refusals and lists of sites are put to the operator.
import ../rules/network { Change }
import ../rules/routing { Route }
import ./atlas { Site }
import ./booking { Refusal }
import ./incidents { Incident }
import ./origin { Origin }

pub table route_label(route: Route) -> Str {
  :normal    => "Normal"
  :plus_10   => "+10 ms"
  :plus_20   => "+20 ms"
  :plus_30   => "+30 ms"
  :withdrawn => "Withdrawn"
  :toppled   => "Toppled"
}

pub fn change_text(change: Change, current: Route) -> Text {
  title = Site.all[change.site].title
  padding = routing.padding(change.route) else return "Withdraw {title}"
  verb = if current == :toppled { "Restart" } else { "Advertise" }
  if padding == 0 {
    if current == :toppled { "Restart {title}" } else { "Put {title} back to normal" }
  } else if current is :toppled | :withdrawn {
    "{verb} {title}, looking {padding} ms further"
  } else if routing.padding(current) is some(before) and before > 0 and before != padding {
    "{if padding < before { "Shorten" } else { "Lengthen" }} {title} from +{before} to +{padding} ms"
  } else {
    "Make {title} look {padding} ms further"
  }
}

pub fn incident_text(incident: Incident) -> Text {
  match incident.trouble {
    :outage(lost) => "{incident.cause}, and {incident.site.title} loses {lost}% of its capacity."
    :surge(extra) => "{incident.cause}, and demand round {incident.site.title} is up {extra}%."
  }
}

// Why Apply refuses the draft, and what to do about it.
pub fn spoiled_draft_text(origin: Origin) -> Text {
  reason = if origin == :suggestion {
    "this is no longer a safe suggestion"
  } else {
    "this plan would lose traffic"
  }

  "Since the drill, {reason}. Discard it, undo the drill, or choose a route to make it your own."
}

// Why a booking was refused.
pub fn refusal_sentence(refusal: Refusal) -> Text {
  clause = refusal_clause(refusal)
  "{clause[..1].upper_ascii()}{clause[1..]}."
}

// The same, to follow "since".
pub fn refusal_clause(refusal: Refusal) -> Text {
  match refusal {
    :unsafe_suggestion => "it's no longer a safe suggestion"
    :loses_traffic => "its plan would now lose traffic"
    :suggestion_changes_route(site) =>
      "it would change {Site.all[site].title}, which is set by hand"
    :plan_changes_route(site) =>
      "its plan would change {Site.all[site].title}, which is set by hand"
  }
}

// More than three sites are only counted.
pub fn listed(sites: [Site]) -> Text {
  if 1 <= sites.size <= 3 { named(sites) } else { "{sites.size} sites" }
}

pub fn named(sites: [Site]) -> Text {
  titles = sites.map(site => site.title)
  if titles.size < 2 { return titles.join("") }
  "{titles[..titles.size - 1].join(", ")} and {titles[titles.size - 1]}"
}

expect change_text(Change { site: 6, route: :plus_20 }, :normal) == "Make Karsk look 20 ms further"
expect change_text(Change { site: 6, route: :withdrawn }, :plus_10) == "Withdraw Karsk"
expect change_text(Change { site: 6, route: :normal }, :plus_30) == "Put Karsk back to normal"
expect change_text(Change { site: 6, route: :normal }, :withdrawn) == "Put Karsk back to normal"

expect change_text(Change { site: 6, route: :plus_10 }, :toppled)
  == "Restart Karsk, looking 10 ms further"

expect change_text(Change { site: 6, route: :plus_30 }, :withdrawn)
  == "Advertise Karsk, looking 30 ms further"

expect change_text(Change { site: 6, route: :plus_20 }, :plus_10)
  == "Lengthen Karsk from +10 to +20 ms"

expect change_text(Change { site: 6, route: :plus_20 }, :plus_30)
  == "Shorten Karsk from +30 to +20 ms"

// A booked route may be so already.
expect change_text(Change { site: 6, route: :plus_20 }, :plus_20) == "Make Karsk look 20 ms further"

expect listed([:karsk, :lumen, :oriel]) == "Karsk, Lumen and Oriel"
