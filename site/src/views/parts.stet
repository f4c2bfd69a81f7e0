// Small pieces that several panels share.
import ../rules/health { Health }
import ../world/atlas { Site }
import ../world/snapshot { SiteReading, landing_text }

pub fn color_of(site: Site?) -> Literal { site?.color else "#ff5d6c" }

// A site's name beside its color on the map, or "Unserved" for none.
pub view SiteName(site: Site?) {
  <span class="site-name"><i style.background-color={color_of(site)}></i>{landing_text(site)}</span>
}

pub view HealthBadge(health: Health) {
  <span class="badge {tone_of(health)}">{health.label}</span>
}

pub view HandBadge() { <span class="badge primary by-hand">"Set by hand"</span> }

table tone_of(health: Health) -> Literal {
  :withdrawn               => "muted"
  :healthy                 => "success"
  :busy or :over           => "warning"
  :overwhelmed or :toppled => "danger"
}

// The bar runs to 150% of capacity, with a mark at 100% and another where the site would topple.
pub view LoadBar(reading: SiteReading) {
  <span class="load-bar is-{reading.health.name}" aria-hidden="true">
    <span style.width="{min(reading.pressure(), 150) * 100 / 150}%"></span>
  </span>
}
