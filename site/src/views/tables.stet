// Every site and every provider, as they are now, in tables that can be sorted and searched.
import fields
import extra/data_table
import widgets/tabs
import ../console
import ../rules/health { Health }
import ../world/atlas { Site }
import ../world/snapshot { IspReading, SiteReading, landing_text }
import ../world/words { route_label }
import ./parts { HandBadge, HealthBadge, LoadBar, SiteName }

table Listing | title: Str {
  sites       | "Sites"
  providers   | "Providers"
}

pub view Tables() {
  var listing = Listing.sites

  <section class="panel" aria-label="Tables">
    <tabs.Tabs
      id="listing"
      aria-label="Tables"
      items={Listing.all}
      selected={@listing}
      on.select={@listing = value}
    >
      view label(item) { {item.title} }
    </tabs.Tabs>
    <tabs.Panel id="listing">
      match @listing {
        :sites => <SiteTable/>
        :providers => <ProviderTable/>
      }
    </tabs.Panel>
  </section>
}

data SiteRow {
  site: Site,
  title: Text,
  health: Health,
  route: Text,
  providers: Int,
  load: Int,
  capacity: Int,
  pressure: Int,
}

SiteRow is fields.Fields

fn site_row(reading: SiteReading) -> SiteRow {
  SiteRow {
    site: reading.site,
    title: reading.site.title,
    health: reading.health,
    route: route_label(reading.route),
    providers: console.now.isps.count(isp => isp.site == reading.site),
    load: reading.load,
    capacity: reading.capacity,
    pressure: reading.pressure(),
  }
}

view SiteTable() {
  live columns = [
    data_table.column("title", "Site", width: 115),
    data_table.column("health", "Health", width: 128),
    data_table.column("route", "Route", width: 104),
    data_table.column("providers", "Providers", width: 100, numeric: true),
    data_table.column("load", "Load", width: 104, numeric: true),
    data_table.column("capacity", "Capacity", width: 96, numeric: true),
    data_table.column("pressure", "How full", width: 166),
  ]
  live rows = console.now.sites.map(reading => site_row(reading))
  live table = data_table.table(@rows, row => row.title, @columns, is_paged: false)

  <data_table.Table table={@table} label="Sites" cards={false} class="sites">
    view cell(row, field) {
      reading = console.now.of(row.site)
      match field {
        "title" => <button class="link" on.click={inspect(row.site)}>
          <SiteName site={row.site}/>
        </button>
        "health" => <HealthBadge health={reading.health}/>
        "route" => <span class="route">
          {row.route}
          if console.is_set_by_hand(row.site) {
            " "
            <HandBadge/>
          }
        </span>
        "load" | "capacity" => "{@table.cell_text(row, field)} Gb/s"
        "pressure" => <span class="fullness"><LoadBar reading={reading}/>{reading.fullness()}</span>
        else => "{@table.cell_text(row, field)}"
      }
    }
  </data_table.Table>
}

// The site's panel may be off the screen by the time that someone has scrolled to its row.
fn inspect(site: Site) {
  console.select(site)
  Window.focus("site")
}

data ProviderRow { title: Text, demand: Int, site: Site?, lands: Text, delay: Int?, fallback: Text }

ProviderRow is fields.Fields

fn provider_row(reading: IspReading) -> ProviderRow {
  ProviderRow {
    title: reading.isp.title,
    demand: reading.demand,
    site: reading.site,
    lands: landing_text(reading.site),
    delay: reading.delay().map(delay => Int(delay)),
    fallback: landing_text(reading.fallback),
  }
}

view ProviderTable() {
  live columns = [
    data_table.column("title", "Provider"),
    data_table.column("demand", "Demand, Gb/s", numeric: true, searchable: false),
    data_table.column("lands", "Lands at"),
    data_table.column("delay", "Real delay, ms", numeric: true, searchable: false),
    data_table.column("fallback", "Or else", searchable: false),
  ]
  live rows = console.now.isps.map(reading => provider_row(reading))
  live table =
    data_table.table(@rows, row => row.title, @columns, default_sort: "title", is_paged: false)

  <div class="search"><data_table.Search table={@table} label="Find a provider or a site"/></div>
  <data_table.Table table={@table} label="Providers" cards={false} style.max-height="480px">
    view cell(row, field) {
      if field == "lands" { <SiteName site={row.site}/> } else { "{@table.cell_text(row, field)}" }
    }
  </data_table.Table>
}
