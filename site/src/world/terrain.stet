// The land, as hexagons that each belong to a provider. It's worked out when the page is built.
import ./atlas { Isp, Point, Site }

const cell_width = 12
const row_height = 10

// The corners of a cell, clockwise from the top.
const corners = [(0, -7), (6, -3), (6, 3), (0, 7), (-6, 3), (-6, -3)]

// The cell that lies beyond the edge that begins at each corner.
const neighbors = [(6, -10), (12, 0), (6, 10), (-6, 10), (-12, 0), (-6, -10)]

// Both are SVG paths.
pub data Territory { cells: Text = "", border: Text = "" }

pub const territories: List<Territory> = survey()

fn survey() -> List<Territory> {
  owners = land()
  var found = List.filled(Isp.all.size, Territory {})
  for (x, y), owner in owners {
    edit territory = found[Int(owner)]
    territory.cells.add("M{x} {y - 7}l6 4v6l-6 4l-6-4v-6z")
    for edge, (dx, dy) in neighbors {
      if owners.get((x + dx, y + dy)) == owner { continue }
      (from, to) = (corners[edge], corners[(edge + 1) % 6])
      territory.border.add("M{x + from.0} {y + from.1}l{to.0 - from.0} {to.1 - from.1}")
    }
  }

  found
}

// The middle of each cell that's above water, and the provider that's nearest to it.
fn land() -> Map<(Int, Int), Isp> {
  var owners = Map<(Int, Int), Isp>()
  for row in 3..atlas.height / row_height - 1 {
    for column in 1..atlas.width / cell_width - 1 {
      (x, y) = (column * cell_width + row % 2 * cell_width / 2, row * row_height)
      place = roughened(Point { x: F64(x), y: F64(y) })
      if elevation(place) > 0.3 and Isp.all.min_by(isp => closeness(isp, place)) is some(owner) {
        owners[(x, y)] = owner
      }
    }
  }

  owners
}

fn closeness(isp: Isp, place: Point) -> Int { place.distance(isp.place()).to_int_clamped(0, 9999) }

// Shifting each point by a few waves gives the coasts their bays and capes.
fn roughened(point: Point) -> Point {
  (x, y) = (point.x, point.y)
  Point {
    x: x + 9.0 * (y / 19.0 + x / 53.0).sin() + 5.0 * (y / 7.3 - x / 17.0).sin(),
    y: y + 9.0 * (x / 23.0 - y / 41.0).sin() + 5.0 * (x / 8.9 + y / 13.0).sin(),
  }
}

// Every site and provider stands on a hill, and larger providers have wider ones.
fn elevation(place: Point) -> F64 {
  var total = 0.0
  for isp in Isp.all {
    total += hill(place, isp.place(), 14.0 + 4.6 * F64(isp.peak).sqrt())
  }

  for site in Site.all { total += hill(place, site.place(), 66.0) }
  total
}

fn hill(place: Point, top: Point, radius: F64) -> F64 {
  share = place.distance(top) / radius
  rise = max(1.0 - share * share, 0.0)
  rise * rise
}

expect territories.all(territory => not territory.cells.is_empty())
