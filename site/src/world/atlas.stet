// The invented world: where its sites and providers are, and how far apart.
pub const width = 1200
pub const height = 600

// A provider has no path to a site that's further away than this.
const longest_delay = 65

pub data Point { x: F64, y: F64 }

pub fn Point.distance(self, other: Point) -> F64 {
  (dx, dy) = (@x - other.x, @y - other.y)
  (dx * dx + dy * dy).sqrt()
}

// Capacities are in Gb/s. No site is red, which is kept for trouble.
pub table Site | title: Str  | x: Int | y: Int | capacity: Int | color: Literal {
  halcyon      | "Halcyon"   | 140    | 168    | 560           | "#4cc9f0"
  brandmoor    | "Brandmoor" | 322    | 142    | 620           | "#b197fc"
  solano       | "Solano"    | 250    | 305    | 480           | "#ffd166"
  tamarind     | "Tamarind"  | 340    | 452    | 480           | "#52d6a0"
  norhaven     | "Norhaven"  | 565    | 122    | 440           | "#74a8ff"
  vesper       | "Vesper"    | 565    | 268    | 540           | "#f59ad3"
  karsk        | "Karsk"     | 700    | 195    | 640           | "#b5e35f"
  zanbar       | "Zanbar"    | 648    | 428    | 440           | "#45d4d0"
  ishiro       | "Ishiro"    | 905    | 140    | 640           | "#c99bff"
  meridew      | "Meridew"   | 865    | 312    | 500           | "#f2b880"
  lumen        | "Lumen"     | 1058   | 232    | 560           | "#5ec2ff"
  oriel        | "Oriel"     | 1025   | 478    | 400           | "#e8e37a"
}

pub fn Site.place(self) -> Point { Point { x: F64(@x), y: F64(@y) } }

// An internet provider. Its peak is what it sends, in Gb/s, at the height of its evening.
pub table Isp | title: Str       | x: Int | y: Int | peak: Int {
  frostline   | "Frostline"      | 88     | 112    | 80
  pelican     | "Pelican Cable"  | 100    | 222    | 130
  redwood     | "Redwood Fiber"  | 182    | 112    | 150
  prairie     | "Prairie Link"   | 208    | 198    | 110
  lakeland    | "Lakeland"       | 255    | 108    | 90
  ironbridge  | "Ironbridge"     | 282    | 205    | 120
  beacon      | "Beacon"         | 352    | 88     | 140
  harborlight | "Harborlight"    | 382    | 172    | 160
  mesa        | "Mesa Móvil"     | 186    | 278    | 110
  istmo       | "Istmo"          | 240    | 365    | 120
  coralnet    | "Coralnet"       | 315    | 318    | 130
  andara      | "Andara"         | 302    | 405    | 100
  verdao      | "Verdão"         | 392    | 408    | 150
  pampa       | "Pampa Digital"  | 385    | 500    | 90
  austral     | "Austral"        | 300    | 522    | 60
  faraway     | "Faraway Isles"  | 78     | 455    | 20
  seamount    | "Seamount"       | 452    | 272    | 40
  skerry      | "Skerry Telecom" | 502    | 140    | 150
  fjord       | "Fjordnett"      | 590    | 68     | 100
  hanse       | "Hanse"          | 628    | 135    | 130
  lys         | "Lys"            | 548    | 205    | 150
  danuvia     | "Danuvia"        | 640    | 222    | 120
  taiga       | "Taiga"          | 700    | 122    | 100
  volna       | "Volna"          | 765    | 170    | 180
  caravan     | "Caravan"        | 738    | 262    | 130
  oliva       | "Oliva"          | 528    | 325    | 140
  dune        | "Dune Wireless"  | 615    | 322    | 120
  baobab      | "Baobab"         | 585    | 405    | 110
  savanna     | "Savanna Mobile" | 695    | 372    | 140
  cape        | "Capewave"       | 662    | 502    | 90
  lonely      | "Lonely Rock"    | 505    | 525    | 20
  steppe      | "Steppe"         | 825    | 110    | 90
  aurora      | "Aurora"         | 900    | 75     | 110
  kirin       | "Kirin"          | 972    | 122    | 190
  jade        | "Jade River"     | 878    | 208    | 150
  saffron     | "Saffron"        | 802    | 292    | 130
  monsoon     | "Monsoon"        | 852    | 380    | 170
  lotus       | "Lotus"          | 932    | 298    | 120
  pearl       | "Pearl Delta"    | 988    | 222    | 160
  hikari      | "Hikari"         | 1095   | 160    | 170
  typhoon     | "Typhoon"        | 1122   | 278    | 80
  atoll       | "Atoll"          | 1025   | 342    | 60
  ochre       | "Ochre"          | 958    | 468    | 80
  reef        | "Reefside"       | 1068   | 425    | 140
  kestrel     | "Kestrel"        | 1092   | 520    | 90
  albatross   | "Albatross"      | 815    | 520    | 20
}

pub fn Isp.place(self) -> Point { Point { x: F64(@x), y: F64(@y) } }

// The milliseconds from a provider to a site, or none if there's no path between them.
pub fn delay(isp: Isp, site: Site) -> u16? {
  milliseconds = (isp.place().distance(site.place()) / 6.0).round().to_int_clamped(0, 999)
  if milliseconds <= longest_delay { u16(milliseconds) } else { none }
}
