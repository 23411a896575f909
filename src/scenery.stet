// Draws a walk. A square is two characters wide, and can be told from the others without color.
import extra/tui { Frame, Style }
import ./goose { Goose, Mood }
import ./lane { Direction, Ground, Item, Point }
import ./layout
import ./things { Level, Subject }
import ./walk { Walk }

// `ink` and `paper` are numbers of the terminal's 256 colors.
data Tile { glyph: Text, ink: u8, paper: u8, is_bold: Bool = false }

const warning_paper: u8 = 124
const white: u8 = 231

// Most squares get the first glyph. The others are sprinkled in, to give the ground some grain.
table texture(ground: Ground) -> ([Str; 4], u8, u8) {
  :nothing  => (["  ", "  ", "  ", "  "], 16, 16)
  :grass    => (["  ", ". ", " \"", " ,"], 70, 22)
  :shallows => (["--", "-~", "--", "~-"], 159, 31)
  :deeps    => (["~~", "~ ", "~~", " ~"], 39, 19)
  :hedge    => (["%%", "%&", "&%", "%%"], 118, 28)
  :stubble  => (["''", "'.", ".'", "''"], 142, 22)
  :mound    => (["/\\", "/\\", "/\\", "/\\"], 223, 94)
  :rock     => (["##", "##", "##", "##"], 245, 240)
  :tunnel   => (["  ", ". ", "  ", "  "], 137, 234)
  :inn      => (["  ", "  ", "  ", "  "], 223, 94)
  :door     => ([">>", ">>", ">>", ">>"], 16, 220)
}

const inn_picture: List<Text> = [
  `//////////||\\`,
  `//////////\\\\`,
  `| THE LONGBOW|`,
  `|_  []  []   |`,
  `  |__________|`,
]

table goose_picture(size: Level) -> List<Text> {
  0 => [`<g`]
  1 => [`<o) `, ` (_>`]
  2 => [`<o)   `, ` ((__/`, ` (_>_)`]
  3 => [`<(o)    `, `  ))   /`, ` ( \__/)`, `  \_||_/`]
  4 => [`<(o )     `, `  ) )     `, ` ( (____/|`, ` (  \\\  )`, `  \_|_|_/ `]
  5 => [` _(O )      `, `<_  (       `, `  / /     /|`, ` ( (_____/ |`, ` (  \\\\   )`, `  \__|_|__/ `]
}

table mood_ink(mood: Mood) -> u8 {
  :grazing or :chasing => 16
  :rearing(_)          => 160
  :winded(_)           => 27
}

table item_glyph(item: Item) -> (Str, u8) {
  :tool(:puddle) => ("-D", 51)
  :tool(:hedge)  => ("8<", 51)
  :tool(_)       => ("+-", 51)
  :prize(:apple) => ("o'", 217)
  :prize(_)      => ("$$", 226)
}

// The two characters of a picture that fall on that square, if its north-west square is `corner`.
fn piece(picture: [Text], corner: Point, point: Point) -> Text {
  column = 2 * (point.x - corner.x)
  picture[point.y - corner.y][column..column + 2]
}

fn goose_tile(bird: Goose, point: Point) -> Tile {
  glyph = piece(goose_picture(bird.feature.size), bird.corner, point)
  Tile { glyph, ink: mood_ink(bird.mood), paper: 254, is_bold: true }
}

// From outside, a mountain shows only its slopes and the mouths of its tunnel.
fn is_hidden(trip: Walk, point: Point) -> Bool {
  if trip.explored.has(point) { return false }
  match trip.lane.at(point).ground {
    :rock => true
    :tunnel => not Direction.all.any(way => trip.lane.at(point.toward(way)).ground is :grass)
    else => false
  }
}

fn ground_tile(trip: Walk, point: Point) -> Tile {
  cell = trip.lane.at(point)
  (glyphs, ink, paper) = texture(cell.ground)
  if point == trip.position {
    return Tile { glyph: "@ ", ink: 16, paper: 226, is_bold: true }
  }

  if cell.item is some(item) {
    (glyph, item_ink) = item_glyph(item)
    return Tile { glyph, ink: item_ink, paper, is_bold: true }
  }

  if cell.ground is :inn {
    return Tile { glyph: piece(inn_picture, layout.inn_corner(trip.lane), point), ink, paper }
  }

  if is_hidden(trip, point) {
    return Tile {
      glyph: if (point.x + point.y) % 2 == 0 { `/\` } else { "^^" },
      ink: 250,
      paper: 238,
    }
  }

  grain = (point.x * point.x * 7 + point.y * point.y * 13 + point.x * point.y * 5 + point.x) % 31
  Tile { glyph: if grain < 8 { glyphs[grain % 4] } else { glyphs[0] }, ink, paper }
}

// A warning goes over everything that she could end her move on, herself included.
fn tile(trip: Walk, point: Point) -> Tile {
  if trip.geese.first_where(bird => bird.covers(point)) is some(bird) {
    return goose_tile(bird, point)
  }

  plain = ground_tile(trip, point)
  if trip.threat_at(point) is none or trip.lane.at(point).ground.footing is :solid { return plain }
  paper = if point == trip.position { 202 } else { warning_paper }
  Tile { glyph: "{plain.glyph[..1]}!", ink: white, paper, is_bold: plain.is_bold }
}

// The first square in view along one axis. It's negative where the lane is centered in spare room.
fn first_in_view(focus: Int, extent: Int, room: Int) -> Int {
  if extent <= room { (extent - room) / 2 } else { (focus - room / 2).clamp(0, extent - room) }
}

pub fn draw(edit frame: Frame, trip: Walk) {
  columns = frame.columns / 2
  west = first_in_view(trip.position.x, trip.lane.width(), columns)
  north = first_in_view(trip.position.y, lane.height, frame.rows)
  for point in lane.points_between(max(west, 0), min(west + columns, trip.lane.width())) {
    if trip.lane.at(point).ground is :nothing { continue }
    shown = tile(trip, point)
    style = Style {
      color: :numbered(shown.ink),
      background: :numbered(shown.paper),
      bold: shown.is_bold,
    }

    frame.put(2 * (point.x - west), point.y - north, shown.glyph, style)
  }
}
