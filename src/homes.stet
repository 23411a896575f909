// How a lane makes room for the things that the landlady has put in a place.
part of layout

// The next home's share of those that are left. Shares differ by one at most, and never grow.
fn next_share(left: Size, homes_left: Int) -> Size {
  proved require homes_left > 0
  claim result <= left and (homes_left > 1 or result == left)

  left.ceil_div(homes_left)
}

// Where a prize may lie in a home: off its edges, and two squares in from the west if it's deep
// enough for that. So no line of islets or glades ever makes a way across.
fn is_interior(home: Band, point: Point) -> Bool {
  0 < point.y < height - 1 and min(home.west + 2, home.east - 2) <= point.x < home.east - 1
}

// The squares whose hazards a home never gives up. No prize lies on one or touches one, since that
// would cost the prize its own hazard.
fn is_kept_by(home: Band, point: Point) -> Bool {
  point.x == home.west and not is_interior(home, point.toward(:east))
}

// Whether a prize may go on that square: inside that home, or else anywhere past the first
// clearing.
fn can_hold_prize(built: Lane, home: Band?, point: Point) -> Bool {
  cell = built.at(point)
  if cell.item is not none { return false }
  if home is some(band) {
    return is_interior(band, point) and cell.ground.footing is not :solid
  }

  point.x >= wide_clearing
    and cell.ground is :grass | :tunnel | :deeps
    and not built.bands.any(band => {
      band.west - 1 <= point.x < band.east
        and built.is_home(band.subject)
        and not is_interior(band, point)
    })
}

// Lays out all of that prize, shared among its homes if it has any.
fn add_prizes(edit built: Lane, prize: Feature, edit rng: Rng) {
  place = prize.home else return scatter(edit built, prize, prize.count(), none, edit rng)
  homes = built.bands.filter(band => band.subject == place)
  var left = prize.count()
  for at, home in homes {
    share = next_share(left, homes.size - at)
    scatter(edit built, prize, share, home, edit rng)
    left -= share
  }
}

// The geese that start in one home. Each is `span` squares across, and has those columns to itself.
data Flock { count: Size, span: Int }

fn Flock.width(self) -> Int { @count * @span }

fn geese_housed_in(built: Lane, place: Feature) -> Feature? {
  built.features.first_where(thing => thing.subject is :goose and thing.home == place.subject)
}

// The geese for the next one of that obstacle to be laid out, if it's their home.
fn next_flock(built: Lane, obstacle: Feature) -> Flock? {
  geese = try geese_housed_in(built, obstacle)
  homes_left = obstacle.count() - built.bands.count(band => band.subject == obstacle.subject)
  Flock { count: next_share(geese.count() - built.nests.size, homes_left), span: goose.span(geese) }
}

// The columns that a home gains for its geese. It goes by what the smallest such home would need,
// so that each telling for size still adds as much as ever. It's even, since a maze needs an odd
// width.
fn widening(home: Feature, flock: Flock?) -> Int {
  geese = flock else return 0
  room = band_width(Feature { ..home, size: 1 }) - 2
  max(geese.width() - room, 0).round_up(2)
}

// Spreads the flock over the middle columns of its home.
fn settle(edit built: Lane, flock: Flock, home: Band, edit rng: Rng) {
  var x = home.west + (home.east - home.west - flock.width()) / 2
  for _ in 0..flock.count {
    // A hill's tunnel has a junction on or beside every square of an odd row.
    nest = Point { x, y: 1 + 2 * rng.below((height - flock.span) / 2) }
    make_room(edit built, home, nest, flock.span)
    built.nests.push(nest)
    x += flock.span
  }
}

// What a goose starts on in that home: open water, a glade or the floor of a cave.
table floor_of(home: Subject) -> Ground {
  :puddle   => :deeps
  :molehill => :tunnel
  else      => :grass
}

// Lays the home's floor on a square patch, with `corner` at its north-west.
fn make_room(edit built: Lane, home: Band, corner: Point, span: Int) {
  for x in corner.x..corner.x + span {
    for y in corner.y..corner.y + span { built.set_ground(Point { x, y }, floor_of(home.subject)) }
  }
}
