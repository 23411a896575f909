// How a lane makes room for the things that the landlady has put in a place.
part of layout

// The next home's share of those that are left. Shares differ by one at most, and never grow.
fn next_share(left: Size, homes_left: Int) -> Size {
  proved require homes_left > 0
  claim result <= left and (homes_left > 1 or result == left)

  left.ceil_div(homes_left)
}

// Where a prize may lie in a home: off its edges, and two squares in from the west if it's deep
// enough for that. So no line of islets or glades ever makes a way across.
fn is_interior(home: Band, point: Point) -> Bool {
  0 < point.y < height - 1 and min(home.west + 2, home.east - 2) <= point.x < home.east - 1
}

// The squares whose hazards a home never gives up. No prize lies on one or touches one, since that
// would cost the prize its own hazard.
fn is_kept_by(home: Band, point: Point) -> Bool {
  point.x == home.west and not is_interior(home, point.toward(:east))
}

// Whether a prize may go on that square: inside that home, or else anywhere past the first
// clearing.
fn can_hold_prize(built: Lane, home: Band?, point: Point) -> Bool {
  cell = built.at(point)
  if cell.item is not none { return false }
  if home is some(band) {
    return is_interior(band, point) and cell.ground.footing is not :solid
  }

  point.x >= wide_clearing
    and cell.ground is :grass | :tunnel | :deeps
    and not built.bands.any(band => {
      band.west - 1 <= point.x < band.east
        and built.is_home(band.subject)
        and not is_interior(band, point)
    })
}

// Lays out all of that prize, shared among its homes if it has any.
fn add_prizes(edit built: Lane, prize: Feature, edit rng: Rng) {
  place = prize.home else return scatter(edit built, prize, prize.count(), none, edit rng)
  homes = built.bands.filter(band => band.subject == place)
  var left = prize.count()
  for at, home in homes {
    share = next_share(left, homes.size - at)
    scatter(edit built, prize, share, home, edit rng)
    left -= share
  }
}
