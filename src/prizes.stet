// Where the pennies and apples go, once all the obstacles have been laid out.
part of layout

// Lays out all of that prize, shared among its homes if it has any.
fn add_prizes(edit built: Lane, prize: Feature, edit rng: Rng) {
  proved require ends_in_clearing(built, tools_so_far(built)) and built.has_bands_in_order()
  proved require prize == built.form_of(prize.subject) and not prize.subject.is_obstacle
  proved require is_roomy(built) and prize.count() <= room_needed(built)
  proved require if prize.home is some(place) {
    built.bands.count(band => band.subject == place) > 0
  }

  claim never panics
  claim has_gained(built, old built, prize.subject, prize.count())

  place = prize.home else return scatter(edit built, prize, prize.count(), none, edit rng)
  homes = built.bands.filter(band => band.subject == place)
  var left = prize.count()
  for at, home in homes {
    invariant 0 <= left <= prize.count() and (at < homes.size or left == 0)
    invariant has_gained(built, old built, prize.subject, prize.count() - left)

    share = next_share(left, homes.size - at)
    scatter(edit built, prize, share, home, edit rng)
    left -= share
  }
}

// Lays out so many of a prize. One in a lake gets an islet, and one in a hedge gets a glade.
fn scatter(edit built: Lane, prize: Feature, count: Size, home: Band?, edit rng: Rng) {
  proved require ends_in_clearing(built, tools_so_far(built))
  proved require prize == built.form_of(prize.subject) and not prize.subject.is_obstacle
  proved require is_roomy(built) and count <= room_needed(built) and built.has_bands_in_order()
  proved require home?.subject == prize.home and if home is some(band) { built.bands.has(band) }
  claim never panics
  claim has_gained(built, old built, prize.subject, count)

  spots = choose_spots(built, count, home, edit rng)
  for placed, spot in spots {
    invariant is_strewn(built, old built)
      and has_more_prizes(built, old built, prize.subject, placed)
    invariant every later in spots[placed..] { is_spot(built, home, later) }
    invariant is_roomy(built)
    invariant if (old built).has_prizes_at_home() { built.has_prizes_at_home() }

    spec earlier = built
    if built.at(spot).ground is :deeps | :hedge { built.set_ground(spot, :grass) }
    built.set_item(spot, :prize(prize.subject))
    proof lane_stays_roomy(earlier, built, spot)

    // This may leave the prize's own square calm, so `arm_prizes` sets that one again at the end.
    endanger(edit built, prize, spot, guarded_by(built, spot))
  }

  proof prizes_block_nothing(old built, built, tools_so_far(built))
}

fn choose_spots(built: Lane, count: Size, home: Band?, edit rng: Rng) -> List<Point> {
  proved require built.has_bands_in_order() and if home is some(band) { built.bands.has(band) }
  proved require has_room(built, home, count)
  claim never panics
  claim result.size == count and are_spots(built, home, result)

  spots = built.points().filter(point => can_hold_prize(built, home, point))
  proof room_is_found(built, home, spots, count)

  // Homes crowd prizes together, so where there are homes, apples keep away from pennies if there's
  // room.
  if built.features.any(thing => thing.home is not none) {
    apart = spots.filter(spot => Direction.all.all(way => built.at(spot.toward(way)).item is none))
    prove are_spots(built, home, apart)
    if apart.size >= count { return rng.sample(apart, count) }
  }

  rng.sample(spots, count)
}

// Whether a prize may go on that square: inside that home, or else anywhere past the first
// clearing.
fn can_hold_prize(built: Lane, home: Band?, point: Point) -> Bool {
  claim result == is_spot(built, home, point)

  cell = built.at(point)
  if cell.item is not none { return false }
  if home is some(band) {
    return is_interior(band, point) and cell.ground.footing is not :solid
  }

  point.x >= wide_clearing
    and cell.ground is :grass | :tunnel | :deeps
    and not built.bands.any(band => {
      band.west - 1 <= point.x < band.east
        and built.is_home(band.subject)
        and not is_interior(band, point)
    })
}

// Where a prize may lie in a home: off its edges, and two squares in from the west if it's deep
// enough for that. So no line of islets or glades ever makes a way across.
fn is_interior(home: Band, point: Point) -> Bool {
  0 < point.y < height - 1 and min(home.west + 2, home.east - 2) <= point.x < home.east - 1
}
