// Why there's always a square for the next prize, in its home or out of one.
part of layout

spec fn is_spot(built: Lane, home: Band?, point: Point) -> Bool {
  cell = built.cell(point.x, point.y)
  cell.item is none
    and if home is some(band) {
      lies_within(band, point) and cell.ground.footing is not :solid
    } else {
      point.x >= wide_clearing
        and cell.ground is :grass | :tunnel | :deeps
        and every band in built.bands {
          if band.west - 1 <= point.x < band.east and built.is_home(band.subject) {
            lies_within(band, point)
          }
        }
    }
}

spec fn lies_within(home: Band, point: Point) -> Bool {
  0 < point.y < height - 1 and min(home.west + 2, home.east - 2) <= point.x < home.east - 1
}

spec fn are_spots(built: Lane, home: Band?, points: [Point]) -> Bool {
  points.all_distinct(point => point) and every point in points { is_spot(built, home, point) }
}

spec data Patch { spots: List<Point> }

// There are at least that many squares where a prize could go.
spec fn has_room(built: Lane, home: Band?, count: Int) -> Bool {
  opaque
  any patch: Patch {
    patch.spots.size >= count and are_spots(built, home, patch.spots)
  }
}

spec fn room_needed(built: Lane) -> Int {
  built.number_of(:penny)
    + built.number_of(:apple)
    - built.prizes_left(:penny)
    - built.prizes_left(:apple)
}

// The lane has room for all the prizes that are still to come, and so does each home.
spec fn is_roomy(built: Lane) -> Bool {
  has_room(built, none, room_needed(built)) and every band in built.bands {
    if built.is_home(band.subject) {
      band.east - band.west >= 3 and has_room(built, band, room_needed(built))
    }
  }
}

// So many of that prize have been laid out, and all that held of the lane still does.
spec fn has_gained(after: Lane, before: Lane, prize: Subject, count: Int) -> Bool {
  has_more_prizes(after, before, prize, count)
    and is_strewn(after, before)
    and is_roomy(after)
    and ends_in_clearing(after, tools_so_far(after))
    and if before.has_prizes_at_home() { after.has_prizes_at_home() }
    and if before.has_no_untold_danger() { after.has_no_untold_danger() }
    and if before.has_staggered_hazards() { after.has_staggered_hazards() }
}

spec fn has_empty_homes(built: Lane) -> Bool {
  every band in built.bands {
    if built.is_home(band.subject) { is_empty_home(built, band) }
  }
}

// It has no item yet. It has no solid square either, unless it's a hill, whose junctions are dug.
spec fn is_empty_home(built: Lane, band: Band) -> Bool {
  is_within(band, built)
    and band.east - band.west >= (if band.subject is :molehill { 7 } else { 3 })
    and (band.subject is not :molehill or has_all_junctions(built, band))
    and every x in band.west..band.east {
      every y in 0..height {
        built.cell(x, y).item is none and (band.subject is :molehill or not is_solid(built, x, y))
      }
    }
}

// A tale has at most twelve pennies and twelve apples, and the last clearing could take them all.
proof fn clearing_has_room(built: Lane) {
  spec east = built.columns.size

  require east >= wide_clearing + 3, every x in east - 3..east { is_bare_grass(built, x) }
  require every band in built.bands { band.east <= east - 3 }

  claim has_room(built, none, 24)

  patch = Patch {
    spots: range_list(0, 24).map(at => Point { x: east - 1 - at / 8, y: max_verge + at % 8 }),
  }

  prove patch.spots.size == 24 and are_spots(built, none, patch.spots)
}

// Five tellings for number make at most thirteen prizes. They'd fit in one column of a lake or a
// hedge, or on two columns of a hill's junctions.
proof fn home_has_room(built: Lane, home: Band) {
  require is_empty_home(built, home)
  claim has_room(built, home, 13)

  if home.subject is :molehill {
    junctions = Patch {
      spots: range_list(0, 13)
        .map(at => Point { x: home.west + 3 + 2 * (at / 7), y: 1 + 2 * (at % 7) }),
    }

    prove every spot in junctions.spots { is_junction(home, spot.x, spot.y) }
    prove junctions.spots.size == 13 and are_spots(built, home, junctions.spots)
  } else {
    column = Patch { spots: range_list(0, 13).map(at => Point { x: home.east - 2, y: 1 + at }) }
    prove column.spots.size == 13 and are_spots(built, home, column.spots)
  }
}

proof fn lane_is_roomy(built: Lane) {
  spec east = built.columns.size

  require east >= wide_clearing + 3, every x in east - 3..east { is_bare_grass(built, x) }
  require has_empty_homes(built), every band in built.bands { band.east <= east - 3 }
  require if built.features.any(thing => thing.home is not none) {
    things.has_few_prizes(built.features, things.round_count)
  }

  claim is_roomy(built)

  clearing_has_room(built)
  prove every band in built.bands {
    if built.is_home(band.subject) { has_room(built, band, room_needed(built)) }
  } by {
    prove room_needed(built) <= 13  // That's twelve of one prize, and one of the other.
    home_has_room(built, band)
  }
}

proof fn no_prize_is_astray(built: Lane) {
  require every subject: Subject { built.prizes_left(subject) == 0 }
  claim built.has_prizes_at_home()
}

proof fn room_is_found(built: Lane, home: Band?, found: [Point], count: Int) {
  require has_room(built, home, count),
    every point: Point {
      if is_spot(built, home, point) { found.has(point) }
    }

  claim found.size >= count

  prove every patch: Patch {
    if are_spots(built, home, patch.spots) { patch.spots.size <= found.size }
  } by {
    pigeonhole(patch.spots, spot => spot, found)
  }
}

proof fn prize_takes_one_spot(before: Lane, after: Lane, home: Band?, taken: Point, count: Int) {
  require has_room(before, home, count)
  require every point: Point {
    if point != taken and is_spot(before, home, point) { is_spot(after, home, point) }
  }

  claim has_room(after, home, count - 1)

  prove every patch: Patch {
    rest = Patch {
      spots: if patch.spots.find_where(spot => spot == taken) is some(at) {
        patch.spots.without(at)
      } else {
        patch.spots
      },
    }

    if are_spots(before, home, patch.spots) {
      are_spots(after, home, rest.spots) and rest.spots.size >= patch.spots.size - 1
    }
  }
}

proof fn lane_stays_roomy(before: Lane, after: Lane, taken: Point) {
  require is_roomy(before), room_needed(after) == room_needed(before) - 1
  require after.bands == before.bands, after.features == before.features
  require every point: Point {
    point == taken or after.cell(point.x, point.y) == before.cell(point.x, point.y)
  }

  claim is_roomy(after)

  prize_takes_one_spot(before, after, none, taken, room_needed(before))
  prove every band in after.bands {
    if after.is_home(band.subject) { has_room(after, band, room_needed(after)) }
  } by {
    prize_takes_one_spot(before, after, band, taken, room_needed(before))
  }
}
