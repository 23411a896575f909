// How the tunnel under a hill is dug.
part of layout

// Fills the band with rock, and digs a tunnel that joins every second square of every second row.
fn dig_maze(edit built: Lane, band: Band, edit rng: Rng) {
  proved require band.east - band.west >= 3 and (band.east - band.west) % 2 == 1
  proved require is_within(band, built)
  claim never panics
  claim terminates
  claim is_maze(built, band) and differs_only_in(band, old built, built)
  claim has_all_junctions(built, band)

  fill_with_rock(edit built, band)
  start = Point { x: band.west + 1, y: 1 }
  built.set_ground(start, :tunnel)
  prove has_tunnel(built, band, Tunnel { squares: [start] })

  var trail: List<Point> = [start]
  while trail.last() is some(here) {
    invariant differs_only_in(band, old built, built) and has_one_tunnel(built, band)
    invariant is_being_dug(built, band, trail)
    decreases 2 * rock_left(built) + trail.size

    if rng.choice(ways_to_dig(built, band, here)) is some(way) {
      wall = dig(edit built, here, way)
      trail.push(dig(edit built, wall, way))
    } else {
      _ = trail.pop()
    }
  }

  // The mouths are on rows that the tunnel uses and that no verge reaches.
  first = Point { x: band.west + 1, y: 3 + 2 * rng.below(5) }
  last = Point { x: band.east - 2, y: 3 + 2 * rng.below(5) }
  proof junctions_are_dug(built, band)
  _ = dig(edit built, first, :west)
  _ = dig(edit built, last, :east)
}

fn fill_with_rock(edit built: Lane, band: Band) {
  claim differs_only_in(band, old built, built)
  claim every x in band.west..band.east {
    every y in 0..height { built.cell(x, y).ground is :rock }
  }

  squares = lane.points_between(band.west, band.east)
  for at, point in squares {
    invariant differs_only_in(band, old built, built)
    invariant every filled in squares[..at] { built.cell(filled.x, filled.y).ground is :rock }

    built.set_ground(point, :rock)
  }

  prove every x in band.west..band.east {
    every y in 0..height { squares.has(Point { x, y }) }
  }
}

// Takes the tunnel one square further, and returns that square.
fn dig(edit built: Lane, from: Point, way: Direction) -> Point {
  claim result.x == from.x + way.dx and result.y == from.y + way.dy
  claim built.is_with_ground(old built, result, :tunnel) and has_same_prizes(built, old built)
  claim keeps_one_tunnel(old built, built, from)
  claim rock_left(built)
    == rock_left(old built) - Int((old built).cell(result.x, result.y).ground is :rock)

  to = from.toward(way)
  built.set_ground(to, :tunnel)
  proof digging_extends_tunnel(old built, built, from, to)
  to
}

fn ways_to_dig(built: Lane, band: Band, here: Point) -> List<Direction> {
  claim if result.is_empty() { is_exhausted(built, band, here.x, here.y) }
  claim every way in result {
    (x, y) = (here.x + 2 * way.dx, here.y + 2 * way.dy)
    band.west < x < band.east and built.cell(x, y).ground is :rock
  }

  Direction.all.filter(way => {
    next = here.toward(way).toward(way)
    band.west < next.x < band.east and built.at(next).ground is :rock
  })
}
