// Why the tunnel under a hill is all in one piece, and comes out on both sides.
part of layout

spec data Tunnel { squares: List<Point> }

// Each square but the first touches an earlier one.
spec fn Tunnel.is_in_one_piece(self) -> Bool {
  every at in 1..@squares.size {
    any earlier in 0..at { touches(@squares[at], @squares[earlier]) }
  }
}

// The band is bare rock, apart from that tunnel.
spec fn has_tunnel(built: Lane, band: Band, dug: Tunnel) -> Bool {
  dug.is_in_one_piece()
    and every square in dug.squares { built.cell(square.x, square.y).ground is :tunnel }
    and every x in band.west..band.east {
      every y in 0..height {
        built.cell(x, y).ground is :rock
          or any square in dug.squares { square.x == x and square.y == y }
      }
    }
}

spec fn has_mouth(built: Lane, x: Int) -> Bool {
  any y in max_verge..height - max_verge { built.cell(x, y).ground is :tunnel }
}

spec fn has_one_tunnel(built: Lane, band: Band) -> Bool {
  any dug: Tunnel { has_tunnel(built, band, dug) }
}

spec fn is_maze(built: Lane, band: Band) -> Bool {
  has_one_tunnel(built, band) and has_mouth(built, band.west) and has_mouth(built, band.east - 1)
}

// The digging goes from one junction to the next, two squares away.
spec fn is_junction(band: Band, x: Int, y: Int) -> Bool {
  band.west < x < band.east and 0 < y < height and (x - band.west) % 2 == 1 and y % 2 == 1
}

spec fn is_exhausted(built: Lane, band: Band, x: Int, y: Int) -> Bool {
  every way: Direction {
    not (band.west < x + 2 * way.dx < band.east
      and built.cell(x + 2 * way.dx, y + 2 * way.dy).ground is :rock)
  }
}

// Every junction that has been dug is on the trail, or has no rock left to dig to.
spec fn is_exhausted_but_for(built: Lane, band: Band, trail: [Point]) -> Bool {
  every x in band.west..band.east {
    every y in 0..height {
      if is_junction(band, x, y) and built.cell(x, y).ground is not :rock {
        is_exhausted(built, band, x, y) or any square in trail { square.x == x and square.y == y }
      }
    }
  }
}

spec fn is_being_dug(built: Lane, band: Band, trail: [Point]) -> Bool {
  built.cell(band.west + 1, 1).ground is :tunnel
    and is_exhausted_but_for(built, band, trail)
    and every square in trail {
      is_junction(band, square.x, square.y) and built.cell(square.x, square.y).ground is :tunnel
    }
}

spec fn rock_left(built: Lane) -> Int {
  opaque

  claim result >= 0

  built.columns.sum(column => column.count(cell => cell.ground is :rock))
}

proof fn junction_is_dug(built: Lane, band: Band, x: Int, y: Int) {
  require is_being_dug(built, band, []), is_junction(band, x, y)
  decreases x - band.west + y
  claim built.cell(x, y).ground is not :rock

  if y > 1 {
    junction_is_dug(built, band, x, y - 2)
  } else if x > band.west + 1 {
    junction_is_dug(built, band, x - 2, y)
  }
}

spec fn has_all_junctions(built: Lane, band: Band) -> Bool {
  every x in band.west..band.east {
    every y in 0..height {
      if is_junction(band, x, y) { built.cell(x, y).ground is :tunnel }
    }
  }
}

proof fn junctions_are_dug(built: Lane, band: Band) {
  require is_being_dug(built, band, []), has_one_tunnel(built, band)
  claim has_all_junctions(built, band)

  prove every x in band.west..band.east {
    every y in 0..height {
      if is_junction(band, x, y) { built.cell(x, y).ground is not :rock }
    }
  } by {
    junction_is_dug(built, band, x, y)
  }
}

spec fn is_hollow(built: Lane, band: Band, square: Point) -> Bool {
  band.west <= square.x < band.east
    and 0 <= square.y < height
    and built.cell(square.x, square.y).ground is not :rock
}

spec fn keeps_one_tunnel(before: Lane, after: Lane, from: Point) -> Bool {
  every band: Band {
    if has_one_tunnel(before, band) and is_hollow(before, band, from) {
      has_one_tunnel(after, band)
    }
  }
}

proof fn digging_extends_tunnel(before: Lane, after: Lane, from: Point, to: Point) {
  require after.is_with_ground(before, to, :tunnel), touches(to, from)
  claim keeps_one_tunnel(before, after, from)

  prove every band: Band {
    every dug: Tunnel {
      if has_tunnel(before, band, dug) and is_hollow(before, band, from) {
        has_tunnel(after, band, Tunnel { squares: dug.squares + [to] })
      }
    }
  }
}

// A cave is dug a square at a time, each of which is on the tunnel or is east or south of it.
proof fn cave_joins_tunnel(before: Lane, after: Lane, band: Band, square: Point) {
  require after.is_with_ground(before, square, :tunnel), has_one_tunnel(before, band)
  require 0 <= band.west < square.x < band.east, 0 < square.y < height
  require before.cell(square.x, square.y).ground is :tunnel
    or before.cell(square.x - 1, square.y).ground is :tunnel
    or before.cell(square.x, square.y - 1).ground is :tunnel
  claim has_one_tunnel(after, band)

  if before.cell(square.x - 1, square.y).ground is :tunnel {
    digging_extends_tunnel(before, after, Point { ..square, x: square.x - 1 }, square)
  } else if before.cell(square.x, square.y - 1).ground is :tunnel {
    digging_extends_tunnel(before, after, Point { ..square, y: square.y - 1 }, square)
  }
}
