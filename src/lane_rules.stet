// What it means that a lane has what its tale says, for the claims on layouts and walks.
part of lane

// The claims measure by this, and the code by `Point.distance`, so that one slip can't change both.
spec fn squares_apart(a: Point, b: Point) -> Int { (a.x - b.x).abs() + (a.y - b.y).abs() }

// The two squares share a side.
pub spec fn touches(a: Point, b: Point) -> Bool { squares_apart(a, b) == 1 }

// As it's laid out, before she has taken anything.
pub spec fn Lane.is_as_told(self) -> Bool {
  @has_its_obstacles()
    and @has_its_prizes()
    and @has_prizes_at_home()
    and @has_no_untold_danger()
    and @has_armed_prizes()
}

// How many of that thing the lane's tale has.
pub spec fn Lane.number_of(self, subject: Subject) -> Int {
  thing = @features.first_where(feature => feature.subject == subject) else return 0
  if thing.number == 5 { 12 } else { 2 * thing.number + 1 }
}

// It has all of its tale's geese, and a band for each obstacle that has no home, and no others.
pub spec fn Lane.has_its_obstacles(self) -> Bool {
  @is_banded()
    and @nests.size == @number_of(:goose)
    and @has_geese_at_home()
    and every subject: Subject {
      @bands.count(band => band.subject == subject)
        == if subject.is_obstacle and @form_of(subject).home is none {
          @number_of(subject)
        } else {
          0
        }
    }
}

// Each goose starts with all of its body inside its home, or else inside a band of its own.
pub spec fn Lane.has_geese_at_home(self) -> Bool {
  bird = @form_of(:goose)
  every nest in @nests {
    @bands.any(
      band => band.subject == (bird.home else :goose) and band.surrounds(nest.x, nest.y, bird.size)
    )
  }
}

pub spec fn Lane.has_prizes_at_home(self) -> Bool {
  every x in 0..@columns.size {
    every y in 0..height {
      if @cell(x, y).item is some(:prize(prize)) and @form_of(prize).home is some(home) {
        @bands.any(band => band.subject == home and band.surrounds(x, y, 0))
      }
    }
  }
}

// It lies on every side of that square, and of the `extent` more to its east and south.
pub spec fn Band.surrounds(self, x: Int, y: Int, extent: Int) -> Bool {
  @west < x and x + extent < @east - 1 and 0 < y and y + extent < height - 1
}

// Each band has only ground that suits its obstacle, or its goose. No such ground lies outside a
// band, and they all come before the door.
pub spec fn Lane.is_banded(self) -> Bool {
  @has_bands_in_order() and every x in 0..@columns.size {
    every y in 0..height { @may_have(@cell(x, y).ground, x) }
  }
}

pub spec fn Lane.has_bands_in_order(self) -> Bool {
  every at, band in @bands {
    0 <= band.west < band.east <= @columns.size
      and every earlier in 0..at { @bands[earlier].east <= band.west }
  }
}

spec fn Lane.may_have(self, ground: Ground, x: Int) -> Bool {
  (ground is :nothing | :grass | :inn | :door or @bands.any(band => band.west <= x < band.east))
    and every band in @bands {
      x >= band.east
        or if x >= band.west { ground.suits(@form_of(band.subject)) } else { ground is not :door }
    }
}

// Whether an obstacle of that form may have this ground in its band.
pub spec fn Ground.suits(self, obstacle: Feature) -> Bool {
  match self {
    :nothing | :grass | :stubble => true
    :shallows => obstacle.subject is :puddle
    :deeps => obstacle.subject is :puddle and obstacle.size > 0
    :hedge => obstacle.subject is :hedge
    :mound => obstacle.subject is :molehill and obstacle.size == 0
    :rock | :tunnel => obstacle.subject is :molehill and obstacle.size > 0
    :inn | :door => false
  }
}

// Only a thing that has been told for danger has hazards.
pub spec fn Lane.has_no_untold_danger(self) -> Bool {
  every _, hazard in @hazards { @form_of(hazard.source).danger > 0 }
}

// Each prize that has been told for danger has a hazard of its own kind on its own square.
pub spec fn Lane.has_armed_prizes(self) -> Bool {
  every square: Point {
    if @cell(square.x, square.y).item is some(:prize(prize)) and @form_of(prize).danger > 0 {
      @hazards.get(square)?.source == prize
    }
  }
}

// No two squares that touch are ever struck in the same turn.
pub spec fn Lane.has_staggered_hazards(self) -> Bool {
  every square: Point {
    every next: Point {
      if touches(square, next)
          and @hazards.get(square) is some(hazard)
          and @hazards.get(next) is some(other) {
        hazard.never_strikes_with(other)
      }
    }
  }
}

pub spec fn Hazard.never_strikes_with(self, other: Hazard) -> Bool {
  every turn: Size { not (@strikes(turn) and other.strikes(turn)) }
}

spec fn Hazard.strikes(self, turn: Int) -> Bool { (turn + @offset) % @period == 0 }

// So hazards never corner her, even in a tunnel. If the square ahead is marked then her own isn't,
// and a turn later the one ahead is clear.
pub proof fn she_can_step_or_wait(lane: Lane, square: Point, way: Direction, turn: Size) {
  require lane.has_staggered_hazards(), lane.contains(square), turn < Size.largest()

  spec ahead = square.toward(way)
  claim lane.hazard_at(ahead, turn) is none
    or (lane.hazard_at(square, turn) is none and lane.hazard_at(ahead, turn + 1) is none)
}

pub spec fn Lane.prizes_left(self, subject: Subject) -> Int { count_prizes(@columns, subject) }

spec fn count_prizes(columns: [[Cell; height]], subject: Subject) -> Int {
  opaque

  claim result >= 0

  columns.sum(column => column.count(cell => cell.item == :prize(subject)))
}

pub spec fn Lane.tools_lying(self, tool: Subject) -> Int { count_tools(@columns, tool) }

spec fn count_tools(columns: [[Cell; height]], tool: Subject) -> Int {
  opaque
  columns.sum(column => column.count(cell => cell.item == :tool(tool)))
}

// It has each of its tale's pennies and apples, and no others.
pub spec fn Lane.has_its_prizes(self) -> Bool {
  every subject: Subject {
    @prizes_left(subject) == if subject.is_obstacle { 0 } else { @number_of(subject) }
  }
}

// That place has a square within four of the point, and no place has a better claim to be the
// closest. If it's none, no place has such a square.
pub spec fn Lane.is_whereabouts(self, point: Point, place: Subject?) -> Bool {
  opaque
  found = place else return every square: Point {
    if squares_apart(square, point) <= 4 { @cell(square.x, square.y).ground.place is none }
  }

  any square: Point {
    gap = squares_apart(square, point)
    gap <= 4 and @cell(square.x, square.y).ground.place == found and every other: Point {
      if @cell(other.x, other.y).ground.place is some(rival) {
        squares_apart(other, point) >= gap + Int(Int(rival) < Int(found))
      }
    }
  }
}

// The same among just those squares, with how far off the place is.
spec fn Lane.is_closest_of(self, squares: [Point], point: Point, closest: (Int, Subject)?) -> Bool {
  (gap, found) = closest else return every square in squares {
    if squares_apart(square, point) <= 4 { @cell(square.x, square.y).ground.place is none }
  }

  gap <= 4
    and squares.any(
      square => squares_apart(square, point) == gap
        and @cell(square.x, square.y).ground.place == found
    )
    and every other in squares {
      if @cell(other.x, other.y).ground.place is some(rival) {
        squares_apart(other, point) >= gap + Int(Int(rival) < Int(found))
      }
    }
}
