// How a lane makes room for the things that the landlady has put in a place.
part of layout

// The next home's share of those that are left. Shares differ by one at most, and never grow.
fn next_share(left: Size, homes_left: Int) -> Size {
  proved require homes_left > 0
  claim result <= left and (homes_left > 1 or result == left)

  left.ceil_div(homes_left)
}

// The geese that start in one home. Each is `span` squares across, and has those columns to itself.
data Flock { count: Size, span: Int } where count <= 12 and 1 <= span <= 6

fn Flock.width(self) -> Int { @count * @span }

fn geese_housed_in(built: Lane, place: Feature) -> Feature? {
  geese = try built.features.first_where(thing => thing.subject == :goose)
  if geese.home == place.subject { geese } else { none }
}

// The geese for the next one of that obstacle to be laid out, if it's their home.
fn next_flock(built: Lane, obstacle: Feature) -> Flock? {
  proved require obstacle == built.form_of(obstacle.subject) and is_due(built, obstacle)

  geese = try geese_housed_in(built, obstacle)
  homes_left = obstacle.count() - built.bands.count(band => band.subject == obstacle.subject)
  Flock { count: next_share(geese.count() - built.nests.size, homes_left), span: goose.span(geese) }
}

// The columns that a home gains for its geese. It goes by what the smallest such home would need,
// so that each telling for size still adds as much as ever. It's even, since a maze needs an odd
// width.
fn widening(home: Feature, flock: Flock?) -> Int {
  claim 0 <= result <= 76 and result % 2 == 0
  claim if flock is some(geese) and home.size > 0 { geese.width() + 2 <= band_width(home) + result }

  geese = flock else return 0
  room = band_width(Feature { ..home, size: 1 }) - 2
  max(geese.width() - room, 0).round_up(2)
}

// Spreads the flock over the middle columns of its home.
fn settle(edit built: Lane, flock: Flock, home: Band, edit rng: Rng) {
  proved require is_within(home, built) and flock.width() + 2 <= home.east - home.west
  claim never panics
  claim is_refloored(built, old built, home)
    and has_new_nests(built, old built, home, flock.count, flock.span)
  claim if is_tunneled(old built, home) { is_tunneled(built, home) }

  var x = home.west + (home.east - home.west - flock.width()) / 2
  for placed in 0..flock.count {
    invariant home.west < x and x + (flock.count - placed) * flock.span < home.east
    invariant is_refloored(built, old built, home)
      and has_new_nests(built, old built, home, placed, flock.span)

    // A hill's tunnel has a junction on or beside every square of an odd row.
    nest = Point { x, y: 1 + 2 * rng.below((height - flock.span) / 2) }
    make_room(edit built, home, nest, flock.span)
    built.nests.push(nest)
    x += flock.span
  }
}

// What a goose starts on in that home: open water, a glade or the floor of a cave.
table floor_of(home: Subject) -> Ground {
  :puddle   => :deeps
  :molehill => :tunnel
  else      => :grass
}

// Lays the home's floor on a square patch, with `corner` at its north-west.
fn make_room(edit built: Lane, home: Band, corner: Point, span: Int) {
  proved require is_within(home, built)
    and 1 <= span
    and home.surrounds(corner.x, corner.y, span - 1)
  proved require corner.y % 2 == 1
  claim never panics
  claim is_refloored(built, old built, home) and not is_solid(built, corner.x, corner.y)
  claim if is_tunneled(old built, home) { is_tunneled(built, home) }

  floor = floor_of(home.subject)
  for x in corner.x..corner.x + span {
    for y in corner.y..corner.y + span {
      invariant is_refloored(built, old built, home)
      invariant (x == corner.x and y == corner.y) or built.cell(corner.x, corner.y).ground == floor
      invariant y == corner.y or built.cell(x, y - 1).ground == floor
      invariant if is_tunneled(old built, home) { is_tunneled(built, home) }

      spec earlier = built
      built.set_ground(Point { x, y }, floor)
      proof if is_tunneled(old built, home) {
        cave_joins_tunnel(earlier, built, home, Point { x, y })
      }
    }
  }
}
